// The three families, in order of score.

pub type Family = azimuthal | conic | cylindrical
pub type Score = Int where 0 <= it <= 100
pub data Scores { azimuthal: Score, conic: Score, cylindrical: Score }
pub data Candidate { family: Family, score: Score }

pub fn Scores.of(self, family: Family) -> Score {
  match family {
    :azimuthal => @azimuthal
    :conic => @conic
    :cylindrical => @cylindrical
  }
}

// The family with the best score. A tie goes to azimuthal, and then to conic.
pub spec fn winner(scores: Scores) -> Family {
  if scores.azimuthal >= max(scores.conic, scores.cylindrical) { return :azimuthal }
  if scores.conic >= scores.cylindrical { :conic } else { :cylindrical }
}

pub type Ranking { pub readonly candidates: List<Candidate> }
  claim @candidates.size == 3
  claim every family: Family {
    @candidates.count(candidate => candidate.family == family) == 1
  }
  claim every at in 1..@candidates.size { @candidates[at - 1].score >= @candidates[at].score }

// Families with the same score stay in the order that they're declared in.
pub fn Ranking.new(scores: Scores) -> Ranking {
  claim every candidate in result.candidates { candidate.score == scores.of(candidate.family) }
  claim result.candidates[0].family == winner(scores)

  var candidates = Family.all.map(family => Candidate { family, score: scores.of(family) })
  candidates.sort_by(candidate => -candidate.score)
  Ranking { candidates }
}

pub fn Ranking.best(self) -> Family { @candidates[0].family }

test "the best score comes first, and a tie goes to the earlier family" {
  expect Ranking(Scores { azimuthal: 7, conic: 7, cylindrical: 100 }).candidates == [
    Candidate { family: :cylindrical, score: 100 },
    Candidate { family: :azimuthal, score: 7 },
    Candidate { family: :conic, score: 7 },
  ]
}

// Each family's map side by side, with its distortion.
import ./distortion
import ./projection { Offer, Recommendation, Rounded, rounded }
import ./ranking { Family }
import ./region { Region }

// A range as it's printed.
pub data Scales { least: Rounded, greatest: Rounded } where least > 0

pub data Row {
  family: Family,
  offer: Offer?,    // none if the family scores 0
  scales: Scales?,  // none if there's no offer, or its scale varies more than twentyfold
}

pub fn rows(region: Region, recommendation: Recommendation) -> List<Row> {
  spec candidates = recommendation.ranking.candidates
  claim result.size == candidates.size
  claim every at, row in result {
    row.family == candidates[at].family and (row.offer is none) == (candidates[at].score == 0)
  }

  recommendation.ranking.candidates.map(candidate => {
    family = candidate.family
    if candidate.score == 0 { return Row { family, offer: none, scales: none } }
    offer = recommendation.offers.of(family) else panic("a family that scores has a map")
    scales = distortion.range(region, offer)
      .map(range => Scales { least: rounded(range.least), greatest: rounded(range.greatest) })

    Row { family, offer, scales }
  })
}

// The first row has numbers, and the second has none or a larger ratio.
pub spec fn beats(row: Row, other: Row) -> Bool {
  ours = row.scales else return false
  theirs = other.scales else return true
  ours.greatest.units * theirs.least.units < theirs.greatest.units * ours.least.units
}

// Returns the position of the row with the least distortion.
pub fn least_distorted(rows: [Row]) -> Int {
  require not rows.is_empty()

  // No row beats it, and it isn't tied with an earlier one.
  claim 0 <= result < rows.size
  claim every row in rows { not beats(row, rows[result]) }
  claim every row in rows[..result] { beats(rows[result], row) }

  var best = 0
  for at, row in rows {
    if is_less_distorted(row.scales, rows[best].scales) { best = at }
  }

  best
}

// The ratios are multiplied out, so that a tie is exact.
fn is_less_distorted(scales: Scales?, other: Scales?) -> Bool {
  match (scales, other) {
    (none, _) => false
    (some(_), none) => true
    (some(a), some(b)) => a.greatest.units * b.least.units < b.greatest.units * a.least.units
  }
}

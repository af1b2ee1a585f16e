// choose-projection [--keep area|shape] [--compare] [--min-area N] [FILE]
//
// Reads a region's polygons, measures the region and prints the projection that suits it.
import cli
import io
import system
import ./comparison
import ./conformal
import ./extent
import ./geojson
import ./outline { Refusal, whole_input }
import ./projection
import ./region { Region, without_islets }
import ./report
import ./shortcut

const command = "choose-projection"

// Recommends an azimuthal, conic or cylindrical projection for a region.
data Options {
  file: cli.FileOrDash?,  // GeoJSON polygons in longitude and latitude (default: standard input)
  keep: Keep = :area,     // what the map keeps true
  compare: Bool,          // also list each family's map, with its least and greatest scale
  min_area: Area?,        // leave out each polygon of under N square kilometers
}

pub type Keep = area | shape
pub type Area = F64 where it.is_finite() and it >= 0.0, "must be a finite number, 0 or more"

Options is cli.Cli { file as "FILE", keep as "--keep", min_area as "--min-area N" }

pub data Advice { report: Text, note: Text? }

// It has all the polygons of the region that was read, except any that the option leaves out.
spec fn is_what_is_left(region: Region, min_area: Area?) -> Bool {
  any Region.new(_) returned whole {
    if min_area is some(limit) {
      identical(region.polygons, without_islets(whole.polygons, limit))
    } else {
      identical(region.polygons, whole.polygons)
    }
  }
}

pub fn advise(
  source: [u8],
  keep: Keep = :area,
  compare: Bool = false,
  min_area: Area? = none,
) -> Advice fails Refusal {
  // The center, the scores and the ranges come from just the polygons that are left.
  claim before extent.measure(used) { is_what_is_left(used, min_area) }
  claim before conformal.recommend(used, _) { is_what_is_left(used, min_area) }
  claim before comparison.rows(used, _) { is_what_is_left(used, min_area) }

  outlines = geojson.read(source)
  var region = Region(outlines)
  left_out = min_area.map(limit => region.leave_out_islets(limit))
  measured = extent.measure(region)
  recommendation = match keep {
    :area => projection.recommend(measured)
    :shape => conformal.recommend(region, measured)
      else fail Refusal { name: whole_input, problem: :no_conformal_map }
  }

  compared = if compare { comparison.rows(region, recommendation) } else { none }
  Advice {
    report: report.write(measured, left_out, recommendation, compared),
    // This covers the islets too, since a shortened edge may be what made one so small.
    note: shortcut.widest(outlines).map(edge => edge.message()),
  }
}

fn complain(exit_code: u8, message: Str) -> u8 {
  io.report(exit_code, "{system.unquoted_line("{command}: {message}")}")
}

fn main() -> u8 {
  options = cli.read<Options>(command) catch e { return cli.report(e) }
  source = io.reader_or_stdin(options.file?.path()).read_all() catch e { return complain(2, "{e}") }
  advice = advise(source, options.keep, options.compare, options.min_area) catch refusal {
    return complain(1, refusal.message())
  }

  if advice.note is some(note) { Log.line(system.unquoted_line("{command}: note: {note}")) }
  io.with_stdout(add => add(advice.report)) catch e {
    return complain(3, "the output is incomplete: {e}")
  }

  0
}

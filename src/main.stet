// choose-projection [--compare] [FILE]
//
// Reads a region's polygons, measures the region and prints the projection that suits it.
import cli
import io
import system
import ./comparison
import ./extent
import ./geojson
import ./outline { Refusal }
import ./projection
import ./region { Region }
import ./report
import ./shortcut

const command = "choose-projection"

// Recommends an azimuthal, conic or cylindrical projection for a region.
data Options {
  file: cli.FileOrDash?,  // GeoJSON polygons in longitude and latitude (default: standard input)
  compare: Bool,          // also list each family's map, with its least and greatest scale
}

Options is cli.Cli { file as "FILE" }

data Advice { report: Text, note: Text? }

fn advise(source: [u8], compare: Bool = false) -> Advice fails Refusal {
  outlines = geojson.read(source)
  region = Region(outlines)
  measured = extent.measure(region)
  recommendation = projection.recommend(measured)
  compared = if compare { comparison.rows(region, recommendation) } else { none }
  Advice {
    report: report.write(measured, recommendation, compared),
    note: shortcut.widest(outlines).map(edge => edge.message()),
  }
}

fn complain(exit_code: u8, message: Str) -> u8 {
  io.report(exit_code, "{system.unquoted_line("{command}: {message}")}")
}

fn main() -> u8 {
  options = cli.read<Options>(command) catch e { return cli.report(e) }
  source = io.reader_or_stdin(options.file?.path()).read_all() catch e { return complain(2, "{e}") }
  advice = advise(source, options.compare) catch refusal { return complain(1, refusal.message()) }
  if advice.note is some(note) { Log.line(system.unquoted_line("{command}: note: {note}")) }
  io.with_stdout(add => add(advice.report)) catch e {
    return complain(3, "the output is incomplete: {e}")
  }

  0
}

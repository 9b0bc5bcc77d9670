// coralmap [--summary] [--growth] MAP...
//
// Reads the maps of one reef square, oldest first, and prints a report on them.
import cli
import io
import system
import ./history
import ./report
import ./site
import ./summary
import ./survey

// Compares maps of one reef square. In a map, a letter is a type of coral, '.' is sand, '?' is
// unreadable, and a digit is a marker pin.
data Options {
  maps: Files,    // one file for each survey, oldest first
  summary: Bool,  // print tables of the whole series in place of the full report
  growth: Bool,   // end each colony's history in the full report with its overall growth
}

type Files = List<cli.File> where it.size > 0

Options is cli.Cli { maps as "MAP" }

table Trouble | exit_code: u8 {
  bad_map     | 1
  cannot_read | 2
  lost_output | 3
}

type Failure { trouble: Trouble, message: Text }

fn read_survey(file: cli.File) -> survey.Survey {
  contents = io.read(file.path()) catch e {
    fail Failure { trouble: :cannot_read, message: e.unquoted() }
  }

  // A comment may be in any encoding. In a row, a byte that isn't UTF-8 is a bad character.
  survey.parse(contents.utf8_lossy()) catch e {
    fail Failure { trouble: :bad_map, message: "{file.text()}: {e.message()}" }
  }
}

fn run(options: Options) {
  names: List<Text> = options.maps.map(file => "{file.text()}")
  aligned = site.assemble(options.maps.map(read_survey)) catch site.Misaligned(e) {
    earlier: Str = if e.index == 1 { names[0] } else { "the maps before it" }
    fail Failure {
      trouble: :bad_map,
      message: "can't align {names[e.index]} with {earlier}: {e.mismatch.message()}",
    }
  }

  colonies = history.follow(aligned)
  text = if options.summary {
    summary.write(names, aligned, colonies)
  } else {
    report.write(names, aligned, colonies, shows_growth: options.growth)
  }

  io.with_stdout(add => add(text)) catch e {
    fail Failure { trouble: :lost_output, message: "the report is incomplete: {e.text()}" }
  }
}

fn main() -> u8 {
  options = cli.read<Options>("coralmap") catch e { return cli.report(e) }
  run(options) catch failure {
    message = system.unquoted_line(failure.message)
    return io.report(failure.trouble.exit_code, "coralmap: {message}")
  }

  0
}

// cutsets [FILE] [--up-to N] [--without NAME]...
import cli
import io
import system
import ./component_set
import ./document { Document }
import ./findings { Findings }
import ./maintenance
import ./report

// Lists the smallest combinations of failures that stop the service in a reliability diagram, such
// as |--[Feed]--[Pump]--|. Reads standard input if there's no FILE.
data Options {
  file: cli.FileOrDash?,
  // only count combinations larger than this
  up_to: findings.ListedSize = component_set.max_components,
  without: List<cli.AnyText>,  // report on the time while this component is off for maintenance
}

Options is cli.Cli {
  file as "FILE", up_to as "--up-to N", without as "--without NAME"
}

fn complain(exit_code: u8, message: Str) -> u8 {
  io.report(exit_code, "cutsets: {system.unquoted_line(message)}")
}

fn main() -> u8 {
  claim every run(_) returned exit_code { result == exit_code }

  options = cli.read<Options>("cutsets") catch e { return cli.report(e) }
  run(options)
}

fn run(options: Options) -> u8 {
  // The report is about all the input that was read, and exit code 0 means that it was all printed.
  claim before report.write(found) {
    found.up_to == options.up_to
      and any Document.decode(decoded_from) returned decoded {
        identical(found.input, decoded)
          and any io.Reader.read_all(_) returned all { decoded_from == all }
      }
  }

  // It's about the time when just the named components are switched off.
  claim before report.write(found) {
    maintenance.are_named(
      found.survey.network.switched_off,
      found.input.diagram.equipment,
      options.without.map(name => name.text()),
    )
  }

  claim if result == 0 {
    any report.write(_) returned text { io.printed() == text }
  }

  bytes = io.reader_or_stdin(options.file?.path()).read_all() catch e { return complain(2, "{e}") }
  input = Document.decode(bytes) catch mistake { return complain(1, mistake.message()) }

  typed = options.without.map(name => name.text())
  switched_off = maintenance.named_components(input.diagram.equipment, typed) catch unknown {
    return complain(2, "--without: the file has no component named \"{unknown.name}\"")
  }

  output = report.write(Findings(input, options.up_to, switched_off))
  io.with_stdout(add => add(output)) catch e { return complain(3, "the output is incomplete: {e}") }

  0
}

// cutsets [FILE] [--up-to N]
import cli
import io
import system
import ./document { Document }
import ./failures
import ./findings { Findings }
import ./report

// Lists the smallest combinations of failures that stop the service in a reliability diagram, such
// as |--[Feed]--[Pump]--|. Reads standard input if there's no FILE.
data Options {
  file: cli.FileOrDash?,
  up_to: findings.ListedSize = failures.max_components,  // only count combinations larger than this
}

Options is cli.Cli { file as "FILE", up_to as "--up-to N" }

fn complain(exit_code: u8, message: Str) -> u8 {
  io.report(exit_code, "cutsets: {system.unquoted_line(message)}")
}

fn main() -> u8 {
  claim every run(_) returned exit_code { result == exit_code }

  options = cli.read<Options>("cutsets") catch e { return cli.report(e) }
  run(options)
}

fn run(options: Options) -> u8 {
  // The report is about all the input that was read, and exit code 0 means that it was all printed.
  claim before report.write(found) {
    found.up_to == options.up_to
      and any Document.decode(decoded_from) returned decoded {
        identical(found.input, decoded)
          and any io.Reader.read_all(_) returned all { decoded_from == all }
      }
  }

  claim if result == 0 {
    any report.write(_) returned text { io.printed() == text }
  }

  bytes = io.reader_or_stdin(options.file?.path()).read_all() catch e { return complain(2, "{e}") }
  input = Document.decode(bytes) catch mistake { return complain(1, mistake.message()) }

  output = report.write(Findings(input, options.up_to))
  io.with_stdout(add => add(output)) catch e { return complain(3, "the output is incomplete: {e}") }

  0
}

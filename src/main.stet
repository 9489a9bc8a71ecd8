// anylink [--seed N] [--tail-only] [--share-questions] [SCRIPT]
//
// Plays a script of edits and reads on a simulated replication chain, and prints a report.
import cli
import io
import system
import ./report
import ./script
import ./simulation

// Simulates a newsroom's replication chain, in which every node serves readers.
data Options {
  file: cli.File?,        // the script to play, or else standard input
  seed: Int = 1,          // picks the travel times, if the latency is a range
  tail_only: Bool,        // sends every reader straight to the tail
  share_questions: Bool,  // lets a node's waiting readers share one question
}

Options is cli.Cli { file as "SCRIPT" }

fn read_input(file: cli.File?) -> List<u8> { io.reader_or_stdin(file?.path()).read_all() }

// Prints the message on standard error, with any control characters escaped, and returns the code.
fn report_error(exit_code: u8, message: Str) -> u8 {
  io.report(exit_code, "anylink: {system.unquoted_line(message)}")
}

fn main() -> u8 {
  options = cli.read<Options>("anylink") catch e { return cli.report(e) }
  input = read_input(options.file) catch e { return report_error(2, "{e}") }
  text = input.utf8() else return report_error(1, "the script isn't UTF-8")
  plan = script.parse(text.trim_prefix("\u{feff}")) catch e {
    place = if e.line_number is some(number) { "line {number}: " } else { "" }
    return report_error(1, "{place}{e.reason}")
  }

  finished = simulation.run(plan, options.seed, options.tail_only, options.share_questions)
  io.with_stdout(print => report.write(finished, piece => print(piece))) catch e {
    return report_error(3, "the output is incomplete: {e}")
  }

  0
}

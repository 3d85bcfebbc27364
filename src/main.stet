// The command. It's the only module that reads or prints anything.
import cli
import io
import system
import ./report
import ./ring_file { Mistake }
import ./size_limit { TooLarge }
import ./verdict { Verdict }

const bad_ring: u8 = 1
const unreadable_input: u8 = 2
const lost_output: u8 = 3
const too_large: u8 = 4

table verdict_code(found: Verdict) -> u8 {
  :acceptable     => 0
  :too_high(_)    => 5
  :beyond_help(_) => 6
}

const no_limit_advice = "--no-limit will try anyway, and may use up the machine's memory"

// Works out the exact chance that a ring of bolts has a forbidden cluster of weak ones, and ranks
// the bolts to inspect next.
//
// FILE describes the ring, or is - for standard input. For example:
//
//     bolts 24             # numbered 1 to 24, with 24 next to 1
//     forbid 3 in 7        # no three weak among any seven neighbors
//     chance 2%            # each bolt's chance of being weak
//     chance 1/10 at 23-2  # other chances for some bolts
//     weak 4               # what inspections have found
//     sound 5 12-15
//     unreachable 24-1     # these can't be inspected or replaced
//     due 8 20             # --plan starts with these, whatever the risk
//     accept 0.1%          # the highest risk that's acceptable
//
// With accept, the report ends with a verdict. If the risk is too high, a work order follows and
// the exit code is 5. If it's too high whatever work is done, the code is 6.
data Options {
  file: cli.FileOrDash,
  top: Count = 10,  // how many bolts to rank
  plan: Count?,     // also choose up to N bolts to check in one visit
  exact: Bool,      // show every chance as a fraction, and every count in full
  all_rows: Bool,   // give each number of weak bolts a row, even where a cluster is certain
  no_limit: Bool,   // try a ring that's too large, which may use up the machine's memory
}

type Count = Int where it >= 1

Options is cli.Cli { file as "FILE" }

fn main() -> u8 {
  options = cli.read<Options>("weakbolts") catch e { return cli.report(e) }
  bytes = read_input(options.file) catch e { return stop(unreadable_input, "{e}") }

  // A comment may be in any encoding. Elsewhere, the parser refuses all that isn't ASCII.
  ring = ring_file.parse(bytes.utf8_lossy(), is_limited: not options.no_limit) catch e {
    return match e {
      Mistake(mistake) => {
        place = if mistake.line is some(number) { "line {number}: " } else { "" }
        stop(bad_ring, "{place}{mistake.message}")
      }
      TooLarge(reason) => stop(too_large, "{reason.message()}; {no_limit_advice}")
    }
  }

  style = report.Style {
    is_exact: options.exact,
    has_all_rows: options.all_rows,
    max_ranked: options.top,
    max_planned: options.plan,
  }

  var text = report.write(ring, style), exit_code: u8 = 0
  if ring.acceptable_risk is some(limit) {
    found = verdict.of(ring, limit)
    text.add("\n{report.verdict_section(limit, found, style)}")
    exit_code = verdict_code(found)
  }

  io.with_stdout(add => add(text)) catch e {
    return stop(lost_output, "the output is incomplete: {e}")
  }

  exit_code
}

fn read_input(file: cli.FileOrDash) -> List<u8> { io.reader_or_stdin(file.path()).read_all() }

// Prints the message on standard error, with any control characters escaped, and returns the code.
fn stop(exit_code: u8, message: Str) -> u8 {
  io.report(exit_code, "weakbolts: {system.unquoted_line(message)}")
}

// What the tests of the whole command share. They run the real main on a simulated machine, and
// each file in this folder has one subject.
import server/scenarios { CommandResult, run_command }
import ../main
import ../model

// Runs the command to its end. The file "ring" holds `five_bolts`.
pub fn weakbolts(arguments: Str, input: Str = "") -> CommandResult {
  var result = CommandResult {}
  with_ring_file(five_bolts, () => { result = run_command(arguments, input: input) })
  result
}

pub fn with_ring_file(text: Str, scene: fn()) {
  scenarios.run(main.main, autostart: false, files: [("ring", text)], scene)
}

pub fn single_spaced(text: Str) -> List<Text> {
  text.lines().map(line => line.words().list().join(" "))
}

// A number for --top or --plan, which may be more than a small ring has bolts.
pub type FewBolts = Int where 1 <= it <= model.max_bolts + 1

// This is small enough to work out by hand. It's safe if bolt 5 is sound, and 3 and 4 aren't both
// weak, which has a chance of 9/10 * (1 - 1/2 * 1/5).
pub const five_bolts = """
  bolts 5
  forbid 2 in 2
  weak 1
  sound 2
  chance 1/2 at 3
  chance 0.2 at 4
  chance 10% at 5
  """

pub const five_bolts_report = """
  A ring of 5 bolts, with 1 found weak and 1 found sound
  Forbidden: 2 or more weak among any 2 in a row

  Chance of a forbidden cluster: 19.0000%
  Exactly: 19/100

  By number of weak bolts:
  Weak  Patterns  Forbidden    Chance  With a cluster  Risk if so
     1         1          0  36.0000%              0%          0%
     2         3          1  49.0000%        4.00000%    8.16327%
   3-4         4          4  15.0000%        15.0000%        100%

  Next bolt to check (the best 3 of 3):
  Rank  Bolt  Risk if sound or replaced  Risk if left weak
     1     3                   10.0000%           28.0000%
     2     4                   10.0000%           55.0000%
     3     5                   10.0000%               100%

  """

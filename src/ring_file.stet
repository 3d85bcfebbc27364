// Reads the text that describes a ring. README.md gives the format.
import ./chance { Chance }
import ./ring { Bolt, Ring, Rule }
import ./size_limit { TooLarge }

// `line` is none if something is missing from the file as a whole.
pub data Mistake { line: Int?, message: Text }

// A mistake whose line number isn't known yet.
type BadLine { message: Text }

// What the lines so far have said. The Maps and the Sets hold positions.
type Draft {
  size: Size,
  rules: List<Rule> = [],
  usual_chance: Chance? = none,
  own_chances: Map<Int, Chance> = Map(),
  findings: Map<Int, Bolt> = Map(),
  unreachable: Set<Int> = Set(),
  due: Set<Int> = Set(),
  acceptable_risk: Chance? = none,
}

// If `is_limited`, this also refuses a ring that's too large to answer.
pub fn parse(text: Str, is_limited: Bool = true) -> Ring {
  var draft: Draft? = none
  for index, line in text.trim_prefix("\u{feff}").lines() {
    read_line(edit draft, line, is_limited) catch BadLine(bad) {
      fail Mistake { line: index + 1, message: bad.message }
    }
  }

  ring = (draft else fail Mistake { line: none, message: size_comes_first }).finish()
  if is_limited and size_limit.first_costly_rule(ring) is some(rule) { fail TooLarge.rule(rule) }
  ring
}

const size_comes_first = "the ring's size has to come first, as in \"bolts 24\""

fn read_line(edit draft: Draft?, line: Str, is_limited: Bool) {
  if line.trim().char_list().any(is_odd_line_break) {
    fail BadLine {
      message: "lines have to end with LF or CR LF, but this has another kind of line break",
    }
  }

  (content, comment) = line.cut('#')
  words = content.words().list()
  if words.is_empty() { return }
  if edit draft is some(begun) {
    if may_hide_a_bolt(words, comment else "") {
      fail BadLine {
        message: `a "#" just before a digit may hide a bolt, so drop the "#" to list the bolt, `
          + "or put a space after it to start a comment",
      }
    }

    return begun.add(words[0], words[1..])
  }

  ["bolts", size_text] = words else fail BadLine { message: size_comes_first }
  size = parse_count(size_text)
  if is_limited { size_limit.check_size(size) }
  draft = Draft { size }
}

// Only some editors show these as a new line. So what follows one may be meant as a finding, or as
// more of a comment, and either guess could hide a risk.
fn is_odd_line_break(char: Char) -> Bool {
  char is '\r' | '\u{b}' | '\u{c}' | '\u{85}' | '\u{2028}' | '\u{2029}'
}

// People write "#4" for bolt 4, so in a list of bolts that may not be meant as a comment.
fn may_hide_a_bolt(words: [Str], comment: Str) -> Bool {
  words is ["weak" | "sound" | "unreachable" | "due", ..] | ["chance", _, "at", ..]
    and comment.get(0) is some('0'..='9')
}

fn Draft.add(edit self, keyword: Str, words: [Str]) {
  match keyword {
    "forbid" => @add_rule(words)
    "chance" => @add_chance(words)
    "weak" => @add_findings(words, :found_weak)
    "sound" => @add_findings(words, :found_sound)
    "unreachable" => @unreachable.extend(parse_positions(words, @size))
    "due" => @due.extend(parse_positions(words, @size))
    "accept" => @add_acceptable_risk(words)
    "bolts" => fail BadLine { message: "the ring's size is given twice" }
    else => fail BadLine {
      message: "\"{keyword}\" isn't one of forbid, chance, weak, sound, unreachable, due and accept",
    }
  }
}

fn Draft.add_rule(edit self, words: [Str]) {
  [weak_text, "in", width_text] = words
    else fail BadLine { message: "expected a rule such as \"forbid 3 in 7\"" }

  weak = parse_count(weak_text)
  width = parse_count(width_text)
  if weak > width {
    fail BadLine { message: "{weak} weak bolts can't be among {width}" }
  }

  if width > @size {
    fail BadLine { message: "the rule spans {width} bolts, but the ring has only {@size}" }
  }

  @rules.push_unique(Rule { weak, width })
}

fn Draft.add_chance(edit self, words: [Str]) {
  match words {
    [text] => {
      usual = parse_chance(text)
      if @usual_chance is some(earlier) and earlier != usual {
        fail BadLine { message: "the whole ring is given two different chances" }
      }

      @usual_chance = usual
    }
    [text, "at", ..] => {
      own = parse_chance(text)
      for at in parse_positions(words[2..], @size) {
        if @own_chances.get_or_insert(at, own) != own {
          fail BadLine { message: "bolt {at + 1} is given two different chances" }
        }
      }
    }
    else => fail BadLine { message: "expected \"chance 2%\", or \"chance 2% at 1 5-8\"" }
  }
}

fn Draft.add_findings(edit self, words: [Str], finding: Bolt) {
  for at in parse_positions(words, @size) {
    if @findings.get_or_insert(at, finding) != finding {
      fail BadLine { message: "bolt {at + 1} is listed as both weak and sound" }
    }
  }
}

fn Draft.add_acceptable_risk(edit self, words: [Str]) {
  [text] = words else fail BadLine { message: "expected one chance, as in \"accept 1%\"" }
  limit = parse_chance(text)
  if @acceptable_risk is some(earlier) and earlier != limit {
    fail BadLine { message: "two different acceptable risks are given" }
  }

  @acceptable_risk = limit
}

fn Draft.finish(self) -> Ring {
  if @rules.is_empty() {
    fail Mistake { line: none, message: "there's no rule, such as \"forbid 3 in 7\"" }
  }

  Ring {
    bolts: List.filled_by(@size, at => @bolt(at)),
    rules: @rules,
    unreachable: @unreachable,
    due: @due,
    acceptable_risk: @acceptable_risk,
  }
}

fn Draft.bolt(self, at: Int) -> Bolt {
  if @findings.get(at) is some(finding) { return finding }
  if @own_chances.get(at) is some(own) { return :uninspected(own) }
  if @usual_chance is some(usual) { return :uninspected(usual) }
  fail Mistake { line: none, message: "bolt {at + 1} has neither a chance nor a finding" }
}

fn parse_chance(text: Str) -> Chance {
  chance.parse(text)
    else fail BadLine { message: "\"{text}\" isn't a chance from 0 to 1, such as 0.02, 2% or 1/50" }
}

fn parse_count(text: Str) -> Size {
  if text.to_int() is some(count) and 1 <= count <= Size.max_items() { return count }
  fail BadLine { message: "\"{text}\" isn't a possible number of bolts" }
}

// Reads bolts' numbers and ranges, with spaces or commas between them, as in "1, 5-8 23-2".
fn parse_positions(words: [Str], ring_size: Size) -> List<Int> {
  var positions = List<Int>()
  for word in words {
    for range in word.split(',') {
      if not range.is_empty() { positions.append(parse_range(range, ring_size)) }
    }
  }

  if positions.is_empty() {
    fail BadLine { message: "expected some bolts, such as \"1 5-8\"" }
  }

  positions
}

// A range always counts upward, so one that ends below its start goes on past the last bolt. If
// that would cover most of the ring, it may well be a short range that was typed backward.
fn parse_range(text: Str, ring_size: Size) -> List<Int> {
  claim if succeeds and ends_below_start(text) { 2 * result.size <= ring_size }

  (from, to) = text.cut('-')
  ends = (parse_position(from, ring_size), parse_position(to else from, ring_size))
  (some(first), some(last)) = ends else fail BadLine {
    message: "\"{text}\" isn't a bolt from 1 to {ring_size}, or a range of them",
  }

  count = (last - first).floor_mod(ring_size) + 1
  if last < first and 2 * count > ring_size {
    (low, high) = (last + 1, first + 1)
    fail BadLine {
      message: "\"{text}\" ends below its start and covers more than half of the ring, so write "
        + "\"{low}-{high}\", or \"{high}-{ring_size} 1-{low}\" to go on past the last bolt",
    }
  }

  List.filled_by(count, step => (first + step) % ring_size)
}

spec fn ends_below_start(range: Str) -> Bool {
  (from, some(to)) = range.cut('-') else return false
  (from.to_int(), to.to_int()) is (some(first), some(last)) and last < first
}

fn parse_position(text: Str, ring_size: Size) -> Int? {
  number = try text.to_int()
  if 1 <= number <= ring_size { number - 1 } else { none }
}

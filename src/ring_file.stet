// Reads the text that describes a ring. README.md gives the format.
import ./bolt_list { BoltList }
import ./chance { Chance }
import ./ring { Bolt, Ring, Rule }
import ./size_limit { TooLarge }

// `line` is none if something is missing from the file as a whole.
pub data Mistake { line: Int?, message: Text }

// A mistake whose line number isn't known yet.
pub data BadLine { message: Text }

// What the lines so far have said. The Maps and the Sets hold positions.
type Draft {
  size: Size,
  rules: List<Rule> = [],
  usual_chance: Chance? = none,
  own_chances: Map<Int, Chance> = Map(),
  findings: Map<Int, Bolt> = Map(),
  unreachable: Set<Int> = Set(),
  due: Set<Int> = Set(),
  acceptable_risk: Chance? = none,
}

// If `is_limited`, this also refuses a ring that's too large to answer.
pub fn parse(text: Str, is_limited: Bool = true) -> Ring {
  var draft: Draft? = none
  for index, written in text.trim_prefix("\u{feff}").lines() {
    {
      line = split_line(written) else continue
      if edit draft is some(begun) {
        begun.add(line)
      } else {
        size = parse_size_line(line)
        if is_limited { size_limit.check_size(size) }
        draft = Draft { size }
      }
    } catch BadLine(bad) {
      fail Mistake { line: index + 1, message: bad.message }
    }
  }

  ring = (draft else fail Mistake { line: none, message: size_comes_first }).finish()
  if is_limited and size_limit.first_costly_rule(ring) is some(rule) { fail TooLarge.rule(rule) }
  ring
}

// `words` are those after the keyword, and `comment` is what follows the first "#".
data Line { keyword: Str, words: List<Str>, comment: Str }

// Returns none for a line that's blank, or has only a comment.
fn split_line(text: Str) -> Line? {
  if text.trim().char_list().any(is_odd_line_break) {
    fail BadLine {
      message: "lines have to end with LF or CR LF, but this has another kind of line break",
    }
  }

  (content, comment) = text.cut('#')
  var words = content.words().list()
  if words.is_empty() { return none }
  keyword = words.remove(0)
  Line { keyword, words, comment: comment else "" }
}

// Only some editors show these as a new line. So what follows one may be meant as a finding, or as
// more of a comment, and either guess could hide a risk.
fn is_odd_line_break(char: Char) -> Bool {
  char is '\r' | '\u{b}' | '\u{c}' | '\u{85}' | '\u{2028}' | '\u{2029}'
}

// Returns the bolts that are listed from the word at `first` on.
fn Line.bolts(self, first: Size = 0) -> BoltList { BoltList(@words[first..], @comment) }

const size_comes_first = "the ring's size has to come first, as in \"bolts 24\""

fn parse_size_line(line: Line) -> Size {
  if line.keyword == "bolts" and line.words is [size] { return parse_count(size) }
  fail BadLine { message: size_comes_first }
}

fn Draft.add(edit self, line: Line) {
  match line.keyword {
    "forbid" => @add_rule(line.words)
    "chance" => @add_chance(line)
    "weak" => @add_findings(line.bolts(), :found_weak)
    "sound" => @add_findings(line.bolts(), :found_sound)
    "unreachable" => @unreachable.extend(line.bolts().positions(@size))
    "due" => @due.extend(line.bolts().positions(@size))
    "accept" => @add_acceptable_risk(line.words)
    "bolts" => fail BadLine { message: "the ring's size is given twice" }
    else => fail BadLine {
      message: "\"{line.keyword}\" isn't one of "
        + "forbid, chance, weak, sound, unreachable, due and accept",
    }
  }
}

fn Draft.add_rule(edit self, words: [Str]) {
  [weak_text, "in", width_text] = words
    else fail BadLine { message: "expected a rule such as \"forbid 3 in 7\"" }

  weak = parse_count(weak_text)
  width = parse_count(width_text)
  if weak > width {
    fail BadLine { message: "{weak} weak bolts can't be among {width}" }
  }

  if width > @size {
    fail BadLine { message: "the rule spans {width} bolts, but the ring has only {@size}" }
  }

  @rules.push_unique(Rule { weak, width })
}

fn Draft.add_chance(edit self, line: Line) {
  match line.words {
    [text] => {
      usual = parse_chance(text)
      if @usual_chance is some(earlier) and earlier != usual {
        fail BadLine { message: "the whole ring is given two different chances" }
      }

      @usual_chance = usual
    }
    [text, "at", ..] => {
      bolts = line.bolts(first: 2)  // A hidden bolt is reported ahead of a mistake in the chance.
      own = parse_chance(text)
      for at in bolts.positions(@size) {
        if @own_chances.get_or_insert(at, own) != own {
          fail BadLine { message: "bolt {at + 1} is given two different chances" }
        }
      }
    }
    else => fail BadLine { message: "expected \"chance 2%\", or \"chance 2% at 1 5-8\"" }
  }
}

fn Draft.add_findings(edit self, bolts: BoltList, finding: Bolt) {
  for at in bolts.positions(@size) {
    if @findings.get_or_insert(at, finding) != finding {
      fail BadLine { message: "bolt {at + 1} is listed as both weak and sound" }
    }
  }
}

fn Draft.add_acceptable_risk(edit self, words: [Str]) {
  [text] = words else fail BadLine { message: "expected one chance, as in \"accept 1%\"" }
  limit = parse_chance(text)
  if @acceptable_risk is some(earlier) and earlier != limit {
    fail BadLine { message: "two different acceptable risks are given" }
  }

  @acceptable_risk = limit
}

fn Draft.finish(self) -> Ring {
  if @rules.is_empty() {
    fail Mistake { line: none, message: "there's no rule, such as \"forbid 3 in 7\"" }
  }

  Ring {
    bolts: List.filled_by(@size, at => @bolt(at)),
    rules: @rules,
    unreachable: @unreachable,
    due: @due,
    acceptable_risk: @acceptable_risk,
  }
}

fn Draft.bolt(self, at: Int) -> Bolt {
  if @findings.get(at) is some(finding) { return finding }
  if @own_chances.get(at) is some(own) { return :uninspected(own) }
  if @usual_chance is some(usual) { return :uninspected(usual) }
  fail Mistake { line: none, message: "bolt {at + 1} has neither a chance nor a finding" }
}

fn parse_chance(text: Str) -> Chance {
  chance.parse(text)
    else fail BadLine { message: "\"{text}\" isn't a chance from 0 to 1, such as 0.02, 2% or 1/50" }
}

fn parse_count(text: Str) -> Size {
  if text.to_int() is some(count) and 1 <= count <= Size.max_items() { return count }
  fail BadLine { message: "\"{text}\" isn't a possible number of bolts" }
}

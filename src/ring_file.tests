import ./model { Sketch }

fn uninspected(text: Str) -> Bolt { :uninspected(parse_chance(text)) }

test "every kind of line is read" {
  text = """
    # Blade B
    bolts 6

    chance 1/2 at 2,3  # corroded
    chance 2%
    forbid 2 in 3
    forbid 3 in 6
    weak 3
    sound 5-6
    unreachable 6-1
    unreachable 1, 3
    due 4
    accept 0.5%
    """

  expect parse(text) == Ring {
    bolts: [
      uninspected("2%"),
      uninspected("50%"),
      :found_weak,
      uninspected("2%"),
      :found_sound,
      :found_sound,
    ],
    rules: [Rule { weak: 2, width: 3 }, Rule { weak: 3, width: 6 }],
    unreachable: Set.of([0, 2, 5]),
    due: Set.of([3]),
    acceptable_risk: parse_chance("1/200"),
  }
}

test "any ring reads back from its file" (sketch: Sketch, start: u8) {
  ring = sketch.ring()
  bolts = ring.bolts.map(bolt => match bolt {
    :uninspected(weakness) => Bolt.uninspected(weakness.in_lowest_terms())
    else => bolt
  })

  expect parse(model.file_for(ring, start)) == Ring { bolts, rules: Set.of(ring.rules).keys() }
}

test "the lines after the size may be in any order" {
  var left: List<Str> = ["forbid 2 in 3", "chance 2%", "chance 1/2 at 5-1 2", "weak 1", "sound 2-3"]
  var text = "bolts 5\n"
  while not left.is_empty() { text.add("{left.remove(each(0..left.size))}\n") }
  expect parse(text) == Ring {
    bolts: [:found_weak, :found_sound, :found_sound, uninspected("2%"), uninspected("50%")],
    rules: [Rule { weak: 2, width: 3 }],
  }
}

const valid = "bolts 6\nchance 2%\nforbid 2 in 3\n"

test "a file saved on Windows is read" {
  expect parse("\u{feff}" + valid.replace("\n", "\r\n")) == parse(valid)
}

test "a spare CR or a page break between lines is harmless" {
  expect parse(valid.replace("\n", each("\r\r\n", "\n\r", "\n\u{c}\n"))) == parse(valid)
}

const odd_break = "lines have to end with LF or CR LF, but this has another kind of line break"

test "a finding isn't lost in a comment that ends with a lone CR" {
  expect mistake_in(valid + "sound 1 # Monday\rweak 3 4\r")
    == Mistake { line: 4, message: odd_break }
}

// These and CR LF are all that Unicode counts as a line break.
const line_breaks: List<Text> = ["\n", "\r", "\u{b}", "\u{c}", "\u{85}", "\u{2028}", "\u{2029}"]

test "no line is lost, whatever ends the one before it" (sketch: Sketch, pick: u8, remark: Text?) {
  file = model.file_for(sketch.ring(), 0)
  lines = file.lines()
  next = 1 + Int(pick) % (lines.size - 1)
  comment = remark.map(text => " #{on_one_line(text)}") else ""
  ending = each(line_breaks + ["\r\n"])
  changed = lines[..next].join("\n") + comment + ending + lines[next..].join("\n")
  lists_bolts =
    not lines[next - 1].starts_with("bolts") and not lines[next - 1].starts_with("forbid")
  hides_a_bolt = lists_bolts and comment.get(2) is some('0'..='9')
  if ending.ends_with("\n") and not hides_a_bolt {
    expect parse(changed) == parse(file)
  } else {
    expect mistake_in(changed)?.line == next
  }
}

test "no bolt is lost to a # before its number, in any list" (sketch: Sketch, picks: [u8; 4]) {
  ring = sketch.ring()
  file = model.file_for(ring, 0)
  listing = each("weak", "sound", "unreachable", "due", "chance 1/2 at")
  numbers = picks.map(pick => Int(pick) % ring.bolts.size + 1)
  line = "{listing} {numbers[0]} {numbers[1]}, {numbers[2]}-{numbers[2]},{numbers[3]}"
  for at, byte in line.bytes {
    if at < listing.size or not byte.is_digit() { continue }
    (start, rest) = (line[..at], line[at..])
    for marked in ["{start}#{rest}", "{start.trim_end()}#{rest} # and a comment"] {
      expect mistake_in(file + marked) is some(mistake)
        and mistake.line == file.lines().size + 1
        and mistake.message.contains(`drop the "#"`)
    }
  }
}

test "a hidden bolt is reported ahead of a mistake in its line's chance or bolts" {
  line = each("chance x at 1 #2", "chance 5% at 7 #2", "weak x #2", "due #2")
  expect mistake_in(valid + line) is some(mistake) and mistake.message.contains(`drop the "#"`)
}

test "a comment that can't hide a bolt is ignored, whatever is in it" (remark: Text) {
  text = on_one_line(remark)
  listing = each("weak 1", "sound 1-2", "unreachable 3", "due 4,", "chance 5% at 5")
  other = each("", "forbid 2 in 2", "chance 2%", "accept 1%")
  plain = parse("{valid}{listing}\n{other}")
  for start in [" ", "\t", "#", "a", "-"] {
    expect parse("{valid}{listing}#{start}4{text}\n{other}#4{text}") == plain
  }
}

fn on_one_line(take text: Text) -> Text {
  for line_break in line_breaks { text = text.replace(line_break, " ") }
  text
}

test "saying the same thing twice changes nothing" {
  line = each("chance 0.02\n", "chance 5% at 1\n", "forbid 2 in 3\n", "weak 1\n", "sound 1\n")
  expect parse(valid + line + line) == parse(valid + line)
}

test "an inspected bolt needs no chance" {
  expect parse("bolts 2\nforbid 1 in 1\nweak 1\nsound 2").bolts == [:found_weak, :found_sound]
}

test "wherever bolts are listed, a range marks its own, or is refused with both ways to write it" {
  (listing, marked) = each(
    ("weak", Bolt.found_weak),
    ("sound", Bolt.found_sound),
    ("chance 1/2 at", uninspected("1/2")),
  )

  size = each(1, 2, 3, 4, 9, 24)
  start = "bolts {size}\nforbid 1 in 1\nchance 2%\n{listing} "
  numbers = List.filled_by(size, at => at + 1)
  for first in numbers {
    for last in numbers {
      range = "{first}-{last}"
      covered = numbers.map(number => {
        if first <= last { first <= number <= last } else { number >= first or number <= last }
      })

      var accepted = range
      if last < first and covered.count(is_in => is_in) > covered.count(is_in => not is_in) {
        accepted = "{first}-{size} 1-{last}"
        expect mistake_in(start + range) is some(Mistake { line: some(4), message })
          and [range, "{last}-{first}", accepted].all(text => message.contains("\"{text}\""))
      }

      expect parse(start + accepted).bolts.map(bolt => bolt == marked) == covered
    }
  }
}

test "a mistake is reported with its line" {
  (line, message) = each(
    ("bolts 6", "the ring's size is given twice"),
    ("waek 1", `"waek" isn't one of forbid, chance, weak, sound, unreachable, due and accept`),
    ("forbid 2 of 3", `expected a rule such as "forbid 3 in 7"`),
    ("forbid 0 in 3", `"0" isn't a possible number of bolts`),
    ("forbid 4 in 3", "4 weak bolts can't be among 3"),
    ("forbid 3 in 7", "the rule spans 7 bolts, but the ring has only 6"),
    ("chance 2", `"2" isn't a chance from 0 to 1, such as 0.02, 2% or 1/50`),
    ("chance 1 %", `expected "chance 2%", or "chance 2% at 1 5-8"`),
    ("chance 3%", "the whole ring is given two different chances"),
    ("chance 3% at", `expected some bolts, such as "1 5-8"`),
    ("weak", `expected some bolts, such as "1 5-8"`),
    ("unreachable", `expected some bolts, such as "1 5-8"`),
    ("unreachable 7", `"7" isn't a bolt from 1 to 6, or a range of them`),
    ("due", `expected some bolts, such as "1 5-8"`),
    ("due 3 7", `"7" isn't a bolt from 1 to 6, or a range of them`),
    ("accept", `expected one chance, as in "accept 1%"`),
    ("accept 1 %", `expected one chance, as in "accept 1%"`),
    ("accept 2", `"2" isn't a chance from 0 to 1, such as 0.02, 2% or 1/50`),
    ("weak 0", `"0" isn't a bolt from 1 to 6, or a range of them`),
    ("sound 5-7", `"5-7" isn't a bolt from 1 to 6, or a range of them`),
    ("sound 2 - 4", `"-" isn't a bolt from 1 to 6, or a range of them`),
  )

  expect mistake_in(valid + line) == Mistake { line: 4, message }
}

test "lines that contradict each other are refused" {
  expect mistake_in(valid + "weak 2\nsound 1-3")
    == Mistake { line: 5, message: "bolt 2 is listed as both weak and sound" }
  expect mistake_in(valid + "chance 5% at 6-1\nchance 6% at 1")
    == Mistake { line: 5, message: "bolt 1 is given two different chances" }
}

test "nothing that's missing is guessed" {
  expect mistake_in("") == Mistake { line: none, message: size_comes_first }
  expect mistake_in("chance 2%") == Mistake { line: 1, message: size_comes_first }
  expect mistake_in("bolts 3\nchance 2%")
    == Mistake { line: none, message: `there's no rule, such as "forbid 3 in 7"` }
  expect mistake_in("bolts 3\nforbid 2 in 2\nchance 2% at 1\nweak 2")
    == Mistake { line: none, message: "bolt 3 has neither a chance nor a finding" }
}

test "an unreachable bolt still needs a chance or a finding" {
  expect mistake_in("bolts 3\nforbid 2 in 2\nchance 2% at 1-2\nunreachable 3")
    == Mistake { line: none, message: "bolt 3 has neither a chance nor a finding" }
}

test "a range of unreachable bolts that's typed backward is refused" {
  expect mistake_in(valid + "unreachable 3-2")?.line == 4
}

test "due bolts add up in the file's order, each at its first mention" {
  text = "bolts 24\nforbid 2 in 2\ndue 9, 4\nchance 2%\ndue 23-1 4 3-5\ndue 24"
  expect parse(text).due.keys().map(at => at + 1) == [9, 4, 23, 24, 1, 3, 5]
}

test "a list of due bolts has the same mistakes as any other" {
  bolts = each("", ",", "0", "5-7", "3-2", "2 - 4", "x")
  expect mistake_in("{valid}due {bolts}")?.line == 4
  expect mistake_in("{valid}due {bolts}") == mistake_in("{valid}weak {bolts}")
}

test "a size that no ring could have is refused" {
  size = each("0", "-3", "2.5", "9223372036854775807", "99999999999999999999")
  expect mistake_in("bolts {size}")
    == Mistake { line: 1, message: "\"{size}\" isn't a possible number of bolts" }
}

test "a damaged file is read or refused, and never panics" (position: u16, byte: u8?) {
  var bytes = concat([valid, "chance 1/3 at 6-2,4\nchance 1.5e-2 at 3\nweak 1 # x\nsound 2"])
  at = Int(position) % bytes.size
  if byte is some(other) { bytes[at] = other } else { bytes.truncate(at) }
  _ = mistake_in(bytes.utf8_lossy())
}

fn mistake_in(text: Str) -> Mistake? {
  _ = parse(text) catch Mistake(mistake) { return mistake }
  none
}

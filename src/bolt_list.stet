// Reads the bolts that a line of the file lists, such as "1, 5-8 23-2".
import ./ring_file { BadLine }

// The words that end a line, and are meant to name bolts. They can only be read through one of
// these, so no kind of line can miss the check for a hidden bolt.
pub type BoltList { words: [Str] }

// `comment` is what follows the line's first "#". People write "#4" for bolt 4, so after a list of
// bolts that may not be meant as a comment.
pub fn BoltList.new(words: [Str], comment: Str) -> BoltList {
  if comment.get(0) is some('0'..='9') {
    fail BadLine {
      message: `a "#" just before a digit may hide a bolt, so drop the "#" to list the bolt, `
        + "or put a space after it to start a comment",
    }
  }

  BoltList { words }
}

// Reads bolts' numbers and ranges, with spaces or commas between them.
pub fn BoltList.positions(self, ring_size: Size) -> List<Int> {
  var positions = List<Int>()
  for word in @words {
    for range in word.split(',') {
      if not range.is_empty() { positions.append(parse_range(range, ring_size)) }
    }
  }

  if positions.is_empty() {
    fail BadLine { message: "expected some bolts, such as \"1 5-8\"" }
  }

  positions
}

// A range always counts upward, so one that ends below its start goes on past the last bolt. If
// that would cover most of the ring, it may well be a short range that was typed backward.
fn parse_range(text: Str, ring_size: Size) -> List<Int> {
  claim if succeeds and ends_below_start(text) { 2 * result.size <= ring_size }

  (from, to) = text.cut('-')
  ends = (parse_position(from, ring_size), parse_position(to else from, ring_size))
  (some(first), some(last)) = ends else fail BadLine {
    message: "\"{text}\" isn't a bolt from 1 to {ring_size}, or a range of them",
  }

  count = (last - first).floor_mod(ring_size) + 1
  if last < first and 2 * count > ring_size {
    (low, high) = (last + 1, first + 1)
    fail BadLine {
      message: "\"{text}\" ends below its start and covers more than half of the ring, so write "
        + "\"{low}-{high}\", or \"{high}-{ring_size} 1-{low}\" to go on past the last bolt",
    }
  }

  List.filled_by(count, step => (first + step) % ring_size)
}

spec fn ends_below_start(range: Str) -> Bool {
  (from, some(to)) = range.cut('-') else return false
  (from.to_int(), to.to_int()) is (some(first), some(last)) and last < first
}

fn parse_position(text: Str, ring_size: Size) -> Int? {
  number = try text.to_int()
  if 1 <= number <= ring_size { number - 1 } else { none }
}

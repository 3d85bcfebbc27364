// Decides whether a ring is too large to answer, without doing any of the costly work.

const max_bolts = 10_000

pub type TooLarge = size(Size)

pub fn TooLarge.message(self) -> Text {
  match self {
    :size(size) => "a ring of {size} bolts is too large, as the limit is {max_bolts}"
  }
}

pub fn check_size(size: Size) {
  claim fails == (size > 10_000)

  if size > max_bolts { fail TooLarge.size(size) }
}

// Reads a picture of a channel, in which "." is a sample, "n" is NaN and "i" is an infinity.
fn channel(picture: Str) -> List<F64> {
  picture.bytes.map(mark => match mark {
    'n' => F64.nan()
    'i' => -F64.infinity()
    else => 1.0
  })
}

// Describes the segments of 4 samples that start every 2.
fn listing(first: Str, second: Str) -> Text {
  segments = cut(Layout { rate: 1.0, length: 4, step: 2 }, channel(first), channel(second))
  segments
    .map(segment => match segment.status {
      :used => "{segment.start}-{segment.end}"
      :skipped(at) => "gap at {at}"
    })
    .join(", ")
}

test "segments are listed in order, and a gap in either channel skips them" {
  expect listing("...", "...") == ""
  expect listing("....", "....") == "0-4"
  expect listing(".........", ".........") == "0-4, 2-6, 4-8"
  expect listing("n.......", "........") == "gap at 0, 2-6, 4-8"
  expect listing("........", "...i....") == "gap at 3, gap at 3, 4-8"
  expect listing("....n...", "........") == "0-4, gap at 4, gap at 4"
  expect listing("..n....n", ".n......") == "gap at 1, gap at 2, gap at 7"
  expect listing("......n", ".......") == "0-4, 2-6"
}

test "a second channel that ends sooner is missing the rest" {
  expect listing(".........", "........") == "0-4, 2-6, 4-8"
  expect listing("........", ".......") == "0-4, 2-6, gap at 7"
  expect listing("........", "....") == "0-4, gap at 4, gap at 4"
  expect listing("........", ".") == "gap at 1, gap at 2, gap at 4"
  expect listing("....n..n", "......") == "0-4, gap at 4, gap at 4"
  expect listing(".......n", "n.....") == "gap at 0, 2-6, gap at 6"
}

// The scatter of a bin, for segments of 64 samples. In `picture`, "x" is one that's skipped.
fn scatter_of(picture: Str, step: Size, options: Options, bin: Size) -> Scatter? {
  require picture.bytes.any(mark => mark != 'x')

  listed = List.filled_by(picture.size, at => {
    start = at * step
    Segment {
      start,
      end: start + 64,
      status: if picture[at] == 'x' { :skipped(start) } else { :used },
    }
  })

  Model(Layout { rate: 1.0, length: 64, step }, options, listed).scatter(bin)
}

fn has_freedom(scatter: Scatter?, expected: F64) -> Bool {
  scatter is some(found) and found.freedom.is_near(expected, 1e-3)
}

fn retains(scatter: Scatter?, expected: F64) -> Bool {
  scatter is some(found) and found.retained.is_near(expected, 1e-12)
}

test "separate segments give two degrees of freedom each, or one where the bin is real" {
  options = Options { trend: :keep }
  expect has_freedom(scatter_of("..x...", 64, options, 16), 10.0)
  expect has_freedom(scatter_of("..x...", 64, options, 0), 5.0)
  expect has_freedom(scatter_of("..x...", 64, options, 32), 5.0)
}

test "k Hann segments that overlap by half give the textbook's 36k² / (19k - 1)" {
  expect has_freedom(scatter_of("..........", 32, Options {}, 16), 3600.0 / 189.0)
}

test "segments that a gap has parted count as separate" {
  expect has_freedom(scatter_of(".x.x.x.", 32, Options {}, 16), 8.0)
}

test "removing the mean takes power from the lowest bins" {
  options = Options { trend: :mean }
  expect retains(scatter_of("..", 32, options, 0), 1.0 / 3.0)
  expect retains(scatter_of("..", 32, options, 1), 5.0 / 6.0)
  expect retains(scatter_of("..", 32, options, 2), 1.0)
  expect scatter_of("..", 32, Options { trend: :mean, taper: :rectangular }, 0) is none
}

// Long recordings of a tone, for which limits were once too narrow away from the tone.
// limit_widths.tests holds their limits against exact standard errors, and slow/tone_limits.stet
// counts how often they hold, over `recordings` of each.

import welch { Options }

// The output is `gain` times a sine, plus noise of variance 1. The resolution is 1.
pub data LongTone {
  hertz: F64,
  rate: Size,
  size: Size,
  gain: F64,
  options: Options,
  recordings: Int,
}

const rectangular = Options { taper: :rectangular }
const kept = Options { taper: :rectangular, trend: :keep }

pub const all: List<LongTone> = [
  LongTone {
    hertz: 5.0,
    rate: 64,
    size: 13_440,
    gain: 2.0,
    options: rectangular,
    recordings: 1000,
  },
  LongTone {
    hertz: 4.0,
    rate: 64,
    size: 64_000,
    gain: 100.0,
    options: Options { overlap: 0.75 },
    recordings: 500,
  },
  LongTone {
    hertz: 10.5,
    rate: 110,
    size: 11_000,
    gain: 1e5,
    options: Options { overlap: 0.99 },
    recordings: 300,
  },
  LongTone {
    hertz: 30.5,
    rate: 200,
    size: 12_000,
    gain: 1000.0,
    options: Options { ..kept, overlap: 0.97 },
    recordings: 500,
  },
  LongTone {
    hertz: 10.37,
    rate: 100,
    size: 40_000,
    gain: 1000.0,
    options: Options { ..kept, overlap: 0.9 },
    recordings: 500,
  },
]

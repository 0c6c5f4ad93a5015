// Removes a segment's offset or drift, which would otherwise swamp its lowest frequencies.

// What's removed from each segment: its least-squares line, its mean, or nothing.
pub type Trend = line | mean | keep

pub fn remove(trend: Trend, edit samples: [F64]) {
  require samples.size >= 2

  match trend {
    :line => {
      remove_mean(edit samples)
      remove_slope(edit samples)
    }
    :mean => remove_mean(edit samples)
    :keep => {}
  }
}

fn remove_mean(edit samples: [F64]) {
  require samples.size >= 1

  // Measuring from the first sample keeps a large offset out of the sum, where it would round away
  // the signal. It also leaves a constant segment as exact zeros.
  origin = samples[0]
  mean = compensated_sum(samples, (_, sample) => sample - origin) / F64(samples.size)
  for edit sample in samples { sample = (sample - origin) - mean }
}

// Positions are measured from the middle, so this leaves the mean alone.
fn remove_slope(edit samples: [F64]) {
  count = F64(samples.size)
  middle = (count - 1.0) / 2.0
  moment = compensated_sum(samples, (at, sample) => (F64(at) - middle) * sample)
  slope = moment / (count * (count * count - 1.0) / 12.0)
  for at, edit sample in samples { sample -= slope * (F64(at) - middle) }
}

// Adds up a term for each sample, along with what each addition rounds away (Knuth's two-sum). A
// plain sum's error grows with its length, and leaves enough of a trend to pass for a signal.
// `math.exact_sum` would do too, but it triples the time that short segments take.
inline fn compensated_sum(samples: [F64], term_at: fn(Size, F64) -> F64) -> F64 {
  var total = 0.0, lost = 0.0
  for at, sample in samples {
    term = term_at(at, sample)
    rounded = total + term
    added = rounded - total
    lost += (total - (rounded - added)) + (term - added)
    total = rounded
  }

  total + lost
}

// Works out how much of the noise on an output would pass for the response to a given input. That's
// called a bin's chance share.
//
// With n separate segments, it's 1/n on average. Segments that overlap have noise in common, and
// what that costs depends on the input. A steady tone is the same in each of them, so it picks up
// more of that noise than a random input does. So this goes by the input that was recorded.
//
// In most bins, the share is the sum in overlap.stet, divided by n and by the input's power. That
// leaves out the trend's removal, and the noise that leaks in from the bin's mirror image. Both
// fade with distance from the spectrum's ends, so a few bins near those go by influence.stet.

import ./complex { Complex }
import ./influence { Influences }
import ./layout { Layout }
import ./options { Options }
import ./overlap { OverlapSums }
import ./taper { Taper }

// The noise can move a fit more in one direction than in another. `mean` is the share, averaged
// over all directions, and `lean` is 0 if they're all alike.
pub data Share { mean: F64, lean: Complex = complex.zero }

// What the share would be if the noise moved the fit in every direction as it does at this angle.
pub fn Share.toward(self, angle: F64) -> F64 {
  @mean + @lean.re * (2.0 * angle).cos() + @lean.im * (2.0 * angle).sin()
}

// The running totals behind each bin's share.
pub type Chance { used_count: Size, overlaps: OverlapSums, influences: List<Influences> }
  claim every entry in @influences { entry.bin < @overlaps.bin_count() }

// `powers` is the power that an Analyzer finds in each bin of the input, added up over the used
// segments. A bin that has none gets a share of 0.
pub fn Chance.new(powers: [F64], used_count: Size, layout: Layout, options: Options) -> Chance {
  claim result.bin_count() == powers.size

  weights = taper.weights(options.taper, layout.length)
  turns = complex.circle(layout.length)

  // Dividing by the power first keeps the products from overflowing.
  scales = powers.map(power => if power > 0.0 { 1.0 / power.sqrt() } else { 0.0 })

  var influences = List<Influences>()
  for bin, scale in scales {
    if needs_influences(bin, powers.size, options.taper) {
      influences.push(Influences(bin, scale, weights, turns, options.trend))
    }
  }

  overlaps = OverlapSums(layout, used_count, weights, turns, scales)
  Chance { used_count, overlaps, influences }
}

// Says whether the overlap's sum is too rough for a bin. For the others, it's good to about 4% of a
// standard error. The two at each end are left rough, since nothing is promised of them.
fn needs_influences(bin: Size, bin_count: Size, shape: Taper) -> Bool {
  from_end = min(bin, bin_count - 1 - bin)
  from_end >= 2 and if shape is :rectangular { from_end < 12 } else { bin == 2 }
}

pub fn Chance.bin_count(self) -> Size { @overlaps.bin_count() }

// Adds the input's bins in the next used segment, which begins at `start`.
pub fn Chance.add(edit self, bins: [Complex], start: Size) {
  require bins.size == @bin_count()

  claim @bin_count() == old @bin_count()

  @overlaps.add(bins, start)
  for edit entry in @influences { entry.add(bins[entry.bin], start) }
}

// Each bin's share, once every used segment has been added.
pub fn Chance.shares(take self) -> List<Share> {
  claim result.size == (old self).bin_count()

  Chance { used_count, overlaps, influences } = take self
  count = F64(used_count)
  var found = overlaps.finish().map(total => Share { mean: total / count })
  for entry in influences {
    moments = entry.moments()
    found[entry.bin] = Share {
      mean: moments.power / count,
      lean: moments.square.scaled(1.0 / count),
    }
  }

  found
}

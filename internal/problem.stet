// The reasons for which the package refuses a call.

pub type Problem =
  | bad_rate(F64)
  | bad_resolution(F64)
  | bad_overlap(F64)
  | resolution_too_coarse(F64)  // It holds half the rate, which a resolution has to be less than.
  | too_few_samples(F64)        // It holds the number needed, which can be too large for an Int.
  | no_complete_segment
  | single_segment
  | different_sizes(Size, Size)
  | bad_delay(Int, Size)       // It holds the delay, and the channels' size.
  | delay_too_long(Int, Size)  // It holds the delay, and the longest that leaves two segments.
  | overflow
  | bad_level(F64)
  | bad_band(F64, F64, F64)  // It holds the band's two ends, and half the sample rate.
  | numerical_failure        // No recording is known to cause this.

Problem is Shown {
  fn text(self) -> Text {
    match self {
      :bad_rate(rate) => "the sample rate has to be a finite number above 0, not {rate}"
      :bad_resolution(wanted) => "the resolution has to be a finite number above 0, not {wanted}"
      :bad_overlap(overlap) => "the overlap has to be at least 0 and less than 1, not {overlap}"
      :resolution_too_coarse(top) =>
        "the resolution has to be less than {top}, which is half the rate"
      :too_few_samples(needed) => "this resolution needs at least {needed} samples"
      :no_complete_segment => "every segment has a gap: a coarser resolution makes them shorter"
      :single_segment => "coherence needs two complete segments, since one always looks perfect"
      :different_sizes(first, second) => "one channel has {first} samples, and the other {second}"
      :bad_delay(delay, size) => "the delay has to be from 0 to {size - 1} samples, not {delay}"
      :delay_too_long(delay, longest) => "a delay of {delay} leaves fewer than two segments: the longest that leaves two is {longest}"
      :overflow => "the power is too large for a 64-bit float: use larger units"
      :bad_level(level) => "a confidence level has to be between 0 and 1, as 0.95 is, not {level}"
      :bad_band(low, high, top) => "a band has to run upward within 0 to {top}, not {low} to {high}"
      :numerical_failure => "the uncertainty couldn't be worked out: this is a bug in the package"
    }
  }
}

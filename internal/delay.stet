// Which delays of a second channel can be used.

import ./layout { Layout }
import ./problem { Problem }

// Refuses a delay that would leave fewer than two segments even if there were no gaps.
pub fn check_delay(delay: Int, size: Size, layout: Layout) {
  if not (0 <= delay < size) { fail Problem.bad_delay(delay, size) }

  // The second segment needs a partner for its last sample.
  longest = size - (layout.step + layout.length)
  if longest < 0 and delay > 0 { fail Problem.single_segment }
  if 0 <= longest < delay { fail Problem.delay_too_long(delay, longest) }
}

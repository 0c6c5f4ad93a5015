// Cuts a recording into segments, and marks the ones that contain a gap.

import ./layout { Layout }

// A segment covers the samples from `start` up to, but not including, `end`.
pub data Segment { start: Size, end: Size, status: Status }

// A skipped segment holds the position in the recording of its first missing sample.
pub type Status = used | skipped(Size)

pub fn Segment.is_used(self) -> Bool { @status is :used }

// Says that `segments` has every whole segment of the recording, once each and in order.
pub spec fn lists_all(segments: [Segment], length: Int, step: Int, sample_count: Int) -> Bool {
  segments.size * step + length > sample_count and every i in 0..segments.size {
    segments[i].start == i * step
      and segments[i].end == i * step + length
      and segments[i].end <= sample_count
  }
}

pub spec fn has_no_gap(samples: [F64], start: Int, end: Int) -> Bool {
  0 <= start and end <= samples.size and every at in start..end { samples[at].is_finite() }
}

// Says that both channels have this sample. A channel is missing all those past its end.
spec fn is_paired(at: Int, first: [F64], second: [F64]) -> Bool {
  0 <= at < first.size and at < second.size and first[at].is_finite() and second[at].is_finite()
}

// Says that a used segment is complete in both channels, and that a skipped one names its first
// missing sample.
pub spec fn is_marked_right(segment: Segment, first: [F64], second: [F64]) -> Bool {
  match segment.status {
    :used => has_no_gap(first, segment.start, segment.end)
      and has_no_gap(second, segment.start, segment.end)
    :skipped(at) => segment.start <= at < segment.end
      and at < first.size
      and not is_paired(at, first, second)
      and every earlier in segment.start..at { is_paired(earlier, first, second) }
  }
}

// Says that the segment with this number lies within the recording, and has no gap in either
// channel.
pub spec fn is_complete(number: Int, layout: Layout, first: [F64], second: [F64]) -> Bool {
  (start, end) = (number * layout.step, number * layout.step + layout.length)
  has_no_gap(first, start, end) and has_no_gap(second, start, end)
}

// Lists the segments of two channels, along the first. If the second ends sooner, the rest of it is
// missing. For a single channel, pass it as both.
pub fn cut(layout: Layout, first: [F64], second: [F64]) -> List<Segment> {
  require second.size <= first.size

  claim lists_all(result, layout.length, layout.step, first.size)
  claim every segment in result { is_marked_right(segment, first, second) }
  claim every number: Size {
    if is_complete(number, layout, first, second) {
      number < result.size and result[number].status is :used
    }
  }

  // Each sample is tested about once, however much the segments overlap.
  var segments = List<Segment>(), start = 0, gap = next_gap(first, second, 0)
  while start + layout.length <= first.size {
    invariant every at in start..gap { is_paired(at, first, second) }
    invariant not is_paired(gap, first, second)

    if gap < start { gap = next_gap(first, second, start) }
    end = start + layout.length
    segments.push(Segment { start, end, status: if gap < end { :skipped(gap) } else { :used } })
    start += layout.step
  }

  segments
}

// Finds the next sample that either channel is missing, or else the end of the recording.
fn next_gap(first: [F64], second: [F64], from: Size) -> Size {
  require second.size <= first.size, from <= first.size

  claim from <= result <= first.size
  claim every at in from..result { is_paired(at, first, second) }
  claim not is_paired(result, first, second)

  for at in from..second.size {
    if not (first[at].is_finite() and second[at].is_finite()) { return at }
  }

  max(from, second.size)
}

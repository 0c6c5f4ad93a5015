# Notes

## Rules that must always hold
1. Every segment is listed, as used or as skipped. No segment that's used contains a missing sample, and none is skipped unless it does.
2. Total power matches the tapered segments' mean energy, within rounding.
3. Neighboring frequency bands add up: no power is counted twice or lost between them.
4. I never get a NaN or an overflowed number as my power, confidence limit or coherence, or in a frequency response. I get a refusal that says why.
5. I'm never told of a gap when neither channel has a missing sample.
6. Coherence from a single segment is refused.
7. At a frequency where both channels have real power in two segments or more, I get the coherence of all the used segments. The exception is where one segment holds more than 90% of both channels' power, whatever their units: there I never get a value. A share that's within rounding of 90% may go either way.
8. A frequency response has the segments, frequencies, layout, coherence values and chance threshold that coherence has, and has a gain and a phase exactly where it has a coherence value. It refuses whatever coherence refuses, for the same reason.
9. A band's explained, unexplained and undecided parts are never negative, and add up to the second channel's power in that band over the used segments, within rounding. Each part adds up over neighboring bands.
10. The gain's limits include the estimate and are never negative, and the phase's margin is from 0 to π. A higher level never narrows either. Where coherence isn't above the chance threshold for that level, the low gain is 0 and the margin is π.
11. A level of 95% means about 95% of the time, wherever the noise is steady, and its density and any response change little over a few frequency steps:
    - A confidence band holds the true density that often, even when segments overlap or are skipped.
    - Two unrelated noises stay below the chance threshold that often or more, except at the two frequencies at each end. A tone doesn't count as noise.
    - The gain's limits and the phase's margin each hold the true value that often, if the noise is Gaussian and added to the output. That's for every taper, trend and overlap, even when segments are skipped, and whether the input is noise or a tone. They may be cautious where coherence is low, where segments are few and away from a tone, and rough at the two frequencies at each end.
12. A delay of d pairs the first channel's sample i with the second's sample i + d, and a partner past the second's end is missing.
    - Every answer of coherence and of a response comes from those pairs. So if the second channel is the first made late by d, every gain is 1, every phase is 0 and every coherence value is 1, within rounding.
    - Positions count along the first channel, and the delay changes neither the layout, the frequencies nor any segment's start or end.
    - A delay below 0, or of the channels' size or more, is refused with a reason that gives it. One in range that leaves fewer than two segments with all their partners is refused with the longest that would leave two, or, if it's above 0 and there's room for only one, because two are needed. These refusals come after any for the channels' sizes, the rate, the resolution or the overlap, and before any for gaps or for too few segments.

## Other rules that a user would notice
Segments and frequencies:
- A segment has at least 3 samples. A resolution that's within rounding of half the rate, such as 3.9999999999999996 at a rate of 8, is refused as half the rate is.
- A recording of 0 or 1 samples with too coarse a resolution can be told that it needs 1 or 2 samples, though that many would be refused too.
- The overlap's rounding goes by the number as it was written, so 0.29 of 100 samples is 29.
- Segments stay on a fixed grid from the first sample. They aren't moved to fit between gaps.
- With a delay of d, the second channel's first d samples aren't looked at, so a gap there skips nothing.
- With the default taper, two tones have to be about three frequency steps apart to show as two peaks.

Power and coherence:
- A tapered segment's mean energy is the sum of its squared samples, after its trend is removed and it's tapered, divided by the sum of the taper's squared weights. So a sine of amplitude A totals A²/2 under every taper.
- A band that ends partway through a frequency's bin gets that fraction of its power.
- With `trend: :keep`, an offset is power, so two stuck sensors are coherent at up to three of the lowest frequencies.
- With a rectangular taper, removing the trend empties frequency 0. Its confidence interval then runs from 0 to infinity, and its coherence is none.
- The rounding floor supposes that all of the samples' rounding error falls at one frequency, since a missing value is better than a false one. So noise of 1e-6 on an offset of 1e7 has coherence values in segments of 100 samples, and almost none in segments of 100,000.

A response:
- An inverted copy has a phase of π. With any noise or rounding, it can come out just above -π instead.
- A cross density of exactly 0 has gain 0 and phase 0, where there's a coherence value. One that only a huge rate has rounded to 0 keeps its true gain and phase.
- The low gain can be 0 and the margin π though coherence is above the chance threshold.
- The limits always suppose at least half the error that a noisy input of the same power would give. That's what widens them away from a tone.
- With a rectangular taper and just two segments that are one sample apart, the limits are wide enough for a tone, and so wider than a noisy input needs.
- The limits always suppose noise of at least 2e-16 of the output's power, and allow for the rounding of long sums, so even an exact copy's are up to some 1e-8 of the gain apart.

Very large and very small numbers:
- With samples below about 1e-150, power rounds toward 0 and coherence is none.
- A confidence band or a band's power can be refused as an overflow, though its spectrum was accepted.
- A band's split is refused as an overflow if its three parts together are too large for a float, though each would fit.
- A high gain that's too large for a float refuses the whole uncertainty at that level, though its response was accepted.

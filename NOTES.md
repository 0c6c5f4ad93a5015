# Notes

## Rules that must always hold
1. Every segment is listed, as used or as skipped.
2. No segment that's used contains a missing sample, and none is skipped unless it does. With a delay, that goes by the paired samples, and a partner past the second channel's end is missing.
3. Total power matches the tapered segments' mean energy, within rounding.
4. Coherence from a single segment is refused, and so is a frequency response.
5. A 95% confidence band holds the true density of steady noise about 95% of the time, even when segments overlap or are skipped. That holds only where the density changes little over a few frequency steps.
6. Neighboring frequency bands add up: no power is counted twice or lost between them.
7. I never get a NaN or an overflowed number as my power, confidence limit or coherence, or in a frequency response. I get a refusal that says why.
8. I never get a coherence value at a frequency where one segment holds more than 90% of both channels' power, whatever their units. A share that's within rounding of 90% may go either way.
9. Where both channels have real power in two segments or more, and no segment dominates both, I get the coherence of all the used segments.
10. A frequency response has the segments, frequencies, layout, coherence values and chance threshold that coherence has. It refuses whatever coherence refuses, for the same reason.
11. I get a gain and a phase exactly where I get a coherence value.
12. A band's explained, unexplained and undecided parts are never negative, and add up to the second channel's power in that band over the used segments, within rounding. Each part adds up over neighboring bands.
13. At 95%, the gain's limits and the phase's margin each hold the true value about 95% of the time, for every taper, trend and overlap, even when segments are skipped, and whether the input is noise or a tone. That supposes steady Gaussian noise that's added to the output, and holds only where the noise and the response change little over a few frequency steps. They may be cautious where coherence is low, where segments are few and away from a tone, and rough at the two frequencies at each end.
14. The gain's limits include the estimate and are never negative, and the margin is from 0 to π. A higher level never narrows either. Where coherence isn't above the chance threshold for that level, the low gain is 0 and the margin is π.
15. With a delay of d, every answer of coherence and of a response comes from pairing the first channel's sample i with the second's sample i + d. Every position that's reported counts along the first channel.
16. A delay changes neither the layout, the frequencies nor any segment's start or end. A delay of 0 is the same as none, and as fast.
17. If the second channel is the first made late by d samples, and I give a delay of d, then every gain is 1, every phase is 0 and every coherence value is 1, within rounding.
18. A delay below 0, or as large as the channels' size or larger, is refused with a reason that gives it. One in range that leaves fewer than two segments with all their partners is refused with the longest that would leave two, or, if it's above 0 and there's room for only one, because two are needed. Those come before any reason about gaps. A refusal for the channels' sizes, the rate, the resolution or the overlap comes first.
19. Two steady, unrelated noises stay below the 95% chance threshold about 95% of the time or more, except at the two frequencies at each end. That holds only where their densities change little over a few frequency steps, and not for a tone.
20. I'm never told of a gap when neither channel has a missing sample.

## Other rules that a user would notice
- NaN or an infinity marks a missing sample. A recording that marks its gaps another way, such as -999, has to be converted first.
- Resolution is the spacing of the frequencies. With the default taper, two tones have to be about three such steps apart to show as two peaks.
- A tapered segment's mean energy is the sum of its squared samples, after its trend is removed and it's tapered, divided by the sum of the taper's squared weights. So a sine of amplitude A totals A²/2 under every taper.
- A segment has at least 3 samples, so a resolution of half the rate or more is refused, with a reason that gives half the rate. One that's within rounding of that, such as 3.9999999999999996 at a rate of 8, counts as half the rate.
- The overlap is rounded down to a whole number of samples. That goes by the number as it was written, so 0.29 of 100 samples is 29.
- Segments stay on a fixed grid from the first sample. They aren't moved to fit between gaps.
- A band that reaches below 0 or above half the rate is refused, and not trimmed.
- A band that ends partway through a frequency's bin gets that fraction of its power.
- Channels of different sizes are refused.
- With a delay of d, the second channel's first d samples aren't looked at, so a gap there skips nothing.
- A delay that's out of range is refused as that, even if gaps or a single segment would have refused the call too.
- With `trend: :keep`, an offset is power, so two stuck sensors are coherent at up to three of the lowest frequencies.
- For coherence, power that's no more than the samples' rounding error doesn't count toward the two segments that a channel needs. That floor supposes that all of the error falls at one frequency, since a missing value is better than a false one. So noise of 1e-6 on an offset of 1e7 has values in segments of 100 samples, and almost none in segments of 100,000.
- With a rectangular taper, removing the trend empties frequency 0. Its confidence interval then runs from 0 to infinity, and its coherence is none.
- Samples above about 1e150 can be refused as an overflow, and so can a confidence band or a band's power, though its spectrum was accepted. Below about 1e-150, power rounds toward 0 and coherence is none.
- A phase is above -π and up to π, so an inverted copy has π. With any noise or rounding, it can come out just above -π instead.
- A cross density of exactly 0 has gain 0 and phase 0, where there's a coherence value. One that only a huge rate has rounded to 0 keeps its true gain and phase.
- A band's split is refused as an overflow if its three parts together are too large for a float, though each would fit.
- The low gain can be 0 and the margin π though coherence is above the chance threshold.
- The limits always suppose at least half the error that a noisy input of the same power would give. That's what widens them away from a tone.
- With a rectangular taper and just two segments that are one sample apart, the limits are wide enough for a tone, and so wider than a noisy input needs.
- The limits always suppose noise of at least 2e-16 of the output's power, and allow for the rounding of long sums, so even an exact copy's are up to some 1e-8 of the gain apart.
- A high gain that's too large for a float refuses the whole uncertainty at that level, though its response was accepted.

# Notes

## Open questions about the spec
- **What marks a missing sample?** The spec doesn't say. Here it's NaN, and an infinity counts too. A recording that marks its gaps another way, such as -999, has to be converted first.
- **Is "resolution" the spacing of the frequencies, or the width of the taper's peak?** Here it's the spacing. With the default taper, two tones have to be about three such steps apart to show as two peaks.
- **What is the "mean energy" of a tapered segment?** Here it's the sum of its squared samples, after its trend is removed and it's tapered, divided by the sum of the taper's squared weights. That's what makes a sine of amplitude A total A²/2 under every taper.

## Rules that must always hold
1. Every segment is listed, as used or as skipped.
2. No segment that's used contains a missing sample, and none is skipped unless it does.
3. Total power matches the tapered segments' mean energy, within rounding.
4. Coherence from a single segment is refused.
5. A 95% confidence band holds the true density of steady noise about 95% of the time, even when segments overlap or are skipped.
6. Neighboring frequency bands add up: no power is counted twice or lost between them.
7. I never get a NaN or an overflowed number as my power or coherence. I get a refusal that says why.

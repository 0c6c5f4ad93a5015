# Reviews

## 2027-01-07, at 9b5e234
**Tried,** from a separate program that imports the package:
- 6,000 generated calls of `spectrum`, `coherence` and `response`, against a Python version written from the definitions. They had segments of 3 to 70 samples, every option, gaps, ties, bursts, units from 1e-100 to 1e100 and delays up to the channels' size. Segments, refusals, densities, totals, coherence, gain and phase all matched.
- How often the confidence bands, the chance threshold and the response's limits hold on simulated noise, with noise, tones, sweeps, repeating noise and impulses as the input. That found the bug below.
- Ten minutes of 48 kHz audio with segments of 3 to 4,800,007 samples, long delays, gaps and silence, and shorter recordings with overlap up to 0.9999. The times agree with README.md.
- README.md's three examples, and what it says of an importer's `claim never panics` and `must` lines. All are as it says.

### Bug: with a tone as the input, 95% gain limits can hold the gain only 15% of the time
**Input.** `first` is 13,440 samples of sin(2π · 5 · i / 64). `second` is 2 times `first`, plus Gaussian noise of variance 1, so the true gain is 2 at every frequency. Call `welch.response(first, second, 64.0, 1.0, welch.Options { taper: :rectangular })` and then `uncertainty(0.95)`, and repeat with fresh noise.

**Right answer.** Wherever there are limits, they hold 2 about 95% of the time, or more often. That's rule 13 in NOTES.md, which excuses only the two frequencies at each end (here 0, 1, 31 and 32 Hz). README.md says that the limits allow for overlap "whether the input is noise or a tone".

**What it did.** Over 1,000 recordings:

| Frequency | 2 Hz | 4 Hz | 6 Hz | 8 Hz | 10 Hz |
|-|-|-|-|-|-|
| The limits held 2 | 16% | 30% | 43% | 53% | 70% |

At 2 Hz, one recording gave 1.911 to 1.937 and the next 2.078 to 2.106. Coherence there is 0.20, against a chance threshold of 0.011, so nothing warns the user. The limits at the tone's own frequency are right, and so are the phase margins.

- It grows with the recording: with 1,344 samples, the limits at 2 Hz hold 46% of the time.
- A little noise in the input doesn't cure it: with a standard deviation of 0.01, passed through the same gain, they hold 22% of the time.
- These recordings don't show it with `overlap: 0.0`, `trend: :mean` or `trend: :keep`.
- The default taper has it too. With a 4 Hz sine, 64,000 samples, a gain of 100 and `Options { overlap: 0.75 }`, the limits at 2 Hz hold 38% of the time, at a coherence of 0.99. I didn't see it with all options at their defaults.
- A milder case needs no trend removal. With a sine of 10.37 Hz, a rate of 100, 40,000 samples, a gain of 1,000, a rectangular taper, `trend: :keep` and an overlap of 0.9, the margins at 2 and 48 Hz hold the phase 87% of the time.

### For the owner to decide
These come with the method or look deliberate, but could hurt a user. All have the default options and a resolution of 1, with a rate of 64 unless another is given.
1. **A resonance that's narrower than the resolution gets a gain that's far too low, with tight limits.** I passed 64,000 samples of noise through a 10 Hz resonator with poles of radius 0.99. Its gain of 60.4 came out as 12.0, with 95% limits of 11.3 to 12.8. Should README.md list this among a response's limits?
2. **A tone between two frequencies lends its own gain and phase to its neighbors.** In README.md's motor example (a rate of 200), with the motor at 30.4 Hz and floor noise of 0.001, 35 Hz has a coherence of 0.985 and a phase of -0.943 ± 0.015. The true phase there is -1.100. README.md doesn't warn of this.
3. **Even one sample of delay that isn't given can put the gain outside its limits.** With 640,000 samples of noise, a gain of 1 and output noise of 0.01, the limits missed 1 at all of 2 to 30 Hz, as in 0.9976 to 0.9988. The error is small, but README.md warns only of "a sizable part of a segment".
4. **One click in both channels passes the 90% rule when overlap puts it in two segments.** Adding 1,000 to sample 3,216 of two unrelated noises of 6,400 samples gives a median coherence of 0.98, against a threshold of 0.016. The gain at 10 Hz has limits of 0.98 to 1.01. README.md names this gap.
5. **A delay can get a recording with no gap refused with "every segment has a gap".** 128 samples with a delay of 70 do. The message advises a coarser resolution, and doesn't mention the delay. This belongs with the open question in NOTES.md.
6. **At 0 Hz the gain's limits are rougher than README.md's 70%.** With 1,344 samples of noise, a gain of 2 and an overlap of 0.75, they held 63% of the time.

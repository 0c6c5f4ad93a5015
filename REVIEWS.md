# Reviews

## 2027-01-07, at 9b5e234
**Tried,** from a separate program that imports the package:
- 6,000 generated calls of `spectrum`, `coherence` and `response`, against a Python version written from the definitions. They had segments of 3 to 70 samples, every option, gaps, ties, bursts, units from 1e-100 to 1e100 and delays up to the channels' size. Segments, refusals, densities, totals, coherence, gain and phase all matched.
- How often the confidence bands, the chance threshold and the response's limits hold on simulated noise, with noise, tones, sweeps, repeating noise and impulses as the input. That found the bug below.
- Ten minutes of 48 kHz audio with segments of 3 to 4,800,007 samples, long delays, gaps and silence, and shorter recordings with overlap up to 0.9999. The times agree with README.md.
- README.md's three examples, and what it says of an importer's `claim never panics` and `must` lines. All are as it says.

### Bug: with a tone as the input, 95% gain limits can hold the gain only 15% of the time
**Input.** `first` is 13,440 samples of sin(2π · 5 · i / 64). `second` is 2 times `first`, plus Gaussian noise of variance 1, so the true gain is 2 at every frequency. Call `welch.response(first, second, 64.0, 1.0, welch.Options { taper: :rectangular })` and then `uncertainty(0.95)`, and repeat with fresh noise.

**Right answer.** Wherever there are limits, they hold 2 about 95% of the time, or more often. That's rule 13 in NOTES.md, which excuses only the two frequencies at each end (here 0, 1, 31 and 32 Hz). README.md says that the limits allow for overlap "whether the input is noise or a tone".

**What it did.** Over 1,000 recordings:

| Frequency | 2 Hz | 4 Hz | 6 Hz | 8 Hz | 10 Hz |
|-|-|-|-|-|-|
| The limits held 2 | 16% | 30% | 43% | 53% | 70% |

At 2 Hz, one recording gave 1.911 to 1.937 and the next 2.078 to 2.106. Coherence there is 0.20, against a chance threshold of 0.011, so nothing warns the user. The limits at the tone's own frequency are right, and so are the phase margins.

- It grows with the recording: with 1,344 samples, the limits at 2 Hz hold 46% of the time.
- A little noise in the input doesn't cure it: with a standard deviation of 0.01, passed through the same gain, they hold 22% of the time.
- These recordings don't show it with `overlap: 0.0`, `trend: :mean` or `trend: :keep`.
- The default taper has it too. With a 4 Hz sine, 64,000 samples, a gain of 100 and `Options { overlap: 0.75 }`, the limits at 2 Hz hold 38% of the time, at a coherence of 0.99. I didn't see it with all options at their defaults.
- A milder case needs no trend removal. With a sine of 10.37 Hz, a rate of 100, 40,000 samples, a gain of 1,000, a rectangular taper, `trend: :keep` and an overlap of 0.9, the margins at 2 and 48 Hz hold the phase 87% of the time.

### For the owner to decide
These come with the method or look deliberate, but could hurt a user. All have the default options and a resolution of 1, with a rate of 64 unless another is given.
1. **A resonance that's narrower than the resolution gets a gain that's far too low, with tight limits.** I passed 64,000 samples of noise through a 10 Hz resonator with poles of radius 0.99. Its gain of 60.4 came out as 12.0, with 95% limits of 11.3 to 12.8. Should README.md list this among a response's limits?
2. **A tone between two frequencies lends its own gain and phase to its neighbors.** In README.md's motor example (a rate of 200), with the motor at 30.4 Hz and floor noise of 0.001, 35 Hz has a coherence of 0.985 and a phase of -0.943 ± 0.015. The true phase there is -1.100. README.md doesn't warn of this.
3. **Even one sample of delay that isn't given can put the gain outside its limits.** With 640,000 samples of noise, a gain of 1 and output noise of 0.01, the limits missed 1 at all of 2 to 30 Hz, as in 0.9976 to 0.9988. The error is small, but README.md warns only of "a sizable part of a segment".
4. **One click in both channels passes the 90% rule when overlap puts it in two segments.** Adding 1,000 to sample 3,216 of two unrelated noises of 6,400 samples gives a median coherence of 0.98, against a threshold of 0.016. The gain at 10 Hz has limits of 0.98 to 1.01. README.md names this gap.
5. **A delay can get a recording with no gap refused with "every segment has a gap".** 128 samples with a delay of 70 do. The message advises a coarser resolution, and doesn't mention the delay. This belongs with the open question in NOTES.md.
6. **At 0 Hz the gain's limits are rougher than README.md's 70%.** With 1,344 samples of noise, a gain of 2 and an overlap of 0.75, they held 63% of the time.

## 2027-01-07, at 298c11c
The code is the same as at the review above, so its bug is still open. This one looked elsewhere.

**Tried,** from a separate program that imports the package:
- Noise that isn't white: drifting and ringing, in the output and in both channels. That found bug 1.
- Overlap of 0.97 and more, with tones between two frequencies, gaps and very short recordings. That found bug 2.
- How often the confidence band, the chance threshold and the response's limits hold on white noise, one frequency at a time. That was for segments of 3 to 33 samples, every taper, recordings from one sample longer than a segment, and some at levels from 0.5 to 0.999. None fell short, apart from the ends that README.md excuses. Steps, ramps and decaying tones as the input held 90% of the time or more.
- 6,000 generated recordings at rates from 1e-10 to 1e10, each at six levels from 5e-324 to the last float below 1. None gave `:numerical_failure`, a NaN or limits out of order. Bands cut at and just beside the bins' edges added up to the total.
- Stuck sensors and exact ramps, with every taper, segments of 3 to 1,502 samples and eight lengths up to 1,000,003. Rounding never passed for coherence.
- The time of `confidence_band` and `uncertainty`, of subnormal samples, and of calls from an importer's `stet test` and `stet run`. The slowest was a band for one segment of ten minutes of audio, at 18 s.

### Bug 1: if the noise rings, 95% limits hold half the time, and unrelated channels pass the chance threshold
**Input.** This is README.md's motor, on a floor that has a resonance near the motor's speed. The rate is 200, there are 12,000 samples, and all options are at their defaults. The resolution is 5, as in demo/main.stet.
- `motor[i]` is 2 sin(2π · 30 · i / 200).
- `noise[i]` is 2 · 0.99 · cos(2π · 30 / 200) · `noise[i - 1]` - 0.99² · `noise[i - 2]` + 0.05 · `rng.normal()`, after 2,000 samples to settle. That's steady Gaussian noise with a peak 0.64 Hz wide at 30 Hz, as from about 1% damping.
- `floor[i]` is 0.2 · `motor[i]` + `noise[i]`, so the true gain is 0.2 and the true phase is 0.

Call `welch.response(motor, floor, 200.0, 5.0)` and `uncertainty(0.95)`, and look at 30 Hz. Also call `welch.coherence` on two such noises that are made separately. Repeat with fresh noise.

**Right answer.** The limits and the margin hold about 95% of the time. Rule 13 in NOTES.md and README.md ask only for "steady Gaussian noise that's added to the output". The two noises pass `chance_threshold(0.95)` about 5% of the time, since README.md calls it "the coherence that steady, unrelated noise stays below". README.md asks for a density that changes little between frequencies only under "Reading a confidence band".

**What it did.** At 30 Hz, over 2,000 recordings:

| | Right | Resolution 5 | Resolution 1 | Resolution 0.2 |
|-|-|-|-|-|
| The limits held the gain | 95% | 51% | 83% | 95% |
| The margin held the phase | 95% | 50% | 80% | 94% |
| With `noise` alone as the floor, the low gain was above 0 | 5% | 70% | 26% | 7% |
| Two unrelated noises passed the threshold | 5% | 59% | 18% | 6% |

So most of the time, the user is told that the motor shakes a floor that it doesn't touch. With the gain of 0.2, one recording gave 0.164 to 0.192 and the next 0.216 to 0.245.

- Unlike the earlier review's bug, this is at the tone's own frequency, and with the default options.
- A sharper peak is worse. With 0.999 in place of 0.99, the limits hold 35% of the time at a resolution of 1.
- With white noise in its place, every figure in the table is right to within a point.
- Welch's method may not allow better at such a resolution. If so, it's the promises that are wrong.

### Bug 2: at an overlap of 0.97 or more, limits can be far too narrow in the middle of the spectrum
**Input.** `first` is 11,000 samples of sin(2π · 10.5 · i / 110). `second` is 100,000 times `first`, plus Gaussian noise of variance 1. Call `welch.response(first, second, 110.0, 1.0, welch.Options { overlap: 0.99 })` and `uncertainty(0.95)`, and repeat with fresh noise.

**Right answer.** The limits hold the gain about 95% of the time, by rule 13. README.md says that they're tested with tones and "overlap of up to 0.99".

**What it did.** At 38 Hz, over 1,000 recordings, the limits held the gain 44% of the time and the margin held the phase 47%. Coherence there is 0.98. At an overlap of 0.96 the limits are 12 times as wide, and hold at least 93% of the time.

Other tapers show it more mildly, but at more frequencies. Take 12,000 samples of a 30.5 Hz sine at a rate of 200, with a gain of 1,000, a rectangular taper and `trend: :keep`. From 6 to 94 Hz, the limits or the margin hold less than 90% of the time at 24 frequencies with an overlap of 0.97, and at 3 with 0.95. At 44 Hz and 0.97, both hold 83% of the time.

This breaks the same rule as the earlier review's bug, also away from the tone. But it's the same with `trend: :keep`, and is far from both ends, so try it separately after mending that one.

### For the owner to decide
These come with the method or look deliberate, but could hurt a user. All have the default options.
1. **Two unrelated tones of different frequencies can look perfectly coherent.** I gave one channel a 50 Hz sine and the other a 60 Hz sine, each of amplitude 1 with its own noise of 0.1, for a minute at a rate of 1,000. At a resolution of 5, 55 Hz has a coherence of 0.998 against a threshold of 0.005, and a gain of 0.999 to 1.004. `band_split(40.0, 70.0)` calls a sixth of the second's power explained, which README.md's example reads as "would go if the motor stopped". README.md doesn't warn of this.
2. **A confidence band can miss a narrow peak's density by far.** For bug 1's noise, the true density at 30 Hz is 0.096. One 95% band was 0.011 to 0.013 at a resolution of 5, and 0.036 to 0.052 at 1, and none of 2,000 held it at either. README.md names the assumption, but says only that a band is then "too wide at a pure tone". Rule 5 in NOTES.md has no such exception.
3. **A tone passes the chance threshold against unrelated white noise twice as often as the level says:** 9% of the time at 95%, for 6,400 samples of a 10 Hz sine at a rate of 64 and a resolution of 1. NOTES.md names this gap and README.md doesn't, though a motor is its main example.
4. **Up to a third of a short recording is left out, and isn't listed as skipped.** With 1,000 zeros and then 499 samples of a sine, at a rate of 1,000 and a resolution of 1, there's one used segment and a total power of 0. README.md says that samples after the last whole segment aren't used.

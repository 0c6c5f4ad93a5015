#!/bin/sh
# README.md promises that an importer can prove `claim never panics` of a function that calls the
# package. The package's own `must not panic` doesn't show that, since an importer's prover follows
# the code again, and finds fewer of its facts. So this adds the package to a new program.
set -eu

package=$PWD
scratch=$(mktemp -d)
trap 'rm -rf "$scratch"' EXIT

cd "$scratch"
stet new importer tool empty
cd importer
stet add "$package" dsp/welch

cat > src/main.stet <<'END'
must only panic explicitly
must terminate

import dsp/welch { Options }

data Call {
  first: List<F64> = [],
  second: List<F64> = [],
  rate: F64 = 8.0,
  resolution: F64 = 1.0,
  options: Options = Options {},
  delay: Int = 0,
  level: F64 = 0.95,
  low: F64 = 0.0,
  high: F64 = 4.0,
}

pub fn Call.spectrum(self) {
  claim never panics

  found = welch.spectrum(@first, @rate, @resolution, @options)
  _ = found.confidence_band(@level)
  _ = found.band_power(@low, @high)
}

pub fn Call.coherence(self) {
  claim never panics

  found = welch.coherence(@first, @second, @rate, @resolution, @options, @delay)
  _ = found.chance_threshold(@level)
}

pub fn Call.response(self) {
  claim never panics

  found = welch.response(@first, @second, @rate, @resolution, @options, @delay)
  _ = found.chance_threshold(@level)
  _ = found.uncertainty(@level)
  _ = found.band_split(@low, @high)
}

fn main() {
  Call {}.spectrum()
  Call {}.coherence()
  Call {}.response()
}
END

stet prove --time-limit none

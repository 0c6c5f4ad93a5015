#!/bin/sh
# A caller can't use `Layout.nearest_bin`, which takes bins but reads as if it took hertz.
set -eu

mkdir -p tmp
caller=tmp/hidden_names.stet
trap 'rm -f "$caller"' EXIT

# Checks a program that prints this expression.
check() {
  cat > "$caller" <<END
import welch

fn main() {
  layout = welch.spectrum(List.filled(2000, 0.0), 1000.0, 0.5).layout
  Console.print("{$1}")
}
END
  stet check "$caller" 2>&1
}

check 'layout.resolution()'

if report=$(check 'layout.nearest_bin(50.0)'); then
  echo "a caller can use Layout.nearest_bin"
  exit 1
fi

echo "$report"
echo "$report" | grep -q 'not-public.*nearest_bin'

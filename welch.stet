// Estimates how a signal's power is spread over frequency, by Welch's method.

pub module

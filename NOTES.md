# Notes

## Open questions about the spec
- **Do small steps add up?** The spec wants a slow decline found, and a shift below the minimum size
  never flagged. So steps that are each too small are flagged as one gradual shift, once their total
  reaches the minimum.
- **How many controls have to match?** More than half of those that can tell. Blaming the machine for
  a real regression is the worse mistake, so one control out of two isn't enough.
- **Is a shift that the environment caused still reported?** Yes, with that cause. It's left out of
  the regressions.

## Rules that must always hold
1. A benchmark's stretches cover every build exactly once, and in order.
2. A single outlying build never counts as a lasting shift.
3. A shift below my minimum size is never flagged.
4. A shift that the controls match is put down to the environment.
5. A regression is never put down to the environment when the controls didn't move with it.
6. A lasting shift that's big enough and clear of the noise is reported, even if it came slowly.
7. Warm-up is only ever taken from the start of a build's measurements, and never takes them all.

# Notes

If a benchmark has a yardstick, these rules apply to its relative times, and to its controls' times once
they're divided by the yardstick's too.

## Rules that must always hold
1. A benchmark's stretches cover every build exactly once, and in order.
2. Warm-up is only ever taken from the start of a build's timings, and never takes them all.
3. A single outlying build, in a benchmark or in its yardstick, never counts as a lasting shift. Nor does it
   hide a later one that's big enough and clear of the noise.
4. A shift below my minimum size is never flagged.
5. A lasting shift that's big enough and clear of the noise is reported, even if it came slowly. If it's a
   decline in my code, it's a regression even if the machine shifted partway through it, by a little or over
   several builds.
6. A shift that the controls match is put down to the environment. So a change in the machine alone is never
   a regression, as far as the noise lets the controls match it.
7. A regression is never put down to the environment when the controls didn't move with it.
8. Each slowdown that isn't put down to the environment is either listed as a regression or marked as fixed,
   and never both. No other shift is marked, and a fix is at the start of a stretch after the regression's own.
9. Where the timings can tell the code from the machine, a regression is fixed just when the code is back, and
   the machine neither makes a fix nor holds one up. So on a machine that the benchmark and the controls feel
   alike, code that never got faster is never marked as fixed, but for the noise.
10. With controls that never move, a shift's size is the change between its two stretches' medians, and a
    regression is fixed at the first stretch whose median is back.
11. Making all the timings of any build slower or faster by one factor changes no stretch or shift of a
    benchmark with a yardstick, apart from rounding and the yardstick's own change.
12. A benchmark's history never depends on whether another benchmark has a yardstick.

## Other rules that a user would notice

### Stretches
- Two stretches' medians have to be at least 4 standard errors apart. That rises slowly with the length of the
  history, so adding builds can change a borderline result. A step that's that clear divides two stretches
  however small it is.
- A stretch's outliers are its builds that are more than 3.5 times the noise from its median. They count
  toward the median that a size is taken from.
- A new level is held from three builds in a row that are nearer to it than to the other level, to the last
  such three. A build in between that's nearer to the other only breaks that if it's an outlier. So three slow
  builds in a row can be a lasting shift even if one is far slower than the others.
- A new level takes longer than `min_builds` to show if the benchmark has often strayed to it before.
- The level before it needs `min_builds` measured builds, not counting any at its ends that are at the new
  level, and most of them have to be nearer to it than half of the shift. So a history that starts 100, 120,
  100 and stays at 120 has a regression, and one that starts 120, 100, 100 doesn't.
- A build that wasn't measured belongs to the stretch before it, or to the first stretch.

### Gradual shifts and the machine's moves
- A gradual shift doesn't take in a step that comes after a long pause, counting unmeasured builds too.
- The machine's quick moves are its sudden shifts, and any other move that's over within a dozen of the
  benchmark's measured builds, is clear of the noise and is matched by the controls, however small it is. One
  control has to have made it at the same time, by 2.5 standard errors more than its slope on either side
  explains.
- Such a move is measured from the builds on each side of it. It's left out of a gradual shift's controls'
  changes as well as its size, and the minimum size applies to what's left.
- A control's own gradual shift runs across its sudden ones and its quick moves, as a benchmark's does.
- Such moves add up to a gradual shift of their own, which is the environment's and may overlap another. It
  leaves out sudden shifts, the code's steps and any steps that are in another shift. The controls only have
  to have gone half as far. If they haven't, only its big steps are reported.
- Moves that undo each other cancel even if some are sudden shifts. If the small ones reach the minimum size
  by themselves, they're a gradual shift, which stops where the machine goes back. A creep of the machine's
  isn't reported if its quick moves bring it back to within the minimum size.
- If the controls come back to an earlier speed and the benchmark doesn't, the rest is a gradual shift,
  however big it is. Its builds to suspect take in the whole spell, since it could be from either end, unless
  the builds before the spell are too noisy to show it.
- If the benchmark jumps a little further than the controls and the machine doesn't come back, the rest is the
  machine's. It only counts toward a gradual shift beside a small step of the code's that goes the same way
  and is at least half as big.
- No gradual shift is measured across a move of the machine's by a factor beyond about 1e308.

### A control's verdict
- A control is only read where the benchmark was run. For each of the benchmark's measured builds, that's the
  control's time in the same build, or else its next one before the benchmark is run again. Its change is
  from at least five of those on each side of the shift, or all that there are.
- A control matches if it clearly moved the same way by at least half as much, and what's left of the shift is
  below the minimum size or within the noise. Moving further than the shift matches too.
- A control's move counts as at the same time if it's fewer than `min_builds` builds from the shift, if it's
  no further off than the shift itself could be, or if the noise hides the difference.
- But a control's own sudden shift doesn't help it to match a sudden shift if their builds to suspect are
  `min_builds` or more apart, counting those in which the benchmark was run. The two are compared again
  without the builds that it moved. The control then only partly matches if it falls short, and abstains if it
  can't tell. Its reported change includes those builds.
- A control only partly matches a gradual shift if it needs sudden steps that the benchmark clearly didn't
  make. Such a step counts for just as much as the benchmark can have moved there.
- A control abstains from a gradual shift if it has fewer than three measured builds on either side of a move
  of the machine's that has to be measured to leave it out.
- If a shift is part of a move that goes one way and is over within a dozen builds, three builds on each side
  of the whole move are enough for a control to tell. It's judged against the benchmark's change in the same
  builds.
- A control that fell short of a shift in such a move matches if it matches the whole move, and in the builds
  nearest to the shift, the benchmark gained less than half of the shift on it. Both have to have taken more
  than two builds to move.
- A control only matches a whole move if its own was fewer than `min_builds` from it.
- A control that's only too noisy because the machine's moves had to be measured can match a gradual shift. It
  has to have changed just as the benchmark did, moves and all, to within 3 standard errors, and not have
  fallen behind. Its reported change then leaves out the moves as they were measured in the benchmark.
- A control has fallen behind if the benchmark's ratio to it gained 2.5 standard errors from the first third
  of such a shift to the last. Then it only matches if what's left is below the minimum size.

### Fixes
- One stretch can fix several regressions. One whose median isn't back can only be a fix if the benchmark has
  got faster at some step since the regression.
- More than half of the controls that can tell have to show both that a stretch is back and that there was a
  way back. A control can tell if it was run three times in both stretches, and its change is either clear of
  its noise or known to within the minimum size.
- If none can tell, the medians decide. But a control that missed one of the two stretches holds up a fix if
  it saw the machine get faster on the way. It holds one up too, as a noisy control does, if it shows no way
  back and clearly fell wherever the benchmark did.
- A control shows a way back if the code is faster than at its slowest since the regression's `after` stretch,
  by 3 standard errors. That rises with the stretches in between, to about 4.5 for twenty. The benchmark has
  to have gained that much on the control too. Stretches that agree are pooled for this, so a faint way back
  may only be a fix some stretches after it. A control that hasn't clearly moved since the `before` stretch
  needs to show none.
- If a control has moved, a stretch of up to a dozen builds has to be back by two standard errors more, or by
  as much as the benchmark felt of a clear change, if that's less.
- If a control and the benchmark both stay at their old times for over a dozen builds, that control shows that
  the stretch is back, however they got there.
- A control's change is the machine's however small it is, reported or not, but only as far as the benchmark
  went with it. Beside a step of the code's, the creep on both sides and the jump at the border are each
  judged that way. If the benchmark falls a little further in a jump that the control matches, the rest is the
  machine's. So costs of 100, 108, 104 on a machine of 1, 1, 0.8 stay listed.
- A control is creeping by itself at a step if its slope is clear, and goes at least 3 standard errors beyond
  the benchmark's. That's in the part on either side, or in five on each side together, leaving out any of up
  to a dozen builds. It then only counts as having jumped at that step too by 4 standard errors, or if the
  benchmark jumped about as far.
- If a control jumps without the benchmark and then jumps back with it, that was a spell of the machine's, and
  the code changed as it began. If the control jumped up, the benchmark has to have taken a step there. The
  jump that ends one spell doesn't start another.

### Groups
- Shifts are together whatever their direction or cause. Gradual ones have to share at least half of their
  builds.

### Yardsticks
- A yardstick votes as a control that didn't move, so it takes two others to put a shift down to the
  environment. Its reading in `shift.controls` is 0. Its own change is between its medians in the shift's two
  stretches, and leaves nothing out, even for a gradual shift.
- The first benchmark with a faulty yardstick is refused, for the first of these: its yardstick isn't a
  control's name, it's a control itself, it shares no build with its yardstick, or a quotient is out of range.
  That includes a control's quotient in a build where the benchmark wasn't run.
- Relative times that are within 1e-14 of each other, as a fraction, are given one value. Otherwise the
  runners' speeds would show in their last digits, and hide a coarse timer's flicker.

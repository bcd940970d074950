# Notes

## Open questions about the spec
- **Is a regression fixed if a control rises alone, and then both fall to just their old times?** If `parse`
  takes 100, 120, 120, 100 and `spin` 50, 50, 60, 50, the benchmark only ever falls with the control. But
  that's also just what a revert looks like if it comes as a slow spell begins, and in noise it's what about
  one in twenty 10% reverts look like on a machine that rotates. So it's still a fix.

## Rules that must always hold
1. A benchmark's stretches cover every build exactly once, and in order.
2. A single outlying build never counts as a lasting shift, and doesn't hide a later one that's big enough
   and clear of the noise.
3. A shift below my minimum size is never flagged.
4. A shift that the controls match is put down to the environment.
5. A regression is never put down to the environment when the controls didn't move with it.
6. A lasting shift that's big enough and clear of the noise is reported, even if it came slowly.
7. Warm-up is only ever taken from the start of a build's measurements, and never takes them all.
8. A decline in my code that's big enough and clear of the noise is a regression, even if the machine
   shifted partway through it, by a little or over several builds.
9. A change in the machine alone, which the controls match, is never a regression.
10. Making all the timings of any build slower or faster by one factor changes no stretch or shift of a
    benchmark with a yardstick, apart from rounding and the yardstick's own change.
11. Naming a yardstick changes no other benchmark's history.
12. A single outlying build, in a benchmark or in its yardstick, never counts as a lasting shift.
13. Each slowdown that isn't put down to the environment is either listed as a regression or marked as
    fixed, and never both. No other shift is marked.
14. A fix is at the start of a stretch, later than the regression's own.
15. Where the timings can tell the code from the machine, a regression is fixed just when the code is back.
    The machine neither makes a fix nor holds one up.
16. With controls that never move, a shift's size is the change between its two stretches' medians, and a
    regression is fixed at the first stretch whose median is back.
17. Code that never got faster, on a machine that the benchmark and the controls feel alike, has no
    regression marked as fixed, but for the noise.

If a benchmark has a yardstick, these rules and those below apply to its relative times, and to its
controls' times once they're divided by the yardstick's too.

## Other rules that a user would notice
- Steps that are each too small are flagged as one gradual shift, once their total reaches the minimum.
- A move of the machine is left out of a gradual shift and its controls' changes as a sudden one is,
  whatever its size, if it's over within a dozen of the benchmark's measured builds, is clear of the
  noise, and the controls match it. One control has to have made it at the same time, by 2.5 standard
  errors more than its slope on either side explains. It's measured from the builds on each side of it.
- Such moves add up to a gradual shift of their own, which is the environment's and may overlap another.
  It leaves out sudden shifts, the code's steps and any steps that are in another shift. The controls
  only have to have gone half as far. If they haven't, only its big steps are reported.
- Moves that undo each other add up to nothing, even if some are sudden shifts. If the small ones reach
  the minimum size by themselves, they're still a gradual shift, which stops where the machine goes back.
  A creep of the machine's isn't reported if its quick moves bring it back to within the minimum size.
- More than half of the controls that can tell have to match. Blaming the machine for a real
  regression is the worse mistake, so one control out of two isn't enough.
- If the controls are too noisy to show the machine's move, it's a regression, most often with an
  unknown cause. So rule 9 only holds as far as the noise lets a control match.
- If the benchmark jumps a little further than the controls, the rest counts toward a gradual shift if
  it's still there when the machine comes back. If the machine stays, it counts only beside a small step
  of the code's that goes the same way and is at least half as big. Otherwise it's the machine's.
- Code that gets slower just as the machine gets faster is a regression only if the benchmark still gets
  slower, or if it shifts there and the controls come back to an earlier speed. So code that gets 20%
  slower as the machine gets 30% faster reads as a speedup due to the environment.
- The way back from a regression needn't be a flagged shift, and can fix several. But a stretch whose median
  isn't back can only be a fix if the benchmark has got faster at some step since the regression.
- More than half of the controls that can tell have to show both that a stretch is back and that there was
  a way back, so a tie leaves the regression listed. A control can tell if it was run three times in both
  stretches, and its change is either clear of its noise or known to within the minimum size.
- A control shows a way back if the code is faster than at its slowest since the regression's `after`
  stretch, by 3 standard errors. That rises with the stretches in between, to about 4.5 for twenty. The
  benchmark has to have gained that much on the control too. A control that hasn't clearly moved since the
  `before` stretch needs to show none.
- Stretches that agree are pooled for that. So a faint way back may only be a fix some stretches after it.
- If a control has moved, a stretch of up to a dozen builds has to be back by two standard errors more, or
  by as much as the benchmark felt of a clear change, if that's less.
- If none can tell, the medians decide. But a control that missed one of the two stretches still holds up a
  fix if it saw the machine get faster on the way. It holds one up too, as a noisy control does, if it shows
  no way back and clearly fell wherever the benchmark did.
- From one step to the next, a control's change is only the machine's as far as the benchmark went with it.
  Beside a step of the code's, the creep on both sides and the jump at the border are each judged that way.
- A control is creeping by itself at a step if its slope is clear, and goes at least 3 standard errors beyond
  the benchmark's. That's in the part on either side, or in five on each side together, leaving out any of
  up to a dozen builds. It then only counts as having jumped at that step too by 4 standard errors, or if the
  benchmark jumped about as far.
- If the benchmark falls a little further than a control in a jump that the control matches, the rest is the
  machine's and fixes nothing. So costs of 100, 108, 104 on a machine of 1, 1, 0.8 stay listed.
- If a control jumps without the benchmark and then jumps back with it, that was a spell of the machine's,
  and the code changed as it began. If the control jumped up, the benchmark has to have taken a step there.
  The jump that ends one spell doesn't start another.
- If a control and the benchmark both stay at their old times for over a dozen builds, that control shows that
  the stretch is back, however they got there.
- A fixed regression stays fixed, and a later slowdown is a new one. It's only left out of the list: it
  stays in its history, its group and the text, where its line ends with ", fixed at" and the build.
- A shift that the environment caused is reported with that cause, and left out of the regressions.
- Two stretches are distinct only if their medians are at least 4 standard errors apart. That rises
  slowly with the length of the history, so adding builds can change a borderline result.
- They also have to be that far apart without their outliers, which are the builds that are more than
  3.5 times the noise from their stretch's median. A size is still from the medians of all the builds.
- A new level in the last few builds isn't reported until it has lasted for `min_builds`. It takes
  longer if the benchmark has often strayed to that level before.
- A new level is held from three builds in a row that are nearer to it than to the other level, to the last
  such three. A build in between that's nearer to the other only breaks that if it's an outlier.
- The level before it needn't be held. It needs `min_builds` measured builds, not counting any at its ends
  that are at the new level, and most of them have to be nearer to it than half of the shift. So a history
  that starts 100, 120, 100 and stays at 120 has a regression, and one that starts 120, 100, 100 doesn't.
- Three slow builds in a row can be a lasting shift even if one of them is far slower than the others.
- A step below the minimum size still divides two stretches. It just isn't flagged.
- A shift of exactly the minimum size is flagged, as floats work it out: 20 to 21 is 5%, but 6 to 6.3
  is just short. Speedups are flagged as slowdowns are, and both are measured against the earlier time.
- A build that wasn't measured belongs to the stretch before it, or to the first stretch.
- A gradual shift doesn't take in a step that comes after a long pause, counting unmeasured builds too.
- If the controls come back to an earlier speed and the benchmark doesn't, the rest is a gradual shift,
  however big it is. Its builds to suspect take in the whole spell, since it could be from either end,
  unless the builds before the spell are too noisy to show it.
- No gradual shift is measured across a move of the machine's by a factor beyond about 1e308.
- A control's own gradual shift runs across its sudden ones and its quick moves, as a benchmark's does.
- A control matches if it clearly moved the same way by at least half as much, and what's left of the
  shift is below the minimum size or within the noise. Moving further than the shift matches too.
- A control's move counts as at the same time if it's fewer than `min_builds` builds from the shift,
  if it's no further off than the shift itself could be, or if the noise hides the difference.
- But a control's own sudden shift doesn't help it to match a sudden shift if their builds to suspect
  are `min_builds` or more apart, counting those in which the benchmark was run. The two are compared
  again without the builds that it moved. The control then only partly matches if it falls short, and
  abstains if it can't tell. Its reported change stays as it was.
- A control is only read where the benchmark was run. For each of the benchmark's measured builds, that's
  the control's time in the same build, or else its next one before the benchmark is run again.
- A control only partly matches a gradual shift if it needs sudden steps that the benchmark clearly
  didn't make. Such a step counts for just as much as the benchmark can have moved there.
- A control abstains if it's too noisy to tell, or has fewer than three measured builds on either side
  of the shift, or of a move of the machine's that has to be measured to leave it out.
- But if the shift is part of a move that goes one way and is over within a dozen builds, three on each side
  of the whole move are enough. The control's reported change is then across all of that move, and it's
  judged against the benchmark's in the same builds.
- A control that fell short of such a shift still matches if it matches the whole move, and in the builds
  nearest to the shift, the benchmark gained less than half of the shift on it. Both have to have taken
  more than two builds to move.
- A control only matches a whole move if its own was fewer than `min_builds` from it.
- If it's only too noisy because the machine's moves had to be measured, it can still match a gradual
  shift. It has to have changed just as the benchmark did, moves and all, to within 3 standard errors,
  and not have fallen behind. Its reported change then leaves out the moves as they were measured in the
  benchmark.
- A control has fallen behind if the benchmark's ratio to it gained 2.5 standard errors from the first
  third of such a shift to the last. Then it only matches if what's left is below the minimum size.
- A control's own shift is always the environment's.
- Shifts are together if they could have come in the same build, whatever their direction or cause.
  Gradual ones are only grouped with each other, and have to share at least half of their builds.
- A build that a fixed warm-up would leave empty is refused, and not skipped.
- A relative time never borrows the yardstick's time from another build. Without both, it's unmeasured.
- A yardstick votes as a control that didn't move. So it takes two other controls to put a shift down to
  the environment. Its reading in `shift.controls` is 0, and the text gives its own change instead.
- A yardstick's own change is between its medians in the shift's two stretches, with nothing left out.
- Yardsticks are only checked once every benchmark has passed the other checks. Then the first benchmark
  with a fault is refused, for the first of these: its yardstick isn't a control's name, it's a control
  itself, it shares no build with its yardstick, or a quotient is out of range.
- A control's quotient that's out of range is refused even in a build where the benchmark wasn't run.
- Relative times that are within 1e-14 of each other, as a fraction, are given one value. Otherwise the
  runners' speeds would show in their last digits, and hide a coarse timer's flicker. Rounding can still
  decide an exact tie, such as a shift of just the minimum size or a build just halfway between two levels.

# How the analysis works
`analyze`, in benchshift.stet, checks its input (input.stet), finds each benchmark's history (histories.stet), and groups the shifts. The controls go first, since their own shifts have a say in the others' causes. This page gives the files of this folder in the order that they work.

## Words
The top README.md explains the words that callers see. These are the others.

| Word | Meaning |
|-|-|
| subject | A benchmark or a control, reduced to one time for each build. |
| step | The change from one stretch to the next. Step i is the one into stretch i. |
| span | Any run of steps. A shift is a span that's worth reporting. |
| move | A quick change in the machine's speed, which takes one step or several. |
| effect | What's left out of a gradual shift, at one step of a move. |
| spell | The builds from a move of the machine's to the one that undoes it. |
| piece | A part of a stretch in which one control is steady too, or keeps with the benchmark. |
| creep, jump | The part of a change that a slope makes, and the part that came at once. |
| lone | Made by a control and not by the benchmark, or the other way round. |
| lead | How far the logarithm of the benchmark's time is above a control's. The machine drops out of it. |
| size, value | A change as a fraction of the earlier time, and as a difference of logarithms. |

## The stages
options.stet, stats.stet, noise.stet and estimates.stet are used throughout.

1. **Get a time for each build.**
   - warm_up.stet reduces a build's timings to one time.
   - series.stet holds a subject's times.
   - yardsticks.stet divides them by a yardstick's, if there is one.
2. **Divide the history into stretches.**
   - cuts.stet proposes the borders.
   - stretches.stet decides which of them stand.
3. **Find the shifts.** search.stet does this, and shifts.stet has the type that it returns.
   - onset.stet says whether a step was sudden, and which builds to suspect. The sudden shifts are found first.
   - moves.stet finds the machine's moves, and rest.stet tells them from a slope.
   - move_effects.stet measures what they did to the benchmark.
   - course.stet follows the benchmark's level without them.
   - spans.stet finds the gradual shifts in that course.
   - machine.stet adds the moves up into the machine's own gradual shifts.
4. **Find each shift's cause,** as stage 3 comes to it. verdicts.stet does this.
   - controls.stet measures a control's change across the shift.
   - whole_moves.stet reads it again across all of a quick move.
   - far_shifts.stet and lone_steps.stet take back a match that needs the control's lone moves.
   - blame.stet judges one change against another, and puts the verdicts to a vote.
5. **Mark the fixes.** fixes.stet does this, by following each control through the history.
   - pieces.stet cuts the history into pieces.
   - shares.stet adds up how much of the control's change the benchmark felt.
   - borders.stet judges the steps where the two parted, and lone_creeps.stet finds the control's own creep there.
   - felt.stet gives the machine's change between any two stretches.
   - slowest.stet says whether the code has got clearly faster.
6. **Report.**
   - groups.stet finds which shifts came together.
   - wording.stet puts them into words.

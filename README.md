# benchshift
When did the benchmark move? This Stet package finds lasting shifts in noisy benchmark histories. It discards warm-up, divides each history into steady stretches and compares their medians against the noise. For each shift it says where it began, how big it is, which benchmarks moved with it, and whether the controls moved too. A control is a benchmark whose code never changes, so it tells slower code from a slower machine.

Add it to your program with `stet add path/to/benchshift perf/benchshift`, and then:

```stet
import perf/benchshift { Benchmark, Options }

fn main() {
  builds: List<Text> = ["r1", "r2", "r3", "r4", "r5", "r6"]

  // One list of timings for each build, in the order they were taken.
  parse = Benchmark {
    name: "parse",
    measurements: [
      [18.0, 10.0, 10.1], [17.0, 10.1, 10.1], [19.0, 9.9, 10.0],
      [21.0, 12.0, 12.1], [20.0, 11.9, 12.0], [22.0, 12.1, 12.1],
    ],
  }

  spin = Benchmark {
    name: "spin",
    measurements: [[5.0], [5.02], [4.99], [5.01], [5.0], [4.98]],
    is_control: true,
  }

  report = benchshift.analyze(builds, [parse, spin], Options { min_size: 0.05 })
  Console.print("{report}")
  for shift in report.regressions() {
    Console.print("Look into {shift.benchmark} at {builds[shift.began]}")
  }
}
```
```text
At r4:
  parse +19.9% since r4, due to the code (spin 0.0%)
Look into parse at r4
```
demo/main.stet has a longer history, with a fluke, a slower machine and a slow decline.

## Failing a build
`report.regressions()` leaves out those that have been fixed, so you can fail a build while it isn't empty:

```stet
import perf/benchshift { Benchmark }

fn main() -> u8 {
  builds = List.filled_by(12, i => "r{i + 1}")
  times = [10.0, 10.0, 10.0, 12.0, 12.0, 12.0, 10.0, 10.0, 10.0, 13.0, 13.0, 13.0]
  parse = Benchmark { name: "parse", measurements: times.map(time => List.filled(1, time)) }
  spin = Benchmark { name: "spin", measurements: List.filled(12, [5.0]), is_control: true }

  report = benchshift.analyze(builds, [parse, spin])
  Console.print("{report}")
  if report.regressions().is_empty() { 0 } else { 1 }
}
```
```text
At r4:
  parse +20.0% since r4, due to the code (spin 0.0%), fixed at r7
At r7:
  parse -16.7% since r7, due to the code (spin 0.0%)
At r10:
  parse +30.0% since r10, due to the code (spin 0.0%)
```
That exits with 1, because of the regression at r10. A regression is fixed at the first build of the first stretch that's back and has a way back, of those after its `after` stretch. A stretch is back if its median is no higher than that of the `before` stretch, or is higher by less than `min_size`, once the machine's change since then is left out. It has a way back if, measured like that, it's clearly faster than the code has been since the regression. The way back can be small or slow, and needn't be a flagged shift. A fixed regression stays in its history, its group and the text, and a later slowdown is a new one.

So a faster machine doesn't fix a regression, however often the benchmark falls with it, and a slower one doesn't hold up a revert. The machine's change is what most of the controls that can tell show, however small it is, however it came and whether or not it's reported. A control's move only counts as far as the benchmark went with it, so one that moves by itself, or further, neither makes a fix nor holds one up. With no control that can tell, or with controls that never move, the medians decide. Where the timings can't tell a revert from the machine or from the noise, the regression stays listed (see "Limits").

## Yardsticks
A control is only consulted once a shift has been found. If your builds land on runners of different speeds, that's too late, since the runners hide the shift. So name a control as the benchmark's yardstick, which is your word that the two feel the machine alike:

```stet
builds: List<Text> = ["r1", "r2", "r3", "r4", "r5", "r6", "r7"]
parse = Benchmark {
  name: "parse",
  measurements: [[10.0], [13.5], [11.5], [10.0], [14.85], [11.0], [12.65]],
  yardstick: "spin",
}

spin = Benchmark {
  name: "spin",
  measurements: [[5.0], [6.75], [5.75], [], [6.75], [5.0], [5.75]],
  is_control: true,
}

Console.print("{benchshift.analyze(builds, [parse, spin])}")
```
```text
Somewhere from r4 to r5:
  parse +10.0% against spin since r5, due to the code (spin itself 0.0%)
parse: 1 build left out, where spin wasn't run
```
A build's relative time is the benchmark's time divided by the yardstick's in that same build. If either wasn't run, there's none, and the build counts as unmeasured. The benchmark's stretches and shifts are found from those times, so its code can have a regression though its own timings fell. The controls are divided by the yardstick too, so the yardstick counts as one that didn't move, and it takes two others to put a shift down to the environment.

A yardstick also helps on a machine that creeps. Without one, a machine that creeps by 15% in 4% noise reads as a regression in about 8% of histories. But a yardstick has its costs:
- **It adds its own noise.** If both have 1% noise, the relative times have 1.4%. On one steady machine, you'll find more without it.
- **A benchmark that feels the machine differently gets false shifts.** If a new disk or processor makes the yardstick 20% faster and the benchmark only 10%, that's a regression of 12.5%, due to the code. A speedup in the yardstick alone is a regression too. Look at the yardstick's own change, which follows "itself".

## What you give it
Timings can be in any unit where bigger means slower. If a benchmark wasn't run in some build, give an empty list there. `analyze` fails with a `Problem` if a timing isn't positive and finite, if two benchmarks share a name, or if one has the wrong number of builds or nothing to measure. After those, it fails if a yardstick isn't the name of a control, if a control has one, if no build has both a benchmark and its yardstick, or if dividing the benchmark's time or a control's by the yardstick's doesn't give a positive, finite number.

| Option | Default | Meaning |
|-|-|-|
| `min_size` | `0.05` | The smallest shift to flag, as a fraction of the earlier time. |
| `min_builds` | `3` | How many measured builds in a row a new level has to hold for. It's at least 3. The level before it needs that many too, but may have outliers among them. |
| `warm_up` | `:automatic` | Discards the slow timings that a build starts with, up to half of them. `:first(n)` discards exactly n. |

## What you get
Builds are given by their position in your list, from 0.

| | |
|-|-|
| `report.regressions()` | The slowdowns that the environment doesn't explain, and that haven't been fixed. |
| `report.groups` | Every shift, with those that moved together in one group, oldest first. |
| `report.histories`, `report.history(name)` | A benchmark's `times` and `discarded` warm-up for each build, its `stretches` and its `shifts`. |
| `history.yardstick`, `relative_times`, `left_out` | Its yardstick's name, each build's relative time, and how many builds it was run in and the yardstick wasn't. Without a yardstick, they're none, empty and 0. With one, `times` is still as measured, and the medians and sizes below are of relative times. |
| `stretch.start`, `end`, `median`, `noise` | Builds `start..end`, leaving out `end`, with their median and their wobble as a fraction of it. |
| `shift.began`, `earliest`, `latest` | The build where it was first seen, and the builds to suspect, allowing for noise and gaps. |
| `shift.size`, `before`, `after` | The change in the median (0.1 is 10% slower), and the stretches that it's between. A gradual shift's size leaves out the machine's quick moves. |
| `shift.is_gradual` | Whether it came as a slope or as small steps that added up. |
| `shift.fixed_at` | The build where a regression was fixed. It's none until then, and for any other shift. `shift.is_regression()` is true of a fixed one too. |
| `shift.controls` | Each control's own change at the time, and whether that matched. If `is_of_whole_move`, those are for all of a quick move that the shift is one step of. |
| `shift.yardstick` | The yardstick's `name` and the `size` of its own change, if there is one. That's between its medians in the two stretches, over the builds that have a relative time. |
| `shift.cause` | `:code` if no control moved with it, `:environment` if most matched it, `:mixed` if they moved but too few, too little or in jumps that the benchmark didn't make, and `:unknown` if none can tell. |

A gradual shift runs across any number of the machine's quick moves. Those are its sudden shifts, and any other move that's over within a dozen builds, is clear of the noise and is matched by the controls, however small it is. They're left out of the gradual shift's size and of its controls' changes, and `min_size` applies to what's left. So code that creeps up by 8% is a regression of 8%, whether the machine gets 25% slower at once, 25% faster over six builds, or 4% faster.

The machine's moves are still reported as the environment's, where they reach or add up to `min_size`, so a gradual shift of the machine's can lie inside one of the code's. Moves that undo each other add up to nothing.

A control needn't be run in every build. It can tell for a move that's over within a dozen builds if it was run in three on each side of the whole move. With fewer, it abstains.

## What's proved
`analyze` refuses just the inputs that "What you give it" lists, along with a build that a fixed warm-up would leave empty. These hold for every report that it returns:
- **Times.** A build has a time just when it was measured, and that's a median of its timings after the warm-up. Warm-up is only taken from the start, and leaves at least one timing. It's exactly n for `:first(n)`, and otherwise at most half.
- **Yardsticks.** A build has a relative time just when the benchmark and its yardstick both have a time there. That's their quotient, to within 1e-14 of it. `left_out` and each shift's `yardstick` are as "What you get" says. For such a benchmark, the rest of this list is about its relative times, and about its controls' times once they're divided in the same way.
- **Stretches.** They cover every build exactly once and in order, and each has a median of its own builds' times. If there are several, each has `min_builds` measured builds. Neighbors are at least 4 standard errors apart by their reported noise, with their outliers and without them.
- **One outlying build** (proved.stet). However wild it is, every shift goes between two levels that are within the range of the other builds. If that range is at most 99.9% of `min_size`, there's no sudden shift, and without a control there's no shift at all. That last part is proved for times from 1e-20 to 1e20, and a `min_size` from 1e-9 to 1e9.
- **Shifts.** None is below `min_size`, and every step between neighboring stretches that reaches it is within a shift. They're oldest first, and each began within its builds to suspect. No step is in two shifts, except where a gradual shift runs across one that's the environment's.
- **Sizes.** A size is the change between the medians of the shift's two stretches. The exception is a gradual shift across a move of the machine's (see below), which leaves such moves out. What's left out for a move is the benchmark's own change there, to within `min_size`, unless the move cancels earlier ones. A gradual shift that's the environment's may instead add up just some of its steps.
- **Controls.** Unless the benchmark is a control, each of its shifts has a reading of every control. That only uses builds in which the benchmark was run, or the control's next build if it missed one. Its change is that of its own median, over the nearest builds of the shift's two stretches: at least five on each side, or all that there are. With fewer than three on either side, it abstains. A reading that's of a whole move may use earlier and later builds in place of those stretches, and still needs three on each side. Again, the exception is a gradual shift across a move of the machine's.
- **Causes.** A shift is put down to the environment exactly when the benchmark is a control, or more controls match it than fall short. A control only matches if its reported change isn't 0, is the same way and is at least half as large.
- **Fixes.** Only a slowdown that isn't put down to the environment is marked as fixed, and only at the start of a later stretch. By then, some stretch since the shift has had a median that's back, or lower than the one before it.
- **Controls that never move** (proved.stet). If each control takes the same time in every build that it's run in, or there are none, then the medians say everything about the other benchmarks. Every shift's size is the change between its two stretches' medians, no control is said to have got slower or faster, and no shift is put down to the environment. Each regression is fixed at the first later stretch whose median is back, and nowhere else. With a yardstick, that holds if each control's quotient by it never moves, as when it's the only control.
- **`regressions()`** is exactly the shifts that are slowdowns, aren't put down to the environment and aren't marked as fixed, in order.
- **Groups.** They hold every shift and no others, and are oldest first. Each spans at least one build, and all of its builds are among those to suspect for each of its shifts. Sudden and gradual shifts are never together.

**The proofs are loose about a control that does move.** As a move of the machine's, they allow any step in a control's own history, or in a sudden shift that's the environment's. They also allow any run of steps, however long, across which one control really moved, the same way as the benchmark and by at least half as much. A control's noise can meet that across a regression and its revert, where the benchmark ends up having hardly moved. So if a control moves or has noise, take these as only tested: a gradual shift's size, its controls' changes, and which stretch fixes a regression.

That a control does match when it should is only proved of the first comparison: it matches if its change is clear of its noise and at least as large as the shift. Later checks can take that back, as when the control jumped where the benchmark didn't.

## What's only tested
The proofs say that what's reported is sound. That a real shift is found is only tested, since it depends on where the stretches are cut. So are these:
- The noise, in a benchmark and in a control. With it goes whether a control's change is clear, and so that the machine alone is no regression.
- Which timings are warm-up, that a new level is held for `min_builds` in a row, that outliers before it don't hide it, and that the median of an even number of values is halfway between the middle two.
- Whether a step is sudden, and which small steps add up to a gradual shift.
- That the machine's quick moves are found, are over within a dozen builds and are matched by most of the controls. Also which of them cancel, which add up to a shift of its own, and how much of a move is the code's. So it's only tested that a size across them is the code's real change.
- Which steps a control made by itself, that its far shifts don't help it to match, whether it kept pace, its change across the machine's moves, and how many builds any change is measured from.
- When a control is read across a whole move, and that the move is over within a dozen builds. So it's only tested that a slide of the machine is no regression, beside an outlier or a control that misses builds.
- Which stretch fixes a regression if a control moves. So it's only tested that code which never got faster isn't fixed, and that neither the machine nor a control's own creep makes a fix or holds one up.
- That the builds to suspect take in the change. The claims would let them be the whole history, or just the borders.
- That the runners' speeds change no stretch or shift of a benchmark with a yardstick, and that naming one changes no other history. Also that one outlying build in it or its yardstick makes no gradual shift.
- That shifts which could have come together are grouped, which `Problem` is given, and the text.

Indexes and arithmetic that the compiler couldn't prove safe are checked at run time.

On made-up histories (tests/rates.tests), where a decline only counts as found if it's still listed at the end:
- At most 3% of steady histories of 200 builds raise an alarm, whether their noise is normal, spiky, skewed, from two speeds or from a coarse timer.
- In steady histories of 6 to 15 builds with 3% noise, about one in 500 raises an alarm, and a wild outlier adds at most a fifth to that.
- At least 98% of 10% steps in 3% noise, with 50 builds on each side, are found, placed and blamed rightly. The same share of 8% declines over 200 builds in 1% noise are found.
- At least 90% of 8% steps in 3% noise are regressions if the control takes the same step ten or twenty builds away, and at most 1% if it's in the same build.
- With `min_builds` up to 30 and up to 5% noise, at least 98% of 10% spells of 100 builds are found, and at most 3% of those that last half of `min_builds`.
- At least 95% of brief 8% spells in 0.2% noise are found, even if the rest of the history has 10% noise.
- At least 95% of 12% declines over 300 builds in 1% noise are found on a machine that shifts once, shifts four times, rotates among three speeds, or has two or ten slow spells. With steady code on those machines, in 1% or 3% noise, at most 3% of histories have a regression.
- At least 90% of those declines are found if the machine moves by 25% over six or twelve builds, and with steady code at most 3% of histories have a regression.
- At least 95% of those declines in 1% noise are regressions if the control jumps by 20% partway, and the benchmark doesn't.
- In 3% noise, at least 92% of those declines are found if the machine rotates or has slow spells.
- At least 72% of 8% declines in 3% noise are found on a machine that rotates and also creeps by 12%. On that and seven other mixes of jumps and creep, as many are found as if no noisy control could match by keeping pace.
- In 0.5% noise, a 4% move is left out of at least 95% of 8% declines. At most 3% of histories have any shift on a machine that flips by 2% in 0.5% noise, flips by 3% in 1% noise, or keeps creeping up by 4% and dropping back in 0.5% noise.
- With steady code on a machine that moves by 6% to 35% every 10 to 30 builds, at most 1.1% of histories of 300 builds have a regression in 1% noise, and 5% in 3% noise. If it creeps by 12% in 3% noise, at most 4% do with ten slow spells, and 10% with three speeds.
- On a machine that gets faster by steps, in spells or by creeping, in 1% or 3% noise, at least 97% of 20% regressions are still listed if they stay, and at most 2% if they're reverted.
- In 3% noise, at least 90% of lasting 10% regressions stay listed on a machine that creeps 10% faster. At most 5% of reverted ones do on a machine that gets 10% slower, by creeping or at once. In 1% noise, at least 99% of 8% regressions stay listed if the machine slides 25% faster.
- In 1% or 3% noise, at most 3% of lasting 7% steps and 8% declines are marked as fixed, on a machine that rotates, has slow spells, gets faster by steps, wanders or creeps faster. Over 1,500 builds of rotating, at most 5% of those steps are. At most 3% of reverted 10% regressions stay listed on the machine that rotates.
- In 3% noise, with about a hundred builds at each level, a control that creeps by itself by 20% to 50% over 300 builds leaves at most 2% of full or partial reverts misjudged. That's at most 8% if the creep bends, or if the machine jumps too.
- In 1% noise, at least 95% of 20% regressions are found after a level with outliers. A slide of the machine by 25% is a regression in at most 5% of histories if the control is run in every other build, and 3% if there's an outlier just before it.
- On runners of three speeds in 1% noise, a yardstick finds at least 98% of 10% steps within five builds, and of 12% declines over 300. Without it, at most 1% and 8% are found. With steady code, at most 1% of histories have a regression against a yardstick, there or on a machine that creeps by 15% in 4% noise.

A thousand benchmarks with 2,000 builds of ten timings take about six seconds, or fifteen if they all creep along with five controls. One benchmark with a million builds takes one or two. With a control, on a machine that shifts 20,000 times, a million builds take about eight. That time grows with the square of the number of shifts. If every benchmark has a regression that may have been fixed, following five controls adds about a third.

Giving every benchmark a yardstick takes about as long, or less. What costs more is comparing the controls with shifts that weren't found before. If all thousand have such a regression, it takes about 1.7 times as long with five controls. That can pass double with one timing in each build, or with more controls: it's about 2.5 times with twenty.

## Limits
- Noise is taken to be independent from build to build. If your machine wanders by more than `min_size` for several builds at a time, those are shifts. Add a control, or raise `min_size` or `min_builds`.
- In a history of fewer than eight builds, a step and an outlier together pass for noise. The shift shows as builds are added.
- It takes 30 to 60 calm builds before a benchmark that was noisy is judged by its new noise. A short burst of noise in a calm history can pass for a shift: twelve builds of 5% noise among builds of 0.2% do about one time in eight.
- A slope that's faint against the noise can look like one or more sudden steps, and measures less than its full rise if the history starts or ends partway along it.
- A sudden shift that isn't put down to the environment ends a gradual one, so the small steps on its two sides don't add up. That includes one whose cause is mixed or unknown.
- Each time the machine shifts and doesn't come back, its move has to be measured from the builds nearby. That adds noise and takes a little of a slope with it, so a faint decline across many such shifts is understated or missed.
- A change in the machine alone can be a regression if the noise hides it in the controls. Its cause is then most often `:unknown`. In 3% noise with one control, that happens in about 4% of histories of 300 builds in which the machine moves every 20 or so.
- The errors in measuring the machine's moves can also add up to a gradual shift that never happened, which is usually put down to the environment. In 3% noise they can make a faint decline in the code read that way too.
- A machine that creeps for more than a dozen builds, counting those in which the benchmark was run, isn't left out. It adds to a gradual shift or hides part of it, and the controls are compared with the total. So one that gets faster can hide a decline.
- A small move isn't left out either if the noise leaves it looking like a creep, or if it's lost inside a stretch. In 1% noise, a 4% move with 20 steady builds on each side is left out most of the time, and in 3% noise it seldom is.
- If the machine gets faster just as the code gets slower by as much, the benchmark doesn't move, and only the controls' shifts are reported. If the machine gains more, that's a speedup due to the environment, unless the controls are back at an earlier speed.
- A machine that the controls feel far more than the benchmark does can hide a slow decline.
- In a noisy benchmark, a control that shifts by itself can still excuse a sudden shift if their builds to suspect are fewer than `min_builds` apart, counting those in which the benchmark was run. For 8% steps in 3% noise, that happens about half the time at five builds, and 3% of the time at ten. A move that isn't one of the control's sudden shifts can excuse it from as far off as the noise hides.
- A regression that you've decided to live with stays listed, until you start the history after it.
- Where the timings can't tell a revert from the machine, the regression stays listed. Where it really was the machine, a yardstick tells them apart.
  - A revert in the very build where the machine gets slower, or in the middle of a steep slide, looks like a control that moved further than the benchmark. It's only a fix once the machine is back.
  - A revert in the very build where a control falls by itself looks like a faster machine. A control that falls by itself in the build of the regression looks like a faster machine that hid some of it.
  - A way back of less than `min_size`, just as the machine gets faster, looks like a benchmark that feels the machine a little more than the control does.
  - If the controls disagree and there's a tie, such as one of two that doesn't feel a faster machine, the code has to be back by both.
- A fix takes `min_builds` measured builds to show, as any new level does.
- A faster machine can still fix a regression if no control can tell, as in a dip where none was run three times, or if the benchmark gains far more from it than the controls do. So can one that takes both the benchmark and a control to just their old times, after that control rose by itself. And if the machine hides a second regression by getting faster in the same build, reverting that one reads as a fix of the first.
- If a control has moved, a way back has to be clear of its noise as well as the benchmark's, so a faint one leaves the regression listed. In 3% noise on a machine that rotates every 15 builds, about one in seven ways back of 5% is missed. If the control has three times that noise, so are most of those of 10%.
- Noise can still fix a regression that's not far above `min_size`, if the benchmark feels the machine more or less than the control does. In 1% to 3% noise on that machine, that happens to up to one in ten 7% regressions if it goes half as far as the control, and up to one in five if it goes a tenth further.
- A control's own creep counts as the machine's change where it's too faint against the noise to tell that the benchmark didn't go with it. It can then make a fix or hold one up.
  - In 3% noise, with about a hundred builds at each level, a creep of 10% over 300 builds misjudges about one revert in twenty. With 50 builds at each level, one of 30% misjudges up to one in twelve.
  - It's harder to tell if the benchmark's stretches are brief, as when the machine keeps jumping or the code is sliding. If the code slides the same way as the control creeps, that looks like the machine even without noise.
- Rounding can decide an exact tie in the relative times, such as a shift of just `min_size`, so there the runners' speeds can still matter.

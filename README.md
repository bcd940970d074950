# benchshift
This Stet package tells you when a benchmark got slower, and whether your code or the machine was to blame. Timings wobble from build to build, so a fixed threshold either raises false alarms or misses a slow decline. The package looks at a benchmark's whole history instead, and you can fail a build on what it finds.

## The words it uses
- A **build** is one version of your code. You can time a benchmark several times in each build.
- **Warm-up** is the slow timings that a build starts with. They're discarded, and the median of the rest is that build's **time**.
- **Noise** is how much the time wobbles from build to build. An **outlier** is a single build that's far outside the noise.
- A **stretch** is a run of builds in which the time is steady, apart from noise and outliers.
- A **shift** is a lasting change from one stretch to a later one. It's **sudden** if it came at once, and **gradual** if it came as a slope or in small steps. It's only reported if it reaches the **minimum size**, which is 5% unless you change it.
- A **control** is a benchmark whose code never changes, so it shows the speed of the machine. It **matches** a shift if it moved the same way, at the same time, and far enough to explain it.
- A shift is due to the **environment** if most of the controls match it. Any other slowdown is a **regression**.
- A regression is **fixed** once the code is back to its old speed. Until then, it's **listed**.

## Analyzing a history
Add the package to your program with `stet add path/to/benchshift perf/benchshift`. Then give `analyze` the names of your builds, oldest first, and each benchmark's timings.

```stet
import perf/benchshift { Benchmark, Options }

fn main() {
  builds: List<Text> = ["r1", "r2", "r3", "r4", "r5", "r6"]

  // One list of timings for each build, in the order they were taken.
  parse = Benchmark {
    name: "parse",
    measurements: [
      [18.0, 10.0, 10.1], [17.0, 10.1, 10.1], [19.0, 9.9, 10.0],
      [21.0, 12.0, 12.1], [20.0, 11.9, 12.0], [22.0, 12.1, 12.1],
    ],
  }

  spin = Benchmark {
    name: "spin",
    measurements: [[5.0], [5.02], [4.99], [5.01], [5.0], [4.98]],
    is_control: true,
  }

  report = benchshift.analyze(builds, [parse, spin], Options { min_size: 0.05 })
  Console.print("{report}")
  for shift in report.regressions() {
    Console.print("Look into {shift.benchmark} at {builds[shift.began]}")
  }
}
```
```text
At r4:
  parse +19.9% since r4, due to the code (spin 0.0%)
Look into parse at r4
```
The control `spin` didn't move, so the code gets the blame. demo/main.stet has a longer history, with an outlier, a slower machine and a slow decline.

## Failing a build
`report.regressions()` returns the regressions that haven't been fixed, so fail the build while it isn't empty. This program exits with 1, because of the regression at r10.

```stet
import perf/benchshift { Benchmark }

fn main() -> u8 {
  builds = List.filled_by(12, i => "r{i + 1}")
  times = [10.0, 10.0, 10.0, 12.0, 12.0, 12.0, 10.0, 10.0, 10.0, 13.0, 13.0, 13.0]
  parse = Benchmark { name: "parse", measurements: times.map(time => List.filled(1, time)) }
  spin = Benchmark { name: "spin", measurements: List.filled(12, [5.0]), is_control: true }

  report = benchshift.analyze(builds, [parse, spin])
  Console.print("{report}")
  if report.regressions().is_empty() { 0 } else { 1 }
}
```
```text
At r4:
  parse +20.0% since r4, due to the code (spin 0.0%), fixed at r7
At r7:
  parse -16.7% since r7, due to the code (spin 0.0%)
At r10:
  parse +30.0% since r10, due to the code (spin 0.0%)
```
A regression is fixed at the first later stretch that's back, which means that it's slower than the old time by less than the minimum size, or isn't slower at all. The machine's change is left out of that, as far as the controls show it. The code also has to have got clearly faster since the regression, though it may do so a little at a time. A fixed regression stays in the report, and a later slowdown is a new one.

## If your builds run on different machines
Machines of different speeds can hide a shift altogether. To take them out, name a control as the benchmark's **yardstick**. Shifts are then found in the benchmark's **relative times**, which are its time in each build divided by the yardstick's. A build in which either wasn't run has none.

```stet
import perf/benchshift { Benchmark }

fn main() {
  builds: List<Text> = ["r1", "r2", "r3", "r4", "r5", "r6", "r7"]
  parse = Benchmark {
    name: "parse",
    measurements: [[10.0], [13.5], [11.5], [10.0], [14.85], [11.0], [12.65]],
    yardstick: "spin",
  }

  spin = Benchmark {
    name: "spin",
    measurements: [[5.0], [6.75], [5.75], [], [6.75], [5.0], [5.75]],
    is_control: true,
  }

  Console.print("{benchshift.analyze(builds, [parse, spin])}")
}
```
```text
Somewhere from r4 to r5:
  parse +10.0% against spin since r5, due to the code (spin itself 0.0%)
parse: 1 build left out, where spin wasn't run
```
Choose a yardstick that the machine affects just as it does the benchmark, since any difference between them is blamed on the code. The yardstick's own change follows the word "itself". A yardstick adds its own noise, so on one steady machine you'll find more without it.

## Limits
These are the main ways in which it can be wrong. [LIMITS.md](LIMITS.md) has the finer ones, and figures for accuracy and speed. In a list of times below, each lasts for 20 builds.

**A build can pass although the code is slower.**
- A control that happens to move excuses the code for good. Three slow builds of a control are enough, if they start with the regression. The code is also excused if it gets 25% slower just as a 25% slowdown of the machine ends.
- A machine that gets faster just as the code gets slower can hide the regression. So can one that keeps getting a little faster during a slow decline.
- A yardstick that's no longer run hides everything after it. `regressions()` doesn't show that, so look at each history's `left_out`, which counts the builds that the yardstick missed.
- A yardstick that gets slower by itself can fix a regression, as when the benchmark takes 100, 120, 120 and the yardstick 50, 50, 60.
- A control that rises alone, and then falls back with the benchmark, makes a fix. If the benchmark takes 100, 120, 120, 100 and the control 50, 50, 60, 50, the regression is fixed, though the benchmark only ever fell with the control.
- What's left after a fix is forgotten. Times of 100, 120, 104, 108 list nothing.
- A slowdown that's never the same for three builds isn't found, as when a time of 100 becomes 120 and 200 in turn.
- A shift of exactly the minimum size can be lost to rounding. Going from 20 to 21 is 5%, but going from 6 to 6.3 is just short.

**A build can fail although the code is fine.**
- A regression stays listed if you decide to live with it, or if you stop running its benchmark. Start the history after it, or take the benchmark out.
- Taking fewer timings can be a regression, since warm-up takes at most half of them. Going from 200, 200 and eight timings of 100 to just 200, 200, 100 is listed as +100%.
- A slower machine is a regression if there's no control, or if the noise hides it in the controls.
- A revert stays listed where the timings can't tell it from the machine. That's mostly so for a slow revert on a machine that keeps getting a little slower. If 10% is reverted over 120 builds, while the machine slows by 10% over 300 in 1% noise, it stays listed in 91% of histories. With a yardstick, it does in none.
- With a minimum size of 0, whether a revert in noise is a fix is a coin toss.

**The report can mislead, or be slow.**
- More builds can take a fix back. Times of 100, 102, 104, 106, 108, 104 are a gradual shift of 8% that's fixed. With 108 and 112 after them, it's one of 12% that's listed.
- A heading such as "At r22" is where all the shifts under it could have come together. One whose benchmark missed some builds could have come in any of those, so look at its own `earliest` and `latest`.
- If the machine changes slowly for a long time and comes back quickly, only its way back may be reported.
- If the machine keeps getting faster while the code keeps getting slower, 100,000 builds take about 6 seconds, and 200,000 take about 50.

## What you give it
Timings can be in any unit where bigger means slower. If a benchmark wasn't run in some build, give an empty list there.

`analyze` fails with a `Problem` if a timing isn't positive and finite, if two benchmarks share a name, if one has the wrong number of builds or no timings at all, or if a fixed warm-up would leave a build empty. After those, it fails if a yardstick isn't the name of a control, if a control has one, if no build has both a benchmark and its yardstick, or if dividing the benchmark's time or a control's by the yardstick's doesn't give a positive, finite number.

| Option | Default | Meaning |
|-|-|-|
| `min_size` | `0.05` | This is the minimum size of a slowdown or a speedup, as a fraction of the earlier time. |
| `min_builds` | `3` | A new time has to hold for this many measured builds in a row. It can't be less than 3. |
| `warm_up` | `:automatic` | This discards the slow timings that a build starts with, up to half of them. `:first(n)` discards exactly n. |

## What you get
Builds are given by their position in your list, counting from 0.

| Name | Meaning |
|-|-|
| `report.regressions()` | The regressions that haven't been fixed. |
| `report.groups` | Every shift, oldest first, with those that could have come in the same build in one group. |
| `report.histories`, `report.history(name)` | A benchmark's `times` and `discarded` warm-up for each build, its `stretches` and its `shifts`. |
| `history.yardstick`, `relative_times`, `left_out` | Its yardstick's name, each build's relative time, and how many builds it was run in and the yardstick wasn't. Without a yardstick, they're none, empty and 0. With one, `times` is still as measured, and the medians and sizes below are of relative times. |
| `stretch.start`, `end`, `median`, `noise` | Its builds, which stop just before `end`, their median, and their noise as a fraction of it. |
| `shift.began`, `earliest`, `latest` | The build where it was first seen, and the first and last builds to suspect. |
| `shift.size`, `before`, `after` | The change in the median, where 0.1 is 10% slower, and the stretches that it's between. A gradual shift's size leaves out the machine's quick moves, which are those that take up to a dozen builds. |
| `shift.is_gradual` | Whether it's gradual. |
| `shift.fixed_at`, `shift.is_regression()` | The build where it was fixed, if it was, and whether it's a regression, fixed or not. |
| `shift.controls` | Each control's own change at the time, and whether that matched. If `is_of_whole_move` is set, they're for all of a quick move that the shift is part of. |
| `shift.yardstick` | The yardstick's `name`, and the `size` of its own change over the builds that have a relative time. |
| `shift.cause` | `:environment` if more than half of the controls that can tell matched it, or if the benchmark is a control. Otherwise it's `:code` if none moved with it, `:mixed` if some did, and `:unknown` if none can tell. A control can't tell if it's too noisy, or wasn't run three times on each side. |

## What's proved
The compiler proves these for every input. For a benchmark with a yardstick, they're about its relative times, and about the controls' times once they're divided in the same way. [proofs/README.md](proofs/README.md) says where to find the exact claims.
- **Input.** `analyze` refuses just the inputs that are listed above.
- **Times.** Each measured build's time is a median of its timings after the warm-up. Warm-up comes only from the start, leaves at least one timing, and is exactly n for `:first(n)` and otherwise at most half. A relative time is the quotient of the two times, to within rounding. `left_out` and the yardstick's own change are as described.
- **Stretches.** They cover every build exactly once and in order, and each has a median of its own builds. If there are several, each has at least `min_builds` measured builds, and neighbors are further apart than their reported noise explains, with their outliers or without.
- **Shifts.** None is below the minimum size, and every step between neighboring stretches that reaches it is within a shift. They're oldest first, and each began within its builds to suspect. Two only share a step where a gradual one runs across one that's due to the environment.
- **One outlier.** However wild one build is, every shift is between two medians within the range of the other builds. If that range is at most 99.9% of the minimum size, there's no sudden shift, and without a control there's no shift at all. That last part is proved for times from 1e-20 to 1e20, and a minimum size from 1e-9 to 1e9.
- **Sizes.** A shift's size is the change between its two stretches' medians. The exception is a gradual shift across moves of the machine's. It leaves out the benchmark's own change at each, to within the minimum size, unless the move cancels earlier ones. If it's due to the environment, it may add up just some of its steps instead.
- **Controls.** Unless the benchmark is a control, each shift has a reading of every control. That only uses builds that go with one of the benchmark's, and needs three on each side. With the same exception, it's the change in the control's own median across the shift.
- **Causes.** A shift is due to the environment exactly when the benchmark is a control, or more controls match it than fall short. A control only matches if its reported change goes the same way and is at least half as large.
- **Fixes.** Only a regression is marked as fixed, and only at the start of a later stretch. By then, some stretch since the shift has had a median that's back, or lower than the one before it. `regressions()` is exactly the regressions that aren't marked, in order.
- **Controls that never move.** If every control always takes the same time, or there are none, then no other benchmark's shift is due to the environment, and no control is said to have changed. Each size is the change between two medians, and each regression is fixed at the first stretch whose median is back, and nowhere else.
- **Groups.** They hold every shift and no others, oldest first. Each shift could have come in any of its group's builds, and sudden and gradual shifts are never together.

## What's only tested
The proofs say that what's reported is sound. That a real shift is found at all is only tested, and so are these:
- If a control moves or has noise, the proofs allow too much to count as a move of the machine's. So a gradual shift's size, its controls' changes and the stretch that fixes a regression are then only tested. That includes that code which never got faster isn't fixed, and that neither the machine nor a control makes a fix or holds one up.
- It's only tested that a control matches when it should, and so that the machine alone is no regression. The first comparison is proved to match a clear change that's at least as large as the shift, but later checks can take that back.
- The tests cover finding the machine's quick moves, which of them cancel or add up, how much of one is the code's, and which moves a control made by itself. They also cover which builds a control is read from, and when that's a whole move.
- They cover measuring the noise, which timings are warm-up, that a new time is held for `min_builds` in a row, that outliers don't hide it, and that the median of an even number of values is halfway between the middle two.
- They cover whether a shift is sudden, which small steps add up to a gradual one, and that the builds to suspect take in the change.
- They cover that the machines' speeds change no stretch or shift of a benchmark with a yardstick, that naming one changes no other history, and that one outlier in either makes no gradual shift.
- They cover which shifts are grouped, which `Problem` is given, the text, and the examples on this page.

Indexes and arithmetic that the compiler couldn't prove safe are checked at run time.

## Changing it
[analysis/README.md](analysis/README.md) gives the order in which the code works, and [NOTES.md](NOTES.md) has the detailed rules. A change has to pass `stet prove --thorough`, and then `stet test --thorough --scripts`.

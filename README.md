# benchshift
When did the benchmark move? This Stet package finds lasting shifts in noisy benchmark histories. It discards warm-up, divides each history into steady stretches and compares their medians against the noise. For each shift it says where it began, how big it is, which benchmarks moved with it, and whether the controls moved too. A control is a benchmark whose code never changes, so it tells slower code from a slower machine.

Add it to your program with `stet add path/to/benchshift perf/benchshift`, and then:

```stet
import perf/benchshift { Benchmark, Options }

fn main() {
  builds: List<Text> = ["r1", "r2", "r3", "r4", "r5", "r6"]

  // One list of timings for each build, in the order they were taken.
  parse = Benchmark {
    name: "parse",
    measurements: [
      [18.0, 10.0, 10.1], [17.0, 10.1, 10.1], [19.0, 9.9, 10.0],
      [21.0, 12.0, 12.1], [20.0, 11.9, 12.0], [22.0, 12.1, 12.1],
    ],
  }

  spin = Benchmark {
    name: "spin",
    measurements: [[5.0], [5.02], [4.99], [5.01], [5.0], [4.98]],
    is_control: true,
  }

  report = benchshift.analyze(builds, [parse, spin], Options { min_size: 0.05 })
  Console.print("{report}")
  for shift in report.regressions() {
    Console.print("Look into {shift.benchmark} at {builds[shift.began]}")
  }
}
```
```text
At r4:
  parse +19.9% since r4, due to the code (spin 0.0%)
Look into parse at r4
```
demo/main.stet has a longer history, with a fluke, a slower machine and a slow decline.

## What you give it
Timings can be in any unit where bigger means slower. If a benchmark wasn't run in some build, give an empty list there. `analyze` fails with a `Problem` if a timing isn't positive and finite, if two benchmarks share a name, or if one has the wrong number of builds or nothing to measure.

| Option | Default | Meaning |
|-|-|-|
| `min_size` | `0.05` | The smallest shift to flag, as a fraction of the earlier time. |
| `min_builds` | `3` | How many measured builds in a row a new level has to hold for. It's at least 3. |
| `warm_up` | `:automatic` | Discards the slow timings that a build starts with, up to half of them. `:first(n)` discards exactly n. |

## What you get
Builds are given by their position in your list, from 0.

| | |
|-|-|
| `report.regressions()` | The slowdowns that the environment doesn't explain. |
| `report.groups` | Every shift, with those that moved together in one group, oldest first. |
| `report.histories`, `report.history(name)` | A benchmark's `times` and `discarded` warm-up for each build, its `stretches` and its `shifts`. |
| `stretch.start`, `end`, `median`, `noise` | Builds `start..end`, leaving out `end`, with their median and their wobble as a fraction of it. |
| `shift.began`, `earliest`, `latest` | The build where it was first seen, and the builds to suspect, allowing for noise and gaps. |
| `shift.size`, `before`, `after` | The change in the median (0.1 is 10% slower), and the stretches that it's between. A gradual shift's size leaves out the machine's sudden moves. |
| `shift.is_gradual` | Whether it came as a slope or as small steps that added up. |
| `shift.controls` | Each control's own change at the time, and whether that matched. |
| `shift.cause` | `:code` if no control moved with it, `:environment` if most matched it, `:mixed` if they moved but too few or too little, and `:unknown` if none can tell. |

A gradual shift runs across any number of sudden shifts that are put down to the environment, and those are still reported, each at its own build. The machine's moves there are left out of the gradual shift's size and of its controls' changes, and `min_size` applies to what's left. So code that creeps up by 8% while the machine gets 25% slower is a regression of 8%.

## What's proved
These hold for every call of `analyze` that returns a report:
- Each benchmark's stretches cover every build exactly once and in order, and each has a median of its own builds' times.
- One outlying build can't set a shift's level. However wild it is, every shift goes between two levels that are within the range of the other builds (proved.stet).
- No shift is below `min_size`. Its size is the change between two of the stretches' medians, unless it's gradual and takes in a sudden shift that's reported as the environment's. Every step between neighboring stretches that reaches `min_size` is within a shift.
- A shift is put down to the environment exactly when the benchmark is a control, or more controls match it than fall short. A control only matches if its reported change is the same way and at least half as large.

It's also proved of the steps inside that a control matches if its change is clear of its noise and at least as large as the shift, and that warm-up is only taken from the start of a build, and leaves at least one timing.

## What's only tested
Where the stretches are cut, which timings are warm-up, that each build's time comes from its warm timings, the noise, the controls' changes, the builds to suspect, slow declines, their size once the machine's moves are left out, the groups, `regressions()` and the text are only tested. Indexes and arithmetic that the compiler couldn't prove safe are checked at run time.

On made-up histories (tests/accuracy.tests):
- At most 3% of steady histories of 200 builds raise an alarm, whether their noise is normal, spiky, skewed, from two speeds or from a coarse timer.
- At least 98% of 10% steps in 3% noise, with 50 builds on each side, are found, placed and blamed rightly. The same share of 8% declines over 200 builds in 1% noise are found.
- At least 95% of 12% declines over 300 builds in 1% noise are found on a machine that shifts once, shifts four times, rotates among three speeds, or has two or ten slow spells. With steady code on those machines, in 1% or 3% noise, at most 3% of histories have a regression.

A thousand benchmarks with 2,000 builds of ten timings take about six seconds, and one benchmark with a million builds takes one or two. With a control, on a machine that shifts 20,000 times, a million builds take about eight.

## Limits
- Noise is taken to be independent from build to build. If your machine wanders by more than `min_size` for several builds at a time, those are shifts. Add a control, or raise `min_size` or `min_builds`.
- A slope that's faint against the noise can look like one or more sudden steps, and measures less than its full rise if the history starts or ends partway along it.
- A sudden shift that isn't put down to the environment ends a gradual one, so the small steps on its two sides don't add up. That includes one whose cause is mixed or unknown.
- Each time the machine shifts and doesn't come back, its move has to be measured from the builds nearby. That adds noise and takes a little of a slope with it, so a faint decline across many such shifts is understated or missed.
- A move of the machine that's below `min_size` isn't left out, so it adds to a gradual shift or hides part of it.
- If the machine gets faster just as the code gets slower by as much, the benchmark doesn't move, and only the controls' shifts are reported.

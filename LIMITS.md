# Finer limits, accuracy and speed
This page adds to the limits in [README.md](README.md#limits), and uses the words that it explains, along with these:
- A **step** is the change from one stretch to the next, and a **level** is a stretch's time.
- A **decline** is code that gets slower a little at a time, and a **revert** takes a regression back.
- A **way back** is the code's getting clearly faster after a regression.
- The machine **jumps** if its speed changes at once, **slides** if that takes several builds, and **creeps** if it takes more than a dozen. It **rotates** if it takes three speeds in turn.
- A **spell** is a run of builds at another speed, after which the old one is back.
- A benchmark **feels** a change in the machine as far as its own time goes with it.
- A **runner** is one of several machines that your builds may land on.
- An **alarm** is any shift in a history that has no real one.

## A build can pass although the code is slower
- In a history of fewer than eight builds, a step and an outlier together pass for noise. The shift shows as builds are added.
- A slope that's faint against the noise can look like one or more sudden steps, and measures less than its full rise if the history starts or ends partway along it.
- A sudden shift that isn't put down to the environment ends a gradual one, so the small steps on its two sides don't add up. That includes one whose cause is mixed or unknown.
- Each time the machine shifts and doesn't come back, its move has to be measured from the builds nearby. That adds noise and takes a little of a slope with it, so a faint decline across many such shifts is understated or missed.
- The errors in measuring the machine's moves can also add up to a gradual shift that never happened, which is usually put down to the environment. In 3% noise they can make a faint decline in the code read that way too.
- A machine that creeps for more than a dozen builds, counting those in which the benchmark was run, isn't left out. It adds to a gradual shift or hides part of it, and the controls are compared with the total. So one that gets faster can hide a decline.
- A small move isn't left out either if the noise leaves it looking like a creep, or if it's lost inside a stretch. In 1% noise, a 4% move with 20 steady builds on each side is left out most of the time, and in 3% noise it seldom is.
- If the machine gets faster just as the code gets slower by as much, the benchmark doesn't move, and only the controls' shifts are reported. If the machine gains more, that's a speedup due to the environment, unless the controls are back at an earlier speed.
- A machine that the controls feel far more than the benchmark does can hide a slow decline.
- In a noisy benchmark, a control that shifts by itself can still excuse a sudden shift if their builds to suspect are fewer than `min_builds` apart, counting those in which the benchmark was run. For 8% steps in 3% noise, that happens about half the time at five builds, and 3% of the time at ten. A move that isn't one of the control's sudden shifts can excuse it from as far off as the noise hides.
- A faster machine can still fix a regression if no control can tell, as in a dip where none was run three times, or if the benchmark gains far more from it than the controls do. So can one that takes both the benchmark and a control to just their old times, after that control rose by itself. And if the machine hides a second regression by getting faster in the same build, reverting that one reads as a fix of the first.
- Noise can still fix a regression that's not far above `min_size`, if the benchmark feels the machine more or less than the control does. In 1% to 3% noise on a machine that rotates every 15 builds, that happens to up to one in ten 7% regressions if it goes half as far as the control, and up to one in five if it goes a tenth further.
- A control's own creep counts as the machine's change where it's too faint against the noise to tell that the benchmark didn't go with it. It can then make a fix or hold one up.
  - In 3% noise, with about a hundred builds at each level, a creep of 10% over 300 builds misjudges about one revert in twenty. With 50 builds at each level, one of 30% misjudges up to one in twelve.
  - It's harder to tell if the benchmark's stretches are brief, as when the machine keeps jumping or the code is sliding. If the code slides the same way as the control creeps, that looks like the machine even without noise.

## A build can fail although the code is fine
- Noise is taken to be independent from build to build. If your machine wanders by more than `min_size` for several builds at a time, those are shifts. Add a control, or raise `min_size` or `min_builds`.
- It takes 30 to 60 calm builds before a benchmark that was noisy is judged by its new noise. A short burst of noise in a calm history can pass for a shift: twelve builds of 5% noise among builds of 0.2% do about one time in eight.
- A change in the machine alone can be a regression if the noise hides it in the controls. Its cause is then most often `:unknown`. In 3% noise with one control, that happens in about 4% of histories of 300 builds in which the machine moves every 20 or so.
- Where the timings can't tell a revert from the machine or from the noise, the regression stays listed. Where it really was the machine, a yardstick tells them apart.
  - A revert in the very build where the machine gets slower, or in the middle of a steep slide, looks like a control that moved further than the benchmark. It's only a fix once the machine is back.
  - A revert in the very build where a control falls by itself looks like a faster machine. A control that falls by itself in the build of the regression looks like a faster machine that hid some of it.
  - A way back of less than `min_size`, just as the machine gets faster, looks like a benchmark that feels the machine a little more than the control does.
  - If the controls disagree and there's a tie, such as one of two that doesn't feel a faster machine, the code has to be back by both.
- A fix takes `min_builds` measured builds to show, as any new level does.
- If a control has moved, a way back has to be clear of its noise as well as the benchmark's, so a faint one leaves the regression listed. In 3% noise on a machine that rotates every 15 builds, about one in seven ways back of 5% is missed. If the control has three times that noise, so are most of those of 10%.
- A benchmark that feels the machine differently from its yardstick gets false shifts. If a new disk or processor makes the yardstick 20% faster and the benchmark only 10%, that's a regression of 12.5%, due to the code. A speedup in the yardstick alone is a regression too.
- Without a yardstick, a machine that creeps by 15% in 4% noise reads as a regression in about 8% of histories.

## The report can mislead
- Rounding can decide an exact tie in the relative times, such as a shift of just `min_size`, so there the runners' speeds can still matter.
- A yardstick adds its own noise. If it and the benchmark both have 1% noise, the relative times have 1.4%.

## Accuracy
These figures are from the made-up histories in tests/rates.tests. A decline only counts as found if it's still listed at the end.
- At most 3% of steady histories of 200 builds raise an alarm, whether their noise is normal, spiky, skewed, from two speeds or from a coarse timer.
- In steady histories of 6 to 15 builds with 3% noise, about one in 500 raises an alarm, and a wild outlier adds at most a fifth to that.
- At least 98% of 10% steps in 3% noise, with 50 builds on each side, are found, placed and blamed rightly. The same share of 8% declines over 200 builds in 1% noise are found.
- At least 90% of 8% steps in 3% noise are regressions if the control takes the same step ten or twenty builds away, and at most 1% if it's in the same build.
- With `min_builds` up to 30 and up to 5% noise, at least 98% of 10% spells of 100 builds are found, and at most 3% of those that last half of `min_builds`.
- At least 95% of brief 8% spells in 0.2% noise are found, even if the rest of the history has 10% noise.
- At least 95% of 12% declines over 300 builds in 1% noise are found on a machine that shifts once, shifts four times, rotates among three speeds, or has two or ten slow spells. With steady code on those machines, in 1% or 3% noise, at most 3% of histories have a regression.
- At least 90% of those declines are found if the machine moves by 25% over six or twelve builds, and with steady code at most 3% of histories have a regression.
- At least 95% of those declines in 1% noise are regressions if the control jumps by 20% partway, and the benchmark doesn't.
- In 3% noise, at least 92% of those declines are found if the machine rotates or has slow spells.
- At least 72% of 8% declines in 3% noise are found on a machine that rotates and also creeps by 12%. The least that's found on eight such mixes of jumps and creep runs from 30%, with four shifts one way and that creep, to 92%, with ten slow spells and no creep.
- In 0.5% noise, a 4% move is left out of at least 95% of 8% declines. At most 3% of histories have any shift on a machine that flips by 2% in 0.5% noise, flips by 3% in 1% noise, or keeps creeping up by 4% and dropping back in 0.5% noise.
- With steady code on a machine that moves by 6% to 35% every 10 to 30 builds, at most 1.1% of histories of 300 builds have a regression in 1% noise, and 5% in 3% noise. If it creeps by 12% in 3% noise, at most 4% do with ten slow spells, and 10% with three speeds.
- On a machine that gets faster by steps, in spells or by creeping, in 1% or 3% noise, at least 97% of 20% regressions are still listed if they stay, and at most 2% if they're reverted.
- In 3% noise, at least 90% of lasting 10% regressions stay listed on a machine that creeps 10% faster. At most 5% of reverted ones do on a machine that gets 10% slower, by creeping or at once. In 1% noise, at least 99% of 8% regressions stay listed if the machine slides 25% faster.
- In 1% or 3% noise, at most 3% of lasting 7% steps and 8% declines are marked as fixed, on a machine that rotates, has slow spells, gets faster by steps, wanders or creeps faster. Over 1,500 builds of rotating, at most 5% of those steps are. At most 3% of reverted 10% regressions stay listed on the machine that rotates.
- In 3% noise, with about a hundred builds at each level, a control that creeps by itself by 20% to 50% over 300 builds leaves at most 2% of full or partial reverts misjudged. That's at most 8% if the creep bends, or if the machine jumps too.
- In 1% noise, at least 95% of 20% regressions are found after a level with outliers. A slide of the machine by 25% is a regression in at most 5% of histories if the control is run in every other build, and 3% if there's an outlier just before it.
- On runners of three speeds in 1% noise, a yardstick finds at least 98% of 10% steps within five builds, and of 12% declines over 300. Without it, at most 1% and 8% are found. With steady code, at most 1% of histories have a regression against a yardstick, there or on a machine that creeps by 15% in 4% noise.

## Speed
A thousand benchmarks with 2,000 builds of ten timings take about six seconds, or fifteen if they all creep along with five controls. One benchmark with a million builds takes one or two. With a control, on a machine that shifts 20,000 times, a million builds take about eight. That time grows with the square of the number of shifts. If every benchmark has a regression that may have been fixed, following five controls adds about a third.

Giving every benchmark a yardstick takes about as long, or less. What costs more is comparing the controls with shifts that weren't found before. If all thousand have such a regression, it takes about 1.7 times as long with five controls. That can pass double with one timing in each build, or with more controls: it's about 2.5 times with twenty.

# Reviews

## 2027-01-07, at 47b5908
I called the package from a program that isn't committed, with histories built from a known cost and a known machine. That covered reverts and ties, machines that jump, slide and creep, sparse controls, yardsticks on random runners, single outliers and a million builds. 40,000 odd inputs (gaps, coarse timers, huge ratios, extreme options) gave no panic, and nothing was slow. With sudden moves alone, or on a steady machine, fixes were where they should be.

In the inputs below, options are the defaults and each build has one timing, with no noise. `parse` takes its cost times the machine's factor, and the control `spin` takes 50 times that factor. A slide goes in equal steps, and reaches its end in its last build.

### Bugs
**1. A regression that was never reverted is marked as fixed, if the machine creeps faster during a slow spell.** The build then passes.
- Input: 210 builds. The cost is 100 in builds 0–29, and 120 from then on. The machine is 1 in 0–59 and 1.25 in 60–89, slides to 1 over 90–149, stays there in 150–179, and is 0.8 in 180–209.
- Right answer: the regression at b30 is listed, and isn't fixed. `parse` is still 20% slower against `spin`. NOTES.md says that a stretch isn't back if it wouldn't be without the machine's quick moves and reported creeps, and all three moves here are reported as the environment's.
- What it did: `regressions()` is empty. These are the lines for `parse`:
  ```text
  parse +20.0% since b30, due to the code (spin 0.0%), fixed at b180
  parse +25.0% since b60, due to the environment (spin +25.0%)
  parse -20.0% since b92, due to the environment (spin -20.0%)
  parse -20.0% since b180, due to the environment (spin -20.0%)
  ```
- In 1% noise, the list was empty in 250 of 300 histories. With the same creep and no spell, the regression is listed.
- It also happens with no spell to end. With the same costs over 120 builds, the machine is 1 in 0–59 and 1.2 in 60, slides to 0.8 over 61–80, and stays. Every later shift is the environment's, yet it says "fixed at b76".

**2. A large creep goes unreported if the machine comes back quickly, and it then fixes a regression.**
- Input: 210 builds, with the same costs. The machine is 1 in 0–59, slides to 0.75 over 60–159, slides to 0.96 over 160–169, and stays.
- Right answer: the regression at b30 is listed, since the code never changed again, and README.md says that a faster machine doesn't fix one if a control shows it. And either both of the machine's moves are reported (rule 6), or neither is ("Moves that undo each other add up to nothing").
- What it did: `regressions()` is empty, and this is the whole text:
  ```text
  At b30:
    parse +20.0% since b30, due to the code (spin 0.0%), fixed at b110
  Gradually, from b156 to b169:
    parse +25.7% since b162, due to the environment (spin +25.7%)
    spin +25.7% since b162, due to the environment
  ```
  So nothing is reported near the "fix", and a machine that ended 4% faster reads as 25.7% slower. That second part also happens with a cost of 100 throughout. NOTES.md lets such a creep go unreported, and only counts reported ones against a fix, but no owner would want this answer.
- The list was empty in 136 of 300 histories in 0.2% noise, and in 13 of 300 in 1% noise.

### For the owner to decide
Each of these follows a rule or a limit that's written down, but could pass or fail a build wrongly. Where there's just a list of values, each is held for 20 builds.

The build passes, though the code is slower:
- **A creep below the minimum size fixes a regression.** The cost goes from 100 to 108 at b30, and the machine slides from 1 to 0.96 over 60–159. It's "fixed at b131", though `spin` shows the creep. The same 4% at once fixes nothing. README.md's limits don't name this case.
- **A control that's run in every other build can't tell across a quick slide.** With a cost of 120 from b30, and a machine that slides to 0.75 over 60–69, it's "fixed at b65", while the same report has `spin -25.0%`.
- **A faster machine that's only partly matched fixes a regression.** With costs of 100, 150, 125 on a machine of 1, 1, 0.8, it's fixed, though 25% is left. So is one of 20% that's all still there, if one of two controls doesn't feel the machine, or if `parse` gains 20% from it and `spin` only 14%. README.md's limits don't name those last two.
- **What's left after a fix is forgotten.** Costs of 100, 120, 104, 108 list nothing, though 100, 104, 108 lists +8%. So do 100, 104, 108, 104, 108. That's the ticket's rule.
- **A faster machine in the same build hides a regression.** Costs of 100, 120 on a machine of 1, 0.7 read as a speedup due to the environment.
- **Noise fixes some.** In 3% noise, on a machine that changes speed every 20 builds, 26 of 300 lasting 10% regressions were marked as fixed. On a steady machine, none was.

The build fails, though the code is fine:
- **A slower machine is a regression if the control is run in every other build.** With a cost of 100, and a machine that slides to 1.25 over 60–69, three regressions of unknown cause are listed, beside `spin +25.0%`. In 0.5% noise, 258 of 300 histories had one, and none did with `spin` in every build.
- **A revert on a slower machine stays listed,** as NOTES.md asks about: costs of 100, 120, 120, 100 on a machine of 1, 1, 1.1, 1.1.
- **So does a small way back just as the machine gets faster:** costs of 100, 108, 104 on a machine of 1, 1, 0.8. The ticket's rule would fix it, and so would the costs alone.
- **Three fast builds leave a regression for good.** A cost of 100 that's 90 in builds 40–42 lists +11.1% at b43, and there's no way to accept it.

### What's called proved
The claims' test for a move of the machine's, `is_followed`, is looser than README.md said. It accepts any run of steps, however long, across which a control moved at least half as far as the benchmark. Across a regression and its revert, both moved by 0, which meets it. So with a steady control, the claims would allow the ticket's first case never to be marked as fixed. It loosens those on a gradual shift's size and readings too. README.md now says so.

## 2027-01-07, at 98ff441
I called the package from a program that isn't committed, and looked where the review above didn't. That covered other values of `min_builds` and `min_size`, an outlier at each position in a dozen histories, shifts near either end, exact counts, rounded timers, code that turns noisy, weekly patterns, warm-up, controls and yardsticks that start or stop partway, and groups. I also tried every order of two to five separate steps of the code and the machine, from nine kinds, with no noise. In none did the machine hide a regression, or leave one listed unless it had got slower. I saw no panic, and random walks of 20,000 builds took under a second.

The inputs are written as in the review above. The machine is 1 unless it's given.

### Bugs
**1. Outliers before a regression hide it for good, however long it lasts.** One is enough. The build then passes.
- Input: 105 builds, with the default options. `parse` takes 100, 100, 150, 100, 100, and then 120 in every build.
- With a larger `min_builds`, it happens late in a history too. At 10, `parse` takes 100 in builds 0–18, but 150 in build 9, and then 120 for 200 builds. At 20, it takes 100 in 0–199, but 150 in builds 10, 30, 50 and so on to 190, and then 120 for 200 builds.
- Right answer: a regression of +20%, due to the code, at b5, b19 and b200. It's big enough and clear of the noise (rule 6). README.md says that `min_builds` is how long a *new* level has to hold, and the new level has no outlier at all. NOTES.md says that an outlier breaks a level, but not that the old level has to be held too. The first input gives the right answer if build 2 is 100 or unmeasured, and the last does if `min_builds` is 19.
- What it did: "No lasting shifts.", and `regressions()` is empty. That's still so after 2,000 slow builds of the first input, even if they take 200.
- In 1% noise, each of the three was missed in 300 of 300 histories. With `min_builds` at 30, and outliers of 150 at random in 5% of the 100 builds before the step, 76 of 300 were missed. At 3, none was. README.md advises raising `min_builds` on an unsteady machine.

**2. Small creeps of the machine that are each undone let a later, sudden speedup fix a regression.** This is close to the second bug above, but every creep is below the minimum size, and the fix is at a shift that's reported as the environment's.
- Input: 220 builds. The cost is 100 in builds 0–29, and 120 from then on. The machine is 1 in 0–59. In each of the five runs of 20 builds in 60–159, it slides from 1 to 0.96. It's 1 in 160–189, and 0.8 in 190–219.
- Right answer: the regression at b30 is listed, as it is if the machine just stays at 1 until b190. `parse` is still 20% slower against `spin`, and README.md says that a faster machine doesn't fix a regression if a control shows it.
- What it did: `regressions()` is empty, and this is the whole text:
  ```text
  At b30:
    parse +20.0% since b30, due to the code (spin 0.0%), fixed at b190
  At b190:
    parse -20.0% since b190, due to the environment (spin -20.0%)
    spin -20.0% since b190, due to the environment
  ```
- With six such runs, the list was empty in 299 of 300 histories in 0.2% noise, in 170 in 0.5% noise, and in none in 1% noise.

**3. One outlier just before a slide of the machine makes a regression of it.** The build then fails, though the code never changed.
- Input: 60 builds, with a cost of 100. The machine is 1 in 0–24, slides to 1.25 over 25–30, and stays. In build 24 alone, `parse` takes 125.
- Right answer: no regression (rule 9). Without the outlier, the shift is +25.0% and the environment's.
- What it did: it lists `parse +25.0% since b24, only partly matched by the controls (spin +18.7%)`, beside `spin +25.0% since b27`.
- It's narrow: an outlier in any other build did no harm. In 1% noise, 30 of 300 histories had a regression, against 1 of 300 without the outlier.

### For the owner to decide
Each of these follows a rule or a limit that's written down. Where there's just a list of values, each is held for 20 builds.

The build passes, though the code is slower:
- **Three odd builds of a control excuse a regression for good.** `parse` goes from 100 to 120 at b40, and stays for 200 builds. If `spin` takes 60 in builds 40–42, or 40 in builds 37–39, and 50 in all the others, it's the environment's. That was so in 300 of 300 histories in 1% noise.
- **A worse regression can be the one that's missed.** On a machine of 1, 1.25, 1, costs of 100, 100, 120 list +20%, but 100, 100, 125 list nothing.
- **A regression that the machine hid can fix an earlier one.** With costs of 100, 120, 150, 120 on a machine of 1, 1, 0.8, 0.8, the one at b20 is "fixed at b60".
- **A slowdown that's never the same for three builds in a row isn't found.** After 200 builds of 100, `parse` takes 120 and 200 in turn for 200 builds, or 100, 200, 200 for 300. Both give "No lasting shifts."
- **A yardstick that's no longer run hides everything after it.** If `parse` takes 100, 100, 200, and its yardstick stops at b40, the list is empty. Only the text says that builds were left out, so README.md's way to fail a build passes.
- **A yardstick that gets slower by itself fixes a regression.** With 100, 120, 120 against 50, 50, 60, it's "fixed at b40".

The build fails, though the code is fine:
- **With a minimum size of 0, a full revert is a coin toss.** In 1% noise, costs of 100, 120, 100 left a regression listed in 143 of 300 histories. That's the ticket's rule, which makes no allowance for noise.
- **A benchmark that's no longer run keeps its regression,** until it's taken out of the input.
- **Taking fewer timings can be a regression,** since warm-up is at most half of them. Going from 200, 200 and eight of 100 to just 200, 200, 100 lists +100%.

The report misleads:
- **A heading can pin a shift on the wrong build.** `parse` takes 100, isn't run in 20–39, and then takes 120. If `render` shifts at b22, both are under "At b22:", and the text doesn't say that any of b20 to b40 could have slowed `parse`.
- **A fix can be taken back as builds are added.** Costs of 100, 102, 104, 106, 108, 104 are "fixed at b100". With 108 and 112 after them, that same shift from b20 is listed, at +12%, and has no fix.

# Reviews

## 2027-01-07, at 47b5908
I called the package from a program that isn't committed, with histories built from a known cost and a known machine. That covered reverts and ties, machines that jump, slide and creep, sparse controls, yardsticks on random runners, single outliers and a million builds. 40,000 odd inputs (gaps, coarse timers, huge ratios, extreme options) gave no panic, and nothing was slow. With sudden moves alone, or on a steady machine, fixes were where they should be.

In the inputs below, options are the defaults and each build has one timing, with no noise. `parse` takes its cost times the machine's factor, and the control `spin` takes 50 times that factor. A slide goes in equal steps, and reaches its end in its last build.

### Bugs
**1. A regression that was never reverted is marked as fixed, if the machine creeps faster during a slow spell.** The build then passes.
- Input: 210 builds. The cost is 100 in builds 0–29, and 120 from then on. The machine is 1 in 0–59 and 1.25 in 60–89, slides to 1 over 90–149, stays there in 150–179, and is 0.8 in 180–209.
- Right answer: the regression at b30 is listed, and isn't fixed. `parse` is still 20% slower against `spin`. NOTES.md says that a stretch isn't back if it wouldn't be without the machine's quick moves and reported creeps, and all three moves here are reported as the environment's.
- What it did: `regressions()` is empty. These are the lines for `parse`:
  ```text
  parse +20.0% since b30, due to the code (spin 0.0%), fixed at b180
  parse +25.0% since b60, due to the environment (spin +25.0%)
  parse -20.0% since b92, due to the environment (spin -20.0%)
  parse -20.0% since b180, due to the environment (spin -20.0%)
  ```
- In 1% noise, the list was empty in 250 of 300 histories. With the same creep and no spell, the regression is listed.
- It also happens with no spell to end. With the same costs over 120 builds, the machine is 1 in 0–59 and 1.2 in 60, slides to 0.8 over 61–80, and stays. Every later shift is the environment's, yet it says "fixed at b76".

**2. A large creep goes unreported if the machine comes back quickly, and it then fixes a regression.**
- Input: 210 builds, with the same costs. The machine is 1 in 0–59, slides to 0.75 over 60–159, slides to 0.96 over 160–169, and stays.
- Right answer: the regression at b30 is listed, since the code never changed again, and README.md says that a faster machine doesn't fix one if a control shows it. And either both of the machine's moves are reported (rule 6), or neither is ("Moves that undo each other add up to nothing").
- What it did: `regressions()` is empty, and this is the whole text:
  ```text
  At b30:
    parse +20.0% since b30, due to the code (spin 0.0%), fixed at b110
  Gradually, from b156 to b169:
    parse +25.7% since b162, due to the environment (spin +25.7%)
    spin +25.7% since b162, due to the environment
  ```
  So nothing is reported near the "fix", and a machine that ended 4% faster reads as 25.7% slower. That second part also happens with a cost of 100 throughout. NOTES.md lets such a creep go unreported, and only counts reported ones against a fix, but no owner would want this answer.
- The list was empty in 136 of 300 histories in 0.2% noise, and in 13 of 300 in 1% noise.

### For the owner to decide
Each of these follows a rule or a limit that's written down, but could pass or fail a build wrongly. Where there's just a list of values, each is held for 20 builds.

The build passes, though the code is slower:
- **A creep below the minimum size fixes a regression.** The cost goes from 100 to 108 at b30, and the machine slides from 1 to 0.96 over 60–159. It's "fixed at b131", though `spin` shows the creep. The same 4% at once fixes nothing. README.md's limits don't name this case.
- **A control that's run in every other build can't tell across a quick slide.** With a cost of 120 from b30, and a machine that slides to 0.75 over 60–69, it's "fixed at b65", while the same report has `spin -25.0%`.
- **A faster machine that's only partly matched fixes a regression.** With costs of 100, 150, 125 on a machine of 1, 1, 0.8, it's fixed, though 25% is left. So is one of 20% that's all still there, if one of two controls doesn't feel the machine, or if `parse` gains 20% from it and `spin` only 14%. README.md's limits don't name those last two.
- **What's left after a fix is forgotten.** Costs of 100, 120, 104, 108 list nothing, though 100, 104, 108 lists +8%. So do 100, 104, 108, 104, 108. That's the ticket's rule.
- **A faster machine in the same build hides a regression.** Costs of 100, 120 on a machine of 1, 0.7 read as a speedup due to the environment.
- **Noise fixes some.** In 3% noise, on a machine that changes speed every 20 builds, 26 of 300 lasting 10% regressions were marked as fixed. On a steady machine, none was.

The build fails, though the code is fine:
- **A slower machine is a regression if the control is run in every other build.** With a cost of 100, and a machine that slides to 1.25 over 60–69, three regressions of unknown cause are listed, beside `spin +25.0%`. In 0.5% noise, 258 of 300 histories had one, and none did with `spin` in every build.
- **A revert on a slower machine stays listed,** as NOTES.md asks about: costs of 100, 120, 120, 100 on a machine of 1, 1, 1.1, 1.1.
- **So does a small way back just as the machine gets faster:** costs of 100, 108, 104 on a machine of 1, 1, 0.8. The ticket's rule would fix it, and so would the costs alone.
- **Three fast builds leave a regression for good.** A cost of 100 that's 90 in builds 40–42 lists +11.1% at b43, and there's no way to accept it.

### What's called proved
The claims' test for a move of the machine's, `is_followed`, is looser than README.md said. It accepts any run of steps, however long, across which a control moved at least half as far as the benchmark. Across a regression and its revert, both moved by 0, which meets it. So with a steady control, the claims would allow the ticket's first case never to be marked as fixed. It loosens those on a gradual shift's size and readings too. README.md now says so.

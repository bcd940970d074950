// Slow declines on a machine that shifts partway through them.
import benchshift { Report, Shift }
import ../analysis/samples { noisy, slope, steps }
import ./helpers {
  at_factors, benchmark, beside, control, ever_regressed, on_machine, one_in, report_on, scaled,
}
import ./generated { Event, Length, Level, Nudge, Quick, Swing, play }

const stairs: List<F64> = steps([(10, 100.0), (10, 102.0), (20, 104.0), (10, 106.0), (10, 108.0)])

// Returns the factors of a machine that shifts halfway through 60 builds.
fn from_30(factor: F64) -> List<F64> { steps([(30, 1.0), (30, factor)]) }

fn regressions(report: Report) -> List<Text> {
  require report.regressions() == ever_regressed(report)

  report.regressions().map(shift => {
    pace = if shift.is_gradual { "gradual" } else { "sudden" }
    "{shift.benchmark} {pace} {shift.began} {(100.0 * shift.size).to_fixed(1)} {shift.cause.name}"
  })
}

test "small steps add up across a machine that gets slower or faster" {
  (factor, size) = each((1.25, "+25.0%"), (0.75, "-25.0%"))
  report = on_machine(stairs, from_30(factor))
  expect regressions(report) == ["parse gradual 10 8.0 code"]
  expect "{report}" == """
    Gradually, from b10 to b50:
      parse +8.0% since b10, due to the code (spin 0.0%)
    At b30:
      parse {size} since b30, due to the environment (spin {size})
      spin {size} since b30, due to the environment
    """
}

test "small steps add up across a slow spell" {
  report = on_machine(stairs, steps([(28, 1.0), (5, 1.25), (27, 1.0)]))
  expect regressions(report) == ["parse gradual 10 8.0 code"]
  expect report.histories[0].shifts.map(shift => shift.began) == [10, 28, 33]
  expect "{report}" == """
    Gradually, from b10 to b50:
      parse +8.0% since b10, due to the code (spin 0.0%)
    At b28:
      parse +25.0% since b28, due to the environment (spin +25.0%)
      spin +25.0% since b28, due to the environment
    At b33:
      parse -20.0% since b33, due to the environment (spin -20.0%)
      spin -20.0% since b33, due to the environment
    """
}

test "the minimum size applies to what's left without the machine's move" {
  report = on_machine(steps([(15, 100.0), (30, 102.0), (15, 104.0)]), from_30(1.25))
  expect regressions(report).is_empty()
  expect "{report}" == """
    At b30:
      parse +25.0% since b30, due to the environment (spin +25.0%)
      spin +25.0% since b30, due to the environment
    """
}

test "a machine that creeps and jumps is no regression" {
  jump = from_30(1.25)
  report = on_machine(steps([(60, 100.0)]), List.filled_by(60, i => stairs[i] / 100.0 * jump[i]))
  expect regressions(report).is_empty()
  expect "{report}" == """
    Gradually, from b10 to b50:
      parse +8.0% since b10, due to the environment (spin +8.0%)
      spin +8.0% since b10, due to the environment
    At b30:
      parse +25.0% since b30, due to the environment (spin +25.0%)
      spin +25.0% since b30, due to the environment
    """
}

test "a slope is found across a move that's only flagged with the slope's help" {
  report = on_machine(slope(40, 100.0, 112.0, start: 1), steps([(20, 1.0), (20, 1.04)]))
  [shift] = report.regressions() else panic("not one regression")
  expect shift.is_gradual and shift.cause == :code and 0.09 <= shift.size <= 0.12
}

test "a total of exactly the minimum size is flagged" {
  report = on_machine(steps([(15, 100.0), (30, 102.5), (15, 105.0)]), from_30(1.25))
  expect report.regressions().map(shift => shift.size) == [0.05]
}

test "a sudden shift that isn't the environment's still ends a gradual one" {
  (spin, cause) = each((from_30(1.0), "code"), (from_30(1.1), "mixed"), (from_30(0.0), "unknown"))
  expect regressions(beside(scaled(stairs, from_30(1.25)), spin))
    == ["parse sudden 30 25.0 {cause}"]
}

test "a control that jumps further than the benchmark takes nothing from a decline" {
  (own, spin) = each((1.25, 1.3), (1.25, 2.0), (0.75, 0.5))
  report = beside(scaled(stairs, from_30(own)), from_30(spin))
  expect regressions(report) == ["parse gradual 10 8.0 code"]
}

test "a control that wasn't measured around the machine's move abstains from the decline" {
  report = report_on([
    benchmark("parse", scaled(stairs, from_30(1.25))),
    control("spin", from_30(1.25)),
    control("patchy", steps([(20, 1.0), (20, 0.0), (20, 1.25)])),
  ])

  expect regressions(report) == ["parse gradual 10 8.0 code"]
  expect report.regressions()[0].controls[1].size is none
}

test "a control that's outvoted has no say in how far the machine moved" {
  machine = steps([(20, 1.0), (40, 1.25)])
  report = report_on([
    benchmark("parse", scaled(stairs, machine)),
    control("spin", machine),
    control("sleep", machine.map(factor => factor.pow(1.02))),
    control("deaf", from_30(1.0)),
  ])

  // The code's 8%, less half of the 0.45% by which `sleep` went further.
  expect report.histories[0].shifts[0].size.to_fixed(3) == "0.078"
}

test "a step that the code makes just as the machine shifts still counts" {
  (at, factor) = (each(3..=57), each(1.25, 0.75))
  report = on_machine(stairs, steps([(at, 1.0), (60 - at, factor)]))
  expect report.regressions().map(shift => shift.size.to_fixed(3)) == ["0.080"]
}

test "steps that the code makes at the ends of slow spells count toward a decline" {
  factors = each(
    steps([(20, 1.0), (20, 1.25), (20, 1.0)]),
    steps([(10, 1.0), (10, 1.25), (20, 1.0), (10, 1.25), (10, 1.0)]),
  )

  report = on_machine(stairs, factors)
  expect report.regressions().map(shift => shift.size.to_fixed(3)) == ["0.080"]
}

test "a decline is found wherever a slow spell falls" {
  set_time_limit(120s)
  (start, builds) = (each(3..=40), each(3, 5, 10, 17))
  report = on_machine(stairs, steps([(start, 1.0), (builds, 1.25), (60 - start - builds, 1.0)]))
  expect report.regressions() is [shift] and shift.is_gradual and shift.cause == :code
}

test "a benchmark that feels the machine more than the control does is no regression" {
  creep = each(steps([(60, 1.0)]), steps([(20, 1.0), (20, 1.01), (20, 1.02)]))
  jumps = each(from_30(1.25), steps([(15, 1.0), (15, 1.2), (15, 1.44), (15, 1.728)]))
  machine = scaled(creep, jumps)
  report = beside(scaled(steps([(60, 100.0)]), machine.map(factor => factor.pow(1.17))), machine)
  expect regressions(report).is_empty()
}

test "a spell that the benchmark feels more doesn't carry a small decline past the minimum size" {
  spell = steps([(20, 1.0), (30, 1.25), (10, 1.0)])
  costs = steps([(15, 100.0), (30, 102.0), (15, 104.0)])
  expect regressions(beside(scaled(costs, spell.map(factor => factor.pow(1.1))), spell)).is_empty()
}

test "one outlying build near the machine's shift changes no decline" {
  var costs = copy stairs
  costs[each(26..34)] *= each(0.5, 1.04, 2.0)
  expect regressions(on_machine(costs, from_30(1.25))) == ["parse gradual 10 8.0 code"]
}

test "a machine that only comes partway back is no regression, even if noise makes it a spell" {
  tail = steps([(11, 220.0), (7, 120.0), (4, 220.0), (8, 200.0), (11, 100.0), (4, 220.0)])
  times = noisy(steps([(563, 100.0)]) + tail, 0.02, 142)
  report = beside(times, times.map(time => time / 7.0))
  expect report.histories[0].shifts.all(shift => shift.cause == :environment)
}

test "a control that jumps by itself doesn't excuse a decline" {
  spin = each(from_30(1.2), steps([(50, 1.0), (4, 1.2), (6, 1.0)]))
  expect regressions(beside(scaled(stairs, from_30(1.0)), spin)) == ["parse gradual 10 8.0 mixed"]
}

test "a control's lone jump doesn't get the credit for the code's steps on either side of it" {
  costs = steps([(3, 100.0), (6, 102.0), (51, 106.0)])
  report = beside(scaled(costs, from_30(1.0)), steps([(6, 1.0), (54, 1.2)]))
  expect regressions(report) == ["parse gradual 3 6.0 mixed"]
}

test "a big step that the code makes just as a slow spell ends is a regression" {
  cost = each(1.12, 1.15)
  report = on_machine(from_30(cost), steps([(20, 1.0), (10, 1.25), (30, 1.0)]))
  [shift] = report.regressions() else panic("not one regression")
  expect shift.cause == :code and shift.size.is_near(cost - 1.0, 1e-9)
}

test "a step that the code makes as a spell starts isn't pinned on the spell's end" {
  report = on_machine(steps([(20, 100.0), (40, 108.0)]), steps([(20, 1.0), (10, 0.8), (30, 1.0)]))
  expect report.regressions().map(shift => (shift.earliest, shift.latest)) == [(20, 30)]
}

test "a decline on a machine that creeps further is still a regression" {
  report = on_machine(slope(300, 100.0, 108.0, start: 1), slope(300, 1.0, 1.12, start: 1))
  expect regressions(report) == ["parse gradual 4 20.7 mixed"]
}

const long_stairs: List<F64> =
  steps([(20, 100.0), (20, 102.0), (40, 104.0), (20, 106.0), (20, 108.0)])

fn from_60(factor: F64) -> List<F64> { steps([(60, 1.0), (60, factor)]) }

test "a move of the machine that's below the minimum size is left out of a decline" {
  expect "{on_machine(long_stairs, from_60(each(0.96, 1.04)))}" == """
    Gradually, from b20 to b100:
      parse +8.0% since b20, due to the code (spin 0.0%)
    """
}

test "a small move of the machine doesn't carry a small decline past the minimum size" {
  report = on_machine(steps([(30, 100.0), (60, 102.0), (30, 104.0)]), from_60(1.04))
  expect report.groups.is_empty()
}

test "small moves that add up are the machine's own shift, inside the code's" {
  report = on_machine(long_stairs, steps([(54, 1.0), (4, 0.96), (4, 0.92), (58, 0.88)]))
  expect "{report}" == """
    Gradually, from b20 to b100:
      parse +8.0% since b20, due to the code (spin 0.0%)
    Gradually, from b54 to b62:
      parse -12.0% since b54, due to the environment (spin -12.0%)
      spin -12.0% since b54, due to the environment
    """
}

test "a machine that creeps is no regression, if the benchmark barely feels a move partway" {
  creep = slope(120, 1.0, 1.08, start: 1, over: 120)
  report = beside(scaled(creep, from_60(1.02)), scaled(creep, from_60(1.2)))

  expect report.histories[0].shifts.map(shift => shift.cause.name) == ["environment"]
}

test "small moves that the benchmark feels more are no regression, however far they take it" {
  machine = List.filled_by(120, build => (1.03).powi(build / 10))
  report = beside(machine.map(factor => factor.pow(1.4)), machine)
  expect report.histories[0].shifts.map(shift => shift.cause.name) == ["environment"]
}

test "a small move that the controls don't match still counts" {
  machine = from_60(0.96)
  report = report_on([
    benchmark("parse", List.filled_by(120, build => long_stairs[build] / machine[build])),
    control("spin", machine.map(factor => 1.0 / factor)),
    control("deaf", from_60(1.0)),
  ])

  expect regressions(report) == ["parse gradual 20 12.5 code"]
}

test "a machine that goes up by 5.1% and back has no gradual shift" {
  machine = List.filled_by(100, build => if build / 10 % 2 == 1 { 1.051 } else { 1.0 })
  for history in on_machine(steps([(100, 100.0)]), machine).histories {
    expect history.shifts.map(shift => shift.began) == [10, 30, 50, 70, 90]
    expect history.shifts.all(shift => {
      not shift.is_gradual and shift.cause == :environment and shift.size.is_near(0.051, 1e-9)
    })
  }
}

test "a machine that comes back in two small moves has a gradual shift for each time" {
  machine = List.filled_by(90, build => [1.0, 1.1, 1.049][build / 10 % 3])
  for history in on_machine(steps([(90, 100.0)]), machine).histories {
    gradual = history.shifts.filter(shift => shift.is_gradual)
    expect gradual.map(shift => "{shift.began} {shift.size.to_fixed(3)}")
      == ["20 -0.091", "50 -0.091"]
  }
}

test "a machine's small moves add up across others that are undone" {
  machine = steps([(10, 1.0), (10, 0.97), (10, 0.97 * 1.051), (10, 0.97), (10, 0.94)])
  for history in on_machine(steps([(50, 100.0)]), machine).histories {
    expect history.shifts.map(shift => shift.size.to_fixed(3)) == ["-0.060", "0.051"]
  }
}

test "a control with the same timings matches a shift that reaches back to a short, noisy stretch" {
  spells = steps([(6, 220.0), (3, 200.0), (9, 180.0), (5, 140.0), (4, 160.0), (3, 180.0)])
    + steps([(11, 100.0), (13, 160.0), (18, 100.0), (7, 180.0), (3, 160.0)])
  times = noisy(steps([(100, 100.0)]) + spells + steps([(64, 100.0)]), 0.02, 63)
  report = beside(times, times.map(time => time / 7.0))
  expect report.histories[0].shifts.all(shift => shift.cause == :environment)
}

test "a move of the machine that takes six builds is left out of a decline" {
  (factor, size, began) = each((0.75, "-25.0%", 60), (1.25, "+25.0%", 59))
  expect "{on_machine(long_stairs, slope(120, 1.0, factor, start: 57, over: 6, shape: :compound))}"
    == """
      Gradually, from b20 to b100:
        parse +8.0% since b20, due to the code (spin 0.0%)
      Somewhere from b57 to b62:
        parse {size} since b{began}, due to the environment (spin {size})
        spin {size} since b60, due to the environment
      """
}

test "a machine that moves again before a stretch can settle is no regression" {
  (up, down, creep) = (
    slope(58, 1.0, 1.12, start: 12, over: 4, shape: :compound),
    slope(58, 1.0, 0.7, start: 21, over: 14, shape: :compound),
    slope(58, 1.0, 1.01, start: 38, over: 15, shape: :compound),
  )
  machine = List.filled_by(58, build => up[build] * down[build] * creep[build])
  expect ever_regressed(on_machine(steps([(58, 100.0)]), machine)).is_empty()
}

test "an exact, even rise is found wherever the machine gets faster over several builds" {
  machine = slope(
    300,
    1.0,
    each(0.75, 0.96),
    start: each(100, 146, 171) + 1,
    over: each(6, 12),
    shape: :compound,
  )
  expect on_machine(slope(300, 100.0, 112.0, start: 1, over: 300), machine).regressions() is [shift]
    and shift.cause == :code
    and shift.size.is_near(0.12, 0.015)
}

test "a small move doesn't make one stretch of an exact rise's first hundred builds" {
  [shift] = on_machine(
    slope(300, 100.0, 112.0, start: 1, over: 300),
    slope(300, 1.0, 0.98, start: 38, over: 4, shape: :compound),
  ).regressions() else panic("not one regression")
  expect shift.size.is_near(0.12, 0.005)
}

test "a slide is left out of a decline, however seldom the control is run" {
  costs = steps([(50, 1.0), (50, 1.02), (100, 1.04), (50, 1.06), (50, 1.08)])
  machine = slope(300, 1.0, each(0.75, 1.25), start: 146, over: 10)
  [shift] = at_factors(scaled(costs, machine), one_in(each(2, 3, 7), machine)).regressions()
    else panic("not one regression")
  expect shift.size.is_near(0.08, 1e-9) and shift.cause == :code
}

// ---- On generated histories ----

fn outline(shifts: [Shift]) -> List<Text> {
  shifts.map(shift => {
    "{shift.began}-{shift.latest} {shift.size.to_fixed(6)} {shift.is_gradual} {shift.cause.name}"
  })
}

test "the code's shifts and the machine's are each reported just as they'd be alone" (
  events: List<(Length, Event)>,
  is_improving: Bool,
) {
  (costs, factors) = play(events, is_improving)
  code_alone = on_machine(costs, factors.map(_ => 1.0)).histories[0].shifts
  machine_alone = on_machine(costs.map(_ => 100.0), factors).histories[0].shifts
  expect machine_alone.all(shift => shift.cause == :environment)
  expect outline(on_machine(costs, factors).histories[0].shifts)
    == outline((code_alone + machine_alone).sorted_by(shift => shift.began))
}

// The machine gets this many percent slower or faster, which is never a shift by itself.
type Slip = Int where -4 <= it <= 4

// Each event comes with a small move of the machine's, which is the same number of builds later.
fn play_with_slips(events: [(Length, Event, Slip)], is_improving: Bool) -> (List<F64>, List<F64>) {
  (costs, factors) = play(
    events
      .map(((builds, event, _)) => (builds, event))
      .flat_map(pair => [pair, (pair.0, Event.code(0))]),
    is_improving,
  )
  var slips = steps([(3, 1.0)])
  for (builds, _, slip) in events {
    speed = slips[slips.size - 1]
    slips += steps([(builds, speed), (builds, speed * (1.0 + F64(slip) / 100.0))])
  }

  (costs, scaled(factors, slips))
}

test "the code's shifts and the machine's are each as they'd be alone, with small moves among them" (
  events: List<(Length, Event, Slip)>,
  is_improving: Bool,
) {
  (costs, factors) = play_with_slips(events, is_improving)
  code_alone = on_machine(costs, factors.map(_ => 1.0)).histories[0].shifts
  machine_alone = on_machine(costs.map(_ => 100.0), factors).histories[0].shifts
  expect machine_alone.all(shift => shift.cause == :environment)

  report = on_machine(costs, factors)
  expect outline(report.histories[1].shifts) == outline(machine_alone)
  expect outline(report.histories[0].shifts)
    == outline((code_alone + machine_alone).sorted_by(shift => shift.began))
}

test "a move of any size that's over within a dozen builds changes none of the code's shifts" (
  events: List<(Nudge, Quick, Swing)>,
  is_improving: Bool,
) {
  // In each round the code takes a small step, and then the machine moves by that many percent.
  var costs = steps([(12, 100.0)]), factors = steps([(12, 1.0)]), nudges = 0
  for (nudge, over, percent) in events {
    builds = 24 + over
    nudges += if is_improving { -nudge } else { nudge }
    costs.grow_by(builds, 100.0 * (1.02).powi(nudges))
    speed = factors[factors.size - 1]
    factors += slope(
      builds,
      1.0,
      1.0 + F64(percent) / 100.0,
      start: 13,
      over: over,
      shape: :compound,
    ).map(factor => speed * factor)
  }

  shifts = on_machine(costs, factors).histories[0].shifts
  expect outline(shifts.filter(shift => shift.cause != :environment))
    == outline(on_machine(costs, factors.map(_ => 1.0)).histories[0].shifts)
}

test "a gradual shift is just the code's small steps inside it, or else just the machine's" (
  events: List<(Length, Event, Bool)>,
  is_improving: Bool,
) {
  // Each small step is either the code's or the machine's.
  (small_steps, jumps) = play(events.map(((builds, event, _)) => (builds, event)), is_improving)
  (creep, _) = play(
    events.map(((builds, event, is_machine)) => {
      (builds, if is_machine { event } else { Event.code(0) })
    }),
    is_improving,
  )

  report = beside(scaled(small_steps, jumps), scaled(creep, jumps))

  for shift in report.histories[0].shifts.filter(shift => shift.is_gradual) {
    (from, to) = (shift.before.start, shift.after.start)
    machines = creep[to] / creep[from]
    is_machines = shift.cause == :environment
    own = if is_machines { machines } else { small_steps[to] / small_steps[from] / machines }
    expect shift.size.is_near(own - 1.0, 1e-9)
    size = shift.controls[0].size else panic("not measured")
    expect size.is_near(if is_machines { machines - 1.0 } else { 0.0 }, 1e-9)
  }
}

// The machine is this many times 1.7% slower, so its moves fall on both sides of the minimum size.
type Speed = Int where 0 <= it <= 8
type Moves = Size where 2 <= it <= 30

test "a machine that goes round the same speeds has no gradual shift beyond one lap's small moves" (
  others: List<Speed>,
  builds: Length,
  moves: Moves,
) {
  lap = [1.0] + others.first_items(3).map(speed => (1.017).powi(speed))
  var up = 0.0, down = 0.0
  for i, speed in lap {
    size = lap[(i + 1) % lap.size] / speed - 1.0
    if 0.0 < size < 0.05 { up += size.log1p() }
    if -0.05 < size < 0.0 { down += size.log1p() }
  }

  machine = List.filled_by(moves * builds, build => lap[build / builds % lap.size])
  for history in on_machine(machine.map(_ => 100.0), machine).histories {
    expect history.shifts.all(shift => {
      not shift.is_gradual or down - 1e-9 <= shift.size.log1p() <= up + 1e-9
    })
  }
}

type Percent = Int where 6 <= it <= 80

test "a step of the code's at either end of a spell is a regression, among its builds to suspect" (
  builds: Length,
  level: Level,
  percent: Percent,
  is_at_start: Bool,
) {
  (factor, cost) = ((1.2).pow(F64(level - 3)), 1.0 + F64(percent) / 100.0)
  at = if is_at_start { 20 } else { 20 + builds }

  // If the two cancel, the benchmark doesn't shift there. NOTES.md has that rule.
  jump = if is_at_start { cost * factor } else { cost / factor }
  if 0.949 < jump < 1.051 { return }

  costs = steps([(at, 1.0), (60 - at, cost)])
  report = on_machine(costs, steps([(20, 1.0), (builds, factor), (40 - builds, 1.0)]))
  expect report.regressions().any(shift => shift.earliest <= at <= shift.latest)
}

type Start = Int where 20 <= it <= 260

test "an exact rise is found in full, whatever move of a dozen builds the machine makes in it" (
  start: Start,
  over: Quick,
  percent: Swing,
) {
  set_time_limit(120s)
  machine =
    slope(300, 1.0, 1.0 + F64(percent) / 100.0, start: start + 1, over: over, shape: :compound)
  found = on_machine(slope(300, 100.0, 112.0, start: 1, over: 300), machine).regressions()

  // A small move against the rise takes it over the same levels again, and now and then those make
  // one stretch. Then the move has no step to leave out, which is a limit in README.md.
  hidden = if -3 <= percent < 0 { F64(-percent) / 100.0 } else { 0.0 }
  expect found.any(shift => shift.is_gradual and 0.105 - hidden <= shift.size <= 0.135)
}

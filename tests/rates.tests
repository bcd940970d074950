// How often the analysis is right, over many made-up histories. The seeds are fixed, and each bound
// leaves a little room for changes that only move the borderline cases.
import benchshift { Cause, MinBuilds, Options, Report }
import random
import ../analysis/samples { count_seeds, noisy, slope, steps }
import ./helpers {
  benchmark, beside, count_beside, count_on_machine, ever_regressed, has_fix, has_regressed,
  has_shift, held, is_listed, is_lost, multiplied, on_machine, one_in, report_on, rotating, scaled,
  with_yardstick,
}

const trials = 200

const steady_costs: List<F64> = steps([(300, 100.0)])
const decline: List<F64> = slope(300, 100.0, 112.0, start: 1)

const faint_decline: List<F64> = slope(300, 100.0, 108.0, start: 1)

fn lists_decline(report: Report) -> Bool { report.regressions().any(shift => shift.is_gradual) }

type Machine = one_shift | two_spells | ten_spells | four_shifts_one_way | three_speeds

// Returns the machine's factor in each of 300 builds.
fn factors(machine: Machine) -> List<F64> {
  match machine {
    :one_shift => steps([(150, 1.0), (150, 1.2)])
    :two_spells => steps([(97, 1.0), (6, 1.2), (94, 1.0), (6, 1.2), (97, 1.0)])
    :ten_spells => List.filled_by(300, build => if 12 <= build % 30 < 18 { 1.2 } else { 1.0 })
    :four_shifts_one_way => List.filled_by(300, build => (0.85).pow(F64(build / 60)))
    :three_speeds => rotating(300)
  }
}

// Returns the factors of a machine that makes those jumps, and also creeps by that factor.
fn creeping(machine: Machine, factor: F64) -> List<F64> {
  scaled(factors(machine), slope(300, 1.0, factor, start: 1))
}

// Returns the factors of a machine that gets from 6% to 35% slower or faster every 10 to 30 builds.
fn wandering(seed: Int) -> List<F64> {
  var rng = random.new(5_000_000 + seed), found = List<F64>(), factor = 1.0
  while found.size < 300 {
    found.grow_by(10 + rng.below(21), factor)
    step = 1.06 + 0.29 * rng.float()
    factor = if rng.chance(0.5) { factor * step } else { factor / step }
  }

  found[..300]
}

// ---- False alarms in one benchmark ----

type Noise = normal | spiky | skewed | two_speeds | coarse_timer

fn steady(builds: Size, noise: Noise, seed: Int) -> List<F64> {
  var rng = random.new(seed)
  List.filled_by(builds, _ => {
    match noise {
      :normal => 100.0 + 5.0 * rng.normal()
      :spiky => (if rng.chance(0.05) { 130.0 } else { 100.0 }) + rng.normal()
      :skewed => 100.0 - 5.0 * (1.0 - rng.float()).ln()
      :two_speeds => (if rng.chance(0.3) { 120.0 } else { 100.0 }) + rng.normal()
      :coarse_timer => (10.2 + 0.3 * rng.normal()).round()
    }
  })
}

fn has_alarm(times: [F64]) -> Bool { has_shift(report_on([benchmark("parse", times)])) }

test "a steady history seldom raises an alarm, whatever its noise" {
  set_time_limit(120s)
  noise = each(Noise.all)
  expect count_seeds(trials, seed => has_alarm(steady(200, noise, seed))) <= trials * 3 / 100
}

// Counts the steady histories of 6 to 15 builds that raise an alarm, if one build has that time.
fn short_alarms(outlier: F64?) -> Size {
  count_seeds(20_000, seed => {
    var times = noisy(steps([(6 + seed % 10, 100.0)]), 0.03, seed)
    if outlier is some(time) { times[seed / 10 % times.size] = time }
    has_alarm(times)
  })
}

// Short histories are where one build has the most say. About one in 500 raises an alarm anyway.
test "one outlier makes a steady history no likelier to raise an alarm" {
  set_time_limit(120s)
  without = short_alarms(none)
  expect max(short_alarms(1000.0), short_alarms(10.0)) <= without + without / 5
}

// ---- Finding a shift ----

test "a 10% step in 3% noise is nearly always found, placed and blamed rightly" {
  set_time_limit(120s)
  (machine, expected) = each((100.0, Cause.code), (110.0, Cause.environment))
  right = count_seeds(trials, seed => {
    report = beside(
      noisy(steps([(50, 100.0), (50, 110.0)]), 0.03, seed),
      noisy(steps([(50, 100.0), (50, machine)]), 0.03, trials + seed),
    )

    [shift] = report.histories[0].shifts else return false
    shift.earliest <= 50 <= shift.latest and shift.cause == expected
  })

  expect right >= trials * 98 / 100
}

test "a brief shift in the calm part of a history is found, however noisy the rest is" {
  set_time_limit(120s)
  (noise, is_calm_first) = (each(0.002, 0.03, 0.1), each(false, true))
  found = count_seeds(trials, seed => {
    (lead, builds) = (70 + seed % 30, 3 + seed % 4)
    calm = noisy(steps([(lead, 100.0), (builds, 108.0), (70, 100.0)]), 0.002, seed)
    rest = noisy(steps([(300, 200.0)]), noise, trials + seed)
    (times, at) = if is_calm_first { (calm + rest, lead) } else { (rest + calm, rest.size + lead) }
    ever_regressed(report_on([benchmark("parse", times)])).any(shift => shift.began == at)
  })

  expect found >= trials * 95 / 100
}

// Whether a spell that's 10% slower for that many builds is a regression.
fn has_spell(builds: Size, min_builds: MinBuilds, noise: F64, seed: Int) -> Bool {
  times = noisy(steps([(100, 100.0), (builds, 110.0), (100, 100.0)]), noise, seed)
  has_regressed(report_on([benchmark("parse", times)], Options { min_builds }))
}

test "whatever min_builds is, a level is found if it lasts well past that, and not if it's short" {
  set_time_limit(120s)
  (min_builds, noise) = (each(6, 10, 20, 30), each(0.01, 0.03, 0.05))
  expect count_seeds(trials, seed => has_spell(100, min_builds, noise, seed)) >= trials * 98 / 100
  expect count_seeds(trials, seed => has_spell(min_builds / 2, min_builds, noise, seed))
    <= trials * 3 / 100
}

test "outliers before a regression don't hide it" {
  set_time_limit(120s)
  (min_builds, earlier, later) = each(
    (3, List.filled_by(5, build => if build == 2 { 150.0 } else { 100.0 }), 100),
    (10, List.filled_by(19, build => if build == 9 { 150.0 } else { 100.0 }), 200),
    (20, List.filled_by(200, build => if build % 20 == 10 { 150.0 } else { 100.0 }), 200),
  )

  (noise, seeds) = each((0.0, 1), (0.01, 100))
  times = earlier + steps([(later, 120.0)])
  right = count_seeds(seeds, seed => {
    report = beside(times, times.map(_ => 50.0), noise, seed, options: Options { min_builds })
    [shift] = report.regressions() else return false
    shift.began == earlier.size
      and shift.cause == :code
      and shift.size.is_near(0.2, 1e-9 + 3.0 * noise)
  })

  expect 100 * right >= 95 * seeds
}

test "an 8% decline over 200 builds in 1% noise is nearly always found" {
  set_time_limit(120s)
  times = slope(200, 100.0, 108.0, start: 1, over: 200)
  found = count_seeds(trials, seed => {
    report = report_on([benchmark("parse", noisy(times, 0.01, seed))])
    report.regressions() is [shift] and shift.is_gradual
  })

  expect found >= trials * 98 / 100
}

test "a steep, noisy slope isn't pinned on one build" {
  times = slope(60, 100.0, 115.0, start: 16, over: 30)
  whole = count_seeds(100, seed => {
    report = report_on([benchmark("parse", noisy(times, 0.01, seed))])
    report.histories[0].shifts is [shift] and shift.is_gradual
  })

  expect whole >= 85
}

// ---- Telling the code from the machine ----

test "the machine's shifts alone are seldom a regression" {
  set_time_limit(120s)
  (machine, noise) = (factors(each(Machine.all)), each(0.01, 0.03))
  expect count_on_machine(trials, steady_costs, machine, noise, has_regressed) <= trials * 3 / 100
}

test "shifts that leave the machine near an earlier speed, but not at it, are seldom a regression" {
  set_time_limit(120s)
  alarms = count_seeds(trials, seed => {
    var rng = random.new(1000 + seed)
    machine = steps(List.filled_by(10, i => (30, 1.0 + 0.15 * rng.float() + 0.25 * F64(i % 2))))
    has_regressed(on_machine(steady_costs, machine, 0.03, seed))
  })

  expect alarms <= trials * 3 / 100
}

// In 3% noise, the machine's smallest moves are sometimes clear in the benchmark and not in the
// control. Those are the sudden regressions, which a rule in NOTES.md allows.
test "a machine that wanders from speed to speed is seldom a regression" {
  set_time_limit(120s)
  (noise, most_gradual, most_sudden) = each((0.01, 10, 1), (0.03, 20, 30))
  alarms = List.filled_by(
    1000,
    seed => ever_regressed(on_machine(steady_costs, wandering(seed), noise, seed)),
  )

  expect alarms.count(shifts => shifts.any(shift => shift.is_gradual)) <= most_gradual
  expect alarms.count(shifts => shifts.any(shift => not shift.is_gradual)) <= most_sudden
}

test "a machine that creeps as well as jumps is seldom a regression" {
  set_time_limit(120s)
  (machine, most) =
    each((Machine.ten_spells, trials * 4 / 100), (Machine.three_speeds, trials / 10))
  both = scaled(factors(machine), slope(300, 1.0, 1.12, start: 1, over: 300))
  expect count_on_machine(trials, steady_costs, both, 0.03, has_regressed) <= most
}

test "the machine's move is no regression if it's in the builds to suspect, and the control is calm" {
  set_time_limit(120s)
  (noise, control_noise) = (each(0.03, 0.05), each(0.0, 0.01))
  machine = steps([(100, 1.0), (100, 1.08)])
  alarms = count_seeds(1000, seed => {
    report = beside(noisy(machine, noise, 2 * seed), noisy(machine, control_noise, 2 * seed + 1))
    ever_regressed(report).any(shift => shift.earliest <= 100 <= shift.latest)
  })

  expect alarms == 0
}

// Only some of these moves stand out enough to be left out, and the rest pass for a creep.
test "a machine that only goes back and forth by a little seldom has a gradual shift" {
  set_time_limit(120s)
  (machine, noise) = each(
    (List.filled_by(300, build => 1.0 + 0.02 * F64(build / 10 % 2)), 0.005),
    (List.filled_by(300, build => 1.0 + 0.03 * F64(build / 25 % 2)), 0.01),
    (List.filled_by(300, build => 1.0 + 0.04 * F64(build % 50) / 50.0), 0.005),
  )

  expect count_on_machine(trials, steady_costs, machine, noise, has_shift) <= trials * 3 / 100
}

test "a slide of the machine is seldom a regression if the control is run in every other build" {
  machine = slope(120, 1.0, 1.25, start: 60, over: 10)
  (parse, spin) = (multiplied(100.0, machine), multiplied(50.0, one_in(2, machine)))
  expect count_beside(500, parse, spin, 0.01, has_regressed) <= 500 * 5 / 100
}

test "a slide of the machine is seldom a regression if there's an outlier just before it" {
  machine = slope(60, 1.0, 1.25, start: 25, over: 6)
  parse = multiplied(100.0, machine[..24] + [1.25] + machine[25..])
  expect count_beside(500, parse, multiplied(50.0, machine), 0.01, has_regressed) <= 500 * 3 / 100
}

const step_at_100: List<F64> = steps([(100, 100.0), (100, 108.0)])

test "a control that steps ten or twenty builds away seldom excuses a regression" {
  set_time_limit(120s)
  at = each(80, 90, 110, 120)
  spin = steps([(at, 50.0), (200 - at, 54.0)])
  expect count_beside(500, step_at_100, spin, 0.03, has_regressed) >= 500 * 90 / 100
}

test "a control that steps in the same build as the benchmark nearly always excuses it" {
  set_time_limit(120s)
  spin = steps([(100, 50.0), (100, 54.0)])
  expect count_beside(500, step_at_100, spin, 0.03, has_regressed) <= 500 / 100
}

// ---- Declines on a machine that moves ----

test "a 12% decline in 1% noise is nearly always found, however the machine shifts" {
  set_time_limit(120s)
  machine = factors(each(Machine.all))
  expect count_on_machine(trials, decline, machine, 0.01, lists_decline) >= trials * 95 / 100
}

// The machine mustn't get the blame for the code, however few false alarms that would leave.
test "a 12% decline in 3% noise is mostly found on a machine that keeps coming back" {
  set_time_limit(120s)
  machine = factors(each(Machine.two_spells, Machine.ten_spells, Machine.three_speeds))
  expect count_on_machine(trials, decline, machine, 0.03, lists_decline) >= trials * 92 / 100
}

test "a 12% decline in 1% noise is nearly always a regression, though a control jumps by itself" {
  set_time_limit(120s)
  times = slope(300, 100.0, 112.0, start: 1, over: 300)
  found = count_seeds(trials, seed => {
    spin = steps([(50 + seed, 100.0), (250 - seed, 120.0)])
    is_listed(beside(noisy(times, 0.01, seed), noisy(spin, 0.01, trials + seed)))
  })

  expect found >= trials * 95 / 100
}

test "an 8% decline in 3% noise is mostly found on a machine that creeps and rotates" {
  set_time_limit(120s)
  machine = creeping(:three_speeds, 1.12)
  expect count_on_machine(1000, faint_decline, machine, 0.03, is_listed) >= 720
  expect count_on_machine(1000, steady_costs, machine, 0.03, has_regressed) <= 100
}

// A noisy control can match by keeping pace with the benchmark, which mustn't come to excuse more
// of these. Each bound is a count out of 1,000.
test "8% declines in 3% noise keep their rate of being found, on eight mixes of jumps and creep" {
  set_time_limit(120s)
  (machine, creep, least) = each(
    (Machine.one_shift, 1.12, 555),
    (Machine.two_spells, 1.12, 560),
    (Machine.ten_spells, 1.0, 922),
    (Machine.ten_spells, 1.12, 767),
    (Machine.four_shifts_one_way, 1.12, 303),
    (Machine.three_speeds, 1.0, 749),
    (Machine.three_speeds, 1.06, 891),
    (Machine.three_speeds, 1.12, 767),
  )

  expect count_on_machine(1000, faint_decline, creeping(machine, creep), 0.03, is_listed) >= least
}

test "a 4% move in 0.5% noise is nearly always left out, whichever way it goes" {
  set_time_limit(120s)
  machine = steps([(60, 1.0), (60, each(0.96, 1.04))])
  large = steps([(20, 100.0), (20, 102.0), (40, 104.0), (20, 106.0), (20, 108.0)])
  small = steps([(30, 100.0), (60, 102.0), (30, 104.0)])
  right = count_on_machine(trials, large, machine, 0.005, report => {
    report.regressions() is [shift] and shift.size.is_near(0.08, 0.015)
  })

  expect right >= trials * 95 / 100
  expect count_on_machine(trials, small, machine, 0.005, has_regressed) <= trials * 3 / 100
}

test "the steps that a creep is cut into aren't taken for moves, so a decline beside it is found" {
  set_time_limit(120s)
  costs = slope(300, 100.0, 108.0, start: 1, over: 300)
  machine = slope(300, 1.0, 1.12, start: 1, over: 300)
  expect count_on_machine(trials, costs, machine, each(0.002, 0.01), is_listed) >= trials * 98 / 100
}

test "a 12% decline in 1% noise is nearly always found if the machine takes several builds to move" {
  set_time_limit(120s)
  (over, factor) = (each(6, 12), each(0.75, 1.25))
  machine = slope(300, 1.0, factor, start: 147, over: over, shape: :compound)
  found = count_on_machine(trials, decline, machine, 0.01, report => {
    report.regressions().any(shift => shift.is_gradual and shift.size < 0.15)
  })

  expect found >= trials * 90 / 100
  expect count_on_machine(trials, steady_costs, machine, 0.01, has_regressed) <= trials * 3 / 100
}

// ---- Fixes on a machine that moves ----

test "on a machine that gets faster, a 20% regression is nearly always listed until it's reverted" {
  set_time_limit(120s)
  noise = each(0.01, 0.03)
  machine = each(
    steps([(120, 1.0), (180, 0.8)]),
    slope(300, 1.0, 0.75, start: 121, over: 12, shape: :compound),
    slope(300, 1.0, 0.8, start: 1, over: 300),
    factors(:ten_spells).map(factor => 1.0 / factor),
    factors(:three_speeds),
    factors(:four_shifts_one_way),
  )

  lasting = steps([(82, 100.0), (218, 120.0)])
  undone = steps([(82, 100.0), (120, 120.0), (98, 100.0)])
  expect count_on_machine(trials, lasting, machine, noise, is_listed) >= trials * 97 / 100
  expect count_on_machine(trials, undone, machine, noise, is_listed) <= trials * 2 / 100
}

test "a 10% regression in 3% noise stays listed on a machine that creeps 10% faster" {
  set_time_limit(120s)
  costs = steps([(80, 100.0), (220, 110.0)])
  expect count_on_machine(trials, costs, slope(300, 1.0, 0.9), 0.03, is_listed) >= trials * 90 / 100
}

test "a 10% revert in 3% noise is seen on a machine that gets 10% slower, by creeping or at once" {
  set_time_limit(120s)
  machine = each(slope(300, 1.0, 1.1), steps([(150, 1.0), (150, 1.1)]))
  costs = steps([(80, 100.0), (120, 110.0), (100, 100.0)])
  expect count_on_machine(trials, costs, machine, 0.03, is_listed) <= trials * 5 / 100
}

// A few builds partway down a slide say little about how far the benchmark and the control differ.
test "an 8% regression in 1% noise isn't fixed on the way down a slide of the machine" {
  set_time_limit(120s)
  costs = steps([(50, 100.0), (250, 108.0)])
  machine = slope(300, 1.0, 0.75, start: 146, over: 10)
  expect count_on_machine(trials, costs, machine, 0.01, is_listed) >= trials * 99 / 100
}

const lasting_step: List<F64> = steps([(83, 100.0), (217, 107.0)])

test "code that only gets slower is seldom fixed by the noise, however the machine moves" {
  set_time_limit(120s)
  costs = each(lasting_step, slope(300, 100.0, 108.0, over: 100))
  machine = each(
    rotating(300),
    factors(:ten_spells),
    factors(:four_shifts_one_way),
    wandering(1),
    slope(300, 1.0, 0.9),
    scaled(rotating(300), slope(300, 1.0, 0.88)),
  )

  expect count_beside(trials, scaled(costs, machine), machine, each(0.01, 0.03), has_fix)
    <= trials * 3 / 100
}

test "a lasting 7% step is seldom fixed by the noise, over 1,500 builds of a machine that rotates" {
  set_time_limit(120s)
  machine = rotating(1500)
  own = scaled(lasting_step + steps([(1200, 107.0)]), machine)
  expect count_beside(trials, own, machine, 0.03, has_fix) <= trials * 5 / 100
}

test "a lasting 7% step is seldom fixed by the noise, if the control is run in every third build" {
  set_time_limit(120s)
  machine = rotating(300)
  expect count_beside(
    trials,
    scaled(lasting_step, machine),
    one_in(3, machine),
    each(0.01, 0.03),
    has_fix,
  ) <= trials * 3 / 100
}

// Each of these moves leaves some of the control's change over, which mustn't add up to a way back.
test "a lasting 7% step is seldom fixed, if the benchmark only goes half as far as the control" {
  set_time_limit(120s)

  // The wandering machine slows down just as the code does. That hides the step, so every later
  // stretch seems to be back, and one misjudged slope is enough.
  (machine, percent) = each((rotating(300), 3), (wandering(1), 6))
  own = scaled(lasting_step, machine.map(factor => factor.sqrt()))
  expect count_beside(trials, own, machine, 0.01, has_fix) <= trials * percent / 100
}

test "an 8% decline is seldom lost on a machine that rotates" {
  set_time_limit(120s)
  (noise, percent) = each((0.01, 2), (0.03, 10))
  costs = slope(300, 100.0, 108.0, start: 1, over: 99)
  expect count_on_machine(500, costs, rotating(300), noise, is_lost) <= 500 * percent / 100
}

test "a 7% step in 3% noise is seldom lost on a machine that rotates" {
  set_time_limit(120s)
  expect count_on_machine(500, lasting_step, rotating(300), 0.03, is_lost) <= 500 * 10 / 100
}

test "a revert of 10% is nearly always seen on a machine that rotates" {
  set_time_limit(120s)
  noise = each(0.01, 0.03)
  costs = steps([(83, 100.0), (120, 110.0), (97, 100.0)])
  expect count_on_machine(500, costs, rotating(300), noise, is_listed) <= 500 * 3 / 100
}

test "with a minimum size of 0, a revert in noise is a coin toss" {
  set_time_limit(120s)
  (times, options) = (held([100.0, 120.0, 100.0]), Options { min_size: 0.0 })
  listed = count_seeds(trials, seed => {
    is_listed(beside(times, times.map(_ => 50.0), 0.01, seed, options: options))
  })

  expect trials * 40 / 100 <= listed <= trials * 60 / 100
}

test "a slow revert on a machine that creeps slower mostly stays listed, unless there's a yardstick" {
  set_time_limit(120s)
  costs = steps([(50, 100.0)]) + slope(250, 110.0, 100.0, start: 50, over: 120)
  machine = slope(300, 1.0, 1.1)
  listed = count_on_machine(trials, costs, machine, 0.01, is_listed)
  expect trials * 85 / 100 <= listed <= trials * 95 / 100
  expect count_seeds(trials, seed => is_listed(with_yardstick(costs, machine, 0.01, seed))) == 0
}

// ---- Fixes beside a control that creeps by itself ----

const reverted: List<F64> = steps([(80, 100.0), (120, 120.0), (100, 100.0)])
const partly_reverted: List<F64> = steps([(80, 100.0), (120, 130.0), (100, 110.0)])

test "a control that creeps faster by itself doesn't hold up a revert" {
  set_time_limit(120s)
  expect count_beside(trials, reverted, slope(300, 50.0, 35.0), 0.03, is_listed) <= trials * 5 / 100
}

test "a control that creeps slower by itself doesn't finish a revert that only went partway" {
  set_time_limit(120s)
  expect count_beside(trials, partly_reverted, slope(300, 50.0, 65.0), 0.03, is_listed)
    >= trials * 95 / 100
}

// Counts the histories that end with the wrong answer, for a full revert and for a partial one,
// whichever has more. The benchmark feels the factors `felt`. Only one build in `step` is kept.
fn misjudged(spin: [F64], felt: [F64] = steps([(300, 1.0)]), step: Size = 1) -> Size {
  held_up = count_beside(
    trials,
    thinned(scaled(reverted, felt), step),
    thinned(spin, step),
    0.03,
    is_listed,
  )
  kept = count_beside(
    trials,
    thinned(scaled(partly_reverted, felt), step),
    thinned(spin, step),
    0.03,
    is_listed,
  )
  max(held_up, trials - kept)
}

fn thinned(times: [F64], step: Size) -> List<F64> {
  List.filled_by(times.size / step, build => times[build * step])
}

test "a control's own creep of a fifth or more, either way, seldom misjudges a revert" {
  set_time_limit(120s)
  expect misjudged(slope(300, 1.0, each(0.5, 0.8, 1.2, 1.6))) <= trials * 2 / 100
}

test "a control's own creep of a tenth is too faint to be sure of, and misjudges a few reverts" {
  set_time_limit(120s)
  expect misjudged(slope(300, 1.0, each(0.9, 1.1))) <= trials * 8 / 100
}

test "a control's own creep seldom misjudges a revert, even if it bends or stops" {
  set_time_limit(120s)
  factor = each(0.7, 1.3)
  spin = each(
    slope(300, 1.0, factor, start: 120, over: 120),
    slope(150, 1.0, factor) + slope(150, factor, 1.0),
    List.filled_by(300, build => factor.pow((F64(build) / 40.0).sin() / 3.0)),
  )

  expect misjudged(spin) <= trials * 8 / 100
}

test "a control's own creep seldom misjudges a revert, with only a third of the builds" {
  set_time_limit(120s)
  creep = slope(300, 1.0, each(0.7, 1.3))
  expect misjudged(one_in(3, creep)) <= trials * 5 / 100
  expect misjudged(creep, step: 3) <= trials * 5 / 100
}

test "a control's own creep is told from the machine's jumps, and from any part that's felt" {
  set_time_limit(120s)
  creep = slope(300, 1.0, each(0.7, 1.3))
  jumps = steps([(40, 1.0), (100, 1.2), (110, 1.0), (50, 0.8)])
  expect misjudged(scaled(creep, jumps), jumps) <= trials * 8 / 100
  expect misjudged(creep, creep.map(factor => factor.pow(0.25))) <= trials * 5 / 100
}

test "a control's own creep seldom holds up a revert that's only a few builds old" {
  set_time_limit(120s)
  expect count_beside(trials, reverted[..208], slope(208, 50.0, 35.0), 0.03, is_listed)
    <= trials * 8 / 100
}

test "a control's own creep seldom holds up a revert, in stretches of only 50 builds" {
  set_time_limit(120s)
  costs = steps([100.0, 120.0, 135.0, 120.0, 135.0, 100.0].map(cost => (Size(50), cost)))
  expect count_beside(trials, costs, slope(300, 50.0, 35.0), 0.03, is_listed) <= trials * 5 / 100
}

test "a way back of 5% is mostly seen, though the control falls further meanwhile" {
  set_time_limit(120s)
  costs = steps([(100, 100.0), (100, 107.0), (100, 102.0)])
  expect count_beside(trials, costs, slope(300, 50.0, 35.0), 0.03, is_listed) <= trials * 30 / 100
}

// The slide is cut into brief stretches, each of which can take a little of the creep for the
// machine. So code that ends only just above the minimum size can still be misjudged.
test "a slow way back is judged by the code, though the control creeps the other way" {
  set_time_limit(120s)
  spin = slope(300, 50.0, 65.0)
  (last, expected) = each((103.0, 0), (110.0, trials))
  costs = steps([(60, 100.0), (60, 130.0)]) + slope(100, 130.0, last) + steps([(80, last)])
  expect (count_beside(trials, costs, spin, 0.003, is_listed) - expected).abs() <= trials * 3 / 100
}

// ---- Yardsticks ----

// Counts the histories that pass, out of a thousand. Each build's runner has one of three speeds.
fn on_three_runners(costs: [F64], yardstick: Text?, passes: fn(Report) -> Bool) -> Size {
  count_seeds(1000, seed => {
    var rng = random.new(-1 - seed)
    machine = costs.map(_ => [1.0, 1.15, 1.35][rng.below(3)])
    passes(on_machine(costs, machine, 0.01, seed, yardstick))
  })
}

test "a 10% step on runners of three speeds is found within five builds, but only by a yardstick" {
  set_time_limit(120s)
  costs = steps([(100, 100.0), (5, 110.0)])
  found = on_three_runners(costs, "spin", report => {
    ever_regressed(report) is [shift] and shift.began == 100 and shift.fixed_at is none
  })

  expect found >= 980
  expect on_three_runners(costs, none, has_regressed) <= 10
}

test "a 12% decline on runners of three speeds is found, but only by a yardstick" {
  set_time_limit(120s)
  expect on_three_runners(decline, "spin", is_listed) >= 980
  expect on_three_runners(decline, none, has_regressed) <= 80
}

test "steady code on runners of three speeds seldom has a regression against its yardstick" {
  set_time_limit(120s)
  expect on_three_runners(steady_costs, "spin", has_regressed) <= 10
}

test "a machine that creeps by 15% in 4% noise is seldom a regression if there's a yardstick" {
  set_time_limit(120s)
  machine = slope(300, 1.0, 1.15, start: 1, over: 300)
  alarms =
    count_seeds(1000, seed => has_regressed(with_yardstick(steady_costs, machine, 0.04, seed)))
  expect alarms <= 10
  expect count_on_machine(1000, steady_costs, machine, 0.04, has_regressed) <= 100
}

// Benchmarks that are measured against a yardstick.
import benchshift { Benchmark, History, Options, Reading, Report, Shift, Time }
import random
import ../analysis/samples { count_seeds, noisy, slope, steps }
import ./helpers {
  against, benchmark, control, ever_regressed, on_machine, report_on, scaled, with_yardstick,
}

fn spans(history: History) -> List<(Size, Size)> {
  history.stretches.map(stretch => (stretch.start, stretch.end))
}

fn three_runners(builds: Size) -> List<F64> {
  List.filled_by(builds, build => [1.0, 1.15, 1.35][build % 3])
}

test "a regression is found on runners of different speeds" {
  (costs, factors) = (steps([(35, 100.0), (5, 110.0)]), three_runners(40))
  report = with_yardstick(costs, factors)
  parse = report.histories[0]
  expect parse.yardstick == "spin" and spans(parse) == [(0, 35), (35, 40)]
  expect parse.stretches[0].median.is_near(2.0, 1e-12)
  expect parse.stretches[1].median.is_near(2.2, 1e-12)
  expect parse.times[1] is some(time) and time.is_near(115.0, 1e-12)
  expect report.regressions() is [shift] and shift.began == 35 and shift.cause == :code
  expect "{report}" == """
    At b35:
      parse +10.0% against spin since b35, due to the code (spin itself 0.0%)
    """

  without = on_machine(costs, factors)
  expect "{without}" == "No lasting shifts."
  expect without.histories[0].yardstick is none and without.histories[0].relative_times.is_empty()
}

// The machine gets 30% faster at build 20, and the code goes to that cost.
fn on_faster_machine(cost: F64) -> Report {
  factors = steps([(20, 1.0), (20, 0.7)])
  times = scaled(steps([(20, 100.0), (20, cost)]), factors)
  report_on([
    against("spin", "parse", times),
    benchmark("plain", times),
    control("spin", factors.map(factor => 50.0 * factor)),
  ])
}

test "code can have a regression though its own timings fell" {
  report = on_faster_machine(120.0)
  expect report.regressions().map(shift => shift.benchmark) == ["parse"]
  expect report.histories[1..].all(history => history.shifts[0].yardstick is none)
  expect "{report}" == """
    At b20:
      parse +20.0% against spin since b20, due to the code (spin itself -30.0%)
      plain -16.0% since b20, due to the environment (spin -30.0%)
      spin -30.0% since b20, due to the environment
    """

  steady = on_faster_machine(100.0).histories[0]
  expect spans(steady) == [(0, 40)] and steady.shifts.is_empty()
}

test "a decline is found on a machine that creeps the other way" {
  costs = steps([(20, 100.0), (20, 102.0), (40, 104.0), (20, 106.0), (20, 108.0)])
  factors = slope(120, 1.0, 0.8, start: 1, over: 119, shape: :compound)
  [shift] = with_yardstick(costs, factors).regressions() else panic("not one regression")
  expect shift.is_gradual and shift.size.is_near(0.08, 1e-12)
  expect shift.began == 20 and shift.cause == :code
  expect shift.yardstick is some(own) and own.name == "spin" and own.size.is_near(-0.171, 0.0005)
  expect ever_regressed(on_machine(costs, factors)).is_empty()
}

// The code gets 20% slower at build 20.
fn step_against(spin: [F64], others: List<Benchmark> = []) -> Report {
  parse = against("spin", "parse", steps([(20, 100.0), (20, 120.0)]))
  report_on([parse, control("spin", spin)] + others)
}

test "a build without the yardstick has no relative time, and borrows none" {
  report = step_against(steps([(18, 50.0), (4, 0.0), (18, 50.0)]))
  parse = report.histories[0]
  expect parse.times[17..23].filter_map(time => time).size == 6
  expect parse.relative_times[17..23] == [some(2.0), none, none, none, none, some(2.4)]
  expect spans(parse) == [(0, 22), (22, 40)] and parse.left_out == 4
  expect "{report}" == """
    Somewhere from b18 to b22:
      parse +20.0% against spin since b22, due to the code (spin itself 0.0%)
    parse: 4 builds left out, where spin wasn't run
    """
}

test "the text says that builds were left out even if there's no shift" {
  expect "{step_against(steps([(20, 50.0), (20, 0.0)]))}" == """
    No lasting shifts.
    parse: 20 builds left out, where spin wasn't run
    """
}

test "each benchmark that lost builds has a line, and a build in which neither was run isn't lost" {
  report = report_on([
    against("spin", "render", steps([(1, 9.0), (1, 0.0), (1001, 9.0)])),
    against("spin", "search", steps([(1, 9.0), (1002, 0.0)])),
    benchmark("plain", steps([(1003, 9.0)])),
    against("spin", "parse", steps([(2, 9.0), (1001, 0.0)])),
    control("spin", steps([(1, 5.0), (1002, 0.0)])),
  ])

  expect report.histories.map(history => history.left_out) == [1001, 0, 0, 1, 0]
  expect "{report}" == """
    No lasting shifts.
    render: 1001 builds left out, where spin wasn't run
    parse: 1 build left out, where spin wasn't run
    """
}

// Only `spin` moves. There are that many other controls.
fn with_lone_yardstick(others: Size) -> Report {
  benchmarks: List<Benchmark> = [
    against("spin", "parse", steps([(40, 100.0)])),
    control("spin", steps([(20, 50.0), (20, 40.0)])),
    control("disk", steps([(40, 10.0)])),
    control("net", steps([(40, 7.0)])),
  ]

  report_on(benchmarks[..2 + others])
}

test "it takes two other controls to outvote a yardstick that moved by itself" {
  (others, regressions, why) = each(
    (0, 1, "due to the code (spin itself -20.0%)"),
    (1, 1, "only partly matched by the controls (spin itself -20.0%, disk +25.0%)"),
    (2, 0, "due to the environment (spin itself -20.0%, disk +25.0%, net +25.0%)"),
  )

  report = with_lone_yardstick(others)
  expect "{report}".lines() == [
    "At b20:",
    "  parse +25.0% against spin since b20, {why}",
    "  spin -20.0% since b20, due to the environment",
  ]

  expect report.regressions().size == regressions
  expect report.histories[1].shifts.map(shift => shift.size) == [-0.2]
  expect report.histories[2..].all(history => history.shifts.is_empty())
}

test "a yardstick has its own warm-up, and one wild build in it is no shift" {
  parse = Benchmark {
    name: "parse",
    measurements: List.filled(20, [300.0, 100.0].list()),
    yardstick: "spin",
  }

  spin = Benchmark {
    name: "spin",
    measurements: List.filled_by(20, build => [200.0, if build == 10 { 5.0 } else { 50.0 }].list()),
    is_control: true,
  }

  history = report_on([parse, spin], Options { warm_up: :first(1) }).histories[0]
  expect history.relative_times.map(time => F64(time else panic("not measured")))
    == steps([(10, 2.0), (1, 20.0), (9, 2.0)])
  expect history.discarded == List.filled(20, 1)
  expect spans(history) == [(0, 20)] and history.shifts.is_empty()
}

test "a control that was never run with the yardstick abstains" {
  spin = List.filled_by(40, build => if build % 2 == 0 { 50.0 } else { 0.0 })
  disk = control("disk", spin.map(time => 50.0 - time))
  expect "{step_against(spin, [disk])}".lines()[1]
    == "  parse +20.0% against spin since b20, due to the code "
      + "(spin itself 0.0%, disk not measured enough)"
}

test "the yardstick keeps its place among the controls, where its reading is that it didn't move" {
  report = report_on([
    control("disk", steps([(20, 10.0), (20, 5.0)])),
    control("spin", steps([(20, 50.0), (20, 25.0)])),
    against("spin", "parse", steps([(20, 100.0), (20, 60.0)])),
  ])

  [shift] = report.regressions() else panic("not one regression")
  expect shift.controls[1] == Reading { control: "spin", size: 0.0, verdict: :unmatched }
  expect "{report}".ends_with("due to the code (disk 0.0%, spin itself -50.0%)")
}

test "the yardstick's own change only goes by the builds that have a relative time" {
  report = report_on([
    against("spin", "parse", steps([(5, 100.0), (15, 0.0), (5, 60.0), (15, 0.0)])),
    control("spin", steps([(5, 50.0), (15, 500.0), (5, 25.0), (15, 1.0)])),
  ])

  expect report.regressions() is [shift] and shift.yardstick?.size == -0.5
}

test "each benchmark goes by its own yardstick" {
  (cpu, io) = (three_runners(40), steps([(10, 1.0), (30, 2.0)]))
  report = report_on([
    against("disk", "load", scaled(steps([(30, 10.0), (10, 12.0)]), io)),
    against("spin", "parse", scaled(steps([(20, 100.0), (20, 110.0)]), cpu)),
    control("spin", cpu),
    control("disk", io),
  ])

  expect report.histories[0].shifts.map(shift => shift.began) == [30]
  expect report.histories[1].shifts.map(shift => shift.began) == [20]
}

test "a control's far shift is looked for in its divided times, where the runners don't hide it" {
  factors = three_runners(120)
  spin = control("spin", factors)
  helped = count_seeds(20, seed => {
    own = noisy(steps([(50, 100.0), (70, 108.0)]), 0.03, seed)
    theirs = noisy(steps([(60, 10.0), (60, 10.8)]), 0.03, 100 + seed)
    report = report_on([
      against("spin", "parse", scaled(own, factors)),
      spin,
      control("disk", scaled(theirs, factors)),
    ])

    readings = report.histories[0].shifts.map(shift => shift.controls[1])
    expect readings.all(reading => reading.verdict != :matched)
    readings.any(reading => reading.size is some(size) and size > 0.06)
  })

  // These are the ones that would have matched.
  expect helped > 0
}

test "the example of a yardstick in README.md" {
  builds: List<Text> = ["r1", "r2", "r3", "r4", "r5", "r6", "r7"]
  parse = Benchmark {
    name: "parse",
    measurements: [[10.0], [13.5], [11.5], [10.0], [14.85], [11.0], [12.65]],
    yardstick: "spin",
  }

  spin = Benchmark {
    name: "spin",
    measurements: [[5.0], [6.75], [5.75], [], [6.75], [5.0], [5.75]],
    is_control: true,
  }

  expect "{benchshift.analyze(builds, [parse, spin])}" == """
    Somewhere from r4 to r5:
      parse +10.0% against spin since r5, due to the code (spin itself 0.0%)
    parse: 1 build left out, where spin wasn't run
    """
}

test "a yardstick adds its own noise" {
  parse = with_yardstick(steps([(2000, 100.0)]), steps([(2000, 1.0)]), 0.01).histories[0]
  expect parse.stretches is [steady] and steady.noise.is_near(0.0141, 0.001)
}

test "a benchmark that feels the machine less than its yardstick does gets a false shift" {
  report = report_on([
    against("spin", "parse", steps([(20, 100.0), (20, 90.0)])),
    control("spin", steps([(20, 50.0), (20, 40.0)])),
  ])

  expect report.regressions() is [shift] and shift.size == 0.125 and shift.cause == :code
}

// ---- On generated histories ----

type Length = Size where 3 <= it <= 12
type Level = Int where 0 <= it <= 8
type Texture = exact | wobbly | coarse_timer | gappy

// For that many builds, `parse`, `spin`, `disk` and `net` are each at a level.
type Piece = (Length, Level, Level, Level, Level)

// A level is 2.3% above the one before, so there are small steps and big ones. The first build is
// always measured.
fn times_at(levels: [(Length, Level)], texture: Texture, seed: Int) -> List<F64> {
  var rng = random.new(seed)
  times = steps(levels.map(((builds, level)) => (Size(builds), 10.2 * (1.023).powi(level))))
  [10.0] + times.map(time => {
    match texture {
      :exact => time
      :wobbly => time * (0.01 * rng.normal()).exp()
      :coarse_timer => (time + 0.3 * rng.normal()).round()
      :gappy => if rng.chance(0.2) { 0.0 } else { time }
    }
  })
}

// Returns the times of `parse` and of its controls.
fn suite(pieces: [Piece], own: Texture, theirs: Texture, seed: Int) -> List<List<F64>> {
  [
    times_at(pieces.map(piece => (piece.0, piece.1)), own, 4 * seed),
    times_at(pieces.map(piece => (piece.0, piece.2)), theirs, 4 * seed + 1),
    times_at(pieces.map(piece => (piece.0, piece.3)), theirs, 4 * seed + 2),
    times_at(pieces.map(piece => (piece.0, piece.4)), own, 4 * seed + 3),
  ]
}

fn report_of(times: [List<F64>], yardstick: Text?) -> Report {
  report_on([
    Benchmark { ..benchmark("parse", times[0]), yardstick },
    control("spin", times[1]),
    control("disk", times[2]),
    control("net", times[3]),
  ])
}

// Everything about the stretches and shifts, apart from rounding and the yardstick's own change.
fn outline(history: History) -> List<Text> {
  history.stretches.map(stretch => {
    "{stretch.start}-{stretch.end} {rounded(stretch.median)} {rounded(stretch.noise)}"
  })
    + history.shifts.map(shift => {
      readings = shift.controls.map(seen => "{rounded(seen.size else -9.0)} {seen.verdict.name}")
      "{shift.earliest} {shift.began} {shift.after.start} {shift.latest} {rounded(shift.size)} "
        + "{shift.is_gradual} {shift.cause.name} {readings} {shift.fixed_at else 0}"
    })
}

// The offset keeps round numbers off the borders between two answers.
fn rounded(value: F64) -> Text { (value + 1.234e-8).to_fixed(6) }

fn runners(builds: Size, seed: Int) -> List<F64> { noisy(steps([(builds, 1.0)]), 2.0, seed) }

fn on_runners(times: [List<F64>], factors: [F64]) -> History {
  report_of(times.map(one => scaled(one, factors)), "spin").histories[0]
}

test "the speed of each build's runner changes no stretch or shift of a noisy benchmark" (
  pieces: List<Piece>,
  seed: u8,
) {
  times = suite(pieces, :wobbly, :wobbly, seed)
  expect outline(on_runners(times, runners(times[0].size, seed)))
    == outline(report_of(times, "spin").histories[0])
}

fn without_own_change(shifts: [Shift]) -> List<Shift> {
  shifts.map(shift => Shift { ..shift, yardstick: none })
}

// Exact timings can tie, as when a level is just halfway between two others, and then rounding
// decides. So these factors are powers of two.
test "if nothing rounds, the runners' speeds change no stretch or shift, whatever the timings" (
  pieces: List<Piece>,
  own: Texture,
  theirs: Texture,
  seed: u8,
) {
  times = suite(pieces, own, theirs, seed)
  found =
    on_runners(times, runners(times[0].size, seed).map(speed => (2.0).pow(speed.log2().round())))
  alone = report_of(times, "spin").histories[0]
  expect found.relative_times == alone.relative_times and found.stretches == alone.stretches
  expect without_own_change(found.shifts) == without_own_change(alone.shifts)
}

test "rounding neither parts relative times that are equal, nor joins ones that differ" (
  pieces: List<Piece>,
  own: Texture,
  theirs: Texture,
  seed: u8,
) {
  times = suite(pieces, own, theirs, seed)
  found = on_runners(times, runners(times[0].size, seed)).relative_times.filter_map(time => time)
  quotients = divided_by_hand(times[0], times[1]).filter(time => time > 0.0)
  order = quotients.sorted_indexes((a, b) => a < b)
  for i in 1..order.size {
    (low, high) = (order[i - 1], order[i])
    gap = quotients[high] / quotients[low] - 1.0
    expect if gap < 2e-15 {
      found[low] == found[high]
    } else {
      gap < 1e-13 or found[low] < found[high]
    }
  }
}

test "a coarse timer's flicker is still noise against a yardstick, on runners of any speeds" {
  costs = List.filled_by(200, build => if build % 10 == 5 { 11.0 } else { 10.0 })
  expect outline(with_yardstick(costs, runners(200, each(0..10))).histories[0])
    == outline(with_yardstick(costs, costs.map(_ => 1.0)).histories[0])
}

test "on runners of any speeds, a gradual shift doesn't grow to take in a cost that only comes back" {
  costs = steps([100.0, 102.3, 104.6, 106.9, 104.6, 106.9].map(cost => (Size(5), cost)))
  expect outline(with_yardstick(costs, runners(30, each(0..50))).histories[0])
    == outline(with_yardstick(costs, costs.map(_ => 1.0)).histories[0])
}

test "naming a yardstick changes no other benchmark's history" (
  pieces: List<Piece>,
  own: Texture,
  theirs: Texture,
  seed: u8,
) {
  times = suite(pieces, own, theirs, seed)
  others: List<Benchmark> = [
    against("spin", "render", times[3]),
    control("spin", times[1]),
    benchmark("plain", times[0]),
    control("disk", times[2]),
    against("disk", "load", times[0]),
  ]

  without = report_on([benchmark("parse", times[0])] + others).histories
  for yardstick in ["spin", "disk"] {
    named = report_on([against(yardstick, "parse", times[0])] + others).histories
    expect named[1..] == without[1..]
    expect named[0].times == without[0].times and named[0].discarded == without[0].discarded
  }
}

// A time of 0 stands for none.
fn divided_by_hand(times: [F64], yardstick: [F64]) -> List<F64> {
  List.filled_by(times.size, i => if yardstick[i] == 0.0 { 0.0 } else { times[i] / yardstick[i] })
}

test "the stretches and shifts are those of timings that were divided by hand" (
  pieces: List<Piece>,
  own: Texture,
  seed: u8,
) {
  // The yardstick's times are powers of two, so that no division rounds.
  var times = suite(pieces, own, :gappy, seed)
  times[1] = times[1].map(time => if time == 0.0 { 0.0 } else { (2.0).pow((3.0 * time).floor()) })
  times = [scaled(times[0], times[1]), times[1], times[2], scaled(times[3], times[1])]

  found = report_of(times, "spin").histories[0]
  by_hand = report_of(times.map(one => divided_by_hand(one, times[1])), none).histories[0]
  expect found.relative_times == by_hand.times and found.stretches == by_hand.stretches
  expect without_own_change(found.shifts) == by_hand.shifts
}

type Builds = Size where 1 <= it <= 60
type Wild = Int where -200 <= it <= 200

test "one outlying build is no shift, whether it's in the benchmark, its yardstick or both" (
  builds: Builds,
  at: Size,
  own: Wild,
  theirs: Wild,
  seed: u8,
) {
  factors = runners(builds, seed)
  var parse = factors.map(factor => 100.0 * factor), spin = factors.map(factor => 50.0 * factor)
  parse[at % builds] *= (1.1).powi(own)
  spin[at % builds] *= (1.1).powi(theirs)
  history = report_on([against("spin", "parse", parse), control("spin", spin)]).histories[0]
  expect history.stretches.size == 1 and history.shifts.is_empty()
}

test "any timings at all get a sound report, unless a quotient is out of range" (
  pieces: List<(Length, Time?, Time?, Time?)>,
) {
  var own: List<F64> = [1.0], spin: List<F64> = [1.0], disk: List<F64> = [1.0], is_usable = true
  for (builds, own_time, spin_time, disk_time) in pieces {
    own.grow_by(builds, own_time else 0.0)
    spin.grow_by(builds, spin_time else 0.0)
    disk.grow_by(builds, disk_time else 0.0)
    unit = spin_time else continue
    for time in [own_time else unit, disk_time else unit] {
      if time / unit == 0.0 or not (time / unit).is_finite() { is_usable = false }
    }
  }

  benchmarks = [against("spin", "parse", own), control("spin", spin), control("disk", disk)]
  if not is_usable {
    expect report_on(benchmarks) fails benchshift.Problem { reason: :bad_quotient(_, _), .. }
    return
  }

  report = report_on(benchmarks)
  expect not "{report}".contains("NaN")
  for build, relative in report.histories[0].relative_times {
    expect (relative is none) == (own[build] == 0.0 or spin[build] == 0.0)
    expect relative is not some(time) or (time / (own[build] / spin[build])).is_near(1.0, 2e-14)
  }
}

// The rules in NOTES.md about yardsticks, on generated histories.
import benchshift { Benchmark, History, Report, Shift, Time }
import random
import ../analysis/samples { noisy, steps }
import ./helpers { against, benchmark, control, report_on, scaled, with_yardstick }

type Length = Size where 3 <= it <= 12
type Level = Int where 0 <= it <= 8
type Texture = exact | wobbly | coarse_timer | gappy

// For that many builds, `parse`, `spin`, `disk` and `net` are each at a level.
type Piece = (Length, Level, Level, Level, Level)

// A level is 2.3% above the one before, so there are small steps and big ones. The first build is
// always measured.
fn times_at(levels: [(Length, Level)], texture: Texture, seed: Int) -> List<F64> {
  var rng = random.new(seed)
  times = steps(levels.map(((builds, level)) => (Size(builds), 10.2 * (1.023).powi(level))))
  [10.0] + times.map(time => {
    match texture {
      :exact => time
      :wobbly => time * (0.01 * rng.normal()).exp()
      :coarse_timer => (time + 0.3 * rng.normal()).round()
      :gappy => if rng.chance(0.2) { 0.0 } else { time }
    }
  })
}

// Returns the times of `parse` and of its controls.
fn suite(pieces: [Piece], own: Texture, theirs: Texture, seed: Int) -> List<List<F64>> {
  [
    times_at(pieces.map(piece => (piece.0, piece.1)), own, 4 * seed),
    times_at(pieces.map(piece => (piece.0, piece.2)), theirs, 4 * seed + 1),
    times_at(pieces.map(piece => (piece.0, piece.3)), theirs, 4 * seed + 2),
    times_at(pieces.map(piece => (piece.0, piece.4)), own, 4 * seed + 3),
  ]
}

fn report_of(times: [List<F64>], yardstick: Text?) -> Report {
  report_on([
    Benchmark { ..benchmark("parse", times[0]), yardstick },
    control("spin", times[1]),
    control("disk", times[2]),
    control("net", times[3]),
  ])
}

// Everything about the stretches and shifts, apart from rounding and the yardstick's own change.
fn outline(history: History) -> List<Text> {
  history.stretches.map(stretch => {
    "{stretch.start}-{stretch.end} {rounded(stretch.median)} {rounded(stretch.noise)}"
  })
    + history.shifts.map(shift => {
      readings = shift.controls.map(seen => "{rounded(seen.size else -9.0)} {seen.verdict.name}")
      "{shift.earliest} {shift.began} {shift.after.start} {shift.latest} {rounded(shift.size)} "
        + "{shift.is_gradual} {shift.cause.name} {readings} {shift.fixed_at else 0}"
    })
}

// The offset keeps round numbers off the borders between two answers.
fn rounded(value: F64) -> Text { (value + 1.234e-8).to_fixed(6) }

fn runners(builds: Size, seed: Int) -> List<F64> { noisy(steps([(builds, 1.0)]), 2.0, seed) }

fn on_runners(times: [List<F64>], factors: [F64]) -> History {
  report_of(times.map(one => scaled(one, factors)), "spin").histories[0]
}

test "the speed of each build's runner changes no stretch or shift of a noisy benchmark" (
  pieces: List<Piece>,
  seed: u8,
) {
  times = suite(pieces, :wobbly, :wobbly, seed)
  expect outline(on_runners(times, runners(times[0].size, seed)))
    == outline(report_of(times, "spin").histories[0])
}

fn without_own_change(shifts: [Shift]) -> List<Shift> {
  shifts.map(shift => Shift { ..shift, yardstick: none })
}

// Exact timings can tie, as when a level is just halfway between two others, and then rounding
// decides. So these factors are powers of two.
test "if nothing rounds, it changes none at all, whatever the timings are like" (
  pieces: List<Piece>,
  own: Texture,
  theirs: Texture,
  seed: u8,
) {
  times = suite(pieces, own, theirs, seed)
  found =
    on_runners(times, runners(times[0].size, seed).map(speed => (2.0).pow(speed.log2().round())))
  alone = report_of(times, "spin").histories[0]
  expect found.relative_times == alone.relative_times and found.stretches == alone.stretches
  expect without_own_change(found.shifts) == without_own_change(alone.shifts)
}

test "rounding neither parts relative times that are equal, nor joins ones that differ" (
  pieces: List<Piece>,
  own: Texture,
  theirs: Texture,
  seed: u8,
) {
  times = suite(pieces, own, theirs, seed)
  found = on_runners(times, runners(times[0].size, seed)).relative_times.filter_map(time => time)
  quotients = divided_by_hand(times[0], times[1]).filter(time => time > 0.0)
  order = quotients.sorted_indexes((a, b) => a < b)
  for i in 1..order.size {
    (low, high) = (order[i - 1], order[i])
    gap = quotients[high] / quotients[low] - 1.0
    expect if gap < 2e-15 {
      found[low] == found[high]
    } else {
      gap < 1e-13 or found[low] < found[high]
    }
  }
}

test "so a coarse timer's flicker is still noise, on runners of any speeds" {
  costs = List.filled_by(200, build => if build % 10 == 5 { 11.0 } else { 10.0 })
  expect outline(with_yardstick(costs, runners(200, each(0..10))).histories[0])
    == outline(with_yardstick(costs, costs.map(_ => 1.0)).histories[0])
}

test "and a gradual shift doesn't grow to take in a cost that only comes back" {
  costs = steps([100.0, 102.3, 104.6, 106.9, 104.6, 106.9].map(cost => (Size(5), cost)))
  expect outline(with_yardstick(costs, runners(30, each(0..50))).histories[0])
    == outline(with_yardstick(costs, costs.map(_ => 1.0)).histories[0])
}

test "naming a yardstick changes no other benchmark's history" (
  pieces: List<Piece>,
  own: Texture,
  theirs: Texture,
  seed: u8,
) {
  times = suite(pieces, own, theirs, seed)
  others: List<Benchmark> = [
    against("spin", "render", times[3]),
    control("spin", times[1]),
    benchmark("plain", times[0]),
    control("disk", times[2]),
    against("disk", "load", times[0]),
  ]

  without = report_on([benchmark("parse", times[0])] + others).histories
  for yardstick in ["spin", "disk"] {
    named = report_on([against(yardstick, "parse", times[0])] + others).histories
    expect named[1..] == without[1..]
    expect named[0].times == without[0].times and named[0].discarded == without[0].discarded
  }
}

// A time of 0 stands for none.
fn divided_by_hand(times: [F64], yardstick: [F64]) -> List<F64> {
  List.filled_by(times.size, i => if yardstick[i] == 0.0 { 0.0 } else { times[i] / yardstick[i] })
}

test "the stretches and shifts are those of timings that were divided by hand" (
  pieces: List<Piece>,
  own: Texture,
  seed: u8,
) {
  // The yardstick's times are powers of two, so that no division rounds.
  var times = suite(pieces, own, :gappy, seed)
  times[1] = times[1].map(time => if time == 0.0 { 0.0 } else { (2.0).pow((3.0 * time).floor()) })
  times = [scaled(times[0], times[1]), times[1], times[2], scaled(times[3], times[1])]

  found = report_of(times, "spin").histories[0]
  by_hand = report_of(times.map(one => divided_by_hand(one, times[1])), none).histories[0]
  expect found.relative_times == by_hand.times and found.stretches == by_hand.stretches
  expect without_own_change(found.shifts) == by_hand.shifts
}

type Builds = Size where 1 <= it <= 60
type Wild = Int where -200 <= it <= 200

test "one outlying build is no shift, whether it's in the benchmark, its yardstick or both" (
  builds: Builds,
  at: Size,
  own: Wild,
  theirs: Wild,
  seed: u8,
) {
  factors = runners(builds, seed)
  var parse = factors.map(factor => 100.0 * factor), spin = factors.map(factor => 50.0 * factor)
  parse[at % builds] *= (1.1).powi(own)
  spin[at % builds] *= (1.1).powi(theirs)
  history = report_on([against("spin", "parse", parse), control("spin", spin)]).histories[0]
  expect history.stretches.size == 1 and history.shifts.is_empty()
}

test "any timings at all get a sound report, unless a quotient is out of range" (
  pieces: List<(Length, Time?, Time?, Time?)>,
) {
  var own: List<F64> = [1.0], spin: List<F64> = [1.0], disk: List<F64> = [1.0], is_usable = true
  for (builds, own_time, spin_time, disk_time) in pieces {
    own.grow_by(builds, own_time else 0.0)
    spin.grow_by(builds, spin_time else 0.0)
    disk.grow_by(builds, disk_time else 0.0)
    unit = spin_time else continue
    for time in [own_time else unit, disk_time else unit] {
      if time / unit == 0.0 or not (time / unit).is_finite() { is_usable = false }
    }
  }

  benchmarks = [against("spin", "parse", own), control("spin", spin), control("disk", disk)]
  if not is_usable {
    expect report_on(benchmarks) fails benchshift.Problem { reason: :bad_quotient(_, _), .. }
    return
  }

  report = report_on(benchmarks)
  expect not "{report}".contains("NaN")
  for build, relative in report.histories[0].relative_times {
    expect (relative is none) == (own[build] == 0.0 or spin[build] == 0.0)
    expect relative is not some(time) or (time / (own[build] / spin[build])).is_near(1.0, 2e-14)
  }
}

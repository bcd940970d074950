// One benchmark's time in each build, arranged for looking at ranges of builds.
//
// Shifts and noise are proportions, so they're worked out on the logarithms of the times. There, a
// difference of 0.01 is about 1%.
import ./noise { noise_among }
import ../proofs/ranges { finds_range }

// The noise of a range is estimated from at least this many builds, where there are that many.
const noise_sample = 30

// This many builds beyond a range are enough to have one at the next level, despite an outlier.
const border_sample = 3

pub type Time = F64 where 0.0 < it <= F64.max_value()

pub type Series {
  // One for each build, which is none if the benchmark wasn't measured there.
  pub readonly times: List<Time?>,
  // The builds that were measured, in order, and the logarithms of their times.
  pub readonly builds: List<Size>,
  pub readonly logs: List<F64>,
}
  claim @builds.is_sorted()
  claim is_index_of(@times, @builds, @logs)

// The logarithms of the times that were measured.
pub spec fn logs_of(times: [Time?]) -> [F64] {
  times.filter_map(time => time).map(time => time.ln())
}

// Every build that was measured took the same time.
pub spec fn never_moves(times: [Time?]) -> Bool {
  every a in times {
    every b in times { a is none or b is none or a == b }
  }
}

// `logs` has all of those, and counting the `builds` before a build gives its position there.
pub spec fn is_index_of(times: [Time?], builds: [Size], logs: [F64]) -> Bool {
  opaque
  identical(logs, logs_of(times)) and every end in 0..=times.size {
    builds.count(build => build < end) == logs_of(times[..end]).size
  }
}

// A benchmark, reduced to a time for each build. `discarded` counts each build's warm-up.
pub data Subject {
  name: Text,
  is_control: Bool,
  series: Series,
  discarded: List<Size>,
  // What its times were divided by, if they're relative.
  yardstick: Yardstick? = none,
}

// A control, with its own time in each build.
pub data Yardstick { name: Text, times: List<Time?> }

pub fn Series.new(take times: List<Time?>) -> Series {
  claim identical(result.times, old times)

  var builds = List<Size>(), logs = List<F64>()
  for build, measured in times {
    invariant builds.is_sorted() and builds.all(earlier => earlier < build)
    invariant identical(logs, logs_of(times[..build])) and builds.size == logs.size

    if measured is some(time) {
      builds.push(build)
      logs.push(time.ln())
    }
  }

  Series { times, builds, logs }
}

// Those of a control's times that go with one of the benchmark's.
pub spec fn times_alongside(control: [Time?], benchmark: [Time?]) -> [Time?] {
  List.filled_by(control.size, build => {
    if is_first_since_run(control, benchmark, build) { control[build] } else { none }
  })
}

// The benchmark was run in this build, or in an earlier one and the control hasn't been since.
spec fn is_first_since_run(control: [Time?], benchmark: [Time?], build: Int) -> Bool {
  decreases max(build + 1, 0)

  0 <= build < min(control.size, benchmark.size)
    and (benchmark[build] is not none
      or (build > 0
        and control[build - 1] is none
        and is_first_since_run(control, benchmark, build - 1)))
}

// Returns a control with just its first time from each of the benchmark's measured builds on. What
// the machine did between those can't have moved the benchmark.
pub fn Subject.alongside(self, benchmark: Series) -> Subject {
  require @series.times.size == benchmark.times.size
  claim result.name == @name
  claim identical(result.series.times, times_alongside(@series.times, benchmark.times))

  var times = List<Time?>(), is_due = false
  for build, time in @series.times {
    invariant is_due
      == (build > 0
        and @series.times[build - 1] is none
        and is_first_since_run(@series.times, benchmark.times, build - 1))
    invariant identical(times, times_alongside(@series.times, benchmark.times)[..build])

    if benchmark.times[build] is not none { is_due = true }
    times.push(if is_due { time } else { none })
    if time is not none { is_due = false }
  }

  Subject { name: @name, is_control: @is_control, series: Series(times), discarded: @discarded }
}

// Counts the measured builds before this one, which gives its position in `builds` and `logs`.
pub fn Series.position(self, build: Size) -> Size {
  claim result == @builds.count(measured => measured < build)
  claim every i, measured in @builds { (measured < build) == (i < result) }

  @builds.partition_point(measured => measured < build)
}

// Counts the measured builds in start..end. There are none if the end comes first.
pub fn Series.measured_in(self, start: Size, end: Size) -> Size {
  max(@position(end) - @position(start), 0)
}

// Returns the times that were measured in builds start..end.
pub fn Series.times_in(self, start: Size, end: Size) -> List<F64> {
  @times[start..end].filter_map(time => time)
}

// Returns the logarithms of the times in builds start..end.
pub fn Series.logs_in(self, start: Size, end: Size) -> [F64] {
  claim if start <= end <= @times.size { identical(result, logs_of(@times[start..end])) }

  proof finds_range(@times, @builds, @logs, start, end)
  @logs[@position(start)..@position(end)]
}

// Returns the logarithm that goes with each of a control's in builds start..end, which is the
// latest one by then. The control has to be alongside this series.
pub fn Series.logs_beside(self, control: Series, start: Size, end: Size) -> List<F64> {
  var at = @position(start)
  control.builds[control.position(start)..control.position(end)].map(build => {
    while at < @builds.size and @builds[at] <= build { at += 1 }
    @logs[at - 1]
  })
}

// Returns how far each of those is above the control's. The machine drops out of that.
pub fn Series.leads_over(self, control: Series, start: Size, end: Size) -> List<F64> {
  (own, theirs) = (@logs_beside(control, start, end), control.logs_in(start, end))
  List.filled_by(own.size, i => own[i] - theirs[i])
}

// Estimates the noise in builds start..end.
pub fn Series.noise_in(self, start: Size, end: Size) -> F64 {
  noise_around(@logs, @position(start), @position(end))
}

// Estimates the noise in logs[from..to]. A short range borrows builds from around it, since a few
// builds can agree by luck.
pub fn noise_around(logs: [F64], from: Size, to: Size) -> F64 {
  count = min(max(to - from, noise_sample), logs.size)
  first = ((from + to - count) / 2).clamp(0, logs.size - count)
  nearby = logs[max(first - border_sample, 0)..min(first + count + border_sample, logs.size)]
  noise_among(logs[first..first + count], nearby)
}

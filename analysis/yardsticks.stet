// Divides times by a yardstick's, build by build, which takes the machine out of them.
import ./series { Series, Subject, Time, Yardstick, never_moves }
import ./stats
import ./stretches { Stretch }

// Two quotients that are within this fraction of each other differ only by rounding. The medians
// and the division can each add a few times 1e-16.
const rounding = 1e-14

// How a yardstick's own median changed from one of a shift's stretches to the other, as a fraction.
pub data YardstickChange { name: Text, size: F64 }

// A build has a relative time just when it has both a time and the yardstick's. That's their
// quotient, to within rounding.
pub spec fn are_quotients(relative_times: [Time?], times: [Time?], yardstick: [Time?]) -> Bool {
  opaque
  relative_times.size == times.size
    and yardstick.size == times.size
    and (every build in 0..times.size {
      if times[build] is some(time) and yardstick[build] is some(unit) {
        is_about(relative_times[build], time / unit)
      } else {
        relative_times[build] is none
      }
    })
    and (not keeps_ratio(times, yardstick) or never_moves(relative_times))
}

// The quotient is the same in every build that has both times.
pub spec fn keeps_ratio(times: [Time?], yardstick: [Time?]) -> Bool {
  every a in 0..min(times.size, yardstick.size) {
    every b in 0..min(times.size, yardstick.size) {
      if (times[a], yardstick[a], times[b], yardstick[b])
          is (some(first), some(unit), some(second), some(other)) {
        first / unit == second / other
      }
    }
  }
}

spec fn is_about(time: Time?, exact: F64) -> Bool {
  time is some(t) and exact * (1.0 - 1e-14) <= t <= exact * (1.0 + 1e-14)
}

// The change is that of the yardstick's median from one stretch to the other, over the builds that
// have a relative time.
pub spec fn is_own_change(
  change: YardstickChange?,
  name: Text,
  yardstick: [Time?],
  relative_times: [Time?],
  before: Stretch,
  after: Stretch,
) -> Bool {
  opaque
  if yardstick.size > Size.max_items() { return false }
  from = stats.middle_of(times_with(yardstick, relative_times, before.start, before.end))
  to = stats.middle_of(times_with(yardstick, relative_times, after.start, after.end))
  change is some(own) and own.name == name and identical(own.size, (to - from) / from)
}

spec fn times_with(yardstick: [Time?], relative_times: [Time?], start: Int, end: Int) -> [F64] {
  decreases max(end, 0)
  claim result.size <= max(min(end, yardstick.size), 0)

  if not (0 <= start < end <= min(yardstick.size, relative_times.size)) { return [] }
  earlier = times_with(yardstick, relative_times, start, end - 1)
  if relative_times[end - 1] is not none and yardstick[end - 1] is some(time) {
    earlier + [F64(time)]
  } else {
    earlier
  }
}

// There's a change just if the subject has a yardstick, and it's that one's own.
pub spec fn is_yardstick_change(
  change: YardstickChange?,
  subject: Subject,
  before: Stretch,
  after: Stretch,
) -> Bool {
  yardstick = subject.yardstick else return change is none
  is_own_change(change, yardstick.name, yardstick.times, subject.series.times, before, after)
}

// Counts the builds before `end` that have a time, but none for the yardstick.
pub spec fn lost_builds(times: [Time?], yardstick: [Time?], end: Int) -> Int {
  decreases max(end, 0)

  if not (0 < end <= min(times.size, yardstick.size)) { return 0 }
  is_lost = times[end - 1] is not none and yardstick[end - 1] is none
  lost_builds(times, yardstick, end - 1) + if is_lost { 1 } else { 0 }
}

// Some build has both times.
pub spec fn share_a_build(times: [Time?], yardstick: [Time?]) -> Bool {
  opaque
  any build in 0..min(times.size, yardstick.size) {
    times[build] is not none and yardstick[build] is not none
  }
}

// Every quotient is positive and finite.
pub spec fn can_divide(times: [Time?], yardstick: [Time?]) -> Bool {
  opaque
  every build in 0..min(times.size, yardstick.size) {
    if times[build] is some(time) and yardstick[build] is some(unit) {
      0.0 < time / unit <= F64.max_value()
    }
  }
}

// Returns the benchmark or control with its relative times in place of its own.
pub fn relative(subject: Subject, yardstick: Subject) -> Subject {
  claim result.name == subject.name and result.is_control == subject.is_control
  claim result.discarded == subject.discarded
  claim are_quotients(result.series.times, subject.series.times, yardstick.series.times)
  claim result.yardstick is some(unit)
    and unit.name == yardstick.name
    and identical(unit.times, yardstick.series.times)

  Subject {
    name: subject.name,
    is_control: subject.is_control,
    series: Series(evened(quotients(subject.series.times, yardstick.series.times))),
    discarded: subject.discarded,
    yardstick: Yardstick { name: yardstick.name, times: yardstick.series.times },
  }
}

// Returns none if the subject has no yardstick.
pub fn yardstick_change(subject: Subject, before: Stretch, after: Stretch) -> YardstickChange? {
  claim is_yardstick_change(result, subject, before, after)

  yardstick = try subject.yardstick
  from = stats.median(times_used(yardstick.times, subject.series.times, before))
  to = stats.median(times_used(yardstick.times, subject.series.times, after))
  YardstickChange { name: yardstick.name, size: (to - from) / from }
}

// Returns the yardstick's times in those of the stretch's builds that have a relative time.
fn times_used(yardstick: [Time?], relative_times: [Time?], stretch: Stretch) -> List<F64> {
  require stretch.end <= min(yardstick.size, relative_times.size)
  claim identical(result, times_with(yardstick, relative_times, stretch.start, stretch.end))

  var used = List<F64>()
  for build in stretch.start..stretch.end {
    if relative_times[build] is not none and yardstick[build] is some(time) { used.push(time) }
  }

  used
}

// A build only has a quotient if both were run in it. The next build may have had another runner.
fn quotients(times: [Time?], yardstick: [Time?]) -> List<Time?> {
  require times.size == yardstick.size

  List.filled_by(times.size, build => {
    (time, unit) = (try times[build], try yardstick[build])
    some(Time.of(time / unit) else panic("a quotient that's out of range has been refused"))
  })
}

// Gives the times that differ only by rounding one value, which is the middle one of them. On
// runners of different speeds, the same cost comes out with different last digits. Those would pass
// for the tick of a very fine timer, and so hide the noise of a coarse one.
fn evened(times: [Time?]) -> List<Time?> {
  claim result.size == times.size and every build, measured in times {
    if measured is some(time) { is_about(result[build], time) } else { result[build] is none }
  }

  claim if never_moves(times) { never_moves(result) }

  ordered = times.filter_map(time => time).sorted()
  times.map(time => some(middle_near(ordered, try time)))
}

fn middle_near(ordered: [Time], time: Time) -> Time {
  proved require ordered.is_sorted() and ordered.has(time)
  claim is_about(result, time)

  (low, high) = (time * (1.0 - rounding), time * (1.0 + rounding))
  prove low <= time <= high
  first = ordered.partition_point(other => other < low)
  end = ordered.partition_point(other => other <= high)
  prove every i, other in ordered { (other < low) == (i < first) }
  prove every i, other in ordered { (other <= high) == (i < end) }
  ordered[(first + end) / 2]
}

// Counts the builds that have a time, but none for the yardstick.
pub fn count_left_out(times: [Time?], yardstick: [Time?]) -> Size {
  require times.size == yardstick.size
  claim result == lost_builds(times, yardstick, times.size)

  var count = 0
  for build, time in times {
    if time is not none and yardstick[build] is none { count += 1 }
  }

  count
}

pub fn were_run_together(times: [Time?], yardstick: [Time?]) -> Bool {
  require times.size == yardstick.size
  claim result == share_a_build(times, yardstick)

  for build, time in times {
    if time is not none and yardstick[build] is not none { return true }
  }

  false
}

// Returns the first build whose quotient is too large or too small to be a time.
pub fn find_bad_quotient(times: [Time?], yardstick: [Time?]) -> Size? {
  require times.size == yardstick.size
  claim (result is none) == can_divide(times, yardstick)

  for build, measured in times {
    if measured is some(time) and yardstick[build] is some(unit) and Time.of(time / unit) is none {
      return build
    }
  }

  none
}

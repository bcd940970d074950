// Divides times by a yardstick's, build by build, which takes the machine out of them.
import ./series { Series, Subject, Time, Yardstick }
import ./stats
import ./stretches { Stretch }

// Two quotients that are within this fraction of each other differ only by rounding. The medians
// and the division can each add a few times 1e-16.
const rounding = 1e-14

// How a yardstick's own median changed from one of a shift's stretches to the other, as a fraction.
pub data YardstickChange { name: Text, size: F64 }

// Returns the benchmark or control with its relative times in place of its own.
pub fn relative(subject: Subject, yardstick: Subject) -> Subject {
  Subject {
    name: subject.name,
    is_control: subject.is_control,
    series: Series(evened(quotients(subject.series.times, yardstick.series.times))),
    discarded: subject.discarded,
    yardstick: Yardstick { name: yardstick.name, times: yardstick.series.times },
  }
}

// Returns none if the subject has no yardstick.
pub fn yardstick_change(subject: Subject, before: Stretch, after: Stretch) -> YardstickChange? {
  yardstick = try subject.yardstick
  from = stats.median(times_used(yardstick.times, subject.series.times, before))
  to = stats.median(times_used(yardstick.times, subject.series.times, after))
  YardstickChange { name: yardstick.name, size: (to - from) / from }
}

// Returns the yardstick's times in those of the stretch's builds that have a relative time.
fn times_used(yardstick: [Time?], relative_times: [Time?], stretch: Stretch) -> List<F64> {
  var used = List<F64>()
  for build in stretch.start..stretch.end {
    if relative_times[build] is not none and yardstick[build] is some(time) { used.push(time) }
  }

  used
}

// A build only has a quotient if both were run in it. The next build may have had another runner.
fn quotients(times: [Time?], yardstick: [Time?]) -> List<Time?> {
  require times.size == yardstick.size

  List.filled_by(times.size, build => {
    (time, unit) = (try times[build], try yardstick[build])
    some(Time.of(time / unit) else panic("a quotient that's out of range has been refused"))
  })
}

// Gives the times that differ only by rounding one value, which is the middle one of them. On
// runners of different speeds, the same cost comes out with different last digits. Those would pass
// for the tick of a very fine timer, and so hide the noise of a coarse one.
fn evened(times: [Time?]) -> List<Time?> {
  ordered = times.filter_map(time => time).sorted()
  times.map(measured => {
    time = try measured
    first = ordered.partition_point(other => other < time * (1.0 - rounding))
    end = ordered.partition_point(other => other <= time * (1.0 + rounding))
    some(ordered[(first + end) / 2])
  })
}

// Counts the builds that have a time, but none for the yardstick.
pub fn count_left_out(times: [Time?], yardstick: [Time?]) -> Size {
  require times.size == yardstick.size

  var count = 0
  for build, time in times {
    if time is not none and yardstick[build] is none { count += 1 }
  }

  count
}

// Returns the first build whose quotient is too large or too small to be a time.
pub fn find_bad_quotient(times: [Time?], yardstick: [Time?]) -> Size? {
  require times.size == yardstick.size

  for build, measured in times {
    if measured is some(time) and yardstick[build] is some(unit) and Time.of(time / unit) is none {
      return build
    }
  }

  none
}

// One outlying build can't take a stretch's median outside the range of the other builds.
part of proved

proof fn no_room_for_a_shift(
  history: History,
  histories: [History],
  options: Options,
  low: F64,
  high: F64,
) {
  require is_flagged(history, options), is_based_on(history, histories, options)
  require is_narrow(low, high, options.min_size)
  require history.stretches.size <= 1
    or every stretch in history.stretches { low <= stretch.median <= high }
  claim is_quiet(history, histories)

  prove every shift in history.shifts {
    ((shift.after.median - shift.before.median) / shift.before.median).abs() < options.min_size
  }
}

proof fn medians_within(stretches: [Stretch], times: [Time?], odd: Int, low: F64, high: F64) {
  claim every stretch in stretches {
    if describes(stretch, times)
        and stretch.measured >= 3
        and others_within(times, odd, low, high) {
      low <= stretch.median <= high
    }
  } by {
    median_within(stretch, times, odd, low, high)
  }
}

// At least two builds are on each side of the median, and only one of them can be the odd one.
proof fn median_within(stretch: Stretch, times: [Time?], odd: Int, low: F64, high: F64) {
  claim if describes(stretch, times)
      and stretch.measured >= 3
      and others_within(times, odd, low, high) {
    low <= stretch.median <= high
  }

  if describes(stretch, times) and others_within(times, odd, low, high) {
    at_most_one_beyond(
      times[stretch.start..stretch.end],
      odd - stretch.start,
      low,
      high,
      stretch.median,
    )
  }
}

proof fn at_most_one_beyond(times: [Time?], odd: Int, low: F64, high: F64, level: F64) {
  require others_within(times, odd, low, high)

  spec allowed = if 0 <= odd < times.size { 1 } else { 0 }
  claim low <= level or times.count(time => time is some(t) and t <= level) <= allowed
  claim level <= high or times.count(time => time is some(t) and t >= level) <= allowed

  if times.size > 0 {
    at_most_one_beyond(times[..times.size - 1], odd, low, high, level)
  }
}

// Lemmas about ranges of builds.
import ../analysis/series { Time, is_index_of, logs_of }
import ../analysis/stretches { Stretch }

// A range of a series' logarithms is just those of the times in that range of builds.
pub proof fn finds_range(times: [Time?], builds: [Size], logs: [F64], start: Size, end: Size) {
  require is_index_of(times, builds, logs)

  spec from = builds.count(build => build < start)
  spec to = builds.count(build => build < end)
  claim if start <= end <= times.size {
    from <= to <= logs.size and identical(logs[from..to], logs_of(times[start..end]))
  }

  if start <= end <= times.size {
    prove from == logs_of(times[..start]).size and to == logs_of(times[..end]).size by {
      unfold is_index_of(times, builds, logs) 1
    }

    // The logarithms split at both ends of the range, just as the times do.
    logs_join(times[..start], times[start..end])
    logs_join(times[..end], times[end..])
  }
}

proof fn logs_join(a: [Time?], b: [Time?]) {
  claim identical(logs_of(a + b), logs_of(a) + logs_of(b))
}

// Leaving out the builds that weren't measured changes no count of those that were.
pub proof fn counts_agree(times: [Time?], level: F64) {
  spec measured = times.filter_map(time => time)
  claim measured.count(t => t <= level) == times.count(time => time is some(t) and t <= level)
  claim measured.count(t => t >= level) == times.count(time => time is some(t) and t >= level)

  if times.size > 0 { counts_agree(times[..times.size - 1], level) }
}

// Stretches that follow one another are in order, so no build is in two of them.
pub proof fn cover_is_ordered(stretches: [Stretch]) {
  require every stretch in stretches { stretch.start < stretch.end }
  require every i in 1..stretches.size { stretches[i - 1].end == stretches[i].start }
  claim every j in 0..stretches.size {
    every i in 0..j { stretches[i].end <= stretches[j].start }
  }

  if stretches.size > 1 { cover_is_ordered(stretches[..stretches.size - 1]) }
}

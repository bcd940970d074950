// A range of a series' logarithms is just those of the times in that range of builds.
part of series

proof fn finds_range(times: [Time?], builds: [Size], logs: [F64], start: Size, end: Size) {
  require is_index_of(times, builds, logs)

  spec from = builds.count(build => build < start)
  spec to = builds.count(build => build < end)
  claim if start <= end <= times.size {
    from <= to <= logs.size and identical(logs[from..to], logs_of(times[start..end]))
  }

  if start <= end <= times.size {
    prove from == logs_of(times[..start]).size and to == logs_of(times[..end]).size by {
      unfold is_index_of(times, builds, logs) 1
    }

    logs_join(times[..start], times[start..end])
    logs_join(times[..end], times[end..])
  }
}

proof fn logs_join(a: [Time?], b: [Time?]) {
  claim identical(logs_of(a + b), logs_of(a) + logs_of(b))
}

// If the times never move, then nor do their logarithms.
pub proof fn same_logs_of(times: [Time?]) {
  claim if never_moves(times) { stats.are_same(logs_of(times)) }
}

pub proof fn has_same_logs(series: Series) {
  claim if never_moves(series.times) { stats.are_same(series.logs) }
}

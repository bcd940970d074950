// Divides times by a yardstick's, build by build, which takes the machine out of them.
import ./series { Time }

// Counts the builds in which both were run.
pub fn shared_builds(times: [Time?], yardstick: [Time?]) -> Size {
  require times.size == yardstick.size

  var count = 0
  for build, time in times {
    if time is not none and yardstick[build] is not none { count += 1 }
  }

  count
}

// Returns the first build whose quotient is too large or too small to be a time.
pub fn find_bad_quotient(times: [Time?], yardstick: [Time?]) -> Size? {
  require times.size == yardstick.size

  for build, measured in times {
    if measured is some(time) and yardstick[build] is some(unit) and Time.of(time / unit) is none {
      return build
    }
  }

  none
}

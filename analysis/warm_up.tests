test "slow measurements at the start are discarded" {
  warm = without_warm_up([300.0, 180.0, 120.0, 101.0, 99.0, 100.0, 101.0, 99.0], :automatic)
  expect warm == WarmTime { time: 100.0, discarded: 3 }
}

test "a build that starts warm keeps everything" {
  expect without_warm_up([101.0, 99.0, 100.0, 102.0, 98.0], :automatic)
    == WarmTime { time: 100.0, discarded: 0 }
  expect without_warm_up([5.0], :automatic) == WarmTime { time: 5.0, discarded: 0 }
}

test "a slow measurement after a warm one isn't warm-up" {
  warm = without_warm_up([100.0, 900.0, 100.0, 100.0, 100.0, 100.0], :automatic)
  expect warm == WarmTime { time: 100.0, discarded: 0 }
}

test "a warm-up that's most of the build still doesn't set its time" {
  warm = without_warm_up(List.filled(7, 200.0) + List.filled(3, 100.0), :automatic)
  expect warm == WarmTime { time: 100.0, discarded: 5 }
}

test "a fixed warm-up is discarded whatever it looks like" {
  expect without_warm_up([1.0, 1.0, 1.0, 7.0], :first(3)) == WarmTime { time: 7.0, discarded: 3 }
  expect without_warm_up([9.0, 9.0, 1.0], :first(0)) == WarmTime { time: 9.0, discarded: 0 }
}

test "a build has no time if the warm-up leaves nothing" {
  expect without_warm_up([], each(WarmUp.automatic, WarmUp.first(0))) is none
  expect without_warm_up([1.0, 2.0], :first(2)) is none
}

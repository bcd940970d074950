test "slow measurements at the start are discarded" {
  level = level_of([300.0, 180.0, 120.0, 101.0, 99.0, 100.0, 101.0, 99.0], :automatic)
  expect level == Level { time: 100.0, discarded: 3 }
}

test "a build that starts warm keeps everything" {
  expect level_of([101.0, 99.0, 100.0, 102.0, 98.0], :automatic)
    == Level { time: 100.0, discarded: 0 }
  expect level_of([5.0], :automatic) == Level { time: 5.0, discarded: 0 }
}

test "a slow measurement after a warm one isn't warm-up" {
  level = level_of([100.0, 900.0, 100.0, 100.0, 100.0, 100.0], :automatic)
  expect level == Level { time: 100.0, discarded: 0 }
}

test "a warm-up that's most of the build still doesn't set its level" {
  level = level_of(List.filled(7, 200.0) + List.filled(3, 100.0), :automatic)
  expect level == Level { time: 100.0, discarded: 5 }
}

test "a fixed warm-up is discarded whatever it looks like" {
  expect level_of([1.0, 1.0, 1.0, 7.0], :first(3)) == Level { time: 7.0, discarded: 3 }
  expect level_of([9.0, 9.0, 1.0], :first(0)) == Level { time: 9.0, discarded: 0 }
}

test "there's no level if nothing is left" {
  expect level_of([], each(WarmUp.automatic, WarmUp.first(0))) is none
  expect level_of([1.0, 2.0], :first(2)) is none
}

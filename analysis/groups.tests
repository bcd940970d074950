import ./stretches { Stretch }

// Grouping only looks at a shift's benchmark and its builds.
fn shift(
  benchmark: Str,
  earliest: Size,
  began: Size,
  latest: Size,
  is_gradual: Bool = false,
) -> Shift {
  any_stretch = Stretch { start: 0, end: 3, measured: 3, median: 1.0, noise: 0.0 }
  Shift {
    benchmark,
    began,
    earliest,
    latest,
    is_gradual,
    before: any_stretch,
    after: any_stretch,
    size: 0.1,
    cause: :unknown,
    controls: [],
  }
}

fn grouped(shifts: [Shift]) -> List<Text> {
  group_shifts(shifts).map(group => {
    "{group.earliest}-{group.latest} {group.shifts.map(member => member.benchmark).join(" ")}"
  })
}

test "shifts that share a build are together, and narrow down where it was" {
  expect grouped([shift("a", 10, 11, 14), shift("b", 12, 13, 15)]) == ["12-14 a b"]
}

test "shifts in neighboring builds are apart, oldest first" {
  expect grouped([shift("a", 11, 11, 11), shift("b", 10, 10, 10)]) == ["10-10 b", "11-11 a"]
}

test "a vague shift joins the nearer of two sharp ones" {
  shifts = [shift("vague", 8, 14, 16), shift("a", 10, 10, 10), shift("b", 15, 15, 15)]
  expect grouped(shifts) == ["10-10 a", "15-15 vague b"]
}

test "a gradual shift is only together with gradual ones that mostly overlap it" {
  gradual = shift("a", 10, 10, 100, true)
  expect grouped([gradual, shift("b", 20, 20, 105, true)]) == ["20-100 a b"]
  expect grouped([gradual, shift("b", 95, 95, 200, true)]).size == 2
  expect grouped([gradual, shift("b", 50, 50, 50)]).size == 2
}

test "half of a gradual shift's builds is just enough to join a group" {
  gradual = shift("a", 10, 10, 50, true)
  expect grouped([gradual, shift("b", 21, 21, 80, true)]) == ["21-50 a b"]
  expect grouped([gradual, shift("b", 22, 22, 81, true)]).size == 2
}

type Name = a | b | c
type Few = Size where it <= 6

test "each shift is in one group, whose builds it could have come in" (
  drawn: List<(Name, Few, Few, Few, Bool)>,
) {
  shifts = drawn.map(((name, start, early, late, is_gradual)) => {
    shift(name.name, start, start + early, start + early + late, is_gradual)
  })

  groups = group_shifts(shifts)
  members = groups.flat_map(group => group.shifts)
  expect members.size == shifts.size
  for one in shifts {
    expect members.count(m => m == one) == shifts.count(s => s == one)
  }

  for group in groups {
    expect Set.of(group.shifts.map(member => member.benchmark)).size == group.shifts.size
    for member in group.shifts {
      expect member.earliest <= group.earliest <= group.latest <= member.latest
      expect member.is_gradual == group.is_gradual
    }
  }
}

// Finds which benchmarks moved together.
import ./shifts { Shift }

// Shifts of different benchmarks that could all have come in builds earliest..=latest. They're
// either all gradual or all sudden, but may differ in direction and in cause.
pub data Group { earliest: Size, latest: Size, is_gradual: Bool, shifts: List<Shift> }

// A group that's being put together. Its members are positions in the list of shifts, by benchmark.
data Draft { earliest: Size, latest: Size, is_gradual: Bool, members: Map<Text, Size> }

// Puts each shift in one group, alone if need be. The groups are oldest first, and each keeps its
// shifts in the order they were given.
pub fn group_shifts(shifts: [Shift]) -> List<Group> {
  // The shifts that are best pinned down go first, so that a vague one can't tie two of them
  // together, and can choose the nearer.
  order = List.filled_by(shifts.size, i => i).sorted_by(i => shifts[i].latest - shifts[i].earliest)
  var drafts = List<Draft>()
  for i in order {
    shift = shifts[i]
    if nearest_draft(drafts, shift) is some(at) {
      drafts[at].add(shift, i)
    } else {
      drafts.push(Draft {
        earliest: shift.earliest,
        latest: shift.latest,
        is_gradual: shift.is_gradual,
        members: Map.of_pairs([(shift.benchmark, i)]),
      })
    }
  }

  drafts.sort_by(draft => (draft.earliest, draft.latest))
  drafts.map(draft => Group {
    earliest: draft.earliest,
    latest: draft.latest,
    is_gradual: draft.is_gradual,
    shifts: draft.members.values().sorted().map(i => shifts[i]),
  })
}

// Of the drafts that the shift could join, returns the position of the nearest to where it began.
fn nearest_draft(drafts: [Draft], shift: Shift) -> Size? {
  var nearest: Size? = none, least = Int.max_value()
  for at, draft in drafts {
    distance = max(max(draft.earliest - shift.began, shift.began - draft.latest), 0)
    if distance < least and draft.admits(shift) { (nearest, least) = (at, distance) }
  }

  nearest
}

fn Draft.admits(self, shift: Shift) -> Bool {
  shared_builds = min(@latest, shift.latest) - max(@earliest, shift.earliest) + 1

  // Two long drifts that barely touch didn't move together.
  needed = if @is_gradual { (shift.latest - shift.earliest + 1).ceil_div(2) } else { 1 }
  @is_gradual == shift.is_gradual and shared_builds >= needed and not @members.has(shift.benchmark)
}

fn Draft.add(edit self, shift: Shift, position: Size) {
  @earliest = max(@earliest, shift.earliest)
  @latest = min(@latest, shift.latest)
  @members[shift.benchmark] = position
}

// Finds which benchmarks moved together.
import ./shifts { Shift }

// Shifts of different benchmarks that could all have come in builds earliest..=latest. They're
// either all gradual or all sudden, but may differ in direction and in cause.
pub data Group { earliest: Size, latest: Size, is_gradual: Bool, shifts: List<Shift> }

// A group that's being put together. Its members are positions in the list of shifts, by benchmark.
data Draft { earliest: Size, latest: Size, is_gradual: Bool, members: Map<Text, Size> }

// The groups have all of these shifts and no others, each just once, and are oldest first.
pub spec fn are_groups_of(groups: [Group], shifts: [Shift]) -> Bool {
  groups.sum(group => group.shifts.size) == shifts.size
    and (every shift in shifts { groups.any(group => has_shift(group.shifts, shift)) })
    and (every group in groups { group.shifts.all(member => has_shift(shifts, member)) })
    and (every group in groups { is_together(group) })
    and every i in 1..groups.size { groups[i - 1].earliest <= groups[i].earliest }
}

spec fn has_shift(shifts: [Shift], shift: Shift) -> Bool {
  shifts.any(other => identical(other, shift))
}

// There's at least one build in the group, and each of its shifts could have come in any of them.
spec fn is_together(group: Group) -> Bool {
  group.shifts.size > 0 and group.earliest <= group.latest and every member in group.shifts {
    member.earliest <= group.earliest
      and group.latest <= member.latest
      and member.is_gradual == group.is_gradual
  }
}

// Puts each shift in one group, alone if need be. The groups are oldest first, and each keeps its
// shifts in the order they were given.
pub fn group_shifts(shifts: [Shift]) -> List<Group> {
  proved require every shift in shifts { shift.earliest <= shift.latest }
  claim are_groups_of(result, shifts)

  // The shifts that are best pinned down go first, so that a vague one can't tie two of them
  // together, and can choose the nearer.
  order = List.filled_by(shifts.size, i => i).sorted_by(i => shifts[i].latest - shifts[i].earliest)
  var drafts = List<Draft>()
  for done, i in order {
    invariant drafts.sum(draft => draft.members.size) == done
    invariant every draft in drafts { is_sound(draft, shifts) }
    invariant every k in order[..done] {
      drafts.any(draft => draft.members.get(shifts[k].benchmark) == k)
    }

    shift = shifts[i]
    if nearest_draft(drafts, shift) is some(at) {
      drafts[at].add(shift, i)
    } else {
      drafts.push(Draft {
        earliest: shift.earliest,
        latest: shift.latest,
        is_gradual: shift.is_gradual,
        members: Map.of_pairs([(shift.benchmark, i)]),
      })
    }
  }

  drafts.sort_by(draft => (draft.earliest, draft.latest))
  prove every k in 0..shifts.size { order.has(k) }
  prove every k in 0..shifts.size {
    drafts.any(draft => draft.members.get(shifts[k].benchmark) == k)
  }

  drafts.map(draft => draft.group(shifts))
}

spec fn is_sound(draft: Draft, shifts: [Shift]) -> Bool {
  draft.members.size > 0 and draft.earliest <= draft.latest and every _, i in draft.members {
    i < shifts.size
      and shifts[i].earliest <= draft.earliest
      and draft.latest <= shifts[i].latest
      and shifts[i].is_gradual == draft.is_gradual
  }
}

fn Draft.group(self, shifts: [Shift]) -> Group {
  claim result.earliest == @earliest and result.shifts.size == @members.size
  claim every _, i in @members { has_shift(result.shifts, shifts[i]) }
  claim result.shifts.all(member => has_shift(shifts, member))
  claim if is_sound(self, shifts) { is_together(result) }

  Group {
    earliest: @earliest,
    latest: @latest,
    is_gradual: @is_gradual,
    shifts: @members.values().sorted().map(i => shifts[i]),
  }
}

// Of the drafts that the shift could join, returns the position of the nearest to where it began.
fn nearest_draft(drafts: [Draft], shift: Shift) -> Size? {
  claim if result is some(at) { at < drafts.size and drafts[at].admits(shift) }

  var nearest: Size? = none, least = Int.max_value()
  for at, draft in drafts {
    distance = max(max(draft.earliest - shift.began, shift.began - draft.latest), 0)
    if distance < least and draft.admits(shift) { (nearest, least) = (at, distance) }
  }

  nearest
}

fn Draft.admits(self, shift: Shift) -> Bool {
  shared_builds = min(@latest, shift.latest) - max(@earliest, shift.earliest) + 1

  // Two long gradual shifts that barely touch didn't move together.
  needed = if @is_gradual { (shift.latest - shift.earliest + 1).ceil_div(2) } else { 1 }
  @is_gradual == shift.is_gradual and shared_builds >= needed and not @members.has(shift.benchmark)
}

fn Draft.add(edit self, shift: Shift, position: Size) {
  @earliest = max(@earliest, shift.earliest)
  @latest = min(@latest, shift.latest)
  @members[shift.benchmark] = position
}

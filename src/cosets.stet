// A normal subgroup's cosets are a winning sorting, and every winning sorting is of that kind.
import ./group { Group }
import ./sorting { Sorting, can_be_won }
import ./subgroup { Subset, coset, holds, is_normal, is_subgroup, size_of }

pub fn sort(group: Group, normal: Subset, lane_count: Size) -> Sorting {
  proved require is_normal(group, normal) and lane_count * size_of(normal) == group.size()
  claim result.lane_count == lane_count and result.is_winning(group)
  claim lane_of(result, group.identity) == normal
  claim never panics

  var sorting = Sorting.new(group.size(), lane_count), lane: Size = 0
  for leader in 0..group.size() {
    invariant sorting.lane_count == lane_count and has_cosets(group, normal, sorting.lanes, lane)

    if sorting.lanes[leader] is not none { continue }

    spec before = sorting.lanes
    proof lane_is_left(group, normal, before, lane, lane_count, leader)
    fill_lane(edit sorting, group, normal, leader, lane)
    proof one_more_coset(group, normal, before, sorting.lanes, leader, lane)
    lane += 1
  }

  proof cosets_win(group, normal, sorting, lane)
  prove every a in 0..group.size() { lane_of(sorting, group.identity)[a] == normal[a] }
  sorting
}

fn fill_lane(edit sorting: Sorting, group: Group, normal: Subset, leader: Size, lane: Size) {
  proved require sorting.lanes.size == group.size() and normal.size == group.size()
  proved require group.has(leader) and lane < sorting.lane_count
  claim sorting.lane_count == old sorting.lane_count
  claim is_moved(coset(group, leader, normal), lane, old sorting.lanes, sorting.lanes)

  for element, is_member in normal {
    invariant every a in 0..group.size() {
      member = group.product(group.inverse_of(leader), a)
      sorting.lanes[a]
        == if member < element and normal[member] { some(lane) } else { (old sorting.lanes)[a] }
    }

    prove every a in 0..group.size() {
      (a == group.product(leader, element))
        == (group.product(group.inverse_of(leader), a) == element)
    } by {
      group.cancels(leader, a)
    }

    if is_member { sorting.place(group.times(leader, element), lane) }
  }
}

spec fn is_moved(moved: [Bool], lane: Size, before: [Size?], after: [Size?]) -> Bool {
  before.size == moved.size and after.size == moved.size and every a in 0..moved.size {
    after[a] == if moved[a] { some(lane) } else { before[a] }
  }
}

// Each of the first `count` lanes holds one coset, and the other elements are unsorted.
spec fn has_cosets(group: Group, normal: [Bool], lanes: [Size?], count: Size) -> Bool {
  lanes.size == group.size()
    and size_of(sorted(lanes)) == count * size_of(normal)
    and every lane in 0..count { lanes.has(some(lane)) }
    and every place in lanes {
      if place is some(lane) { lane < count }
    }
    and every a in 0..lanes.size, b in 0..lanes.size {
      if lanes[a] is not none { (lanes[a] == lanes[b]) == coset(group, a, normal)[b] }
    }
}

spec fn sorted(lanes: [Size?]) -> [Bool] { lanes.map(place => place is not none) }

proof fn lane_is_left(
  group: Group,
  normal: [Bool],
  lanes: [Size?],
  count: Size,
  lane_count: Size,
  unsorted: Size,
) {
  require has_cosets(group, normal, lanes, count) and lane_count * size_of(normal) == group.size()
  require group.has(unsorted) and lanes[unsorted] is none
  claim count < lane_count
}

proof fn one_more_coset(
  group: Group,
  normal: [Bool],
  before: [Size?],
  after: [Size?],
  leader: Size,
  lane: Size,
) {
  require is_subgroup(group, normal) and has_cosets(group, normal, before, lane)
  require group.has(leader) and before[leader] is none and lane < group.size()
  require is_moved(coset(group, leader, normal), lane, before, after)
  claim has_cosets(group, normal, after, lane + 1) and after[leader] is not none

  added = coset(group, leader, normal)
  prove added[leader]
  prove every a in 0..group.size() {
    if added[a] { coset(group, a, normal) == added and before[a] is none }
  } by {
    any_member_leads(group, normal, leader, a)
  }

  subgroup.sizes_add(sorted(after), sorted(before), added)
}

proof fn any_member_leads(group: Group, normal: [Bool], leader: Int, member: Int) {
  require is_subgroup(group, normal) and group.has(leader)
  require holds(coset(group, leader, normal), member)
  claim coset(group, member, normal) == coset(group, leader, normal)

  (first, second) = (coset(group, leader, normal), coset(group, member, normal))
  prove every a in 0..group.size() {
    if second[a] { first[a] }
  } by {
    subgroup.stays_in_coset(
      group,
      normal,
      leader,
      member,
      group.product(group.inverse_of(member), a),
    )
  }

  // One coset lies within the other and is as large, so they're the same.
  prove second == first by {
    subgroup.coset_has_same_size(group, leader, normal)
    subgroup.coset_has_same_size(group, member, normal)  // Both have the subgroup's size.
    subgroup.part_is_smaller(second, first)  // If it left anything out, it would be smaller.
  }
}

proof fn cosets_win(group: Group, normal: [Bool], sorting: Sorting, count: Size) {
  require is_normal(group, normal) and sorting.lane_count * size_of(normal) == group.size()
  require has_cosets(group, normal, sorting.lanes, count)
  require every place in sorting.lanes { place is not none }
  claim sorting.is_winning(group)

  (lanes, rows, n) = (sorting.lanes, group.table.rows, group.size())
  prove size_of(sorted(lanes)) == n
  prove every a in 0..n, b in 0..n, c in 0..n, d in 0..n {
    if lanes[a] == lanes[c] and lanes[b] == lanes[d] { lanes[rows[a][b]] == lanes[rows[c][d]] }
  } by {
    cosets_multiply(group, normal, a, b, c, d)
  }
}

proof fn cosets_multiply(group: Group, normal: [Bool], a: Int, b: Int, c: Int, d: Int) {
  require is_normal(group, normal) and group.has(a) and group.has(b)
  require holds(coset(group, a, normal), c) and holds(coset(group, b, normal), d)
  claim coset(group, group.product(a, b), normal)[group.product(c, d)]

  // With c = a·m and d = b·n, c·d is a·b times a conjugate of m, and then times n.
  (m, n) = (group.product(group.inverse_of(a), c), group.product(group.inverse_of(b), d))
  (start, moved) = (group.product(a, b), group.conjugate(m, group.inverse_of(b)))
  prove group.product(b, moved) == group.product(m, b) by {
    group.cancels(group.inverse_of(b), b)
    group.cancels(b, m)
    group.associates(b, group.product(group.inverse_of(b), m), b)
  }

  prove group.product(start, moved) == group.product(c, b) by {
    group.associates(a, b, moved)
    group.cancels(a, c)
  }

  group.associates(c, b, n)
  group.cancels(b, d)
  subgroup.stays_in_coset(group, normal, start, start, moved)
  subgroup.stays_in_coset(group, normal, start, group.product(c, b), n)
}

pub spec fn lane_of(sorting: Sorting, element: Int) -> Subset {
  opaque

  claim result.size == sorting.lanes.size
  claim if 0 <= element < result.size {
    every a in 0..result.size { result[a] == (sorting.lanes[a] == sorting.lanes[element]) }
  }

  if not 0 <= element < sorting.lanes.size { return sorting.lanes.map(_ => false) }
  sorting.lanes.map(place => place == sorting.lanes[element])
}

// This is what the message after a win says: the identity's lane is a normal subgroup.
pub proof fn identity_lane_is_normal(group: Group, sorting: Sorting) {
  require sorting.is_winning(group)
  claim is_normal(group, lane_of(sorting, group.identity))

  identity = group.identity
  kernel = lane_of(sorting, identity)
  prove every a in 0..group.size(), b in 0..group.size() {
    if kernel[a] and kernel[b] { kernel[group.product(a, b)] }
  } by {
    lanes_multiply(group, sorting, a, b, identity, identity)
  }

  prove every a in 0..group.size(), by in 0..group.size() {
    if kernel[a] { kernel[group.conjugate(a, by)] }
  } by {
    inverse = group.inverse_of(by)
    lanes_multiply(group, sorting, by, a, by, identity)
    lanes_multiply(group, sorting, group.product(by, a), inverse, by, inverse)
  }
}

// The message goes on to say that the lanes are its cosets.
pub proof fn lane_is_coset(group: Group, sorting: Sorting, leader: Int) {
  require sorting.is_winning(group) and group.has(leader)
  claim lane_of(sorting, leader) == coset(group, leader, lane_of(sorting, group.identity))

  inverse = group.inverse_of(leader)
  prove every a in 0..group.size() {
    lane_of(sorting, leader)[a] == coset(group, leader, lane_of(sorting, group.identity))[a]
  } by {
    lanes_multiply(group, sorting, inverse, a, inverse, leader)
    lanes_multiply(group, sorting, leader, group.product(inverse, a), leader, group.identity)
  }
}

pub proof fn identity_lane_decides(group: Group, first: Sorting, second: Sorting) {
  require first.is_winning(group) and second.is_winning(group)
  require lane_of(first, group.identity) == lane_of(second, group.identity)
  claim first.groups_like(second)

  prove every a in 0..group.size(), b in 0..group.size() {
    lane_of(first, a)[b] == lane_of(second, a)[b]
  } by {
    lane_is_coset(group, first, a)
    lane_is_coset(group, second, a)  // In both, it's the same coset of the same subgroup.
  }
}

pub proof fn lanes_share_equally(group: Group, sorting: Sorting) {
  require sorting.is_winning(group)
  claim sorting.lane_count * size_of(lane_of(sorting, group.identity)) == group.size()

  count_first_lanes(group, sorting, sorting.lane_count)
}

pub proof fn fewest_and_most_lanes(group: Group) {
  claim can_be_won(group, 1) and can_be_won(group, group.size())
  claim every count: Size {
    if can_be_won(group, count) { 1 <= count <= group.size() }
  }

  whole = List.filled(group.size(), true)
  trivial = List.filled_by(group.size(), element => element == group.identity)
  prove trivial == List.filled(group.size(), false).with_item_at(group.identity, true)
  prove sort(group, whole, 1).is_winning(group)
  prove sort(group, trivial, group.size()).is_winning(group)
  prove every win: Sorting {
    if win.is_winning(group) { 1 <= win.lane_count <= group.size() }
  } by {
    lanes_share_equally(group, win)
  }
}

spec fn first_lanes(sorting: Sorting, count: Int) -> [Bool] {
  sorting.lanes.map(place => place is some(lane) and lane < count)
}

proof fn count_first_lanes(group: Group, sorting: Sorting, count: Size) {
  require sorting.is_winning(group) and count <= sorting.lane_count
  claim size_of(first_lanes(sorting, count)) == count * size_of(lane_of(sorting, group.identity))
  decreases count

  if count > 0 {
    last = Size(count - 1)
    prove sorting.lanes.has(some(last))
    leader = sorting.lanes.find(some(last)) else 0
    count_first_lanes(group, sorting, last)
    lane_is_coset(group, sorting, leader)
    subgroup.coset_has_same_size(group, leader, lane_of(sorting, group.identity))
    subgroup.sizes_add(
      first_lanes(sorting, count),
      first_lanes(sorting, last),
      lane_of(sorting, leader),
    )
  }
}

proof fn lanes_multiply(group: Group, sorting: Sorting, a: Int, b: Int, c: Int, d: Int) {
  require sorting.is_winning(group)
  require group.has(a) and group.has(b) and group.has(c) and group.has(d)
  claim if sorting.lanes[a] == sorting.lanes[c] and sorting.lanes[b] == sorting.lanes[d] {
    sorting.lanes[group.product(a, b)] == sorting.lanes[group.product(c, d)]
  }

  prove group.product(a, b) == group.table.rows[a][b]
  prove group.product(c, d) == group.table.rows[c][d]
  prove every element in 0..group.size() { sorting.lanes[element] is not none }
}

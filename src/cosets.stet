// Why winning sortings and normal subgroups come to the same thing. Nothing here runs.
import ./group { Group }
import ./sorting { Sorting }
import ./subgroup { Subset, coset, is_normal, size_of }

pub spec fn lane_of(sorting: Sorting, element: Int) -> Subset {
  opaque

  claim result.size == sorting.lanes.size
  claim if 0 <= element < result.size {
    every a in 0..result.size { result[a] == (sorting.lanes[a] == sorting.lanes[element]) }
  }

  if not 0 <= element < sorting.lanes.size { return sorting.lanes.map(_ => false) }
  sorting.lanes.map(place => place == sorting.lanes[element])
}

// This is what the message after a win says: the identity's lane is a normal subgroup.
pub proof fn identity_lane_is_normal(group: Group, sorting: Sorting) {
  require sorting.is_winning(group)
  claim is_normal(group, lane_of(sorting, group.identity))

  identity = group.identity
  kernel = lane_of(sorting, identity)
  prove every a in 0..group.size(), b in 0..group.size() {
    if kernel[a] and kernel[b] { kernel[group.product(a, b)] }
  } by {
    lanes_multiply(group, sorting, a, b, identity, identity)
  }

  prove every a in 0..group.size(), by in 0..group.size() {
    if kernel[a] { kernel[group.conjugate(a, by)] }
  } by {
    inverse = group.inverse_of(by)
    lanes_multiply(group, sorting, by, a, by, identity)
    lanes_multiply(group, sorting, group.product(by, a), inverse, by, inverse)
  }
}

// The message goes on to say that the lanes are its cosets.
pub proof fn lane_is_coset(group: Group, sorting: Sorting, leader: Int) {
  require sorting.is_winning(group) and group.has(leader)
  claim lane_of(sorting, leader) == coset(group, leader, lane_of(sorting, group.identity))

  inverse = group.inverse_of(leader)
  prove every a in 0..group.size() {
    lane_of(sorting, leader)[a] == coset(group, leader, lane_of(sorting, group.identity))[a]
  } by {
    group.cancels(leader, a)
    lanes_multiply(group, sorting, inverse, a, inverse, leader)
    lanes_multiply(group, sorting, leader, group.product(inverse, a), leader, group.identity)
  }
}

pub proof fn lanes_share_equally(group: Group, sorting: Sorting) {
  require sorting.is_winning(group)
  claim sorting.lane_count * size_of(lane_of(sorting, group.identity)) == group.size()

  count_first_lanes(group, sorting, sorting.lane_count)
  prove every a in 0..group.size() { first_lanes(sorting, sorting.lane_count)[a] }
}

spec fn first_lanes(sorting: Sorting, count: Int) -> [Bool] {
  sorting.lanes.map(place => place is some(lane) and lane < count)
}

proof fn count_first_lanes(group: Group, sorting: Sorting, count: Size) {
  require sorting.is_winning(group) and count <= sorting.lane_count
  claim size_of(first_lanes(sorting, count)) == count * size_of(lane_of(sorting, group.identity))
  decreases count

  count_range(first_lanes(sorting, count), is_member => is_member)
  if count > 0 {
    last = Size(count - 1)
    prove sorting.lanes.has(some(last))
    leader = sorting.lanes.find(some(last)) else 0
    count_first_lanes(group, sorting, last)
    lane_is_coset(group, sorting, leader)
    subgroup.coset_has_same_size(group, leader, lane_of(sorting, group.identity))
    subgroup.sizes_add(
      first_lanes(sorting, count),
      first_lanes(sorting, last),
      lane_of(sorting, leader),
    )
  }
}

proof fn lanes_multiply(group: Group, sorting: Sorting, a: Int, b: Int, c: Int, d: Int) {
  require sorting.is_winning(group)
  require group.has(a) and group.has(b) and group.has(c) and group.has(d)
  claim if sorting.lanes[a] == sorting.lanes[c] and sorting.lanes[b] == sorting.lanes[d] {
    sorting.lanes[group.product(a, b)] == sorting.lanes[group.product(c, d)]
  }

  prove group.product(a, b) == group.table.rows[a][b]
  prove group.product(c, d) == group.table.rows[c][d]
  prove every element in 0..group.size() { sorting.lanes[element] is not none }
}

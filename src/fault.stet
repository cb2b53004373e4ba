// What keeps the identity's lane from being a normal subgroup, which it is in every win.
import ./cosets { lane_of }
import ./group { Group }
import ./sorting { Product, Sorting }
import ./subgroup { holds, is_normal, is_subgroup, size_of }

pub type Fault = not_subgroup(Product) | not_normal(member: Size, by: Size, conjugate: Size)

// A lane of the wrong size, or one with nothing wrong, has no fault. Any other has a true one.
pub spec fn is_diagnosis(group: Group, sorting: Sorting, fault: Fault?) -> Bool {
  lane = lane_of(sorting, group.identity)
  is_full = sorting.lanes.get(group.identity) is some(some(_))
    and size_of(lane) == group.size() / sorting.lane_count

  if fault is some(found) {
    is_full and has_fault(group, lane, found)
  } else {
    not is_full or is_normal(group, lane)
  }
}

spec fn has_fault(group: Group, lane: [Bool], fault: Fault) -> Bool {
  match fault {
    :not_subgroup(product) => holds(lane, product.left)
      and holds(lane, product.right)
      and product.answer == group.product(product.left, product.right)
      and not holds(lane, product.answer)
    :not_normal(member, by, conjugate) => is_subgroup(group, lane)
      and holds(lane, member)
      and group.has(by)
      and conjugate == group.conjugate(member, by)
      and not holds(lane, conjugate)
  }
}

pub fn diagnose(group: Group, sorting: Sorting) -> Fault? {
  require sorting.lanes.size == group.size()
  claim is_diagnosis(group, sorting, result)

  number = try sorting.lanes[group.identity]
  lane = sorting.lanes.map(place => place == number)
  prove lane == lane_of(sorting, group.identity)
  if lane.count(is_member => is_member) != group.size() / sorting.lane_count { return none }
  stray_product(group, lane) else stray_conjugate(group, lane)
}

fn stray_product(group: Group, lane: [Bool]) -> Fault? {
  proved require lane.size == group.size() and lane[group.identity]
  claim if result is some(fault) { has_fault(group, lane, fault) } else { is_subgroup(group, lane) }

  for left in 0..group.size() {
    invariant every a in 0..left, b in 0..group.size() {
      if lane[a] and lane[b] { lane[group.product(a, b)] }
    }

    for right in 0..group.size() {
      answer = group.times(left, right)
      if lane[left] and lane[right] and not lane[answer] {
        return :not_subgroup(Product { left, right, answer })
      }
    }
  }

  none
}

fn stray_conjugate(group: Group, lane: [Bool]) -> Fault? {
  proved require is_subgroup(group, lane)
  claim if result is some(fault) { has_fault(group, lane, fault) } else { is_normal(group, lane) }

  for by in 0..group.size() {
    invariant every a in 0..group.size(), b in 0..by {
      if lane[a] { lane[group.conjugate(a, b)] }
    }

    inverse = group.inverse(by)
    for member in 0..group.size() {
      conjugate = group.times(group.times(by, member), inverse)
      if lane[member] and not lane[conjugate] { return :not_normal(member, by, conjugate) }
    }
  }

  none
}

// Subgroups, and the theory that the solver relies on. Nothing here runs.
import ./group { Group }

// Whether each element is a member.
pub type Subset = List<Bool>

pub spec fn holds(subset: [Bool], element: Int) -> Bool {
  0 <= element < subset.size and subset[element]
}

pub spec fn size_of(subset: [Bool]) -> Int { subset.count(is_member => is_member) }

pub spec fn is_within(inner: [Bool], outer: [Bool]) -> Bool {
  inner.size == outer.size and every a in 0..inner.size {
    if inner[a] { outer[a] }
  }
}

// Multiplying a member of `subset` by one of `factors` never leaves `subset`.
pub spec fn absorbs(group: Group, subset: [Bool], factors: [Bool]) -> Bool {
  subset.size == group.size()
    and factors.size == group.size()
    and every a in 0..group.size(), b in 0..group.size() {
      if subset[a] and factors[b] { subset[group.product(a, b)] }
    }
}

// In a finite group, inverses come free. See `has_inverses`.
pub spec fn is_subgroup(group: Group, subset: [Bool]) -> Bool {
  holds(subset, group.identity) and absorbs(group, subset, subset)
}

pub spec fn has_conjugates(group: Group, subset: [Bool]) -> Bool {
  subset.size == group.size() and every a in 0..group.size(), by in 0..group.size() {
    if subset[a] { subset[group.conjugate(a, by)] }
  }
}

pub spec fn is_normal(group: Group, subset: [Bool]) -> Bool {
  is_subgroup(group, subset) and has_conjugates(group, subset)
}

// The products of `leader` and each member.
pub spec fn coset(group: Group, leader: Int, subset: [Bool]) -> [Bool] {
  opaque

  claim result.size == group.size()
  claim every a in 0..group.size() {
    result[a] == holds(subset, group.product(group.inverse_of(leader), a))
  }

  range_list(0, group.size()).map(a => holds(subset, group.product(group.inverse_of(leader), a)))
}

// `whole` is split into `first` and `second`.
pub proof fn sizes_add(whole: [Bool], first: [Bool], second: [Bool]) {
  require first.size == whole.size and second.size == whole.size
  require every a in 0..whole.size { Int(whole[a]) == Int(first[a]) + Int(second[a]) }
  claim size_of(whole) == size_of(first) + size_of(second)

  last = whole.size - 1
  if last >= 0 { sizes_add(whole[..last], first[..last], second[..last]) }
}

pub proof fn part_is_smaller(inner: [Bool], outer: [Bool]) {
  require is_within(inner, outer)
  claim size_of(inner) < size_of(outer) or inner == outer
}

pub proof fn coset_has_same_size(group: Group, leader: Int, subset: [Bool]) {
  require group.has(leader) and subset.size == group.size()
  claim size_of(coset(group, leader, subset)) == size_of(subset)
  decreases size_of(subset)

  // Take one member out of the subset, and its product out of the coset.
  moved = coset(group, leader, subset)
  if subset.find(true) is some(member) {
    rest = subset.with_item_at(member, false)
    product = group.product(leader, member)
    coset_has_same_size(group, leader, rest)
    group.cancels(leader, member)
    prove every a in 0..group.size() {
      coset(group, leader, rest)[a] == moved.with_item_at(product, false)[a]
    } by {
      group.cancels(leader, a)
    }

    prove coset(group, leader, rest) == moved.with_item_at(product, false)
  }
}

// A member's coset lies within the subgroup and is as large, so it holds the identity.
pub proof fn has_inverses(group: Group, subgroup: [Bool], member: Int) {
  require is_subgroup(group, subgroup) and holds(subgroup, member)
  claim subgroup[group.inverse_of(member)]

  moved = coset(group, member, subgroup)
  coset_has_same_size(group, member, subgroup)
  part_is_smaller(moved, subgroup)
}

// Lagrange's theorem, for any union of a subgroup's cosets. It takes away one coset at a time.
pub proof fn lagrange(group: Group, subgroup: [Bool], union: [Bool]) {
  require is_subgroup(group, subgroup) and absorbs(group, union, subgroup)
  claim size_of(subgroup) > 0 and size_of(union) % size_of(subgroup) == 0
  decreases size_of(union)

  count_range(subgroup, is_member => is_member)
  if union.find(true) is some(leader) {
    taken = coset(group, leader, subgroup)
    rest = range_list(0, union.size).map(a => holds(union, a) and not holds(taken, a))
    coset_has_same_size(group, leader, subgroup)
    sizes_add(union, taken, rest)
    prove every a in 0..group.size(), b in 0..group.size() {
      if rest[a] and subgroup[b] { rest[group.product(a, b)] }
    } by {
      stays_in_coset(group, subgroup, leader, a, b)
    }

    lagrange(group, subgroup, rest)
  }
}

// Multiplying by a member of the subgroup neither enters a coset nor leaves it.
pub proof fn stays_in_coset(group: Group, subgroup: [Bool], leader: Int, a: Int, member: Int) {
  require is_subgroup(group, subgroup) and group.has(leader) and group.has(a)
  require holds(subgroup, member)
  claim coset(group, leader, subgroup)[group.product(a, member)]
    == coset(group, leader, subgroup)[a]

  has_inverses(group, subgroup, member)
  group.cancels(member, group.product(group.inverse_of(leader), a))
}

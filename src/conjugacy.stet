// Splits a group into its conjugacy classes, of which every normal subgroup is a union.
import ./group { Group }
import ./subgroup { Subset, has_conjugates }

// `class` has the conjugates of `element`, and nothing else.
spec fn is_class_of(group: Group, class: [Size], element: Int) -> Bool {
  group.has(element)
    and every by in 0..group.size() { class.has(group.conjugate(element, by)) }
    and every member in class { is_conjugate(group, member, element) }
}

spec fn is_conjugate(group: Group, member: Int, element: Int) -> Bool {
  group.has(member) and any by in 0..group.size() { member == group.conjugate(element, by) }
}

pub spec fn is_class(group: Group, class: [Size]) -> Bool {
  class.size > 0
    and every member in class { member < group.size() }
    and any element in 0..group.size() { is_class_of(group, class, element) }
}

pub spec fn are_all_classes(group: Group, classes: [List<Size>]) -> Bool {
  every class in classes { is_class(group, class) }
    and every element in 0..group.size() { is_covered(classes, element) }
}

pub spec fn is_covered(classes: [List<Size>], element: Size) -> Bool {
  any class in classes { class.has(element) }
}

pub fn classes(group: Group) -> List<List<Size>> {
  claim are_all_classes(group, result)

  inverses = List.filled_by(group.size(), element => group.inverse(element))
  var found = List<List<Size>>(), is_seen = List.filled(group.size(), false)
  for element in 0..group.size() {
    invariant has_conjugates(group, is_seen)
    invariant every class in found { is_class(group, class) }
    invariant every a in 0..group.size() {
      if a < element or is_seen[a] { is_covered(found, a) }
    }

    if not is_seen[element] {
      found.push(mark_class(group, inverses, element, edit is_seen))
    }
  }

  found
}

// Returns the conjugates of an element that hasn't been seen, and marks them as seen.
fn mark_class(group: Group, inverses: [Size], element: Size, edit is_seen: Subset) -> List<Size> {
  proved require inverses.size == group.size()
  proved require every a, inverse in inverses { inverse == group.inverse_of(a) }
  proved require has_conjugates(group, is_seen) and group.has(element) and not is_seen[element]
  claim is_class(group, result) and result.has(element)
  claim has_conjugates(group, is_seen)
  claim every a in 0..group.size() { is_seen[a] == ((old is_seen)[a] or result.has(a)) }

  var class = List<Size>()
  for other, inverse in inverses {
    invariant is_seen.size == group.size()
    invariant every a in 0..group.size() { is_seen[a] == ((old is_seen)[a] or class.has(a)) }
    invariant every by in 0..other { class.has(group.conjugate(element, by)) }
    invariant every member in class { is_conjugate(group, member, element) }

    conjugate = group.times(group.times(other, element), inverse)
    proof conjugates_stay_together(group, old is_seen, element, other)
    prove conjugate == group.conjugate(element, other)
    if not replace(edit is_seen[conjugate], true) { class.push(conjugate) }
  }

  prove group.conjugate(element, group.identity) == element
  prove is_class_of(group, class, element)
  prove every member in class, by in 0..group.size() { class.has(group.conjugate(member, by)) } by {
    class_has_conjugate(group, class, member, by)
  }

  class
}

proof fn conjugates_stay_together(group: Group, subset: [Bool], a: Int, by: Int) {
  require has_conjugates(group, subset) and group.has(a) and group.has(by)
  claim subset[group.conjugate(a, by)] == subset[a]

  group.conjugates_twice(a, by, group.inverse_of(by))
}

pub proof fn class_has_conjugate(group: Group, class: [Size], member: Size, by: Int) {
  require is_class(group, class) and class.has(member) and group.has(by)
  claim class.has(group.conjugate(member, by))

  prove every element in 0..group.size(), first in 0..group.size() {
    if is_class_of(group, class, element) and member == group.conjugate(element, first) {
      class.has(group.conjugate(member, by))
    }
  } by {
    group.conjugates_twice(element, first, by)
  }
}

// A normal subgroup has all of a class, or none of it.
pub proof fn all_or_none(group: Group, class: [Size], subset: [Bool]) {
  require is_class(group, class) and has_conjugates(group, subset)
  claim every member in class { subset[member] == subset[class[0]] }

  prove every a in 0..group.size(), by in 0..group.size() {
    subset[group.conjugate(a, by)] == subset[a]
  } by {
    conjugates_stay_together(group, subset, a, by)
  }
}

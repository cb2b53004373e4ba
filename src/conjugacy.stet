// Splits a group into its conjugacy classes, of which every normal subgroup is a union.
import ./group { Group }
import ./subgroup { Subset, has_conjugates, holds, is_normal, is_within }

// `class` has the conjugates of `element`, and nothing else.
spec fn is_class_of(group: Group, class: [Size], element: Int) -> Bool {
  group.has(element)
    and every by in 0..group.size() { class.has(group.conjugate(element, by)) }
    and every member in class { is_conjugate(group, member, element) }
}

spec fn is_conjugate(group: Group, member: Int, element: Int) -> Bool {
  group.has(member) and any by in 0..group.size() { member == group.conjugate(element, by) }
}

pub spec fn is_class(group: Group, class: [Size]) -> Bool {
  class.size > 0
    and every member in class { member < group.size() }
    and any element in 0..group.size() { is_class_of(group, class, element) }
}

pub spec fn are_all_classes(group: Group, classes: [List<Size>]) -> Bool {
  every class in classes { is_class(group, class) }
    and every element in 0..group.size() { is_covered(classes, element) }
}

pub spec fn is_covered(classes: [List<Size>], element: Size) -> Bool {
  any class in classes { class.has(element) }
}

pub fn classes(group: Group) -> List<List<Size>> {
  claim are_all_classes(group, result)

  inverses = List.filled_by(group.size(), element => group.inverse(element))
  var found = List<List<Size>>(), is_seen = List.filled(group.size(), false)
  for element in 0..group.size() {
    invariant every a in 0..group.size() {
      if a < element or is_seen[a] { is_covered(found, a) }
    }

    if not is_seen[element] {
      found.push(mark_class(group, inverses, element, edit is_seen))
    }
  }

  found
}

// Returns the conjugates of an element that hasn't been seen, and marks them as seen.
fn mark_class(group: Group, inverses: [Size], element: Size, edit is_seen: Subset) -> List<Size> {
  proved require inverses.size == group.size()
  proved require every a, inverse in inverses { inverse == group.inverse_of(a) }
  proved require has_conjugates(group, is_seen) and group.has(element) and not is_seen[element]
  claim is_class(group, result) and result.has(element)
  claim has_conjugates(group, is_seen)
  claim every a in 0..group.size() { is_seen[a] == ((old is_seen)[a] or result.has(a)) }

  var class = List<Size>()
  for other, inverse in inverses {
    invariant is_seen.size == group.size()
    invariant every a in 0..group.size() { is_seen[a] == ((old is_seen)[a] or class.has(a)) }
    invariant every by in 0..other { class.has(group.conjugate(element, by)) }
    invariant every member in class { is_conjugate(group, member, element) }

    conjugate = group.times(group.times(other, element), inverse)
    proof conjugates_stay_together(group, old is_seen, element, other)
    if not replace(edit is_seen[conjugate], true) { class.push(conjugate) }
  }

  prove group.conjugate(element, group.identity) == element
  prove every member in class, by in 0..group.size() { class.has(group.conjugate(member, by)) } by {
    class_has_conjugate(group, class, member, by)
  }

  class
}

// Returns the smallest normal subgroup that holds both `normal` and `class`.
pub fn with_class(group: Group, normal: Subset, class: [Size]) -> Subset {
  proved require is_normal(group, normal) and is_class(group, class)
  claim is_normal(group, result) and is_within(normal, result) and result[class[0]]
  claim every other: Subset {
    if is_normal(group, other) and is_within(normal, other) and other[class[0]] {
      is_within(result, other)
    }
  }

  larger = multiply_out(group, normal, class)
  proof closure_is_normal(group, normal, class, larger)
  prove larger[group.product(group.identity, class[0])]
  prove every other: Subset {
    if is_normal(group, other) and other[class[0]] { is_closed_under(group, other, class) }
  } by {
    all_or_none(group, class, other)
  }

  larger
}

spec fn has_products(group: Group, subset: [Bool], element: Int, factors: [Size]) -> Bool {
  every factor in factors { holds(subset, group.product(element, factor)) }
}

spec fn is_closed_under(group: Group, subset: [Bool], factors: [Size]) -> Bool {
  every a in 0..subset.size {
    if subset[a] { has_products(group, subset, a, factors) }
  }
}

// `reached` has all of `start`, and nothing that multiplying by `factors` doesn't force in.
spec fn is_reached(group: Group, start: [Bool], factors: [Size], reached: [Bool]) -> Bool {
  is_within(start, reached) and every other: Subset {
    if is_within(start, other) and is_closed_under(group, other, factors) {
      is_within(reached, other)
    }
  }
}

spec fn is_closure(group: Group, start: [Bool], factors: [Size], closure: [Bool]) -> Bool {
  is_reached(group, start, factors, closure) and is_closed_under(group, closure, factors)
}

fn multiply_out(group: Group, start: Subset, factors: [Size]) -> Subset {
  proved require start.size == group.size() and every factor in factors { factor < group.size() }
  claim is_closure(group, start, factors, result)

  var reached = copy start, waiting = List<Size>()
  for element, is_member in start {
    invariant every a in waiting { holds(start, a) }
    invariant every a in 0..element {
      if start[a] { waiting.has(a) }
    }

    if is_member { waiting.push(element) }
  }

  while waiting.pop() is some(element) {
    decreases waiting.size + reached.count(is_member => not is_member)
    invariant is_reached(group, start, factors, reached)
      and every a in waiting { holds(reached, a) }
    invariant every a in 0..reached.size {
      if reached[a] { waiting.has(a) or has_products(group, reached, a, factors) }
    }

    spec work = waiting.size + reached.count(is_member => not is_member)
    for at, factor in factors {
      invariant waiting.size + reached.count(is_member => not is_member) == work
      invariant is_reached(group, start, factors, reached)
        and every a in waiting { holds(reached, a) }
      invariant holds(reached, element) and has_products(group, reached, element, factors[..at])
      invariant every a in 0..reached.size {
        if reached[a] and a != element {
          waiting.has(a) or has_products(group, reached, a, factors)
        }
      }

      product = group.times(element, factor)
      if not replace(edit reached[product], true) { waiting.push(product) }
    }
  }

  reached
}

proof fn closure_is_normal(group: Group, normal: [Bool], class: [Size], closure: [Bool]) {
  require is_normal(group, normal) and is_class(group, class)
  require is_closure(group, normal, class, closure)
  claim is_normal(group, closure)

  prove every a in 0..group.size(), by in 0..group.size() {
    if closure[a] { closure[group.conjugate(a, by)] }
  } by {
    closure_has_conjugate(group, normal, class, closure, a, by)
  }

  // For b in `normal`, b·a is in the closure, and a·b is a conjugate of that.
  prove every a in 0..group.size(), b in 0..group.size() {
    if closure[a] and normal[b] { closure[group.product(a, b)] }
  } by {
    closure_has_product(group, normal, class, closure, b, a)
    group.associates(a, b, a)
    group.cancels(a, group.product(a, b))
  }

  prove every a in 0..group.size(), b in 0..group.size() {
    if closure[a] and closure[b] { closure[group.product(a, b)] }
  } by {
    closure_has_product(group, normal, class, closure, a, b)
  }
}

// This lemma and the next collect the elements that their claim is true of. Those are closed under
// the class, so they take in the whole closure.
proof fn closure_has_conjugate(
  group: Group,
  normal: [Bool],
  class: [Size],
  closure: [Bool],
  a: Int,
  by: Int,
) {
  require has_conjugates(group, normal) and is_class(group, class)
  require is_closure(group, normal, class, closure) and holds(closure, a) and group.has(by)
  claim closure[group.conjugate(a, by)]

  good: Subset = range_list(0, group.size()).map(b => holds(closure, group.conjugate(b, by)))
  prove every b in 0..group.size(), factor in class {
    if good[b] { good[group.product(b, factor)] }
  } by {
    group.conjugates_product(b, factor, by)
    class_has_conjugate(group, class, factor, by)
  }

  prove is_within(normal, good) and is_closed_under(group, good, class)
  prove is_within(closure, good) and good[a]
}

proof fn closure_has_product(
  group: Group,
  normal: [Bool],
  class: [Size],
  closure: [Bool],
  left: Int,
  right: Int,
) {
  require normal.size == group.size() and is_class(group, class)
  require is_closure(group, normal, class, closure) and group.has(left) and holds(closure, right)
  require every b in 0..group.size() {
    if normal[b] { closure[group.product(left, b)] }
  }

  claim closure[group.product(left, right)]

  good: Subset = range_list(0, group.size()).map(b => holds(closure, group.product(left, b)))
  prove every b in 0..group.size(), factor in class {
    if good[b] { good[group.product(b, factor)] }
  } by {
    group.associates(left, b, factor)
  }

  prove is_within(normal, good) and is_closed_under(group, good, class)
  prove is_within(closure, good) and good[right]
}

proof fn conjugates_stay_together(group: Group, subset: [Bool], a: Int, by: Int) {
  require has_conjugates(group, subset) and group.has(a) and group.has(by)
  claim subset[group.conjugate(a, by)] == subset[a]

  group.conjugates_twice(a, by, group.inverse_of(by))
}

pub proof fn class_has_conjugate(group: Group, class: [Size], member: Size, by: Int) {
  require is_class(group, class) and class.has(member) and group.has(by)
  claim class.has(group.conjugate(member, by))

  prove every element in 0..group.size(), first in 0..group.size() {
    if is_class_of(group, class, element) and member == group.conjugate(element, first) {
      class.has(group.conjugate(member, by))
    }
  } by {
    group.conjugates_twice(element, first, by)
  }
}

// A normal subgroup has all of a class, or none of it.
pub proof fn all_or_none(group: Group, class: [Size], subset: [Bool]) {
  require is_class(group, class) and has_conjugates(group, subset)
  claim every member in class { subset[member] == subset[class[0]] }

  prove every a in 0..group.size(), by in 0..group.size() {
    subset[group.conjugate(a, by)] == subset[a]
  } by {
    conjugates_stay_together(group, subset, a, by)
  }
}

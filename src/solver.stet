// Finds a winning sorting. The lanes of one are always the cosets of a normal subgroup, so this
// searches for a normal subgroup that's the size of one lane.
import ./conjugacy { are_all_classes, with_class }
import ./cosets
import ./group { Group }
import ./sorting { Sorting, can_be_won }
import ./subgroup { Subset, holds, is_normal, is_within, size_of }

pub fn solve(group: Group, lane_count: Size) -> Sorting? {
  // **The search misses nothing.** An instructor is told on its word that no sorting can win.
  claim if result is none { not can_be_won(group, lane_count) }
  claim if result is some(found) { found.lane_count == lane_count and found.is_winning(group) }
  claim never panics except ["deep recursion"]
  claim terminates

  proof win_needs_goal(group, lane_count)
  if lane_count == 0 or group.size() % lane_count != 0 { return none }

  var search = Search { classes: conjugacy.classes(group), size: group.size() / lane_count }
  trivial = List.filled_by(group.size(), element => element == group.identity)
  cosets.sort(group, try search.extend(group, trivial), lane_count)
}

type Search { classes: List<List<Size>>, size: Size, dead_ends: Set<Subset> = Set() }

spec fn is_goal(group: Group, size: Int, subset: [Bool]) -> Bool {
  is_normal(group, subset) and size_of(subset) == size
}

spec fn is_dead_end(group: Group, size: Int, start: [Bool]) -> Bool {
  every goal: Subset { not (is_goal(group, size, goal) and is_within(start, goal)) }
}

spec fn Search.is_sound(self, group: Group) -> Bool {
  are_all_classes(group, @classes)
    and every start in @dead_ends { is_dead_end(group, @size, start) }
}

// A normal subgroup is a union of conjugacy classes, so adding a class at a time reaches them all.
// Each step at least doubles the subgroup, which keeps the recursion shallow.
fn Search.extend(edit self, group: Group, normal: Subset) -> Subset? {
  proved require @is_sound(group) and is_normal(group, normal)
  claim @is_sound(group) and @classes == old @classes and @size == old @size
  claim if result is some(found) {
    is_goal(group, @size, found)
  } else {
    is_dead_end(group, @size, normal)
  }

  decreases normal.size - size_of(normal)

  size = normal.count(is_member => is_member)
  if size == @size { return normal }

  proof size_has_to_divide(group, @size, normal)
  if @size % size != 0 or @dead_ends.has(normal) { return none }

  for index in 0..@classes.size {
    // A goal has to add some class, so if this rules them all out, `normal` is a dead end.
    invariant are_ruled_out(group, @size, normal, @classes, index)

    if normal[@classes[index][0]] { continue }

    larger = with_class(group, normal, @classes[index])
    if @extend(group, larger) is some(found) { return found }
  }

  proof no_class_is_left(group, @size, normal, @classes)
  @dead_ends.add(normal)
  none
}

// No goal adds any of the first `count` classes to `start`.
spec fn are_ruled_out(
  group: Group,
  size: Int,
  start: [Bool],
  classes: [List<Size>],
  count: Int,
) -> Bool {
  every goal: Subset {
    if is_goal(group, size, goal) and is_within(start, goal) {
      every index, class in classes {
        if index < count and class.size > 0 and holds(goal, class[0]) { holds(start, class[0]) }
      }
    }
  }
}

proof fn win_needs_goal(group: Group, lane_count: Size) {
  claim if can_be_won(group, lane_count) {
    lane_count > 0
      and group.size() % lane_count == 0
      and any goal: Subset { is_goal(group, group.size() / lane_count, goal) }
  }

  prove every win: Sorting {
    if win.lane_count == lane_count and win.is_winning(group) {
      lane_count > 0
        and group.size() % lane_count == 0
        and is_goal(group, group.size() / lane_count, cosets.lane_of(win, group.identity))
    }
  } by {
    cosets.identity_lane_is_normal(group, win)
    cosets.lanes_share_equally(group, win)
  }
}

proof fn size_has_to_divide(group: Group, size: Int, normal: [Bool]) {
  require is_normal(group, normal)
  claim size_of(normal) > 0 and (size % size_of(normal) == 0 or is_dead_end(group, size, normal))

  prove every goal: Subset {
    if is_goal(group, size, goal) and is_within(normal, goal) { size % size_of(normal) == 0 }
  } by {
    subgroup.lagrange(group, normal, goal)
  }
}

proof fn no_class_is_left(group: Group, size: Int, normal: [Bool], classes: [List<Size>]) {
  require is_normal(group, normal) and size_of(normal) != size and are_all_classes(group, classes)
  require are_ruled_out(group, size, normal, classes, classes.size)
  claim is_dead_end(group, size, normal)

  prove every goal: Subset {
    if is_goal(group, size, goal) and is_within(normal, goal) { goal == normal }
  } by {
    prove every class in classes {
      every member in class { goal[member] == normal[member] }
    } by {
      conjugacy.all_or_none(group, class, goal)
    }
  }
}

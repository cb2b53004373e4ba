// Finds winning sortings. The lanes of one are always the cosets of a normal subgroup, so this
// searches for normal subgroups that are the size of one lane.
import ./conjugacy { are_all_classes, with_class }
import ./cosets
import ./group { Group }
import ./sorting { Sorting, can_be_won }
import ./subgroup { Subset, holds, is_normal, is_within, size_of }

pub fn solve(group: Group, lane_count: Size) -> Sorting? {
  // **The search misses nothing.** An instructor is told on its word that no sorting can win.
  claim if result is none { not can_be_won(group, lane_count) }
  claim if result is some(found) { found.lane_count == lane_count and found.is_winning(group) }
  claim never panics except ["deep recursion"]
  claim terminates

  proof win_needs_goal(group, lane_count)
  if lane_count == 0 or group.size() % lane_count != 0 { return none }

  goals = find_goals(group, group.size() / lane_count, :first)
  cosets.sort(group, try goals.first(), lane_count)
}

// Every winning sorting is one of these, apart from how its lanes are numbered.
pub fn all_wins(group: Group, lane_count: Size) -> List<Sorting> {
  claim are_all_wins(group, lane_count, result)
  claim never panics except ["deep recursion"]
  claim terminates

  proof win_needs_goal(group, lane_count)
  if lane_count == 0 or group.size() % lane_count != 0 { return [] }

  goals = find_goals(group, group.size() / lane_count, :all)
  wins = goals.map(goal => cosets.sort(group, goal, lane_count))
  prove every other: Sorting {
    if other.lane_count == lane_count and other.is_winning(group) {
      any win in wins { win.groups_like(other) }
    }
  } by {
    cosets.identity_lane_is_normal(group, other)
    cosets.lanes_share_equally(group, other)
    lane = cosets.lane_of(other, group.identity)
    prove goals.has(lane)
    cosets.identity_lane_decides(group, wins[goals.find(lane) else 0], other)
  }

  wins
}

pub spec fn are_all_wins(group: Group, lane_count: Int, wins: [Sorting]) -> Bool {
  every win in wins { win.lane_count == lane_count and win.is_winning(group) }
    and every other: Sorting {
      if other.lane_count == lane_count and other.is_winning(group) {
        any win in wins { win.groups_like(other) }
      }
    }
}

type Wanted = first | all

fn find_goals(group: Group, size: Size, wanted: Wanted) -> List<Subset> {
  claim every goal in result { is_goal(group, size, goal) }
  claim (wanted is :first and result.size > 0) or every goal: Subset {
    if is_goal(group, size, goal) { result.has(goal) }
  }

  var search = Search { classes: conjugacy.classes(group), size, wanted }
  search.extend(group, List.filled_by(group.size(), element => element == group.identity))
  search.found
}

type Search {
  classes: List<List<Size>>,
  size: Size,
  wanted: Wanted,
  found: List<Subset> = [],
  explored: Set<Subset> = Set(),
}

fn Search.has_enough(self) -> Bool { @wanted is :first and @found.size > 0 }

spec fn is_goal(group: Group, size: Int, subset: [Bool]) -> Bool {
  is_normal(group, subset) and size_of(subset) == size
}

// Every goal that holds `start` has been found.
spec fn is_explored(group: Group, size: Int, found: [Subset], start: [Bool]) -> Bool {
  every goal: Subset {
    if is_goal(group, size, goal) and is_within(start, goal) { found.has(goal) }
  }
}

spec fn Search.is_sound(self, group: Group) -> Bool {
  are_all_classes(group, @classes)
    and every goal in @found { is_goal(group, @size, goal) }
    and every start in @explored { is_explored(group, @size, @found, start) }
}

// A normal subgroup is a union of conjugacy classes, so adding a class at a time reaches them all.
// Each step at least doubles the subgroup, which keeps the recursion shallow.
fn Search.extend(edit self, group: Group, normal: Subset) {
  proved require @is_sound(group) and is_normal(group, normal)
  claim @is_sound(group) and @classes == old @classes and @size == old @size
  claim @wanted == old @wanted and every goal in old @found { @found.has(goal) }
  claim @has_enough() or is_explored(group, @size, @found, normal)
  decreases normal.size - size_of(normal)

  size = normal.count(is_member => is_member)
  proof size_has_to_divide(group, @size, @found, normal)
  if @size % size != 0 or @explored.has(normal) { return }

  if size == @size {
    @found.push(normal)
    @explored.add(normal)
    return
  }

  for index in 0..@classes.size {
    // A larger goal has to add some class, so once they've all been tried, `normal` is explored.
    invariant are_tried(group, @size, @found, normal, @classes[..index])

    if normal[@classes[index][0]] { continue }

    @extend(group, with_class(group, normal, @classes[index]))
    if @has_enough() { return }
  }

  proof no_class_is_left(group, @size, @found, normal, @classes)
  @explored.add(normal)
}

// Every goal that adds one of these classes to `start` has been found.
spec fn are_tried(
  group: Group,
  size: Int,
  found: [Subset],
  start: [Bool],
  classes: [List<Size>],
) -> Bool {
  every goal: Subset {
    if is_goal(group, size, goal) and is_within(start, goal) and not found.has(goal) {
      every class in classes {
        if class.size > 0 and holds(goal, class[0]) { holds(start, class[0]) }
      }
    }
  }
}

proof fn win_needs_goal(group: Group, lane_count: Size) {
  claim if can_be_won(group, lane_count) {
    lane_count > 0
      and group.size() % lane_count == 0
      and any goal: Subset { is_goal(group, group.size() / lane_count, goal) }
  }

  prove every win: Sorting {
    if win.lane_count == lane_count and win.is_winning(group) {
      lane_count > 0
        and group.size() % lane_count == 0
        and is_goal(group, group.size() / lane_count, cosets.lane_of(win, group.identity))
    }
  } by {
    cosets.identity_lane_is_normal(group, win)
    cosets.lanes_share_equally(group, win)
  }
}

proof fn size_has_to_divide(group: Group, size: Int, found: [Subset], normal: [Bool]) {
  require is_normal(group, normal)
  claim size_of(normal) > 0
  claim size % size_of(normal) == 0 or is_explored(group, size, found, normal)

  prove every goal: Subset {
    if is_goal(group, size, goal) and is_within(normal, goal) { size % size_of(normal) == 0 }
  } by {
    subgroup.lagrange(group, normal, goal)
  }
}

proof fn no_class_is_left(
  group: Group,
  size: Int,
  found: [Subset],
  normal: [Bool],
  classes: [List<Size>],
) {
  require is_normal(group, normal) and size_of(normal) != size and are_all_classes(group, classes)
  require are_tried(group, size, found, normal, classes)
  claim is_explored(group, size, found, normal)

  prove every goal: Subset {
    if is_goal(group, size, goal) and is_within(normal, goal) and not found.has(goal) {
      goal == normal
    }
  } by {
    prove every class in classes {
      every member in class { goal[member] == normal[member] }
    } by {
      conjugacy.all_or_none(group, class, goal)
    }
  }
}

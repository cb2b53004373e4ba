// Finds a winning sorting. The lanes of one are always the cosets of a normal subgroup, so this
// searches for a normal subgroup that's the size of one lane.
import ./conjugacy
import ./group { Group }
import ./sorting { Sorting }

// Whether each element is a member.
type Subgroup = List<Bool>

pub fn solve(group: Group, lane_count: Size) -> Sorting? {
  if lane_count == 0 or group.size() % lane_count != 0 { return none }

  var search = Search { classes: conjugacy.classes(group), size: group.size() / lane_count }
  trivial = List.filled_by(group.size(), element => element == group.identity)
  sort_into_cosets(group, try search.extend(group, trivial), lane_count)
}

type Search { classes: List<List<Size>>, size: Size, tried: Set<Subgroup> = Set() }

// A normal subgroup is a union of conjugacy classes, so adding a class at a time reaches them all.
// Each step at least doubles the subgroup, which keeps the recursion shallow.
fn Search.extend(edit self, group: Group, normal: Subgroup) -> Subgroup? {
  size = normal.count(is_member => is_member)
  if size == @size { return normal }
  if @size % size != 0 or @tried.has(normal) { return none }

  @tried.add(normal)
  for index in 0..@classes.size {
    if normal[@classes[index][0]] { continue }
    if @extend(group, with_class(group, normal, @classes[index])) is some(found) { return found }
  }

  none
}

// Returns the smallest normal subgroup that holds both `normal` and `class`.
fn with_class(group: Group, normal: Subgroup, class: [Size]) -> Subgroup {
  var larger = copy normal, waiting = List<Size>()
  for element, is_member in normal {
    if is_member { waiting.push(element) }
  }

  while waiting.pop() is some(element) {
    for other in class {
      product = group.times(element, other)
      if not replace(edit larger[product], true) { waiting.push(product) }
    }
  }

  larger
}

fn sort_into_cosets(group: Group, normal: Subgroup, lane_count: Size) -> Sorting {
  var sorting = Sorting.new(group.size(), lane_count), lane: Size = 0
  for leader in 0..group.size() {
    if sorting.lanes[leader] is not none { continue }
    for element, is_member in normal {
      if is_member { sorting.place(group.times(leader, element), lane) }
    }

    lane += 1
  }

  sorting
}

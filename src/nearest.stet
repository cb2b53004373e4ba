// Finds the win that's nearest to a sorting, which is the one that needs the least taken out.
import ./group { Group }
import ./matching { is_matching, is_square, total, weight_at }
import ./solver { are_all_wins }
import ./sorting { Sorting }
import ./subgroup { Subset, holds, size_of }

// Up to this size, any cost fits in a byte.
const max_size = 127

pub spec fn can_search(group: Group, wins: [Sorting], sorting: Sorting) -> Bool {
  group.size() <= max_size
    and sorting.lanes.size == group.size()
    and wins.size > 0
    and are_all_wins(group, sorting.lane_count, wins)
}

pub spec fn is_win_for(group: Group, sorting: Sorting, win: Sorting) -> Bool {
  win.lane_count == sorting.lane_count and win.is_winning(group)
}

// `taken` has just the sorted elements that are in another lane in `win`.
pub spec fn are_misplaced(sorting: Sorting, win: Sorting, taken: [Bool]) -> Bool {
  taken.size == sorting.lanes.size
    and win.lanes.size == sorting.lanes.size
    and every element, place in sorting.lanes {
      taken[element] == (place is not none and place != win.lanes[element])
    }
}

// The identity only costs enough to break a tie.
pub spec fn cost_of(group: Group, taken: [Bool]) -> Int {
  2 * size_of(taken) + Int(holds(taken, group.identity))
}

// The fewest elements that keep this sorting from being finished as one of `wins`, however that
// one's lanes are numbered. Among equally few, it spares the identity if it can.
pub fn obstacles(group: Group, wins: [Sorting], sorting: Sorting) -> Subset {
  proved require can_search(group, wins, sorting)
  claim any win: Sorting {
    is_win_for(group, sorting, win) and are_misplaced(sorting, win, result)
  }

  claim every other: Sorting, taken: Subset {
    if is_win_for(group, sorting, other) and are_misplaced(sorting, other, taken) {
      cost_of(group, result) <= cost_of(group, taken)
    }
  }

  claim never panics
  claim terminates

  choices = wins.map(win => obstacles_to(group, win, sorting))
  choices.min_by(taken => 2 * taken.count(is_taken => is_taken) + Int(taken[group.identity]))
    else panic("every puzzle can be won")
}

// What's misplaced once this win's lanes are renumbered to suit the sorting best.
fn obstacles_to(group: Group, win: Sorting, sorting: Sorting) -> Subset {
  proved require is_win_for(group, sorting, win) and sorting.lanes.size == group.size()
  proved require group.size() <= max_size
  claim result.size == group.size()
  claim any best: Sorting {
    is_win_for(group, sorting, best) and are_misplaced(sorting, best, result)
  }

  claim every other: Sorting, taken: Subset {
    if is_win_for(group, sorting, other)
        and win.groups_like(other)
        and are_misplaced(sorting, other, taken) {
      cost_of(group, result) <= cost_of(group, taken)
    }
  }

  numbers = matching.heaviest(overlaps(group, win, sorting))
  best = renumbered(win, numbers)
  misplaced = List.filled_by(group.size(), element => {
    sorting.lanes[element] is not none and sorting.lanes[element] != best.lanes[element]
  })

  proof renumbering_wins(group, win, numbers, best)
  prove every other: Sorting, taken: Subset {
    if is_win_for(group, sorting, other)
        and win.groups_like(other)
        and are_misplaced(sorting, other, taken) {
      cost_of(group, misplaced) <= cost_of(group, taken)
    }
  } by {
    others = numbering(group, win, other)

    // The auction's numbers save at least as much as any others, so they cost no more.
    prove saving(group, win, sorting, others, group.size())
      <= saving(group, win, sorting, numbers, group.size())
    cost_and_saving(group, win, sorting, numbers, best, misplaced, group.size())
    cost_and_saving(group, win, sorting, others, other, taken, group.size())
  }

  misplaced
}

spec fn is_renumbered(win: Sorting, numbers: [Size], other: Sorting) -> Bool {
  numbers.size == win.lane_count
    and other.lane_count == win.lane_count
    and other.lanes.size == win.lanes.size
    and every element, place in win.lanes {
      if place is some(lane) { other.lanes[element] == some(numbers[lane]) }
    }
}

fn renumbered(win: Sorting, numbers: [Size]) -> Sorting {
  proved require is_matching(numbers, win.lane_count)
  claim is_renumbered(win, numbers, result)

  var other = Sorting.new(win.lanes.size, win.lane_count)
  for element, place in win.lanes {
    if place is some(lane) { other.place(element, numbers[lane]) }
  }

  other
}

// For each lane of `win` and each of `sorting`, the cost that's saved if they get the same number.
fn overlaps(group: Group, win: Sorting, sorting: Sorting) -> List<List<u8>> {
  proved require is_win_for(group, sorting, win) and sorting.lanes.size == group.size()
  proved require group.size() <= max_size
  claim result.size == win.lane_count and is_square(result)
  claim has_savings(group, win, sorting, result, group.size())

  var saved = List.filled(win.lane_count, List.filled(win.lane_count, u8(0)))
  for element, place in sorting.lanes {
    invariant has_savings(group, win, sorting, saved, element)
    invariant every a in 0..saved.size, b in 0..saved.size {
      saved[a][b] <= 2 * element + Int(group.identity < element)
    }

    (some(row), some(column)) = (win.lanes[element], place) else continue
    spec before = saved
    saved[row][column] += if element == group.identity { 3 } else { 2 }
    proof one_weight_grows(before, saved, row, column, price_of(group, element), saved.size)
  }

  saved
}

spec fn price_of(group: Group, element: Int) -> Int { 2 + Int(element == group.identity) }

// The cost that these numbers save on the first `count` elements, by leaving them in place.
spec fn saving(group: Group, win: Sorting, sorting: Sorting, numbers: [Size], count: Int) -> Int {
  if count <= 0 { return 0 }

  last = count - 1
  stays = win.lanes.get(last) is some(some(lane))
    and numbers.get(lane) is some(number)
    and sorting.lanes.get(last) is some(some(own))
    and own == number
  saving(group, win, sorting, numbers, last) + if stays { price_of(group, last) } else { 0 }
}

spec fn has_savings(
  group: Group,
  win: Sorting,
  sorting: Sorting,
  saved: [List<u8>],
  count: Int,
) -> Bool {
  every numbers: List<Size> {
    if numbers.size == saved.size {
      total(saved, numbers, saved.size) == saving(group, win, sorting, numbers, count)
    }
  }
}

proof fn one_weight_grows(
  before: [List<u8>],
  after: [List<u8>],
  row: Size,
  column: Size,
  by: Int,
  count: Int,
) {
  require every a: Int, b: Int {
    weight_at(after, a, b)
      == weight_at(before, a, b) + if a == row and b == column { by } else { 0 }
  }

  require 0 <= count <= before.size
  claim every numbers: List<Size> {
    if numbers.size == before.size {
      total(after, numbers, count)
        == total(before, numbers, count)
          + if row < count and numbers[row] == column { by } else { 0 }
    }
  }

  decreases count

  if count > 0 { one_weight_grows(before, after, row, column, by, count - 1) }
}

// Each sorted element's price is either paid or saved.
proof fn cost_and_saving(
  group: Group,
  win: Sorting,
  sorting: Sorting,
  numbers: [Size],
  other: Sorting,
  taken: [Bool],
  count: Int,
) {
  require win.is_winning(group) and is_renumbered(win, numbers, other)
  require are_misplaced(sorting, other, taken) and 0 <= count <= group.size()
  claim cost_of(group, taken[..count]) + saving(group, win, sorting, numbers, count)
    == cost_of(group, sorting.lanes[..count].map(place => place is not none))
  decreases count

  if count > 0 {
    cost_and_saving(group, win, sorting, numbers, other, taken, count - 1)
  }
}

proof fn renumbering_wins(group: Group, win: Sorting, numbers: [Size], other: Sorting) {
  require win.is_winning(group) and is_matching(numbers, win.lane_count)
  require is_renumbered(win, numbers, other)
  claim other.is_winning(group)

  matching.has_every_column(numbers, win.lane_count)
  prove every element in 0..group.size() { win.lanes[element] is not none }
  prove win.groups_like(other)
  prove every number in 0..win.lane_count { other.lanes.has(some(number)) }
}

// The number that each lane of `win` has in `other`.
spec fn numbering(group: Group, win: Sorting, other: Sorting) -> List<Size> {
  opaque

  claim if win.is_winning(group) and is_win_for(group, win, other) and win.groups_like(other) {
    is_matching(result, win.lane_count) and is_renumbered(win, result, other)
  }

  leaders = range_list(0, win.lane_count)
    .map(lane => win.lanes.find_where(place => place is some(own) and own == lane) else 0)
  leaders.map(leader => (other.lanes.get(leader) else none) else 0)
}

// Finds the win that's nearest to a sorting, which is the one that needs the least taken out.
import ./group { Group }
import ./matching
import ./solver { are_all_wins }
import ./sorting { Sorting }
import ./subgroup { Subset }

// The fewest elements that keep this sorting from being finished as one of `wins`, however that
// one's lanes are numbered. Among equally few, it spares the identity if it can.
pub fn obstacles(group: Group, wins: [Sorting], sorting: Sorting) -> Subset {
  choices = wins.map(win => misplaced(sorting, aligned(group, win, sorting)))
  choices.min_by(choice => cost(group, choice)) else panic("every puzzle can be won")
}

// The sorted elements that are in another lane in `win`.
fn misplaced(sorting: Sorting, win: Sorting) -> Subset {
  List.filled_by(sorting.lanes.size, element => {
    sorting.lanes[element] is not none and sorting.lanes[element] != win.lanes[element]
  })
}

fn cost(group: Group, taken: [Bool]) -> Int {
  2 * taken.count(is_taken => is_taken) + Int(taken[group.identity])
}

// Renumbers a win's lanes, so that what's misplaced in `sorting` costs the least.
fn aligned(group: Group, win: Sorting, sorting: Sorting) -> Sorting {
  numbers = matching.heaviest(overlaps(group, win, sorting))
  var renumbered = Sorting.new(win.lanes.size, win.lane_count)
  for element, place in win.lanes { renumbered.place(element, place.map(lane => numbers[lane])) }
  renumbered
}

// For each lane of `win` and each of `sorting`, the cost that's saved if they get the same number.
fn overlaps(group: Group, win: Sorting, sorting: Sorting) -> List<List<Size>> {
  var saved = List.filled(win.lane_count, List.filled(win.lane_count, Size(0)))
  for element, place in sorting.lanes {
    (some(row), some(column)) = (win.lanes[element], place) else continue
    saved[row][column] += 2 + Int(element == group.identity)
  }

  saved
}

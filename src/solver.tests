import random
import ./catalog
import ./helpers { reordered, shuffled_numbers, switches }
import ./shapes { Polygon }

fn winnable_counts(group: Group) -> List<Size> {
  var counts = List<Size>()
  for lane_count in 0..=group.size() + 1 {
    solution = solve(group, lane_count) else continue
    expect solution.lane_count == lane_count and solution.judge(group) is :won(_)
    counts.push(lane_count)
  }

  counts
}

test "it finds the quotients that the textbooks list" {
  expect winnable_counts(shapes.turns(:triangle).group) == [1, 3]
  expect winnable_counts(shapes.turns_and_flips(:triangle).group) == [1, 2, 6]
  expect winnable_counts(shapes.turns_and_flips(:square).group) == [1, 2, 4, 8]
  expect winnable_counts(shapes.turns_and_flips(:hexagon).group) == [1, 2, 4, 6, 12]
  expect winnable_counts(shapes.tetrahedron().group) == [1, 3, 12]
  expect winnable_counts(shapes.clock().group) == [1, 2, 3, 4, 6, 12]
}

test "it finds the same quotients however the elements are listed" (seed: u64) {
  var rng = random.new(seed)
  for puzzle in catalog.puzzles() {
    topic = puzzle.topic.value
    shuffled = reordered(topic, shuffled_numbers(topic.group.size(), edit rng))
    expect winnable_counts(shuffled.group) == winnable_counts(topic.group)
  }
}

// Counts the ways to finish a sorting and win, by trial and error, without any group theory. Lanes
// are opened in order, so sortings that differ only in their lanes' numbers count once.
fn count_wins(group: Group, sorting: Sorting, open_lanes: Size) -> Int {
  match sorting.judge(group) {
    :won(_) => 1
    :rejected(_) | :empty_lane(_) => 0
    :unsorted(element) => {
      var wins = 0, next = copy sorting
      for lane in 0..min(open_lanes + 1, sorting.lane_count) {
        next.place(element, lane)
        wins += count_wins(group, next, max(open_lanes, lane + 1))
      }

      wins
    }
  }
}

test "it finds as many wins as trial and error does, and gives up only where there's none" {
  topics = [shapes.rectangle(), shapes.quaternions(), shapes.tetrahedron(), shapes.clock()]
  for topic in Polygon.all.map(polygon => shapes.turns_and_flips(polygon)) + topics {
    group = topic.group
    for lane_count in 1..=group.size() {
      wins = count_wins(group, Sorting.new(group.size(), lane_count), 0)
      expect (solve(group, lane_count) is none) == (wins == 0)
      expect all_wins(group, lane_count).size == wins
    }
  }
}

test "a square's moves have three wins in two lanes, and one in four" {
  group = shapes.turns_and_flips(:square).group
  expect count_wins(group, Sorting.new(8, 2), 0) == 3
  expect count_wins(group, Sorting.new(8, 4), 0) == 1
}

test "five switches have 155 different wins in four lanes" {
  group = switches(5)
  wins = all_wins(group, 4)
  expect wins.size == 155 and Set.of(wins.map(win => win.lanes)).size == 155
  expect wins.all(win => win.judge(group) is :won(_))
}

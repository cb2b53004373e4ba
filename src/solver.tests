import random
import ./catalog
import ./helpers { reordered, shuffled_numbers, switches, wins_by_trial }
import ./shapes { Polygon }

fn winnable_counts(group: Group) -> List<Size> {
  var counts = List<Size>()
  for lane_count in 0..=group.size() + 1 {
    solution = solve(group, lane_count) else continue
    expect solution.lane_count == lane_count and solution.judge(group) is :won(_)
    counts.push(lane_count)
  }

  counts
}

test "it finds the quotients that the textbooks list" {
  expect winnable_counts(shapes.turns(:triangle).group) == [1, 3]
  expect winnable_counts(shapes.turns_and_flips(:triangle).group) == [1, 2, 6]
  expect winnable_counts(shapes.turns_and_flips(:square).group) == [1, 2, 4, 8]
  expect winnable_counts(shapes.turns_and_flips(:hexagon).group) == [1, 2, 4, 6, 12]
  expect winnable_counts(shapes.tetrahedron().group) == [1, 3, 12]
  expect winnable_counts(shapes.clock().group) == [1, 2, 3, 4, 6, 12]
}

test "it finds the same quotients however the elements are listed" (seed: u64) {
  var rng = random.new(seed)
  for puzzle in catalog.puzzles() {
    topic = puzzle.topic.value
    shuffled = reordered(topic, shuffled_numbers(topic.group.size(), edit rng))
    expect winnable_counts(shuffled.group) == winnable_counts(topic.group)
  }
}

test "it finds as many wins as trial and error does, and gives up only where there's none" {
  topics = [shapes.rectangle(), shapes.quaternions(), shapes.tetrahedron(), shapes.clock()]
  for topic in Polygon.all.map(polygon => shapes.turns_and_flips(polygon)) + topics {
    group = topic.group
    for lane_count in 1..=group.size() {
      wins = wins_by_trial(group, lane_count).size
      expect (solve(group, lane_count) is none) == (wins == 0)
      expect all_wins(group, lane_count).size == wins
    }
  }
}

test "a square's moves have three wins in two lanes, and one in four" {
  group = shapes.turns_and_flips(:square).group
  expect wins_by_trial(group, 2).size == 3
  expect wins_by_trial(group, 4).size == 1
}

test "five switches have 155 different wins in four lanes" {
  group = switches(5)
  wins = all_wins(group, 4)
  expect wins.size == 155 and Set.of(wins.map(win => win.lanes)).size == 155
  expect wins.all(win => win.judge(group) is :won(_))
}

import colors
import random
import extra/tui
import ./group { Group, Table }
import ./puzzle { Puzzle }
import ./sorting { Sorting }
import ./tile
import ./topic { Topic }

pub fn posed(take topic: Topic, lane_count: Size, hint: Str = "") -> Puzzle {
  Puzzle.new(Frozen.of(topic), lane_count, hint) else panic("it can't be won")
}

pub fn names_of(puzzle: Puzzle) -> List<Text> { puzzle.topic.elements.map(element => element.name) }

pub fn element_named(topic: Topic, name: Str) -> Size {
  topic.elements.find_where(element => element.name == name) else panic("there's no {name}")
}

pub fn product_of(topic: Topic, left: Str, right: Str) -> Text {
  topic.name(topic.group.times(element_named(topic, left), element_named(topic, right)))
}

pub fn shuffled_numbers(count: Size, edit rng: random.Rng) -> List<Size> {
  var numbers = List.filled_by(count, number => Size(number))
  rng.shuffle(edit numbers)
  numbers
}

// The same group, with its elements listed in this order. Every built-in group has its identity
// first, but an instructor's needn't.
pub fn reordered(topic: Topic, order: [Size]) -> Topic {
  rows: List<List<Size>> = order.map(a => order.map(b => {
    order.find(topic.group.times(a, b)) else panic("the order leaves out an element")
  }))

  group = Group.check(Table.new(rows))
  Topic { title: topic.title, group, elements: order.map(element => topic.elements[element]) }
}

// The settings of some switches, which multiply by exclusive or. Every subgroup is normal.
pub fn switches(count: Size) -> Group {
  size = Size(1 << count)
  Group.check(Table.new(List.filled_by(size, a => List.filled_by(size, b => Size(a ^ b)))))
}

// The lanes of every win, found by trial and error, without the solver or any group theory. Lanes
// are opened in order, so sortings that differ only in their lanes' numbers count once.
pub fn wins_by_trial(group: Group, lane_count: Size) -> List<List<Size?>> {
  ways_to_finish(group, Sorting.new(group.size(), lane_count), 0)
}

fn ways_to_finish(group: Group, sorting: Sorting, open_lanes: Size) -> List<List<Size?>> {
  match sorting.judge(group) {
    :won(_) => [sorting.lanes]
    :rejected(_) | :empty_lane(_) => []
    :unsorted(element) => {
      var wins = List<List<Size?>>(), next = copy sorting
      for lane in 0..min(open_lanes + 1, sorting.lane_count) {
        next.place(element, lane)
        wins += ways_to_finish(group, next, max(open_lanes, lane + 1))
      }

      wins
    }
  }
}

// The text of a table in which the names add up like hours on a clock, starting from 0.
pub fn cyclic_table(names: [Text]) -> Text {
  var text = "* {names.join(" ")}\n"
  for row, name in names {
    text.add("{name} {(names[row..] + names[..row]).join(" ")}\n")
  }

  text
}

// The names 0, 1, 2 and so on.
pub fn integers(count: Size) -> List<Text> { List.filled_by(count, number => "{number}") }

// What a terminal with these colors is sent for a patch of this lane.
pub fn patch(place: Size?, palette: colors.ColorSupport) -> Text {
  style = tui.Style { background: tile.lane_style(place).background }
  tui.format_runs([tui.Run { text: " ", style }], palette)
}

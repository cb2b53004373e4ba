fn clock(hours: Size) -> Group {
  Group.check(Table.new(List.filled_by(hours, a => List.filled_by(hours, b => (a + b) % hours))))
}

// Judges a sorting of a clock's hours. Each character is an hour's lane, or a dot if it's unsorted.
fn verdict_on(places: Str, lane_count: Size) -> Verdict {
  var sorting = Sorting.new(places.size, lane_count)
  for hour, place in places.bytes {
    if place != '.' { sorting.place(hour, Size(place - '0')) }
  }

  sorting.judge(clock(places.size))
}

test "evens and odds win, whichever lane each is in" {
  expect verdict_on("0101", 2) == :won(clock(2))
  expect verdict_on("1010", 2) == :won(Group.check(Table.new([[1, 0], [0, 1]])))
}

test "one lane for everything wins, and so does a lane for each element" {
  expect verdict_on("000", 1) == :won(clock(1))
  expect verdict_on("012", 3) == :won(clock(3))
}

test "low and high hours are rejected, since 0 + 0 is low and 1 + 1 is high" {
  expect verdict_on("0011", 2) == :rejected(Clash {
    first: Product { left: 0, right: 0, answer: 0 },
    second: Product { left: 1, right: 1, answer: 2 },
  })
}

test "a clash is shown even if the sorting is unfinished" {
  expect verdict_on("001.", 2) is :rejected(_)
  expect verdict_on("0011", 3) is :rejected(_)
}

test "an unfinished sorting with no clash neither wins nor is rejected" {
  expect verdict_on("....", 2) == :unsorted(0)
  expect verdict_on("010.", 2) == :unsorted(3)
  expect verdict_on("0000", 2) == :empty_lane(1)
  expect verdict_on("0202", 3) == :empty_lane(1)
}

test "an element is in one place at a time" {
  var sorting = Sorting.new(3, 2)
  sorting.place(1, 0)
  sorting.place(1, 1)
  expect sorting.members(0) == [] and sorting.members(1) == [1] and sorting.members(none) == [0, 2]
}

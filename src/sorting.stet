// A sorting of a group's elements into lanes, and the rule that judges it. Lanes count from 0 here,
// and from 1 on the screen.
import ./group { Group, Table }

// `lanes` has each element's lane, or none for one that's still unsorted.
pub type Sorting { pub readonly lane_count: Size, pub readonly lanes: List<Size?> }
  claim every place in @lanes {
    if place is some(lane) { lane < @lane_count }
  }

pub fn Sorting.new(element_count: Size, lane_count: Size) -> Sorting {
  Sorting { lane_count, lanes: List.filled(element_count, none) }
}

pub fn Sorting.place(edit self, element: Size, place: Size?) {
  require element < @lanes.size
  require if place is some(lane) { lane < @lane_count }

  @lanes[element] = place
}

pub fn Sorting.with_placed(self, element: Size, place: Size?) -> Sorting {
  require element < @lanes.size
  require if place is some(lane) { lane < @lane_count }

  var placed = copy self
  placed.place(element, place)
  placed
}

// The same sorting, with the elements that are marked in `taken` unsorted.
pub fn Sorting.without(self, taken: [Bool]) -> Sorting {
  require taken.size == @lanes.size

  lanes = List.filled_by(@lanes.size, at => if taken[at] { none } else { @lanes[at] })
  Sorting { lane_count: @lane_count, lanes }
}

// Lists the elements in a lane, or the unsorted ones if it's none.
pub fn Sorting.members(self, place: Size?) -> List<Size> {
  var members = List<Size>()
  for element, lane in @lanes {
    if lane == place { members.push(element) }
  }

  members
}

// Lists every element, a lane at a time, with the unsorted ones last.
pub fn Sorting.in_lane_order(self) -> List<Size> {
  // Regrouping the table neither loses a row nor repeats one.
  claim result.size == @lanes.size and every element in 0..@lanes.size { result.has(element) }

  elements = List.filled_by(@lanes.size, element => Size(element))
  elements.sorted_by(element => @lanes[element] else @lane_count)
}

pub data Product { left: Size, right: Size, answer: Size }

// Two products that start from the same pair of lanes and land in different ones.
pub data Clash { first: Product, second: Product }

pub type Verdict =
  | won(quotient: Group)  // how the lanes multiply
  | rejected(Clash)
  | unsorted(element: Size)
  | empty_lane(Size)

// The rule for a win, in the spec's words.
pub spec fn Sorting.is_winning(self, group: Group) -> Bool {
  @lanes.size == group.size()
    and not @lanes.has(none)
    and every lane in 0..@lane_count { @lanes.has(some(lane)) }
    and @is_consistent(group)
}

// Some sorting into this many lanes wins.
pub spec fn can_be_won(group: Group, lane_count: Int) -> Bool {
  any sorting: Sorting {
    sorting.lane_count == lane_count and sorting.is_winning(group)
  }
}

// The same elements share a lane in both, though the lanes' numbers may differ.
pub spec fn Sorting.groups_like(self, other: Sorting) -> Bool {
  @lanes.size == other.lanes.size and every a in 0..@lanes.size, b in 0..@lanes.size {
    (@lanes[a] == @lanes[b]) == (other.lanes[a] == other.lanes[b])
  }
}

// Any two lanes multiply into a single lane, as far as the elements have been sorted.
spec fn Sorting.is_consistent(self, group: Group) -> Bool {
  rows = group.table.rows
  n = rows.size
  @lanes.size == n and every a in 0..n, b in 0..n, c in 0..n, d in 0..n {
    if @has_sorted(a, b, rows[a][b]) and @has_sorted(c, d, rows[c][d]) {
      if @lanes[a] == @lanes[c] and @lanes[b] == @lanes[d] {
        @lanes[rows[a][b]] == @lanes[rows[c][d]]
      }
    }
  }
}

spec fn Sorting.has_sorted(self, a: Int, b: Int, c: Int) -> Bool {
  @is_in_lane(a) and @is_in_lane(b) and @is_in_lane(c)
}

spec fn Sorting.is_in_lane(self, element: Int) -> Bool {
  0 <= element < @lanes.size and @lanes[element] is not none
}

spec fn Sorting.has_product(self, group: Group, product: Product) -> Bool {
  @lanes.size == group.size()
    and @has_sorted(product.left, product.right, product.answer)
    and group.table.rows[product.left][product.right] == product.answer
}

spec fn Sorting.has_clash(self, group: Group, clash: Clash) -> Bool {
  @has_product(group, clash.first)
    and @has_product(group, clash.second)
    and @lanes[clash.first.left] == @lanes[clash.second.left]
    and @lanes[clash.first.right] == @lanes[clash.second.right]
    and @lanes[clash.first.answer] != @lanes[clash.second.answer]
}

// The small table agrees with every product in the large one.
spec fn Sorting.collapses_to(self, group: Group, quotient: Table) -> Bool {
  @lanes.size == group.size()
    and quotient.size() == @lane_count
    and every a in 0..group.size(), b in 0..group.size() {
      @lanes[a] is some(left)
        and @lanes[b] is some(right)
        and @lanes[group.table.rows[a][b]] == some(quotient.rows[left][right])
    }
}

pub spec fn Sorting.deserves(self, group: Group, verdict: Verdict) -> Bool {
  (verdict is :won(_)) == @is_winning(group) and match verdict {
    :won(quotient) => @collapses_to(group, quotient.table)
    :rejected(clash) => @has_clash(group, clash)
    :unsorted(element) =>
      @is_consistent(group) and element < @lanes.size and @lanes[element] is none
    :empty_lane(lane) => @is_consistent(group) and lane < @lane_count and not @lanes.has(some(lane))
  }
}

pub fn Sorting.judge(self, group: Group) -> Verdict {
  require @lanes.size == group.size()
  claim @deserves(group, result)
  claim never panics
  claim terminates

  if @find_clash(group) is some(clash) { return :rejected(clash) }
  if @lanes.find(none) is some(element) { return :unsorted(element) }
  for lane in 0..@lane_count {
    if not @lanes.has(some(lane)) { return :empty_lane(lane) }
  }

  quotient = @collapse(group)
  proof quotient_is_group(self, group, quotient)
  :won(Group.check(quotient) catch _ { panic("a group's quotient is a group") })
}

// Nobody is turned away from a good start: no way of sorting the rest gets past a clash.
pub proof fn clash_is_final(start: Sorting, finished: Sorting, group: Group, clash: Clash) {
  require start.deserves(group, :rejected(clash)) and finished.lanes.size == start.lanes.size
  require every element, place in start.lanes { place is none or finished.lanes[element] == place }
  claim not finished.is_winning(group)
}

// The first product that was seen for each pair of lanes.
type Samples = Map<(Size?, Size?), Product>

fn Sorting.find_clash(self, group: Group) -> Clash? {
  require @lanes.size == group.size()
  claim if result is some(clash) { @has_clash(group, clash) } else { @is_consistent(group) }

  var samples: Samples = Map()
  for left in 0..group.size() {
    invariant @has_samples(group, samples)

    // Every product so far agrees with its sample, and so with the others from that pair of lanes.
    invariant every a in 0..left, b in 0..group.size() { @matches_sample(group, samples, a, b) }

    for right in 0..group.size() {
      invariant @has_samples(group, samples)
      invariant every a in 0..left, b in 0..group.size() { @matches_sample(group, samples, a, b) }
      invariant every b in 0..right { @matches_sample(group, samples, left, b) }

      answer = group.times(left, right)
      if @lanes[left] is none or @lanes[right] is none or @lanes[answer] is none { continue }

      product = Product { left, right, answer }
      pair = (@lanes[left], @lanes[right])
      if samples.get(pair) is some(first) {
        if @lanes[first.answer] != @lanes[answer] { return Clash { first, second: product } }
      } else {
        samples[pair] = product
      }
    }
  }

  none
}

spec fn Sorting.has_samples(self, group: Group, samples: Samples) -> Bool {
  every pair, sample in samples {
    @has_product(group, sample) and pair == (@lanes[sample.left], @lanes[sample.right])
  }
}

spec fn Sorting.matches_sample(self, group: Group, samples: Samples, a: Int, b: Int) -> Bool {
  rows = group.table.rows
  0 <= a < rows.size
    and 0 <= b < rows.size
    and if @has_sorted(a, b, rows[a][b]) {
      samples.get((@lanes[a], @lanes[b])) is some(sample)
        and @is_in_lane(sample.answer)
        and @lanes[sample.answer] == @lanes[rows[a][b]]
    }
}

fn Sorting.collapse(self, group: Group) -> Table {
  proved require @is_winning(group)
  claim @collapses_to(group, result)

  var rows = List<List<Size>>()
  for left in 0..@lane_count {
    invariant rows.size == left
    invariant every done in 0..left {
      rows[done].size == @lane_count
        and every right in 0..@lane_count { @multiply_into(group, done, right, rows[done][right]) }
    }

    rows.push(List.filled_by(@lane_count, right => @multiply_lanes(group, left, right)))
  }

  Table.new(rows)
}

spec fn Sorting.multiply_into(self, group: Group, left: Size, right: Size, answer: Size) -> Bool {
  @lanes.size == group.size()
    and answer < @lane_count
    and every a in 0..group.size(), b in 0..group.size() {
      if @lanes[a] == some(left) and @lanes[b] == some(right) {
        @lanes[group.table.rows[a][b]] == some(answer)
      }
    }
}

// Any member can stand for its lane, so this takes the first.
fn Sorting.multiply_lanes(self, group: Group, left: Size, right: Size) -> Size {
  proved require @is_winning(group) and left < @lane_count and right < @lane_count
  claim @multiply_into(group, left, right, result)

  a = @lanes.find(some(left)) else panic("no lane is empty")
  b = @lanes.find(some(right)) else panic("no lane is empty")
  prove every element in 0..@lanes.size { @is_in_lane(element) }
  prove @has_sorted(a, b, group.table.rows[a][b])
  @lanes[group.times(a, b)] else panic("every element is sorted")
}

proof fn quotient_is_group(sorting: Sorting, group: Group, quotient: Table) {
  require sorting.is_winning(group) and sorting.collapses_to(group, quotient)
  claim quotient.is_group()

  image = sorting.lanes.map(place => place else 0)
  group.image_is_group(image, quotient)
}

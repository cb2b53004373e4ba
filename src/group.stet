// Multiplication tables, and the check that one is a group. An element is its row's position.

// A square table whose every entry is one of its own elements.
pub type Table { pub readonly rows: List<List<Size>> }
  claim is_closed(@rows)

pub spec fn is_closed(rows: [List<Size>]) -> Bool {
  every a in 0..rows.size {
    rows[a].size == rows.size and every b in 0..rows.size { rows[a][b] < rows.size }
  }
}

pub fn Table.new(take rows: List<List<Size>>) -> Table {
  require rows.all(row => row.size == rows.size and row.all(entry => entry < rows.size))
  claim result.rows == rows

  Table { rows }
}

pub fn Table.size(self) -> Size { @rows.size }

pub fn Table.times(self, a: Size, b: Size) -> Size {
  require a < @size() and b < @size()
  claim result == @rows[a][b] and result < @size()

  @rows[a][b]
}

pub spec fn Table.is_identity(self, e: Int) -> Bool {
  0 <= e < @rows.size and every a in 0..@rows.size { @rows[e][a] == a and @rows[a][e] == a }
}

pub spec fn Table.has_inverse(self, a: Int, identity: Int) -> Bool {
  0 <= a < @rows.size
    and any b in 0..@rows.size { @rows[a][b] == identity and @rows[b][a] == identity }
}

pub spec fn Table.is_associative(self) -> Bool {
  every a in 0..@rows.size, b in 0..@rows.size, c in 0..@rows.size {
    @rows[@rows[a][b]][c] == @rows[a][@rows[b][c]]
  }
}

// The textbook's definition.
pub spec fn Table.is_group(self) -> Bool {
  @is_associative() and any e in 0..@rows.size {
    @is_identity(e) and every a in 0..@rows.size { @has_inverse(a, e) }
  }
}

// Why a table isn't a group.
pub type Flaw =
  | no_identity
  | no_inverse(element: Size, identity: Size)
  | not_associative(Size, Size, Size)

spec fn Table.has_flaw(self, flaw: Flaw) -> Bool {
  match flaw {
    :no_identity => every e in 0..@rows.size { not @is_identity(e) }
    :no_inverse(a, e) => a < @rows.size and @is_identity(e) and not @has_inverse(a, e)
    :not_associative(a, b, c) => a < @rows.size
      and b < @rows.size
      and c < @rows.size
      and @rows[@rows[a][b]][c] != @rows[a][@rows[b][c]]
  }
}

pub type Group { pub readonly table: Table, pub readonly identity: Size }
  // **Only groups are played.** There's no way to make a Group from any other table.
  claim @table.is_group() and @table.is_identity(@identity)

pub fn Group.check(table: Table) -> Group {
  claim succeeds == table.is_group()
  claim if succeeds { result.table == table }
  claim if fails Flaw(flaw) { table.has_flaw(flaw) }

  identity = table.find_identity() else fail Flaw.no_identity
  for a in 0..table.size() {
    if table.find_inverse(a, identity) is none { fail Flaw.no_inverse(a, identity) }
  }

  table.check_associative()
  Group { table, identity }
}

fn Table.find_identity(self) -> Size? {
  claim if result is some(e) { @is_identity(e) } else { @has_flaw(:no_identity) }

  for e in 0..@size() {
    if every a in 0..@size() { @times(e, a) == a and @times(a, e) == a } { return e }
  }

  none
}

fn Table.find_inverse(self, a: Size, identity: Size) -> Size? {
  require a < @size()
  claim (result is not none) == @has_inverse(a, identity)

  for b in 0..@size() {
    if @times(a, b) == identity and @times(b, a) == identity { return b }
  }

  none
}

fn Table.check_associative(self) {
  claim succeeds == @is_associative()
  claim if fails Flaw(flaw) { @has_flaw(flaw) }

  for a in 0..@size() {
    for b in 0..@size() {
      for c in 0..@size() {
        if @times(@times(a, b), c) != @times(a, @times(b, c)) { fail Flaw.not_associative(a, b, c) }
      }
    }
  }
}

pub fn Group.size(self) -> Size { @table.size() }

pub fn Group.times(self, a: Size, b: Size) -> Size {
  claim result == @product(a, b)

  @table.times(a, b)
}

pub fn Group.inverse(self, a: Size) -> Size {
  require a < @size()
  claim result == @inverse_of(a)

  inverse = @table.find_inverse(a, @identity) else panic("every element of a group has an inverse")
  proof @cancels(a, inverse)
  inverse
}

// These stand for `times` and `inverse` in proofs. They give an element whatever they're given.
pub spec fn Group.product(self, a: Int, b: Int) -> Size {
  opaque

  claim result < @size()
  claim if a == @identity and @has(b) { result == b }
  claim if b == @identity and @has(a) { result == a }

  if @has(a) and @has(b) { @table.rows[a][b] } else { @identity }
}

pub spec fn Group.inverse_of(self, a: Int) -> Size {
  opaque

  claim result < @size()
  claim @product(a, result) == @identity and @product(result, a) == @identity

  if not @has(a) { return @identity }

  prove @table.has_inverse(a, @identity)
  elements = range_list(0, @size())
  prove every b in 0..@size() { elements[b] == b and @product(a, b) == @table.rows[a][b] }
  elements.find_where(b => @product(a, b) == @identity and @product(b, a) == @identity)
    else @identity
}

pub spec fn Group.conjugate(self, a: Int, by: Int) -> Size {
  @product(@product(by, a), @inverse_of(by))
}

pub spec fn Group.has(self, element: Int) -> Bool { 0 <= element < @size() }

pub proof fn Group.associates(self, a: Int, b: Int, c: Int) {
  require @has(a) and @has(b) and @has(c)
  claim @product(@product(a, b), c) == @product(a, @product(b, c))
}

// Multiplying by `a` and by its inverse leaves `b` alone, in either order and on either side.
pub proof fn Group.cancels(self, a: Int, b: Int) {
  require @has(a) and @has(b)
  claim @product(@inverse_of(a), @product(a, b)) == b
  claim @product(a, @product(@inverse_of(a), b)) == b
  claim @product(@product(b, a), @inverse_of(a)) == b
  claim @product(@product(b, @inverse_of(a)), a) == b

  @associates(@inverse_of(a), a, b)
}

pub proof fn Group.conjugates_twice(self, a: Int, first: Int, second: Int) {
  require @has(a) and @has(first) and @has(second)
  claim @conjugate(@conjugate(a, first), second) == @conjugate(a, @product(second, first))

  // Multiplied by `both`, each side gives `both` times `a`.
  (once, both) = (@conjugate(a, first), @product(second, first))
  twice = @conjugate(once, second)
  @cancels(first, @product(first, a))
  @cancels(second, @product(second, once))
  @associates(second, once, first)
  @cancels(both, twice)
}

pub proof fn Group.conjugates_product(self, a: Int, b: Int, by: Int) {
  require @has(a) and @has(b) and @has(by)
  claim @conjugate(@product(a, b), by) == @product(@conjugate(a, by), @conjugate(b, by))

  @associates(@conjugate(a, by), by, b)
}

// A table that a group maps onto, product for product, is a group too.
pub proof fn Group.image_is_group(self, image: [Size], other: Table) {
  require image.size == @size() and every a in 0..@size() { image[a] < other.size() }
  require every x in 0..other.size() { image.has(x) }
  require every a in 0..@size(), b in 0..@size() {
    image[@table.rows[a][b]] == other.rows[image[a]][image[b]]
  }

  claim other.is_group()

  prove every x in 0..other.size(), y in 0..other.size(), z in 0..other.size() {
    other.rows[other.rows[x][y]][z] == other.rows[x][other.rows[y][z]]
  } by {
    (a, b, c) = (image.find(x) else 0, image.find(y) else 0, image.find(z) else 0)
    rows = @table.rows
    prove other.rows[other.rows[x][y]][z] == image[rows[rows[a][b]][c]]
    prove other.rows[x][other.rows[y][z]] == image[rows[a][rows[b][c]]]
  }

  prove other.is_identity(image[@identity])
  prove every a in 0..@size() { @table.has_inverse(a, @identity) }
  prove every a in 0..@size() { other.has_inverse(image[a], image[@identity]) }
}

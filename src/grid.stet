// Sets of grid cells. A set is kept as runs along its rows, so the work that it takes grows with
// its outline and not with its area.

// Within this range, the number of cells in any region fits in an Int. It reaches around the Earth
// many times, even if a cell is 1 m wide.
pub const max_coordinate = 1_000_000_000
pub type Coordinate = Int where -max_coordinate <= it <= max_coordinate

// A sort key packs two numbers into one, as `first * key_stride + second`. The second is a
// coordinate or the sum of two, so no two of those differ by more than this, and it can't outweigh
// the first.
internal const key_stride = 4 * max_coordinate

pub type Row = Coordinate where it < max_coordinate

pub spec fn is_rising(rows: [Row]) -> Bool {
  every j in 0..rows.size {
    every i in 0..j { rows[i] < rows[j] }
  }
}

// The square whose corners are (x, y) and (x + 1, y + 1).
pub data Cell { x: Coordinate, y: Coordinate }

// The cells are the same, or meet at a side or a corner.
pub spec fn Cell.touches(self, other: Cell) -> Bool {
  -1 <= @x - other.x <= 1 and -1 <= @y - other.y <= 1
}

// A rectangle of cells. Column `right` and row `top` are just outside it.
pub data Bounds { left: Coordinate, bottom: Coordinate, right: Coordinate, top: Coordinate }

// These are inside out, so that joining them to other bounds gives just those.
pub const no_bounds = Bounds {
  left: max_coordinate,
  bottom: max_coordinate,
  right: -max_coordinate,
  top: -max_coordinate,
}

pub spec fn Bounds.has(self, cell: Cell) -> Bool {
  @left <= cell.x < @right and @bottom <= cell.y < @top
}

pub fn Bounds.meets(self, other: Bounds) -> Bool {
  @left < other.right and other.left < @right and @bottom < other.top and other.bottom < @top
}

pub fn Bounds.joined(self, other: Bounds) -> Bounds {
  Bounds {
    left: min(@left, other.left),
    bottom: min(@bottom, other.bottom),
    right: max(@right, other.right),
    top: max(@top, other.top),
  }
}

internal fn Bounds.rows(self) -> List<Row> {
  claim is_rising(result)
  claim every cell: Cell {
    if @has(cell) { result.any(y => y == cell.y) }
  }

  var rows = List<Row>()
  for y in @bottom..@top { rows.push(y) }
  rows
}

// The cells of row y from column `left` up to, but not including, column `right`.
pub data Run { y: Row, left: Coordinate, right: Coordinate } where left < right

pub fn Run.width(self) -> Int { @right - @left }
pub spec fn Run.has(self, cell: Cell) -> Bool { cell.y == @y and @left <= cell.x < @right }

// A cell of one run is the same as a cell of the other, or meets it at a side or a corner.
pub spec fn Run.touches(self, other: Run) -> Bool {
  -1 <= @y - other.y <= 1 and @left <= other.right and other.left <= @right
}

pub proof fn runs_touch_where_cells_do(a: Run, b: Run) {
  claim a.touches(b) == any p: Cell {
    any q: Cell { a.has(p) and b.has(q) and p.touches(q) }
  }

  p = Cell { x: min(max(a.left, b.left), a.right - 1), y: a.y }
  q = Cell { x: min(max(a.left, b.left), b.right - 1), y: b.y }
  prove if a.touches(b) { a.has(p) and b.has(q) and p.touches(q) }
}

// A key that sorts runs row by row, and from left to right.
internal fn Run.position(self) -> Int { @y * key_stride + @left }

// Where the cell comes in the same order.
pub spec fn Cell.position(self) -> Int { @y * key_stride + @x }

// Says whether the whole run comes before column x of row y, reading row by row.
internal fn Run.is_before(self, x: Int, y: Int) -> Bool { @y < y or (@y == y and @right <= x) }

pub spec fn any_has(runs: [Run], cell: Cell) -> Bool {
  any run in runs { run.has(cell) }
}

pub spec fn cell_count(runs: [Run]) -> Int { runs.sum(run => run.width()) }

spec fn all_before(runs: [Run], x: Int, y: Int) -> Bool {
  every run in runs { run.is_before(x, y) }
}

// The runs are sorted, and no two of them share a cell.
pub spec fn in_order(runs: [Run]) -> Bool {
  every j in 0..runs.size {
    every i in 0..j { runs[i].is_before(runs[j].left, runs[j].y) }
  }
}

fn bounds_of(runs: [Run]) -> Bounds {
  claim every run in runs {
    result.left <= run.left and run.right <= result.right and result.bottom <= run.y < result.top
  }

  var bounds = no_bounds
  for run in runs {
    bounds =
      bounds.joined(Bounds { left: run.left, bottom: run.y, right: run.right, top: run.y + 1 })
  }

  bounds
}

// A set of cells. Its bounds hold them all, and only shrink when it's trimmed.
pub type Region { pub readonly runs: List<Run>, pub readonly bounds: Bounds }
  claim in_order(@runs)
  claim every cell: Cell {
    if @has(cell) { @bounds.has(cell) }
  }

pub spec fn Region.has(self, cell: Cell) -> Bool { any_has(@runs, cell) }

pub spec fn are_apart(a: Region, b: Region) -> Bool {
  every cell: Cell { not (a.has(cell) and b.has(cell)) }
}

pub fn Region.empty() -> Region { Region { runs: [], bounds: no_bounds } }

// Returns the cells of these runs, which may overlap and be in any order.
pub fn Region.of(take runs: List<Run>) -> Region {
  claim every cell: Cell { result.has(cell) == any_has(old runs, cell) }

  runs.sort_by_int(run => run.position())
  var merged = List<Run>()
  for at, run in runs {
    invariant every done in merged {
      every later in runs[at..] {
        done.y < later.y or (done.y == later.y and done.left <= later.left)
      }
    }

    invariant every cell: Cell { any_has(merged, cell) == any_has(runs[..at], cell) }

    if merged.last() is some(last) and last.y == run.y and run.left <= last.right {
      merged[merged.size - 1] = Run { ..last, right: max(last.right, run.right) }
    } else {
      merged.push(run)
    }
  }

  Region { bounds: bounds_of(merged), runs: merged }
}

// Returns the cells of runs that are already in order.
internal fn Region.of_sorted(take runs: List<Run>) -> Region {
  proved require in_order(runs)
  claim identical(result.runs, old runs)

  Region { bounds: bounds_of(runs), runs }
}

pub fn Region.is_empty(self) -> Bool { @runs.is_empty() }

// Returns the number of cells.
pub fn Region.count(self) -> Int {
  claim result == cell_count(@runs)

  @runs.sum(run => run.width())
}

// Returns where the runs on the rows of `bounds` start and end.
fn Region.span_of_rows(self, bounds: Bounds) -> (Size, Size) {
  claim result.0 <= result.1 <= @runs.size
  claim every at in 0..@runs.size {
    (result.0 <= at < result.1) == (bounds.bottom <= @runs[at].y < bounds.top)
      and (at < result.0) == (@runs[at].y < bounds.bottom)
  }

  first = @runs.partition_point(run => run.y < bounds.bottom)
  (first, max(first, @runs.partition_point(run => run.y < bounds.top)))
}

// Returns the runs on the rows of `bounds`.
internal fn Region.runs_beside(self, bounds: Bounds) -> [Run] {
  claim every cell: Cell {
    if bounds.has(cell) { any_has(result, cell) == @has(cell) }
  }

  (first, end) = @span_of_rows(bounds)
  @runs[first..end]
}

// Says whether the region has a cell inside the bounds. Its own bounds may be mostly empty.
internal fn Region.meets(self, bounds: Bounds) -> Bool {
  claim every cell: Cell {
    if @has(cell) and bounds.has(cell) { result }
  }

  if not @bounds.meets(bounds) { return false }
  (first, end) = @span_of_rows(bounds)
  @runs[first..end].any(run => run.left < bounds.right and bounds.left < run.right)
}

// Returns the rows on which the region has a cell inside the bounds.
internal fn Region.rows_within(self, bounds: Bounds) -> List<Row> {
  claim is_rising(result)
  claim every cell: Cell {
    if @has(cell) and bounds.has(cell) { result.any(y => y == cell.y) }
  }

  (first, end) = @span_of_rows(bounds)
  var rows = List<Row>()
  for at in first..end {
    invariant every y in rows {
      every later in @runs[at..] { y <= later.y }
    }

    invariant every run in @runs[first..at] {
      if run.left < bounds.right and bounds.left < run.right { rows.any(y => y == run.y) }
    }

    run = @runs[at]
    if run.left < bounds.right and bounds.left < run.right and rows.last() != run.y {
      rows.push(run.y)
    }
  }

  rows
}

// Shrinks the region's bounds and its memory to the cells that it still has.
internal fn Region.trim(edit self) {
  claim identical(@runs, old @runs)

  @runs.shrink_to_fit()
  @bounds = bounds_of(@runs)
}

// Removes the cells that are also in `other`, and returns them.
pub fn Region.extract(edit self, other: Region) -> Region {
  claim every cell: Cell {
    result.has(cell) == ((old self).has(cell) and other.has(cell))
  }

  claim every cell: Cell { @has(cell) == ((old self).has(cell) and not other.has(cell)) }
  claim cell_count(result.runs) + cell_count(@runs) == cell_count((old self).runs)

  if not @bounds.meets(other.bounds) { return Region.empty() }

  // Only the rows that the two share are split, since one may be far larger than the other.
  (first, end) = @span_of_rows(other.bounds)
  (other_first, other_end) = other.span_of_rows(@bounds)
  (inside, outside) = split(@runs[first..end], other.runs[other_first..other_end])
  proof stays_on_rows(outside, @runs[first..end], other.bounds)
  @runs.replace_range(first, end, outside)
  Region { bounds: bounds_of(inside), runs: inside }
}

proof fn stays_on_rows(part: [Run], whole: [Run], bounds: Bounds) {
  require every run in whole { bounds.bottom <= run.y < bounds.top }
  require every cell: Cell {
    if any_has(part, cell) { any_has(whole, cell) }
  }

  claim every run in part { bounds.bottom <= run.y < bounds.top } by {
    prove any_has(part, Cell { x: run.left, y: run.y })
  }
}

// Says that `inside` has the cells of `runs` that are in `others`, and `outside` has the rest.
spec fn is_split(runs: [Run], others: [Run], inside: [Run], outside: [Run], cell: Cell) -> Bool {
  any_has(inside, cell) == (any_has(runs, cell) and any_has(others, cell))
    and any_has(outside, cell) == (any_has(runs, cell) and not any_has(others, cell))
}

// Returns the parts of `runs` that are inside `others`, and the parts that are outside.
fn split(runs: [Run], others: [Run]) -> (List<Run>, List<Run>) {
  proved require in_order(runs), in_order(others)
  claim in_order(result.0), in_order(result.1)
  claim every cell: Cell { is_split(runs, others, result.0, result.1, cell) }
  claim cell_count(result.0) + cell_count(result.1) == cell_count(runs)

  var inside = List<Run>(), outside = List<Run>(), next: Size = 0
  for at, run in runs {
    invariant if at < runs.size {
      all_before(inside, runs[at].left, runs[at].y)
        and all_before(outside, runs[at].left, runs[at].y)
        and all_before(others[..next], runs[at].left, runs[at].y)
    }

    invariant cell_count(inside) + cell_count(outside) == cell_count(runs[..at])

    var left = run.left
    while left < run.right {
      // What's been split or skipped is all before `left`, so the pieces come out in order.
      invariant all_before(inside, left, run.y), all_before(outside, left, run.y)
      invariant all_before(others[..next], left, run.y)
      invariant every cell: Cell {
        spec is_done = any_has(runs[..at], cell) or (run.has(cell) and cell.x < left)
        any_has(inside, cell) == (is_done and any_has(others, cell))
          and any_has(outside, cell) == (is_done and not any_has(others, cell))
      }

      invariant cell_count(inside) + cell_count(outside) == cell_count(runs[..at]) + left - run.left

      next = skip_before(others, next, left, run.y)
      (piece, is_inside) = first_piece(Run { ..run, left }, others, next)
      if is_inside { append(edit inside, piece) } else { append(edit outside, piece) }
      left = piece.right
    }
  }

  (inside, outside)
}

// Returns the index of the first run that isn't before column x of row y, searching from `from`.
fn skip_before(runs: [Run], from: Size, x: Int, y: Int) -> Size {
  proved require from <= runs.size, all_before(runs[..from], x, y)
  claim result <= runs.size, all_before(runs[..result], x, y)
  claim result == runs.size or not runs[result].is_before(x, y)

  var next = from
  while next < runs.size and runs[next].is_before(x, y) { next += 1 }
  next
}

// Returns the start of `run`, as far as it's all inside `others` or all outside, and says which.
// `next` is the first of the others that isn't before the run.
fn first_piece(run: Run, others: [Run], next: Size) -> (Run, Bool) {
  proved require in_order(others), next <= others.size, all_before(others[..next], run.left, run.y)
  proved require next == others.size or not others[next].is_before(run.left, run.y)
  claim result.0.y == run.y and result.0.left == run.left and result.0.right <= run.right
  claim every cell: Cell {
    if result.0.has(cell) { any_has(others, cell) == result.1 }
  }

  if next == others.size or others[next].y != run.y { return (run, false) }
  other = others[next]
  is_inside = other.left <= run.left
  (
    Run { ..run, right: min(run.right, if is_inside { other.right } else { other.left }) },
    is_inside,
  )
}

fn append(edit runs: List<Run>, run: Run) {
  proved require in_order(runs), all_before(runs, run.left, run.y)
  claim runs == old runs + [run], in_order(runs)
  claim every cell: Cell {
    any_has(runs, cell) == (any_has(old runs, cell) or run.has(cell))
  }

  runs.push(run)
}

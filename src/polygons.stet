// Finds the grid cells that polygons cover.
import ./grid { Bounds, Cell, Coordinate, Region, Row, Run, any_has, is_rising }

// A corner of the grid.
pub data Point { x: Coordinate, y: Coordinate }

// In JSON, a point is [x, y].
pub Point is StandIn {
  fn stand_in(self) -> (Coordinate, Coordinate) { (@x, @y) }
  fn from_stand_in(take pair: (Coordinate, Coordinate)) -> Point? { Point { x: pair.0, y: pair.1 } }
}

// The corners in order, either way round. The last one joins the first, and may repeat it.
pub type Polygon = List<Point> where it.size >= 3, "needs at least 3 corners"

// A polygon covers a cell if its outline winds around the cell's center. Any winding counts, and
// not only an odd one, so a cloud or a holding that overlaps itself has no gap there.
pub spec fn covers(polygon: Polygon, cell: Cell) -> Bool {
  winding(polygon, polygon.size, cell.x, cell.y) != 0
}

pub spec fn any_covers(polygons: [Polygon], cell: Cell) -> Bool {
  any polygon in polygons { covers(polygon, cell) }
}

// Adds up the turns of the first `count` edges that pass to the left of a cell's center.
spec fn winding(polygon: Polygon, count: Int, x: Int, y: Int) -> Int {
  if count <= 0 or count > polygon.size { return 0 }
  edge = edge_to(polygon, count - 1)
  winding(polygon, count - 1, x, y) + if edge.passes_left_of(x, y) { edge.turn } else { 0 }
}

// `turn` is 1 if the outline goes from low to high, and otherwise -1.
data Edge { low: Point, high: Point, turn: Turn } where low.y <= high.y
type Turn = Int where -1 <= it <= 1

fn corner_before(polygon: Polygon, at: Size) -> Point {
  require at <= polygon.size

  polygon[if at == 0 { polygon.size - 1 } else { at - 1 }]
}

fn edge_to(polygon: Polygon, at: Size) -> Edge {
  require at < polygon.size

  // The claims about cells call this too, so without this one, a skipped corner would pass them.
  claim result.turn != 0
    and (if result.turn == 1 { (result.low, result.high) } else { (result.high, result.low) })
      == (polygon[(at + polygon.size - 1) % polygon.size], polygon[at])

  from = corner_before(polygon, at)
  to = polygon[at]
  if from.y < to.y {
    Edge { low: from, high: to, turn: 1 }
  } else {
    Edge { low: to, high: from, turn: -1 }
  }
}

spec fn Edge.crosses(self, y: Int) -> Bool { @low.y <= y < @high.y }

// An edge that goes right through the center counts too, so that of two polygons which share the
// edge, just the one on the right gets the cell. Lengths are doubled to make the center whole.
spec fn Edge.passes_left_of(self, x: Int, y: Int) -> Bool {
  @crosses(y)
    and (@high.x - @low.x) * (2 * (y - @low.y) + 1) <= (2 * (x - @low.x) + 1) * (@high.y - @low.y)
}

// Returns the first column of row y that the edge passes to the left of.
fn Edge.column(self, y: Coordinate) -> Coordinate {
  proved require @crosses(y)
  claim every x: Int { @passes_left_of(x, y) == (result <= x) }
  claim min(@low.x, @high.x) <= result <= max(@low.x, @high.x)

  rise = @high.y - @low.y
  @low.x + ((@high.x - @low.x) * (2 * (y - @low.y) + 1) - rise).ceil_div(2 * rise)
}

// From column x on, a row's winding changes by `turn`.
data Crossing { x: Coordinate, turn: Turn }

spec fn winding_at(crossings: [Crossing], x: Int) -> Int {
  crossings.sum(crossing => if crossing.x <= x { crossing.turn } else { 0 })
}

spec fn total_turn(crossings: [Crossing]) -> Int { crossings.sum(crossing => crossing.turn) }

// Is 1 if the corner is above the centers of row y.
spec fn side(corner: Point, y: Int) -> Int {
  if corner.y > y { 1 } else { 0 }
}

// Returns, for each of the rows, the places where the outline crosses it.
fn crossings_of(polygon: Polygon, rows: [Row]) -> List<List<Crossing>> {
  proved require is_rising(rows)
  claim result.size == rows.size
  claim every i in 0..rows.size { total_turn(result[i]) == 0 }
  claim every i in 0..rows.size {
    every x: Int {
      winding_at(result[i], x) == winding(polygon, polygon.size, x, rows[i])
    }
  }

  var crossings = List.filled(rows.size, List<Crossing>())
  for at in 0..polygon.size {
    invariant every i in 0..rows.size {
      total_turn(crossings[i])
        == side(corner_before(polygon, at), rows[i]) - side(corner_before(polygon, 0), rows[i])
    }

    invariant every i in 0..rows.size {
      every x: Int {
        winding_at(crossings[i], x) == winding(polygon, at, x, rows[i])
      }
    }

    add_crossings(edit crossings, edge_to(polygon, at), rows)
  }

  crossings
}

fn add_crossings(edit crossings: List<List<Crossing>>, edge: Edge, rows: [Row]) {
  proved require is_rising(rows), crossings.size == rows.size
  claim crossings.size == rows.size
  claim every i in 0..rows.size { is_added(old crossings[i], crossings[i], edge, rows[i]) }

  first = rows.partition_point(y => y < edge.low.y)
  end = rows.partition_point(y => y < edge.high.y)
  for at in first..end {
    crossings[at].push(Crossing { x: edge.column(rows[at]), turn: edge.turn })
  }
}

spec fn is_added(before: [Crossing], after: [Crossing], edge: Edge, y: Int) -> Bool {
  total_turn(after) == total_turn(before) + if edge.crosses(y) { edge.turn } else { 0 }
    and every x: Int {
      winding_at(after, x)
        == winding_at(before, x) + if edge.passes_left_of(x, y) { edge.turn } else { 0 }
    }
}

// Adds the cells of row y whose winding isn't 0.
fn fill_row(edit runs: List<Run>, y: Row, take crossings: List<Crossing>) {
  proved require total_turn(crossings) == 0
  claim every cell: Cell {
    any_has(runs, cell)
      == (any_has(old runs, cell) or (cell.y == y and winding_at(old crossings, cell.x) != 0))
  }

  crossings.sort_by_int(crossing => crossing.x)
  prove every x: Int { winding_at(crossings, x) == winding_at(old crossings, x) }
  var turns = 0, left: Coordinate = -grid.max_coordinate
  for at, crossing in crossings {
    // This is the winding from `left` to this crossing. It ends at 0, so no run is left open.
    invariant turns == total_turn(crossings[..at])
    invariant every done in crossings[..at] { done.x <= left }
    invariant every later in crossings[at..] { left <= later.x }
    invariant every cell: Cell {
      any_has(runs, cell)
        == (any_has(old runs, cell)
          or (cell.y == y and cell.x < left and winding_at(crossings, cell.x) != 0))
    }

    prove every x in left..crossing.x { winding_at(crossings, x) == turns } by {
      winding_between(crossings, at, x)
    }

    if turns != 0 and left < crossing.x { runs.push(Run { y, left, right: crossing.x }) }
    turns += crossing.turn
    left = crossing.x
  }
}

proof fn winding_between(crossings: [Crossing], at: Int, x: Int) {
  require 0 <= at <= crossings.size
  require every done in crossings[..at] { done.x <= x }
  require every later in crossings[at..] { x < later.x }
  claim winding_at(crossings, x) == total_turn(crossings[..at])
}

// Adds the cells of these rows that the polygon covers.
fn fill(edit runs: List<Run>, polygon: Polygon, rows: [Row]) {
  proved require is_rising(rows)
  claim every cell: Cell {
    any_has(runs, cell)
      == (any_has(old runs, cell) or (rows.any(y => y == cell.y) and covers(polygon, cell)))
  }

  var crossings = crossings_of(polygon, rows)
  for at, y in rows { fill_row(edit runs, y, replace(edit crossings[at], [])) }
}

pub fn bounds_of(polygon: Polygon) -> Bounds {
  claim every cell: Cell {
    if covers(polygon, cell) { result.has(cell) }
  } by {
    winding_outside(polygon, polygon.size, result, cell)
  }

  var bounds = grid.no_bounds
  for corner in polygon {
    bounds =
      bounds.joined(Bounds { left: corner.x, bottom: corner.y, right: corner.x, top: corner.y })
  }

  bounds
}

pub fn bounds_of_all(polygons: [Polygon]) -> Bounds {
  claim every cell: Cell {
    if any_covers(polygons, cell) { result.has(cell) }
  }

  var bounds = grid.no_bounds
  for polygon in polygons { bounds = bounds.joined(bounds_of(polygon)) }

  bounds
}

spec fn is_within(corner: Point, bounds: Bounds) -> Bool {
  bounds.left <= corner.x <= bounds.right and bounds.bottom <= corner.y <= bounds.top
}

// No edge passes to the left of a cell that's outside the bounds, unless the cell is on their
// right. Then every edge that crosses its row does, and they cancel out.
proof fn winding_outside(polygon: Polygon, count: Int, bounds: Bounds, cell: Cell) {
  require 0 <= count <= polygon.size, every corner in polygon { is_within(corner, bounds) }
  claim if not bounds.has(cell) {
    winding(polygon, count, cell.x, cell.y)
      == if cell.x < bounds.right {
        0
      } else {
        side(corner_before(polygon, count), cell.y) - side(corner_before(polygon, 0), cell.y)
      }
  }

  if count > 0 {
    winding_outside(polygon, count - 1, bounds, cell)
    edge = edge_to(polygon, count - 1)
    if edge.crosses(cell.y) { passes_between_ends(edge, cell.x, cell.y) }
  }
}

proof fn passes_between_ends(edge: Edge, x: Int, y: Int) {
  require edge.crosses(y)
  claim if x < min(edge.low.x, edge.high.x) { not edge.passes_left_of(x, y) }
  claim if x >= max(edge.low.x, edge.high.x) { edge.passes_left_of(x, y) }
}

// Counts a row each time that an outline climbs through it, which for a convex polygon comes to its
// height. The memory that `cells_of` takes is in proportion to this.
pub fn rows_climbed(polygons: [Polygon]) -> i128 {
  var rows: i128 = 0
  for polygon in polygons {
    for at, corner in polygon { rows += max(corner.y - corner_before(polygon, at).y, 0) }
  }

  rows
}

// Returns the cells that any of the polygons covers.
pub fn cells_of(polygons: [Polygon]) -> Region {
  claim every cell: Cell { result.has(cell) == any_covers(polygons, cell) }

  var runs = List<Run>()
  for at, polygon in polygons {
    invariant every cell: Cell { any_has(runs, cell) == any_covers(polygons[..at], cell) }

    bounds = bounds_of(polygon)
    fill(edit runs, polygon, bounds.rows())
  }

  Region.of(runs)
}

// Returns the cells that the polygons cover, as far as they matter to `region`. Other cells may be
// left out, so a scene that spans a continent is no more work than the order beneath it.
pub fn cells_near(polygons: [Polygon], region: Region) -> Region {
  claim every cell: Cell {
    if region.has(cell) { result.has(cell) == any_covers(polygons, cell) }
  }

  var runs = List<Run>()
  for at, polygon in polygons {
    invariant every cell: Cell {
      if region.has(cell) { any_has(runs, cell) == any_covers(polygons[..at], cell) }
    }

    bounds = bounds_of(polygon)
    if bounds.meets(region.bounds) { fill(edit runs, polygon, region.rows_within(bounds)) }
  }

  Region.of(runs)
}

// Returns rectangles that cover just the region's cells.
pub fn rectangles_of(region: Region) -> List<Polygon> {
  claim every cell: Cell { any_covers(result, cell) == region.has(cell) }

  // This order puts runs that stack into a rectangle next to each other.
  runs = region.runs.sorted_by(run => (run.left, run.right, run.y))
  var boxes = List<Bounds>()
  for at, run in runs {
    invariant every box in boxes { box.left < box.right and box.bottom < box.top }
    invariant every cell: Cell { boxes.any(box => box.has(cell)) == any_has(runs[..at], cell) }

    if boxes.last() is some(last)
        and (last.left, last.right, last.top) == (run.left, run.right, run.y) {
      boxes[boxes.size - 1].top = run.y + 1
    } else {
      boxes.push(Bounds { left: run.left, bottom: run.y, right: run.right, top: run.y + 1 })
    }
  }

  boxes.map(outline_of)
}

fn outline_of(box: Bounds) -> Polygon {
  claim every cell: Cell {
    if box.left < box.right and box.bottom < box.top { covers(result, cell) == box.has(cell) }
  } by {
    winding_of_box(result, box, cell)
  }

  [
    Point { x: box.left, y: box.bottom },
    Point { x: box.right, y: box.bottom },
    Point { x: box.right, y: box.top },
    Point { x: box.left, y: box.top },
  ]
}

// Only the two upright edges of a box cross a row.
proof fn winding_of_box(outline: Polygon, box: Bounds, cell: Cell) {
  require box.left < box.right, box.bottom < box.top, outline.size == 4
  require outline[0].x == box.left, outline[1].x == box.right
  require outline[2].x == box.right, outline[3].x == box.left
  require outline[0].y == box.bottom, outline[1].y == box.bottom
  require outline[2].y == box.top, outline[3].y == box.top
  claim covers(outline, cell) == box.has(cell)

  if box.bottom <= cell.y < box.top {
    passes_between_ends(edge_to(outline, 0), cell.x, cell.y)
    passes_between_ends(edge_to(outline, 2), cell.x, cell.y)
  }
}

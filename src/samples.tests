// Small values for the tests, on a grid that's small enough for them to overlap often.
import math
import random
import time
import ./grid { Cell, Region, Run }
import ./images { Image }
import ./orders { Order }
import ./polygons { Point, Polygon }
import ./prices { PriceList }
import ./scenes { Resolution, Scene }

pub type Near = Int where -4 <= it <= 4
pub type Width = Int where 1 <= it <= 5
pub data SmallRun { y: Near, left: Near, width: Width }

pub fn runs_of(small: [SmallRun]) -> List<Run> {
  small.map(run => Run { y: run.y, left: run.left, right: run.left + run.width })
}

// Lists a cell once for each run that has it.
pub fn cells_of(runs: [Run]) -> List<Cell> {
  var cells = List<Cell>()
  for run in runs {
    for x in run.left..run.right { cells.push(Cell { x, y: run.y }) }
  }

  cells
}

pub data SmallPoint { x: Near, y: Near }

pub type SmallPolygon =
  | box(SmallPoint, Width, Width)
  | free(SmallPoint, SmallPoint, SmallPoint, Extra)

pub type Extra = List<SmallPoint> where it.size <= 4

pub fn SmallPolygon.polygon(self) -> Polygon {
  match self {
    :box(at, width, height) => box(at.x, at.y, at.x + width, at.y + height)
    :free(a, b, c, more) => ([a, b, c].map(p => p) + more).map(p => Point { x: p.x, y: p.y })
  }
}

pub fn polygons_of(small: [SmallPolygon]) -> List<Polygon> { small.map(each => each.polygon()) }

pub fn shape(corners: [(Int, Int)]) -> Polygon { corners.map(((x, y)) => Point { x, y }) }

pub fn box(left: Int, bottom: Int, right: Int, top: Int) -> Polygon {
  shape([(left, bottom), (right, bottom), (right, top), (left, top)])
}

// Every cell that a small polygon can reach, and a margin.
pub fn small_grid() -> List<Cell> {
  var cells = List<Cell>()
  for y in -5..10 {
    for x in -5..10 { cells.push(Cell { x, y }) }
  }

  cells
}

// Adds up the angles that the edges sweep out, as seen from just right of the cell's center. That
// has nothing in common with how the library does it.
pub fn is_inside(polygon: Polygon, cell: Cell) -> Bool {
  var angle = 0.0
  for at, from in polygon {
    to = polygon[(at + 1) % polygon.size]
    (ax, ay) = (F64(from.x - cell.x) - 0.501, F64(from.y - cell.y) - 0.5)
    (bx, by) = (F64(to.x - cell.x) - 0.501, F64(to.y - cell.y) - 0.5)
    angle += (ax * by - ay * bx).atan2(ax * bx + ay * by)
  }

  angle.abs() > math.pi
}

pub fn is_inside_any(polygons: [Polygon], cell: Cell) -> Bool {
  polygons.any(polygon => is_inside(polygon, cell))
}

// The night on which the tests' orders are priced.
pub fn today() -> time.Date { time.Date { year: 2027, month: 1, day: 6 } }

pub fn days_before(date: time.Date, days: Int) -> time.Date {
  date.plus_days(-days) else panic("that's a date")
}

pub fn days_ago(days: Int) -> time.Date { days_before(today(), days) }

pub fn scene(
  id: Str,
  age: Int,
  footprint: Polygon,
  clouds: [Polygon] = [],
  resolution_m: Resolution = 1,
) -> Scene {
  Scene { id, date: days_ago(age), resolution_m, footprint, clouds }
}

pub fn image_of(scene: Scene, license: Str) -> Image {
  Image { scene: scene.id, date: scene.date, resolution_m: scene.resolution_m, license }
}

pub fn order(id: Str, polygons: [Polygon], customer: Str = "acme") -> Order {
  Order { id, customer, license: "internal", polygons }
}

// Returns the cells of each patch that small polygons form, by a flood fill. It goes from a cell to
// those that touch it, and to the rest of any polygon that it's in.
pub fn ordered_patches(polygons: [Polygon]) -> List<Set<Cell>> {
  covered = polygons.map(polygon => small_grid().filter(cell => is_inside(polygon, cell)))
  var left = Set.of(covered.flat_map(cells => copy cells)), found = List<Set<Cell>>()
  for start in small_grid() {
    var patch = Set<Cell>(), reached: List<Cell> = [start]
    while reached.pop() is some(from) {
      if not left.swap_remove(from) { continue }
      patch.add(from)
      for y in from.y - 1..=from.y + 1 {
        for x in from.x - 1..=from.x + 1 { reached.push(Cell { x, y }) }
      }

      for cells in covered {
        if cells.has(from) { reached.extend(cells) }
      }
    }

    if not patch.is_empty() { found.push(patch) }
  }

  found
}

// Up to 12 small boxes and slivers, which may overlap, touch, lie apart or have no cells.
pub fn scattered_polygons(edit rng: random.Rng) -> List<Polygon> {
  List.filled_by(rng.below(13), _ => {
    (x, y) = (rng.below(11) - 5, rng.below(11) - 5)
    if rng.below(3) == 0 {
      shape([(x, y), (x + 1, y), (rng.below(14) - 5, rng.below(14) - 5)])
    } else {
      box(x, y, x + rng.below(4), y + 1 + rng.below(3))
    }
  })
}

// A cell is 1 km2, and a month-old scene at 1 m has no markup.
pub fn price_list() -> PriceList {
  PriceList {
    cell_size_m: 1000,
    area_tiers: [
      prices.AreaTier { from_km2: 0, per_km2: 10 },
      prices.AreaTier { from_km2: 20, per_km2: 8 },
      prices.AreaTier { from_km2: 50, per_km2: 5 },
    ],
    resolution: [
      prices.ResolutionBand { from_m: 0, multiplier: 2 },
      prices.ResolutionBand { from_m: 1, multiplier: 1 },
    ],
    freshness: [
      prices.FreshnessBand { from_days: 0, multiplier: 1.5 },
      prices.FreshnessBand { from_days: 30, multiplier: 1 },
    ],
    licenses: Map.of_pairs([
      ("internal", prices.Multiplier(1)),
      ("publish", prices.Multiplier(1.25)),
    ]),
    patch_minimum: 25,
  }
}

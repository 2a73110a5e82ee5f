// A slow model of pricing, which settles one cell at a time. It calls none of the library's
// functions.
import time
import ./grid { Cell }
import ./images { Image }
import ./nights { Night }
import ./orders { Order }
import ./samples { days_before, is_inside, is_inside_any }
import ./scenes { Resolution, Scene }

pub data Line {
  scene: Text,
  upgraded_from: Text?,
  cells: List<Cell> = [],
  imagery: Int = 0,
  top_up: Int = 0,
}

pub data Outcome { counts: List<Int>, patches: Int, lines: List<Line>, total: Int }

fn is_acceptable(
  order: Order,
  date: time.Date,
  resolution_m: Resolution,
  today: time.Date,
) -> Bool {
  if date > today { return false }
  if order.earliest is some(earliest) and date < earliest { return false }
  if order.latest is some(latest) and date > latest { return false }
  not (order.max_resolution_m is some(limit) and resolution_m > limit)
}

pub fn best_scene(order: Order, scenes: [Scene], today: time.Date, cell: Cell) -> Size? {
  scenes.find_where(scene => {
    if not is_acceptable(order, scene.date, scene.resolution_m, today) { return false }
    is_inside(scene.footprint, cell) and not is_inside_any(scene.clouds, cell)
  })
}

pub fn multiplier_of(night: Night, license: Str) -> Int {
  for name, multiplier in night.prices.licenses {
    if name == license { return multiplier.units }
  }

  panic("every license has a price")
}

pub fn is_served(order: Order, held: Image?, night: Night) -> Bool {
  image = held else return true
  is_wider = multiplier_of(night, order.license) > multiplier_of(night, image.license)
  is_acceptable(order, image.date, image.resolution_m, night.date) and not is_wider
}

// Says whether a holding that serves a refresh order still leaves the cell already owned.
fn stops_refresh(held: Image?, scene: Scene) -> Bool {
  image = held else return true
  if image.date == scene.date and image.resolution_m <= scene.resolution_m { return true }
  image.date > scene.date or image.scene == scene.id
}

// Returns the widest license in which this scene is held, and of equal ones, the first by name.
fn widest_held(held: [Image?], scene: Scene, night: Night) -> Text? {
  var widest: Text? = none
  for name in night.prices.licenses.keys().sorted() {
    if not held.any(image => image?.scene == scene.id and image?.license == name) { continue }
    if widest is some(best) and multiplier_of(night, best) >= multiplier_of(night, name) {
      continue
    }

    widest = name
  }

  widest
}

fn imagery_cents(night: Night, order: Order, line: Line, cells: Int, billed: Int) -> Int {
  if cells == 0 { return 0 }
  scene =
    night.scenes.first_where(each => each.id == line.scene) else panic("it's one of tonight's")

  // Each tier changes the rate for all the area beyond its start.
  area = billed * night.prices.cell_size_m * night.prices.cell_size_m
  var base = 0, rate = 0
  for tier in night.prices.area_tiers {
    base += (tier.per_km2.units - rate) * max(area - tier.from_km2.units, 0)
    rate = tier.per_km2.units
  }

  var sharpness = 0, freshness = 0
  for band in night.prices.resolution {
    if scene.resolution_m >= band.from_m { sharpness = band.multiplier.units }
  }

  for band in night.prices.freshness {
    if scene.date <= days_before(night.date, band.from_days) { freshness = band.multiplier.units }
  }

  var license = multiplier_of(night, order.license)
  if line.upgraded_from is some(held) { license -= multiplier_of(night, held) }
  numerator = i128(base) * cells * sharpness * freshness * license
  denominator = i128(billed) * 1_000_000_000_000_000_000
  Int(numerator / denominator) + Int(2 * (numerator % denominator) >= denominator)
}

// Rounds each share down, and gives the spare cents to those that lost the most.
fn shares_of(cents: Int, weights: [Int]) -> List<Int> {
  whole = weights.sum()
  var shares = weights.map(weight => cents * weight / whole)
  by_loss = List.filled_by(weights.size, at => at).sorted_by(at => -(cents * weights[at] % whole))
  for at in by_loss[..cents - shares.sum()] { shares[at] += 1 }
  shares
}

// `scenes` has the most preferred first, and `bought` has the images that each customer has
// bought of each cell so far.
fn model_order(
  order: Order,
  scenes: [Scene],
  night: Night,
  edit bought: Map<(Text, Cell), List<Image?>>,
) -> Outcome {
  var lines = List<Line>()
  for scene in scenes {
    lines.push(Line { scene: scene.id, upgraded_from: none })
    for name in night.prices.licenses.keys().sorted() {
      lines.push(Line { scene: scene.id, upgraded_from: name })
    }
  }

  var ordered = 0, owned = 0, unfilled = 0, billed = List<Cell>()
  for cell in samples.small_grid() {
    if not is_inside_any(order.polygons, cell) { continue }
    ordered += 1
    var held = night.holdings
      .filter(
        holding => holding.customer == order.customer and is_inside_any(holding.polygons, cell)
      )
      .map(holding => copy holding.image)
    if bought.get((order.customer, cell)) is some(tonight) { held.extend(tonight) }
    best = best_scene(order, scenes, night.date, cell)
    var serving = held.filter(image => is_served(order, image, night))
    if order.refresh and best is some(at) {
      serving.retain(image => stops_refresh(image, scenes[at]))
    }

    if not serving.is_empty() {
      owned += 1
    } else if best is some(at) {
      upgraded_from = widest_held(held, scenes[at], night)
      for edit line in lines {
        if line.scene == scenes[at].id and line.upgraded_from == upgraded_from {
          line.cells.push(cell)
        }
      }

      billed.push(cell)
      bought.get_or_insert((order.customer, cell), [])
        .push(samples.image_of(scenes[at], order.license))
    } else {
      unfilled += 1
    }
  }

  patches =
    samples.ordered_patches(order.polygons).filter(patch => billed.any(cell => patch.has(cell)))
  var total = 0
  for patch in patches {
    counts = lines.map(line => Int(line.cells.count(cell => patch.has(cell))))
    cents = List.filled_by(
      lines.size,
      at => imagery_cents(night, order, lines[at], counts[at], billed.size),
    )
    for at, share in shares_of(max(night.prices.patch_minimum.units - cents.sum(), 0), counts) {
      lines[at].imagery += cents[at]
      lines[at].top_up += share
    }

    total += max(cents.sum(), night.prices.patch_minimum.units)
  }

  lines.retain(line => not line.cells.is_empty())
  Outcome { counts: [ordered, billed.size, owned, unfilled], patches: patches.size, lines, total }
}

pub fn model(night: Night) -> List<Outcome> {
  scenes = night.scenes.sorted_by(
    scene => (time.days_between(scene.date, night.date), scene.resolution_m.units, scene.id[..])
  )
  var bought = Map<(Text, Cell), List<Image?>>()
  night.orders.map(order => model_order(order, scenes, night, edit bought))
}

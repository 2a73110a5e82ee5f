// Compares the library with a slow model, which settles one cell at a time. The model calls none of
// the library's functions.
import random
import time
import ./grid { Cell }
import ./images { Image }
import ./nights { Night }
import ./orders { Order }
import ./ownership { Holding }
import ./polygons { Polygon }
import ./prices { Money, Multiplier, PriceList }
import ./samples { box, is_inside, is_inside_any }
import ./scenes { Meters, Resolution, Scene }

pub data Line {
  scene: Text,
  upgraded_from: Text?,
  cells: List<Cell> = [],
  imagery: Int = 0,
  top_up: Int = 0,
}

pub data Outcome { counts: List<Int>, patches: Int, lines: List<Line>, total: Int }

fn is_acceptable(
  order: Order,
  date: time.Date,
  resolution_m: Resolution,
  today: time.Date,
) -> Bool {
  if date > today { return false }
  if order.earliest is some(earliest) and date < earliest { return false }
  if order.latest is some(latest) and date > latest { return false }
  not (order.max_resolution_m is some(limit) and resolution_m > limit)
}

fn best_scene(order: Order, scenes: [Scene], today: time.Date, cell: Cell) -> Size? {
  scenes.find_where(scene => {
    if not is_acceptable(order, scene.date, scene.resolution_m, today) { return false }
    is_inside(scene.footprint, cell) and not is_inside_any(scene.clouds, cell)
  })
}

fn multiplier_of(night: Night, license: Str) -> Int {
  for name, multiplier in night.prices.licenses {
    if name == license { return multiplier.units }
  }

  panic("every license has a price")
}

fn is_served(order: Order, held: Image?, night: Night) -> Bool {
  image = held else return true
  is_wider = multiplier_of(night, order.license) > multiplier_of(night, image.license)
  is_acceptable(order, image.date, image.resolution_m, night.date) and not is_wider
}

// Says whether a holding that serves a refresh order still leaves the cell already owned.
fn stops_refresh(held: Image?, scene: Scene) -> Bool {
  image = held else return true
  if image.date == scene.date and image.resolution_m <= scene.resolution_m { return true }
  image.date > scene.date or image.scene == scene.id
}

fn days_before(date: time.Date, days: Int) -> time.Date {
  date.plus_days(-days) else panic("that's a date")
}

// Returns the widest license in which this scene is held, and of equal ones, the first by name.
fn widest_held(held: [Image?], scene: Scene, night: Night) -> Text? {
  var widest: Text? = none
  for name in night.prices.licenses.keys().sorted() {
    if not held.any(image => image?.scene == scene.id and image?.license == name) { continue }
    if widest is some(best) and multiplier_of(night, best) >= multiplier_of(night, name) {
      continue
    }

    widest = name
  }

  widest
}

fn imagery_cents(night: Night, order: Order, line: Line, cells: Int, billed: Int) -> Int {
  if cells == 0 { return 0 }
  scene =
    night.scenes.first_where(each => each.id == line.scene) else panic("it's one of tonight's")

  // Each tier changes the rate for all the area beyond its start.
  area = billed * night.prices.cell_size_m * night.prices.cell_size_m
  var base = 0, rate = 0
  for tier in night.prices.area_tiers {
    base += (tier.per_km2.units - rate) * max(area - tier.from_km2.units, 0)
    rate = tier.per_km2.units
  }

  var sharpness = 0, freshness = 0
  for band in night.prices.resolution {
    if scene.resolution_m >= band.from_m { sharpness = band.multiplier.units }
  }

  for band in night.prices.freshness {
    if scene.date <= days_before(night.date, band.from_days) { freshness = band.multiplier.units }
  }

  var license = multiplier_of(night, order.license)
  if line.upgraded_from is some(held) { license -= multiplier_of(night, held) }
  numerator = i128(base) * cells * sharpness * freshness * license
  denominator = i128(billed) * 1_000_000_000_000_000_000
  Int(numerator / denominator) + Int(2 * (numerator % denominator) >= denominator)
}

// Rounds each share down, and gives the spare cents to those that lost the most.
fn shares_of(cents: Int, weights: [Int]) -> List<Int> {
  whole = weights.sum()
  var shares = weights.map(weight => cents * weight / whole)
  by_loss = List.filled_by(weights.size, at => at).sorted_by(at => -(cents * weights[at] % whole))
  for at in by_loss[..cents - shares.sum()] { shares[at] += 1 }
  shares
}

// `scenes` has the most preferred first, and `bought` has the images that each customer has
// bought of each cell so far.
fn model_order(
  order: Order,
  scenes: [Scene],
  night: Night,
  edit bought: Map<(Text, Cell), List<Image?>>,
) -> Outcome {
  var lines = List<Line>()
  for scene in scenes {
    lines.push(Line { scene: scene.id, upgraded_from: none })
    for name in night.prices.licenses.keys().sorted() {
      lines.push(Line { scene: scene.id, upgraded_from: name })
    }
  }

  var ordered = 0, owned = 0, unfilled = 0, billed = List<Cell>()
  for cell in samples.small_grid() {
    if not is_inside_any(order.polygons, cell) { continue }
    ordered += 1
    var held = night.holdings
      .filter(
        holding => holding.customer == order.customer and is_inside_any(holding.polygons, cell)
      )
      .map(holding => copy holding.image)
    if bought.get((order.customer, cell)) is some(tonight) { held.extend(tonight) }
    best = best_scene(order, scenes, night.date, cell)
    var serving = held.filter(image => is_served(order, image, night))
    if order.refresh and best is some(at) {
      serving.retain(image => stops_refresh(image, scenes[at]))
    }

    if not serving.is_empty() {
      owned += 1
    } else if best is some(at) {
      upgraded_from = widest_held(held, scenes[at], night)
      for edit line in lines {
        if line.scene == scenes[at].id and line.upgraded_from == upgraded_from {
          line.cells.push(cell)
        }
      }

      billed.push(cell)
      bought.get_or_insert((order.customer, cell), [])
        .push(samples.image_of(scenes[at], order.license))
    } else {
      unfilled += 1
    }
  }

  patches =
    samples.ordered_patches(order.polygons).filter(patch => billed.any(cell => patch.has(cell)))
  var total = 0
  for patch in patches {
    counts = lines.map(line => Int(line.cells.count(cell => patch.has(cell))))
    cents = List.filled_by(
      lines.size,
      at => imagery_cents(night, order, lines[at], counts[at], billed.size),
    )
    for at, share in shares_of(max(night.prices.patch_minimum.units - cents.sum(), 0), counts) {
      lines[at].imagery += cents[at]
      lines[at].top_up += share
    }

    total += max(cents.sum(), night.prices.patch_minimum.units)
  }

  lines.retain(line => not line.cells.is_empty())
  Outcome { counts: [ordered, billed.size, owned, unfilled], patches: patches.size, lines, total }
}

pub fn model(night: Night) -> List<Outcome> {
  scenes = night.scenes.sorted_by(
    scene => (time.days_between(scene.date, night.date), scene.resolution_m.units, scene.id[..])
  )
  var bought = Map<(Text, Cell), List<Image?>>()
  night.orders.map(order => model_order(order, scenes, night, edit bought))
}

fn library(night: Night) -> List<Outcome> {
  night.price().map(bill => Outcome {
    counts: [bill.cells.ordered, bill.cells.billed, bill.cells.already_owned, bill.cells.unfilled],
    patches: bill.patches,
    lines: bill.charges.map(charge => Line {
      scene: charge.scene,
      upgraded_from: charge.upgraded_from,
      cells: samples.cells_of(charge.ground.runs),
      imagery: charge.cost.imagery.units,
      top_up: charge.cost.top_up.units,
    }),
    total: bill.total.units,
  })
}

// Generated lists are mostly too short and too far apart for scenes, clouds and orders to pile up,
// so a night is drawn from a seed.
fn random_polygon(edit rng: random.Rng) -> Polygon {
  if rng.below(3) == 0 {
    return box(-rng.below(5), -rng.below(5), rng.below(9), rng.below(9))
  }

  samples.shape(List.filled_by(3 + rng.below(4), _ => (rng.below(14) - 5, rng.below(14) - 5)))
}

fn random_polygons(edit rng: random.Rng, count: Size) -> List<Polygon> {
  List.filled_by(count, _ => random_polygon(edit rng))
}

// Returns 0, and about half of the later starts.
fn random_starts(edit rng: random.Rng, later: [Int]) -> List<Int> {
  var starts: List<Int> = [0]
  for start in later {
    if rng.below(2) == 0 { starts.push(start) }
  }

  starts
}

// Multipliers and rates rise and fall from one band to the next, and some are 0.
fn random_multiplier(edit rng: random.Rng) -> Multiplier {
  Multiplier.units(if rng.below(12) == 0 { 0 } else { rng.below(30_000) })
}

// Bands start right on the ages and resolutions that scenes are given, and just beside them.
fn random_prices(edit rng: random.Rng) -> PriceList {
  patch_minimum = Money.units([0, 1, 25_00, 200_01][rng.below(4)])
  if rng.below(4) == 0 { return PriceList { ..samples.price_list(), patch_minimum } }

  cell_size_m = [30, 333, 1000, 2500][rng.below(4)]
  cell = cell_size_m * cell_size_m
  areas = random_starts(edit rng, [1, cell, 5 * cell / 2, 9 * cell, 20 * cell + 1, 50 * cell])
  PriceList {
    cell_size_m,
    area_tiers: areas.map(start => prices.AreaTier {
      from_km2: prices.SquareKm.units(start),
      per_km2: Money.units(rng.below(20_00)),
    }),
    resolution: random_starts(edit rng, [300, 500, 501, 1000, 1499, 30_000])
      .map(start => prices.ResolutionBand {
        from_m: Meters.units(start),
        multiplier: random_multiplier(edit rng),
      }),
    freshness: random_starts(edit rng, [1, 7, 29, 30, 31, 366, 400, 401])
      .map(start => prices.FreshnessBand {
        from_days: start,
        multiplier: random_multiplier(edit rng),
      }),
    licenses: Map.of(
      ["Publish", "internal", "publish"],
      name => (copy name, random_multiplier(edit rng)),
    ),
    patch_minimum,
  }
}

pub fn random_night(seed: u64) -> Night {
  var rng = random.new(seed)
  date =
    days_before(samples.today(), if rng.below(4) == 0 { 0 } else { 30_000 - rng.below(90_000) })
  ages = [-1, 0, 0, 7, 29, 30, 30, 365, 400]
  customers = ["acme", "zenith"]
  scenes = List.filled_by(rng.below(9), at => Scene {
    id: "s{at * 5 % 9}",
    date: days_before(date, ages[rng.below(ages.size)]),
    resolution_m: Meters.units([300, 500, 500, 1000, 1000, 1500, 30_000][rng.below(7)]),
    footprint: random_polygon(edit rng),
    clouds: random_polygons(edit rng, rng.below(3)),
  })

  holdings = List.filled_by(rng.below(3), _ => Holding {
    customer: customers[rng.below(2)],
    polygons: random_polygons(edit rng, 1),
  })

  orders = List.filled_by(4, at => Order {
    id: "o{at}",
    customer: customers[rng.below(2)],
    license: if rng.below(2) == 0 { "internal" } else { "publish" },
    polygons: random_polygons(edit rng, 1 + rng.below(3)),
    earliest: if rng.below(4) == 0 { days_before(date, 30) } else { none },
    latest: if rng.below(4) == 0 { days_before(date, 29) } else { none },
    max_resolution_m: if rng.below(4) == 0 { 0.5 } else { none },
  })

  Night { date, prices: random_prices(edit rng), scenes, holdings, orders }
}

test "a night's bills match the model, cell for cell and cent for cent" (seed: u64) {
  night = random_night(seed)
  expect library(night) == model(night)
}

// A night whose orders each have many small polygons.
fn scattered_night(seed: u64) -> Night {
  var night = random_night(seed), rng = random.new(~seed)
  for edit order in night.orders { order.polygons = samples.scattered_polygons(edit rng) }
  night
}

test "orders of many small polygons match the model too" (seed: u64) {
  night = scattered_night(seed)
  expect library(night) == model(night)
}

// An image of one of the night's scenes, or of one that's gone, under any license.
fn random_image(edit rng: random.Rng, night: Night) -> Image {
  license = night.prices.licenses.key_at(rng.below(night.prices.licenses.size))
  if rng.below(5) > 0 and rng.choice(night.scenes) is some(scene) {
    return samples.image_of(scene, license)
  }

  Image {
    scene: "gone",
    date: days_before(night.date, [-1, 0, 28, 29, 30, 31][rng.below(6)]),
    resolution_m: Meters.units(499 + rng.below(3)),
    license,
  }
}

// A night of a few scenes, whose customers hold many images. Licenses are often equally wide.
pub fn licensed_night(seed: u64) -> Night {
  var night = random_night(seed), rng = random.new(~seed)
  names = ["partner", "internal", "publish", "Publish", "agency"]
  widths = [0, 10_000, 10_000, 15_000, 15_000, 15_001, 20_000]
  night.prices.licenses = Map.of(names, name => (copy name, Multiplier.units(widths[rng.below(7)])))
  night.scenes.truncate(1 + rng.below(3))
  night.holdings.truncate(rng.below(2))
  for _ in 0..rng.below(12) {
    night.holdings.push(Holding {
      customer: if rng.below(4) == 0 { "zenith" } else { "acme" },
      polygons: random_polygons(edit rng, 1 + rng.below(2)),
      image: random_image(edit rng, night),
    })
  }

  for edit order in night.orders {
    order.license = names[rng.below(names.size)]
    if rng.below(2) == 0 { order.customer = "acme" }
    if rng.below(4) == 0 { order.polygons = samples.scattered_polygons(edit rng) }
  }

  night
}

test "nights with held images match the model too" (seed: u64) {
  night = licensed_night(seed)
  expect library(night) == model(night)
}

// A night on which most orders are refresh orders, over held images of many scenes and dates.
pub fn refresh_night(seed: u64) -> Night {
  var night = licensed_night(seed), rng = random.new(seed ^ 0x5555)
  if rng.below(2) == 0 { night.scenes = random_night(seed).scenes }
  for _ in 0..rng.below(6) {
    night.holdings.push(Holding {
      customer: "acme",
      polygons: random_polygons(edit rng, 1),
      image: random_image(edit rng, night),
    })
  }

  for edit order in night.orders { order.refresh = rng.below(4) > 0 }
  night
}

test "nights with refresh orders match the model too" (seed: u64) {
  night = refresh_night(seed)
  expect library(night) == model(night)
}

test "after a refresh order, what's held is as new as any acceptable clear scene" (seed: u64) {
  night = refresh_night(seed)
  var holdings = copy night.holdings
  for at, bill in night.price() {
    holdings += bill.new_holdings()
    order = night.orders[at]
    if not order.refresh { continue }
    serving = holdings.filter(
      holding => holding.customer == order.customer and is_served(order, holding.image, night)
    )

    for cell in samples.small_grid().filter(cell => is_inside_any(order.polygons, cell)) {
      for scene in night.scenes {
        if best_scene(order, [scene], night.date, cell) is none { continue }
        expect serving.any(
          holding => is_inside_any(holding.polygons, cell)
            and (holding.image?.date else scene.date) >= scene.date
        )
      }
    }
  }
}

// A refresh night whose held images are all from the day of one of its scenes, under other ids.
// Each is as sharp as that scene, or a little more or less.
fn twin_night(seed: u64) -> Night {
  var night = refresh_night(seed), rng = random.new(seed ^ 0x3333)
  for edit holding in night.holdings {
    scene = rng.choice(night.scenes) else continue
    holding.image = Image {
      scene: "twin",
      date: scene.date,
      resolution_m: Meters.units(scene.resolution_m.units - 1 + rng.below(3)),
      license: holding.image?.license else "internal",
    }
  }

  night
}

test "nights with held images from their scenes' days match the model too" (seed: u64) {
  night = twin_night(seed)
  expect library(night) == model(night)
}

test "no bill has more patches than it would under a clear sky, with nothing owned" (seed: u64) {
  night = each(random_night(seed), scattered_night(seed))
  for at, bill in night.price() {
    order = night.orders[at]
    clear = Night {
      ..night,
      scenes: [Scene { ..samples.scene("clear", 0, box(-5, -5, 10, 10)), date: night.date }],
      holdings: [],
      orders: [samples.order(order.id, order.polygons)],
    }

    expect bill.patches <= clear.price()[0].patches <= order.polygons.size
  }
}

test "the order in which scenes are listed changes nothing" (seed: u64) {
  night = random_night(seed)
  expect library(Night { ..night, scenes: night.scenes.reversed() }) == library(night)
}

test "with its new holdings, a night that's priced again bills nothing" (seed: u64) {
  night = each(random_night(seed), licensed_night(seed), refresh_night(seed))
  holdings = night.holdings + night.price().flat_map(bill => bill.new_holdings())
  expect Night { ..night, holdings }.price().all(bill => bill.cells.billed == 0 and bill.total == 0)
}

test "an order that's repeated in the same night bills nothing" (seed: u64) {
  night = each(licensed_night(seed), refresh_night(seed))
  again = night.orders.reversed().map(order => Order { ..order, id: "{order.id} again" })
  priced = Night { ..night, orders: night.orders + again }.price()
  expect priced[again.size..].all(bill => bill.cells.billed == 0 and bill.total == 0)
}

test "the multipliers paid for a cell of a scene add up to that of the last license bought" (
  seed: u64,
) {
  night = Night { ..each(licensed_night(seed), refresh_night(seed)), holdings: [] }
  var paid = Map<(Text, Text, Cell), Int>()
  for bill in night.price() {
    whole = multiplier_of(night, bill.license)
    for charge in bill.charges {
      credit = if charge.upgraded_from is some(held) { multiplier_of(night, held) } else { 0 }
      for cell in samples.cells_of(charge.ground.runs) {
        edit sum = paid.get_or_insert((bill.customer, charge.scene, cell), 0)
        sum += whole - credit
        expect sum == whole
      }
    }
  }
}

test "a night that's split in two is billed as a whole one, given the new holdings" (seed: u64) {
  night = each(random_night(seed), licensed_night(seed), refresh_night(seed))
  first = Night { ..night, orders: night.orders[..2] }
  holdings = night.holdings + nights.new_holdings(first.price())
  expect library(Night { ..night, holdings, orders: night.orders[2..] }) == model(night)[2..]
}

test "a bill's regions have the bounds of their own cells, and not the order's" (seed: u64) {
  for bill in each(random_night(seed), licensed_night(seed), refresh_night(seed)).price() {
    for region in bill.charges.map(charge => copy charge.ground) + [bill.unfilled] {
      expect region.bounds == grid.Region.of(region.runs).bounds
    }
  }
}

test "the drawn nights reach the hard cases" {
  outcomes = List.filled_by(60, seed => u64(seed)).flat_map(seed => library(random_night(seed)))
  expect outcomes.any(outcome => outcome.counts.all(count => count > 0) and outcome.lines.size >= 3)
  expect outcomes.any(outcome => outcome.counts[1] > 50)
  expect outcomes.any(
    outcome => outcome.patches == 1 and outcome.lines.count(line => line.top_up > 0) == 2
  )
}

test "the drawn nights have upgrades from several licenses, which share top-ups" {
  outcomes = List.filled_by(200, seed => u64(seed)).flat_map(seed => library(licensed_night(seed)))
  expect outcomes.any(
    outcome => outcome.lines
      .chunks_by(line => copy line.scene)
      .any(lines => lines.size >= 3 and lines[0].upgraded_from is none)
  )
  expect outcomes.any(
    outcome => outcome.lines.count(line => line.upgraded_from is not none and line.top_up > 0) >= 2
  )
}

// Returns how many cells of the night's first order are already owned by way of an image.
fn owned_in_images(night: Night, refresh: Bool) -> Int {
  holdings = night.holdings.filter(holding => holding.image is not none)
  orders = [Order { ..night.orders[0], refresh }]
  Night { ..night, holdings, orders }.price()[0].cells.already_owned
}

test "the drawn nights have refresh orders that replace some held images and keep others" {
  drawn = List.filled_by(200, seed => refresh_night(u64(seed)))
  expect drawn.count(night => 0 < owned_in_images(night, true) < owned_in_images(night, false))
    >= 10
}

test "the drawn nights have bills of many patches" {
  outcomes = List.filled_by(60, seed => u64(seed)).flat_map(seed => library(scattered_night(seed)))
  expect outcomes.any(outcome => outcome.patches >= 4 and outcome.lines.size >= 2)
}

test "the drawn nights bill scenes in late bands, on other dates" {
  nights = List.filled_by(60, seed => random_night(u64(seed)))
  expect nights.any(night => {
    priced = night.price()
    night.date != samples.today() and night.scenes.any(scene => {
      age = time.days_between(scene.date, night.date)
      night.prices.freshness.count(band => band.from_days <= age) > 3
        and night.prices.resolution.count(band => band.from_m <= scene.resolution_m) > 3
        and priced.any(
          bill => bill.charges.any(charge => charge.scene == scene.id and charge.cost.imagery > 0)
        )
    })
  })
}

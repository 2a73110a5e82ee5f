// Compares the library with a slow model, which settles one cell at a time and has the sample tiers
// and multipliers written into it. The model calls none of the library's functions.
import random
import time
import ./grid { Cell }
import ./nights { Night }
import ./orders { Order }
import ./ownership { Holding }
import ./polygons { Polygon }
import ./prices
import ./samples { box, days_ago, is_inside, is_inside_any, today }
import ./scenes { Scene }

data Line { scene: Text, cells: List<Cell>, imagery: Int = 0, top_up: Int = 0 }
data Outcome { counts: List<Int>, patches: Int, lines: List<Line>, total: Int }

fn best_scene(order: Order, scenes: [Scene], cell: Cell) -> Size? {
  scenes.find_where(scene => {
    if scene.date > today() { return false }
    if order.earliest is some(earliest) and scene.date < earliest { return false }
    if order.latest is some(latest) and scene.date > latest { return false }
    if order.max_resolution_m is some(limit) and scene.resolution_m > limit { return false }
    is_inside(scene.footprint, cell) and not is_inside_any(scene.clouds, cell)
  })
}

fn imagery_cents(order: Order, scene: Scene, cells: Int, billed: Int) -> Int {
  var numerator = 0, denominator = billed
  for nth in 1..=billed {
    numerator += cells * if nth <= 20 { 1000 } else if nth <= 50 { 800 } else { 500 }
  }

  if scene.resolution_m < 1 { numerator *= 2 }
  if scene.date > days_ago(30) { (numerator, denominator) = (numerator * 3, denominator * 2) }
  if order.license == "publish" { (numerator, denominator) = (numerator * 5, denominator * 4) }
  numerator / denominator + Int(2 * (numerator % denominator) >= denominator)
}

// Rounds each share down, and gives the spare cents to those that lost the most.
fn shares_of(cents: Int, weights: [Int]) -> List<Int> {
  whole = weights.sum()
  var shares = weights.map(weight => cents * weight / whole)
  by_loss = List.filled_by(weights.size, at => at).sorted_by(at => -(cents * weights[at] % whole))
  for at in by_loss[..cents - shares.sum()] { shares[at] += 1 }
  shares
}

// `scenes` has the most preferred first, and `bought` has each customer's cells so far.
fn model_order(
  order: Order,
  scenes: [Scene],
  night: Night,
  edit bought: Set<(Text, Cell)>,
) -> Outcome {
  var lines = scenes.map(scene => Line { scene: scene.id, cells: [] })
  var ordered = 0, owned = 0, unfilled = 0, billed = List<Cell>()
  for cell in samples.small_grid() {
    if not is_inside_any(order.polygons, cell) { continue }
    ordered += 1
    is_held = night.holdings.any(
      held => held.customer == order.customer and is_inside_any(held.polygons, cell)
    )
    if is_held or bought.has((order.customer, cell)) {
      owned += 1
    } else if best_scene(order, scenes, cell) is some(at) {
      lines[at].cells.push(cell)
      billed.push(cell)
      bought.add((order.customer, cell))
    } else {
      unfilled += 1
    }
  }

  patches = samples.flood_patches(billed)
  var total = 0
  for patch in patches {
    counts = lines.map(line => Int(line.cells.count(cell => patch.has(cell))))
    cents =
      List.filled_by(scenes.size, at => imagery_cents(order, scenes[at], counts[at], billed.size))
    for at, share in shares_of(max(night.prices.patch_minimum.units - cents.sum(), 0), counts) {
      lines[at].imagery += cents[at]
      lines[at].top_up += share
    }

    total += max(cents.sum(), night.prices.patch_minimum.units)
  }

  lines.retain(line => not line.cells.is_empty())
  Outcome { counts: [ordered, billed.size, owned, unfilled], patches: patches.size, lines, total }
}

fn model(night: Night) -> List<Outcome> {
  scenes = night.scenes.sorted_by(
    scene => (time.days_between(scene.date, today()), scene.resolution_m.units, scene.id[..])
  )
  var bought = Set<(Text, Cell)>()
  night.orders.map(order => model_order(order, scenes, night, edit bought))
}

fn library(night: Night) -> List<Outcome> {
  night.price().map(bill => Outcome {
    counts: [bill.cells.ordered, bill.cells.billed, bill.cells.already_owned, bill.cells.unfilled],
    patches: bill.patches,
    lines: bill.charges.map(charge => Line {
      scene: charge.scene,
      cells: samples.cells_of(charge.ground.runs),
      imagery: charge.cost.imagery.units,
      top_up: charge.cost.top_up.units,
    }),
    total: bill.total.units,
  })
}

// Generated lists are mostly too short and too far apart for scenes, clouds and orders to pile up,
// so a night is drawn from a seed.
fn random_polygon(edit rng: random.Rng) -> Polygon {
  if rng.below(3) == 0 {
    return box(-rng.below(5), -rng.below(5), rng.below(9), rng.below(9))
  }

  samples.shape(List.filled_by(3 + rng.below(4), _ => (rng.below(14) - 5, rng.below(14) - 5)))
}

fn random_polygons(edit rng: random.Rng, count: Size) -> List<Polygon> {
  List.filled_by(count, _ => random_polygon(edit rng))
}

fn random_night(seed: u64) -> Night {
  var rng = random.new(seed)
  ages = [-1, 0, 29, 30, 30, 400]
  customers = ["acme", "zenith"]
  scenes = List.filled_by(rng.below(9), at => Scene {
    id: "s{at * 5 % 9}",
    date: days_ago(ages[rng.below(6)]),
    resolution_m: if rng.below(2) == 0 { 0.5 } else { 1 },
    footprint: random_polygon(edit rng),
    clouds: random_polygons(edit rng, rng.below(3)),
  })

  holdings = List.filled_by(rng.below(3), _ => Holding {
    customer: customers[rng.below(2)],
    polygons: random_polygons(edit rng, 1),
  })

  orders = List.filled_by(4, at => Order {
    id: "o{at}",
    customer: customers[rng.below(2)],
    license: if rng.below(2) == 0 { "internal" } else { "publish" },
    polygons: random_polygons(edit rng, 1 + rng.below(3)),
    earliest: if rng.below(4) == 0 { days_ago(30) } else { none },
    latest: if rng.below(4) == 0 { days_ago(29) } else { none },
    max_resolution_m: if rng.below(4) == 0 { 0.5 } else { none },
  })

  patch_minimum = prices.Money.units([0, 25_00, 200_01][rng.below(3)])
  price_list = prices.PriceList { ..samples.price_list(), patch_minimum }
  Night { date: today(), prices: price_list, scenes, holdings, orders }
}

test "a night's bills match the model, cell for cell and cent for cent" (seed: u64) {
  night = random_night(seed)
  expect library(night) == model(night)
}

test "the order in which scenes are listed changes nothing" (seed: u64) {
  night = random_night(seed)
  expect library(Night { ..night, scenes: night.scenes.reversed() }) == library(night)
}

test "with its new holdings, a night that's priced again bills nothing" (seed: u64) {
  night = random_night(seed)
  holdings = night.holdings + night.price().map(bill => bill.new_holding())
  expect Night { ..night, holdings }.price().all(bill => bill.cells.billed == 0 and bill.total == 0)
}

test "the drawn nights reach the hard cases" {
  outcomes = List.filled_by(60, seed => u64(seed)).flat_map(seed => library(random_night(seed)))
  expect outcomes.any(outcome => outcome.counts.all(count => count > 0) and outcome.lines.size >= 3)
  expect outcomes.any(outcome => outcome.counts[1] > 50)
  expect outcomes.any(
    outcome => outcome.patches == 1 and outcome.lines.count(line => line.top_up > 0) == 2
  )
}

// Compares the library with the model on random nights, and checks what has to hold on any of them.
import time
import ./grid { Cell }
import ./model { Line, Outcome, best_scene, is_served, model, multiplier_of }
import ./nights { Night }
import ./orders { Order }
import ./purchases
import ./random_nights { licensed_night, random_night, refresh_night, scattered_night, twin_night }
import ./samples { box, is_inside_any }
import ./scenes { Scene }

fn library(night: Night) -> List<Outcome> {
  night.price().map(bill => Outcome {
    counts: [bill.cells.ordered, bill.cells.billed, bill.cells.already_owned, bill.cells.unfilled],
    patches: bill.patches,
    lines: bill.charges.map(charge => Line {
      scene: charge.scene,
      upgraded_from: charge.upgraded_from,
      cells: samples.cells_of(charge.ground.runs),
      imagery: charge.cost.imagery.units,
      top_up: charge.cost.top_up.units,
    }),
    total: bill.total.units,
  })
}

// Returns how many cells of the night's first order are already owned by way of an image.
fn owned_in_images(night: Night, refresh: Bool) -> Int {
  holdings = night.holdings.filter(holding => holding.image is not none)
  orders = [Order { ..night.orders[0], refresh }]
  Night { ..night, holdings, orders }.price()[0].cells.already_owned
}

test "a night's bills match the model, cell for cell and cent for cent" (seed: u64) {
  night = random_night(seed)
  expect library(night) == model(night)
}

test "orders of many small polygons match the model too" (seed: u64) {
  night = scattered_night(seed)
  expect library(night) == model(night)
}

test "nights with held images match the model too" (seed: u64) {
  night = licensed_night(seed)
  expect library(night) == model(night)
}

test "nights with refresh orders match the model too" (seed: u64) {
  night = refresh_night(seed)
  expect library(night) == model(night)
}

test "nights with held images from their scenes' days match the model too" (seed: u64) {
  night = twin_night(seed)
  expect library(night) == model(night)
}

test "after a refresh order, what's held is as new as any acceptable clear scene" (seed: u64) {
  night = refresh_night(seed)
  var holdings = copy night.holdings
  for at, bill in night.price() {
    holdings += bill.new_holdings()
    order = night.orders[at]
    if not order.refresh { continue }
    serving = holdings.filter(
      holding => holding.customer == order.customer and is_served(order, holding.image, night)
    )

    for cell in samples.small_grid().filter(cell => is_inside_any(order.polygons, cell)) {
      for scene in night.scenes {
        if best_scene(order, [scene], night.date, cell) is none { continue }
        expect serving.any(
          holding => is_inside_any(holding.polygons, cell)
            and (holding.image?.date else scene.date) >= scene.date
        )
      }
    }
  }
}

test "no bill has more patches than it would under a clear sky, with nothing owned" (seed: u64) {
  night = each(random_night(seed), scattered_night(seed))
  for at, bill in night.price() {
    order = night.orders[at]
    clear = Night {
      ..night,
      scenes: [Scene { ..samples.scene("clear", 0, box(-5, -5, 10, 10)), date: night.date }],
      holdings: [],
      orders: [samples.order(order.id, order.polygons)],
    }

    expect bill.patches <= clear.price()[0].patches <= order.polygons.size
  }
}

test "the order in which scenes are listed changes nothing" (seed: u64) {
  night = random_night(seed)
  expect library(Night { ..night, scenes: night.scenes.reversed() }) == library(night)
}

test "with its new holdings, a night that's priced again bills nothing" (seed: u64) {
  night = each(random_night(seed), licensed_night(seed), refresh_night(seed))
  holdings = night.holdings + night.price().flat_map(bill => bill.new_holdings())
  expect Night { ..night, holdings }.price().all(bill => bill.cells.billed == 0 and bill.total == 0)
}

test "an order that's repeated in the same night bills nothing" (seed: u64) {
  night = each(licensed_night(seed), refresh_night(seed))
  again = night.orders.reversed().map(order => Order { ..order, id: "{order.id} again" })
  priced = Night { ..night, orders: night.orders + again }.price()
  expect priced[again.size..].all(bill => bill.cells.billed == 0 and bill.total == 0)
}

test "the multipliers paid for a cell of a scene add up to that of the last license bought" (
  seed: u64,
) {
  night = Night { ..each(licensed_night(seed), refresh_night(seed)), holdings: [] }
  var paid = Map<(Text, Text, Cell), Int>()
  for bill in night.price() {
    whole = multiplier_of(night, bill.license)
    for charge in bill.charges {
      credit = if charge.upgraded_from is some(held) { multiplier_of(night, held) } else { 0 }
      for cell in samples.cells_of(charge.ground.runs) {
        edit sum = paid.get_or_insert((bill.customer, charge.scene, cell), 0)
        sum += whole - credit
        expect sum == whole
      }
    }
  }
}

test "a night that's split in two is billed as a whole one, given the new holdings" (seed: u64) {
  night = each(random_night(seed), licensed_night(seed), refresh_night(seed))
  first = Night { ..night, orders: night.orders[..2] }
  holdings = night.holdings + purchases.new_holdings(first.price())
  expect library(Night { ..night, holdings, orders: night.orders[2..] }) == model(night)[2..]
}

test "a bill's regions have the bounds of their own cells, and not the order's" (seed: u64) {
  for bill in each(random_night(seed), licensed_night(seed), refresh_night(seed)).price() {
    for region in bill.charges.map(charge => copy charge.ground) + [bill.unfilled] {
      expect region.bounds == grid.Region.of(region.runs).bounds
    }
  }
}

test "the drawn nights reach the hard cases" {
  outcomes = List.filled_by(60, seed => u64(seed)).flat_map(seed => library(random_night(seed)))
  expect outcomes.any(outcome => outcome.counts.all(count => count > 0) and outcome.lines.size >= 3)
  expect outcomes.any(outcome => outcome.counts[1] > 50)
  expect outcomes.any(
    outcome => outcome.patches == 1 and outcome.lines.count(line => line.top_up > 0) == 2
  )
}

test "the drawn nights have upgrades from several licenses, which share top-ups" {
  outcomes = List.filled_by(200, seed => u64(seed)).flat_map(seed => library(licensed_night(seed)))
  expect outcomes.any(
    outcome => outcome.lines
      .chunks_by(line => copy line.scene)
      .any(lines => lines.size >= 3 and lines[0].upgraded_from is none)
  )
  expect outcomes.any(
    outcome => outcome.lines.count(line => line.upgraded_from is not none and line.top_up > 0) >= 2
  )
}

test "the drawn nights have refresh orders that replace some held images and keep others" {
  drawn = List.filled_by(200, seed => refresh_night(u64(seed)))
  expect drawn.count(night => 0 < owned_in_images(night, true) < owned_in_images(night, false))
    >= 10
}

test "the drawn nights have bills of many patches" {
  outcomes = List.filled_by(60, seed => u64(seed)).flat_map(seed => library(scattered_night(seed)))
  expect outcomes.any(outcome => outcome.patches >= 4 and outcome.lines.size >= 2)
}

test "the drawn nights bill scenes in late bands, on other dates" {
  nights = List.filled_by(60, seed => random_night(u64(seed)))
  expect nights.any(night => {
    priced = night.price()
    night.date != samples.today() and night.scenes.any(scene => {
      age = time.days_between(scene.date, night.date)
      night.prices.freshness.count(band => band.from_days <= age) > 3
        and night.prices.resolution.count(band => band.from_m <= scene.resolution_m) > 3
        and priced.any(
          bill => bill.charges.any(charge => charge.scene == scene.id and charge.cost.imagery > 0)
        )
    })
  })
}

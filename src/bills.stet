// Prices one order.
part claims/bills, proofs/bills

import time
import ./charges { Cost }
import ./deliveries { Delivery, are_in_order, delivered_count, is_listed_before, runs_of }
import ./grid { Cell, Region, cell_count }
import ./images { Image }
import ./layouts
import ./orders { Order }
import ./ownership { Holding, Ledger }
import ./patches { Patch }
import ./polygons { Polygon, any_covers }
import ./prices { CellSize, Multiplier, Price, PriceList, Rate, half_a_cent, one_cent }
import ./scenes { Catalog, Resolution, Scene }
import ./supplies { Supply }
import ./upgrades

pub data CellCounts { ordered: Int, billed: Int, already_owned: Int, unfilled: Int }

// What an order pays for one scene, and for which cells. An upgrade names the license that those
// are held under. `amount` is the whole of `cost`.
pub data Charge {
  scene: Text,
  date: time.Date,
  resolution_m: Resolution,
  upgraded_from: Text? = none,
  ground: Region,
  cost: Cost,
  amount: Price,
}

// The charges are for the scenes that supply a cell, with the most preferred first. A scene's
// full-price charge comes before its upgrades, which are in order of license name.
pub data Bill {
  order: Text,
  customer: Text,
  license: Text,
  cell_size_m: CellSize,
  cells: CellCounts,
  unfilled: Region,
  patches: Size,
  charges: List<Charge>,
  total: Price,
}

// Returns what the customer holds once they've paid this charge.
pub fn Bill.image_of(self, charge: Charge) -> Image {
  Image {
    scene: charge.scene,
    date: charge.date,
    resolution_m: charge.resolution_m,
    license: @license,
  }
}

// Returns a holding for each charge, to add to the holdings of later nights.
pub fn Bill.new_holdings(self) -> List<Holding> {
  claim result.size == @charges.size
  claim every at in 0..result.size { @grants(@charges[at], result[at]) }

  @charges.map(charge => Holding {
    customer: @customer,
    polygons: polygons.rectangles_of(charge.ground),
    image: @image_of(charge),
    cell_size_m: @cell_size_m,
  })
}

// `license` is the multiplier for the order's license. The ledger's images have to agree with the
// catalog, and their licenses have to be on the price list.
pub fn price_order(
  order: Order,
  license: Multiplier,
  ledger: Ledger,
  catalog: Catalog,
  price_list: PriceList,
  today: time.Date,
) -> Bill {
  claim if succeeds {
    result.is_consistent_with(order, price_list, catalog.scenes(), today)
  }

  claim if succeeds {
    result.respects(ledger, order, price_list, catalog.scenes(), today)
  }

  claim if succeeds {
    result.follows(order.polygons, price_list, license, catalog.scenes(), today)
  }

  claim if succeeds {
    result.is_capped(price_list, license) and result.patches <= order.polygons.size
  }

  claim if fails { price_list.may_overflow(ordered_count(order), license) }

  // Find the ordered cells that aren't owned, and the scene that supplies each.
  (ground, layout) = layouts.lay_out(order.polygons)
  ordered = ground.count()
  Supply { deliveries: by_scene, already_owned, unfilled, upgradable } =
    supplies.supply(order, ground, ledger, catalog, price_list, today)
  deliveries = upgrades.divide(by_scene, upgradable, price_list)
  billed = deliveries.sum(delivery => delivery.ground.count())

  // Find what a cell of each delivery costs.
  proof prices.more_cells_may_overflow(price_list, license, billed, ordered)
  rates = rates_for(deliveries, billed, license, price_list, today)

  // Price each patch, and add up the charges.
  found = patches.find(deliveries, layout)
  proof total_is_capped(found, rates, price_list, license)
  (lines, total) = itemize(deliveries, charges.by_delivery(found, rates, price_list.patch_minimum))

  bill = Bill {
    order: order.id,
    customer: order.customer,
    license: order.license,
    cell_size_m: price_list.cell_size_m,
    cells: CellCounts { ordered, billed, already_owned, unfilled: unfilled.count() },
    unfilled,
    patches: found.size,
    charges: lines,
    total,
  }

  proof costs_by_ground(bill, order.polygons, deliveries, found, rates, price_list.patch_minimum)
  proof charges_follow_scenes(bill, deliveries, order, catalog.scenes(), today)
  proof charges_follow_holdings(bill, deliveries, upgradable, ledger, price_list)
  prove bill.has_rates(rates, price_list, license, catalog.scenes(), today)
  bill
}

// Returns the price of a cell of each delivery, in an order that bills `billed` cells in all.
fn rates_for(
  deliveries: [Delivery],
  billed: Int,
  license: Multiplier,
  price_list: PriceList,
  today: time.Date,
) -> List<Rate> {
  proved require billed >= 0
  claim if succeeds {
    are_rates_for(result, deliveries, billed, license, price_list, today)
  }

  claim if fails { price_list.may_overflow(billed, license) }

  var rates = List<Rate>()
  for delivery in deliveries {
    multiplier = price_list.less_credit(license, delivery.upgraded_from)
    proof prices.narrower_is_no_dearer(price_list, multiplier, license, billed)
    rates.push(price_list.rate(delivery.scene, today, multiplier, billed))
  }

  rates
}

// Returns a charge for each delivery, and their total.
fn itemize(deliveries: [Delivery], costs: [Cost]) -> (List<Charge>, Price) {
  proved require costs.size == deliveries.size
  claim if succeeds {
    match_up(result.0, deliveries) and add_up(result.0, costs, result.1)
  }

  claim if succeeds {
    result.0.sum(line => cell_count(line.ground.runs)) == delivered_count(deliveries)
  }

  claim if fails { costs.sum(cost => cost.cents()) > Int.max_value() }

  var lines = List<Charge>(), total: Price = 0
  for at, delivery in deliveries {
    amount = charges.add(costs[at].imagery, costs[at].top_up)
    total = charges.add(total, amount)
    lines.push(Charge {
      scene: delivery.scene.id,
      date: delivery.scene.date,
      resolution_m: delivery.scene.resolution_m,
      upgraded_from: delivery.upgraded_from,
      ground: delivery.ground,
      cost: costs[at],
      amount,
    })
  }

  (lines, total)
}

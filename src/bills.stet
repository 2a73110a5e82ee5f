// Prices one order.
part claims/bills, proofs/bills

import time
import ./charges { Cost }
import ./deliveries { Delivery, are_in_order, delivered_count, is_listed_before, runs_of }
import ./grid { Cell, Region, cell_count }
import ./images { Image }
import ./layouts
import ./orders { Order }
import ./ownership { Holding, Ledger }
import ./patches { Patch }
import ./polygons { Polygon, any_covers }
import ./prices { CellSize, Multiplier, Price, PriceList, Rate, half_a_cent, one_cent }
import ./scenes { Catalog, Resolution, Scene }
import ./supplies { Supply }
import ./upgrades

pub data CellCounts { ordered: Int, billed: Int, already_owned: Int, unfilled: Int }

// What an order pays for one scene, and for which cells. An upgrade names the license that those
// are held under. `amount` is the whole of `cost`.
pub data Charge {
  scene: Text,
  date: time.Date,
  resolution_m: Resolution,
  upgraded_from: Text? = none,
  ground: Region,
  cost: Cost,
  amount: Price,
}

// The charges are for the scenes that supply a cell, with the most preferred first. A scene's
// full-price charge comes before its upgrades, which are in order of license name.
pub data Bill {
  order: Text,
  customer: Text,
  license: Text,
  cell_size_m: CellSize,
  cells: CellCounts,
  unfilled: Region,
  patches: Size,
  charges: List<Charge>,
  total: Price,
}

// Returns what the customer holds once they've paid this charge.
pub fn Bill.image_of(self, charge: Charge) -> Image {
  Image {
    scene: charge.scene,
    date: charge.date,
    resolution_m: charge.resolution_m,
    license: @license,
  }
}

// Returns a holding for each charge, to add to the holdings of later nights.
pub fn Bill.new_holdings(self) -> List<Holding> {
  claim result.size == @charges.size
  claim every at in 0..result.size { @grants(@charges[at], result[at]) }

  @charges.map(charge => Holding {
    customer: @customer,
    polygons: polygons.rectangles_of(charge.ground),
    image: @image_of(charge),
    cell_size_m: @cell_size_m,
  })
}

// `license` is the multiplier for the order's license. The ledger's images have to agree with the
// catalog, and their licenses have to be on the price list.
pub fn price_order(
  order: Order,
  license: Multiplier,
  ledger: Ledger,
  catalog: Catalog,
  price_list: PriceList,
  today: time.Date,
) -> Bill {
  claim if succeeds {
    result.order == order.id
      and result.customer == order.customer
      and result.license == order.license
      and result.cell_size_m == price_list.cell_size_m
  }

  claim if succeeds { result.has_no_cell_twice() }
  claim if succeeds { result.ranks_charges(catalog.scenes()) }
  claim if succeeds { result.uses_best_scenes(order, catalog.scenes(), today) }
  claim if succeeds {
    every cell: Cell {
      is_owned = ledger.owns(order, cell, catalog.scenes(), price_list, today)
      result.settles(cell, order, is_owned, catalog.scenes(), today)
    }
  }

  claim if succeeds {
    result.credits(price_list, (image, cell) => ledger.holds(order.customer, image, cell))
  }

  claim if succeeds {
    result.cells.ordered == cell_count(layouts.lay_out(order.polygons).0.runs)
  }

  claim if succeeds {
    result.cells_add_up() and result.money_adds_up(price_list.patch_minimum)
  }

  claim if succeeds {
    result.follows(order.polygons, price_list, license, catalog.scenes(), today)
  }

  claim if succeeds { result.is_capped(price_list, license) }
  claim if succeeds { result.patches <= order.polygons.size }
  claim if fails {
    price_list.may_overflow(cell_count(layouts.lay_out(order.polygons).0.runs), license)
  }

  (ground, layout) = layouts.lay_out(order.polygons)
  var wanted = ground
  ordered = wanted.count()
  Supply { deliveries: by_scene, already_owned, upgradable } =
    supplies.supply(order, edit wanted, ledger, catalog, price_list, today)
  deliveries = upgrades.divide(by_scene, upgradable, price_list)

  wanted.trim()  // What's left is kept in the bill.
  billed = deliveries.sum(delivery => delivery.ground.count())

  prove billed == delivered_count(deliveries)
  proof prices.more_cells_may_overflow(price_list, license, billed, ordered)
  found = patches.find(deliveries, layout)
  var rates = List<Rate>()
  for at, delivery in deliveries {
    invariant rates.size == at,
      every i in 0..at {
        due = license.units - price_list.credit(deliveries[i].upgraded_from)
        price_list.gives(rates[i], deliveries[i].scene, today, due, billed)
          and rates[i].is_at_most(price_list.dearest_cell(license))
      }

    multiplier = price_list.less_credit(license, delivery.upgraded_from)
    proof prices.narrower_is_no_dearer(price_list, multiplier, license, billed)
    rates.push(price_list.rate(delivery.scene, today, multiplier, billed))
  }

  proof charges.patches_are_capped(
    found,
    rates,
    price_list.patch_minimum,
    price_list.dearest_cell(license),
  )
  proof prices.product_grows(
    found.size, billed, price_list.patch_minimum.units, price_list.patch_minimum.units,
  )
  (lines, total) = itemize(deliveries, charges.by_delivery(found, rates, price_list.patch_minimum))
  bill = Bill {
    order: order.id,
    customer: order.customer,
    license: order.license,
    cell_size_m: price_list.cell_size_m,
    cells: CellCounts { ordered, billed, already_owned, unfilled: wanted.count() },
    unfilled: wanted,
    patches: found.size,
    charges: lines,
    total,
  }

  proof costs_by_ground(bill, order.polygons, deliveries, found, rates, price_list.patch_minimum)
  proof charges_follow_scenes(bill, deliveries, order, catalog.scenes(), today)
  proof charges_follow_holdings(bill, deliveries, upgradable, ledger, price_list)
  prove bill.has_rates(rates, price_list, license, catalog.scenes(), today)
  bill
}

// Returns a charge for each delivery, and their total.
fn itemize(deliveries: [Delivery], costs: [Cost]) -> (List<Charge>, Price) {
  proved require costs.size == deliveries.size
  claim if succeeds {
    match_up(result.0, deliveries) and add_up(result.0, costs, result.1)
  }

  claim if succeeds {
    result.0.sum(line => cell_count(line.ground.runs)) == delivered_count(deliveries)
  }

  claim if fails { costs.sum(cost => cost.cents()) > Int.max_value() }

  var lines = List<Charge>(), total: Price = 0
  for at, delivery in deliveries {
    invariant match_up(lines, deliveries[..at]), add_up(lines, costs[..at], total)
    invariant lines.sum(line => cell_count(line.ground.runs)) == delivered_count(deliveries[..at])

    amount = charges.add(costs[at].imagery, costs[at].top_up)
    total = charges.add(total, amount)
    lines.push(Charge {
      scene: delivery.scene.id,
      date: delivery.scene.date,
      resolution_m: delivery.scene.resolution_m,
      upgraded_from: delivery.upgraded_from,
      ground: delivery.ground,
      cost: costs[at],
      amount,
    })
  }

  (lines, total)
}

// There's a charge for each delivery, with its scene, its cells and the license that it's upgraded
// from.
spec fn match_up(lines: [Charge], deliveries: [Delivery]) -> Bool {
  lines.size == deliveries.size and every at in 0..lines.size {
    lines[at].is_for(deliveries[at].scene)
      and lines[at].upgraded_from == deliveries[at].upgraded_from
      and identical(lines[at].ground, deliveries[at].ground)
  }
}

// Each charge has its cost, and the total is the sum of them all.
spec fn add_up(lines: [Charge], costs: [Cost], total: Price) -> Bool {
  lines.size == costs.size
    and total.units == lines.sum(line => line.amount.units)
    and total.units == costs.sum(cost => cost.cents())
    and every i in 0..lines.size {
      lines[i].cost == costs[i] and lines[i].amount.units == lines[i].cost.cents()
    }
}

// The terms and lemmas that only the proofs in bills.stet use.
part of bills

// There's a charge for each delivery, with its scene, its cells and the license that it's upgraded
// from.
spec fn match_up(lines: [Charge], deliveries: [Delivery]) -> Bool {
  lines.size == deliveries.size and every at in 0..lines.size {
    lines[at].is_for(deliveries[at].scene)
      and lines[at].upgraded_from == deliveries[at].upgraded_from
      and identical(lines[at].ground, deliveries[at].ground)
  }
}

// Each charge has its cost, and the total is the sum of them all.
spec fn add_up(lines: [Charge], costs: [Cost], total: Price) -> Bool {
  lines.size == costs.size
    and total.units == lines.sum(line => line.amount.units)
    and total.units == costs.sum(cost => cost.cents())
    and every i in 0..lines.size {
      lines[i].cost == costs[i] and lines[i].amount.units == lines[i].cost.cents()
    }
}

// Each delivery has the price list's rate, less any credit for an upgrade.
spec fn are_rates_for(
  rates: [Rate],
  deliveries: [Delivery],
  billed: Int,
  license: Multiplier,
  price_list: PriceList,
  today: time.Date,
) -> Bool {
  rates.size == deliveries.size and every at in 0..rates.size {
    due = license.units - price_list.credit(deliveries[at].upgraded_from)
    price_list.gives(rates[at], deliveries[at].scene, today, due, billed)
      and rates[at].is_at_most(price_list.dearest_cell(license))
  }
}

// The patches cost no more than the cap, so if that overflows, the order is one that may.
proof fn total_is_capped(
  found: [Patch],
  rates: [Rate],
  price_list: PriceList,
  license: Multiplier,
) {
  require every patch in found {
    patch.has_rising_pieces(rates.size - 1) and not patch.pieces.is_empty()
  }

  require every rate in rates { rate.is_at_most(price_list.dearest_cell(license)) }

  spec minimum = price_list.patch_minimum
  spec cells = found.sum(patch => patch.size())
  spec total = found.sum(patch => charges.patch_cents(patch, rates, minimum))
  claim found.size <= cells
  claim (total - found.size * minimum.units) * one_cent
    <= cells * price_list.dearest_cell(license) + half_a_cent * found.size * rates.size
  claim if total > Int.max_value() { price_list.may_overflow(cells, license) }

  charges.patches_are_capped(found, rates, minimum, price_list.dearest_cell(license))
}

// What's known of the deliveries and the pieces is true of the bill's own ground too.
proof fn costs_by_ground(
  bill: Bill,
  outlines: [Polygon],
  deliveries: [Delivery],
  found: [Patch],
  rates: [Rate],
  minimum: Price,
) {
  require match_up(bill.charges, deliveries), rates.size == deliveries.size
  require bill.patches == found.size, patches.are_patches(found, runs_of(deliveries), outlines)
  require every patch in found { patch.counts(deliveries) }
  require bill.total.units == found.sum(patch => charges.patch_cents(patch, rates, minimum))
  require every at in 0..rates.size {
    bill.charges[at].cost.imagery.units
      == found.sum(patch => charges.imagery_cents(patch, rates, at))
  }

  claim bill.has_patches(found, outlines), bill.costs(found, rates, minimum)

  same_runs(bill.charges, deliveries)
  prove every patch in found {
    every at in 0..rates.size {
      bill.part_cents(patch, rates, at) == charges.imagery_cents(patch, rates, at)
    }
  }
}

proof fn charges_follow_scenes(
  bill: Bill,
  deliveries: [Delivery],
  order: Order,
  scenes: [Scene],
  today: time.Date,
) {
  require match_up(bill.charges, deliveries), are_in_order(deliveries)
  require every delivery in deliveries {
    scenes.has(delivery.scene) and not delivery.ground.is_empty() and every cell: Cell {
      if delivery.ground.has(cell) { order.is_best(cell, delivery.scene, scenes, today) }
    }
  }

  claim bill.ranks_charges(scenes), bill.uses_best_scenes(order, scenes, today)
}

proof fn charges_follow_holdings(
  bill: Bill,
  deliveries: [Delivery],
  lots: [read ownership.Lot],
  ledger: Ledger,
  price_list: PriceList,
) {
  require match_up(bill.charges, deliveries)
  require every delivery in deliveries { upgrades.is_upgraded_rightly(delivery, lots, price_list) }
  require every delivery in deliveries {
    every image: Image, cell: Cell {
      if delivery.ground.has(cell) and image.scene == delivery.scene.id {
        ownership.any_holds_image(lots, image, cell) == ledger.holds(bill.customer, image, cell)
      }
    }
  }

  claim bill.credits(price_list, (image, cell) => ledger.holds(bill.customer, image, cell))
}

proof fn same_runs(lines: [Charge], deliveries: [Delivery]) {
  require match_up(lines, deliveries)
  claim identical(lines.flat_map(charge => charge.ground.runs), runs_of(deliveries))

  if lines.size > 0 {
    same_runs(lines[..lines.size - 1], deliveries[..lines.size - 1])
  }
}

pub proof fn follows_in_any_order(
  bill: Bill,
  outlines: [Polygon],
  price_list: PriceList,
  license: Multiplier,
  ranked: [Scene],
  listed: [Scene],
  today: time.Date,
) {
  require bill.follows(outlines, price_list, license, ranked, today), is_permutation(ranked, listed)
  claim bill.follows(outlines, price_list, license, listed, today)

  prove every rates: List<Rate> {
    if bill.has_rates(rates, price_list, license, ranked, today) {
      bill.has_rates(rates, price_list, license, listed, today)
    }
  }
}

// The terms and lemmas that only the proofs in bills.stet use.
part of bills

// What's known of the deliveries and the pieces is true of the bill's own ground too.
proof fn costs_by_ground(
  bill: Bill,
  outlines: [Polygon],
  deliveries: [Delivery],
  found: [Patch],
  rates: [Rate],
  minimum: Price,
) {
  require match_up(bill.charges, deliveries), rates.size == deliveries.size
  require bill.patches == found.size, patches.are_patches(found, runs_of(deliveries), outlines)
  require every patch in found { patch.counts(deliveries) }
  require bill.total.units == found.sum(patch => charges.patch_cents(patch, rates, minimum))
  require every at in 0..rates.size {
    bill.charges[at].cost.imagery.units
      == found.sum(patch => charges.imagery_cents(patch, rates, at))
  }

  claim bill.has_patches(found, outlines), bill.costs(found, rates, minimum)

  same_runs(bill.charges, deliveries)
  prove every patch in found {
    every at in 0..rates.size {
      bill.part_cents(patch, rates, at) == charges.imagery_cents(patch, rates, at)
    }
  }
}

proof fn charges_follow_scenes(
  bill: Bill,
  deliveries: [Delivery],
  order: Order,
  scenes: [Scene],
  today: time.Date,
) {
  require match_up(bill.charges, deliveries), are_in_order(deliveries)
  require every delivery in deliveries {
    scenes.has(delivery.scene) and not delivery.ground.is_empty() and every cell: Cell {
      if delivery.ground.has(cell) { order.is_best(cell, delivery.scene, scenes, today) }
    }
  }

  claim bill.ranks_charges(scenes), bill.uses_best_scenes(order, scenes, today)
}

proof fn charges_follow_holdings(
  bill: Bill,
  deliveries: [Delivery],
  lots: [read ownership.Lot],
  ledger: Ledger,
  price_list: PriceList,
) {
  require match_up(bill.charges, deliveries)
  require every delivery in deliveries { upgrades.is_upgraded_rightly(delivery, lots, price_list) }
  require every delivery in deliveries {
    every image: Image, cell: Cell {
      if delivery.ground.has(cell) and image.scene == delivery.scene.id {
        ownership.any_holds_image(lots, image, cell) == ledger.holds(bill.customer, image, cell)
      }
    }
  }

  claim bill.credits(price_list, (image, cell) => ledger.holds(bill.customer, image, cell))
}

proof fn same_runs(lines: [Charge], deliveries: [Delivery]) {
  require match_up(lines, deliveries)
  claim identical(lines.flat_map(charge => charge.ground.runs), runs_of(deliveries))

  if lines.size > 0 {
    same_runs(lines[..lines.size - 1], deliveries[..lines.size - 1])
  }
}

pub proof fn follows_in_any_order(
  bill: Bill,
  outlines: [Polygon],
  price_list: PriceList,
  license: Multiplier,
  ranked: [Scene],
  listed: [Scene],
  today: time.Date,
) {
  require bill.follows(outlines, price_list, license, ranked, today), is_permutation(ranked, listed)
  claim bill.follows(outlines, price_list, license, listed, today)

  prove every rates: List<Rate> {
    if bill.has_rates(rates, price_list, license, ranked, today) {
      bill.has_rates(rates, price_list, license, listed, today)
    }
  }
}

// The terms and lemmas that only the proofs in nights.stet use.
part of nights

spec fn Night.are_right_so_far(self, priced: [Bill]) -> Bool {
  @sets_every_price(priced)
    and @never_overcharges(priced)
    and every i in 0..priced.size { @agrees_with(priced[i], @orders[i], priced[..i]) }
}

// The ledger has just what was held before tonight, and what these bills sold.
spec fn Night.is_kept_by(self, ledger: Ledger, priced: [Bill]) -> Bool {
  every customer: Text, image: Image?, cell: Cell {
    ledger.holds(customer, image, cell) == @holds(priced, customer, image, cell)
  }
}

// What `price_order` claims by the ledger and the ranked scenes is true by the night's own lists.
proof fn next_bill_is_right(
  night: Night,
  earlier: [Bill],
  bill: Bill,
  license: Multiplier,
  ledger: Ledger,
  ranked: [Scene],
) {
  require earlier.size < night.orders.size, is_permutation(ranked, night.scenes)
  require night.is_kept_by(ledger, earlier)

  spec order = night.orders[earlier.size]

  require night.prices.licenses.get(order.license) == license
  require bill.is_consistent_with(order, night.prices, ranked, night.date)
  require bill.respects(ledger, order, night.prices, ranked, night.date)
  require bill.follows(order.polygons, night.prices, license, ranked, night.date)

  claim night.agrees_with(bill, order, earlier), night.sets_price(bill, order)

  settles_in_any_order(night, bill, order, earlier, ledger, ranked)
  bills.follows_in_any_order(
    bill, order.polygons, night.prices, license, ranked, night.scenes, night.date,
  )
}

proof fn right_bills_do_no_harm(night: Night, priced: [Bill]) {
  require night.has_no_mistake(), night.agrees_with_all(priced)
  claim never_splits_a_charge(priced)
  claim night.only_upgrades_held_cells(priced), night.never_bills_repeats(priced)
  claim night.spares_all_served_cells(priced), night.completes_refreshes(priced)

  prove every i in 0..priced.size {
    every image: Image, cell: Cell {
      if night.holds(priced[..i], priced[i].customer, image, cell) {
        priced[i].only_upgrades(image, cell, night.prices)
      }
    }
  } by {
    held_cells_are_only_upgraded(night, priced, i)
  }

  prove every j in 0..priced.size {
    every i in 0..j {
      if night.orders[j].repeats(night.orders[i]) { priced[j].charges.is_empty() }
    }
  } by {
    repeat_bills_nothing(night, priced, i, j)
  }

  prove every i in 0..priced.size {
    night.spares_served_cells(priced[i], night.orders[i], priced[..i])
  } by {
    served_cells_are_only_refreshed(night, priced[i], night.orders[i], priced[..i])
  }

  prove every i in 0..priced.size {
    if night.orders[i].refresh { night.is_up_to_date(night.orders[i], priced[..i + 1]) }
  } by {
    refresh_brings_up_to_date(night, priced, i)
  }
}

// A held image of the scene that's billed is as acceptable as that scene. So if its license were
// wide enough, it would have served the order.
proof fn held_cells_are_only_upgraded(night: Night, priced: [Bill], at: Int) {
  require night.has_no_mistake(), night.agrees_with_all(priced), 0 <= at < priced.size
  claim every image: Image, cell: Cell {
    if night.holds(priced[..at], priced[at].customer, image, cell) {
      priced[at].only_upgrades(image, cell, night.prices)
    }
  }

  held_images_agree(night, priced, at)
}

// Any cell that the repeat could be billed for was billed to the first order, whose image serves
// it.
proof fn repeat_bills_nothing(night: Night, priced: [Bill], first: Int, again: Int) {
  require night.agrees_with_all(priced), 0 <= first < again < priced.size
  require night.orders[again].repeats(night.orders[first])
  claim priced[again].charges.is_empty()

  if priced[again].charges.first() is some(charge) {
    cell = Cell { x: charge.ground.runs[0].left, y: charge.ground.runs[0].y }
    prove priced[again].bills(cell)
    prove not night.is_owned(cell, night.orders[again], priced[..again])
    prove not night.is_owned(cell, night.orders[first], priced[..first])
    prove priced[first].bills(cell)
    prove priced[first].uses_best_scenes(night.orders[first], night.scenes, night.date)
    sold = priced[first].charges.first_where(each => each.ground.has(cell)) else return
    image = priced[first].image_of(sold)
    prove night.holds(priced[..again], night.orders[again].customer, image, cell)
  }
}

// What's owned doesn't depend on the order in which the scenes are listed.
proof fn settles_in_any_order(
  night: Night,
  bill: Bill,
  order: Order,
  earlier: [Bill],
  ledger: Ledger,
  ranked: [Scene],
) {
  require is_permutation(ranked, night.scenes)
  require every image: Image?, cell: Cell {
    ledger.holds(order.customer, image, cell) == night.holds(earlier, order.customer, image, cell)
  }

  require every cell: Cell {
    is_owned = ledger.owns(order, cell, ranked, night.prices, night.date)
    bill.settles(cell, order, is_owned, ranked, night.date)
  }

  claim every cell: Cell {
    bill.settles(cell, order, night.is_owned(cell, order, earlier), night.scenes, night.date)
  }

  prove every cell: Cell {
    ledger.owns(order, cell, ranked, night.prices, night.date)
      == night.is_owned(cell, order, earlier)
  } by {
    owns_in_any_order(night, order, cell, ranked)
  }
}

proof fn owns_in_any_order(night: Night, order: Order, cell: Cell, ranked: [Scene]) {
  require is_permutation(ranked, night.scenes)
  claim every held: Image? {
    images.would_own(held, cell, order, ranked, night.prices, night.date)
      == images.would_own(held, cell, order, night.scenes, night.prices, night.date)
  }
}

// A billed cell isn't owned, so its best scene replaces every holding that serves the order there.
proof fn served_cells_are_only_refreshed(night: Night, bill: Bill, order: Order, earlier: [Bill]) {
  require night.agrees_with(bill, order, earlier)
  claim night.spares_served_cells(bill, order, earlier)

  prove every held: Image?, cell: Cell {
    if night.holds(earlier, order.customer, held, cell)
        and images.would_serve(held, order, night.prices, night.date) {
      bill.only_refreshes(held, cell, order)
    }
  }
}

proof fn refresh_brings_up_to_date(night: Night, priced: [Bill], at: Int) {
  require night.has_no_mistake(), night.agrees_with_all(priced), 0 <= at < priced.size
  claim if night.orders[at].refresh { night.is_up_to_date(night.orders[at], priced[..at + 1]) }

  order = night.orders[at]
  prove every cell: Cell {
    every scene in night.scenes {
      if order.refresh
          and any_covers(order.polygons, cell)
          and order.can_fill(cell, scene, night.date) {
        night.holds_as_new(scene, cell, order, priced[..at + 1])
      }
    }
  } by {
    if order.refresh
        and any_covers(order.polygons, cell)
        and order.can_fill(cell, scene, night.date) {
      refreshed_cell_is_as_new(night, priced, at, cell, scene)
    }
  }
}

// The cell is either billed for its best scene, or held in an image that this doesn't replace.
proof fn refreshed_cell_is_as_new(night: Night, priced: [Bill], at: Int, cell: Cell, scene: Scene) {
  require night.has_no_mistake(), night.agrees_with_all(priced), 0 <= at < priced.size
  require night.orders[at].refresh, any_covers(night.orders[at].polygons, cell)
  require night.scenes.has(scene), night.orders[at].can_fill(cell, scene, night.date)
  claim night.holds_as_new(scene, cell, night.orders[at], priced[..at + 1])

  order = night.orders[at]
  prove night.agrees_with(priced[at], order, priced[..at])
  if priced[at].charges.first_where(each => each.ground.has(cell)) is some(sold) {
    image = priced[at].image_of(sold)
    prove night.holds(priced[..at + 1], order.customer, image, cell)
  } else {
    // A scene could have filled the cell, so if it wasn't billed, it was owned.
    prove night.is_owned(cell, order, priced[..at])
    best_scene_exists(order, cell, night.scenes, night.date)
    held_images_agree(night, priced, at)
    prove night.holds_as_new(scene, cell, order, priced[..at])
  }
}

proof fn best_scene_exists(order: Order, cell: Cell, scenes: [Scene], today: time.Date) {
  claim if any scene in scenes { order.can_fill(cell, scene, today) } {
    any best in scenes { order.is_best(cell, best, scenes, today) }
  }

  if scenes.size > 0 {
    best_scene_exists(order, cell, scenes[..scenes.size - 1], today)
  }
}

// A held image of one of tonight's scenes has that scene's date and resolution.
proof fn held_images_agree(night: Night, priced: [Bill], at: Int) {
  require night.has_no_mistake(), night.agrees_with_all(priced), 0 <= at < priced.size
  claim every image: Image, cell: Cell {
    if night.holds(priced[..at], priced[at].customer, image, cell) {
      every scene in night.scenes { not image.contradicts(scene) }
    }
  }
}

// What's claimed of a night's bills, and the terms in which that's said.
part of nights

// Each bill has the right cells, from the right scenes, and its counts and amounts add up.
spec fn Night.agrees_with_all(self, priced: [Bill]) -> Bool {
  priced.size == @orders.size
    and every i in 0..priced.size { @agrees_with(priced[i], @orders[i], priced[..i]) }
}

spec fn Night.sets_every_price(self, priced: [Bill]) -> Bool {
  priced.size <= @orders.size and every i in 0..priced.size { @sets_price(priced[i], @orders[i]) }
}

// Nobody pays more than their ground could cost at the dearest prices on the list, or more minimums
// than they ordered polygons, however the billed cells lie.
spec fn Night.never_overcharges(self, priced: [Bill]) -> Bool {
  priced.size <= @orders.size and every i in 0..priced.size {
    @caps(priced[i], @orders[i]) and priced[i].patches <= @orders[i].polygons.size
  }
}

// No two charges of a bill have the same scene and held license, which would round a price twice.
spec fn never_splits_a_charge(priced: [Bill]) -> Bool {
  every bill in priced {
    bill.charges.all_distinct(charge => (charge.scene, charge.upgraded_from))
  }
}

// Nobody pays again for a cell of a scene that they hold, or bought earlier tonight, except the
// difference for a wider license.
spec fn Night.only_upgrades_held_cells(self, priced: [Bill]) -> Bool {
  every i in 0..priced.size {
    every image: Image, cell: Cell {
      if @holds(priced[..i], priced[i].customer, image, cell) {
        priced[i].only_upgrades(image, cell, @prices)
      }
    }
  }
}

// An order that's repeated bills nothing.
spec fn Night.never_bills_repeats(self, priced: [Bill]) -> Bool {
  priced.size == @orders.size and every j in 0..priced.size {
    every i in 0..j {
      if @orders[j].repeats(@orders[i]) { priced[j].charges.is_empty() and priced[j].total == 0 }
    }
  }
}

// Where a holding serves an order, nobody pays unless they asked for a refresh. Even then, they
// never pay on ground that's held with no image, for an older scene, for one of the same day
// that's no sharper, or for the one they hold.
spec fn Night.spares_all_served_cells(self, priced: [Bill]) -> Bool {
  priced.size == @orders.size
    and every i in 0..priced.size { @spares_served_cells(priced[i], @orders[i], priced[..i]) }
}

// A refresh order leaves its customer up to date.
spec fn Night.completes_refreshes(self, priced: [Bill]) -> Bool {
  priced.size == @orders.size and every i in 0..priced.size {
    if @orders[i].refresh { @is_up_to_date(@orders[i], priced[..i + 1]) }
  }
}

// On a later night whose holdings include the new ones, whatever else it has, nobody pays again for
// a cell of a scene, except the difference for a wider license.
pub proof fn no_cell_is_billed_again(earlier: [Bill], later: Night, image: Image, cell: Cell) {
  claim if new_holdings(earlier) returns added {
    if later.price() returns priced {
      if added.all(holding => later.holdings.has(holding)) {
        every bill in priced {
          if is_billed(earlier, bill.customer, image, cell) {
            bill.only_upgrades(image, cell, later.prices)
          }
        }
      }
    }
  }
}

// What was sold in cells of one size is never read in another, which would move it on the ground.
pub proof fn sold_ground_never_moves(earlier: Night, later: Night) {
  claim if earlier.price() returns priced {
    if new_holdings(priced) returns added {
      if added.any(holding => later.holdings.has(holding)) {
        if later.price() returns _ { later.prices.cell_size_m == earlier.prices.cell_size_m }
      }
    }
  }
}

// The customer has the cell in that image, from before tonight or from one of the earlier bills.
spec fn Night.holds(self, earlier: [Bill], customer: Str, image: Image?, cell: Cell) -> Bool {
  is_held(@holdings, customer, image, cell) or is_billed(earlier, customer, image, cell)
}

spec fn Night.is_owned(self, cell: Cell, order: Order, earlier: [Bill]) -> Bool {
  any image: Image? {
    @holds(earlier, order.customer, image, cell)
      and images.would_own(image, cell, order, @scenes, @prices, @date)
  }
}

spec fn Night.spares_served_cells(self, bill: Bill, order: Order, earlier: [Bill]) -> Bool {
  opaque

  every held: Image?, cell: Cell {
    if @holds(earlier, order.customer, held, cell)
        and images.would_serve(held, order, @prices, @date) {
      bill.only_refreshes(held, cell, order)
    }
  }
}

// Wherever an acceptable scene shows an ordered cell clear, the customer has one as new.
spec fn Night.is_up_to_date(self, order: Order, priced: [Bill]) -> Bool {
  opaque

  every cell: Cell {
    every scene in @scenes {
      if any_covers(order.polygons, cell) and order.can_fill(cell, scene, @date) {
        @holds_as_new(scene, cell, order, priced)
      }
    }
  }
}

// The customer has the cell in imagery that serves the order and is at least as new as the scene,
// or with no image.
spec fn Night.holds_as_new(self, scene: Scene, cell: Cell, order: Order, priced: [Bill]) -> Bool {
  any held: Image? {
    @holds(priced, order.customer, held, cell)
      and images.would_serve(held, order, @prices, @date)
      and (held is none or (held is some(image) and image.date >= scene.date))
  }
}

// The bill is right for the order, given the bills that came before it.
spec fn Night.agrees_with(self, bill: Bill, order: Order, earlier: [Bill]) -> Bool {
  bill.is_consistent_with(order, @prices, @scenes, @date)
    and every cell: Cell {
      bill.settles(cell, order, @is_owned(cell, order, earlier), @scenes, @date)
    }
    and bill.credits(@prices, (image, cell) => @holds(earlier, order.customer, image, cell))
}

// The bill's amounts are those of the night's price list, on its date, for the order's license.
spec fn Night.sets_price(self, bill: Bill, order: Order) -> Bool {
  opaque

  @prices.licenses.get(order.license) is some(license)
    and bill.follows(order.polygons, @prices, license, @scenes, @date)
}

spec fn Night.caps(self, bill: Bill, order: Order) -> Bool {
  opaque

  @prices.licenses.get(order.license) is some(license) and bill.is_capped(@prices, license)
}

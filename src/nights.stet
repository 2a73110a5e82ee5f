// Prices a night's orders.
part refusals, proofs/nights

import json { Json }
import time
import ./bills { Bill }
import ./grid { Cell }
import ./images { Image }
import ./orders { Order }
import ./ownership { Holding, Ledger, is_held }
import ./polygons { any_covers }
import ./prices { CellSize, Multiplier, PriceList, TooLarge }
import ./purchases { is_billed, new_holdings }
import ./scenes { Catalog, Scene }

// This is about from pole to pole in 1 m cells. An order takes memory for each row, so without a
// limit, one mistyped corner could use it all up.
const default_max_order_rows = 20_000_000

// `holdings` has no default, since ground that was forgotten would be billed again.
pub data Night {
  date: time.Date,
  prices: PriceList,
  scenes: List<Scene>,
  holdings: List<Holding>,
  orders: List<Order>,
  max_order_rows: Size = default_max_order_rows,
}

pub Night is Json

// The customer has the cell in that image, from before tonight or from one of the earlier bills.
spec fn Night.holds(self, earlier: [Bill], customer: Str, image: Image?, cell: Cell) -> Bool {
  is_held(@holdings, customer, image, cell) or is_billed(earlier, customer, image, cell)
}

spec fn Night.is_owned(self, cell: Cell, order: Order, earlier: [Bill]) -> Bool {
  any image: Image? {
    @holds(earlier, order.customer, image, cell)
      and images.would_own(image, cell, order, @scenes, @prices, @date)
  }
}

spec fn Night.spares_served_cells(self, bill: Bill, order: Order, earlier: [Bill]) -> Bool {
  opaque

  every held: Image?, cell: Cell {
    if @holds(earlier, order.customer, held, cell)
        and images.would_serve(held, order, @prices, @date) {
      bill.only_refreshes(held, cell, order)
    }
  }
}

// Wherever an acceptable scene shows an ordered cell clear, the customer has one as new.
spec fn Night.is_up_to_date(self, order: Order, priced: [Bill]) -> Bool {
  opaque

  every cell: Cell {
    every scene in @scenes {
      if any_covers(order.polygons, cell) and order.can_fill(cell, scene, @date) {
        @holds_as_new(scene, cell, order, priced)
      }
    }
  }
}

// The customer has the cell in imagery that serves the order and is at least as new as the scene,
// or with no image.
spec fn Night.holds_as_new(self, scene: Scene, cell: Cell, order: Order, priced: [Bill]) -> Bool {
  any held: Image? {
    @holds(priced, order.customer, held, cell)
      and images.would_serve(held, order, @prices, @date)
      and (held is none or (held is some(image) and image.date >= scene.date))
  }
}

// The bill is right for the order, given the bills that came before it.
spec fn Night.agrees_with(self, bill: Bill, order: Order, earlier: [Bill]) -> Bool {
  bill.is_consistent_with(order, @prices, @scenes, @date)
    and every cell: Cell {
      bill.settles(cell, order, @is_owned(cell, order, earlier), @scenes, @date)
    }
    and bill.credits(@prices, (image, cell) => @holds(earlier, order.customer, image, cell))
}

// The bill's amounts are those of the night's price list, on its date, for the order's license.
spec fn Night.sets_price(self, bill: Bill, order: Order) -> Bool {
  opaque

  @prices.licenses.get(order.license) is some(license)
    and bill.follows(order.polygons, @prices, license, @scenes, @date)
}

spec fn Night.caps(self, bill: Bill, order: Order) -> Bool {
  opaque

  @prices.licenses.get(order.license) is some(license) and bill.is_capped(@prices, license)
}

// Returns a bill for each order, in the same order. What's billed to a customer is held
// when their later orders are priced.
pub fn Night.price(self) -> List<Bill> fails Problem {
  claim if succeeds { @has_no_mistake() }
  claim if fails problem { @has_problem(problem) }
  claim if succeeds { result.size == @orders.size }
  claim if succeeds {
    every i in 0..result.size { @agrees_with(result[i], @orders[i], result[..i]) }
  }

  claim if succeeds {
    every i in 0..result.size { @sets_price(result[i], @orders[i]) }
  }

  // Nobody pays more than their ground could cost at the dearest prices on the list.
  claim if succeeds {
    every i in 0..result.size { @caps(result[i], @orders[i]) }
  }

  // However the billed cells lie, nobody pays more minimums than they ordered polygons.
  claim if succeeds {
    every i in 0..result.size { result[i].patches <= @orders[i].polygons.size }
  }

  // No two charges of a bill have the same scene and held license, which would round a price twice.
  claim if succeeds {
    every bill in result {
      bill.charges.all_distinct(charge => (charge.scene, charge.upgraded_from))
    }
  }

  // Nobody pays again for a cell of a scene that they hold, or bought earlier tonight, except the
  // difference for a wider license.
  claim if succeeds {
    every i in 0..result.size {
      every image: Image, cell: Cell {
        if @holds(result[..i], result[i].customer, image, cell) {
          result[i].only_upgrades(image, cell, @prices)
        }
      }
    }
  }

  // An order that's repeated bills nothing.
  claim if succeeds {
    every j in 0..result.size {
      every i in 0..j {
        if @orders[j].repeats(@orders[i]) { result[j].charges.is_empty() and result[j].total == 0 }
      }
    }
  }

  // Nobody pays for a cell that they didn't order, that no scene shows, or that they already
  // own.
  claim if succeeds {
    every i in 0..result.size {
      every cell: Cell {
        if result[i].bills(cell) {
          any_covers(@orders[i].polygons, cell)
            and not @is_owned(cell, @orders[i], result[..i])
            and any scene in @scenes { scene.is_clear_at(cell) }
        }
      }
    }
  }

  // Where a holding serves an order, nobody pays unless they asked for a refresh. Even then, they
  // never pay on ground that's held with no image, for an older scene, for one of the same day
  // that's no sharper, or for the one they hold.
  claim if succeeds {
    every i in 0..result.size { @spares_served_cells(result[i], @orders[i], result[..i]) }
  }

  // A refresh order leaves its customer up to date.
  claim if succeeds {
    every i in 0..result.size {
      if @orders[i].refresh { @is_up_to_date(@orders[i], result[..i + 1]) }
    }
  }

  @check_ids()
  @check_holdings()
  catalog = Catalog.of(@scenes)
  var ledger = Ledger.of(@holdings), priced = List<Bill>()
  for at, order in @orders {
    invariant priced.size == at

    // Each bill so far is right, and the ledger has what was held and what they billed.
    invariant every i in 0..at { @agrees_with(priced[i], @orders[i], priced[..i]) }
    invariant every customer: Text, image: Image?, cell: Cell {
      ledger.holds(customer, image, cell) == @holds(priced, customer, image, cell)
    }

    license = @check_order(order)
    bill = bills.price_order(order, license, ledger, catalog, @prices, @date) catch TooLarge {} {
      fail Problem.too_large(order.id)
    }

    proof settles_in_any_order(self, bill, order, priced, ledger, catalog.scenes())

    // Stating this of the new bill alone keeps the proof quick.
    prove @agrees_with(bill, order, priced)
    proof bills.follows_in_any_order(
      bill,
      order.polygons,
      @prices,
      license,
      catalog.scenes(),
      @scenes,
      @date,
    )

    purchases.record(edit ledger, bill)
    priced.push(bill)
  }

  prove every i in 0..priced.size {
    every image: Image, cell: Cell {
      if @holds(priced[..i], priced[i].customer, image, cell) {
        priced[i].only_upgrades(image, cell, @prices)
      }
    }
  } by {
    held_cells_are_only_upgraded(self, priced, i)
  }

  prove every j in 0..priced.size {
    every i in 0..j {
      if @orders[j].repeats(@orders[i]) { priced[j].charges.is_empty() }
    }
  } by {
    repeat_bills_nothing(self, priced, i, j)
  }

  prove every i in 0..priced.size { @spares_served_cells(priced[i], @orders[i], priced[..i]) } by {
    served_cells_are_only_refreshed(self, priced[i], @orders[i], priced[..i])
  }

  prove every i in 0..priced.size {
    if @orders[i].refresh { @is_up_to_date(@orders[i], priced[..i + 1]) }
  } by {
    refresh_brings_up_to_date(self, priced, i)
  }

  priced
}

// On a later night whose holdings include the new ones, whatever else it has, nobody pays again for
// a cell of a scene, except the difference for a wider license.
pub proof fn no_cell_is_billed_again(earlier: [Bill], later: Night, image: Image, cell: Cell) {
  claim if new_holdings(earlier) returns added {
    if later.price() returns priced {
      if added.all(holding => later.holdings.has(holding)) {
        every bill in priced {
          if is_billed(earlier, bill.customer, image, cell) {
            bill.only_upgrades(image, cell, later.prices)
          }
        }
      }
    }
  }
}

// What was sold in cells of one size is never read in another, which would move it on the ground.
pub proof fn sold_ground_never_moves(earlier: Night, later: Night) {
  claim if earlier.price() returns priced {
    if new_holdings(priced) returns added {
      if added.any(holding => later.holdings.has(holding)) {
        if later.price() returns _ { later.prices.cell_size_m == earlier.prices.cell_size_m }
      }
    }
  }
}

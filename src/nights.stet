// Prices a night's orders.
part refusals, claims/nights, proofs/nights

import json { Json }
import time
import ./bills { Bill }
import ./grid { Cell }
import ./images { Image }
import ./orders { Order }
import ./ownership { Holding, Ledger, is_held }
import ./polygons { any_covers }
import ./prices { CellSize, Multiplier, PriceList, TooLarge }
import ./purchases { is_billed, new_holdings }
import ./scenes { Catalog, Scene }

// This is about from pole to pole in 1 m cells. An order takes memory for each row, so without a
// limit, one mistyped corner could use it all up.
const default_max_order_rows = 20_000_000

// `holdings` has no default, since ground that was forgotten would be billed again.
pub data Night {
  date: time.Date,
  prices: PriceList,
  scenes: List<Scene>,
  holdings: List<Holding>,
  orders: List<Order>,
  max_order_rows: Size = default_max_order_rows,
}

pub Night is Json

// Returns a bill for each order, in the same order. What's billed to a customer is held
// when their later orders are priced. claims/nights.stet says what each claim means.
pub fn Night.price(self) -> List<Bill> fails Problem {
  claim if fails problem { @has_problem(problem) }
  claim if succeeds { @has_no_mistake() and result.size == @orders.size }
  claim if succeeds { @agrees_with_all(result) and @sets_every_price(result) }
  claim if succeeds { @never_overcharges(result) and never_splits_a_charge(result) }
  claim if succeeds {
    @only_upgrades_held_cells(result) and @never_bills_repeats(result)
  }

  claim if succeeds {
    @spares_all_served_cells(result) and @completes_refreshes(result)
  }

  @check_ids()
  @check_holdings()
  catalog = Catalog.of(@scenes)
  var ledger = Ledger.of(@holdings), priced = List<Bill>()
  for at, order in @orders {
    invariant priced.size == at, @are_right_so_far(priced), @is_kept_by(ledger, priced)

    license = @check_order(order)
    bill = bills.price_order(order, license, ledger, catalog, @prices, @date) catch TooLarge {} {
      fail Problem.too_large(order.id)
    }

    proof next_bill_is_right(self, priced, bill, license, ledger, catalog.scenes())
    purchases.record(edit ledger, bill)
    priced.push(bill)
  }

  proof right_bills_do_no_harm(self, priced)
  priced
}

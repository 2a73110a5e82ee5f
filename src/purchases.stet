// Turns what was billed into what's held, for tonight's later orders and for later nights.
import ./bills { Bill }
import ./grid { Cell }
import ./images { Image }
import ./ownership { Holding, Ledger, is_held }

pub spec fn is_billed(earlier: [Bill], customer: Str, image: Image?, cell: Cell) -> Bool {
  any bill in earlier { bill.customer == customer and bill.sells(image, cell) }
}

// Returns a holding for each charge of these bills, to add to the holdings of later nights. Imagery
// that cost nothing is held too.
pub fn new_holdings(priced: [Bill]) -> List<Holding> {
  claim are_granted(result, priced)
  claim every holding in result {
    any bill in priced { holding.cell_size_m == bill.cell_size_m }
  }

  claim every customer: Text, image: Image?, cell: Cell {
    is_held(result, customer, image, cell) == is_billed(priced, customer, image, cell)
  }

  var holdings = List<Holding>()
  for bill in priced { holdings.append(bill.new_holdings()) }
  holdings
}

// There's a holding for each charge, in the order of the bills and their charges.
pub spec fn are_granted(holdings: [Holding], priced: [Bill]) -> Bool {
  bill = priced.last() else return holdings.size == 0
  first = holdings.size - bill.charges.size
  first >= 0
    and are_granted(holdings[..first], priced[..priced.size - 1])
    and every at in 0..bill.charges.size { bill.grants(bill.charges[at], holdings[first + at]) }
}

// Adds the bill's charges to what its customer holds.
internal fn record(edit ledger: Ledger, bill: Bill) {
  claim every customer: Text, image: Image?, cell: Cell {
    is_new = customer == bill.customer and bill.sells(image, cell)
    ledger.holds(customer, image, cell) == ((old ledger).holds(customer, image, cell) or is_new)
  }

  for at, charge in bill.charges {
    invariant every customer: Text, image: Image?, cell: Cell {
      is_new = customer == bill.customer and any done in bill.charges[..at] {
        image == bill.image_of(done) and done.ground.has(cell)
      }

      ledger.holds(customer, image, cell) == ((old ledger).holds(customer, image, cell) or is_new)
    }

    ledger.add(bill.customer, bill.image_of(charge), charge.ground)
  }
}

// Writes a night's bills as JSON.
import json { Json }
import ../bills { Bill, CellCounts }
import ../grid { Cell }
import ../images { Image }
import ../ownership { Holding, is_held }
import ../prices { Price }
import ../purchases

data Report { bills: List<BillEntry>, new_holdings: List<Holding>? }

data BillEntry {
  order: Text,
  customer: Text,
  cells: CellCounts,
  patches: Size,
  charges: List<ChargeEntry>,
  total: Price,
}

data ChargeEntry {
  scene: Text,
  upgraded_from: Text?,
  cells: Int,
  imagery: Price,
  top_up: Price,
  amount: Price,
}

Report is Json

spec fn BillEntry.shows(self, bill: Bill) -> Bool {
  @order == bill.order
    and @customer == bill.customer
    and @cells == bill.cells
    and @patches == bill.patches
    and @total == bill.total
    and @charges.size == bill.charges.size
    and every i in 0..@charges.size { @charges[i].shows(bill.charges[i]) }
}

spec fn ChargeEntry.shows(self, charge: bills.Charge) -> Bool {
  @scene == charge.scene
    and @upgraded_from == charge.upgraded_from
    and @cells == grid.cell_count(charge.ground.runs)
    and @imagery == charge.cost.imagery
    and @top_up == charge.cost.top_up
    and @amount == charge.amount
}

fn entry_for(bill: Bill) -> BillEntry {
  claim result.shows(bill)

  BillEntry {
    order: bill.order,
    customer: bill.customer,
    cells: bill.cells,
    patches: bill.patches,
    charges: bill.charges.map(charge => ChargeEntry {
      scene: charge.scene,
      upgraded_from: charge.upgraded_from,
      cells: charge.ground.count(),
      imagery: charge.cost.imagery,
      top_up: charge.cost.top_up,
      amount: charge.amount,
    }),
    total: bill.total,
  }
}

fn report_for(priced: [Bill], lists_holdings: Bool) -> Report {
  claim result.bills.size == priced.size
  claim every i in 0..priced.size { result.bills[i].shows(priced[i]) }
  claim (result.new_holdings is not none) == lists_holdings
  claim if result.new_holdings is some(holdings) {
    purchases.are_granted(holdings, priced) and every customer: Text, image: Image?, cell: Cell {
      is_held(holdings, customer, image, cell) == purchases.is_billed(priced, customer, image, cell)
    }
  }

  Report {
    bills: priced.map(entry_for),
    new_holdings: if lists_holdings { purchases.new_holdings(priced) } else { none },
  }
}

pub fn text(priced: [Bill], lists_holdings: Bool = false) -> Text {
  // Holdings can have millions of corners, and indenting would give each of them four lines.
  encoded = json.encode(report_for(priced, lists_holdings))
  (if lists_holdings { encoded } else { json.pretty(encoded) }) + "\n"
}

// Writes a night's bills as JSON.
import json { Json }
import ./bills { Bill, CellCounts }
import ./nights
import ./ownership { Holding }
import ./prices { Price }

data Report { bills: List<BillEntry>, new_holdings: List<Holding>? }

data BillEntry {
  order: Text,
  customer: Text,
  cells: CellCounts,
  patches: Size,
  charges: List<ChargeEntry>,
  total: Price,
}

data ChargeEntry { scene: Text, cells: Int, imagery: Price, top_up: Price, amount: Price }

Report is Json

fn entry_for(bill: Bill) -> BillEntry {
  BillEntry {
    order: bill.order,
    customer: bill.customer,
    cells: bill.cells,
    patches: bill.patches,
    charges: bill.charges.map(charge => ChargeEntry {
      scene: charge.scene,
      cells: charge.ground.count(),
      imagery: charge.cost.imagery,
      top_up: charge.cost.top_up,
      amount: charge.amount,
    }),
    total: bill.total,
  }
}

pub fn text(priced: [Bill], lists_holdings: Bool = false) -> Text {
  report = Report {
    bills: priced.map(entry_for),
    new_holdings: if lists_holdings { nights.new_holdings(priced) } else { none },
  }

  // Holdings can have millions of corners, and indenting would give each of them four lines.
  encoded = json.encode(report)
  (if lists_holdings { encoded } else { json.pretty(encoded) }) + "\n"
}

import ./ownership { Holding }
import ./polygons { Polygon }
import ./samples { box, order, price_list, scene, today }

fn bill_for(wanted: [Polygon], available: [Scene], held: [Polygon] = []) -> Bill {
  ledger = Ledger.of([Holding { customer: "acme", polygons: held }])
  price_order(order("o", wanted), 1, ledger, Catalog.of(available), price_list(), today())
}

fn amounts(bill: Bill) -> List<Text> {
  bill.charges.map(charge => "{charge.scene} {charge.ground.count()} {charge.amount}")
}

test "clouds and owned ground come off before the tiers apply" {
  bill = bill_for(
    [box(0, 0, 10, 10)],
    [scene("new", 2, box(0, 0, 5, 10), [box(0, 0, 5, 2)]), scene("old", 90, box(0, 0, 6, 10))],
    held: [box(0, 9, 10, 10)],
  )

  // 54 km2 have a base price of 460.00. The new scene has 35 of them, at 1.5 times the rate.
  expect bill.cells == CellCounts { ordered: 100, billed: 54, already_owned: 10, unfilled: 36 }
  expect amounts(bill) == ["new 35 447.22", "old 19 161.85"]
  expect bill.total == 609.07 and bill.patches == 1
}

test "polygons that overlap are billed as their union" {
  bill =
    bill_for([box(0, 0, 3, 3), box(0, 0, 3, 3), box(2, 2, 4, 4)], [scene("s", 30, box(0, 0, 9, 9))])
  expect amounts(bill) == ["s 12 120.00"]
}

test "a cloud that cuts an order in two leaves it one patch" {
  bill = bill_for([box(0, 0, 3, 1)], [scene("s", 30, box(0, 0, 9, 9), [box(1, 0, 2, 1)])])
  expect bill.patches == 1 and bill.total == 25
}

test "an order that gets nothing pays nothing, not even the minimum" {
  ground = box(0, 0, 3, 3)
  clouded = bill_for([ground], [scene("s", 30, ground, [ground])])
  expect clouded.cells.unfilled == 9 and clouded.charges.is_empty() and clouded.total == 0

  owned = bill_for([ground], each([], [scene("s", 30, ground)]), held: [ground])
  expect owned.cells.already_owned == 9 and owned.charges.is_empty() and owned.total == 0

  empty = bill_for([], [scene("s", 30, ground)])
  expect empty.cells.ordered == 0 and empty.total == 0
}

import tasks
import ./polygons { Polygon }
import ./sample_nights { held, held_ground, january, night_of, plain, strip, summaries }
import ./samples { box, order, scene, shape }

// Prices 100 orders for a strip, in the memory that about four of them need, and counts the cells
// that were left unfilled.
fn unfilled_of_strips(owned: [Polygon], available: [Scene]) -> Int {
  orders = List.filled(100, plain("internal", box(0, 0, 1, 4000)))
  night = night_of([held_ground(owned)], orders, available)
  tasks.isolated(
    limits: tasks.Limits { cpu: :total(30s), memory: 1 << 22 },
    () => night.price().sum(bill => bill.cells.unfilled),
  )
}

type FewRows = Int where 0 <= it <= 3

test "a customer's overlapping orders pay for shared ground once, and another's pays too" {
  priced = night_of(
    [],
    [
      order("first", [box(0, 0, 4, 4)]),
      order("rival", [box(0, 0, 4, 4)], customer: "zenith"),
      order("second", [box(2, 0, 6, 4)]),
    ],
  ).price()

  expect priced.map(bill => (bill.cells.billed, bill.cells.already_owned))
    == [(16, 0), (16, 0), (8, 8)]
  expect priced.map(bill => bill.total.units) == [160_00, 160_00, 80_00]
}

test "ground that one order left unfilled can be billed to the next" {
  picky = Order { ..order("picky", [box(0, 0, 4, 4)]), max_resolution_m: 0.3 }
  priced = night_of([], [picky, order("easy", [box(0, 0, 4, 4)])]).price()
  expect priced.map(bill => bill.cells.billed) == [0, 16]
}

test "an order's license sets its multiplier" {
  shared = Order { ..order("o", [box(0, 0, 4, 4)]), license: "partner" }
  expect night_of([], [shared]).price()[0].total == 240
}

test "a night with no orders has no bills" { expect night_of([], []).price().is_empty() }

test "ids, customers and licenses that differ in case are different" {
  ground = box(0, 0, 4, 4)
  night = Night {
    ..night_of([], [order("a", [ground]), order("A", [ground], customer: "Acme")]),
    scenes: [scene("a", 30, ground), scene("A", 30, ground)],
  }

  expect night.price().map(bill => (copy bill.charges[0].scene, bill.cells.billed))
    == [("A", 16), ("A", 16)]
  expect night_of([], [Order { ..order("a", []), license: "Internal" }])
    .price() fails :unknown_license("a", "Internal")
}

test "ground that cost nothing is a new holding, and an order that got nothing adds none" {
  ground = box(0, 0, 4, 4)
  var free = night_of([], [order("gift", [ground]), order("again", [ground])])
  free.prices.licenses["internal"] = 0
  priced = free.price()
  expect priced.map(bill => (bill.cells.billed, bill.total.units)) == [(16, 0), (0, 0)]

  holdings = new_holdings(priced)
  expect holdings == [held(january(), "internal", ground)]

  later = night_of(holdings, [order("wider", [box(0, 0, 5, 4)])]).price()
  expect later.map(bill => (bill.cells.billed, bill.cells.already_owned)) == [(4, 16)]
}

test "a bill keeps no memory for ground that was already owned" {
  expect unfilled_of_strips([box(0, 0, 1, 4000)], []) == 0
}

test "a bill that leaves a few rows unfilled keeps memory for just those" (
  below: FewRows,
  above: FewRows,
  is_held: Bool,
) {
  ground = box(0, below, 1, 4000 - above)
  unfilled = if is_held {
    unfilled_of_strips([ground], [])
  } else {
    unfilled_of_strips([], [scene("s", 0, ground)])
  }

  expect unfilled == 100 * (below + above)
}

test "a customer's orders aren't added together for the tiers" {
  var night = night_of([], [order("a", [strip(0, 2)]), order("b", [strip(2, 4)])], [january()])
  night.prices.area_tiers = [
    prices.AreaTier { from_km2: 0, per_km2: 10 },
    prices.AreaTier { from_km2: 2, per_km2: 4 },
  ]

  expect night.price().map(bill => bill.total.units) == [20_00, 20_00]

  night.orders = [order("whole", [strip(0, 4)])]
  expect night.price()[0].total == 28
}

test "hundreds of clouds and held polygons all count, however they're listed" {
  places = List.filled_by(300, at => 3 * at)
  listed = each(places, places.reversed())
  owned = held_ground(listed.map(x => strip(x + 1, x + 2)))
  cloudy = january(clouds: listed.map(x => strip(x, x + 1)))
  expect summaries(night_of([owned], [order("o", [strip(0, 900)])], [cloudy]))
    == ["300 billed, 300 owned, 300 unfilled, 1 patch: 300 january 3000.00, total 3000.00"]
}

test "a hole in a holding or in a cloud is billed" {
  outside: List<(Int, Int)> = [(0, 0), (5, 0), (5, 5), (0, 5), (0, 0)]
  holed = shape(outside + [(1, 1), (1, 3), (3, 3), (3, 1), (1, 1)])
  square = order("o", [box(0, 0, 5, 5)])
  expect summaries(night_of([held_ground([holed])], [square], [january()]))
    == ["4 billed, 21 owned, 0 unfilled, 1 patch: 4 january 40.00, total 40.00"]
  expect summaries(night_of([], [square], [january(clouds: [holed])]))
    == ["4 billed, 0 owned, 21 unfilled, 1 patch: 4 january 40.00, total 40.00"]
}

import tasks
import ./polygons { Polygon }
import ./sample_nights { held, held_ground, january, night_of, plain, strip, summaries }
import ./samples { box, order, scene, shape }

test "a customer's overlapping orders pay for shared ground once, and another's pays too" {
  priced = night_of(
    [],
    [
      order("first", [box(0, 0, 4, 4)]),
      order("rival", [box(0, 0, 4, 4)], customer: "zenith"),
      order("second", [box(2, 0, 6, 4)]),
    ],
  ).price()

  expect priced.map(bill => (bill.cells.billed, bill.cells.already_owned))
    == [(16, 0), (16, 0), (8, 8)]
  expect priced.map(bill => bill.total.units) == [160_00, 160_00, 80_00]
}

test "ground that one order left unfilled can be billed to the next" {
  picky = Order { ..order("picky", [box(0, 0, 4, 4)]), max_resolution_m: 0.3 }
  priced = night_of([], [picky, order("easy", [box(0, 0, 4, 4)])]).price()
  expect priced.map(bill => bill.cells.billed) == [0, 16]
}

test "an order's license sets its multiplier" {
  shared = Order { ..order("o", [box(0, 0, 4, 4)]), license: "partner" }
  expect night_of([], [shared]).price()[0].total == 240
}

test "a night with no orders has no bills" { expect night_of([], []).price().is_empty() }

test "a night with a mistake is refused" {
  small = order("o", [box(0, 0, 1, 1)])
  expect night_of([], [small, small]).price() fails :repeated_order("o")
  expect night_of([], [small], [january(), january()]).price() fails :repeated_scene("january")
  expect night_of([], [Order { ..small, license: "resale" }]).price() fails :unknown_license(
    "o",
    "resale",
  )

  expect night_of([], [small], cell_size_m: 4_000_000_000).price() fails :too_large("o")
}

test "an id that's repeated is refused, wherever the two are" {
  ids = each(["a", "a", "b", "c"], ["b", "a", "c", "a"], ["a", "b", "c", "a"], ["b", "c", "a", "a"])
  ground = box(0, 0, 1, 1)
  expect night_of([], ids.map(id => order(id, [ground]))).price() fails :repeated_order("a")

  scenes = ids.map(id => scene(id, 0, ground))
  expect night_of([], [], scenes).price() fails :repeated_scene("a")
}

test "ids, customers and licenses that differ in case are different" {
  ground = box(0, 0, 4, 4)
  night = Night {
    ..night_of([], [order("a", [ground]), order("A", [ground], customer: "Acme")]),
    scenes: [scene("a", 30, ground), scene("A", 30, ground)],
  }

  expect night.price().map(bill => (copy bill.charges[0].scene, bill.cells.billed))
    == [("A", 16), ("A", 16)]
  expect night_of([], [Order { ..order("a", []), license: "Internal" }])
    .price() fails :unknown_license("a", "Internal")
}

test "ground that cost nothing is a new holding, and an order that got nothing adds none" {
  ground = box(0, 0, 4, 4)
  var free = night_of([], [order("gift", [ground]), order("again", [ground])])
  free.prices.licenses["internal"] = 0
  priced = free.price()
  expect priced.map(bill => (bill.cells.billed, bill.total.units)) == [(16, 0), (0, 0)]

  holdings = new_holdings(priced)
  expect holdings == [held(january(), "internal", ground)]

  later = night_of(holdings, [order("wider", [box(0, 0, 5, 4)])]).price()
  expect later.map(bill => (bill.cells.billed, bill.cells.already_owned)) == [(4, 16)]
}

test "a total is priced up to the last cent that fits, and refused beyond it" {
  minimum = prices.Money.units(Int.max_value())
  one_patch = order("one", [box(0, 0, 1, 1)])
  two_patches = order("two", [box(0, 0, 1, 1), box(2, 0, 3, 1)])
  expect night_of([], [one_patch], minimum: minimum).price()[0].total == minimum
  expect night_of([], [two_patches], minimum: minimum).price() fails :too_large("two")
}

// Prices an order in little memory, and returns the message if it's refused.
fn refusal_of(outlines: [Polygon]) -> Text? {
  night = night_of([], [order("o", outlines)])
  tasks.isolated(limits: tasks.Limits { cpu: :total(5s), memory: 1 << 26 }, () => {
    _ = night.price() catch problem { return some(problem.text()) }
    none
  })
}

test "an order with a wildly mistyped corner is named, and doesn't use up the memory" {
  message = refusal_of([shape([(0, 0), (100, 0), (100, 1_000_000_000), (0, 100)])])
  expect message is some(text) and text.starts_with(`order "o"`)
}

type Halvings = Int where 0 <= it <= 14
type Spread = teeth | copies | side_by_side

test "no way of spreading a billion rows over an order uses up the memory" (
  halvings: Halvings,
  spread: Spread,
  is_reversed: Bool,
) {
  count = Int(2).pow(halvings)
  height = 1_000_000_000 / count
  outlines: List<Polygon> = match spread {
    :teeth => [shape(List.filled_by(2 * count + 1, at => (at, at % 2 * height)))]
    :copies => List.filled(count, box(0, -height, 1, 0))
    :side_by_side => List.filled_by(count, at => box(2 * at, 0, 2 * at + 1, height))
  }

  message =
    refusal_of(if is_reversed { outlines.map(each => Polygon(each.reversed())) } else { outlines })
  expect message is some(text) and text.starts_with(`order "o"`)
}

test "an order is priced up to the night's limit on rows, however far apart they are" {
  far = grid.max_coordinate
  apart = [box(-far, -far, far, 3 - far), box(0, 0, 1, 5), box(0, far - 2, 1, far)]
  night = night_of([], [order("first", apart), order("second", apart, customer: "zenith")])
  expect Night { ..night, max_order_rows: 10 }.price().map(bill => bill.cells.billed) == [5, 5]
  expect Night { ..night, max_order_rows: 9 }.price() fails :too_many_rows("first")
}

// Prices 100 orders for a strip, in the memory that about four of them need, and counts the cells
// that were left unfilled.
fn unfilled_of_strips(owned: [Polygon], available: [Scene]) -> Int {
  orders = List.filled(100, plain("internal", box(0, 0, 1, 4000)))
  night = night_of([held_ground(owned)], orders, available)
  tasks.isolated(
    limits: tasks.Limits { cpu: :total(30s), memory: 1 << 22 },
    () => night.price().sum(bill => bill.cells.unfilled),
  )
}

test "a bill keeps no memory for ground that was already owned" {
  expect unfilled_of_strips([box(0, 0, 1, 4000)], []) == 0
}

type FewRows = Int where 0 <= it <= 3

test "a bill that leaves a few rows unfilled keeps memory for just those" (
  below: FewRows,
  above: FewRows,
  is_held: Bool,
) {
  ground = box(0, below, 1, 4000 - above)
  unfilled = if is_held {
    unfilled_of_strips([ground], [])
  } else {
    unfilled_of_strips([], [scene("s", 0, ground)])
  }

  expect unfilled == 100 * (below + above)
}

test "a cloud across an order doesn't split its patch" {
  night = night_of([], [order("o", [strip(0, 5)])], [january(clouds: [strip(1, 4)])], minimum: 25)
  expect summaries(night)
    == ["2 billed, 0 owned, 3 unfilled, 1 patch: 2 january 20.00 + 5.00, total 25.00"]
}

test "a sliver beside owned ground pays one minimum" {
  owned = held_ground([shape([(0, 0), (1000, 0), (1000, 333)])])
  wider = order("o", [shape([(0, 0), (1000, 0), (1000, 334)])])
  expect summaries(night_of([owned], [wider], minimum: 25, cell_size_m: 10))
    == ["500 billed, 166500 owned, 0 unfilled, 1 patch: 500 january 0.50 + 24.50, total 25.00"]
}

test "a corridor so thin that its cells don't touch pays one minimum" {
  corridor = order("o", [shape([(0, 0), (1, 0), (1001, 300), (1000, 300)])])
  expect summaries(night_of([], [corridor], minimum: 25, cell_size_m: 10))
    == ["300 billed, 0 owned, 0 unfilled, 1 patch: 300 january 0.30 + 24.70, total 25.00"]
}

test "a patch with no billed cell costs nothing, and isn't counted" {
  night = night_of(
    [held_ground([strip(8, 9)])],
    [order("o", [strip(0, 1), strip(2, 5), strip(6, 7), strip(8, 9)])],
    [january(clouds: [strip(6, 7)])],
    minimum: 25,
  )

  expect summaries(night)
    == ["4 billed, 1 owned, 1 unfilled, 2 patches: 4 january 40.00 + 15.00, total 55.00"]
}

test "an owned polygon joins those at its corners, even if it's listed last" {
  middle = box(1, 1, 2, 2)
  diagonal = order("o", [box(0, 0, 1, 1), box(2, 2, 3, 3), middle])
  expect summaries(night_of([held_ground([middle])], [diagonal], minimum: 25))
    == ["2 billed, 1 owned, 0 unfilled, 1 patch: 2 january 20.00 + 5.00, total 25.00"]
}

test "scenes at the two ends of a patch share its top-up by their billed cells" {
  ends = [scene("newer", 30, strip(0, 1)), scene("older", 60, strip(3, 5))]
  var night = night_of([], [order("o", [strip(0, 5)])], ends, minimum: 25)
  night.prices.area_tiers = [prices.AreaTier { from_km2: 0, per_km2: 1 }]
  expect summaries(night) == [
    "3 billed, 0 owned, 2 unfilled, 1 patch: 1 newer 1.00 + 7.33, 2 older 2.00 + 14.67, "
      + "total 25.00",
  ]
}

test "a scene's cells on both sides of a cloud are rounded together" {
  cloudy = january(clouds: [strip(4, 5)])
  expect summaries(night_of([], [order("o", [strip(0, 9)])], [cloudy], cell_size_m: 10))
    == ["8 billed, 0 owned, 1 unfilled, 1 patch: 8 january 0.01, total 0.01"]
}

test "ground bought earlier tonight doesn't split a patch, or join one across orders" {
  orders = [order("first", [strip(1, 2)]), order("second", [strip(0, 3)])]
  expect summaries(night_of([], orders, minimum: 25)) == [
    "1 billed, 0 owned, 0 unfilled, 1 patch: 1 january 10.00 + 15.00, total 25.00",
    "2 billed, 1 owned, 0 unfilled, 1 patch: 2 january 20.00 + 5.00, total 25.00",
  ]
}

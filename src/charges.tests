// Prices patches of (delivery, cells) at 1.00 a cell for delivery 0, 3.00 for 1 and nothing for 2.
fn costs_of(all: [List<(Size, patches.CellCount)>], minimum: Price) -> List<Cost> {
  rates = [100, 300, 0].map(cents => Rate { numerator: cents, denominator: 1 })
  by_delivery(
    all.map(pieces => Patch {
      pieces: pieces.map(((delivery, cells)) => patches.Piece { delivery, cells }),
    }),
    rates,
    minimum,
  )
}

test "a patch at or above the minimum has no top-up" {
  expect costs_of([[(0, 4), (1, 2)]], each(0, 9.99, 10))
    == [Cost { imagery: 4 }, Cost { imagery: 6 }, Cost {}]
}

test "each small patch is topped up, even beside a large one" {
  expect costs_of([[(0, 1)], [(0, 500)], [(0, 7)]], 10)[0] == Cost { imagery: 508, top_up: 12 }
}

test "scenes share a top-up by cells, and an odd cent goes to the first" {
  expect costs_of([[(0, 3), (1, 1)]], 10).map(cost => cost.top_up.units) == [300, 100, 0]
  expect costs_of([[(0, 1), (1, 1), (2, 1)]], 5).map(cost => cost.top_up.units) == [34, 33, 33]
}

test "a patch of free imagery still pays the minimum" {
  expect costs_of([[(2, 9)]], 10)[2] == Cost { top_up: 10 }
}

test "no patches cost nothing" { expect costs_of([], 10) == [Cost {}, Cost {}, Cost {}] }

test "minimums that add up to too much are refused" {
  expect costs_of([[(0, 1)], [(0, 1)]], Money.units(Int.max_value())) fails TooLarge {}
}

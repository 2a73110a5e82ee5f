import ./samples { box, price_list, scene, today }

// The price of a whole order that one scene fills.
fn price_of(
  cells: Int,
  age: Int = 30,
  resolution_m: scenes.Resolution = 1,
  license: Multiplier = 1,
) -> Money {
  source = scene("s", age, box(0, 0, 1, 1), resolution_m: resolution_m)
  price_list().rate(source, today(), license, cells).price(cells)
}

test "each tier prices just the area inside it" {
  expect price_of(1) == 10
  expect price_of(20) == 200
  expect price_of(21) == 208
  expect price_of(50) == 440
  expect price_of(60) == 490
}

test "a band starts at its own value" {
  expect price_of(1, age: 0) == 15
  expect price_of(1, age: 29) == 15
  expect price_of(1, age: 30) == 10
  expect price_of(1, resolution_m: 0.999) == 20
  expect price_of(1, resolution_m: 30) == 10
}

test "the multipliers compound" {
  expect price_of(1, age: 0, resolution_m: 0.5, license: 1.25) == 37.50
}

test "small cells that are each worth less than a cent still add up" {
  fine = PriceList { ..price_list(), cell_size_m: 10 }
  rate = fine.rate(scene("s", 30, box(0, 0, 1, 1)), today(), 1, 10_000)
  expect [4, 5, 10_000].map(cells => rate.price(cells).units) == [0, 1, 1000]
}

test "tiers and bands have to start from 0 and rise" {
  starts = each([], [1], [0, 0], [0, 5, 3]).map(n => n)
  expect AreaTiers.of(starts.map(n => AreaTier { from_km2: SquareKm.units(n), per_km2: 1 })) is none
  expect ResolutionBands.of(starts.map(n => ResolutionBand {
    from_m: Meters.units(n),
    multiplier: 1,
  })) is none

  expect FreshnessBands.of(starts.map(n => FreshnessBand { from_days: n, multiplier: 1 })) is none
}

test "an area or a price that doesn't fit is refused" {
  expect price_of(9_000_000_000_000) == 45_000_000_000_190
  expect price_of(10_000_000_000_000) fails TooLarge {}
  expect price_of(9_000_000_000_000, license: 10_000) fails TooLarge {}
  expect price_of(9_000_000_000_000, license: 900_000_000_000_000) fails TooLarge {}
}

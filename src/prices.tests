import ./samples { box, days_ago, price_list, scene, today }

// The price of a whole order that one scene fills.
fn price_of(
  cells: Int,
  age: Int = 30,
  resolution_m: scenes.Resolution = 1,
  license: Multiplier = 1,
) -> Money {
  source = scene("s", age, box(0, 0, 1, 1), resolution_m: resolution_m)
  price_list().rate(source, today(), license, cells).price(cells)
}

test "each tier prices just the area inside it" {
  expect price_of(1) == 10
  expect price_of(20) == 200
  expect price_of(21) == 208
  expect price_of(50) == 440
  expect price_of(60) == 490
}

test "a band starts at its own value" {
  expect price_of(1, age: 0) == 15
  expect price_of(1, age: 29) == 15
  expect price_of(1, age: 30) == 10
  expect price_of(1, resolution_m: 0.999) == 20
  expect price_of(1, resolution_m: 30) == 10
}

// The price in cents of one cell, whose base price is 10.00, with four bands of each kind.
fn banded_cents(taken: time.Date, night: time.Date, resolution_m: scenes.Resolution = 1) -> Int {
  banded = PriceList {
    ..price_list(),
    resolution: [
      ResolutionBand { from_m: 0, multiplier: 3 },
      ResolutionBand { from_m: 0.5, multiplier: 1 },
      ResolutionBand { from_m: 2, multiplier: 0.4 },
      ResolutionBand { from_m: 10, multiplier: 0.7 },
    ],
    freshness: [
      FreshnessBand { from_days: 0, multiplier: 1 },
      FreshnessBand { from_days: 2, multiplier: 0.9 },
      FreshnessBand { from_days: 90, multiplier: 0.5 },
      FreshnessBand { from_days: 3650, multiplier: 1.1 },
    ],
  }

  source = Scene { ..scene("s", 0, box(0, 0, 1, 1)), date: taken, resolution_m }
  banded.rate(source, night, 1, 1).price(1).units
}

test "every band counts, however many there are" {
  expect [1, 2, 89, 90, 3649, 3650, 40_000].map(age => banded_cents(days_ago(age), today()))
    == [10_00, 9_00, 9_00, 5_00, 5_00, 11_00, 11_00]
  expect [499, 500, 1999, 2000, 9999, 10_000, 900_000].map(
    millimeters => banded_cents(today(), today(), Meters.units(millimeters))
  ) == [30_00, 10_00, 10_00, 4_00, 4_00, 7_00, 7_00]
}

test "a scene's age is counted from the night's own date, with leap days" {
  (year, cents) = each((1999, 10_00), (2000, 9_00), (2028, 9_00), (2100, 10_00), (9996, 9_00))
  expect banded_cents(time.Date { year, month: 2, day: 28 }, time.Date { year, month: 3, day: 1 })
    == cents
}

test "the multipliers compound" {
  expect price_of(1, age: 0, resolution_m: 0.5, license: 1.25) == 37.50
}

test "small cells that are each worth less than a cent still add up" {
  fine = PriceList { ..price_list(), cell_size_m: 10 }
  rate = fine.rate(scene("s", 30, box(0, 0, 1, 1)), today(), 1, 10_000)
  expect [4, 5, 10_000].map(cells => rate.price(cells).units) == [0, 1, 1000]
}

test "tiers and bands have to start from 0 and rise" {
  starts = each([], [1], [0, 0], [0, 5, 3]).map(n => n)
  expect AreaTiers.of(starts.map(n => AreaTier { from_km2: SquareKm.units(n), per_km2: 1 })) is none
  expect ResolutionBands.of(starts.map(n => ResolutionBand {
    from_m: Meters.units(n),
    multiplier: 1,
  })) is none

  expect FreshnessBands.of(starts.map(n => FreshnessBand { from_days: n, multiplier: 1 })) is none
}

test "an area or a price that doesn't fit is refused" {
  expect price_of(9_000_000_000_000) == 45_000_000_000_190
  expect price_of(10_000_000_000_000) fails TooLarge {}
  expect price_of(9_000_000_000_000, license: 10_000) fails TooLarge {}
  expect price_of(9_000_000_000_000, license: 900_000_000_000_000) fails TooLarge {}
}

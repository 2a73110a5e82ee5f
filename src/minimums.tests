// Whole nights on which patches are topped up to the minimum, or rounded.
import ./prices
import ./sample_nights { held_ground, january, night_of, strip, summaries }
import ./samples { box, order, scene, shape }

test "a cloud across an order doesn't split its patch" {
  night = night_of([], [order("o", [strip(0, 5)])], [january(clouds: [strip(1, 4)])], minimum: 25)
  expect summaries(night)
    == ["2 billed, 0 owned, 3 unfilled, 1 patch: 2 january 20.00 + 5.00, total 25.00"]
}

test "a sliver beside owned ground pays one minimum" {
  owned = held_ground([shape([(0, 0), (1000, 0), (1000, 333)])])
  wider = order("o", [shape([(0, 0), (1000, 0), (1000, 334)])])
  expect summaries(night_of([owned], [wider], minimum: 25, cell_size_m: 10))
    == ["500 billed, 166500 owned, 0 unfilled, 1 patch: 500 january 0.50 + 24.50, total 25.00"]
}

test "a corridor so thin that its cells don't touch pays one minimum" {
  corridor = order("o", [shape([(0, 0), (1, 0), (1001, 300), (1000, 300)])])
  expect summaries(night_of([], [corridor], minimum: 25, cell_size_m: 10))
    == ["300 billed, 0 owned, 0 unfilled, 1 patch: 300 january 0.30 + 24.70, total 25.00"]
}

test "a patch with no billed cell costs nothing, and isn't counted" {
  night = night_of(
    [held_ground([strip(8, 9)])],
    [order("o", [strip(0, 1), strip(2, 5), strip(6, 7), strip(8, 9)])],
    [january(clouds: [strip(6, 7)])],
    minimum: 25,
  )

  expect summaries(night)
    == ["4 billed, 1 owned, 1 unfilled, 2 patches: 4 january 40.00 + 15.00, total 55.00"]
}

test "an owned polygon joins those at its corners, even if it's listed last" {
  middle = box(1, 1, 2, 2)
  diagonal = order("o", [box(0, 0, 1, 1), box(2, 2, 3, 3), middle])
  expect summaries(night_of([held_ground([middle])], [diagonal], minimum: 25))
    == ["2 billed, 1 owned, 0 unfilled, 1 patch: 2 january 20.00 + 5.00, total 25.00"]
}

test "scenes at the two ends of a patch share its top-up by their billed cells" {
  ends = [scene("newer", 30, strip(0, 1)), scene("older", 60, strip(3, 5))]
  var night = night_of([], [order("o", [strip(0, 5)])], ends, minimum: 25)
  night.prices.area_tiers = [prices.AreaTier { from_km2: 0, per_km2: 1 }]
  expect summaries(night) == [
    "3 billed, 0 owned, 2 unfilled, 1 patch: 1 newer 1.00 + 7.33, 2 older 2.00 + 14.67, "
      + "total 25.00",
  ]
}

test "a scene's cells on both sides of a cloud are rounded together" {
  cloudy = january(clouds: [strip(4, 5)])
  expect summaries(night_of([], [order("o", [strip(0, 9)])], [cloudy], cell_size_m: 10))
    == ["8 billed, 0 owned, 1 unfilled, 1 patch: 8 january 0.01, total 0.01"]
}

test "ground bought earlier tonight doesn't split a patch, or join one across orders" {
  orders = [order("first", [strip(1, 2)]), order("second", [strip(0, 3)])]
  expect summaries(night_of([], orders, minimum: 25)) == [
    "1 billed, 0 owned, 0 unfilled, 1 patch: 1 january 10.00 + 15.00, total 25.00",
    "2 billed, 1 owned, 0 unfilled, 1 patch: 2 january 20.00 + 5.00, total 25.00",
  ]
}

test "with no minimum, patches that each round to nothing are free, and are still held" {
  apart = order("o", [strip(0, 4), strip(5, 9), strip(10, 14)])
  night = night_of([], [apart], [january()], cell_size_m: 10)
  expect summaries(night)
    == ["12 billed, 0 owned, 0 unfilled, 3 patches: 12 january 0.00, total 0.00"]
  expect night.price()[0].new_holdings().size == 1
  expect summaries(night_of([], [order("o", [strip(0, 12)])], [january()], cell_size_m: 10))
    == ["12 billed, 0 owned, 0 unfilled, 1 patch: 12 january 0.01, total 0.01"]
}

// Whole nights with refresh orders.
import ./nights { Night }
import ./orders { Order }
import ./ownership { Holding }
import ./purchases
import ./sample_nights {
  clear_scene, day, held, held_ground, january, june, night_of, old_scene, plain, refresh, strip,
  summaries,
}
import ./scenes { Resolution, Scene }

// An image from the same day as january, whose scene isn't among tonight's.
fn twin(resolution_m: Resolution) -> Scene { Scene { ..january(), id: "twin", resolution_m } }

test "a refresh order is sold the newest scene on held ground, and then holds it" {
  holdings = [held(june(), "internal", strip(0, 3))]
  night = night_of(holdings, [refresh("internal", strip(0, 4))])
  expect summaries(night)
    == ["4 billed, 0 owned, 0 unfilled, 1 patch: 4 january 40.00, total 40.00"]
  expect purchases.new_holdings(night.price()) == [held(january(), "internal", strip(0, 4))]
  expect summaries(night_of(holdings, [plain("internal", strip(0, 4))]))
    == ["1 billed, 3 owned, 0 unfilled, 1 patch: 1 january 10.00, total 10.00"]
}

test "a refresh order gets the newest scene that's clear and within its limits" {
  wish = refresh("internal", strip(0, 4))
  var night = night_of([held(old_scene(), "internal", strip(0, 4))], [wish])
  night.scenes = [june(), january(clouds: [strip(0, 1)])]
  expect summaries(night)
    == ["4 billed, 0 owned, 0 unfilled, 1 patch: 3 january 30.00, 1 june 10.00, total 40.00"]
  expect summaries(Night { ..night, orders: [Order { ..wish, latest: day(2026, 7, 1) }] })
    == ["4 billed, 0 owned, 0 unfilled, 1 patch: 4 june 40.00, total 40.00"]
}

test "where a refresh order has no scene, a cell is owned if a holding serves, or else unfilled" {
  var night =
    night_of([held(old_scene(), "internal", strip(0, 3))], [refresh("internal", strip(0, 4))])
  for edit scene in night.scenes { scene.clouds = [strip(2, 4)] }
  expect summaries(night)
    == ["2 billed, 1 owned, 1 unfilled, 1 patch: 2 january 20.00, total 20.00"]

  night.orders[0].license = "publish"
  expect summaries(night)
    == ["2 billed, 0 owned, 2 unfilled, 1 patch: 2 january 40.00, total 40.00"]
}

test "a refresh order replaces neither ground nor a newer image that serves it" {
  holdings = [
    held(clear_scene("newer", day(2027, 1, 5)), "internal", strip(0, 2)),
    held_ground([strip(2, 3)]),
  ]

  expect summaries(night_of(holdings, [refresh("internal", strip(0, 4))]))
    == ["1 billed, 3 owned, 0 unfilled, 1 patch: 1 january 10.00, total 10.00"]
  expect summaries(night_of(holdings, [refresh("publish", strip(0, 4))]))
    == ["3 billed, 1 owned, 0 unfilled, 1 patch: 3 january 60.00, total 60.00"]
}

test "a refresh order upgrades the newest scene, even where an older one is held as widely" {
  holdings = [held(june(), "publish", strip(0, 4)), held(january(), "internal", strip(0, 1))]
  expect summaries(night_of(holdings, [refresh("publish", strip(0, 4))])) == [
    "4 billed, 0 owned, 0 unfilled, 1 patch: 3 january 60.00, 1 january from internal 10.00, total 70.00",
  ]
}

test "a refresh order replaces what was bought earlier that night, and serves later orders" {
  first = plain("internal", strip(0, 4))
  orders = [
    Order { ..first, latest: day(2026, 7, 1) },
    refresh("internal", strip(0, 4)),
    Order { ..first, earliest: day(2027, 1, 1) },
  ]

  expect summaries(night_of([], orders)) == [
    "4 billed, 0 owned, 0 unfilled, 1 patch: 4 june 40.00, total 40.00",
    "4 billed, 0 owned, 0 unfilled, 1 patch: 4 january 40.00, total 40.00",
    "0 billed, 4 owned, 0 unfilled, 0 patches: total 0.00",
  ]
}

test "a refresh order pays a minimum for each patch" {
  wish = Order { ..refresh("internal", strip(0, 1)), polygons: [strip(0, 1), strip(3, 6)] }
  var night = night_of([held(june(), "internal", strip(0, 6))], [wish])
  night.prices.patch_minimum = 25
  expect summaries(night)
    == ["4 billed, 0 owned, 0 unfilled, 2 patches: 4 january 40.00 + 15.00, total 55.00"]
}

test "a refresh order isn't sold a scene that's held, or an older one in its place" {
  holding = held(january(), each("partner", "agency", "publish"), strip(0, 3))
  var night = night_of([holding], List.filled(2, refresh("partner", strip(0, 4))))
  night.prices.patch_minimum = 25
  expect summaries(night) == [
    "1 billed, 3 owned, 0 unfilled, 1 patch: 1 january 15.00 + 10.00, total 25.00",
    "0 billed, 4 owned, 0 unfilled, 0 patches: total 0.00",
  ]
}

test "another scene's image stops a refresh if it serves, and is newer or as new and as sharp" {
  resolution_m: Resolution = each(0.5, 1, 2)
  on_the_day = if resolution_m == 2 { 4 } else { 0 }
  (day_of_month, billed) = each((3, 4), (4, on_the_day), (5, 0), (6, 0), (7, 4))
  other = Scene { ..clear_scene("other", day(2027, 1, day_of_month)), resolution_m }
  night = night_of([held(other, "internal", strip(0, 4))], [refresh("internal", strip(0, 4))])
  expect night.price()[0].cells.billed == billed
}

test "whether a held image is up to date goes by each cell's own scene" {
  holdings = [
    held(old_scene(), "internal", strip(0, 4)),
    held(each(june(), clear_scene("october", day(2026, 10, 1))), "internal", strip(0, 4)),
  ]

  var night = night_of(holdings, [refresh("internal", strip(0, 4))])
  night.scenes = [june(), january(clouds: [strip(0, 1)])]
  expect summaries(night)
    == ["3 billed, 1 owned, 0 unfilled, 1 patch: 3 january 30.00, total 30.00"]
}

test "a refresh order isn't sold a coarser scene of the same day, but is one of a later day" {
  var night =
    night_of([held(twin(0.3), "internal", strip(0, 4))], [refresh("internal", strip(0, 4))])
  night.scenes = [Scene { ..january(), resolution_m: 10 }]
  expect summaries(night) == ["0 billed, 4 owned, 0 unfilled, 0 patches: total 0.00"]

  night.holdings = [held(Scene { ..twin(0.3), date: day(2027, 1, 3) }, "internal", strip(0, 4))]
  expect summaries(night)
    == ["4 billed, 0 owned, 0 unfilled, 1 patch: 4 january 40.00, total 40.00"]
}

test "any twin that's at least as sharp stops a refresh, to the millimeter" {
  twins: List<Holding> = [
    held(twin(0.999), "internal", strip(0, 1)),
    held(twin(1), "internal", strip(1, 2)),
    held(twin(1.001), "internal", strip(2, 3)),
  ]

  coarse = held(twin(10), "internal", strip(0, 4))
  holdings = each(twins, twins + [coarse], (twins + [coarse]).reversed())
  night = Night { ..night_of(holdings, [refresh("internal", strip(0, 4))]), scenes: [january()] }
  expect summaries(night)
    == ["2 billed, 2 owned, 0 unfilled, 1 patch: 2 january 20.00, total 20.00"]
}

test "a sharper twin only stops a refresh that it serves, and then stops an upgrade too" {
  var night =
    night_of([held(twin(0.3), "internal", strip(0, 4))], [refresh("publish", strip(0, 4))])
  night.scenes = [january()]
  expect summaries(night)
    == ["4 billed, 0 owned, 0 unfilled, 1 patch: 4 january 80.00, total 80.00"]

  night.holdings = [
    held(twin(0.3), "publish", strip(0, 1)),
    held(january(), "internal", strip(0, 3)),
  ]
  expect summaries(night) == [
    "3 billed, 1 owned, 0 unfilled, 1 patch: 1 january 20.00, 2 january from internal 20.00, total 40.00",
  ]
}

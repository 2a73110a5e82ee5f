// Whole nights on which a customer holds images.
import ./nights { Night }
import ./orders { Order }
import ./ownership { Holding }
import ./sample_nights {
  clear_scene, day, held, held_ground, january, june, night_of, old_scene, plain, refresh, strip,
  summaries,
}
import ./samples { image_of }
import ./scenes { Resolution, Scene }
import ./prices

test "a coarse image serves only an order that would accept it, and ground serves any" {
  coarse = Scene { ..old_scene(), resolution_m: 10 }
  holdings = [held(coarse, "publish", strip(0, 2)), held_ground([strip(2, 3)])]
  easy = plain("internal", strip(0, 4))
  expect summaries(night_of(holdings, [Order { ..easy, max_resolution_m: 1 }]))
    == ["3 billed, 1 owned, 0 unfilled, 1 patch: 3 january 30.00, total 30.00"]
  expect summaries(night_of(holdings, [easy]))
    == ["1 billed, 3 owned, 0 unfilled, 1 patch: 1 january 10.00, total 10.00"]
}

test "an image serves an order for an equal or a narrower license, even under a newer scene" {
  (license, owned) = each(("internal", 4), ("partner", 4), ("agency", 4), ("publish", 0))
  night = night_of([held(june(), "partner", strip(0, 4))], [plain(license, strip(0, 4))])
  expect night.price()[0].cells.already_owned == owned
}

test "an image that's dated after the night serves no order" {
  (date, owned) = each((day(2027, 1, 6), 4), (day(2027, 1, 7), 0), (day(9999, 1, 1), 0))
  holding = held(clear_scene("next", date), "publish", strip(0, 4))
  expect night_of([holding], [plain("internal", strip(0, 4))]).price()[0].cells.already_owned
    == owned
}

test "each cell is upgraded from the widest license that it's held under, and only once" {
  holdings = [held(january(), "internal", strip(0, 3)), held(january(), "partner", strip(2, 4))]
  night = night_of(holdings, List.filled(2, plain("publish", strip(0, 6))))
  expect summaries(night) == [
    "6 billed, 0 owned, 0 unfilled, 1 patch: 2 january 40.00, 2 january from internal 20.00, "
      + "2 january from partner 10.00, total 70.00",
    "0 billed, 6 owned, 0 unfilled, 0 patches: total 0.00",
  ]

  expect nights.new_holdings(night.price())
    == [strip(4, 6), strip(0, 2), strip(2, 4)].map(ground => held(january(), "publish", ground))
}

test "only the scene that a cell is billed for earns anything off" {
  wish = plain("publish", strip(0, 4))
  var night = night_of([held(june(), "internal", strip(0, 4))], [wish])
  night.scenes = [june(), january(clouds: [strip(0, 1)])]
  expect summaries(night) == [
    "4 billed, 0 owned, 0 unfilled, 1 patch: 3 january 60.00, 1 june from internal 10.00, total 70.00",
  ]
  expect summaries(Night { ..night, orders: [Order { ..wish, latest: day(2026, 7, 1) }] })
    == ["4 billed, 0 owned, 0 unfilled, 1 patch: 4 june from internal 40.00, total 40.00"]
  expect summaries(Night { ..night, scenes: [] })
    == ["0 billed, 0 owned, 4 unfilled, 0 patches: total 0.00"]
}

test "upgrades count for the tiers and the minimum, and a spare cent goes to the earlier charge" {
  var night = night_of([held(january(), "internal", strip(0, 2))], [plain("publish", strip(0, 4))])
  night.prices.area_tiers = [
    prices.AreaTier { from_km2: 0, per_km2: 10 },
    prices.AreaTier { from_km2: 2, per_km2: 4 },
  ]
  night.prices.patch_minimum = 50.01
  expect summaries(night) == [
    "4 billed, 0 owned, 0 unfilled, 1 patch: 2 january 28.00 + 4.01, "
      + "2 january from internal 14.00 + 4.00, total 50.01",
  ]
}

test "of equally wide licenses, the one whose name sorts first is upgraded from" {
  holdings = [held(january(), "partner", strip(0, 2)), held(january(), "agency", strip(1, 2))]
  orders = [plain("agency", strip(0, 2)), plain("publish", strip(0, 2))]
  expect summaries(night_of(each(holdings, holdings.reversed()), orders)) == [
    "0 billed, 2 owned, 0 unfilled, 0 patches: total 0.00",
    "2 billed, 0 owned, 0 unfilled, 1 patch: 1 january from agency 5.00, 1 january from partner 5.00, "
      + "total 10.00",
  ]
}

test "a license with an empty name and a multiplier of 0 is still upgraded from" {
  var night = night_of([held(january(), "", strip(0, 1))], [plain("publish", strip(0, 2))])
  night.prices.licenses[""] = 0
  expect summaries(night) == [
    "2 billed, 0 owned, 0 unfilled, 1 patch: 1 january 20.00, 1 january from  20.00, total 40.00",
  ]
}

test "both orders of a before-and-after pair are billed" {
  any_date = plain("internal", strip(0, 4))
  before = Order { ..any_date, latest: day(2026, 7, 1) }
  after = Order { ..any_date, earliest: day(2027, 1, 1) }
  night = night_of([], [before, after, any_date])
  expect summaries(night) == [
    "4 billed, 0 owned, 0 unfilled, 1 patch: 4 june 40.00, total 40.00",
    "4 billed, 0 owned, 0 unfilled, 1 patch: 4 january 40.00, total 40.00",
    "0 billed, 4 owned, 0 unfilled, 0 patches: total 0.00",
  ]

  expect nights.new_holdings(night.price())
    == [held(june(), "internal", strip(0, 4)), held(january(), "internal", strip(0, 4))]
}

test "a new holding is upgraded on a later night, at that night's freshness" {
  var first = night_of([], [plain("internal", strip(0, 4))])
  first.prices.freshness = [
    prices.FreshnessBand { from_days: 0, multiplier: 1.5 },
    prices.FreshnessBand { from_days: 30, multiplier: 1 },
  ]

  expect summaries(first)
    == ["4 billed, 0 owned, 0 unfilled, 1 patch: 4 january 60.00, total 60.00"]

  publish = plain("publish", strip(0, 4))
  orders = [publish, plain("partner", strip(0, 4)), Order { ..publish, customer: "zenith" }]
  later = night_of(nights.new_holdings(first.price()), orders)
  expect summaries(Night { ..later, date: day(2027, 3, 1), prices: first.prices }) == [
    "4 billed, 0 owned, 0 unfilled, 1 patch: 4 january from internal 40.00, total 40.00",
    "0 billed, 4 owned, 0 unfilled, 0 patches: total 0.00",
    "4 billed, 0 owned, 0 unfilled, 1 patch: 4 january 80.00, total 80.00",
  ]
}

test "an image whose license has no price refuses the night, even with no orders" {
  license = each("trial", "Internal")
  scene = each(june(), old_scene())
  holdings = [held(january(), "internal", strip(0, 1)), held(scene, license, strip(0, 1))]
  expect night_of(holdings, []).price() fails :unknown_held_license(customer, named)
    and customer == "acme"
    and named == license
}

test "an image that differs from tonight's scene refuses the night, even if it covers nothing" {
  scene = each(Scene { ..june(), date: day(2026, 6, 2) }, Scene { ..june(), resolution_m: 2 })
  holding = Holding { ..held(scene, "internal", strip(0, 1)), polygons: each([], [strip(0, 1)]) }
  expect night_of([holding], []).price() fails :mismatched_image("acme", "june")
}

test "images of a scene that isn't among tonight's needn't agree" {
  holdings = [1, 2].map(at => held(clear_scene("June", day(2016, 6, at)), "internal", strip(0, 1)))
  expect night_of(holdings, []).price().is_empty()
}

test "a holding in cells of another size refuses the night, whatever else it has" {
  size = each(1, 100, 999, 1001, Int.max_value())
  holding = Holding {
    customer: "zenith",
    polygons: each([], [strip(0, 1)]),
    image: each(none, image_of(june(), "internal"), image_of(old_scene(), "internal")),
    cell_size_m: size,
  }

  holdings = [held(january(), "internal", strip(0, 1)), holding]
  night = night_of(each(holdings, holdings.reversed()), each([], [plain("internal", strip(0, 4))]))
  expect night.price() fails problem
    and problem == nights.Problem.mismatched_cell_size("zenith", size, 1000)
}

test "a refresh order is sold the newest scene on held ground, and then holds it" {
  holdings = [held(june(), "internal", strip(0, 3))]
  night = night_of(holdings, [refresh("internal", strip(0, 4))])
  expect summaries(night)
    == ["4 billed, 0 owned, 0 unfilled, 1 patch: 4 january 40.00, total 40.00"]
  expect nights.new_holdings(night.price()) == [held(january(), "internal", strip(0, 4))]
  expect summaries(night_of(holdings, [plain("internal", strip(0, 4))]))
    == ["1 billed, 3 owned, 0 unfilled, 1 patch: 1 january 10.00, total 10.00"]
}

test "a refresh order gets the newest scene that's clear and within its limits" {
  wish = refresh("internal", strip(0, 4))
  var night = night_of([held(old_scene(), "internal", strip(0, 4))], [wish])
  night.scenes = [june(), january(clouds: [strip(0, 1)])]
  expect summaries(night)
    == ["4 billed, 0 owned, 0 unfilled, 1 patch: 3 january 30.00, 1 june 10.00, total 40.00"]
  expect summaries(Night { ..night, orders: [Order { ..wish, latest: day(2026, 7, 1) }] })
    == ["4 billed, 0 owned, 0 unfilled, 1 patch: 4 june 40.00, total 40.00"]
}

test "where a refresh order has no scene, a cell is owned if a holding serves, or else unfilled" {
  var night =
    night_of([held(old_scene(), "internal", strip(0, 3))], [refresh("internal", strip(0, 4))])
  for edit scene in night.scenes { scene.clouds = [strip(2, 4)] }
  expect summaries(night)
    == ["2 billed, 1 owned, 1 unfilled, 1 patch: 2 january 20.00, total 20.00"]

  night.orders[0].license = "publish"
  expect summaries(night)
    == ["2 billed, 0 owned, 2 unfilled, 1 patch: 2 january 40.00, total 40.00"]
}

test "a refresh order replaces neither ground nor a newer image that serves it" {
  holdings = [
    held(clear_scene("newer", day(2027, 1, 5)), "internal", strip(0, 2)),
    held_ground([strip(2, 3)]),
  ]

  expect summaries(night_of(holdings, [refresh("internal", strip(0, 4))]))
    == ["1 billed, 3 owned, 0 unfilled, 1 patch: 1 january 10.00, total 10.00"]
  expect summaries(night_of(holdings, [refresh("publish", strip(0, 4))]))
    == ["3 billed, 1 owned, 0 unfilled, 1 patch: 3 january 60.00, total 60.00"]
}

test "a refresh order upgrades the newest scene, even where an older one is held as widely" {
  holdings = [held(june(), "publish", strip(0, 4)), held(january(), "internal", strip(0, 1))]
  expect summaries(night_of(holdings, [refresh("publish", strip(0, 4))])) == [
    "4 billed, 0 owned, 0 unfilled, 1 patch: 3 january 60.00, 1 january from internal 10.00, total 70.00",
  ]
}

test "a refresh order replaces what was bought earlier that night, and serves later orders" {
  first = plain("internal", strip(0, 4))
  orders = [
    Order { ..first, latest: day(2026, 7, 1) },
    refresh("internal", strip(0, 4)),
    Order { ..first, earliest: day(2027, 1, 1) },
  ]

  expect summaries(night_of([], orders)) == [
    "4 billed, 0 owned, 0 unfilled, 1 patch: 4 june 40.00, total 40.00",
    "4 billed, 0 owned, 0 unfilled, 1 patch: 4 january 40.00, total 40.00",
    "0 billed, 4 owned, 0 unfilled, 0 patches: total 0.00",
  ]
}

test "a refresh order pays a minimum for each patch" {
  wish = Order { ..refresh("internal", strip(0, 1)), polygons: [strip(0, 1), strip(3, 6)] }
  var night = night_of([held(june(), "internal", strip(0, 6))], [wish])
  night.prices.patch_minimum = 25
  expect summaries(night)
    == ["4 billed, 0 owned, 0 unfilled, 2 patches: 4 january 40.00 + 15.00, total 55.00"]
}

test "a refresh order isn't sold a scene that's held, or an older one in its place" {
  holding = held(january(), each("partner", "agency", "publish"), strip(0, 3))
  var night = night_of([holding], List.filled(2, refresh("partner", strip(0, 4))))
  night.prices.patch_minimum = 25
  expect summaries(night) == [
    "1 billed, 3 owned, 0 unfilled, 1 patch: 1 january 15.00 + 10.00, total 25.00",
    "0 billed, 4 owned, 0 unfilled, 0 patches: total 0.00",
  ]
}

test "another scene's image stops a refresh if it serves, and is newer or as new and as sharp" {
  resolution_m: Resolution = each(0.5, 1, 2)
  on_the_day = if resolution_m == 2 { 4 } else { 0 }
  (day_of_month, billed) = each((3, 4), (4, on_the_day), (5, 0), (6, 0), (7, 4))
  other = Scene { ..clear_scene("other", day(2027, 1, day_of_month)), resolution_m }
  night = night_of([held(other, "internal", strip(0, 4))], [refresh("internal", strip(0, 4))])
  expect night.price()[0].cells.billed == billed
}

test "whether a held image is up to date goes by each cell's own scene" {
  holdings = [
    held(old_scene(), "internal", strip(0, 4)),
    held(each(june(), clear_scene("october", day(2026, 10, 1))), "internal", strip(0, 4)),
  ]

  var night = night_of(holdings, [refresh("internal", strip(0, 4))])
  night.scenes = [june(), january(clouds: [strip(0, 1)])]
  expect summaries(night)
    == ["3 billed, 1 owned, 0 unfilled, 1 patch: 3 january 30.00, total 30.00"]
}

// An image from the same day as january, whose scene isn't among tonight's.
fn twin(resolution_m: Resolution) -> Scene { Scene { ..january(), id: "twin", resolution_m } }

test "a refresh order isn't sold a coarser scene of the same day, but is one of a later day" {
  var night =
    night_of([held(twin(0.3), "internal", strip(0, 4))], [refresh("internal", strip(0, 4))])
  night.scenes = [Scene { ..january(), resolution_m: 10 }]
  expect summaries(night) == ["0 billed, 4 owned, 0 unfilled, 0 patches: total 0.00"]

  night.holdings = [held(Scene { ..twin(0.3), date: day(2027, 1, 3) }, "internal", strip(0, 4))]
  expect summaries(night)
    == ["4 billed, 0 owned, 0 unfilled, 1 patch: 4 january 40.00, total 40.00"]
}

test "any twin that's at least as sharp stops a refresh, to the millimeter" {
  twins: List<Holding> = [
    held(twin(0.999), "internal", strip(0, 1)),
    held(twin(1), "internal", strip(1, 2)),
    held(twin(1.001), "internal", strip(2, 3)),
  ]

  coarse = held(twin(10), "internal", strip(0, 4))
  holdings = each(twins, twins + [coarse], (twins + [coarse]).reversed())
  night = Night { ..night_of(holdings, [refresh("internal", strip(0, 4))]), scenes: [january()] }
  expect summaries(night)
    == ["2 billed, 2 owned, 0 unfilled, 1 patch: 2 january 20.00, total 20.00"]
}

test "a sharper twin only stops a refresh that it serves, and then stops an upgrade too" {
  var night =
    night_of([held(twin(0.3), "internal", strip(0, 4))], [refresh("publish", strip(0, 4))])
  night.scenes = [january()]
  expect summaries(night)
    == ["4 billed, 0 owned, 0 unfilled, 1 patch: 4 january 80.00, total 80.00"]

  night.holdings = [
    held(twin(0.3), "publish", strip(0, 1)),
    held(january(), "internal", strip(0, 3)),
  ]
  expect summaries(night) == [
    "3 billed, 1 owned, 0 unfilled, 1 patch: 1 january 20.00, 2 january from internal 20.00, total 40.00",
  ]
}

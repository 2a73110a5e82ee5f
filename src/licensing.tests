// Whole nights on which held images serve an order or are upgraded.
import ./nights { Night }
import ./orders { Order }
import ./prices
import ./purchases
import ./sample_nights {
  clear_scene, day, held, held_ground, january, june, night_of, old_scene, plain, refresh, strip,
  summaries,
}
import ./scenes { Scene }

test "a coarse image serves only an order that would accept it, and ground serves any" {
  coarse = Scene { ..old_scene(), resolution_m: 10 }
  holdings = [held(coarse, "publish", strip(0, 2)), held_ground([strip(2, 3)])]
  easy = plain("internal", strip(0, 4))
  expect summaries(night_of(holdings, [Order { ..easy, max_resolution_m: 1 }]))
    == ["3 billed, 1 owned, 0 unfilled, 1 patch: 3 january 30.00, total 30.00"]
  expect summaries(night_of(holdings, [easy]))
    == ["1 billed, 3 owned, 0 unfilled, 1 patch: 1 january 10.00, total 10.00"]
}

test "an image serves an order for an equal or a narrower license, even under a newer scene" {
  (license, owned) = each(("internal", 4), ("partner", 4), ("agency", 4), ("publish", 0))
  night = night_of([held(june(), "partner", strip(0, 4))], [plain(license, strip(0, 4))])
  expect night.price()[0].cells.already_owned == owned
}

test "an image that's dated after the night serves no order" {
  (date, owned) = each((day(2027, 1, 6), 4), (day(2027, 1, 7), 0), (day(9999, 1, 1), 0))
  holding = held(clear_scene("next", date), "publish", strip(0, 4))
  expect night_of([holding], [plain("internal", strip(0, 4))]).price()[0].cells.already_owned
    == owned
}

test "each cell is upgraded from the widest license that it's held under, and only once" {
  holdings = [held(january(), "internal", strip(0, 3)), held(january(), "partner", strip(2, 4))]
  night = night_of(holdings, List.filled(2, plain("publish", strip(0, 6))))
  expect summaries(night) == [
    "6 billed, 0 owned, 0 unfilled, 1 patch: 2 january 40.00, 2 january from internal 20.00, "
      + "2 january from partner 10.00, total 70.00",
    "0 billed, 6 owned, 0 unfilled, 0 patches: total 0.00",
  ]

  expect purchases.new_holdings(night.price())
    == [strip(4, 6), strip(0, 2), strip(2, 4)].map(ground => held(january(), "publish", ground))
}

test "only the scene that a cell is billed for earns anything off" {
  wish = plain("publish", strip(0, 4))
  var night = night_of([held(june(), "internal", strip(0, 4))], [wish])
  night.scenes = [june(), january(clouds: [strip(0, 1)])]
  expect summaries(night) == [
    "4 billed, 0 owned, 0 unfilled, 1 patch: 3 january 60.00, 1 june from internal 10.00, total 70.00",
  ]
  expect summaries(Night { ..night, orders: [Order { ..wish, latest: day(2026, 7, 1) }] })
    == ["4 billed, 0 owned, 0 unfilled, 1 patch: 4 june from internal 40.00, total 40.00"]
  expect summaries(Night { ..night, scenes: [] })
    == ["0 billed, 0 owned, 4 unfilled, 0 patches: total 0.00"]
}

test "upgrades count for the tiers and the minimum, and a spare cent goes to the earlier charge" {
  var night = night_of([held(january(), "internal", strip(0, 2))], [plain("publish", strip(0, 4))])
  night.prices.area_tiers = [
    prices.AreaTier { from_km2: 0, per_km2: 10 },
    prices.AreaTier { from_km2: 2, per_km2: 4 },
  ]
  night.prices.patch_minimum = 50.01
  expect summaries(night) == [
    "4 billed, 0 owned, 0 unfilled, 1 patch: 2 january 28.00 + 4.01, "
      + "2 january from internal 14.00 + 4.00, total 50.01",
  ]
}

test "of equally wide licenses, the one whose name sorts first is upgraded from" {
  holdings = [held(january(), "partner", strip(0, 2)), held(january(), "agency", strip(1, 2))]
  orders = [plain("agency", strip(0, 2)), plain("publish", strip(0, 2))]
  expect summaries(night_of(each(holdings, holdings.reversed()), orders)) == [
    "0 billed, 2 owned, 0 unfilled, 0 patches: total 0.00",
    "2 billed, 0 owned, 0 unfilled, 1 patch: 1 january from agency 5.00, 1 january from partner 5.00, "
      + "total 10.00",
  ]
}

test "a license with an empty name and a multiplier of 0 is still upgraded from" {
  var night = night_of([held(january(), "", strip(0, 1))], [plain("publish", strip(0, 2))])
  night.prices.licenses[""] = 0
  expect summaries(night) == [
    "2 billed, 0 owned, 0 unfilled, 1 patch: 1 january 20.00, 1 january from  20.00, total 40.00",
  ]
}

test "both orders of a before-and-after pair are billed" {
  any_date = plain("internal", strip(0, 4))
  before = Order { ..any_date, latest: day(2026, 7, 1) }
  after = Order { ..any_date, earliest: day(2027, 1, 1) }
  night = night_of([], [before, after, any_date])
  expect summaries(night) == [
    "4 billed, 0 owned, 0 unfilled, 1 patch: 4 june 40.00, total 40.00",
    "4 billed, 0 owned, 0 unfilled, 1 patch: 4 january 40.00, total 40.00",
    "0 billed, 4 owned, 0 unfilled, 0 patches: total 0.00",
  ]

  expect purchases.new_holdings(night.price())
    == [held(june(), "internal", strip(0, 4)), held(january(), "internal", strip(0, 4))]
}

test "a new holding is upgraded on a later night, at that night's freshness" {
  var first = night_of([], [plain("internal", strip(0, 4))])
  first.prices.freshness = [
    prices.FreshnessBand { from_days: 0, multiplier: 1.5 },
    prices.FreshnessBand { from_days: 30, multiplier: 1 },
  ]

  expect summaries(first)
    == ["4 billed, 0 owned, 0 unfilled, 1 patch: 4 january 60.00, total 60.00"]

  publish = plain("publish", strip(0, 4))
  orders = [publish, plain("partner", strip(0, 4)), Order { ..publish, customer: "zenith" }]
  later = night_of(purchases.new_holdings(first.price()), orders)
  expect summaries(Night { ..later, date: day(2027, 3, 1), prices: first.prices }) == [
    "4 billed, 0 owned, 0 unfilled, 1 patch: 4 january from internal 40.00, total 40.00",
    "0 billed, 4 owned, 0 unfilled, 0 patches: total 0.00",
    "4 billed, 0 owned, 0 unfilled, 1 patch: 4 january 80.00, total 80.00",
  ]
}

test "a license that has become wider is an upgrade, and pays the minimum" {
  holdings = [held(january(), "publish", strip(0, 4))]
  var night = night_of(holdings, [plain("internal", strip(0, 4))], [january()], minimum: 25)
  night.prices.licenses["internal"] = 2.0001
  expect summaries(night)
    == ["4 billed, 0 owned, 0 unfilled, 1 patch: 4 january from publish 0.00 + 25.00, total 25.00"]
}

test "a held picture under a new id isn't upgraded, or sold to a refresh order" {
  holdings = [held(january(), "internal", strip(0, 4))]
  renamed = Scene { ..january(), id: "january-2" }
  expect summaries(night_of(holdings, [plain("publish", strip(0, 4))], [renamed]))
    == ["4 billed, 0 owned, 0 unfilled, 1 patch: 4 january-2 80.00, total 80.00"]
  expect summaries(night_of(holdings, [refresh("internal", strip(0, 4))], [renamed]))
    == ["0 billed, 4 owned, 0 unfilled, 0 patches: total 0.00"]
}

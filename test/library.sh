#!/bin/sh
# Adds the library to a new project, as its users would, and prices a night from there.
set -eu

library=$(cd "$(dirname "$0")/.." && pwd)
work=$(mktemp -d)
trap 'rm -rf "$work"' EXIT

cd "$work"
stet new caller tool empty
cd caller
stet add "$library" firm/imagery_pricing

cat > src/main.stet <<'END'
import time
import firm/imagery_pricing as pricing

fn square(side: Int) -> pricing.Polygon {
  [(0, 0), (side, 0), (side, side), (0, side)].map(((x, y)) => pricing.Point { x, y })
}

fn main() {
  date = time.Date { year: 2027, month: 1, day: 6 }
  var night = pricing.Night {
    date,
    prices: pricing.PriceList {
      cell_size_m: 1000,
      area_tiers: [pricing.AreaTier { from_km2: 0, per_km2: 10 }],
      resolution: [pricing.ResolutionBand { from_m: 0, multiplier: 2 }],
      freshness: [pricing.FreshnessBand { from_days: 0, multiplier: 1 }],
      licenses: Map.of_pairs([("internal", pricing.Multiplier(1)), ("publish", pricing.Multiplier(1.5))]),
      patch_minimum: 25,
    },
    scenes: [pricing.Scene { id: "s", date, resolution_m: 1, footprint: square(3), clouds: [] }],
    holdings: [pricing.Holding { customer: "acme", polygons: [square(1)] }],
    orders: [pricing.Order { id: "o", customer: "acme", license: "internal", polygons: [square(4)] }],
  }

  bills: List<pricing.Bill> = night.price()
  charge: pricing.Charge = bills[0].charges[0]
  Console.print("{charge.ground.count()} for {charge.amount}, {bills[0].unfilled.count()} unfilled")

  night.holdings += pricing.new_holdings(bills)
  Console.print("then {night.price()[0].total}")

  var later = copy night
  later.date = time.Date { year: 2027, month: 1, day: 7 }
  later.scenes.push(pricing.Scene { ..night.scenes[0], id: "t", date: later.date, footprint: square(2) })
  later.orders[0].refresh = true
  refreshed = later.price()[0]
  Console.print("refreshed {refreshed.cells.billed} for {refreshed.total}")

  later.prices.cell_size_m = 100
  _ = later.price() catch pricing.Problem(problem) { Console.print(problem.text()) }

  night.orders[0].license = "publish"
  upgrade = night.price()[0].charges[0]
  Console.print("from {upgrade.upgraded_from else "nothing"} for {upgrade.amount}")

  night.orders[0].license = "resale"
  _ = night.price() catch pricing.Problem(problem) { Console.print(problem.text()) }

  night.holdings[0].image = pricing.Image { scene: "s", date, resolution_m: 1, license: "trial" }
  _ = night.price() catch pricing.Problem(problem) { Console.print(problem.text()) }
}
END

stet run src/main.stet > printed
diff - printed <<'END'
8 for 160.00, 7 unfilled
then 0.00
refreshed 3 for 60.00
customer "acme": a holding is in 1000 m cells, but tonight's are 100 m
from internal for 80.00
order "o": the license "resale" has no price
customer "acme": the held license "trial" has no price
END

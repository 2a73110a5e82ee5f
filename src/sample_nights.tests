// Builds and summarizes whole nights, for the tests that price them. Unless a test says otherwise,
// a cell is 1 km2 and costs 10.00 for internal use, and the customer is acme.
import time
import ./nights { Night }
import ./orders { Order }
import ./ownership { Holding }
import ./polygons { Polygon }
import ./prices { CellSize, Multiplier, Price, PriceList }
import ./samples { box, image_of }
import ./scenes { Scene }

pub fn strip(left: Int, right: Int) -> Polygon { box(left, 0, right, 1) }

pub fn day(year: Int, month: Int, day: Int) -> time.Date { time.Date { year, month, day } }

pub fn clear_scene(id: Str, date: time.Date) -> Scene {
  Scene { id, date, resolution_m: 1, footprint: box(0, 0, 2000, 2000), clouds: [] }
}

pub fn january(clouds: [Polygon] = []) -> Scene {
  Scene { ..clear_scene("january", day(2027, 1, 4)), clouds }
}

pub fn june() -> Scene { clear_scene("june", day(2026, 6, 1)) }
pub fn old_scene() -> Scene { clear_scene("old", day(2016, 6, 1)) }

pub fn held(scene: Scene, license: Str, ground: Polygon) -> Holding {
  Holding { ..held_ground([ground]), image: image_of(scene, license), cell_size_m: 1000 }
}

pub fn held_ground(polygons: [Polygon]) -> Holding { Holding { customer: "acme", polygons } }

pub fn plain(license: Str, ground: Polygon) -> Order {
  Order { ..samples.order("", [ground]), license }
}

pub fn refresh(license: Str, ground: Polygon) -> Order {
  Order { ..plain(license, ground), refresh: true }
}

// An order that has no id is given one here.
pub fn night_of(
  holdings: [Holding],
  orders: [Order],
  scenes: [Scene] = [june(), january()],
  minimum: Price = 0,
  cell_size_m: CellSize = 1000,
) -> Night {
  var night = Night {
    date: samples.today(),
    prices: PriceList {
      cell_size_m,
      area_tiers: [prices.AreaTier { from_km2: 0, per_km2: 10 }],
      resolution: [prices.ResolutionBand { from_m: 0, multiplier: 1 }],
      freshness: [prices.FreshnessBand { from_days: 0, multiplier: 1 }],
      licenses: Map.of_pairs([
        ("internal", Multiplier(1)),
        ("partner", Multiplier(1.5)),
        ("agency", Multiplier(1.5)),
        ("publish", Multiplier(2)),
      ]),
      patch_minimum: minimum,
    },
    scenes,
    holdings,
    orders,
  }

  for at, edit order in night.orders {
    if order.id.is_empty() { order.id = "o{at}" }
  }

  night
}

// Each bill's cells and patches, its charges and its total. A charge has its cells, its scene and
// the price of its imagery, and then any top-up.
pub fn summaries(night: Night) -> List<Text> {
  night.price().map(bill => {
    charges = bill.charges.map(charge => {
      expect charge.amount == charge.cost.imagery + charge.cost.top_up
      upgrade = if charge.upgraded_from is some(license) { " from {license}" } else { "" }
      top_up = if charge.cost.top_up == 0 { "" } else { " + {charge.cost.top_up}" }
      "{charge.ground.count()} {charge.scene}{upgrade} {charge.cost.imagery}{top_up}"
    })

    "{bill.cells.billed} billed, {bill.cells.already_owned} owned, {bill.cells.unfilled} unfilled, "
      + "{bill.patches.with_noun("patch", "patches")}: "
      + (charges + ["total {bill.total}"]).join(", ")
  })
}

// Draws whole nights from a seed. Generated lists are mostly too short and too far apart for
// scenes, clouds and orders to pile up.
import random
import ./images { Image }
import ./nights { Night }
import ./orders { Order }
import ./ownership { Holding }
import ./polygons { Polygon }
import ./prices { Money, Multiplier, PriceList }
import ./samples { box, days_before }
import ./scenes { Meters, Scene }

fn random_polygon(edit rng: random.Rng) -> Polygon {
  if rng.below(3) == 0 {
    return box(-rng.below(5), -rng.below(5), rng.below(9), rng.below(9))
  }

  samples.shape(List.filled_by(3 + rng.below(4), _ => (rng.below(14) - 5, rng.below(14) - 5)))
}

fn random_polygons(edit rng: random.Rng, count: Size) -> List<Polygon> {
  List.filled_by(count, _ => random_polygon(edit rng))
}

// Returns 0, and about half of the later starts.
fn random_starts(edit rng: random.Rng, later: [Int]) -> List<Int> {
  var starts: List<Int> = [0]
  for start in later {
    if rng.below(2) == 0 { starts.push(start) }
  }

  starts
}

// Multipliers and rates rise and fall from one band to the next, and some are 0.
fn random_multiplier(edit rng: random.Rng) -> Multiplier {
  Multiplier.units(if rng.below(12) == 0 { 0 } else { rng.below(30_000) })
}

// Bands start right on the ages and resolutions that scenes are given, and just beside them.
fn random_prices(edit rng: random.Rng) -> PriceList {
  patch_minimum = Money.units([0, 1, 25_00, 200_01][rng.below(4)])
  if rng.below(4) == 0 { return PriceList { ..samples.price_list(), patch_minimum } }

  cell_size_m = [30, 333, 1000, 2500][rng.below(4)]
  cell = cell_size_m * cell_size_m
  areas = random_starts(edit rng, [1, cell, 5 * cell / 2, 9 * cell, 20 * cell + 1, 50 * cell])
  PriceList {
    cell_size_m,
    area_tiers: areas.map(start => prices.AreaTier {
      from_km2: prices.SquareKm.units(start),
      per_km2: Money.units(rng.below(20_00)),
    }),
    resolution: random_starts(edit rng, [300, 500, 501, 1000, 1499, 30_000])
      .map(start => prices.ResolutionBand {
        from_m: Meters.units(start),
        multiplier: random_multiplier(edit rng),
      }),
    freshness: random_starts(edit rng, [1, 7, 29, 30, 31, 366, 400, 401])
      .map(start => prices.FreshnessBand {
        from_days: start,
        multiplier: random_multiplier(edit rng),
      }),
    licenses: Map.of(
      ["Publish", "internal", "publish"],
      name => (copy name, random_multiplier(edit rng)),
    ),
    patch_minimum,
  }
}

pub fn random_night(seed: u64) -> Night {
  var rng = random.new(seed)
  date =
    days_before(samples.today(), if rng.below(4) == 0 { 0 } else { 30_000 - rng.below(90_000) })
  ages = [-1, 0, 0, 7, 29, 30, 30, 365, 400]
  customers = ["acme", "zenith"]
  scenes = List.filled_by(rng.below(9), at => Scene {
    id: "s{at * 5 % 9}",
    date: days_before(date, ages[rng.below(ages.size)]),
    resolution_m: Meters.units([300, 500, 500, 1000, 1000, 1500, 30_000][rng.below(7)]),
    footprint: random_polygon(edit rng),
    clouds: random_polygons(edit rng, rng.below(3)),
  })

  holdings = List.filled_by(rng.below(3), _ => Holding {
    customer: customers[rng.below(2)],
    polygons: random_polygons(edit rng, 1),
  })

  orders = List.filled_by(4, at => Order {
    id: "o{at}",
    customer: customers[rng.below(2)],
    license: if rng.below(2) == 0 { "internal" } else { "publish" },
    polygons: random_polygons(edit rng, 1 + rng.below(3)),
    earliest: if rng.below(4) == 0 { days_before(date, 30) } else { none },
    latest: if rng.below(4) == 0 { days_before(date, 29) } else { none },
    max_resolution_m: if rng.below(4) == 0 { 0.5 } else { none },
  })

  Night { date, prices: random_prices(edit rng), scenes, holdings, orders }
}

// A night whose orders each have many small polygons.
pub fn scattered_night(seed: u64) -> Night {
  var night = random_night(seed), rng = random.new(~seed)
  for edit order in night.orders { order.polygons = samples.scattered_polygons(edit rng) }
  night
}

// An image of one of the night's scenes, or of one that's gone, under any license.
fn random_image(edit rng: random.Rng, night: Night) -> Image {
  license = night.prices.licenses.key_at(rng.below(night.prices.licenses.size))
  if rng.below(5) > 0 and rng.choice(night.scenes) is some(scene) {
    return samples.image_of(scene, license)
  }

  Image {
    scene: "gone",
    date: days_before(night.date, [-1, 0, 28, 29, 30, 31][rng.below(6)]),
    resolution_m: Meters.units(499 + rng.below(3)),
    license,
  }
}

// A night of a few scenes, whose customers hold many images. Licenses are often equally wide.
pub fn licensed_night(seed: u64) -> Night {
  var night = random_night(seed), rng = random.new(~seed)
  names = ["partner", "internal", "publish", "Publish", "agency"]
  widths = [0, 10_000, 10_000, 15_000, 15_000, 15_001, 20_000]
  night.prices.licenses = Map.of(names, name => (copy name, Multiplier.units(widths[rng.below(7)])))
  night.scenes.truncate(1 + rng.below(3))
  night.holdings.truncate(rng.below(2))
  for _ in 0..rng.below(12) {
    night.holdings.push(Holding {
      customer: if rng.below(4) == 0 { "zenith" } else { "acme" },
      polygons: random_polygons(edit rng, 1 + rng.below(2)),
      image: random_image(edit rng, night),
    })
  }

  for edit order in night.orders {
    order.license = names[rng.below(names.size)]
    if rng.below(2) == 0 { order.customer = "acme" }
    if rng.below(4) == 0 { order.polygons = samples.scattered_polygons(edit rng) }
  }

  night
}

// A night on which most orders are refresh orders, over held images of many scenes and dates.
pub fn refresh_night(seed: u64) -> Night {
  var night = licensed_night(seed), rng = random.new(seed ^ 0x5555)
  if rng.below(2) == 0 { night.scenes = random_night(seed).scenes }
  for _ in 0..rng.below(6) {
    night.holdings.push(Holding {
      customer: "acme",
      polygons: random_polygons(edit rng, 1),
      image: random_image(edit rng, night),
    })
  }

  for edit order in night.orders { order.refresh = rng.below(4) > 0 }
  night
}

// A refresh night whose held images are all from the day of one of its scenes, under other ids.
// Each is as sharp as that scene, or a little more or less.
pub fn twin_night(seed: u64) -> Night {
  var night = refresh_night(seed), rng = random.new(seed ^ 0x3333)
  for edit holding in night.holdings {
    scene = rng.choice(night.scenes) else continue
    holding.image = Image {
      scene: "twin",
      date: scene.date,
      resolution_m: Meters.units(scene.resolution_m.units - 1 + rng.below(3)),
      license: holding.image?.license else "internal",
    }
  }

  night
}

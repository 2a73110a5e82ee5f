// The price list: area tiers, and the multipliers for resolution, freshness and license.
part proofs/prices

import time
import ./scenes { Meters, Scene }

pub type Money = Decimal(2)
pub type Price = Money where it >= 0, "can't be negative"
pub type Multiplier = Decimal(4) where it >= 0, "can't be negative"
pub type SquareKm = Decimal(6)  // Its smallest unit is a square meter.
pub type CellSize = Int where it >= 1

// Each tier or band runs from its own start up to the next one's, and the last has no end.
pub data AreaTier { from_km2: SquareKm, per_km2: Price }
pub data ResolutionBand { from_m: Meters, multiplier: Multiplier }
pub data FreshnessBand { from_days: Int, multiplier: Multiplier }

pub type AreaTiers = List<AreaTier>
  where it.size > 0
      and it[0].from_km2 == 0
      and every i in 1..it.size { it[i - 1].from_km2 < it[i].from_km2 },
    "must start from 0 and rise"

pub type ResolutionBands = List<ResolutionBand>
  where it.size > 0
      and it[0].from_m == 0
      and every i in 1..it.size { it[i - 1].from_m < it[i].from_m }, "must start from 0 and rise"

pub type FreshnessBands = List<FreshnessBand>
  where it.size > 0
      and it[0].from_days == 0
      and every i in 1..it.size { it[i - 1].from_days < it[i].from_days },
    "must start from 0 and rise"

pub data PriceList {
  cell_size_m: CellSize,
  area_tiers: AreaTiers,
  resolution: ResolutionBands,
  freshness: FreshnessBands,
  licenses: Map<Text, Multiplier>,
  patch_minimum: Price,
}

// A license's multiplier, in ten-thousandths. No night is priced if one that it names has none.
pub spec fn PriceList.width(self, license: Str) -> Int {
  if @licenses.get(license) is some(multiplier) { multiplier.units } else { 0 }
}

// What an upgrade takes off the order's multiplier, in ten-thousandths.
pub spec fn PriceList.credit(self, upgraded_from: Text?) -> Int {
  if upgraded_from is some(held) { @width(held) } else { 0 }
}

// Returns the multiplier to charge. A license that's upgraded from has to be a narrower one.
internal fn PriceList.less_credit(self, license: Multiplier, upgraded_from: Text?) -> Multiplier {
  claim result.units == license.units - @credit(upgraded_from), result <= license

  if upgraded_from is some(held) { license - @licenses[held] } else { license }
}

// An area or an amount has more than the 18 digits or so that are kept.
pub data TooLarge {}

// The square meters of `area` that fall in one tier.
spec fn area_in_tier(tiers: AreaTiers, at: Int, area: Int) -> Int {
  if at < 0 or at >= tiers.size { return 0 }
  end = if at + 1 < tiers.size { min(area, tiers[at + 1].from_km2.units) } else { area }
  max(end - tiers[at].from_km2.units, 0)
}

// What the first `count` tiers charge for an area, in millionths of a cent.
spec fn tiered_price(tiers: AreaTiers, count: Int, area: Int) -> Int {
  claim result >= 0

  if count <= 0 or count > tiers.size { return 0 }
  tiered_price(tiers, count - 1, area)
    + area_in_tier(tiers, count - 1, area) * tiers[count - 1].per_km2.units
}

// Nobody can lower the base price by ordering ground that they don't need.
pub proof fn more_area_never_costs_less(tiers: AreaTiers, count: Int, smaller: Int, larger: Int) {
  require smaller <= larger
  claim tiered_price(tiers, count, smaller) <= tiered_price(tiers, count, larger)

  if count > 0 {
    more_area_never_costs_less(tiers, count - 1, smaller, larger)
  }
}

// Returns the price of an area in square meters before any multiplier, in millionths of a cent.
fn base_price(tiers: AreaTiers, area: Int) -> i128 {
  claim result == tiered_price(tiers, tiers.size, area)

  var price: i128 = 0
  for at, tier in tiers {
    end = if tiers.get(at + 1) is some(next) { min(area, next.from_km2.units) } else { area }
    if end > tier.from_km2.units {
      price += i128(end - tier.from_km2.units) * tier.per_km2.units
    }
  }

  price
}

// The exact price of one cell in cents, as a fraction, so that an amount is only rounded once.
pub data Rate { numerator: i128, denominator: i128 } where numerator >= 0 and denominator >= 1

// A million for the base price, and ten thousand for each of the three multipliers.
const scale = 1_000_000 * 10_000 * 10_000 * 10_000

// Claims count exact amounts in units of 10^-18 of a cent. They don't use `scale`, so that they'd
// catch a slip in it.
internal const one_cent = 1_000_000_000_000_000_000
internal const half_a_cent = one_cent / 2

spec fn is_in_resolution_band(bands: ResolutionBands, at: Int, resolution: Meters) -> Bool {
  0 <= at < bands.size
    and bands[at].from_m <= resolution
    and (at + 1 == bands.size or resolution < bands[at + 1].from_m)
}

spec fn is_in_freshness_band(bands: FreshnessBands, at: Int, age: Int) -> Bool {
  0 <= at < bands.size
    and bands[at].from_days <= age
    and (at + 1 == bands.size or age < bands[at + 1].from_days)
}

// The rate is one cell's share of the order's base price, times the multipliers of the two bands
// that the scene is in, and one for the license, in ten-thousandths.
internal spec fn PriceList.gives(
  self,
  rate: Rate,
  scene: Scene,
  today: time.Date,
  license: Int,
  order_cells: Int,
) -> Bool {
  base = tiered_price(@area_tiers, @area_tiers.size, order_cells * @cell_size_m * @cell_size_m)
  rate.denominator == order_cells * one_cent and any i in 0..@resolution.size {
    any j in 0..@freshness.size {
      is_in_resolution_band(@resolution, i, scene.resolution_m)
        and is_in_freshness_band(@freshness, j, time.days_between(scene.date, today))
        and rate.numerator
          == base * @resolution[i].multiplier.units * @freshness[j].multiplier.units * license
    }
  }
}

// The most that a cell could cost, in the units of `one_cent`: its area at the dearest tier's rate,
// times the largest multipliers. A multiplier counts as at least 0.0001.
pub spec fn PriceList.dearest_cell(self, license: Multiplier) -> Int {
  claim result >= 0

  @cell_size_m * @cell_size_m * largest(@area_tiers.map(tier => tier.per_km2.units))
    * largest(@resolution.map(band => band.multiplier.units))
    * largest(@freshness.map(band => band.multiplier.units)) * max(license.units, 1)
}

// So many cells could have an area, or a price, that doesn't fit in 63 bits. At worst, each is at
// the dearest price, is rounded up and is a patch of its own.
pub spec fn PriceList.may_overflow(self, cells: Int, license: Multiplier) -> Bool {
  worst_cell = @dearest_cell(license) + (@patch_minimum.units + 1) * one_cent
  cells * @cell_size_m * @cell_size_m > Int.max_value()
    or cells * worst_cell > Int.max_value() * one_cent
}

spec fn largest(units: [Int]) -> Int {
  claim result >= 1, every each in units { each <= result }

  max(units.max() else 1, 1)
}

// Returns the rate for a scene's cells in an order that bills `order_cells` in all. Every cell has
// an equal share of the order's base price, so no scene is the one that gets the cheap tier.
internal fn PriceList.rate(
  self,
  scene: Scene,
  today: time.Date,
  license: Multiplier,
  order_cells: Int,
) -> Rate {
  require scene.date <= today, order_cells >= 1
  claim if succeeds { @gives(result, scene, today, license.units, order_cells) }
  claim if succeeds { result.is_at_most(@dearest_cell(license)) }
  claim if fails { @may_overflow(order_cells, license) }

  age = time.days_between(scene.date, today)
  sharpness = @resolution.last_where(band => band.from_m <= scene.resolution_m)
    else panic("the first band starts from 0")
  freshness =
    @freshness.last_where(band => band.from_days <= age) else panic("the first band starts from 0")
  area = order_cells.checked_mul(@cell_size_m)?.checked_mul(@cell_size_m) else fail TooLarge {}

  proof products_are_capped(self, sharpness, freshness, license, order_cells)
  var numerator = base_price(@area_tiers, area)
  for multiplier in [sharpness.multiplier, freshness.multiplier, license] {
    numerator = numerator.checked_mul(multiplier.units) else fail TooLarge {}
  }

  Rate { numerator, denominator: i128(order_cells) * scale }
}

// The price of some cells to the nearest cent, with half a cent rounded up.
pub spec fn Rate.cents(self, cells: Int) -> Int {
  claim if cells >= 0 { result >= 0 }

  (2 * @numerator * cells + @denominator) / (2 * @denominator)
}

pub fn Rate.price(self, cells: Int) -> Price {
  require cells >= 0
  claim if succeeds { result.units == @cents(cells) } else { @cents(cells) > Int.max_value() }

  cents = @numerator.mul_div(cells, @denominator, :half_up) else fail TooLarge {}
  Money.units(Int.of(cents) else fail TooLarge {})
}

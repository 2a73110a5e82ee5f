// The lemmas that only proofs about prices use.
part of prices

// The first `count` tiers charge at most the dearest rate, for the area that they reach.
proof fn tiers_are_capped(tiers: AreaTiers, count: Int, area: Int, dearest: Int) {
  require 0 <= count <= tiers.size, area >= 0, every tier in tiers { tier.per_km2.units <= dearest }
  claim tiered_price(tiers, count, area)
    <= dearest * if count < tiers.size { min(area, tiers[count].from_km2.units) } else { area }

  if count > 0 { tiers_are_capped(tiers, count - 1, area, dearest) }
}

pub proof fn product_grows(a: Int, larger_a: Int, b: Int, larger_b: Int) {
  require 0 <= a <= larger_a, 0 <= b <= larger_b
  claim 0 <= a * b <= larger_a * larger_b
}

// No step of working out a rate's numerator passes what the order's dearest cells would cost.
proof fn products_are_capped(
  list: PriceList,
  sharpness: ResolutionBand,
  freshness: FreshnessBand,
  license: Multiplier,
  cells: Int,
) {
  require cells >= 1, list.resolution.has(sharpness), list.freshness.has(freshness)

  spec base =
    tiered_price(list.area_tiers, list.area_tiers.size, cells * list.cell_size_m * list.cell_size_m)
  claim base * sharpness.multiplier.units <= cells * list.dearest_cell(license)
  claim base * sharpness.multiplier.units * freshness.multiplier.units
    <= cells * list.dearest_cell(license)
  claim base * sharpness.multiplier.units * freshness.multiplier.units * license.units
    <= cells * list.dearest_cell(license)

  area = cells * list.cell_size_m * list.cell_size_m
  rate = largest(list.area_tiers.map(tier => tier.per_km2.units))
  r = largest(list.resolution.map(band => band.multiplier.units))
  f = largest(list.freshness.map(band => band.multiplier.units))
  l = max(license.units, 1)
  tiers_are_capped(list.area_tiers, list.area_tiers.size, area, rate)
  prove cells * list.dearest_cell(license) == rate * area * r * f * l
  product_grows(base, rate * area, sharpness.multiplier.units, r)
  product_grows(base * sharpness.multiplier.units, rate * area * r, freshness.multiplier.units, f)
  product_grows(
    base * sharpness.multiplier.units * freshness.multiplier.units,
    rate * area * r * f,
    license.units,
    l,
  )
  product_grows(rate * area * r, rate * area * r, 1, f)
}

// A cell costs at most `dearest`, in the units of `one_cent`.
pub spec fn Rate.is_at_most(self, dearest: Int) -> Bool {
  @numerator * one_cent <= dearest * @denominator
}

// Rounding adds at most half a cent.
pub proof fn cents_are_capped(rate: Rate, dearest: Int, cells: Int) {
  require rate.is_at_most(dearest), cells >= 0
  claim 0 <= rate.cents(cells) * one_cent <= dearest * cells + half_a_cent * min(cells, 1)

  if cells > 0 {
    prove rate.cents(cells) * 2 * rate.denominator <= 2 * rate.numerator * cells + rate.denominator
  }
}

pub proof fn more_cells_may_overflow(list: PriceList, license: Multiplier, fewer: Int, more: Int) {
  require 0 <= fewer <= more
  claim if list.may_overflow(fewer, license) { list.may_overflow(more, license) }

  worst_cell = list.dearest_cell(license) + (list.patch_minimum.units + 1) * one_cent
  product_grows(fewer, more, worst_cell, worst_cell)
}

// An upgrade costs no more than the whole license would.
pub proof fn narrower_is_no_dearer(
  list: PriceList,
  narrower: Multiplier,
  license: Multiplier,
  cells: Int,
) {
  require narrower <= license, cells >= 0
  claim every rate: Rate {
    if rate.is_at_most(list.dearest_cell(narrower)) { rate.is_at_most(list.dearest_cell(license)) }
  }

  claim if list.may_overflow(cells, narrower) { list.may_overflow(cells, license) }

  prove list.dearest_cell(narrower) <= list.dearest_cell(license)
}

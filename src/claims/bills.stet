// The terms in which claims say that a bill is right.
part of bills

// The holding is of just the charge's cells, in its scene and under the bill's license. It says
// what size they are.
pub spec fn Bill.grants(self, charge: Charge, holding: Holding) -> Bool {
  holding.customer == @customer
    and holding.cell_size_m == @cell_size_m
    and holding.image is some(image)
    and image.scene == charge.scene
    and image.date == charge.date
    and image.resolution_m == charge.resolution_m
    and image.license == @license
    and every cell: Cell {
      any_covers(holding.polygons, cell) == charge.ground.has(cell)
    }
}

pub spec fn Bill.sells(self, image: Image?, cell: Cell) -> Bool {
  any charge in @charges { image == @image_of(charge) and charge.ground.has(cell) }
}

spec fn Charge.is_for(self, scene: Scene) -> Bool {
  @scene == scene.id and @date == scene.date and @resolution_m == scene.resolution_m
}

pub spec fn Bill.bills(self, cell: Cell) -> Bool {
  any charge in @charges { charge.ground.has(cell) }
}

// If the bill has this cell of the image's scene, it's an upgrade to a wider license, and at least
// the image's own multiplier comes off.
pub spec fn Bill.only_upgrades(self, held: Image, cell: Cell, price_list: PriceList) -> Bool {
  every charge in @charges {
    if charge.scene == held.scene and charge.ground.has(cell) {
      charge.upgraded_from is some(license)
        and price_list.width(held.license) <= price_list.width(license) < price_list.width(@license)
    }
  }
}

// If the bill has this cell, it's for a refresh order, and in another scene than the held image's,
// which is newer, or is sharper and from the same day.
pub spec fn Bill.only_refreshes(self, held: Image?, cell: Cell, order: Order) -> Bool {
  every charge in @charges {
    if charge.ground.has(cell) {
      order.refresh
        and held is some(image)
        and charge.date >= image.date
        and (charge.date > image.date or charge.resolution_m < image.resolution_m)
        and charge.scene != image.scene
    }
  }
}

// All that has to be so of an order's bill, whatever the customer holds and the cells cost.
internal spec fn Bill.is_consistent_with(
  self,
  order: Order,
  price_list: PriceList,
  scenes: [Scene],
  today: time.Date,
) -> Bool {
  @order == order.id
    and @customer == order.customer
    and @license == order.license
    and @cell_size_m == price_list.cell_size_m
    and @has_no_cell_twice()
    and @ranks_charges(scenes)
    and @uses_best_scenes(order, scenes, today)
    and @cells.ordered == ordered_count(order)
    and @cells_add_up()
    and @money_adds_up(price_list.patch_minimum)
}

internal spec fn ordered_count(order: Order) -> Int {
  cell_count(layouts.lay_out(order.polygons).0.runs)
}

// Just the cells that the ledger makes already owned are left out, and just those that it has in
// the same scene are upgrades.
internal spec fn Bill.respects(
  self,
  ledger: Ledger,
  order: Order,
  price_list: PriceList,
  scenes: [Scene],
  today: time.Date,
) -> Bool {
  every cell: Cell {
    @settles(cell, order, ledger.owns(order, cell, scenes, price_list, today), scenes, today)
  } and @credits(price_list, (image, cell) => ledger.holds(order.customer, image, cell))
}

pub spec fn Bill.has_no_cell_twice(self) -> Bool {
  every j in 0..@charges.size {
    every i in 0..j { grid.are_apart(@charges[i].ground, @charges[j].ground) }
  }
}

// Each charge names the best scene for every one of its cells.
pub spec fn Bill.uses_best_scenes(self, order: Order, scenes: [Scene], today: time.Date) -> Bool {
  every charge in @charges {
    any scene in scenes {
      charge.is_for(scene) and every cell: Cell {
        if charge.ground.has(cell) { order.is_best(cell, scene, scenes, today) }
      }
    }
  }
}

// Each charge has cells, and they're listed in order.
pub spec fn Bill.ranks_charges(self, scenes: [Scene]) -> Bool {
  every charge in @charges { not charge.ground.is_empty() } and every j in 0..@charges.size {
    every i in 0..j { @charges[i].may_precede(@charges[j], scenes) }
  }
}

spec fn Charge.may_precede(self, other: Charge, scenes: [Scene]) -> Bool {
  (@scene == other.scene and is_listed_before(@upgraded_from, other.upgraded_from))
    or any first in scenes {
      any second in scenes {
        first.id == @scene and second.id == other.scene and first.may_precede(second)
      }
    }
}

// Each cell is upgraded from the widest license that it's held under in its charge's scene, if it's
// held in that scene at all.
pub spec fn Bill.credits(self, price_list: PriceList, is_held: fn(Image, Cell) -> Bool) -> Bool {
  every charge in @charges {
    every cell: Cell {
      if charge.ground.has(cell) {
        upgrades.is_widest_held(
          charge.upgraded_from,
          charge.scene,
          price_list,
          image => is_held(image, cell),
        )
      }
    }
  }
}

// An ordered cell that isn't owned is billed if a scene can fill it, and otherwise unfilled. No
// other cell is either.
pub spec fn Bill.settles(
  self,
  cell: Cell,
  order: Order,
  is_owned: Bool,
  scenes: [Scene],
  today: time.Date,
) -> Bool {
  is_wanted = any_covers(order.polygons, cell) and not is_owned
  has_scene = any scene in scenes { order.can_fill(cell, scene, today) }
  @bills(cell) == (is_wanted and has_scene) and @unfilled.has(cell) == (is_wanted and not has_scene)
}

pub spec fn Bill.cells_add_up(self) -> Bool {
  @cells.billed + @cells.already_owned + @cells.unfilled == @cells.ordered
    and @cells.billed == @charges.sum(charge => cell_count(charge.ground.runs))
    and @cells.unfilled == cell_count(@unfilled.runs)
    and @cells.already_owned >= 0
}

pub spec fn Bill.money_adds_up(self, minimum: Price) -> Bool {
  @total.units == @charges.sum(charge => charge.amount.units)
    and @total.units >= @patches * minimum.units
    and every charge in @charges { charge.amount.units == charge.cost.cents() }
}

// The customer pays no more than the dearest price for each billed cell, a minimum for each patch,
// and half a cent of rounding for each charge in each patch. So if no cell is billed, nothing is
// due.
pub spec fn Bill.is_capped(self, price_list: PriceList, license: Multiplier) -> Bool {
  @patches <= @cells.billed
    and (@total.units - @patches * price_list.patch_minimum.units) * one_cent
      <= @cells.billed * price_list.dearest_cell(license) + half_a_cent * @patches * @charges.size
}

// The bill comes to what the price list says, for the patches that these outlines form.
pub spec fn Bill.follows(
  self,
  outlines: [Polygon],
  price_list: PriceList,
  license: Multiplier,
  scenes: [Scene],
  today: time.Date,
) -> Bool {
  opaque

  any found: List<Patch> {
    any rates: List<Rate> {
      @has_patches(found, outlines)
        and @has_rates(rates, price_list, license, scenes, today)
        and @costs(found, rates, price_list.patch_minimum)
    }
  }
}

spec fn Bill.has_patches(self, found: [Patch], outlines: [Polygon]) -> Bool {
  @patches == found.size
    and patches.are_patches(found, @charges.flat_map(charge => charge.ground.runs), outlines)
}

// There's a rate for each charge, which is the price list's for that scene and this billed area.
// An upgrade's license multiplier is only the difference.
spec fn Bill.has_rates(
  self,
  rates: [Rate],
  price_list: PriceList,
  license: Multiplier,
  scenes: [Scene],
  today: time.Date,
) -> Bool {
  rates.size == @charges.size and every at in 0..rates.size {
    multiplier = license.units - price_list.credit(@charges[at].upgraded_from)
    any scene in scenes {
      scene.id == @charges[at].scene
        and price_list.gives(rates[at], scene, today, multiplier, @cells.billed)
    }
  }
}

// Each patch costs its price or the minimum, whichever is more, and each charge's imagery is its
// own part of the patches' prices.
spec fn Bill.costs(self, found: [Patch], rates: [Rate], minimum: Price) -> Bool {
  @total.units == found.sum(patch => max(@patch_cents(patch, rates), minimum.units))
    and every at in 0..@charges.size {
      @charges[at].cost.imagery.units == found.sum(patch => @part_cents(patch, rates, at))
    }
}

spec fn Bill.patch_cents(self, patch: Patch, rates: [Rate]) -> Int {
  range_list(0, rates.size).sum(at => @part_cents(patch, rates, at))
}

// The price of one charge's cells in one patch.
spec fn Bill.part_cents(self, patch: Patch, rates: [Rate], at: Int) -> Int {
  if at < 0 or at >= min(rates.size, @charges.size) { return 0 }
  rates[at].cents(patch.cells_among(@charges[at].ground.runs))
}

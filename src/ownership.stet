// The ground and the imagery that each customer already holds.
import time
import ./grid { Bounds, Cell, Region, Run, any_has, cell_count }
import ./images { Image }
import ./indexes { PolygonIndex }
import ./orders { Order }
import ./polygons { Polygon, any_covers }
import ./prices { CellSize, PriceList }
import ./scenes { Scene }

// What was licensed before tonight. With no image, it's the ground itself. With no cell size, its
// polygons are taken to be in tonight's cells.
pub data Holding {
  customer: Text,
  polygons: List<Polygon>,
  image: Image? = none,
  cell_size_m: CellSize? = none,
}

pub spec fn is_held(holdings: [Holding], customer: Str, image: Image?, cell: Cell) -> Bool {
  any holding in holdings {
    holding.customer == customer and holding.image == image and any_covers(holding.polygons, cell)
  }
}

// Holdings stay as polygons, since tonight's orders will touch few of them.
type Ground = held(PolygonIndex) | bought(Region)

spec fn Ground.has(self, cell: Cell) -> Bool {
  match self {
    :held(index) => index.has(cell)
    :bought(region) => region.has(cell)
  }
}

// A holding's polygons, or the cells of one of tonight's charges.
pub type Lot { pub readonly image: Image?, ground: Ground, pub readonly bounds: Bounds }
  claim every cell: Cell {
    if @has(cell) { @bounds.has(cell) }
  }

pub spec fn Lot.has(self, cell: Cell) -> Bool { @ground.has(cell) }

pub spec fn any_holds(lots: [read Lot], cell: Cell) -> Bool {
  any lot in lots { lot.has(cell) }
}

pub spec fn any_holds_image(lots: [read Lot], image: Image?, cell: Cell) -> Bool {
  any lot in lots { lot.image == image and lot.has(cell) }
}

pub type Ledger { accounts: Map<Text, List<Lot>> }

pub spec fn Ledger.holds(self, customer: Str, image: Image?, cell: Cell) -> Bool {
  @accounts.get(customer) is some(lots) and any lot in lots { lot.image == image and lot.has(cell) }
}

pub spec fn Ledger.owns(
  self,
  order: Order,
  cell: Cell,
  scenes: [Scene],
  price_list: PriceList,
  today: time.Date,
) -> Bool {
  any image: Image? {
    @holds(order.customer, image, cell)
      and images.would_own(image, cell, order, scenes, price_list, today)
  }
}

pub fn Ledger.of(holdings: [Holding]) -> Ledger {
  claim every customer: Text, image: Image?, cell: Cell {
    result.holds(customer, image, cell) == is_held(holdings, customer, image, cell)
  }

  var ledger = Ledger { accounts: Map() }
  for at, holding in holdings {
    invariant every customer: Text, image: Image?, cell: Cell {
      ledger.holds(customer, image, cell) == is_held(holdings[..at], customer, image, cell)
    }

    index = PolygonIndex.of(holding.polygons)
    ledger.accounts.get_or_insert(holding.customer, [])
      .push(Lot { image: holding.image, bounds: index.bounds, ground: :held(index) })
  }

  ledger
}

// Records that the customer now holds this ground.
pub fn Ledger.add(edit self, customer: Str, image: Image?, ground: Region) {
  claim every anyone: Text, other: Image?, cell: Cell {
    is_new = anyone == customer and other == image and ground.has(cell)
    @holds(anyone, other, cell) == ((old self).holds(anyone, other, cell) or is_new)
  }

  @accounts.get_or_insert(customer, [])
    .push(Lot { image, ground: :bought(ground), bounds: ground.bounds })
}

// Returns the customer's lots, as far as they matter to `region`.
pub fn Ledger.lots_near(self, customer: Str, region: Region) -> List<read Lot> {
  from self
  claim every image: Image?, cell: Cell {
    if region.has(cell) {
      any_holds_image(result, image, cell) == @holds(customer, image, cell)
    }
  }

  var near = List<read Lot>()
  lots = @accounts.get(customer) else return near
  for at, lot in lots {
    invariant every image: Image?, cell: Cell {
      if region.has(cell) {
        any_holds_image(near, image, cell)
          == any done in lots[..at] { done.image == image and done.has(cell) }
      }
    }

    if region.meets(lot.bounds) { near.push(lot) }
  }

  near
}

// Removes the cells of these lots from `wanted`, and returns how many there were.
pub fn remove_held(lots: [read Lot], edit wanted: Region) -> Int {
  claim every cell: Cell {
    wanted.has(cell) == ((old wanted).has(cell) and not any_holds(lots, cell))
  }

  claim result >= 0 and result + cell_count(wanted.runs) == cell_count((old wanted).runs)

  // Each removal shifts the rest of the region, so most lots are gathered and taken out together.
  (removed, others) = remove_large_charges(lots, edit wanted)
  removed + wanted.extract(cells_near(others, wanted)).count()
}

// Shifting a run is much cheaper than gathering and sorting it. This ratio is rough, and only
// affects speed.
const shifts_per_gathered_run = 8

fn is_worth_a_shift(ground: Region, wanted: Region) -> Bool {
  ground.runs_beside(wanted.bounds).size * shifts_per_gathered_run >= wanted.runs.size
}

// Takes out those of tonight's charges that are quicker to remove by themselves than to gather.
// Returns how many cells that removed, and the other lots that meet `wanted`.
fn remove_large_charges(lots: [read Lot], edit wanted: Region) -> (Int, List<read Lot>) {
  from lots
  claim every cell: Cell {
    (wanted.has(cell) and not any_holds(result.1, cell))
      == ((old wanted).has(cell) and not any_holds(lots, cell))
  }

  claim result.0 >= 0 and result.0 + cell_count(wanted.runs) == cell_count((old wanted).runs)

  var removed = 0, others = List<read Lot>()
  for lot in lots {
    if not wanted.meets(lot.bounds) { continue }
    if lot.ground is :bought(ground) and is_worth_a_shift(ground, wanted) {
      removed += wanted.extract(ground).count()
    } else {
      others.push(lot)
    }
  }

  (removed, others)
}

// Returns the cells of these lots, as far as they matter to `region`.
pub fn cells_near(lots: [read Lot], region: Region) -> Region {
  claim every cell: Cell {
    if region.has(cell) { result.has(cell) == any_holds(lots, cell) }
  }

  var runs = List<Run>()
  for at, lot in lots {
    invariant every cell: Cell {
      if region.has(cell) { any_has(runs, cell) == any_holds(lots[..at], cell) }
    }

    match lot.ground {
      :held(index) => index.add_cells_near(region, edit runs)
      :bought(ground) => runs.extend(ground.runs_beside(region.bounds))
    }
  }

  Region.of(runs)
}

// The ground that each customer already owns.
import ./grid { Bounds, Cell, Region, Run, any_has, cell_count }
import ./images { Image }
import ./polygons { Polygon, any_covers }

// What was licensed before tonight. With no image, it's the ground itself.
pub data Holding { customer: Text, polygons: List<Polygon>, image: Image? = none }

pub spec fn is_held(holdings: [Holding], customer: Str, cell: Cell) -> Bool {
  any holding in holdings {
    holding.customer == customer and any_covers(holding.polygons, cell)
  }
}

// Polygons that are listed together usually lie together, so an order can skip a batch at a time.
type Batch { polygons: List<Polygon>, bounds: Bounds }
  claim every cell: Cell {
    if any_covers(@polygons, cell) { @bounds.has(cell) }
  }

const batch_size = 256

spec fn any_holds(batches: [Batch], cell: Cell) -> Bool {
  any batch in batches { any_covers(batch.polygons, cell) }
}

// Holdings stay as polygons, since tonight's orders will touch few of them.
type Account { held: List<Batch> = [], bought: List<Region> = [] }

spec fn Account.owns(self, cell: Cell) -> Bool {
  any_holds(@held, cell) or any region in @bought { region.has(cell) }
}

fn batches_of(held: [Polygon]) -> List<Batch> {
  claim every cell: Cell { any_holds(result, cell) == any_covers(held, cell) }

  var batches = List<Batch>(), first: Size = 0
  while first < held.size {
    end = min(first + batch_size, held.size)
    batches.push(Batch {
      polygons: held[first..end],
      bounds: polygons.bounds_of_all(held[first..end]),
    })

    first = end
  }

  batches
}

// Returns the held cells, as far as they matter to `region`.
fn held_near(batches: [Batch], region: Region) -> Region {
  claim every cell: Cell {
    if region.has(cell) { result.has(cell) == any_holds(batches, cell) }
  }

  var runs = List<Run>()
  for at, batch in batches {
    invariant every cell: Cell {
      if region.has(cell) { any_has(runs, cell) == any_holds(batches[..at], cell) }
    }

    if region.meets(batch.bounds) {
      runs.extend(polygons.cells_near(batch.polygons, region).runs)
    }
  }

  Region.of(runs)
}

pub type Ledger { accounts: Map<Text, Account> }

pub spec fn Ledger.owns(self, customer: Str, cell: Cell) -> Bool {
  @accounts.get(customer) is some(account) and account.owns(cell)
}

pub fn Ledger.of(holdings: [Holding]) -> Ledger {
  claim every customer: Text, cell: Cell {
    result.owns(customer, cell) == is_held(holdings, customer, cell)
  }

  var ledger = Ledger { accounts: Map() }
  for at, holding in holdings {
    invariant every customer: Text, cell: Cell {
      ledger.owns(customer, cell) == is_held(holdings[..at], customer, cell)
    }

    ledger.accounts.get_or_insert(holding.customer, Account {}).held
      .append(batches_of(holding.polygons))
  }

  ledger
}

// Records that the customer now owns this ground.
pub fn Ledger.add(edit self, customer: Str, ground: Region) {
  claim every anyone: Text, cell: Cell {
    @owns(anyone, cell)
      == ((old self).owns(anyone, cell) or (anyone == customer and ground.has(cell)))
  }

  @accounts.get_or_insert(customer, Account {}).bought.push(ground)
}

// Removes the cells that the customer owns from `wanted`, and returns how many there were.
pub fn Ledger.remove_owned(self, customer: Str, edit wanted: Region) -> Int {
  claim every cell: Cell {
    wanted.has(cell) == ((old wanted).has(cell) and not @owns(customer, cell))
  }

  claim result >= 0 and result + cell_count(wanted.runs) == cell_count((old wanted).runs)

  account = @accounts.get(customer) else return 0
  var owned = wanted.extract(held_near(account.held, wanted)).count()
  for at, ground in account.bought {
    invariant every cell: Cell {
      wanted.has(cell)
        == ((old wanted).has(cell)
          and not any_holds(account.held, cell)
          and not any done in account.bought[..at] { done.has(cell) })
    }

    owned += wanted.extract(ground).count()
  }

  owned
}

// The ground that each customer already owns.
import ./grid { Cell, Region, cell_count }
import ./polygons { Polygon, any_covers }

// Ground that was licensed before tonight.
pub data Holding { customer: Text, polygons: List<Polygon> }

pub spec fn is_held(holdings: [Holding], customer: Str, cell: Cell) -> Bool {
  any holding in holdings {
    holding.customer == customer and any_covers(holding.polygons, cell)
  }
}

// Holdings stay as polygons, since tonight's orders will touch few of them.
type Account { held: List<Polygon> = [], bought: List<Region> = [] }

spec fn Account.owns(self, cell: Cell) -> Bool {
  any_covers(@held, cell) or any region in @bought { region.has(cell) }
}

pub type Ledger { accounts: Map<Text, Account> }

pub spec fn Ledger.owns(self, customer: Str, cell: Cell) -> Bool {
  @accounts.get(customer) is some(account) and account.owns(cell)
}

pub fn Ledger.of(holdings: [Holding]) -> Ledger {
  claim every customer: Text, cell: Cell {
    result.owns(customer, cell) == is_held(holdings, customer, cell)
  }

  var ledger = Ledger { accounts: Map() }
  for at, holding in holdings {
    invariant every customer: Text, cell: Cell {
      ledger.owns(customer, cell) == is_held(holdings[..at], customer, cell)
    }

    ledger.accounts.get_or_insert(holding.customer, Account {}).held.extend(holding.polygons)
  }

  ledger
}

// Records that the customer now owns this ground.
pub fn Ledger.add(edit self, customer: Str, ground: Region) {
  claim every anyone: Text, cell: Cell {
    @owns(anyone, cell)
      == ((old self).owns(anyone, cell) or (anyone == customer and ground.has(cell)))
  }

  @accounts.get_or_insert(customer, Account {}).bought.push(ground)
}

// Removes the cells that the customer owns from `wanted`, and returns how many there were.
pub fn Ledger.remove_owned(self, customer: Str, edit wanted: Region) -> Int {
  claim every cell: Cell {
    wanted.has(cell) == ((old wanted).has(cell) and not @owns(customer, cell))
  }

  claim result >= 0 and result + cell_count(wanted.runs) == cell_count((old wanted).runs)

  account = @accounts.get(customer) else return 0
  var owned = wanted.extract(polygons.cells_near(account.held, wanted)).count()
  for at, ground in account.bought {
    invariant every cell: Cell {
      wanted.has(cell)
        == ((old wanted).has(cell)
          and not any_covers(account.held, cell)
          and not any done in account.bought[..at] { done.has(cell) })
    }

    owned += wanted.extract(ground).count()
  }

  owned
}

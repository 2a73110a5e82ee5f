// What a customer asked for, and which scene fills each cell of it.
import time
import ./deliveries { Delivery, are_apart, are_ranked, delivered_count, is_delivered }
import ./grid { Cell, Region, cell_count }
import ./polygons { Polygon }
import ./scenes { Catalog, Resolution, Scene }

// An order is for the cells that any of its polygons covers. A limit that's none allows any scene.
// A `refresh` order wants each cell's newest scene, even where an older image would serve it.
pub data Order {
  id: Text,
  customer: Text,
  license: Text,
  polygons: List<Polygon>,
  earliest: time.Date? = none,
  latest: time.Date? = none,
  max_resolution_m: Resolution? = none,
  refresh: Bool = false,
} where is_date_range(earliest, latest), "earliest is after latest"

fn is_date_range(earliest: time.Date?, latest: time.Date?) -> Bool {
  first = earliest else return true
  first <= (latest else first)
}

// The two differ in nothing but their ids.
pub spec fn Order.repeats(self, other: Order) -> Bool {
  identical(Order { ..self, id: other.id }, other)
}

pub spec fn Order.rules_out(
  self,
  date: time.Date,
  resolution_m: Resolution,
  today: time.Date,
) -> Bool {
  date > today
    or (@earliest is some(first) and date < first)
    or (@latest is some(last) and date > last)
    or (@max_resolution_m is some(coarsest) and resolution_m > coarsest)
}

// Imagery from after `today` is never acceptable. Otherwise a scene with a mistyped year would win
// every cell under it, at the price of the freshest imagery.
pub fn Order.allows(self, date: time.Date, resolution_m: Resolution, today: time.Date) -> Bool {
  claim result == not @rules_out(date, resolution_m, today)

  (@earliest else date) <= date <= (@latest else date)
    and date <= today
    and resolution_m <= (@max_resolution_m else resolution_m)
}

pub fn Order.accepts(self, scene: Scene, today: time.Date) -> Bool {
  claim result == not @rules_out(scene.date, scene.resolution_m, today)

  @allows(scene.date, scene.resolution_m, today)
}

pub spec fn Order.can_fill(self, cell: Cell, scene: Scene, today: time.Date) -> Bool {
  not @rules_out(scene.date, scene.resolution_m, today) and scene.is_clear_at(cell)
}

// The scene can fill the cell, and none that's preferred to it can.
pub spec fn Order.is_best(
  self,
  cell: Cell,
  scene: Scene,
  scenes: [Scene],
  today: time.Date,
) -> Bool {
  @can_fill(cell, scene, today) and every other in scenes {
    if @can_fill(cell, other, today) { not other.is_preferred_to(scene) }
  }
}

// Moves each cell of `wanted` to the delivery of its best scene, and leaves those that have none.
internal fn Order.fill(
  self,
  edit wanted: Region,
  catalog: Catalog,
  today: time.Date,
) -> List<Delivery> {
  claim every delivery in result {
    catalog.scenes().has(delivery.scene)
      and @accepts(delivery.scene, today)
      and not delivery.ground.is_empty()
      and delivery.upgraded_from is none
  }

  claim every delivery in result {
    every cell: Cell {
      if delivery.ground.has(cell) { @is_best(cell, delivery.scene, catalog.scenes(), today) }
    }
  }

  claim every cell: Cell {
    is_delivered(result, cell) == ((old wanted).has(cell) and not wanted.has(cell))
  }

  claim every cell: Cell {
    wanted.has(cell)
      == ((old wanted).has(cell)
        and not any scene in catalog.scenes() { @can_fill(cell, scene, today) })
  }

  claim are_apart(result), are_ranked(result)
  claim delivered_count(result) + cell_count(wanted.runs) == cell_count((old wanted).runs)

  var deliveries = List<Delivery>()
  for at, entry in catalog.entries {
    invariant every cell: Cell {
      wanted.has(cell)
        == ((old wanted).has(cell)
          and not any done in catalog.scenes()[..at] { @can_fill(cell, done, today) })
    }

    invariant every delivery in deliveries {
      every later in catalog.scenes()[at..] { not later.is_preferred_to(delivery.scene) }
    }

    // A scene that has supplied cells has none left to give, so it can't be used again.
    invariant every delivery in deliveries {
      every cell: Cell { not (wanted.has(cell) and delivery.scene.is_clear_at(cell)) }
    }

    if not wanted.meets(entry.bounds) or not @accepts(entry.scene.value, today) { continue }
    ground = entry.extract_clear(edit wanted)
    if ground.is_empty() { continue }
    prove ground.has(Cell { x: ground.runs[0].left, y: ground.runs[0].y })
    deliveries.push(Delivery { scene: entry.scene.value, ground })
  }

  deliveries
}

// The imagery that's available, and which of two scenes is preferred.
import time
import ./grid { Bounds, Cell, Region, Run, cell_count }
import ./indexes { PolygonIndex }
import ./polygons { Polygon, any_covers, covers }

pub type Meters = Decimal(3)

// The ground that one pixel spans, so a smaller number is a sharper picture.
pub type Resolution = Meters where it > 0, "must be more than 0"

// `clouds` has no default, since a mask that was forgotten would bill clouds as clear ground.
pub data Scene {
  id: Text,
  date: time.Date,
  resolution_m: Resolution,
  footprint: Polygon,
  clouds: List<Polygon>,
}

pub spec fn Scene.is_clear_at(self, cell: Cell) -> Bool {
  covers(@footprint, cell) and not any_covers(@clouds, cell)
}

// The newer scene wins, and then the sharper. The id settles a tie, so that a price doesn't depend
// on the order in which the scenes were listed.
pub fn Scene.is_preferred_to(self, other: Scene) -> Bool {
  claim if @date != other.date { result == (@date > other.date) }
  claim if @date == other.date {
    result == ((@resolution_m.units, @id) < (other.resolution_m.units, other.id))
  }

  if @date != other.date { return @date > other.date }
  if @resolution_m != other.resolution_m { return @resolution_m < other.resolution_m }
  @id < other.id
}

// They're different scenes, and the other isn't preferred. Only two with the same id can tie.
pub spec fn Scene.may_precede(self, other: Scene) -> Bool {
  not identical(self, other) and not other.is_preferred_to(self)
}

// A scene, with its bounds so that most orders can skip it, and its clouds indexed. Every order
// reads every scene's bounds, so the rest is boxed to keep those close together in memory.
pub type IndexedScene {
  pub readonly bounds: Bounds,
  pub readonly scene: Box<Scene>,
  mask: Box<PolygonIndex>,
}
  claim every cell: Cell {
    if @scene.is_clear_at(cell) { @bounds.has(cell) }
  }
  claim every cell: Cell { @mask.has(cell) == any_covers(@scene.clouds, cell) }

fn IndexedScene.of(take scene: Scene) -> IndexedScene {
  claim identical(result.scene.value, old scene)

  IndexedScene {
    bounds: polygons.bounds_of(scene.footprint),
    mask: Box.of(PolygonIndex.of(scene.clouds)),
    scene: Box.of(scene),
  }
}

// Removes the cells that the scene shows clear from `wanted`, and returns them.
internal fn IndexedScene.extract_clear(self, edit wanted: Region) -> Region {
  claim every cell: Cell {
    result.has(cell) == ((old wanted).has(cell) and @scene.is_clear_at(cell))
  }

  claim every cell: Cell {
    wanted.has(cell) == ((old wanted).has(cell) and not @scene.is_clear_at(cell))
  }

  claim cell_count(result.runs) + cell_count(wanted.runs) == cell_count((old wanted).runs)

  var clear = polygons.cells_near([@scene.footprint], wanted), cloudy = List<Run>()
  @mask.add_cells_near(wanted, edit cloudy)
  _ = clear.extract(Region.of(cloudy))
  wanted.extract(clear)
}

// A night's scenes, with the most preferred first.
pub type Catalog { pub readonly entries: List<IndexedScene> }
  claim every j in 0..@entries.size {
    every i in 0..j {
      not @entries[j].scene.is_preferred_to(@entries[i].scene.value)
    }
  }

pub spec fn Catalog.scenes(self) -> [Scene] { @entries.map(entry => entry.scene.value) }

pub fn Catalog.of(take scenes: List<Scene>) -> Catalog {
  claim is_permutation(result.scenes(), old scenes)

  scenes.sort_with((a, b) => a.is_preferred_to(b))
  spec sorted = scenes
  var entries = List<IndexedScene>()
  for at, scene in take scenes {
    invariant identical(entries.map(entry => entry.scene.value), sorted[..at])

    entries.push(IndexedScene.of(scene))
  }

  Catalog { entries }
}

// The imagery that's available, and which of two scenes is preferred.
import time
import ./grid { Bounds, Cell, Region, Run, cell_count }
import ./indexes { PolygonIndex }
import ./polygons { Polygon, any_covers, covers }

pub type Meters = Decimal(3)

// The ground that one pixel spans, so a smaller number is a sharper picture.
pub type Resolution = Meters where it > 0, "must be more than 0"

// `clouds` has no default, since a mask that was forgotten would bill clouds as clear ground.
pub data Scene {
  id: Text,
  date: time.Date,
  resolution_m: Resolution,
  footprint: Polygon,
  clouds: List<Polygon>,
}

pub spec fn Scene.is_clear_at(self, cell: Cell) -> Bool {
  covers(@footprint, cell) and not any_covers(@clouds, cell)
}

// The newer scene wins, and then the sharper. The id settles a tie, so that a price doesn't depend
// on the order in which the scenes were listed.
pub fn Scene.is_preferred_to(self, other: Scene) -> Bool {
  claim if @date != other.date { result == (@date > other.date) }
  claim if @date == other.date {
    result == ((@resolution_m.units, @id) < (other.resolution_m.units, other.id))
  }

  if @date != other.date { return @date > other.date }
  if @resolution_m != other.resolution_m { return @resolution_m < other.resolution_m }
  @id < other.id
}

// They're different scenes, and the other isn't preferred. Only two with the same id can tie.
pub spec fn Scene.may_precede(self, other: Scene) -> Bool {
  not identical(self, other) and not other.is_preferred_to(self)
}

// Scenes with the most preferred first, and the bounds of each, so that an order can skip most.
// `masks` has each scene's clouds.
pub type Catalog {
  pub readonly scenes: List<Scene>,
  pub readonly bounds: List<Bounds>,
  masks: List<PolygonIndex>,
}
  claim @bounds.size == @scenes.size and every at in 0..@scenes.size {
    every cell: Cell {
      if @scenes[at].is_clear_at(cell) { @bounds[at].has(cell) }
    }
  }
  claim @masks.size == @scenes.size and every at in 0..@scenes.size {
    every cell: Cell { @masks[at].has(cell) == any_covers(@scenes[at].clouds, cell) }
  }
  claim every j in 0..@scenes.size {
    every i in 0..j { not @scenes[j].is_preferred_to(@scenes[i]) }
  }

pub fn Catalog.of(take scenes: List<Scene>) -> Catalog {
  claim is_permutation(result.scenes, old scenes)

  scenes.sort_with((a, b) => a.is_preferred_to(b))
  Catalog {
    bounds: scenes.map(scene => polygons.bounds_of(scene.footprint)),
    masks: scenes.map(scene => PolygonIndex.of(scene.clouds)),
    scenes,
  }
}

// Removes the cells that the scene at this position shows clear from `wanted`, and returns them.
internal fn Catalog.extract_clear(self, at: Size, edit wanted: Region) -> Region {
  proved require at < @scenes.size
  claim every cell: Cell {
    result.has(cell) == ((old wanted).has(cell) and @scenes[at].is_clear_at(cell))
  }

  claim every cell: Cell {
    wanted.has(cell) == ((old wanted).has(cell) and not @scenes[at].is_clear_at(cell))
  }

  claim cell_count(result.runs) + cell_count(wanted.runs) == cell_count((old wanted).runs)

  var clear = polygons.cells_near([@scenes[at].footprint], wanted), cloudy = List<Run>()
  @masks[at].add_cells_near(wanted, edit cloudy)
  _ = clear.extract(Region.of(cloudy))
  wanted.extract(clear)
}

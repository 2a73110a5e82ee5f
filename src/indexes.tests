import random
import ./samples { box, shape }

// Returns the region's cells that the index says are covered.
fn covered(index: PolygonIndex, take region: Region) -> List<Run> {
  var runs = List<Run>()
  index.add_cells_near(region, edit runs)
  copy region.extract(Region.of(runs)).runs
}

// A speck, a strip, a sliver or a polygon with no area.
fn random_polygon(edit rng: random.Rng) -> Polygon {
  (x, y) = (rng.below(400) - 200, rng.below(400) - 200)
  match rng.below(8) {
    0 => box(x, y, x + rng.below(100), y + 1)
    1 => box(x, y, x + 1, y + rng.below(100))
    2 => shape([(x, y), (x + 1, y), (x + rng.below(30), y + rng.below(30))])
    else => box(x, y, x + rng.below(3), y + rng.below(3))
  }
}

test "an index finds the same cells as a search of every polygon" (seed: u64) {
  var rng = random.new(seed)
  count = [0, 1, 100, 200, 1000, 3000][rng.below(6)]
  outlines = List.filled_by(count, _ => random_polygon(edit rng))
  region = polygons.cells_of(List.filled_by(rng.below(20), _ => random_polygon(edit rng)))
  var whole = copy region
  expect covered(PolygonIndex.of(outlines), region)
    == whole.extract(polygons.cells_of(outlines)).runs
}

test "polygons that are all alike, too detailed for a leaf or as wide as the grid are indexed" {
  far = grid.max_coordinate
  square = box(0, 0, 3, 3)
  detailed: Polygon = List.filled(max_leaf_corners, square).flat_map(lap => copy lap)
  polygon = each(square, detailed, box(-far, -far, far, far), box(0, 0, 0, 0))
  index = PolygonIndex.of(List.filled(each(1, 2, 300), polygon))
  region = polygons.cells_of([square])
  expect covered(index, region) == if polygon == box(0, 0, 0, 0) { [] } else { region.runs }
}

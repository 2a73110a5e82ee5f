import random
import ./samples { SmallPolygon, box, shape }

// Returns the cells of each patch, with the patches in the order of their first cells.
fn patches_of(outlines: [Polygon]) -> List<Set<Cell>> {
  (ground, layout) = lay_out(outlines)
  samples.cells_of(ground.runs)
    .group_by(cell => layout.patch_of(Run { y: cell.y, left: cell.x, right: cell.x + 1 }))
    .map((_, cells) => Set.of(cells))
}

fn sizes_of(outlines: [Polygon]) -> List<Int> { patches_of(outlines).map(patch => Int(patch.size)) }
fn square(x: Int, y: Int) -> Polygon { box(x, y, x + 1, y + 1) }

test "polygons that touch at a corner are one patch, and a gap of one cell makes two" {
  (x, y) = (each(-2..=2), each(-2..=2))
  expect patches_of([square(0, 0), square(x, y)]).size
    == if max(x.abs(), y.abs()) < 2 { 1 } else { 2 }
}

test "arms that only meet further on are one patch, and an island is another" {
  expect sizes_of([box(0, 0, 1, 2), square(2, 0), box(4, 0, 5, 2), box(0, 2, 5, 3)]) == [9, 1]
}

test "areas traced within one outline are one patch, with what touches either" {
  both = shape([(0, 0), (1, 0), (1, 1), (0, 1), (0, 0), (6, 0), (7, 0), (7, 1), (6, 1), (6, 0)])
  expect sizes_of([square(-1, 1), square(3, 0), square(7, 1), both]) == [4, 1]
}

test "a polygon that's hidden inside another still joins what it touches elsewhere" {
  thin = shape([(0, 0), (1, 0), (21, 2), (20, 2)])
  expect sizes_of([box(0, 0, 9, 1), square(16, 2), thin]) == [11]
}

test "a polygon with no cells joins nothing" {
  expect sizes_of([square(0, 0), box(0, 0, 5, 0), square(4, 0)]) == [1, 1]
  expect sizes_of(each([], [box(0, 0, 5, 0)])).is_empty()
}

test "thin polygons that cross are apart unless their cells touch" {
  rising = shape([(0, 0), (1, 0), (21, 2), (20, 2)])
  expect sizes_of([rising, box(10, -3, 11, 4)]) == [7, 2]
}

test "polygons at opposite edges of the grid are apart" {
  far = grid.max_coordinate
  expect sizes_of([square(far - 1, -far), square(-far, 1 - far), square(far - 1, far - 1)]).size
    == 3
}

test "patches match a flood fill" (small: List<SmallPolygon>, seed: u64) {
  var rng = random.new(seed)
  outlines = each(samples.polygons_of(small), samples.scattered_polygons(edit rng))
  expect patches_of(outlines) == samples.ordered_patches(outlines)
}

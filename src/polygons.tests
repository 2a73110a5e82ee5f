import ./samples { SmallPolygon, box, is_inside_any, polygons_of, shape, small_grid }

test "polygons cover the cells whose centers are inside" (small: List<SmallPolygon>) {
  polygons = polygons_of(small)
  expected = small_grid().filter(cell => is_inside_any(polygons, cell))
  expect samples.cells_of(cells_of(polygons).runs) == expected
}

test "a rectangle covers its area, whichever way it's drawn" {
  expect cells_of([box(-2, 1, 3, 4)]).count() == 15
  expect cells_of([box(-2, 1, 3, 4).reversed()]).count() == 15
  expect cells_of([shape([(0, 0), (2, 0), (2, 2), (0, 2), (0, 0)])]).count() == 4
}

test "a center on a shared edge goes to the polygon on the right" {
  expect cells_of([shape([(0, 0), (4, 4), (0, 4)])]).count() == 6
  expect cells_of([shape([(0, 0), (4, 0), (4, 4)])]).count() == 10
}

test "an outline that's drawn twice still covers its cells" {
  expect cells_of([box(0, 0, 3, 3) + box(0, 0, 3, 3)]).count() == 9
}

test "a ring that's drawn the other way round makes a hole" {
  outer = [(0, 0), (5, 0), (5, 5), (0, 5), (0, 0)]
  inner = [(1, 1), (1, 3), (3, 3), (3, 1), (1, 1)]
  expect cells_of([shape(outer) + shape(inner)]).count() == 21
}

test "a polygon with no area covers nothing" {
  expect cells_of([shape([(0, 0), (3, 3), (6, 6)])]).is_empty()
  expect cells_of([shape([(0, 0), (3, 0), (6, 0)])]).is_empty()
}

test "an edge can cross the whole grid" {
  far = grid.max_coordinate
  rising = Edge { low: Point { x: -far, y: -far }, high: Point { x: far, y: far }, turn: 1 }
  falling = Edge { low: Point { x: far, y: -far }, high: Point { x: -far, y: far }, turn: 1 }
  expect rising.column(far - 1) == far - 1
  expect falling.column(far - 1) == -far
  expect cells_of([box(-far, far - 2, far, far)]).count() == 4 * far
}

test "the cells near a region include all that it shares" (
  small: List<SmallPolygon>,
  runs: List<samples.SmallRun>,
) {
  polygons = polygons_of(small)
  var region = Region.of(samples.runs_of(runs))
  expected = samples.cells_of(region.runs).filter(cell => is_inside_any(polygons, cell))
  near = cells_near(polygons, region)
  expect samples.cells_of(region.extract(near).runs) == expected
}

test "a huge polygon is only traced on a region's rows" {
  far = grid.max_coordinate
  region = cells_of([box(0, -far, 1, 1 - far), box(0, far - 1, 1, far)])
  expect cells_near([box(-far, -far, far, far)], region).runs.size == 2
}

test "a region's rectangles cover just its cells" (small: List<SmallPolygon>) {
  region = cells_of(polygons_of(small))
  expect cells_of(rectangles_of(region)).runs == region.runs
}

test "rows that stack up become one rectangle" {
  boxes = [box(0, 0, 2, 5), box(4, 1, 6, 3), box(4, 4, 6, 5)]
  expect rectangles_of(cells_of(boxes)) == boxes
}

import ./samples { SmallRun, cells_of, runs_of }

test "a region has each cell of its runs once" (small: List<SmallRun>) {
  expected = Set.of(cells_of(runs_of(small)))
  region = Region.of(runs_of(small))
  expect Set.of(cells_of(region.runs)) == expected
  expect region.count() == expected.size
}

test "extracting moves just the shared cells" (ours: List<SmallRun>, theirs: List<SmallRun>) {
  our_cells = Set.of(cells_of(runs_of(ours)))
  their_cells = Set.of(cells_of(runs_of(theirs)))
  var region = Region.of(runs_of(ours))
  moved = region.extract(Region.of(runs_of(theirs)))
  expect Set.of(cells_of(moved.runs)) == our_cells.intersection(their_cells)
  expect Set.of(cells_of(region.runs)) == our_cells.difference(their_cells)
  expect moved.count() + region.count() == our_cells.size
}

test "rows at the edges of the grid stay apart" {
  edge = max_coordinate
  region = Region.of([
    Run { y: edge - 1, left: -edge, right: edge },
    Run { y: edge - 2, left: edge - 1, right: edge },
    Run { y: -edge, left: -edge, right: edge },
  ])

  expect region.runs.map(run => run.y) == [-edge, edge - 2, edge - 1]
  expect region.count() == 4_000_000_001
}

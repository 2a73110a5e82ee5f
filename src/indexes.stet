// Groups polygons by where they lie, so that a small order only looks at those near it.
import ./grid { Bounds, Cell, Region, Run, any_has }
import ./polygons { Polygon, any_covers, covers }

// A tree with the polygons in its leaves. Its shape only affects speed.
pub type PolygonIndex { contents: Contents, pub readonly bounds: Bounds }
  claim every cell: Cell {
    @bounds.has(cell) or match @contents {
      :leaf(outlines) => not any_covers(outlines, cell)
      :branch(parts) => every part in parts { not part.bounds.has(cell) }
    }
  }

type Contents = leaf(List<Polygon>) | branch(List<PolygonIndex>)

pub spec fn PolygonIndex.has(self, cell: Cell) -> Bool {
  claim if result { @bounds.has(cell) }

  match @contents {
    :leaf(outlines) => any_covers(outlines, cell)
    :branch(parts) => any part in parts { part.has(cell) }
  }
}

// An order that meets a leaf visits all of its corners, so a leaf is limited by those. A polygon
// that has more gets a leaf to itself.
internal const max_leaf_corners = 512

// An order that meets a branch tests the bounds of all its parts. With fewer the tree is deeper,
// and each level sorts the polygons again.
internal const max_parts = 16

data Entry { polygon: read Polygon, bounds: Bounds }

spec fn any_entry_covers(entries: [Entry], cell: Cell) -> Bool {
  any entry in entries { covers(entry.polygon, cell) }
}

pub fn PolygonIndex.of(outlines: [Polygon]) -> PolygonIndex {
  claim every cell: Cell { result.has(cell) == any_covers(outlines, cell) }

  var entries = List<Entry>()
  for polygon in outlines {
    entries.push(Entry { polygon, bounds: polygons.bounds_of(polygon) })
  }

  index_of(edit entries)
}

fn index_of(edit entries: [Entry]) -> PolygonIndex {
  claim every cell: Cell { result.has(cell) == any_entry_covers(old entries, cell) }
  decreases entries.size

  leaves = entries.sum(entry => entry.polygon.size).ceil_div(max_leaf_corners)
  if leaves <= 1 or entries.size == 1 {
    outlines = entries.map(entry => copy entry.polygon)
    return PolygonIndex { bounds: polygons.bounds_of_all(outlines), contents: :leaf(outlines) }
  }

  sort_along_longer_side(edit entries)
  spec sorted = entries
  part_size = entries.size.ceil_div(min(leaves, max_parts))
  var parts = List<PolygonIndex>(), bounds = grid.no_bounds, first: Size = 0
  while first < entries.size {
    invariant first <= entries.size, identical(entries[first..], sorted[first..])
    invariant every cell: Cell {
      parts.any(part => part.has(cell)) == any_entry_covers(sorted[..first], cell)
    }

    end = min(first + part_size, entries.size)
    part = index_of(edit entries[first..end])
    bounds = bounds.joined(part.bounds)
    parts.push(part)
    first = end
  }

  PolygonIndex { contents: :branch(parts), bounds }
}

// Each side is measured in polygons and not in cells, so wide strips are sorted by row, and tall
// ones by column.
fn sort_along_longer_side(edit entries: [Entry]) {
  claim is_permutation(entries, old entries)

  var whole = grid.no_bounds, widths: i128 = 0, heights: i128 = 0
  for entry in entries {
    whole = whole.joined(entry.bounds)
    widths += entry.bounds.right - entry.bounds.left
    heights += entry.bounds.top - entry.bounds.bottom
  }

  if (whole.right - whole.left) * heights > (whole.top - whole.bottom) * widths {
    entries.sort_by_int(entry => sort_key(entry.bounds, entry.bounds.left + entry.bounds.right))
  } else {
    entries.sort_by_int(entry => sort_key(entry.bounds, entry.bounds.bottom + entry.bounds.top))
  }
}

// A polygon is a strip if it's over this many times as long as it's thick. Fields and clouds are
// seldom so thin, so they stay in one group. The number is rough, and only affects speed.
const strip_ratio = 8

// Wide strips come first and tall ones last, since a group with both would have mostly empty
// bounds.
fn sort_key(bounds: Bounds, doubled_center: Int) -> Int {
  (width, height) = (bounds.right - bounds.left, bounds.top - bounds.bottom)
  shape = if width > strip_ratio * height {
    -1
  } else if height > strip_ratio * width {
    1
  } else {
    0
  }

  shape * grid.key_stride + doubled_center
}

// Adds the cells that the polygons cover, as far as they matter to `region`.
pub fn PolygonIndex.add_cells_near(self, region: Region, edit runs: List<Run>) {
  claim every cell: Cell {
    if region.has(cell) {
      any_has(runs, cell) == (any_has(old runs, cell) or @has(cell))
    }
  }

  if not region.meets(@bounds) { return }
  match @contents {
    :leaf(outlines) => runs.extend(polygons.cells_near(outlines, region).runs)
    :branch(parts) => {
      for part in parts { part.add_cells_near(region, edit runs) }
    }
  }
}

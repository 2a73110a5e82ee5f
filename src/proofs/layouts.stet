// The terms and lemmas that only the proofs in layouts.stet use.
part of layouts

spec fn are_sorted(strands: [Strand]) -> Bool {
  every j in 0..strands.size {
    every i in 0..j { strands[i].run.position() <= strands[j].run.position() }
  }
}

// The strands are sorted, with a gap between any two on one row.
spec fn are_apart(strands: [Strand]) -> Bool {
  every j in 0..strands.size {
    every i in 0..j {
      strands[i].run.is_before(strands[j].run.left - 1, strands[j].run.y)
    }
  }
}

spec fn lie_in_their_polygons(strands: [Strand], outlines: [Polygon]) -> Bool {
  every strand in strands {
    strand.polygon < outlines.size and every cell: Cell {
      if strand.run.has(cell) { covers(outlines[strand.polygon], cell) }
    }
  }
}

spec fn is_traced(strands: [Strand], outlines: [Polygon], polygon: Int) -> Bool {
  0 <= polygon < outlines.size and every cell: Cell {
    if covers(outlines[polygon], cell) {
      any strand in strands { strand.polygon == polygon and strand.run.has(cell) }
    }
  }
}

// The cell is in that polygon, or in one that's chained to it.
spec fn is_in_patch(cell: Cell, polygon: Int, outlines: [Polygon]) -> Bool {
  any i in 0..outlines.size {
    covers(outlines[i], cell) and are_chained(outlines, polygon, i)
  }
}

spec fn lies_in_its_patch(strand: Strand, outlines: [Polygon]) -> Bool {
  strand.polygon < outlines.size and every cell: Cell {
    if strand.run.has(cell) { is_in_patch(cell, strand.polygon, outlines) }
  }
}

spec fn lie_in_their_patches(strands: [Strand], outlines: [Polygon]) -> Bool {
  every strand in strands { lies_in_its_patch(strand, outlines) }
}

proof fn touching_strands_are_chained(a: Strand, b: Strand, outlines: [Polygon]) {
  require lies_in_its_patch(a, outlines), lies_in_its_patch(b, outlines), a.run.touches(b.run)
  claim are_chained(outlines, a.polygon, b.polygon)

  grid.runs_touch_where_cells_do(a.run, b.run)
}

spec fn are_joined(groups: graph.UnionFind, a: Int, b: Int) -> Bool {
  groups.smallest_in_set(a) == groups.smallest_in_set(b)
}

spec fn stay_joined(before: graph.UnionFind, after: graph.UnionFind) -> Bool {
  every i: Size, j: Size {
    if are_joined(before, i, j) { are_joined(after, i, j) }
  }
}

// Each polygon is chained to the first of its group.
spec fn follow_chains(groups: graph.UnionFind, outlines: [Polygon]) -> Bool {
  every i in 0..outlines.size { are_chained(outlines, i, groups.smallest_in_set(i)) }
}

spec fn is_merged(strand: Strand, merged: [Strand], groups: graph.UnionFind) -> Bool {
  any whole in merged {
    whole.run.y == strand.run.y
      and whole.run.left <= strand.run.left
      and strand.run.right <= whole.run.right
      and are_joined(groups, whole.polygon, strand.polygon)
  }
}

// Each cell of a polygon is in a strand of that polygon's group.
spec fn cover(strands: [Strand], groups: graph.UnionFind, outlines: [Polygon]) -> Bool {
  every i in 0..outlines.size {
    every cell: Cell {
      if covers(outlines[i], cell) {
        any strand in strands {
          strand.run.has(cell) and are_joined(groups, strand.polygon, i)
        }
      }
    }
  }
}

// Those of the first `count` strands that touch are joined.
spec fn are_done(groups: graph.UnionFind, strands: [Strand], count: Int) -> Bool {
  count <= strands.size and every j in 0..count {
    every i in 0..j {
      if strands[i].run.touches(strands[j].run) {
        are_joined(groups, strands[i].polygon, strands[j].polygon)
      }
    }
  }
}

proof fn groups_are_patches(
  strands: [Strand],
  groups: graph.UnionFind,
  labels: [Size],
  outlines: [Polygon],
) {
  require follow_chains(groups, outlines), cover(strands, groups, outlines)
  require are_done(groups, strands, strands.size)
  require labels.size == outlines.size
  require every i in 0..labels.size { labels[i] == groups.smallest_in_set(i) }
  claim keep_together(labels, outlines)
}

// The patch of the last change that isn't after the cell, or -1.
spec fn patch_among(changes: [Strand], cell: Cell) -> Int {
  last = changes.last() else return -1
  if last.run.position() <= cell.position() {
    last.polygon
  } else {
    patch_among(changes[..changes.size - 1], cell)
  }
}

proof fn last_change_passed(changes: [Strand], passed: Int, cell: Cell) {
  require 0 <= passed <= changes.size
  require every i in 0..changes.size {
    (i < passed) == (changes[i].run.position() <= cell.position())
  }

  claim if passed > 0 { patch_among(changes, cell) == changes[passed - 1].polygon }

  if passed < changes.size {
    last_change_passed(changes[..changes.size - 1], passed, cell)
  }
}

// Each cell of a run touches the one before it.
proof fn run_is_in_one_patch(layout: Layout, run: Run, cell: Cell) {
  require run.has(cell),
    every each: Cell {
      if run.has(each) { any_covers(layout.outlines, each) }
    }

  claim layout.patch_at(cell) == layout.patch_at(Cell { x: run.left, y: run.y })
  decreases cell.x - run.left

  if cell.x > run.left {
    before = Cell { ..cell, x: cell.x - 1 }
    run_is_in_one_patch(layout, run, before)
    prove before.touches(cell) and run.has(before)
    prove share_a_patch(layout.outlines, before, cell)
  }
}

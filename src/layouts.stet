// Finds which patch each cell of an order is in. That depends only on the order's polygons, so no
// cloud or holding can split a patch.
part proofs/layouts

import graph
import ./grid { Cell, Region, Run }
import ./polygons { Polygon, any_covers, covers }

// The two polygons share a cell, or have cells that touch, even at a corner.
spec fn touch(a: Polygon, b: Polygon) -> Bool {
  any p: Cell {
    any q: Cell { covers(a, p) and covers(b, q) and p.touches(q) }
  }
}

// There's a label for each polygon, and those that touch have the same one.
spec fn keep_together(labels: [Size], outlines: [Polygon]) -> Bool {
  labels.size == outlines.size and every i in 0..outlines.size {
    every j in 0..outlines.size {
      if touch(outlines[i], outlines[j]) { labels[i] == labels[j] }
    }
  }
}

// A chain of polygons that touch leads from one to the other. That is, they can't be given
// different labels without parting two that touch.
spec fn are_chained(outlines: [Polygon], i: Int, j: Int) -> Bool {
  0 <= i < outlines.size and 0 <= j < outlines.size and every labels: List<Size> {
    if keep_together(labels, outlines) { labels[i] == labels[j] }
  }
}

// Two cells are in the same patch if they're in one polygon, or in two that a chain joins.
pub spec fn share_a_patch(outlines: [Polygon], p: Cell, q: Cell) -> Bool {
  any i in 0..outlines.size {
    any j in 0..outlines.size {
      covers(outlines[i], p) and covers(outlines[j], q) and are_chained(outlines, i, j)
    }
  }
}

// A run of ordered cells, and the index of a polygon that's in the same patch.
data Strand { run: Run, polygon: Size }

// A patch is named by the index of its first polygon. Reading the order row by row, `changes` has
// each run that's in another patch than the run before it, so most orders need just one.
pub type Layout {
  changes: List<Strand>,
  pub readonly polygon_count: Size,
  pub readonly outlines: ProofOnly<List<Polygon>>,
}

// Returns the cells that the polygons cover, and their patches.
pub fn lay_out(outlines: [Polygon]) -> (Region, Layout) {
  var groups = graph.UnionFind.new()
  strands = merge(traced(outlines), edit groups)
  join_rows(strands, edit groups)
  (
    Region.of_sorted(strands.map(strand => strand.run)),
    layout_of(outlines, strands, groups.labels(outlines.size)),
  )
}

// Returns the patch of a run whose cells were all ordered.
pub fn Layout.patch_of(self, run: Run) -> Size {
  @changes[@changes.partition_point(change => change.run.position() <= run.position()) - 1].polygon
}

// Returns the runs of every polygon, row by row.
fn traced(outlines: [Polygon]) -> List<Strand> {
  var strands = List<Strand>()
  for polygon in 0..outlines.size {
    for run in polygons.cells_of(outlines[polygon..polygon + 1]).runs {
      strands.push(Strand { run, polygon })
    }
  }

  strands.sort_by_int(strand => strand.run.position())
  strands
}

// Merges the strands that overlap or meet along a row, and joins their polygons.
fn merge(strands: [Strand], edit groups: graph.UnionFind) -> List<Strand> {
  var merged = List<Strand>()
  for strand in strands {
    run = strand.run
    if merged.last() is some(last) and last.run.y == run.y and run.left <= last.run.right {
      _ = groups.union(last.polygon, strand.polygon)
      merged[merged.size - 1].run = Run { ..last.run, right: max(last.run.right, run.right) }
    } else {
      merged.push(strand)
    }
  }

  merged
}

// Joins the polygons of strands that touch from one row to the next.
fn join_rows(strands: [Strand], edit groups: graph.UnionFind) {
  var first_near = 0
  for at, strand in strands {
    run = strand.run
    while strands[first_near].run.is_before(run.left - 1, run.y - 1) { first_near += 1 }
    for below in strands[first_near..at] {
      if below.run.y == run.y or below.run.left > run.right { break }
      _ = groups.union(below.polygon, strand.polygon)
    }
  }
}

// `labels` has the patch of each polygon.
fn layout_of(outlines: [Polygon], strands: [Strand], labels: [Size]) -> Layout {
  var changes = List<Strand>()
  for strand in strands {
    patch = labels[strand.polygon]
    if changes.last()?.polygon != patch { changes.push(Strand { ..strand, polygon: patch }) }
  }

  Layout { changes, polygon_count: outlines.size, outlines: proof_only(outlines) }
}

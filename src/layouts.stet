// Finds which patch each cell of an order is in. That depends only on the order's polygons, so no
// cloud or holding can split a patch.
part proofs/layouts

import graph
import ./grid { Cell, Region, Run }
import ./polygons { Polygon, any_covers, covers }

// The two polygons share a cell, or have cells that touch, even at a corner.
spec fn touch(a: Polygon, b: Polygon) -> Bool {
  any p: Cell {
    any q: Cell { covers(a, p) and covers(b, q) and p.touches(q) }
  }
}

// There's a label for each polygon, and those that touch have the same one.
spec fn keep_together(labels: [Size], outlines: [Polygon]) -> Bool {
  labels.size == outlines.size and every i in 0..outlines.size {
    every j in 0..outlines.size {
      if touch(outlines[i], outlines[j]) { labels[i] == labels[j] }
    }
  }
}

// A chain of polygons that touch leads from one to the other. That is, they can't be given
// different labels without parting two that touch.
spec fn are_chained(outlines: [Polygon], i: Int, j: Int) -> Bool {
  0 <= i < outlines.size and 0 <= j < outlines.size and every labels: List<Size> {
    if keep_together(labels, outlines) { labels[i] == labels[j] }
  }
}

// Two cells are in the same patch if they're in one polygon, or in two that a chain joins.
pub spec fn share_a_patch(outlines: [Polygon], p: Cell, q: Cell) -> Bool {
  any i in 0..outlines.size {
    any j in 0..outlines.size {
      covers(outlines[i], p) and covers(outlines[j], q) and are_chained(outlines, i, j)
    }
  }
}

// Nothing parts the cells of one polygon, or of two that touch, or the ends of a longer chain.
pub proof fn patches_are_never_split(outlines: [Polygon], p: Cell, q: Cell, r: Cell) {
  claim every a in outlines {
    every b in outlines {
      if covers(a, p) and covers(b, q) and (identical(a, b) or touch(a, b)) {
        share_a_patch(outlines, p, q)
      }
    }
  }

  claim if share_a_patch(outlines, p, q) and share_a_patch(outlines, q, r) {
    share_a_patch(outlines, p, r)
  }
}

// A run of ordered cells, and the index of a polygon that's in the same patch.
data Strand { run: Run, polygon: Size }

// A patch is named by the index of its first polygon. Reading the order row by row, `changes` has
// the first run, and each one that's in another patch than the run before it. So an order of one
// patch keeps just one run. Only claims read `outlines`.
pub type Layout {
  changes: List<Strand>,
  pub readonly polygon_count: Size,
  pub readonly outlines: ProofOnly<List<Polygon>>,
}
  claim @polygon_count == @outlines.size, are_sorted(@changes)
  claim every change in @changes { change.polygon < @polygon_count }
  claim every p: Cell, q: Cell {
    if any_covers(@outlines, p) and any_covers(@outlines, q) {
      (@patch_at(p) == @patch_at(q)) == share_a_patch(@outlines, p, q)
    }
  }

pub spec fn Layout.patch_at(self, cell: Cell) -> Int { patch_among(@changes, cell) }

// Returns the cells that the polygons cover, and their patches.
pub fn lay_out(outlines: [Polygon]) -> (Region, Layout) {
  claim every cell: Cell { result.0.has(cell) == any_covers(outlines, cell) }
  claim identical(result.1.outlines, outlines)

  var groups = graph.UnionFind.new()
  strands = merge(traced(outlines), edit groups, outlines)
  join_rows(strands, edit groups, outlines)
  labels = groups.labels(outlines.size)
  proof groups_are_patches(strands, groups, labels, outlines)
  (
    Region.of_sorted(strands.map(strand => strand.run)),
    Layout {
      changes: changes_of(strands, labels),
      polygon_count: outlines.size,
      outlines: proof_only(outlines),
    },
  )
}

// Returns the patch that has all of a run's cells.
pub fn Layout.patch_of(self, run: Run) -> Size {
  proved require every cell: Cell {
    if run.has(cell) { any_covers(@outlines, cell) }
  }

  claim result < @polygon_count
  claim every cell: Cell {
    if run.has(cell) { @patch_at(cell) == result }
  } by {
    if run.has(cell) { run_is_in_one_patch(self, run, cell) }
  }

  passed = @changes.partition_point(change => change.run.position() <= run.position())
  proof last_change_passed(@changes, passed, Cell { x: run.left, y: run.y })
  @changes[passed - 1].polygon
}

// Returns the runs of every polygon, row by row.
fn traced(outlines: [Polygon]) -> List<Strand> {
  claim are_sorted(result), lie_in_their_polygons(result, outlines)
  claim every i in 0..outlines.size { is_traced(result, outlines, i) }

  var strands = List<Strand>()
  for polygon in 0..outlines.size {
    ground = polygons.cells_of(outlines[polygon..polygon + 1])
    for at, run in ground.runs {
      invariant lie_in_their_polygons(strands, outlines)
      invariant every i in 0..polygon { is_traced(strands, outlines, i) }
      invariant every done in ground.runs[..at] {
        any strand in strands { strand.polygon == polygon and strand.run == done }
      }

      strands.push(Strand { run, polygon })
    }
  }

  strands.sort_by_int(strand => strand.run.position())
  strands
}

// Merges the strands that overlap or meet along a row, and joins their polygons.
fn merge(strands: [Strand], edit groups: graph.UnionFind, outlines: [Polygon]) -> List<Strand> {
  proved require are_sorted(strands), lie_in_their_polygons(strands, outlines)
  proved require every i in 0..outlines.size { is_traced(strands, outlines, i) }
  proved require follow_chains(groups, outlines)
  claim follow_chains(groups, outlines), are_apart(result)
  claim lie_in_their_patches(result, outlines), cover(result, groups, outlines)

  var merged = List<Strand>()
  for at, strand in strands {
    invariant every done in merged {
      every later in strands[at..] {
        done.run.y < later.run.y or (done.run.y == later.run.y and done.run.left <= later.run.left)
      }
    }

    invariant every done in strands[..at] { is_merged(done, merged, groups) }

    run = strand.run
    if merged.last() is some(last) and last.run.y == run.y and run.left <= last.run.right {
      proof touching_strands_are_chained(last, strand, outlines)
      join(edit groups, last.polygon, strand.polygon, outlines)
      merged[merged.size - 1].run = Run { ..last.run, right: max(last.run.right, run.right) }
    } else {
      merged.push(strand)
    }
  }

  merged
}

// Joins the polygons of strands that touch from one row to the next.
fn join_rows(strands: [Strand], edit groups: graph.UnionFind, outlines: [Polygon]) {
  proved require are_apart(strands), lie_in_their_patches(strands, outlines)
  proved require follow_chains(groups, outlines)
  claim follow_chains(groups, outlines), stay_joined(old groups, groups)
  claim are_done(groups, strands, strands.size)

  var first_near = 0
  for at, strand in strands {
    // Of the strands that are done, those that touch are joined, and only along chains.
    invariant are_done(groups, strands, at), follow_chains(groups, outlines)
    invariant if at < strands.size {
      every i in 0..first_near {
        strands[i].run.is_before(strands[at].run.left - 1, strands[at].run.y - 1)
      }
    }

    // Only the row below can touch this strand, of those that are done.
    run = strand.run
    while strands[first_near].run.is_before(run.left - 1, run.y - 1) {
      invariant every i in 0..first_near { strands[i].run.is_before(run.left - 1, run.y - 1) }

      first_near += 1
    }

    for i, below in strands[first_near..at] {
      invariant are_done(groups, strands, at)
      invariant every k in first_near..first_near + i {
        are_joined(groups, strands[k].polygon, strand.polygon)
      }

      if below.run.y == run.y or below.run.left > run.right { break }
      proof touching_strands_are_chained(below, strand, outlines)
      join(edit groups, below.polygon, strand.polygon, outlines)
    }
  }
}

inline fn join(edit groups: graph.UnionFind, a: Size, b: Size, outlines: [Polygon]) {
  proved require are_chained(outlines, a, b), follow_chains(groups, outlines)
  claim follow_chains(groups, outlines), are_joined(groups, a, b), stay_joined(old groups, groups)

  _ = groups.union(a, b)
}

// Returns the strands at which the patch changes. `labels` has the patch of each polygon.
fn changes_of(strands: [Strand], labels: [Size]) -> List<Strand> {
  proved require are_apart(strands), every strand in strands { strand.polygon < labels.size }
  claim are_sorted(result), every change in result { labels.has(change.polygon) }
  claim every strand in strands {
    every cell: Cell {
      if strand.run.has(cell) { patch_among(result, cell) == labels[strand.polygon] }
    }
  }

  var changes = List<Strand>()
  for strand in strands {
    invariant are_sorted(changes), every change in changes { labels.has(change.polygon) }

    patch = labels[strand.polygon]
    if changes.last()?.polygon != patch { changes.push(Strand { ..strand, polygon: patch }) }
  }

  changes
}

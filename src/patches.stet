// Groups an order's delivered cells into connected patches.
import graph
import ./grid { Run, cell_count }
import ./orders { Delivery }

// The cells of one patch that come from one scene. `delivery` is an index into the deliveries.
pub data Piece { delivery: Size, cells: CellCount }
pub type CellCount = Int where it >= 1

// Delivered cells that touch at a side or a corner, whichever scenes they come from. Corners count
// so that a thin diagonal strip, such as a pipeline, isn't charged a minimum for every cell.
pub data Patch { pieces: List<Piece> }

// The number of cells that the patches have from one delivery.
pub spec fn cells_from(patches: [Patch], delivery: Int) -> Int {
  patches.sum(patch => patch.cells_from(delivery))
}

pub spec fn Patch.cells_from(self, delivery: Int) -> Int {
  @pieces.sum(piece => if piece.delivery == delivery { piece.cells } else { 0 })
}

// Returns the patches, each with its pieces in the order of the deliveries.
pub fn find(deliveries: [Delivery]) -> List<Patch> {
  claim every patch in result { not patch.pieces.is_empty() }
  claim every at in 0..deliveries.size {
    cells_from(result, at) == cell_count(deliveries[at].ground.runs)
  }

  claim every patch in result {
    every piece in patch.pieces { piece.delivery < deliveries.size }
  }

  labels = label_touching(deliveries.flat_map(delivery => copy delivery.ground.runs))
  var patches = List.filled(labels.size, Patch { pieces: [] }), first = 0
  for at, delivery in deliveries {
    invariant every i in 0..deliveries.size {
      cells_from(patches, i) == if i < at { cell_count(deliveries[i].ground.runs) } else { 0 }
    }

    invariant every patch in patches {
      every piece in patch.pieces { piece.delivery < deliveries.size }
    }

    for i, run in delivery.ground.runs {
      invariant every other in 0..deliveries.size {
        cells_from(patches, other)
          == if other < at {
            cell_count(deliveries[other].ground.runs)
          } else if other == at {
            cell_count(delivery.ground.runs[..i])
          } else {
            0
          }
      }

      invariant every patch in patches {
        every piece in patch.pieces { piece.delivery < deliveries.size }
      }

      patches[labels[first + i]].add(at, run.width())
    }

    first += delivery.ground.runs.size
  }

  patches.retain(patch => not patch.pieces.is_empty())
  patches
}

fn Patch.add(edit self, delivery: Size, cells: CellCount) {
  claim every other: Int {
    @cells_from(other) == (old self).cells_from(other) + if other == delivery { cells } else { 0 }
  }

  if @pieces.last() is some(last) and last.delivery == delivery {
    @pieces[@pieces.size - 1].cells += cells
  } else {
    @pieces.push(Piece { delivery, cells })
  }
}

// Labels each run with the index of the first run in its patch. The runs may be in any order, but
// mustn't overlap.
fn label_touching(runs: [Run]) -> List<Size> {
  var sorted = List.filled_by(runs.size, at => (runs[at], Size(at)))
  sorted.sort_by_int(((run, _)) => run.position())

  var groups = graph.UnionFind.new(), first_near = 0
  for at, (run, index) in sorted {
    // Only the row below and the run to the left can touch this one, of those that are done.
    while sorted[first_near].0.is_before(run.left - 1, run.y - 1) { first_near += 1 }
    for (below, other) in sorted[first_near..at] {
      if below.y == run.y or below.left > run.right { break }
      _ = groups.union(index, other)
    }

    if at > 0 {
      (previous, other) = sorted[at - 1]
      if previous.y == run.y and previous.right == run.left { _ = groups.union(index, other) }
    }
  }

  groups.labels(runs.size)
}

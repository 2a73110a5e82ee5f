// Groups an order's delivered cells by the patches that they were ordered in.
part proofs/patches

import ./deliveries { Delivery, delivered_count, runs_of }
import ./grid { Cell, Run, cell_count }
import ./layouts { Layout, share_a_patch }
import ./polygons { Polygon, any_covers }

// The cells of one patch that come from one delivery. `delivery` is an index into the deliveries.
pub data Piece { delivery: Size, cells: CellCount }
pub type CellCount = Int where it >= 1

// The delivered cells of one piece of what was ordered, whichever scenes they come from.
// Only claims read `runs`, to say where the patch lies.
pub data Patch { pieces: List<Piece>, runs: ProofOnly<List<Run>> = proof_only([]) }

// The patches divide the cells of these runs by where they are in an order with these outlines.
// None is empty, and two cells are together just if they share a patch of the order.
pub spec fn are_patches(patches: [Patch], runs: [Run], outlines: [Polygon]) -> Bool {
  share_out(patches, runs) and follow_outlines(patches, outlines)
}

spec fn share_out(patches: [Patch], runs: [Run]) -> Bool {
  every patch in patches { patch.runs.size > 0 and patch.runs.all(run => runs.has(run)) }
    and every run in runs {
      any patch in patches { patch.runs.has(run) }
    }
}

spec fn follow_outlines(patches: [Patch], outlines: [Polygon]) -> Bool {
  every i in 0..patches.size {
    every j in 0..patches.size {
      every p: Cell, q: Cell {
        if patches[i].has(p) and patches[j].has(q) { (i == j) == share_a_patch(outlines, p, q) }
      }
    }
  }
}

spec fn Patch.has(self, cell: Cell) -> Bool { grid.any_has(@runs, cell) }

pub spec fn Patch.size(self) -> Int { @pieces.sum(piece => piece.cells) }

// The number of cells in those of the runs that belong to the patch.
pub spec fn Patch.cells_among(self, runs: [Run]) -> Int {
  runs.sum(run => if @runs.has(run) { run.width() } else { 0 })
}

// The patch has at most one piece from each delivery, and none from a later one than `last`.
pub spec fn Patch.has_rising_pieces(self, last: Int) -> Bool {
  every piece in @pieces { piece.delivery <= last } and every j in 0..@pieces.size {
    every i in 0..j { @pieces[i].delivery < @pieces[j].delivery }
  }
}

// The number of cells that the patches have from one delivery.
pub spec fn cells_from(patches: [Patch], delivery: Int) -> Int {
  patches.sum(patch => patch.cells_from(delivery))
}

pub spec fn Patch.cells_from(self, delivery: Int) -> Int {
  @pieces.sum(piece => if piece.delivery == delivery { piece.cells } else { 0 })
}

pub spec fn are_ordered(runs: [Run], outlines: [Polygon]) -> Bool {
  every run in runs {
    every cell: Cell {
      if run.has(cell) { any_covers(outlines, cell) }
    }
  }
}

// Returns the patches that have a delivered cell, each with its pieces in the order of the
// deliveries.
pub fn find(deliveries: [Delivery], layout: Layout) -> List<Patch> {
  proved require are_ordered(runs_of(deliveries), layout.outlines)
  claim are_patches(result, runs_of(deliveries), layout.outlines)
  claim result.size <= layout.outlines.size
  claim every patch in result {
    not patch.pieces.is_empty() and patch.has_rising_pieces(deliveries.size - 1)
  }

  claim every patch in result { patch.counts(deliveries) }
  claim every at in 0..deliveries.size {
    cells_from(result, at) == cell_count(deliveries[at].ground.runs)
  }

  claim result.sum(patch => patch.size()) == delivered_count(deliveries)

  runs = deliveries.flat_map(delivery => copy delivery.ground.runs)
  labels = runs.map(run => layout.patch_of(run))
  prove are_labels(labels, runs, layout)
  var patches = List.filled_by(layout.polygon_count, label => empty_patch(runs, labels, label))
  var first = 0
  for at, delivery in deliveries {
    invariant first == runs_of(deliveries[..at]).size
    invariant patches.sum(patch => patch.size()) == delivered_count(deliveries[..at])
    invariant patches.size == layout.polygon_count, follow(patches, runs, labels)
    invariant every patch in patches { patch.has_rising_pieces(at - 1) }
    invariant every i in 0..deliveries.size {
      cells_from(patches, i) == if i < at { cell_count(deliveries[i].ground.runs) } else { 0 }
    }

    invariant every patch in patches {
      every i in 0..deliveries.size {
        patch.cells_from(i) == if i < at { patch.cells_among(deliveries[i].ground.runs) } else { 0 }
      }
    }

    proof place_of_runs(deliveries, at)
    end = first + delivery.ground.runs.size
    proof labels_name_patches(patches, runs, labels, layout)
    add_delivery(edit patches, at, delivery.ground.runs, labels[first..end])
    first = end
  }

  prove every patch in patches { patch.pieces.is_empty() == (patch.runs.size == 0) } by {
    has_pieces_if_it_has_runs(patch, deliveries)
  }

  proof labels_make_patches(patches, runs, labels, layout)
  patches.retain(patch => not patch.pieces.is_empty())
  patches
}

// The patch's pieces have the number of its cells that each delivery supplies.
pub spec fn Patch.counts(self, deliveries: [Delivery]) -> Bool {
  every at in 0..deliveries.size { @cells_from(at) == @cells_among(deliveries[at].ground.runs) }
}

fn empty_patch(runs: [Run], labels: [Size], label: Int) -> Patch {
  Patch { pieces: [], runs: proof_only(with_label(runs, labels, label)) }
}

// Adds each of a delivery's runs to the patch that its label names.
fn add_delivery(edit patches: List<Patch>, delivery: Size, runs: [Run], labels: [Size]) {
  proved require labels.size == runs.size,
    every label in labels { label < patches.size },
    every patch in patches { patch.has_rising_pieces(delivery) }
  proved require every label in 0..patches.size {
    every at in 0..runs.size { patches[label].runs.has(runs[at]) == (labels[at] == label) }
  }

  claim have_gained(patches, old patches, delivery, runs)

  for at, run in runs {
    invariant have_gained(patches, old patches, delivery, runs[..at])

    patches[labels[at]].add(delivery, run.width())
  }
}

fn Patch.add(edit self, delivery: Size, cells: CellCount) {
  proved require @has_rising_pieces(delivery)
  claim @size() == (old self).size() + cells
  claim @has_rising_pieces(delivery), identical(@runs, old @runs)
  claim every other: Int {
    @cells_from(other) == (old self).cells_from(other) + if other == delivery { cells } else { 0 }
  }

  if @pieces.last() is some(last) and last.delivery == delivery {
    @pieces[@pieces.size - 1].cells += cells
  } else {
    @pieces.push(Piece { delivery, cells })
  }
}

// The terms and lemmas that only the proofs in patches.stet use.
part of patches

// Each run's label is the patch of all its cells.
spec fn are_labels(labels: [Size], runs: [Run], layout: Layout) -> Bool {
  labels.size == runs.size and every at in 0..runs.size {
    labels[at] < layout.polygon_count and every cell: Cell {
      if runs[at].has(cell) { layout.patch_at(cell) == labels[at] }
    }
  }
}

spec fn with_label(runs: [Run], labels: [Size], label: Int) -> [Run] {
  claim every run in result {
    any at in 0..min(runs.size, labels.size) { runs[at] == run and labels[at] == label }
  }

  claim every at in 0..min(runs.size, labels.size) {
    if labels[at] == label { result.has(runs[at]) }
  }

  range_list(0, min(runs.size, labels.size)).filter(at => labels[at] == label).map(at => runs[at])
}

// There's a patch for each label, with the runs that have that label.
spec fn follow(patches: [Patch], runs: [Run], labels: [Size]) -> Bool {
  every label in 0..patches.size {
    identical(patches[label].runs, with_label(runs, labels, label))
  }
}

proof fn labels_name_patches(patches: [Patch], runs: [Run], labels: [Size], layout: Layout) {
  require are_labels(labels, runs, layout), follow(patches, runs, labels)
  claim every label in 0..patches.size {
    every at in 0..runs.size { patches[label].runs.has(runs[at]) == (labels[at] == label) }
  }

  prove every at in 0..runs.size {
    layout.patch_at(Cell { x: runs[at].left, y: runs[at].y }) == labels[at]
  }
}

proof fn labels_make_patches(patches: [Patch], runs: [Run], labels: [Size], layout: Layout) {
  require are_labels(labels, runs, layout), are_ordered(runs, layout.outlines)
  require patches.size == layout.polygon_count, follow(patches, runs, labels)
  require every patch in patches { patch.pieces.is_empty() == (patch.runs.size == 0) }
  claim are_patches(patches.filter(patch => not patch.pieces.is_empty()), runs, layout.outlines)

  prove every label in 0..patches.size {
    every cell: Cell {
      if patches[label].has(cell) {
        any_covers(layout.outlines, cell) and layout.patch_at(cell) == label
      }
    }
  }

  prove every at in 0..runs.size { patches[labels[at]].runs.has(runs[at]) }
}

proof fn place_of_runs(deliveries: [Delivery], at: Int) {
  require 0 <= at < deliveries.size
  claim runs_of(deliveries[..at + 1]) == runs_of(deliveries[..at]) + deliveries[at].ground.runs
  claim runs_of(deliveries)
    == runs_of(deliveries[..at]) + deliveries[at].ground.runs + runs_of(deliveries[at + 1..])
}

spec fn have_gained(after: [Patch], before: [Patch], delivery: Int, runs: [Run]) -> Bool {
  after.size == before.size
    and after.sum(patch => patch.size()) == before.sum(patch => patch.size()) + cell_count(runs)
    and every other: Int {
      cells_from(after, other)
        == cells_from(before, other) + if other == delivery { cell_count(runs) } else { 0 }
    }
    and every i in 0..after.size {
      identical(after[i].runs, before[i].runs)
        and after[i].has_rising_pieces(delivery)
        and every other: Int {
          after[i].cells_from(other)
            == before[i].cells_from(other)
              + if other == delivery { before[i].cells_among(runs) } else { 0 }
        }
    }
}

proof fn has_pieces_if_it_has_runs(patch: Patch, deliveries: [Delivery]) {
  require patch.counts(deliveries), patch.has_rising_pieces(deliveries.size - 1)
  require every run in patch.runs { runs_of(deliveries).has(run) }
  claim patch.pieces.is_empty() == (patch.runs.size == 0)

  if patch.pieces.first() is some(piece) { prove patch.cells_from(piece.delivery) > 0 }
  if patch.runs.first() is some(run) {
    prove every delivery in deliveries {
      if delivery.ground.runs.has(run) { patch.cells_among(delivery.ground.runs) > 0 }
    }
  }
}

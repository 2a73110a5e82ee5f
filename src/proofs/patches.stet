// The terms and lemmas that only the proofs in patches.stet use.
part of patches

spec fn with_label(runs: [Run], labels: [Size], label: Int) -> [Run] {
  claim every run in result {
    any at in 0..min(runs.size, labels.size) { runs[at] == run and labels[at] == label }
  }

  claim every at in 0..min(runs.size, labels.size) {
    if labels[at] == label { result.has(runs[at]) }
  }

  range_list(0, min(runs.size, labels.size)).filter(at => labels[at] == label).map(at => runs[at])
}

// There's a patch for each label, with the runs that have that label.
spec fn follow(patches: [Patch], runs: [Run], labels: [Size]) -> Bool {
  patches.size == labels.size and every label in 0..patches.size {
    identical(patches[label].runs, with_label(runs, labels, label))
  }
}

proof fn labels_name_patches(patches: [Patch], runs: [Run], labels: [Size]) {
  require follow(patches, runs, labels)
  claim every label in 0..patches.size {
    every at in 0..runs.size { patches[label].runs.has(runs[at]) == (labels[at] == label) }
  }
}

proof fn place_of_runs(deliveries: [Delivery], at: Int) {
  require 0 <= at < deliveries.size
  claim runs_of(deliveries[..at + 1]) == runs_of(deliveries[..at]) + deliveries[at].ground.runs
  claim runs_of(deliveries)
    == runs_of(deliveries[..at]) + deliveries[at].ground.runs + runs_of(deliveries[at + 1..])
}

spec fn have_gained(after: [Patch], before: [Patch], delivery: Int, runs: [Run]) -> Bool {
  after.size == before.size
    and after.sum(patch => patch.size()) == before.sum(patch => patch.size()) + cell_count(runs)
    and every other: Int {
      cells_from(after, other)
        == cells_from(before, other) + if other == delivery { cell_count(runs) } else { 0 }
    }
    and every i in 0..after.size {
      identical(after[i].runs, before[i].runs)
        and after[i].has_rising_pieces(delivery)
        and every other: Int {
          after[i].cells_from(other)
            == before[i].cells_from(other)
              + if other == delivery { before[i].cells_among(runs) } else { 0 }
        }
    }
}

proof fn has_pieces_if_it_has_runs(patch: Patch, deliveries: [Delivery]) {
  require patch.counts(deliveries), patch.has_rising_pieces(deliveries.size - 1)
  require every run in patch.runs { runs_of(deliveries).has(run) }
  claim patch.pieces.is_empty() == (patch.runs.size == 0)

  if patch.pieces.first() is some(piece) { prove patch.cells_from(piece.delivery) > 0 }
  if patch.runs.first() is some(run) {
    prove every delivery in deliveries {
      if delivery.ground.runs.has(run) { patch.cells_among(delivery.ground.runs) > 0 }
    }
  }
}

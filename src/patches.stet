// Groups an order's delivered cells into connected patches.
part proofs/patches

import graph
import ./grid { Run, cell_count }
import ./orders { Delivery }

// The cells of one patch that come from one scene. `delivery` is an index into the deliveries.
pub data Piece { delivery: Size, cells: CellCount }
pub type CellCount = Int where it >= 1

// Delivered cells that touch at a side or a corner, whichever scenes they come from. Corners count
// so that a thin diagonal strip, such as a pipeline, isn't charged a minimum for every cell.
// Only claims read `runs`, to say where the patch lies.
pub data Patch { pieces: List<Piece>, runs: ProofOnly<List<Run>> = proof_only([]) }

// The patches are the connected pieces of the ground that these runs cover.
pub spec fn are_patches(patches: [Patch], runs: [Run]) -> Bool {
  share_out(patches, runs) and touch_no_other(patches) and span_no_gap(patches, runs)
}

spec fn share_out(patches: [Patch], runs: [Run]) -> Bool {
  every patch in patches { patch.runs.size > 0 and patch.runs.all(run => runs.has(run)) }
    and every run in runs {
      any patch in patches { patch.runs.has(run) }
    }
}

spec fn touch_no_other(patches: [Patch]) -> Bool {
  every j in 0..patches.size {
    every i in 0..j { patches[i].is_clear_of(patches[j]) }
  }
}

spec fn Patch.is_clear_of(self, other: Patch) -> Bool {
  every a in @runs {
    every b in other.runs { not a.touches(b) }
  }
}

// A part of the ground that touches none of the rest has either all of a patch or none of it.
spec fn span_no_gap(patches: [Patch], runs: [Run]) -> Bool {
  every part: List<Run> {
    if is_cut_off(part, runs) {
      every patch in patches {
        every a in patch.runs {
          every b in patch.runs { part.has(a) == part.has(b) }
        }
      }
    }
  }
}

pub spec fn Patch.size(self) -> Int { @pieces.sum(piece => piece.cells) }

// The number of cells in those of the runs that belong to the patch.
pub spec fn Patch.cells_among(self, runs: [Run]) -> Int {
  runs.sum(run => if @runs.has(run) { run.width() } else { 0 })
}

// The patch has at most one piece from each delivery, and none from a later one than `last`.
pub spec fn Patch.has_rising_pieces(self, last: Int) -> Bool {
  every piece in @pieces { piece.delivery <= last } and every j in 0..@pieces.size {
    every i in 0..j { @pieces[i].delivery < @pieces[j].delivery }
  }
}

pub spec fn runs_of(deliveries: [Delivery]) -> [Run] {
  deliveries.flat_map(delivery => delivery.ground.runs)
}

// The number of cells that the patches have from one delivery.
pub spec fn cells_from(patches: [Patch], delivery: Int) -> Int {
  patches.sum(patch => patch.cells_from(delivery))
}

pub spec fn Patch.cells_from(self, delivery: Int) -> Int {
  @pieces.sum(piece => if piece.delivery == delivery { piece.cells } else { 0 })
}

// Returns the patches, each with its pieces in the order of the deliveries.
pub fn find(deliveries: [Delivery]) -> List<Patch> {
  proved require orders.are_apart(deliveries)
  claim are_patches(result, runs_of(deliveries))
  claim every patch in result {
    not patch.pieces.is_empty() and patch.has_rising_pieces(deliveries.size - 1)
  }

  claim every patch in result { patch.counts(deliveries) }
  claim every at in 0..deliveries.size {
    cells_from(result, at) == cell_count(deliveries[at].ground.runs)
  }

  claim result.sum(patch => patch.size()) == orders.delivered_count(deliveries)

  runs = deliveries.flat_map(delivery => copy delivery.ground.runs)
  proof no_runs_overlap(deliveries)
  labels = label_touching(runs)
  var patches = List.filled_by(labels.size, label => empty_patch(runs, labels, label)), first = 0
  for at, delivery in deliveries {
    invariant first == runs_of(deliveries[..at]).size
    invariant patches.sum(patch => patch.size()) == orders.delivered_count(deliveries[..at])
    invariant follow(patches, runs, labels)
    invariant every patch in patches { patch.has_rising_pieces(at - 1) }
    invariant every i in 0..deliveries.size {
      cells_from(patches, i) == if i < at { cell_count(deliveries[i].ground.runs) } else { 0 }
    }

    invariant every patch in patches {
      every i in 0..deliveries.size {
        patch.cells_from(i) == if i < at { patch.cells_among(deliveries[i].ground.runs) } else { 0 }
      }
    }

    proof place_of_runs(deliveries, at)
    end = first + delivery.ground.runs.size
    proof labels_name_patches(patches, runs, labels)
    add_delivery(edit patches, at, delivery.ground.runs, labels[first..end])
    first = end
  }

  prove every patch in patches { patch.pieces.is_empty() == (patch.runs.size == 0) } by {
    has_pieces_if_it_has_runs(patch, deliveries)
  }

  proof labels_make_patches(patches, runs, labels)
  patches.retain(patch => not patch.pieces.is_empty())
  patches
}

// The patch's pieces have the number of its cells that each delivery supplies.
pub spec fn Patch.counts(self, deliveries: [Delivery]) -> Bool {
  every at in 0..deliveries.size { @cells_from(at) == @cells_among(deliveries[at].ground.runs) }
}

fn empty_patch(runs: [Run], labels: [Size], label: Int) -> Patch {
  Patch { pieces: [], runs: proof_only(with_label(runs, labels, label)) }
}

// Adds each of a delivery's runs to the patch that its label names.
fn add_delivery(edit patches: List<Patch>, delivery: Size, runs: [Run], labels: [Size]) {
  proved require labels.size == runs.size,
    every patch in patches { patch.has_rising_pieces(delivery) }
  proved require every label in 0..patches.size {
    every at in 0..runs.size { patches[label].runs.has(runs[at]) == (labels[at] == label) }
  }

  claim have_gained(patches, old patches, delivery, runs)

  for at, run in runs {
    invariant have_gained(patches, old patches, delivery, runs[..at])

    patches[labels[at]].add(delivery, run.width())
  }
}

fn Patch.add(edit self, delivery: Size, cells: CellCount) {
  proved require @has_rising_pieces(delivery)
  claim @size() == (old self).size() + cells
  claim @has_rising_pieces(delivery), identical(@runs, old @runs)
  claim every other: Int {
    @cells_from(other) == (old self).cells_from(other) + if other == delivery { cells } else { 0 }
  }

  if @pieces.last() is some(last) and last.delivery == delivery {
    @pieces[@pieces.size - 1].cells += cells
  } else {
    @pieces.push(Piece { delivery, cells })
  }
}

// No run that's in `part` touches one that isn't.
spec fn is_cut_off(part: [Run], runs: [Run]) -> Bool {
  every a in runs {
    every b in runs {
      if a.touches(b) { part.has(a) == part.has(b) }
    }
  }
}

// Runs that touch have the same label, and no others do unless a chain of such runs joins them.
spec fn are_labels(labels: [Size], runs: [Run]) -> Bool {
  labels.size == runs.size
    and every label in labels { label < runs.size }
    and every i in 0..runs.size {
      every j in 0..runs.size {
        if runs[i].touches(runs[j]) { labels[i] == labels[j] }
      }
    }
    and every part: List<Run> {
      if is_cut_off(part, runs) {
        every i in 0..runs.size {
          every j in 0..runs.size {
            if labels[i] == labels[j] { part.has(runs[i]) == part.has(runs[j]) }
          }
        }
      }
    }
}

// Labels each run with the index of the first run in its patch. The runs may be in any order.
fn label_touching(runs: [Run]) -> List<Size> {
  proved require grid.have_no_overlap(runs)
  claim are_labels(result, runs)

  sorted = sorted_with_indexes(runs)
  var groups = graph.UnionFind.new(), first_near = 0
  for at, (run, index) in sorted {
    // Of the runs that are done, those that touch are joined, and none is joined across a gap.
    invariant are_done(groups, sorted, at), groups_span_no_gap(groups, runs)
    invariant if at < sorted.size {
      every i in 0..first_near {
        sorted[i].0.is_before(sorted[at].0.left - 1, sorted[at].0.y - 1)
      }
    }

    // Only the row below and the run to the left can touch this one, of those that are done.
    while sorted[first_near].0.is_before(run.left - 1, run.y - 1) {
      invariant every i in 0..first_near { sorted[i].0.is_before(run.left - 1, run.y - 1) }

      first_near += 1
    }

    for i, (below, other) in sorted[first_near..at] {
      invariant groups_span_no_gap(groups, runs), are_done(groups, sorted, at)
      invariant every k in first_near..first_near + i { are_joined(groups, sorted[k].1, index) }

      if below.y == run.y or below.left > run.right { break }
      join(edit groups, runs, index, other)
    }

    if at > 0 {
      (previous, other) = sorted[at - 1]
      if previous.y == run.y and previous.right == run.left {
        join(edit groups, runs, index, other)
      }
    }
  }

  groups.labels(runs.size)
}

fn sorted_with_indexes(runs: [Run]) -> List<(Run, Size)> {
  proved require grid.have_no_overlap(runs)
  claim every entry in result { entry.1 < runs.size and runs[entry.1] == entry.0 }
  claim every at in 0..runs.size {
    any entry in result { entry.1 == at }
  }

  claim every j in 0..result.size {
    every i in 0..j { result[i].0.is_before(result[j].0.left, result[j].0.y) }
  }

  var sorted = List.filled_by(runs.size, at => (runs[at], Size(at)))
  sorted.sort_by_int(((run, _)) => run.position())
  sorted
}

inline fn join(edit groups: graph.UnionFind, runs: [Run], a: Size, b: Size) {
  proved require a < runs.size,
    b < runs.size,
    runs[a].touches(runs[b]),
    groups_span_no_gap(groups, runs)
  claim groups_span_no_gap(groups, runs), are_joined(groups, a, b)
  claim every i: Size, j: Size {
    if are_joined(old groups, i, j) { are_joined(groups, i, j) }
  }

  _ = groups.union(a, b)
}

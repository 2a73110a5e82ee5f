import random
import ./grid { Cell, Region }
import ./samples { box }

// Returns each patch of an order with these outlines as its (delivery, cells) pairs, sorted.
fn patches_of(outlines: [Polygon], delivered: [List<Run>]) -> List<List<(Int, Int)>> {
  scene = samples.scene("s", 0, box(0, 0, 1, 1))
  var deliveries = List<Delivery>()
  for runs in delivered { deliveries.push(Delivery { scene, ground: Region.of(runs) }) }
  find(deliveries, layouts.lay_out(outlines).1)
    .map(patch => patch.pieces.map(piece => (Int(piece.delivery), Int(piece.cells))))
    .sorted()
}

// Each mark but a dot is a square that's ordered as a polygon of its own. A digit says which
// delivery has it, and a dash that none does.
fn drawn(rows: [Str]) -> List<List<(Int, Int)>> {
  var outlines = List<Polygon>(), delivered = List.filled(3, List<Run>())
  for y, row in rows {
    for x, mark in row.bytes {
      if mark != '.' { outlines.push(box(x, y, x + 1, y + 1)) }
      if mark.to_digit(10) is some(delivery) {
        delivered[delivery].push(Run { y, left: x, right: x + 1 })
      }
    }
  }

  patches_of(outlines, delivered)
}

test "nothing delivered makes no patches" {
  expect patches_of([], []).is_empty() and drawn(["-.-"]).is_empty()
}

test "polygons that touch at a corner are one patch, and a cell that isn't ordered parts them" {
  expect drawn(["0..", ".0.", "..0"]) == [[(0, 3)]]
  expect drawn(["..0", ".0.", "0.."]) == [[(0, 3)]]
  expect drawn(["0.0"]) == [[(0, 1)], [(0, 1)]]
  expect drawn(["0", ".", "0"]) == [[(0, 1)], [(0, 1)]]
}

test "delivered cells that don't touch are one patch if what was ordered joins them" {
  expect drawn(["0--1"]) == [[(0, 1), (1, 1)]]
}

test "a patch can span scenes, and a scene can span patches" {
  expect drawn(["1102..1"]) == [[(0, 1), (1, 2), (2, 1)], [(1, 1)]]
}

test "ordered arms that only meet further on are one patch, and an island is another" {
  expect drawn(["0.1.0", "0...0", "00000"]) == [[(0, 9)], [(1, 1)]]
}

type Source = Int where 0 <= it <= 2

test "patches match a flood fill of what was ordered" (
  marks: List<(samples.SmallRun, Source)>,
  seed: u64,
) {
  // Each mark is ordered and delivered. The order may have other polygons too.
  var rng = random.new(seed), source_of = Map<Cell, Int>()
  var outlines = each([], samples.scattered_polygons(edit rng))
  for (run, source) in marks {
    outlines.push(box(run.left, run.y, run.left + run.width, run.y + 1))
    for cell in samples.cells_of(samples.runs_of([run])) { source_of[cell] = source }
  }

  var delivered = List.filled(3, List<Run>())
  for cell, source in source_of {
    delivered[source].push(Run { y: cell.y, left: cell.x, right: cell.x + 1 })
  }

  expected = samples.ordered_patches(outlines).map(cells => {
    List
      .filled_by(
        3,
        source => (Int(source), Int(cells.count(cell => source_of.get(cell) == source))),
      )
      .filter(((_, count)) => count > 0)
  })

  expect patches_of(outlines, delivered)
    == expected.filter(pieces => not pieces.is_empty()).sorted()
}

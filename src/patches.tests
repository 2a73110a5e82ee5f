import ./grid { Cell, Region }
import ./samples { box }

// Returns each patch as its (delivery, cells) pairs, sorted. Each run was ordered as a polygon.
fn patches_of(grounds: [Region]) -> List<List<(Int, Int)>> {
  scene = samples.scene("s", 0, box(0, 0, 1, 1))
  var deliveries = List<Delivery>()
  for ground in grounds { deliveries.push(Delivery { scene, ground }) }
  outlines =
    grounds.flat_map(ground => ground.runs.map(run => box(run.left, run.y, run.right, run.y + 1)))
  find(deliveries, layouts.lay_out(outlines).1)
    .map(patch => patch.pieces.map(piece => (Int(piece.delivery), Int(piece.cells))))
    .sorted()
}

// Each digit is a cell of that delivery.
fn drawn(rows: [Str]) -> List<List<(Int, Int)>> {
  var runs = List.filled(3, List<Run>())
  for y, row in rows {
    for x, mark in row.bytes {
      if mark.to_digit(10) is some(delivery) {
        runs[delivery].push(Run { y, left: x, right: x + 1 })
      }
    }
  }

  patches_of(runs.map(each => Region.of(each)))
}

test "nothing delivered makes no patches" { expect patches_of([]).is_empty() }

test "cells that touch at a corner are one patch, and a gap of one cell makes two" {
  expect drawn(["0..", ".0.", "..0"]) == [[(0, 3)]]
  expect drawn(["..0", ".0.", "0.."]) == [[(0, 3)]]
  expect drawn(["0.0"]) == [[(0, 1)], [(0, 1)]]
  expect drawn(["0", ".", "0"]) == [[(0, 1)], [(0, 1)]]
}

test "a patch can span scenes, and a scene can span patches" {
  expect drawn(["1102..1"]) == [[(0, 1), (1, 2), (2, 1)], [(1, 1)]]
}

test "arms that only meet further on are one patch, and an island is another" {
  expect drawn(["0.1.0", "0...0", "00000"]) == [[(0, 9)], [(1, 1)]]
}

type Source = Int where 0 <= it <= 2

test "patches match a flood fill" (marks: List<(samples.SmallRun, Source)>) {
  var source_of = Map<Cell, Int>()
  for (run, source) in marks {
    for cell in samples.cells_of(samples.runs_of([run])) { source_of[cell] = source }
  }

  var runs = List.filled(3, List<Run>())
  for cell, source in source_of {
    runs[source].push(Run { y: cell.y, left: cell.x, right: cell.x + 1 })
  }

  expected = samples.flood_patches(source_of.keys()).map(cells => {
    List
      .filled_by(
        3,
        source => (Int(source), Int(cells.count(cell => source_of.get(cell) == source))),
      )
      .filter(((_, count)) => count > 0)
  })

  expect patches_of(runs.map(each => Region.of(each))) == expected.sorted()
}

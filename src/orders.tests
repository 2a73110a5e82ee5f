import ./samples { box, days_ago, order, scene, today }

// Returns the number of cells from each scene, and the number left unfilled.
fn filled(wish: Order, available: [Scene]) -> (List<(Text, Int)>, Int) {
  catalog = Catalog.of(available)
  var wanted = polygons.cells_of(wish.polygons)
  deliveries = wish.fill(edit wanted, catalog, today())
  (deliveries.map(delivery => (copy delivery.scene.id, delivery.ground.count())), wanted.count())
}

test "an older scene fills what the newest has under cloud" {
  available = [
    scene("old", 90, box(0, 0, 8, 10), [box(0, 0, 1, 1)]),
    scene("new", 2, box(0, 0, 6, 10), [box(0, 0, 3, 3)]),
    scene("hidden", 200, box(4, 4, 6, 6)),
  ]

  expect filled(order("o", [box(0, 0, 10, 10)]), available) == ([("new", 51), ("old", 28)], 21)
}

test "with no scenes, every cell is unfilled" {
  expect filled(order("o", [box(0, 0, 3, 3), box(2, 2, 4, 4)]), []) == ([], 12)
}

test "a newer scene that's too coarse is passed over" {
  ground = box(0, 0, 2, 2)
  wish = Order { ..order("o", [ground]), max_resolution_m: 0.5 }
  available = [
    scene("coarse", 1, ground, resolution_m: 0.501),
    scene("sharp", 9, ground, resolution_m: 0.5),
  ]

  expect filled(wish, available) == ([("sharp", 4)], 0)
}

test "an order's dates include both ends" {
  wish = Order { ..order("o", []), earliest: days_ago(20), latest: days_ago(10) }
  age = each(9, 10, 20, 21)
  expect wish.accepts(scene("s", age, box(0, 0, 1, 1)), today()) == (age is 10 | 20)
}

test "a scene from the future is never accepted" {
  wish = each(order("o", []), Order { ..order("o", []), latest: days_ago(-9000) })
  expect wish.accepts(scene("s", 0, box(0, 0, 1, 1)), today())
  expect not wish.accepts(scene("s", each(-1, -8000), box(0, 0, 1, 1)), today())
}

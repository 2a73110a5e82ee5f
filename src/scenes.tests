import ./samples { box, scene }

test "a scene is clear inside its footprint and outside its clouds" {
  cloudy = scene("s", 0, box(0, 0, 4, 4), [box(0, 0, 2, 2), box(1, 1, 3, 3), box(8, 0, 9, 1)])
  var wanted = polygons.cells_of([box(0, 0, 10, 4)])
  expect IndexedScene.of(cloudy).extract_clear(edit wanted).count() == 16 - 7
  expect wanted.count() == 40 - 9
}

test "a scene that only touches the edge has nothing to give" {
  var wanted = polygons.cells_of([box(4, 0, 8, 4)])
  expect IndexedScene.of(scene("s", 0, box(0, 0, 4, 4))).extract_clear(edit wanted).is_empty()
  expect wanted.count() == 16
}

test "the newest scene comes first, then the sharpest, then the first by id" {
  footprint = box(0, 0, 1, 1)
  catalog = Catalog.of([
    scene("old", 400, footprint, resolution_m: 0.3),
    scene("b", 5, footprint),
    scene("a", 5, footprint),
    scene("sharp", 5, footprint, resolution_m: 0.5),
    scene("new", 4, footprint, resolution_m: 10),
  ])

  expect catalog.entries.map(entry => entry.scene.id) == ["new", "sharp", "a", "b", "old"]
}

// Whole nights that are refused, and those that only just aren't.
import tasks
import ./grid
import ./nights { Night }
import ./orders { Order }
import ./ownership { Holding }
import ./polygons { Polygon }
import ./prices
import ./sample_nights {
  clear_scene, day, held, january, june, night_of, old_scene, plain, strip, summaries,
}
import ./samples { box, image_of, order, scene, shape }
import ./scenes { Scene }

// Prices an order in little memory, and returns the message if it's refused.
fn refusal_of(outlines: [Polygon]) -> Text? {
  night = night_of([], [order("o", outlines)])
  tasks.isolated(limits: tasks.Limits { cpu: :total(5s), memory: 1 << 26 }, () => {
    _ = night.price() catch problem { return some(problem.text()) }
    none
  })
}

type Halvings = Int where 0 <= it <= 14
type Spread = teeth | copies | side_by_side

test "a night with a mistake is refused" {
  small = order("o", [box(0, 0, 1, 1)])
  expect night_of([], [small, small]).price() fails :repeated_order("o")
  expect night_of([], [small], [january(), january()]).price() fails :repeated_scene("january")
  expect night_of([], [Order { ..small, license: "resale" }]).price() fails :unknown_license(
    "o",
    "resale",
  )

  expect night_of([], [small], cell_size_m: 4_000_000_000).price() fails :too_large("o")
}

test "an id that's repeated is refused, wherever the two are" {
  ids = each(["a", "a", "b", "c"], ["b", "a", "c", "a"], ["a", "b", "c", "a"], ["b", "c", "a", "a"])
  ground = box(0, 0, 1, 1)
  expect night_of([], ids.map(id => order(id, [ground]))).price() fails :repeated_order("a")

  scenes = ids.map(id => scene(id, 0, ground))
  expect night_of([], [], scenes).price() fails :repeated_scene("a")
}

test "an image whose license has no price refuses the night, even with no orders" {
  license = each("trial", "Internal")
  scene = each(june(), old_scene())
  holdings = [held(january(), "internal", strip(0, 1)), held(scene, license, strip(0, 1))]
  expect night_of(holdings, []).price() fails :unknown_held_license(customer, named)
    and customer == "acme"
    and named == license
}

test "an image that differs from tonight's scene refuses the night, even if it covers nothing" {
  scene = each(Scene { ..june(), date: day(2026, 6, 2) }, Scene { ..june(), resolution_m: 2 })
  holding = Holding { ..held(scene, "internal", strip(0, 1)), polygons: each([], [strip(0, 1)]) }
  expect night_of([holding], []).price() fails :mismatched_image("acme", "june")
}

test "images of a scene that isn't among tonight's needn't agree" {
  holdings = [1, 2].map(at => held(clear_scene("June", day(2016, 6, at)), "internal", strip(0, 1)))
  expect night_of(holdings, []).price().is_empty()
}

test "a holding in cells of another size refuses the night, whatever else it has" {
  size = each(1, 100, 999, 1001, Int.max_value())
  holding = Holding {
    customer: "zenith",
    polygons: each([], [strip(0, 1)]),
    image: each(none, image_of(june(), "internal"), image_of(old_scene(), "internal")),
    cell_size_m: size,
  }

  holdings = [held(january(), "internal", strip(0, 1)), holding]
  night = night_of(each(holdings, holdings.reversed()), each([], [plain("internal", strip(0, 4))]))
  expect night.price() fails problem
    and problem == nights.Problem.mismatched_cell_size("zenith", size, 1000)
}

test "a total is priced up to the last cent that fits, and refused beyond it" {
  minimum = prices.Money.units(Int.max_value())
  one_patch = order("one", [box(0, 0, 1, 1)])
  two_patches = order("two", [box(0, 0, 1, 1), box(2, 0, 3, 1)])
  expect night_of([], [one_patch], minimum: minimum).price()[0].total == minimum
  expect night_of([], [two_patches], minimum: minimum).price() fails :too_large("two")
}

test "an order with a wildly mistyped corner is named, and doesn't use up the memory" {
  message = refusal_of([shape([(0, 0), (100, 0), (100, 1_000_000_000), (0, 100)])])
  expect message is some(text) and text.starts_with(`order "o"`)
}

test "no way of spreading a billion rows over an order uses up the memory" (
  halvings: Halvings,
  spread: Spread,
  is_reversed: Bool,
) {
  count = Int(2).pow(halvings)
  height = 1_000_000_000 / count
  outlines: List<Polygon> = match spread {
    :teeth => [shape(List.filled_by(2 * count + 1, at => (at, at % 2 * height)))]
    :copies => List.filled(count, box(0, -height, 1, 0))
    :side_by_side => List.filled_by(count, at => box(2 * at, 0, 2 * at + 1, height))
  }

  message =
    refusal_of(if is_reversed { outlines.map(each => Polygon(each.reversed())) } else { outlines })
  expect message is some(text) and text.starts_with(`order "o"`)
}

test "an order is priced up to the night's limit on rows, however far apart they are" {
  far = grid.max_coordinate
  apart = [box(-far, -far, far, 3 - far), box(0, 0, 1, 5), box(0, far - 2, 1, far)]
  night = night_of([], [order("first", apart), order("second", apart, customer: "zenith")])
  expect Night { ..night, max_order_rows: 10 }.price().map(bill => bill.cells.billed) == [5, 5]
  expect Night { ..night, max_order_rows: 9 }.price() fails :too_many_rows("first")
}

test "both arms of a U count toward the limit on rows" {
  u = shape([(0, 0), (3, 0), (3, 4), (2, 4), (2, 1), (1, 1), (1, 4), (0, 4)])
  night = night_of([], [order("u", [u])], [january()])
  expect summaries(Night { ..night, max_order_rows: 7 })
    == ["9 billed, 0 owned, 0 unfilled, 1 patch: 9 january 90.00, total 90.00"]
  expect Night { ..night, max_order_rows: 6 }.price() fails :too_many_rows("u")
}

test "of several mistakes, the scenes' is named first, and the rows last" {
  resale = Order { ..plain("resale", strip(0, 4)), id: "o" }
  coarse = Scene { ..january(), resolution_m: 2 }
  holding = Holding { ..held(coarse, "trial", strip(0, 4)), cell_size_m: 100 }
  var night = Night {
    ..night_of([holding], [resale, resale], [january(), january()]),
    max_order_rows: 0,
  }

  expect night.price() fails :repeated_scene("january")

  night.scenes = [january()]
  expect night.price() fails :repeated_order("o")

  night.orders = [resale]
  expect night.price() fails :mismatched_cell_size("acme", 100, 1000)

  night.holdings[0].cell_size_m = 1000
  expect night.price() fails :unknown_held_license("acme", "trial")

  night.holdings = [held(coarse, "internal", strip(0, 4))]
  expect night.price() fails :mismatched_image("acme", "january")

  night.holdings = [held(january(), "internal", strip(0, 4))]
  expect night.price() fails :unknown_license("o", "resale")

  night.orders[0].license = "internal"
  expect night.price() fails :too_many_rows("o")
}

test "of two orders with mistakes, the one that's listed first is named" {
  (vast, resale) = (plain("internal", strip(0, 1)), plain("resale", strip(0, 1)))
  size = 4_000_000_000
  expect night_of([], [vast, resale], cell_size_m: size).price() fails :too_large("o0")
  expect night_of([], [resale, vast], cell_size_m: size).price() fails :unknown_license(
    "o0",
    "resale",
  )
}

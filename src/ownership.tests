import random
import ./indexes { max_leaf_corners, max_parts }
import ./samples { box }

// Returns how many cells of a 10 by 10 square the customer owns, and how many are left.
fn owned_and_left(ledger: Ledger, customer: Str) -> (Int, Int) {
  var wanted = polygons.cells_of([box(0, 0, 10, 10)])
  owned = remove_held(ledger.lots_near(customer, wanted), edit wanted)
  (owned, wanted.count())
}

test "a cell in several holdings is owned once, and only by their customer" {
  ledger = Ledger.of([
    Holding { customer: "acme", polygons: [box(-5, -5, 3, 3)] },
    Holding { customer: "zenith", polygons: [box(0, 0, 10, 5)] },
    Holding { customer: "acme", polygons: [box(2, 2, 4, 4), box(50, 50, 60, 60)] },
  ])

  expect owned_and_left(ledger, "acme") == (12, 88)
  expect owned_and_left(ledger, "zenith") == (50, 50)
  expect owned_and_left(ledger, "newcomer") == (0, 100)
}

test "ground that's added is owned from then on" {
  var ledger = Ledger.of([Holding { customer: "acme", polygons: [box(0, 0, 2, 10)] }])
  ledger.add("acme", none, polygons.cells_of([box(1, 0, 3, 10)]))
  ledger.add("zenith", none, polygons.cells_of([box(9, 9, 12, 12)]))
  expect owned_and_left(ledger, "acme") == (30, 70)
  expect owned_and_left(ledger, "zenith") == (1, 99)
}

test "every polygon of a holding counts, however many leaves and branches its index has" {
  leaf = max_leaf_corners / 4  // This many boxes fill a leaf.
  branch = max_parts * leaf
  count = each(0, 1, leaf - 1, leaf, leaf + 1, 775, branch - 1, branch, branch + 1)
  steps = List.filled_by(count, at => box(at, at, at + 1, at + 1))
  ledger = Ledger.of([Holding { customer: "acme", polygons: steps }])
  from = each(0, leaf - 1, leaf)
  var wanted = polygons.cells_of([box(from, from, 2 * branch, 2 * branch)])
  expect remove_held(ledger.lots_near("acme", wanted), edit wanted) == max(count - from, 0)
}

test "small and large charges come out of a tall order alike, in any sequence" (seed: u64) {
  var rng = random.new(seed), ledger = Ledger.of([])
  bought = List.filled_by(rng.below(30), _ => {
    (x, y) = (rng.below(12) - 2, rng.below(110) - 10)
    box(x, y, x + 1 + rng.below(3), y + 1 + rng.below([3, 30, 100][rng.below(3)]))
  })

  for polygon in bought { ledger.add("acme", none, polygons.cells_of([polygon])) }
  var wanted = polygons.cells_of([box(0, 0, 10, 100)]), expected = copy wanted
  owned = expected.extract(polygons.cells_of(bought)).count()
  expect remove_held(ledger.lots_near("acme", wanted), edit wanted) == owned
  expect samples.cells_of(wanted.runs) == samples.cells_of(expected.runs)
}

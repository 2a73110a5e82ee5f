// Turns an order's patches into a cost for each delivery, with a minimum for each patch.
part proofs/charges

import ./patches { Patch }
import ./prices { Money, Price, Rate, TooLarge, half_a_cent, one_cent }

// `imagery` is what the cells cost at their rate, and `top_up` is the charge's share of what it
// took to bring small patches up to the minimum.
pub data Cost { imagery: Price = 0, top_up: Price = 0 }

pub spec fn Cost.cents(self) -> Int { @imagery.units + @top_up.units }

spec fn has_rates(patch: Patch, rates: [Rate]) -> Bool { patch.has_rising_pieces(rates.size - 1) }

spec fn piece_cents(piece: patches.Piece, rates: [Rate]) -> Int {
  if piece.delivery < rates.size { rates[piece.delivery].cents(piece.cells) } else { 0 }
}

// What a patch's cells from one delivery cost at its rate.
pub spec fn imagery_cents(patch: Patch, rates: [Rate], delivery: Int) -> Int {
  if 0 <= delivery < rates.size { rates[delivery].cents(patch.cells_from(delivery)) } else { 0 }
}

// What a patch should cost: its imagery or the minimum, whichever is more.
pub spec fn patch_cents(patch: Patch, rates: [Rate], minimum: Price) -> Int {
  max(range_list(0, rates.size).sum(at => imagery_cents(patch, rates, at)), minimum.units)
}

spec fn shortfall(patch: Patch, rates: [Rate], minimum: Price) -> Int {
  max(minimum.units - patch.pieces.sum(piece => piece_cents(piece, rates)), 0)
}

pub fn add(a: Price, b: Price) -> Price {
  claim if succeeds { result == a + b } else { a.units + b.units > Int.max_value() }

  a.checked_add(b) else fail TooLarge {}
}

// Returns a cost for each piece. A top-up is shared by the number of cells.
fn patch_costs(patch: Patch, rates: [Rate], minimum: Price) -> List<Cost> {
  proved require has_rates(patch, rates), not patch.pieces.is_empty()
  claim if succeeds { result.size == patch.pieces.size }
  claim if succeeds {
    result.sum(cost => cost.cents()) == patch_cents(patch, rates, minimum)
  }

  claim if succeeds {
    every i in 0..result.size {
      result[i].imagery.units == piece_cents(patch.pieces[i], rates)
    }
  }

  // No piece's share of the top-up is a whole cent away from its share of the cells.
  claim if succeeds {
    every i in 0..result.size {
      error = result[i].top_up.units * patch.size()
        - shortfall(patch, rates, minimum) * patch.pieces[i].cells
      -patch.size() < error < patch.size()
    }
  }

  claim if fails { patch_cents(patch, rates, minimum) > Int.max_value() }

  proof pieces_add_up(patch, rates)
  var costs = List<Cost>(), imagery: Price = 0
  for at, piece in patch.pieces {
    invariant costs.size == at, every cost in costs { cost.top_up == 0 }
    invariant imagery.units == patch.pieces[..at].sum(done => piece_cents(done, rates))

    price = rates[piece.delivery].price(piece.cells)
    imagery = add(imagery, price)
    costs.push(Cost { imagery: price })
  }

  if imagery >= minimum { return costs }
  shares = (minimum - imagery).split_by_weights(patch.pieces.map(piece => Int(piece.cells)))
    else panic("a patch has cells")
  for at, share in shares {
    invariant costs.sum(cost => cost.cents())
      == imagery.units + shares[..at].sum(done => done.units)

    costs[at].top_up = share
  }

  costs
}

// Returns a cost for each delivery, given its rate.
pub fn by_delivery(all: [Patch], rates: [Rate], minimum: Price) -> List<Cost> {
  proved require every patch in all { has_rates(patch, rates) and not patch.pieces.is_empty() }
  claim if succeeds { result.size == rates.size }
  claim if succeeds {
    result.sum(cost => cost.cents()) == all.sum(patch => patch_cents(patch, rates, minimum))
  }

  claim if succeeds { result.sum(cost => cost.cents()) >= all.size * minimum.units }
  claim if succeeds {
    every at in 0..rates.size {
      result[at].imagery.units == all.sum(patch => imagery_cents(patch, rates, at))
    }
  }

  claim if fails {
    all.sum(patch => patch_cents(patch, rates, minimum)) > Int.max_value()
  }

  var totals = List.filled(rates.size, Cost {})
  for nth, patch in all {
    invariant totals.sum(cost => cost.cents())
      == all[..nth].sum(done => patch_cents(done, rates, minimum))

    proof pieces_by_delivery(patch, rates)
    spec earlier = totals
    costs = patch_costs(patch, rates, minimum)
    spec before = totals.sum(cost => cost.cents())
    for i, cost in costs {
      invariant totals.sum(each => each.cents()) == before + costs[..i].sum(done => done.cents())
      invariant every at in 0..rates.size {
        totals[at].imagery.units
          == earlier[at].imagery.units + cents_from(patch.pieces[..i], rates, at)
      }

      prove totals[patch.pieces[i].delivery].cents() <= totals.sum(each => each.cents())
      edit total = totals[patch.pieces[i].delivery]
      total = Cost {
        imagery: add(total.imagery, cost.imagery),
        top_up: add(total.top_up, cost.top_up),
      }
    }
  }

  totals
}

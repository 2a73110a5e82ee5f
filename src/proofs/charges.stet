// The terms and lemmas that only the proofs in charges.stet use.
part of charges

spec fn cents_from(pieces: [patches.Piece], rates: [Rate], delivery: Int) -> Int {
  pieces.sum(piece => if piece.delivery == delivery { piece_cents(piece, rates) } else { 0 })
}

// A patch has at most one piece from a delivery, so that delivery's price is rounded just once.
proof fn pieces_by_delivery(patch: Patch, rates: [Rate]) {
  require has_rates(patch, rates)
  claim every at in 0..rates.size {
    cents_from(patch.pieces, rates, at) == imagery_cents(patch, rates, at)
  } by {
    one_piece_at_most(patch.pieces, rates, at)
  }
}

proof fn one_piece_at_most(pieces: [patches.Piece], rates: [Rate], delivery: Int) {
  require 0 <= delivery < rates.size
  require every j in 0..pieces.size {
    every i in 0..j { pieces[i].delivery < pieces[j].delivery }
  }

  claim cents_from(pieces, rates, delivery)
    == rates[delivery].cents(pieces.sum(piece => if piece.delivery == delivery {
      piece.cells
    } else {
      0
    }))

  if pieces.last() is some(last) {
    before = pieces[..pieces.size - 1]
    one_piece_at_most(before, rates, delivery)
  }
}

proof fn pieces_add_up(patch: Patch, rates: [Rate]) {
  require has_rates(patch, rates)
  claim patch.pieces.sum(piece => piece_cents(piece, rates))
    == range_list(0, rates.size).sum(at => imagery_cents(patch, rates, at))

  pieces_by_delivery(patch, rates)
  prove every piece in patch.pieces {
    piece_cents(piece, rates) == range_list(0, rates.size)
      .sum(at => if piece.delivery == at { piece_cents(piece, rates) } else { 0 })
  } by {
    sum_differs_at(
      range_list(0, rates.size),
      piece.delivery,
      at => if piece.delivery == at { piece_cents(piece, rates) } else { 0 },
      _ => 0,
    )
  }

  sum_by_rows_or_columns(
    patch.pieces,
    range_list(0, rates.size),
    (piece, at) => if piece.delivery == at { piece_cents(piece, rates) } else { 0 },
    piece => piece_cents(piece, rates),
    at => imagery_cents(patch, rates, at),
  )
}

// Besides its cells at the dearest rate, a patch adds at most a minimum, and half a cent of
// rounding for each delivery. Amounts are in the units of `one_cent`.
proof fn patch_is_capped(patch: Patch, rates: [Rate], minimum: Price, dearest: Int) {
  require has_rates(patch, rates), dearest >= 0, every rate in rates { rate.is_at_most(dearest) }
  claim (patch_cents(patch, rates, minimum) - minimum.units) * one_cent
    <= dearest * patch.size() + half_a_cent * min(patch.size(), rates.size)

  pieces_add_up(patch, rates)
  pieces_are_capped(patch.pieces, rates, dearest, rates.size)
}

proof fn pieces_are_capped(pieces: [patches.Piece], rates: [Rate], dearest: Int, end: Int) {
  require 0 <= end <= rates.size, every rate in rates { rate.is_at_most(dearest) }
  require every piece in pieces { piece.delivery < end }
  require every j in 0..pieces.size {
    every i in 0..j { pieces[i].delivery < pieces[j].delivery }
  }

  claim pieces.size <= min(end, pieces.sum(piece => piece.cells))
  claim pieces.sum(piece => piece_cents(piece, rates)) * one_cent
    <= dearest * pieces.sum(piece => piece.cells) + half_a_cent * pieces.size

  if pieces.last() is some(last) {
    pieces_are_capped(pieces[..pieces.size - 1], rates, dearest, last.delivery)
    prices.cents_are_capped(rates[last.delivery], dearest, last.cells)
  }
}

pub proof fn patches_are_capped(all: [Patch], rates: [Rate], minimum: Price, dearest: Int) {
  require every patch in all { has_rates(patch, rates) and not patch.pieces.is_empty() }
  require dearest >= 0, every rate in rates { rate.is_at_most(dearest) }

  spec cells = all.sum(patch => patch.size())
  claim all.size <= cells
  claim (all.sum(patch => patch_cents(patch, rates, minimum)) - all.size * minimum.units) * one_cent
    <= dearest * cells + half_a_cent * min(cells, all.size * rates.size)

  if all.last() is some(last) {
    patches_are_capped(all[..all.size - 1], rates, minimum, dearest)
    patch_is_capped(last, rates, minimum, dearest)
  }
}

// The lemmas that only the proofs in nights.stet use.
part of nights

spec fn Night.agrees_with_all(self, priced: [Bill]) -> Bool {
  priced.size == @orders.size
    and every i in 0..priced.size { @agrees_with(priced[i], @orders[i], priced[..i]) }
}

// A held image of the scene that's billed is as acceptable as that scene. So if its license were
// wide enough, it would have served the order.
proof fn held_cells_are_only_upgraded(night: Night, priced: [Bill], at: Int) {
  require night.has_no_mistake(), night.agrees_with_all(priced), 0 <= at < priced.size
  claim every image: Image, cell: Cell {
    if night.holds(priced[..at], priced[at].customer, image, cell) {
      priced[at].only_upgrades(image, cell, night.prices)
    }
  }

  prove every image: Image, cell: Cell {
    if night.holds(priced[..at], priced[at].customer, image, cell) {
      every scene in night.scenes { not image.contradicts(scene) }
    }
  }
}

// Any cell that the repeat could be billed for was billed to the first order, whose image serves
// it.
proof fn repeat_bills_nothing(night: Night, priced: [Bill], first: Int, again: Int) {
  require night.agrees_with_all(priced), 0 <= first < again < priced.size
  require night.orders[again].repeats(night.orders[first])
  claim priced[again].charges.is_empty()

  if priced[again].charges.first() is some(charge) {
    cell = Cell { x: charge.ground.runs[0].left, y: charge.ground.runs[0].y }
    prove priced[again].bills(cell)
    prove not night.is_owned(cell, night.orders[again], priced[..again])
    prove not night.is_owned(cell, night.orders[first], priced[..first])
    prove priced[first].bills(cell)
    prove priced[first].uses_best_scenes(night.orders[first], night.scenes, night.date)
    sold = priced[first].charges.first_where(each => each.ground.has(cell)) else return
    image = priced[first].image_of(sold)
    prove night.holds(priced[..again], night.orders[again].customer, image, cell)
  }
}

// Decides which cells of an order are already owned, and which scene supplies each of the others.
import time
import ./deliveries { Delivery, are_apart, are_ranked, delivered_count, is_delivered }
import ./grid { Cell, Region, cell_count }
import ./images { Image }
import ./orders { Order }
import ./ownership { Ledger, Lot }
import ./prices { PriceList }
import ./scenes { Catalog }

// `upgradable` has the customer's lots over the order that don't serve it.
pub data Supply {
  deliveries: List<Delivery>,
  already_owned: Int,
  unfilled: Region,
  upgradable: List<read Lot>,
}

// Divides the wanted cells into those that are owned, delivered and unfilled.
internal fn supply(
  order: Order,
  take wanted: Region,
  ledger: Ledger,
  catalog: Catalog,
  price_list: PriceList,
  today: time.Date,
) -> Supply {
  from ledger, catalog, order
  claim every delivery in result.deliveries {
    catalog.scenes().has(delivery.scene)
      and delivery.upgraded_from is none
      and not delivery.ground.is_empty()
      and every cell: Cell {
        if delivery.ground.has(cell) {
          order.is_best(cell, delivery.scene, catalog.scenes(), today)
        }
      }
  }

  claim every cell: Cell {
    is_wanted =
      (old wanted).has(cell) and not ledger.owns(order, cell, catalog.scenes(), price_list, today)
    has_scene = any scene in catalog.scenes() { order.can_fill(cell, scene, today) }
    is_delivered(result.deliveries, cell) == (is_wanted and has_scene)
      and result.unfilled.has(cell) == (is_wanted and not has_scene)
  }

  claim are_apart(result.deliveries), are_ranked(result.deliveries)
  claim result.already_owned >= 0
  claim result.already_owned + delivered_count(result.deliveries) + cell_count(result.unfilled.runs)
    == cell_count((old wanted).runs)
  claim every delivery in result.deliveries {
    every image: Image, cell: Cell {
      if delivery.ground.has(cell) and image.scene == delivery.scene.id {
        ownership.any_holds_image(result.upgradable, image, cell)
          == ledger.holds(order.customer, image, cell)
      }
    }
  }

  lots = ledger.lots_near(order.customer, wanted)
  serving = lots.filter(lot => images.serves(lot.image, order, price_list, today))
  upgradable = lots.filter(lot => not images.serves(lot.image, order, price_list, today))
  (deliveries, already_owned) = if order.refresh {
    // What's owned depends on each cell's scene, so the scenes are chosen first.
    (newer, up_to_date) = remove_up_to_date(order.fill(edit wanted, catalog, today), serving)
    (newer, up_to_date + ownership.remove_held(serving, edit wanted))
  } else {
    owned = ownership.remove_held(serving, edit wanted)
    (order.fill(edit wanted, catalog, today), owned)
  }

  wanted.trim()  // What's left is kept in the bill.
  Supply { deliveries, already_owned, unfilled: wanted, upgradable }
}

// The delivery has the cell, and its scene replaces every lot there.
spec fn is_left(cell: Cell, delivery: Delivery, lots: [read Lot]) -> Bool {
  delivery.ground.has(cell) and every lot in lots {
    if lot.has(cell) { images.would_replace(delivery.scene, lot.image) }
  }
}

spec fn is_rest_of(part: Delivery, whole: Delivery, lots: [read Lot]) -> Bool {
  identical(part.scene, whole.scene)
    and not part.ground.is_empty()
    and every cell: Cell { part.ground.has(cell) == is_left(cell, whole, lots) }
}

// Takes the cells of the lots that its scene doesn't replace out of each delivery. Returns the
// deliveries that have cells left, and how many cells were taken out.
fn remove_up_to_date(take deliveries: List<Delivery>, lots: [read Lot]) -> (List<Delivery>, Int) {
  proved require are_apart(deliveries), are_ranked(deliveries)
  claim every part in result.0 {
    part.upgraded_from is none and any whole in old deliveries { is_rest_of(part, whole, lots) }
  }

  claim every cell: Cell {
    is_delivered(result.0, cell) == any whole in old deliveries { is_left(cell, whole, lots) }
  }

  claim are_apart(result.0), are_ranked(result.0)
  claim result.1 >= 0 and result.1 + delivered_count(result.0) == delivered_count(old deliveries)

  var kept = List<Delivery>(), removed = 0
  for at, delivery in take deliveries {
    invariant every part in kept {
      part.upgraded_from is none
        and any whole in (old deliveries)[..at] { is_rest_of(part, whole, lots) }
    }

    var ground = take delivery.ground
    current = lots.filter(lot => not images.replaces(delivery.scene, lot.image))
    removed += ownership.remove_held(current, edit ground)
    ground.trim()  // What's left is kept in the bill.
    if not ground.is_empty() { kept.push(Delivery { scene: delivery.scene, ground }) }
  }

  (kept, removed)
}

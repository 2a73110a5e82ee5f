// Finds the delivered cells that the customer already holds in the same scene, under a narrower
// license.
import ./deliveries {
  Delivery, are_apart, are_in_order, are_ranked, delivered_count, is_delivered, is_listed_before,
  is_part_of,
}
import ./grid { Cell, Region, cell_count }
import ./images { Image }
import ./ownership { Lot }
import ./prices { PriceList }

// The wider license ranks higher, and then the one whose name sorts first.
pub spec fn outranks(license: Str, other: Str, price_list: PriceList) -> Bool {
  price_list.width(license) > price_list.width(other)
    or (price_list.width(license) == price_list.width(other) and license < other)
}

// `license` ranks highest of those under which a cell is held in this scene, or is none if there
// are none. `is_held` says which images the cell is held in.
pub spec fn is_widest_held(
  license: Text?,
  scene: Str,
  price_list: PriceList,
  is_held: fn(Image) -> Bool,
) -> Bool {
  name = license else return every image: Image { not (is_held(image) and image.scene == scene) }
  any image: Image {
    is_held(image) and image.scene == scene and image.license == name
  }
    and every image: Image {
      if is_held(image) and image.scene == scene { not outranks(image.license, name, price_list) }
    }
}

pub spec fn is_upgraded_rightly(
  delivery: Delivery,
  lots: [read Lot],
  price_list: PriceList,
) -> Bool {
  every cell: Cell {
    if delivery.ground.has(cell) {
      is_widest_held(
        delivery.upgraded_from,
        delivery.scene.id,
        price_list,
        image => ownership.any_holds_image(lots, image, cell),
      )
    }
  }
}

// Divides each delivery by the license that its cells are upgraded from. The lots' licenses have to
// be on the price list.
internal fn divide(
  take deliveries: List<Delivery>,
  lots: [read Lot],
  price_list: PriceList,
) -> List<Delivery> {
  proved require are_apart(deliveries), are_ranked(deliveries)
  proved require every delivery in deliveries {
    delivery.upgraded_from is none and not delivery.ground.is_empty()
  }

  claim every part in result {
    any whole in old deliveries { is_part_of(part, whole) }
  }

  claim every part in result { is_upgraded_rightly(part, lots, price_list) }
  claim every cell: Cell {
    is_delivered(result, cell) == is_delivered(old deliveries, cell)
  }

  claim delivered_count(result) == delivered_count(old deliveries)
  claim are_apart(result), are_in_order(result)

  by_scene = lots.group_by(lot => lot.image?.scene)
  var divided = List<Delivery>()
  for at, delivery in take deliveries {
    invariant every part in divided {
      any whole in (old deliveries)[..at] { is_part_of(part, whole) }
    }

    invariant every part in divided { is_upgraded_rightly(part, lots, price_list) }

    if by_scene.get(delivery.scene.id) is some(held) {
      prove every image: Image, cell: Cell {
        if image.scene == delivery.scene.id {
          ownership.any_holds_image(held, image, cell)
            == ownership.any_holds_image(lots, image, cell)
        }
      }

      divided.append(parts_of(delivery, held, price_list))
    } else {
      prove is_upgraded_rightly(delivery, lots, price_list)
      divided.push(delivery)
    }
  }

  divided
}

// Returns the full-price cells, and then the upgrades by license name.
fn parts_of(take delivery: Delivery, lots: [read Lot], price_list: PriceList) -> List<Delivery> {
  proved require delivery.upgraded_from is none
  proved require every lot in lots {
    lot.image is some(image) and image.scene == delivery.scene.id
  }

  claim every part in result { is_part_of(part, old delivery) }
  claim every part in result { is_upgraded_rightly(part, lots, price_list) }
  claim every cell: Cell {
    is_delivered(result, cell) == (old delivery).ground.has(cell)
  }

  claim delivered_count(result) == cell_count((old delivery).ground.runs)
  claim are_apart(result), are_in_order(result)

  var parts = List<Delivery>()
  licenses = ranked_licenses(lots, price_list)
  for at, license in licenses {
    invariant identical(delivery.scene, (old delivery).scene), delivery.upgraded_from is none
    invariant every cell: Cell {
      delivery.ground.has(cell)
        == ((old delivery).ground.has(cell) and not is_delivered(parts, cell))
    }

    // What's left isn't held under any license that's done.
    invariant every cell: Cell {
      if delivery.ground.has(cell) {
        every done in licenses[..at] { not is_held_under(lots, done, cell) }
      }
    }

    invariant every part in parts { is_part_of(part, old delivery) }
    invariant every part in parts { is_upgraded_rightly(part, lots, price_list) }
    invariant every part in parts {
      any done in licenses[..at] { part.upgraded_from == done }
    }

    invariant delivered_count(parts) + cell_count(delivery.ground.runs)
      == cell_count((old delivery).ground.runs)
    invariant are_apart(parts), parts.all_distinct(part => part.upgraded_from)

    ground = extract_held(lots, license, edit delivery.ground)
    if ground.is_empty() { continue }
    prove ground.has(Cell { x: ground.runs[0].left, y: ground.runs[0].y })
    part = Delivery { scene: delivery.scene, ground, upgraded_from: license }
    prove is_upgraded_rightly(part, lots, price_list)
    parts.push(part)
  }

  prove is_upgraded_rightly(delivery, lots, price_list)
  if not delivery.ground.is_empty() { parts.push(delivery) }
  prove are_apart(parts) and parts.all_distinct(part => part.upgraded_from)
  parts.sort_with((a, b) => is_listed_before(a.upgraded_from, b.upgraded_from))
  parts
}

// Returns the lots' licenses, with the highest ranking first.
fn ranked_licenses(lots: [read Lot], price_list: PriceList) -> List<Text> {
  claim every lot in lots {
    if lot.image is some(image) { result.has(image.license) }
  }

  claim every j in 0..result.size {
    every i in 0..j { not outranks(result[j], result[i], price_list) }
  }

  var names = lots.filter_map(lot => lot.image?.license)
  names.sort()
  names.dedup()
  names.sorted_by(name => (-price_list.licenses[name].units, name[..]))
}

spec fn is_held_under(lots: [read Lot], license: Str, cell: Cell) -> Bool {
  any lot in lots {
    lot.image is some(image) and image.license == license and lot.has(cell)
  }
}

// Removes the cells that are held under this license from `ground`, and returns them.
fn extract_held(lots: [read Lot], license: Str, edit ground: Region) -> Region {
  claim every cell: Cell {
    result.has(cell) == ((old ground).has(cell) and is_held_under(lots, license, cell))
  }

  claim every cell: Cell {
    ground.has(cell) == ((old ground).has(cell) and not is_held_under(lots, license, cell))
  }

  claim cell_count(result.runs) + cell_count(ground.runs) == cell_count((old ground).runs)

  held = ownership.cells_near(lots.filter(lot => lot.image?.license == license), ground)
  extracted = ground.extract(held)
  ground.trim()  // What's left may be kept in the bill.
  extracted
}

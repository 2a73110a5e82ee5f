// Finds the delivered cells that the customer already holds in the same scene, under a narrower
// license.
import ./grid { Cell, Region, cell_count }
import ./images { Image }
import ./orders { Delivery }
import ./ownership { Lot }
import ./prices { PriceList }

// The wider license ranks higher, and then the one whose name sorts first.
pub spec fn outranks(license: Str, other: Str, price_list: PriceList) -> Bool {
  price_list.width(license) > price_list.width(other)
    or (price_list.width(license) == price_list.width(other) and license < other)
}

// `license` ranks highest of those under which a cell is held in this scene, or is none if there
// are none. `is_held` says which images the cell is held in.
pub spec fn is_widest_held(
  license: Text?,
  scene: Str,
  price_list: PriceList,
  is_held: fn(Image) -> Bool,
) -> Bool {
  name = license else return every image: Image { not (is_held(image) and image.scene == scene) }
  any image: Image {
    is_held(image) and image.scene == scene and image.license == name
  }
    and every image: Image {
      if is_held(image) and image.scene == scene { not outranks(image.license, name, price_list) }
    }
}

// Divides each delivery by the license that its cells are upgraded from. The lots' licenses have to
// be on the price list.
internal fn divide(
  take deliveries: List<Delivery>,
  lots: [read Lot],
  price_list: PriceList,
) -> List<Delivery> {
  by_scene = lots.group_by(lot => lot.image?.scene)
  var divided = List<Delivery>()
  for delivery in take deliveries {
    if by_scene.get(delivery.scene.id) is some(held) {
      divided.append(parts_of(delivery, held, price_list))
    } else {
      divided.push(delivery)
    }
  }

  divided
}

// Returns the full-price cells, and then the upgrades by license name. The lots are all of the
// delivery's scene.
fn parts_of(take delivery: Delivery, lots: [read Lot], price_list: PriceList) -> List<Delivery> {
  var parts = List<Delivery>()
  for license in ranked_licenses(lots, price_list) {
    ground = extract_held(lots.filter(lot => lot.image?.license == license), edit delivery.ground)
    if ground.is_empty() { continue }
    parts.push(Delivery { scene: delivery.scene, ground, upgraded_from: license })
  }

  if not delivery.ground.is_empty() { parts.push(delivery) }
  parts.sort_with((a, b) => is_listed_before(a.upgraded_from, b.upgraded_from))
  parts
}

// The full price comes first, and then the upgrades by license name.
pub fn is_listed_before(upgraded_from: Text?, other: Text?) -> Bool {
  second = other else return false
  first = upgraded_from else return true
  first < second
}

// Returns the lots' licenses, with the highest ranking first.
fn ranked_licenses(lots: [read Lot], price_list: PriceList) -> List<Text> {
  var names = lots.filter_map(lot => lot.image?.license)
  names.sort()
  names.dedup()
  names.sorted_by(name => (-price_list.licenses[name].units, name[..]))
}

// Removes the cells of these lots from `ground`, and returns them.
fn extract_held(lots: [read Lot], edit ground: Region) -> Region {
  var unheld = copy ground
  _ = ownership.remove_held(lots, edit unheld)
  var held = replace(edit ground, Region.empty())
  ground = held.extract(unheld)
  held.trim()
  held
}

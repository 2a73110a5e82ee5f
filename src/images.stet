// The imagery that a customer holds a license for.
import time
import ./grid { Cell }
import ./orders { Order }
import ./prices { PriceList }
import ./scenes { Resolution, Scene }

// `scene` is an id, which needn't be among tonight's.
pub data Image { scene: Text, date: time.Date, resolution_m: Resolution, license: Text }

// The image has the scene's id, but another date or resolution.
pub spec fn Image.contradicts(self, scene: Scene) -> Bool {
  @scene == scene.id and (@date != scene.date or @resolution_m != scene.resolution_m)
}

// A holding with no image serves any order. One with an image serves an order that would accept it,
// and whose license isn't wider.
pub spec fn would_serve(
  held: Image?,
  order: Order,
  price_list: PriceList,
  today: time.Date,
) -> Bool {
  image = held else return true
  not order.rules_out(image.date, image.resolution_m, today)
    and price_list.width(order.license) <= price_list.width(image.license)
}

// Both licenses have to be on the price list.
internal fn serves(held: Image?, order: Order, price_list: PriceList, today: time.Date) -> Bool {
  claim result == would_serve(held, order, price_list, today)

  image = held else return true
  order.allows(image.date, image.resolution_m, today)
    and price_list.licenses[order.license] <= price_list.licenses[image.license]
}

// A refresh order would be sold the scene in place of this holding. It never goes backward, never
// sells a picture of the same day that's no sharper, and never sells the very scene that's held. A
// holding with no image has no date to go by.
pub spec fn would_replace(scene: Scene, held: Image?) -> Bool {
  held is some(image)
    and not (image.date > scene.date)
    and not (image.date == scene.date and image.resolution_m <= scene.resolution_m)
    and image.scene != scene.id
}

internal fn replaces(scene: Scene, held: Image?) -> Bool {
  claim result == would_replace(scene, held)

  image = held else return false
  if image.scene == scene.id { return false }
  if image.date == scene.date {
    scene.resolution_m < image.resolution_m
  } else {
    image.date < scene.date
  }
}

// A holding over this cell makes it already owned. It has to serve the order, and if that's a
// refresh order, the cell's best scene mustn't replace it.
pub spec fn would_own(
  held: Image?,
  cell: Cell,
  order: Order,
  scenes: [Scene],
  price_list: PriceList,
  today: time.Date,
) -> Bool {
  would_serve(held, order, price_list, today)
    and not (order.refresh and any scene in scenes {
      order.is_best(cell, scene, scenes, today) and would_replace(scene, held)
    })
}

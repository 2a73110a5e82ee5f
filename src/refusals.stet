// The mistakes that refuse a night. The first that's found is the one that's named.
part of nights

// Why a night can't be priced. Each case holds an id or a customer.
pub type Problem =
  | repeated_scene(Text)
  | repeated_order(Text)
  | unknown_license(order: Text, license: Text)
  | unknown_held_license(customer: Text, license: Text)
  | mismatched_image(customer: Text, scene: Text)
  | mismatched_cell_size(customer: Text, held: CellSize, tonight: CellSize)
  | too_many_rows(order: Text)
  | too_large(order: Text)

pub Problem is Shown {
  fn text(self) -> Text {
    match self {
      :repeated_scene(id) => "two scenes have the id \"{id}\""
      :repeated_order(id) => "two orders have the id \"{id}\""
      :unknown_license(order, license) =>
        "order \"{order}\": the license \"{license}\" has no price"
      :unknown_held_license(customer, license) =>
        "customer \"{customer}\": the held license \"{license}\" has no price"
      :mismatched_image(customer, scene) =>
        "customer \"{customer}\": the held scene \"{scene}\" has another date or resolution tonight"
      :mismatched_cell_size(customer, held, tonight) =>
        "customer \"{customer}\": a holding is in {held} m cells, but tonight's are {tonight} m"
      :too_many_rows(order) => "order \"{order}\": its polygons span more rows than max_order_rows"
      :too_large(order) => "order \"{order}\": its area or its price is too large to work out"
    }
  }
}

fn Night.check_ids(self) fails Problem {
  claim if succeeds {
    @scenes.all_distinct(scene => scene.id) and @orders.all_distinct(order => order.id)
  }

  claim if fails problem { @has_problem(problem) }

  if first_repeat(@scenes.map(scene => copy scene.id)) is some(id) {
    fail Problem.repeated_scene(id)
  }

  if first_repeat(@orders.map(order => copy order.id)) is some(id) {
    fail Problem.repeated_order(id)
  }
}

fn first_repeat(ids: [Text]) -> Text? {
  claim if result is some(id) { is_repeated(ids, id) } else { ids.all_distinct(id => id) }

  var seen = Set<Text>()
  for at, id in ids {
    invariant every other: Text { seen.has(other) == ids[..at].has(other) }

    if not seen.add(id) { return id }
  }

  none
}

fn Night.check_holdings(self) fails Problem {
  proved require @scenes.all_distinct(scene => scene.id)
  claim if succeeds {
    every holding in @holdings {
      @matches_image(holding.image) and @matches_cell_size(holding)
    }
  }

  claim if fails problem { @has_problem(problem) }

  var positions = Map<Text, Size>()
  for at, scene in @scenes {
    invariant every id, position in positions { position < at and @scenes[position].id == id }
    invariant every i in 0..at { positions.get(@scenes[i].id) == i }

    positions[scene.id] = at
  }

  for holding in @holdings {
    if holding.cell_size_m is some(held) and held != @prices.cell_size_m {
      fail Problem.mismatched_cell_size(holding.customer, held, @prices.cell_size_m)
    }

    image = holding.image else continue
    if not @prices.licenses.has(image.license) {
      fail Problem.unknown_held_license(holding.customer, image.license)
    }

    scene = @scenes[positions.get(image.scene) else continue]
    if image.date != scene.date or image.resolution_m != scene.resolution_m {
      fail Problem.mismatched_image(holding.customer, image.scene)
    }
  }
}

// Returns the multiplier for the order's license. Whether an order is too large only shows as it's
// priced, so each is checked in its turn, and an earlier order's mistake is named first.
fn Night.check_order(self, order: Order) -> Multiplier fails Problem {
  proved require @orders.has(order)
  claim if succeeds {
    @prices.licenses.get(order.license) == result
      and polygons.rows_climbed(order.polygons) <= @max_order_rows
  }

  claim if fails problem { @has_problem(problem) }

  license =
    @prices.licenses.get(order.license) else fail Problem.unknown_license(order.id, order.license)
  if polygons.rows_climbed(order.polygons) > @max_order_rows {
    fail Problem.too_many_rows(order.id)
  }

  license
}

spec fn Night.has_no_mistake(self) -> Bool {
  @scenes.all_distinct(scene => scene.id)
    and @orders.all_distinct(order => order.id)
    and every order in @orders { @prices.licenses.has(order.license) }
    and every order in @orders { polygons.rows_climbed(order.polygons) <= @max_order_rows }
    and every holding in @holdings {
      @matches_image(holding.image) and @matches_cell_size(holding)
    }
}

spec fn Night.matches_cell_size(self, holding: Holding) -> Bool {
  holding.cell_size_m is none or holding.cell_size_m == @prices.cell_size_m
}

// The image's license has a price, and none of tonight's scenes has its id with other details.
spec fn Night.matches_image(self, held: Image?) -> Bool {
  image = held else return true
  @prices.licenses.has(image.license) and every scene in @scenes { not image.contradicts(scene) }
}

spec fn Night.has_problem(self, problem: Problem) -> Bool {
  match problem {
    :repeated_scene(id) => is_repeated(@scenes.map(scene => scene.id), id)
    :repeated_order(id) => is_repeated(@orders.map(order => order.id), id)
    :unknown_license(id, license) => not @prices.licenses.has(license)
      and any order in @orders { order.id == id and order.license == license }
    :unknown_held_license(customer, license) => not @prices.licenses.has(license)
      and any holding in @holdings {
        holding.customer == customer and holding.image is some(image) and image.license == license
      }
    :mismatched_image(customer, id) => any holding in @holdings {
      holding.customer == customer
        and holding.image is some(image)
        and any scene in @scenes { scene.id == id and image.contradicts(scene) }
    }
    :mismatched_cell_size(customer, held, tonight) => tonight == @prices.cell_size_m
      and held != tonight
      and any holding in @holdings { holding.customer == customer and holding.cell_size_m == held }
    :too_many_rows(id) => any order in @orders {
      order.id == id and polygons.rows_climbed(order.polygons) > @max_order_rows
    }
    :too_large(id) => any order in @orders {
      order.id == id
        and @prices.licenses.get(order.license) is some(license)
        and @prices.may_overflow(bills.ordered_count(order), license)
    }
  }
}

spec fn is_repeated(ids: [Text], id: Str) -> Bool {
  any j in 0..ids.size {
    any i in 0..j { ids[i] == id and ids[j] == id }
  }
}

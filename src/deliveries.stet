// The cells that each scene supplies to an order, and the terms that claims about them share.
import ./grid { Cell, Region, Run, cell_count }
import ./scenes { Scene }

// The cells that one scene supplies to an order, at full price or as an upgrade from one license.
pub data Delivery { scene: read Scene, ground: Region, upgraded_from: Text? = none }

pub spec fn is_delivered(deliveries: [Delivery], cell: Cell) -> Bool {
  any delivery in deliveries { delivery.ground.has(cell) }
}

pub spec fn delivered_count(deliveries: [Delivery]) -> Int {
  deliveries.sum(delivery => cell_count(delivery.ground.runs))
}

pub spec fn runs_of(deliveries: [Delivery]) -> [Run] {
  deliveries.flat_map(delivery => delivery.ground.runs)
}

// No cell is in two of the deliveries.
pub spec fn are_apart(deliveries: [Delivery]) -> Bool {
  every j in 0..deliveries.size {
    every i in 0..j { grid.are_apart(deliveries[i].ground, deliveries[j].ground) }
  }
}

// The part has some of the whole's cells, from the same scene.
pub spec fn is_part_of(part: Delivery, whole: Delivery) -> Bool {
  identical(part.scene, whole.scene) and not part.ground.is_empty() and every cell: Cell {
    if part.ground.has(cell) { whole.ground.has(cell) }
  }
}

// There's one delivery for each scene, and the preferred scene is first.
pub spec fn are_ranked(deliveries: [Delivery]) -> Bool {
  every j in 0..deliveries.size {
    every i in 0..j { deliveries[i].scene.may_precede(deliveries[j].scene) }
  }
}

// The preferred scene is first, and a scene's deliveries are in the order of `is_listed_before`.
pub spec fn are_in_order(deliveries: [Delivery]) -> Bool {
  every j in 0..deliveries.size {
    every i in 0..j {
      deliveries[i].scene.may_precede(deliveries[j].scene)
        or (deliveries[i].scene.id == deliveries[j].scene.id
          and is_listed_before(deliveries[i].upgraded_from, deliveries[j].upgraded_from))
    }
  }
}

// The full price comes first, and then the upgrades by license name.
pub fn is_listed_before(upgraded_from: Text?, other: Text?) -> Bool {
  // The claims about a bill's order call this too, so without this one, any order would pass them.
  claim result
    == (other is some(b) and (upgraded_from is none or (upgraded_from is some(a) and a < b)))

  second = other else return false
  first = upgraded_from else return true
  first < second
}

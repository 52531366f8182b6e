// Why the claims of Tank.slide hold. Each cell is as it was until the sweep comes to it.
part of tank

// What sliding one cell does.
spec fn is_slid(before: Tank, after: Tank, from: Spot, to: Spot?) -> Bool {
  opaque
  before.cells.has(from)
    and is_same_tank(before, after)
    and (every spot: Spot {
      spot == from or after.zones.get(spot) == before.zones.get(spot)
    })
    and (every spot: Spot {
      spot == from or to == spot or after.cells.get(spot) == before.cells.get(spot)
    })
    and may_become(before, from, after.zones.get(from))
    and (if before.is_open(from) { after.is_open(from) })
    and (if to is some(below) {
      below.y == from.y + 1 and if is_bare_seabed(before, from) { after.is_outside(from) }
    })
}

spec fn is_same_tank(before: Tank, after: Tank) -> Bool {
  after.shrimp == before.shrimp
    and after.cells.width == before.cells.width
    and after.cells.height == before.cells.height
}

// Whether a sweep that's `step` cells along row y has still to come to a spot.
spec fn is_ahead(spot: Spot, width: Int, y: Int, side: Direction, step: Int) -> Bool {
  spot.y < y or (spot.y == y and step <= if side == :left { spot.x } else { width - 1 - spot.x })
}

spec fn is_swept_to(
  first: Tank,
  now: Tank,
  slides: [Slide],
  y: Int,
  side: Direction,
  step: Int,
) -> Bool {
  width = first.cells.width
  is_same_tank(first, now)
    and (every spot: Spot {
      if is_ahead(spot, width, y, side, step) {
        now.cells.get(spot) == first.cells.get(spot)
          and now.zones.get(spot) == first.zones.get(spot)
      } else {
        may_become(first, spot, now.zones.get(spot))
      }
    })
    and (every spot: Spot {
      if spot.y == y and first.is_open(spot) { now.is_open(spot) }
    })
    and (every slide in slides {
      first.cells.has(slide.from)
        and not is_ahead(slide.from, width, y, side, step)
        and if is_bare_seabed(first, slide.from) { now.is_outside(slide.from) }
    })
}

proof fn sweep_goes_on(
  first: Tank,
  before: Tank,
  after: Tank,
  earlier: [Slide],
  slides: [Slide],
  from: Spot,
  to: Spot?,
  side: Direction,
  step: Int,
) {
  require from.x == if side == :left { step } else { first.cells.width - 1 - step }
  require is_swept_to(first, before, earlier, from.y, side, step), is_slid(before, after, from, to)
  require if to is some(below) {
    slides == earlier + [Slide { from, to: below }]
  } else {
    slides == earlier
  }

  claim is_swept_to(first, after, slides, from.y, side, step + 1)

  prove before.is_open_water(from.toward(:up)) == first.is_open_water(from.toward(:up))
  prove if first.is_open_water(from.toward(:left)) { before.is_open_water(from.toward(:left)) }
  prove if first.is_open_water(from.toward(:right)) { before.is_open_water(from.toward(:right)) }
  prove may_become(first, from, after.zones.get(from))
}

// What sliding one cell does to the ids.
spec fn is_id_slid(before: Tank, after: Tank, from: Spot, to: Spot?) -> Bool {
  opaque
  below = to else return every spot: Spot { after.grain_at(spot) == before.grain_at(spot) }
  before.cells.has(from)
    and below.y == from.y + 1
    and before.grain_at(from) is not none
    and before.grain_at(below) is none
    and after.grain_at(below) == before.grain_at(from)
    and every spot: Spot {
      spot == from or spot == below or after.grain_at(spot) == before.grain_at(spot)
    }
}

// A grain lands in a row that has been swept, so it stays there for the rest of the sweep.
spec fn are_ids_swept_to(
  first: Tank,
  now: Tank,
  slides: [Slide],
  y: Int,
  side: Direction,
  step: Int,
) -> Bool {
  (every spot: Spot {
    if is_ahead(spot, first.cells.width, y, side, step) {
      now.grain_at(spot) == first.grain_at(spot)
    }
  })
    and (every slide in slides {
      slide.to.y > y
        and first.grain_at(slide.from) is not none
        and now.grain_at(slide.to) == first.grain_at(slide.from)
    })
    and every spot: Spot {
      now.grain_at(spot) == first.grain_at(spot)
        or slides.any(slide => slide.from == spot or slide.to == spot)
    }
}

proof fn ids_keep_up(
  first: Tank,
  before: Tank,
  after: Tank,
  earlier: [Slide],
  slides: [Slide],
  from: Spot,
  to: Spot?,
  side: Direction,
  step: Int,
) {
  require from.x == if side == :left { step } else { first.cells.width - 1 - step }
  require are_ids_swept_to(first, before, earlier, from.y, side, step),
    is_id_slid(before, after, from, to)
  require if to is some(below) {
    slides == earlier + [Slide { from, to: below }]
  } else {
    slides == earlier
  }

  claim are_ids_swept_to(first, after, slides, from.y, side, step + 1)
}

// How high the grains lie: each counts for the number of cells from its own to the last.
pub spec fn Tank.lift(self) -> Int {
  claim result >= 0

  lift_of(@ids.items)
}

spec fn lift_of(ids: [GrainId?]) -> Int {
  claim result >= 0

  if ids.size == 0 {
    0
  } else {
    (if ids[0] is none { 0 } else { ids.size }) + lift_of(ids[1..])
  }
}

proof fn falling_lowers(ids: [GrainId?], from: Int, to: Int) {
  require 0 <= from < to < ids.size, ids[from] is not none, ids[to] is none
  claim lift_of(ids.with_item_at(from, ids[to]).with_item_at(to, ids[from])) < lift_of(ids)
}

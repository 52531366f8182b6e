// Decides when and where a packed wall gives way, and when the hole jams again.
import random
import ./grid { Spot }
import ./tank { Slide, Tank }

pub type Walls {
  due: Size? = none,          // When the next one gives way.
  failed: Set<Spot> = Set(),  // A wall only fails once, since it's packed harder afterward.
  breach: List<Spot> = [],
  flow_left: Int = 0,  // How many more grains get through the breach before it jams.
  rng: random.Rng,
}

pub fn Walls.new(take rng: random.Rng) -> Walls { Walls { rng } }

pub fn Walls.is_cracking(self) -> Bool { @due is not none }

pub spec fn Walls.seconds_left(self, time: Int) -> Int {
  if @due is some(due) { max(due - time, 0) + 1 } else { 0 }
}

// Digging new sand sometimes starts a crack, which opens within a minute.
pub fn Walls.strain(edit self, time: Size) {
  if @due is none and @rng.chance(0.07) { @due = time + 5 + @rng.below(55) }
}

// A predator's wake often brings a wall down at once.
pub fn Walls.shake(edit self, time: Size) {
  if @rng.chance(0.5) { @due = time }
}

// Returns the spot that gave way, if one did.
pub fn Walls.give_way(edit self, edit tank: Tank, time: Size) -> Spot? {
  claim if old @due is none { result is none }
  claim @due is none or (@due == old @due and @due is some(due) and time < due)
  claim tank.has_same_shape(old tank)

  if time < (try @due) { return none }
  @due = none
  weak_spots = tank.cells.spots().filter(spot => is_weak(tank, spot) and not @failed.has(spot))
  spot = try @rng.choice(weak_spots)
  @failed.add(spot)
  @flow_left = 4 + @rng.below(7)

  // The lining above it goes too, or the loose sand behind a wall would have no way in.
  for above in [spot, spot.offset(0, -1), spot.offset(0, -2)] {
    if tank.cells.get(above) == :packed_sand {
      tank.unpack(above)
      @breach.push(above)
    }
  }

  spot
}

// Packed sand that would slide into the burrow if it were loose.
fn is_weak(tank: Tank, spot: Spot) -> Bool {
  tank.cells.at(spot) == :packed_sand
    and tank.slide_target(spot, :left) is some(to)
    and tank.zones.at(to) == :dug
}

// Sand that pours through a narrow hole soon locks into an arch. `fallen` has the grains that have
// entered the burrow since the last call. Wherever one came from is a breach too, since a fall can
// leave a hollow with no lining, which would otherwise drain the whole layer.
pub fn Walls.jam(edit self, edit tank: Tank, fallen: [Slide]) {
  claim tank.has_same_shape(old tank)

  for slide in fallen { @breach.push_unique(slide.from) }
  @flow_left -= fallen.size
  if @flow_left > 0 { return }
  for spot in @breach { tank.pack(spot) }
  @breach.retain(spot => tank.is_open(spot))
}

// Gathers single grains into the falls and repairs that the diary tells of.
import ./diary { Event }
import ./tank { GrainId, Move, Tank }

// A fall is over once no grain has come in for this many seconds.
const lull = 8

// A grain as it slides into the burrow. The seabed's own sand can come from outside too.
pub data Fallen { id: GrainId, was_tipped: Bool, is_from_outside: Bool }

// A grain can roll in, out through a hollow and in again, so a fall keeps a set of them.
type Fall { grains: Set<GrainId>, last_time: Size, is_spoil: Bool }

pub type Damage {
  fall: Fall? = none,

  // What trickles in during repairs belongs to the fall before them.
  pub readonly is_told: Bool = false,
  cleared: Size = 0,
  has_wriggled: Bool = false,
  was_shut_in: Bool = false,  // As the latest wriggle began.

  // Each time that a grain came in during the latest fall, which may be over.
  pub readonly arrivals: ProofOnly<List<Fallen>> = proof_only([]),
}
  claim if @fall is some(fall) { sums_up(fall, @arrivals) and not @is_told }

  // Nothing else adds to a fall or takes from it, and grains only go uncounted once one has been
  // told.
  claim every method except [add_fallen, news] { @falling() == (old self).falling() }
  claim every method {
    if @is_told and not old @is_told { old @fall is not none and @fall is none }
  }

spec fn sums_up(fall: Fall, arrivals: [Fallen]) -> Bool {
  arrivals.size > 0
    and fall.grains.size == count_different(arrivals)
    and fall.is_spoil == is_all_spoil(arrivals)
    and every id: GrainId { fall.grains.has(id) == arrivals.any(grain => grain.id == id) }
}

pub spec fn count_different(arrivals: [Fallen]) -> Int {
  latest = arrivals.last() else return 0
  earlier = arrivals[..arrivals.size - 1]
  count_different(earlier) + if earlier.any(grain => grain.id == latest.id) { 0 } else { 1 }
}

pub spec fn is_all_spoil(arrivals: [Fallen]) -> Bool {
  arrivals.size > 0 and arrivals[0].is_from_outside and every grain in arrivals { grain.was_tipped }
}

// If an event tells of a fall, it has the number of different grains, and the right word for them.
pub spec fn is_told_truly(event: Event, arrivals: [Fallen]) -> Bool {
  match event {
    :slid_back(grains) => grains == count_different(arrivals) and is_all_spoil(arrivals)
    :fell_in(grains) => grains == count_different(arrivals) and not is_all_spoil(arrivals)
    else => true
  }
}

// The arrivals of the fall that's going on, if there is one.
pub spec fn Damage.falling(self) -> [Fallen] {
  if @fall is none { [] } else { @arrivals }
}

pub fn Damage.new() -> Damage {
  claim not result.is_told and not result.is_falling()

  Damage {}
}

pub fn Damage.is_falling(self) -> Bool { @fall is not none }

pub spec fn Damage.seconds_left(self, time: Int) -> Int {
  if @fall is some(fall) { max(fall.last_time + lull - time, 0) + 1 } else { 0 }
}

// Makes the next fall news, even if the last one hasn't been repaired.
pub fn Damage.expect_fall(edit self) { @is_told = false }

// A fall is spoil if it starts from outside, and the shrimp had tipped each grain before it fell.
pub fn Damage.add_fallen(edit self, grain: Fallen, time: Size) {
  claim @is_told == old @is_told
  claim @falling() == (old self).falling() + if @is_told { [] } else { [grain] }

  if @is_told { return }
  spec arrivals = @falling() + [grain]
  @arrivals = proof_only(arrivals)
  var fall = @fall.take()
    else Fall { grains: Set(), last_time: time, is_spoil: grain.is_from_outside }
  fall.grains.add(grain.id)
  if not grain.was_tipped { fall.is_spoil = false }
  fall.last_time = time
  @fall = fall
}

pub fn Damage.add_cleared(edit self) { @cleared += 1 }

pub fn Damage.add_wriggle(edit self, is_shut_in: Bool) { @was_shut_in = is_shut_in }

// What there is to tell after the shrimp's latest move, if anything.
pub fn Damage.news(edit self, tank: Tank, move: Move, time: Size) -> Event? {
  claim if result is some(event) { is_told_truly(event, @arrivals) }

  // A fall only ends by being told, and is told only once.
  claim (result is some(:fell_in(_) | :slid_back(_))) == (old @fall is not none and @fall is none)
  claim if old @fall is none { @fall is none } else { @arrivals == old @arrivals }

  // Falling grains only go on being uncounted while there's something to clear or to carry out.
  claim if result is none and @is_told {
    not tank.is_clear() or (@cleared > 0 and not tank.load.is_empty())
  }

  if move is :wriggle(_) and not @has_wriggled {
    @has_wriggled = true
    return if @was_shut_in { :shut_in } else { :wriggled }
  }

  if @fall is some(fall) {
    if time < fall.last_time + lull { return none }
    count = fall.grains.size
    event: Event = if fall.is_spoil { :slid_back(count) } else { :fell_in(count) }
    @fall = none
    @is_told = true
    return event
  }

  // A fall can roll on into a hollow, and leave nothing to repair.
  if @is_told and @cleared == 0 and not tank.has_debris() { @is_told = false }
  if @cleared == 0 or not tank.load.is_empty() or tank.has_debris() { return none }
  Damage { cleared, .. } = replace(edit self, Damage {})
  :repaired(cleared)
}

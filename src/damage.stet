// Gathers single grains into the falls and repairs that the diary tells of.
import ./diary { Event }
import ./tank { GrainId, Move, Tank }

// A fall is over once no grain has come in for this many seconds.
const lull = 8

// A grain as it slides into the burrow. The seabed's own sand can come from outside too.
pub data Fallen { id: GrainId, was_tipped: Bool, is_from_outside: Bool }

// A grain can roll in, out through a hollow and in again, so a fall keeps a set of them.
type Fall { grains: Set<GrainId>, last_time: Size, is_spoil: Bool }

pub type Damage {
  fall: Fall? = none,
  is_told: Bool = false,  // What trickles in during repairs belongs to the fall before them.
  cleared: Size = 0,
  has_wriggled: Bool = false,
}

pub fn Damage.new() -> Damage { Damage {} }

pub fn Damage.is_falling(self) -> Bool { @fall is not none }

// Makes the next fall news, even if the last one hasn't been repaired.
pub fn Damage.expect_fall(edit self) { @is_told = false }

// A fall is spoil if it starts from outside, and the shrimp had tipped each grain before it fell.
pub fn Damage.add_fallen(edit self, grain: Fallen, time: Size) {
  if @is_told { return }
  var fall = @fall.take()
    else Fall { grains: Set(), last_time: time, is_spoil: grain.is_from_outside }
  fall.grains.add(grain.id)
  if not grain.was_tipped { fall.is_spoil = false }
  fall.last_time = time
  @fall = fall
}

pub fn Damage.add_cleared(edit self) { @cleared += 1 }

// What there is to tell after the shrimp's latest move, if anything.
pub fn Damage.news(edit self, tank: Tank, move: Move, time: Size) -> Event? {
  if move is :wriggle(_) and not @has_wriggled {
    @has_wriggled = true
    return :shut_in
  }

  if @fall is some(fall) {
    if time < fall.last_time + lull { return none }
    count = fall.grains.size
    event: Event = if fall.is_spoil { :slid_back(count) } else { :fell_in(count) }
    @fall = none
    @is_told = true
    return event
  }

  if @cleared == 0 or not tank.load.is_empty() or tank.has_debris() { return none }
  Damage { cleared, .. } = replace(edit self, Damage {})
  :repaired(cleared)
}

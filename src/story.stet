// Runs a scene one second at a time. `Story.tick` has the order of a second's steps.
part story/sand, story/steering, story/specs, proofs/ending

import random
import ./blockage
import ./cell { Material }
import ./collapse { Walls }
import ./damage { Damage, Fallen }
import ./diary { Ending, Entry, Event }
import ./digger { Digger }
import ./grid { Grid, Spot }
import ./lookout { Visit }
import ./plan { Plan }
import ./scene { Scene }
import ./support
import ./tank { GrainId, Move, Slide, Tank, Zone }

pub type Story {
  pub readonly tank: Tank,
  pub readonly plan: Plan,
  pub readonly digger: Digger,
  pub readonly visits: List<Visit>,
  pub readonly time: Size = 0,
  pub readonly move: Move = :rest,        // What the shrimp did in the last second.
  pub readonly slides: List<Slide> = [],  // What the sand did.
  pub readonly entries: List<Entry> = [],
  pub readonly ending: Ending? = none,
  fruitless_digs: Size = 0,  // Grains dug since the burrow last grew.
  walls: Walls,
  damage: Damage = Damage.new(),
  rng: random.Rng,
}
  // The diary breaks ground once at most.
  claim @entries.count(entry => entry.event is :broke_ground(_)) <= 1

  // It never says twice running that the shrimp turns to one chamber.
  claim every i in 1..@entries.size {
    @entries[i].event is not :planned(_, 0) or @entries[i].event != @entries[i - 1].event
  }

  // It never says that the shrimp keeps to its route in a second when it has already planned again.
  claim every j, entry in @entries {
    entry.event != :replanned(:same) or every i in 0..j {
      @entries[i].time != entry.time or @entries[i].event is not :replanned(_)
    }
  }

  // The diary's times never go back.
  claim diary.are_in_order(@entries) and (@entries.last()?.time else 0) <= @time

  // Only the lookout gives alarms.
  claim every method except [tick, keep_lookout, note] { alarms(@entries) == alarms(old @entries) }

pub fn Story.new(scene: Scene, seed: Int) -> Story {
  claim result.tank.cells == scene.cells and result.tank.load.is_empty()
  claim result.visits == scene.visits and result.time == 0 and result.entries.is_empty()
  claim every spot: Spot {
    result.tank.is_outside(spot) == tank.is_above_seabed(scene.cells, spot)
  }

  claim result.plan.chambers == scene.chambers and result.ending is none
  claim result.is_sound()

  var rng = random.stream(seed, 0)
  plan = Plan.new(scene, edit rng)
  digger = Digger.new(random.stream(seed, 1))
  walls = Walls.new(random.stream(seed, 2))
  Story { tank: Tank.new(scene.cells, scene.start), plan, digger, visits: scene.visits, walls, rng }
}

pub fn Story.is_collapsing(self) -> Bool { @damage.is_falling() }

pub fn Story.tick(edit self) {
  proved require @is_sound()
  claim @is_sound()

  // The second comes to an end, and brings the story's end nearer.
  claim terminates
  claim if old @ending is none { @countdown() < (old self).countdown() }

  // The tank's rules hold for a whole second, whatever the shrimp and the sand do in it.
  claim every material: Material { @tank.grains(material) == (old @tank).grains(material) }
  claim tank.has_same_stones(old @tank.cells, @tank.cells)
  claim @tank.shrimp.distance(old @tank.shrimp) <= 1
  claim if lookout.is_warning(@visits, @time) and (old @tank).is_hidden() { @tank.is_hidden() }

  // The open water never comes to count as burrow.
  claim tank.keeps_zones(old @tank.zones, @tank.zones)

  claim is_move_fair(old @tank, self)

  // A story only ends as finished if it is, and its diary's last entry says how it ended.
  claim @plan.chambers == old @plan.chambers
  claim if old @ending is none and @ending is some(ending) {
    @entries.last()?.event == :ended(ending) and (ending != :finished or @is_finished())
  }

  // The warning follows the script, which doesn't change, and no second is skipped.
  claim @tank.is_warned == lookout.is_warning(@visits, @time)
  claim @visits == old @visits and @time == old @time + 1

  // Each predator gets one alarm, which says where the shrimp was as that second began.
  claim alarms(@entries) == alarms(old @entries) + alarms_due(@visits, @time, old @tank.is_hidden())

  if @time == 0 { @choose_chamber() }
  @time += 1
  @keep_lookout()
  spec warned = self
  @move_shrimp()
  spec moved = self

  // Stated after each change to the tank, for a steadier proof.
  prove is_move_fair(old @tank, self)
  @move_sand()
  prove is_move_fair(old @tank, self)  // As above.
  spec slid = self
  @review_damage()
  spec told = self
  @review_chamber()
  spec planned = self
  @consider_ending()
  proof if old @ending is none
      and @ending is none
      and @time > two_days
      and not (old @tank).is_warned {
    second_counts_down(old self, warned, moved, slid, told, planned, self)
  }
}

// Every entry is written here, unless it's a repeat. So every caller has to prove that what it says
// is so.
fn Story.note(edit self, take event: Event) {
  proved require @bears_out(event)

  entry = Entry { time: @time, event }
  if not diary.is_repeat(@entries, entry) { @entries.push(entry) }
}

fn Story.keep_lookout(edit self) {
  proved require @is_sound()
  claim @is_sound() and @tank.is_warned == lookout.is_warning(@visits, @time)
  claim @tank.cells == old @tank.cells and @tank.zones == old @tank.zones
  claim @tank.shrimp == old @tank.shrimp and @tank.load == old @tank.load
  claim if (old self).is_past_alarms() { identical(self, old self) }
  claim alarms(@entries) == alarms(old @entries) + alarms_due(@visits, @time, @tank.is_hidden())

  for index in 0..@visits.size {
    // The script's predators so far have had the alarms that are due.
    invariant alarms(@entries)
      == alarms(old @entries) + alarms_due(@visits[..index], @time, @tank.is_hidden())

    visit = @visits[index]
    if visit.is_spotted(@time) { @note(:warned(visit.predator, @tank.is_hidden())) }
  }

  was_warned = @tank.is_warned
  @tank.set_warning(lookout.is_warning(@visits, @time))
  if @tank.is_warned and not was_warned {
    @digger.interrupt()
  } else if was_warned and not @tank.is_warned {
    @note(:all_clear)
    @replan()
  }

  for visit in @visits.filter(visit => visit.is_halfway(@time)) {
    @note(:passed(visit.predator, @tank.is_hidden()))
    @walls.shake(@time)
  }
}

fn Story.move_shrimp(edit self) {
  proved require @is_sound()
  claim @is_sound() and keeps_ground(old @tank, @tank)
  claim @tank.shrimp.distance(old @tank.shrimp) <= 1 and is_move_fair(old @tank, self)
  claim if @tank.is_warned and (old @tank).is_hidden() { @tank.is_hidden() }
  claim if not @tank.is_warned { is_after_shrimp(old self, self) }

  // The tank accepts every move that it's given, so the panic below is never reached.
  claim before Tank.act(given, move) { given.allows(move) }

  @move = @digger.next_move(@tank, @plan)

  // This has to see the ground as it is before the move.
  match @move {
    :dig(direction) | :wriggle(direction) => {
      spot = @tank.shrimp.toward(direction)
      @tally_for_repairs(spot)
      @count_toward_giving_up(spot)
      if @is_new_ground(spot) {
        if @tank.cells.at(spot).material == :sand { @walls.strain(@time) }
        @note_progress(spot)
      }
    }
    :drop(_) => @note(:first_load_out)
    :rest | :walk(_) => {}
  }

  if not @tank.act(@move) { panic("the digger proposed a move that breaks a rule") }
  proof digger.still_fits(@digger, old @tank, @move, @tank)
  proof ground_wears_down(old @tank.zones, @tank.zones)
  proof if @move is :rest | :walk(_) {
    digger.same_errands(@plan, @digger, old @tank, @digger, @tank, @tank.shrimp)
  }
}

// Whether digging a cell makes the burrow larger.
fn Story.is_new_ground(self, spot: Spot) -> Bool { @tank.zones.at(spot) == :undug }

fn Story.tally_for_repairs(edit self, spot: Spot) {
  if @move is :dig(_) and @tank.is_debris(spot) { @damage.add_cleared() }
  if @move is :wriggle(_) {
    @damage.add_wriggle(is_shut_in: not blockage.way_out(@tank).is_empty())
  }
}

fn Story.count_toward_giving_up(edit self, spot: Spot) {
  @fruitless_digs = if @is_new_ground(spot) { 0 } else { @fruitless_digs + 1 }
}

// The diary only keeps the first of each of these.
fn Story.note_progress(edit self, spot: Spot) {
  @note(:broke_ground(spot))
  if @plan.chamber is some(chamber) and @plan.chambers[chamber].has(spot) {
    @note(:reached_chamber(chamber))
  }
}

fn Story.review_damage(edit self) {
  proved require @is_sound()
  claim @is_sound() and is_after_damage(old self, self) and @digger.errand == old @digger.errand

  event = @damage.news(@tank, @move, @time) else return
  @note(event)
  if event is :fell_in(_) | :slid_back(_) { @replan() }
}

// Runs a scene one second at a time, and keeps its diary.
part proofs/ending

import random
import ./blockage
import ./cell { Material }
import ./collapse { Walls }
import ./damage { Damage, Fallen }
import ./diary { Ending, Entry, Event }
import ./digger { Digger }
import ./grid { Grid, Spot }
import ./lookout { Visit }
import ./plan { Plan }
import ./scene { Scene }
import ./support
import ./tank { GrainId, Move, Slide, Tank, Zone }

pub type Story {
  pub readonly tank: Tank,
  pub readonly plan: Plan,
  pub readonly digger: Digger,
  pub readonly visits: List<Visit>,
  pub readonly time: Size = 0,
  pub readonly move: Move = :rest,        // What the shrimp did in the last second.
  pub readonly slides: List<Slide> = [],  // What the sand did.
  pub readonly entries: List<Entry> = [],
  pub readonly ending: Ending? = none,
  fruitless_digs: Size = 0,  // Grains dug since the burrow last grew.
  walls: Walls,
  damage: Damage = Damage.new(),
  rng: random.Rng,
}
  // The diary breaks ground once at most.
  claim @entries.count(entry => entry.event is :broke_ground(_)) <= 1

  // It never says twice running that the shrimp turns to one chamber.
  claim every i in 1..@entries.size {
    @entries[i].event is not :planned(_, 0) or @entries[i].event != @entries[i - 1].event
  }

  // It never says that the shrimp keeps to its route in a second when it has already planned again.
  claim every j, entry in @entries {
    entry.event != :replanned(:same) or every i in 0..j {
      @entries[i].time != entry.time or @entries[i].event is not :replanned(_)
    }
  }

  // The diary's times never go back.
  claim diary.are_in_order(@entries) and (@entries.last()?.time else 0) <= @time

  // Only the lookout gives alarms.
  claim every method except [tick, keep_lookout, note] { alarms(@entries) == alarms(old @entries) }

pub fn Story.new(scene: Scene, seed: Int) -> Story {
  claim result.tank.cells == scene.cells and result.tank.load.is_empty()
  claim result.visits == scene.visits and result.time == 0 and result.entries.is_empty()
  claim every spot: Spot {
    result.tank.is_outside(spot) == tank.is_above_seabed(scene.cells, spot)
  }

  claim result.plan.chambers == scene.chambers and result.ending is none
  claim result.is_sound()

  var rng = random.stream(seed, 0)
  plan = Plan.new(scene, edit rng)
  digger = Digger.new(random.stream(seed, 1))
  walls = Walls.new(random.stream(seed, 2))
  Story { tank: Tank.new(scene.cells, scene.start), plan, digger, visits: scene.visits, walls, rng }
}

pub fn Story.is_collapsing(self) -> Bool { @damage.is_falling() }

// What each second needs from the one before it.
pub spec fn Story.is_sound(self) -> Bool {
  @digger.fits(@tank) and @digger.may_rest(@tank, @plan) and @plan.start == @tank.start
}

// Every chamber and tunnel is clear, none of a tunnel is left to dig, and the shrimp has no load.
// It could walk to each chamber, and out to the top of the tank.
pub spec fn Story.is_finished(self) -> Bool {
  @tank.load.is_empty()
    and @tank.is_clear()
    and @plan.tunnel.is_empty()
    and (any spot: Spot { spot.y == 0 and @tank.can_walk_to(spot) })
    and every chamber in @plan.chambers { is_ready(@tank, chamber) }
}

spec fn is_ready(tank: Tank, chamber: [Spot]) -> Bool {
  (every spot in chamber { tank.cells.get(spot) == :water })
    and any spot in chamber { tank.can_walk_to(spot) }
}

pub fn Story.tick(edit self) {
  proved require @is_sound()
  claim @is_sound()

  // The second comes to an end, and brings the story's end nearer.
  claim terminates
  claim if old @ending is none { @countdown() < (old self).countdown() }

  // The tank's rules hold for a whole second, whatever the shrimp and the sand do in it.
  claim every material: Material { @tank.grains(material) == (old @tank).grains(material) }
  claim tank.has_same_stones(old @tank.cells, @tank.cells)
  claim @tank.shrimp.distance(old @tank.shrimp) <= 1
  claim if lookout.is_warning(@visits, @time) and (old @tank).is_hidden() { @tank.is_hidden() }

  // The open water never comes to count as burrow.
  claim tank.keeps_zones(old @tank.zones, @tank.zones)

  claim is_move_fair(old @tank, self)

  // A story only ends as finished if it is, and its diary's last entry says how it ended.
  claim @plan.chambers == old @plan.chambers
  claim if old @ending is none and @ending is some(ending) {
    @entries.last()?.event == :ended(ending) and (ending != :finished or @is_finished())
  }

  // The warning follows the script, which doesn't change, and no second is skipped.
  claim @tank.is_warned == lookout.is_warning(@visits, @time)
  claim @visits == old @visits and @time == old @time + 1

  // Each predator gets one alarm, which says where the shrimp was as that second began.
  claim alarms(@entries) == alarms(old @entries) + alarms_due(@visits, @time, old @tank.is_hidden())

  if @time == 0 { @choose_chamber() }
  @time += 1
  @keep_lookout()
  spec warned = self
  @move_shrimp()
  spec moved = self

  // Stated after each change to the tank, for a steadier proof.
  prove is_move_fair(old @tank, self)
  @move_sand()
  prove is_move_fair(old @tank, self)  // As above.
  spec slid = self
  @review_damage()
  spec told = self
  @review_chamber()
  spec planned = self
  @consider_ending()
  proof if old @ending is none
      and @ending is none
      and @time > two_days
      and not (old @tank).is_warned {
    second_counts_down(old self, warned, moved, slid, told, planned, self)
  }
}

pub spec fn alarms(entries: [Entry]) -> [Entry] {
  entries.filter(entry => entry.event is :warned(_, _))
}

// An alarm for each predator whose own warning starts in this second, in the script's order.
pub spec fn alarms_due(visits: [Visit], time: Size, is_hidden: Bool) -> [Entry] {
  visits
    .filter(visit => time == max(visit.arrives - 20, 1))
    .map(visit => Entry { time, event: :warned(visit.predator, is_hidden) })
}

// The rules for the move that the shrimp has just made.
pub spec fn is_move_fair(before: Tank, story: Story) -> Bool {
  after = story.tank

  // It only passes through a grain by wriggling, and only wriggles to take cover or to bring a load
  // out. So it has to walk to its work.
  wriggles_fairly = if story.move is :wriggle(_) {
    after.is_warned or (story.digger.errand == :haul and after.load.size > 0)
  } else {
    before.is_open(after.shrimp)
  }

  // Wherever it digs or wriggles in the burrow is a tunnel, which it has to leave clear.
  leaves_tunnel = if story.move is :dig(way) | :wriggle(way) {
    after.zones.get(before.shrimp.toward(way)) is some(:dug | :outside)
  }

  // The load only gets smaller when the shrimp puts a grain down outside.
  drops_outside = if after.load.size < before.load.size {
    story.move is :drop(way) and before.is_outside(before.shrimp.toward(way))
  }

  wriggles_fairly and leaves_tunnel and drops_outside
}

// What the shrimp and the sand both leave alone.
spec fn keeps_ground(before: Tank, after: Tank) -> Bool {
  after.is_warned == before.is_warned
    and tank.has_same_stones(before.cells, after.cells)
    and tank.keeps_zones(before.zones, after.zones)
    and every material: Material { after.grains(material) == before.grains(material) }
}

// Every entry is written here, unless it's a repeat. So every caller has to prove that what it says
// is so.
fn Story.note(edit self, take event: Event) {
  proved require @bears_out(event)

  entry = Entry { time: @time, event }
  if not diary.is_repeat(@entries, entry) { @entries.push(entry) }
}

spec fn Story.bears_out(self, event: Event) -> Bool {
  match event {
    :ended(:finished) => @is_finished()
    else => damage.is_told_truly(event, @damage.arrivals)
  }
}

fn Story.keep_lookout(edit self) {
  proved require @is_sound()
  claim @is_sound() and @tank.is_warned == lookout.is_warning(@visits, @time)
  claim @tank.cells == old @tank.cells and @tank.zones == old @tank.zones
  claim @tank.shrimp == old @tank.shrimp and @tank.load == old @tank.load
  claim if (old self).is_past_alarms() { identical(self, old self) }
  claim alarms(@entries) == alarms(old @entries) + alarms_due(@visits, @time, @tank.is_hidden())

  for index in 0..@visits.size {
    // The script's predators so far have had the alarms that are due.
    invariant alarms(@entries)
      == alarms(old @entries) + alarms_due(@visits[..index], @time, @tank.is_hidden())

    visit = @visits[index]
    if visit.is_spotted(@time) { @note(:warned(visit.predator, @tank.is_hidden())) }
  }

  was_warned = @tank.is_warned
  @tank.set_warning(lookout.is_warning(@visits, @time))
  if @tank.is_warned and not was_warned {
    @digger.interrupt()
  } else if was_warned and not @tank.is_warned {
    @note(:all_clear)
    @replan()
  }

  for visit in @visits.filter(visit => visit.is_halfway(@time)) {
    @note(:passed(visit.predator, @tank.is_hidden()))
    @walls.shake(@time)
  }
}

fn Story.move_shrimp(edit self) {
  proved require @is_sound()
  claim @is_sound() and keeps_ground(old @tank, @tank)
  claim @tank.shrimp.distance(old @tank.shrimp) <= 1 and is_move_fair(old @tank, self)
  claim if @tank.is_warned and (old @tank).is_hidden() { @tank.is_hidden() }
  claim if not @tank.is_warned { is_after_shrimp(old self, self) }

  // The tank accepts every move that it's given, so the panic below is never reached.
  claim before Tank.act(given, move) { given.allows(move) }

  @move = @digger.next_move(@tank, @plan)

  // This has to see the ground as it is before the move.
  match @move {
    :dig(direction) | :wriggle(direction) => {
      spot = @tank.shrimp.toward(direction)
      @tally_for_repairs(spot)
      @count_toward_giving_up(spot)
      if @is_new_ground(spot) {
        if @tank.cells.at(spot).material == :sand { @walls.strain(@time) }
        @note_progress(spot)
      }
    }
    :drop(_) => @note(:first_load_out)
    :rest | :walk(_) => {}
  }

  if not @tank.act(@move) { panic("the digger proposed a move that breaks a rule") }
  proof digger.still_fits(@digger, old @tank, @move, @tank)
  proof ground_wears_down(old @tank.zones, @tank.zones)
  proof if @move is :rest | :walk(_) {
    digger.same_errands(@plan, @digger, old @tank, @digger, @tank, @tank.shrimp)
  }
}

// Whether digging a cell makes the burrow larger.
fn Story.is_new_ground(self, spot: Spot) -> Bool { @tank.zones.at(spot) == :undug }

fn Story.tally_for_repairs(edit self, spot: Spot) {
  if @move is :dig(_) and @tank.is_debris(spot) { @damage.add_cleared() }
  if @move is :wriggle(_) {
    @damage.add_wriggle(is_shut_in: not blockage.way_out(@tank).is_empty())
  }
}

fn Story.count_toward_giving_up(edit self, spot: Spot) {
  @fruitless_digs = if @is_new_ground(spot) { 0 } else { @fruitless_digs + 1 }
}

// The diary only keeps the first of each of these.
fn Story.note_progress(edit self, spot: Spot) {
  @note(:broke_ground(spot))
  if @plan.chamber is some(chamber) and @plan.chambers[chamber].has(spot) {
    @note(:reached_chamber(chamber))
  }
}

fn Story.move_sand(edit self) {
  proved require @is_sound()
  claim @is_sound() and keeps_ground(old @tank, @tank) and is_after_sand(old self, self)
  claim @tank.shrimp == old @tank.shrimp and @tank.is_hidden() == (old @tank).is_hidden()
  claim @tank.load == old @tank.load and @digger.errand == old @digger.errand

  // Unless repairs are under way, each grain that slides into a dug cell joins the fall.
  spec earlier = (old @damage).falling()
  claim if not @damage.is_told {
    @has_counted(earlier, @slides.filter(slide => is_fall(@tank, slide)))
  }

  // It's counted by its own id, and as tipped only if it had been before it slid.
  claim every slide in @slides { @tank.grain_at(slide.to) == (old @tank).grain_at(slide.from) }
  claim every id: GrainId { @tank.tipped.has(id) == (old @tank).tipped.has(id) }

  has_collapsed = @collapse_if_due()
  prove alarms(@entries) == alarms(old @entries)  // Stated early, for a steadier proof.

  // In most seconds the sand is at rest, and a large tank is slow to sweep.
  if has_collapsed or @could_sand_move() { @slide_sand() }
  fallen = @slides.filter(slide => enters_burrow(@tank, slide))
  @jam_and_loosen(fallen)
  proof digger.still_fits(@digger, old @tank, :rest, @tank)
  proof ground_wears_down(old @tank.zones, @tank.zones)

  // If no sand slid, an idle shrimp still has nothing to do.
  prove @digger.may_rest(@tank, @plan) by {
    if @slides.is_empty() { plan.same_work(@plan, old @tank, @tank) }
  }

  @count_fallen(fallen)
}

// Returns whether a wall gave way.
fn Story.collapse_if_due(edit self) -> Bool {
  spot = @walls.give_way(edit @tank, @time) else return false
  @note(:gave_way(spot))
  @damage.expect_fall()
  @plan.distrust(spot)
  true
}

// Any slide may give an idle shrimp something to do.
fn Story.slide_sand(edit self) {
  @slides = support.slide(edit @tank, edit @rng)
  if not @slides.is_empty() and @digger.is_idle { @digger.interrupt() }
}

// Packs the sand that jams a breach, and then loosens any that isn't held. A slide can take away a
// hold, and a jam can pack a grain in mid-fall.
fn Story.jam_and_loosen(edit self, fallen: [Slide]) {
  @walls.jam(edit @tank, fallen)
  if not @slides.is_empty() { _ = support.loosen_unheld(edit @tank) }
}

// Adds the grains to the fall that the diary will tell of. One from outside makes the shrimp wary.
fn Story.count_fallen(edit self, fallen: [Slide]) {
  claim @digger.has_same_route(old @digger)
  claim if fallen.is_empty() { identical(@damage, old @damage) }
  spec earlier = (old @damage).falling()
  claim @damage.is_told == old @damage.is_told
  claim if @damage.is_told { @damage.falling() == earlier } else { @has_counted(earlier, fallen) }

  for done, slide in fallen {
    // The grains so far have joined the fall, and the shrimp's route is as it was.
    invariant @digger.has_same_route(old @digger)
    invariant if done == 0 { identical(@damage, old @damage) }
    invariant @damage.is_told == old @damage.is_told
    invariant if @damage.is_told {
      @damage.falling() == earlier
    } else {
      @has_counted(earlier, fallen[..done])
    }

    is_from_outside = @tank.is_outside(slide.from)
    id = @tank.id_at(slide.to)
    @damage.add_fallen(Fallen { id, was_tipped: @tank.tipped.has(id), is_from_outside }, @time)
    if is_from_outside { @digger.grow_wary() }
  }
}

spec fn is_fall(tank: Tank, slide: Slide) -> Bool {
  tank.zones.get(slide.to) == :dug and tank.zones.get(slide.from) != :dug
}

spec fn Story.has_counted(self, earlier: [Fallen], fallen: [Slide]) -> Bool {
  arrivals = @damage.falling()
  arrivals.size == earlier.size + fallen.size
    and arrivals[..earlier.size] == earlier
    and every i, slide in fallen {
      grain = arrivals[earlier.size + i]
      @tank.grain_at(slide.to) == grain.id
        and grain.was_tipped == @tank.tipped.has(grain.id)
        and grain.is_from_outside == @tank.is_outside(slide.from)
    }
}

// Sand that was at rest can only be set off by what the shrimp has just done.
fn Story.could_sand_move(self) -> Bool {
  claim result or @slides.is_empty()

  if @time == 1 or not @slides.is_empty() or @move is not :rest | :walk(_) { return true }

  // At most the shrimp has taken a step, and left open a cell that's next to it. That can only free
  // a grain that's within a column of that cell, and level with it or a row above, since sand never
  // slides up. So the window reaches two rows above the shrimp, but only one below.
  for dy in -2..=1 {
    for dx in -2..=2 {
      if @tank.can_slide(@tank.shrimp.offset(dx, dy)) { return true }
    }
  }

  false
}

fn enters_burrow(tank: Tank, slide: Slide) -> Bool {
  tank.zones.at(slide.to) == :dug and tank.zones.at(slide.from) != :dug
}

fn Story.review_damage(edit self) {
  proved require @is_sound()
  claim @is_sound() and is_after_damage(old self, self) and @digger.errand == old @digger.errand

  event = @damage.news(@tank, @move, @time) else return
  @note(event)
  if event is :fell_in(_) | :slid_back(_) { @replan() }
}

// The diary only mentions it if some of the tunnel was still to be dug.
fn Story.replan(edit self) {
  proved require @plan.start == @tank.start

  earlier = @plan.chamber
  if earlier is some(chamber) and @plan.is_dug(@tank, chamber) { return @finish_chamber(chamber) }
  remaining = @plan.tunnel.filter(spot => @tank.zones.at(spot) == :undug)
  @plan.choose(@tank)
  @digger.interrupt()
  chamber = @plan.chamber else return
  if chamber != earlier {
    if not @plan.tunnel.is_empty() { @turn_to(chamber) }
  } else if @plan.tunnel != remaining {
    @note(:replanned(:changed(@plan.tunnel.size)))
  } else if not remaining.is_empty() {
    @note(:replanned(:same))
  }
}

fn Story.review_chamber(edit self) {
  proved require @is_sound()
  claim @is_sound() and is_after_chamber(old self, self) and @digger.errand == old @digger.errand

  if @plan.chamber is some(chamber) and @plan.is_dug(@tank, chamber) { @finish_chamber(chamber) }
}

fn Story.finish_chamber(edit self, chamber: Size) {
  proved require @plan.start == @tank.start

  @plan.mark_finished(chamber)
  @note(:dug_chamber(chamber))
  @choose_chamber()
}

fn Story.choose_chamber(edit self) {
  proved require @plan.start == @tank.start

  @plan.choose(@tank)
  @digger.interrupt()
  if @plan.chamber is some(chamber) { @turn_to(chamber) }
}

// If the shrimp is turning back to a chamber that it had finished, later loads keep away from it.
fn Story.turn_to(edit self, chamber: Size) {
  if @plan.finished.has(chamber) { @plan.mark_refilled(chamber) }
  @note(:planned(chamber, @plan.tunnel.size))
}

fn Story.consider_ending(edit self) {
  proved require @is_sound()
  proved require if @tank.is_warned { @visits.any(visit => @time <= visit.arrives + visit.stays) }
  claim @is_sound()
    and @plan.chambers == old @plan.chambers
    and @digger.errand == old @digger.errand
  claim if @ending is none and @is_past_alarms() { is_after_considering(old self, self) }
  claim if old @ending is none and @ending is some(ending) {
    @entries.last()?.event == :ended(ending) and (ending != :finished or @is_finished())
  }

  // Only digging keeps a story going, so this ends one that would go around in circles.
  if @fruitless_digs > @tank.cells.items.size { return @end(:worn_out) }
  if not @digger.is_idle or not @slides.is_empty() { return }
  if @walls.is_cracking() or @damage.is_falling() { return }
  if @visits.any(visit => @time <= visit.leaves()) { return }
  if not @tank.load.is_empty() { return @end(:no_room) }

  // Sand may have run into a chamber since the last one was chosen.
  @choose_chamber()
  if @plan.chamber is not none { return }

  // A grain in a cave, in a hollow or on the entrance needs no repair, but it can still be a plug.
  plug = blockage.way_out(@tank)
  if not plug.is_empty() { return @reopen(none, plug) }

  var walled_in = List<Size>()
  for chamber in 0..@plan.chambers.size {
    // Each chamber so far is clear, and can be walked to, unless one has been listed.
    invariant if walled_in.is_empty() {
      every spots in @plan.chambers[..chamber] { is_ready(@tank, spots) }
    }

    found = blockage.find(@tank, @plan.chambers[chamber])
    if found is some(grains) and not grains.is_empty() { return @reopen(chamber, grains) }
    if found is none or not @plan.is_dug(@tank, chamber) { walled_in.push(chamber) }
  }

  @end(if walled_in.is_empty() { :finished } else { :walled_in(walled_in) })
}

fn Story.reopen(edit self, chamber: Size?, grains: [Spot]) {
  proved require @plan.tunnel.is_empty()

  @plan.reopen(grains)
  @note(:cut_off(chamber, grains.size))
}

fn Story.end(edit self, ending: Ending) {
  proved require @bears_out(:ended(ending))

  @ending = ending
  @note(:ended(ending))
}

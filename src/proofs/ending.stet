// Why every story ends. Each second lowers one part of the countdown, and raises none before it.
part of story

// Every predator has gone by then.
const two_days = 2 * 24 * 3600

// In order: whether it has ended, the script, the ground that's left, the shrimp's patience, its
// load, the sand that could still slide, a crack, a fall, the plan, and the shrimp's route.
pub spec fn Story.countdown(self) -> (Int, Int, Int, Int, Int, Int, Int, Int, Int, Int, Int, Int) {
  (errand, distance, steps) = @digger.errands_left(@tank, @plan, @tank.shrimp)
  (
    Int(@ending is none),
    2 * max(two_days - @time, 0) + Int(@tank.is_warned),
    ground_left(@tank.zones.items),
    max(@tank.cells.items.size + 1 - @fruitless_digs, 0),
    @tank.load.size,
    @tank.lift(),
    @walls.seconds_left(@time),
    @damage.seconds_left(@time),
    plans_left(@plan, @tank),
    errand,
    distance,
    steps,
  )
}

// A cell only ever goes from undug to dug, and from either to outside.
spec fn rank(zone: Zone) -> Int {
  match zone {
    :undug => 2
    :dug => 1
    :outside => 0
  }
}

spec fn ground_left(zones: [Zone]) -> Int {
  claim result >= 0

  zones.sum(zone => rank(zone))
}

// While the ground stays as it is, a chamber is only chosen if the plan has no work left.
spec fn plans_left(plan: Plan, tank: Tank) -> Int {
  if plan.is_stale(tank) { 2 } else if plan.has_work(tank) { 0 } else { 1 }
}

// What the parts of a second do, once the predators have gone.

spec fn is_after_shrimp(before: Story, after: Story) -> Bool {
  opaque
  identical(after.plan, before.plan)
    and after.time == before.time
    and after.visits == before.visits
    and not after.tank.is_warned
    and after.tank.cells.items.size == before.tank.cells.items.size
    and ground_left(after.tank.zones.items) <= ground_left(before.tank.zones.items)
    and match after.move {
      :dig(_) | :wriggle(_) => ground_left(after.tank.zones.items)
          < ground_left(before.tank.zones.items)
        or after.fruitless_digs > before.fruitless_digs
      :drop(_) => after.fruitless_digs == before.fruitless_digs
        and after.tank.load.size < before.tank.load.size
      :rest | :walk(_) => after.fruitless_digs == before.fruitless_digs
        and after.tank.load.size == before.tank.load.size
        and is_ground_still(before.tank, after.tank)
        and identical(after.walls, before.walls)
        and identical(after.damage, before.damage)
        and (after.digger.is_idle or errands_left(after) < errands_left(before))
    }
}

spec fn errands_left(story: Story) -> (Int, Int, Int) {
  story.digger.errands_left(story.tank, story.plan, story.tank.shrimp)
}

spec fn is_ground_still(before: Tank, after: Tank) -> Bool {
  after.has_same_water(before) and after.zones == before.zones
}

spec fn is_after_sand(before: Story, after: Story) -> Bool {
  opaque
  after.time == before.time
    and after.visits == before.visits
    and after.move == before.move
    and after.fruitless_digs == before.fruitless_digs
    and after.tank.load.size == before.tank.load.size
    and after.tank.is_warned == before.tank.is_warned
    and after.tank.shrimp == before.tank.shrimp
    and after.tank.cells.items.size == before.tank.cells.items.size
    and (after.tank.zones == before.tank.zones
      or ground_left(after.tank.zones.items) < ground_left(before.tank.zones.items))
    and if after.slides.is_empty() {
      after.tank.has_same_water(before.tank)
        and after.damage.seconds_left(after.time - 1) == before.damage.seconds_left(after.time - 1)
        and if before.walls.is_cracking() {
          after.walls.seconds_left(after.time) < before.walls.seconds_left(after.time - 1)
        } else {
          not after.walls.is_cracking()
            and identical(after.plan, before.plan)
            and after.digger.has_same_route(before.digger)
        }
    } else {
      after.tank.lift() < before.tank.lift()
    }
}

// The reviews only change the plan, the digger and the diary.
spec fn has_same_world(before: Story, after: Story) -> Bool {
  after.time == before.time
    and after.visits == before.visits
    and after.slides == before.slides
    and after.fruitless_digs == before.fruitless_digs
    and identical(after.tank, before.tank)
    and identical(after.walls, before.walls)
}

spec fn has_same_mind(before: Story, after: Story) -> Bool {
  identical(after.plan, before.plan) and identical(after.digger, before.digger)
}

spec fn is_after_damage(before: Story, after: Story) -> Bool {
  opaque
  has_same_world(before, after)
    and if not before.damage.is_falling() {
      not after.damage.is_falling() and has_same_mind(before, after)
    } else {
      before.move is :wriggle(_)
        or after.damage.seconds_left(after.time) < before.damage.seconds_left(after.time - 1)
    }
}

spec fn is_after_chamber(before: Story, after: Story) -> Bool {
  opaque
  has_same_world(before, after)
    and identical(after.damage, before.damage)
    and not after.plan.is_stale(after.tank)
    and (before.plan.is_stale(before.tank) or has_same_mind(before, after))
}

spec fn is_after_considering(before: Story, after: Story) -> Bool {
  opaque
  is_quiet =
    before.slides.is_empty() and not before.walls.is_cracking() and not before.damage.is_falling()
  has_same_world(before, after)
    and identical(after.damage, before.damage)
    and after.fruitless_digs <= after.tank.cells.items.size
    and if before.digger.is_idle and is_quiet {
      plans_left(before.plan, before.tank) > 0 and plans_left(after.plan, after.tank) == 0
    } else {
      has_same_mind(before, after)
    }
}

spec fn Story.is_past_alarms(self) -> Bool { @time > two_days and not @tank.is_warned }

proof fn ground_wears_down(before: Grid<Zone>, after: Grid<Zone>) {
  require tank.keeps_zones(before, after),
    after.width == before.width,
    after.height == before.height
  claim after == before or ground_left(after.items) < ground_left(before.items)

  prove every i in 0..before.items.size { rank(after.items[i]) <= rank(before.items[i]) } by {
    spot = Spot { x: i % before.width, y: i / before.width }
    prove before.get(spot) == before.items[i] and after.get(spot) == after.items[i]
  }

  ranks_add_up(before.items, after.items)
}

proof fn ranks_add_up(before: [Zone], after: [Zone]) {
  require after.size == before.size, every i in 0..before.size { rank(after[i]) <= rank(before[i]) }
  claim after == before or ground_left(after) < ground_left(before)

  if before.size > 0 {
    ranks_add_up(before[..before.size - 1], after[..after.size - 1])
  }
}

proof fn second_counts_down(
  first: Story,
  warned: Story,
  moved: Story,
  slid: Story,
  told: Story,
  planned: Story,
  last: Story,
) {
  require identical(warned, Story { ..first, time: warned.time }),
    warned.time == first.time + 1,
    warned.is_past_alarms()
  require first.ending is none, last.ending is none
  require is_after_shrimp(warned, moved), is_after_sand(moved, slid), is_after_damage(slid, told)
  require is_after_chamber(told, planned), is_after_considering(planned, last)
  claim last.countdown() < first.countdown()

  unfold is_after_shrimp(warned, moved)
  unfold is_after_sand(moved, slid)
  unfold is_after_damage(slid, told)
  unfold is_after_chamber(told, planned)
  unfold is_after_considering(planned, last)
  if is_ground_still(first.tank, last.tank) { plan.same_work(first.plan, first.tank, last.tank) }

  if is_ground_still(moved.tank, last.tank) and last.digger.has_same_route(moved.digger) {
    digger.same_errands(
      first.plan, moved.digger, moved.tank, last.digger, last.tank, moved.tank.shrimp,
    )
  }
}

// Runs a story for other tests, and checks each of its rules from outside the tank.
import ./cell { Material }
import ./diary { Entry, Event }
import ./grid { Direction, Spot }
import ./scene { Scene }
import ./spoil
import ./story { Story }
import ./tank { Tank }

pub fn watch(drawn: Scene, seed: Int) -> Story {
  var story = Story.new(drawn, seed), digs = Digs {}, hanging = hanging_grains(story.tank)
  while story.ending is none {
    (before, chamber, entry_count) = (story.tank, story.plan.chamber, story.entries.size)
    story.tick()
    news = story.entries[entry_count..]
    digs.follow(before, story)

    check_step(before, story.tank)
    check_warning(drawn, before, story)
    check_hanging(edit hanging, before, story)
    check_turn(story, chamber, news)
    check_shut_in(before, news)
    check_giving_up(drawn, story, digs)
  }

  check_breaking_ground(story, digs)
  check_grains(drawn, story.tank)
  if story.ending == :finished { check_finished(drawn, story.tank) }
  if story.ending == :no_room { check_no_room(story) }
  story
}

pub fn events(story: Story) -> List<Event> { story.entries.map(entry => entry.event) }

// What the shrimp has dug, going by its moves alone.
type Digs {
  in_new_ground: List<Entry> = [],  // Each as the diary would tell it, if it were the first.
  in_vain: Size = 0,                // Since the burrow last grew.
}

fn Digs.follow(edit self, before: Tank, story: Story) {
  if story.move is :dig(way) | :wriggle(way) {
    spot = before.shrimp.toward(way)
    @in_vain += 1
    if before.zones.at(spot) == :undug {
      @in_vain = 0
      @in_new_ground.push(Entry { time: story.time, event: :broke_ground(spot) })
    }
  }
}

fn check_step(before: Tank, after: Tank) {
  expect after.cells.at(after.shrimp) == :water and after.shrimp.distance(before.shrimp) <= 1
}

fn check_warning(drawn: Scene, before: Tank, story: Story) {
  is_passing = drawn.visits.any(visit => 0 <= story.time - visit.arrives <= visit.stays)
  if is_passing { expect story.tank.is_warned }
  if story.tank.is_warned and before.is_hidden() { expect story.tank.is_hidden() }
}

// Packed sand hangs for a second at most, and none hangs once the sand is at rest. `hanging` has
// the grains that hung before this second, and is brought up to date.
fn check_hanging(edit hanging: List<Spot>, before: Tank, story: Story) {
  after = story.tank
  hung_packed = hanging.filter(spot => before.cells.at(spot) == :packed_sand)
  if after.cells != before.cells { hanging = hanging_grains(after) }
  expect hung_packed.all(spot => not hanging.has(spot) or after.cells.at(spot) != :packed_sand)
  if story.slides.is_empty() {
    expect hanging == [] and not after.cells.spots().any(spot => after.can_slide(spot))
  }
}

// When the shrimp turns from one chamber to another, the diary has to tell of both. Once all are
// dug, going back to one without a new tunnel is only a repair.
fn check_turn(story: Story, earlier: Size?, news: [Entry]) {
  if story.plan.chamber == earlier { return }
  if earlier is some(chamber) { expect events(story).has(:dug_chamber(chamber)) }
  is_repair = earlier is none and story.plan.tunnel.is_empty()
  if story.plan.chamber is some(chamber) and not is_repair {
    earlier_entry = story.entries[..story.entries.size - news.size].last()
    is_told_already = story.plan.tunnel.is_empty() and earlier_entry?.event == :planned(chamber, 0)
    expect is_told_already
      or news.any(entry => entry.event is :planned(next, _) and next == chamber)
  }
}

fn check_shut_in(before: Tank, news: [Entry]) {
  if news.any(entry => entry.event == :shut_in) {
    expect not open_to_the_sea(before).has(before.shrimp)
  }
}

fn check_giving_up(drawn: Scene, story: Story, digs: Digs) {
  expect (story.ending == :worn_out) == (digs.in_vain > drawn.cells.items.size)
}

fn check_breaking_ground(story: Story, digs: Digs) {
  expect story.entries.filter(entry => entry.event is :broke_ground(_))
    == digs.in_new_ground.first_items(1)
}

fn check_grains(drawn: Scene, last: Tank) {
  for material in Material.all {
    expect drawn.cells.items.count(cell => cell.material == material)
      == (last.cells.items + last.load).count(cell => cell.material == material)
  }
}

fn check_finished(drawn: Scene, last: Tank) {
  expect last.load.is_empty()
  expect drawn.chambers.all(chamber => chamber.all(spot => last.is_open(spot)))
  expect last.cells.spots().all(spot => last.zones.at(spot) != :dug or last.is_open(spot))
  joined = open_to_the_sea(last)
  expect joined.has(last.shrimp) and drawn.chambers.all(chamber => joined.has_all(Set.of(chamber)))
}

fn check_no_room(story: Story) {
  expect not story.tank.load.is_empty()
  expect story.tank.cells.spots().filter(spot => has_room(story, spot)) == []
}

// Whether a grain could be put here from an open cell, and would stay outside.
fn has_room(story: Story, spot: Spot) -> Bool {
  spoil.is_tip(story.tank, spot)
    and not spoil.could_roll_into_burrow(story.tank, story.plan, spot)
    and Direction.all.any(way => story.tank.is_open(spot.toward(way)))
}

// The open cells that water joins to the top of the tank.
pub fn open_to_the_sea(tank: Tank) -> Set<Spot> {
  tops = tank.cells.spots().filter(spot => spot.y == 0 and tank.is_open(spot))
  flood(tops, spot => tank.is_open(spot))
}

pub fn flood(starts: [Spot], can_enter: fn(Spot) -> Bool) -> Set<Spot> {
  var found = Set.of(starts), pending = copy starts
  while pending.pop() is some(spot) {
    for next in [spot.offset(0, 1), spot.offset(0, -1), spot.offset(1, 0), spot.offset(-1, 0)] {
      if can_enter(next) and not found.has(next) {
        found.add(next)
        pending.push(next)
      }
    }
  }

  found
}

// The grains that touch no firm mud, stone, floor or side, even through others or at a corner.
pub fn hanging_grains(tank: Tank) -> List<Spot> {
  cells = tank.cells
  grains = cells.spots().filter(spot => cells.at(spot) != :water)
  var pending = grains.filter(spot => {
    is_at_glass = spot.x == 0 or spot.x == cells.width - 1 or spot.y == cells.height - 1
    is_at_glass or cells.at(spot) is :mud | :stone
  })

  var held = Set.of(pending)
  while pending.pop() is some(spot) {
    for corner in 0..9 {
      next = spot.offset(corner % 3 - 1, corner / 3 - 1)
      if cells.has(next) and cells.at(next) != :water and not held.has(next) {
        held.add(next)
        pending.push(next)
      }
    }
  }

  grains.filter(spot => not held.has(spot))
}

import ./drawings { heap, lagoon, scene_of, shark_bank }
import ./lookout { Predator }
import ./scene
import ./watch { events, flood, hanging_grains, open_to_the_sea, watch }

// Runs a scene to its end.
fn tell(drawn: Scene, seed: Int) -> Story {
  var story = Story.new(drawn, seed)
  while story.ending is none { story.tick() }
  story
}

test "the lagoon's burrow is finished, with the shrimp at home" {
  story = watch(scene.parse(lagoon), each(1..4))
  expect story.ending == :finished
  expect story.plan.chambers[2].has(story.tank.shrimp)
  expect [0, 1, 2].all(chamber => events(story).has(:dug_chamber(chamber)))
}

test "every collapse is repaired" {
  told = events(tell(scene.parse(lagoon), each(1..4)))
  last_fall = told.find_last_where(event => event is :fell_in(_)) else panic("nothing fell in")
  expect told[..last_fall].any(event => event is :gave_way(_))
  expect told[last_fall..].any(event => event is :repaired(_))
}

test "no collapse drains a whole layer into the burrow" {
  for event in events(tell(scene.parse(lagoon), each(1..20))) {
    if event is :repaired(grains) { expect grains < 60 }
  }
}

test "in the lagoon the shrimp walks its tunnels, and seldom wriggles" {
  var story = Story.new(scene.parse(lagoon), each(1..10)), moves = List<Move>()
  while story.ending is none {
    story.tick()
    moves.push(story.move)
  }

  expect 100 * moves.count(move => move is :wriggle(_)) < moves.count(move => move is :walk(_))
}

test "spoil sometimes slides back down the entrance" {
  expect events(tell(scene.parse(lagoon), each(1..4))).any(event => event is :slid_back(_))
}

test "the shrimp is inside by the time each of the lagoon's predators is overhead" {
  passes = events(tell(scene.parse(lagoon), each(1..10))).filter(event => event is :passed(_, _))
  expect passes == [:passed(:shark, true), :passed(:barracuda, true), :passed(:grouper, true)]
}

fn with_shark(take drawn: Scene, arrives: lookout.Seconds) -> Scene {
  drawn.visits.push(Visit { predator: :shark, arrives, stays: 10, is_from_left: true })
  drawn
}

test "with no burrow, the shrimp digs in, unless the floor is stone" {
  expect events(watch(with_shark(scene_of("~~~~ @~~~ ===="), 0), 1)).has(:passed(:shark, true))
  expect events(watch(with_shark(scene_of("~~~~ @~~~ ####"), 0), 1)).has(:passed(:shark, false))
}

test "a shrimp that digs in from the open water isn't called blocked" {
  told = events(tell(with_shark(scene_of("~~~~ @~~~ ===="), 0), 1))
  expect not told.has(:shut_in)
}

test "the story waits for the last predator" {
  story = tell(with_shark(scene_of("~~~~~~ @~~~~~ m====="), 86_399), 1)
  expect events(story).has(:passed(:shark, true)) and story.ending == :finished
}

test "sand that the shrimp has cut free doesn't hang in the water" {
  (drawn, seed) = if each(true, false) {
    (scene.parse(lagoon), each(14, 46, 63, 141))
  } else {
    (scene.parse(shark_bank), each(36, 79, 161))
  }

  story = tell(drawn, seed)
  expect hanging_grains(story.tank) == [] and story.ending == :finished
}

test "spoil that plugs a tunnel where it crosses a cave is cleared" {
  sea = "~~~~~~~~~~~ ~~~~~~~~~~~ ~~~~~@~~~~~"
  drawn = scene_of("{sea} =========== =========== =========== =====~~==== ==mm=======")
  story = watch(drawn, 23)
  expect story.ending == :finished and open_to_the_sea(story.tank).has(drawn.chambers[0][0])
}

test "a chamber whose sand drains into a cave still gets a tunnel" {
  drawn = scene_of("~~~~~~~~ ~~~~~~~~ ~~~~@~~~ ======== ======== ====s=== ====~===")
  story = watch(drawn, 1)
  expect story.ending == :finished and open_to_the_sea(story.tank).has(drawn.chambers[0][0])
  expect events(story).has(:cut_off(0, 1))
}

test "a shrimp that dug in doesn't end the story buried" {
  story = watch(with_shark(scene_of("~~~~~~ ~~~~~~ ~~@~~~ ======"), 0), 1)
  expect story.ending == :finished and open_to_the_sea(story.tank).has(story.tank.shrimp)
}

test "a chamber that's dug in the second that a fall is told still gets its entry" {
  story = tell(scene_of("~~~~~~~~~ ~~~~@~~~~ ......... ......... ======mm="), 2)
  expect story.entries.filter(entry => entry.time == 31).map(entry => entry.event)
    == [:fell_in(1), :dug_chamber(0)]
}

// Spoil that's tipped on the left of chamber 2 makes a slope, whose foot is in the chamber.
const slope = "{"~~~~~~~~~~~~~~~~~~~~~ ".repeat(7)}~~~~~~~~~~~~~~~~@~~~~ "
  + ".ssss.###.....ssss~~~ =ssss=###=====ssss~~~ =.....###...#######~~"

test "the shrimp doesn't keep refilling a chamber from the slope above it" {
  story = watch(scene_of(slope), 1)
  expect story.ending == :finished and story.time == 7 * 60 + 7
  told = events(story)
  for index in 1..told.size { expect told[index] != told[index - 1] }
}

test "the shrimp doesn't keep to its route twice in one second" {
  story = tell(scene.parse(lagoon), 50)
  news = story.entries.filter(entry => entry.time == 20 * 60 + 26).map(entry => entry.event)
  expect news is [:all_clear, :replanned(:same), :fell_in(_)] and story.time == 52 * 60 + 1
}

test "a seed decides the story" {
  drawn = scene.parse(lagoon)
  expect tell(drawn, 1).entries == tell(drawn, 1).entries
  expect tell(drawn, 1).entries != tell(drawn, 2).entries
}

test "a story that can't be finished says why" {
  expect watch(scene_of("@~~~~~ ~~~~~~ ##==== m#=m=="), 1).ending == :walled_in([0])
  expect watch(scene_of("@ = m"), 1).ending == :no_room
}

test "the shrimp steps aside to tip its load where it was standing" {
  expect watch(scene_of("~~~~~~~~ ~~~~@~~~ ======== ======== =mmm===="), 8).ending == :finished
}

test "the shrimp gives up if the sand keeps running back in" {
  drawing = "~~~~~~~~ ~@~~~~~~ ~~~~~~~~ ~~~~~~~~ .ss...~. .s.s..~# ......s."
  story = watch(scene_of(drawing), 4753)
  expect story.ending == :worn_out and story.time == 9 * 60 + 31
}

test "the shrimp gives up if it only digs in its own heap" {
  expect watch(scene.parse(heap), 1).ending == :worn_out
}

test "with no chambers, there's nothing to do" {
  expect events(watch(scene_of(each("@", "@~ ..")), 1)) == [:ended(:finished)]
}

// Ground for generated scenes, with more of the common kinds.
table Ground    | symbol: Str {
  sand          | "."
  more_sand     | "."
  yet_more_sand | "."
  mud           | "="
  stone         | "#"
  cave          | "~"
  marked_sand   | "s"
  marked_mud    | "m"
}

// Twelve columns and six rows of jumbled ground, beside `shelf` columns of plain stone.
fn jumble(seed: Int, depth: Int, shelf: Size) -> Text {
  var rng = random.new(seed), rows: List<Text> = ["~~~~~@~~~~~~" + "~".repeat(shelf)]
  for _ in 1..depth { rows.push("~".repeat(12 + shelf)) }
  for _ in 0..6 {
    var row = ""
    for _ in 0..12 { row.add(Ground.all[rng.below(Ground.all.size)].symbol) }
    rows.push(row + "#".repeat(shelf))
  }

  rows.join(" ")
}

// The spots that aren't cut off from the start by stones.
fn reachable(drawn: Scene) -> Set<Spot> {
  flood([drawn.start], spot => drawn.cells.get(spot) is some(cell) and cell != :stone)
}

test "with room for the spoil, every chamber that stones don't wall in is dug" (
  seed: u32,
  alarms: [u8; 2],
) {
  drawn = with_shark(with_shark(scene_of(jumble(seed, 12, 12)), alarms[0]), 4 * Int(alarms[1]))
  story = watch(drawn, seed)
  expect story.ending is some(:finished | :walled_in(_))
  within_reach = reachable(drawn)
  for chamber in drawn.chambers {
    expect chamber.all(spot => story.tank.is_open(spot) or not within_reach.has(spot))
  }
}

type Depth = Int where 1 <= it <= 16

test "in a cramped tank, the rules hold and the story ends" (seed: u32, depth: Depth, alarm: u8) {
  _ = watch(with_shark(scene_of(jumble(seed, depth, 0)), alarm), seed)
}

// A bank of sand on mud, with three wide chambers that may be at its surface or just under it. So
// roofs are thin, and heaps stand at the chambers' edges.
fn sandy_bank(seed: Int) -> Text {
  var rng = random.new(seed), ground = Grid.filled<Text>(20, 6, ".")
  for x in 0..20 { ground.set(Spot { x, y: 5 }, "=") }
  for _ in 0..3 {
    (left, top) = (rng.below(15), rng.below(4))
    for x in left..left + 2 + rng.below(5) {
      for y in top..top + 1 + rng.below(2) { ground.set(Spot { x, y }, "s") }
    }
  }

  sea = "{"~".repeat(20)} ".repeat(7) + "~~~~~~~~~@~~~~~~~~~~"
  "{sea} {ground.items.chunks(20).map(row => row.join("")).join(" ")}"
}

test "in a sandy bank, the rules hold and no sand is left hanging" {
  seed = each(0..60)
  _ = watch(with_shark(scene_of(sandy_bank(seed)), 5 * seed), seed)
}

// Times go in steps of five seconds, or one later, so that warnings often overlap, touch or tie.
type Fives = Int where 0 <= it <= 16
type Cue { predator: Predator, arrives: Fives, is_late: Bool, stays: Fives }
type Script = List<Cue> where it.size <= 6

fn with_script(take drawn: Scene, script: Script) -> Scene {
  for cue in script {
    (arrives, stays) = (5 * cue.arrives + Int(cue.is_late), max(5 * cue.stays, 1))
    drawn.visits.push(Visit { predator: cue.predator, arrives, stays, is_from_left: true })
  }

  drawn
}

test "each warning starts with its own alarm, and the all-clear waits for the last" (
  seed: u32,
  script: Script,
) {
  drawn = with_script(scene_of(jumble(seed, 4, 12)), script)
  var story = Story.new(drawn, seed), warnings = List<Int>(), expected = List<Entry>()
  while story.ending is none {
    was_inside = story.tank.zones.at(story.tank.shrimp) != :outside
    story.tick()
    time = story.time
    earlier = replace(edit warnings, [])
    for index, visit in drawn.visits {
      if not (-20 <= time - visit.arrives <= visit.stays) { continue }
      warnings.push(index)
      if not earlier.has(index) {
        expected.push(Entry { time, event: :warned(visit.predator, was_inside) })
      }
    }

    if warnings.is_empty() and not earlier.is_empty() {
      expected.push(Entry { time, event: :all_clear })
    }
  }

  expect story.entries.filter(entry => entry.event is :warned(_, _) | :all_clear) == expected
}

test "no predator passes that nobody spotted, and none is spotted twice" (
  seed: u32,
  script: Script,
) {
  story = watch(with_script(scene_of(jumble(seed, 4, 12)), script), seed)
  var awaited = List<Predator>()
  for event in events(story) {
    match event {
      :warned(predator, _) => awaited.push(predator)
      :passed(predator, _) =>
        _ = awaited.remove(awaited.find(predator) else panic("it's unspotted"))
      :all_clear => expect awaited == []
      else => {}
    }
  }
}

// Follows each grain as a visitor could, by the moves and slides alone. A grain is named for the
// spot where it was drawn.
type Onlooker { names: Map<Spot, Spot>, carried: List<Spot> = [], tipped: Set<Spot> = Set() }

fn Onlooker.new(drawn: Scene) -> Onlooker {
  solid = drawn.cells.spots().filter(spot => drawn.cells.at(spot) != :water)
  Onlooker { names: Map.of(solid, spot => (spot, spot)) }
}

fn Onlooker.lift(edit self, spot: Spot) -> Spot {
  @names.swap_remove(spot) else panic("there's no grain there")
}

// Call this after each second, with where the shrimp was before it.
fn Onlooker.follow(edit self, story: Story, shrimp: Spot) {
  match story.move {
    :rest | :walk(_) => {}
    :dig(direction) => @carried.push(@lift(shrimp.toward(direction)))
    :wriggle(direction) => @names[shrimp] = @lift(shrimp.toward(direction))
    :drop(direction) => {
      name = @carried.pop() else panic("the shrimp carries nothing")
      @names[shrimp.toward(direction)] = name
      @tipped.add(name)
    }
  }

  for slide in story.slides { @names[slide.to] = @lift(slide.from) }
}

// One time that a grain slid into what the shrimp had dug.
type Arrival { name: Spot, time: Size, was_tipped: Bool, is_from_outside: Bool }

// Runs a scene, and compares each entry for a fall with what an onlooker saw.
fn check_falls(drawn: Scene, seed: Int) {
  var story = Story.new(drawn, seed), onlooker = Onlooker.new(drawn), arrivals = List<Arrival>()
  while story.ending is none {
    (shrimp, entry_count) = (story.tank.shrimp, story.entries.size)
    story.tick()
    onlooker.follow(story, shrimp)
    zones = story.tank.zones
    for slide in story.slides {
      if story.is_collapsing() and zones.at(slide.from) != :dug and zones.at(slide.to) == :dug {
        name = onlooker.names[slide.to]
        arrivals.push(Arrival {
          name,
          time: story.time,
          was_tipped: onlooker.tipped.has(name),
          is_from_outside: zones.at(slide.from) == :outside,
        })
      }
    }

    for entry in story.entries[entry_count..] {
      if entry.event is :fell_in(grains) | :slid_back(grains) {
        expect grains == Set.of(arrivals.map(arrival => arrival.name)).size
        is_all_tipped = arrivals.all(arrival => arrival.was_tipped)
        expect (entry.event is :slid_back(_)) == (is_all_tipped and arrivals[0].is_from_outside)

        // News that the shrimp wriggles goes first, and holds a fall's entry back by a second.
        due = arrivals[arrivals.size - 1].time + 8
        is_held_back =
          story.entries.any(news => news.time == due and news.event is :shut_in | :wriggled)
        expect entry.time == if is_held_back { due + 1 } else { due }
        arrivals.clear()
      }
    }
  }

  // Most grains never fall, so this checks that the tank has kept track of the others too.
  for spot, name in onlooker.names { expect story.tank.id_at(spot).drawn_at == name }
  expect Set.of(story.tank.tipped.map(id => id.drawn_at)) == onlooker.tipped
}

test "the lagoon's falls are told as they happened" {
  check_falls(scene.parse(lagoon), each(1..=20))
}

test "falls in any ground are told as they happened" (
  seed: u32,
  depth: Depth,
  has_shelf: Bool,
  alarm: u8,
) {
  drawing = jumble(seed, depth, if has_shelf { 12 } else { 0 })
  check_falls(with_shark(scene_of(drawing), alarm), seed)
}

test "a fall that needed no repair doesn't hide the next one" {
  sea = "~~~~~~~~~~~~~~ ~~~~~~~~~~~~~~ ~~~~~~~~~~~~~~ ~~~~~~~@~~~~~~"
  ground = ".............. ============== =mmm========== ..........ss.. ======~~======"
  story = tell(scene_of("{sea} {ground}"), 15)

  // The grain of the first fall rolls on into a hollow. Another falls at 1:35.
  falls = story.entries.filter(entry => entry.event is :fell_in(_) | :slid_back(_))
  expect falls.map(entry => diary.clock(entry.time)).first_items(2) == ["0:54", "1:43"]
}

// Two open pits in a sandy seabed, so that spoil is heaped between them, and then a low shelf with
// room for all of it.
fn pits(seed: Int) -> Text {
  var rng = random.new(seed)
  (first, gap, second) = (2 + rng.below(4), 3 + rng.below(7), 2 + rng.below(4))
  top = ".{"s".repeat(first)}{".".repeat(gap)}{"s".repeat(second)}{"~".repeat(16)}"
  (width, start) = (top.size, 1 + rng.below(first + gap + second))
  sea = "{"~".repeat(width)} ".repeat(7) + "{"~".repeat(start)}@{"~".repeat(width - start - 1)}"
  "{sea} {top} {top.replace(".", "=")} {"#".repeat(width)}"
}

test "once the shrimp has turned back to a dug chamber, nothing that it tips ends up there" {
  seed = each(0..100)
  drawn = scene_of(pits(seed))
  var story = Story.new(drawn, seed), onlooker = Onlooker.new(drawn)

  // The cells of those chambers, and for each grain, the ones that it has to keep out of.
  var refilled = Set<Spot>(), barred = Map<Spot, Set<Spot>>()
  while story.ending is none {
    (shrimp, entry_count) = (story.tank.shrimp, story.entries.size)
    story.tick()
    if story.move is :drop(_) and onlooker.carried.last() is some(name) { barred[name] = refilled }
    onlooker.follow(story, shrimp)
    for spot, name in onlooker.names { expect barred.get(name)?.has(spot) != true }
    for entry in story.entries[entry_count..] {
      if entry.event is :planned(chamber, _) and events(story).has(:dug_chamber(chamber)) {
        refilled.extend(drawn.chambers[chamber])
      }
    }
  }

  expect story.ending == :finished
}

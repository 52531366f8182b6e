// The ground and the shrimp's body. The rules are kept here, where no plan can get around them:
// other modules may only propose a move, and the tank refuses one that would break a rule.
part proofs/sweep

import random
import ./cell { Cell, Material }
import ./grid { Direction, Grid, Spot }
import ./reach { are_linked, can_enter }
import ./support

pub const full_load = 3

// The burrow is all that isn't outside. A cell stays `dug` even if sand falls back into it.
pub type Zone = outside | undug | dug

pub type Move =
  | rest
  | walk(Direction)
  | dig(Direction)
  | drop(Direction)
  | wriggle(Direction)  // Digs a grain, takes its place and leaves the grain behind.

// Tells one grain from all the others, wherever it goes.
pub data GrainId { drawn_at: Spot }

pub type Tank {
  pub readonly cells: Grid<Cell>,
  pub readonly zones: Grid<Zone>,
  pub readonly shrimp: Spot,
  pub readonly load: List<Cell>,
  pub readonly is_warned: Bool = false,       // Whether the lookout's warning is on.
  pub readonly tipped: Set<GrainId> = Set(),  // All that the shrimp has ever put down outside.
  ids: Grid<GrainId?>,                        // Which grain is in each cell.
  load_ids: List<GrainId> = [],               // In the same order as the load.
  pub readonly drawn: ProofOnly<Grid<Cell>>,  // The cells at the start.
  pub readonly start: ProofOnly<Spot>,
}
  claim @zones.width == @cells.width and @zones.height == @cells.height

  // Each grain has an id, and water has none.
  claim @ids.width == @cells.width and @ids.height == @cells.height
  claim every i, cell in @cells.items { (@ids.items[i] is none) == (cell == :water) }
  claim @load_ids.size == @load.size

  // No two grains have the same id, whether they lie in the tank or are being carried.
  claim every a: Spot {
    every b: Spot {
      a == b or @grain_at(a) is none or @grain_at(a) != @grain_at(b)
    }
  }
  claim every id in @load_ids {
    every spot: Spot { @grain_at(spot) != id }
  }
  claim every j in 0..@load_ids.size {
    every i in 0..j { @load_ids[i] != @load_ids[j] }
  }

  // A grain counts as tipped from the moment that it leaves the load, and no sooner.
  claim every method {
    put_down = if @load.size < old @load.size { (old @load_ids).last() } else { none }
    every id: GrainId { @tipped.has(id) == ((old @tipped).has(id) or put_down == id) }
  }

  // Only the shrimp's moves and the sweep change which grain is where, or a cell's zone.
  claim every pub method except [act, slide] { @has_same_grains(old self) and @zones == old @zones }

  // The shrimp is always in an open cell.
  claim @cells.get(@shrimp) == :water

  // A load is three grains at most, and each is loose.
  claim @load.size <= 3 and every grain in @load { grain.is_loose }

  // A load is only put down outside: when it gets smaller, nothing in the burrow changes.
  claim every method {
    if @load.size < old @load.size {
      every spot: Spot {
        @cells.get(spot) == (old @cells).get(spot) or (old self).is_outside(spot)
      }
    }
  }

  // No grain appears or vanishes.
  claim every method {
    every material: Material { @grains(material) == (old self).grains(material) }
  }

  // No stone is dug or moved.
  claim every method { has_same_stones(old @cells, @cells) }

  // So no stones lie between the shrimp and anywhere that it has been or dug.
  claim every method { @drawn == old @drawn and @start == old @start }
  claim every spot: Spot { can_enter(@cells, spot) == can_enter(@drawn, spot) }
  claim can_enter(@drawn, @start) and are_linked(@drawn, @start, @shrimp)
  claim every spot: Spot {
    if @zones.get(spot) == :dug { are_linked(@drawn, @start, spot) }
  }
  claim every spot: Spot {
    if @cells.get(spot) == :stone { @zones.get(spot) == :undug }
  }

  // The shrimp never jumps.
  claim every method { @shrimp.distance(old @shrimp) <= 1 }

  // The shrimp never leaves the burrow while the warning is on.
  claim every method {
    if old @is_warned and (old self).is_hidden() { @is_hidden() }
  }

  // No part of the outside ever becomes burrow, and only sliding sand makes any more of it.
  claim every method { keeps_zones(old @zones, @zones) }
  claim every method except [slide, slide_cell, move_grain] {
    every spot: Spot { @is_outside(spot) == (old self).is_outside(spot) }
  }

pub spec fn Tank.grain_at(self, spot: Spot) -> GrainId? { @ids.get(spot) else none }

pub spec fn Tank.has_same_grains(self, other: Tank) -> Bool {
  @ids == other.ids and @load_ids == other.load_ids and identical(@tipped, other.tipped)
}

// Whether the same grains are in the same cells, so that the same cells are open.
pub spec fn Tank.has_same_water(self, other: Tank) -> Bool {
  @ids == other.ids
    and @drawn == other.drawn
    and @start == other.start
    and every spot: Spot { @is_open(spot) == other.is_open(spot) }
}

// Whether two tanks only differ in which sand is packed.
pub spec fn Tank.has_same_shape(self, other: Tank) -> Bool {
  @has_same_grains(other)
    and @zones == other.zones
    and @shrimp == other.shrimp
    and @load == other.load
    and @is_warned == other.is_warned
    and @drawn == other.drawn
    and @start == other.start
    and has_same_stones(other.cells, @cells)
    and (every material: Material { @grains(material) == other.grains(material) })
    and every spot: Spot { @is_open(spot) == other.is_open(spot) }
}

// What was outside still is, and what was dug is still dug unless it's now outside.
pub spec fn keeps_zones(before: Grid<Zone>, after: Grid<Zone>) -> Bool {
  every spot: Spot {
    if before.get(spot) == :outside { after.get(spot) == :outside }
  }
    and every spot: Spot {
      if before.get(spot) == :dug { after.get(spot) is some(:dug | :outside) }
    }
}

// The seabed is the first solid cell of each column.
pub spec fn is_above_seabed(cells: Grid<Cell>, spot: Spot) -> Bool {
  cells.has(spot) and every y in 0..spot.y + 1 { cells.get(Spot { x: spot.x, y }) == :water }
}

pub spec fn has_same_stones(before: Grid<Cell>, after: Grid<Cell>) -> Bool {
  after.width == before.width
    and after.items.size == before.items.size
    and every i, cell in before.items { (after.items[i] == :stone) == (cell == :stone) }
}

pub fn Tank.new(cells: Grid<Cell>, shrimp: Spot) -> Tank {
  require cells.get(shrimp) == :water
  claim result.cells == cells and result.load.is_empty() and result.shrimp == shrimp
  claim result.tipped.is_empty() and result.start == shrimp

  // The outside is the water above the seabed, and all the rest is burrow.
  claim every spot: Spot { result.is_outside(spot) == is_above_seabed(cells, spot) }
  claim every spot: Spot { result.zones.get(spot) != :dug }

  proof reach.link_itself(cells, shrimp)
  Tank {
    cells,
    zones: find_zones(cells),
    shrimp,
    load: [],
    ids: name_grains(cells),
    drawn: proof_only(cells),
    start: proof_only(shrimp),
  }
}

fn name_grains(cells: Grid<Cell>) -> Grid<GrainId?> {
  claim result.width == cells.width and result.height == cells.height
  claim every i, cell in cells.items { (result.items[i] is none) == (cell == :water) }
  claim every spot: Spot {
    if result.get(spot) is some(some(id)) { id.drawn_at == spot }
  }

  spots = cells.spots()
  items = List.filled_by<GrainId?>(spots.size, i => {
    if cells.items[i] == :water { none } else { GrainId { drawn_at: spots[i] } }
  })

  Grid { width: cells.width, height: cells.height, items }
}

fn find_zones(cells: Grid<Cell>) -> Grid<Zone> {
  claim result.width == cells.width and result.height == cells.height
  claim every spot: Spot {
    (result.get(spot) == :outside) == is_above_seabed(cells, spot)
  }

  claim every spot: Spot { result.get(spot) != :dug }

  var zones = Grid.filled(cells.width, cells.height, Zone.undug)
  for x in 0..cells.width {
    invariant every other: Spot {
      (zones.get(other) == :outside) == (other.x < x and is_above_seabed(cells, other))
    }

    var spot = Spot { x, y: 0 }
    while cells.get(spot) == :water {
      invariant spot.x == x and 0 <= spot.y
      invariant every y in 0..spot.y { cells.get(Spot { x, y }) == :water }
      invariant every other: Spot {
        (zones.get(other) == :outside)
          == (if other.x == x {
            0 <= other.y < spot.y
          } else {
            other.x < x and is_above_seabed(cells, other)
          })
      }

      zones.set(spot, :outside)
      spot.y += 1
    }

    prove every other: Spot {
      if other.x == x and other.y >= spot.y { not is_above_seabed(cells, other) }
    } by {
      prove cells.get(Spot { x: other.x, y: spot.y }) != :water
    }

    prove every other: Spot {
      if other.x == x { is_above_seabed(cells, other) == (0 <= other.y < spot.y) }
    }
  }

  zones
}

// How many grains of a material there are, counting those that the shrimp carries.
pub fn Tank.grains(self, material: Material) -> Int {
  @cells.items.count(cell => cell.material == material)
    + @load.count(cell => cell.material == material)
}

pub fn Tank.id_at(self, spot: Spot) -> GrainId {
  claim @grain_at(spot) == result

  @ids.at(spot) else panic("the cell has no grain")
}

pub fn Tank.is_open(self, spot: Spot) -> Bool { @cells.get(spot) == :water }

pub fn Tank.is_outside(self, spot: Spot) -> Bool { @zones.get(spot) == :outside }

pub fn Tank.is_hidden(self) -> Bool {
  claim result == (@zones.at(@shrimp) != :outside)

  not @is_outside(@shrimp)
}

pub fn Tank.set_warning(edit self, is_on: Bool) { @is_warned = is_on }

// Whether the warning forbids a step.
pub fn Tank.is_forbidden(self, from: Spot, to: Spot) -> Bool {
  @is_warned and not @is_outside(from) and @is_outside(to)
}

// How far below the seabed a spot is, counting no further than `limit`. Outside, it's 0.
pub fn Tank.depth(self, spot: Spot, limit: Size) -> Size {
  for depth in 0..limit {
    if @is_outside(spot.offset(0, -depth)) { return depth }
  }

  limit
}

// The row of a column's highest grain. Past the glass, it's the tank's floor.
pub fn Tank.surface(self, x: Int) -> Int {
  for y in 0..@cells.height {
    if @cells.get(Spot { x, y }) is some(cell) and cell != :water { return y }
  }

  @cells.height
}

// Whether a grain lies in a cell that the shrimp had dug.
pub fn Tank.is_debris(self, spot: Spot) -> Bool { @zones.get(spot) == :dug and not @is_open(spot) }

// Whether every cell that the shrimp has dug in the burrow is open.
pub spec fn Tank.is_clear(self) -> Bool {
  every spot: Spot {
    if @zones.get(spot) == :dug { @is_open(spot) }
  }
}

// Whether open cells lead all the way from the shrimp to a spot.
pub spec fn Tank.can_walk_to(self, goal: Spot) -> Bool {
  any spots: List<Spot> {
    (spots.last() else @shrimp) == goal and every i, spot in spots {
      spot.is_beside(if i == 0 { @shrimp } else { spots[i - 1] }) and @is_open(spot)
    }
  }
}

pub fn Tank.has_debris(self) -> Bool {
  claim result == not @is_clear()

  for index, zone in @zones.items {
    invariant every i in 0..index { @zones.items[i] != :dug or @cells.items[i] == :water }

    spec spot = Spot { x: index % @cells.width, y: index / @cells.width }
    prove @zones.get(spot) == zone and @cells.get(spot) == @cells.items[index]
    if zone == :dug and @cells.items[index] != :water { return true }
  }

  false
}

// Whether a grain could go here.
fn Tank.is_free(self, spot: Spot) -> Bool { @is_open(spot) and spot != @shrimp }

// What a cell's grain becomes once it's dug, or none if it can't be.
table loosened(cell: Cell) -> Cell? {
  :sand or :packed_sand => :sand
  :mud or :mud_pellet   => :mud_pellet
  :water or :stone      => none
}

pub spec fn Tank.is_diggable(self, spot: Spot) -> Bool {
  @cells.get(spot) is some(cell) and cell is not :water | :stone
}

// The moves that the rules allow.
pub spec fn Tank.allows(self, move: Move) -> Bool {
  match move {
    :rest => true
    :walk(way) => @is_open(@shrimp.toward(way)) and not @is_exposing(way)
    :dig(way) => @is_diggable(@shrimp.toward(way)) and @load.size < 3
    :drop(way) => @is_open_water(@shrimp.toward(way)) and @load.size > 0
    :wriggle(way) => @is_diggable(@shrimp.toward(way)) and not @is_exposing(way)
  }
}

spec fn Tank.is_exposing(self, way: Direction) -> Bool {
  @is_warned and @is_hidden() and @is_outside(@shrimp.toward(way))
}

pub spec fn Tank.shrimp_after(self, move: Move) -> Spot {
  if move is :walk(way) | :wriggle(way) { @shrimp.toward(way) } else { @shrimp }
}

// Which grain a move leaves in a cell.
spec fn Tank.grain_after(self, move: Move, spot: Spot) -> GrainId? {
  match move {
    :dig(way) | :wriggle(way) if spot == @shrimp.toward(way) => none
    :wriggle(way) if spot == @shrimp => @grain_at(@shrimp.toward(way))
    :drop(way) if spot == @shrimp.toward(way) => @load_ids.last()
    else => @grain_at(spot)
  }
}

// Makes the move, or returns false and changes nothing.
pub fn Tank.act(edit self, move: Move) -> Bool {
  claim result == (old self).allows(move)
  claim result or self == old self

  claim @is_warned == old @is_warned
  claim if move is :rest | :walk(_) { @has_same_water(old self) }
  claim if move is :rest | :walk(_) | :drop(_) { @zones == old @zones }
  claim if result { @shrimp == (old self).shrimp_after(move) }
  claim if result {
    @load.size
      == old @load.size + match move {
        :dig(_) => 1
        :drop(_) => -1
        else => 0
      }
  }

  // A cell of the burrow that it has dug or wriggled into is a tunnel from then on, and no other
  // is.
  claim if result and move is :dig(way) | :wriggle(way) {
    @zones.get((old @shrimp).toward(way)) is some(:dug | :outside)
  }

  claim every spot: Spot {
    @zones.get(spot) == (old @zones).get(spot)
      or (move is :dig(way) | :wriggle(way) and spot == (old @shrimp).toward(way))
  }

  // Each id goes where its grain does.
  claim if result {
    every spot: Spot { @grain_at(spot) == (old self).grain_after(move, spot) }
  }

  claim if result {
    match move {
      :dig(way) =>
        (old self).grain_at(@shrimp.toward(way)) is some(id) and @load_ids == old @load_ids + [id]
      :drop(_) => @load_ids == (old @load_ids)[..old @load_ids.size - 1]
      :rest | :walk(_) | :wriggle(_) => @load_ids == old @load_ids
    }
  }

  match move {
    :rest => true
    :walk(direction) => @walk(@shrimp.toward(direction))
    :dig(direction) => @dig(@shrimp.toward(direction))
    :drop(direction) => @drop(@shrimp.toward(direction))
    :wriggle(direction) => @wriggle(@shrimp.toward(direction))
  }
}

fn Tank.walk(edit self, to: Spot) -> Bool {
  proved require to.distance(@shrimp) == 1

  if not @is_open(to) or @is_forbidden(@shrimp, to) { return false }
  @shrimp = to
  true
}

fn Tank.dig(edit self, spot: Spot) -> Bool {
  proved require spot.distance(@shrimp) == 1

  if @load.size == full_load { return false }
  grain = loosened(@cells.get(spot) else return false) else return false
  proof reach.link_step(@drawn, @start, @shrimp, spot)
  @load_ids.push(@id_at(spot))
  @ids.set(spot, none)
  @cells.set(spot, :water)
  @load.push(grain)
  @line_walls(spot)
  true
}

// A load is only ever put down outside.
fn Tank.drop(edit self, spot: Spot) -> Bool {
  if not @is_free(spot) or not @is_outside(spot) { return false }
  grain = @load.pop() else return false
  @cells.set(spot, grain)
  id = @load_ids.pop() else panic("each grain of the load has an id")
  @ids.set(spot, id)
  @tipped.add(id)
  true
}

fn Tank.wriggle(edit self, to: Spot) -> Bool {
  proved require to.distance(@shrimp) == 1

  if @is_forbidden(@shrimp, to) { return false }
  grain = loosened(@cells.get(to) else return false) else return false
  proof reach.link_step(@drawn, @start, @shrimp, to)
  @ids.swap(@shrimp, to)
  @cells.set(to, :water)
  @cells.set(@shrimp, grain)
  @shrimp = to
  @line_walls(to)
  true
}

// Makes a cell that has just been dug part of the burrow, and packs the sand around it.
fn Tank.line_walls(edit self, spot: Spot) {
  proved require @is_open(spot) and are_linked(@drawn, @start, spot)
  claim @has_same_grains(old self)
  claim every other: Spot {
    other == spot or @zones.get(other) == (old @zones).get(other)
  }

  if @is_outside(spot) { return }
  @zones.set(spot, :dug)
  for dy in -1..2 {
    for dx in -1..2 {
      wall = spot.offset(dx, dy)
      below = wall.toward(:down)
      is_falling = below != spot and @is_free(below)
      if not is_falling { @pack(wall) }
    }
  }
}

// Makes loose sand in a wall hold. Sand that's outside, or that lies in the burrow, stays loose.
pub fn Tank.pack(edit self, spot: Spot) {
  if @cells.get(spot) == :sand and @zones.at(spot) == :undug { @cells.set(spot, :packed_sand) }
}

// Lets packed sand slide again.
pub fn Tank.unpack(edit self, spot: Spot) {
  if @cells.get(spot) == :packed_sand { @cells.set(spot, :sand) }
}

pub data Slide { from: Spot, to: Spot }

// Where a loose grain would go: straight down, or else down a slope, trying the given side first.
// It can't squeeze between two cells that meet at a corner, and it rests on the shrimp.
pub fn Tank.slide_target(self, from: Spot, first_side: Direction) -> Spot? {
  claim if result is some(to) { @is_free(to) and to.y == from.y + 1 }

  if @is_free(from.toward(:down)) { return from.toward(:down) }
  if @has_slope(from, first_side.dx) { return from.offset(first_side.dx, 1) }
  if @has_slope(from, -first_side.dx) { return from.offset(-first_side.dx, 1) }
  none
}

pub fn Tank.can_slide(self, spot: Spot) -> Bool {
  @cells.get(spot) is some(cell) and cell.is_loose and @slide_target(spot, :left) is not none
}

fn Tank.has_slope(self, from: Spot, dx: Int) -> Bool {
  @is_free(from.offset(dx, 0)) and @is_free(from.offset(dx, 1))
}

// Moves each unsupported grain by one cell. The lowest go first, so that none moves twice.
pub fn Tank.slide(edit self, edit rng: random.Rng) -> List<Slide> {
  claim @shrimp == old @shrimp and @is_hidden() == (old self).is_hidden()

  claim every spot: Spot { may_become(old self, spot, @zones.get(spot)) }

  // A hollow that's left in the seabed becomes outside.
  claim every slide in result {
    if is_bare_seabed(old self, slide.from) { @is_outside(slide.from) }
  }

  // Each id goes where its grain does, and no grain moves without a slide to say so.
  claim every slide in result {
    (old self).grain_at(slide.from) is some(id) and @grain_at(slide.to) == id
  }

  claim every spot: Spot {
    @grain_at(spot) == (old self).grain_at(spot)
      or result.any(slide => slide.from == spot or slide.to == spot)
  }

  // Sand only goes down, so it comes to rest.
  claim if result.is_empty() { @has_same_water(old self) } else { @lift() < (old self).lift() }
  claim if result.is_empty() and (old self).is_clear() { @is_clear() }

  var slides = List<Slide>()
  for y in reverse 0..@cells.height {
    // The rows below have been swept, and any slide so far has lowered the sand.
    invariant is_swept_to(old self, self, slides, y - 1, :left, 0)
    invariant are_ids_swept_to(old self, self, slides, y - 1, :left, 0)
    invariant if slides.is_empty() { @ids == old @ids } else { @lift() < (old self).lift() }

    side: Direction = if rng.chance(0.5) { :left } else { :right }
    for step in 0..@cells.width {
      // So has this row, as far as this step.
      invariant is_swept_to(old self, self, slides, y, side, step)
      invariant are_ids_swept_to(old self, self, slides, y, side, step)
      invariant if slides.is_empty() { @ids == old @ids } else { @lift() < (old self).lift() }

      from = Spot { x: if side == :left { step } else { @cells.width - 1 - step }, y }
      spec earlier = self
      spec earlier_slides = slides
      slid_to = @slide_cell(from, side)
      if slid_to is some(to) { slides.push(Slide { from, to }) }
      proof sweep_goes_on(
        old self,
        earlier,
        self,
        earlier_slides,
        slides,
        from,
        slid_to,
        side,
        step,
      )
      proof ids_keep_up(old self, earlier, self, earlier_slides, slides, from, slid_to, side, step)
    }
  }

  slides
}

// A grain of the seabed itself, with open water above it.
pub spec fn is_bare_seabed(tank: Tank, spot: Spot) -> Bool {
  tank.zones.get(spot) == :undug and tank.is_open_water(spot.toward(:up))
}

// What a cell's zone may be after a second of sliding. A cell that has lost its roof and a wall has
// to become outside. Any other only may if it's just under open water, and holds neither the shrimp
// nor anything firm.
pub spec fn may_become(tank: Tank, spot: Spot, zone: Zone?) -> Bool {
  if not tank.cells.has(spot) or spot == tank.shrimp { return zone == tank.zones.get(spot) }
  has_roof = not tank.is_open_water(spot.toward(:up))
  if has_roof or tank.cells.get(spot) is some(:mud | :stone) { return zone == tank.zones.get(spot) }
  lacks_wall = tank.is_open_water(spot.toward(:left)) or tank.is_open_water(spot.toward(:right))
  zone == :outside or (zone == tank.zones.get(spot) and not (tank.is_open(spot) and lacks_wall))
}

// Returns where the cell's grain went, if it slid.
fn Tank.slide_cell(edit self, from: Spot, side: Direction) -> Spot? {
  proved require @cells.has(from)
  claim is_slid(old self, self, from, result)
  claim is_id_slid(old self, self, from, result)
  claim if result is none { @ids == old @ids } else { @lift() < (old self).lift() }

  if @is_laid_bare(from) { @zones.set(from, :outside) }
  if @cells.at(from) == :packed_sand and support.is_lone(@cells, from) { @unpack(from) }
  if not @cells.at(from).is_loose { return none }
  to = try @slide_target(from, side)
  @move_grain(from, to)
  to
}

// A cell of the burrow that has lost both its roof and a wall. The shrimp's own cell never counts,
// so sand can't put the shrimp outside.
fn Tank.is_laid_bare(self, spot: Spot) -> Bool {
  @is_free(spot)
    and not @is_outside(spot)
    and @is_open_water(spot.toward(:up))
    and (@is_open_water(spot.toward(:left)) or @is_open_water(spot.toward(:right)))
}

fn Tank.is_open_water(self, spot: Spot) -> Bool { @is_outside(spot) and @is_open(spot) }

fn Tank.move_grain(edit self, from: Spot, to: Spot) {
  proved require @cells.get(from) is some(grain) and grain.is_loose and @is_free(to)
  proved require to.y == from.y + 1
  claim @lift() < (old self).lift()
  claim every spot: Spot {
    @grain_at(spot)
      == (old self).grain_at(if spot == from { to } else if spot == to { from } else { spot })
  }

  proof falling_lowers(@ids.items, @ids.index(from), @ids.index(to))
  @cells.swap(from, to)
  @ids.swap(from, to)

  // The seabed sinks with its sand, since a hollow is no shelter. Under a heap it stays where it
  // is, or a draining column would carry the outside down to the burrow's roof.
  if @zones.at(from) == :undug and @is_open_water(from.toward(:up)) { @zones.set(from, :outside) }
}

// The sand's part of a second: a wall may give way, loose grains slide, and what fell is counted.
part of story

fn Story.move_sand(edit self) {
  proved require @is_sound()
  claim @is_sound() and keeps_ground(old @tank, @tank) and is_after_sand(old self, self)
  claim @tank.shrimp == old @tank.shrimp and @tank.is_hidden() == (old @tank).is_hidden()
  claim @tank.load == old @tank.load and @digger.errand == old @digger.errand

  // Unless repairs are under way, each grain that slides into a dug cell joins the fall.
  spec earlier = (old @damage).falling()
  claim if not @damage.is_told {
    @has_counted(earlier, @slides.filter(slide => is_fall(@tank, slide)))
  }

  // It's counted by its own id, and as tipped only if it had been before it slid.
  claim every slide in @slides { @tank.grain_at(slide.to) == (old @tank).grain_at(slide.from) }
  claim every id: GrainId { @tank.tipped.has(id) == (old @tank).tipped.has(id) }

  has_collapsed = @collapse_if_due()
  prove alarms(@entries) == alarms(old @entries)  // Stated early, for a steadier proof.
  @slide_sand(has_collapsed)
  fallen = @slides.filter(slide => enters_burrow(@tank, slide))
  @jam_and_loosen(fallen)
  proof digger.still_fits(@digger, old @tank, :rest, @tank)
  proof ground_wears_down(old @tank.zones, @tank.zones)

  // If no sand slid, an idle shrimp still has nothing to do.
  prove @digger.may_rest(@tank, @plan) by {
    if @slides.is_empty() { plan.same_work(@plan, old @tank, @tank) }
  }

  @count_fallen(fallen)
}

// Returns whether a wall gave way.
fn Story.collapse_if_due(edit self) -> Bool {
  spot = @walls.give_way(edit @tank, @time) else return false
  @note(:gave_way(spot))
  @damage.expect_fall()
  @plan.distrust(spot)
  true
}

// Any slide may give an idle shrimp something to do.
fn Story.slide_sand(edit self, has_collapsed: Bool) {
  claim if @slides.is_empty() { @tank.has_same_water(old @tank) } else { not @digger.is_idle }

  // In most seconds the sand is at rest, and a large tank is slow to sweep.
  if has_collapsed or @could_sand_move() { @slides = support.slide(edit @tank, edit @rng) }
  if not @slides.is_empty() and @digger.is_idle { @digger.interrupt() }
}

// Sand that was at rest can only be set off by what the shrimp has just done.
fn Story.could_sand_move(self) -> Bool {
  claim result or @slides.is_empty()

  if @time == 1 or not @slides.is_empty() or @move is not :rest | :walk(_) { return true }

  // At most the shrimp has taken a step, and left open a cell that's next to it. That can only free
  // a grain that's within a column of that cell, and level with it or a row above, since sand never
  // slides up. So the window reaches two rows above the shrimp, but only one below.
  for dy in -2..=1 {
    for dx in -2..=2 {
      if @tank.can_slide(@tank.shrimp.offset(dx, dy)) { return true }
    }
  }

  false
}

// Packs the sand that jams a breach, and then loosens any that isn't held. A slide can take away a
// hold, and a jam can pack a grain in mid-fall.
fn Story.jam_and_loosen(edit self, fallen: [Slide]) {
  @walls.jam(edit @tank, fallen)
  if not @slides.is_empty() { _ = support.loosen_unheld(edit @tank) }
}

// Adds the grains to the fall that the diary will tell of. One from outside makes the shrimp wary.
fn Story.count_fallen(edit self, fallen: [Slide]) {
  claim @digger.has_same_route(old @digger)
  claim if fallen.is_empty() { identical(@damage, old @damage) }
  spec earlier = (old @damage).falling()
  claim @damage.is_told == old @damage.is_told
  claim if @damage.is_told { @damage.falling() == earlier } else { @has_counted(earlier, fallen) }

  for done, slide in fallen {
    // The grains so far have joined the fall, and the shrimp's route is as it was.
    invariant @digger.has_same_route(old @digger)
    invariant if done == 0 { identical(@damage, old @damage) }
    invariant @damage.is_told == old @damage.is_told
    invariant if @damage.is_told {
      @damage.falling() == earlier
    } else {
      @has_counted(earlier, fallen[..done])
    }

    is_from_outside = @tank.is_outside(slide.from)
    id = @tank.id_at(slide.to)
    @damage.add_fallen(Fallen { id, was_tipped: @tank.tipped.has(id), is_from_outside }, @time)
    if is_from_outside { @digger.grow_wary() }
  }
}

fn enters_burrow(tank: Tank, slide: Slide) -> Bool {
  tank.zones.at(slide.to) == :dug and tank.zones.at(slide.from) != :dug
}

// Steers the plan from one chamber to the next, and decides when the story is over.
part of story

// The diary only mentions it if some of the tunnel was still to be dug.
fn Story.replan(edit self) {
  proved require @plan.start == @tank.start
  claim @is_sound()

  earlier = @plan.chamber
  if earlier is some(chamber) and @plan.is_dug(@tank, chamber) { return @finish_chamber(chamber) }
  remaining = @plan.tunnel.filter(spot => @tank.zones.at(spot) == :undug)
  @plan.choose(@tank)
  @digger.interrupt()
  chamber = @plan.chamber else return
  if chamber != earlier {
    if not @plan.tunnel.is_empty() { @turn_to(chamber) }
  } else if @plan.tunnel != remaining {
    @note(:replanned(:changed(@plan.tunnel.size)))
  } else if not remaining.is_empty() {
    @note(:replanned(:same))
  }
}

fn Story.review_chamber(edit self) {
  proved require @is_sound()
  claim @is_sound() and is_after_chamber(old self, self) and @digger.errand == old @digger.errand

  if @plan.chamber is some(chamber) and @plan.is_dug(@tank, chamber) { @finish_chamber(chamber) }
}

fn Story.finish_chamber(edit self, chamber: Size) {
  proved require @plan.start == @tank.start
  claim @is_sound()

  @plan.mark_finished(chamber)
  @note(:dug_chamber(chamber))
  @choose_chamber()
}

fn Story.choose_chamber(edit self) {
  proved require @plan.start == @tank.start

  @plan.choose(@tank)
  @digger.interrupt()
  if @plan.chamber is some(chamber) { @turn_to(chamber) }
}

// If the shrimp is turning back to a chamber that it had finished, later loads keep away from it.
fn Story.turn_to(edit self, chamber: Size) {
  if @plan.finished.has(chamber) { @plan.mark_refilled(chamber) }
  @note(:planned(chamber, @plan.tunnel.size))
}

fn Story.consider_ending(edit self) {
  proved require @is_sound()
  proved require if @tank.is_warned { @visits.any(visit => @time <= visit.arrives + visit.stays) }
  claim @is_sound()
    and @plan.chambers == old @plan.chambers
    and @digger.errand == old @digger.errand
  claim if @ending is none and @is_past_alarms() { is_after_considering(old self, self) }
  claim if old @ending is none and @ending is some(ending) {
    @entries.last()?.event == :ended(ending) and (ending != :finished or @is_finished())
  }

  // Only digging keeps a story going, so this ends one that would go around in circles.
  if @fruitless_digs > @tank.cells.items.size { return @end(:worn_out) }
  if not @digger.is_idle or not @slides.is_empty() { return }
  if @walls.is_cracking() or @damage.is_falling() { return }
  if @visits.any(visit => @time <= visit.leaves()) { return }
  if not @tank.load.is_empty() { return @end(:no_room) }

  // Sand may have run into a chamber since the last one was chosen.
  @choose_chamber()
  if @plan.chamber is not none { return }

  // A grain in a cave, in a hollow or on the entrance needs no repair, but it can still be a plug.
  plug = blockage.way_out(@tank)
  if not plug.is_empty() { return @reopen(none, plug) }

  var walled_in = List<Size>()
  for chamber in 0..@plan.chambers.size {
    // Each chamber so far is clear, and can be walked to, unless one has been listed.
    invariant if walled_in.is_empty() {
      every spots in @plan.chambers[..chamber] { is_ready(@tank, spots) }
    }

    found = blockage.find(@tank, @plan.chambers[chamber])
    if found is some(grains) and not grains.is_empty() { return @reopen(chamber, grains) }
    if found is none or not @plan.is_dug(@tank, chamber) { walled_in.push(chamber) }
  }

  @end(if walled_in.is_empty() { :finished } else { :walled_in(walled_in) })
}

fn Story.reopen(edit self, chamber: Size?, grains: [Spot]) {
  proved require @plan.tunnel.is_empty()

  @plan.reopen(grains)
  @note(:cut_off(chamber, grains.size))
}

fn Story.end(edit self, ending: Ending) {
  proved require @bears_out(:ended(ending))

  @ending = ending
  @note(:ended(ending))
}

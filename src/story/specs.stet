// The terms that the story's claims use. None of this runs, and it's kept apart from the code that
// it checks even where they look alike, so that one slip can't change both.
part of story

// What each second needs from the one before it.
pub spec fn Story.is_sound(self) -> Bool {
  @digger.fits(@tank) and @digger.may_rest(@tank, @plan) and @plan.start == @tank.start
}

// Every chamber and tunnel is clear, none of a tunnel is left to dig, and the shrimp has no load.
// It could walk to each chamber, and out to the top of the tank.
pub spec fn Story.is_finished(self) -> Bool {
  @tank.load.is_empty()
    and @tank.is_clear()
    and @plan.tunnel.is_empty()
    and (any spot: Spot { spot.y == 0 and @tank.can_walk_to(spot) })
    and every chamber in @plan.chambers { is_ready(@tank, chamber) }
}

spec fn is_ready(tank: Tank, chamber: [Spot]) -> Bool {
  (every spot in chamber { tank.cells.get(spot) == :water })
    and any spot in chamber { tank.can_walk_to(spot) }
}

pub spec fn alarms(entries: [Entry]) -> [Entry] {
  entries.filter(entry => entry.event is :warned(_, _))
}

// An alarm for each predator whose own warning starts in this second, in the script's order.
pub spec fn alarms_due(visits: [Visit], time: Size, is_hidden: Bool) -> [Entry] {
  visits
    .filter(visit => time == max(visit.arrives - 20, 1))
    .map(visit => Entry { time, event: :warned(visit.predator, is_hidden) })
}

// The rules for the move that the shrimp has just made.
pub spec fn is_move_fair(before: Tank, story: Story) -> Bool {
  after = story.tank

  // It only passes through a grain by wriggling, and only wriggles to take cover or to bring a load
  // out. So it has to walk to its work.
  wriggles_fairly = if story.move is :wriggle(_) {
    after.is_warned or (story.digger.errand == :haul and after.load.size > 0)
  } else {
    before.is_open(after.shrimp)
  }

  // Wherever it digs or wriggles in the burrow is a tunnel, which it has to leave clear.
  leaves_tunnel = if story.move is :dig(way) | :wriggle(way) {
    after.zones.get(before.shrimp.toward(way)) is some(:dug | :outside)
  }

  // The load only gets smaller when the shrimp puts a grain down outside.
  drops_outside = if after.load.size < before.load.size {
    story.move is :drop(way) and before.is_outside(before.shrimp.toward(way))
  }

  wriggles_fairly and leaves_tunnel and drops_outside
}

// What the shrimp and the sand both leave alone.
spec fn keeps_ground(before: Tank, after: Tank) -> Bool {
  after.is_warned == before.is_warned
    and tank.has_same_stones(before.cells, after.cells)
    and tank.keeps_zones(before.zones, after.zones)
    and every material: Material { after.grains(material) == before.grains(material) }
}

// Whether what an entry would say is so.
spec fn Story.bears_out(self, event: Event) -> Bool {
  match event {
    :ended(:finished) => @is_finished()
    else => damage.is_told_truly(event, @damage.arrivals)
  }
}

spec fn is_fall(tank: Tank, slide: Slide) -> Bool {
  tank.zones.get(slide.to) == :dug and tank.zones.get(slide.from) != :dug
}

spec fn Story.has_counted(self, earlier: [Fallen], fallen: [Slide]) -> Bool {
  arrivals = @damage.falling()
  arrivals.size == earlier.size + fallen.size
    and arrivals[..earlier.size] == earlier
    and every i, slide in fallen {
      grain = arrivals[earlier.size + i]
      @tank.grain_at(slide.to) == grain.id
        and grain.was_tipped == @tank.tipped.has(grain.id)
        and grain.is_from_outside == @tank.is_outside(slide.from)
    }
}

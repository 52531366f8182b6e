// What can happen in a story, and how the diary words it.
import ./cell { Material }
import ./grid { Spot }
import ./lookout { Predator }
import ./tank { Tank }

// Chambers are held by their index, and shown by a number that counts from 1.
pub type Event =
  | planned(chamber: Size, tunnel_cells: Size)
  | broke_ground(Spot)
  | first_load_out
  | reached_chamber(Size)
  | dug_chamber(Size)
  | cut_off(chamber: Size?, tunnel_cells: Size)  // With no chamber, it's the way out.
  | gave_way(Spot)
  | fell_in(grains: Size)
  | slid_back(grains: Size)
  | shut_in   // It wriggles, with no open way out.
  | wriggled  // It wriggles, though it isn't shut in.
  | replanned(Route)
  | repaired(grains: Size)
  | warned(Predator, is_hidden: Bool)
  | passed(Predator, is_hidden: Bool)
  | all_clear
  | ended(Ending)

// What came of planning the rest of a tunnel again.
pub type Route = same | changed(tunnel_cells: Size)

pub type Ending = finished | walled_in(chambers: List<Size>) | no_room | worn_out

pub data Entry { time: Size, event: Event }

pub spec fn are_in_order(entries: [Entry]) -> Bool {
  every i in 1..entries.size { entries[i - 1].time <= entries[i].time }
}

// Whether a new entry would only repeat what the diary has said, so that it's left out.
pub fn is_repeat(entries: [Entry], new: Entry) -> Bool {
  match new.event {
    :broke_ground(_) => entries.any(entry => entry.event is :broke_ground(_))
    :first_load_out | :reached_chamber(_) | :dug_chamber(_) =>
      entries.any(entry => entry.event == new.event)

    // Clearing a chamber again may take several trips, which share one entry.
    :planned(_, 0) => entries.last()?.event == new.event

    // An all-clear and a fall can share a second, and each makes the shrimp plan again.
    :replanned(:same) =>
      entries.any(entry => entry.time == new.time and entry.event is :replanned(_))
    else => false
  }
}

// Seconds as 4:05, or 1:04:05.
pub fn clock(time: Size) -> Text {
  (hours, minutes, seconds) = (time / 3600, time / 60 % 60, (time % 60).zero_pad(2))
  if hours == 0 { "{minutes}:{seconds}" } else { "{hours}:{minutes.zero_pad(2)}:{seconds}" }
}

fn place(spot: Spot) -> Text { "column {i128(spot.x) + 1}, row {i128(spot.y) + 1}" }

fn counted(count: Int, noun: Str) -> Text { count.with_noun(noun, "{noun}s") }

pub fn Event.sentence(self) -> Text {
  match self {
    :planned(chamber, 0) => "The shrimp turns to chamber {chamber + 1}, which needs no new tunnel."
    :planned(chamber, cells) =>
      "The shrimp plans a tunnel of {counted(cells, "cell")} to chamber {chamber + 1}."
    :broke_ground(spot) => "It breaks ground at {place(spot)}."
    :first_load_out => "The first load is tipped on the seabed."
    :reached_chamber(chamber) => "It breaks through into chamber {chamber + 1}."
    :dug_chamber(chamber) => "Chamber {chamber + 1} is dug."
    :cut_off(chamber, cells) => {
      what = if chamber is some(index) { "Chamber {index + 1}" } else { "The way out" }
      "{what} is cut off, so the shrimp plans a tunnel of {counted(cells, "cell")}."
    }
    :gave_way(spot) => "Collapse! The packed sand gives way at {place(spot)}."
    :fell_in(grains) => "Sand falls into the burrow: {counted(grains, "grain")}."
    :slid_back(grains) => "Spoil slides back down the entrance: {counted(grains, "grain")}."
    :shut_in => "The way is blocked, so the shrimp wriggles through, passing grains behind it."
    :wriggled => "The shrimp wriggles through the ground, passing grains behind it."
    :replanned(:same) => "The shrimp plans again, and keeps to its route."
    :replanned(:changed(0)) => "The shrimp plans again, and needs no more tunnel."
    :replanned(:changed(cells)) =>
      "The shrimp plans again, and takes a new route of {counted(cells, "cell")}."
    :repaired(grains) => "Repairs are done, with {counted(grains, "grain")} carried back out."
    :warned(predator, true) =>
      "Alarm! The lookout spots a {predator.name}. The shrimp stays inside."
    :warned(predator, false) =>
      "Alarm! The lookout spots a {predator.name}. The shrimp runs for cover."
    :passed(predator, true) => "The {predator.name} passes overhead."
    :passed(predator, false) => "The {predator.name} passes, with the shrimp still in the open."
    :all_clear => "The lookout gives the all-clear."
    :ended(ending) => ending.sentence()
  }
}

// The cell whose column and row are in the sentence.
pub fn Event.spot(self) -> Spot? {
  match self {
    :broke_ground(spot) | :gave_way(spot) => spot
    else => none
  }
}

pub fn Ending.sentence(self) -> Text {
  match self {
    :finished => "The burrow is finished."
    :walled_in(chambers) => {
      numbers = chambers.map(chamber => "{chamber + 1}").join(", ")
      noun = if chambers.size == 1 { "chamber" } else { "chambers" }
      "The shrimp has dug all that it can. Stones block every way to {noun} {numbers}."
    }
    :no_room => "The shrimp stops, since there's no room outside for more spoil."
    :worn_out => "The shrimp gives up, since its digging no longer makes the burrow larger."
  }
}

// The entries, and then a count of the grains before and after.
pub fn write(entries: [Entry], first: Tank, last: Tank) -> Text uses nothing {
  var text = "Burrow Behind Glass: the diary\n\n"
  for entry in entries {
    text.add("{clock(entry.time).pad_start(7)}  {entry.event.sentence()}\n")
  }

  text.add("\nGrains   drawn  at the end\n")
  for material in Material.all {
    (before, after) = ("{first.grains(material)}", "{last.grains(material)}")
    text.add("{material.name.pad_end(6)}{before.pad_start(8)}{after.pad_start(12)}\n")
  }

  text
}

expect clock(0) == "0:00" and clock(3599) == "59:59" and clock(3665) == "1:01:05"

expect Event.replanned(:changed(0)).sentence()
  == "The shrimp plans again, and needs no more tunnel."

expect Event.cut_off(1, 3).sentence()
  == "Chamber 2 is cut off, so the shrimp plans a tunnel of 3 cells."

expect Event.cut_off(none, 1).sentence()
  == "The way out is cut off, so the shrimp plans a tunnel of 1 cell."

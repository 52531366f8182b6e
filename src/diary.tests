// Whether `later` is left out, `gap` seconds after `earlier`.
fn is_left_out(earlier: [Event], later: Event, gap: Size = 1) -> Bool {
  is_repeat(earlier.map(event => Entry { time: 5, event }), Entry { time: 5 + gap, event: later })
}

test "a first time is only told once, though each chamber has its own" {
  event = each(Event.first_load_out, :reached_chamber(0), :dug_chamber(0))
  expect is_left_out([event, :all_clear], event)
  expect not is_left_out([:reached_chamber(1), :dug_chamber(1)], event)
  expect is_left_out([:broke_ground(Spot { x: 0, y: 1 })], :broke_ground(Spot { x: 1, y: 1 }))
}

test "a turn is only left out if it needs no tunnel, and has just been told" {
  expect is_left_out([:planned(0, 0)], :planned(0, 0))
  expect not is_left_out([:planned(0, 0), :all_clear], :planned(0, 0))
  expect not is_left_out([:planned(1, 0)], :planned(0, 0))
  expect not is_left_out([:planned(0, 2)], :planned(0, 2))
}

test "keeping to a route is only left out of a second that has already planned again" {
  earlier = Event.replanned(each(Route.same, :changed(2)))
  expect is_left_out([earlier, :fell_in(1)], :replanned(:same), gap: 0)
  expect not is_left_out([earlier], :replanned(:same), gap: 1)
  expect not is_left_out([earlier], :replanned(:changed(2)), gap: 0)
}

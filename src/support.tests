import ./drawings { drawing_of, tank_of }

fn count_unheld(drawing: Str) -> Int { unheld_grains(tank_of(drawing).cells).size }

test "grains don't hold each other up, and nor does the shrimp" {
  expect count_unheld("@~~~ ~..~ ~~~~ ====") == 2
  expect count_unheld("~@~~~ ~~.~~ ~~~~~") == 1
}

test "mud, stone, the floor and the sides hold a grain, even by a corner" {
  expect count_unheld(
    each(
      "@~~~~ ~=~~~ ~~.~~ ~~~~~",
      "@~~~~ ~~.~~ ~~~#~ ~~~~~",
      "@~~~~ ~~.~~ ~.~~~",
      "@~~~~ .~~~~ ~.~~~ ~~~~~",
      "@~~~~ ~~~.. ~~~~~",
    )
  ) == 0
}

test "a hold reaches along a winding chain, until the chain is cut" {
  expect count_unheld("@~~~~~~ ~....#~ ~.~~~~~ ~.~..~~ ~.~~.~~ ~....~~ ~~~~~~~") == 0
  expect count_unheld("@~~~~~~ ~....#~ ~~~~~~~ ~.~..~~ ~.~~.~~ ~....~~ ~~~~~~~") == 9
}

// Packs all the sand, and then lets it slide for one second.
fn after_a_second(drawing: Str) -> Text {
  var tank = tank_of(drawing), rng = random.new(1)
  for spot in tank.cells.spots() { tank.pack(spot) }
  _ = slide(edit tank, edit rng)
  drawing_of(tank)
}

test "a corner holds two packed grains up, but not a lone one" {
  expect after_a_second("@~~~~ ~#~~~ ~~..~ ~~~~~") == "@~~~~ ~#~~~ ~~::~ ~~~~~"
  expect after_a_second("@~~~~ ~#~~~ ~~.~~ ~~~~~") == "@~~~~ ~#~~~ ~~~~~ ~~.~~"
}

test "two packed grains fall if nothing holds them, though neither is lone" {
  expect after_a_second("@~~~~ ~~~~~ ~~..~ ~~~~~") == "@~~~~ ~~~~~ ~~~~~ ~~..~"
}

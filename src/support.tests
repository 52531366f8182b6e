import ./drawings { tank_of }

fn count_unheld(drawing: Str) -> Int { unheld_grains(tank_of(drawing).cells).size }

test "grains don't hold each other up, and nor does the shrimp" {
  expect count_unheld("@~~~ ~..~ ~~~~ ====") == 2
  expect count_unheld("~@~~~ ~~.~~ ~~~~~") == 1
}

test "mud, stone, the floor and the sides hold a grain, even by a corner" {
  expect count_unheld(
    each(
      "@~~~~ ~=~~~ ~~.~~ ~~~~~",
      "@~~~~ ~~.~~ ~~~#~ ~~~~~",
      "@~~~~ ~~.~~ ~.~~~",
      "@~~~~ .~~~~ ~.~~~ ~~~~~",
      "@~~~~ ~~~.. ~~~~~",
    )
  ) == 0
}

test "a hold reaches along a winding chain, until the chain is cut" {
  expect count_unheld("@~~~~~~ ~....#~ ~.~~~~~ ~.~..~~ ~.~~.~~ ~....~~ ~~~~~~~") == 0
  expect count_unheld("@~~~~~~ ~....#~ ~~~~~~~ ~.~..~~ ~.~~.~~ ~....~~ ~~~~~~~") == 9
}

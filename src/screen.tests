expect Screen.read("400x200") == Screen { width: 400, height: 200 }
expect Screen.read("3840x2160") == Screen { width: 3840, height: 2160 }
expect Screen.read(each("399x200", "400x199", "3841x2160", "3840x2161")) is none

test "a malformed size is refused" {
  size = each("", "640", "640x", "x360", "640X360", "640x360x2", "+640x360", "640 x360", "640x3e2")
  expect Screen.read(size) is none
}

fn scale_on(size: Str, columns: Size, rows: Size) -> Int? {
  (Screen.read(size) else panic("a bad size")).scale_for(Grid.filled<Cell>(columns, rows, :water))
}

expect scale_on("1920x1080", 52, 29) == 32 and scale_on("400x2160", 52, 29) == 7
expect scale_on("3840x2160", 2, 2) == 256
expect scale_on("400x200", 400, 164) == 1
expect scale_on("400x200", 401, 164) is none and scale_on("400x200", 400, 165) is none

// This width's strip is 324 pixels high.
expect scale_on("3840x325", 1, 1) == 1 and scale_on(each("3840x324", "3840x200"), 1, 1) is none

// What a cell of the tank can hold: water, or one grain.

pub type Material = sand | mud | stone

// Only a loose grain slides. Packed sand lines the burrow, and a pellet is mud that has been dug.
pub table Cell | material: Material? | is_loose: Bool {
  water        | none                | false
  sand         | :sand               | true
  packed_sand  | :sand               | false
  mud          | :mud                | false
  mud_pellet   | :mud                | true
  stone        | :stone              | false
}

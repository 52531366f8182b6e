# Notes

## Open questions
- **Where does the burrow end?** SPEC.md doesn't say. Here it's every cell below the seabed, which
  is the first solid cell of each column of the drawing. A hollow that sliding sand leaves in the
  seabed becomes outside, and a heap of spoil is outside too.
- **What does a shrimp do when a collapse shuts it in?** It can't carry a grain outside then. Here
  it wriggles out, passing grains behind it, and comes back to carry those out too.
- **Do mud and stones fall?** SPEC.md only lets sand slide. Here they stay where they're drawn, as
  if wedged between the panes. Mud that has been dug is a loose pellet, and slides as sand does.

## Rules that must always hold
1. No grain appears or vanishes: there's always as much sand, mud and stone as was drawn, counting
   what the shrimp carries.
2. A stone is never dug, and never moves.
3. The shrimp is always in an open cell, and only ever moves to the next cell.
4. The shrimp never leaves the burrow while the lookout's warning is on, and the warning is on
   whenever a predator is passing.
5. When the diary calls the burrow finished, every chamber is open, and every grain that was dug
   has been carried outside. If the shrimp can't finish, the diary says why.
6. The same scene and seed always give the same frames and diary.

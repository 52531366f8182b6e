# Notes

## Open questions
- **In shallow water, should the lookout go by the seabed until there's an entrance?** The ticket
  says so, but also that shallower water stays as it is. So if the seabed below the `@` is under
  fewer than five rows, the lookout and the predators still go by the `@`.
- **May the alarm mark hide part of the shrimp?** Rule 22 asks for the whole mark, and a shrimp that
  dives for cover can cross it. So in deep water the mark is in front.

## Rules that must always hold
1. No grain appears or vanishes: there's always as much sand, mud and stone as was drawn, counting
   what the shrimp carries.
2. A stone is never dug, and never moves.
3. The shrimp is always in an open cell, and only ever moves to the next cell. Digging a grain,
   stepping into the cell that this opens and leaving the grain behind counts as such a move.
4. The shrimp never leaves the burrow while the lookout's warning is on, and the warning is on
   whenever a predator is passing.
5. When the diary calls the burrow finished, every chamber and tunnel is clear, and the shrimp has
   put its last load down outside. It could walk to each chamber, and out to the open water. If the
   shrimp can't finish, the diary says why.
6. The same scene, options and seed always give the same frames and diary.
7. A fall's number is the number of different grains that fell, however they rolled.
8. The diary calls a fall spoil only if the shrimp had tipped every grain in it outside before that
   grain fell.
9. A load is three grains at most, and is only put down outside.
10. The shrimp only wriggles during a warning, or while it's taking a load out.
11. Every story ends, and the shrimp never plans a move that the rules forbid.
12. A frame shows the ground and the grain counts as they are at the time on its clock.
13. The diary breaks ground once at most.
14. Every predator that passes has had exactly one alarm of its own, which tells truly where the
    shrimp was.
15. A run that's refused for its size or its length leaves the folder as it was.
16. A show's saved frames give every diary entry whole, in order, for at least the frames it needs.
17. A show's clock never runs backward, and each frame pictures the ground, the counts and the
    shrimp's load as they are at that time.
18. A show that's saved with `--length` lasts exactly that long.
19. A show's story and diary are the same with `--length` as without it.
20. No sand is left hanging: whenever the sand is at rest, every grain is held, as README.md says.
21. The diary never says twice running that the shrimp turns to one chamber.
22. With five rows of water above the entrance, in a tank of six columns or more, a frame has the
    whole alarm mark exactly when the warning is on.

## Other rules
- The burrow is every cell below the seabed, which is the first solid cell of each column of the
  drawing. A hollow that sliding sand leaves in the seabed becomes outside, as does the top of a
  shaft that loses a wall. A heap of spoil is outside too. A drawn cave, or the water under an
  overhang, counts as burrow. Any cell of the burrow is cover.
- Mud and stones stay where they're drawn, as if wedged between the panes. Mud that has been dug is
  a loose pellet, and slides as sand does.
- A shrimp that's shut in, or whose way around is longer than it likes, wriggles through, passing
  grains behind it. It comes back to carry out those that it left in the burrow. The diary tells of
  one wriggle until the next repairs are done, and only calls the way blocked if there's no open way
  out.
- Repairs come before new digging. The chamber that's dug first is the easiest to tunnel to, which
  may not be the nearest. The diary numbers chambers, rows and columns from 1, in reading order.
- When all else is done, it clears the fewest grains that open its way out, and its way to each
  chamber. A chamber whose sand drains into a cave counts as dug, but still gets a tunnel.
- Digging packs the sand around it. A packed wall may give way soon after new sand is dug, or as a
  predator passes, but each spot starts only one collapse.
- Packed sand that isn't held gets no "Collapse!" entry. What slides into the burrow is told like
  any other fall. A packed grain with water on all four sides comes loose too, even if it's held.
- Now and then the shrimp tips a load at the lip of the entrance, and it slides back in.
- Once it has turned back to a chamber that the diary had called dug, it tips no load where that
  could slide in there, or on a slope that could slump in, unless there's no other room. Repairs
  alone don't count as turning back.
- The entry for turning to a chamber that needs no new tunnel is left out if it's the same as the
  entry just before it. After any other entry, it's written again.
- A fall is the grains that slide into cells that the shrimp has dug, until none has for 8 seconds.
  It gets one entry, with its whole count, unless the shrimp gives up first. What trickles in during
  repairs gets none.
- A fall is told as spoil if all of it had been tipped and its first grain slid in from outside.
  Any other is told as sand, even if some spoil came with it.
- The entry for repairs counts each time that the shrimp lifted a grain from a dug cell, so it
  includes what trickled in, and can differ from the fall's number.
- After a collapse or an alarm it plans the rest of its tunnel again, away from walls that failed.
  "Keeps to its route" is left out if its second already has a "plans again" entry.
- An alarm says "stays inside" if the shrimp is in the burrow as that second begins, and otherwise
  "runs for cover". The all-clear only comes when no predator's warning is left.
- During a warning it does no work. With no burrow to run to, it digs in. It's never eaten.
- The shrimp gets 20 seconds' warning however far out it is, so a predator may pass it in the open.
- The first second ends at 0:01, so no warning is on at 0:00.
- Unless it gives up, the story runs until the last predator has gone. A script's times are under
  24 hours.
- The lookout and its alarm mark are to the right of the entrance. While that's in one of the last
  three columns, and not one of the first three, both are mirrored to its left.
- The lookout rises with a rock or a heap beside it. With five rows of water or more above the
  entrance, it stops short of the top and is drawn in front of the ground, and its mark is in front
  of everything, even the shrimp. In shallower water both may be above the top of the tank.
- Until there's an entrance, the lookout and the predators go by the seabed that's drawn below the
  `@`, or by the `@` itself if that seabed is under fewer than five rows of water. A hole that the
  shrimp digs to hide in isn't an entrance.
- A predator passes in front of any high ground, and the first tunnel is dotted in from 0:01.
- A film that's too narrow for its line of counts cuts it off.
- The film slows down for the first digging, for alarms and for falls of sand, and skips waiting.
- A film's caption has the entries of the last second that had any, or as many of the latest as fit.
- Each frame of the film with the same `--frames` counts toward a show's last caption at or before
  its time. Before any `--length`, a caption gets that count or its need, whichever is more.
- If `--length` calls for more frames, each caption ends at the frame where it would have, times the
  new total, divided by the old one, rounded down. If it calls for fewer, they come off one at a
  time, each from the longest caption that has more than it needs, or the earliest of equals.
- `--length` never cuts into the time that the title needs, any more than a caption's.
- A length of 24 hours or more is malformed, as a predator's time is, so it's refused before the
  scene is read. A length of 0:00 is well formed, but can't be met.
- A caption's first frame is at its own second, and the rest stop short of the next caption's. If
  there's only waiting between the two, the clock stands still and then jumps.
- Spaces around a title or a name don't count toward its length.
- A label's letters are as large as the caption's, or smaller on a low, wide screen.
- A chamber's label is put where the shrimp never goes, if there's such a place beside the chamber.
  It steps aside for the shrimp, the lookout or the ring, and goes back at the next caption. With
  nowhere to go, it's drawn behind the shrimp, as the ring always is.
- If the lookout is above the top of the tank, its label points to the nearest place in the tank.
- The ring is for the diary's entries, so a title that names a column and row gets none. At the edge
  of the frame it's made smaller, or moved in, so that it stays whole.
- There are 1 to 99,999 frames, and a cell is 1 to 256 pixels wide.
- The diary is saved after the frames, so a run that's cut short leaves none.

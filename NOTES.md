# Notes

## Open questions
There are none.

## Rules that must always hold
1. No grain appears or vanishes: there's always as much sand, mud and stone as was drawn, counting
   what the shrimp carries. A stone is never dug, and never moves.
2. No sand is left hanging: whenever the sand is at rest, every grain is held, as README.md says.
3. The shrimp is always in an open cell, and only ever moves to the next cell. Wriggling, which is
   digging a grain, taking its place and leaving the grain behind, counts as such a move. It only
   wriggles during a warning, or while it's taking a load out.
4. A load is three grains at most, and is only put down outside.
5. The shrimp never leaves the burrow while the lookout's warning is on, and the warning is on
   whenever a predator is passing. Every predator that passes has had exactly one alarm of its own,
   which tells truly where the shrimp was.
6. Every story ends, and the shrimp never plans a move that the rules forbid.
7. When the diary calls the burrow finished, every chamber and tunnel is clear, and the shrimp has
   put its last load down outside. It could walk to each chamber, and out to the open water. If the
   shrimp can't finish, the diary says why.
8. A fall's number is the number of different grains that fell, however they rolled. The diary calls
   a fall spoil only if the shrimp had tipped every grain in it outside before that grain fell.
9. The diary breaks ground once at most, and never says twice running that the shrimp turns to one
   chamber.
10. The same scene, options and seed always give the same frames and diary.
11. Each frame of a film or a show pictures the ground, the grain counts and the shrimp's load as
    they are at the time on its clock.
12. With five rows of water above the entrance, in a tank of six columns or more, a frame has the
    whole alarm mark exactly when the warning is on.
13. A show's saved frames give every diary entry whole, in order, for at least the frames it needs,
    and its clock never runs backward.
14. A show that's saved with `--length` lasts exactly that long, and has the story and diary that it
    would have had without it.
15. A run that's refused for its size or its length leaves the folder as it was.

## Other rules

### The ground
- Any cell of the burrow is cover, even in a drawn cave. A heap of spoil is outside.
- Mud and stones stay where they're drawn, as if wedged between the panes. Mud that has been dug is
  a loose pellet, and slides as sand does.
- Digging packs the sand around it. A packed wall may give way soon after new sand is dug, or as a
  predator passes, but each spot starts only one collapse.
- A packed grain with water on all four sides comes loose, even if it's held by a corner.

### The shrimp
- Repairs come before new digging. The chamber that's dug first is the easiest to tunnel to, which
  may not be the nearest.
- After a collapse or an alarm it plans the rest of its tunnel again, away from walls that failed.
- When all else is done, it clears the fewest grains that open its way out, and its way to each
  chamber. A chamber whose sand drains into a cave counts as dug, but still gets a tunnel.
- It wriggles if it's shut in, or if its way around is longer than it likes. It comes back to carry
  out the grains that this left in the burrow.
- Now and then it tips a load at the lip of the entrance, and the load slides back in.
- Once it has turned back to a chamber that the diary had called dug, it tips no load where that
  could slide in there, or on a slope that could slump in, unless there's no other room. Repairs
  alone don't count as turning back.
- During a warning it does no work. With no burrow to run to, it digs in. It's never eaten.
- Unless it gives up, the story runs until the last predator has gone.

### The diary
- Rows and columns are numbered from 1, from the top left.
- A fall is the grains that slide into cells that the shrimp has dug, until none has for 8 seconds.
  It gets one entry, with its whole count, unless the shrimp gives up first. What trickles in during
  repairs gets none.
- A fall that isn't told as spoil is told as sand, even if some spoil came with it. Packed sand that
  comes loose for want of a hold gets no "Collapse!" entry, and is told like any other fall.
- The entry for repairs counts each time that the shrimp lifted a grain from a dug cell, so it
  includes what trickled in, and can differ from the fall's number.
- One wriggle is told until the next repairs are done.
- A turn to a chamber that needs no new tunnel is told again if any other entry has come between.
- The first second ends at 0:01, so no warning is on at 0:00. The all-clear only comes when no
  predator's warning is left.
- The diary is saved after the frames, so a run that's cut short leaves none.

### The picture
- The lookout and its alarm mark are to the right of the entrance. While that's in one of the last
  three columns, and not one of the first three, both are mirrored to its left.
- The lookout rises with a rock or a heap beside it. With five rows of water or more above the
  entrance, it stops short of the top and is drawn in front of the ground, and its mark is in front
  of everything, so it may hide part of the shrimp. In shallower water the mark is behind the
  shrimp.
- Until there's an entrance, the lookout and the predators go by the seabed that's drawn below the
  `@`, or by the `@` itself if that seabed is under fewer than five rows of water. A hole that the
  shrimp digs to hide in isn't an entrance.
- A predator passes in front of any high ground.
- The first tunnel is dotted in from 0:01.
- A film slows down for the first digging, for alarms and for falls of sand, and skips waiting.
- A film's caption has the entries of the last second that had any, or as many of the latest as fit.

### A show
- Each frame of the film with the same `--frames` counts toward a show's last caption at or before
  its time. Before any `--length`, a caption gets that count or its need, whichever is more.
- If `--length` calls for more frames, each caption ends at the frame where it would have, times the
  new total, divided by the old one, rounded down. If it calls for fewer, they come off one at a
  time, each from the longest caption that has more than it needs, or the earliest of equals.
- If there's only waiting between two captions, the clock stands still and then jumps.
- A label's letters are as large as the caption's, or smaller on a low, wide screen.
- A chamber's label is put where the shrimp never goes, if there's such a place beside the chamber.
  It steps aside for the shrimp, the lookout or the ring, and goes back at the next caption. With
  nowhere to go, it's drawn behind the shrimp, as the ring always is.
- If the lookout is above the top of the tank, its label points to the nearest place in the tank.
- The ring is for the diary's entries, so a title that names a column and row gets none. At the edge
  of the frame it's made smaller, or moved in, so that it stays whole.

### Scenes and options
- A script's times are under 24 hours. A length of 24 hours or more is malformed too, so it's
  refused before the scene is read. A length of 0:00 is well formed, but can't be met.
- Spaces around a title or a name don't count toward its length.

# Reviews

## 2027-01-09, of f89afe4

Two small bugs, both in where the lookout is drawn. No panic, wrong count or wrong length was seen.

### Bugs

**1. A tall rock near the entrance hides the alarm mark, though the water is deep enough.** Run this
scene with no options:

    predator shark at 0:50 for 0:20 from left
    ~~~~~~~~~~~~~~~~~~~~~~~~~~~~
    ~~~~~~~~~~~~~~~~###~~~~~~~~~
    ~~~~~~~~~~~~~~~~###~~~~~~~~~
    ~~~~~~~~~~~~~~~~###~~~~~~~~~
    ~~~~~~~~~~~~~~~~###~~~~~~~~~
    ~~~~~~~~~~~~~@~~###~~~~~~~~~
    ============================
    ============================
    ===========mmmm=============
    ============================

- Right: frames 159 to 345 (0:30 to 1:10) have the red alarm mark. README.md says that a frame has
  it "exactly when the warning is on, given enough water above the entrance", and that five rows are
  enough. This entrance has six, so it isn't the shallow water that the owner settled.
- Seen: none of those 187 frames has it. The lookout is level with the top of the rock, and its mark
  is above the picture. With water in place of the rock, all 187 have it.

**2. If the shrimp starts in the top row, a show's title labels a lookout that isn't there.** In the
scene above, put water in place of the rock, and move the `@` straight up to the top row. Run it
with `--screen 600x300`.

- Right: the title points out the lookout, as README.md says. The `@` may be anywhere with only
  water above it, and the entrance still has six rows of water.
- Seen: during the title there's no lookout in the picture, and "LOOKOUT" points at the bare
  surface. The fish only appears later, at the seabed. NOTES.md says where the label goes if the
  lookout is above the tank, but only shallow water is given as a reason for it to be there.

### For the owner to decide
- **Should a run that can't be saved cost the old film?** The old frames and diary are removed
  first. With a limit on file size in place of a full disk, a show exited with 3 and left the folder
  empty. Nothing warns of a show's size, and `--length 1:00:00` at 1920x1080 would take 269 GB.
- **Should a second run into a busy folder be refused?** Two at once both exited with 0. They left
  900 frames of one film, 1,100 of the other and one diary, so the folder looked complete.
- **May `--length` cut into reading time?** This is NOTES.md's open question. The lagoon can't fill
  a slot of 2:00, since its shortest is 2:15, against 2:17 without `--length`.
- **Should a narrow film be refused, or warned of?** At the default scale, a tank of about 20
  columns loses the end of its line of counts. README.md does say that captions need about 400
  pixels.

### What was tried
- 6,000 generated scenes, half ordinary and half tiny or cramped, with caves, floating sand and
  overlapping predators. Each diary was checked for its grain counts, its alarms and the order of
  its chambers' entries, and "Stones block every way" against a flood fill. Ten endings, most of
  them "no room", were looked at. The lagoon finishes with each seed from 1 to 400.
- `--length` on 16 scenes: the shortest, a second less, a middling one and a stretched one. Captions
  and clocks were read back from the saved frames, and agreed with a separate model of the rules in
  NOTES.md. The diaries were the same. 19 malformed or impossible times left the folder alone.
- 160 shows on the smallest and oddest screens, a show with 105 chambers, the alarm mark in the
  films of several hundred ordinary scenes, and the lagoon at up to five times its width and height
  (7 s).
- Scenes that were cut short, doubled, piped in, not UTF-8 or with CR LF, and the program's own
  output as a scene. Linked folders and files, a scene that's named diary.txt, and a run that was
  killed.

## 2027-01-09, a second review, of 92a5a68

This one looked mainly at what the shrimp chooses to do, which isn't proved. It found four small
bugs. No panic or lost data was seen. The code hasn't changed, so the two bugs above still stand.

### Bugs

**1. The shrimp sends a grain back into a dug chamber again and again, and the diary repeats one
sentence 18 times running.** Run this scene with no options, or with `--screen 400x200`:

    ~~~~~~~~~~~~~~~~~~~~~
    ~~~~~~~~~~~~~~~~~~~~~
    ~~~~~~~~~~~~~~~~~~~~~
    ~~~~~~~~~~~~~~~~~~~~~
    ~~~~~~~~~~~~~~~~~~~~~
    ~~~~~~~~~~~~~~~~~~~~~
    ~~~~~~~~~~~~~~~~~~~~~
    ~~~~~~~~~~~~~~~~@~~~~
    .ssss.###.....ssss~~~
    =ssss=###=====ssss~~~
    =.....###...#######~~

- Right: it tips the last few grains at the right, where there's room, and finishes. NOTES.md only
  has a load slide back "now and then". No owner would show visitors one caption 18 times in a row.
- Seen: chamber 2 "is dug" at 0:42. From 3:37 to 16:30, the only entries are 18 of "The shrimp turns
  to chamber 2, which needs no new tunnel", and none says why. Each time, it lifts one grain from
  column 15, row 10, and nearly always tips it on the slope just above. The cell fills again. It
  finishes at 18:21, after tipping at the right.

**2. The nearest chamber isn't always dug first.** Run this scene with no options:

    ~~~~~~~~~~~~~~~~~~~~~~~~~~~~
    ~~~~~~~~~~~~~~~~~~~~~~~~~~~~
    ~~~~~~~~~~~~~~~~~~~~~~~~~~~~
    ~~~~~~~~~~~~~~~~~~~~~~~~~~~~
    ~~~~~~~~~~~~~~~~~~~~~~~~~~~~
    ~~~~~~~~~~~~~@~~~~~~~~~~~~~~
    ............................
    ............................
    ....sss.....................
    ============================
    ============================
    =======================mmmm=
    ============================

- Right: chamber 1 comes first, since NOTES.md says that "the nearest chamber is dug first". It's 10
  steps from the `@`, and chamber 2 is 16. An educator has no other way to tell the order.
- Seen: "0:00 The shrimp plans a tunnel of 15 cells to chamber 2", and chamber 1 waits until 4:31.
  75 of seeds 1 to 100 start with chamber 2. In 54 of 4,401 ordinary scenes, the first chamber was
  three steps or more further than the nearest. The owner may prefer to change the rule.

**3. The diary can blame sand that runs back in, when none does.** Run this scene with no options:

    predator shark at 3:12 for 10:20 from left
    ~~~~~~~~~~~~~~~
    ~~~~~~~~~~~~~~~
    ~~~~~~~~~~~~~~~
    ~~~~~~~~~~~~~~~
    ~~~~~~~~~~~~~~~
    ~~~~~~~~~~~~~~~
    ~~~~~~~~~~~~~~~
    ~~~~~~~~~~~@~~~
    ......sss....~~
    ======sss====~~
    ......sss~.....
    ======s..~.====
    ..............s
    ...............
    s..............

- Right: it finishes, or the diary gives the true reason why it can't, as NOTES.md's rule 5 says.
- Seen: "28:58 The shrimp gives up, since the sand runs back in as fast as it's carried out." No
  grain slides anywhere after 23:46, and the repairs are done at 24:13. The shrimp spends the rest
  digging three grains out of its own heap, in the last column, and putting them back in the same
  cells. This was the only such ending, with no sliding at all, in 100,000 odd scenes.

**4. With nothing to dig and the `@` near the top, the alarm mark never shows.** Draw 8 rows of water
over 4 of mud, 28 wide, with no chamber and the `@` in column 14 of the top row. Add `predator shark
at 0:50 for 0:20 from left`, and run it with no options.

- Right: the frames from 0:30 to 1:10 have the mark. The shrimp digs in under eight rows of water,
  and README.md says that five are enough. With the `@` on the seabed, 351 frames have it.
- Seen: no frame has it, nor with the `@` in the second row. In bug 2 of the review above, the
  lookout is only missing at the start, but here it never comes down. The mark is missing too if the
  only chamber is walled in, and there the shark was a speck about one cell long.

### For the owner to decide
- **Should the shrimp give up sooner, or the film skip its wasted trips?** With README.md's own scene
  and `--seed 13183`, it clears sand that falls straight back from 11:38 until 2:03:59. That takes
  about 300 of the 360 frames, all captioned "Sand falls into the burrow: 3 grains." NOTES.md allows
  it. It gave up in 29 of 80,000 ordinary scenes.
- **Should packed sand fall when nothing holds it?** With README.md's scene and `--seed 36`, the last
  frame has two grains hanging in the water, at columns 17 and 18 of row 9. About 3 in 100 ordinary
  scenes end with a piece that touches no other ground, and one had 78 grains. README.md exempts
  packed sand, but SPEC.md "lets unsupported sand slide".
- **May a predator swim through the ground?** With the entrance under ten rows of water, between
  banks that are eight rows high, the shark is drawn in the mud, below the top of the bank.
- **Should the first plan be pictured at 0:00?** In bug 2's scene, a show says "The shrimp plans a
  tunnel of 15 cells" while no tunnel is dotted in. A film's frame at 0:00 doesn't have that entry.

### What was tried
- 80,000 ordinary scenes, 100,000 odd ones and 20,000 with a chamber at the surface, through a
  scratch copy that printed every second. The ordinary ones were checked for sand left unsupported,
  work during a warning, and collapses or repairs with no fall. The odd ones were checked for
  "is dug", "Repairs are done" and "stays inside" against the cells. Each bug was then run in the
  committed program.
- README.md's scene with 20,000 seeds, of which two don't finish, and the lagoon with seeds 401 to
  8,000, which all do.
- 1,600 tanks from 120x60 to 240x125, most with shallow water and many with too little room. The
  longest story was 93 hours, and the slowest run took 7 s with `--frames 1`.
- The title's labels in nine shows, by eye. One show on one core and on four gave the same files.
- Options before and between the names, the extreme seeds, folders with odd names or with files
  whose names are like a frame's, and a folder in a frame's place.

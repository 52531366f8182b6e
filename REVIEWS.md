# Reviews

## 2027-01-09, of f89afe4

Two small bugs, both in where the lookout is drawn. No panic, wrong count or wrong length was seen.

### Bugs

**1. A tall rock near the entrance hides the alarm mark, though the water is deep enough.** Run this
scene with no options:

    predator shark at 0:50 for 0:20 from left
    ~~~~~~~~~~~~~~~~~~~~~~~~~~~~
    ~~~~~~~~~~~~~~~~###~~~~~~~~~
    ~~~~~~~~~~~~~~~~###~~~~~~~~~
    ~~~~~~~~~~~~~~~~###~~~~~~~~~
    ~~~~~~~~~~~~~~~~###~~~~~~~~~
    ~~~~~~~~~~~~~@~~###~~~~~~~~~
    ============================
    ============================
    ===========mmmm=============
    ============================

- Right: frames 159 to 345 (0:30 to 1:10) have the red alarm mark. README.md says that a frame has
  it "exactly when the warning is on, given enough water above the entrance", and that five rows are
  enough. This entrance has six, so it isn't the shallow water that the owner settled.
- Seen: none of those 187 frames has it. The lookout is level with the top of the rock, and its mark
  is above the picture. With water in place of the rock, all 187 have it.

**2. If the shrimp starts in the top row, a show's title labels a lookout that isn't there.** In the
scene above, put water in place of the rock, and move the `@` straight up to the top row. Run it
with `--screen 600x300`.

- Right: the title points out the lookout, as README.md says. The `@` may be anywhere with only
  water above it, and the entrance still has six rows of water.
- Seen: during the title there's no lookout in the picture, and "LOOKOUT" points at the bare
  surface. The fish only appears later, at the seabed. NOTES.md says where the label goes if the
  lookout is above the tank, but only shallow water is given as a reason for it to be there.

### For the owner to decide
- **Should a run that can't be saved cost the old film?** The old frames and diary are removed
  first. With a limit on file size in place of a full disk, a show exited with 3 and left the folder
  empty. Nothing warns of a show's size, and `--length 1:00:00` at 1920x1080 would take 269 GB.
- **Should a second run into a busy folder be refused?** Two at once both exited with 0. They left
  900 frames of one film, 1,100 of the other and one diary, so the folder looked complete.
- **May `--length` cut into reading time?** This is NOTES.md's open question. The lagoon can't fill
  a slot of 2:00, since its shortest is 2:15, against 2:17 without `--length`.
- **Should a narrow film be refused, or warned of?** At the default scale, a tank of about 20
  columns loses the end of its line of counts. README.md does say that captions need about 400
  pixels.

### What was tried
- 6,000 generated scenes, half ordinary and half tiny or cramped, with caves, floating sand and
  overlapping predators. Each diary was checked for its grain counts, its alarms and the order of
  its chambers' entries, and "Stones block every way" against a flood fill. Ten endings, most of
  them "no room", were looked at. The lagoon finishes with each seed from 1 to 400.
- `--length` on 16 scenes: the shortest, a second less, a middling one and a stretched one. Captions
  and clocks were read back from the saved frames, and agreed with a separate model of the rules in
  NOTES.md. The diaries were the same. 19 malformed or impossible times left the folder alone.
- 160 shows on the smallest and oddest screens, a show with 105 chambers, the alarm mark in the
  films of several hundred ordinary scenes, and the lagoon at up to five times its width and height
  (7 s).
- Scenes that were cut short, doubled, piped in, not UTF-8 or with CR LF, and the program's own
  output as a scene. Linked folders and files, a scene that's named diary.txt, and a run that was
  killed.

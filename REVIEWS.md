# Reviews

## 2027-01-08, at 6b78a80

Two bugs were found, and both were seen on the built page in Chromium. Neither loses a record. The times below are on the game's clock. The physics is chaotic, so to get the same figures, play at ten frames a second, as the page tests do.

### Bugs

**1. Pausing drops a stone off a roof, though its key is never let go.**

- Input: in The Assay with topaz, hold → and don't release it. At 0:07.0, with the stone hanging from the roof, press Esc, and then Esc again.
- Right answer: the stone goes on across the roof, as it does with no pause. README.md says that it's letting go that drops a stone, and a pause shouldn't cost a player the crossing.
- What it did: → no longer counted as held. By 0:08.0 the stone was 64 cm lower, under the sign "You're too jagged to jump. Go back, and cross by the roof." The Overhang does the same, if it's paused at 0:05.0.
- Pressing → afresh in the menu, and holding it through the second Esc, doesn't help. Pressing it a tenth of a second after that Esc was too late at each of 0:06.0, 0:07.0 and 0:08.0, and at 0:06.0 so was a single frame of 17 ms.
- menu.tests expects a pause to let go of the keys, but tries that only on a floor.

**2. A worn stone is told to start over on a way that takes it to the daylight.**

- Input: in The Parting with quartz, hold → for 50 seconds, which wears it to 51%. Press Z nine times. Hold → for 3 seconds, ← for 12, and then → to the end.
- Right answer: it isn't told that it's stuck. README.md says that a stone "is shown only the signs that are true of it", and a player who obeys this one throws away a run that would finish.
- What it did: at 0:58.6 it showed "Both roads from here are closed to you. Start over.", and then "Quartz can't wear you down to fit this gap. Start over." The stone rolled straight through that gap, and finished in 1:13.1.
- It happens without Z too. In The Sieve with fluorite, hold → for 32 seconds, ← for 7, → for 15, and then ← to the end. The stone drops through the meshes under "Fluorite can't wear you down to fit these holes. Start over.", and finishes in 0:59.8 with all three glowworms, which wins a star.
- The last ticket said that the signs stay as they are, so the owner may have to allow a change.

### For the owner to decide

- **May taking back let a stone use another's way?** It keeps its wear, so it can be ground further on and brought back. In The Assay with quartz, hold ← for 12 seconds and → for 20, press Z seven times, and hold ← for 15 seconds and then → to the end. Though its sign says "Nothing here can round you for the jump", it jumps the chasm, takes calcite's gap and finishes in 0:55.7. No such run that I saw was quicker than the stone's own way.
- **Should the finish ignore a tap just as it opens?** On a touch screen of 844 by 390, "Next cavern" appears where "Turn right" was. A tap there about 0.15 seconds after First Scratch's finish opened began Like for Like. The record was saved, but the two pictures can't be got back.

### What else was tried, and held

- **The physics,** in a native build of the same files, whose endings matched the page's wherever they were compared. There were 1,500 random runs of up to three minutes, over all fifteen pairs of cavern and stone, and half of them used Z. Each key was also held for up to 20 minutes with each pair. Nothing panicked, no hub got into the rock, and one key finished no cavern with a choice. Sampled 60 times a second, the deepest overlap was 0.35 mm with rock that the stone can't carve, and 17.6 mm with softer rock.
- **Quicker routes.** A rough search of 4,000 runs in the last three caverns found none under 23 seconds.
- **The picture.** At ten moments of carving, some after Z, the rock looked as it does when it's painted afresh.
- **The layout.** The Parting's finish and choice, with a time of 10:42.7, fit 240 windows on a touch screen.
- **Doing things twice.** Z was pressed 130 times after a ten-minute run. A double click on Pause stays paused, and one on a cavern with a choice doesn't go on to choose a stone.
- **Saved records.** Text that's cut short is set aside under another key, an unknown cavern's record is kept, and a save that fails is reported.

Sound, other keyboard layouts, real phones and other browsers weren't tried.

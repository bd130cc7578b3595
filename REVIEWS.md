# Reviews

## 2027-01-08, at 6b78a80

Two bugs were found, and both were seen on the built page in Chromium. Neither loses a record. The times below are on the game's clock. The physics is chaotic, so to get the same figures, play at ten frames a second, as the page tests do.

### Bugs

**1. Pausing drops a stone off a roof, though its key is never let go.**

- Input: in The Assay with topaz, hold → and don't release it. At 0:07.0, with the stone hanging from the roof, press Esc, and then Esc again.
- Right answer: the stone goes on across the roof, as it does with no pause. README.md says that it's letting go that drops a stone, and a pause shouldn't cost a player the crossing.
- What it did: → no longer counted as held. By 0:08.0 the stone was 64 cm lower, under the sign "You're too jagged to jump. Go back, and cross by the roof." The Overhang does the same, if it's paused at 0:05.0.
- Pressing → afresh in the menu, and holding it through the second Esc, doesn't help. Pressing it a tenth of a second after that Esc was too late at each of 0:06.0, 0:07.0 and 0:08.0, and at 0:06.0 so was a single frame of 17 ms.
- menu.tests expects a pause to let go of the keys, but tries that only on a floor.

**2. A worn stone is told to start over on a way that takes it to the daylight.**

- Input: in The Parting with quartz, hold → for 50 seconds, which wears it to 51%. Press Z nine times. Hold → for 3 seconds, ← for 12, and then → to the end.
- Right answer: it isn't told that it's stuck. README.md says that a stone "is shown only the signs that are true of it", and a player who obeys this one throws away a run that would finish.
- What it did: at 0:58.6 it showed "Both roads from here are closed to you. Start over.", and then "Quartz can't wear you down to fit this gap. Start over." The stone rolled straight through that gap, and finished in 1:13.1.
- It happens without Z too. In The Sieve with fluorite, hold → for 32 seconds, ← for 7, → for 15, and then ← to the end. The stone drops through the meshes under "Fluorite can't wear you down to fit these holes. Start over.", and finishes in 0:59.8 with all three glowworms, which wins a star.
- The last ticket said that the signs stay as they are, so the owner may have to allow a change.

### For the owner to decide

- **May taking back let a stone use another's way?** It keeps its wear, so it can be ground further on and brought back. In The Assay with quartz, hold ← for 12 seconds and → for 20, press Z seven times, and hold ← for 15 seconds and then → to the end. Though its sign says "Nothing here can round you for the jump", it jumps the chasm, takes calcite's gap and finishes in 0:55.7. No such run that I saw was quicker than the stone's own way.
- **Should the finish ignore a tap just as it opens?** On a touch screen of 844 by 390, "Next cavern" appears where "Turn right" was. A tap there about 0.15 seconds after First Scratch's finish opened began Like for Like. The record was saved, but the two pictures can't be got back.

### What else was tried, and held

- **The physics,** in a native build of the same files, whose endings matched the page's wherever they were compared. There were 1,500 random runs of up to three minutes, over all fifteen pairs of cavern and stone, and half of them used Z. Each key was also held for up to 20 minutes with each pair. Nothing panicked, no hub got into the rock, and one key finished no cavern with a choice. Sampled 60 times a second, the deepest overlap was 0.35 mm with rock that the stone can't carve, and 17.6 mm with softer rock.
- **Quicker routes.** A rough search of 4,000 runs in the last three caverns found none under 23 seconds.
- **The picture.** At ten moments of carving, some after Z, the rock looked as it does when it's painted afresh.
- **The layout.** The Parting's finish and choice, with a time of 10:42.7, fit 240 windows on a touch screen.
- **Doing things twice.** Z was pressed 130 times after a ten-minute run. A double click on Pause stays paused, and one on a cavern with a choice doesn't go on to choose a stone.
- **Saved records.** Text that's cut short is set aside under another key, an unknown cavern's record is kept, and a save that fails is reported.

Sound, other keyboard layouts, real phones and other browsers weren't tried.

## 2027-01-08, a second look, at 6999e59

The code is the same as above, so those two bugs still stand. This review looked mostly at the browser around the game, and found two more, both on the built page in Chromium. Neither loses a record.

### Bugs

**1. The rock turns invisible when the browser restarts its graphics.** A browser may do that after a driver's fault, or when it's short of memory.

- Input: in First Scratch, hold → for 2 seconds and press Esc. Restart Chromium's GPU process, which I did by the DevTools command `Browser.crashGpuProcess`. Wait 8 seconds, and press Esc.
- Right answer: the cavern as it was. The browser gave the canvas back, and README.md says that what looks solid is solid and what's been carved away looks open.
- What it did: the stone, the glowworm and the backdrop were drawn, but no rock at all, while the clock ran. After another second of →, the floor showed only where it had just been carved, and what lay ahead looked like a chasm. Rock came back only as new ground came into view. It was the same with and without an accelerated canvas.
- On the finish, the same restart leaves both pictures blank, until Esc is pressed twice.

**2. Pause, Start over and Mute ignore a tap while a finger is turning the stone.**

- Input: on a touch screen of 390 by 844, in First Scratch, keep one finger on "Turn right". At 0:03.0, tap Pause with another. Then tap Start over, and then Mute.
- Right answer: each does its job, as its key does while → is held, and as "Take back" does beside them. A player has a finger down for nearly all of a run, and lifting it drops a stone off a wall.
- What it did: nothing, for all three. No menu opened, the run wasn't started over, and the sound stayed on. The same tap on "Take back" worked, and so did Pause once the first finger was lifted.

### For the owner to decide

- **Should the signs be readable in a smaller window?** At 480 by 320, The Long Jump's first sign is mostly hidden behind the hardness scale and the turning buttons. The Mill's second drain loses half of its sign at 400 by 400. These are under the sizes that README.md promises, but a split screen can be that small.
- **Should the finish fit with larger text?** README.md promises the whole result in any window of at least 568 by 320. With the browser's font size at 20 in place of 16, First Scratch's count of glowworms is out of view at 320 by 568. At 24, all three figures are, and at 1366 by 650 so are their goals.
- **Should a stone turn to dust with 38% left?** Hold ← in First Scratch. It digs through the talc, is ground on one side, and ends at 0:46.3 as "Ground to dust", beside a picture of a solid pebble. No sign warns of it. Elsewhere, no stone turned to dust with more than 15%, and some finished with 9%.

### What else was tried, and held

- **Two tabs** that each finished a cavern kept both records. Opening the second paused the first.
- **With storage blocked, or with no audio,** the game can be played to its finish. The notice of a failed save covers the finish's buttons at 568 by 320, but can be dismissed.
- **Doing things twice.** Double clicks on "All caverns", "Change stone", "Next cavern" and "Back" act once, in three windows. So does holding Enter on "All caverns".
- **Time.** A run of just over an hour finished and was saved. The Overhang ends with the same figures at 10, 30 and 144 frames a second.
- **Memory** was level after 100 presses of R. Each pause by Esc kept about 1.7 MB, up to 250 MB after 150 of them, but all of it was freed after some pauses by the mouse.
- **Keys.** Z works by its place with Korean, Georgian, Armenian, Persian, Hebrew, Thai and Hindi letters, sent as key events. No key stuck after the menu, or when it was let go under Ctrl and Shift.
- **The gauges, the map, the buttons and the first sign** overlap neither each other nor the stone, for three caverns in 66 windows of the promised sizes. With forced colors they can still be read, though the scale loses its hues.
- **The physics,** in a native build, over 1,800 random runs without Z. Nothing panicked, and no stone finished after being told "Start over." but the worn fluorite above. No cavern begins with a loose speck of rock in its air.

Real phones, input methods, screen readers and other browsers weren't tried, and nobody listened to the sound.

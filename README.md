# Harder Than the Hill

A game for a web page, drawn on a 2D canvas. You turn a jagged crystal through nine caverns of talc, calcite, fluorite, quartz and topaz. Its corners carve softer rock, and let it climb walls, hang from roofs and bore through plugs. Harder rock grinds it rounder, faster and smaller, which is the only way through some gaps. The finish shows what's left of it inside its first outline, beside the scarred course.

| To | Use |
|-|-|
| Turn the stone | ← and →, A and D, or the two large buttons. Let go to drop off a wall |
| Take back the last five seconds | Z |
| Start over | R |
| Pause, or choose a cavern | Esc |
| Mute | M |

A and D go by their place on the keyboard. Z, R and M work with or without Shift. They go by what a key types, except that a letter that isn't Latin counts as the one in its place on a US keyboard, and so does a sign that Shift puts on its key, as in Arabic and Thai. With Ctrl, Alt or Meta, a key is left to the browser. Muting lets a chime that has begun ring out.

The four buttons at the top do what their keys do, even while another finger is turning the stone. The menu takes no tap until that finger lifts.

Each cavern has three stars: for time, for how much of the stone you keep, and for finding its glowworms. They needn't be won in one run, and the browser keeps your best. A stone that has lost its corners too soon may have to start over, and one that's ground too thin turns to dust.

Z, or the "Take back" button, takes back the last five seconds of your way:

- You're at once where you were, lying and moving as you were, with the view on your stone. A key or a finger that you're holding goes on turning it.
- What you've taken back is no longer part of your way, so another press goes five seconds further, and the line on the finish's map leaves it out. With less than five left, you're put at the start, at rest. Time spent paused doesn't count, and holding the key down counts once.
- The clock neither goes back nor stops, and glowworms stay found. It's the same run, and wins stars and records as any other does.
- Wear isn't taken back, since the crystal never regains lost material. The stone stays as worn as it is, and the hill keeps its scars, on the finish's map too.
- It does nothing before your first turn, in the menu or the choice, or once the run has ended, and never reaches into an earlier run.

A pause never changes a run:

- If you were turning when the game paused, by Esc, by its button or by leaving the tab, closing the menu leaves the stone and the clock still, under "Turn to go on.", until you turn. The view keeps the stone in sight meanwhile. If you weren't turning, the run goes on at once.
- A key that's already down counts at once, unless the page has lost the focus since you pressed it. That key has to be pressed again, and so does a turning button that was held through the menu.
- The wait is paused time. Z, R, M and Esc work in it, and it outlasts Z and another pause.
- If you start over or pick a cavern from the menu or the finish, a key that's held there doesn't turn the new stone until it repeats.

The first six caverns have one stone each. In the last three you choose:

| Cavern | Stones |
|-|-|
| The Parting | fluorite, quartz, topaz |
| The Sieve | calcite, fluorite, quartz |
| The Assay | calcite, quartz, topaz |

- The hill, the start, the glowworms and the first outline are the same for all three stones. Each has its own way, which takes 20 to 60 seconds, and is shown only the signs that are true of it. Holding one key finishes none of them.
- Each stone has its own goals, stars and best figures, and can win all three stars. A run counts only for the cavern and the stone that it began with. The cavern's card adds up the stars, as in "4 of 9".
- The choice opens when you pick one of these caverns, reach it by "Next cavern", or press "Change stone". Your paused or finished run is kept until you choose, and Esc or "Back" returns to where you came from. The focus starts on the stone that you last chose there since loading the page, or else on the softest.
- R and "Roll again" keep your stone. In the choice, as in the menu, R starts over the run that you were on.

Some limits are meant:

- A stone that's been worn and taken back may use another's way.
- A stone that's ground nearly to its hub on any side is dust, however much is left.
- The layouts that are promised below are for the promised windows and the browser's usual font size. With larger text, the finish may scroll.
- A touch that the browser cancels counts as letting go, even just before the page is hidden.

To work on it:

    stet run --watch    # serves it, and prints its address
    stet prove          # proves the claims
    stet test           # needs Node 22.15 or later, and Chromium
    stet test --scripts # also runs the scripts in test/, which need Python 3.10 or later
    stet release        # writes the site to site/dist

It's written in Stet, whose pages are experimental. It has only been tried in Chromium.

## The rules that it keeps

The game moves in *steps*, 360 to a second. In each, a search finds where the stone meets the rock. The stone's outline joins the tips of 72 *spokes* that spread from its hub, and the rock is made of small *grains*.

The proofs say what a step does when it's taken. That the game keeps taking them, that none panics, and that the page shows their results are only tested.

**Every contact wears the mineral with the lower hardness number, and equal numbers leave both unchanged.**

- Proved: each contact that the search finds counts as a *touch* if it pushes the stone or overlaps it. The rock pushes the stone nowhere else.
- Proved: the stone wears wherever it touches harder rock, if it has anything left there, and nowhere else.
- Proved: the rock wears wherever a harder stone touches it, and nowhere else. No grain grows or becomes another mineral, and one only crumbles when it's worn through.
- Only tested: that the search misses nothing, and names the right places. In every cavern, each overlap of the two shapes has a touch within 10 mm. How hard a touch pushes, how much it wears and how corners cling are only tested too.
- Only tested: that each touch is with the mineral that's drawn there. A touch may begin a step early, so it's no further from that mineral than the stone moves in the step, plus half a millimeter. That's measured in generated rooms, and for rock that the stone can't carve, along the routes and in aimless play.

**The crystal never regains lost material.**

- Proved: no spoke ever gets longer. Taking back changes neither the stone's shape nor the hill.
- Only tested: turning the spokes into an outline, so that each lies inside the one before.

**Its collisions always use the same worn outline that is drawn on the screen.**

- Proved: the search and the code that paints the stone are given the same outline. It comes from what's left of the stone, and not from its first shape.
- Only tested: that it's painted as given. For each kind of stone, moving and paused, a test reads the pixels half a millimeter inside and outside all 72 edges.
- Only tested: that the stone never gets a millimeter into rock that it can't carve, even a lip, a spike or rock that's buried. That's measured after every step of the routes, of aimless play and of generated rooms, by overlap.tests, which doesn't use the search. A corner does sink into softer rock while it carves, and in the caverns, up to 18 mm has been seen for a moment after a hard landing.
- Only tested: that a stone never sinks in past its hub, from where it could drop out of the hill. Softer rock stops giving way in any step that would let the hub in. Stones that are all but dust are thrown at soft floors, dropped down the long drops that caverns.tests lists, and put back all along each scenic route.

**Some gaps admit only a worn stone.**

- Only tested, for all fifteen gaps: a fresh stone doesn't fit, none of the cavern's stones can carve the walls, and one that the walls can't wear isn't driven through. Fourteen admit the stone whose way they're on once it's worn, and the crack in Harder Than the Hill never does. The holes in The Sieve's three meshes of fluorite aren't counted, since a quartz can carve them. A new gap has to be added to gaps.tests by hand.

**What looks solid is solid, and what's been carved away looks open.** A hole shows the backdrop, as the cave does. A cut face has a vivid, scored band of its own mineral's hue, and a face that has only been uncovered has none. The two maps show the cavern as it began, and the finish's adds the scars in orange.

- Only tested: at six moments, which have every kind of stone and every mineral that can be cut, tests read the pixels of the holes, the rock and the cut faces.

**When the browser restarts its graphics, every picture is back as it was within a second of their return.**

- Only tested: test/graphics.py restarts Chromium's under the menu, the choice, the finish and a rolling stone, and compares each canvas's pixels.

**The finish shows the whole result as soon as it opens.** That's the verdict, both pictures, the three figures with their stars and goals, and the buttons, in any window of at least 568 by 320, either way up. The stone's picture is at least 90 pixels across, and the course's at least 160 wide. No text is under 12 pixels. A smaller window may have to scroll.

- Only tested: for every cavern and for dust, in 28 windows. test/finish_text.py measures the text, in one window for each layout.

**When a run ends, its finish ignores any tap or click that begins before it has been open for a second.** Keys work at once, and so does a finish that you come back to.

- Only tested: with a finger and the mouse, on each button of First Scratch's finish, both in the daylight and as dust.

**The choice is all in view in those windows too,** with its map at least 240 pixels wide. At 1280 by 720, so are the menu's nine caverns.

- Only tested: for each choice, with and without records, in the same 28 windows.

**A run counts only for the cavern and the stone that it began with, and no star is lost.**

- Proved: a run's cavern and stone never change.
- Proved: when a run is added to a record, no best figure gets worse, and the record has just the stars that it had and those that the run won. No other record changes.
- Only tested: that a run's figures are right, that they win a star just when they meet its goal, and that dust wins nothing.
- Only tested: that the page files a run under its own cavern and stone, that the caverns with a record for each stone are the three with a choice, that the records are saved, and that those from before the choice still show.

**Taking back never turns the clock back, or costs a glowworm.**

- Proved: it leaves the clock and the glowworms as they are, and doesn't end the run. Before the first turn and after the end, it changes nothing.
- Proved: it drops just the last five seconds of your way, and puts the stone where it was before them, lying and moving as it was. With less than five left, it puts the stone at this run's start, at rest.
- Only tested: the key and the button, that neither works in the menu or the choice, that a pause doesn't count, that the view jumps, and that the finish's line follows the way with no jump. So is that the stone goes on as it did, even from a roof, and isn't put into rock that it can't carve.
- Only tested: that the thirty recorded routes, which take nothing back, end just as they did before there was taking back.
- Only tested: that the title and the four buttons at the top are in view and overlap nothing, in the same 28 windows.

**A pause never changes a run, and no key or finger turns the stone once it's let go.**

- Only tested: on two roofs, and to First Scratch's finish. Drawn mixes of three keys, a finger, pauses, leaving the tab, Z and R are compared, after each, with a run that has no page and gets just the player's turns.
- Only tested: that "Turn to go on." is in view and overlaps nothing, in the same 28 windows.

**Each stone has its own way, and its own signs.**

- Proved: a stone never gets a sign that's meant only for other minerals. That it gets its own is only tested.
- Only tested: that a sign which calls a way closed is true however worn the stone is. It says "if", unless nothing in reach can wear that stone, or it's at a plug that no stone is small enough to get round. The test knows such a sign by its words, such as "start over", "go back" and "you can't". What else a sign says isn't tested.
- Only tested: each stone's quickest known route takes 20 to 60 seconds, through a passage that the other two routes don't use. A stone that follows another's route is told to go back or start over, unless that leaves it on its own way. Holding ← or → for two minutes finishes with no stone. Nothing shows that there's no quicker route.

The rest is only tested. Recorded routes show that every stone can finish its cavern, with quick reactions or slow ones, and win every star. Page tests cover the controls, each shortcut on each screen, each button at the top with the mouse, Enter and one or two fingers, the choice, the gauges, the records and the finish's two pictures. test/keys.py presses R and M with ten keyboard layouts, and with Shift on seven. It presses Z with eight. test/sounds.py checks that a glowworm doesn't chime again, and that carving, grinding and a glowworm's chime are each heard unless the game is muted. No test listens to the chime at the exit.

## The code

It's all in site/src. The first four rows have no vars or views.

| Part | Files |
|-|-|
| Wear | `mineral`, `length`, `crystal`, `cuts`, `rock` and `wear` |
| Motion | `vector`, `surface`, `contact`, `body`, `handling` and `world` |
| Courses | `layer`, `quarry`, `cavern`, `caverns`, `way`, `run` and `score` |
| Keyboards | `letters` |
| State | `flow`, `game`, `controls`, `records` and `sounds` |
| Views | `app`, `stage`, `hud`, `tool_button`, `menu`, `choice`, `chart`, `stars`, `finish` and `figures`, with the canvas's painters in paint/ |

The physics takes equal steps, so a run can be replayed exactly. It's chaotic, though, so after any change to it, even in rounding, the routes in helpers/routes.tests, and the moments in outline.tests, may need adjusting, and the endings in caverns.tests will change. A run keeps its whole way, which takes about 1.3 MB for each minute that isn't paused.

The page uses Stet's look, icons, dialogs and shortcuts. The turning keys are handled by hand, since shortcuts don't report that a key is held. A browser sends no click while another finger is turning the stone, so "Take back" acts as a pointer lands, and the buttons beside it as a second finger lifts. The finish's map leaves out extra/zoomable, since it's an overview with its scars drawn larger than life, and has no more detail to show. The choice's map is left without it too, since it has to be seen whole. The caverns and the stones are picture buttons and not tables, so extra/data_table is left out too.

# Harder Than the Hill

This is a game for a web page. You roll a jagged crystal down to the daylight, through nine caverns of talc, calcite, fluorite, quartz and topaz. Its corners carve softer rock, so it can climb walls, hang from roofs and bore through plugs. Harder rock grinds it rounder, faster and smaller, and some gaps admit only a worn stone.

## Run it and play

You need Stet, the language that it's written in, and Node 22.15 or later. Run this in the project's folder, and open the address that it prints:

    stet run

Click "Play First Scratch", and hold → without letting go. The stone carves across a floor of talc, climbs a wall of calcite, and is ground by quartz until it fits through a gap. The finish shows a time of 0:19.3, 68% of the stone kept and 2 glowworms, which wins two stars.

| To | Use |
|-|-|
| Turn the stone | ← and →, A and D, or the two large buttons |
| Drop off a wall or a roof | Let go |
| Take back five seconds | Z |
| Start over | R |
| Pause, or choose a cavern | Esc |
| Mute | M |

Each cavern has three stars: for time, for how much of the stone you keep, and for finding its glowworms. They needn't be won in one run, and the browser keeps your best. A stone that loses its corners too soon may have to start over. One that's ground too thin turns to dust, and wins nothing.

## The rules

### Wear

- Every contact wears the mineral with the lower hardness number, and equal numbers leave both unchanged.
- The crystal never regains lost material, and its collisions always use the worn outline that's drawn.
- What looks solid is solid, and a hole shows the backdrop, as the cave does. A cut face has a vivid, scored band of its mineral's hue, and a face that has only been uncovered has none.

### Choosing a stone

The first six caverns have one stone each. The Parting offers fluorite, quartz and topaz, The Sieve offers calcite, fluorite and quartz, and The Assay offers calcite, quartz and topaz.

- A cavern's three stones have the same hill, start, glowworms and first outline. Each has its own road, which takes 20 to 60 seconds and can't be finished by holding one key. A stone is shown only the signs that are true of it.
- Each stone has its own goals, stars and best figures, and can win all three stars. A run counts only for the cavern and the stone that it began with, and no star is ever lost. The cavern's card adds up its stars, as in "4 of 9".
- The choice opens when you pick such a cavern, reach it by "Next cavern", or press "Change stone". Your run is kept until you choose, and Esc or "Back" returns to where you came from. The focus starts on the stone that you last chose there since loading the page, or else on the softest.
- R and "Roll again" keep your stone. In the menu or the choice, R starts over the run that you were on.

### Taking back

Your *way* is where the stone has been in this run. Z drops its last five seconds, not counting time spent paused.

- You're at once where you were, lying and moving as you were, with the view on your stone. A key or a finger that you're holding goes on turning it.
- Another press goes five seconds further, but holding the key counts once. With less than five seconds left, you're put at this run's start, at rest.
- The clock runs on, glowworms stay found, and the stone and the hill stay as worn as they are. The run wins stars and records as any other does.
- It does nothing before your first turn, in the menu or the choice, or once the run has ended.

### Pausing

A pause never changes a run, whether it's by Esc, by its button or by leaving the tab.

- If you were turning, closing the menu leaves the stone and the clock still, under "Turn to go on.", until you turn. The view keeps the stone in sight. If you weren't turning, the run goes on at once.
- This wait is paused time. Z, R, M and Esc work in it, and it outlasts Z and another pause.
- A key that's already down counts at once, unless the page has lost the focus since you pressed it. That key has to be pressed again, and so does a turning button that was held through the menu.

### The finish

- It shows the whole result as soon as it opens: the verdict, the stone inside its first outline, a map of the course, the three figures with their stars and goals, and the buttons.
- Its map, like the small one in a run, shows the cavern as it began. It adds a line for your way, and every scar in orange, even from a stretch that you took back.
- It ignores any tap or click that begins in its first second. Keys work at once, and so does a finish that you come back to.

### Keys and fingers

- No key or finger turns the stone once it's let go. If you begin a run from the menu or the finish, a key that's held there doesn't turn the new stone until it repeats.
- The four buttons at the top do what their keys do, even while another finger is turning the stone. "Take back" acts as a finger lands, and the others as it lifts. The menu takes no tap until the turning finger lifts.
- A and D go by their place on the keyboard. Z, R and M go by what a key types, with or without Shift. A letter that isn't Latin counts as the one in its place on a US keyboard, and so does a sign that Shift puts on its key, as in Arabic and Thai.
- A key that's pressed with Ctrl, Alt or Meta is left to the browser.

### The window

- The page fits any window of at least 568 by 320, either way up. The finish, the choice, the title, the four buttons and "Turn to go on." are all in view there, and overlap nothing. At 1280 by 720, the menu shows all nine caverns.
- On the finish, the stone's picture is at least 90 pixels across, the map is at least 160 wide, and no text is under 12 pixels. The choice's map is at least 240 wide.
- When the browser restarts its graphics, every picture is back as it was within a second of their return.

### Limits

- A stone that's been worn and taken back may use another's road.
- A stone that's ground nearly to its hub on any side is dust, however much is left.
- In a smaller window, or with text that's larger than the browser's usual size, the finish may scroll, and no layout is promised.
- A touch that the browser cancels counts as letting go, even just before the page is hidden.
- Muting lets a chime that has begun ring out.
- The game has only been tried in Chromium, and Stet's pages are experimental.

## What is proved

The game moves in *steps*, 360 to a second. The stone's outline joins the tips of 72 *spokes* that spread from its hub, and the rock is made of small *grains*. In each step, a search finds the contacts between them.

- Each contact that the search finds is a *touch* if it pushes the stone or overlaps it. The rock pushes the stone nowhere else.
- The stone wears wherever it touches harder rock, if it has anything left there, and nowhere else. No spoke ever gets longer.
- The rock wears wherever a harder stone touches it, and nowhere else. No grain grows or becomes another mineral, and one only crumbles when it's worn through.
- The search and the code that paints the stone are given the same outline, which comes from what's left of the stone.
- A run's cavern and stone never change, and a stone never gets a sign that's meant only for other minerals.
- When a run is added to a record, no best figure gets worse, and the record has just the stars that it had and those that the run won. No other record changes.
- Taking back drops just the last five seconds of the way, and returns the stone to how it was lying and moving before them, or else to the start. It leaves the clock, the glowworms, the stone's shape and the hill alone, and doesn't end the run. Before the first turn and after the end, it changes nothing.

## What is only tested

The proofs say what a step does when it's taken. That the game keeps taking steps, that none panics and that the page shows their results are only tested, as is everything below. No test listens to the chime at the exit.

- **The search** misses nothing: in every cavern, each overlap of stone and rock has a touch within 10 mm. A touch may begin a step early, so it's no further from its mineral than the stone then moves, plus half a millimeter. That's measured in generated rooms, and for rock that the stone can't carve, along the routes and in aimless play. How hard a touch pushes, how much it wears and how corners cling are tested too.
- **The stone stays out of rock** that it can't carve, to within a millimeter, even at a lip, a spike or buried rock, and after taking back. overlap.tests measures that after every step, without using the search. A corner does sink into softer rock while it carves, and up to 18 mm has been seen for a moment. The hub never sinks in, even when a stone that's all but dust is thrown at a soft floor, dropped, or put back along a route.
- **The pictures** are read by their pixels, half a millimeter to each side of every kind of stone's outline, and at six moments of carving. Each outline lies inside the one before. A script restarts Chromium's graphics under each screen.
- **The fifteen gaps** fit no fresh stone, have walls that their cavern's stones can't carve, and don't admit a stone that they can't wear. Fourteen admit a worn stone, and the crack in Harder Than the Hill never does. The holes in The Sieve's three meshes of fluorite aren't counted, since a quartz can carve them.
- **Thirty recorded routes** show that every stone can finish its cavern and win every star, and each has to end just as recorded. The quickest ones also finish with quick or slow reactions, and where there's a choice, each uses a passage that the other two don't. A stone that follows another's route is told to go back or start over, unless that leaves it on its own road. Nothing shows that there's no quicker route.
- **A sign** that calls a road closed says "if", unless nothing in reach can wear that stone, or it's at a plug that no stone can get round. The test knows such a sign by its words. Stones are seen to get their own signs, but what else those say isn't tested.
- **The records** have the run's true figures, give a star just when its goal is met, are filed under the right cavern and stone, and are saved. One from before there was a choice still shows.
- **The controls** are tried on each screen, with keys, the mouse and one or two fingers. That covers the finish's first second, and taking back on the page. Drawn mixes of keys, a finger, pauses, Z and R are compared with a run that gets just the player's turns. A script presses Z with eight keyboard layouts, and R and M with ten.
- **The layouts** are measured in 28 windows, and the finish's text in one for each layout.
- **The sounds** of carving, grinding and a glowworm are heard unless the game is muted, and no glowworm chimes twice.

## Working on it

    stet run --watch    # serves it, and reloads it after each change
    stet prove          # proves the claims
    stet test           # needs Chromium
    stet test --scripts # also runs the scripts in test/, which need Python 3.10 or later
    stet release        # writes the site to site/dist

The code is all in site/src. The first four rows have no vars or views.

| Part | Files |
|-|-|
| Wear | `mineral`, `length`, `crystal`, `cuts`, `rock` and `wear` |
| Motion | `vector`, `surface`, `contact`, `body`, `handling` and `world` |
| Courses | `layer`, `quarry`, `cavern`, `caverns`, `way`, `run` and `score` |
| Screens and keyboards | `flow` and `letters` |
| State | `game`, `controls`, `records` and `sounds` |
| Views | `app`, `stage`, `hud`, `tool_button`, `menu`, `choice`, `chart`, `stars`, `finish` and `figures`, with the canvas's painters in paint/ |

A test is filed under the module or the rule that it checks. What the tests share is in helpers/, and what the scripts share is in test/game_tab.py. A new gap or long drop has to be added by hand, to gaps.tests or caverns.tests.

The physics takes equal steps, so a run can be replayed exactly. It's chaotic, though, so even a change in rounding changes the endings in caverns.tests, and the routes in helpers/routes.tests and the page tests' figures may then need adjusting. A run keeps its whole way, which takes about 1.3 MB for each minute that isn't paused.

The page uses Stet's look, icons, dialogs and shortcuts. The turning keys are handled by hand, since shortcuts don't report that a key is held. The maps leave out extra/zoomable, since the finish's has no more detail to show and the choice's has to be seen whole. The caverns and the stones are picture buttons and not tables, so extra/data_table is left out too.

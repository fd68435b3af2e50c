# Channels for Eels

Channels for Eels is an invented wetland for a classroom, drawn in the browser by WebGPU. Seasonal water opens and closes the links between eleven ponds, where some three thousand eels arrive young, grow, and leave for the sea. Students do jobs on the routes between the ponds: they cut channels, build low stone walls, set woven traps, or remove them. Their aim is to take large eels while the young pass through.

It's inspired by the ancient eel farming of the Gunditjmara people, at Budj Bim in south-western Victoria, Australia. The map, its names and its numbers are all made up, and it doesn't speak for them.

Teachers should know two things first:
- **Away from the computer that serves it, the page needs https.** Over plain http it says that the browser has no WebGPU, and another browser won't help.
- **The About text on Budj Bim hasn't been checked against a source,** so check it before you teach from it.

## Running it
To try it on your own computer, run this in the project's folder, and open http://127.0.0.1:8080.

    stet run

To put it where a class can reach it, make a release. That runs the proofs and the tests first, which takes about twenty minutes and needs Chromium.

    stet release

Then copy all of site/dist to a web host that serves plain files over https. It has to be at the top of its site, and not in a folder. The page needs no server of its own and no accounts, since each browser keeps its own wetland.

## A first lesson
This takes about ten minutes, and every group that follows it gets the same numbers. Pause, Play and Fast are the three buttons with icons in the top bar.

1. Press Pause. Then choose "Start again" and "Clear the wetland", so that everyone begins at the same moment. It's year 1's Rains, and there are 81 loads of stone.
2. Press Fast, and pause when year 3 begins, after about 40 seconds. The Yearbook shows what the wetland gives when it's left alone: 139 kg in year 1, and 248 kg in year 2.
3. Start again. Choose Trap, slide the gaps to 45 mm, and click the creek from Tea-tree Lagoon to the sea. The panel says that eels under 90 cm long slip through.
4. Moon Pond has an orange ring, because it's cut off. Choose Channel, leave the bed at 40 cm, and click the dotted line from Moon Pond to Heron Pool. The ring goes, and 65 loads are left.
5. Run on Fast until year 3 again. The challenge "Lead 100 eels into Moon Pond" is ticked on the way, and the Yearbook now has these numbers.

| Year | Silver to sea | Eels taken | Young taken | Catch (kg) |
|-|-|-|-|-|
| 1 | 466 | 107 | 0 | 204 |
| 2 | 414 | 276 | 0 | 547 |

Ask the class why the catch grew though no young were taken, and what a finer weave would do.

## What's proved, and what's only tested
A proof covers every case, and a test covers just the cases that it tries. Nothing here is proved unless it's in the first list.

### Proved
- **Every eel that enters is swimming, caught or gone to sea,** and is always in just one place. It's caught if it's in a trap or has been carried to the camp. Swimming or feeding never shrinks an eel or turns it into another.
- **A trap never holds an eel smaller than its weave,** even after the weave is changed. An eel that meets a trap is held exactly when it's at least as thick as the gaps and there's room. Gaps of 25 mm or more hold no young eel, and no trap stands on dry land.
- **A pond is marked as cut off only if every exit lies above the coming low water.** If nobody builds meanwhile, a marked pond has no way out on the last day before the rain, and an unmarked one has a way out on every day after the Rains. The map asks for rings round just this year's marked ponds.
- **Stone is never made, lost or overspent,** and a load does ten centimetres of digging or wall.
- **A job that the heights and the stone allow is done,** whatever the date, at the height or weave that was chosen, and changes no other route's works. A channel is refused only if it's above its creek's bed, or stone is short. A wall is refused only if there's no channel, it's no higher than the bed, or stone is short. A trap is refused only if there's no channel, and removing never is.
- **A job leaves no trace if it's refused, changes no bed, wall or trap, or is undone at once.** The wetland is just as it was, down to each eel and the luck that's to come, except that a tick which an undone job earned stays. The job to undo is the last that changed a bed, a wall or a trap.
- **Putting a route back never turns back time.** It restores the route's bed, wall and weave, and the stone. It leaves alone the other routes' works, the clock, the yearbook, a spoiled Dry or Rains and the ticks, and brings no eel back from the camp or the sea.
- **Pace and frame rate never change what happens to the eels.** Time passes in equal steps, and the same number of steps gives the same wetland, however they're shared among the frames.
- **The yearbook has a page for each finished year, and its eels taken add up to those at the camp.** An eel that reaches the sea counts under "Silver to sea" exactly when it's silver.
- **Each challenge is met exactly when the wetland's own numbers say so,** as [its table](#time-and-the-challenges) has it. As time passes, just the challenges that are met get ticked, and none is unticked. A pond that's cut off while time passes in the Dry spoils that Dry, and each year starts afresh.
- **No file, and nothing kept in the browser, can bring in a wetland that breaks these rules** about the eels, the traps, the stone and the yearbook's totals. The works and the stock of eels lose nothing in the form that they're saved in.
- **An older tab never overwrites or removes a newer tab's wetland,** and a copy replaces the wetland only after a question has been accepted.

The proofs are about calls that return, and they trust Stet's models of the page and the GPU. An index or a range that isn't proved safe is checked as the page runs.

### Only tested
- **The controls, the words and the layout** are tested in Chromium. That includes whether a click or a key leads to the right rule, which reason is given for a refusal, and that a click or a second tap does what the caption says.
- **The picture** is tested by its pixels, on a GPU that's drawn in software, with the rings in each kind of year. The eels' gliding between steps, and the length of a year, are tested too.
- **How eels live and move** is tested by following each eel through four years while a student builds at random, and by smaller tests. They set out only by open channels, meet the traps on their way, turn back at a closed channel, and leave only at the sea. They stay in the water even in a drought, and grow slowly in a crowd.
- **The counting** is worked out again in the same test. That covers the trails, the kilograms, the young that arrive or are taken, and the year that an eel is entered under. The count of Moon Pond's eels is tested too.
- **An Undo that comes later** is tested at random for twelve years. It does nothing but put its route back, each trap ends up with the right eels, and the wetland can still be saved and opened. Other tests show that an Undo after waiting in a pause leaves no trace either, and that a tick changes no numbers.
- **A wetland that's brought back goes on exactly as it would have.** A test saves and reopens one after every frame of five years, and a copy from an earlier version is checked byte for byte. One copy and one plan give the same four years in Chromium as outside a browser.
- **The further checks on a saved wetland,** such as that the date agrees with the clock, are proved to be made, but only tested to be right. The tests alter a copy in 40 ways, and damage its bytes.
- **When the page keeps the wetland or warns,** which tab is newer, and which wetland a visit opens are tested with three tabs that play at once.
- **Each challenge can be met with the stone that there is, and none by just watching.** The tests watch for 30 years. Outside them, a wetland that was left for 140 met no challenge, and its best catch was 462 kg.

Nothing has been tried in a browser other than Chromium, or on a real GPU.

## The fine rules
### The map
An orange ring marks a pond that will be cut off before the next rain. Silver trails show this season's routes, and the top bar recalls those of the other seasons that have begun. The caption gives the numbers of the pond or route that's pointed at, and says what a click would do. Tab reaches all that a pointer does, and keeps it in view.

Zoom in to see the eels in a trap, and then drag the map. When a zoom or a drag moves the map under a still mouse, the caption and the highlight go to whatever is under it now. When the window is resized, they let go until the mouse or its wheel moves.

### Building
Stone is limited, and comes back when something is removed. A mouse, a pen and the keyboard act at once, and no gesture builds but a click or a second tap.

A finger's first tap only chooses a route, and the caption says what the tool would do there. A second tap anywhere on that route does just that. The choice outlasts a change of tool or setting, a resize, and a tap on the caption, which does nothing unless the chosen route is under the finger. It ends with a tap elsewhere on the map, a drag, a zoom, an undo, a new start or an accepted copy, or when a mouse or Tab comes to a pond or a route.

For half a second after a dialog closes, no click or tap changes a route, on the map or by Undo. So a double click on a dialog's button builds nothing behind it. A press counts from when it began, and the browser's file chooser counts as a dialog. A tap can still choose a route, and the keyboard isn't held up.

### Undo
Undo is the button in Build, or Ctrl+Z or Cmd+Z while no dialog is open. It works once, at any pace and however long ago the job was done, and there's no redo. It leaves the pace as it is. A reload, Start again or accepting a copy leaves nothing to undo.

Once time has moved, Undo can only come near a trap's old catch. The eels that the job freed go back in from wherever they're swimming, while there's room. Those that have reached the sea, the camp or another trap stay there. Eels that the trap has caught since stay in it, unless its old weave lets them through, or the job was to set it.

### Time and the challenges
A year takes two minutes, or twenty seconds on Fast, and longer at under four frames a second. Some years are wet, and one in seven is a drought. If too few silver eels reach the sea, fewer young come back. A challenge's catch is judged when the year ends, by the yearbook's numbers.

| Challenge | It's met when |
|-|-|
| Moon Pond | The day's count has 100 eels or more in it. |
| 600 kg | A finished year has 600 kg or more, and no young taken. |
| A whole Dry | A year has ended in which every pond had an open exit at every moment of the Dry, though not always the same one. What's built and removed within one pause doesn't count. |
| The detour | The Rains are over, a wall stood above the water at Tea-tree Lagoon's mouth all through them, and 200 silver eels or more have left by other mouths this year. So the wall has to go up before the year begins. |
| A drought's whole Dry | A whole Dry, as above, was that of year 4, 11, 18 and so on. |
| Three years | Each of the last three finished years has 450 kg or more, no young taken, and 300 silver eels or more to sea. |

### Coming back
The browser keeps the wetland and the group's name, but not the tool or the zoom. They're kept as the page opens, after each job or undo, on pausing, when a challenge is met, and about every four seconds while time passes. A return visit is paused, and says which year and season it is. Start again replaces what's kept, and clears the name. If what's kept can't be read, the page says so and begins afresh.

A browser keeps one wetland, which is that of the tab that was opened last. An older tab can still be played, but is never saved again, even once the newer tab is closed. There, and while the browser won't store anything, the panel says that the wetland isn't being saved. The browser asks before the page is left only while the panel says so, and a job has been done on any visit since the start. Every job that wasn't refused counts, even one that changed nothing or was undone.

### Copies
A copy is a file to hand in or to hand out. "Save a copy", at the foot of the panel, asks for the group's name, of up to 30 characters, and downloads a file such as Blue-Herons-year-3.eels. The Yearbook shows the name as it was typed. "Open a copy" checks a file before it asks to replace the wetland. It refuses one that isn't a copy, is cut short or breaks a rule.

To compare plans, open the same copy, and do the jobs before time moves. The same jobs in the same order give the same numbers for each finished year, and the same challenges by its end, whatever the pace, the frame rate, the pauses and the reloads.

### Screens
The page is tested in windows from 320 by 600 and 568 by 320 up. On an upright phone or tablet, the map takes the whole width, with the panel below it. In a wide window, or on a phone held sideways, the panel is beside the map. On a small map, a marked pond's label is orange but has just its name, and a line at the head of the panel says what orange means, without covering a pond or a label.

Messages show below the top bar, and never cover its buttons. Every dialog opens with its heading in view, and Tab reaches both commands for copies. With a mouse, the map fills upright windows from 761 to 1,200 pixels wide. Every label fits in windows from 320 to 1,400 pixels wide and at least 600 high, and in sideways ones from 568 by 320 to 932 by 560.

## Limits
The wetland is simpler than a real one.
- All of the ponds share one water level, so a wall stops eels but doesn't dam water. An exit that's level with the water is open.
- A pond is cut off when all of its own exits are closed, for the marks and the challenges alike. It needn't have a way to the sea. Eels in a pond that's cut off grow slowly, and none dies.
- No young arrive while 5,000 eels are swimming.
- A channel can be filled in with eels in it, and they finish their swim over land.

The controls have some rough edges.
- A double click with Remove is two jobs, and only the second can be undone.
- Taking a job back with Remove or another job, even within one pause, can change later years' numbers. Use Undo when comparing plans.
- In the half second after a dialog closes, the caption still says "Click to", though a click does nothing.
- A message isn't a dialog, so a click just after dismissing one builds as usual, even if it's half of a double click.
- A touch screen's larger buttons leave the map less room. On one as small as 568 by 320, two labels overlap, and a third message runs off the bottom.

What's saved can be lost or altered.
- A browser that crashes may lose up to a minute of what it was given to keep. Clearing its data loses the wetland, and a paused page doesn't notice. A copy is the safe way to keep a wetland.
- **A copy isn't proof against cheating.** Someone who edits the file can change the name, the ticks or the catch, so long as the wetland still keeps its rules.

## For programmers
The code is in site/src. Start with life/world.stet and draw/scene.stet.
- rules/ has the water, the works and the stock of eels, and life/ runs them through the years. Those two have nearly all of the claims.
- life/lesson.stet has what's saved, and life/soundness.stet checks it. saved/ records its layout, so run `stet accept` after changing that.
- draw/ has the shaders, and page/ has the controls. There, game.stet holds the lesson, keeping.stet saves it, and pointing.stet says what a click or a tap means.
- The page's tests share playing.tests and looking.tests, and rules/places.tests names the routes that tests work on. first_lesson.tests follows the lesson above.

A change has to pass `stet prove --thorough` and `stet test --thorough --scripts`. The spec functions, the numbers in the claims, `pixel_of` and the tests' models, such as life/audit.tests, repeat the code on purpose. Keep each apart from the code that it checks.

Measured by hand in Chromium, a wetland that had run for 100 years opened in about 0.2 seconds. A timed save took about 6 ms of one frame and 8 of another.

The page uses Stet's look, icons, dialog, toasts, shortcuts, data_table and uploads' file button. It uses zoomable's rules and buttons, with gestures, but not its frame, because the map has to be redrawn sharp at each zoom and fill a window of any shape. It leaves out tooltips, since ponds and routes are places on a canvas and get a caption instead, and extra/undo, which would bring back the whole wetland and so turn back time. It leaves out storage's slots, which make every tab the same, where here the newest tab alone may save.

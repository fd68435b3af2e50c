# Channels for Eels

An invented wetland for a classroom, drawn in the browser by WebGPU. Seasonal water opens and closes the links between eleven ponds, where some three thousand eels arrive young, grow, and leave for the sea. The aim is to take large eels while the young pass through.

It's inspired by the ancient eel farming of the Gunditjmara people, at Budj Bim in south-western Victoria, Australia. The map, its names and its numbers are all made up, and it doesn't speak for them.

**For teachers:**
- **Away from the computer that serves it, the page needs https.** Over plain http it says that the browser has no WebGPU, and another browser won't help.
- The About text on Budj Bim hasn't been checked against a source, so check it before you teach from it.

To try it on your own computer:

    stet run    # serves it at http://127.0.0.1:8080

## What you can do
- **Build.** Choose a tool, and click a route or reach it with Tab. Cut a channel at the height you choose, put a low wall across one, or set a basket trap and choose its weave. Stone is limited, and comes back when you remove something.
- **Undo.** The button in Build, or Ctrl+Z or Cmd+Z while no dialog is open, puts the last job's route back as it was just before, with the stone. It works once, at any pace and however long ago the job was done, and there's no redo. A job that was refused or changed nothing doesn't count. A reload, Start again or accepting a copy leaves nothing to undo. The date, the pace, the yearbook and the ticks stay, and so does a spoiled Dry or Rains. A job that's undone before time moves changes no year's numbers.
- **On a touch screen,** a finger's first tap only chooses a route, and the caption says what the tool would do there. A second tap anywhere on that route does just that. The choice outlasts a change of tool or setting, and a tap on the caption, which does nothing unless the chosen route is under the finger. It ends with a tap elsewhere on the map, a drag, a zoom, an undo or a new start, or when a mouse or Tab comes to a pond or a route. A mouse, a pen and the keyboard act at once.
- **Just after a dialog closes,** for half a second, a click or a tap changes no route, on the map or by Undo, whatever the caption offers. So a double click on a dialog's button builds nothing behind it. A press counts from when it began, and the browser's file chooser counts as a dialog. A tap can still choose a route, and the keyboard acts at once.
- **Read the map.** An orange ring marks a pond that will be cut off before the next rain. Silver trails show this season's routes, and the top bar recalls the other seasons'. Point at a pond or a route for its numbers, or reach it with Tab. Zoom in to see the eels in a trap, and then drag the map, or let it follow Tab. When a zoom or a drag moves the map under a still mouse, the caption and the highlight go to whatever is under it now. When the window is resized, they let go until the mouse or its wheel moves.
- **Play on.** A year takes two minutes, or twenty seconds on Fast. Some are wet and one in seven is a drought. If too few silver eels reach the sea, fewer young come back. There are six challenges, and a yearbook to compare years by. A challenge's catch is judged when the year ends, by the yearbook's numbers.
- **Come back.** The browser keeps the wetland and the group's name, but not the tool or the zoom. It's kept as the page opens, after each job or undo, on pausing, when a challenge is met, and about every four seconds while time passes. A return visit is paused, and says which year and season it is. Start again replaces what's kept, and clears the name. If what's kept can't be read, the page says so and begins afresh.
- **Hand it in, or hand it out.** "Save a copy", at the foot of the panel, asks for the group's name, of up to 30 characters, and downloads a file such as Blue-Herons-year-3.eels. The Yearbook shows the name as it was typed. "Open a copy" checks a file, and asks before it replaces the wetland. It refuses one that isn't a copy, is cut short or breaks a rule of the wetland.
- **Compare plans.** Open the same copy, and do the same jobs in the same order before time moves. Each finished year's numbers, and the challenges met by its end, are then the same, whatever the pace, the frame rate, the pauses and the reloads.

On an upright phone or tablet, the map takes the whole width, with the panel below it. In a wide window, or on a phone held sideways, the panel is beside the map. On a small map, a marked pond's label is orange but has just its name, and a line at the head of the panel says what orange means. Messages show below the top bar, and never cover its buttons. About and the Yearbook open at their headings, in any window.

## Its limits
- All of the ponds share one water level, so a wall stops eels but doesn't dam water. An exit that's level with the water is open.
- A pond is cut off when all of its own exits are closed, for the marks and the challenges alike. It needn't have a way to the sea. Eels in a pond that's cut off grow slowly, and none dies.
- No young arrive while 5,000 eels are swimming.
- A double click with Remove is two jobs, and only the second can be undone.
- Taking a job back with Remove or another job, even within one pause, can change later years' numbers. Undo, before time moves, doesn't.
- A channel can be filled in with eels in it, and they finish their swim over land. None is lost.
- Once time has moved, Undo can only come near a trap's old catch. The eels that the job freed go back in from wherever they're swimming, while there's room. Those that have reached the sea, the camp or another trap stay there. Eels that the trap has caught since stay in it, unless its old weave lets them through, or the job was to set it.
- A browser keeps one wetland, which is that of the tab that was opened last. An older tab can still be played, but never overwrites it, even once the newer tab is closed. There, and while the browser won't store anything, the panel says that the wetland isn't being saved. Leaving the page asks first only while it says so and something has been built, on any visit since the start, even if it was undone.
- A browser that crashes may lose up to a minute of what it was given to keep, and clearing its data loses the wetland. A paused page doesn't notice that the browser's data has been cleared. A copy is the safe way to keep a wetland.
- On a touch screen as small as 568 by 320, two labels overlap, and a third message runs off the bottom.
- **A copy isn't proof against cheating.** Someone who edits the file can change the name, the ticks or the catch, so long as the wetland still keeps its rules.

## The rules that it keeps
These are proved, mostly in site/src/rules and site/src/life, and each says where its proof stops. They share one gap: it's only tested that a click or a key leads to the right rule, and that the page shows the answer rightly, in words and in the picture.
- **Every eel that enters is swimming, caught or gone to sea.** An eel is caught if it's in a trap or has been carried to the camp. The three counts always add up to the number that entered, and each eel is always in just one place. Swimming or feeding never shrinks an eel or turns it into another.
- **A trap never holds an eel smaller than its weave,** even after the weave is changed. An eel that meets a trap, in a creek or a cut channel, is held exactly when it's at least as thick as the gaps and there's room. Gaps of 25 mm or more hold no young eel, and no trap stands on dry land. That an eel meets the traps on its way is only tested.
- **A pond is marked as cut off only if every exit lies above the coming low water.** If nobody builds meanwhile, a marked pond has no way out on the last day before the rain, and an unmarked one has a way out on every day after the Rains. The map asks for rings round just this year's marked ponds.
- **Stone is never made, lost or overspent,** and a load does ten centimetres of digging or wall. A bed or a wall ends up at the height that was chosen, and work on one route changes no other channel.
- **A job that the heights and the stone allow is never refused,** whatever the date. A channel is refused only if it's above its creek's bed, or stone is short. A wall is refused only if there's no channel, it's no higher than the bed, or stone is short. A trap is refused only if there's no channel, and removing never is. A job that isn't refused is done, and one that is changes nothing. Which reason is given is only tested.
- **A job that changes no bed, wall or trap leaves the wetland just as it was,** down to each eel and the luck that's to come, whenever it's done. So it changes no year's numbers.
- **A job that's undone at once leaves the wetland just as it was,** down to each eel and the luck that's to come. Only a tick that it earned stays. The job to undo is the last that changed a bed, a wall or a trap. It's only tested that the same holds after waiting in a pause, and that a tick changes no numbers.
- **Undo changes no other route's works, and never turns back time.** Once time has moved, this is only partly proved. Putting a route back is proved to restore its bed, its wall, its weave and the stone. It leaves alone the other routes' works, the clock, the yearbook, a spoiled season and the ticks, and brings no eel back from the camp or the sea. It's only tested that a late Undo does just that and nothing else, and that each trap ends up with the right eels.
- **Pace and frame rate never change what happens to the eels.** Time passes in equal steps, and the same number of steps gives the same wetland, however they're shared among the frames. That a year takes two minutes, and that the eels glide between steps, are only tested.
- **No file, and nothing kept in the browser, can bring in a wetland that breaks the rules here** about the eels, the traps, the stone and the yearbook's totals. A saved wetland also has to pass the checks in life/soundness.stet, such as that each eel is in its pond or on a route, and that the date agrees with the clock. That those checks are right is only tested.
- **An older tab never overwrites or removes a newer tab's wetland,** and a copy replaces the wetland only after a question has been accepted. Telling which tab is newer, and opening the newest one's wetland on a visit, are only tested.
- **The yearbook has a page for each finished year, and its eels taken add up to those at the camp.** An eel that reaches the sea counts under "Silver to sea" exactly when it's silver. The kilograms, the young taken, the young that arrive, and which year an eel is entered under are only tested.
- **Each challenge is met exactly when the wetland's own numbers say so,** as below. As time passes, just the challenges that are met get ticked, and none is unticked. A pond that's cut off while time passes in the Dry spoils that Dry, and each year starts afresh. Counting the kilograms, the young taken and the eels in Moon Pond is only tested.

| Challenge | Is met when |
|-|-|
| Moon Pond | the day's count has 100 eels or more in it |
| 600 kg | a finished year has 600 kg or more, and no young taken |
| A whole Dry | a year has ended in which every pond had an open exit at every moment of the Dry, though not always the same one. What's built and removed within one pause doesn't count |
| The detour | the Rains are over, a wall stood above the water at Tea-tree Lagoon's mouth all through them, and 200 silver eels or more have left by other mouths this year. So the wall has to go up before the year begins |
| A drought's whole Dry | a whole Dry, as above, was that of year 4, 11, 18 and so on |
| Three years | each of the last three finished years has 450 kg or more, no young taken, and 300 silver eels or more to sea |

The proofs are about calls that return, and they trust Stet's models of the page and the GPU. An index or a range that isn't proved safe is checked as the page runs.

These are only tested:
- How eels move: that they set out only by open channels, meet the traps on their way, turn back at a closed channel, and leave only at the sea. life/audit.tests follows every eel through each step of four years, three times, while a student builds at random, and works out the trails and the yearbook again.
- That eels stay in the water of their ponds, even in a drought, that they grow slowly in a crowd or when cut off, and that fewer young come after a year of few spawners.
- That each challenge can be met with the stone that there is.
- That no challenge is met by just watching. The tests watch for 30 years. Outside them, the wetland has been left for 140. It met no challenge, and its best catch was 462 kg.
- **That a wetland that's brought back is the one that was saved, and goes on exactly as it would have.** It's proved that the works and the stock of eels lose nothing in the form that they're saved in, but not that the whole reads back. life/lesson.tests saves and brings back a wetland after every frame of five years, three times, while a student builds at random, and compares each eel with one that was never saved. It also tries 40 ways of altering a copy, and damaged bytes.
- That a wetland can still be saved and opened after an undo, however late. life/undo.tests undoes jobs at random for twelve years, and works out each trap's catch again. A copy from before Undo is checked byte for byte.
- That the button and the keys undo when they should, and that no message covers a button of the top bar, in windows from 320 by 600 and 568 by 320 up.
- That the page keeps the wetland when it should, and warns when it can't. page/keeping.tests has three tabs play at once.
- That one copy and one plan give the same four years in Chromium, at each pace and with pauses and reloads, as they do outside a browser. No other browser has been tried.
- That every dialog opens with its heading in view, in windows from 320 by 600 and 568 by 320 up.
- That Tab reaches both commands for copies, in windows from 320 by 600 and 568 by 320 up.
- That the map fills upright windows from 761 to 1,200 pixels wide, and that every pond's label fits in windows from 320 to 1,400 pixels wide and at least 600 high, and in sideways ones from 568 by 320 to 932 by 560. Those windows have a mouse, and a touch screen's larger buttons leave the map less room.
- That wherever the labels have only names, the line about orange is in view and covers no pond or label.
- That a finger never changes a route until the caption has said what the tap will do. page/map.tests mixes taps, clicks, gestures and tools at random, beside a model that only the caption's words can change.
- That while the caption follows the mouse, a click does what it says, however the map has moved.
- That a tap on the caption leaves a finger's choice alone, on three sizes of phone.
- That no click or tap changes a route for half a second after a dialog closes. page/dialogs.tests tries each dialog, closed in each way.
- That only a click or a second tap builds, and that Tab reaches all that a pointer does and keeps it in view.
- That the picture and the words match the rules. Tests look at the pixels of the water, eels, stones, baskets, trails and rings, on a GPU that's drawn in software. They look at the rings in each of the four kinds of year. It hasn't been tried on a real GPU.

Measured by hand in Chromium, a wetland that had run for 100 years opened in about 0.2 seconds. A timed save took about 6 ms of one frame and 8 of another.

## The code
In site/src, rules/ has most of what's proved, life/ moves the eels through the years, draw/ has the shaders, and page/ has the controls. Start with life/world.stet and draw/scene.stet. life/lesson.stet has what's saved, and saved/ records its layout, so run `stet accept` after changing that.

The page uses Stet's look, icons, dialog, toasts, shortcuts, data_table and uploads' file button. It uses zoomable's rules and buttons, with gestures, but not its frame, because the map has to be redrawn sharp at each zoom and fill a window of any shape. It leaves out tooltips, since ponds and routes are places on a canvas and get a caption instead, and extra/undo, which would bring back the whole wetland and so turn back time. It leaves out storage's slots, which make every tab the same, where here the newest tab alone may save.

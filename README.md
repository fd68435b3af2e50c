# Channels for Eels

An invented wetland for a classroom, drawn in the browser by WebGPU. Seasonal water opens and closes the links between eleven ponds, where some three thousand eels arrive young, grow, and leave for the sea. The aim is to take large eels while the young pass through.

It's inspired by the ancient eel farming of the Gunditjmara people, at Budj Bim in south-western Victoria, Australia. The map, its names and its numbers are all made up, and it doesn't speak for them.

    stet run    # serves it at http://127.0.0.1:8080

## What you can do
- **Build.** Choose a tool, and click a route or reach it with Tab. Cut a channel at the height you choose, put a low wall across one, or set a basket trap and choose its weave. Stone is limited, and comes back when you remove something.
- **Read the map.** An orange ring marks a pond that will be cut off before the next rain. Silver trails show this season's routes, and the top bar recalls the other seasons'. Point at a pond or a route for its numbers, and zoom in to see the eels in a trap.
- **Play on.** A year takes two minutes, or twenty seconds on Fast. Some are wet and one in seven is a drought. If too few silver eels reach the sea, fewer young come back. There are six challenges, and a yearbook to compare years by.

All of the ponds share one water level, so a wall stops eels but doesn't dam water. An exit that's level with the water is open. Two ponds that are linked only to each other aren't marked. Eels in a pond that's cut off grow slowly, and none dies. Nothing is saved, so a reload starts again.

## The rules that it keeps
These are proved, in site/src/rules:
- **Every eel that enters is swimming, caught or gone to sea.** The three counts always add up to the number that entered. An eel is caught if it's in a trap or has been carried to the camp.
- **A trap never holds an eel smaller than its weave,** even after the weave is changed. An eel that meets a trap is held exactly when it's at least as thick as the gaps and there's room. Gaps of 25 mm or more hold no young eel.
- **A pond is marked as cut off only if every exit lies above the coming low water.** If nobody builds meanwhile, a marked pond has no way out on the last day before the rain, and an unmarked one has a way out on every day after the Rains.
- Stone is never made, lost or overspent, and a channel or wall that's refused changes nothing.

These are only tested:
- That it's the same eels that go from one count to another, and not just the same number.
- How eels move: that they meet the traps on their way, turn back at a closed channel, and stay in the water of their ponds. Also their growth, the trails and the yearbook.
- That each challenge can be met, and none by just watching.
- That the picture and the words match the rules. Tests look at the pixels of the water, eels, stones, baskets, trails and rings, on a GPU that's drawn in software. It hasn't been tried on a real one.

## The code
In site/src, rules/ has what's proved, life/ moves the eels through the years, draw/ has the shaders, and page/ has the controls. Start with life/world.stet and draw/scene.stet.

The page uses Stet's look, icons, dialog, toasts and data_table. It uses zoomable's rules and buttons, with gestures, but not its frame, because the map has to be redrawn sharp at each zoom and fill a window of any shape. It leaves out tooltips, since ponds and routes are places on a canvas and get a caption instead, and shortcuts, since Tab reaches every control.

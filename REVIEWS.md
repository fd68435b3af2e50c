# Reviews

## 2027-01-08, at 0ef509b
Two small bugs. I found no lost eel, panic or unreadable save, and no break in SPEC.md's three rules.

### What I tried
- **The rules.** Eight runs of 25 years, with jobs and undos at random, asking after each frame whether the wetland could be opened again. Also 30 years with both mouths walled, and 40 left alone.
- **The built page, in Chromium.** Undo by its button and keys, with Caps Lock, with Russian and Greek layouts, and in dialogs. The same copy opened twice, copies with a flipped bit, and odd names, such as Hindi, emoji, markup and a lone surrogate. Two tabs, the Back button, and blocked or cleared storage. Sorting a 12-year Yearbook while time runs, and touch screens of 15 sizes.
- **Not tried:** another browser, or a real phone or GPU.

### Bugs
**1. A click that builds nothing can change every year's numbers, and Undo can't take it back.**
- Input: take a copy of the untouched wetland at step 339, which is day 127, in year 1's Flood. In a test, that's `World.for_class()` and then `advance(26.875)`. Open it, and set a 45 mm trap in Great Swamp to Tea-tree Lagoon, which already has one. Undo stays greyed out. Run until year 4 begins.
- Right answer: catches of 139, 248 and 169 kg, as when the copy is opened and left alone. The works are the same, and README.md says that a job that changed nothing doesn't count. Even a real job changes no year's numbers if it's undone at once, so that groups can compare plans.
- What it did: 153, 245 and 182 kg, with 79 eels taken in year 1 and not 74, and no warning.
- It's rare. Of the first 400 steps, the click made a difference at 339 and 350.

**2. On a small phone held sideways, one label covers another, and a message runs off the screen.**
- Input: open the page at 568 by 320, on a touch screen. Then do a job and undo it, three times within five seconds.
- Right answer: the labels are apart and the messages are in view, as they are with a mouse. README.md gives 568 by 320 as a size at which every label fits, and a screen of that size is a phone's.
- What it did: Sedge Hollow's label overlaps the next by 7 pixels, so that one reads "ea-tree Lagoon". The third message ends 41 pixels below the window. The labels were apart in the other 14 sizes.

### For the owner to decide
Each of these is allowed by README.md, and I saw each happen.
- **Undo can say that it worked, though the whole catch is gone.** Set a 40 mm trap in Tea-tree Lagoon to the sea, and let it catch 8 eels. Remove it on Play, and press Ctrl+Z under two seconds later. The trap comes back empty, since its eels have reached the sea. The page says only "Undid the last job on Tea-tree Lagoon to the sea." Should it say that eels were lost?
- **A double click with Remove is two jobs, and only the second can be undone.** Set a trap in Reed Pond to Tea-tree Lagoon, and double-click it with Remove. The trap and the channel both go, and Undo brings back just the channel. Should that count as one slip?
- **A second tab stops the first from being saved, even once it's closed.** Open one and close it, and then cut Moon Pond to Heron Pool in the first. That warns, and asks before a reload, but the reload loses the channel. Should a tab that's left alone be able to save again?
- **A paused page doesn't notice that the browser's data has been cleared.** It shows no warning, and a reload loses the wetland without asking. Should it save again, or warn?

## 2027-01-08, again, at 331c4c2
Three bugs, all in the page's controls, of which the first matters most. I found no lost eel, panic or lost save, and no break in SPEC.md's three rules. The code hasn't changed since the review above, and I didn't try its findings again.

### What I tried
- **The built page, in Chromium.** Double clicks on the dialogs' buttons, a held Enter, a drag that ends off the map, and the wheel under a still pointer. Two fingers, and long and cancelled touches. Taps on the routes, and four of the dialogs, on touch screens of nine sizes. At the two smallest, a tap on the middle of Swan Reach to the sea goes to the "Zoom in" button beside it.
- **Hard conditions.** The page came through a crash of the GPU's process, and the browser's being quit and restarted. Eight years on Fast with the Yearbook open kept the heap under 9 MB. With the processor slowed six times, Fast ran at 35 frames a second, not counting the drawing.
- **The rules.** 500 years left alone, which met no challenge, with a best catch of 470 kg. Also 60 years that filled the wetland to 5,000 eels. Both wetlands could be saved and opened. Also eight years with one 40 mm trap, in each of the 12 creeks.
- **Not tried:** another browser, a screen reader, or a real phone or GPU.

### Bugs
**1. A double click on a dialog's button also builds on the map behind it.**
- Input: at 1366 by 768, on a first visit, pause and cut Moon Pond to Heron Pool to 40 cm. Choose "Save a copy", and double-click "Save", with 150 ms between the clicks.
- Right answer: a copy is saved, there are still 65 loads, and Undo takes back the Moon Pond channel. Nobody pointed at another route, and TICKET.md says that saving a copy doesn't affect Undo.
- What it did: it saved the copy, and then cut Heron Pool to Duck Hole, with no message. That left 49 loads. Undo took back the stray channel, and the Moon Pond one could no longer be undone.
- "Replace" does the same to a copy that has just been opened: one with 81 loads shows 65, and is kept so. That spoils a comparison of plans. With the stray channel, the starting wetland gives 159, 306 and 186 kg in place of 139, 248 and 169.
- It depends on what's behind the button. "Replace" built in four of seven window sizes, "Clear the wetland" in four of five, "Save" in three of five, and About's "Close" in two of five.

**2. After a zoom by the wheel, the caption can name one route while a click works on another.**
- Input: at 1366 by 768, pause, press "Zoom in" once, and choose Trap. Point at the middle of Great Swamp to Tea-tree Lagoon. Without moving the pointer, scroll out until the whole map shows, and click.
- Right answer: the caption names the route that's under the pointer, and the click does what it says. README.md says to point at a route for its numbers.
- What it did: a second and a half after the zoom, the caption still read "Great Swamp to Tea-tree Lagoon … Click to set a trap with 40 mm gaps." The click set a trap in Reed Pond to Tea-tree Lagoon.

**3. On a phone, About opens at its end, past the credit to the Gunditjmara.**
- Input: tap About, on a touch screen of 667 by 375 or 360 by 640.
- Right answer: it opens at its heading, "With credit to the Gunditjmara people". That credit is what it's for, and SPEC.md asks for it.
- What it did: it opened scrolled to the bottom. At 667 by 375, it seems to begin at "A year in this wetland", and nothing in view names the Gunditjmara. At 360 by 640, the heading and the paragraph on their eel farming are out of view. It opened scrolled at all seven phone sizes, and at neither tablet size.

### For the owner to decide
I saw each of these happen.
- **On a phone, a tap on the words "Tap again" goes to a route that they hide.** At 667 by 375 or 390 by 664, tap Moon Pond to Heron Pool, and then the start of the caption's "Tap again to cut it to 40 cm". That chooses Sedge Hollow to the sea, and another tap there cuts it. The caption does name the new route, but the rest of its words are the same. Should a tap on the caption do nothing?
- **One click meets the last challenge, which is meant to be the hardest.** At the start, set a trap in Swan Reach to the sea, at the tool's own 40 mm, and just watch. "For three years running" is met by the end of year 8. The same trap in Tea-tree Lagoon to the sea meets the 600 kg one, with 638 kg in year 4. Should they take more thought?
- **A full wetland turns the young away, and nothing says so.** Remove the trap. In each Rains, wall both mouths once 290 silver eels are out, and open them for the Flood. The wetland fills to 5,000 eels, and in year 9 only 424 young arrive, though 465 silver eels got out the year before. The Yearbook gives too few silver eels as the only reason for that, and README.md has no such limit. Should either say so?
- **Over plain http, at any address but the computer's own, there's no picture.** A school might well serve it so. A browser offers WebGPU only to a secure page, but the page says "This browser has no WebGPU", which sends a teacher looking for another browser. Should the page or README.md say that it needs https?

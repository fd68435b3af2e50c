# Reviews

## 2027-01-08, at 0ef509b
Two small bugs. I found no lost eel, panic or unreadable save, and no break in SPEC.md's three rules.

### What I tried
- **The rules.** Eight runs of 25 years, with jobs and undos at random, asking after each frame whether the wetland could be opened again. Also 30 years with both mouths walled, and 40 left alone.
- **The built page, in Chromium.** Undo by its button and keys, with Caps Lock, with Russian and Greek layouts, and in dialogs. The same copy opened twice, copies with a flipped bit, and odd names, such as Hindi, emoji, markup and a lone surrogate. Two tabs, the Back button, and blocked or cleared storage. Sorting a 12-year Yearbook while time runs, and touch screens of 15 sizes.
- **Not tried:** another browser, or a real phone or GPU.

### Bugs
**1. A click that builds nothing can change every year's numbers, and Undo can't take it back.**
- Input: take a copy of the untouched wetland at step 339, which is day 127, in year 1's Flood. In a test, that's `World.for_class()` and then `advance(26.875)`. Open it, and set a 45 mm trap in Great Swamp to Tea-tree Lagoon, which already has one. Undo stays greyed out. Run until year 4 begins.
- Right answer: catches of 139, 248 and 169 kg, as when the copy is opened and left alone. The works are the same, and README.md says that a job that changed nothing doesn't count. Even a real job changes no year's numbers if it's undone at once, so that groups can compare plans.
- What it did: 153, 245 and 182 kg, with 79 eels taken in year 1 and not 74, and no warning.
- It's rare. Of the first 400 steps, the click made a difference at 339 and 350.

**2. On a small phone held sideways, one label covers another, and a message runs off the screen.**
- Input: open the page at 568 by 320, on a touch screen. Then do a job and undo it, three times within five seconds.
- Right answer: the labels are apart and the messages are in view, as they are with a mouse. README.md gives 568 by 320 as a size at which every label fits, and a screen of that size is a phone's.
- What it did: Sedge Hollow's label overlaps the next by 7 pixels, so that one reads "ea-tree Lagoon". The third message ends 41 pixels below the window. The labels were apart in the other 14 sizes.

### For the owner to decide
Each of these is allowed by README.md, and I saw each happen.
- **Undo can say that it worked, though the whole catch is gone.** Set a 40 mm trap in Tea-tree Lagoon to the sea, and let it catch 8 eels. Remove it on Play, and press Ctrl+Z under two seconds later. The trap comes back empty, since its eels have reached the sea. The page says only "Undid the last job on Tea-tree Lagoon to the sea." Should it say that eels were lost?
- **A double click with Remove is two jobs, and only the second can be undone.** Set a trap in Reed Pond to Tea-tree Lagoon, and double-click it with Remove. The trap and the channel both go, and Undo brings back just the channel. Should that count as one slip?
- **A second tab stops the first from being saved, even once it's closed.** Open one and close it, and then cut Moon Pond to Heron Pool in the first. That warns, and asks before a reload, but the reload loses the channel. Should a tab that's left alone be able to save again?
- **A paused page doesn't notice that the browser's data has been cleared.** It shows no warning, and a reload loses the wetland without asking. Should it save again, or warn?

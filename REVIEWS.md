# Reviews

## 2027-01-08, after the barge

I drove the served page in Chromium at 1280 by 800, by mouse, keys and touch. I tried barges full, short, heaped and off the map, and changing tools in mid-drag. I went back, removed, reloaded, used several tabs, and opened good, damaged and extreme files, and experiments of 15,000 parts and of 1,000 barges. Outside the page, I dammed the river with up to 90 barges. I also played 14 bays with random works, going back and removing, and each gave the same figures when replayed from its file. Nothing panicked, and the budgets that I added up were right.

Places are in the first bay, in cell widths east and south.

### Bugs, worst first

1. **A village that barges have raised high and dry is said to have drowned.**
   - **Input:** Pause at the start of Year 41, with no works. Press 20 times with the barge on Saltwick, at (51, 78), and play for half a year.
   - **Right answer:** Its marsh may die, since the ground is now about 1.5 m above the water. But it hasn't drowned, and the page shouldn't say so. Students are taught to answer drowning with mud, and too much mud is what emptied it.
   - **What it did:** Saltwick goes from 10 homes to 0. The map and the panel call it "drowned", and the news says "Saltwick has drowned. New marsh would bring its people back." The gauge there reads "Bare ground". With 16 barges, it's down to 2 homes a year later, and is called "gaining".
2. **The barge ticket's case 5 sends no barge, if "Undo" is the button.**
   - **Input:** Pause at the start of Year 11. Press with the barge at (70.5, 100.5), and drag on to (100, 100). Click Undo, point at (70.5, 100.5), and press the right arrow three times with Shift held.
   - **Right answer:** By the ticket, one work, with 57,890,122,808 L on the bed and the gauge at "Water, 2.7 m deep".
   - **What it did:** Nothing, though the barge's reach shows under the pointer. There's no work, the bed has 57,798,122,808 L, and the gauge reads 2.8 m. With Ctrl+Z in place of the button, the case comes out right.
3. **Changing tools in mid-drag doesn't start a new work, if it's to Measure and back.** This one is small.
   - **Input:** With Embank, press at (30, 90) and drag to (40, 90). Press M, drag on to (50, 90), press E, drag on to (60, 90), and let go.
   - **Right answer:** Two works, since README.md says that changing tools in the middle of a drag starts a new one.
   - **What it did:** It builds two separate walls, and lists one "Embankment". One Undo removes both.

### For the owner to decide

README.md names each of these gaps. I tried them, and they could hurt a student.

- **One slip can remove several works for good.** A double click on a row's × removed that work and the next. Holding Ctrl+Z for a second removed all five that were left. Removing can't be undone, and it doesn't ask.
- **An idle tab can replace newer works.** Draw a wall, open a second tab and leave it alone, and send four barges in the first. Close the first tab and then the second. The next visit has only the wall, and nothing warned of that.
- **A short or empty barge looks like a full one.** At the start of Year 11, barges to Saltwick, Oyster Bank and Last Light lay 92,000,000 L, then 68,933,880 L, and then nothing. Each is listed as "Barge", with no message. "Lost offshore" still shows 132,300,265 L, since the page doesn't say that it's sand.
- **A barge in the past thins a later one, also without a word.** Send one to Saltwick in Year 11, go back to Year 10, and send one to Oyster Bank. Saltwick's now lays 70,934,852 L in place of 92,000,000.
- **At the map's rim, a barge lays less than the ticket says.** At (80, 114.3), 76 cells are within five widths, and the bed gains 68,000,000 L. The other eight are on the grid's hidden edge.

## 2027-01-08, a second look

The code is as it was for the review above, so I looked where that one didn't: ponds and cuts, the map's colors, long runs, other bays, small screens, and keys in dialogs and menus.

Outside the page, I played 120 bays for six years and the first bay for 600. I tried thick dams, two and three walls in a row, a walled channel to the sea, cuts, and rings around each village, in the river and in a pond. In Chromium, I tried nine window sizes, drags off the map and back, opening one file six times, and leaving the page and coming back. Nothing panicked, and memory stopped growing after the second opening. In Year 112, the page's marsh, bed and loss offshore were exactly those of the native build. I had only a software GPU, and an emulated phone.

Places are in the first bay, in cell widths east and south.

### Bugs, worst first

1. **With a second wall below it, a pond stands above its own wall for years, and doesn't pour over.**
   - **Input:** Paused at the start of Year 1, embank from (1.5, 40) to (157.5, 40), and from (1.5, 60) to (157.5, 60). Play to Year 12.
   - **Right answer:** By README.md, a pond rises "until it pours over its wall and washes it out". So the upper wall should give way in Year 7, when the pond reaches its crest. It does if it's the only wall, or if the second is at 70.
   - **What it did:** The pond goes on rising. In Year 12 the map shows the wall standing almost whole, the gauge on it says "The river’s water lies still here", and Reedham is 2.0 m deep. Read outside the page, the pond is then 2.25 m above the sea, the crest with its silt 1.69 m, and the water just below the wall 0.93 m. From Year 7 through Year 12, no cell of the wall carries more than 48 L/s. It gives way in Year 13. With the second wall at 50, it holds until Year 10.
2. **The Soil map shows a barge's mud as sand, wherever it has no marsh.**
   - **Input:** Pause at the start of Year 41, with no works. Press eight times with the barge on the lagoon at (90, 25), and choose Soil.
   - **Right answer:** A barge brings only mud, so the new ground should be dark, toward the legend's "all mud". The marsh around it, under the same barges, does turn darker.
   - **What it did:** The new ground is pale cream, like the legend's "mostly sand". A heap that's too high for marsh stays pale. A year after 20 barges on Saltwick in Year 41, it has the hills' color under both Soil and Height, where the legend would make it dark green.
3. **On a small phone held sideways, the page can't be scrolled, and each try builds a wall.**
   - **Input:** Open the page on a touch screen of 667 by 331, or 640 by 360. Swipe up to reach the panel.
   - **Right answer:** The tools, Pause and Undo can be reached, as they can at 390 by 664 and at 844 by 340.
   - **What it did:** The map is taller than the screen, and no button shows. Four swipes scrolled nothing and made four embankments, even the one that began in the 8 px margin.
4. **"New bay" in a second tab erases the browser's lasting copy of the first tab's works.** It takes a crash to lose them.
   - **Input:** Pause, and draw a wall. Open a second tab, choose "New bay" and "Leave" there, and close it. Leave the first tab paused, and open a third.
   - **Right answer:** The third has the wall, since by README.md a new tab "takes up the last one that had works". The first tab still has it.
   - **What it did:** The third starts the first bay with no works. The first tab doesn't warn that its works aren't kept. When I crashed it, the next new tab had no wall either.

### For the owner to decide

README.md names each of these limits. I tried them, and they could teach a student the wrong thing. "The wall" is from (1.5, 40) to (157.5, 40), at the start of Year 1.

- **A ring doesn't save a village in a pond.** With the wall, and a square around Reedham from (108, 22) to (124, 36), Reedham has drowned by Year 9 and is 1.5 m deep. The guide says only that a ringed village "still sinks".
- **A wall goes on drowning the bay long after it has broken.** The wall gives way in Year 7. In Year 15, the water is still 0.97 m above the sea behind it, and 0.59 m on its seaward side. In Year 11, Heron Rest, which is outside it, has 10 homes against 13, and the marsh is 726 ha against 2,684.
- **Cutting a whole wall away hardly lets its pond out.** Cut along all of the wall at the start of Year 3. A year later the marsh has fallen further, to 1,308 ha against 1,838. Done that autumn, the cut lowers the highest water by only 5 cm in a year, from 0.75 m.

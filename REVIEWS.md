# Reviews

## 2027-01-08, after the barge

I drove the served page in Chromium at 1280 by 800, by mouse, keys and touch. I tried barges full, short, heaped and off the map, and changing tools in mid-drag. I went back, removed, reloaded, used several tabs, and opened good, damaged and extreme files, and experiments of 15,000 parts and of 1,000 barges. Outside the page, I dammed the river with up to 90 barges. I also played 14 bays with random works, going back and removing, and each gave the same figures when replayed from its file. Nothing panicked, and the budgets that I added up were right.

Places are in the first bay, in cell widths east and south.

### Bugs, worst first

1. **A village that barges have raised high and dry is said to have drowned.**
   - **Input:** Pause at the start of Year 41, with no works. Press 20 times with the barge on Saltwick, at (51, 78), and play for half a year.
   - **Right answer:** Its marsh may die, since the ground is now about 1.5 m above the water. But it hasn't drowned, and the page shouldn't say so. Students are taught to answer drowning with mud, and too much mud is what emptied it.
   - **What it did:** Saltwick goes from 10 homes to 0. The map and the panel call it "drowned", and the news says "Saltwick has drowned. New marsh would bring its people back." The gauge there reads "Bare ground". With 16 barges, it's down to 2 homes a year later, and is called "gaining".
2. **The barge ticket's case 5 sends no barge, if "Undo" is the button.**
   - **Input:** Pause at the start of Year 11. Press with the barge at (70.5, 100.5), and drag on to (100, 100). Click Undo, point at (70.5, 100.5), and press the right arrow three times with Shift held.
   - **Right answer:** By the ticket, one work, with 57,890,122,808 L on the bed and the gauge at "Water, 2.7 m deep".
   - **What it did:** Nothing, though the barge's reach shows under the pointer. There's no work, the bed has 57,798,122,808 L, and the gauge reads 2.8 m. With Ctrl+Z in place of the button, the case comes out right.
3. **Changing tools in mid-drag doesn't start a new work, if it's to Measure and back.** This one is small.
   - **Input:** With Embank, press at (30, 90) and drag to (40, 90). Press M, drag on to (50, 90), press E, drag on to (60, 90), and let go.
   - **Right answer:** Two works, since README.md says that changing tools in the middle of a drag starts a new one.
   - **What it did:** It builds two separate walls, and lists one "Embankment". One Undo removes both.

### For the owner to decide

README.md names each of these gaps. I tried them, and they could hurt a student.

- **One slip can remove several works for good.** A double click on a row's × removed that work and the next. Holding Ctrl+Z for a second removed all five that were left. Removing can't be undone, and it doesn't ask.
- **An idle tab can replace newer works.** Draw a wall, open a second tab and leave it alone, and send four barges in the first. Close the first tab and then the second. The next visit has only the wall, and nothing warned of that.
- **A short or empty barge looks like a full one.** At the start of Year 11, barges to Saltwick, Oyster Bank and Last Light lay 92,000,000 L, then 68,933,880 L, and then nothing. Each is listed as "Barge", with no message. "Lost offshore" still shows 132,300,265 L, since the page doesn't say that it's sand.
- **A barge in the past thins a later one, also without a word.** Send one to Saltwick in Year 11, go back to Year 10, and send one to Oyster Bank. Saltwick's now lays 70,934,852 L in place of 92,000,000.
- **At the map's rim, a barge lays less than the ticket says.** At (80, 114.3), 76 cells are within five widths, and the bed gains 68,000,000 L. The other eight are on the grid's hidden edge.

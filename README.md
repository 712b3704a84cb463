# A River's Many Mouths

This is a web page on which students of coasts guide a river. The river builds a branching delta in a shallow bay, chokes its own channels and breaks out to start new lobes, while the land that it abandons sinks. Five villages are sinking with it. You can try to send them sediment, and compare what happens with the same bay left alone.

It's a toy for seeing how a delta behaves, and its rates were tuned by eye. Water moves far more slowly than in life. The driftwood that slows old channels is put in by hand, as is a great flood every sixth year that may break a bank. Branches, bars and lobes come by themselves.

## Running an experiment

Run `stet run`, and open http://127.0.0.1:8080 in a browser that has WebGPU. A year takes eight seconds, or two at the fast pace.

Drag on the map with **Embank** to raise a wall, or with **Cut** to dig a channel. Press with **Barge** to unload mud that was lost offshore. Each drag or barge is a **work**, and an experiment is a bay's number and its works. Point anywhere to see how the flow divides there. The ground is colored by its age, or if you like by its soil or its height. The button "How a delta works" has a short lesson, and lists the keys.

This example asks whether a dam would help the villages by keeping the mud in the bay. It draws with the keyboard, so that your wall is exactly ours. Start in Bay 1 with no works, as a new private window does.

1. Choose **Go back**, and then year 1. The bay is paused at its start.
2. Choose **Measure**, and click on the map to give it the focus. Move the pointer off the map, and press E for Embank.
3. Hold Shift. Hold the left arrow until the tool, which starts in the middle, stops at the map's edge. Hold the right arrow until it stops at the other edge, and then let go of Shift.
4. Press F to play fast. Once Year 8 has begun, choose **Go back**, and then year 8.

The panel now shows "32 homes vs 59" and "579 ha vs 2,253" of marsh. The figures after "vs" are those of the bay left alone. The dam did keep the mud in, since only 7,145,103 L is lost offshore, against 157,007,298 L. But its pond has drowned Heron Rest and Reedham.

Press A to see the bay left alone, and again to return. **Save** makes a file to hand in, and **Undo** takes the wall away so that you can try something else.

## What is proved

These rules must always hold. They're proved for both the bay with works and the one left alone, with three gaps:

- The proofs stop short of the page. Turning presses and keys into works, reading an experiment back, and showing the right bay, cell, words and figures are only tested.
- They take as given the water's level and speed, where each cell is, and which cells are hills or valley. Working those out is only tested.
- It isn't proved that the bay never stops with an error. An index or a sum that the compiler can't show to be safe is checked as it runs.

**All sediment delivered is in the water, on the bed or counted as lost offshore.** That holds to the liter, for sand and for mud separately, and the budget's four figures are those amounts. What's delivered is the old marsh and all that the river has brought since. What's lost is what the water has carried to the grid's edge, less what barges have brought back. No tool delivers or loses anything, and an embankment doesn't move a liter. The liters of water add up too, though its level is worked out apart from them. How much the river brings is only tested.

**The flows leaving a fork add up exactly to the flow entering it,** for water, sand and mud. Every cell is a fork, which divides all that hasn't come to rest in a pond. Each open side passes its share to the neighbor on that side, to within a liter. Nothing leaves by a closed side, and if all are closed, the water waits. No side is open uphill or onto ground above the water, by the levels just before ponds rise. That the other sides do open, and how large their shares are, is only tested.

**Marsh grows only near the waterline,** from half a meter below the local water level to a meter above it. Anywhere else it steadily dies back. There's never any on an embankment, but it takes root on any other calm ground that has just surfaced. No tool can plant it. The marsh that a bay starts with is placed by the sea's level instead.

**The same bay and works give the same delta at the same moment,** with the same villages and history, however that moment was reached. Each part of a work happens at the moment it was drawn, in the order drawn. The bay left alone is identical to one in which nothing is ever built. Playing, going back and stopping change no work, and drawing adds only what was drawn, and nothing during a wait. Removing takes out just one work, and goes back to its start if it had begun.

**The bed under walled-in water never loses sediment to the river.** Water is walled in if the ground all around it is at least as high as it is. At the moment of a great flood, this is proved only for a ring of embankments and hills that already stood that high, since a flood may break a bank of sediment and dig on both sides of it. A flood's breach takes nothing from a hill or an embankment, and never has both its ends in walled-in water. Water can still wear a wall that it pours over, and a cut still digs in a pond.

**A barge raises only the ground within its reach, and lowers none.** It moves mud from offshore to the bed, to the liter, and leaves the sand and the marsh as they were. It reaches each cell whose center is within five cell widths, apart from the grid's edge, and lays 10 cm there, which is 1,000,000 L. If there isn't that much mud offshore for every cell in reach, the barge is **short**, and each has an even share in whole liters. Hills, embankments and the river's valley are skipped, and their shares stay offshore. The bay records each barge once, with exactly what it laid and whether it was short. That a listed barge does unload, and that its row gives its own record, are only tested.

**A village is called "too high" just when eight or more of its 14 lots are over a meter above the water,** whether mud or an embankment raised them. Otherwise it's called "drowned" just when it has no homes. That's true after every tick and every work.

**A tab whose works haven't changed never replaces or erases newer ones** in the browser's lasting copy. Works are to be kept there when they change, and whenever it has older ones or none. A tab erases only the works that it has just given up. That's proved of the rule that decides. When a tab asks it, and the storing itself, are only tested.

**No tool digs or raises a hill,** or moves the sediment on it, though a wall may stand on one.

**The gauge calls a wall a wall.** Ground that's neither wall nor marsh is called water just when it's below the water level. How much cover counts as marsh is only tested.

## What is only tested

- Sand drops nearer than mud does, new marsh rises, unfed ground sinks, and a flood breaks the thinner bank. In each of four bays, the river has three branches or more after six years, and thirty years later it has choked some and runs in new ones.
- Walls and cuts are made where they're drawn, to the right height or depth. A wall from hill to hill has no gap, a ring keeps the river out, and a cut draws sediment. Fresh sediment can be scoured wherever there's no wall.
- Behind generated walls, held water rises, comes to rest, builds up its bed and digs nothing. That's tried in new bays, in a grown delta's great flood, and for up to two and a half years. An opened pond falls, and a shut one keeps its water.
- In six bays, a wall has a gap within a year of being topped, and in the first, a dammed river finds the sea again. Behind two walls there, Reedham is never more than 1.7 m deep.
- A village gains when it's sent the river, drowns with its marsh, and is settled again.
- A barge's mud sinks, and can be scoured or cut. The river gets past a heap of it that's 6 m thick.
- The pointer that pressed last draws its own path and nothing else, and the arrow keys reach every cell.
- The page draws each kind of thing in its place, and tells the right news. It gives known figures to the liter, the example's among them, after comparing, going back, removing, reloading and opening a file.
- Old files open, and damaged ones are refused. In random sessions with three tabs, the newest works are always the ones kept.
- Over a century, the main channel swings widely, marsh that the river built drowns again, and the river gets past dams across a grown delta. Going back through a century with works finds it as it was. The two programs in slow/ check these, and the gate doesn't run them.

## The other rules

### Ground and villages

- The old marsh and islands count as sediment that was delivered before the first year. Embankments are rock and the bay's floor is hard clay, so neither is in the budget.
- The ground's age is counted from when its marsh last took root, so drowned marsh is colored as new when it comes back.
- Houses fall to ruin as their marsh dies, and people come back when it does.
- A village that's neither too high nor drowned is "gaining" while the ground within 900 m is rising, apart from any that a wall shuts off from it. Otherwise it's "sinking".
- The news is of the bay that's on the map, and says so if that's the one left alone. If a village's last family leaves while it's too high, the news says that it's too high for marsh.

### Tools

- Nothing can be built or unloaded in the river's valley, above the head of the bay. The ring of cells on the grid's edge, which the map doesn't show, is out of every tool's reach.
- Every wall's crest is 1.6 m above the sea. Once all its rock is cut or washed away, the ground is like any other.
- A cut stirs the sediment that it meets into the water, apart from what has sunk deep and packed hard, which stays on the lowered bed. What settles there afterward is loose, and sinks toward the cut's floor. A cut doesn't clear driftwood.
- A drag, or a run of arrow keys with Shift held, is one work even if it builds nothing. Drawing on with another tool starts a new work. Going back or removing a work ends the drag.
- The map shows the barge's reach while it's the chosen tool. A drag or a run of keys sends one barge, at once and where it began, and so does taking up the tool in mid-drag. Dragging on brings no more, even if that one couldn't be sent.
- Once a barge has unloaded, its row gives the liters that it laid in the bay with works, and says if it was short. With plenty of mud offshore, one on a hill lays 0 L and isn't short. Sending a short barge brings a message, but replaying one doesn't.

### Ponds

- Water that can't run downhill to the sea is held, whether it's walled in or in a dead end far from an opening. It scours nothing, and is drawn calm and cloudy.
- The river runs a little way into a pond and drops its sand there. Its mud counts as "In the water" until it settles over the whole pond.
- A pond rises, and may drown marsh and homes, until it gets around its wall, or pours over it and washes it out. Between two ponds, a wall wears only while the water falls more than 10 cm over it, so stumps are left until a current reaches them.

### Comparing, going back and removing

- Once there's a work, the panel pairs the homes, the marsh and what's lost offshore with those of the bay left alone. A switch puts that bay on the map, in the gauge, in the budget and in each village's word and bar. The pairs don't change, and the tools then build nothing.
- You can go back to the start of this year or an earlier one, and you arrive paused, with the works of that moment done. Later works are drawn faintly and happen again in their time, even if you draw in the past.
- Any work can be removed by its ×, and Undo removes the one that was drawn last. Neither can be undone. A held key removes only one, and a click on a × does nothing within 0.7 seconds of the last click on any ×. Every click on Undo counts.
- While the bay goes back or catches up, it shows its progress and tells no news. The wait can be stopped where it is, and choosing a pace makes the bay play on once it's over. During a wait, keeping, saving and removing all go by the moment that's waited for.

### Keeping

- Each tab keeps its own experiment, with or without works, and a reload brings it back at the same moment, paused. It asks first only if there are works that the browser can't keep.
- A new tab takes up the experiment whose works were changed last, or else starts Bay 1. Playing, reloading or closing a tab doesn't make its works any newer. So of two tabs that are closed, only one's works are kept.
- A tab gives up its works by "New bay", or by removing the last one, and the browser's copy of them goes too. Any other open tab that has works then puts its own there.
- Every file that the page has ever saved opens, in any browser. A file is refused as damaged if one of its barges unloads more than once, or along a line.

## Limits

- The Soil and Height maps color only marsh. A barge's bare mud looks like sand, and a tall heap like a hill.
- On a touch screen of 667 by 331 or 640 by 360, the panel can't be reached.
- The arrow keys work only while the map has the focus, which a click on Undo takes away.
- Changing to Measure and back in one drag leaves one embankment in the list, so one Undo removes both walls.
- A tab that the browser has put to sleep can only put its works back when it wakes. If "New bay" in another tab erases the browser's copy, a tab that's closed while still asleep loses its works. Sleeping tabs are untested.
- Making a bay takes about a second, and can't be stopped. Catching up after a reload or opening replays every year, and only while the tab is showing.
- Going back replays less than three years, or more for a year that's over a century behind the latest one played. A century of checkpoints takes about 240 MB with works, and half that without.
- About half of "Lost offshore" is sand in the first years, and no barge can bring that back.
- A pond rises about half a meter a year if it takes in the river's mouth and one village. A larger one is slower, so a wall around the whole bay can hold for well over ten years. Water and mud are shared over a pond at once, however far they have to go.
- Once there's a way out, even a trickle, the water that can run to it scours as a river again. "On the bed" can then fall for a year or two, and a gauge there can read more than the river brings.
- An opened pond takes years to fall, or tens of years by a narrow gap. Meanwhile it raises the bay outside, which can drown marsh there too.
- A ring of embankments keeps out the river and its mud, but not the water's level, which creeps up inside by about 17 cm in three years in a pond. No water is counted as entering.
- Since all crests are level, a pond that tops its own wall also tops a ring inside it. Behind a wall that's mended for ten years, the ground itself gets that high, and nothing more can be built on it.
- The gauge doesn't show the part of a flow that comes to rest in a pond. That's up to three tenths of a thin flow, and more of one that's too large for a channel.

## The code

    stet prove
    stet test
    stet build slow/century.stet && tmp/century    # these two take minutes
    stet build slow/going_back.stet && tmp/going_back

The program is in site/src.

- **rules/** is the world. Start with `Delta.step` in delta.stet, which is one tick, and `Act` in works.stet, which is one use of a tool. Floating-point physics only proposes how much should move, and ledger.stet and fork.stet move it, in whole liters.
- **world.stet** is one bay, and bays.stet pairs it with the one left alone.
- **lab.stet** runs an experiment (experiment.stet) on that pair, as Wasm, and history.stet says what they have to be at each moment.
- **session.stet** paces the lab, refreshes the page and tells what news.stet has to say. keeping.stet stores the experiment, by the rules in draft.stet.
- **draw/** has the shaders, and scene.stet puts them together.
- The rest is the page, starting at app.stet. grip.stet turns pointers and keys into lines, and hand.stet turns those into acts.

Each test is in the .tests file of its subject, and barges.tests has the page's tests of the barge. The page's tests share helpers.tests, and the rules' tests share rules/setups.tests.

The page uses Stet's look, icons, dialog, menus, tabs, toasts, tooltips, shortcuts and the file button of uploads. It leaves out extra/zoomable, whose drag pans where ours builds, and extra/data_table, since neither the villages nor the works need sorting or filtering. It also leaves out extra/undo, which restores earlier versions, where our Undo removes the last work that's still there.

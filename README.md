# A River's Many Mouths

A muddy river builds a branching delta in a shallow bay. It chokes its own channels, breaks its banks in a flood and starts new lobes, while the land that it abandons sinks. Five villages are sinking with it. A year takes eight seconds, or two at the fast pace.

Drag on the map to raise an **embankment** or **cut** an opening, and send a village sediment, or press to unload a **barge** of mud on it. Houses fall to ruin as their marsh drowns, and people come back when it does. Point anywhere to see how the flow divides there. The ground is colored by its age, or if you like by its soil or its height. The page's own guide lists the keys.

    stet run    # serves it at http://127.0.0.1:8080, for a browser that has WebGPU
    stet prove
    stet test
    stet build slow/century.stet && tmp/century    # these two take minutes
    stet build slow/going_back.stet && tmp/going_back

## The barge

The barge (B) brings back mud that was lost offshore. A full load lays 10 cm, which is 1,000,000 L, on each cell whose center is within five cell widths of the place chosen. Hills, embankments and the river's valley are skipped, and the other cells get no more for that. The map shows its reach while it's the chosen tool.

- A press is one barge, which unloads at once where it was pressed, and dragging on brings no more. So is a run of arrow keys with Shift held, where the run began, and so is taking up the tool in mid-drag, where the pointer was.
- The mud is then like any other on the bed. It sinks, and can be scoured or cut. Unloading plants no marsh and buries none.
- When too little mud has been lost, it lays a thinner layer, and is **short**. The mud that's offshore is divided evenly among all the cells in reach, in whole liters, and the shares of the skipped cells stay offshore. It never brings sand, which is about half of "Lost offshore" in the first years.
- Each barge is a work, like an embankment or a cut. Once it has unloaded, its row gives the liters that it laid, and says if it was short. Sending a short one also brings a message.

These must always hold:

- A barge raises only the ground within its reach, and lowers none.
- What it lays on the bed is taken from "Lost offshore", to the liter.
- A barge's row gives exactly what it laid, however that moment was reached.
- An experiment with no embankment gives the figures that it always has, and every file that the page has saved still opens.

These were decided:

- The ring of cells on the grid's edge, which the map doesn't show, is out of a barge's reach, as it is for the other tools. Mud there could never be cut.
- A barge is short when there isn't 1,000,000 L offshore for each cell in reach, skipped or not. So with plenty of mud, one on a hill lays 0 L and isn't short.
- Only sending brings the message. A barge that turns out short when its time comes again says so in its row alone. The rows are those of the bay with works, whichever bay is on the map.
- A barge that's sent during a wait, or in the bay left alone, is dropped. Dragging on afterward doesn't bring it.
- A file is refused as damaged if one of its barges unloads more than once, or along a line.

## A village's word

A village is **too high** while eight or more of its 14 lots are over a meter above the local water, with or without homes, and whether mud or an embankment raised them. Otherwise it's **drowned** if it has no homes, and else **gaining** or **sinking**. If its last family leaves while it's too high, the news says that it's too high for marsh.

## Experiments

An experiment is a bay's number and its works. A work is one drag, one run of arrow keys with Shift held, or one barge. Each part of it happens at the moment it was drawn, and parts at the same moment happen in the order drawn.

- **Compare.** Once there's a work, the panel gives the homes, the marsh and what's lost offshore beside those of the same bay left alone. A switch puts that bay on the map, in the gauge, in the budget and in each village's word and bar, and the tools then build nothing. The paired figures don't change with it.
- **Go back** to the start of this year or an earlier one, and arrive paused. Works at exactly that moment are done. Later ones are drawn faintly, and happen again when their time comes. Drawing in the past drops none of them.
- **Remove** any work in the list. If it had begun, the bay goes back to that moment without it. Undo removes the one that was drawn last. A double click on a row's ×, or a held key, removes only one.
- **Keep.** A reload brings the experiment back at the same moment, paused, and asks first only if there are works that the browser can't keep. It can also be saved as a file, and opened anywhere.
- **Waiting.** While the bay goes back or catches up, it shows its progress, tells no news and builds nothing that's drawn. It can be stopped where it is, with every work kept.

These must always hold:

- The same bay and works give the same delta at the same moment, to the liter, with the same villages and history, however that moment was reached.
- The bay left alone is exactly what would have been seen if nothing had been built or cut.
- In both bays, at every moment shown, the sediment and the forks add up, and marsh grows only near the waterline, and never on an embankment.

These were decided:

- Changing tools in the middle of a drag starts a new work, so that each has one kind. Going back or removing a work ends the drag. A drag is a work even if it builds nothing.
- Every wait builds nothing, however short it is. During one, "had begun" goes by the moment that's waited for, and that's the moment that's kept or saved. Choosing a pace during one makes the bay play on from there.
- The news is of the bay that's on the map, and says so if that's the one left alone.
- Each tab keeps its own experiment, with or without works. A new tab takes up the one whose works were changed last, or else starts the first bay. So of two tabs that are closed, only one's works are kept. Playing, reloading or closing a tab doesn't make its works any newer.
- A tab gives up its works by "New bay", or by removing the last one. The browser's copy goes too, if it's of those works. Any other open tab that has works then puts its own there, at once, or when it wakes if the browser has put it to sleep.
- Removing a work can't be undone. A click on a × does nothing if it's within 0.7 seconds of the last click on any ×. Each click on Undo counts, however quick.

There are limits too:

- Going back replays less than three years, from a checkpoint. A century of those takes about 240 MB with works, and half that without. Once a year is more than a century behind the latest one played, going back to it takes longer.
- Catching up after a reload or opening replays every year, and only while the tab is showing.
- Making a bay takes about a second, and can't be stopped.

## Water that's held back

Water that can't run downhill to the sea is held, whether it's walled in or in a dead end far from an opening. It scours nothing. The river runs a little way into it and dies away, dropping its sand there, and its mud settles over the whole pond, which is drawn calm and cloudy. Until it settles, that mud counts as "In the water". The pond rises, and may drown marsh and homes, until it pours over its wall and washes it out, or gets around a wall that stops short. It washes a wall out whether the sea or a lower pond lies beyond.

There are limits to that:

- A pond rises about half a meter a year if it takes in the river's mouth and one village, and a larger one more slowly. So a wall around the whole bay can hold for well over ten years. Water and mud are shared over a pond at once, however far they have to go.
- Once there's a way out, even a trickle past the end of a wall, the water that can run to it is a river again, and scours as one. "On the bed" can fall for a year or two as a wall gives way, and a gauge there can read more than the river brings.
- Between two ponds, a wall wears only while the water falls more than 10 cm over it. So stumps are left under water beside its gaps, until a current reaches them.
- A pond takes years to fall after it's opened, and tens of years by a narrow gap. Meanwhile it raises the bay outside, which can drown marsh there too.
- A ring of embankments keeps the river and its mud out, but not the water's level. The level inside creeps toward the one outside, as if by seepage, though no water is counted as entering. In a pond, that's about 17 cm in three years.
- The gauge divides all that enters a cell among its sides, and doesn't show the part that comes to rest in a pond. That's up to three tenths of a thin flow, and more of one that's too large for a channel.

## Its rules

The rules below are proved, in both the bay with works and the one left alone. The proofs share these gaps:

- They stop short of the page. Turning presses and keys into works, reading an experiment back from a file or the browser, and showing the right bay, cell, words and figures are only tested.
- They take the water's level and speed as given, and also which cells are hills or valley, and where each cell is. Working those out is only tested.
- It isn't proved that the bay never stops with an error. An index or a sum that the compiler can't show to be safe is checked as it runs.

These are proved:

- **The same bay and works give the same delta at the same moment,** with the same villages and history. However that moment was reached, the bay is identical to one that's played straight through, with each part built at its moment in the order drawn.
  - Playing, going back and stopping change no work. Drawing adds only what was drawn, at the present moment, and nothing during a wait.
  - Removing takes out just the one work, and goes back to its start if it had begun.
- **The bay left alone is identical to one in which nothing is ever built,** at the same moment.
- **All sediment delivered is in the water, on the bed or counted as lost offshore.** That holds to the liter, for sand and for mud separately, whatever anyone builds. The liters of water add up too, though its level is worked out apart from them.
  - What's delivered is the old marsh, and all that the river has brought since. How much the river brings is only tested.
  - What's counted as lost is exactly what the water has carried to the grid's edge, less what barges have brought back.
  - No tool delivers or loses anything, and an embankment doesn't move a liter.
  - The budget's four figures are those four amounts.
- **The bed under walled-in water never loses sediment to the river,** whatever the wall's shape. Water is walled in if the ground all around it is at least as high as it is. That other held water scours nothing, and that a pond drops its load, are only tested.
  - At the moment of a great flood, every sixth year, this is proved only for a ring of embankments and hills that already stood as high as the water. A flood may break a bank of sediment, and dig on both sides of it.
  - A flood's breach takes nothing from a hill or an embankment, and never has both its ends in walled-in water.
  - Water can still wear away a wall that it pours over, and a cut still digs in a pond.
- **The flows leaving a fork add up exactly to the flow entering it,** for water, sand and mud. Every cell is a fork. In a pond, it divides only what hasn't come to rest.
  - Each open side gets its share to within a liter, and passes it to the neighbor on that side. Nothing leaves by a closed side, and if all are closed, the water waits.
  - No side is open uphill, or onto ground above the water, by the levels just before ponds rise. That the other sides do open, and how large their shares are, is only tested.
- **Marsh grows only on ground near the waterline,** which means from half a meter below the local water level to a meter above it. Anywhere else it steadily dies back, even on ground that barges have raised. There's never any on an embankment. It does take root on any other calm ground that has just surfaced, and no tool can plant any. The marsh that a bay starts with is placed by the sea's level instead.
- **A barge raises only the ground within its reach, and lowers none.** It moves mud from offshore to the bed, to the liter, and no other sediment. Unloading leaves the marsh as it was.
  - When a barge unloads, each cell in reach gets exactly 1,000,000 L, or its even share of a short load. Hills, embankments, the valley and the grid's edge get none. That a barge in the list of works does get unloaded is only tested.
  - The bay records each barge once, with exactly the liters that the bed gained, and whether it was short. Matching those records to the list's rows is only tested.
- **A village is called too high just when eight or more of its lots are over a meter above the water,** after every tick and every work. Otherwise it's called drowned just when it has no homes. What the news says is only tested.
- **A tab whose works haven't changed never replaces or erases newer ones.** Works that have changed are to be kept, and so are any when the browser has older ones or none. A tab only erases the works that it has just given up. That's proved of the rule that decides. When a tab asks it, and the storing itself, are only tested.
- **No tool digs or raises a hill,** or moves the sediment on it, though a wall may stand on one. That walls and cuts are made where they're drawn, and how high or deep, is only tested.
- **The gauge calls a wall a wall.** Ground that's neither wall nor marsh is called water just when it's below the water level. How much cover counts as marsh is only tested.

These are only tested:

- Sand drops nearer than mud does, new marsh rises, unfed ground sinks, old channels choke, and a flood breaks the thinner bank.
- In each of four bays, the river has three branches or more after six years. Thirty years later it has silted up some of those channels, and runs in new ones.
- A wall that's drawn from hill to hill, below the river's valley, has no gap under its crest. Embankments keep the river out, openings draw sediment, fresh sediment can be scoured wherever there's no wall, and a dam across the whole river is washed out.
- Behind generated walls, held water rises, comes to rest and builds up its bed. It digs nothing there in a new bay's first half year, nor in a twelve-year-old delta during a great flood, nor behind one wall that stands for two and a half years.
- In six bays, a wall has a gap right through it within a year of being topped, with the sea or other ponds beyond it. With a second wall across the first bay, Reedham is never more than 1.7 m deep.
- An opened pond falls and gives up its still water, and a shut one keeps it.
- In the first bay, a pond looks calm, the bed grows behind a wall with an opening, and the river finds the sea again.
- A village gains ground when it's sent the river, drowns with its marsh, and is settled again. It's called gaining while the ground within 900 m is rising, apart from any that a wall shuts off from it.
- A barge's mud sinks, and can be scoured or cut. The river gets past a heap of it that's 6 m thick.
- The pointer that pressed last draws its own path and nothing else, and the arrow keys reach every cell.
- The page gives the figures that the ticket for experiments did, to the liter, after comparing, going back, removing, undoing, reloading and opening a file. A damaged file is refused, and one from before there were barges opens.
- It gives the figures of the ticket for the barge too. It shows the barge's reach, and each village's word and bar follow the bay on the map.
- It gives the figures of the ticket on faults, with each barge's row and message. In drawn sessions with three tabs, the newest works are always the ones kept. A double click or a held key removes one work.
- Going back and catching up tell no news, and the last century always has a checkpoint every three years. slow/going_back.stet plays a century with works and goes back through it, and the gate doesn't run that.
- The page draws each kind of thing in its place, and the figures that it shows add up.
- Over a century in one bay, the main channel swings widely, and marsh that the river built drowns again. It also gets past dams across a grown delta. That's slow/century.stet, which the gate doesn't run.

## What was decided

- This is a toy for seeing how a delta behaves, and its rates were tuned by eye. Water moves one cell in a tick, which is far slower than life. Driftwood that slows old channels, and a flood every sixth year that may break a bank, are put in by hand. Branches, bars and lobes come by themselves.
- The old marsh and islands count as sediment that was delivered before the first year.
- Embankments are rock, and the bay's floor is hard clay. Neither is river sediment, so neither is in the budget. A cut stirs the sediment that it meets into the water, apart from what has sunk deep and packed hard, which stays on the lowered bed. What settles in a cut afterward is loose, and sinks toward the cut's floor.
- The ground's age is counted from when its marsh last took root. So old marsh that a pond has drowned is colored as new when it comes back.
- No marsh grows on an embankment, so nobody settles on one. Once all its rock is cut or washed away, the ground is like any other.
- Nothing can be built or unloaded in the river's valley, above the head of the bay.
- Every wall's crest is 1.6 m above the sea. So a pond that tops its own wall also tops a ring inside it. And behind a wall that's mended for ten years the ground itself gets that high, and nothing more can be built on it.
- A cut doesn't clear driftwood, so an old channel that's dug out is still slow.

## The code

It's all in site/src.

- **rules/** is the world. Start with delta.stet, which has the tick. Floating-point physics only proposes how much should move, and ledger.stet and fork.stet move it, in whole liters. pond.stet decides which water is held, and barge.stet where a barge's mud goes.
- **world.stet** is one bay, and bays.stet pairs it with the one left alone.
- **lab.stet** runs an experiment (experiment.stet) on that pair, as Wasm. history.stet says what they have to be at each moment. session.stet paces the lab, and keeping.stet stores the experiment, by the rules in draft.stet.
- **draw/** has the shaders, and scene.stet puts them together.
- The rest is the page, starting at app.stet. grip.stet turns pointers and keys into lines, and hand.stet turns those into strokes and barges.

The page uses Stet's look, icons, dialog, menus, tabs, toasts, tooltips, shortcuts and the file button of uploads. It leaves out extra/zoomable, whose drag pans where ours builds, and extra/data_table, since the villages are a row of meters and the works a list in one order, with nothing to sort or filter. It also leaves out extra/undo, which restores earlier versions, where our Undo removes the last work that's still there.

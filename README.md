# A River's Many Mouths

A muddy river builds a branching delta in a shallow bay. It chokes its own channels, breaks its banks in a flood and starts new lobes, while the land that it abandons sinks. Five villages are sinking with it. A year takes eight seconds, or two at the fast pace.

Drag on the map to raise an **embankment** or **cut** an opening, and send a village sediment. Houses fall to ruin as their marsh drowns, and people come back when it does. Point anywhere to see how the flow divides there. The ground is colored by its age, or if you like by its soil or its height. The page's own guide lists the keys.

    stet run    # serves it at http://127.0.0.1:8080, for a browser that has WebGPU
    stet prove
    stet test
    stet build slow/century.stet && tmp/century    # the checks that take minutes

## Water that's held back

Water that can't run downhill to the sea is held, whether it's walled in or in a dead end far from an opening. It scours nothing. The river runs a little way into it and dies away, dropping its sand there, and its mud settles over the whole pond, which is drawn calm and cloudy. Until it settles, that mud counts as "In the water". The pond rises, and may drown marsh and homes, until it gets around its wall or pours over and washes it out.

There are limits to that:

- A pond rises about half a meter a year if it takes in the river's mouth and one village, and a larger one more slowly. So a wall around the whole bay can hold for well over ten years. Water and mud are shared over a pond at once, however far they have to go.
- Once there's a way out, even a trickle over low hillside at the end of a wall, the water that can run to it is a river again, and scours as one. "On the bed" can fall for a year or two as a wall gives way, and a gauge there can read more than the river brings.
- A pond takes years to fall after it's opened, and tens of years by a narrow gap. Meanwhile it raises the bay outside, which can drown marsh there too.

## Its rules

These are proved, for calls that return:

- **All sediment delivered is in the water, on the bed or counted as lost offshore.** That holds to the liter, for sand and for mud separately, whatever anyone builds. What's counted as lost is exactly what reached the edge of the map. No water appears or vanishes either.
- **Water that's walled in takes nothing from the ground under it,** whatever the wall's shape. That's proved of the part of each tick in which currents move sediment, for any cells that are ringed by ground at least as high as their water. That a flood breaks no bank inside a pond is only tested, and so is that a pond drops its load. A cut still digs wherever it's made.
- **The flows leaving a fork add up exactly to the flow entering it,** for water, sand and mud. Every cell is a fork. Nothing leaves by a closed side, and each open side gets its share of the water to within a liter a second. If every side is closed, the water waits. In a pond, what comes to rest is moved to the still water first, and the fork divides what runs on. Deciding which sides are open, and their shares, is only tested, and so is which neighbor gets each branch.
- **Marsh grows only on ground near the waterline,** which means from half a meter below the local water level to a meter above it. Anywhere else it dies back at every tick, and neither tool can plant any. The rule for one patch also makes it grow on any calm ground that has just surfaced. Working out the water's level and speed is only tested.

These are only tested:

- Sand drops nearer than mud does, new marsh rises, unfed ground sinks, old channels choke, and a flood breaks the thinner bank.
- Embankments keep water out, openings draw sediment, and a dam across the whole river is washed out.
- Behind generated walls, held water rises, comes to rest and builds up its bed. In the first bay, a pond looks calm, the bed grows behind a wall with an opening, and the river finds the sea again.
- A village gains ground when it's sent the river, drowns with its marsh, and is settled again.
- The page draws each kind of thing in its place, and the figures that it shows add up.
- Over a century in one bay, the river branches and changes course, and marsh that it built drowns again. It also gets past dams across a grown delta. That's slow/century.stet.

## What was decided

- This is a toy for seeing how a delta behaves, and its rates were tuned by eye. Water moves one cell in a tick, which is far slower than life. Driftwood that slows old channels, and a flood every sixth year that may break a bank, are put in by hand. Branches, bars and lobes come by themselves.
- The old marsh and islands count as sediment that was delivered before the first year.
- Embankments are rock, and the bay's floor is hard clay. Neither is river sediment, so neither is in the budget. A cut stirs any sediment that it meets into the water.
- The ground's age is counted from when its marsh last took root. Nothing can be built in the hills, and nothing is saved between visits.

## The code

It's all in site/src.

- **rules/** is the world. Start with delta.stet, which has the tick. Floating-point physics only proposes how much should move, and ledger.stet and fork.stet move it, in whole liters. pond.stet decides which water is held.
- **world.stet** runs the rules as Wasm, and session.stet paces them.
- **draw/** has the shaders, and scene.stet puts them together.
- The rest is the page, starting at app.stet.

The page uses Stet's look, icons, dialog, tabs, toasts, tooltips and shortcuts. It leaves out extra/zoomable, whose drag pans where ours builds, and extra/data_table, since the five villages are a row of meters with nothing to sort or filter.

# Where to Leave the Eggs

After a shower, a forest floor shines with 220 puddles. Each night, mother frogs taste a few of them
for dragonfly larvae, for crowding and for how long the water will last. Then each lays where she
is, splits her clutch, or goes back to an earlier find. White foam nests hatch into tadpoles, and
each puddle keeps a ring in the colors of the families whose young have climbed out of it.

Five families weigh the dangers differently, and one that raises more frogs sends out more mothers.
So what you do to the forest changes who lives in it.

- **Watch.** Tap a frog to follow her, and see what she found in each puddle and what she made of
  it. Tap a puddle to look into it. The chart button compares the families.
- **Meddle.** Dig or deepen puddles, shade them, drop larvae in, net them out, or call for rain. Try
  dropping larvae in the puddle that a mother is going back to.
- **Look around.** Drag, scroll or pinch. A day lasts 72 seconds, and can be paused or sped up.
  `?` lists the keys, and starts a new forest.

It needs a browser that has WebGPU.

    stet run     # serves it at http://127.0.0.1:8080
    stet prove   # proves the claims
    stet test    # runs the tests, some of them in Chromium

## Its rules

**A mother compares only puddles that she has visited, using what she found at the time.**
- Proved: she has five finds at most, and tasting, laying and losing young never change an earlier
  one. Her choice is worked out from her own state and whether there's time left, and can't see the
  forest. When she chooses to lay, it's in the find that appeals most to her of those that don't
  have her nest already, and never in one that she found dry. She gives up with eggs left only when
  she can't search on and every unused find seemed hopeless. More larvae, more tadpoles or a greater
  risk of drying never make a puddle appeal more. She has nests only in puddles that she has visited.
- Only tested: that a find says what was really in the puddle, that the frog does what she chose and
  doesn't taste again when she goes back, when she splits her clutch, and that dawn ends her search.

**Her nests never hold more eggs than she carried.**
- Proved: the eggs that she has laid and those that she still has always add up to her clutch, and
  no nest has more young than were laid in it. A call that asked her to lay more than she has, or
  in a puddle that she hasn't visited, would be stopped by a check as it runs.

**Every egg is accounted for as unlaid, developing, lost or grown into a frog.**
- Proved: those four add up to each mother's clutch, and for the whole forest they add up to all the
  eggs that mothers have brought into it. The puddles' survivors add up to the number grown.
- Only tested: who is eaten, starves, dries out or grows up, that a survivor is credited to the
  right puddle and family, each family's own totals, and that the panels, tadpoles and rings show
  what the ledger has.

**A puddle's card says when it will be dry,** in hours of the page's clock, rounded up, if no rain
falls from now on and nobody touches it. During a shower it counts as if the rain had just stopped.
A mother judges drying by the same hours, as they are when she tastes: 46 or more is no risk, and 18
or fewer is the worst for a wet puddle.
- Proved: left alone with no rain, a puddle that's given N hours still has water after N − 1 and is
  dry after N, at any time of day, shaded or not. A taste finds no risk, or the worst, at just those
  limits, and finds a puddle dry only when it is.
- Only tested: that the card shows that number, that the card, the mothers and the drying all go by
  the same clock, the risk between the two limits, and the words for it.

It's also proved that a puddle never holds more water than its depth, that a dry one has no larvae,
and that the formula for a family's mothers never gives fewer than two.

Nothing about the picture is proved. Tests open the page on a software GPU and look for puddles,
dry beds, mothers, foam, tadpoles, froglets, rings, larvae, dragonflies, shade leaves, a mother's
trail, plants, fireflies and rain. The ripple of a larva's bite and the marks under the pointer
aren't tested, and it hasn't been run on a real GPU.

## Where the brief was silent

- A mother has one night. Eggs that she takes home stay counted as unlaid.
- She picks the next hollow to visit by nearness and chance, so she can waste a visit on a dry one.
- She counts eggs in foam as part of a puddle's crowd, which her find gives as in "101 young, room
  for 124". Foam keeps them safe until they hatch.
- The sun dries a puddle six times as fast as the night does, or twice as fast if it's shaded. Shade
  makes no difference by night.
- "Lost" means eaten, starved in a crowd, or dried out.
- Wild dragonflies leave larvae by day, and showers come every one to three days.
- The page opens on the third night of the same forest, so that there's something to see at once.
  Nothing is saved across a reload.

## The code

It's all in site/src. `rules/` has the proved rules, in whole numbers. `life/` is the forest, which
moves a tick at a time and knows nothing of the page. `scene/` draws it, with each shape cut out of
a quad by its shader. `panels/` has the text and buttons, and `world.stet` and `viewer.stet` hold
the page's state.

The page uses Stet's look, icons, dialog, toasts, tooltips, shortcuts, data_table and gestures. It
leaves out extra/zoomable, which magnifies markup, because the canvas has to be drawn again at each
zoom and its camera has to follow a frog.

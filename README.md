# Where to Leave the Eggs

After a shower, a forest floor shines with 220 puddles. Each night, mother frogs taste a few of them
for dragonfly larvae, for crowding and for how long the water will last. Then each lays where she
is, splits her clutch, or goes back to an earlier find. White foam nests hatch into tadpoles, and
each puddle keeps a ring in the colors of the families whose young have climbed out of it.

Five families weigh the dangers differently, and one that raises more frogs sends out more mothers.
So what you do to the forest changes who lives in it.

- **Watch.** Tap a frog to follow her, and see what she found in each puddle and what she made of
  it. Tap a puddle to look into it.
- **Meddle.** Dig or deepen puddles, fill them in, shade them, drop larvae in, net them out, or call
  for rain. Try dropping larvae in the puddle that a mother is going back to.
- **See what it did.** A second forest is left alone beside yours, and the main panel says how many
  more or fewer frogs you've raised. "Left alone" shows that forest. The chart button compares the
  two, night by night and family by family.
- **Look around.** Drag, scroll or pinch. A day lasts 72 seconds, and can be paused or sped up.
  `?` opens the help, which lists the keys and has a button for a new forest.

It needs a browser that has WebGPU.

    stet run     # serves it at http://127.0.0.1:8080
    stet prove   # proves the claims
    stet test    # runs the tests, some of them in Chromium

## Its rules

They hold in both forests, which are run by the same code. A mother's *find* is what she learned by
tasting one puddle. She's *forgotten* at the first dusk when none of her young are still developing.
A *tick* is one step of the forest, and there are 30 to its hour.

The proofs have three gaps in common:
- They follow a mother, her young or a puddle one step at a time. It's only tested that the forest
  moves them all on at each tick, and gives each step the real puddles and weather.
- They stop short of the page. It's only tested that each button, key and tap does what it says, and
  that the panels and the picture show what the forest has.
- They don't rule out a panic from a check that's made as the page runs, such as that a puddle
  exists, or that a nest loses no more young than it has.

**A mother compares only puddles that she has visited, using what she found at the time.**
- Proved of what she knows: she gains a find only by finishing a taste, and it has that puddle's
  larvae, room and risk of drying at that moment. She has five finds at most, one to a puddle, and
  none ever changes. She learns that a find is gone only by getting back to it. No tool changes what
  she knows, what she's doing or the eggs that she still has.
- Proved of what she does next: she knows where the puddles lie and which have been filled in, but
  of what's in them she knows only her finds. She doesn't taste again when she goes back, and is
  never searching or going back by day.
- Proved of where she lays: only in a puddle that she has visited, and never in one that she found
  dry. She picks the find that appeals most, leaving out any that has her nest, that she has found
  gone, or that's too far. More larvae, more tadpoles or a greater risk of drying never make a
  puddle appeal more, and every family minds all three.
- Proved of her clutch: she splits it only if both parts have ten eggs or more, and she can then set
  off with the rest. By night, she gives up with eggs left only when there's nothing more that she
  can taste, and every find that she could still use seemed hopeless.
- Only tested: counting the young that she finds, and how much room the water gives; that she picks
  a near puddle, and really hops to its shore; how much each family minds each danger, when a find
  is good enough to stop at, and how many eggs go in each nest; that she ever splits her clutch; and
  which hours are night.
- Dawn may still catch her on her way to somewhere new. It's tested that it doesn't with the rest of
  a split clutch, in a forest with no Fill. Where puddles are scarce it often does.

**No mother sets off back to a find that she can't reach before dawn.** When she chooses, such a
find is *too far*, and she can't use it. She counts the way to its middle, whatever its water is
now, and has to get there before the tick of dawn. The puddle that she's at is always in reach. If
that leaves none, she has nowhere to lay. While she goes to or makes a nest, her card says of any
better find that she passed over that it's too far. One that wins a tie by its room is better too.
- Proved: she sets off only for a find whose middle she could reach in time, and rules out no other
  as too far. At the moment that she chooses, any better find that she passes over is too far.
- Only tested: how many ticks a way takes; that the hop which she really makes, to its shore,
  ends before dawn; and what her card says.

**Her nests never hold more eggs than she carried.**
- Proved: the eggs that she has laid and those that she still has always add up to her clutch, and
  no nest has more young than were laid in it.

**Every egg is accounted for as unlaid, developing, lost or grown into a frog.**
- Proved of the counts: those four add up to each mother's clutch, and for the whole forest to all
  the eggs that mothers have brought into it. Each egg counts for its own mother and her family
  alone, and stays in the family's totals once she's forgotten. The five families add up to the
  forest. A grown frog counts for the puddle that it was laid in, and no other.
- Proved of the young: every developing egg is in the puddle that it was laid in. Nothing befalls
  eggs in foam, unless their puddle is filled in. Tadpoles are eaten only where there are larvae,
  starve only where they outnumber the room, and dry out only in a puddle that's dry or filled in.
  They climb out only from a wet one, once they're fully grown.
- Only tested: how fast the young hatch and grow; that those fates do come, and to how many;
  counting a puddle's tadpoles; and when a mother is forgotten.

**A tie goes to the roomier puddle.** Of the finds that she could use and that appeal equally, she
takes the one that had the most spare room when she tasted it: its room less its young, which may be
below zero. If that's equal too, she takes the one that she's at, or else the earliest. This is
proved.

**A mother with nowhere to lay searches until dawn.** If she has eggs, fewer than five finds, and
none that she could use that's better than hopeless, she tries another puddle, however late in the
night it is. So no mother turns for home by night with eggs while she still has a taste left. One
who has somewhere to lay starts no new visit in the last 3 hours 40 minutes. This is proved, so long
as there's a puddle that she hasn't tasted.

**She never lays twice in one puddle,** even if she then has to take the rest of her eggs home. This
is proved.

**An unvisited puddle's water may set the length of her hop.** She hops on until she meets it, so a
shrunken puddle takes a little longer to reach, though she never picks by that.

**No two mothers share a name.** Among those who belong to the latest night or still have young,
every name is different, and a mother's name never changes. Names are short, and come round again.
- Proved: those names are all different, and none changes.
- Checked each time that a mother arrives, with a panic if not: that one of the 305 names is free.
  By the tests, no more than 240 are ever taken.

**A puddle that's been filled in stays gone,** through rain and reloads. Fill, or F, makes a wet or
a dry puddle bare ground at once, by night or day, and closes its card. No mother or dragonfly picks
it as somewhere new to visit, and nothing is laid there again. What Dig makes there is a new puddle.
The night is marked, and the forest left alone still has the puddle. Fill does nothing, and says
why, where there's no puddle, in the forest left alone, and when only ten puddles are left. A
forest with no Fill runs as it did before there was one, until a mother passes over a find that's
too far.
- Dig makes a puddle at a tap anywhere that its bed lay, unless one that's been dug since has taken
  the room. As with any that's dug, its middle may be a little way from the tap.
- Its young are lost at once, even those in foam, and count as dried. Its ring goes, but the frogs
  that had climbed out of it still count as grown.
- A mother isn't told. One who's on her way there, or who chooses to go back to it, learns that it's
  gone only when she arrives, and then chooses again with the eggs that she has. One who's tasting
  or whipping up foam there stops at the next tick. Bare ground gives her no find, and costs her no
  taste.
- Proved of a filled puddle: it has no water, leaf or larvae, and no tick, shower or tool brings it
  back. No mother picks it as somewhere new to visit, or tastes or lays there. No tick or shower
  fills a puddle in.
- Proved of filling one in: with ten or fewer left, nothing changes. With more, that puddle is
  filled, all its young count as dried, and no other puddle or its young are touched.
- Only tested: that a tap fills the puddle that's under it, and only with Fill in hand; that
  dragonflies pass it by; that a mother who has tasted it acts just the same until she gets back
  there; that Dig can use the ground; and that forests with no Fill run as they did, which is
  checked against checksums that the earlier code gave for two of them.

**Nothing that the viewer does reaches the forest left alone,** short of starting it afresh, and
until they meddle the two are the same. It runs in step with the viewer's forest, by the same rules.
It starts as an exact copy on a first visit, with each new forest, and when the viewer agrees to
"Compare from now". The verdict is the difference in frogs grown, since the night of that copy.
- Proved: no tool or call for rain changes the forest left alone, and a refused tap changes neither
  forest. Each goes on just as it would by itself, so two that are the same stay the same. "Compare
  from now" makes an exact copy, and leaves the viewer's forest and its marks as they were. The
  verdict's number is the difference in frogs grown, and the five families' differences add up to
  it.
- Only tested: that the page makes the copy at those times and no others, and the night that the
  verdict names.

**Both forests have the same luck.** No meddling moves a shower that comes by itself. Each mother,
dragonfly and brood fares just the same in both until it meets something that differs.
- Proved: their chance comes from the same seed, which nothing changes, and their next shower is
  always due at the same moment. Whenever it rains in the forest left alone, it rains in the
  viewer's.
- Only tested: that each creature fares the same in both until it comes to a puddle that differs.

**In each forest, a night's counts add up to the eggs that its mothers carried.** The last 60 nights
are listed, each with what has become so far of those eggs. A night is marked if the viewer meddled
on it or on the day after it, and says how. Refused taps don't count. A puddle that's deepened,
shaded or netted counts once a night for each, however often it's tapped, and through reloads. Every
larva, leaf taken away and call for rain counts. Marks that an earlier page kept keep their numbers.
- Proved: a listed night's six counts add up to the eggs that its mothers carried. They count those
  mothers' eggs and no others, even once the mothers are forgotten. A night leaves the list only
  when it's 60 nights old. A mark goes to the night that it's made on, and changes no other listed
  mark. It adds one, unless that puddle has already been deepened, shaded or netted, as the case may
  be, on that night.
- Only tested: that each dusk lists its night and credits its mothers to it; that each tool and call
  for rain makes a mark, of the right kind; and that it counts the puddle that was tapped.

**The viewer can look at the forest left alone, and can't touch it.** "Left alone", or A, switches
the picture, counts and cards, and doesn't move the view. A label shows while they're there, and the
tools and Rain say why they do nothing. The verdict and the chart's dialog read the same from either
side. A puddle's card stays open if the puddle is in both forests, and any other card closes.
This is only tested.

**The page keeps its forest in the browser,** unasked, and opens on it next time. It then goes on
just as it would have, and no time passes while the page is closed. Reopening the page never adds or
loses an egg, and tells no mother anything that she didn't find herself.
- In the tab that's kept, a reload may lose the last five seconds of watching, but never the use of
  a tool or a call for rain. A paused forest comes back paused, with nothing lost. The view, the
  open card, the speed and the tool in hand aren't kept. An old forest opens about as quickly as a
  young one.
- Both forests, the nights and their marks are kept together, and the page always opens on the
  viewer's own. "Compare from now" counts as meddling for which tab is kept, and switching doesn't.
- Forests that an earlier page kept, with or without Fill, open with nothing lost. A mother who had
  already set off for a find that's too far goes on until dawn.
- A forest that was kept before there were two opens with nothing lost and no warning. It's compared
  from that moment, and its nights are listed from its next dusk.
- With nothing kept, the page opens on Night 3. If what's kept can't be read, or its eggs don't add
  up, it does the same and says so. If the browser won't keep the forest, the page plays on, and
  says so once each time that this begins.
- With two tabs open, each runs its own forest. The one that's kept is that of the tab which was
  last opened, meddled in or given a new forest. Any other says within five seconds that it isn't
  being kept, and offers "Keep this one". That keeps it at once, as meddling does, but leaves no
  mark. No tab takes over unasked because another has closed.
- A tab never stops being kept without saying so. Either notice goes when it's dismissed, or when
  the tab is kept again.
- "Start a new forest" first asks, and says which night the present one has reached. Cancel or
  Escape leaves it as it is.
- Proved: both forests read back from their JSON just as they were, with their nights, marks and
  filled puddles. Neither is read unless its eggs add up, no two mothers share a name, and each
  mother is doing something that her finds and eggs allow.
- Only tested: the rest of this rule. That includes when the page saves, which tab is kept, what
  the others say, opening what an earlier page kept, and the checksum that turns away any other
  damage.

**A puddle's card says when it will be dry,** in hours of the page's clock, rounded up, if no rain
falls from now on and nobody touches it. During a shower it counts as if the rain had just stopped.
A mother judges drying by the same hours, as they are when she tastes: 46 or more is no risk, and 18
or fewer is the worst for a wet puddle.
- Proved: untouched and with no rain, a puddle that's given N hours still has water after N − 1 and
  is dry after N, at any time of day, shaded or not. A taste finds no risk, or the worst, at just
  those limits, and finds a puddle dry only when it is. Water that will last longer never seems
  riskier.
- Only tested: the exact risk between the two limits.

It's also proved that a puddle never holds more water than its depth, that a dry one has no larvae,
and that no dragonfly leaves a larva by night. Each family is proved to be due at least two mothers
a night, and that they come out is only tested.

Nothing about the picture is proved. Tests open the page on a software GPU and look for puddles,
dry beds, mothers, foam, tadpoles, froglets, rings, larvae and the ripples of their bites,
dragonflies, shade leaves, a mother's trail, the pointer's outlines and splash, plants, fireflies
and rain, and for the bare ground that Fill leaves. They also use the tools by mouse and by keyboard,
and check in 15 shapes of window that no panel hides the mother who's followed. Others check that no
find's pin covers her. It hasn't been run on a real GPU.

**No panel or hint covers another,** from 320 by 480 and 480 by 320 upward, by touch or mouse. Every
button is whole, no words run into each other, and a card may scroll down but not sideways. This is
only tested, in Chromium, at over a hundred sizes of window. It hasn't been run on a real phone.
Notices that can be dismissed float over the page. On a small screen, one that stays sits under the
main panel, and the hint is left out if there's no room for both.

## Where the brief was silent

- A mother has one night. Eggs that she takes home stay counted as unlaid. She keeps none back from
  a nest unless, once it's made, she'll have time to search, or to get back to whichever of her
  other hopeful finds she picks. So one that's too far may still keep her from splitting her clutch.
- Time to search is the same 3 hours 40 minutes however few puddles are left. So where they're
  scarce, dawn may catch her on her way to the next with the rest of her clutch.
- She picks the next hollow to visit by nearness and chance, so she can waste a visit on a dry one.
- She counts eggs in foam as part of a puddle's crowd, which her find gives as in "101 young, room
  for 124". Foam keeps them safe until they hatch, from everything but Fill.
- The sun dries a puddle six times as fast as the night does, or twice as fast if it's shaded. Shade
  makes no difference by night.
- "Lost" means eaten, starved in a crowd, or dried out. Young whose puddle is filled in count as
  dried, so a night still has six counts.
- A mother's card keeps her find of a puddle that's been filled in, with its pin, and says that it's
  gone. A dragonfly that was already making for it gets there, leaves no larvae, and flies on.
- The ten puddles that Fill has to leave may be wet or dry, the forest's own or dug. No fern or
  mushroom grows where a puddle was.
- Wild dragonflies leave larvae by day, and showers come every one to three days.
- A first visit opens on the third night of the same forest, so that there's something to see at
  once.
- Only the mouse's main button taps or drags.
- Pausing, changing the speed and a tap that a tool refuses aren't meddling, so they don't make a
  tab the one that's kept. Nor does closing the tab that was.
- A kept forest that can't be read is replaced at once. That notice stays until it's dismissed.
- If the browser won't keep the forest, the page goes on trying, so that notice has no "Keep this
  one".
- A mother is the same in both forests if she has the same night, family and turn among its mothers.
  A family that has raised more frogs in one still sends out more there, and the extra ones have no
  twins. Twins have the same name unless, in one forest, another mother has taken it.
- Rain that's called during a shower still makes it go on for longer, in the viewer's forest only.
- "Compare from now" leaves no mark, and makes the earlier nights the same in both forests too. If
  the open card is of a puddle that this takes out of the forest left alone, it closes.
- The families' chart and table are of the viewer's forest, from either side.
- A new forest is shown from the viewer's side. A switch that closes a mother's card also ends the
  page's own tour of the mothers, as "Stop watching" does.
- The night that's shown in the dialog is the latest, until one is picked.
- The forest is kept every three seconds.

## Its limits

- If the browser itself is killed, it may lose what it was given to keep but hadn't yet written to
  disk, even meddling. How much that is depends on the browser.
- With forced colors, as in Windows' contrast themes, the charts and the families' dots are blank.
- Without WebGPU there's no picture and no time passes, but the tools still work, on a forest that
  can't be seen.
- Once the mother who's followed is forgotten, Follow stays on and goes on to other mothers.

## The code

It's all in site/src. `rules/` has the rules for mothers and eggs, in whole numbers. `life/` is the
forest, which moves a tick at a time and knows nothing of the page. Both have claims.
`life/comparison.stet` runs two forests side by side. Anything that's left to chance has to take its
own dice from `life/luck.stet`, or meddling in one place would change the luck in another. A puddle's
id is its place in the forest's list, so one that's filled in stays there, marked `is_filled`, and
whatever goes through that list has to pass it by.

`scene/` draws a forest, with each shape cut out of a quad by its shader. `panels/` has the text and
buttons, and `world.stet` and `viewer.stet` hold the page's state. `life/snapshot.stet` turns the
forests into text, which `keeping.stet` keeps in the browser. Their types are therefore saved types,
so run `stet accept` after changing one, and commit saved/. site/style.css lays the panels out in
one grid, so give a new one a cell of its own.

The page uses Stet's look, icons, dialog, toasts, tooltips, shortcuts, data_table and gestures. It
leaves out extra/zoomable, which magnifies markup, because the canvas has to be drawn again at each
zoom and its camera has to follow a frog. It leaves out storage.slot, which would give every tab the
same forest, and dialog.confirm, whose words couldn't follow the night as the forest runs on. Stet
has no part for charts. The nights are picked by the browser's own radio buttons, which already have
the arrow keys that widgets/list_keys would give.

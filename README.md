# Where to Leave the Eggs

This page is a small forest to watch and to meddle in. Each night, mother frogs taste a few of its
220 puddles for dragonfly larvae, for crowding and for how long the water will last. Then each lays
where she is, splits her clutch, or goes back to an earlier find. White foam nests hatch into
tadpoles, and each puddle keeps a ring in the colors of the families whose young have climbed out.

Five families weigh the dangers differently, and one that raises more frogs sends out more mothers.
You can dig or deepen puddles, fill them in, shade them, drop larvae in, net them out, or call for
rain. A second forest is left alone beside yours, so the page can tell you what difference you made.

## Running it

You need Stet, and a browser that has WebGPU. Run this in the project's folder:

    stet run

1. Open http://127.0.0.1:8080. A first visit opens on Night 3, and the main panel says "As many
   frogs as if left alone, since Night 3".
2. Press the pause button, so that you can take your time. Choose Shade and tap any puddle, and a
   leaf leans over it. Then press Rain.
3. Press the chart button in the main panel. Under the counts for Night 3, it says "You shaded 1
   puddle and called for rain."
4. Close that, and press 10×. Within half a minute, the main panel says how many more or fewer frogs
   you've raised than if the forest had been left alone. The number depends on when you meddled.

With Watch in hand, tap a frog to follow her, or a puddle to look into it. Drag, scroll or pinch to
look around. A day lasts 72 seconds at 1×. The `?` key opens the help, which lists the other keys
and has a button for a new forest.

## What is proved, and what is only tested

`stet prove` proves the code's claims, for every input. It proves that a mother goes only by what
she found in the puddles that she visited, that her nests never hold more eggs than she carried, and
that every egg is accounted for. It also proves that no meddling reaches the forest left alone, and
that both forests read back from their JSON as they were. Each rule below says how much of it is
proved.

`stet test` runs the tests, some of them in Chromium. These things are only tested:

- The proofs follow a mother, her young or a puddle one step at a time. It's only tested that the
  forest moves them all on, and gives each step the real puddles and weather.
- The proofs stop short of the page. It's only tested that each button, key and tap does what it
  says, that the panels and the picture show what the forest has, and that the page saves in time.
- The proofs don't rule out a panic from a check that's made as the page runs, such as that a puddle
  exists, or that a nest loses no more young than it has.

The picture is tested on a software GPU, and the layout at over a hundred sizes of window, by touch
and by mouse. The page hasn't been run on a real GPU or a real phone.

## Its rules

The same code runs both forests. A mother's *find* is what she learned by tasting one puddle. She's
*forgotten* at the first dusk when none of her young are still developing. A *tick* is one step of
the forest, and there are 30 to its hour. Whatever isn't called proved is at most tested.

### The brief's three

**A mother compares only puddles that she has visited, using what she found at the time.** She gains
a find only by finishing a taste, and it has that puddle's larvae, young, room and risk of drying at
that moment. She has five finds at most, one to a puddle, and none ever changes. She doesn't taste
again when she goes back. She knows where the puddles lie, and no tool changes her finds, what she's
doing or the eggs that she still has. This is proved, except for counting the young, which include
eggs in foam, and how much room the water gives.

**Her nests never hold more eggs than she carried.** The eggs that she has laid and those that she
still has add up to her clutch, and no nest has more young than were laid in it. This is proved.

**Every egg is accounted for as unlaid, developing, lost or grown into a frog.** "Lost" means eaten,
starved or dried out. Those counts add up to each mother's clutch, and for the forest to all the
eggs that mothers have brought into it. An egg counts for its own mother and family alone, and stays
in the family's totals once she's forgotten. The five families add up to the forest. A grown frog
counts for the puddle that it was laid in, and no other. This is proved, except for when a mother is
forgotten.

### Mothers

**How a mother picks where to lay.** She has one night, and never searches or goes back by day. Eggs
that she takes home stay unlaid.

1. She can't use a find that already has her nest, that she has found filled in, that seemed
   hopeless, as a dry one always does, or that's *too far*. It's too far if she couldn't reach its
   middle before the tick of dawn, whatever its water is now. The puddle that she's at is always in
   reach.
2. Of the rest, the best is the one that appeals most. More larvae, more young or a greater risk of
   drying never make a puddle appeal more, and every family minds all three.
3. A tie goes to the find that had the most spare room, which is its room less its young, and may be
   below zero. If that's equal too, she takes the one that she's at, or else the earliest.
4. If she has eggs and no find that she can use, she searches however late it is, so long as she has
   a taste left and there's a puddle that she hasn't tried. Only otherwise does she take eggs home
   by night. If she has a find that she can use, she starts no new visit in the last 3 hours 40
   minutes, however few puddles are left.
5. She splits her clutch only if both parts have ten eggs or more, and if once the nest is made
   she'll have time to search, or to get back to whichever of her other hopeful finds she picks. So
   a find that's too far may keep her from splitting.
6. She searches only among puddles that she hasn't tasted and that haven't been filled in, and never
   picks by what's in them. Nobody tells her when one that she has tasted or set off for is filled
   in. She learns that as she arrives, or at the next tick if she's tasting or whipping up foam
   there, and then chooses again with the eggs that she has. Bare ground gives her no find, and
   costs her no taste.

Those six are proved. It's only tested which hours are night, how many ticks a way takes, how much
each family minds each danger, when a find is good enough to stop at, how many eggs she'd like to
leave in a nest, that she ever splits her clutch, and that filling in one of her finds changes
nothing that she does until she gets back there.

**She picks the next puddle by nearness and chance,** so she can waste a visit on a dry one. She
hops on until she meets the water, so a shrunken puddle takes a little longer to reach. Dawn never
catches her going back to a find, but may on her way to somewhere new. With the rest of a split
clutch, it doesn't in a forest with no Fill, but often does where puddles are scarce.

**Her card shows each find as she made it,** as in "101 young, room for 124". It keeps a find that's
been filled in, with its pin, and says that it's gone. While she goes to or makes a nest, it says of
any better find that she passed over that it's too far, even one that only wins a tie by its room.
It's proved that as she chooses, any such find is too far.

**No two mothers share a name,** among those who belong to the latest night or still have young, and
a name never changes. This is proved. Names are short, and come round again. That one of the 305 is
free is checked as each mother arrives, with a panic if not, and in the tests no more than 240 are
ever taken.

**Each family sends out at least two mothers a night.** It's proved that two are due.

### Puddles and young

**The young stay in the puddle that they were laid in.** Foam keeps eggs safe from everything but
Fill. Tadpoles are eaten only where there are larvae, starve only where they outnumber the room, and
dry out only in a puddle that's dry or filled in. They climb out only from a wet one, once they're
fully grown. This is proved, except for counting a puddle's tadpoles. It's only tested how fast they
hatch and grow, that those fates do come, and to how many.

**A puddle never holds more water than its depth,** a dry one has no larvae, and wild dragonflies
leave larvae only by day. This is proved.

**The sun dries a puddle six times as fast as the night does,** or twice as fast if it's shaded.
Shade makes no difference by night. Showers come every one to three days, and calling for rain
during one makes it go on for longer.

**A puddle's card says when it will be dry,** in hours of the page's clock, rounded up, if nobody
touches it and no rain falls from now on, even during a shower. A mother judges drying by the same
hours: 46 or more is no risk, and 18 or fewer is the worst for a wet puddle. Water that will last
longer never seems riskier, and she finds a puddle dry only when it is. This is proved, except for
the exact risk between those limits.

**A puddle that's been filled in stays gone,** through rain and reloads.

- Fill, whose key is F, makes a wet or a dry puddle bare ground at once, by night or day. It's
  proved that the puddle then has no water, leaf or larvae, that nothing brings it back, and that
  nothing is laid there again. All its young count as dried, even those in foam, no other puddle or
  its young are touched, and no tick or shower fills a puddle in. That's proved too.
- Ten puddles have to be left, wet or dry, the forest's own or dug. It's proved that Fill changes
  nothing with ten or fewer. It says why it does nothing then, or where there's no puddle.
- The puddle's card closes and its ring goes, but its frogs still count as grown. No fern or
  mushroom grows there.
- No dragonfly picks it. One that was already making for it gets there, leaves no larvae, and flies
  on.
- Dig makes a new puddle at a tap anywhere that its bed lay, unless one that's been dug since has
  taken the room. As with any that's dug, its middle may be a little way from the tap.

### The two forests

**Nothing that the viewer does reaches the forest left alone,** short of starting it afresh. It runs
in step with the viewer's forest, and until they meddle the two are the same. A refused tap changes
neither. "Compare from now" makes it an exact copy, earlier nights and all, and leaves the viewer's
forest and its marks as they were. The verdict is the difference in frogs grown, and the five
families' differences add up to it. This is proved. It's only tested that the copy is made just on a
first visit, with each new forest and when the viewer agrees to it, and that the verdict names the
night of that copy.

**Both forests have the same luck.** No meddling moves a shower that comes by itself, so whenever it
rains in the forest left alone, it rains in the viewer's. That's proved, as is that their chance
comes from one seed, which never changes. It's only tested that each mother, dragonfly and brood
fares the same in both until it meets something that differs. A mother's twin has the same night,
family and turn, and the same name unless another has taken it in one forest. A family that has
raised more frogs in one still sends out more there, and the extra ones have no twins.

**The viewer can look at the forest left alone, and can't touch it.** "Left alone", or the A key,
switches the picture, counts and cards, and doesn't move the view. A label shows while they're
there, and the tools and Rain say why they do nothing. The verdict and the chart's dialog read the
same from either side, and its families are those of the viewer's forest. A new forest is shown from
the viewer's side. On a switch, a puddle's card stays open if the puddle is in both forests, and any
other card closes. Closing a mother's ends the page's own tour of the mothers, as "Stop watching"
does. "Compare from now" closes the card of a puddle that it takes away.

**In each forest, a night's six counts add up to the eggs that its mothers carried.** They count
those eggs and no others, even once the mothers are forgotten, and a night leaves the list only when
it's 60 nights old. This is proved. It's only tested that each dusk lists its night and credits its
mothers to it. The dialog shows the latest night until one is picked.

**A night is marked if the viewer meddled on it or on the day after it,** and says how. A puddle
that's deepened, shaded or netted counts once a night for each, however often it's tapped, and
through reloads. Every other use of a tool and every call for rain counts. A refused tap and
"Compare from now" leave no mark. It's proved that a mark adds to its own night in that way, and
changes no other listed mark. It's only tested that each tool and call for rain makes the right kind
of mark, for the puddle that was tapped.

### Keeping

**The page keeps its forest in the browser,** unasked, and opens on it next time. It then goes on
just as it would have, and no time passes while it's closed. Reopening never adds or loses an egg,
or tells a mother anything. It's proved that both forests read back from their JSON as they were,
with their nights and marks. It's also proved that neither is read unless its eggs add up, no two
mothers share a name, and each is doing something that her finds and eggs allow. A checksum turns
away any other damage.

- Both forests are kept together, every three seconds. A reload may lose five seconds of watching,
  but never the use of a tool or a call for rain. A paused forest comes back paused, with nothing
  lost, and an old one opens about as quickly as a young one.
- The page always opens on the viewer's own forest. The view, the open card, the speed and the tool
  in hand aren't kept.
- With nothing kept, it opens on Night 3 of the same forest each time. If what's kept can't be read,
  it does the same, replaces that at once, and says so until the notice is dismissed.
- "Start a new forest" first asks, and says which night the present one has reached. Cancel or
  Escape leaves it as it is.

**A tab never stops being kept without saying so.** Either notice below goes when it's dismissed, or
when the tab is kept again.

- Each tab runs its own forest. The one that's kept is the last to be opened, meddled in or given a
  new forest. "Compare from now" counts as meddling. Pausing, changing the speed, switching forests,
  a refused tap and closing another tab don't.
- Any other tab says within five seconds that it isn't being kept, and offers "Keep this one". That
  keeps it at once, and leaves no mark.
- If the browser won't keep the forest, the page plays on, and says so once each time that this
  begins. It goes on trying, so that notice has no "Keep this one".

**Whatever an earlier page kept opens with nothing lost,** and with no warning. A forest from before
there were two is compared from that moment, and its nights are listed from its next dusk. Marks
that counted taps keep their numbers. A mother who had already set off for a find that's too far
goes on until dawn.

### The screen

**No panel or hint covers another,** from 320 by 480 and 480 by 320 upward, by touch or mouse. Every
button is whole, no words run into each other, and a card may scroll down but not sideways. No panel
hides the mother who's followed, and no find's pin covers her. Notices that can be dismissed float
over the page. On a small screen, one that stays sits under the main panel, and the hint is left out
if there's no room for both.

**Only the mouse's main button taps or drags.** The tools can be used by keyboard too.

## Its limits

- If the browser itself is killed, it may lose what it was given to keep but hadn't yet written to
  disk, even meddling. How much that is depends on the browser.
- With forced colors, as in Windows' contrast themes, the charts and the families' dots are blank.
- Without WebGPU there's no picture and no time passes, but the tools still work, on a forest that
  can't be seen.
- Once the mother who's followed is forgotten, Follow stays on and goes on to other mothers.

## The code

It's all in site/src.

- `rules/` has the rules for mothers and eggs, and `choice.stet` there says how a mother picks.
- `life/` is the forest, which moves a tick at a time and knows nothing of the page. Anything that's
  left to chance has to take its own dice from `luck.stet`, or meddling in one place would change
  the luck in another. A puddle's id is its place in the forest's list, so one that's filled in
  stays there, and whatever goes through that list has to pass it by.
- `scene/` draws a forest, and `panels/` has the text and buttons. site/style.css lays the panels
  out in one grid, so give a new one a cell of its own.
- `world.stet` and `viewer.stet` hold the page's state, and `keeping.stet` keeps the forests in the
  browser. Their types are saved types, so run `stet accept` after changing one, and commit saved/.
- `testing/` has the helpers that tests share. A spec function or a test's model repeats the code on
  purpose, so don't merge the two.

The page uses Stet's look, icons, dialog, toasts, tooltips, shortcuts, data_table and gestures. It
leaves out extra/zoomable, which magnifies markup, because the canvas has to be drawn again at each
zoom and its camera has to follow a frog. It leaves out storage.slot, which would give every tab the
same forest, and dialog.confirm, whose words couldn't follow the night as the forest runs on. Stet
has no part for charts. The nights are picked by the browser's own radio buttons, which already have
the arrow keys that widgets/list_keys would give.

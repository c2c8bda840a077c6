# Reviews

## 2027-01-09, after Fill

Two small bugs were found. Neither loses an egg or gives a wrong count.

**What was tried.** On the rules: six forests of about 68 days, each with 2,500 random steps of
tools, rain, saves and "Compare from now", and 30 nights each with 220, 40, 20 and 10 puddles. On
the page, in Chromium with a software GPU: 49 fills under mothers in mid-errand, with reloads
between; saves with a right checksum but wrong eggs, errands, names or version; two tabs; held keys,
keys in dialogs and double clicks; 300 random steps; a forest of 111 nights; and about 300 sizes of
window. No proved rule was broken, and nothing panicked. A real GPU and a killed browser weren't
tried.

### Bugs

1. **Dig can refuse the ground where a puddle has just been filled in.**
   - Input: on a first visit, in a window of 1280 by 800, press D and click at (860, 200). A small
     puddle appears, with its middle at (863, 186). Press F and click there. Press D and click there
     again.
   - Right: a new puddle. The ticket says "Dig can use the ground again", and nothing else has
     changed since one fitted there.
   - Seen: "There's no room for a puddle there.", and nothing is dug. A click at (860, 200) still
     digs it. Of 1,383 places where Dig works in that forest, 67 are refused after a Fill at some
     pixel within three of the puddle's middle. Once the floor is dug full, it happens to the
     forest's own puddles too: 2 of the 220, and 34 of 184 dug ones.

2. **In a small, wide window, a mother's card is cut off and partly covered.**
   - Input: watch a mother named Talia in a window of 480 by 320, which is also what a window of
     1440 by 960 is when it's zoomed to 300%.
   - Right: her card is whole and nothing covers it, as at 568 by 320.
   - Seen: her card is wider than its panel, and all but 4 pixels of "Stop watching" are outside it
     until it's scrolled sideways. With any tool, the hint covers the bottom 15 pixels of a full
     card. The hint did that at each width tried from 380 to 560, at heights of 320 and 360.

### For the owner to decide

README.md allows each of these, but each could hurt a viewer.

- **A second tab stops the first from being kept, even once it's closed, and nothing says so.** Open
  the page at 10×, open a second tab, and close that. Watch the first until Night 7, pause and
  reload. It's back on Night 3. Any amount of watching can be lost in this way, unless the viewer
  meddles. Should the tab that's left take over, or say that it isn't being kept?
- **A kept forest that can't be read is overwritten as the page opens.** A sound save that's marked
  as a later version was replaced by Night 3 before the notice could be read. So undoing a release
  can destroy a forest for good. Should the old text be put aside?
- **With few puddles, mothers leave one that would do for one that they can't reach before dawn.**
  README.md tells only of split clutches, but it costs whole ones too. On a first visit, fill in all
  but every 22nd puddle by id. That night Elia leaves a find that she rates 55 for one of 57, which
  is 100 ticks away with 71 left, and takes 58 eggs home. Dawn caught 274 of 1,355 mothers going
  back with ten puddles left, 99 of 1,996 with 40, and none of 5,126 with 220. With ten, 128 of
  those 274 could have used their latest find. Should she count the time that it takes to get back?

## 2027-01-09, a second look

Two more small bugs were found. No count was wrong.

**What was tried,** where the review above didn't look. All of it was on the built page, in Chromium
with a software GPU: an emulated touch screen at 20 sizes, with pinches and drags while Fill was in
hand; a killed browser, and one that quit cleanly; storage that's blocked, or full and then freed;
no WebGPU; forced colors; sorting and picking in the chart's dialog as nights leave the list; and a
forest of 1,200 nights. Two earlier pages, eb5c846 and f988f01, were built, and 28 of their saves
were opened, filled in, run and reloaded. Over 30 nights of random tools, about 1,800 checks of the
panels, cards and tables of both forests agreed with sums worked out separately from the save. A
real phone, a real GPU and other browsers weren't tried.

### Bugs

1. **On a small phone with a touch screen, the hint lies over the card.**
   - Input: a first visit at 320 by 568, with a touch screen, so that `(pointer: coarse)` matches.
     Tap Fill.
   - Right: the ticket's case 8 says that at this size "no panel hides another". With a mouse, none
     does.
   - Seen: the toolbar takes three rows, and is 142 pixels tall instead of 79. The card runs from
     y = 270 to 418 and the hint from 372 to 412, so its words are printed over the mother's first
     find. With Watch in hand it covers 23 pixels. It also happens at 320 by 480, and at widths up
     to 335.
   - On its side, at 568 by 320 or 640 by 360, the hint covers 23 pixels of a full card, and the
     toolbar covers 4. At 640 by 360, neither did before Fill. These sizes are clear with a mouse,
     so this isn't the earlier review's bug 2.
   - At 320 wide on Night 11, "10 hours to dawn" also runs into "58 mothers".

2. **A killed browser loses more than the minute that README.md allows.**
   - Input: open the page in a new profile, and let it run at 1× for about four and a half minutes.
     Call for rain just after Chromium has written its Local Storage folder. Wait 100 seconds, kill
     the browser with SIGKILL, and open the page again.
   - Right: "it may lose a minute of what it was given to keep", so the forest has that rain and its
     mark.
   - Seen: it was killed on Night 8, and opened on Day 6 with no notice. That's 106 seconds earlier,
     and the rain and its mark were gone. By then, the browser's writes to disk had come 93 and 103
     seconds apart, with a save of about 300 KB. A clean quit kept a call for rain that was made
     just before it.

### For the owner to decide

- **With forced colors, as in Windows' contrast themes, the charts are blank.** Every column of the
  chart's dialog goes, as do the bars and the families' colored dots, so nothing says which frog or
  ring is whose. The tables and the picture still show. Should these keep their colors?
- **Without WebGPU, the tools still work on a forest that can't be seen.** With a kept forest, under
  "This page needs a browser that has WebGPU.", six clicks with Fill filled in two puddles for good.
  The ticket doesn't list this among Fill's refusals. Should the tools wait for the picture?
- **Following one mother turns into following strangers.** On a first visit, tap Delia on Night 3,
  press F, and don't drag. When she's forgotten on Night 5, the tour starts again with Follow still
  on, and goes to Ivy, Trini and so on, while Fill is still in hand. Should following end with her?

A development build also warns in the console that site/src/scene/plants.stet:56 gives `pow` a
negative number, for which GPUs differ. Nothing wrong showed in the picture on the software GPU.

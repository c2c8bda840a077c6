# Reviews

## 2027-01-09, after Fill

Two small bugs were found. Neither loses an egg or gives a wrong count.

**What was tried.** On the rules: six forests of about 68 days, each with 2,500 random steps of
tools, rain, saves and "Compare from now", and 30 nights each with 220, 40, 20 and 10 puddles. On
the page, in Chromium with a software GPU: 49 fills under mothers in mid-errand, with reloads
between; saves with a right checksum but wrong eggs, errands, names or version; two tabs; held keys,
keys in dialogs and double clicks; 300 random steps; a forest of 111 nights; and about 300 sizes of
window. No proved rule was broken, and nothing panicked. A real GPU and a killed browser weren't
tried.

### Bugs

1. **Dig can refuse the ground where a puddle has just been filled in.**
   - Input: on a first visit, in a window of 1280 by 800, press D and click at (860, 200). A small
     puddle appears, with its middle at (863, 186). Press F and click there. Press D and click there
     again.
   - Right: a new puddle. The ticket says "Dig can use the ground again", and nothing else has
     changed since one fitted there.
   - Seen: "There's no room for a puddle there.", and nothing is dug. A click at (860, 200) still
     digs it. Of 1,383 places where Dig works in that forest, 67 are refused after a Fill at some
     pixel within three of the puddle's middle. Once the floor is dug full, it happens to the
     forest's own puddles too: 2 of the 220, and 34 of 184 dug ones.

2. **In a small, wide window, a mother's card is cut off and partly covered.**
   - Input: watch a mother named Talia in a window of 480 by 320, which is also what a window of
     1440 by 960 is when it's zoomed to 300%.
   - Right: her card is whole and nothing covers it, as at 568 by 320.
   - Seen: her card is wider than its panel, and all but 4 pixels of "Stop watching" are outside it
     until it's scrolled sideways. With any tool, the hint covers the bottom 15 pixels of a full
     card. The hint did that at each width tried from 380 to 560, at heights of 320 and 360.

### For the owner to decide

README.md allows each of these, but each could hurt a viewer.

- **A second tab stops the first from being kept, even once it's closed, and nothing says so.** Open
  the page at 10×, open a second tab, and close that. Watch the first until Night 7, pause and
  reload. It's back on Night 3. Any amount of watching can be lost in this way, unless the viewer
  meddles. Should the tab that's left take over, or say that it isn't being kept?
- **A kept forest that can't be read is overwritten as the page opens.** A sound save that's marked
  as a later version was replaced by Night 3 before the notice could be read. So undoing a release
  can destroy a forest for good. Should the old text be put aside?
- **With few puddles, mothers leave one that would do for one that they can't reach before dawn.**
  README.md tells only of split clutches, but it costs whole ones too. On a first visit, fill in all
  but every 22nd puddle by id. That night Elia leaves a find that she rates 55 for one of 57, which
  is 100 ticks away with 71 left, and takes 58 eggs home. Dawn caught 274 of 1,355 mothers going
  back with ten puddles left, 99 of 1,996 with 40, and none of 5,126 with 220. With ten, 128 of
  those 274 could have used their latest find. Should she count the time that it takes to get back?

// Opening a tab on some forests, and reading back what it has. For the picture, see looking.tests.
import test_tabs { BrowserTab, css, open_blank_tab }
import ../keeping
import ../life/comparison { Comparison }
import ../life/forest { Forest }
import ../life/snapshot { Snapshot }

// A tab with no GPU, whose forests therefore stand still.
pub fn open_on(forests: Comparison) -> BrowserTab {
  tab = open_blank_tab()
  tab.store(:local, keeping.forest_key, Snapshot { forests }.write())
  tab.visit("/")
  tab
}

// What a browser keeps of a forest whose comparison has just begun.
pub fn as_kept(forest: Forest) -> Text { Snapshot { forests: Comparison(forest) }.write() }

pub fn kept_forests(tab: BrowserTab) -> Comparison {
  snapshot.read(tab.stored(:local, keeping.forest_key) else "")?.forests
    else panic("no forest is kept")
}

pub fn verdict(tab: BrowserTab) -> Text { tab.texts(css(".outcome .verdict")).join("|") }

import test_tabs { css, open_tab, wait }
import ../testing/looking { visit }

with test_tabs

test "keys pick up tools, pause and open the help" {
  tab = open_tab("/")
  tab.press("s")
  expect tab.texts(css(".tool[aria-pressed=true]")) == ["Shade"]
  expect tab.has_text(css(".hint"), "lean a leaf")
  tab.press("p")
  expect tab.is_visible("Play")
  tab.press("?")
  expect tab.is_visible("Things to try")
}

test "the hint for Shade promises only that a puddle dries more slowly by day" {
  tab = open_tab("/")
  tab.click("Shade")
  expect tab.texts(css(".hint"))
    == ["Tap a puddle to lean a leaf over it. It will dry more slowly by day."]
}

test "a new forest starts with every egg unlaid" {
  tab = open_tab("/")
  tab.click("Help")
  tab.click("Start a new forest")
  tab.click("Start over")
  expect tab.texts(css(".time")) == ["Night 1 14 hours to dawn"]
  expect tab.texts(css(".almanac dd"))[1..] == ["0", "0", "0"]
  expect not tab.is_visible("Things to try")

  // The question has been answered, so it isn't asked again.
  tab.click("Help")
  expect tab.count(css("dialog")) == 1
}

test "one press of Escape closes the help that a key opened" {
  tab = open_tab("/")
  tab.press("?")
  wait(2s)
  expect tab.is_visible("Things to try")
  tab.press("escape")
  expect not tab.is_visible("Things to try")
}

test "whichever button opens a dialog from the keyboard, one press of Escape closes it" {
  tab = open_tab("/")
  var dialogs = 0
  tab.focus(css("canvas"))
  for _ in 0..tab.count(css("button")) {
    tab.press("tab")
    tab.press("enter")
    wait(2s)
    if tab.count(css("dialog")) == 0 { continue }
    dialogs += 1
    tab.press("escape")
    expect tab.count(css("dialog")) == 0
  }

  expect dialogs == 2
}

test "the help says how a mother settles a tie" {
  tab = open_tab("/")
  tab.click("Help")
  expect tab.has_text(css(".help"), "appeal equally, she takes the one that had more spare room.")
  expect tab.has_text(css(".help"), "she takes the one that she's at, or else the earlier.")
}

test "the help explains the comparison, and lists its key" {
  tab = open_tab("/")
  tab.click("Help")
  for words in ["nothing that you do touches it", "the same luck", "“Compare from now”"] {
    expect tab.has_text(css(".help"), words)
  }

  expect tab.has_text(css(".shortcuts"), "Left alone")
}

test "Fill is next to Dig, and has its key, its hint and its lines in the help" {
  tab = open_tab("/")
  expect tab.texts(css(".tool")) == ["Watch", "Dig", "Fill", "Shade", "Larvae", "Net", "Rain"]
  tab.press("f")
  expect tab.texts(css(".tool[aria-pressed=true]")) == ["Fill"]
  expect tab.has_text(css(".hint"), "Tap a puddle to fill it in")
  tab.click("Help")
  expect tab.has_text(css(".help"), "Fill turns a puddle back into bare ground.")
  expect tab.has_text(css(".shortcuts"), "Fill")
}

test "the question about a new forest names the night that this one has run on to" {
  set_time_limit(480s)
  page = visit()
  for button in ["10×", "Help", "Start a new forest"] { page.tab.click(button) }
  expect page.tab.is_visible("This one has reached night 3, and will be lost.")
  wait(8s)
  expect page.tab.is_visible("This one has reached night 4, and will be lost.")
}

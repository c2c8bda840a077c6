import test_tabs { css, wait }
import ./looking { Visit, visit }

with test_tabs

// All that the card says of the puddle that's being watched.
fn Visit.card(self) -> List<Text> { @tab.texts(css(".inspector h2, .facts li")) }

test "a right click drops no larva, and a left click does" {
  set_time_limit(480s)
  page = visit(1280, 800)
  (_, puddle) = page.empty_puddles()[0]
  page.tap(puddle.at)
  page.tab.click("Larvae")
  page.point_at(puddle.at)
  page.tab.right_click(css("canvas"))
  wait(1s)
  expect page.card().has("It has no larvae.")

  page.tap(puddle.at)
  expect page.card().has("It has 1 larva.")
}

// The page: the forest, with its panels laid over it.
import widgets/tooltips
import ./panels/almanac { Almanac }
import ./panels/toolbar { Toolbar }
import ./stage { Stage }

view Page() {
  <main class="dark">
    <Stage/>
    <header class="panel almanac"><Almanac/></header>
    <Toolbar/>
    <tooltips.Tooltips/>
  </main>
}

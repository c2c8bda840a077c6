// The page: the forest, with its panels laid over it.
import widgets/toasts
import widgets/tooltips
import ./panels/almanac { Almanac }
import ./panels/inspector { Inspector }
import ./panels/toolbar { Toolbar }
import ./stage { Stage }

view Page() {
  <main class="dark">
    <Stage/>
    <Inspector/>
    <Almanac/>
    <Toolbar/>
    <toasts.ToastList/>
    <tooltips.Tooltips/>
  </main>
}

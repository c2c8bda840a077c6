// The page: the forest, with its panels laid over it.
import widgets/toasts
import widgets/tooltips
import ./panels/almanac { Almanac }
import ./panels/help { Help }
import ./panels/inspector { Inspector }
import ./panels/toolbar { Toolbar }
import ./stage { Stage }

view Page() {
  <main class="dark" on.keydown={help.press_key(event)}>
    <Stage/>
    <Inspector/>
    <Almanac/>
    <Toolbar/>
    <Help/>
    <toasts.ToastList/>
    <tooltips.Tooltips/>
  </main>
}

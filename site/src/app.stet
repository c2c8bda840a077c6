// The page: the forest, with its panels laid over it.
import widgets/toasts
import widgets/tooltips
import ./keyboard
import ./life/comparison { Comparison }
import ./life/forest { Forest }
import ./life/frog { Frog }
import ./life/nursery { Nursery }
import ./panels/almanac { Almanac }
import ./panels/help { Help }
import ./panels/inspector { Inspector }
import ./panels/toolbar { Toolbar }
import ./rules/mother { Mother }
import ./stage { Stage }
import ./world

// Nothing on the page goes around the steps whose claims say what a mother learns and lays, and
// what becomes of her young.
claim never uses Mother.remember except [Frog.step]
claim never uses Mother.find_gone except [Frog.step]
claim never uses Mother.lay except [Frog.step]
claim never uses Mother.settle except [Nursery.live_an_hour, Nursery.dry_out]
claim never uses Nursery.dry_out except [Forest.fill]

// Nothing but "Compare from now" copies the viewer's forest over the one left alone.
claim never uses Comparison.start_afresh except [world.compare_from_now]

view Page() {
  <main class="dark" class.left-alone={world.is_showing_alone} on.keydown={keyboard.press(event)}>
    <Stage/>
    <Inspector/>
    <Almanac/>
    <Toolbar/>
    <Help><keyboard.Keys/></Help>
    <toasts.ToastList/>
    <tooltips.Tooltips/>
  </main>
}

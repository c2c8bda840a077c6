// The buttons along the bottom of the window.
import icons { Icon }
import ../life/tool { Tool }
import ../viewer
import ../world { Speed }
import ./help
import ./icon_button { IconButton }

table hint_for(tool: Tool?, is_left_alone: Bool) -> Str {
  none          | _    => "Tap a frog to follow her, or a puddle to look into it."
  _             | true => "This tool does nothing in the forest left alone."
  some(:dig)    | _    => "Tap bare ground to dig a puddle, or a puddle to deepen it."
  some(:fill)   | _    => "Tap a puddle to fill it in for good. Any young in it will be lost."
  some(:shade)  | _    => "Tap a puddle to lean a leaf over it. It will dry more slowly by day."
  some(:larvae) | _    => "Tap a puddle to drop in a larva. A mother who has tasted it already won't know."
  some(:net)    | _    => "Tap a puddle to scoop out its larvae."
}

pub view Toolbar() {
  <p class="hint" role="status">{hint_for(viewer.tool, world.is_showing_alone)}</p>
  <nav class="panel toolbar" aria-label="Controls">
    <div role="group" aria-label="Tools">
      <ToolButton tool={none} label="Watch" icon={icons.eye}/>
      <ToolButton tool={:dig} label="Dig" icon={icons.shovel}/>
      <ToolButton tool={:fill} label="Fill" icon={icons.droplet_off}/>
      <ToolButton tool={:shade} label="Shade" icon={icons.leaf}/>
      <ToolButton tool={:larvae} label="Larvae" icon={icons.bug}/>
      <ToolButton tool={:net} label="Net" icon={icons.bug_off}/>
      <button class="ghost tool" on.click={viewer.call_rain()}>
        <Icon name={icons.cloud_rain}/>"Rain"
      </button>
    </div>
    <TimeButtons/>
    <div role="group" aria-label="View">
      <IconButton label="Zoom out" icon={icons.zoom_out} on.press={viewer.zoom_by(0.5)}/>
      <IconButton label="Zoom in" icon={icons.zoom_in} on.press={viewer.zoom_by(2.0)}/>
      <IconButton label="Help" icon={icons.circle_help} on.press={help.open()}/>
    </div>
  </nav>
}

view ToolButton(tool: Tool?, label: Str, icon: icons.Drawing) {
  <button class="ghost tool" aria-pressed={viewer.tool == tool} on.click={viewer.pick_up(tool)}>
    <Icon name={icon}/>{label}
  </button>
}

view TimeButtons() {
  <div role="group" aria-label="Time">
    <IconButton
      label={if world.is_paused { "Play" } else { "Pause" }}
      icon={if world.is_paused { icons.play } else { icons.pause }}
      on.press={world.toggle_pause()}
    />
    for speed in Speed.all {
      <button class="ghost" aria-pressed={world.speed == speed} on.click={world.run_at(speed)}>
        "{speed.times}×"
      </button>
    }
  </div>
}

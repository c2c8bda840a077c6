// The buttons along the bottom of the window.
import icons { Icon }
import ../viewer
import ../world { Speed }

pub view Toolbar() {
  <nav class="panel toolbar" aria-label="Controls">
    <TimeButtons/>
    <div role="group" aria-label="View">
      <IconButton label="Zoom out" icon={icons.zoom_out} on.press={viewer.zoom_by(0.5)}/>
      <IconButton label="Zoom in" icon={icons.zoom_in} on.press={viewer.zoom_by(2.0)}/>
    </div>
  </nav>
}

view TimeButtons() {
  <div role="group" aria-label="Time">
    <IconButton
      label={if world.is_paused { "Play" } else { "Pause" }}
      icon={if world.is_paused { icons.play } else { icons.pause }}
      on.press={world.toggle_pause()}
    />
    for speed in Speed.all {
      <button class="ghost" aria-pressed={world.speed == speed} on.click={world.run_at(speed)}>
        "{speed.times}×"
      </button>
    }
  </div>
}

pub view IconButton(label: Str, icon: icons.Drawing, on.press) {
  <button class="ghost icon" aria-label={label} data-tip={label} on.click={on.press()}>
    <Icon name={icon}/>
  </button>
}

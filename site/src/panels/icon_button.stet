import icons { Icon }

// A button whose label is only shown as its tooltip.
pub view IconButton(label: Str, icon: icons.Drawing, on.press) {
  <button class="ghost icon" aria-label={label} data-tip={label} on.click={on.press()}>
    <Icon name={icon}/>
  </button>
}

// A dialog opens with the focus here, so it has no tooltip, which would swallow the first Escape.
pub view CloseButton(on.press) {
  <button class="ghost icon" aria-label="Close" on.click={on.press()}>
    <Icon name={icons.x}/>
  </button>
}

import icons { Icon }

// A button whose label is only shown as its tooltip.
pub view IconButton(label: Str, icon: icons.Drawing, on.press) {
  <button class="ghost icon" aria-label={label} data-tip={label} on.click={on.press()}>
    <Icon name={icon}/>
  </button>
}

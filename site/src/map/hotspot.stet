import ../game { Subject }

// A part of the map that works as a button, for the pointer and for the keyboard.
pub view Hotspot(subject: Subject, label: Str, on.press, children: view()) {
  <g
    class="hotspot"
    role="button"
    tabindex="0"
    aria-label={label}
    aria-pressed={game.selection == subject}
    on.click={on.press()}
    on.keydown.enter={on.press()}
    on.keydown.space.prevent={on.press()}
  >
    children()
  </g>
}

import ../game { Subject }
import ./frame
import ./layout { Point, position }

// A part of the map that works as a button, for the pointer and for the keyboard.
pub view Hotspot(subject: Subject, label: Str, on.press, children: view()) {
  <g
    class="hotspot"
    role="button"
    tabindex="0"
    aria-label={label}
    aria-pressed={game.selection == subject}
    on.focus={if is_keyboard_focus() { show(subject) }}
    on.click={on.press()}
    on.keydown.enter={on.press()}
    on.keydown.space.prevent={on.press()}
  >
    <g id={id_of(subject)}>children()</g>
  </g>
}

// A press gives the focus too, and the map mustn't move under the pointer.
fn is_keyboard_focus() -> Bool {
  not Window.find(".hotspot:focus-visible", "aria-label").is_empty()
}

fn show(subject: Subject) {
  frame.bring_into_view(middle_of(subject))
  Window.scroll_into_view(id_of(subject))
}

fn id_of(subject: Subject) -> HtmlName {
  match subject {
    :place(place) => "place-{place.name}"
    :route(route) => "route-{route.name}"
  }
}

fn middle_of(subject: Subject) -> Point {
  match subject {
    :place(place) => position(place)
    :route(route) => position(route.from).toward(position(route.to), 0.5)
  }
}

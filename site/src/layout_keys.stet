// A screen hears a key if the focus is inside it, or is nowhere. But a layout's link or button
// keeps the focus once it's been used, so the layouts pass their keys on.

var pressed: List<KeyEvent> = []

pub fn pass_on(key: KeyEvent) { @pressed.push(key) }

// For a screen that has shortcuts. It sends the keys that are passed on while it's drawn.
pub view LayoutKeys(on.press: KeyEvent) {
  task listen {
    @pressed.clear()
    loop {
      await until not @pressed.is_empty()
      on.press(@pressed.remove(0))
    }
  }
}

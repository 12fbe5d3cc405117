// A key that's pressed with Ctrl, Alt or Cmd belongs to the browser or the computer.
pub fn is_shortcut(event: KeyEvent) -> Bool { event.ctrl or event.alt or event.meta }

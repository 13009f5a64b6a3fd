// What the main screen and the dialogs both use.
import extra/term_ui as ui
import extra/tui { Style }

pub const muted = Style { dim: true }

// Shows the notice, or else the line of keys.
pub fn footer(notice: Text?, keys: Str) {
  match notice {
    some(text) => ui.text(text, style: Style { color: :yellow })
    none => ui.label(keys, style: muted)
  }
}

pub fn is_typed(char: Char) -> Bool { ui.is_pressed(:char(char)) }

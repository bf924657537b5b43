// What several screens draw alike.
import extra/term_ui as ui
import extra/tui { Style }

pub const muted = Style { dim: true }

// The top row of a chapter or its journal. `show_right` draws the row's right end.
pub fn show_heading(title: Str, subtitle: Str, is_saved: Bool, show_right: fn()) {
  ui.row(gap: 1, padding: (1, 0), () => {
    ui.label(title, Style { bold: true })
    ui.label("· {subtitle}", muted)
    if not is_saved { show_not_saved() }
    ui.spacer()
    show_right()
  })
}

pub fn show_not_saved() {
  ui.label(" Not saved ", Style { color: :red, bold: true, reverse: true })
}

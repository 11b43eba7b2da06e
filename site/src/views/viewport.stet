// What the views ask of the browser's window.

// This matches the style sheets.
pub fn has_one_column() -> Bool { Window.matches_media("(width < 960px)") }

pub fn prefers_stillness() -> Bool { Window.matches_media("(prefers-reduced-motion: reduce)") }

pub fn go_to(id: Str) {
  Window.focus(id)
  Window.scroll_to(id)
}

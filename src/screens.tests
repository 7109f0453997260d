// Helpers for a scene on any screen.
import test_tabs { BrowserTab, css }
import server/scenarios { wait }

// The rows of the table that's inside `selector`, each with a bar between its cells.
pub fn rows_of(tab: BrowserTab, selector: Str) -> List<Text> {
  cells = tab.texts(css("{selector} tbody tr:not([aria-hidden]) > *"))
  if cells.is_empty() { return [] }
  cells.chunks(tab.count(css("{selector} thead th"))).map(row => row.join("|"))
}

// A page that's open hears of someone else's change within a few seconds. This leaves ample time.
pub fn let_pages_catch_up() { wait(15s) }

// How much of a list there's room for on the screen.
import extra/tui { Run }

// The rows that these take, if each is wrapped and starts a new one.
pub fn rows_for(entries: [Text], columns: Size) -> Int {
  entries.sum(entry => tui.wrap([Run { text: entry }], columns).size)
}

// Unless they all fit, it leaves a row to count the rest in.
pub fn count_that_fit(entries: [Text], columns: Size, rows: Int) -> Size {
  var used = 0
  for at, entry in entries {
    used += rows_for([entry], columns)
    if used > if at == entries.size - 1 { rows } else { rows - 1 } { return at }
  }

  entries.size
}

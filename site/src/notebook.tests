import ./examples { finished, short_night, stepped, two_am, walked_back }

// Scraps the test from a screen that's up to date.
fn scrap_as_shown(edit book: Notebook) -> Bool {
  shown = copy book
  book.apply(:scrap, shown, two_am())
}

test "a scrapped test leaves nothing but the earlier tests, however far it had got" {
  earlier: List<Tally> = [finished(4.20, [(5, 4.10)], [])]
  var current = each(
    stepped(2.69, []),
    walked_back(short_night(), [2.43, 2.68]),
    finished(2.69, [(1, 1.00)], [2.69]),
  )
  current.set_allowance(2.0)
  practice_leak: Stretch? = if each(false, true) { district.stretch_behind(3) } else { none }
  var book = Notebook { current, earlier, practice_leak }
  expect scrap_as_shown(edit book)
  expect book == Notebook { earlier }
}

test "a test with a valve shut isn't scrapped" {
  current = each(short_night(), walked_back(short_night(), [2.43]))
  var book = Notebook { current }
  expect not scrap_as_shown(edit book)
  expect book == Notebook { current }
}

test "a test that she wasn't asked about isn't scrapped" {
  saved = Notebook { current: stepped(4.20, []) }
  var book = copy saved
  expect not book.apply(:scrap, Notebook { current: stepped(2.69, []) }, two_am())
  expect book == saved
}

// Everything that's kept on the phone.
import json { Json }
import ./district { Stretch }
import ./tally { Tally }

pub data Notebook is Json {
  current: Tally = Tally(),
  earlier: List<Tally> = [],
  // Where the pretend leak is, if the current test is for practice.
  practice_leak: Stretch? = none,
}

// Once a test has a reading, it stays real or stays a practice.
pub fn Notebook.set_practice(edit self, leak: Stretch?) {
  claim @practice_leak == if @current.is_started() { old @practice_leak } else { leak }
  claim identical(self, Notebook { ..old self, practice_leak: @practice_leak })

  if not @current.is_started() { @practice_leak = leak }
}

// Puts a finished test away and begins a blank one. It's kept if it was real and shut a valve.
pub fn Notebook.turn_page(edit self) -> Bool {
  claim result == old @current.is_finished()
  claim if result {
    @current == Tally() and @practice_leak is none
  } else {
    identical(self, old self)
  }

  claim if result and old (@practice_leak is none and @current.closures.size > 0) {
    @earlier == old @earlier + [old @current]
  } else {
    @earlier == old @earlier
  }

  // Starting again never forgets a valve that's shut.
  claim if old tally.shut_count(@current) > 0 { identical(self, old self) }

  if not @current.is_finished() { return false }
  if @practice_leak is none and not @current.closures.is_empty() { @earlier.push(@current) }
  @current = Tally()
  @practice_leak = none
  true
}

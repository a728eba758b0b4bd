// Everything that's kept on the phone.
import json { Json }
import ./tally { Tally }

pub data Notebook is Json { current: Tally = Tally(), earlier: List<Tally> = [] }

// Puts a finished test away and begins a blank one. One that shut no valve isn't worth keeping.
pub fn Notebook.turn_page(edit self) -> Bool {
  claim result == old @current.is_finished()

  // Starting again never forgets a valve that's shut.
  claim if old tally.shut_count(@current) > 0 { identical(self, old self) }

  if not @current.is_finished() { return false }
  if not @current.closures.is_empty() { @earlier.push(@current) }
  @current = Tally()
  true
}

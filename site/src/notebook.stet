// Everything that's kept on the phone.
import json { Json }
import ./district { Stretch, Valve }
import ./tally { Allowance, Reading, Tally, is_shut }

pub data Notebook is Json {
  current: Tally = Tally(),
  earlier: List<Tally> = [],
  // Where the pretend leak is, if the current test is for practice.
  practice_leak: Stretch? = none,
}

// All that a tap can do to the notebook.
pub type Change =
  | set_practice(leak: Stretch?)
  | record(index: Size, reading: Reading)
  | correct(index: Size, reading: Reading)
  | record_return(index: Size, flow: Reading)
  | correct_return(index: Size, flow: Reading)
  | set_allowance(Allowance)
  | shut(Valve)
  | take_back(Valve)
  | reopen(Valve)
  | mark_still_shut(Valve)
  | finish
  | begin_new_test
  | scrap

// Returns false if the change isn't allowed just now. `shown` is what was on her screen when she
// tapped or was asked, which another tab may have overtaken. These claims also bind any change
// that's added later.
pub fn Notebook.apply(edit self, change: Change, shown: Notebook, now: Moment) -> Bool {
  claim result or identical(self, old self)

  // All that she can do to a test that she hasn't seen is to add a valve to its count.
  claim if result and shown != old self {
    tally.shut_count(@current) == old tally.shut_count(@current) + 1
      and @current.readings == old @current.readings
  }

  // A valve joins or leaves the count only by a change that names it.
  claim every valve: Valve {
    is_shut(@current, valve)
      == if is_shut(old @current, valve) {
        not (result and (change == :reopen(valve) or change == :take_back(valve)))
      } else {
        result and (change == :shut(valve) or change == :mark_still_shut(valve))
      }
  }

  claim if change is :reopen(valve) { result == old (shown == self and is_shut(@current, valve)) }

  // The valve is already shut when she says so, and to refuse it could leave a street dry.
  claim if change is :shut(valve)
      and old (@current.is_started() and @current.step_of(valve) is none) {
    result and is_shut(@current, valve)
  }

  // A blank test mustn't finish, since it could then never take its starting flow.
  claim if change == :finish {
    result
      == old (shown == self
        and @current.is_started()
        and not @current.is_finished()
        and tally.shut_count(@current) == 0)
  }

  // A real test never becomes a practice, which wouldn't be kept.
  claim if old (@current.is_started() and @practice_leak is none) { @practice_leak is none }

  // No earlier test is ever changed or lost.
  claim every at, kept in old @earlier { @earlier.get(at) == kept }

  // Unless it's scrapped, a test goes only when a new one begins, which keeps it if it was real and
  // shut a valve.
  claim if old @current.is_started() and not @current.is_started() {
    change is :begin_new_test | :scrap
  }

  claim if change == :begin_new_test { result == old (shown == self and @current.is_finished()) }

  claim if result
      and change == :begin_new_test
      and old (@practice_leak is none and @current.closures.size > 0) {
    @earlier == old @earlier + [old @current]
  }

  // Scrapping throws away the test that she was asked about, once every valve is open.
  claim if change == :scrap {
    result == old (shown == self and @current.is_started() and tally.shut_count(@current) == 0)
  }

  claim if result and change == :scrap { @current == Tally() and @practice_leak is none }
  claim if change == :scrap { @earlier == old @earlier }

  // What she enters is kept as she gave it, and nothing else changes the allowance.
  claim if shown == old self {
    match change {
      :record(index, reading) => if old (@current.is_stepping()
          and index == @current.readings.size == @current.closures.size) {
        @current.readings == old @current.readings + [reading]
      }
      :correct(index, reading) => if index < old @current.readings.size {
        @current.readings.get(index) == reading
      }
      :set_allowance(allowance) => @current.allowance == allowance
      else => true
    }
  }

  claim @current.allowance == old @current.allowance
    or change is :set_allowance(_) | :begin_new_test | :scrap

  // A reading stays until she corrects it, takes back its valve, puts the finished test away or
  // scraps the test.
  claim every index, reading in old @current.readings {
    @current.readings.get(index) == reading or match change {
      :correct(corrected, _) => index == corrected
      :take_back(_) => index == old @current.closures.size
      :begin_new_test => old @current.is_finished()
      :scrap => true
      else => false
    }
  }

  // A return flow that's due, or a correction of one, is kept as she gave it and changes nothing
  // else.
  claim match change {
    :record_return(index, _) =>
      result == old (shown == self and tally.is_return_due(@current, index))
    :correct_return(index, _) => result == old (shown == self and @current.return_flows.has(index))
    else => true
  }

  claim if result and change is :record_return(index, flow) | :correct_return(index, flow) {
    tally.is_with_return(@current, old @current, index, flow)
  }

  // A return flow joins only the reading that had the same valves shut, and those never change.
  claim every index, _ in @current.return_flows {
    every valve: Valve {
      tally.was_shut_for(@current, index, valve)
        == if (old @current).return_flows.has(index) {
          tally.was_shut_for(old @current, index, valve)
        } else {
          is_shut(@current, valve)
        }
    }
  }

  // It stays until she corrects it, a valve that joins the count discards it, or its test is put
  // away or scrapped.
  claim every index, flow in old @current.return_flows {
    @current.return_flows.get(index) == flow or match change {
      :correct_return(corrected, _) => index == corrected
      :mark_still_shut(valve) => not tally.was_shut_for(old @current, index, valve)
      :shut(_) => index == 0
      :begin_new_test => old @current.is_finished()
      :scrap => true
      else => false
    }
  }

  if shown != self and change is not :shut(_) | :mark_still_shut(_) { return false }
  match change {
    :set_practice(leak) => {
      @set_practice(leak)
      true
    }
    :record(index, reading) => index == @current.readings.size and @current.record(reading)
    :correct(index, reading) => @current.correct(index, reading)
    :record_return(index, flow) => @current.record_return(index, flow)
    :correct_return(index, flow) => @current.correct_return(index, flow)
    :set_allowance(allowance) => {
      @current.set_allowance(allowance)
      true
    }
    :shut(valve) => @current.shut(valve, now)
    :take_back(valve) => @current.take_back(valve)
    :reopen(valve) => @current.reopen(valve, now)
    :mark_still_shut(valve) => @current.mark_still_shut(valve)
    :finish => @current.is_started() and @current.finish(now)
    :begin_new_test => @begin_new_test()
    :scrap => @scrap()
  }
}

// Once a test has a reading, it stays real or stays a practice.
fn Notebook.set_practice(edit self, leak: Stretch?) {
  claim @practice_leak == if @current.is_started() { old @practice_leak } else { leak }
  claim identical(self, Notebook { ..old self, practice_leak: @practice_leak })

  if not @current.is_started() { @practice_leak = leak }
}

// Puts a finished test away and begins a blank one. It's kept if it was real and shut a valve.
fn Notebook.begin_new_test(edit self) -> Bool {
  claim result == old @current.is_finished()
  claim if result {
    @current == Tally() and @practice_leak is none
  } else {
    identical(self, old self)
  }

  claim if result and old (@practice_leak is none and @current.closures.size > 0) {
    @earlier == old @earlier + [old @current]
  } else {
    @earlier == old @earlier
  }

  // Starting again never forgets a valve that's shut.
  claim if old tally.shut_count(@current) > 0 { identical(self, old self) }

  if not @current.is_finished() { return false }
  if @practice_leak is none and not @current.closures.is_empty() { @earlier.push(@current) }
  @current = Tally()
  @practice_leak = none
  true
}

// Throws the test away, finished or not, and begins a blank one.
fn Notebook.scrap(edit self) -> Bool {
  claim result == old (@current.is_started() and tally.shut_count(@current) == 0)
  claim if result {
    @current == Tally() and @practice_leak is none and @earlier == old @earlier
  } else {
    identical(self, old self)
  }

  // A blank test would count 0 while a street is still dry.
  if not @current.is_started() or not @current.shut_valves().is_empty() { return false }
  @current = Tally()
  @practice_leak = none
  true
}

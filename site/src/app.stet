import widgets/dialog
import widgets/toasts
import ./counter { Counter }
import ./keypad { Keypad }
import ./state
import ./valves { Valves }

view Page() {
  <div class="app dark" class.settling={state.settle.running}>
    <Counter/>
    <main>
      if state.keypad is some(index) { <Keypad key={index} index={index}/> } else { <Valves/> }
    </main>
    <dialog.ConfirmDialog/>
    <toasts.ToastList/>
  </div>
}

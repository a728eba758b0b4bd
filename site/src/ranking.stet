import icons { Icon }
import ./advice
import ./scores { Score }
import ./state
import ./tally { Allowance, HomeUse }
import ./taps
import ./way_back
import ./words { figure }

pub view Ranking() {
  live ranked = scores.ranking(state.night)
  live given = advice.advise(state.night)

  <section class="screen">
    <div class="columns-key">
      <h2>"Worst first"</h2><span class="quiet">"L/h lost per km"</span>
    </div>
    <ol>
      for at, score in @ranked {
        <Row
          rank={at + 1}
          score={score}
          worst={@ranked[0].loss_per_km()}
          is_suspect={@given == :listen(score)}
        />
      }
    </ol>
    <AllowanceStepper/>
  </section>
}

view Row(rank: Int, score: Score, worst: Int, is_suspect: Bool) {
  rate = score.loss_per_km()
  percent = if 0 < rate <= worst { rate * 100 / worst } else { 0 }

  <li class="score" class.worst={is_suspect} class.rest={score.is_the_rest()}>
    <span class="rank">"{rank}{ordinal_ending(rank)}"</span>
    <h3>{words.place(score)}</h3>
    <strong>{figure(rate)}</strong>
    <div class="bar"><div style.width="{percent}%"></div></div>
    <p class="working">
      "{figure(score.litres())} L/h, less {figure(score.home_use())} for {score.homes()} homes, "
      "over {figure(score.metres())} m"
    </p>
    if way_back.return_loss(state.night, score) is some(loss) {
      <p class="return-loss">
        "Return loss {figure(loss)} L/h"
        if way_back.is_doubtful(state.night, score) { " " <span class="doubtful">"Doubtful"</span> }
      </p>
    }
    if score.has_risen() {
      <p class="flagged"><Icon name={icons.flag}/>"The flow rose at this step"</p>
    }
  </li>
}

table ordinal_ending(rank: Int) -> Str {
  1    => "st"
  2    => "nd"
  3    => "rd"
  else => "th"
}

view AllowanceStepper() {
  <div class="allowance">
    <Nudge label="Lower the allowance" change={-0.1}><Icon name={icons.minus}/></Nudge>
    <p role="status"><strong>"{state.night.allowance} L/h"</strong>" allowed for each home"</p>
    <Nudge label="Raise the allowance" change={0.1}><Icon name={icons.plus}/></Nudge>
  </div>
}

view Nudge(label: Str, change: HomeUse, children: view()) {
  live nudged = Allowance.of(state.night.allowance + change)

  <button
    class="big square"
    aria-label={label}
    disabled={@nudged is none}
    on.click={taps.set_allowance(@nudged else return)}
  >
    children()
  </button>
}

// What the banner says: a verdict, which puts the advice into words, and any warnings. The report
// and the list of earlier tests repeat it.
import ./advice
import ./district { Valve }
import ./scores { Score, is_at_dry_valve }
import ./tally { Tally }
import ./way_back
import ./words { figure, place }

pub data Verdict { headline: Text, detail: Text }

pub fn verdict_of(night: Tally) -> Verdict {
  claim (result.headline == "No sign of a leak")
    == (night.readings.size >= 2 and not advice.is_losing_water(night))
  claim (result.headline == "No clear leak")
    == (night.readings.size >= 2
      and advice.is_losing_water(night)
      and not advice.is_worth_a_walk(night))
  claim match advice.advise(night) {
    :too_early => result.headline is "Nothing scored yet" | "Nothing was scored"
    :unexplained(_) => result.headline == "A drop isn't explained"
    :rest_is_worse(_, _) =>
      result.headline is "The worst is still ahead" | "The worst wasn't reached"
    :listen(score) => result.headline == "Listen on {place(score)}"
    :doubtful(_) => result.headline == "A drop didn't come back"
    :small_losses | :no_loss => true
  }

  match advice.advise(night) {
    :too_early if not night.is_stepping() => Verdict {
      headline: "Nothing was scored",
      detail: "No valve has a reading.",
    }
    :too_early => Verdict { headline: "Nothing scored yet", detail: "Work in from the far end." }
    :no_loss => Verdict {
      headline: "No sign of a leak",
      detail: "The homes' allowance covers the flow.",
    }
    :small_losses => Verdict {
      headline: "No clear leak",
      detail: "Every loss is under {scores.least_loss} L/h.",
    }
    :unexplained(score) => Verdict {
      headline: "A drop isn't explained",
      detail: "{figure(score.litres())} L/h stopped at valve {night.closures[score.step].valve}. "
        + "Check the readings and the valves.",
    }
    :listen(score) => Verdict {
      headline: "Listen on {place(score)}",
      detail: "Losing {figure(score.loss())} L/h along {figure(score.metres())} m of main."
        + (way_back.return_loss(night, score)
            .map(loss => " Confirmed: {figure(loss)} L/h on the way back.")
          else ""),
    }
    :doubtful(score) => {
      back = way_back.return_loss(night, score) else panic("a doubtful row has a return loss")
      Verdict {
        headline: "A drop didn't come back",
        detail: "{place(score)} lost {figure(score.loss())} L/h on the way out, "
          + "and {figure(back)} on the way back.",
      }
    }
    :rest_is_worse(rest, so_far) => Verdict {
      headline: if night.is_stepping() {
        "The worst is still ahead"
      } else {
        "The worst wasn't reached"
      },
      detail: "{figure(rest.loss())} L/h is lost in the {place(rest)}."
        + (so_far.map(street => " So far: {place(street)}, {figure(street.loss())} L/h.") else ""),
    }
  }
}

// Returns any reasons to doubt the verdict.
pub fn warnings(night: Tally) -> List<Text> {
  var found = List<Text>()
  if advice.advise(night) is :listen(score) | :doubtful(score) | :rest_is_worse(score, _)
      and follows_a_rise(night, score) {
    found.push("This follows a rise, so it may be overstated.")
  }

  moved = dry_valves_where_flow_moved(night)
  if not moved.is_empty() {
    found.push("The flow moved at {name_valves(moved)}, which should have been dry.")
  }

  doubted = way_back.doubtful_valves(night)
  if not doubted.is_empty() {
    question = if doubted.size == 1 { "Is it fully open?" } else { "Are they fully open?" }
    found.push("Too little came back at {name_valves(doubted)}. {question}")
  }

  if way_back.closing_gap(night) is some(gap) {
    meaning = if way_back.may_be_dry(night) {
      "below the start. A street may still be dry."
    } else {
      "above the start. Look for a burst."
    }

    found.push("The closing flow is {figure(gap.abs())} L/h {meaning}")
  }

  found
}

// Whatever made a reading rise may have stopped by the next one, which would swell that drop.
fn follows_a_rise(night: Tally, score: Score) -> Bool {
  require score.step < night.readings.size
  claim result == (score.step > 0 and night.readings[score.step] > night.readings[score.step - 1])

  score.step > 0 and scores.score_at(night, score.step - 1).has_risen()
}

// Shutting a valve that has no water shouldn't move the meter. If it did, a reading is wrong or an
// earlier valve is letting water by, and the ranking has missed that flow.
fn dry_valves_where_flow_moved(night: Tally) -> List<Valve> {
  spec to_warn_of =
    scores.all_scores(night).filter(score => is_at_dry_valve(score) and score.flow != 0)
  claim every score in to_warn_of { score.valve is some(valve) and result.has(valve) }
  claim every valve in result {
    any score in to_warn_of { score.valve == valve }
  }

  claim every i in 1..result.size { result[i - 1] < result[i] }

  moved = scores.all_scores(night).filter(score => score.is_at_dry_valve() and score.flow != 0)
  district.valves.filter(valve => moved.any(score => score.valve == valve))
}

// Gives "valve 1", or "valves 1, 2 and 3".
fn name_valves(valves: [Valve]) -> Text {
  require not valves.is_empty()

  last = valves[valves.size - 1]
  others = valves[..valves.size - 1].map(valve => "{valve}").join(", ")
  if others.is_empty() { "valve {last}" } else { "valves {others} and {last}" }
}

// The record of a finished test, to hand to whoever comes to find the leak.
import browser
import fields
import locale
import extra/data_table
import widgets/dialog
import widgets/toasts
import ./district
import ./scores
import ./tally { Tally }
import ./words

data Loss { place: Text, litres: Text, per_km: Text }
pub Loss is fields.Fields

data Line { valve: Text, shut: Text, reopened: Text, flow: Text }
pub Line is fields.Fields

pub view Report(night: Tally, is_practice: Bool, on.close) {
  live title = "{district.name}, {date_of(night)}"
    + if is_practice { " (only a practice)" } else { "" }
  live columns = [
    ("valve", "Valve"), ("shut", "Shut"), ("reopened", "Reopened"), ("flow", "m³/h"),
  ].map(((field, label)) => data_table.column(field, label, sortable: false))
  live table = data_table.table(lines(night), line => line.valve, @columns)

  <dialog.Dialog class="report" aria-label="Report" on.close={on.close()}>
    <div class="contents" tabindex="0" autofocus>
      <p class="quiet">{@title}</p>
      <h2>{words.verdict(night).headline}</h2>
      <p>{summary(night)}</p>
      <Losses night={night}/>
      <data_table.Table
        class="log"
        table={@table}
        label="Valve log"
        cards={false}
        empty="No valve was shut."
      />
    </div>
    <div class="actions">
      <button class="big" on.click={on.close()}>"Close"</button>
      <button class="big primary" on.click={copy_report(as_text(@title, night))}>
        "Copy as text"
      </button>
    </div>
  </dialog.Dialog>
}

view Losses(night: Tally) {
  live columns = [
    data_table.column("place", "Losses, worst first", sortable: false),
    data_table.column("litres", "L/h", sortable: false, numeric: true),
    data_table.column("per_km", "per km", sortable: false, numeric: true),
  ]
  live table = data_table.table(losses(night), loss => loss.place, @columns)

  <data_table.Table
    class="losses"
    table={@table}
    label="Ranking"
    cards={false}
    empty="No flow was read."
  />
}

action copy_report(text: Text) {
  skip if running

  if await Clipboard.write(text) {
    toasts.show("The report is copied.")
  } else {
    Files.download(File([text], "step-test.txt"))
    toasts.show("This browser wouldn't copy the report, so it's been downloaded.")
  }
}

// A test goes by when its first valve was shut, since she may not tap "Finish" until days later.
pub fn date_of(night: Tally) -> Text {
  if night.closures.first() is some(first) { return locale.date_time(first.shut_at) }
  locale.date_time(night.finished_at else return "unfinished")
}

fn summary(night: Tally) -> Text {
  var sentences: List<Text> = [words.verdict(night).detail]
  sentences.append(words.warnings(night))
  if night.readings.first() is some(start) { sentences.push("The starting flow was {start} m³/h.") }
  sentences.push("Each home was allowed {night.allowance} L/h.")
  sentences.join(" ")
}

fn losses(night: Tally) -> List<Loss> {
  scores.ranking(night).map(score => Loss {
    place: words.place(score),
    litres: words.figure(score.loss()),
    per_km: words.figure(score.loss_per_km()),
  })
}

fn lines(night: Tally) -> List<Line> {
  List.filled_by(night.closures.size, step => {
    closure = night.closures[step]
    Line {
      valve: "{closure.valve}",
      shut: locale.moment_time(closure.shut_at),
      reopened: closure.reopened_at.map(at => locale.moment_time(at)) else "not yet",
      flow: flow_after(night, step),
    }
  })
}

fn flow_after(night: Tally, step: Size) -> Text {
  reading = night.readings.get(step + 1) else return "not read"
  if scores.score_at(night, step).has_risen() { "{reading} (rose)" } else { "{reading}" }
}

fn as_text(title: Str, night: Tally) -> Text {
  var text = "Step test of {title}\n{words.verdict(night).headline}. {summary(night)}\n"
  text.add("\nLosses, worst first\n")
  for loss in losses(night) {
    text.add("{loss.place}: {loss.litres} L/h, {loss.per_km} per km\n")
  }

  text.add("\nValve log\n")
  for line in lines(night) {
    text.add("Valve {line.valve}: shut {line.shut}, reopened {line.reopened}, flow {line.flow}\n")
  }

  text
}

// The record of a finished test, to hand to whoever comes to find the leak.
import browser
import fields
import locale
import extra/data_table
import widgets/dialog
import widgets/toasts
import ./district
import ./scores
import ./tally { Tally }
import ./verdict { verdict_of }
import ./way_back
import ./words

// Each of the three tables has a type for its rows, which the copied text uses too.
data LossRow { place: Text, litres: Text, per_km: Text, return_loss: Text?, is_doubtful: Bool }
pub LossRow is fields.Fields

data LogRow { valve: Text, shut: Text, reopened: Text, flow: Text }
pub LogRow is fields.Fields

data ReturnRow { reading: Text, out: Text, back: Text }
pub ReturnRow is fields.Fields

pub view Report(night: Tally, is_practice: Bool, on.close) {
  live title = "{district.name}, {date_of(night)}"
    + if is_practice { " (only a practice)" } else { "" }

  <dialog.Dialog class="report" aria-label="Report" on.close={on.close()}>
    <div class="contents" tabindex="0" autofocus>
      <p class="quiet">{@title}</p>
      <h2>{verdict_of(night).headline}</h2>
      <p>{summary(night)}</p>
      <Losses night={night}/>
      <ValveLog night={night}/>
      if not night.return_flows.is_empty() { <Returns night={night}/> }
    </div>
    <div class="actions">
      <button class="big" on.click={on.close()}>"Close"</button>
      <button class="big primary" on.click={copy_report(as_text(@title, night))}>
        "Copy as text"
      </button>
    </div>
  </dialog.Dialog>
}

view Losses(night: Tally) {
  live columns = [
    data_table.column("place", "Losses, worst first", sortable: false),
    data_table.column("litres", "L/h", sortable: false, numeric: true),
    data_table.column("per_km", "per km", sortable: false, numeric: true),
  ]
  live table = data_table.table(loss_rows(night), loss => loss.place, @columns)

  <data_table.Table
    class="losses"
    table={@table}
    label="Ranking"
    cards={false}
    empty="No flow was read."
  >
    // A small phone has no room for another column.
    view cell(loss, field) {
      <span>{@table.cell_text(loss, field)}</span>
      if field == "place" and loss.return_loss is some(back) {
        <div class="return-loss">
          " Return loss " <span>"{back} L/h"</span>
          if loss.is_doubtful { " " <span class="doubtful">"Doubtful"</span> }
        </div>
      }
    }
  </data_table.Table>
}

view ValveLog(night: Tally) {
  live columns = [
    data_table.column("valve", "Valve", sortable: false),
    data_table.column("shut", "Shut", sortable: false),
    data_table.column("reopened", "Reopened", sortable: false),
    data_table.column("flow", "m³/h", sortable: false),
  ]
  live table = data_table.table(log_rows(night), row => row.valve, @columns)

  <data_table.Table
    class="log"
    table={@table}
    label="Valve log"
    cards={false}
    empty="No valve was shut."
  />
}

view Returns(night: Tally) {
  live columns = [
    data_table.column("reading", "Return flows, m³/h", sortable: false),
    data_table.column("out", "Out", sortable: false, numeric: true),
    data_table.column("back", "Back", sortable: false, numeric: true),
  ]
  live table = data_table.table(return_rows(night), flow => flow.reading, @columns)

  <data_table.Table class="returns" table={@table} label="Return flows" cards={false}/>
}

action copy_report(text: Text) {
  skip if running

  if await Clipboard.write(text) {
    toasts.show("The report is copied.")
  } else {
    Files.download(File([text], "step-test.txt"))
    toasts.show("This browser wouldn't copy the report, so it's been downloaded.")
  }
}

// A test goes by when its first valve was shut, since she may not tap "Finish" until days later.
fn dated_at(night: Tally) -> Moment? {
  if night.closures.first() is some(first) { first.shut_at } else { night.finished_at }
}

pub fn date_of(night: Tally) -> Text { locale.date_time(dated_at(night) else return "unfinished") }

fn summary(night: Tally) -> Text {
  var sentences: List<Text> = [verdict_of(night).detail]
  sentences.append(verdict.warnings(night))
  if night.readings.first() is some(start) { sentences.push("The starting flow was {start} m³/h.") }
  sentences.push(match night.closing_flow() {
    some(closing) => "The closing flow was {closing} m³/h."
    none => "No closing flow was taken."
  })

  sentences.push("Each home was allowed {night.allowance} L/h.")
  sentences.join(" ")
}

fn loss_rows(night: Tally) -> List<LossRow> {
  scores.ranking(night).map(score => LossRow {
    place: words.place(score),
    litres: words.figure(score.loss()),
    per_km: words.figure(score.loss_per_km()),
    return_loss: way_back.return_loss(night, score).map(words.figure),
    is_doubtful: way_back.is_doubtful(night, score),
  })
}

fn log_rows(night: Tally) -> List<LogRow> {
  List.filled_by(night.closures.size, step => {
    closure = night.closures[step]
    LogRow {
      valve: "{closure.valve}",
      shut: log_time(night, closure.shut_at),
      reopened: closure.reopened_at.map(at => log_time(night, at)) else "not yet",
      flow: flow_after(night, step),
    }
  })
}

// A time goes without its date only on the report's own.
fn log_time(night: Tally, at: Moment) -> Text {
  is_same_day =
    dated_at(night) is some(dated) and locale.moment_date(at) == locale.moment_date(dated)
  if is_same_day { locale.moment_time(at) } else { locale.date_time(at) }
}

fn flow_after(night: Tally, step: Size) -> Text {
  reading = night.readings.get(step + 1) else return "not read"
  if scores.score_at(night, step).has_risen() { "{reading} (rose)" } else { "{reading}" }
}

fn return_rows(night: Tally) -> List<ReturnRow> {
  var found = List<ReturnRow>()
  for index, reading in reverse night.readings {
    back = night.return_flows.get(index) else continue
    found.push(ReturnRow {
      reading: words.reading_name(night, index),
      out: "{reading}",
      back: "{back}",
    })
  }

  found
}

fn as_text(title: Str, night: Tally) -> Text {
  var text = "Step test of {title}\n{verdict_of(night).headline}. {summary(night)}\n"
  text.add("\nLosses, worst first\n")
  for loss in loss_rows(night) {
    text.add("{loss.place}: {loss.litres} L/h, {loss.per_km} per km")
    if loss.return_loss is some(back) { text.add(". Return loss {back} L/h") }
    if loss.is_doubtful { text.add(". Doubtful") }
    text.add("\n")
  }

  text.add("\nValve log\n")
  for row in log_rows(night) {
    text.add("Valve {row.valve}: shut {row.shut}, reopened {row.reopened}, flow {row.flow}\n")
  }

  if not night.return_flows.is_empty() { text.add("\nReturn flows, m³/h\n") }
  for flow in return_rows(night) {
    text.add("{flow.reading}: {flow.out} out, {flow.back} back\n")
  }

  text
}

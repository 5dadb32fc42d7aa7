// The end of the shift: how it went, beside the other ways of running the same three days.
import fields
import extra/data_table { column }
import widgets/dialog
import ../console
import ../rules/plant { stored_heat_price }
import ../rules/results { ColdGap, Results, Run, Verdict }
import ../rules/scenario { Scenario }
import ../rules/units { Heat, Money }
import ./words

data Row {
  name: Text,
  net: Money,
  cold_steps: Int,
  wasted: Heat,
  next_net: Money,
  next_cold_steps: Int,
  oil: Heat,
  stored: Heat,
  final: Money,
}

Row is fields.Fields

fn row_for(name: Str, run: Run) -> Row {
  Row {
    name,
    net: run.handed_over.bill.net(),
    cold_steps: run.handed_over.cold_steps(),
    wasted: run.handed_over.ledger.lost(),
    next_net: run.next_day_cost(),
    next_cold_steps: run.next_day_cold(),
    oil: run.a_day_later.ledger.from_boiler,
    stored: run.a_day_later.stored(),
    final: run.final_cost(),
  }
}

fn rows(results: Results) -> List<Row> {
  var found = List<Row>()
  if results.own is some(own) { found.push(row_for("You", own)) }
  found.push(row_for("The plan alone", results.plan_alone))
  found.push(row_for("Never stopping", results.routine))
  found
}

fn cell_text(row: Row, field: Str) -> Text {
  match field {
    "name" => row.name
    "net" => words.dollars(row.net)
    "cold_steps" => words.duration(row.cold_steps)
    "wasted" => "{words.megawatt_hours(row.wasted)} MWh"
    "next_net" => words.dollars(row.next_net)
    "next_cold_steps" => words.duration(row.next_cold_steps)
    "oil" => "{words.megawatt_hours(row.oil)} MWh"
    "stored" => "{words.megawatt_hours(row.stored)} MWh"
    "final" => words.dollars(row.final)
    else => panic("there's no such column")
  }
}

fn sentence(verdict: Verdict) -> Text {
  match verdict {
    :unaided(saving) => "The plan saved {words.dollars(saving)} against never stopping. Could you do better with the overrides?"
    :unaided_dearer(extra, none) => "The plan cost {words.dollars(extra)} more than never stopping. Could you do better with the overrides?"
    :unaided_dearer(extra, some(gap)) => "The plan cost {words.dollars(extra)} more than never stopping, and spared people {words.duration(gap.steps)} of cold.{next_day_part(gap)} Could you do better with the overrides?"
    :unaided_colder(gap) => "The plan left people cold for {words.duration(gap.steps)} longer than never stopping would have.{next_day_part(gap)} Could you do better with the overrides?"
    :colder(gap) => "People were cold for {words.duration(gap.steps)} longer than under the plan alone.{next_day_part(gap)}"
    :warmer(gap) => "You spared people {words.duration(gap.steps)} of the cold that the plan alone would have left them in.{next_day_part(gap)}"
    :cheaper(saving) =>
      "You beat the plan by {words.dollars(saving)}, with no more time in cold rooms."
    :dearer(extra) => "The plan alone would have done it for {words.dollars(extra)} less."
    :level => "You and the plan finished level."
  }
}

fn next_day_part(gap: ColdGap) -> Text {
  if gap.next_day == 0 {
    ""
  } else if gap.next_day < 0 {
    " Without the next day, that would be {words.duration(gap.steps - gap.next_day)}."
  } else if gap.next_day < gap.steps {
    " The next day accounts for {words.duration(gap.next_day)} of that."
  } else {
    " The next day accounts for all of that."
  }
}

pub view Report() {
  live scenario = console.shift.outlook.scenario
  live next = Scenario.all[(Int(@scenario) + 1) % Scenario.all.size]

  <dialog.Dialog class="report" aria-label="Shift report" on.close={console.show_report(false)}>
    <h2 tabindex="-1" autofocus>"{@scenario.title}: the shift is over"</h2>
    <div role="status">
      if console.results is some(results) {
        <p class="verdict">{sentence(results.verdict())}</p>
      } else {
        <p>"Playing out the next day…"</p>
      }
    </div>
    if console.results is some(results) { <Runs results={results}/> }
    <p class="note">
      "The next day is Wed 06:00 to Thu 06:00, played out unseen from what each run hands over: the plan takes every control of your campus, and the others carry on. "
      "The final cost is both net costs, less the heat stored from Mon 06:00 to Thu 06:00 at ${stored_heat_price} a megawatt-hour. Oil is for all three days, and is in the net costs. Cold time is added up over the buildings."
    </p>
    <footer>
      <button on.click={console.show_report(false)}>"Look around"</button>
      <button on.click={console.start_over(@scenario)}>"Play again"</button>
      <button class="primary" on.click={console.start_over(@next)}>"Next: {@next.title}"</button>
    </footer>
  </dialog.Dialog>
}

view Runs(results: Results) {
  live columns = [
    column("name", "Run by"),
    column("net", "Net cost"),
    column("cold_steps", "Cold for"),
    column("wasted", "Wasted"),
    column("next_net", "Next day cost"),
    column("next_cold_steps", "Next day cold"),
    column("oil", "Oil burned"),
    column("stored", "Stored"),
    column("final", "Final cost"),
  ]
  live table = data_table.table(rows(results), row => row.name, @columns)

  <data_table.Table table={@table} label="Results" class="results in-pane">
    view cell(row, field) { <span>{cell_text(row, field)}</span> }
  </data_table.Table>
}

// The end of the shift: how it went, beside the other ways of running the same two days.
import fields
import extra/data_table { column }
import widgets/dialog
import ../console
import ../rules/campus { Campus }
import ../rules/contest { Verdict, final_cost }
import ../rules/plant { stored_heat_price }
import ../rules/scenario { Scenario }
import ../rules/units { Heat, Money }
import ./words

data Row { name: Text, net: Money, stored: Heat, final: Money, cold_steps: Int, wasted: Heat }

Row is fields.Fields

fn row_for(name: Str, campus: Campus) -> Row {
  Row {
    name,
    net: campus.bill.net(),
    stored: campus.stored(),
    final: final_cost(campus),
    cold_steps: campus.cold_steps(),
    wasted: campus.ledger.lost(),
  }
}

fn rows() -> List<Row> {
  var found = List<Row>()
  if console.contest.has_intervened() { found.push(row_for("You", console.shift.campus)) }
  found.push(row_for("The plan alone", console.contest.plan_alone()))
  found.push(row_for("Never stopping", console.contest.routine))
  found
}

fn cell_text(row: Row, field: Str) -> Text {
  match field {
    "name" => row.name
    "net" => words.dollars(row.net)
    "stored" => "{words.megawatt_hours(row.stored)} MWh"
    "final" => words.dollars(row.final)
    "cold_steps" => words.duration(row.cold_steps)
    "wasted" => "{words.megawatt_hours(row.wasted)} MWh"
    else => panic("there's no such column")
  }
}

fn sentence(verdict: Verdict) -> Text {
  match verdict {
    :unaided(saving) => "The plan saved {words.dollars(saving)} against never stopping. Could you do better with the overrides?"
    :unaided_colder(steps) => "The plan left people cold for {words.duration(steps)} longer than never stopping would have. Could you do better with the overrides?"
    :colder(steps) =>
      "People were cold for {words.duration(steps)} longer than under the plan alone."
    :warmer(steps) => "You spared people {words.duration(steps)} of the cold that the plan alone would have left them in."
    :cheaper(saving) =>
      "You beat the plan by {words.dollars(saving)}, with no more time in cold rooms."
    :dearer(extra) => "The plan alone would have done it for {words.dollars(extra)} less."
    :level => "You and the plan finished level."
  }
}

pub view Report() {
  live scenario = console.shift.outlook.scenario
  live next = Scenario.all[(Int(@scenario) + 1) % Scenario.all.size]
  live columns = [
    column("name", "Run by"), column("net", "Net cost"), column("stored", "Stored"),
    column("final", "Final cost"), column("cold_steps", "Cold for"), column("wasted", "Wasted"),
  ]
  live table = data_table.table(rows(), row => row.name, @columns)

  <dialog.Dialog class="report" aria-label="Shift report" on.close={console.show_report(false)}>
    <h2 tabindex="-1" autofocus>"{@scenario.title}: the shift is over"</h2>
    <p class="verdict">{sentence(console.contest.verdict())}</p>
    <data_table.Table table={@table} label="Results">
      view cell(row, field) { {cell_text(row, field)} }
    </data_table.Table>
    <p class="note">
      "The final cost counts heat that's left in store, or taken from it, at ${stored_heat_price} a megawatt-hour. Cold time is added up over the buildings."
    </p>
    <footer>
      <button on.click={console.show_report(false)}>"Look around"</button>
      <button on.click={console.start_over(@scenario)}>"Play again"</button>
      <button class="primary" on.click={console.start_over(@next)}>"Next: {@next.title}"</button>
    </footer>
  </dialog.Dialog>
}

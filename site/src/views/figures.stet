// The running score: cost, cold rooms and wasted heat.
import ../console
import ../rules/building { Site }
import ../rules/campus { Campus }
import ../rules/units { Money, dollar }
import ./words

pub view Figures() {
  live campus = console.shift.campus
  live bill = @campus.bill
  live cold_now = Site.all.count(site => @campus.is_too_cold(site, console.conditions))

  <dl>
    <div class="cost">
      <dt>"Net cost"</dt>
      <dd class="figure">{words.dollars(@bill.net())}</dd>
      <dd>
        "{words.dollars(@bill.spent())} to run, {words.dollars(@bill.power_sold)} of power sold"
      </dd>
    </div>
    <div class="cold-rooms" class.alarm={@cold_now > 0}>
      <dt>"Cold rooms"</dt>
      <dd class="figure">
        if @cold_now == 0 { "None" } else { {@cold_now.with_noun("building", "buildings")} }
      </dd>
      <dd>"{words.duration(@campus.cold_steps())} in use below 19 °C so far"</dd>
    </div>
    <div class="waste">
      <dt>"Wasted heat"</dt>
      <dd class="figure">"{words.megawatt_hours(@campus.ledger.lost())} MWh"</dd>
      <dd>"{words.megawatt_hours(@campus.ledger.dumped)} MWh of it dumped by the fans"</dd>
    </div>
    if console.contest.has_intervened() {
      <Comparison title="Against the plan alone" other={console.contest.plan_alone()}/>
    } else {
      <Comparison title="Against never stopping" other={console.contest.routine}/>
    }
  </dl>
}

view Comparison(title: Str, other: Campus) {
  live extra = console.shift.campus.bill.net() - other.bill.net()

  <div class="comparison">
    <dt>{title}</dt>
    <dd class="figure">{difference(@extra)}</dd>
    <dd>
      "That costs {words.dollars(other.bill.net())}, with {words.duration(other.cold_steps())} cold"
    </dd>
  </div>
}

fn difference(extra: Money) -> Text {
  if extra.abs() < dollar / 2 { return "Level" }
  if extra > 0 { "{words.dollars(extra)} more" } else { "{words.dollars(-extra)} less" }
}

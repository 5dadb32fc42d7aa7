// Who is too cold, or is going to be.
import ../console
import ../rules/alert { Alert, alert_for }
import ./words

pub view Warning() {
  live alert = alert_for(console.shift)

  <p
    class="forecast"
    class.cold={@alert is :cold_now(_) | :cold_coming(_)}
    class.caution={@alert is :cold_possible(_)}
    role="status"
  >
    {warning(@alert)}
  </p>
}

fn warning(alert: Alert) -> Text {
  match alert {
    :cold_now(sites) => "Too cold now: {sites.map(site => site.title).join(", ")}."
    :cold_coming(chill) =>
      "{chill.site.title} will be too cold at {words.day_and_clock(chill.time)}."
    :cold_possible(chill) => "{chill.site.title} could be too cold at {words.day_and_clock(chill.time)}, if the weather is 1.5 degrees colder than forecast."
    :all_warm => "No cold rooms in the forecast."
  }
}

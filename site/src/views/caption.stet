// The line under the picture, which introduces the shift or tells of the slug that's being
// followed.
import ../console
import ../rules/building { Site }
import ../rules/journey { Journey, journey_of }
import ./words

pub view Caption() {
  live is_following = console.followed is not none

  <div class="caption">
    if console.followed is some(left_at) {
      <p class="story">{story(journey_of(console.shift, left_at))}</p>
    } else {
      <p>
        <b>{console.shift.outlook.scenario.summary}</b>
        " Each slug is five minutes of water, in °C. Click one to follow it."
        <span class="narrow-only">" Scroll sideways for the dorms."</span>
      </p>
    }
    <button class="small" on.click={console.follow(if @is_following { none } else { console.now })}>
      if @is_following { "Stop following" } else { "Follow a slug" }
    </button>
  </div>
}

fn story(journey: Journey) -> Text {
  start = "This slug left at {words.clock(journey.left_at)}, at {words.degrees(journey.first)} °C."
  gifts = "It has given {words.kilowatt_hours(journey.to_buildings)} kWh to buildings and {words.kilowatt_hours(journey.to_ground)} to the ground."
  "{start} {gifts} {whereabouts(journey)}"
}

fn whereabouts(journey: Journey) -> Text {
  latest = "{words.degrees(journey.latest)} °C"
  if journey.is_home { return "It came back at {latest}." }
  next = Site.all.first_where(site => site.delay > journey.place)
    else return "It's {latest}, on its way back."
  "It's {latest}, and reaches {next.title} at {words.clock(journey.left_at + next.delay)}."
}

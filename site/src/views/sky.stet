// The sky and the hills, which tell the time of day and the weather at a glance.
import math { pi }
import ../console
import ../rules/units { steps_an_hour }
import ./color
import ./layout { ground, width }

// Scatters dots over the sky by a fixed pattern, as a path that's drawn with round ends.
fn scatter(count: Int, across: Int, down: Int) -> Text {
  List
    .filled_by(
      count,
      n => "M {(n * n * 37 + n * 311) % across} {(n * n * 11 + n * 67) % down} h 0.01",
    )
    .join(" ")
}

const stars = scatter(70, 1201, 163)
const flakes = scatter(110, 1201, 240)

pub view Sky() {
  live hour = F64(console.now % (24 * steps_an_hour)) / F64(steps_an_hour)
  live zenith = color.of_zenith(@hour)
  live horizon = color.of_horizon(@hour)
  live darkness = (((@hour - 12.0).abs() - 4.5) / 2.5).clamp(0.0, 1.0)

  // The sun crosses from 06:00 to 18:00, and the moon takes the same path through the night.
  live crossed = ((@hour - 6.0) / 12.0).floor_mod(1.0)

  <defs>
    <linearGradient id="sky" x1="0" y1="0" x2="0" y2="1">
      <stop offset="0.15" stop-color="rgb({@zenith.red} {@zenith.green} {@zenith.blue})"/>
      <stop offset="0.9" stop-color="rgb({@horizon.red} {@horizon.green} {@horizon.blue})"/>
    </linearGradient>
  </defs>
  <rect width={width} height={ground} fill="url(#sky)"/>
  <path class="stars" d={stars} opacity={@darkness}/>
  <circle
    class={if 6.0 <= @hour < 18.0 { "sun" } else { "moon" }}
    cx={@crossed * width}
    cy={215.0 - 195.0 * (@crossed * pi).sin()}
    r="13"
  />
  <path class="hills" d="M 0 240 V 190 Q 150 150 330 186 T 700 180 T 1000 184 T 1212 168 V 240 Z"/>
  <path class="hills" d="M 0 240 V 214 Q 220 186 470 212 T 880 208 T 1212 204 V 240 Z"/>
  if console.conditions.outside < 0 {
    <g class="snow"><path d={flakes}/><path d={flakes} transform="translate(0 -240)"/></g>
  }
}

// The main, and the slugs of water that travel round it.
import ../console
import ../rules/building { Site }
import ../rules/pipe { temperature_of }
import ../rules/units { Temperature }
import ./color
import ./layout { plant_x, radius, return_y, supply_y, x_of }
import ./words

const far_x = x_of(layout.straight)

pub view Main() {
  live track = "M {plant_x} {supply_y} H {far_x} A {radius} {radius} 0 0 1 {far_x} {return_y} H {plant_x} A {radius} {radius} 0 0 1 {plant_x} {supply_y}"

  <path class="casing" d={@track}/>
  <path class="bore" d={@track}/>

  // A slug is known by the time at which it left the plant, so it keeps its element as it moves.
  for place, slug in console.shift.campus.water key console.now - place {
    <Slug place={place} temperature={temperature_of(slug)}/>
  }
  <text class="ruler" x={plant_x} y={return_y + 32.0}>"Travel time →"</text>
  for site in Site.all {
    <text class="ruler" x={x_of(F64(site.delay))} y={return_y + 32.0}>
      {words.duration(site.delay)}
    </text>
  }
}

view Slug(place: Int, temperature: Temperature) {
  live spot = layout.spot_at(F64(place) + console.glide)
  live left_at = console.now - place
  live is_followed = console.followed == @left_at
  live paint = color.of_water(temperature)

  <g
    class="slug"
    class.bright={color.is_bright(temperature)}
    class.followed={@is_followed}
    data-place={place}
    on.pointerdown={console.follow(@left_at)}
    transform="translate({@spot.x} {@spot.y})"
  >
    <rect
      x="-17"
      y="-10"
      width="34"
      height="20"
      rx="9"
      transform="rotate({@spot.heading})"
      fill="rgb({@paint.red} {@paint.green} {@paint.blue})"
    />
    if @is_followed { <path class="marker" d="M 0 -14 l -8 -12 h 16 Z"/> }
    <text y="4.5">{words.degrees(temperature)}</text>
  </g>
}

// The buildings, each with its temperature above it and its valve below.
import ../console
import ../rules/building { Site, Usage }
import ./color
import ./layout { ground, supply_y, x_of }
import ./words

// A building is drawn with the middle of its base at the origin. `roof` sits on top of the walls.
data Facade { columns: Int, floors: Int, roof: Literal }

table facade_of(site: Site) -> Facade {
  :labs     => Facade { columns: 6, floors: 4, roof: "M -57 0 v -5 h 14 v -16 h 7 v 16 h 8 v -16 h 7 v 16 h 36 a 15 15 0 0 1 30 0 h 12 v 5 Z" }
  :lectures => Facade { columns: 6, floors: 3, roof: "M -61 0 L 0 -27 L 61 0 Z" }
  :library  => Facade { columns: 5, floors: 4, roof: "M -49 0 v -6 h 22 a 27 27 0 0 1 25 -26 v -8 h 4 v 8 a 27 27 0 0 1 25 26 h 22 v 6 Z" }
  :sports   => Facade { columns: 6, floors: 2, roof: "M -60 0 Q 0 -48 60 0 Z" }
  :elm      => Facade { columns: 5, floors: 5, roof: "M -51 0 l 14 -20 h 52 v -9 h 9 v 9 h 13 l 14 20 Z" }
  :north    => Facade { columns: 5, floors: 7, roof: "M -49 0 v -6 h 60 v -10 h 24 v 10 h 14 v 6 Z" }
}

const bay = 17

fn Facade.width(self) -> Int { @columns * bay + 8 }

fn Facade.height(self) -> Int { @floors * bay + 10 }

// Every window, or when `only_lit`, the scattering of them that's lit while people are in.
fn Facade.windows(self, only_lit: Bool) -> Text {
  var path = ""
  for floor in 0..@floors {
    for column in 0..@columns {
      if only_lit and (floor * 7 + column * 3 + floor * column) % 5 == 1 { continue }
      path.add("M {8 + column * bay - @width() / 2} {-19 - floor * bay} h 9 v 11 h -9 Z ")
    }
  }

  path
}

pub table status(usage: Usage, is_too_cold: Bool) -> Str {
  _          | true => "Too cold"
  :occupied  | _    => "In use"
  :expecting | _    => "Warming up"
  :empty     | _    => "Empty"
}

pub view Building(site: Site) {
  live facade = facade_of(site)
  live usage = console.conditions.usage[Int(site)]
  live is_too_cold = console.shift.campus.is_too_cold(site, console.conditions)
  live top = -@facade.height()

  <g
    class="building"
    data-site={site.name}
    class.occupied={@usage == :occupied}
    class.cold={@is_too_cold}
    transform="translate({x_of(F64(site.delay))} {ground})"
  >
    <rect
      class="walls"
      x={-@facade.width() / 2}
      y={@top}
      width={@facade.width()}
      height={@facade.height()}
    />
    <path class="roof" d={@facade.roof} transform="translate(0 {@top})"/>
    <path class="windows" d={@facade.windows(false)}/>
    <path class="lights" d={@facade.windows(true)}/>
    <g transform="translate(0 {min(@top - 86, -165) })">
      <rect class="sign" x="-69" width="138" height="42" rx="8"/>
      <text class="name" y="17">{site.title}</text>
      <text class="reading" y="35">
        <tspan class="room">"{words.room_degrees(console.shift.campus.temperature(site))}°"</tspan>
        <tspan class="status" dx="6">{status(@usage, @is_too_cold)}</tspan>
      </text>
    </g>
    <Valve site={site}/>
  </g>
}

// The valve's handle turns from across the pipe, when it's shut, to along it.
view Valve(site: Site) {
  live building = console.shift.campus.building(site)
  live paint = color.of_water(@building.inlet)
  live riser = "M 0 {supply_y - ground - 13.0} V 2"

  <path class="riser" d={@riser}/>
  <path
    class="draw"
    d={@riser}
    stroke="rgb({@paint.red} {@paint.green} {@paint.blue})"
    stroke-width={F64(@building.valve).sqrt() * 0.8}
  />
  <circle class="valve" cy="27" r="11"/>
  <path
    class="handle"
    d="M -7 0 H 7"
    transform="translate(0 27) rotate({F64(@building.valve) * 0.9})"
  />
  <text class="opening" x="17" y="32">
    if @building.valve == 0 { "shut" } else { "{@building.valve}% open" }
  </text>
}

// The plant: its tank, its generator, its boiler, and the fans that blow away heat that has nowhere
// to go.
import ../console
import ../rules/boiler { Firing, Oil, oil_capacity }
import ../rules/plant { tank_capacity }
import ./layout { ground, plant_x, supply_y }
import ./words

const tank_height = 112.0
const gauge_width = 148.0

pub view Works() {
  live campus = console.shift.campus
  live before = console.shift.campus_at(console.now - 1)
  live load = console.shift.order().load
  live is_tripped = console.shift.desk.is_tripped

  <g
    class="works"
    class.running={@load != :off}
    class.tripped={@is_tripped}
    transform="translate(0 {ground})"
  >
    <path class="duct" d="M 56 0 V 27 H {plant_x} M {plant_x} 0 V {supply_y - ground - 13.0}"/>
    <Tank heat={@campus.tank}/>
    if @load != :off { <Plume x={254} y={-150}/> }
    if @campus.ledger.dumped > @before.ledger.dumped {
      <g class="dumping"><Plume x={132} y={-88}/><Plume x={166} y={-88}/></g>
    }
    <path
      class="metal"
      d="M 246 -60 L 249 -146 H 259 L 262 -60 Z M 119 -70 l 4 -14 h 18 l 4 14 Z M 153 -70 l 4 -14 h 18 l 4 14 Z"
    />
    <rect class="hall" x="110" y="-70" width="162" height="70"/>
    <circle class="lamp" cx="254" cy="-149" r="4"/>
    <g transform="translate(144 -35)">
      <circle class="rim" r="23"/>
      <path
        class="spokes"
        class.turning={@load != :off and console.is_running}
        d="M -21 0 H 21 M -10.5 -18 L 10.5 18 M 10.5 -18 L -10.5 18"
      />
    </g>
    <text class="caption" x="220" y="-41">"Generator"</text>
    <text class="figure load" x="220" y="-20">
      if @is_tripped { "Tripped" } else { {@load.label} }
    </text>
  </g>
  <Boiler firing={@campus.boiler.firing(console.shift.order().boiler)} oil={@campus.boiler.oil}/>
}

// The boiler is in a cellar under the plant, with a gauge for its oil.
view Boiler(firing: Firing, oil: Oil) {
  <g class="cellar" data-firing={firing.name} transform="translate(0 {ground})">
    <path class="duct" d="M 140 82 V 32"/>
    <rect class="hall" x="8" y="82" width="162" height="68" rx="4"/>
    <rect class="firebox" x="15" y="89" width="34" height="42" rx="6"/>
    <path
      class="flame"
      d="M 32 94 C 35 104 43 108 43 117 A 11 11 0 0 1 21 117 C 21 111 25 109 26 104 L 29 108 Q 32 102 32 94 Z"
    />
    <text class="caption" x="109" y="97">"Boiler"</text>
    <text class="figure firing" x="109" y="115">{firing.label}</text>
    <text class="caption oil" x="109" y="132">"{words.megawatt_hours(oil)} MWh of oil"</text>
    <rect class="gauge" x="15" y="138" width={gauge_width} height="6"/>
    <rect
      class="level"
      x="15"
      y="138"
      width={gauge_width * F64(oil) / F64(oil_capacity)}
      height="6"
    />
  </g>
}

view Tank(heat: Int) {
  // Hot water floats, so the tank fills from the top down.
  live depth = tank_height * F64(heat) / F64(tank_capacity)

  <defs>
    <linearGradient id="tank" x1="0" y1="0" x2="0" y2="1">
      <stop offset="0" stop-color="#ffe38a"/>
      <stop offset="1" stop-color="#f5793b"/>
    </linearGradient>
  </defs>
  <path class="metal" d="M 18 0 V -120 Q 56 -142 94 -120 V 0 Z"/>
  <rect class="cool" x="24" y={-5.0 - tank_height} width="64" height={tank_height}/>
  <rect class="hot" x="24" y={-5.0 - tank_height} width="64" height={@depth} fill="url(#tank)"/>
  <text class="caption" x="58" y="52">"Tank"</text>
  <text class="figure stock" x="58" y="71">"{words.megawatt_hours(heat)} MWh"</text>
}

view Plume(x: Int, y: Int) {
  <g transform="translate({x} {y})">
    <circle class="puff" r="8"/>
    <circle class="puff" r="8"/>
    <circle class="puff" r="8"/>
  </g>
}

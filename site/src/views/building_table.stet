// Every building's readings, as a table that can be sorted.
import fields
import extra/data_table { column }
import ../console
import ../rules/building { Site }
import ../rules/units { Heat, Temperature }
import ./buildings { status }
import ./words

// The fields hold plain numbers so that they sort properly, and `cell_text` gives them their units.
data Row {
  name: Text,
  status: Text,
  room: Temperature,
  inlet: Temperature,
  drawn: Heat,
  received: Heat,
  cold_steps: Int,
}

Row is fields.Fields

fn row_for(site: Site) -> Row {
  campus = console.shift.campus
  building = campus.building(site)
  Row {
    name: site.title,
    status: status(
      console.conditions.usage[Int(site)],
      campus.is_too_cold(site, console.conditions),
    ),
    room: campus.temperature(site),
    inlet: building.inlet,
    drawn: building.drawn,
    received: building.received,
    cold_steps: building.cold_steps,
  }
}

fn cell_text(row: Row, field: Str) -> Text {
  match field {
    "name" => row.name
    "status" => row.status
    "room" => "{words.room_degrees(row.room)} °C"
    "inlet" => "{words.degrees(row.inlet)} °C"
    "drawn" => "{words.megawatts(row.drawn)} MW"
    "received" => "{words.megawatt_hours(row.received)} MWh"
    "cold_steps" => words.duration(row.cold_steps)
    else => panic("there's no such column")
  }
}

pub view BuildingTable() {
  live columns = [
    column("name", "Building"), column("status", "Status"),
    column("room", "Rooms"), column("inlet", "Water"), column("drawn", "Taking"),
    column("received", "Taken"), column("cold_steps", "Cold for"),
  ]
  live table = data_table.table(Site.all.map(site => row_for(site)), row => row.name, @columns)

  <section class="panel building-table" aria-label="Buildings">
    <h2>"Buildings"</h2>
    <data_table.Table table={@table} label="Buildings" cards={false}>
      view cell(row, field) { {cell_text(row, field)} }
    </data_table.Table>
  </section>
}

// Where all the heat has gone since the shift began.
import ../console
import ../rules/units { Heat }
import ./words

pub view Balance() {
  live campus = console.shift.campus
  live ledger = @campus.ledger

  // While the store is being run down, more has been delivered than produced.
  live scale = max(max(@ledger.produced, @campus.delivered() + @ledger.lost()), 1)

  <section class="panel balance" aria-label="Heat balance">
    <h2>"Heat balance"</h2>
    <dl>
      <Line sign="" title="Produced" heat={@ledger.produced} scale={@scale} class="produced"/>
      <Line
        sign=""
        title="By the generator"
        heat={@ledger.from_generator()}
        scale={@scale}
        class="produced part"
      />
      <Line
        sign=""
        title="By the boiler"
        heat={@ledger.from_boiler}
        scale={@scale}
        class="oil part"
      />
      <Line
        sign="="
        title="Delivered to buildings"
        heat={@campus.delivered()}
        scale={@scale}
        class="delivered"
      />
      <Line
        sign="+"
        title="Stored in tank and main"
        heat={@campus.stored()}
        scale={@scale}
        class="stored"
      />
      <Line
        sign="+"
        title="Leaked from them"
        heat={@ledger.main_loss + @ledger.tank_loss}
        scale={@scale}
      />
      <Line sign="+" title="Dumped by the fans" heat={@ledger.dumped} scale={@scale}/>
    </dl>
    <p>
      "Stored heat is counted from the start of the shift, so it can be negative. The lines are rounded, but the books balance to the watt-hour."
    </p>
  </section>
}

view Line(sign: Str, title: Str, heat: Heat, scale: Heat, ...div) {
  <div ...>
    <dt><span>{sign}</span>{title}</dt>
    <dd>
      "{words.megawatt_hours(heat)} MWh"
      <i class.negative={heat < 0} style.width="{100 * heat.abs() / scale}%"></i>
    </dd>
  </div>
}

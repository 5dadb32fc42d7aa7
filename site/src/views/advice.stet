// The panel with the plan's orders for the chosen hour, and the warning under them.
import ../console
import ../rules/units { steps_an_hour }
import ./boiler_orders { BoilerOrders }
import ./generator_order { GeneratorOrder }
import ./heat_orders { HeatOrders }
import ./warning { Warning }
import ./words

pub view Advice() {
  live hour = console.span.from
  live start = console.shift.campus_at(max(@hour * steps_an_hour, console.now))
  live end = console.shift.campus_at((@hour + 1) * steps_an_hour)

  <section class="panel advice" aria-label="Orders">
    <h2>"Orders for {words.period(@start.time, @end.time)}"</h2>
    <GeneratorOrder hour={@hour} start={@start}/>
    <HeatOrders hour={@hour} start={@start} end={@end}/>
    <BoilerOrders hour={@hour}/>
    <Warning/>
  </section>
}

// How the plant works, and how to read the console.
import widgets/dialog
import widgets/shortcuts
import ../console
import ../keys

pub view Help() {
  <dialog.Dialog class="help" aria-label="How it works" on.close={console.show_help(false)}>
    <h2 tabindex="-1" autofocus>"How it works"</h2>
    <p>
      "You run a university's power plant for two days. Its generator makes electricity and heat together. The electricity is worth most at breakfast and dinner, but the heat is wanted at other times, and it takes two hours to reach North Dorm."
    </p>
    <p>
      <b>"The plan"</b>
      " looks 30 hours ahead, and is redrawn every hour. It runs the generator when power is dear, stores the heat in the tank and in the water itself, and coasts when power is cheap. It never recommends a stop if its forecast has an occupied building below 19 °C afterward."
    </p>
    <p>
      <b>"The weather"</b>
      " can miss its forecast by 1.5 degrees, and the plan keeps no reserve for that. So when the forecast has no cold, the console also tries the same plan in weather 1.5 degrees colder. If a building could then be too cold within six hours, it says which, and when. That's only a caution, and changes no orders. Whether to send more heat is up to you."
    </p>
    <p>
      <b>"Stop below"</b>
      " gives the plan a stop price, until you change it or the shift ends. The timeline marks each price that's below it with ▼, and the plan stops in those hours and stores heat for them beforehand. It still runs if a stop would be followed by a cold building or by its boiler, and the orders then say so. Your override of the generator always stands."
    </p>
    <p>
      <b>"The standby boiler"</b>
      " makes 6 MW and no power, once it has been On for 30 minutes without a break. It has oil for 48 MWh, at $150 each, which has to last the next day too. A trip doesn't stop it. The plan lights it only against cold, as late as it can, and chooses no stop until its boiler hours are over."
    </p>
    <p>
      <b>"The heat map"</b>
      " at the foot of the plan shows the water's temperature along the main. Each change slants to the right, because it reaches each building later than the last."
    </p>
    <h3>"Things to try"</h3>
    <ul>
      <li>"Set the water to 95 °C, and watch North Dorm wait for it."</li>
      <li>"Click an hour that has a snowflake, to see which stop the plan turned down."</li>
      <li>
        "Trip the generator, and reset it before the boiler has to light. The cure takes two hours too."
      </li>
      <li>"Finish a shift for less than the plan, with nobody cold. The next day counts too."</li>
    </ul>
    <h3>"Keys"</h3>
    <shortcuts.Sheet commands={keys.commands}/>
    <footer><button class="primary" on.click={console.show_help(false)}>"Close"</button></footer>
  </dialog.Dialog>
}

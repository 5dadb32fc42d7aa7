// Buttons that change the weather, the prices or the class schedule, to see the plan respond.
import icons { Icon }
import widgets/toasts
import ../console
import ../rules/outlook { Surprise }

fn announce(surprise: Surprise) {
  console.obey(:announce(surprise))
  toasts.show("{surprise.title} announced. The plan has been redrawn.")
}

pub view Surprises() {
  <section class="panel surprises" aria-label="Surprises">
    <h2>"Surprise the planner"</h2>
    for surprise in Surprise.all {
      is_announced = console.shift.outlook.has(surprise)
      <button
        aria-label={surprise.title}
        disabled={is_announced or console.shift.is_over()}
        on.click={announce(surprise)}
      >
        match surprise {
          :cold_front => <Icon name={icons.snowflake}/>
          :price_spike => <Icon name={icons.zap}/>
          :night_exams => <Icon name={icons.graduation_cap}/>
        }
        <span>
          <b>{surprise.title}</b>
          <small>
            if is_announced {
              "Announced. Each happens once in a shift."
            } else {
              {surprise.summary}
            }
          </small>
        </span>
      </button>
    }
  </section>
}

// What the operator has taken out of the planner's hands, and the stop price that it's been given.
import ./boiler { Burner }
import ./brief { Hold }
import ./plant { Load, Supply, TankValve }

// One control, set by hand. A none gives that control back to the planner.
pub type Setting = load(Load?) | supply(Supply?) | tank(TankValve?) | boiler(Burner?) | release_all

fn Setting.applied_to(self, hold: Hold) -> Hold {
  match self {
    :load(load) => Hold { ..hold, load }
    :supply(supply) => Hold { ..hold, supply }
    :tank(tank) => Hold { ..hold, tank }
    :boiler(boiler) => Hold { ..hold, boiler }
    :release_all => Hold {}
  }
}

// The hours from `from` up to but not including `until`, counted from Monday's midnight.
pub data Span { from: Size, until: Size }

pub fn Span.has(self, hour: Int) -> Bool { @from <= hour < @until }

// In dollars a megawatt-hour.
pub type StopPrice = Int where 0 <= it <= 60 and it % 5 == 0

pub type Desk {
  overrides: Map<Int, Hold> = Map(),
  pub is_tripped: Bool = false,
  pub stop_price: StopPrice? = none,
}

// There's no override, trip or stop price.
pub spec fn Desk.is_untouched(self) -> Bool {
  not @is_tripped and @stop_price is none and every hour: Int { @override_at(hour) == Hold {} }
}

pub fn Desk.new() -> Desk {
  claim result.is_untouched()

  Desk {}
}

pub fn Desk.override_at(self, hour: Int) -> Hold { @overrides.get(hour) else Hold {} }

// A trip outranks the operator's own overrides of the generator, and lasts until it's reset.
pub fn Desk.hold_at(self, hour: Int) -> Hold {
  claim result.supply == @override_at(hour).supply and result.tank == @override_at(hour).tank
  claim result.boiler == @override_at(hour).boiler
  claim if @is_tripped { result.load == :off } else { result.load == @override_at(hour).load }

  if @is_tripped { Hold { ..@override_at(hour), load: :off } } else { @override_at(hour) }
}

// The one control is set in just the hours from `from` up to `until`, and nothing else differs.
pub spec fn is_set(setting: Setting, from: Int, until: Int, before: Desk, after: Desk) -> Bool {
  after.is_tripped == before.is_tripped
    and after.stop_price == before.stop_price
    and every hour: Int {
      was = before.override_at(hour)
      after.override_at(hour) == match setting {
        _ if hour < from or hour >= until => was
        :load(load) => Hold { ..was, load }
        :supply(supply) => Hold { ..was, supply }
        :tank(tank) => Hold { ..was, tank }
        :boiler(boiler) => Hold { ..was, boiler }
        :release_all => Hold {}
      }
    }
}

pub fn Desk.set(edit self, span: Span, setting: Setting) {
  claim is_set(setting, span.from, span.until, old self, self)

  for hour in span.from..span.until {
    invariant is_set(setting, span.from, hour, old self, self)

    @overrides[hour] = setting.applied_to(@override_at(hour))
  }
}

pub fn Desk.is_already_set(self, span: Span, setting: Setting) -> Bool {
  claim result == is_set(setting, span.from, span.until, self, self)

  for hour in span.from..span.until {
    if setting.applied_to(@override_at(hour)) != @override_at(hour) { return false }
  }

  true
}

// A run of hours that all have the same override.
pub data Override { span: Span, hold: Hold }

pub fn Desk.overrides_in(self, span: Span) -> List<Override> {
  var found = List<Override>()
  for hour in span.from..span.until {
    hold = @override_at(hour)
    if hold == Hold {} { continue }
    if edit found.last() is some(last) and last.hold == hold and last.span.until == hour {
      last.span.until += 1
    } else {
      found.push(Override { span: Span { from: hour, until: hour + 1 }, hold })
    }
  }

  found
}

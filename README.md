# Heat Sent Hours Ahead

You run a university's power plant for two days. Its generator makes electricity and heat together,
but power is worth most at breakfast and dinner, and hot water takes two hours to reach the farthest
dormitory. The console plans the generator, the water's temperature and the tank from the weather,
the class schedule and the price of power. You can watch it, override it, or try to beat it.

It's a web page with no server, written in Stet. Stet's pages are experimental, and this one has
only been tried in Chromium. The campus and its numbers are made up.

    stet run --watch    # serves it at http://127.0.0.1:8080, and needs Node 22.15 or later
    stet test           # runs the tests
    stet prove          # proves the claims
    stet release        # writes the site to site/dist

## Using it

- **Run** starts the clock. Slugs of water travel under the buildings, and cool as each valve takes
  its share. Click one to follow it, or step through them with `[` and `]`.
- **The plan** shows the next 24 hours. On its heat map, each change of temperature slants toward
  the dorms. Click an hour to see its orders and the reason for them. A snowflake marks a stop that
  would save money, but that would leave someone cold if the rest of the plan stayed the same.
- **"Water sent"** is the mean of each hour's slugs. When an hour's next slug and its last differ by
  a degree or more, its orders give each one's leaving temperature with its own arrival.
- **Under the orders,** the console warns of who is too cold, or will be. If the forecast has no
  cold, but the same plan would have some within six hours in weather 1.5 degrees colder, it gives
  the first such moment as a milder *caution*. That changes no orders.
- **Override** the generator, the water, the tank or the boiler for the hours that you've chosen,
  and the plan works round you. An override is cut at Wed 06:00, so you can read the orders for
  later hours, but not override them. Or **trip** the generator, which then stays off until you
  reset it.
- **Stop below** gives the plan a stop price, from $0 to $60, which holds until you change it or
  until Wed 06:00. The timeline marks the prices below it, and the plan stops in those hours and
  arranges the others round them. Your override of the generator stands. These are the plan's own
  stops, so its rules for stops come first: it runs in a marked hour if a stop would be followed by
  a cold room or by its boiler, and the orders say so.
- **The standby boiler** burns oil and makes no power. Once it has been On for 30 minutes without a
  break, it makes 6 MW. Each run has oil for 48 MWh, to last all three days, which costs $150 a
  megawatt-hour as it's burned and isn't stored heat. A trip doesn't stop it. The plan lights it
  only against cold, and the orders say why, when it will next be lit and when its oil runs out.
- **Surprise the planner** with a cold front, a price spike or all-night exams.
- After 48 hours, a report compares your cost, cold rooms, wasted heat and oil with those of the
  plan alone, which has its own boiler, and of a plant that never stops and never lights one.
  Nothing is saved, so once you've done something in a shift, the page asks before you start over
  or reload.
- **You answer for what you hand over.** For the report, each run goes on unseen through the *next
  day*, from Wed 06:00 to Thu 06:00. Your overrides and your stop price end, a trip is reset, and
  the plan runs your campus, with your oil and your boiler as you left them. The verdict goes by the
  cold time of all three days, and then by the final cost: both net costs, less the heat stored
  since Mon 06:00 at $30 a megawatt-hour.

## The rules, and what's proved

The proofs cover every input, for calls that return. They don't rule out a panic: indexes, ranges
and overflow are checked at run time wherever the compiler hasn't proved them safe. No proof reaches
what the page draws.

What's proved of the plan and its advice is about the plan's *forecast*, which looks 30 hours ahead
and can be 55 minutes old. What really happens can differ from it in two ways:

- The weather can be 1.5 degrees off, so people can be cold after a forecast that had no cold.
- The forecast assumes that a trip goes on until you reset it, though it's reset at Wed 06:00. So in
  a trip, the plan can burn oil or warn of cold because of hours that won't happen.

**A temperature change reaches a building only when the water carrying it does.** It's proved that
however the plant's orders differ, a building stays exactly the same until its travel time has
passed, that each slug moves one place every five minutes, and that a building's valve gets the slug
that has just arrived. The travel times themselves are only tested, and so is that the building does
feel the change once the water is there. See `delay.stet` and `campus.stet`.

**Heat produced equals heat delivered, stored or lost.** That's proved to the watt-hour, for the
real campus, for every forecast and for the totals that the page is given. No loss is negative, and
the tank stays between empty and full. These are proved of every step too, in `laws.stet`:

- A building's rooms gain just what the water loses under it, less what its walls and fans pass to
  the weather. That's also what it's shown as having taken.
- The boiler gives nothing and costs nothing until it has been On for 30 minutes without a break.
  Then it gives 6 MW for as long as its oil lasts, and that oil is on the bill. All that it has ever
  given, and the oil that's left, come to 48 MWh.
- The water leaves at the ordered temperature if the generator, the boiler and an open tank have the
  heat for that, and otherwise gets all that they have. Water that comes back hotter is sent on as
  it is.
- A "Fill only" tank is never drawn on, and a shut one only leaks. No tank leaks more than a 4,000th
  of its heat in a step.
- Heat is dumped only when the water needs no more, and the tank is full or shut.

It's also proved that a building's valve is wide open when people there are too cold and the water
is at least 20 °C, and that it never leaves the water colder than the rooms. How much it draws is
otherwise only tested.

**The plan never recommends a shutdown that its own forecast says would leave an occupied building
too cold.** It's proved that from the start of any stop that the plan chooses until its forecast
ends, no occupied building is below 19 °C, and that the forecast covers six more hours after each
such hour. The check for this doesn't just refuse every stop: orders that keep everyone warm pass
it, if their stops are in the next 24 hours and after the plan's boiler hours. It's also proved that
the forecast is the simulation of the plan's own orders, that the plan is made again from the real
campus on every hour and after every change, and that the plant carries out the plan's order for the
hour. A building counts as occupied just when the timetable or the exams say so, and what those say
is only tested. See `plan.stet`, `shift.stet` and `outlook.stet`.

**The plan never forecasts cold that running flat out at a steady temperature would avoid.** Flat
out means full load with the tank open and the water at one of 50, 55 and so on to 95 °C, except
where an override or a trip says otherwise. Two things are proved:

- If that would keep everyone warm for the whole forecast, with the boiler Off or else On from any
  one hour onward, then so does the plan.
- When the plan does forecast cold and the generator isn't tripped, running flat out with the plan's
  own boiler hours never forecasts less cold time, except by starting the cold sooner. Cold time is
  added over the buildings, as it is in the report.

Between equally good temperatures, the plan takes the one with the least cold time in weather 1.5
degrees colder, which is only tested. See `flat_out.stet`, `standby.stet`, `shorten.stet` and
`shift.stet`.

**The plan chooses the boiler only against cold.** It's proved that the plan has boiler hours of its
own only if its forecast would have cold without them, both under the same orders and running flat
out at each of those temperatures. It's also proved that the plan chooses no stop in or before such
an hour. That those hours lessen the cold, how much oil they burn and when they come are only
tested. See `standby.stet`, `plan.stet` and `shift.stet`.

**The plan stops below your stop price, unless the rules above forbid it.** Those stops are the
plan's own, so all that's proved of its stops holds for them too. Take any of the next 24 hours that
is before Wed 06:00, is priced below the stop price, and has no trip or override of the generator.
It's proved that the plan runs in it only if stopping there, with the rest of the plan unchanged,
would be followed by a cold building or by the plan's boiler. That may be cold that the stop
wouldn't cause, or that other orders would avoid, since how well the plan makes room for the stops
is only tested. So is that a whole shift with no stop price goes as it did before there was one. See
`stop_price.stet`, `stocking.stet` and `shift.stet`.

**The operator has the last word, until Wed 06:00.** It's proved that an override sets one control,
in just those of your chosen hours that are left before then, and that both the plan and the real
plant obey it, whatever the stop price. No later hour ever has an override, so the plan never counts
on one that won't be carried out. Choosing a stop price changes no override, and no other control
changes the stop price. A tripped generator makes no heat until it's reset, whatever the overrides.
No command is ignored during the shift, except one that asks for what's already so or only for later
hours, which changes nothing. That the page's buttons send the right commands is only tested. See
`desk.stet`, `shift.stet` and `contest.stet`.

**The console's advice is true of the forecast.** These are proved of the values behind its
sentences, in `alert.stet`, `reasons.stet` and `boiler_advice.stet`:

- The warning names just the buildings that are too cold now. If there are none, it names the
  forecast's first cold moment, and a building that's cold then.
- If no building is cold at any moment from now until the forecast ends, the plan's orders are
  played from the real campus in weather 1.5 degrees colder. The caution names the first cold moment
  of that, if it's within six hours. Only otherwise does the console say "No cold rooms in the
  forecast", and then nobody is cold five minutes later in the *real* weather, whatever the orders.
  Longer notice isn't promised, since each hour has a new plan.
- Take any whole stretch of the next 24 hours in which the plan chooses to run at a loss. It gets
  snowflakes just when stopping for all of it would lower the bill, but bring cold to a forecast
  that has none from then on. The saving, the building and the time are those of the forecast with
  that stop. That the page says "would have saved" once it's too late for that stop is only tested.
- An hour's reason is true of it: its stop leaves everyone warm, its power pays for its gas or
  doesn't, or the cold that it names is in the forecast and isn't past. That a snowflake's hour gets
  the snowflake's reason, unless it's below the stop price, is only tested.
- A stop of the plan's in the next 24 hours is put down to the stop price just when it's below it.
  When the plan is said to run in spite of that price, the boiler hours or the cold that's named
  would follow a stop there.
- An hour has a reason for the boiler just when it's On, and that's your override just when you set
  it On. Otherwise it names a building that would be too cold, at that time, without the plan's
  boiler hours, and none would be between now and then. Whether the boiler is in time for that cold,
  when it's next lit, when its first heat arrives and when its oil runs out are only tested.

**The report compares the same three days.** These are proved, in `contest.stet` and `results.stet`:

- Your run, the plan alone and never stopping are always at the same moment, with the same weather
  and classes. The plan alone has no override, trip or stop price.
- The same holds through the next day, which lasts 24 hours, and in which your campus has no
  override, trip or stop price either. Each run's shift is reported just as it ended. That it ended
  at Wed 06:00 is checked on every call.
- The verdict follows from the runs' cold times and final costs, and so does the next day's part in
  a verdict about cold. It's never about money if, by Thu 06:00, people were cold for longer than
  under the plan alone, or, when you changed nothing, than under never stopping.
- If you changed nothing, and the plan was no colder than never stopping but dearer, the verdict
  gives the extra cost and any cold that it spared, and never a saving.

That the report gives each run its own next day, and not another's, is only tested.

These are only tested too:

- That the plan is any good. It comes from a local search, so it isn't the cheapest possible. Left
  alone, it stops at times, keeps everyone warm and gets through the shift for less than half of
  what never stopping costs, in all three scenarios. It leaves the tank open.
- That the plan puts off cold that it can't avoid. After a trip on the first day, with no surprises
  and the boiler held Off, no steady water temperature would keep everyone warm for an hour longer,
  or at all longer if the tank still has heat when the cold comes. So it is in a day-long stop,
  apart from the margin for the weather that the plan gives up there to forecast less cold time.
- That the plan uses its oil well. In 15 trips, no steady water and hour of lighting would have kept
  everyone warm for half an hour longer, or as long by lighting two hours later. In three stops that
  it covers, the plan is warm in the worst weather, and needs each of its boiler hours for that.
- That the plan makes room for the stop price. At Mon 06:00, for $30, $45 and $60 in all three
  scenarios, it makes every stop just when the same stops by hand would need no cold and no oil.
- The buildings' and the generator's numbers, the rate at which the main cools, the bill and the
  final cost, the surprises, a slug's story, the orders' water temperatures and arrivals, and the
  total of cold time.
- Everything that the page draws. Page tests read back its figures, sentences and chart paths.
- That play doesn't panic. `play.tests` gives generated commands to the rules, and `app.tests`
  clicks at random.

## Limits and choices

- Too cold means below 19 °C with people in the building. The plan aims for 20 °C or more, because
  the real weather is up to 1.5 degrees off its forecast.
- The plan can't always meet a cold front. One in the cold snap can leave people cold with oil to
  spare, since even water at 95 °C isn't enough for the radiators.
- The plan keeps no reserve, since one would cost money on every ordinary day. It runs the tank to
  empty whenever its forecast allows. So a cold front with exams at Tue 15:00 in Midwinter takes oil
  to meet, and a forecast that's only just warm gets a caution and no more heat.
- The plan can be beaten by luck. Any change makes it search again, so even a trip that's reset at
  once can end in a cheaper shift.
- The stop price outranks the aim of 20 °C, so a stop stands if the forecast stays at 19 °C. When
  heat is that short, a miss in the weather can bring a little cold, or call for oil.
- The plan may miss a stop below the stop price that other orders would have had room for.
- It may sell more cheap power with a stop price than without one, since it can run flat out in some
  marked hours to stop in the others.
- When there isn't heat for every stop below the stop price, the plan keeps as many as it can find
  room for, and tries the cheapest hours first. To stock up for those that come after cold or boiler
  hours, it may forecast running flat out from then on, which it trims once those have passed.
- A stop price that the plan can't fully meet takes a second search on every hour, so the hour's
  planning takes a little over twice as long.
- The plan picks its boiler hours for weather that's 1.5 degrees colder than forecast. But it has to
  give them all up once the forecast itself is warm without them, so a miss can still bring some
  cold. Each hour's plan picks afresh, so the boiler may go Off and be lit again.
- While it counts on the boiler, the plan runs the generator flat out wherever less would be colder,
  whatever the prices.
- A snowflake is about its whole stretch, with the rest of the plan unchanged. For about one in 17,
  stopping for just that hour would leave everyone warm.
- A shift isn't saved. The page asks before a reload, but a phone may not, and a closed tab's shift
  is gone.
- The third rule is kept strictly: if the forecast has any cold building, the plan won't stop at any
  time before that, even when the stop wouldn't be the cause. The operator may always stop.
- When running flat out would avoid or shorten the cold that the search leaves, the plan runs flat
  out for all 30 hours, whatever the prices, apart from the stop price's safe stops. Its search
  starts from there on the next hour, and trims the cost.
- Outside a trip, less cold time in the forecast outranks a margin for the weather, so the real cold
  can start sooner for it. In day-long stops with the boiler held Off, about one in 25 went cold an
  hour or more sooner than it had to, and the worst over five hours sooner.
- When the plan finds no way to avoid cold, as after a trip, it puts the cold off as long as it can,
  even if that empties the tank and makes the cure slower. When the oil can't last, it gives up a
  quarter of an hour of that to light later. Once cold has come, it burns oil that makes rooms less
  cold even if they stay too cold, since they then recover sooner after a reset.
- The main is one loop with a pump of one speed, so travel times are fixed, and a near building
  leaves cooler water for a far one.
- Your plan just carries on into the next day, unless your shift ends in a trip. Then it's made
  again at Wed 06:00, as it is after a reset.
- Cold in the shift and cold in the next day weigh the same, so one can make up for the other. A
  verdict about cold then says what the difference would be without the next day.
- Wasted heat is what leaks from the main and the tank, and what the fans dump. Net cost is gas,
  starts and oil, less the power that's sold.

## The code

- `site/src/rules/` is the simulation and the planner, in whole numbers, with no page in it.
  `search.stet` proposes orders, `postpone.stet` puts off any cold that they lead to, and
  `plan.stet` decides which of their shutdowns may stand. If the plan is still cold, `flat_out.stet`
  tries running flat out. If it's cold even so, `lighting.stet` proposes boiler hours, and
  `standby.stet` decides whether they may stand. With a stop price, `stocking.stet` gives the search
  its start, and `stop_price.stet` decides which missing stops may be added. Last, if there's still
  cold and no trip, `shorten.stet` sees whether running flat out has less. `laws.stet` is only for
  the proofs, and is kept apart from the code that it checks.
- `site/src/console.stet` is the page's state and its clock. It plays the next day in a worker, so
  the report's figures come a few seconds after it opens.
- `site/src/views/` has a file for each part of the screen, with its styles and tests beside it.

The page uses Stet's look, data tables, dialogs, toasts, tooltips, shortcuts and icons. It leaves
extra/zoomable, since the whole campus shrunk to a phone's width can't be read, and a picture that
scrolls sideways needs no pinching. It leaves widgets/range_slider for choosing hours, since the
hours move with the clock and "Now, for 3 hours" keeps its meaning as they do. Stet has no part for
charts, so the timeline is drawn here.

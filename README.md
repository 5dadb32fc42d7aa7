# Heat Sent Hours Ahead

This console lets you run a university's power plant for two days, and shows why heat has to be sent
hours before it's wanted. The generator makes electricity and heat together. Power is worth most at
breakfast and dinner, but hot water takes two hours to reach the farthest dormitory. The console
plans the generator, the water's temperature and the tank from the weather, the class schedule and
the price of power. You can watch the plan, override it, or try to beat it.

It's a web page with no server, written in Stet, and the campus and its numbers are made up. Stet's
pages are experimental, and this one has only been tried in Chromium.

## Play a shift

With Stet and Node 22.15 or later, run this and open http://127.0.0.1:8080.

    stet run --watch

A shift lasts from Mon 06:00 to Wed 06:00. In this one, the generator fails for four hours.

1. Choose **Cold snap** in the list at the top, and press **+1 hour** nine times, to Mon 15:00.
2. Press **Trip the generator**. The orders say "The boiler lights now, at Mon 15:00. The oil runs
   out at Mon 23:30." Under them, the console warns "North Dorm will be too cold at Tue 02:50."
3. Press **+1 hour** four times, to Mon 19:00, and then press **Reset the generator**.
4. Press **2 h/s** and **Run**. At Wed 06:00 the report opens, and after a few seconds it says "The
   plan alone would have done it for $5,583 less." Nobody was cold, you burned 21.0 MWh of oil, and
   your final cost is $14,585.

As the clock runs, slugs of water travel under the buildings and cool. Click one to follow it, or
step through them with `[` and `]`. The timeline shows the plan for the next 24 hours, and on its
heat map each change of temperature slants toward the dorms. Click an hour to read its orders and
their reason. You can also surprise the planner with a cold front, a price spike or all-night exams.

Nothing is saved. Once you've done something in a shift, the page asks before you start over or
reload, but a phone may not, and a closed tab's shift is gone.

## The three rules

1. **A temperature change reaches a building only when the water carrying it does.** It's proved
   that however the orders differ, a building stays exactly the same until its travel time has
   passed. The travel times are only tested, and so is that the building does feel the change once
   the water is there.
2. **Heat produced equals heat delivered, stored or lost.** This is proved to the watt-hour, for the
   real campus, for every forecast and for the totals that the page is given.
3. **The plan never recommends a shutdown that its own forecast says would leave an occupied
   building too cold,** which means below 19 °C. This is proved, from the start of any stop that the
   plan chooses until its forecast ends. What the timetable and the exams say is only tested.

The proofs cover every input, for calls that return. They don't rule out a panic, since some
indexes, ranges and overflows are checked at run time, and they don't reach what the page draws.
Those are only tested, by random play and by reading back the page's figures, sentences and charts.

What's proved of the plan and its advice is about the *forecast*, which looks 30 hours ahead and can
be 55 minutes old. The real weather can be 1.5 degrees off, so people can be cold after a forecast
that had no cold.

## The other rules, and their limits

### The campus

These are proved of every five-minute step:

- Each slug moves one place, and a building's valve gets the one that has just arrived.
- A building's rooms gain just what the water loses under it, less what its walls and fans pass to
  the weather. That's also what it's shown as having taken.
- A valve is wide open when people there are too cold and the water is at least 20 °C. It never
  leaves the water colder than the rooms.
- The water leaves at the ordered temperature if the generator, the boiler and an open tank have the
  heat, and otherwise gets all that they have. Water that comes back hotter is sent on as it is.
- The tank stays between empty and full, and leaks at most a 4,000th of its heat. A "Fill only" tank
  is never drawn on, and a shut one only leaks.
- No loss is negative. Heat is dumped only when the water needs no more and the tank is full or
  shut.
- The standby boiler makes no power. It gives nothing and costs nothing until it has been On for 30
  minutes without a break. Then it gives 6 MW for as long as its oil lasts, even in a trip. Each run
  has 48 MWh of oil for all three days, which is billed at $150 a megawatt-hour as it's burned.

The buildings' and the generator's numbers are only tested, as are how much a valve otherwise draws,
how fast the main cools, and a slug's story. The main is one loop with a pump of one speed, so
travel times are fixed, and a near building leaves cooler water for a far one.

### Your controls

You can override the generator, the water, the tank or the boiler, and the plan works round you,
even if your stop leaves people cold. These are proved:

- An override sets one control, in just those of your chosen hours that are left before Wed 06:00.
  Both the plan and the plant obey it, whatever the stop price. No later hour has an override,
  though you can read its orders.
- A tripped generator makes no heat until it's reset, whatever the overrides.
- Choosing a stop price changes no override, and no other control changes the stop price.
- Every command takes effect during the shift. One that asks for what's already so, or only for
  later hours, changes nothing.

That the buttons send the right commands is only tested. The forecast assumes that a trip goes on
until you reset it, though it's reset at Wed 06:00, so the plan can burn oil or warn of cold for
hours that won't happen.

### The plan

These are proved:

- The plan is made again from the real campus on every hour and after every change. Its forecast is
  the simulation of its own orders, and the plant carries out its order for the hour.
- A building counts as occupied just when the timetable or the exams say so.
- The forecast covers six more hours after each stop that the plan chooses. The check for rule 3
  doesn't just refuse every stop: orders that keep everyone warm pass it, if their stops are in the
  next 24 hours and after the plan's boiler hours.
- If running *flat out* would keep everyone warm for the whole forecast, with the boiler Off or else
  On from any one hour onward, then so does the plan. Flat out means full load with the tank open
  and the water steady at 50, 55 and so on to 95 °C, except where an override or a trip says
  otherwise.
- Outside a trip, running flat out with the plan's own boiler hours never forecasts less cold time
  than the plan, except by starting the cold sooner. Cold time is added over the buildings.

These are only tested:

- Left alone, in all three scenarios, the plan stops at times, keeps everyone warm and gets through
  the shift for less than half of what never stopping costs. It leaves the tank open.
- Between equally good flat-out temperatures, it takes the one with the least cold time in weather
  1.5 degrees colder.
- It puts off cold that it can't avoid, even if that empties the tank and slows the cure. After a
  trip on the first day, with no surprises and the boiler held Off, no steady water would keep
  everyone warm for an hour longer, or at all longer if the tank still has heat when the cold comes.
  So it is in a day-long stop, apart from the margin that the last limit below gives up.

These are its limits:

- It comes from a local search, so it isn't the cheapest possible. Any change makes it search again,
  so even a trip that's reset at once can beat it by luck.
- It aims for 20 °C, to allow for the weather, but keeps no reserve, since one would cost money on
  every ordinary day. It empties the tank whenever its forecast allows, so a cold front with exams
  at Tue 15:00 in Midwinter takes oil to meet.
- A cold front in the Cold snap can leave people cold with oil to spare, since even water at 95 °C
  isn't enough for the radiators.
- Rule 3 is kept strictly. The plan won't stop at any time before forecast cold, even when the stop
  wouldn't be the cause.
- When running flat out would avoid or shorten the cold, the plan does so for all 30 hours, whatever
  the prices, apart from the stop price's safe stops. The next hour's search trims the cost.
- Outside a trip, less cold time in the forecast outranks a margin for the weather, so the real cold
  can start sooner. In day-long stops with the boiler held Off, about one in 25 goes cold an hour or
  more sooner than it had to. The worst is the Cold snap stopped at Mon 06:05, and the cold that
  comes over five hours sooner there lasts five minutes.

### The plan's use of the boiler

It's proved that the plan has boiler hours of its own only if its forecast would be cold without
them, both under the same orders and running flat out at each temperature. It's also proved that the
plan chooses no stop in or before such an hour.

Whether those hours lessen the cold, how much oil they burn and when they come are only tested. In
15 trips, no steady water and hour of lighting would have kept everyone warm for half an hour
longer, or as long by lighting two hours later. In three stops that it covers, the plan is warm in
the worst weather, and needs each of its boiler hours for that.

- The plan picks those hours for weather 1.5 degrees colder, but gives them all up once the forecast
  itself is warm without them. It picks afresh each hour, so the boiler may go Off and be lit again.
- While it counts on the boiler, it runs the generator at full load wherever less would be colder,
  whatever the prices.
- When the oil can't last, it lets the cold come up to a quarter of an hour sooner, to light later.
  Once cold has come, it burns oil even if rooms stay too cold, since they then recover sooner after
  a reset.

### The stop price

**Stop below** sets a price from $0 to $60, which holds until you change it or until Wed 06:00. The
timeline marks the hours below it, and the plan stops in those and arranges the others round them.
These are the plan's own stops, so all of its rules hold for them.

Take any of the next 24 hours that is before Wed 06:00, is below the stop price, and has no trip or
override of the generator. It's proved that the plan runs in it only if stopping there, with the
rest of the plan unchanged, would be followed by cold or by the plan's boiler.

How well the plan makes room for the stops is only tested. At Mon 06:00, for $30, $45 and $60 in all
three scenarios, it makes every stop just when the same stops by hand would need no cold and no oil.

- When there isn't heat for every stop, it keeps as many as it finds room for, the cheapest first.
  It may miss one that other orders had room for, and each hour's planning takes a little over twice
  as long.
- It can run flat out in some marked hours to stop in the others, and so sell more cheap power than
  with no stop price. To stock up for stops that follow cold or boiler hours, it may forecast
  running flat out from then on, which it trims once those have passed.
- The stop price outranks the aim of 20 °C, so a stop stands if the forecast stays at 19 °C. A miss
  in the weather can then bring a little cold, or call for oil.

### What the console says

These are proved of the values behind its sentences:

- The warning names just the buildings that are too cold now. If there are none, it names the
  forecast's first cold moment, and a building that's cold then.
- If the forecast has none from now on, the same orders are played from the real campus in weather
  1.5 degrees colder. A milder *caution* names the first cold moment of that, if it's within six
  hours.
- Only otherwise does it say "No cold rooms in the forecast", and then nobody is cold five minutes
  later in the *real* weather, whatever the orders.
- A whole stretch of the next 24 hours in which the plan chooses to run at a loss gets snowflakes
  just when stopping for all of it would lower the bill, but bring cold to a forecast that has none
  from then on. The saving, the building and the time are those of the forecast with that stop.
- An hour's reason is true of it: its stop leaves everyone warm, its power pays for its gas or
  doesn't, or the cold that it names is in the forecast and isn't past.
- A stop of the plan's in the next 24 hours is put down to the stop price just when it's below it.
  When the plan is said to run in spite of that price, the boiler hours or the cold that's named
  would follow a stop there.
- An hour has a reason for the boiler just when it's On, and that's your override just when you set
  it On. Otherwise it names a building that would be too cold, at that time, without the plan's
  boiler hours, and none would be between now and then.

These are only tested:

- A snowflake's hour gets the snowflake's reason, unless it's below the stop price, and says "would
  have saved" once it's too late for that stop.
- The orders say whether the boiler is in time for the cold, when it's next lit, when its first heat
  arrives and when its oil runs out.
- "Water sent" is the mean of an hour's slugs. When its next slug and its last differ by a degree or
  more, the orders give each one's temperature with its own arrival.

A caution changes no orders, and no more than five minutes' notice is promised, since each hour has
a new plan. A snowflake assumes that the rest of the plan is unchanged, and for about one in 17,
stopping for just that hour would leave everyone warm.

### The report

The report compares your cost, cold time, wasted heat and oil with those of the plan alone, which
has its own boiler, and of a plant that never stops and never lights one. You answer for what you
hand over, so each run goes on unseen through the *next day*, to Thu 06:00, with its own oil and
boiler as they were left. Your plan just carries on, unless your shift ends in a trip. Then it's
made again, as it is after any reset.

The verdict goes first by cold time, in which the shift and the next day weigh the same. If the next
day makes up for some of the difference, the verdict says what that would be without it. With equal
cold time, it goes by the final cost, which is both net costs, less the heat stored since Mon 06:00
at $30 a megawatt-hour. Net cost is gas, starts and burned oil, less the power that's sold, and
unburned oil isn't stored heat. Wasted heat is what leaks from the main and the tank, and what the
fans dump.

These are proved:

- The three runs are always at the same moment, with the same weather and classes. The plan alone
  has no override, trip or stop price, and in the next day neither has your campus.
- The next day lasts 24 hours, and each run's shift is reported just as it ended. That it ended at
  Wed 06:00 is checked on every call.
- The verdict follows from the cold times and final costs, and so does the next day's part in a
  verdict about cold. It's never about money if people were cold for longer than under the plan
  alone or, when you changed nothing, than under never stopping.
- If you changed nothing, and the plan was no colder than never stopping but dearer, the verdict
  gives the extra cost and any cold that it spared, and never a saving.

The bill, the final cost and the total of cold time are only tested, as are the surprises and that
each run is given its own next day.

## The code

    stet test       # runs the tests
    stet prove      # proves the claims
    stet release    # writes the site to site/dist

- `site/src/rules/` has the simulation and the planner, in whole numbers, with no page in it. The
  three rules are claimed in `delay.stet`, `campus.stet` and `plan.stet`. `planner.stet` lists the
  planner's steps, whose promises are in their own files, and `cold.stet` says how cold is measured.
  The controls' claims are in `desk.stet`, `shift.stet` and `contest.stet`, the advice's in
  `alert.stet`, `reasons.stet` and `boiler_advice.stet`, and the verdict's in `results.stet`.
  `laws.stet` and the spec functions are kept apart from the code that they check.
- `site/src/console.stet` has the page's state and its clock, and plays the next day in a worker.
- `site/src/views/` has a file for each part of the screen, with its styles and tests beside it.
- The tests share `rules/running.tests` to run the clock, `rules/samples.tests` to build briefs, and
  `reading.tests` to play the page.

The page uses Stet's look, data tables, dialogs, toasts, tooltips, shortcuts and icons. It leaves
extra/zoomable, since the whole campus shrunk to a phone's width can't be read, and a picture that
scrolls sideways needs no pinching. It leaves widgets/range_slider for choosing hours, since the
hours move with the clock and "Now, for 3 hours" keeps its meaning as they do. Stet has no part for
charts, so the timeline is drawn here.

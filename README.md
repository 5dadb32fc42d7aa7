# Heat Sent Hours Ahead

You run a university's power plant for two days. Its generator makes electricity and heat together,
but power is worth most at breakfast and dinner, and hot water takes two hours to reach the farthest
dormitory. The console plans the generator, the water's temperature and the tank from the weather,
the class schedule and the price of power. You can watch it, override it, or try to beat it.

It's a web page with no server, written in Stet. Stet's pages are experimental, and this one has
only been tried in Chromium. The campus and its numbers are made up.

    stet run --watch    # serves it at http://127.0.0.1:8080, and needs Node 22.15 or later
    stet test           # runs the tests
    stet prove          # proves the claims
    stet release        # writes the site to site/dist

## Using it

- **Run** starts the clock. Slugs of water travel under the buildings, and cool as each valve takes
  its share. Click one to follow it.
- **The plan** shows the next 24 hours. On its heat map, each change of temperature slants toward
  the dorms. Click an hour to see its orders and the reason for them. A snowflake marks a stop that
  would save money, but that would leave someone cold if the rest of the plan stayed the same.
- **Override** the generator, the water or the tank for the hours that you've chosen, and the plan
  works round you. Or **trip** the generator, which then stays off until you reset it.
- **Surprise the planner** with a cold front, a price spike or all-night exams.
- After 48 hours, a report compares your cost, cold rooms and wasted heat with those of the plan
  alone, and of a plant that never stops. Nothing is saved, so a reload starts again.

## The rules, and what's proved

The proofs cover every input, for calls that return. They don't rule out a panic.

**A temperature change reaches a building only when the water carrying it does.** It's proved that
however the plant's orders differ, a building stays exactly the same until its travel time has
passed, and that each slug moves one place every five minutes. That the building then does feel the
change is tested. See `delay.stet` and `campus.stet`.

**Heat produced equals heat delivered, stored or lost.** That's proved to the watt-hour, for the
real campus and for every forecast. So is this: no loss is negative, and the tank stays between
empty and full. The rule that shares out the generator's heat is proved never to dump any while the
water is short of its ordered temperature or an open tank has room. That it's given the right water
and tank is only tested. See `campus.stet` and `plant.stet`.

**The plan never recommends a shutdown that its own forecast says would leave an occupied building
too cold.** It's proved that from the start of any stop that the plan chooses until its forecast
ends, which is at least six hours past that hour, no occupied building is below 19 °C. It's also
proved that the forecast is the simulation of those very orders, that the plan is made again from
the real campus on every hour and after every command, that the plant carries out the plan's order
for the hour, and that a tripped generator makes no heat. See `plan.stet` and `shift.stet`.

These are only tested:

- That the plan is any good. It comes from a local search, so it isn't the cheapest possible, and
  an override can beat it by luck. Left alone, it stops at times, keeps everyone warm and costs less
  than half as much as never stopping, in all three scenarios.
- The rates at which heat flows, the bill, the timetable, the surprises, which hours an override
  covers, the explanations and the verdict.
- Everything that the page draws. Page tests read back its figures, sentences and chart paths.

## Choices that the brief left open

- Too cold means below 19 °C with people in the building. The plan aims for 20 °C or more, because
  the real weather is up to 1.5 degrees off its forecast. A cold front in the cold snap can still be
  more than the plant can meet.
- The third rule is kept strictly: if the forecast has any cold building, the plan won't stop at any
  time before that, even when the stop wouldn't be the cause. The operator may always stop.
- The main is one loop with a pump of one speed, so travel times are fixed, and a near building
  leaves cooler water for a far one. There's no backup boiler.
- Wasted heat is what leaks from the main and the tank, and what the fans dump. Net cost is gas and
  starts, less the power that's sold.

## The code

- `site/src/rules/` is the simulation and the planner, in whole numbers, with no page in it.
  `search.stet` proposes orders, and `plan.stet` decides which of its shutdowns may stand.
- `site/src/console.stet` is the page's state and its clock.
- `site/src/views/` has a file for each part of the screen, with its styles and tests beside it.

The page uses Stet's look, data tables, dialogs, toasts, tooltips, shortcuts and icons. It leaves
extra/zoomable, since the whole campus shrunk to a phone's width can't be read, and a picture that
scrolls sideways needs no pinching. It leaves widgets/range_slider for choosing hours, since the
hours move with the clock and "Now, for 3 hours" keeps its meaning as they do. Stet has no part for
charts, so the timeline is drawn here.

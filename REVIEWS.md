# Reviews

Bugs 1 to 4 below are fixed. The owner answered questions 1 and 5 with the console's caution, and
left the rest as limits, which README.md gives.

## 2027-01-09, at eb9adda

Two bugs, both seen on the built page in Chromium.

**Tried.** On the page: the stop price at $0, by keyboard, partway through an hour and at a phone's
width, starting over and declining to, playing again before the report was ready, reloading, the
heat balance and North Dorm's two-hour delay. Through the rules alone, from a caller that isn't
committed: some 1,300 whole shifts with their next days. They had every stop price in every
scenario, and random overrides, trips and surprises. None panicked or hung, and those that I
repeated on the page gave the same figures.

### Bug 1. The plan counts on overrides after Wed 06:00, which are never carried out

The page accepts and lists an override for hours after Wed 06:00, with no word that it will be
dropped, and the operator is charged for what the plan does about it.

- **Input.** Windy thaw. At Wed 02:00, set the generator to Off, from Now, for 12 hours. Finish.
- **Right answer.** The same as for 4 hours, since README.md says that overrides end at Wed 06:00.
  That's no oil, a final cost of $6,608, and "You and the plan finished level."
- **What it did.** It listed "Wed 02:00–14:00 generator off", lit the boiler at Wed 03:00 against
  cold that couldn't come, and burned 15.0 MWh. "The plan alone would have done it for $929 less."

Three more of the same kind:

- **Cold rooms.** Windy thaw. At Wed 02:00, set the boiler to On from Wed 06:00 for 12 hours. The
  orders for Wed 05:00 say "Stored heat and your boiler hours cover the stop" and "The boiler will
  next be lit at Wed 06:00". It's never lit, and people are cold for 50 minutes in the next day.
  Without the override, nobody is.
- **A false warning.** Cold snap. At Tue 18:00, set the generator to Off from Wed 06:00 for 12
  hours. The console says "Lecture Hall will be too cold at Wed 17:00." That stop never happens, and
  nobody is cold.
- **Money.** The same override in Midwinter makes the plan run flat out all night, and costs $1,808.
  With a stop price of $30 too, it runs in all four marked hours (seen through the rules alone).

### Bug 2. After a few minutes of cold, the console warns of cold that's easily avoided

- **Input.** Midwinter. At Mon 18:00, choose a stop price of $55. Run to Tue 07:10, when North Dorm
  has just been cold for 20 minutes and nobody is cold any more.
- **Right answer.** "No cold rooms in the forecast." README.md says that the plan never forecasts
  cold that running flat out at a steady temperature would avoid. On the plan's own forecast, flat
  out at any of 70 to 95 °C has no cold from then on.
- **What it did.** Until 08:00 it said "Library will be too cold at Wed 09:00." The plan had the
  water at 65 °C and the generator Full in every hour, including all ten marked ones. The orders for
  Wed 03:00, at $22 and with a full tank, said that it "won't stop before then". At 07:55, setting
  the generator to Full for that hour, which it already was, cleared the warning and brought the ten
  stops back.

It needs no stop price. In Midwinter, trip at Tue 06:00 and reset at 16:00, and the same warning
shows at 17:55. I saw only wrong advice come of it, and no real cold. It's in a gap that README.md
names: nothing is proved of a plan that has some cold which can't be avoided.

### For the owner to decide

README.md names each of these, and each could hurt an operator.

1. **Should a stop below the stop price leave room for the weather to miss?** Cold snap: at Mon
   10:00, choose $40, and do nothing else. North Dorm is cold for 45 minutes from Tue 20:30, and the
   console says "No cold rooms in the forecast" until that moment. Windy thaw: choosing $10 at Mon
   06:00 burns 3.0 MWh of oil at Tue 07:00. The plan alone has no cold or oil in either. With
   overrides too, I saw 2 h 30 min of cold. "How it works" doesn't mention the risk.
2. **Is it enough that the plan makes most of the stops that it could?** Cold snap: at Mon 06:00,
   choose $40. The plan runs at Tue 04:00, for $34. Setting that hour to Off at Mon 20:00 keeps
   every other stop, with no cold and no oil, and costs about $90 less.
3. **Should the plan know that a trip is reset at Wed 06:00?** Midwinter: a trip at Wed 02:00 that's
   left in force burns 9.0 MWh. Setting the generator to Off for the same four hours burns 3.0.
4. **Should the radiators be able to meet a cold front in the Cold snap?** Announced at Tue 18:00,
   it leaves people cold for 9 h 30 min in the next day, with 33 MWh of oil unburned. Running flat
   out at 95 °C for the rest of the shift makes no difference.

## 2027-01-09, a second review, at 5e94432

Two more bugs, both seen on the built page in Chromium. The code is as it was for the review above,
and the numbers here go on from its own.

**Tried.** On the page: 59 whole shifts of random play, checking the orders of some 10,000 hours
against the timeline and the warning; the orders against the slugs that really left; keys behind
dialogs and in lists; a campus left to freeze; and widths from 320 to 1,920 pixels. Nothing
panicked, and no press took more than 0.6 seconds. Through the rules alone, from a caller that isn't
committed: some 3,000 shifts, with each surprise at every hour, trips of up to 18 hours, each
control overridden alone, and stop prices with surprises. I compared many of the cold ones with
running flat out by hand. In the sweeps of surprises, trips and overrides, the plan never burned oil
while it dumped heat or chose less than full load.

### Bug 3. After a reset, the plan charges the tank while people go cold for want of that heat

- **Input.** Midwinter. Trip the generator at Mon 10:00, and reset it at Tue 04:00, when the oil is
  gone and nobody has been cold yet. Finish.
- **Right answer.** No more cold than running flat out at a steady 95 °C gives. README.md says that
  the plan never forecasts cold that this would avoid. Setting the water to 95 for just the two
  hours from Tue 04:00 ends the shift with 3 h 45 min of cold.
- **What it did.** Under the warning "North Dorm will be too cold at Tue 05:30", the orders for
  05:00 were "Send water at 75 °C" and "Charge the tank to 2.3 MWh". The shift had 4 h 30 min of
  cold. The plan's own forecast at 05:00 had cold until 09:45, where flat out at 95 °C has it start
  at the same moment and end at 07:30 (those two times seen through the rules alone).

It's in the same gap as bug 2, where some cold can't be avoided. But here the cold is real, and it
comes from the plan that's made before the cold begins, so check both inputs after a fix.

### Bug 4. The orders give one slug's temperature with another's time of arrival

They can promise hot water at North Dorm up to 50 minutes before it gets there, or say that there's
no heat for water that does go out hot.

- **Input.** Midwinter. At Tue 09:00, set the generator to Off for 6 hours. Run to Tue 11:00.
- **Right answer.** That the water which reaches North Dorm at 13:05 leaves at 41 °C, or else that
  75 °C water won't be there until about 13:50. When a change reaches a building is SPEC.md's first
  rule.
- **What it did.** It said "Send water at 75 °C. It reaches North Dorm at 13:05." Following that slug
  gives "This slug left at 11:05, at 41 °C." North Dorm's water is 29 °C at 13:00, still 29 at
  13:05, and doesn't pass 30 until 13:35.

Two more of the same kind:

- **The other way.** Midwinter. At Mon 15:00, set the generator to Off for 6 hours. The orders say
  "Aim for 95 °C, though the heat only runs to 38. It reaches North Dorm at 17:05." That slug leaves
  at 95, as do the next ten, and only the hour's last is at 38. The timeline's "Water sent" shows 38
  for the hour, even once it's over.
- **With the water overridden.** Windy thaw. At Mon 12:00, set the water to 95 for 12 hours. At
  20:00 it says "Send water at 95 °C. It reaches North Dorm at 22:05." The first four slugs leave at
  62, and only the last two at 95.

### For the owner to decide

README.md allows each of these, and I saw each on the page.

5. **Should a forecast that's only just warm keep the boiler off?** Cold snap: at Tue 15:00, set the
   generator to Half for 3 hours. The console says "No cold rooms in the forecast" on each hour
   until 20:00, and then people are cold for 1 h 20 min, with all 48 MWh of oil unburned. One hour
   of the boiler at 15:00 prevents all of it, for $98 more. This is question 1 with no stop price.
   It doesn't need an override either: in the Windy thaw, exams announced at Tue 10:00 leave the
   plan alone with 20 minutes of cold in the next day, where never stopping has none.
6. **Should a stop price ever sell more cheap power than having none?** Cold snap: choosing $60 at
   Mon 06:00 sells 79.2 MWh below $60, where None sells 72.3. The plan stops in more of those hours,
   12 against 7, but runs flat out in all the rest. One is Tue 12:00, at $32, where it would
   otherwise be Off.
7. **Should a press that changes nothing at the plant be able to beat the plan?** Midwinter: at Tue
   01:00, with the clock paused, trip the generator and reset it. The report says "You beat the plan
   by $567". Choosing a stop price of $0 at Tue 04:00 wins $299, though no price there is ever below
   $0. README.md calls this luck, but it meets the challenge in "How it works" with no decision made.

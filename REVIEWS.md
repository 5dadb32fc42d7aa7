# Reviews

## 2027-01-09, at eb9adda

Two bugs, both seen on the built page in Chromium.

**Tried.** On the page: the stop price at $0, by keyboard, partway through an hour and at a phone's
width, starting over and declining to, playing again before the report was ready, reloading, the
heat balance and North Dorm's two-hour delay. Through the rules alone, from a caller that isn't
committed: some 1,300 whole shifts with their next days. They had every stop price in every
scenario, and random overrides, trips and surprises. None panicked or hung, and those that I
repeated on the page gave the same figures.

### Bug 1. The plan counts on overrides after Wed 06:00, which are never carried out

The page accepts and lists an override for hours after Wed 06:00, with no word that it will be
dropped, and the operator is charged for what the plan does about it.

- **Input.** Windy thaw. At Wed 02:00, set the generator to Off, from Now, for 12 hours. Finish.
- **Right answer.** The same as for 4 hours, since README.md says that overrides end at Wed 06:00.
  That's no oil, a final cost of $6,608, and "You and the plan finished level."
- **What it did.** It listed "Wed 02:00–14:00 generator off", lit the boiler at Wed 03:00 against
  cold that couldn't come, and burned 15.0 MWh. "The plan alone would have done it for $929 less."

Three more of the same kind:

- **Cold rooms.** Windy thaw. At Wed 02:00, set the boiler to On from Wed 06:00 for 12 hours. The
  orders for Wed 05:00 say "Stored heat and your boiler hours cover the stop" and "The boiler will
  next be lit at Wed 06:00". It's never lit, and people are cold for 50 minutes in the next day.
  Without the override, nobody is.
- **A false warning.** Cold snap. At Tue 18:00, set the generator to Off from Wed 06:00 for 12
  hours. The console says "Lecture Hall will be too cold at Wed 17:00." That stop never happens, and
  nobody is cold.
- **Money.** The same override in Midwinter makes the plan run flat out all night, and costs $1,808.
  With a stop price of $30 too, it runs in all four marked hours (seen through the rules alone).

### Bug 2. After a few minutes of cold, the console warns of cold that's easily avoided

- **Input.** Midwinter. At Mon 18:00, choose a stop price of $55. Run to Tue 07:10, when North Dorm
  has just been cold for 20 minutes and nobody is cold any more.
- **Right answer.** "No cold rooms in the forecast." README.md says that the plan never forecasts
  cold that running flat out at a steady temperature would avoid. On the plan's own forecast, flat
  out at any of 70 to 95 °C has no cold from then on.
- **What it did.** Until 08:00 it said "Library will be too cold at Wed 09:00." The plan had the
  water at 65 °C and the generator Full in every hour, including all ten marked ones. The orders for
  Wed 03:00, at $22 and with a full tank, said that it "won't stop before then". At 07:55, setting
  the generator to Full for that hour, which it already was, cleared the warning and brought the ten
  stops back.

It needs no stop price. In Midwinter, trip at Tue 06:00 and reset at 16:00, and the same warning
shows at 17:55. I saw only wrong advice come of it, and no real cold. It's in a gap that README.md
names: nothing is proved of a plan that has some cold which can't be avoided.

### For the owner to decide

README.md names each of these, and each could hurt an operator.

1. **Should a stop below the stop price leave room for the weather to miss?** Cold snap: at Mon
   10:00, choose $40, and do nothing else. North Dorm is cold for 45 minutes from Tue 20:30, and the
   console says "No cold rooms in the forecast" until that moment. Windy thaw: choosing $10 at Mon
   06:00 burns 3.0 MWh of oil at Tue 07:00. The plan alone has no cold or oil in either. With
   overrides too, I saw 2 h 30 min of cold. "How it works" doesn't mention the risk.
2. **Is it enough that the plan makes most of the stops that it could?** Cold snap: at Mon 06:00,
   choose $40. The plan runs at Tue 04:00, for $34. Setting that hour to Off at Mon 20:00 keeps
   every other stop, with no cold and no oil, and costs about $90 less.
3. **Should the plan know that a trip is reset at Wed 06:00?** Midwinter: a trip at Wed 02:00 that's
   left in force burns 9.0 MWh. Setting the generator to Off for the same four hours burns 3.0.
4. **Should the radiators be able to meet a cold front in the Cold snap?** Announced at Tue 18:00,
   it leaves people cold for 9 h 30 min in the next day, with 33 MWh of oil unburned. Running flat
   out at 95 °C for the rest of the shift makes no difference.

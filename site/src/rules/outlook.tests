fn usage_of(outlook: Outlook, site: Site, hour: Size) -> Usage {
  outlook.expected(hour).usage[Int(site)]
}

fn told_of(surprise: Surprise, hour: Size) -> Outlook {
  var outlook = Outlook(:winter)
  outlook.announce(surprise, hour)
  outlook
}

test "a building warms up for two hours before its first class" {
  usage = List.filled_by(5, later => usage_of(Outlook(:winter), :lectures, 6 + later))
  expect usage == [:empty, :expecting, :expecting, :occupied, :occupied]
  expect usage_of(Outlook(:winter), :lectures, 24 + 8) == :occupied
}

test "the weather misses its forecast, but prices and classes don't" {
  expected = Outlook(:winter).expected(11)
  expect expected.outside == -2000 - 330 + 2200 and expected.price == 48
  expect Outlook(:winter).actual(11) == Conditions { ..expected, outside: expected.outside - 1500 }
}

test "a cold front comes in over three hours, and has gone after 27" {
  chill = [10, 11, 12, 13, 28, 29, 37].map(hour => told_of(:cold_front, 10).chill(hour))
  expect chill == [0, 3000, 6000, 9000, 9000, 8000, 0]
}

test "a price spike lasts two hours, and announcing it again doesn't move it" {
  var outlook = told_of(:price_spike, 10)
  outlook.announce(:price_spike, 12)
  expect [12, 13, 14, 15].map(hour => outlook.expected(hour).price) == [41, 450, 450, 68]
}

test "exams take the next night for which there's notice" {
  expect usage_of(told_of(:night_exams, 19), :labs, 22) == :occupied
  expect usage_of(told_of(:night_exams, 19), :labs, 29) == :occupied
  expect usage_of(told_of(:night_exams, 19), :labs, 30) == :expecting
  expect usage_of(told_of(:night_exams, 20), :labs, 22) == :empty
  expect usage_of(told_of(:night_exams, 20), :labs, 46) == :occupied
}

test "news never rewrites this hour or the past" (surprise: Surprise, now: u8) {
  for hour in 0..=Int(now) {
    expect told_of(surprise, now).actual(hour) == Outlook(:winter).actual(hour)
  }
}

test "exams fill every building from 22:00 to 06:00, and change no other hour's classes" {
  site = Site.all[each(0..site_count)]
  for hour in 0..84 {
    is_usually_in_use = usage_of(Outlook(:winter), site, hour) == :occupied
    expect (usage_of(told_of(:night_exams, 10), site, hour) == :occupied)
      == (is_usually_in_use or 22 <= hour < 30)
  }
}

test "a surprise gives the notice that its button says, at any minute" (time: u8) {
  (spike, exams) = (told_of(:price_spike, time / 12), told_of(:night_exams, time / 12))
  for hour in 0..72 {
    minutes_ahead = (hour * 12 - Int(time)) * 5
    is_spike_start = spike.price(hour) == 450 and spike.price(hour + 1) == 450
    expect is_spike_start == (120 < minutes_ahead <= 180)
    if hour % 24 == 22 {
      expect exams.has_exams(hour) == (120 < minutes_ahead <= 26 * 60)
    }
  }
}

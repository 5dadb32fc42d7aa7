expect clock(0) == "00:00" and clock(97) == "08:05" and day_and_clock(288 + 287) == "Tue 23:55"
expect [4, 12, 20].map(duration) == ["20 min", "1 h", "1 h 40 min"]
expect [-5600, -400, 84_500].map(degrees) == ["−6", "0", "85"]
expect [18_999, 19_000, -50].map(room_degrees) == ["18.9", "19.0", "−0.1"]
expect [-349_000, 40_000, 29_960_000].map(megawatt_hours) == ["−0.3", "0.0", "30.0"]
expect megawatts(750_000) == "9.0"
expect [-1_234_400, -400, 979_200].map(dollars) == ["−$1,234", "$0", "$979"]

type Hour = Int where 0 <= it < 80
type Length = Int where 1 <= it <= 48

test "a span ends at the first time after its start that fits its words" (
  from: Hour,
  length: Length,
) {
  (start, end) = span(Span { from, until: from + length }).cut_text("–")
  expect start == day_and_clock(from * 12)

  var hour = from + 1
  while end != clock(hour * 12) and end != day_and_clock(hour * 12) { hour += 1 }
  expect hour == from + length
}

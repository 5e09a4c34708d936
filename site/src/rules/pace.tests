test "a leg is its flights of stairs, up or down, and one look" {
  pace = Pace { per_flight: 20, per_look: 7 }
  expect pace.legs(0, [0, 0, 2, 3, -1]) == [7, 7, 47, 27, 87]
  expect pace.legs(3, [1]) == [47]
}

test "a walk that takes all of the smoke fits, and a second less loses its last stop" {
  expect forecast(0, [10, 30, 20], 60).fits()
  expect forecast(0, [10, 30, 20], 59)
    == Forecast { stops: 3, reachable: 2, needed: 60, smoke_left: 59 }
}

test "a short leg can't be reached past a long one that doesn't fit" {
  expect forecast(0, [50, 5], 20).reachable == 0
}

test "sealing that outlasts the smoke never fits, and leaves even a stop that takes no time" {
  expect forecast(21, [0, 0], 20) == Forecast { stops: 2, reachable: 0, needed: 21, smoke_left: 20 }
  expect not forecast(21, [], 20).fits() and not forecast(21, [], 20).misses_a_stop()
}

expect forecast(0, [], 0).fits()
expect clock_text(0) == "0:00"
expect clock_text(605) == "10:05"

test "a time reads back as it was written" (seconds: WarmingTime) {
  expect read_time(clock_text(seconds), 60) == seconds
}

test "a bare number is in the field's own unit, and nonsense isn't read" {
  expect read_time(" 5 ", 60) == 300 and read_time("90", 1) == 90
  expect read_time(each("", "soon", "-1", "1:75", "1:5", "2.5", "99999999999999999"), 60) is none
}

expect read_time("1:-0", 60) is none

test "a time is read just when each of its parts is all digits" {
  (minutes, seconds) =
    (each("0", "1", "-0", "+1", " ", "1.0"), each("", ":00", ":30", ":-0", ":+5", ": 5"))
  text = "{minutes}{seconds}"
  expect (read_time(text, 60) is not none) == text.bytes.all(it => it.is_digit() or it == ':')
}

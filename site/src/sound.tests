import test_tabs { wait }

import ./helpers { answer, fit_all, open_at_sealing, open_at_walk, open_at_walk_of, press }

type SilentVoice {}

SilentVoice is Voice {
  fn say(self, _words: Str) {}
  fn hush(self) {}
}

test "each stage and stop is spoken, and the warning just once"
    with test_tabs, Voice = SilentVoice {} {
  answer(open_at_walk(), "cc")
  wait(3m)
  expect Voice.say.calls.map(it => it.args.words) == [
    "Warm the flue.",
    "Light the smoke.",
    "Seal the flue.",
    "Parlour hearth. No stairs.",
    "Hall cupboard. No stairs.",
    "Drawing room. Up 1 flight.",
    "The stops won't fit the smoke.",
    "The round is over.",
  ]
}

test "he's told when he has answered the last stop" with test_tabs, Voice = SilentVoice {} {
  set_time_limit(120s)
  tab = open_at_sealing()
  fit_all(tab)
  press(tab, "Start the walk")
  answer(tab, "ccccccn")
  expect Voice.say.calls
    .map(it => it.args.words)
    .ends_with(["Stack in the loft. Up 1 flight.", "That was the last stop."])
}

test "nothing is spoken once the sound is off, even after a reload"
    with test_tabs, Voice = SilentVoice {} {
  tab = open_at_walk()
  press(tab, "Sound on")
  tab.reload()
  answer(tab, "c")
  expect Voice.say.calls.size == 4 and tab.is_visible("Sound off")
}

test "a stop is called though it has the same name and stairs as the last"
    with test_tabs, Voice = SilentVoice {} {
  tab = open_at_walk_of([
    ("Hearth", "Ground floor"), ("Bedroom", "First floor"), ("Bedroom", "Second floor"),
  ])
  answer(tab, "cc")
  expect Voice.say.calls.count(it => it.args.words.starts_with("Bedroom")) == 2
}

test "every move to another stop is called once, however alike the stops are"
    with test_tabs, Voice = SilentVoice {} {
  set_time_limit(120s)
  floors = each(["Loft", "Loft", "Loft", "Loft"], ["Cellar", "Ground floor", "First floor", "Loft"])
  tab = open_at_walk_of(floors.map(floor => ("Cupboard", floor)))
  letter = each("c", "n", "s", "l")
  for _ in 0..3 {
    said = Voice.say.calls.size
    answer(tab, letter)
    expect Voice.say.calls.size == said + 1
  }
}

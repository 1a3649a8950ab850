import json
import ./job as jobs

// The zone gets one of its two minutes, so it's named in the timetable, as short, and in a reason.
fn short_night(name: Text) -> Text {
  `{"window": {"start": "01:00", "end": "01:01"}, "pipes": [{"name": "main", "limit": 1}], `
    + `"zones": [{"pipe": "main", "flow": 1, "total": 2, "longest_run": 2, "soak": 0, "name": `
    + "{json.encode(name)}}]}"
}

// Returns false if the name is refused.
fn expect_one_visible_spelling(name: Text) -> Bool {
  night = jobs.read(short_night(name)) catch _ { return false }
  plan = sprinklers.plan(night.site, night.window)
  lines = report(night, plan).lines()
  spelling = lines[1].trim_prefix("01:00  01:01    1  ")
  expect spelling != lines[1] and unicode.display_width(unicode.trim(spelling)) > 0
  expect lines[2..] == [
    "",
    "Left short:",
    "  \"{spelling}\" by 1 min",
    "",
    "No timetable can fit everything:",
    "  Zone \"{spelling}\" needs 2 min of water, but the window is 1 min.",
  ]
  expect summary(night, plan).lines()[1..] == ["       5      2     1  {spelling}"]

  set_aside = Plan { ..plan, mark_set_aside: name }
  notice = "\nThe mark on \"{spelling}\" was set aside for more important zones.\n"
  expect mark_notice(set_aside) == notice
  true
}

test "a name can be seen, and is spelled the same way throughout, whatever character it holds" {
  set_time_limit(120s)

  for code in 0..0x10000 {
    character = Char.of(u32(code)) else continue
    expect expect_one_visible_spelling("bed {character}1")
    _ = expect_one_visible_spelling("{character}")
  }
}

test "any name is refused, or can be seen and is spelled the same way throughout" (name: Text) {
  _ = expect_one_visible_spelling(name)
}

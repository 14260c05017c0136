import ./sample

fn screen(shown: Room) -> Text {
  var session = ui.Session.new((80, 24))
  session.render((edit provider) => with ui.View = edit provider { show(shown) }).text()
}

test "each rack shows its devices, and its weight and power against their limits" {
  text = screen(sample.made_up_room())
  expect text.contains(" Web ") and text.contains(" 7▌web-1")
  expect text.contains("86/200 kg ") and text.contains("2210/4000 W ")
}

test "a load is marked only once it's above its limit" {
  var shown = sample.made_up_room()
  shown.racks[0].limit_kg = 86
  shown.racks[0].limit_watts = 2209
  expect screen(shown).contains("86/86 kg ") and screen(shown).contains("2210/2209 W!")
}

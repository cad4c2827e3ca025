import test_tabs { BrowserTab, css, wait }
import ./rules/game { Game }
import ./rules/pilot
import ./rules/plan { Lure }
import ./rules/scent { Scent }
import ./rules/swimming { Helm }
import ./rules/vector { Vector }
import ./visitor { color_in, enter, play_far, title_screen }

with test_tabs

fn through_the_vault(game: Game) -> Helm {
  lock = game.locks[1]
  if game.heart().distance_to(lock.mouth) < 120.0 { return pilot.dock(game, lock) }
  if game.teeth == lock.teeth {
    return pilot.herd(game, Scent(game.floor, lock.mouth - lock.inward * 40.0))
  }

  if game.winch is some(winch) and not winch.is_open() {
    if game.heart().distance_to(winch.plate) < 190.0 { return pilot.lie_crosswise(game) }
  }

  anvil = game.anvils.first_where(it => {
    game.teeth[it.cut.position] != it.cut.tooth and game.heart().distance_to(it.place) < 110.0
  })

  if anvil is some(it) { return pilot.reach_for(game, it.place) }

  // After the cake, the nearest drain is back through the gate.
  is_turning_back = game.heart().y > 400.0 and game.craving() is some(it) and it.place.y < 400.0
  if not is_turning_back { return pilot.ride(game) }
  pilot.herd(game, Scent(game.floor, game.anvils[1].place))
}

fn jar_of(game: Game, food: Lure) -> Vector? {
  game.smells.first_where(smell => smell.lure == food and smell.keeping == :sealed)?.place
}

fn through_the_kitchen(game: Game) -> Helm {
  if jar_of(game, :mushroom) is some(jar) { return pilot.reach_for(game, jar) }
  if game.teeth != game.locks[1].teeth { return pilot.reach_for(game, game.anvils[0].place) }
  if jar_of(game, :cheese) is some(jar) { return pilot.reach_for(game, jar) }
  if game.heart().distance_to(game.locks[1].mouth) < 100.0 {
    return pilot.dock(game, game.locks[1])
  }

  if game.heart().x < 520.0 and jar_of(game, :ham) is some(jar) {
    return pilot.reach_for(game, jar)
  }

  Helm {}
}

test "winning The Vault leads on to the Kitchens" {
  set_time_limit(240s)
  tab = title_screen()
  enter(tab, "The Vault")
  var game = Game(dungeons.all[7])
  tab.click("Wake the slime")
  play_far(tab, edit game, it => through_the_vault(it), _ => false)
  wait(3s)
  expect tab.is_visible("Click!") and not tab.is_visible("Free at last!")
  tab.click("Next dungeon")
  expect tab.texts(css("h1")) == ["9The Larder"]
}

test "winning dungeon 12 is the end" {
  set_time_limit(240s)
  tab = title_screen()
  enter(tab, "The Great Kitchen")
  var game = Game(dungeons.all[11])
  tab.click("Wake the slime")
  play_far(tab, edit game, it => through_the_kitchen(it), _ => false)
  wait(3s)
  expect tab.is_visible("Free at last!") and not tab.is_visible("Next dungeon")
  expect tab.is_visible("You opened The Great Kitchen in {narration.clock(game.ticks)}.")
}

// A rat's back is pale, unlike the floor. A jar's lid is red, and carried cake has pink icing.
fn is_drawn_as_in(tab: BrowserTab, game: Game) -> Bool {
  game.rats.all(rat => color_in(tab, game, rat.place - rat.facing * 10.0).0 > 150)
    and game.smells.all(smell => match smell.keeping {
      :sealed => color_in(tab, game, smell.place + Vector { x: 5.0, y: -22.0 }).0 > 200
      :carried(rat) => {
        mouth = smell.place + game.rats[rat].facing * 24.0
        color_in(tab, game, mouth + Vector { y: -4.0 }).0 > 240
      }
      :loose => true
    })
}

test "the rats wait for the slime to wake and stop in a pause, and R puts everything back" {
  set_time_limit(240s)
  tab = title_screen()
  enter(tab, "The Great Kitchen")
  start = Game(dungeons.all[11])
  wait(5s)
  expect is_drawn_as_in(tab, start)

  var game = copy start
  tab.click("Wake the slime")
  play_far(tab, edit game, it => through_the_kitchen(it), it => it.ticks == 120)
  tab.press("p")
  wait(5s)
  expect is_drawn_as_in(tab, game) and not is_drawn_as_in(tab, start)

  tab.press("p")
  play_far(tab, edit game, it => through_the_kitchen(it), it => it.rats[1].is_dazed())
  expect game.rats[1].is_dazed() and jar_of(game, :cheese) is none
  expect visitor.picture(tab) == "The slime is heading for the cake"
  tab.press("r")
  wait(3s)
  expect is_drawn_as_in(tab, start) and visitor.picture(tab) == "The slime is asleep"
}

test "the result ignores Escape and P, and starts over at Back or Escape with Shift, Ctrl or Alt" {
  set_time_limit(120s)
  tab = visitor.first_dungeon()
  visitor.dock_in_the_pantry(tab)
  wait(2s)
  for key in ["escape", "p"] {
    tab.press(key)
    expect tab.is_visible("You opened The Pantry in 8.9 s.")
  }

  // The event is how a browser tells a card of a phone's Back.
  request = each("shift+escape", "ctrl+escape", "alt+escape", "Back")
  if request == "Back" { tab.fire_event(css("dialog"), "cancel") } else { tab.press(request) }
  wait(200ms)
  expect visitor.picture(tab) == "The slime is asleep" and visitor.clock(tab) == "0.0 s"
  expect not tab.is_visible(css("dialog"))

  tab.click("All dungeons")
  expect tab.texts(css(".dungeons li:first-child .best")) == ["8.9 s"]
}

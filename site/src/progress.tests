import test_tabs { BrowserTab, css, open_blank_tab, wait }
import ./rules/dungeons
import ./rules/game { Game }
import ./rules/pilot
import ./rules/scent { Scent }
import ./visitor { dock_in_the_pantry, first_dungeon, keys_for, title_screen }

with test_tabs

fn saved_text(tab: BrowserTab) -> Text? { tab.stored(:local, "records") }

test "going down a drain saves nothing" {
  tab = first_dungeon()
  tab.click("Wake the slime")
  wait(28s)
  expect tab.is_visible("Glug.") and saved_text(tab) is none
}

test "a win keeps what another tab has saved since this one began" {
  tab = first_dungeon()
  tab.store(:local, "records", `{"by_name":{"The Winch":{"ticks":2000,"has_gem":true}}}`)
  dock_in_the_pantry(tab)
  tab.click("All dungeons")
  expect tab.texts(css(".best")) == ["8.9 s", "33.3 s"] and tab.is_visible("5 of 36 medals")
}

test "a saved time that's absurdly long doesn't take its dungeon off the title screen" {
  tab = title_screen()
  record = `{"ticks":9223372036854775807,"has_gem":true}`
  tab.store(:local, "records", `{"by_name":{"The Pantry":` + record + `}}`)
  tab.reload()
  expect tab.count(css(".dungeons button")) == 12
  expect tab.texts(css(".best")) == ["153722867280912930.1 s"]
}

// The pilot plays a game of its own, and presses the same keys in the page, three ticks at a time.
test "a win in a later dungeon is saved under that dungeon's name, with its exact time" {
  set_time_limit(120s)
  tab = open_blank_tab()
  tab.set_frame_rate(20)
  tab.visit("/")
  tab.click(css(".dungeons .name", text: "A Ticklish Matter"))
  wait(200ms)
  tab.click("Wake the slime")

  var game = Game(dungeons.all[1]), held = List<Text>()
  lock = game.locks[0]
  way = Scent(game.floor, lock.mouth - lock.inward * 40.0)
  while game.fate is :swallowed and game.seconds() < 60.0 {
    is_near = game.heart().distance_to(lock.mouth) < 130.0
    helm = if is_near { pilot.dock(game, lock) } else { pilot.herd(game, way) }
    keys = keys_for(helm)
    for key in held.filter(it => not keys.has(it)) { tab.key_up(key) }
    for key in keys.filter(it => not held.has(it)) { tab.key_down(key) }
    held = keys
    wait(50ms)
    for _ in 0..3 { _ = game.advance(helm) }
  }

  expect game.fate is :unlocked(_)
  record = `{"ticks":` + "{game.ticks}" + `,"has_gem":` + "{game.gem is none}" + `}`
  expect saved_text(tab) == `{"by_name":{"A Ticklish Matter":` + record + `}}`
}

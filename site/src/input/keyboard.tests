import test_tabs { css, wait }
import ../rules/dungeons
import ../rules/game { Game }
import ../rules/helpers { run }
import ../rules/swimming { Helm }
import ../visitor { clock, first_dungeon, is_key_drawn_as_in, picture, title_screen }

test "the arrows and the letters W, A, S and D hold the same four controls" {
  codes =
    each(["ArrowUp", "ArrowLeft", "ArrowDown", "ArrowRight"], ["KeyW", "KeyA", "KeyS", "KeyD"])
  expect codes.map(role_of)
    == [:steers(:forward), :steers(:left), :steers(:backward), :steers(:right)]
}

test "R, P and M do nothing on the title screen" with test_tabs {
  tab = title_screen()
  for key in ["r", "p", "m"] {
    tab.press(key)
    expect tab.is_visible("Play") and not tab.is_visible(css("dialog"))
  }

  tab.click("Play")
  expect tab.attribute("Mute", "aria-pressed") == "false"
}

test "the slime sleeps through P, Escape and an arrow with Ctrl, Alt or Meta, but not with Shift"
    with test_tabs {
  tab = first_dungeon()
  for key in ["ctrl+up", "alt+up", "meta+up", "p", "escape"] {
    tab.press(key)
    expect not tab.is_visible(css("dialog"))
  }

  wait(500ms)
  expect picture(tab) == "The slime is asleep" and clock(tab) == "0.0 s"
  expect not tab.is_visible(css("dialog"))
  tab.press("shift+up")
  wait(500ms)
  expect clock(tab) == "0.5 s"
}

test "R starts over, and a key that's still held doesn't wake the slime" with test_tabs {
  tab = first_dungeon()
  tab.key_down("left")
  wait(1s)
  tab.press("r")
  tab.key_repeat("left")
  wait(1s)
  expect clock(tab) == "0.0 s" and tab.is_visible("Wake the slime")
}

test "M mutes the sound, which stays muted after a reload until it's switched back on"
    with test_tabs {
  tab = first_dungeon()
  tab.press("m")
  tab.reload()
  tab.click("Play")
  expect tab.attribute("Mute", "aria-pressed") == "true"

  tab.click("Wake the slime")
  tab.click("Pause")
  expect not tab.is_checked("Sound")
  tab.click("Sound")
  tab.click("Carry on")
  expect tab.attribute("Mute", "aria-pressed") == "false"
}

test "opposite controls cancel out, so the key only drifts" with test_tabs {
  tab = first_dungeon()
  for key in ["left", "right", "up", "down"] { tab.key_down(key) }

  wait(500ms)
  var game = Game(dungeons.all[0])
  _ = run(edit game, Helm {}, 30)

  expect is_key_drawn_as_in(tab, game)
}

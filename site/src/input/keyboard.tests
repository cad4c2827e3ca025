import test_tabs { css, wait }
import ../visitor { clock, first_dungeon, picture, title_screen }

test "the arrows and the letters W, A, S and D hold the same four controls" {
  codes =
    each(["ArrowUp", "ArrowLeft", "ArrowDown", "ArrowRight"], ["KeyW", "KeyA", "KeyS", "KeyD"])
  expect codes.map(role_of)
    == [:steers(:forward), :steers(:left), :steers(:backward), :steers(:right)]
}

test "R, P and M do nothing on the title screen" with test_tabs {
  tab = title_screen()
  for key in ["r", "p", "m"] {
    tab.press(key)
    expect tab.is_visible("Play") and not tab.is_visible(css("dialog"))
  }

  tab.click("Play")
  expect tab.attribute("Mute", "aria-pressed") == "false"
}

test "the slime sleeps through P, Escape and an arrow with Ctrl, Alt or Meta, but not with Shift"
    with test_tabs {
  tab = first_dungeon()
  for key in ["ctrl+up", "alt+up", "meta+up", "p", "escape"] {
    tab.press(key)
    expect not tab.is_visible(css("dialog"))
  }

  wait(500ms)
  expect picture(tab) == "The slime is asleep" and clock(tab) == "0.0 s"
  expect not tab.is_visible(css("dialog"))
  tab.press("shift+up")
  wait(500ms)
  expect clock(tab) == "0.5 s"
}

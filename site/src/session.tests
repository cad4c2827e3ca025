import test_tabs { wait }
import ./visitor { clock, first_dungeon, picture }

with test_tabs

test "a key that's pressed during a pause doesn't end it, and steers once play resumes" {
  tab = first_dungeon()
  tab.click("Wake the slime")
  wait(100ms)
  tab.press("p")
  tab.key_down("up")
  wait(2s)
  expect tab.is_visible("Paused") and clock(tab) == "0.1 s"
  tab.press("p")
  wait(1200ms)
  expect clock(tab) == "1.3 s" and picture(tab) == "The slime is flinching"
}

test "a key that's held through a pause still steers, unless it's let go meanwhile" {
  (is_let_go, doing) = each((false, "flinching"), (true, "heading for the cheese"))
  tab = first_dungeon()
  tab.key_down("up")
  wait(100ms)
  tab.press("p")
  if is_let_go { tab.key_up("up") }
  tab.press("p")
  wait(1100ms)
  expect clock(tab) == "1.2 s" and picture(tab) == "The slime is {doing}"
}

test "leaving the tab lets go of a key, even if the game was paused already" {
  tab = first_dungeon()
  tab.key_down("up")
  wait(100ms)
  if each(false, true) { tab.press("p") }
  tab.hide()
  tab.show()
  tab.click("Carry on")
  wait(1100ms)
  expect clock(tab) == "1.2 s" and picture(tab) == "The slime is heading for the cheese"
}

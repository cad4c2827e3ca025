// Steps that the page's tests share.
import test_tabs { BoundingBox, BrowserTab, becomes_true, css, open_blank_tab, wait }
import ./rules/dungeons
import ./rules/game { Game }
import ./rules/helpers { run }
import ./rules/swimming { Helm }
import ./rules/vector { Vector }

pub const canvas = css("canvas")
pub const coral = (255, 107, 129)

// At this size the first dungeon is drawn at a scale of 1.
pub fn title_screen() -> BrowserTab {
  tab = open_blank_tab()
  tab.resize(1184, 720)
  tab.set_frame_rate(10)
  tab.set_reduced_motion(true)
  tab.visit("/")
  tab
}

pub fn first_dungeon() -> BrowserTab {
  tab = title_screen()
  tab.click("Play")
  wait(200ms)
  tab
}

// A dungeon's button on the title screen.
pub fn entrance(name: Str) -> Text { css(".dungeons .name", text: name) }

pub fn enter(tab: BrowserTab, name: Str) {
  tab.click(entrance(name))
  wait(200ms)
}

// Where a place in a dungeon is on the canvas, while that shows the whole of it and 40 pixels of
// rock all round. It's worked out apart from the camera, which it checks.
fn pixel_of(tab: BrowserTab, game: Game, place: Vector) -> Vector {
  box = tab.bounding_box(canvas)
  (screen, world) = (Vector { x: box.width, y: box.height }, game.floor.size())
  scale = min(screen.x / (world.x + 80.0), screen.y / (world.y + 80.0))
  screen / 2.0 + (place - world / 2.0) * scale
}

pub fn color_in(tab: BrowserTab, game: Game, place: Vector) -> (Int, Int, Int) {
  pixel = pixel_of(tab, game, place)
  color = tab.color_at(canvas, pixel.x, pixel.y)
  (color.r, color.g, color.b)
}

// These points are on the first and the last tooth, which are both tall in the first dungeon.
pub fn tall_teeth(game: Game) -> List<Vector> {
  [3.0, 31.5].map(along => game.pose().along(along) + game.pose().facing().across() * 7.5)
}

pub fn is_key_drawn_as_in(tab: BrowserTab, game: Game) -> Bool {
  tall_teeth(game).all(point => color_in(tab, game, point) == coral)
}

pub fn hold(tab: BrowserTab, key: Str, time: Duration) {
  tab.key_down(key)
  wait(time)
  tab.key_up(key)
}

pub fn clock(tab: BrowserTab) -> Text { tab.texts(css(".clock")).join("") }
pub fn picture(tab: BrowserTab) -> Text { tab.name_of(canvas) }

// Waits for the slime to reach the cheese, turns to face the lock, and paddles in.
pub fn dock_in_the_pantry(tab: BrowserTab) {
  tab.click("Wake the slime")
  wait(8200ms)
  hold(tab, "left", 500ms)
  hold(tab, "up", 500ms)
}

fn keys_for(helm: Helm) -> List<Text> {
  held = [
    ("a", helm.turn == :left),
    ("d", helm.turn == :right),
    ("w", helm.stroke == :forward),
    ("s", helm.stroke == :backward),
  ]
  held.filter(key => key.1).map(key => Text(key.0))
}

// The pilot plays a game of its own, and presses the same keys in the page, for a frame at a time.
pub fn play_along(
  tab: BrowserTab,
  edit game: Game,
  ticks_a_frame: Int,
  helm: fn(Game) -> Helm,
  is_done: fn(Game) -> Bool,
) {
  var held = List<Text>()
  while game.fate is :swallowed and game.seconds() < 100.0 and not is_done(game) {
    choice = helm(game)
    keys = keys_for(choice)
    for key in held.filter(it => not keys.has(it)) { tab.key_up(key) }
    for key in keys.filter(it => not held.has(it)) { tab.key_down(key) }
    held = keys
    wait(1s * ticks_a_frame / 60)
    _ = run(edit game, choice, ticks_a_frame)
  }

  for key in held { tab.key_up(key) }
}

// Plays along for a long way, and so does it in a small window, where frames are cheap.
pub fn play_far(
  tab: BrowserTab,
  edit game: Game,
  helm: fn(Game) -> Helm,
  is_done: fn(Game) -> Bool,
) {
  tab.resize(320, 300)
  play_along(tab, edit game, 6, helm, is_done)
  tab.resize(1184, 720)
}

pub fn phone(size: (Int, Int) = (390, 760)) -> BrowserTab {
  tab = open_blank_tab()
  tab.add_touch_screen()
  tab.resize(size.0, size.1)
  tab.set_frame_rate(10)
  tab.visit("/")
  tab
}

pub fn any_phone() -> BrowserTab { phone(size: each((390, 760), (760, 390), (320, 640))) }

pub fn middle_of(box: BoundingBox) -> Vector {
  Vector { x: box.x + box.width / 2.0, y: box.y + box.height / 2.0 }
}

// These three go by the window's pixels, whatever is there.
pub fn land(tab: BrowserTab, pixel: Vector, finger: Int = 1) {
  (target, corner) = front(tab)
  tab.finger_down(target, pixel.x - corner.x, pixel.y - corner.y, finger: finger)
}

pub fn slide(tab: BrowserTab, pixel: Vector, finger: Int = 1) {
  (target, corner) = front(tab)
  tab.finger_move(target, pixel.x - corner.x, pixel.y - corner.y, finger: finger)
}

pub fn click_at(tab: BrowserTab, pixel: Vector) {
  (target, corner) = front(tab)
  tab.point_at(target, pixel.x - corner.x, pixel.y - corner.y)
  tab.pointer_down()
  tab.pointer_up()
}

// A card's backdrop covers the window, and counts as part of the card.
fn front(tab: BrowserTab) -> (Text, Vector) {
  target = css(if tab.is_visible(css("dialog")) { "dialog" } else { "main" })
  box = tab.bounding_box(target)
  (target, Vector { x: box.x, y: box.y })
}

pub fn tap_with_second_finger(tab: BrowserTab, target: Str) {
  land(tab, middle_of(tab.bounding_box(target)), finger: 2)
  tab.finger_up(finger: 2)
}

pub fn point_at_pantry_lock(tab: BrowserTab) {
  pixel = pixel_of(tab, Game(dungeons.all[0]), Vector { x: 600.0, y: 130.0 })
  tab.point_at(canvas, pixel.x, pixel.y)
  tab.pointer_down()
}

pub type Screen = asleep | playing | paused | won | lost

// Shows a screen of The Pantry afresh, with the sound on.
pub fn show(tab: BrowserTab, screen: Screen) {
  tab.store(:local, "muted", none)
  if not tab.is_visible(css(".dungeon")) { tab.press_in(css("li:first-child button"), "enter") }
  tab.press("r")
  if screen == :won { dock_in_the_pantry(tab) } else if screen != :asleep { tab.press("space") }
  if screen == :paused { tab.press("p") }
  if screen is :won | :lost {
    expect becomes_true(30s, () => tab.is_visible(css("dialog")))
  }
}

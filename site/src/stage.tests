import test_tabs { BrowserTab, becomes_true, css, role, wait }
import ./rules/dungeons
import ./rules/game { Game }
import ./rules/helpers { run }
import ./rules/pilot { jar_of, through_the_kitchen }
import ./rules/swimming { Helm }
import ./rules/vector { Vector }
import ./visitor {
  canvas, color_in, coral, dock_in_the_pantry, enter, first_dungeon, hold, is_key_drawn_as_in,
  phone, picture, play_far, title_screen,
}

with test_tabs

const blue = (95, 227, 255)
const cream = (255, 244, 214)

test "the sign by the door and the badge in the bar both show tall, short, middle and tall" {
  (tab, pantry) = (first_dungeon(), Game(dungeons.all[0]))
  colors =
    [0.0, 1.0, 2.0, 3.0].map(i => color_in(tab, pantry, Vector { x: 745.0 + 9.5 * i, y: 120.0 }))
  expect colors == [coral, blue, cream, coral]
  expect tab.is_visible(role(:img, "Your teeth: tall, short, middle, tall"))
}

test "the key is drawn where the rules have it, with its own teeth" {
  tab = first_dungeon()
  hold(tab, "right", 500ms)

  var game = Game(dungeons.all[0])
  _ = run(edit game, Helm { turn: :right }, 30)

  expect is_key_drawn_as_in(tab, game)
}

test "the next dungeon has its own floor, where the first has solid rock" {
  tab = first_dungeon()
  box = tab.bounding_box(canvas)

  // This is the middle of a flagstone, and not the mortar between two.
  (x, y) = (box.width / 2.0 + 22.0, box.height / 2.0 + 180.0)
  expect tab.color_at(canvas, x, y).r < 20

  dock_in_the_pantry(tab)
  wait(3s)
  tab.click("Next dungeon")
  wait(200ms)
  expect tab.color_at(canvas, x, y).r > 28
}

const advice = css(".advice p")

// The doors, their signs and the slime are all on the canvas.
test "jammed on the plate in The Winch, the advice is clear of the dungeon" {
  set_time_limit(120s)
  tab = title_screen()
  tab.resize(each(1280, 390), 760)
  enter(tab, "The Winch")
  hold(tab, "right", 500ms)
  wait(9s)
  expect tab.has_text(advice, "Jammed on the plate")
  expect not tab.bounding_box(advice).overlaps(tab.bounding_box(canvas))
}

// The Winch has the longest advice, and The Sewers has the shortest hint.
test "on any screen, advice is in sight, covers no dungeon or button, and moves nothing" {
  set_time_limit(120s)
  tab = if each(true, false) { phone() } else { title_screen() }
  enter(tab, each("The Winch", "The Sewers"))
  hold(tab, "right", 500ms)
  expect not tab.is_visible(advice)
  sizes = [(1280, 760), (768, 1024), (844, 390), (568, 320), (440, 900), (390, 760), (320, 560)]
  stages = sizes.map(((width, height)) => {
    tab.resize(width, height)
    tab.bounding_box(canvas)
  })

  expect becomes_true(30s, () => tab.is_visible(advice))
  for i, (width, height) in sizes {
    tab.resize(width, height)
    box = tab.bounding_box(advice)
    expect tab.bounding_box(canvas) == stages[i]
    expect not tab.bounding_boxes(css("canvas, button")).any(it => it.overlaps(box))
    expect 0.0 <= box.x and box.x + box.width <= F64(width)
    expect 0.0 <= box.y and box.y + box.height <= F64(height)
  }
}

test "flat against the west wall of Three Doors, the slime shows both eyes and its mouth" {
  set_time_limit(120s)
  tab = title_screen()
  tab.resize(1280, 760)
  enter(tab, "Three Doors")
  hold(tab, "up", 2s)

  // Nothing in the jelly is as dark a green as the eyes and the mouth, even in the key's glow.
  var dots = List<Vector>()
  for y in 255..345 by 2 {
    for x in 88..160 by 2 {
      color = tab.color_at(canvas, F64(x), F64(y))
      if max(color.r, color.b) < color.g <= 70 { dots.push(Vector { x: F64(x), y: F64(y) }) }
    }
  }

  // Each of the three is the farthest out in its own direction, and is 13 to 17 pixels across.
  for way in [Vector { x: -1.0 }, Vector { x: 1.0 }, Vector { y: 1.0 }] {
    edge = dots.max_by(dot => dot.dot(way)) else panic("no face shows")
    columns = dots.filter(dot => dot.distance_to(edge) < 15.0).map(dot => dot.x)
    expect (columns.max() else 0.0) - (columns.min() else 0.0) >= 10.0
  }

  expect dots.any(left => dots.any(right => right.x - left.x >= 40.0))
}

// The teeth of each door's marker on the picture's right edge, from the top down.
fn marked_teeth(tab: BrowserTab) -> List<Text> {
  box = tab.bounding_box(canvas)
  enamels = [(blue, "short"), (cream, "middle"), (coral, "tall")]
  var patterns = List<Text>()
  for y in 0..box.height.to_int_clamped(0, 1000) {
    var teeth = List<Text>()
    for i in 0..4 {
      color = tab.color_at(canvas, box.width - 51.0 + 7.6 * F64(i), F64(y))
      enamel = enamels.first_where(it => it.0 == (color.r, color.g, color.b)) else break
      teeth.push(enamel.1)
    }

    if teeth.size == 4 and patterns.last() != teeth.join(" ") { patterns.push(teeth.join(" ")) }
  }

  patterns
}

test "four seconds into Three Doors, a phone marks two doors with their teeth, and a laptop none" {
  set_time_limit(120s)
  is_phone = each(true, false)
  tab = if is_phone { phone() } else { title_screen() }
  tab.set_reduced_motion(false)
  if not is_phone { tab.resize(1280, 760) }
  enter(tab, "Three Doors")
  tab.click("Wake the slime")
  wait(4s)
  expected: List<Text> = if is_phone {
    ["middle short middle tall", "tall middle short middle"]
  } else {
    []
  }

  expect marked_teeth(tab) == expected
}

test "jammed in The Winch, the thought is a white cloud that's wider than a drain, with a trail" {
  set_time_limit(120s)
  tab = title_screen()
  enter(tab, "The Winch")
  hold(tab, "right", 500ms)
  wait(9s)
  var game = Game(dungeons.all[4])
  _ = run(edit game, Helm { turn: :right }, 30) + run(edit game, Helm {}, 540)
  expect game.jam is not none and game.craving()?.lure == :drain

  cloud = game.heart() + Vector { x: -84.0, y: -116.0 }
  paper = (248, 246, 255)
  expect [-35.0, -22.0, 22.0, 35.0].all(x => color_in(tab, game, cloud + Vector { x }) == paper)
  expect color_in(tab, game, cloud).0 < 130

  // The largest puff is nearly half way to the face.
  puff = cloud.mix(game.heart() + Vector { x: 20.0, y: -40.0 }, 0.45)
  expect color_in(tab, game, puff) == paper
}

test "twenty seconds into The Vault, both the cloud and the whole of the upper keyhole show" {
  set_time_limit(120s)
  tab = title_screen()
  tab.set_reduced_motion(false)
  tab.resize(1280, 760)
  enter(tab, "The Vault")
  tab.click("Wake the slime")
  wait(20s)
  expect picture(tab) == "The slime is heading for the drain"

  // The keyhole's brass case is 46 by 70 pixels here, and its slot runs down the middle.
  for y in 34..=88 by 9 {
    (edge, slot) = (tab.color_at(canvas, 537.0, F64(y)), tab.color_at(canvas, 553.0, F64(y)))
    expect edge.r > 170 and edge.b < 70 and slot.r < 70
    expect tab.color_at(canvas, 576.0, F64(y)).b < 70
  }

  expect [480.0, 492.0, 538.0, 550.0].all(x => tab.color_at(canvas, x, 142.0).b == 255)
  expect tab.color_at(canvas, 515.0, 142.0).r < 130
}

test "on open floor, the plate's dial is beside the gate, and not over the slime" {
  set_time_limit(120s)
  tab = title_screen()
  enter(tab, "The Scullery")
  hold(tab, "down", 10500ms)
  hold(tab, "up", 900ms)
  wait(2s)
  game = Game(dungeons.all[10])
  dial = (25, 18, 34)
  expect color_in(tab, game, Vector { x: 648.0, y: 360.0 }) == dial
  expect color_in(tab, game, Vector { x: 744.0, y: 168.0 }) != dial
}

test "a theft is ringed in red for a moment" {
  set_time_limit(120s)
  tab = title_screen()
  enter(tab, "Stop, Thief!")
  tab.click("Wake the slime")
  game = Game(dungeons.all[9])
  circle = List.filled_by(12, i => game.smells[1].place + Vector.toward(F64(i) * 0.52) * 35.0)
  for (time, is_ringed) in [(2700ms, true), (1300ms, false)] {
    wait(time)
    reds = circle.map(it => color_in(tab, game, it)).count(((red, green, _)) => red > green + 70)
    expect (reds > 8) == is_ringed
  }
}

test "the wisps lead to a rat that has run off with the cheese, and no further" {
  set_time_limit(120s)
  tab = title_screen()
  enter(tab, "Stop, Thief!")
  tab.click("Wake the slime")
  wait(9s)
  var game = Game(dungeons.all[9])
  _ = run(edit game, Helm {}, 540)

  // It's running east. These patches are clear of its tail and its cheese.
  for (offset, has_wisps) in [(-70.0, true), (70.0, false)] {
    patch = List.filled_by(100, i => Vector { x: F64(i % 10) * 2.0, y: F64(i / 10) * 2.0 - 9.0 })
    colors = patch.map(it => color_in(tab, game, game.rats[0].place + it + Vector { x: offset }))
    expect colors.any(((red, _, low)) => red > low + 40) == has_wisps
  }
}

// A rat's back is pale, unlike the floor. A jar's lid is red, and carried cake has pink icing.
fn is_drawn_as_in(tab: BrowserTab, game: Game) -> Bool {
  game.rats.all(rat => color_in(tab, game, rat.place - rat.facing * 10.0).0 > 150)
    and game.smells.all(smell => match smell.keeping {
      :sealed => color_in(tab, game, smell.place + Vector { x: 5.0, y: -22.0 }).0 > 200
      :carried(rat) => {
        mouth = smell.place + game.rats[rat].facing * 24.0
        color_in(tab, game, mouth + Vector { y: -4.0 }).0 > 240
      }
      :loose => true
    })
}

test "the rats wait for the slime to wake and stop in a pause, and R puts everything back" {
  set_time_limit(240s)
  tab = title_screen()
  enter(tab, "The Great Kitchen")
  start = Game(dungeons.all[11])
  wait(5s)
  expect is_drawn_as_in(tab, start)

  var game = copy start
  tab.click("Wake the slime")
  play_far(tab, edit game, it => through_the_kitchen(it), it => it.ticks == 120)
  tab.press("p")
  wait(5s)
  expect is_drawn_as_in(tab, game) and not is_drawn_as_in(tab, start)

  tab.press("p")
  play_far(tab, edit game, it => through_the_kitchen(it), it => it.rats[1].is_dazed())
  expect game.rats[1].is_dazed() and jar_of(game, :cheese) is none
  expect picture(tab) == "The slime is heading for the cake"
  tab.press("r")
  wait(3s)
  expect is_drawn_as_in(tab, start) and picture(tab) == "The slime is asleep"
}

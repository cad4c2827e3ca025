import test_tabs { BrowserTab, css }
import ./visitor { title_screen }

with test_tabs

// The title screen, with each of these dungeons saved as won in 480 ticks, with its gem.
fn title_after_winning(names: [Text]) -> BrowserTab {
  records = names.map(name => `"` + name + `":{"ticks":480,"has_gem":true}`)
  tab = title_screen()
  tab.store(:local, "records", `{"by_name":{` + records.join(",") + `}}`)
  tab.reload()
  tab
}

test "the title screen lists each dungeon's medals and time, and continues from the first that's left" {
  tab = title_screen()
  expect tab.is_visible("0 of 36 medals") and tab.count(css(".best")) == 0

  pantry = `"The Pantry":{"ticks":540,"has_gem":true}`
  doors = `"Three Doors":{"ticks":1079,"has_gem":false}`
  tab.store(:local, "records", `{"by_name":{` + "{pantry},{doors}" + `}}`)
  tab.reload()
  expect tab.is_visible("4 of 36 medals") and tab.texts(css(".best")) == ["9.0 s", "17.9 s"]
  expect tab.name_of(css("li:nth-child(1) .ribbon")) == "Medals: door, gem"
  expect tab.name_of(css("li:nth-child(4) .ribbon")) == "Medals: door, speed"
  expect tab.count(css(".ribbon .earned")) == 4

  tab.click("Continue")
  expect tab.texts(css("h1")) == ["2A Ticklish Matter"]
}

test "with the 24 medals from before the Kitchens, Continue opens dungeon 9" {
  names: List<Text> = [
    "The Pantry", "A Ticklish Matter", "Mind the Gap", "Three Doors", "The Winch",
    "The Locksmith's Floor", "The Sewers", "The Vault",
  ]
  tab = title_after_winning(names)
  expect tab.is_visible("24 of 36 medals") and tab.count(css(".best", text: "8.0 s")) == 8

  // All twelve are in sight without scrolling.
  expect tab.bounding_boxes(css(".dungeons button")).count(it => it.y + it.height <= 720.0) == 12
  tab.click("Continue")
  expect tab.texts(css("h1")) == ["9The Larder"]
}

test "with all 36 medals, the button reads Play and not Continue, and opens The Pantry" {
  tab = title_after_winning(dungeons.all.map(plan => plan.name))
  expect tab.is_visible("36 of 36 medals") and tab.texts(css(".start button")) == ["Play"]
  tab.click("Play")
  expect tab.texts(css("h1")) == ["1The Pantry"]
}

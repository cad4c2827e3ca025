import test_tabs { BrowserTab, css }
import ./visitor { title_screen }

with test_tabs

// The title screen, with each of these dungeons saved as won in 480 ticks, with its gem.
fn title_after_winning(names: [Text]) -> BrowserTab {
  records = names.map(name => `"` + name + `":{"ticks":480,"has_gem":true}`)
  tab = title_screen()
  tab.store(:local, "records", `{"by_name":{` + records.join(",") + `}}`)
  tab.reload()
  tab
}

test "with all 36 medals, the button reads Play and not Continue, and opens The Pantry" {
  tab = title_after_winning(dungeons.all.map(plan => plan.name))
  expect tab.is_visible("36 of 36 medals") and tab.texts(css(".start button")) == ["Play"]
  tab.click("Play")
  expect tab.texts(css("h1")) == ["1The Pantry"]
}

// What the page's tests share.
import json
import test_tabs { BrowserTab, css, open_blank_tab }
import ./rules/sample { sample_wall }

// Opens the page at the sample wall, whose points are known.
pub fn open_sample(level: Int = 1) -> BrowserTab {
  tab = open_blank_tab()
  saved = json.fill(`{"wall": ?, "level": ?, "wall_level": ?}`, sample_wall(), level, level)
  tab.store(:local, "practice", saved)
  tab.visit("/")
  tab
}

// Places are in millimeters on the wall.
pub fn press_at(tab: BrowserTab, x: Int, y: Int) {
  tab.point_at(css(".patch"), F64(x), F64(y))
  tab.pointer_down()
}

pub fn click_at(tab: BrowserTab, x: Int, y: Int) {
  press_at(tab, x, y)
  tab.pointer_up()
}

// Where the close-up draws the mark with this number.
pub fn place_of(tab: BrowserTab, number: Int) -> Text? {
  tab.attribute(css(".patch .mark", text: "{number}"), "transform")
}

// What the page's tests share.
import json
import test_tabs { BrowserTab, open_blank_tab }
import ./rules/sample { sample_wall }

// Opens the page at the sample wall, whose points are known.
pub fn open_sample(level: Int = 1) -> BrowserTab {
  tab = open_blank_tab()
  saved = json.fill(`{"wall": ?, "level": ?, "wall_level": ?}`, sample_wall(), level, level)
  tab.store(:local, "practice", saved)
  tab.visit("/")
  tab
}

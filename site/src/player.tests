// What a player does and sees, in the sheet's own units.
import test_tabs { BrowserTab, TestColor, css, open_tab, wait }

pub fn open_game() -> BrowserTab {
  tab = open_tab("/")
  tab.set_frame_rate(10)
  wait(200ms)
  tab
}

pub fn pixels_per_unit(tab: BrowserTab) -> F64 { tab.bounding_box(css("#scene")).width / 1280.0 }

pub fn color_at(tab: BrowserTab, canvas: Str, x: F64, y: F64) -> TestColor {
  scale = pixels_per_unit(tab)
  tab.color_at(css(canvas), x * scale, y * scale)
}

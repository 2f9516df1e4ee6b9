// What page tests do as a player, and how they look at the slate.
import test_tabs { BrowserTab, TestColor, css, open_blank_tab }

pub const slate = css("#slate")

// This diagram has a large ring, a bar right across it, and a hook that crosses it.
pub fn open_exam() -> BrowserTab {
  tab = open_blank_tab()
  tab.set_frame_rate(4)
  tab.visit("/?paper=imp&candidate=1")
  tab
}

// Turns slate units into pixels.
pub fn scale_of(tab: BrowserTab) -> F64 { tab.bounding_box(slate).width / 1000.0 }

pub fn color_on_slate(tab: BrowserTab, x: F64, y: F64) -> TestColor {
  scale = scale_of(tab)
  tab.color_at(slate, x * scale, y * scale)
}

pub fn has_chalk(tab: BrowserTab, x: F64, y: F64) -> Bool { color_on_slate(tab, x, y).a > 0 }

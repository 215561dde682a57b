import json
import test_tabs { BrowserTab, css, open_blank_tab, open_tab, wait }
import ./fruit/vector { Vector }
import ./plots { Plot, Plots }
import ./sample_saves { save_of }

// The marks cover the slice, and their coordinates are millimeters from its middle.
pub const board = css(".board .marks")

pub fn open_ripe() -> BrowserTab {
  tab = open_tab("/")
  tab.set_frame_rate(4)
  ripen()
  tab
}

// This asks for less motion, so each melon is ripe at once.
pub fn open_saved(save: Str?, at: Str = "/", browser: Str = "tab") -> BrowserTab {
  tab = open_blank_tab(browser: browser)
  tab.set_reduced_motion(true)
  tab.store(:local, "plots", save)
  tab.visit(at)
  tab
}

pub fn ripen() { wait(3500ms) }

pub fn readings(tab: BrowserTab) -> List<Text> { tab.texts(css(".reading")) }

pub fn click_slice(tab: BrowserTab, right: F64, up: F64) {
  tab.point_at(board, right, -up)
  tab.pointer_down()
  tab.pointer_up()
}

// This works while the knife is square to the stem's axis.
pub fn click_point(tab: BrowserTab, point: Vector) { click_slice(tab, point.x, point.y) }

pub fn counts(tab: BrowserTab) -> List<Text> { tab.texts(css(".count")) }

// Names the melon, and says how many of its chambers have a pin.
pub fn melon_shown(tab: BrowserTab) -> Text { "{tab.texts(css(".specimen"))[0]}, {counts(tab)[1]}" }

pub fn said(tab: BrowserTab) -> Text { tab.texts(css(".remark")).join("") }

// Names the color that the slice's canvas has at a point.
pub fn color_seen(tab: BrowserTab, right: F64, up: F64) -> Text {
  half = tab.bounding_box(css("#slice")).width / 2.0
  color = tab.color_at(css("#slice"), half + right * half / 136.0, half - up * half / 136.0)
  if color.a == 0 { return "clear" }
  if color.r > 200 and color.g < 150 { return "red" }
  if color.r > 200 and color.b < 130 { return "yellow" }
  if color.g > color.r + 10 { return "green" }
  if color.r < 200 { "dark" } else { "pale" }
}

pub fn plots_in(tab: BrowserTab) -> Plots {
  json.decode<Plots>(tab.stored(:local, "plots") else panic("nothing is saved"))
}

pub fn loss_told(tab: BrowserTab) -> Text { tab.texts(css(".loss p")).join("") }

// A tab that's frozen doesn't hear what another one saves, such as this entry for Box.
pub fn save_unheard(tab: BrowserTab, box: Plot) {
  tab.store(:local, "plots", save_of([(:box, box)]), is_heard: false)
}

// What "Copy link" copies, from the path on.
pub fn copy_link(tab: BrowserTab) -> Text {
  tab.set_clipboard("")
  tab.click("Copy link")
  path_of(tab.copied() else "")
}

pub fn path_of(address: Str) -> Text {
  after_scheme = address.cut_text("://").1 else panic("{address} isn't a whole address")
  "/{after_scheme.cut('/').1 else panic("{address} has no path")}"
}

// Takes each hint in turn, and pins what's under the crosshair. The tab has to ask for less motion.
pub fn follow_hints(tab: BrowserTab, count: Int) {
  for _ in 0..count {
    tab.click("Show me the way")
    tab.press("p")
  }

  wait(1s)
}

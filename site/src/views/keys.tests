import test_tabs { BrowserTab, css, wait }
import ../helpers { click_slice, counts, open_ripe, readings, said }

with test_tabs

test "keys move the knife, and First cut puts it back" {
  set_time_limit(2m)
  tab = open_ripe()
  for name in "e e e q a a d w w w w s".words() { tab.press(name) }
  expect readings(tab) == ["4 mm", "-3°", "9°"]
  tab.click("First cut")
  wait(1500ms)
  expect readings(tab) == ["0 mm", "0°", "0°"]
}

test "keys aim, pin and unpin" {
  set_time_limit(2m)
  tab = open_ripe()
  for name in "k k k k k k k k k i l l j p".words() { tab.press(name) }
  expect tab.attribute(css(".pivot"), "transform") == "translate(2.0 16.0)"
  expect said(tab) == "Pinned chamber 1."
  for name in "u u h".words() { tab.press(name) }
  expect counts(tab)[1] == "0 of 3" and said(tab).starts_with("Look for stretch 1")
}

test "the keys do nothing while their list is open" {
  set_time_limit(2m)
  tab = open_ripe()
  tab.click("Keys")
  expect tab.is_visible("Push the knife in")
  expect tab.has_text(css("dialog"), "Any other goes by its place on a US keyboard.")
  for name in "e escape d".words() { tab.press(name) }
  expect readings(tab) == ["0 mm", "3°", "0°"] and not tab.is_visible("Push the knife in")
}

test "a key that's held down goes on pushing" {
  set_time_limit(2m)
  tab = open_ripe()
  tab.key_down("e")
  tab.key_repeat("e")
  tab.key_repeat("e")
  tab.key_up("e")
  expect readings(tab)[0] == "6 mm"
}

test "holding U down pulls out only one pin" {
  set_time_limit(2m)
  tab = open_ripe()
  for (right, up) in [(0.0, -22.0), (22.0, 13.0), (-22.0, 13.0)] { click_slice(tab, right, up) }
  tab.key_down("u")
  tab.key_repeat("u")
  tab.key_repeat("u")
  tab.key_up("u")
  expect counts(tab)[1] == "2 of 3"
}

fn knife_shown(tab: BrowserTab) -> (List<Text>, Text?) {
  (readings(tab), tab.attribute(css(".pivot"), "transform"))
}

test "any key that's held goes on moving the knife, or else does nothing more" {
  set_time_limit(2m)
  tab = open_ripe()
  for (right, up) in [(22.0, 13.0), (-22.0, 13.0), (0.0, -22.0)] { click_slice(tab, right, up) }
  tab.press("u")
  for held in Action.all {
    tab.key_down(held.keys)
    (knife, remark, pins) = (knife_shown(tab), said(tab), tab.count(css(".dot")))
    tab.key_repeat(held.keys)
    tab.key_up(held.keys)
    expect (held, said(tab), tab.count(css(".dot"))) == (held, remark, pins)
    expect (held, knife_shown(tab) == knife) == (held, held is :pin | :unpin | :hint)
  }
}

// A test's tab has only a US keyboard, so these are the events that other layouts send.
test action_of {
  KeyEvent { key: "у", code: "KeyE" }               => some(:push)
  KeyEvent { key: ";", code: "KeyQ" }               => some(:pull)
  KeyEvent { key: "a", code: "KeyQ" }               => some(:turn_left)
  KeyEvent { key: "у", code: "KeyE", ctrl: true }   => none
  KeyEvent { key: "г", code: "KeyU" }               => some(:unpin)
  KeyEvent { key: "г", code: "KeyU", repeat: true } => none
}

const us_layout = "q w e r t y u i o p a s d f g h j k l ; z x c v b n m"

test "in any layout, a key does what its letter does, or else what's in its place on a US keyboard" {
  layout = each(
    "й ц у к е н г ш щ з ф ы в а п р о л д ж я ч с м и т ь",
    "Й Ц У К Е Н Г Ш Щ З Ф Ы В А П Р О Л Д Ж Я Ч С М И Т Ь",
    "; ς ε ρ τ υ θ ι ο π α σ δ φ γ η ξ κ λ Dead ζ χ ψ ω β ν μ",
    "A Z E R T Y U I O P Q S D F G H J K L M W X C V B N ,",
    "' , . p y f g c r l a o e u i d h t n s ; q j k x b m",
    "b é p o è Dead v d l j a u i e , c t s r n à y x . k ' q",
    "Dead ".repeat(27),
  )
    .words()
    .list()
  for at, place in us_layout.words().list() {
    (typed, code) =
      (layout[at], if place == ";" { "Semicolon" } else { "Key{place.upper_ascii()}" })
    is_letter = "abcdefghijklmnopqrstuvwxyz".contains(typed.lower_ascii())
    wanted = Action.all.first_where(
      it => it.keys.equals_no_case_ascii(if is_letter { typed } else { place })
    )
    plain = KeyEvent { key: typed, code }
    expect (typed, action_of(plain)) == (typed, wanted)
    expect action_of(KeyEvent { ..plain, ctrl: true }) is none
    expect action_of(KeyEvent { ..plain, alt: true }) is none
    expect action_of(KeyEvent { ..plain, meta: true }) is none
  }
}

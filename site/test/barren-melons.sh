#!/bin/sh
# No real melon is known to fail. So this tests what the page does about one on a copy, in which
# no. 3 fails, and so does any melon with a twist of 45°.
set -e
copy=$(mktemp -d)
trap 'rm -rf "$copy"' EXIT
mkdir "$copy/site"
cp ../package.stet "$copy"
cp -R src public index.html style.css "$copy/site"
sed 's/if seeds.all.size != seed_count/& or number == 3 or shape.twist_degrees == 45/' \
  src/fruit/melon.stet > "$copy/site/src/fruit/melon.stet"

cat > "$copy/site/src/barren.tests" <<'TESTS'
import test_tabs { css, wait }
import ./fruit/melon { Number }
import ./fruit/samples { shape_of }
import ./helpers { click_slice, color_seen, counts, open_saved, said }
import ./sample_saves { mine_saved }

with test_tabs

fn save_at(number: Number) -> Text {
  mine_saved(number, shape_of([90]), is_pinned: true, last_chosen: :mine)
}

const save = save_at(2)

test "a shape or a next melon that can't be grown is refused, and nothing is lost" {
  set_time_limit(3m)
  tab = open_saved(save)
  tab.click("New melon")
  expect said(tab) == "The next melon can't be grown by the rules, so nothing has changed."
  tab.click("Shape my mold")
  tab.type("Twist of the mold", "45")
  tab.click("Grow it")
  expect tab.is_visible("This shape's melon can't be grown by the rules, so nothing has changed.")
  expect tab.value("Twist of the mold") == "45"
  tab.type("Twist of the mold", "30")
  expect tab.count(css(".workbench .alert")) == 0
  tab.click("Cancel")
  expect tab.stored(:local, "plots") == save and counts(tab)[1] == "1 of 3"
}

test "a link to a melon that can't be grown is refused, and nothing is lost" {
  set_time_limit(3m)
  rest = each("no=3&twist=0", "no=1&twist=45")
  tab = open_saved(save, at: "/?mold=mine&handles={["100"; 12].join(",")}&flesh=red&{rest}")
  expect tab.is_visible("That link's melon can't be grown by the rules, so nothing has changed.")
  expect tab.is_visible("Mine melon no. 2") and counts(tab)[1] == "1 of 3"
  expect tab.stored(:local, "plots") == save and tab.address() == "/"
}

test "a saved melon that can't be grown shows no fruit and keeps its pins, until she replaces it" {
  set_time_limit(3m)
  barren = save_at(3)
  tab = open_saved(each(save, barren))
  tab.store(:local, "plots", barren)
  wait(1s)
  click_slice(tab, 22.0, 13.0)
  for name in ["h", "p", "u"] { tab.press(name) }
  expect said(tab).starts_with("This melon can't be grown") and tab.count(css("canvas")) == 0
  expect tab.stored(:local, "plots") == barren
  tab.click("New melon")
  tab.click("Grow it")
  expect tab.is_visible("Mine melon no. 4") and color_seen(tab, 0.0, 45.0) == "red"
}
TESTS

cd "$copy"
stet test site/src/barren.tests

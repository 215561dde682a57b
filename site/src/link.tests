import random
import ./fruit/samples { cat, random_shape }
import ./knife { Knife }

const cat_query =
  "mold=mine&no=2&handles=80,120,100,100,100,100,100,100,100,100,100,120&twist=-30&flesh=yellow"

const cat_link = Link {
  mold: :mine,
  number: 2,
  design: Design { shape: Shape { ..cat, twist_degrees: -30 }, flesh: :yellow },
}

const star_link = Link { mold: :star, number: 12 }

expect cat_link.query() == cat_query
expect Link.to(:star, Plot { number: 12, pinned: [Knife {}] }).query() == "mold=star&no=12"

test "the parts come in any order, escaped or not, among others that are of no use" {
  expect Link.read(cat_query.split('&').list().reversed().join("&")) == cat_link
  expect Link.read(cat_query.replace(",", "%2C") + "&utm_source=%&x") == cat_link
  expect Link.read("ref=chat&no=12&twist=7&handles=&flesh=blue&mold=star") == star_link
  expect Link.read("casino=3&old_mold=box&mold=star&no=12&no=13") == star_link
}

test is_link {
  ""                => false
  "ref=chat"        => false
  "no=5"            => false
  "ref=mold&molds=" => false
  "mold"            => true
  "no=1&mold=cube"  => true
}

test "a part that's missing, unknown, or off its limits or steps names no melon" {
  (from, to) = each(
    ("mine", ""),
    ("mine", "Mine"),
    ("mine", "cube"),
    ("no=2", ""),
    ("no=2", "no="),
    ("no=2", "no=0"),
    ("no=2", "no=-2"),
    ("no=2", "no=100"),
    ("no=2", "no=2.5"),
    ("no=2", "no=2x"),
    ("no=2", "no=18446744073709551618"),
    ("handles", "handle"),
    ("=80,", "=75,"),
    ("=80,", "=83,"),
    ("=80,", "=,"),
    ("=80,", "="),
    ("=80,", "=80,80,"),
    ("120&", "125&"),
    ("120&", "120,&"),
    ("twist=-30", ""),
    ("-30", "-105"),
    ("-30", "7"),
    ("-30", "100"),
    ("-30", "105"),
    ("&flesh=yellow", ""),
    ("yellow", "blue"),
  )

  expect Link.read(cat_query.replace(from, to)) is none
}

test "a link that's cut short names no melon" {
  for size in 0..cat_query.size { expect Link.read(cat_query[..size]) is none }
}

test "every mold's every number is read back as it was written, with any shape and color" {
  var rng = random.new(1)
  for mold in Mold.all {
    for number in 1..=99 {
      design = Design { shape: random_shape(edit rng), flesh: Flesh.all[rng.below(3)] }
      link = Link.to(mold, Plot { number, design })
      expect Link.read(link.query()) == link
      expect link == Link { mold, number, design: if mold == :mine { design } else { none } }
    }
  }
}

import ../fruit/mold { Mold }
import ../knife { Knife }

const side = 101
const middle = 50

test "slices that are turned about the same upright line have the same middle column" {
  grown = Melon.ripe(each(Mold.all), 1)
  front = picture(grown, :red, Knife {}.plane(), side)
  turned = picture(grown, :red, Knife { turn: each(37.0, 90.0, -160.0) }.plane(), side)
  expect front != turned
  for row in 0..side {
    expect front[row * side + middle] == turned[row * side + middle]
  }
}

test "a slice that's seen from behind is its own mirror image" {
  grown = Melon.ripe(:twist, 2)
  pivot = grown.beads()[grown.beads().size - 1].center.point()
  front = picture(grown, :red, Knife { pivot, turn: 30.0, tilt: 20.0 }.plane(), side)
  back = picture(grown, :red, Knife { pivot, turn: -150.0, tilt: -20.0 }.plane(), side)
  for i in 0..side * side {
    expect front[i] == back[i / side * side + side - 1 - i % side]
  }
}

test "the box is 178 mm across, which is 67 of 101 pixels" {
  pixels = picture(Melon.ripe(:box, 1), :red, Knife {}.plane(), side)
  expect pixels[middle * side..(middle + 1) * side].count(pixel => pixel != 0) == 67
}

test "the pyramid stands on its base" {
  pixels = picture(Melon.ripe(:pyramid, 1), :red, Knife {}.plane(), side)
  expect pixels[35 * side + 24] == 0 and pixels[62 * side + 24] != 0
}

test "a slice that misses the fruit is empty" {
  pixels = picture(Melon.ripe(:box, 1), :red, Knife {}.pushed_to(90.0).plane(), side)
  expect pixels.all(pixel => pixel == 0)
}

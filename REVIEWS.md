# Reviews

The two questions below have since been settled, and the three bugs mended. README.md has the rules as they are today.

## 2027-01-08, at 9f0903f: no bug found

I read all of the code, and drove the built site in Chromium.

- **The proved rules,** in all seven molds and seven steep shapes of Mine. Crossing slices matched pixel for pixel. Each of 105 clicks on a painted seed pinned a seed, and pinning one from other angles never raised the count. The hints ended every hunt.
- **6,000 random melons of Mine,** most of them steep or cramped, in a scratch test. All grew and kept the tunnel's rules, and every seed was in the flesh and could be pinned.
- **Links:** about twenty odd ones (escaped, doubled, mangled, out of range), a real copy and its reopening, Back, a background tab, and two tabs with questions open at once.
- **Saves:** damaged, cut short, full, too full to keep the damaged text, blocked by the browser, and with 3,000 pins.
- **Input:** keys under dialogs and after the focus is lost, a held Enter, a drag out of the picture, a pinch, and the questions in windows from 320 to 1,920 pixels wide.

I didn't try another browser, a killed browser, or two saves in the same instant.

### For the owner to decide

1. **A friend's link can erase a shape that she drew, without a word.** Shape Mine and grow it, pin nothing, and open `?mold=mine&no=7&handles=120,80,120,80,120,80,120,80,120,80,120,80&twist=90&flesh=red`. Her shape is gone, no copy is kept, and Back doesn't return it. The ticket and README.md allow this. Even when she has pins, the question names only "the melon" and "its pins", in words much like those of "New melon", which keeps her shape. Should a link ask whenever it would replace a shape of her own, and say so?
2. **A pin whose angle is "NaN" makes its melon impossible to replace.** With the save `{"by_mold":{"box":{"number":2,"pinned":[{"pivot":{"y":-22},"turn":"NaN"}]}}}`, "New melon" asks again after every "Grow it". Nothing is lost, and I found no way to get such a save but by hand. Should it count as damage?

These two are as README.md says, and earlier tickets accepted them. A misspelled name in the save, such as `"bix"` for `"box"`, loses that hunt without a word. So does a tab from before Mine, for Mine's hunt, if Mine was the last mold chosen.

### One sentence of README.md said too much

It said that "Grow it" with an unchanged shape leaves the knife where it is. That holds if Mine is on the board. From Box, pushed to 10 mm, the knife goes back to the first cut, as at any change of mold. No ticket asks otherwise, so I took the sentence to be at fault.

## 2027-01-08, at ac577d5: three bugs found

I read the code again, and drove the built site in Chromium, looking where the review above didn't.

### Bugs, worst first

**1. Of two links that load together, one shows the wrong melon, without a word.**
- Input: with no save, middle-click a link to `?mold=star&no=12`, and then one to `?mold=heart&no=40`, so that both open behind the current tab. Wait, and look at each.
- Right: "Star melon no. 12" and "Heart melon no. 40". The ticket says "The friend's slices show the very fruit that the link was copied from."
- Seen: one tab shows "Star melon no. 1", or else "Heart melon no. 1". It says nothing, and the link has gone from its address. The save has only the other mold.
- How often: 12 of 12 tries with the clicks up to 0.1 s apart, 4 of 6 at 0.2 s, and none of 12 at 0.4 s or 1 s. When the server took 3 s to send the page's script, it was 6 of 6 with the clicks a whole second apart.
- A pin can go too. With Box no. 2 on the board, open `?mold=mine&no=7&handles=120,80,120,80,120,80,120,80,120,80,120,80&twist=90&flesh=red` in a tab behind, and click (22, 13) from 0.1 to 0.3 s later. The page says "Pinned chamber 2.", but ends up without that pin (3 of 3 tries, and none of 3 from 0.4 s on).
- README.md allows that "two tabs that save at the same instant may lose one change". I count this anyway, since one person can do it at an ordinary pace, and is then shown another melon than the link's.

**2. Crescent's tunnel shows through its uncut skin, in the view from outside.**
- Input: open `?mold=crescent&no=51`, and set Turn to -41°, Tilt to -142° and Push to -123 mm, in that order. The knife misses the fruit.
- Right: only skin, and perhaps the tunnel's mouth. README.md says that this view shows the cut face, "and no more of the inside", and SPEC.md has her seeing only the slice.
- Seen: a dark brown streak about 50 mm long on the skin, which is a length of the tunnel that's buried in the flesh. No. 13 at 149°, -51° and -66 mm has one beside its cut face, where it looks like a second mouth.
- How often: 13 of 5,940 random cuts of Crescent, in a scratch test, with pushes from -136 to 20 mm. There was none in 396 cuts each of Box, Heart, Star, Pyramid, Twist and Mine.

**3. Both pictures stay blank after the browser's graphics restart.**
- Input: let any melon sharpen, and then restart Chromium's GPU process, as a driver's reset would. I used the DevTools command `Browser.crashGpuProcess`.
- Right: the pictures come back. README.md says "A picture at rest is sharp, and shows the cut that the knife is in." The browser had restored both canvases.
- Seen: 15 s later there's no fruit in either, and the pins float over an empty board. A click, L, "First cut" and choosing the same mold don't bring it back. A push does, and nothing saved is lost.

### Tried, and found sound

- **The picture's melon and the pins' melon.** 1,500 new random melons of Mine had the same seed pockets and tunnel as native code, JavaScript and Wasm. A search through 4,000 more for the smallest seed found none that failed to grow, and no pocket under 4.9 mm in radius.
- **Pictures at rest:** a color changed from another tab while this one was hidden, a processor slowed 20 times, and a worker's script that was slow or missing.
- **A long visit:** memory stayed level over 48 presses of a mold or "New melon", and 600 moves of the knife.
- **Saves:** Back to a cached page after another tab had played, storage cleared from another tab, and full storage that got room again. A killed browser lost a pin that was 1 s old, and kept those of 10 s and 70 s, which is within README.md's limit.
- **Input:** double clicks on "New melon" and "Grow it" in seven windows, a phone on its side, Escape through stacked dialogs, Caps Lock, a handle let go outside the dial, and a touch that began on a pin or on the mouth's label.

I didn't try another browser, or a real phone.

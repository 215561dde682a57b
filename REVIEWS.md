# Reviews

## 2027-01-08, at 9f0903f: no bug found

I read all of the code, and drove the built site in Chromium.

- **The proved rules,** in all seven molds and seven steep shapes of Mine. Crossing slices matched pixel for pixel. Each of 105 clicks on a painted seed pinned a seed, and pinning one from other angles never raised the count. The hints ended every hunt.
- **6,000 random melons of Mine,** most of them steep or cramped, in a scratch test. All grew and kept the tunnel's rules, and every seed was in the flesh and could be pinned.
- **Links:** about twenty odd ones (escaped, doubled, mangled, out of range), a real copy and its reopening, Back, a background tab, and two tabs with questions open at once.
- **Saves:** damaged, cut short, full, too full to keep the damaged text, blocked by the browser, and with 3,000 pins.
- **Input:** keys under dialogs and after the focus is lost, a held Enter, a drag out of the picture, a pinch, and the questions in windows from 320 to 1,920 pixels wide.

I didn't try another browser, a killed browser, or two saves in the same instant.

### For the owner to decide

1. **A friend's link can erase a shape that she drew, without a word.** Shape Mine and grow it, pin nothing, and open `?mold=mine&no=7&handles=120,80,120,80,120,80,120,80,120,80,120,80&twist=90&flesh=red`. Her shape is gone, no copy is kept, and Back doesn't return it. The ticket and README.md allow this. Even when she has pins, the question names only "the melon" and "its pins", in words much like those of "New melon", which keeps her shape. Should a link ask whenever it would replace a shape of her own, and say so?
2. **A pin whose angle is "NaN" makes its melon impossible to replace.** With the save `{"by_mold":{"box":{"number":2,"pinned":[{"pivot":{"y":-22},"turn":"NaN"}]}}}`, "New melon" asks again after every "Grow it". Nothing is lost, and I found no way to get such a save but by hand. Should it count as damage?

These two are as README.md says, and earlier tickets accepted them. A misspelled name in the save, such as `"bix"` for `"box"`, loses that hunt without a word. So does a tab from before Mine, for Mine's hunt, if Mine was the last mold chosen.

### One sentence of README.md said too much

It said that "Grow it" with an unchanged shape leaves the knife where it is. That holds if Mine is on the board. From Box, pushed to 10 mm, the knife goes back to the first cut, as at any change of mold. No ticket asks otherwise, so I took the sentence to be at fault.

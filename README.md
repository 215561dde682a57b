# Through the Square Melon

Pick a mold and watch a watermelon swell into it. Then glide a knife through the fruit at any angle, seeing one slice at a time, and pin what you find: 105 seeds, three chambers, and a tunnel that winds from the rind to a grub.

It's a web page written in Stet, and **Stet's pages are experimental.** This one has been tried only in Chromium.

    stet run --watch    # serves it at http://127.0.0.1:8080
    stet test           # runs the tests, which need Chromium
    stet prove          # proves the claims

## How to use it

| To | Pointer | Keys |
|-|-|-|
| Tilt the knife about the crosshair | Drag either picture | W A S D |
| Push it through | Scroll, pinch, or drag with Shift | Q E |
| Move the crosshair | Click the slice | I J K L |
| Pin a seed, a chamber, the tunnel or the grub | Click it | P |
| Pull out the last pin | The button | U |
| Lay the next stretch of tunnel open | Show me the way | H |

The sliders move the knife too. The hunt is over when the grub and all eight stretches of its tunnel have a pin, in any order. A find's token takes the knife back to where it was pinned. Each mold has 99 melons, and the browser keeps each mold's melon and pins until you ask for a new one.

## The rules that it keeps

The proofs are about spots on a grid of hundredths of a millimeter, and about calls that return without a panic.

**Any two slices agree wherever they cross.**
- Proved: every pixel of a slice has the color of the spot under it, and that color doesn't depend on the cut. So two pixels on the same spot match, at any angles and sizes.
- Only tested: that the knife puts the right spot under each pixel, that the pixels reach the canvas, and that the view from outside shows the same cut face.

**A seed that's pinned from several angles counts as one.**
- Proved: no two seeds share a spot, and any spot in a seed is found to be that seed. The tally holds each pinned thing exactly once, and its count of seeds rises only for a seed that it didn't have.
- Only tested: turning a click into a spot, sliding a near miss into its target, and the figures on the page.

**The tunnel goes through flesh, round every seed, and unbroken from the rind to the grub.** It's a string of overlapping balls. A random search proposes routes, and the rule is checked on every melon that's grown.
- Proved: a ripe melon's tunnel has passed that check. Its first ball is centered outside the skin, and each ball holds the center of the one before. No spot of it is in a seed, and nothing solid blocks it.
- Only tested: that the search finds a route, for which a test grows all 693 melons, and that the grub is at the end. Keeping out of the chambers, and under the rind after the first 32 mm, is checked by 27 probes round each ball. That those are enough is only tested.

How the fruit swells and bends, the hints, the gestures and saving are only tested.

## The code, in site/src

- fruit/ grows a melon, and knows nothing of slices. Start with form.stet, which bends one round plan to fit any mold.
- paint/ colors it, and engine.stet runs that as Wasm.
- knife.stet, pins.stet, hints.stet and plots.stet have the other rules, and words.stet has what the page says.
- state/ has the page's state, and views/ has its markup.

A melon is saved as its mold and number, and a pin as its place. So a change to how melons grow moves the seeds and the tunnel away from saved pins.

The page uses Stet's look, icons, dialog, shortcuts and extra/gestures. It leaves out extra/zoomable, since a drag and a pinch have to move the knife. It leaves out toasts, since every pin gets a remark, and those would pile up.

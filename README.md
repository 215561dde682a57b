# Through the Square Melon

What does a watermelon look like inside after growing in a box? On this web page you pick a mold, or shape your own, and watch a melon swell into it. Then you glide a knife through the fruit at any angle, seeing one slice at a time, and pin what you find. Each melon has 105 seeds, three chambers, and a tunnel that winds from the rind to a grub.

The page is written in Stet, and **Stet's pages are experimental.** This one has been tried only in Chromium.

## Your first hunt

Start the page with this command, which needs Node 22.15 or later:

    stet run --watch

1. Open http://127.0.0.1:8080/?mold=star&no=12, and let the melon ripen.
2. Press H for a hint. The page says "Look for stretch 1 under the crosshair, and pin it."
3. Once the knife is at rest, press P. It says "Pinned stretch 1 of 8. Tilt about the pin to see where the tunnel goes."
4. Do both eight more times. The page shows "You tracked down the grub!" and "You followed 33 cm of tunnel, and have 105 seeds left to find."

Then press "New melon", and try it without hints. Click the brown hole in the rind, and keep the tunnel in sight as you push and tilt.

## How to play

| To | Pointer | Keys |
|-|-|-|
| Tilt the knife about the crosshair | Drag either picture | W A S D |
| Push it through | Scroll, pinch, or drag with Shift | Q E |
| Move the crosshair | Click the slice | I J K L |
| Pin a seed, a chamber, the tunnel or the grub | Click it | P |
| Pull out the last pin | The button | U |
| Lay the next stretch of tunnel open | Show me the way | H |

The sliders move the knife too, and Ctrl with the wheel over a picture counts as a pinch. P, U and H act once, however long they're held. A key that types a letter from A to Z goes by that letter, and any other, such as a Russian one, goes by its place on a US keyboard. Ctrl, Alt and Meta leave a key to the browser.

**The hunt is over** when the grub and all eight stretches of its tunnel have a pin, in any order. A pin anywhere in the den finds the grub, even in a slice that misses its body. A find's token takes the knife back to where you last pinned it. A pin isn't added if it only repeats the last one, in the same thing, at the same angle and within 2 mm.

**The small picture** shows the melon from outside, with its cut face at every angle but edge on. When the knife turns away, this view swings round after it, pins and all.

**The flesh** is red, yellow or orange, and the seed tray and the chosen mold's icon take its color. The thread between pins and the dots of far pins have a dark edge, to show on all three. A dot fades out between 30 and 40 mm from the slice, unless it's on the trail. After the hunt, the den wears a ring while the knife lays it open, and nothing is drawn over it in either picture. In the slice, the grub's pin stands on that ring, and the crosshair spreads round it.

### A mold of your own

The eighth mold, Mine, has the shape that you give it. It starts with every handle at 100 mm, no twist and red flesh. "Shape my mold" opens the workbench from any mold, and the knife's keys do nothing while it's open.

- Twelve handles stand like a clock's hours in the first cut, each from 80 to 120 mm out, in steps of 5. Drag one, or reach it by Tab and move it out with Up or Right, and in with Down or Left. The wall curves through them all, and between two it's never nearer or farther than they are.
- The mold is 160 mm deep, with edges rounded like Box's. A twist, from -90° to 90° in steps of 15, turns the outline evenly over that depth. A positive one turns it clockwise as the knife goes in, and the first cut is always as you drew it.
- "Grow it" chooses Mine, in the color that you picked. "Cancel" or Escape changes nothing.

### Sending a melon to a friend

"Copy link" copies the page's address, ending in `?mold=star&no=12` for Star no. 12. It names the melon, and not your pins or your cut. Mine's goes on with `&handles=`, `&twist=` and `&flesh=`, and its twelve handles go clockwise from 12 o'clock, with commas between. If the browser refuses to copy, a dialog shows the link for you to select.

- Opening a link chooses its mold, and its melon swells in at the first cut. It's then saved like any other.
- The parts may come in any order, and those that the mold has no use for are ignored. Of two with the same name, the first counts.
- If a needed part is missing, unknown, or off its limits or steps, the page opens as usual and saves nothing. It says "That link doesn't name a melon." until you dismiss that.
- Whatever came of a link, everything from the `?` on then leaves the address, so a reload is an ordinary visit. An address without `mold` is no link, and is left as it is.

### Replacing a melon

Each mold has 99 melons, and keeps its melon and pins until you replace them in one of three ways. The new melon starts with no pins.

| | It grows | It asks first if you would lose |
|-|-|-|
| "New melon" | the next number, or 1 after 99, in the same shape and color | pins |
| The workbench | no. 1, if a handle or the twist has changed | pins |
| A link | its own number, and for Mine its shape and color | pins, or any shape of Mine but the starting one |

A link's question names what would go: your pins, your shape or both. "Keep this one" or Escape changes nothing that's saved, and after a link the page opens as usual.

If a link names the melon that its mold already has, or you leave the shape alone at the workbench, the melon and its pins stay, and Mine only takes the color. The workbench then leaves the knife where it is, if Mine was already on the board.

If a melon can't be grown by the rules, the page says so, shows no fruit for it, and changes nothing that's saved, so you keep the melon that you have. For a link, that news stays until you dismiss it.

## What's proved, and what's only tested

    stet prove             # proves the claims
    stet test              # runs the tests, which need Chromium
    stet test --scripts    # also grows the melons as JavaScript and as Wasm, tries one that fails,
                           # and drives real tabs, which needs Python

The proofs are about spots, which are points on a grid of hundredths of a millimeter, and they say nothing of a step that crashes. They cover the rules, and not the page that uses them. So it's only tested that the page hands each rule the right melon, click and save and shows its answer, and that the browser stores the save exactly and shares it between tabs.

A test of "every melon" grows all 693 of the first seven molds, and Mine's 99 in its starting shape. Mine has over three trillion other shapes, so those are only sampled.

**Any two slices agree wherever they cross.**
- It's proved that each pixel that's worked out for a slice has the color of the spot under it, in the melon that was asked for. So two pixels on the same spot match, at any angles and sizes.
- It's only tested that the knife puts the right spot under each pixel, that the colors show what's there, that the pixels reach the screen, and that the view from outside shows the same cut face.

**A seed that's pinned from several angles counts as one.** It's proved that no two seeds share a spot, that any spot in a seed is found to be that seed, and that any number of saved pins in one seed count as one. The tally holds each pinned thing exactly once, and its count of seeds rises only for a new seed.

**A pin is in the thing that it names, and the hunt ends with the trail.**
- It's proved that a pin is within its seed, chamber, stretch or den, both when it's placed and when it's read back, and that aiming straight at a thing finds it right there. Saved pins come back in order, each with its own cut, but one that's in nothing is left out. The hunt is over just when the den and each stretch hold a saved pin, and until then the next thing to find is the first without one.
- The shapes of seeds and chambers are only tested. It's also only tested that a click becomes the right spot, that a near miss slides at most 3 mm and stays in the slice, that every pin but a repeat is saved, and that the hints lead to the end in every melon.

**The tunnel goes through flesh, round every seed, and unbroken from the rind to the grub.** It's a string of overlapping balls. A random search proposes routes, and this rule is checked on each melon as it grows.
- It's proved that a ripe melon's tunnel has passed that check. Its first ball is centered in the air, each ball holds the center of the one before, and the first 16 go ever deeper. Only the last is big enough for a den. No spot of the tunnel is in a seed, and nothing solid blocks it.
- If the distances are safe, it's also proved that no spot of it is in a chamber, none after the first 6 balls is in the air, and none after the first 16 is in the rind. All of the last ball is then the den.
- The distances are safe (`rooms_are_clear` in the code) if the program never overestimates how far a spot is from a chamber, the rind or the skin. That rests on a measured limit on how much each mold squeezes its fruit. Both are only tested, at many thousands of points in each mold. Mine's limit is tested at the most twist, on all 6,561 curves that its wall can take between two handles.
- It's only tested, in every melon and in 189 others of Mine, that the search finds a route, that a walk down it meets air, tunnel and den in that order, that it never runs into itself, and that the grub is painted in its den. Those tests also look at each ball's wall without relying on the distances.

**Every seed lies wholly in the flesh.**
- Each ripe melon is checked as it grows, and one that passes is proved to have 105 seeds. In Mine, if the distances are safe, they're proved to be wholly in the flesh.
- In the other molds that's only tested, by wrapping each seed of every melon in balls that get the tunnel's check. That those hold all of the seed is sampled, and so are the seeds of a swelling fruit.

**Every shape grows.** This is only tested. A sweep by hand grew 40,000 melons in random shapes, mostly steep or cramped, and each passed the tests of the tunnel and the hints. In Chromium on a desk, three of the hardest began to swell within a third of a second. No melon is known to fail, so the page's answer to one is tested on a copy in which some are made to.

**A mold, its shape and a number are the same melon for good.** This is only tested. The seeds and tunnel of every melon, and of 60 other shapes of Mine, match recorded fingerprints, as do the finds at a lattice of points in each mold's first melon. The pins and the picture each grow their own copy, in JavaScript and in Wasm, so those tests run as both in Node, and as native code. Three melons are compared on the page too, and one slice between two visitors.

**The view from outside shows nothing of the inside but the cut face.** This is only tested, on thousands of random lines of sight in each mold and in six other shapes of Mine. Each stops within a twentieth of a millimeter of the skin, which is dark only at the tunnel's mouth.

**A picture at rest is sharp, and shows the cut that the knife is in.** This is only tested. A picture is rough only while the fruit swells or the cut changes, so a pin or a move of the crosshair leaves it alone. It sharpens again after a resize or a zoom, up to 1,600 pixels across, and comes back after the browser's graphics restart. Zooming by a pinch and losing the workers were only tried by hand.

**A link grows the very melon that it was copied from, and a bad link changes nothing.**
- It's proved that the text after the `?` reads back as the same mold and number, and for Mine the same handles, twist and color, in every shape. A text is read as a melon only if it spells out each of those, within its limits and steps. Growing it gives its mold just those. What it's reckoned to cost is just what it takes away, of your pins and of any shape but the starting one.
- It's only tested that the page copies the melon that it shows, grows the one that it read, saves nothing for a bad link or a "no", and clears the address. Parts that are out of order or ignored are only tested too. A refusal to copy is tested with a stand-in for the clipboard. A real one was tried by hand, as was a site that's served from a folder.

**Pins stay with their own melon, and none goes that you haven't seen.** The proofs take one change at a time, so they don't cover two changes to one mold that cross.
- It's proved that saving a pin adds just that pin, and that pulling one removes just the last pin with that very cut. Neither does anything if the mold no longer has the melon that you saw.
- It's proved that a new melon has no pins, and that none is replaced if its pins or its shape have changed since you saw them. The workbench's new shape starts at no. 1, and a new color or a link to the same melon keeps the pins.
- It's proved that none of those touches another mold, and that pinning, pulling and "New melon" keep Mine's shape and color.
- It's proved that a change dates just the entries that it changes, and that mending a crossed save puts back exactly those that were found to be outdated.
- It's only tested that the page asks before you lose something and names it, that a save from the first version still loads, that the right entries are found to be outdated, that crossing tabs end up with every change, and that a link hears other tabs before it saves. The last two are tried in real tabs.

**Damage to one mold's entry costs no other mold, and no mold is lost without a word.** This covers only damage that makes the save unreadable.
- Once each entry has been found readable, damaged or absent, it's proved that a readable one is kept exactly, and that any other mold starts at no. 1 with no pins. The list of lost molds has just the damaged ones, and those that were on it already. Playing on leaves that list alone, and "Dismiss" takes off only the molds that you saw there.
- It's proved that neither a save nor an entry is found readable if Mine has no shape, or if it has a bad pin, as described below. It's only tested that the page never makes a bad pin, and accepts every other.
- Finding and sorting the entries in a damaged text is only tested, with a save cut short at every length, and with a character added, changed or dropped at every place in an entry. Reading the earlier list of lost molds, the sentence about them and the copy of the damaged text are only tested too.

How the fruit swells and bends, Mine's wall, depth and twist, the marks over the pictures, the camera, the workbench, the keys and the gestures are only tested. Other keyboard layouts are tested as events, and not on the page.

## The fine print on saves and tabs

The browser's save has an entry for each mold, with its melon's number, its pins, and for Mine the shape and color. All its tabs share that. A browser that's killed may lose its last minute of pins.

**Another tab may change a melon while you decide.** The workbench and a link go by what the mold has by then, even if that was saved while the link loaded. If its pins or shape have changed, and something would still be lost, the page asks again. "New melon" stops if another tab has already replaced the melon. Links that load together are all shown and saved, except that two links to the same mold leave one of the two melons in both tabs.

**Two tabs' saves can cross,** since a browser has no lock on its storage.
- Changes to different molds both stay. Each entry is dated, and a tab that sees a change of the last minute undone puts it back. For that, a tab that saw the change has to be open still, and the other mustn't be running an older page that has no dates.
- Of two changes to the same mold within a few milliseconds, only the later stays. For a click or a key, that gap stretches to as long as its tab has just been busy growing or drawing a melon, which is a few tenths of a second at most on a desk.
- A crossing save can also undo "Dismiss", or the last choice of mold.

**If the save is damaged,** each mold whose own entry can be read keeps its melon and pins, and any other starts at no. 1. If the last choice of mold can't be read, Box opens.
- An entry is damaged, too, if it has a bad pin, which is one with a number that isn't finite, or a turn or a tilt outside -180° to 180°. So is Mine's if its shape is missing, off the limits or steps, or without twelve handles.
- A sentence names the lost molds, and stays, across reloads and tabs, until you dismiss it. If the save is no longer JSON, as when it's cut short, the sentence names every mold that wasn't found.
- The damaged text is kept under "plots.unread" before anything is written over it, and later ones under "plots.unread.2" and so on.
- Damage that leaves a readable save isn't noticed, and can lose a hunt without a word. A changed digit, a misspelled name and null for a list are like that.
- A tab that still runs the page from before Mine loses Mine when it saves. The sentence names that loss, unless Mine was the last mold chosen. The earlier text is kept under "plots.replaced" or "plots.unread".

## The code, in site/src

- fruit/ grows a melon, and knows nothing of slices. Start with form.stet, which bends one round plan to fit any mold. shape.stet has Mine's wall, and habit.stet has how Mine grows differently. estimates.stet guesses whether there's room for a ball, and room.stet makes sure.
- paint/ colors the melon, and engine.stet runs that as Wasm.
- knife.stet, pins.stet, hints.stet, plots.stet, crossing.stet, salvage.stet and link.stet have the other rules, and queries.stet has lemmas for link.stet. words.stet has the page's remarks and questions.
- state/ has the page's state. save.stet keeps the save, garden.stet has the melon on the table, and replacing.stet has the three ways to replace it. hand.stet holds the knife, and hunt.stet has the finds.
- views/ has the markup, and drawing.stet there has the helpers that the views share.
- The tests are beside the code, and share helpers.tests, sample_saves.tests, knife_moves.tests and fruit/samples.tests. The scripts are in site/test.

A pin is saved as its place. So a change to how melons grow would move the seeds and the tunnel away from saved pins, and change what old links show. fingerprints.tests fails on such a change.

The page uses Stet's look, icons, dialog, toasts, shortcuts and extra/gestures. It leaves out extra/zoomable, since a drag and a pinch have to move the knife. The workbench's handles leave out extra/gestures, since each follows just one pointer, and has no tap to tell from a drag. Toasts are only for news of links, since a remark for every pin would pile up, and the news of a lost mold has to outlast a reload.

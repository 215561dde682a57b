# Through the Square Melon

Pick a mold, or shape your own, and watch a watermelon swell into it. Then glide a knife through the fruit at any angle, seeing one slice at a time, and pin what you find: 105 seeds, three chambers, and a tunnel that winds from the rind to a grub.

It's a web page written in Stet, and **Stet's pages are experimental.** This one has been tried only in Chromium.

    stet run --watch       # serves it at http://127.0.0.1:8080
    stet test              # runs the tests, which need Chromium
    stet test --scripts    # also grows the melons as JavaScript and as Wasm, tries one that fails,
                           # and drives real tabs, which needs Python
    stet prove             # proves the claims

## How to use it

| To | Pointer | Keys |
|-|-|-|
| Tilt the knife about the crosshair | Drag either picture | W A S D |
| Push it through | Scroll, pinch, or drag with Shift | Q E |
| Move the crosshair | Click the slice | I J K L |
| Pin a seed, a chamber, the tunnel or the grub | Click it | P |
| Pull out the last pin | The button | U |
| Lay the next stretch of tunnel open | Show me the way | H |

The sliders move the knife too, and over a picture, Ctrl with the wheel counts as a pinch. P, U and H act once, however long they're held.

A key that types a letter from A to Z goes by that letter. Any other, such as a Russian or a Greek one, goes by its place on a US keyboard. Ctrl, Alt and Meta leave a key to the browser.

The view from outside shows the cut face at every angle but edge on, and no more of the inside: the uncut skin shows only skin and the tunnel's mouth. When the knife turns away, that view swings round after it, pins and all.

The seed tray and the chosen mold's icon take the color of the melon's flesh, which is red, yellow or orange. The thread and the dots of far pins have a dark edge, to show on all three. A dot fades out between 30 and 40 mm from the slice, unless it's on the trail.

The hunt is over when the grub and all eight stretches of its tunnel have a pin, in any order. A pin anywhere in the den finds the grub, even in a slice that misses its body. A find's token takes the knife back to where it was last pinned. No pin is added that would only repeat the last one: in the same thing, at the same angle, and within 2 mm.

Once the hunt is over, nothing is drawn over the den in either picture while the knife lays it open. It wears a ring. In the slice, the grub's pin stands on that ring, and the crosshair spreads its arms round it.

Each mold has 99 melons, and the browser keeps each mold's melon and pins until you ask for a new one, or open a link to another. Its tabs share them. A browser that's killed may lose its last minute of pins.

A browser has no lock on its storage, so two tabs' saves can cross. Changes to different molds both stay: each entry is dated, and a tab that sees a change of the last minute undone puts it back. For that, a tab that saw the change has to be open still, and the other mustn't be running an older page that has no dates. **Of two changes to the same mold within a few milliseconds, only the later stays.** For a click or a key, that gap stretches to as long as its tab has just been busy growing or drawing a melon, which is a few tenths of a second at most on a desk. A crossing save can also undo "Dismiss", or the last choice of mold.

If the save is damaged, each mold whose own entry can be read keeps its melon and pins, and any other starts at no. 1. An entry is damaged, too, if one of its pins has a number that isn't finite, or a turn or a tilt outside -180° to 180°. A last choice of mold that can't be read opens Box. A sentence names the molds that were lost, and stays, across reloads and tabs, until it's dismissed. If the save is no longer JSON, as when it's cut short, there's no telling which molds it had, so the sentence names all that weren't found. The damaged text is kept under "plots.unread" before anything is written over it, and any later ones under "plots.unread.2" and so on. Damage that leaves a readable save isn't noticed, such as a changed digit, a misspelled name, or null for a list.

## A mold of your own

The eighth mold, Mine, has the shape that you give it. "Shape my mold" opens the workbench from any mold, and the knife's keys do nothing while it's open.

- Twelve handles stand like a clock's hours in the first cut, each from 80 to 120 mm out, in steps of 5. Drag one, or reach it by Tab: Up and Right move it out, and Down and Left move it in. The wall curves through them all, and between two it's never nearer or farther than they are.
- The mold is 160 mm from front to back, with edges rounded like Box's. A twist, from -90° to 90° in steps of 15, turns the outline evenly over that depth. A positive one turns it clockwise as the knife is pushed in, and the first cut is always as drawn.
- The flesh is red, yellow or orange. Mine starts with every handle at 100, no twist and red flesh.
- "Cancel" or Escape changes nothing. "Grow it" chooses Mine. If a handle or the twist has changed, melon no. 1 grows in the new shape with no pins, and if there are pins to lose, it asks first. Otherwise Mine keeps its melon and pins, in the color that was chosen, and if Mine was already on the board, the knife stays where it is. The draft is compared with Mine as it is by then, which another tab may have changed.
- "New melon" keeps the shape and the color. A shape and a number are the same melon for good.
- If a melon can't be grown by the rules, the page says so, shows no fruit for it, and changes nothing that's saved. "Grow it" and "New melon" then keep the melon that she has.
- The shape and color are saved in Mine's entry, and tabs share them. A pin made in one shape never turns up in another. An entry whose shape is missing, off the limits or steps, or without twelve handles is damaged.
- A tab that still runs the page from before Mine doesn't know of shapes, and loses Mine when it saves. The sentence names that loss, unless Mine was the last mold chosen. The earlier text is kept under "plots.replaced" or "plots.unread".

## Sending a melon to a friend

"Copy link" copies the page's address, ending in `?mold=star&no=12` for Star melon no. 12. Mine's goes on with `&handles=`, `&twist=` and `&flesh=`, and its twelve handles go clockwise from 12 o'clock, with commas between. A link names the melon alone, and not her pins or her cut. If the browser refuses to copy, a dialog shows the link for her to select.

- Opening a link chooses its mold, and its melon swells in at the first cut. It's then that mold's melon, saved like any other. Mine takes the link's shape and color.
- The page asks first if the mold has another melon with pins in it. It also asks, with or without pins, if the link would replace Mine's handles or twist, unless Mine has its starting shape. One question names what would be gone: her pins, her shape or both. Any other melon is replaced without asking.
- "Keep this one" or Escape opens the page as usual, and changes nothing that's saved. If another tab pins that melon or reshapes Mine while the question is open, the page asks again before that goes.
- If the mold already has that very melon, its pins stay, and Mine only takes the link's color.
- Links that load together each show their melon, and all are saved. Two links to the same mold leave one of the two melons, in both tabs. A link goes by what other tabs have saved while it loaded, so it keeps a pin that was made meanwhile, or asks about it.
- The parts may come in any order, and any that the mold has no use for are ignored. Of two with the same name, the first counts. An address without `mold` is an ordinary visit, and is left as it is.
- If a part that's needed is missing, unknown, or off its limits or steps, the page opens as usual, and says "That link doesn't name a melon." until that's dismissed. It does likewise for a melon that can't be grown by the rules. Neither changes anything that's saved.
- Whatever came of a link, everything from the `?` on is then taken out of the address, so a reload is an ordinary visit.

## The rules that it keeps

The proofs are about spots, which are points on a grid of hundredths of a millimeter, and they say nothing of a step that crashes. They cover the rules, and not the page that uses them. So for every rule below, these are only tested:
- That the page hands the rule the right melon, click and save, and shows its answer.
- That the browser stores the save, reads it back exactly, and shares it between tabs.
- That the picture and the pins have the same melon, since each grows its own copy.

Where a test covers "every melon", it grows all 693 of the first seven molds, and Mine's 99 in its starting shape. Mine has over three trillion other shapes, so those are only sampled.

**Any two slices agree wherever they cross.**
- Proved: every pixel that's worked out for a slice has the color of the spot under it, in the melon that was asked for. That color doesn't depend on the cut, so two pixels on the same spot match, at any angles and sizes.
- Only tested: that the knife puts the right spot under each pixel, that the colors show what's there, that the pixels reach the screen, and that the view from outside shows the same cut face.

**A seed that's pinned from several angles counts as one.**
- Proved: no two seeds share a spot, and any spot in a seed is found to be that seed. Any number of saved pins in one seed make a count of one. The tally holds each pinned thing exactly once, and its count of seeds rises only for a seed that it didn't have.
- Only tested: the figures on the page.

**A pin is in the thing that it names, and the hunt ends with the trail.**
- Proved: a pin is within the shape of the seed, chamber, stretch or den that it names, both when it's placed and when it's read back. Saved pins come back in order, each with its own cut, but one that's in nothing is left out. Aiming straight at a thing always finds it, right there. The hunt is over just when the den and each of the eight stretches hold a saved pin, and until then the next thing to find is the first without one.
- Only tested: the shapes of seeds and chambers, turning a click into a spot, that a near miss slides at most 3 mm and stays in the slice, that every pin but a repeat is saved, and that the hints lead to the end in every melon.

**The tunnel goes through flesh, round every seed, and unbroken from the rind to the grub.** It's a string of overlapping balls. A random search proposes routes, and the rule is checked at run time on each melon that's grown.
- Proved: a ripe melon's tunnel has passed that check. Its first ball is centered in the air, each ball holds the center of the one before, and the first 16 go ever deeper. The last ball, and no other, is big enough for a den. No spot of the tunnel is in a seed, and nothing solid blocks it.
- Proved, supposing that the distances are safe: no spot of it is in a chamber, none after the first 6 balls is in the air, and none after the first 16 is in the rind. All of the last ball is the den.
- "The distances are safe" (`rooms_are_clear` in the code) means that the program never overestimates how far a spot is from a chamber, the rind or the skin. That rests on a measured limit on how much each mold squeezes its fruit. Both are only tested, at many thousands of points in each mold. For Mine, the limit is tested on each of the 6,561 curves that its wall can take between two handles, at the most twist.
- Only tested, in every melon and in 189 of Mine's other shapes and numbers: that the search finds a route, that a walk down it meets air, tunnel and den in that order, that it never runs into itself, and that the grub is painted in its den. A second look at each ball's wall, which doesn't use that estimate, finds it in the right layers.

**Every seed lies wholly in the flesh.**
- Checked at run time on each ripe melon, and proved of any that passes: it has 105 seeds. In Mine, supposing that the distances are safe, all of each seed is in the flesh.
- Only tested, in the other molds: in every melon, each seed is wrapped in balls that get the same check as the tunnel's. That those hold all of the seed is sampled, and so are the seeds of a fruit that's still swelling.

**Every shape grows.** This is only tested. A sweep by hand grew 40,000 melons in random shapes, most of them steep or cramped, and each kept every rule that's tested in "every melon" for its tunnel and hints. In Chromium on a desk, three of the hardest shapes began to swell within a third of a second. Since no melon is known to fail, what the page does about one is tested on a copy in which some are made to. The wall's curve, the depth and the twist are only tested too.

**A mold, its shape and a number are the same melon for good, in the picture and under the pins.** This is only tested. Every melon's seeds and tunnel match a recorded fingerprint, as do those of 60 of Mine's other shapes, and the finds at a lattice of points in each mold's first melon. That runs as native code, and in Node as JavaScript, which grows the pins' melon, and as Wasm, which grows the picture's. Three melons are compared on the page too.

**Pins stay with their own melon, and none goes that the visitor hasn't seen.** The proofs take one change at a time, so they don't cover two changes to one mold that cross.
- Proved: saving a pin adds just that pin, and pulling one removes just the last pin with that very cut. Neither does anything if the mold no longer has the melon that she saw.
- Proved: a new melon starts with no pins, and a new shape starts at no. 1 with none. Neither replaces a melon whose pins have changed since she saw them. A new color alone keeps the melon and its pins.
- Proved: none of those touches another mold. Pinning, pulling and "New melon" keep Mine's shape and color. A save in which Mine's entry has no shape is never taken as sound.
- Proved: a change dates just the entries that it changes. Mending a crossed save puts back the entries that were found to be outdated, exactly, and leaves the others alone.
- Only tested: finding which are outdated, that tabs whose saves cross end up with every change, and that a link hears other tabs before it saves. A script tries those last two in real tabs of Chromium.
- Only tested: that the page asks before it replaces a melon that has pins, and that a save from the first version still loads.

**Damage to one mold's entry costs no other mold, and no mold is lost without a word.** This covers only damage that makes the save unreadable. A misspelled name, or a tab from before Mine, can lose a hunt silently, as told above.
- Proved, once each entry has been found to be readable, damaged or absent: a readable one is kept exactly, and any other mold starts at no. 1 with no pins. The list of lost molds has just the damaged ones, and those that were on it already. Playing on leaves that list alone, and "Dismiss" takes off only the molds that the visitor saw there.
- Proved: neither a save nor an entry is found to be readable if one of its pins has a number that isn't finite, or an angle beyond 180°. That the page never makes such a pin, and that every other pin is accepted, are only tested.
- Only tested: finding and sorting the entries in a damaged text, which is tried with a save cut short at every length, and with a character added, changed or dropped at every place in an entry. So are reading the earlier list of lost molds, the sentence, and the copy under "plots.unread".

**A friend's link grows the very melon that it was copied from, and a bad link changes nothing.**
- Proved: the text after the `?` reads back as the same mold and number, and for Mine the same handles, twist and color, in every shape. A text is read as a melon only if it spells out each of those, within its limits and steps.
- Proved: growing a link's melon gives its mold that number, shape and color, and touches no other mold. The same melon keeps its pins, and any other starts with none. A melon isn't replaced if its pins or its shape have changed since she saw them.
- Proved: what a link is reckoned to cost is just what growing it takes away, of her pins and of any shape but the starting one.
- Only tested: that the same mold, shape and number grow the same fruit in the friend's browser, and that the page copies the melon that it shows, grows the one that it read, asks first if there is such a cost and names it, saves nothing for a bad link or a "no", and clears the address. So are parts in another order, and those that are ignored. One slice is compared between two visitors, both in Chromium. A refusal to copy is tested with a stand-in for the clipboard. A real one was tried by hand, as was a site that's served from a folder.

**A picture at rest is sharp, and shows the cut that the knife is in.** This is only tested. A picture is rough only while the fruit swells or the cut changes, so a pin or a move of the crosshair leaves it alone. It sharpens again when the window is resized or zoomed, up to 1,600 pixels across. After the browser's graphics restart, both pictures come back by themselves, which a script tries in Chromium. A test's tab can't zoom by a pinch or lose its workers, so those two were only tried by hand.

**The view from outside shows nothing of the inside but the cut face.** This is only tested, on thousands of random lines of sight in each mold and in six of Mine's other shapes. Each stops within a twentieth of a millimeter of the skin, which is dark only where the tunnel breaks it.

How the fruit swells and bends, the marks over the pictures, the camera outside, the workbench, the keys and the gestures are only tested. Other keyboard layouts are tested as events, and not on the page.

## The code, in site/src

- fruit/ grows a melon, and knows nothing of slices. Start with form.stet, which bends one round plan to fit any mold. shape.stet has Mine's wall.
- paint/ colors it, and engine.stet runs that as Wasm.
- knife.stet, pins.stet, hints.stet, plots.stet, crossing.stet, salvage.stet and link.stet have the other rules, and words.stet has what the page says. queries.stet has lemmas for link.stet.
- state/ has the page's state, and views/ has its markup.

A melon is saved as its mold and number, with a shape for Mine, and a pin as its place. So a change to how melons grow would move the seeds and the tunnel away from saved pins, and change what old links show. fingerprints.tests fails on one.

The page uses Stet's look, icons, dialog, toasts, shortcuts and extra/gestures. It leaves out extra/zoomable, since a drag and a pinch have to move the knife. The workbench's handles leave out extra/gestures, since each follows just one pointer, and has no tap to tell from a drag. Toasts are only for news of links, since every pin gets a remark, and those would pile up, and since the news of a lost mold has to outlast a reload.

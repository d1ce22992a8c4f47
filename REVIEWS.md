# Reviews

## 2027-01-08, at 45660dd

**No bug found.**

### What was tried

All of it was on the running page, in Chromium.

- **600 random boats,** with mixed labels, shade, limits and batteries, and a fridge that's just covered or just not, by the boat or by up to three more panels. They were compared with a model written for this review. The cards' watt-hours, the marks for being over a limit, the verdict, the one-controller suggestion, the figure for ordinary controllers and all 482 "Add … more panels" lines agreed.
- **The edges:** a full roof of 14 panels, with the largest and smallest labels. Painting and dragging there took under 50 ms a move.
- **Odd entries** in the settings and in a label: units, signs, separators, wide digits, too many decimals, and German commas. Each was read rightly or refused with a message.
- **Changing things:** editing, moving, turning and removing a panel, two examples in a row and then Undo, Undo in the middle of typing, a drag that ends off the roof, a second button or finger, and shortcuts in a menu or a select.
- **Saved work:** two tabs, leaving the page while typing and going Back, a saved plan that's cut short, and full storage. The page reports the last two.
- **Windows** from a 340 px phone in dark mode to a desktop.

### For the owner to decide

These look deliberate, but could hurt a skipper.

1. **With no battery set, the verdict can be far too hopeful, and doesn't say so.** That's how the page starts. On a bare roof, add one 180 W panel, put deep shade on one cell at all three times, and enter 400 Wh. The verdict is "Series", with "The fridge is covered, with 50 Wh to spare." With a 12 V battery, series gives 90 Wh. On the page, only the closed "How the model works" warns of this. Should the verdict ask for a battery?
2. **The advice to buy panels has the same gap, and no margin for losses.** With one unshaded 180 W panel and 3600 Wh, all three cards say to add 3, which gives exactly 3,600 Wh if nothing is lost. Add them and choose 12 V, and series and parallel give 3,300 Wh. Should the line say that it's a best case?
3. **A change in another tab ends Undo, even for a boat that an example replaced.** Paint a cell, choose "A bare roof" and agree. Then change the fridge's use in a second tab. Undo is disabled in the first tab, and neither tab can bring the boat back. The question had said "Undo can bring them back, but not after you leave or reload this page."
4. **A card doesn't say when a limit is why it names no panels.** On the opening boat, series is at 92% and has no line. One more panel would cover the fridge, but would make 121 V on a 100 V controller. Leaving out the advice follows SPEC.md, but a skipper may well add that panel unwarned. Should the card say why?
5. **The current limit has no margin,** as the owner chose earlier. With 42 A entered, the opening boat's verdict offers parallel, whose labels add up to just 42 A.

## 2027-01-08, a second review, at 646846c

**One bug found,** in how the page is drawn. No wrong figure was found.

### Bug: in high-contrast mode, the chosen wiring's card can't be read

- **Input:** open the page with forced colors on, as a Windows contrast theme does. It was seen with `chromium --force-high-contrast`, and with `forced-colors: active` emulated in light and dark. Look at the Series card. Then enter 3000 Wh and 60 A, and pick Parallel.
- **The right answer:** the chosen card can be read like the other two. It should show "Series" and "2,025 Wh", and then "Parallel", "2,385 Wh" and "Add 1 more panel like #4, in full sun, to cover the fridge." README.md says that a card that falls short gives that line, and comparing the wirings is the page's job.
- **What it did:** the chosen card's name, its watt-hours and its line about more panels are white on white. In the dark theme they're black on rgb(22, 24, 25). Only the red percentage can be read. One card is always chosen, so one of the three is always like this. On opening, the other two cards' bars and the key's swatches are missing too.

### What was tried

All of it was on the release build, in Chromium, and it's mostly what the first review left out.

- **The explanations,** on 250 random boats, for each wiring at each time, against a model written for this review. The tags, the shade's cost, "The controller's choice", the unused power, the amp-hours, "Side by side" and when the warning shows all agreed. None of the 4,923 panels' reasons said anything that the model contradicted. Four boats were full roofs of the largest labels, with 12 hours of sun.
- **400 random changes to panels,** by mouse and keys, and then 200 Undos. A panel kept its label, a moved one landed in the nearest free place, and a new one was refused only for lack of room.
- **80 random strokes by touch,** with every tool, shade, width and time. Also presses on the roof's corners in nine windows from 320 to 2560 px, and drags on a scrolled page.
- **Saved work:** plans saved by two older builds, an old build's tab left open beside a new one, blocked storage, several changes with full storage, and a killed browser.
- **Keys and entries:** shortcuts once the focused button is disabled, the browser's own undo in fields and dialogs, 30-digit numbers, and sorting the table before changing the boat.

### For the owner to decide

The five points above still stand, and these are new.

6. **Parallel can be suggested with a panel that the others would drive backwards.** On a bare roof, add three 300 W panels and a 160 W one. The verdict says "One controller would do too, in parallel." That holds #4 at 30 V, though its open-circuit voltage is 19.5 V. README.md says that such a panel "takes nothing back", but a real one needs a blocking diode for that. The page says only that #4 can't reach the voltage, and its help leaves this out. Should it warn?
7. **The least voltage has no margin for heat,** though the voltage limit has 10% for cold. On a bare roof, add two 300 W panels and choose 48 V. The verdict is "Series", with 800 Wh to spare and "More controllers would add nothing." The string makes just 60 V. Change one Vmp from 30 to 29.99, and series gives 0 Wh. A hot panel loses far more than that. Should a card say when it's this close?
8. **A browser that's killed can lose the last changes, and the page doesn't say so.** Paint a cell, wait 8 seconds, enter 15 A as the current limit and paint another. Kill the browser within 20 seconds. In eight runs of nine like this, the page came back with 50 A and without the later paint. Nothing was lost after 75 seconds, or on quitting normally. `stet doc storage -v` gives this as a limit of the kind of storage that's used. Is that good enough for a limit?
9. **Large text on a phone hides the fridge's use.** At 375 px, with the browser's font at 24 px, the field shows 2600 as "2…", and the time tabs run into each other.

# Reviews

## 2027-01-08, at 45660dd

**No bug found.**

### What was tried

All of it was on the running page, in Chromium.

- **600 random boats,** with mixed labels, shade, limits and batteries, and a fridge that's just covered or just not, by the boat or by up to three more panels. They were compared with a model written for this review. The cards' watt-hours, the marks for being over a limit, the verdict, the one-controller suggestion, the figure for ordinary controllers and all 482 "Add … more panels" lines agreed.
- **The edges:** a full roof of 14 panels, with the largest and smallest labels. Painting and dragging there took under 50 ms a move.
- **Odd entries** in the settings and in a label: units, signs, separators, wide digits, too many decimals, and German commas. Each was read rightly or refused with a message.
- **Changing things:** editing, moving, turning and removing a panel, two examples in a row and then Undo, Undo in the middle of typing, a drag that ends off the roof, a second button or finger, and shortcuts in a menu or a select.
- **Saved work:** two tabs, leaving the page while typing and going Back, a saved plan that's cut short, and full storage. The page reports the last two.
- **Windows** from a 340 px phone in dark mode to a desktop.

### For the owner to decide

These look deliberate, but could hurt a skipper.

1. **With no battery set, the verdict can be far too hopeful, and doesn't say so.** That's how the page starts. On a bare roof, add one 180 W panel, put deep shade on one cell at all three times, and enter 400 Wh. The verdict is "Series", with "The fridge is covered, with 50 Wh to spare." With a 12 V battery, series gives 90 Wh. On the page, only the closed "How the model works" warns of this. Should the verdict ask for a battery?
2. **The advice to buy panels has the same gap, and no margin for losses.** With one unshaded 180 W panel and 3600 Wh, all three cards say to add 3, which gives exactly 3,600 Wh if nothing is lost. Add them and choose 12 V, and series and parallel give 3,300 Wh. Should the line say that it's a best case?
3. **A change in another tab ends Undo, even for a boat that an example replaced.** Paint a cell, choose "A bare roof" and agree. Then change the fridge's use in a second tab. Undo is disabled in the first tab, and neither tab can bring the boat back. The question had said "Undo can bring them back, but not after you leave or reload this page."
4. **A card doesn't say when a limit is why it names no panels.** On the opening boat, series is at 92% and has no line. One more panel would cover the fridge, but would make 121 V on a 100 V controller. Leaving out the advice follows SPEC.md, but a skipper may well add that panel unwarned. Should the card say why?
5. **The current limit has no margin,** as the owner chose earlier. With 42 A entered, the opening boat's verdict offers parallel, whose labels add up to just 42 A.

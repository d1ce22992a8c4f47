# Shade on Solar Panels

Why does one rope's shadow cost half of a boat's solar power? This page lets you lay out a catamaran's panels, paint shade on them and watch the current find its way round. It compares wiring them in series, in parallel and on separate controllers, and says which best covers the fridge.

There's no server, and your plan is saved in your browser. The page is written in Stet, whose pages are experimental, and has been tried only in Chromium.

## Compare the wirings for a boat

You need Stet, and Node 22.15 or later. Run this in the project's folder, and open http://127.0.0.1:8080.

    stet run --watch

### An example

The page first opens on "One rope", which has four 180 W panels with a rope's shadow across them, and 5 hours of full sun. At noon, it says "Shade on 8 of 144 cells costs 50% of the power in series, which leaves 360 W of 720 W."

1. Enter 2000 under **Fridge uses**.
2. Enter 30 under **Controller max input current**, and leave the voltage at 100.
3. Choose 12 V under **Battery**, and leave the **Charge current** at 50.

Each wiring's card now gives its energy for a day:

| Card | Energy | Charge | Share of the fridge's use | Mark |
|-|-|-|-|-|
| Series | 2,025 Wh | 169 Ah | 101% | |
| Parallel | 2,385 Wh | 199 Ah | 119% | Over the limit: 42 A |
| Separate controllers | 2,475 Wh | 206 Ah | 123% | Best |

The verdict above them is **Separate controllers**:

> The fridge is covered, with 475 Wh to spare. One controller would do too, in series. Separate controllers must be able to step the voltage up. Ordinary ones would give 2,385 Wh.

Parallel gives more than series, but it isn't suggested, since its 42 A is too much for a 30 A controller.

### Your own boat

1. Choose "A bare roof" from **Examples**.
2. Choose **Panels** to add, drag, turn or remove panels. **Edit label** takes a real panel's figures.
3. Paint the morning's, noon's and afternoon's shade with **Rope** or **Brush**.
4. Enter your own fridge, sun, controller and battery.
5. Pick a card to see that wiring on the boat. **Follow the current** says why each panel gives what it does.

**Keys** shows how to work without a pointer.

## What's proved, and what's only tested

These are proved for every boat:

- Every cell belongs to exactly one chain, and a bypassed chain contributes no power.
- No wiring yields more than the panels would separately, at any time or over the day, with any battery and charge current.
- A wiring that's over a limit of the controller is never recommended or suggested, and the panels that a card says to add never take it over.
- No wiring within the limits gives more than the one that's recommended.

**What goes in and what's shown are only tested, for every rule.** That means reading what you type and putting it in the right setting, following the pointer and the keys, and all that the page draws or says, including its warnings. Saving, Undo, the selection and the examples are only tested too.

The proofs are about a simplified model, and not about a real boat. They don't rule out a crash, so the largest and smallest labels are tested on a full roof. The ordinary colors, the icons and most of the layout aren't checked, and the look of a panel's frame and a rope's stripe was judged by eye.

Each subject below that has proofs ends by saying just how far they go.

## The rules

### The roof and its shade

- Every panel stays on the roof and clear of the others. Adding, moving, turning, relabeling or removing one leaves the others' places and labels. Dragging one leaves the shade and the settings.
- A panel keeps its label when it's moved or turned. A new one is refused only for lack of room.
- Shade lies on the roof, so you can move a panel out from under it.
- A stroke shades the squares on its path, and their neighbors if it's wide. It changes no other square, time of day, panel or setting. A rope's path is the straight line between its ends.

The first and last of these are proved. What happens to the changed panel itself, such as where it lands, is only tested. So is giving a stroke the chosen tool, shade, width and time.

### Chains and wirings

- A chain is two rows of cells with one bypass diode. It makes an equal share of its label's voltage, and carries any current up to what its darkest cell allows, rounded down to a milliamp. Shade blocks 30%, 60% or 90% of a cell's light.
- The morning and afternoon sun is half of noon's, and each of the three counts for half of the day's hours of full sun. A day is rounded to the nearest watt-hour.
- Series takes the best shared current, and parallel the best shared voltage. Separate controllers take the most that each panel can give. The panels' powers add up to what's taken.
- In parallel, a panel that can't reach the shared voltage gives nothing, and takes nothing back. That assumes the blocking diodes below.
- A chain is marked "Bypassed" just when the current is more than it can carry. It gives nothing just when it has that mark or "Voltage too low". It's marked "Limited by its darkest cell" just when it's shaded and carries all that it can, and the ring is on that cell.
- If two currents or voltages give the same power, a controller takes the one that's set by the earlier panel or chain.

All but the last of these are proved, and so is that each chain is counted once, under that time's shade. It's only tested that more shade never gives more power. So are each kind of panel's cells and chains, the count of shaded cells and the percentage lost.

### The controller's limits

- The limits are on the controller's input, and separate controllers each have the same ones.
- Shade moves, so the limits are compared with the labels, added up as they're wired. The voltage is the open-circuit voltage plus 10% for cold. The current is the short-circuit current with no margin, so enter the maker's figure, and 42 A is within 42 A.
- A wiring that's over a limit is still drawn working, so that it can be compared. Both the boat and the diagram then say "Don't wire it this way", and why.

It's proved that a wiring counts as over a limit just when its labels exceed one in this way. The peaks that are shown, and which limit is named, are only tested.

### The verdict

- "Best" means the most energy in a day, among the wirings that are within the limits and can charge the battery. A tie, in whole watt-hours, goes to series, and then to parallel.
- A wiring is recommended unless the roof is bare or a single panel is over a limit.
- When separate controllers are best, the verdict also suggests series or parallel, if one is within the limits and covers the fridge. If both do, it suggests the better.
- A shortfall is never shown as 100% of the fridge's use.

These are proved. The energy that's said to be spare or short is only tested.

### The battery

The battery starts as "Not set", also in older plans. Until it's set, a controller has no least voltage and its output has no limit, so the page counts a panel that's down to 9 V, and all 720 W through a "100/15" controller. A verdict that recommends a wiring then ends "No battery is set, so these figures are a best case." Once it's set, these rules apply:

- **The least voltage** is 15, 30 or 60 V, for a battery of 12, 24 or 48 V. In series and in parallel, the controller takes the most powerful draw at or above it, even if that keeps a dark chain working. "The controller's choice" lists up to five such draws, and then up to five that are "too low to charge".
- **A wiring that can't reach it** gives nothing. Even a dark chain makes its voltage, so this goes by the labels, and is the same all day. A bare roof isn't marked as too low.
- **Separate controllers step the voltage up,** so they have no least voltage. The day is also worked out for ordinary ones, each with the least voltage and the charge current. If that's less, in whole watt-hours, their card says so, and so does a verdict that recommends them.
- **The charge current** is the most that each controller can put out, so each passes on at most that times the battery's voltage, at each time of day. That trims the power, and never rules a wiring out or brings a warning. The panels are still drawn at the controller's choice, and "Follow the current" says what's left unused.
- **Every total is what reaches the battery.** Shade's cost is measured against the unshaded roof with the same battery and charge current. A card's amp-hours are its whole watt-hours divided by the battery's voltage, to the nearest whole, with a half going up.
- **A panel's reason names the battery** if the panel gives less than it would with no battery set, or if it gives nothing and neither it nor its string can reach the least voltage.

The draw that's taken, the trimming and the rounding of amp-hours are proved. So is that a wiring gives nothing just when the roof is bare or it can't reach the least voltage, and so is when the battery is blamed. The figure for ordinary controllers is only tested, and so whether you're told of it when you should be, since just the last comparison is proved. The batteries' three voltages, the list of draws, the unused power, and the chains or voltage that a reason names are only tested too.

### Blocking diodes

- A panel needs one in parallel if its label's open-circuit voltage is less than another panel's label's working voltage. Shade, the battery and the limits make no difference.
- The parallel card names every such panel, in order, as in "In parallel, put a blocking diode on #1, #3 and #4, or current can flow backwards." So does a verdict that recommends or suggests parallel.
- Added panels are named for a diode only once they're on the roof, even if a card says to add more like one that's named. That's by the owner's choice.

It's proved that just those panels are found, in order, and that parallel never holds any other above its label's open-circuit voltage. Writing the sentence, and where it shows, are only tested.

### How many more panels

A card that falls short of the fridge says, for example, "Add 2 more panels like #1, in full sun, to cover the fridge."

- The new panels are copies of the highest-numbered one, with its chains and its label. They have no shade, need no room on the roof, and join the others in that card's wiring. Your own panels keep their shade.
- The number is the fewest, from 1 to 3, with which the card's whole watt-hours would be at least the fridge's use. The battery and the charge current count, so a string that can't reach the least voltage today may be told how many more would do.
- The card says nothing about more panels on a bare roof, when three wouldn't do, or when those that would do would be over a limit. So "One rope" first opens with no line for series, since a fifth panel would make 121 V.

The number, and when there's none, are proved. So is that the fridge is covered once those panels are on the roof and out of the shade, and isn't with any fewer. The figures for panels that the roof has no room for come from the same code, but are only tested.

### Typing a number

- A number counts as soon as it's typed. A limit or the charge current may end in its own unit, as in "30 A" or "75v".
- Each number is checked against its range as it's typed. The hours of full sun are from 0.1 to 12, with up to two decimals.
- While a field is blank or can't be used, a message says what it takes and which number is still in use. Leaving the field puts that number back.

### Saving and Undo

- The panels, the shade and the settings, including the battery and the charge current, are saved and can be undone. Undo goes back 200 steps.
- A number isn't saved until it's finished, which is when you press Enter, leave its field, press on the roof or leave the page. Until then, a crash would lose it. That's by the owner's choice.
- A change that's been saved for two seconds outlasts a killed browser. After a crash, the page can show an earlier plan for a moment as it opens. The latest then takes its place, even if you've changed something in that moment.
- A plan that an older page saved opens as it was, until your first change on this page. From then on this page has its own copy, and takes no notice of what an older page saves.
- A saved plan is checked as it's read, for numbers out of range and for panels that overlap or leave the roof. If it fails, the page says so and shows an example.

### Examples and their lessons

- An example asks before it replaces a boat of your own, and keeps all of your settings.
- Its lesson never picks a wiring, since that could be over your limits, and takes no account of your battery.
- A lesson goes after nine seconds, or as soon as you load another example, redo a step or change the plan in another tab. Undo takes it away too, even when there's no step to undo.

### The screen

- On a phone, the boat is cropped to its roof.
- Where the side column stays in sight and its sentences make it taller than the window, it scrolls.
- With forced colors, as in a Windows contrast theme, the cards, bars and swatches take the theme's colors, and the chosen card has a thick ring.

## Known limits

- **A real boat gets less,** so the page can say that a fridge is covered when it wouldn't be. Here the diodes, cables and controllers lose nothing, the battery is never full, and its voltage never changes.
- **The least voltage has no margin for heat,** though a hot panel makes less than its label says. Two 300 W panels in series make just the 60 V that a 48 V battery needs, and are recommended. With a hundredth of a volt less, they give nothing.
- **Another tab's change ends Undo,** even for a boat that an example has just replaced. Neither tab can then bring that boat back.
- **Large text on a phone cuts off the fridge's field and crowds the time tabs.** That was seen in a window of 375 px, with the browser's font at 24 px.

## The code

    stet prove          # proves the claims
    stet test           # runs the tests, some of them in Chromium
    stet test --scripts # also runs test/, which drives Chromium on the built site
    stet release        # writes the site to site/dist

- **site/src/rules** has the model and its claims, with no vars or views. planning.stet works out a plan's power and energy, advice.stet says what to recommend, and explain.stet says why each panel gives what it does.
- **site/src/state** holds the saved plan, the drag or the typing that's under way, the lesson and what's being looked at.
- **site/src/views** draws them, and has the page's sentences.

A subject's tests are beside its code, as in views/verdict.tests and state/saved.tests. Those that span the page are at the top of site/src, in app.tests, charging.tests, phone.tests and side_column.tests. They all share the steps in helpers.tests and the boats in samples.tests.

Besides figures that were worked out by hand, the tests read random boats back from the page, and compare totals, advice, painting and Undo with slow models. Those models, the spec functions and the tests' own figures repeat the code on purpose, so keep them apart from it.

The scripts in test/ do what a page test can't. One kills a real Chromium two seconds after a change, though a power cut isn't tried. The other measures the contrast with forced colors, in Chromium's emulation and not in Windows itself.

The page uses Stet's look, icons, data table, undo, tabs, menus, dialog, toasts, tooltips and shortcuts. It leaves extra/sortable, which orders lists, where panels need places on a grid. It also leaves extra/zoomable, which pans on a drag, where a drag here paints.

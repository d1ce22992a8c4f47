# Shade on Solar Panels

Why does one rope's shadow cost half of a boat's solar power? This page lets you paint shade on a catamaran's panels and watch the current find its way round. It compares wiring them in series, in parallel and on separate controllers, and says which best covers the fridge.

It's written in Stet, whose pages are experimental, and has been tried only in Chromium. There's no server, and your plan is saved in your browser.

    stet run --watch    # serves it on this computer, and needs Node 22.15 or later
    stet prove          # proves the claims
    stet test           # runs the tests, some of them in Chromium
    stet test --scripts # also runs test/, which drives Chromium on the built site
    stet release        # writes the site to site/dist

## Using it

1. Choose **Panels** to add, drag, turn or remove panels. **Edit label** takes a real panel's figures.
2. For morning, noon and afternoon, paint shade with **Rope** or **Brush**. Shade lies on the roof, so you can move a panel out from under it.
3. Enter the fridge's daily use, the hours of full sun and the limits on the controller's input. Choose a **Battery** to count only what reaches it, and then enter the **Charge current**, which is the most that each controller can put out. A number counts as soon as it's typed, and a limit or the charge current may end in its own unit, as in "30 A" or "75v". While a field is blank or can't be used, a message says what it takes and which number is still in use. Leaving the field puts that number back.
4. Pick a wiring to see it on the boat. **Follow the current** says why each panel gives what it does. A wiring that's over a limit is still drawn working, so that it can be compared, but both places say "Don't wire it this way", and why.
5. If a wiring falls short of the fridge, its card says how many more panels would cover it, where up to three would do within your limits.

**Examples** has boats to start from, and asks before it replaces your own. Their lessons never pick a wiring, since that could be over your limits, and they take no account of your battery. A lesson goes after nine seconds, or as soon as you load another example, use Undo or Redo, or change the plan in another tab. **Keys** shows how to work without a pointer.

With forced colors, as in a Windows contrast theme, the cards, bars and swatches take the theme's colors, and the chosen card has a thick ring. Where the side column stays in sight and its sentences make it taller than the window, it scrolls.

## Saving

- **A change that's been saved for two seconds outlasts a killed browser.** After a crash, the page can show an earlier plan for a moment as it opens. The latest then takes its place, even if you've changed something in that moment.
- **A number is saved when it's finished:** when you press Enter, leave its field, press on the roof or leave the page. Until then it counts, but a crash would lose it.
- **A plan that an older page saved** opens as it was, until your first change on this page. From then on this page has its own copy, and takes no notice of what an older page saves.

## The model, and what the brief left open

- **"Best" means the most energy in a day,** among the wirings that are within the limits and can charge the battery. A tie, in whole watt-hours, goes to series, and then to parallel. Separate controllers often win, so the page also says when one controller would cover the fridge.
- **The limits are on the controller's input.** Shade moves, so they're compared with the labels' short-circuit current, and their open-circuit voltage plus 10% for cold. The current has no margin: enter the maker's figure, and 42 A is within 42 A. Separate controllers each have the same limits.
- A chain is two rows of cells with one diode. It makes an equal share of its label's voltage, and carries any current up to what its darkest cell allows. Shade blocks 30%, 60% or 90% of a cell's light.
- If two currents or voltages give the same power, a controller takes the one that's set by the earlier panel or chain.
- In parallel, a panel that can't reach the shared voltage gives nothing, and takes nothing back. That assumes the blocking diodes below.
- The morning and afternoon sun is half of noon's, and each of the three counts for half of the day's hours of full sun. Those are from 0.1 to 12, with up to two decimals.

## Blocking diodes

- **A panel needs one in parallel** if its label's open-circuit voltage is less than another panel's label's working voltage. Shade, the battery and the limits make no difference.
- **The parallel card names every such panel,** in order, as in "In parallel, put a blocking diode on #1, #3 and #4, or current can flow backwards." So does a verdict that recommends or suggests parallel.
- Only panels on the roof are named. If a card says to add more like one that's named, they're named once they're added.

## With a battery

The battery starts as "Not set", also in older plans, and then none of this applies. It and the charge current are saved, can be undone, and stay when an example is chosen.

- **The least voltage** is 15, 30 or 60 V, for a battery of 12, 24 or 48 V. In series and in parallel, the controller takes the most powerful draw at or above it, even if that keeps a dark chain working. "The controller's choice" lists up to five such draws, and then up to five that are "too low to charge".
- **A wiring that can't reach it** gives nothing, and is never recommended as it stands. Even a dark chain makes its voltage, so this goes by the labels, and is the same all day. A bare roof isn't marked.
- **Separate controllers step the voltage up,** so they have no least voltage. The day is also worked out for ordinary ones, each with the least voltage and the charge current. If that's less, in whole watt-hours, their card says so, and so does a verdict that recommends them.
- **Each controller passes on at most** its charge current times 12, 24 or 48 V, at each time of day. That trims the power, and never rules a wiring out or brings a warning. The panels are still drawn at the controller's choice, and "Follow the current" says what's left unused.
- **Every total is what reaches the battery.** Shade's cost is measured against the unshaded roof with the same battery and charge current. A card's amp-hours are its whole watt-hours divided by 12, 24 or 48, to the nearest whole, with a half going up.
- **A panel's reason names the battery** if the panel gives less than it would with no battery set, or if it gives nothing and neither it nor its string can reach the least voltage.

## How many more panels

A card that falls short of the fridge says, for example, "Add 2 more panels like #1, in full sun, to cover the fridge." That changes no other figure, and nothing is saved.

- **The new panels** are copies of the highest-numbered one, with its chains and its label. They have no shade, need no room on the roof, and join the others in that card's wiring. Your own panels keep their shade.
- **The number** is the fewest, from 1 to 3, with which the card's whole watt-hours would be at least the fridge's use. The battery and the charge current count as above, so a string that can't reach the least voltage today may be told how many more would do.
- **It never takes a wiring over the controller's limits,** since such an arrangement is never recommended. So "One rope" has no line for series: a fifth panel would make 121 V, and the line appears once the limit is that high.
- **With no number to give, the card says nothing about more panels.** That's so on a bare roof, when the fridge is covered, when three wouldn't do, and when those that would do would be over a limit.

## What the model leaves out

A real boat gets less, so the page can say that a fridge is covered when it wouldn't be.

- **Until a battery is set, a controller has no least voltage, and its output has no limit.** So the page counts a panel that's down to 9 V, and all 720 W through a "100/15" controller. A verdict that recommends a wiring then ends "No battery is set, so these figures are a best case."
- The battery is never full, and its voltage never changes.
- Diodes, cables and controllers lose nothing.

## Known limits

- **The least voltage has no margin for heat,** though a hot panel makes less than its label says. Two 300 W panels in series make just the 60 V that a 48 V battery needs, and are recommended. With a hundredth of a volt less, they give nothing.
- **Another tab's change ends Undo,** even for a boat that an example has just replaced. Neither tab can then bring that boat back.
- **Large text on a phone cuts off the fridge's field and crowds the time tabs.** That was seen in a window of 375 px, with the browser's font at 24 px.

## What's proved, and what's only tested

The proofs are about the model above, and not about a real boat. They cover the sums that lead from your panels, shade and settings to the figures and the recommendation, and the changes to the roof that are listed below. They don't rule out a crash, so the largest and smallest labels are tested on a full roof.

**For every rule here, what goes in and what's shown are only tested.** That's reading what you type and putting it in the right setting, following the pointer and the keys, and all that the page draws or says, including the "Don't wire it this way" warning.

| Rule | Proved | Only tested |
|-|-|-|
| Every cell belongs to exactly one chain | Each cell is in just one of its panel's chains, and no two panels overlap. Each chain is counted once, under that time's shade. A panel's chains add up to its label's voltage. | How many cells and chains each kind of panel has. |
| The darkest cell limits its chain | A chain can carry just what its darkest cell can. That follows from the label, the sun and the shade as above, rounded down to a milliamp. | That more shade never gives more power. The count of shaded cells, and the percentage lost. |
| A bypassed chain contributes no power | All of a panel's power comes from chains that aren't bypassed. A chain is marked "Bypassed" just when the current is more than it can carry. | |
| Each chain's mark is true | A chain gives nothing just when it's marked "Bypassed" or "Voltage too low". It's marked "Limited by its darkest cell" just when it's shaded and carries all that it can. The ring is on its darkest cell. | The sentence that explains each panel. |
| No wiring yields more than the panels would separately | That holds at each time and over the day, with any battery and charge current. | |
| Each wiring gives all that it can | Series takes the best shared current, and parallel the best shared voltage, among those that can charge the battery. Separate controllers take the most that each panel can give. The panels' powers add up to what's taken, before the charge current trims it. | Which of two equally good currents or voltages is taken. The list in "The controller's choice". |
| No controller is counted for more than its charge current | With a battery, each controller's power is cut to the charge current times the battery's voltage. With none, nothing is cut. Amp-hours are rounded as above. | That the batteries are of 12, 24 and 48 V. The power that's said to be unused. |
| A shared controller never charges from below the least voltage | Series and parallel give power only at the least voltage or above. A wiring gives nothing just when the roof is bare or its labels can't reach that voltage, and then it's never recommended. The battery is blamed for a panel's loss just when "With a battery" says so. | Which chains, or which lower voltage, the panel's reason names. |
| Stepping up is mentioned when it matters | Only the last step: the note is given just when the figure for ordinary controllers is less than that for separate ones. | Working out the figure for ordinary controllers, and so whether you're told when you should be. |
| An arrangement over a limit is never recommended | A wiring counts as over a limit just when its labels exceed one, added up as they're wired and with 10% more voltage for cold. Such a wiring is never the best, or the one-controller suggestion. The panels that a card says to add never take its wiring over. | That no lesson picks a wiring. The peaks that are shown, and which limit is named. |
| The recommendation best covers the fridge | A wiring is recommended unless the roof is bare or a single panel is over a limit. None within the limits gives more, and ties go as above. If series or parallel is within the limits and covers the fridge, the better such one is the one-controller suggestion. A day is rounded to the nearest watt-hour, and a shortfall is never shown as 100%. | The energy that's spare or short. |
| The panels that a card names cover the fridge | A card that falls short gets the fewest panels, from 1 to 3, that would cover the fridge. It gets no number if three wouldn't do, if they'd be over a limit, or if the roof is bare. Put them on the roof out of the shade, and the fridge is covered. With any fewer, it isn't. | The figures for panels that the roof has no room for, which come from the same code. |
| Each panel that needs a blocking diode is named | The panels that are found are just those that "Blocking diodes" describes, in order. In parallel, no other panel is held above its label's open-circuit voltage, at any time of day. | Writing their numbers in the sentence, and that it's on the parallel card and in each verdict that recommends or suggests parallel. |
| Painting changes only what's painted | A stroke shades the squares on its path, and their neighbors if it's wide. It changes no other square, time of day, panel or setting. A rope's path is the straight line between its ends. | Giving a stroke the chosen tool, shade, width and time. |
| Changing a panel leaves the rest | Every panel stays on the roof and clear of the others. Adding, moving, turning, relabeling or removing one leaves the others' places and labels. Dragging one leaves the shade and the settings. | What happens to that panel itself: where it lands, that it keeps its label when it's moved or turned, and that a new one is refused only for lack of room. |

**Checked as the page runs:** each number that's typed has to be in its range. A saved plan is checked for that too, and for panels that overlap or leave the roof. If it fails, the page says so and shows an example.

**Also only tested:** selection, undo, saving, when a lesson goes, and asking before an example replaces your boat.

Among the tests:

- The figures and sentences for the examples are compared with ones worked out by hand.
- With no battery, eight random boats are compared with the figures that they had before the page had batteries.
- With a battery, random boats' totals and recommendations are compared with a slow model that tries every set of working chains. So is the number of panels to add, with and without a battery, for fridges that are just covered and just not.
- On nine random boats with no battery, one for each wiring at each time, every panel, chain, shadow, gauge and wiring's card is read back and compared with what the rules give.
- On 24 random boats, the panels that are named for a diode are read back from the cards and the verdict, and so is the sentence about a best case.
- Shuffled sessions of painting, Undo, Redo and reloading are compared with a plain model after each step. Other tests have a second tab save in the middle of a change.
- Every kind of change is followed by a simulated crash. A script also kills a real Chromium two seconds after a limit is lowered, on a new plan and on an older page's. A power cut isn't tried.
- With forced colors, light and dark, a script measures the contrast of the page's text, bars and swatches, with each card chosen. That's Chromium's emulation, and not Windows itself.
- After 201 changes, Undo goes back just 200 steps, and Redo brings them all back.

**Not checked:** the ordinary colors, icons and most of the layout. How strong a frame looks, and that a rope reads as one stripe, were judged by eye.

## The code

site/src/rules has no vars or views. site/src/state holds the saved plan, the drag or the typing that's under way, the lesson and what's being looked at, and site/src/views draws them. The scripts in test/ do what a page test can't: kill the browser, and force its colors.

The page uses Stet's look, icons, data table, undo, tabs, menus, dialog, toasts, tooltips and shortcuts. It leaves extra/sortable, which orders lists, where panels need places on a grid. It also leaves extra/zoomable, which pans on a drag, where a drag here paints. On a phone the boat is cropped to its roof instead.

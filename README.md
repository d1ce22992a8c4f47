# Shade on Solar Panels

Why does one rope's shadow cost half of a boat's solar power? This page lets you paint shade on a catamaran's panels and watch the current find its way round. It compares wiring them in series, in parallel and on separate controllers, and says which best covers the fridge.

It's written in Stet, whose pages are experimental, and has been tried only in Chromium. There's no server, and your plan is saved in your browser.

    stet run --watch    # serves it on this computer, and needs Node 22.15 or later
    stet prove          # proves the claims
    stet test           # runs the tests, some of them in Chromium
    stet release        # writes the site to site/dist

## Using it

1. Choose **Panels** to add, drag, turn or remove panels. **Edit label** takes a real panel's figures.
2. For morning, noon and afternoon, paint shade with **Rope** or **Brush**. Shade lies on the roof, so you can move a panel out from under it.
3. Enter the fridge's daily use, the hours of full sun and the controller's limits.
4. Pick a wiring to see it on the boat. **Follow the current** says why each panel gives what it does.

**Examples** has boats to start from, and **Keys** shows how to work without a pointer.

## The model, and what the brief left open

- **"Best" means the most energy in a day,** among the wirings that are within the limits. A tie goes to series, and then to parallel. Separate controllers often win, so the page also says when one controller would cover the fridge.
- **The limits are on the controller's input,** and not on what it sends to the battery. Shade moves, so they're compared with the labels' short-circuit current, and their open-circuit voltage plus 10% for cold. Separate controllers each have the same limits.
- A chain is two rows of cells with one diode. It makes a fixed voltage, and carries any current up to what its darkest cell allows. Shade blocks 30%, 60% or 90% of a cell's light.
- The morning and afternoon sun is half of noon's, and each of the three counts for half of the day's hours of full sun.
- Diodes, cables and controllers lose nothing, and a controller can use any voltage, however low. A real boat gets less.

## What's proved, and what's only tested

The rules are in site/src/rules. A proof is about calls that return, so it doesn't rule out a panic. The largest and smallest labels are tested on a full roof.

| Rule | Proved | Only tested |
|-|-|-|
| Every cell belongs to exactly one chain | Each cell of a panel is in just one of its chains, no chain leaves its panel, and no two panels overlap. | Refusing a saved plan whose panels overlap. |
| The darkest cell limits its chain | A chain's limit is the least of its cells' currents. | A cell's current for its shade and the time of day, and giving each time its own shade. |
| A bypassed chain contributes no power | A panel's voltage is never more than its other chains make, and a bypassed chain's share of it is zero. | Marking that chain as bypassed on the page. |
| No wiring yields more than the panels would separately | That holds at each time and over the day. Separately, each panel gives the most that it could at any current. Panels in series share a current, and those that give power in parallel share a voltage. | That series and parallel each find their best power, against a model that tries every current and voltage. Turning watts into watt-hours. |
| An arrangement over a limit is never recommended | Neither the best wiring nor the one-controller suggestion has labels that exceed a limit, singly or added up as they're wired. | The 10% for cold, and that a wiring within the limits is allowed. |
| The recommendation best covers the fridge | If there are panels and any wiring is allowed, one is recommended, and no allowed wiring gives more. A shortfall is never rounded up to 100%. | The verdict's words. |

All that the page draws, and its gestures, keys, undo and saving, are only tested. The page tests compare its figures with ones worked out by hand.

## The code

site/src/rules has no vars or views. site/src/state holds the saved plan, the drag that's under way and what's being looked at, and site/src/views draws them.

The page uses Stet's look, icons, data table, undo, tabs, menus, dialog, toasts, tooltips and shortcuts. It leaves extra/sortable, which orders lists, where panels need places on a grid. It also leaves extra/zoomable, which pans on a drag, where a drag here paints. On a phone the boat is cropped to its roof instead.

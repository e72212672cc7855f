# Cedar Thinning Sawtooth

This page helps the members of a cedar cooperative decide when to thin a stand, and how heavily. You describe your stand and place its thinnings on a chart, and the page forecasts its trees, trunks and timber year by year. It has no server, and keeps your plan in the browser.

- A **thinning**, or cut, fells a share of the trees so that the others thicken. The **final harvest** fells the rest, and isn't a thinning.
- The **crowding line** is the most trees that fit on a hectare. It falls as the trunks thicken, and above it trees start to die.
- **Slenderness** is a tree's height divided by its trunk's thickness. Slender trunks snap easily in snow or wind.
- The **sawtooth** is the stand's path on a chart of tree count against trunk thickness. Each thinning makes a tooth.

The page flags crowded years, slender years, heavy cuts and cuts that are too close together. **Its numbers are plausible for planted cedar, but aren't fitted to any real forest,** and it counts no storm damage.

## Start it

The page is written in Stet, whose pages are experimental, and it has only been tried in Chromium. It needs Node 22.15 or later, and its tests need Chromium.

    stet run --watch    # serves the page, and prints its address
    stet test
    stet prove

## Plan a stand

The page opens with an example: 30 trees on 100 m², in a stand of 1 ha on average ground, thinned by 30% at ages 16, 22 and 48 and harvested at 60. If you've changed that, click "Start over". Press Enter or Tab after each number below.

1. **Enter a plot count,** which is every tree that was planted in a sample plot, including stumps and dead ones. Enter 2.5 in "Stand (ha)", 90 in "Trees" and 300 in "Plot (m²)". The page says 7,500 trees planted.
2. **Enter the stand today.** Enter 25 in "Age today". Then give a measurement from the same plot, with 42 in "Living trees" and their average of 19.5 in "Thickness (cm)". The page says 3,500 trees living, and marks the cuts at 16 and 22 as done.
3. **Read the forecast,** which is the first row below. The checks under the sawtooth say "Too crowded at ages 34–48" and "Slender at ages 41–48 and 59–60".
4. **Click "Suggest a plan".** The cuts at 16 and 22 stay, and those to come are 25% at 33 and 44.

| | Timber to come | Trunks at harvest | Lost to crowding | Slender for |
|-|-|-|-|-|
| Before the suggestion | 1,680 m³ | 30.4 cm | 392 trees | 10 years |
| After it | 1,778 m³ | 32.3 cm | 0 trees | 0 years |
| With no more thinning | 1,509 m³ | 28.3 cm | 780 trees | 20 years |

For your own stand, also put its past thinnings on the chart, and shape the height curve by dragging its points or choosing poor, average or rich ground. The sliders set your limits and the growth assumptions.

To plan by hand, keep the sawtooth under the red crowding line. Drag a knob sideways for the year, and down for a heavier cut. Click the path to add a thinning. The square knob is the final harvest. The arrow keys move a knob too, by five steps with Shift. Delete removes a thinning, and Ctrl+Z undoes. You can also type the cuts in the table of harvests, play through the years, download them as CSV, or copy a link for another member.

## What is proved, and what is only tested

A proved rule holds for every plan, while a tested one has been tried on some. The three rules in SPEC.md are **proved:**

1. **Standing, felled and dead trees add up to the whole number planted,** in every year and every yearly row, and none is ever negative. So do the listed harvests and the dead. That number is the plot count scaled to the stand, to the nearest tree.
2. **A thinning is flagged as heavy exactly when it fells more than the chosen share** of the trees then living, and its rows in both tables carry that flag. Each thinning is judged alone, by trees and not by volume. A cut is rounded down to whole trees, so one that's set within the share is never flagged.
3. **Moving a cut never changes earlier years,** which are those before both its old year and its new one. They keep their trees, trunks, flags and yearly rows, timber included, and earlier thinnings keep their rows in the harvests. The same goes for changing a cut's share, adding or removing one, or moving the final harvest.

The proofs start from a plan, and stop at its forecast and the tables' rows. It's only tested that what you type, click or drag reaches the plan, and that the page and the CSV write the answer out correctly. The proofs also take a plan's own rules as given: its cuts are in order, its harvest isn't before today, and no more trees live than were planted. A plan from a link or from the browser's storage is **checked against its rules as it's read.** If it breaks one, the page refuses it and says so.

### Crowding, slenderness and timber

These are **proved:**

- Trees die in just those years when more are standing than the crowding line has room for, and those years are flagged as crowded. A measured year is flagged in the same way, but no more trees die in it.
- The slender periods cover just the years whose slenderness is over your limit. It's taken before that year's cut, and judged as the whole number that's shown.
- The timber in a yearly row, or in a thinning's row, is that of the trees felled in that year.
- The last tree is never lost before the final harvest.

### Thinnings that are too close

Two thinnings are too close when they're fewer than three years apart, even if one is done or fells no tree. You can still put them close by hand.

It's **proved** that the check's list has both ages of every such pair and no others, and that the later one's rows in both tables carry the flag. The earlier one isn't marked, so that moving a cut never changes earlier years. The warning changes no trees, trunks or timber.

It's **only tested** that a dotted line ties each pair on the sawtooth, and that the later one is marked on its knob and as "Close cuts" in the download.

### The stand today

With no age, everything is still to come. With one, the thinnings before today are done, and one in today's year is still to come. These are **proved:**

- Today's year starts from your measurement, before that year's cut, whatever the curve, the assumptions and the thinnings are. Its count is scaled as the planted one is. No other year is marked as measured.
- If that count is more than the earlier thinnings leave, the number they leave is used, and the forecast gives both numbers for a warning. Every planted tree that's neither living nor felled is then dead, so the dead can be fewer than the year before.
- An age alone changes no year's trees, trunks or flags, and your first measurement changes no earlier year's.
- A drag, or an arrow key on a knob, takes no cut across today, and never brings the final harvest before it.
- The flags that are counted from today on are just those of today's year and later.
- The stand that yours is compared with differs only in having no thinnings but the done ones.

These are **only tested:**

- A plan holds one measurement, which moves with the age. If you enter a later age, the years in between go back to the model's figures.
- An age past the final harvest moves the harvest to it. Lowering the age doesn't put the harvest back.
- You can add, correct and remove done thinnings by hand. Only a typed age carries one across today, and the arrows of an age's field stop there.
- The main timber figure is what's still to come, and "Never thinned" becomes "No more thinning". "Lost to crowding" and the crowding check count deaths after today's year. "Slender for", and the years that the crowding and slenderness checks name, start with today's year.
- Past years keep their flags in the tables and charts, and the checks for heavy and close cuts still name done ones. A measured year says "Measured" in the yearly table and the download.
- The stand's panel goes to today's year when the age changes, and when a plan is opened.

### "Suggest a plan" and "Add a thinning"

These are **proved:**

- Neither button adds, changes or removes a done thinning.
- "Add a thinning" finds a year whenever one is free from today on, and takes one that's too close to another thinning only if they all are.
- After a suggestion, no thinning to come is heavy, or too close to any other, even a done one.
- If your own plan had no heavy or close cut to come, the suggestion has no more crowded and slender years from today on, in all, than yours. So a plan with no flags ahead never gains one. Otherwise the suggestion may have more such years.

It's **only tested** which year "Add a thinning" picks, that a suggestion clears the flags of ordinary stands, and that it keeps your own thinnings when they do better. Its message says when it leaves a flag, and covers only today onward, so it doesn't count two done cuts that are too close. The search is simple. It ignores costs and prices, needn't try spacing out your own cuts, and may replace a plan that has no flags.

### Entries

These are **only tested:**

- The age today is a whole number from 5 to 100. The living trees are from 1 to the plot's planted count, and their thickness is from 1 to 100 cm, to a tenth. Those two go together, and need an age.
- A bad or incomplete entry leaves the plan alone, and the page says why. So does a planted count under the living one. A refused count stays in its field, and is taken once you change the other count to fit it.
- A refused or unfinished entry goes with its plan. After a link opens, "Start over", Undo, Redo or a change from another tab, the fields show the plan and their complaints go.
- What you've typed is finished, as on Enter, before a press acts, and is its own step to undo. The press then acts on the knob, point, slider or year that was under it, even if the entry has redrawn the chart. If the entry rules that out, the press does nothing. A finger that only scrolls, away from the charts and sliders, finishes no entry.
- The forms, the height curve, the knobs and the reset and suggest buttons each change only their own part of a plan, except that an age can move the harvest. A cut's typed age or share changes no other cut.

### Dragging

It's **proved** that a dragged cut leaves the others' years and shares alone, and that cuts can't pass each other. The rest is **only tested,** with a mouse, keys and Chromium's emulation of a finger:

- A dragged knob follows the pointer, even if the page scrolls meanwhile. The teeth slant, so a drag straight down can change its year.
- Where knobs overlap, a press moves and focuses the one whose middle is nearest, and the later on a tie.
- A drag of a knob, the path, a limit or an assumption is dropped, and saves nothing, on Escape, a canceled touch or a lost pointer capture. The tests fire that last event themselves. Ctrl+Z in such a drag takes back only the drag.
- A double click on the path adds one thinning. A finger that drags the path scrolls the page, so tap the path and then drag the new knob.

### Labels on the sawtooth

These are **only tested,** at the usual text size:

- The knobs' tags and "Today" stay in the panel, and clear of each other, the knobs and today's dot, in windows from 320 to 1,920 px wide.
- A tag that has no room is left out until its knob is pointed at or focused, and it may then cover others. Earlier thinnings give way to later ones. The knob keeps its warnings, and the harvests list every cut.
- A decade's label is left out if it would overlap another label, and its dot stays.

"Today" always shows, but among many knobs it can be some way from its dot, and the knobs can cover the dot. Tags can lie over the path or its "Too crowded" caption.

### Saving

These are **only tested:**

- The plan that's shown is the one that's saved, unless something is being dragged. The page tests check this after every event. If the browser can't save, a notice says so.
- Undo, links and two open tabs keep the plan right, and older saved plans and links still open.
- "Start over" doesn't ask first. Undo takes it back, until a reload.
- The download's figures are rounded as the page's are.

## The model

The model follows the stand's average tree, and the numbers in bold can be set on the page. Seedlings are 0.3 m tall and 0.5 cm thick, and then each year has four steps. In a measured year, the measurement takes the place of steps 2 and 3.

1. Height follows the curve, which is a monotone cubic through its points.
2. The diameter D gains (**1.7** cm × the meters of new height + 0.25 cm) ÷ (1 + 2c²). Here c is last year's trees per hectare divided by the crowding line, which is **1,200** × (25 ÷ D)^1.605.
3. **10%** of any trees over the line die, rounded up.
4. A thinning of a share s takes the thinner trees, of diameter D × (1 − (1 − **0.8**)(1 − s)). The rest keep the remaining cross section, so their average rises at once. That's why the teeth slant.

Timber is cross section × height × 0.48 × **75%**. The model covers 500 to 12,000 trees per hectare, thinnings of up to 80% from age 5, and a final harvest from age 20 to 100.

These formulas, and the one for slenderness, are **only tested,** against figures from a separate calculation. On generated plans, the tests also compare the forecast with a plain second model, and check that the height curve never falls and that a thinning neither makes nor loses wood.

## The code

The code is all in site/src, and a file's tests and styles are beside it. The top of presses.stet follows a press from start to end.

| Part | Files |
|-|-|
| The rules, with no vars or views | plot, today, heights, schedule, growth, stand, flags, plan, dials, advice |
| What's drawn, as plain values | axes, sawtooth, sheet, labels, decades, aiming, measures, ledger, sample, words |
| Proofs alone, which nothing imports | past, present, totals, advice_proofs |
| The state, and the words that follow it | planner, presses, viewing, links, wording |
| Measuring what a pointer is over | pointing |
| What several views share | chart, handle, forms |
| The views | app, and the rest |
| Tests that span several files | typing.tests, entries.tests |
| What the tests share | helpers.tests |

The page uses Stet's look, data table, undo, tabs, dialog, toasts, tooltips, shortcuts and icons. Stet has no part for charts here, so those are drawn by hand. The page leaves out extra/zoomable, since a drag on a chart has to move a knob and not the picture. It leaves out extra/panes, since it scrolls as one sheet and stacks on a phone. A tag that had no room isn't a tooltip, since it has to show at once, keep its warning colors and follow its knob through a drag.

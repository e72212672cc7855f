# Cedar Thinning Sawtooth

A page for deciding when to thin a stand of cedar. Drag the thinnings on a chart of tree count against trunk thickness, and see how crowding, trunks and timber change over the decades. It has no server, and keeps your plan in the browser.

It's written in Stet, whose pages are experimental. This one has only been tried in Chromium.

    stet run --watch    # serves it, and prints its address
    stet test           # needs Node 22.15 or later, and Chromium
    stet prove

## Using it

1. **Enter a plot count:** the trees that were planted in a sample plot, its area, and the stand's. In an older stand, count the stumps and dead trees too, and put its past thinnings on the chart.
2. **Enter the stand today:** its age and, if you can, the living trees in that plot and their average thickness.
3. **Shape the height curve** by dragging its points, or start from poor, average or rich ground.
4. **Drag the sawtooth** to keep it under the red line, where crowding starts killing trees. A knob goes sideways for the year, and down for a heavier cut. Click the path to add a thinning. The square knob is the final harvest.

The arrow keys move a knob too, by five steps with Shift. Delete removes a thinning, Escape takes back a drag, and Ctrl+Z undoes. In a drag, Ctrl+Z takes back only the drag. You can also type the cuts in the timber table, have a plan suggested, play through the years, download them as CSV, or copy a link for another member.

## Typing and pressing

- **What you've typed is finished before a press acts,** with a mouse or a finger. It's taken or refused as on Enter, and is its own step to undo. The press then acts on the knob, point, slider or year that was under it, even if the entry has redrawn the chart. If the entry rules that out, the press does nothing. A finger that only scrolls, away from the charts and sliders, finishes no entry.
- **Where knobs overlap, a press takes the one whose middle is nearest,** and the later on a tie.
- **A refused entry goes with its plan.** After a link opens, "Start over", Undo, Redo or a change from another tab, the fields show the plan, and their complaints go. So does anything that was still being typed.

## The stand today

With no age, none of this applies.

- **Entries.** The age is a whole number from 5 to 100. One that's past the final harvest moves the harvest to it, and the harvest can never come before today. The measurement is the living trees in the same plot, from 1 to its planted count, and their average thickness, from 1 to 100 cm to a tenth. Those two go together, and need an age. A bad or incomplete entry leaves the plan alone, and the page says why. So does a planted count under the living one. A count that was refused stays in its field, and is taken once you change the other count to fit it, unless the plan has been replaced meanwhile.
- **The measurement** replaces the model's trees in today's year, before that year's cut, and changes no earlier year. Its count is scaled as the planted one is. If that's more than the earlier thinnings leave, the number they leave is used, and a warning gives both. Every planted tree that's neither living nor felled is then dead, so the dead can be fewer than the year before. That year is crowded exactly when the living trees are over the line, but no more die in it. It's marked "Measured" among the flags of the yearly table and the download. An age alone changes no year.
- **Thinnings before today are done,** and one in today's year is still to come. You can add, correct and remove done ones by hand. Only a typed age carries a thinning across today. Drags and keys stop at it, and so do the arrows of an age's field.
- **"Suggest a plan" and "Add a thinning"** never add, change or remove a done thinning. A suggestion leaves at least three years after the last done one, and its promises and its message cover only today onward.
- **Figures.** The main timber figure is what's still to come. "Lost to crowding" counts deaths after today's year. "Slender for" and the checks for crowding and slenderness count from today's year on. Past years keep their flags in the tables and charts, and the checks for heavy and close cuts still name done ones. "Never thinned" becomes "No more thinning", which keeps the done thinnings and the measurement.
- The stand's panel goes to today's year when the age changes, and when a plan is opened.

## Thinnings that are too close

- **Two thinnings are too close when they're fewer than three years apart,** whatever their shares, even if one fells no tree, and whether or not they're done. The final harvest isn't a thinning. You can still put them close by hand, and the warning changes no trees, trunks or timber.
- **The fourth check** names every age that's involved, and a dotted line ties each pair on the sawtooth. The later of each pair is marked on its knob, in the harvests, and as "Close cuts" in the yearly table and the download.
- **"Add a thinning"** takes a year that's too close to another thinning only if every free year from today on is.
- **"Suggest a plan"** never leaves a thinning to come that's too close to another, even a done one, and even if yours had fewer crowded and slender years. Two done ones stay, with their warning, and don't count as a flag from today on.

## Limits

- **Where there's no room, a knob's tag is left out** until that knob is pointed at or focused, and it may then cover others. The knob keeps its warnings, and the harvests list every cut. Earlier thinnings give way to later ones. "Today" always shows, but among many knobs it can be some way from its dot, and the knobs can cover the dot. Tags can lie over the path or its caption.
- Only the later of two close thinnings is marked, so that moving a cut never changes earlier years. The check names both.
- A plan holds one measurement, which moves with the age.
- Lowering the age doesn't put back a harvest that it had moved.
- "Start over" doesn't ask first. Undo takes it back, until a reload.
- A suggestion needn't try spacing out your own cuts, and may replace a plan that has no flags.
- A finger that drags the path scrolls the page. A tap adds a thinning, whose knob can then be dragged.
- A dragged knob follows the pointer, even if its year changes. The teeth slant, so that can happen on a drag straight down.

## Its rules

The owner has settled these: the heavy flag judges each thinning alone, by trees. Slenderness is judged as the whole number shown. Cuts can't pass each other. The growth numbers stay, with the page's caution. The crowding check gives the same deaths as "Lost to crowding", though it names today's year if that's crowded.

These are **proved** for every plan, of the forecast that the page shows:

- **Standing, felled and dead trees add up to the whole number planted,** in every year and in every yearly row, and none is ever negative. So do the listed harvests and the dead. That number is the plot count scaled to the stand, to the nearest tree.
- **A thinning is flagged exactly when it fells more than the chosen share** of the trees then living, and its rows in both tables carry that flag. The share counts trees, and not volume. A cut is rounded down to whole trees, and it's judged by those, so one that's set within the share is never flagged.
- **Thinnings that are too close are always warned of, and no others are.** The check's list has both ages of every such pair, and the later one's rows in both tables carry the flag. The trees, trunks and timber are worked out without regard to it.
- **Moving a cut never changes earlier years,** which are those before both its old year and its new one. They keep their trees, trunks and flags, and their yearly rows, timber included. Nor does changing a cut's share, adding or removing one, or moving the final harvest. Earlier thinnings keep their rows in the list of harvests too. A dragged cut leaves the others' years and shares alone, and can't pass them. That it lands under the pointer is only tested.
- **Today's year starts from your measurement,** whatever the curve, the assumptions and the thinnings are. If it starts with fewer trees, those are all that the earlier thinnings left, and the forecast gives both numbers for the warning. No other year is marked as measured.
- **Your first measurement changes no earlier year's trees, trunks or flags,** and an age with no measurement changes no year's. But a plan holds only one measurement. If you then enter a later age, the measurement moves to it, and the years in between go back to the model's figures.
- **Neither button adds, changes or removes a thinning before today.** "Add a thinning" finds a year whenever one is free from today on, and takes one that's too close only if they all are. Which year it picks is otherwise only tested.
- **After a suggestion, no thinning to come is too close to another,** done or not.
- A drag, or an arrow key on a knob, takes no cut across today, and never brings the final harvest before it.
- The slender periods cover just the years whose ratio of height to thickness is over your limit. That ratio is rounded, and taken before the year's cut. Working it out is only tested.
- Trees die in just those years when more are standing than the crowding line has room for, and those are the years that are flagged as crowded. A measured year is flagged in the same way, but none die in it. Where that line lies, and how many die, are only tested.
- The last tree is never lost before the final harvest.
- From today on, a suggested plan has no cut that's flagged as heavy or too close. If yours has none either, the suggestion has no more crowded and slender years in all than yours, so a plan with no flags never gains one. If yours has one, the suggestion may have more such years. That it keeps your own thinnings when they do better is only tested.
- The timber in a yearly row, or in a thinning's row, is that of the trees felled in that year. Its formula is only tested.
- The flags that are counted from today on are just those of today's year and later.
- The stand that yours is compared with differs from it only in having no thinnings but the done ones.

The proofs start from a plan, and stop at its forecast and the tables' rows. They don't show that what you type, click or drag reaches the plan correctly. Nor do they cover how the page or the CSV writes out the answer. They also take a plan's own rules as given, such as that its cuts are in order, that its harvest isn't before today, and that no more trees live than were planted. A plan from a link or from the browser's storage is **checked against those as it's read,** and is refused if it breaks one. The page then says so.

The rest is **only tested**:

- The formulas below, against figures from a separate calculation. Thickening, deaths, thinning, a measurement, the timber to come and the trees lost after today are also compared with a plain model on generated plans. On generated input, the height curve never falls, and a thinning neither makes nor loses wood.
- Everything that the page shows. Its tests read back the figures, flags, tables, lines and pictures. With several heavy or close cuts, they read each one's knob, stroke, badge, yearly row and CSV row.
- Which entries the forms refuse, and that the arrows of an age's field stop at today.
- That the tags and "Today" stay in the panel, and clear of each other, the knobs and today's dot, at the usual text size. That's tried on drawn plans, in windows from 320 to 1,920 px wide.
- That no decade's label overlaps another label on the sawtooth, at the usual text size. One that would is left out, and its dot stays.
- That the forms, the height curve, the knobs and the reset and suggest buttons each change only their own part of a plan, except that an age can move the harvest.
- Dragging, with a mouse, a finger or keys, even if the page scrolls meanwhile. A drag of a knob, the path, a limit or an assumption is dropped, and saves nothing, on Escape, a canceled touch or a lost pointer capture. The tests fire that last event themselves, since they can't make the browser lose a capture. A double click on the path adds one thinning.
- That the plan shown is the one that's saved, unless something is being held. The page tests check this after every event. If the browser can't save, a notice says so.
- That a press after typing does what it would after Enter, for each kind of field and of press, and that a typed age or share changes no other cut. A finger here is Chromium's emulation of one.
- That a press among overlapping knobs moves and focuses the nearest, and no other.
- That no refused or unfinished entry outlasts its plan, however that's replaced.
- Undo, saving, two open tabs, links, plans that were saved before there was an age, and the download, whose figures are rounded as the page's are.
- That a suggestion clears the flags of ordinary stands. It's a simple search that ignores costs and prices, and it says so when it leaves a flag.

## The model

It follows the stand's average tree. **Its numbers are plausible for planted cedar, but aren't fitted to any real forest,** and it counts no storm damage. The numbers in bold can be set on the page. Seedlings are 0.3 m tall and 0.5 cm thick, and then each year:

1. Height follows the curve, which is a monotone cubic through its points.
2. The diameter D gains (**1.7** cm × the meters of new height + 0.25 cm) ÷ (1 + 2c²). Here c is last year's trees per hectare divided by the crowding line, which is **1,200** × (25 ÷ D)^1.605.
3. **10%** of any trees over the line die, rounded up.
4. A thinning of a share s takes the thinner trees, of diameter D × (1 − (1 − **0.8**)(1 − s)). The rest keep the remaining cross section, so their average rises at once. That's why the teeth slant.

In a measured year, the measurement takes the place of steps 2 and 3.

Timber is cross section × height × 0.48 × **75%**. The model covers 500 to 12,000 trees per hectare, thinnings of up to 80% from age 5, and a final harvest from age 20 to 100.

## The code

It's all in site/src. A file's tests and styles are beside it.

| Part | Files |
|-|-|
| The rules, with no vars or views | plot, today, heights, schedule, growth, stand, flags, plan, dials, advice |
| What's drawn, as plain values | axes, sawtooth, sheet, labels, decades, aiming, measures, ledger, sample, words |
| Proofs alone, which nothing imports | past, present, totals, advice_proofs |
| The state | planner, presses, pointing, viewing, wording, links |
| The views | app, and the rest |

It uses Stet's look, data table, undo, tabs, dialog, toasts, tooltips, shortcuts and icons. Stet has no part for charts here, so those are drawn by hand. It leaves out extra/zoomable, since a drag on a chart has to move a knob and not the picture, and extra/panes, since the page scrolls as one sheet and stacks on a phone. A tag that had no room isn't a tooltip, since it has to show at once, keep its warning colors and follow its knob through a drag.

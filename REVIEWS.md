# Reviews

The bugs in the two reviews of 2027-01-09 are fixed. The owner has settled their questions, and README.md gives the answers as limits.

## 2027-01-09, at a4ffdb2

Two bugs, both seen in Chromium with a mouse. Each starts from the example (30% at 16, 22 and 48), and each needs an entry that's typed and then left by pressing on a chart or a slider, with no Enter or Tab first.

### Bugs, worst first

**1. A click on the path throws away a typed age or share, and saves a number that nobody typed.** In the harvests, type 20 as the share of thinning 1. Then click the sawtooth's path at age 10.

- **Right:** 25% at 10, and 20% at 16, which is what pressing Enter before the click gives (756 m³, 140 trees lost). If the entry were dropped, the cut at 16 should at least stay at 30%.
- **Seen:** the cut at 16 becomes **25%** (758 m³, 108 trees lost). There's no notice, and it's still so after a reload.
- Ages go wrong too. Type 40 as the age of thinning 3 and make the same click, and that cut goes from 48 to **23**, with the notice "That thinning can be from age 23 to 59", though 40 is in that range. Type 25 for thinning 2 and it goes to **17**, too close to the one at 16. Type 14 for thinning 1 and it goes to **11**.

**2. The first drag after typing in a field is lost.** Type 32 in "Trees". Then drag the height point at age 40 up to 35 m, which is the order of work that SPEC.md gives.

- **Right:** the count is 32, and the point is at 35 m, as it is if Enter is pressed first.
- **Seen:** the count is taken, but the point stays at **19.5 m**, with no notice. A thinning's knob and the final harvest's don't move either. The knob at 48 is also stuck after typing in "Stand (ha)", "Age today", a thinning's share or the final harvest's age.
- A slider saves the place where it was pressed, and not where it was let go. After typing that 32, press the middle of "Heaviest thinning" and drag it down to 10%: the limit goes from 35% up to **40%**.
- A press on the path saves a 25% thinning at once, and the drag doesn't shape it. **Escape doesn't take it back,** and it's there after a reload. README.md says that a drag of the path "is dropped, and saves nothing, on Escape".

### For the owner to decide

1. **Should an earlier measurement be kept?** A plan holds just one, so a member who comes back to measure again changes the past. Take 30% at 16, 22 and 42, measured at 40 with 10 living at 30.0 cm. Change only the age to 45, and that measurement moves to 45 with no notice. Whether or not new figures are then typed, year 40 goes from 1,000 trees at 30.0 cm to 1,372 at 24.4 cm, and the thinning at 42, now done, from 113.7 m³ to 104.5. README.md called it proved that a measurement changes no earlier year, and now says that this holds for the first one.
2. **Should a suggestion first try spacing out the member's own cuts?** Take 20 trees, rich ground, limits of 25% and 70 to 1, and 25% at 10, 12, 20, 25 and 30. Its only flag is the close pair. "Suggest a plan" replaces it with one that's slender at 20 and 23, and says "Your limits may be too tight to clear every flag". Yet moving 12 to 15 clears them all. The ticket allows this, but the notice could lead someone to loosen a safe limit.
3. **Should correcting a mistyped age put the harvest back?** Enter 90 as the age today, and then 30. The harvest stays at 90, where it was 60, and no notice says that it moved.
4. **Should "Start over" ask first, as a link does?** One click replaces the saved plan, and after a reload Undo can't bring it back.

### What else was tried, with no bug found

- The ticket's cases 2, 4, 5, 6 and 8, and the first half of 7. Case 4 was looked at in dark mode and on a phone.
- Ten links that each break a rule of a plan. All were refused, with a notice.
- Odd text in the fields: commas, exponents, full-width digits and extra decimals, and the stand's area in French and German browsers.
- 18 extreme plans, from 5 to 12 million trees, with the lowest and highest curves, a cut in every year, and measurements at 5 and 100. Each took both buttons, the yearly table and the download without a panic.
- Suggestions for 84 ordinary stands, which all came out with no flags.
- Pressing each button twice, undo after a removal, a slider let go far from its track, full storage, and 20 sessions of random steps.

## 2027-01-09, at a1442cb

A second look at the same code, mostly at touch, two tabs and knobs that are near each other. Three more bugs, all seen in the built page in Chromium. A phone here is Chromium's touch emulation at 390 px wide, and not a real device. Each starts from the example.

### Bugs, worst first

**1. After typing, a finger's drag goes on with the old number, while the field shows the new one.** On a phone, type 40 in "Trees", with no Enter. Scroll up to the sawtooth, and drag the knob at 48 to 34% at 31.

- **Right:** the forecast is for 40 trees, as it is if Enter is pressed first: 28.4 cm, 322 trees lost, and "Slender at ages 30–31 and 41–60". With a mouse, the press takes the count.
- **Seen:** the knob moves and the plan is saved, but for **30** trees: 31.2 cm, 73 trees lost, and **"Sturdy trunks"**. The field still says 40, and there's no notice. The 40 is only taken at a later tap, and a reload before that loses it.
- Type 50 as thinning 1's share and make the same drag. The harvests show 50, but the check says **"No heavy cut"**, and a reload brings back 30.
- Type 40 in "Age today" and make the same drag. The knob goes past 40 to 31, and at the next tap that thinning becomes **done**. README.md says that drags stop at today.
- A height point and a slider leave a typed count waiting too. This is the reverse of the last review's bug 2, where the mouse takes the entry and loses the drag, so check a cure with both.

**2. Pressing the middle of one knob can move or delete the next thinning.** On a phone, add 5% at 51. Put a finger on the middle of the knob at 48, which is in plain sight, and drag it 40 px to the left.

- **Right:** the cut at 48 moves earlier, and the one at 51 stays. That's what happens if the one at 51 is 10%. README.md says that a dragged cut leaves the others alone.
- **Seen:** the cut at 48 stays, and the one at **51 goes to 49**, which raises "Too close at ages 48 and 49". With 10% at 49 in its place, the same drag moves nothing.
- With a mouse at 1,400 px wide, take the ticket's case 3, with only 1% at 16 and 18. Come from the right to the middle of the green knob at 16, and drag it down 60 px. The cut at 18 becomes **28% at 17**. Click there instead and press Delete, and the cut at **18** is removed. Coming from the left, Delete removes the right one.
- It needs knobs that nearly touch. In 300 generated plans with cuts of 10% to 40%, at least three years apart, it could affect at most two on a phone and one on a laptop.

**3. A refused count is carried into a plan that was opened in another tab, and is then saved in it.** Enter age 30, 13 living and 22 cm. Enter 12 in "Trees", which is refused. In a second tab, open a link to the example with only 20% at 20, and choose "Open it". Go back to the first tab, and enter 20 as the age today.

- **Right:** the linked plan keeps its 30 trees (619 m³, 981 trees lost), as it does if the link is opened in the first tab. The 12 was typed for another stand.
- **Seen:** the first tab shows the linked plan, but with 12 in "Trees" and "That's fewer than the 13 that are living in the plot today", though this plan has no measurement. Entering the age then saves **12 trees** in it (651 m³, 137 lost).
- "Start over" in the second tab does the same. So does a refused measurement, if the two plans have the same age today: changing "Stand (ha)" then saves it in the linked plan.
- In one tab, Undo takes the measurement away, but leaves the same false message about 13 living trees.

### For the owner to decide

1. **Should a finger be able to drag the path?** A mouse can press the path and drag the new thinning into shape. A finger that does so scrolls the page, and adds nothing. And a tap that slips by 5 px adds a thinning of 1% or 2%, where a still one adds 25%.
2. **Should a knob that's dragged straight down keep its year?** README.md says "sideways for the year, and down for a heavier cut". Dragging the knob at 48 straight down by 60 px gives 52% at **43**. It does stay under the pointer, since the teeth slant.
3. **Should "Suggest a plan" replace a plan that has no flags?** 35% at 15, 22, 30 and 42 has none. It's replaced with 29% at 16, 21, 29 and 41, which gives more timber, but trunks of 33.0 cm in place of 36.6. The notice only says "This plan raises no flags". Undo brings it back, until a reload.

### What else was tried

- The last review's bug 1 also happens with a finger's tap on the path.

No bug was found in these:

- A finger on the sliders: taps, slides, and scrolls that start on one. Typing and then tapping a button or Remove.
- Leaving the page and coming Back, with and without the browser's page cache, and after another tab had changed the plan.
- A second link, or Back, while a link's question was open. Storage that's blocked, or cleared from another tab.
- Ctrl+Z on a slider, in a field, and after Remove, Delete and "Start over". Escape in a drag while a notice shows. Typing while the years play, the wheel over a field, and holding an age's arrow up to today.
- Scrolling through all 101 yearly rows and 96 harvests, sorting by timber, and dragging among 95 cuts.
- Suggestions for three measured stands and for limits from 10% to 35%, and a phone on its side.

# Reviews

## 2027-01-09, at a4ffdb2

Two bugs, both seen in Chromium with a mouse. Each starts from the example (30% at 16, 22 and 48), and each needs an entry that's typed and then left by pressing on a chart or a slider, with no Enter or Tab first.

### Bugs, worst first

**1. A click on the path throws away a typed age or share, and saves a number that nobody typed.** In the harvests, type 20 as the share of thinning 1. Then click the sawtooth's path at age 10.

- **Right:** 25% at 10, and 20% at 16, which is what pressing Enter before the click gives (756 m³, 140 trees lost). If the entry were dropped, the cut at 16 should at least stay at 30%.
- **Seen:** the cut at 16 becomes **25%** (758 m³, 108 trees lost). There's no notice, and it's still so after a reload.
- Ages go wrong too. Type 40 as the age of thinning 3 and make the same click, and that cut goes from 48 to **23**, with the notice "That thinning can be from age 23 to 59", though 40 is in that range. Type 25 for thinning 2 and it goes to **17**, too close to the one at 16. Type 14 for thinning 1 and it goes to **11**.

**2. The first drag after typing in a field is lost.** Type 32 in "Trees". Then drag the height point at age 40 up to 35 m, which is the order of work that SPEC.md gives.

- **Right:** the count is 32, and the point is at 35 m, as it is if Enter is pressed first.
- **Seen:** the count is taken, but the point stays at **19.5 m**, with no notice. A thinning's knob and the final harvest's don't move either. The knob at 48 is also stuck after typing in "Stand (ha)", "Age today", a thinning's share or the final harvest's age.
- A slider saves the place where it was pressed, and not where it was let go. After typing that 32, press the middle of "Heaviest thinning" and drag it down to 10%: the limit goes from 35% up to **40%**.
- A press on the path saves a 25% thinning at once, and the drag doesn't shape it. **Escape doesn't take it back,** and it's there after a reload. README.md says that a drag of the path "is dropped, and saves nothing, on Escape".

### For the owner to decide

1. **Should an earlier measurement be kept?** A plan holds just one, so a member who comes back to measure again changes the past. Take 30% at 16, 22 and 42, measured at 40 with 10 living at 30.0 cm. Change only the age to 45, and that measurement moves to 45 with no notice. Whether or not new figures are then typed, year 40 goes from 1,000 trees at 30.0 cm to 1,372 at 24.4 cm, and the thinning at 42, now done, from 113.7 m³ to 104.5. README.md called it proved that a measurement changes no earlier year, and now says that this holds for the first one.
2. **Should a suggestion first try spacing out the member's own cuts?** Take 20 trees, rich ground, limits of 25% and 70 to 1, and 25% at 10, 12, 20, 25 and 30. Its only flag is the close pair. "Suggest a plan" replaces it with one that's slender at 20 and 23, and says "Your limits may be too tight to clear every flag". Yet moving 12 to 15 clears them all. The ticket allows this, but the notice could lead someone to loosen a safe limit.
3. **Should correcting a mistyped age put the harvest back?** Enter 90 as the age today, and then 30. The harvest stays at 90, where it was 60, and no notice says that it moved.
4. **Should "Start over" ask first, as a link does?** One click replaces the saved plan, and after a reload Undo can't bring it back.

### What else was tried, with no bug found

- The ticket's cases 2, 4, 5, 6 and 8, and the first half of 7. Case 4 was looked at in dark mode and on a phone.
- Ten links that each break a rule of a plan. All were refused, with a notice.
- Odd text in the fields: commas, exponents, full-width digits and extra decimals, and the stand's area in French and German browsers.
- 18 extreme plans, from 5 to 12 million trees, with the lowest and highest curves, a cut in every year, and measurements at 5 and 100. Each took both buttons, the yearly table and the download without a panic.
- Suggestions for 84 ordinary stands, which all came out with no flags.
- Pressing each button twice, undo after a removal, a slider let go far from its track, full storage, and 20 sessions of random steps.

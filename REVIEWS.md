# Reviews
The four bugs below have since been fixed. That also settled the first review's questions 2 and 3, and the second's question 1.

## 2027-01-08, at ebdde13
I drove the built program through a terminal.
- About 54,000 generated sessions, on notched, irregular and curved parcels with roads and wetlands, pressing keys on the Lots page at random. About 46,000 ended with lots, and those were compared with a separate model. There was no panic or hang, and the areas and usable areas agreed. About 260 sessions differed in frontage. I looked into a dozen: they were bug 1, question 1, or strips too thin for my model.
- About 90 deed wordings, the largest figures in the forms, and odd names.
- Damaged, foreign and linked files, two copies at once, signals and a closed terminal. No work was lost, except as in question 5.
- Parcels of up to 2,000 courses, with 20 wetlands, a 300-course road and 32 lots. A target took at most 4 s.

### Bugs, worst first
**1. A target area can give a lot its neighbor's frontage, so that a landlocked lot passes.**

Enter this T-shaped parcel: `N 660; E 660; N 660; E 660; S 660; E 660; S 660; W 1980`. Add a boundary road on course 2, and the minimums `1 acre` and `150`. Press `n`, then `b` with `E`, then Tab to lot 2, then `t` with `10 acres`.

- Right: lot 2 is the 660 ft square at the top. It touches the road only at corner 3, so it has no frontage and fails (SPEC.md, and rules 2 and 4). Lot 1 has the 660 ft and passes. The program says just that if, in place of Tab and `t`, you press `+` twice and ↑.
- Seen: lot 2 has `Frontage: 660.00 feet` and `PASSES`, and lot 1 has `Frontage: none` and `FAILS`, with no warning. Line A is 1,980 ft long. Lot 2's description runs out along courses 2 and 6 and back over them, around strips of no width (rule 6). Pasted into a new plan, it's refused as running into itself.

The same happens with sides of 200, 300, 330, 400 and 1,320 ft, and on an L that has a corner opposite its notch: `N 400; E 200; E 200; S 200; W 200; S 200; W 200`, with the road on course 6, `n`, `b` with `N`, Tab, and `t` with `40000`.

**2. A course that runs along a curve is laid straight, if the word `to` comes first in its remark.**

Enter `N 400; E 600 feet to an iron pin along a curve to the right having a radius of 500 feet; S 400; W 600`.

- Right: it's refused. NOTES.md refuses a straight course whose remark "says that it runs along a curve, and gives a radius", and README.md gives this very phrase. Without `to an iron pin` it is refused. The land is the bow, of 280,875 sq ft.
- Seen: it's accepted, "closes exactly", and has 240,000 sq ft, with no warning. So does `E 600 feet along the road to Salem on a curve having a radius of 500 feet`.

**3. A curve is refused if its remark describes the next curve.**

Enter `N 400; curve right radius 500 chord E 600 to the beginning of a curve having an arc length of 100 feet; S 400; W 600`.

- Right: the bow. The ticket passes over a remark that names where a course ends, and NOTES.md says "A remark may describe a curve that the course only runs `to`."
- Seen: "A curve's figures go before any remark", and nothing is entered.

### For the owner to decide
These are stated gaps, or could be meant. I tried each, and each could hurt a user.

1. **Should a dividing line have the margin too?** On `N 400; E 600; S 400; W 600`, lay a 50 ft crossing road from corner 1, with the tie `S 79 41 43 E 279.50` and the centerline `N 500`. Press `n`, then `b` with `N`. The line is within 0.01 ft of the road's east edge, and lot 2 has no frontage and fails. With a tie of 279.51, it has 400 ft and passes. Nothing says that it was a near miss.
2. **Should any remark that speaks of a radius, an arc or a curve get a warning?** The check "knows only the usual phrases", but these are usual too. As the bow's course 2, `E 600 feet along a 500 foot radius curve to the right` is laid straight, which loses 40,875 sq ft. `curve right radius 500 chord E 600 along the arc for a distance of 2,498.09 feet` gets the short arc. Both close exactly, so no gap shows them. `along an arc to the left having a radius of 500 feet` and `along the arc of a circle having a radius of 500 feet` are passed over as well.
3. **Should a blank "Last course" stay blank?** Enter a boundary road on course 2 alone, press `e`, change its first course to 3, and press Enter through the rest. The form has filled in 2 as the last course, so the road now goes all around the parcel. The map and the road's length show it.
4. **Should a line survive when the parcel shrinks past its middle?** Press `n` on `N 400; E 600; S 400; W 600`, and replace the courses with `N 150; E 600; S 150; W 600`. The line still crosses the parcel, but the program says that it "no longer crosses a lot", and offers only to remove it.
5. **Should quitting check the files?** Delete the plan's file after the last change, and press `q`. The exit code is 0, and the work is gone. And if a line is moved after `w`, the descriptions' file keeps the old lots, with no reminder. `--out` also replaces another plan's file without asking.
6. **Should two courses be enough when one is a curve?** The half circle `curve right radius 100 chord E 200; W 200` "needs at least three courses". The program itself describes such a lot, when a line has both ends on one curve.
7. **Should a changed radius get a warning?** It's settled that near a full circle the radius follows the chord, but the compass rule changes the chord too. `N 400.2; E 600; S 200; curve left radius 50 arc 313.16 chord S 1; S 199; W 600` closes within tolerance, and is laid with a radius of 51.39. It has 364 sq ft less than with `N 400`.

## 2027-01-08, at b64249e
I drove the built program through a terminal, looking where the review above didn't. The code hasn't changed since, so its bugs are still open. There was no panic, hang or lost work.
- 50,000 right-angled parcels with roads, turned to any bearing, against a model that counts cells. Two in three had a gap or a tie that was off by a few hundredths. All agreed that had one crossing road, or exact figures. Of the other 8,200, with two crossing roads, 277 differed. The few that I read had roads whose edges meet or coincide, and bug 1 is a plain case of that.
- 4,000 sessions that change courses and roads under existing lines, with mouse clicks. Reopening, and undoing and redoing everything, gave the same plan and descriptions. For about 1,000 of them I pasted each lot's calls back, and all were read.
- 5,000 targets that the arrows had reached, among up to five lines. Two were refused, both a square foot short at the very end of a swing.
- 1,000 plans saved by the versions before curves and before a deed's wording. All kept their descriptions.
- Odd file names and `--out`, pasted tabs and unusual line breaks, full forms, and screens from 1 by 1 up. With 2,000 courses and a 1,000-course road, a key took up to 0.25 s.

### Bugs
**1. A small gap in the parcel pulls a junction apart, so that a street's mouth counts as frontage and a lot passes.**

Enter `N 400; E 600; S 400.01; W 600`, which closes to 1 in 200,001. Add two 50 ft crossing roads, both from corner 1: Main, with the tie `W 50` and the centerline `E 700`, and Side, with the tie `N 25; E 300` and the centerline `N 375`. Give the minimums `0` and `575`.

- Right: 550 ft on Main, and the lot fails. As typed, Side starts exactly on Main's north edge, and NOTES.md says "The mouth of a crossing road isn't frontage on the road that it meets." The program says just that with `S 400` for `S 400.01`.
- Seen: `Frontage: 600.00 feet on Main` and `PASSES` (rule 4). The descriptions tell of the compass rule, but name neither road as moved.

The same happens with Side from corner 2, the tie `E 300; N 50` and the centerline `S 425`. It also happens to roads side by side. In place of Side, lay a 30 ft road from corner 2, with the tie `S 360; W 50` and the centerline `E 700`. That covers all of Main's north edge, yet the lot has 600 ft on Main. With `S 400` it has none.

### For the owner to decide
1. **Should two roads have the margin with each other?** In bug 1, with `S 400` and Side's centerline `N 374.99`, Side is laid to meet course 2. That takes it off Main, which it met exactly, and the lot again passes with 600 ft.
2. **Should a sharp bend come to a point?** On `N 400; E 600; S 400; W 600`, lay a 50 ft road from corner 2, with the tie `E 300; N 800` and the centerline `S 700; N 10 E 700`. The centerline stays 100 ft clear of the parcel, but the outside of its bend reaches in. It gives 374.37 ft of frontage and takes 3,042 usable sq ft. Neither README.md nor NOTES.md gives a bend's shape.
3. **Should a road spread over the courses that replace its own?** On that rectangle, with a boundary road on course 2, press `e` on that course and cut out a house lot: `E 200; S 100; E 200; N 100; E 200`. With no warning the road runs around the notch, and gives 800 ft where 400 are left. Entering the two real stretches takes two roads, which aren't added together, so the lot then fails a minimum of 300.
4. **Should a pasted no-break space count as a space?** `N 45 E 250 feet` is refused with one after `N` or `250`, and nothing on the screen shows why. `250′` and `250’` are refused too, though those marks are read as minutes.
5. **Should a reopened plan select a lot that's beside its line?** On the rectangle, press `n`, `n`, then `b` with `N`, and quit. On reopening, `t` offers to slide line A for lot 1, which it doesn't touch, and refuses `100000` without saying so.

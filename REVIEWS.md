# Reviews

## 2027-01-08, at ebdde13
I drove the built program through a terminal.
- About 54,000 generated sessions, on notched, irregular and curved parcels with roads and wetlands, pressing keys on the Lots page at random. About 46,000 ended with lots, and those were compared with a separate model. There was no panic or hang, and the areas and usable areas agreed. About 260 sessions differed in frontage. I looked into a dozen: they were bug 1, question 1, or strips too thin for my model.
- About 90 deed wordings, the largest figures in the forms, and odd names.
- Damaged, foreign and linked files, two copies at once, signals and a closed terminal. No work was lost, except as in question 5.
- Parcels of up to 2,000 courses, with 20 wetlands, a 300-course road and 32 lots. A target took at most 4 s.

### Bugs, worst first
**1. A target area can give a lot its neighbor's frontage, so that a landlocked lot passes.**

Enter this T-shaped parcel: `N 660; E 660; N 660; E 660; S 660; E 660; S 660; W 1980`. Add a boundary road on course 2, and the minimums `1 acre` and `150`. Press `n`, then `b` with `E`, then Tab to lot 2, then `t` with `10 acres`.

- Right: lot 2 is the 660 ft square at the top. It touches the road only at corner 3, so it has no frontage and fails (SPEC.md, and rules 2 and 4). Lot 1 has the 660 ft and passes. The program says just that if, in place of Tab and `t`, you press `+` twice and ↑.
- Seen: lot 2 has `Frontage: 660.00 feet` and `PASSES`, and lot 1 has `Frontage: none` and `FAILS`, with no warning. Line A is 1,980 ft long. Lot 2's description runs out along courses 2 and 6 and back over them, around strips of no width (rule 6). Pasted into a new plan, it's refused as running into itself.

The same happens with sides of 200, 300, 330, 400 and 1,320 ft, and on an L that has a corner opposite its notch: `N 400; E 200; E 200; S 200; W 200; S 200; W 200`, with the road on course 6, `n`, `b` with `N`, Tab, and `t` with `40000`.

**2. A course that runs along a curve is laid straight, if the word `to` comes first in its remark.**

Enter `N 400; E 600 feet to an iron pin along a curve to the right having a radius of 500 feet; S 400; W 600`.

- Right: it's refused. NOTES.md refuses a straight course whose remark "says that it runs along a curve, and gives a radius", and README.md gives this very phrase. Without `to an iron pin` it is refused. The land is the bow, of 280,875 sq ft.
- Seen: it's accepted, "closes exactly", and has 240,000 sq ft, with no warning. So does `E 600 feet along the road to Salem on a curve having a radius of 500 feet`.

**3. A curve is refused if its remark describes the next curve.**

Enter `N 400; curve right radius 500 chord E 600 to the beginning of a curve having an arc length of 100 feet; S 400; W 600`.

- Right: the bow. The ticket passes over a remark that names where a course ends, and NOTES.md says "A remark may describe a curve that the course only runs `to`."
- Seen: "A curve's figures go before any remark", and nothing is entered.

### For the owner to decide
These are stated gaps, or could be meant. I tried each, and each could hurt a user.

1. **Should a dividing line have the margin too?** On `N 400; E 600; S 400; W 600`, lay a 50 ft crossing road from corner 1, with the tie `S 79 41 43 E 279.50` and the centerline `N 500`. Press `n`, then `b` with `N`. The line is within 0.01 ft of the road's east edge, and lot 2 has no frontage and fails. With a tie of 279.51, it has 400 ft and passes. Nothing says that it was a near miss.
2. **Should any remark that speaks of a radius, an arc or a curve get a warning?** The check "knows only the usual phrases", but these are usual too. As the bow's course 2, `E 600 feet along a 500 foot radius curve to the right` is laid straight, which loses 40,875 sq ft. `curve right radius 500 chord E 600 along the arc for a distance of 2,498.09 feet` gets the short arc. Both close exactly, so no gap shows them. `along an arc to the left having a radius of 500 feet` and `along the arc of a circle having a radius of 500 feet` are passed over as well.
3. **Should a blank "Last course" stay blank?** Enter a boundary road on course 2 alone, press `e`, change its first course to 3, and press Enter through the rest. The form has filled in 2 as the last course, so the road now goes all around the parcel. The map and the road's length show it.
4. **Should a line survive when the parcel shrinks past its middle?** Press `n` on `N 400; E 600; S 400; W 600`, and replace the courses with `N 150; E 600; S 150; W 600`. The line still crosses the parcel, but the program says that it "no longer crosses a lot", and offers only to remove it.
5. **Should quitting check the files?** Delete the plan's file after the last change, and press `q`. The exit code is 0, and the work is gone. And if a line is moved after `w`, the descriptions' file keeps the old lots, with no reminder. `--out` also replaces another plan's file without asking.
6. **Should two courses be enough when one is a curve?** The half circle `curve right radius 100 chord E 200; W 200` "needs at least three courses". The program itself describes such a lot, when a line has both ends on one curve.
7. **Should a changed radius get a warning?** It's settled that near a full circle the radius follows the chord, but the compass rule changes the chord too. `N 400.2; E 600; S 200; curve left radius 50 arc 313.16 chord S 1; S 199; W 600` closes within tolerance, and is laid with a radius of 51.39. It has 364 sq ft less than with `N 400`.

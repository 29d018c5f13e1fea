# Parcel Splitting Desk
A full-screen terminal program that draws a land parcel from its survey description and divides it into lots. Add roads and wetlands, slide or pivot the dividing lines, see each lot checked against your minimums, and write out the new boundary descriptions.

    stet build
    tmp/main farm.json

The work is saved in farm.json as you go, and the next run carries on from it. The screen should be at least 80 by 24. The keys 1 to 4 choose a page, and each page lists its own keys at the bottom.

## A first parcel
In a form, press Enter after each field.

1. Press `a`, and type `N 10 E 400; S 75 30 E 600; S 5 W 250; S 70 W 300; N 70 W 300; N 85 16 23 W 64.96`. The outline closes to 1 in 444,100. You can also paste courses as a deed writes them, such as `thence North 45°30'15" East, 1,250.50 feet`.
2. Press `2` and `r` for a road along the boundary. Type `Mill Road` and `2`, and leave the other three fields blank.
3. Press `w` for a wetland. Type `Cedar Bog`, corner `1`, the tie `N 70 E 150`, and the outline `N 20 E 120; S 70 E 150; S 20 W 120; N 70 W 150`.
4. Press `3` and `m`, and type the minimums `1 acre` and `150`.
5. Press `n` for a dividing line. The arrows slide it, and after `p` they pivot it. `+` and `-` change the step, and the largest step goes from corner to corner. Tab chooses the lot, and `l` the line.
6. Press `t` and type `2 acres usable`. The line stops where the selected lot has 87,120 usable square feet.
7. Press `4` to read the descriptions, and `w` to write them to farm-descriptions.txt in the working folder. `--out FILE` names another file.

## A deed's wording
Wherever you enter courses, you can word them as a deed does, in capitals or not. The plan is the same as for the short form.

    thence North 45 degrees 30 minutes East, a distance of 250.00 feet to an iron pin

- `degrees`, `minutes` and `seconds`, or their singulars, may stand for their marks, each with or without a comma after it. That goes for a dividing line's bearing too.
- `a distance of` or `for a distance of` may come between a bearing and its distance.
- After its last distance, and any unit or comma, a course may have a remark that begins with the word `to` or `along`, such as `along Route 9 to a stone`. It's passed over, and isn't kept. So is `(course 2)`, so you can paste the descriptions' calls back.

The limits:
- A semicolon, a line break or `thence` always starts another course, even in a remark. So join a call that runs over two lines, and paste only the calls, without lines such as `Beginning at a stone`.
- Distances are in feet alone, and numbers are in figures. Rods, inches, decimal degrees, `deg.`, and `more or less` before the remark are refused. So is a remark that comes before the bearing, or between it and the distance.
- A no-break space in a course's figures is refused, though it looks like any other space. So are `′` and `’` for feet. Both can come with text that's pasted from a word processor.
- **A remark can't hold another course.** It runs to the end of its own, so `N 100 to a stake, E 200` is refused. So is any remark with the word `continuing`, or with a bearing and distance that would make a course, unless the next word after the distance and any unit is `from`, as in `to a pin N 45 E 10 feet from an oak`. Put a semicolon between courses, or delete the remark. This too goes by the words alone, so `along the north 40 acres` is refused, while `to a pin, then northerly 200 feet` and `to a pin, then E 200 feet from there` are passed over.
- **A remark can't describe a curve.** On any course, one with the whole words `curve`, `arc`, `radius`, `chord` or `central angle` is refused, unless it begins `to the beginning of a curve` or `to a point on a curve`, and has no `along`. Put the curve's figures first, or delete the remark. This goes by those words alone, so `along the curve of the creek` is refused, while `along a line curving to the right` and `to a pin, R=500` are passed over.

## Curves
Any of the parcel's courses may be a circular curve, which turns right or left as you follow it:

    N 400; curve right radius 500 arc 643.50 chord N 90 E 600; S 400; W 600

Leave out the arc for the shorter one, or the chord for a curve that starts tangent to the course before. What's missing is worked out at once, and kept as though you'd typed it. You can also paste a curve as the descriptions word it. A curve is refused if it's a full circle or more, or if its chord is over 0.05 ft from the one that its radius and arc give. Ties, centerlines and wetlands are straight.

The gap follows the chords, and all else goes by the arcs. Between its adjusted ends a curve keeps its radius, if its central angle is under 120° and that radius can span them, and otherwise it keeps its central angle. Then **its radius follows its chord**, which matters near a full circle: `radius 50 arc 313.16` has a chord of 1.00, and with a chord of 1.04 it's laid with a radius of about 52. The lots' descriptions show that radius. A dividing line may have one end on a curve or both, and `n` cuts a curve along its radius.

## A road that nearly meets the parcel
A survey gives hundredths and seconds, so a crossing road (`c` on page 2) that's meant to meet the parcel seldom does so exactly. It's laid to meet the parcel wherever a corner of the parcel is **0.05 ft or less** from its edge, or a corner of its right-of-way is that near a straight course, whether clear or overlapping. Only the road moves, and the plan keeps its tie and centerline as you typed them. The descriptions name each road that needed this margin.

A road that's farther off is measured where it lies. So beyond the margin, enter a road that's meant to follow the boundary as a boundary road (`r`).

The margin applies at a curve's ends, as at any corner, but **not along a curve**. There the road is measured where it lies, and one that only touches the curve gives no frontage. Meeting both ends gives a whole course as frontage only if that course is straight. So enter a road that follows a curve as a boundary road too.

## Roads that meet
Where one crossing road's end or side lies along another's edge, **within 0.05 ft by your figures**, that stretch isn't frontage. Neither the parcel's gap nor laying a road to meet the parcel changes that. If they didn't quite meet as you entered them, the descriptions say so, and name both. A road that comes that near only at a corner takes no frontage away.

## What to watch for
- **A lot has no least width,** so a target can give it frontage by a very thin strip. Nor has a dividing line any margin. One that stops 0.01 ft clear of a road leaves a strip of land between them, and the lot with that strip gets the frontage. The line only stops short where it would leave a strip or a neck too narrow to describe, of 0.005 ft or less, or two pieces that join at a point. A target that needs one is refused.
- **A street that crosses a road and stops flush with its far edge takes no frontage there,** unless the parcel's gap pushes it out. End it at the road's centerline to avoid that.
- **A road's bend comes to a point.** On the outside of a sharp bend, the right-of-way can reach far past the centerline. It gives frontage and takes usable land there.
- **A boundary road covers all the courses that replace its own.** If you change its course into several, as to cut out a house lot, it runs along every one of them.
- **An outline needs three courses,** even if one is a curve. To enter a half circle, split its straight side in two.
- **When the parcel shrinks past a line's middle,** the line is said to cross no lot, even if part of it still does. Remove it with `x`, and add another.
- **A reopened plan can select a lot that isn't beside the selected line,** and `t` then refuses. Press Tab or `l` first.

## How sure it is
Each proof starts from the figures that were read from your typing, the outlines that were drawn from them, and what was measured on those. The reading, drawing and measuring are only tested, so a proved rule can still be applied to a wrong outline. The proofs don't rule out a crash.

**Proved**
- **Areas.** The lots' areas add up exactly to the parent's, in whole square feet. Rounding moves a lot's area and its usable area by less than a square foot, and the usable area is never the larger.
- **Corners.** A corner gives no frontage: a lot has some only if its outline touches the road's edge at two places at least 0.005 ft apart, and halfway between them. Finding where they touch, the length of the frontage, and that there's land behind it, are only tested.
- **Roads move no land.** The parcel's outline, the lots' outlines and their total areas follow from the courses and the dividing lines alone, so no road or wetland changes them.
- **The margin.** The descriptions have a line for each road that was marked as needing the margin when it was laid, and for each pair of roads that was marked as nearly meeting. Which roads are marked, and that no other gets a line, are only tested.
- **Curves.** A curve is accepted only if it's less than a full circle, and its chord is within 0.05 ft of the one that its radius and arc give. If all three figures have been read and they pass that check, it's always accepted. Accepting it changes none of your figures, though it may be laid with another radius, as "Curves" explains above. Working out a missing figure is only tested.
- **Closure.** There are lots only if the measured gaps of the parcel and of every wetland are within your tolerance. An outline with enough courses, and within the size limit, is refused for its gap if that's outside the tolerance, and never otherwise. Whenever the parcel had a gap, the descriptions say that it was adjusted.
- **Minimums.** A lot passes if both its reported usable area and its longest reported frontage on one road meet your minimums, and otherwise it fails. A minimum of zero is always met. The verdict names just the minimums that the lot misses, each with the exact shortfall. The table's ✓ or ✗ and the descriptions' PASSES or FAILS agree with it. That each is put beside the right lot is only tested.
- **The plan and its lots.** The lots that the screen and the descriptions are drawn from are always those of the current plan, after any change, undo or redo. That doesn't cover the descriptions' file, which is as of your last `w`.
- **Refusals.** A refused target, like any refused form, leaves the plan, the lots and the undo history as they were. A target that's accepted changes nothing in the plan but its lines.
- **Files.** A plan counts as saved only after its write has succeeded. If the plan's file can't be read, a new plan is started only when the file is missing. That a damaged file is refused and left alone is only tested.

**Checked each time the program runs**
- The lots' measured areas come to within a square foot of the parent's before they're rounded, so rounding can't hide missing land.
- A position for a target area is accepted only if the lots that are made from its lines have exactly that area. It's proved that the form closes only after that check, and that the plan's lots then have that area too.
- A plan's file is opened only if each curve's figures agree, and no road or wetland has a curve.
- Saving is refused if another program has changed the plan's file, and the descriptions aren't written over that file.

**Only tested**
- Gaps, the compass rule, cutting lots, laying out roads, areas and frontage. Each lot's figures are compared with a separate model, on generated parcels that the compass rule has adjusted, with a boundary road, a bent crossing road and a wetland. Lots that come to a point at a road's bend are tried on those parcels too.
- All measuring along curves. The model also checks generated parcels with curves of up to 270°, by taking each as a great many short sides. Each curved call is staked out there, and has to stay within 0.05 ft of the parent's curve. Roads and lines that just touch a curve, and the margin at its ends, are tried on examples.
- That neither rounding nor the compass rule changes where a crossing road meets the parcel, if it's within the margin. Roads are tried along a course, past a corner, up to a course and inside two courses, on generated parcels that are typed as a deed would give them.
- That roads which meet as you entered them still meet, on generated parcels with a gap, from any corners. Slants, corners and the line in the descriptions are tried on examples.
- That a line doesn't jump as it's moved, and that a move can be taken back, on winding parcels.
- That no lot's outline runs back over itself, on generated stepped parcels, with a line put a hair from their corners or sent there by a target.
- That the search finds a target, for any area of a convex parcel and for the whole swing of a pivot. Where a lot forks, it can refuse one that the arrows could reach in the other arm.
- That a valid form is accepted, and that `n` divides any sizable lot.
- The rest of the descriptions. Each is followed around its lot's corners in order, and the area, usable area, frontage and verdict under it are read back and checked.
- That a deed's wording gives the same courses as the short form, on generated calls, and that the descriptions' calls can be pasted back.
- Which remarks are refused, and that one that's accepted changes nothing, on generated remarks.
- Reading what's typed, drawing the screen (including its notice of an adjustment), undo, and what's saved and when.

NOTES.md has the rules that must always hold, and the finer ones that aren't given here.

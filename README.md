# Parcel Splitting Desk
A full-screen terminal program that draws a land parcel from its survey description and divides it into lots. Add roads and wetlands, slide or pivot the dividing lines, see each lot checked against your minimums, and write out the new boundary descriptions.

    stet build
    tmp/main farm.json

The work is saved in farm.json as you go, and the next run carries on from it. The screen should be at least 80 by 24. The keys 1 to 4 choose a page, and each page lists its own keys at the bottom.

## A first parcel
In a form, press Enter after each field.

1. Press `a`, and type `N 10 E 400; S 75 30 E 600; S 5 W 250; S 70 W 300; N 70 W 300; N 85 16 23 W 64.96`. The outline closes to 1 in 444,100. You can also paste courses as a deed writes them, such as `thence North 45°30'15" East, 1,250.50 feet`.
2. Press `2` and `r` for a road along the boundary. Type `Mill Road` and `2`, and leave the other three fields blank.
3. Press `w` for a wetland. Type `Cedar Bog`, corner `1`, the tie `N 70 E 150`, and the outline `N 20 E 120; S 70 E 150; S 20 W 120; N 70 W 150`.
4. Press `3` and `m`, and type the minimums `1 acre` and `150`.
5. Press `n` for a dividing line. The arrows slide it, and after `p` they pivot it. `+` and `-` change the step, and the largest step goes from corner to corner. Tab chooses the lot, and `l` the line.
6. Press `t` and type `2 acres usable`. The line stops where the selected lot has 87,120 usable square feet.
7. Press `4` to read the descriptions, and `w` to write them to farm-descriptions.txt in the working folder. `--out FILE` names another file.

## How sure it is
**Proved**
- The areas in the schedule of lots add up exactly to the parent's, in whole square feet. Each lot's area and usable area are less than a square foot from what was measured, and the usable area is never the larger.
- An outline is accepted only if its measured gap is within the tolerance, and only an accepted outline can be divided.
- A lot passes exactly when its reported usable area meets the minimum, and so does its reported frontage on some one road. A minimum of zero is always met.

**Checked each time the program runs**
- The lots' measured areas come to within a square foot of the parent's before they're rounded, so rounding can't hide missing land.
- A position for a target area is accepted only if its schedule shows exactly that area.

**Only tested**
- All of the measuring, which is in floating point: gaps, the compass rule, cutting lots, areas and frontage. That includes the rule that a lot touching a road only at a corner has no frontage. Frontage and wetland overlap are compared with counts of squares on maps turned to any angle.
- That the search finds a target that can be reached.
- Reading courses, the screen, undo and saving. The written descriptions are tested by following them back to each lot's corners.

NOTES.md has the open questions, and the choices that were made where the spec is silent.

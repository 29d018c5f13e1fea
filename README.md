# Parcel Splitting Desk
This is a full-screen terminal program for an analyst who has to divide a parcel of land into lots. You enter the parcel's survey description, and add its roads and wetlands. Then you move dividing lines until each lot has the usable area and the road frontage that you require, and the program writes a boundary description for each lot.

Build it, and start it with a name for your plan, on a screen of at least 80 by 24:

    stet build
    tmp/main farm.json

Your work is saved in farm.json as you go, and the next run carries on from it. The keys 1 to 4 choose a page, and each page lists its own keys at the bottom.

## Dividing a parcel
In a form, press Enter after each field.

1. Press `a`, and type `N 10 E 400; S 75 30 E 600; S 5 W 250; S 70 W 300; N 70 W 300; N 85 16 23 W 64.96`. The outline misses closing by 0.004 ft, or 1 in 444,100. That's within the tolerance, so the compass rule shares the gap among the courses, and the parcel has 228,393 square feet.
2. Press `2` and then `r` to add a road along the boundary. Type `Mill Road` for its name and `2` for its course, and leave the other three fields blank.
3. Press `w` to add a wetland. Type the name `Cedar Bog`, the corner `1`, the tie `N 70 E 150` and the outline `N 20 E 120; S 70 E 150; S 20 W 120; N 70 W 150`. The tie leads from that corner to where the outline starts.
4. Press `3` and then `m`, and type the minimums `1 acre` and `150`.
5. Press `n` to add a dividing line. It's square to the road, and gives each lot 300 ft of frontage.
6. Press `t`, and type `2 acres usable`. The line slides until lot 1 has that area, and both lots pass:

       Lot      Sq ft     Usable    Frontage
         1    100,159     87,120      268.91 ✓
         2    128,234    123,273      331.09 ✓

7. Press `4` to read the descriptions, `w` to write them to farm-descriptions.txt in the working folder, and `q` to quit.

You can also move a line by hand. The arrows slide it, and after `p` they pivot it. Press `+` or `=` for a larger step, and `-` for a smaller one. The largest step goes from corner to corner. Tab and Shift-Tab choose the lot, `l` chooses the line, and `u` undoes a change.

The descriptions' file changes only when you press `w`, so write it again after you move a line. To give it another name, start the program with `--out FILE`.

## A deed's wording
Wherever you enter courses, you can word them as a deed does, in capitals or not. The plan is the same as for the short form.

    thence North 45 degrees 30 minutes East, a distance of 250.00 feet to an iron pin

- `degrees`, `minutes` and `seconds`, or their singulars, may stand for their marks, each with or without a comma after it. That goes for a dividing line's bearing too.
- `a distance of` or `for a distance of` may come between a bearing and its distance.
- After its last distance, and any unit or comma, a course may have a remark that begins with the word `to` or `along`, such as `along Route 9 to a stone`. It's passed over, and isn't kept. So is `(course 2)`, so you can paste the descriptions' calls back.

There are some limits:
- A semicolon, a line break or `thence` always starts another course, even in a remark. So join a call that runs over two lines, and paste only the calls, without lines such as `Beginning at a stone`.
- Distances are in feet alone, and numbers are in figures. Rods, inches, decimal degrees, `deg.`, and `more or less` before the remark are refused. So is a remark that comes before the bearing, or between it and the distance. Decimal degrees aren't taken because 45.3015 can also mean 45°30'15".
- A no-break space in a course's figures is refused, though it looks like any other space. So are `′` and `’` for feet. Both can come with text that's pasted from a word processor.
- **A remark can't hold another course.** It runs to the end of its own, so `N 100 to a stake, E 200` is refused. So is any remark with the word `continuing`, or with a bearing and distance that would make a course, unless the next word after the distance and any unit is `from`, as in `to a pin N 45 E 10 feet from an oak`. Put a semicolon between courses, or delete the remark. This too goes by the words alone, so `along the north 40 acres` is refused, while `to a pin, then northerly 200 feet` and `to a pin, then E 200 feet from there` are passed over.
- **A remark can't describe a curve.** On any course, one with the whole words `curve`, `arc`, `radius`, `chord` or `central angle` is refused, unless it begins `to the beginning of a curve` or `to a point on a curve`, and has no `along`. Put the curve's figures first, or delete the remark. This goes by those words alone, so `along the curve of the creek` is refused, while `along a line curving to the right` and `to a pin, R=500` are passed over.

## Curves
Any of the parcel's courses may be a circular curve, which turns right or left as you follow it:

    N 400; curve right radius 500 arc 643.50 chord N 90 E 600; S 400; W 600

Leave out the arc for the shorter one, or the chord for a curve that starts tangent to the course before. What's missing is worked out at once, and kept as though you'd typed it. You can also paste a curve as the descriptions word it. A curve is refused if it's a full circle or more, or if its chord is over 0.05 ft from the one that its radius and arc give. Ties, centerlines and wetlands are straight.

The gap follows the chords, and all else goes by the arcs. Between its adjusted ends a curve keeps its radius, if its central angle is under 120° and that radius can span them, and otherwise it keeps its central angle. Then **its radius follows its chord**, which matters near a full circle: `radius 50 arc 313.16` has a chord of 1.00, and with a chord of 1.04 it's laid with a radius of about 52. The lots' descriptions show that radius. A dividing line may have one end on a curve or both, and `n` cuts a curve along its radius.

## A road that nearly meets the parcel
A survey gives hundredths and seconds, so a crossing road (`c` on page 2) that's meant to meet the parcel seldom does so exactly. It's laid to meet the parcel wherever a corner of the parcel is **0.05 ft or less** from its edge, or a corner of its right-of-way is that near a straight course, whether clear or overlapping. That distance is called the margin. Only the road moves, and the plan keeps its tie and centerline as you typed them. The descriptions name each road that needed this margin.

A road that's farther off is measured where it lies. So beyond the margin, enter a road that's meant to follow the boundary as a boundary road (`r`).

The margin applies at a curve's ends, as at any corner, but **not along a curve**. There the road is measured where it lies, and one that only touches the curve gives no frontage. Meeting both ends gives a whole course as frontage only if that course is straight. So enter a road that follows a curve as a boundary road too.

## Roads that meet
Where one crossing road's end or side lies along another's edge, **within 0.05 ft by your figures**, that stretch isn't frontage. Neither the parcel's gap nor laying a road to meet the parcel changes that. If they didn't quite meet as you entered them, the descriptions say so, and name both. A road that comes that near only at a corner takes no frontage away.

## What to watch for
- **A lot has no least width,** so a target can give it frontage by a very thin strip. Nor has a dividing line any margin. One that stops 0.01 ft clear of a road leaves a strip of land between them, and the lot with that strip gets the frontage. The line only stops short where it would leave a strip or a neck too narrow to describe, of 0.005 ft or less, or two pieces that join at a point. A target that needs one is refused.
- **A street that crosses a road and stops flush with its far edge takes no frontage there,** unless the parcel's gap pushes it out. End it at the road's centerline to avoid that.
- **The minimum frontage applies to one road,** so a corner lot can't pass on two short sides that are on different roads.
- **A road's bend comes to a point.** On the outside of a sharp bend, the right-of-way can reach far past the centerline. It gives frontage and takes usable land there.
- **A boundary road covers all the courses that replace its own.** If you change its course into several, as to cut out a house lot, it runs along every one of them.
- **An outline needs three courses,** even if one is a curve. To enter a half circle, split its straight side in two.
- **When the parcel shrinks past a line's middle,** the line is said to cross no lot, even if part of it still does. Remove it with `x`, and add another.
- **A reopened plan can select a lot that isn't beside the selected line,** and `t` then refuses. Press Tab or `l` first.

## What is proved, and what is only tested
A rule that's **proved** has been shown to hold for every possible input. One that's **only tested** has held on all the cases that were tried, and could still fail on another.

The proofs cover what the program does with its measurements. **Reading what you type, drawing the outlines and measuring them are only tested,** so a proved rule could still be applied to a wrong measurement. The proofs also don't rule out a crash.

### What is proved
- **The lots add up.** Their areas add up exactly to the parent's, in whole square feet. Rounding changes a lot's area and its usable area by less than a square foot, and the usable area is never the larger.
- **A corner gives no frontage.** A lot has frontage only if it touches the road's edge at both ends and the middle of a stretch that's at least 0.005 ft long. The length of its frontage, and that there's land behind it, are only tested.
- **A gap is never closed silently.** You get lots only if the parcel and every wetland close within your tolerance. An outline is called open just when its gap is too large, unless it's refused first for its size or for too few courses. If the parcel had any gap, the descriptions say that it was adjusted.
- **A lot passes just when it meets both minimums.** That goes by its reported usable area and its longest frontage on one road. If it fails, you're told exactly what it lacks, and the table's ✓ or ✗ agrees with the descriptions' PASSES or FAILS. Putting each verdict beside the right lot is only tested.
- **Roads and wetlands move no land.** They never change the outline or the total area of the parcel, or of any lot.
- **A curve's figures have to agree.** If you give all three, the curve is accepted just when it's less than a full circle, and its chord is within 0.05 ft of the one that its radius and arc give. Your figures are kept, though it may be laid with another radius, as "Curves" explains. Working out a figure that you leave out is only tested.
- **You're told of each near miss that's found.** When the program finds that a road needed the margin to meet the parcel or another road, the descriptions say so. Finding those roads, and naming no others, is only tested.
- **The lots are never out of date.** After any change, undo or redo, the screen and the descriptions are made from the lots of your current plan.
- **A form that's refused changes nothing.** Your plan, your lots and what you can undo stay as they were. A target area that's accepted changes only the dividing lines.
- **A plan counts as saved only once it's been written.** If its file can't be read, a new plan is started only when that file is missing.

### What is checked as you work
The program checks these each time, and stops or refuses if one doesn't hold.
- Before they're rounded, the lots' areas have to come within a square foot of the parent's, so that rounding can't hide missing land.
- A line moves to a target only if the lot then has exactly that area. It's proved that this check is never skipped, and that the lots that passed it are the ones that you're shown.
- A plan's file is opened only if each curve's figures agree, and no road or wetland has a curve.
- The plan isn't saved over a file that another program has changed, and the descriptions aren't written over the plan.

### What is only tested
Many of these tests make up parcels at random.
- **Measurements are compared with a separate calculation.** That covers the compass rule, areas and frontage, on parcels with a boundary road, a bent crossing road, a wetland and curves of up to 270°. Lots that come to a point at a road's bend are tried too.
- **Roads within the margin are checked to meet,** despite rounding and the parcel's gap. They're tried along courses, at corners and against each other. Slanted junctions, and roads and lines that just touch a curve, are tried only on chosen examples.
- **Lines are moved on winding and stepped parcels.** A line mustn't jump, each move has to be reversible, and no lot's outline may run back over itself. Pressing `n` has to divide any sizable lot.
- **Targets are sought** for any area of a parcel with no inward corner, and for the whole swing of a pivot. Where a lot forks, the search looks in only one arm, so it can refuse a target that the arrows could reach in the other.
- **Each description is followed around its lot,** and its figures and verdict are read back and checked. A curved call has to stay within 0.05 ft of the parent's curve.
- **A deed's wording is compared with the short form.** These tests also cover which remarks are refused, and pasting the descriptions' calls back.
- **The forms, the screen, undo and saving are tried by pressing keys,** as is the example above. That includes the screen's notice of an adjustment, and that a damaged file is refused and left alone.

NOTES.md has the rules that must always hold, and the finer ones that aren't given here. AGENTS.md is a programmer's guide to the files.

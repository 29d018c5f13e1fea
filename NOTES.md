# Notes

## Rules that must always hold
These are in the analyst's words.

1. The lot areas that I report add up exactly to the parent's, in whole square feet, and none is a square foot or more away from its true area.
2. A lot has frontage only where it has land along a road, so one that touches a road only at a corner has none.
3. An outline that doesn't close within my tolerance is never corrected, measured or divided. When a smaller gap is adjusted away, I'm told.
4. No lot passes unless it meets both of my minimums, and no wetland or road is counted as usable.
5. A line that I send to a target area stops at exactly that area, or else stays where it was and tells me why.
6. A new description, followed on the ground, gives the lot that I saw. It gives each stretch of a curve as one curved call that lies on the parent's curve. However a line got where it is, no lot's outline runs back over itself.
7. My work isn't lost, and a file that can't be read isn't overwritten.
8. What meets within the margin as I entered it still meets when frontage is measured. That goes for two roads, and for a road and a corner, which still gives no frontage. A road outside the parcel that's within the margin at both ends of a straight course gives that whole course as frontage, and takes nothing from the usable area.
9. No road ever changes the parcel's outline or any lot's total area.
10. A curve whose figures disagree is refused, and never silently corrected.
11. A deed's wording, with any remark that's accepted, gives the same plan as the same figures typed in the short form. Figures in a remark are never read.

## Other rules
These are the ones that neither SPEC.md nor README.md gives.

**The outline**
- Bearings are in whole seconds, and distances are in hundredths of a foot.
- A course's distance can't start with a period, since `E.50` could mean 50 feet or half a foot.
- A course is at most 1,000,000 feet, and an outline stays within 500,000 feet of its first corner, so that areas can be measured to the square foot. It can't touch or cross itself.
- The closure tolerance starts at 1 part in 10,000 of the perimeter, and the analyst can change it.
- A gap within tolerance is shared among the courses by the compass rule, so a lot's sides may differ a little from the courses as entered. Those are never changed.
- For a gap that's outside the tolerance, the program shows the course that would close it, but has no command that does so.

**Curves**
- A curve's chord is compared with the one that its radius and arc give before that's rounded. An arc or a chord that's worked out has the limits of one that's typed. A file with a curve that couldn't have been typed isn't opened.
- A curve with no chord is tangent to the course before as that was entered. Course 1 has no course before, even in a closed outline.
- A curve keeps its radius or its central angle by the same rule when there's no gap, so a lot's call can differ a little from the parent's even then.
- A curve that doubles back along its neighbor runs into it only if they overlap by more than a millionth of a foot. The compass rule can cause that.

**Roads and wetlands**
- A crossing road's right-of-way stays in the lots, so that they still add up to the parent.
- Roads and wetlands may overlap, and may reach outside the parcel. Land that's under several is taken out once.
- A crossing road or a wetland moves with the corner that it's tied to. Roads and wetlands stay tied to their courses when those are renumbered, and such a course can't be removed.
- A boundary road's start and end are measured along the adjusted courses. But each stays on the course, or at the corner, that it's on by the courses as entered.
- A boundary road on one course opens for editing with its last course blank, so changing its first course moves it.

**Frontage**
- Each road that's entered is a separate road, even if two have the same name. A lot's stretches along one road are added together, and the descriptions list its frontage on each road.
- A road's dead end is frontage: a 50 ft road that stops at a lot's side gives it 50 ft.
- A lot on both sides of a crossing road, or around its end, counts only the longest side.
- The mouth of a crossing road isn't frontage on the road that it meets. Wet land along a road is still frontage.
- Once a road is laid, a lot touches it where it's within a millionth of a foot of it. A crossing road that overlaps a curve by no more than that only touches it.

**The margin**
- Only crossing roads have the margin. It goes by the courses as entered, either way around from the road's corner to the place on the parcel, or to the other road's corner. Where both ways are within it, the nearer one counts. So the descriptions don't name a road that touches the parcel exactly by one way, or two roads that touch or overlap by the nearer way.
- With the parcel, the margin goes by corners. A road that passes a corner and ends within the margin of the next course fronts on that stretch. One that meets both ends of a course, but bends away by more than the margin in between, doesn't lie along it.
- A road is shifted with the nearest place where it meets the parcel, and bent to pass through the others. That can change its width a little, and where it lies along a curve. A corner of it that's within the margin of a parcel's corner, or of two straight courses there, goes to that corner. A road that would then run into itself, as one of 0.1 ft in width can, meets the parcel only at the nearer places.
- One road lies along another if both corners of an end or a side come within the margin or overlap. It also does if the two part by less than a foot in 200, for as far as they're within the margin. A stretch of 0.05 ft or less is only a corner. Neither road is moved to meet the other, so any land between them is still usable.
- Roads that are beyond the margin, or that cross each other at a slant, are measured where they're laid. So the compass rule can decide whether such a road touches the parcel, if the gap is larger than the road's distance. But a road that's entered to go past a straight course always takes its mouth from a boundary road there.

**Lots**
- A dividing line is straight, and cuts one lot into two of at least a square foot each. Lines that end on it follow it when it moves, and it can't be removed before them.
- A line that just touches an inward curve stops there, as it does at an inward corner.
- Like a strip or a neck, a wedge is too narrow to describe if its two sides would be given one bearing. A line stops at the corner or curve where any such land would begin, also in a plan that's reopened. A move or a target that needs such land, even as a whole lot, is refused.
- A move never makes a line jump over a notch to another arm of its lot. Where the lot forks, a sliding line goes on in the arm that's nearer its middle.
- Lots are numbered and lines are lettered in the order that they were made, so removing a line changes the later ones' names.
- When the courses change, the lines stay where they were, measured from the first corner. If a line, road or wetland no longer fits, no lots are reported until it's mended or removed.

**Rounding**
- Areas are rounded by largest remainder, so a lot of whole square feet keeps its area. Frontage is rounded to the nearest hundredth of a foot.
- The minimums go by the reported figures, so rounding may make a lot pass.
- Acres that are typed are rounded up to a square foot, and acres that are shown are rounded down.
- A new description is rounded to seconds and hundredths, so an area that's worked out from it can differ a little from the reported one. Each states its own gap, with a warning if that's outside the tolerance.

**Files and undo**
- If a change can't be saved, or another program has changed the file meanwhile, the screen says so. The plan is then printed at exit, with exit code 1. The file isn't watched between changes, so one that's replaced or deleted after the last change stays that way.
- The descriptions' file is replaced at each `w`. A control character in a name is written there as �.
- Undo goes back to the start of this run. A run of arrow steps with one line is undone as one change.

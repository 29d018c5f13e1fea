# Notes

## Open questions
- **Does frontage on two roads add up?** The spec calls frontage a lot's "length along a road". The program takes that literally, and checks the longest frontage on any one road, so a corner lot can't pass on two short sides. The descriptions list the frontage on each road.
- **What is the closure tolerance?** The spec gives none. It starts at 1 part in 10,000 of the perimeter, and the analyst can change it.
- **Who owns a road that crosses the parcel?** Its right-of-way stays in the lots, so that they still add up to the parent, and it isn't usable area.
- **Are curves needed?** The spec speaks only of bearings and distances, so every course is straight.

## Rules that must always hold
1. The lot areas that I report add up exactly to the parent's, in whole square feet, and none is a square foot or more away from its true area.
2. A lot that touches a road only at a corner has no frontage.
3. An outline that doesn't close within my tolerance is never corrected, measured or divided. When a smaller gap is adjusted away, I'm told.
4. No lot passes unless it meets both of my minimums, and no wetland or road is counted as usable.
5. A line that I send to a target area stops at exactly that area, or else stays where it was and tells me why.
6. A new description, followed on the ground, gives the lot that I saw.
7. My work isn't lost, and a file that can't be read isn't overwritten.

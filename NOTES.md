# Notes

## Open questions about the spec
- **By what angles may a court turn?** Only by quarter turns here, which keep every measurement
  exact and square to the walls. A court that would only fit diagonally is refused.
- **Are two courts ever in use at once?** Not here, so courts and margins overlap freely, and two
  equal courts land on top of each other. A row of badminton courts is described as one court.
- **What if a line can't be kept from lying partly on top of another?** The higher priority is
  painted, the other is left out there, and the summary names the place. The plan isn't refused.

## Rules that must always hold
1. Every court keeps its exact dimensions.
2. Every court's safety margin stays inside the walls. If a court can't fit, there's no plan.
3. At every crossing the higher-priority line runs unbroken, and no color is painted over another.
4. A shared stretch of line is painted in one color and counted only once.
5. No line goes missing: each part of it is painted, shared, or broken for a higher priority.
6. The plan, the taping sheets and the length to paint all describe the same paint.

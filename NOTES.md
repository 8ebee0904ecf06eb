# Notes

## Open questions
- Does size count as part of a "shape"? We say no. Every choice is drawn equally wide, so a larger
  or smaller copy of the cut is never offered as a wrong choice.
- Is an upright cut "slanted"? We say no. Slant is the angle from level or from upright, whichever
  is nearer, with the solid standing as it's drawn.

## Rules that must always hold
1. Exactly one choice has the shape of the true cut, however it's turned or flipped, and the key
   names that one.
2. I never have to pick between two choices that look alike.
3. The cut has one side for each face that the sheet crosses.
4. The sheet never grazes a corner, and no side is too short to see.
5. A slanted cut is never graded easy, and more slant never earns an easier grade.
6. The same seed and options give me the same quiz and the same key.

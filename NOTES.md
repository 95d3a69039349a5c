# Notes

## Open questions
- The spec doesn't say how much of him a shadow has to cover. He counts as in shade when the point
  where he touches the ground is, since no lamppost could cover the rest.
- "White pen on blue paper" and "all pen strokes" pull apart on a screen. The blue is the SVG's CSS
  background and not a shape, so a plotter draws nothing for it, and a few viewers won't show it.

## Rules that must always hold
1. No line is lost or invented. At every stop, the line in his body plus the trail so far is the line
   that he left home with, both in the printed schedule and when the strokes are measured.
2. He shrinks only in sunlight, and he never grows. No meltwater lies in a shadow that sheltered him.
3. Every shadow agrees with the same sun.
4. A plotter can draw all of it: nothing but unfilled strokes, lettering included, all on the paper.
5. Something arrives.
6. The same seed and weather give the same drawing.

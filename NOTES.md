# Notes

## Rules that must always hold
1. No line is lost or invented. At every stop, the line in his body plus the trail so far is the
   2000 mm that he left home with: in the printed schedule, in the strokes of the plain sheet, and
   over all the pieces of a plot. Only the three spirals are his body, and not what he wears or carries.
2. He shrinks only in sunlight, and he never grows. No meltwater lies in a shadow that sheltered him,
   or in the shadow of anything that he dropped.
3. Every shadow agrees with the same sun, and so does the lettered bearing. Turned clockwise from the
   drawn north arrow, it points directly away from the test stick's shadow, to the nearest degree.
4. A plotter can draw all of it: nothing but unfilled strokes, lettering included, all on the paper.
   The blue is the SVG's CSS background, and not a shape.
5. Something arrives. His base or his middle may melt away altogether, but never his head.
6. The same seed and weather give the same drawing.
7. A dropped thing's figure, the length of its arrows and its straight distance from his face agree.
   That's measured from its middle, not counting any pigeon, to his face at the first stop without it.
8. No annotation rubs out part of a sign, and no leader strikes through one. Lettering and leaders
   keep 0.5 mm from the smallest level box around each line of a sign's visible letters. A dimension's
   own lines may cross a sign, even where one runs on past an arrowhead to the figure. He may stand in
   front of a sign, and lettering may rub out other furniture.
9. Put back together, the pieces of `--plot` are the plain sheet. Trim marks aside, every bit of every
   stroke is on exactly one piece, within 0.002 mm of its place, with its own pen, and there's no more.
10. A walk's pieces together take at most 32 m of pen-up travel at any size, counting the way to and
    from the trim marks. Strokes are never joined to save travel, and they're divided only at cuts.
11. After `--plot`, whatever has one of the four pieces' names, even a folder or a broken link, was
    saved by that run or is named on standard error. A leftover is never opened, changed or removed.
12. `--shortest` only takes away whole strokes. Every stroke that stays has the same points and the
    same pen, and none is added. The rules above hold at any setting.

## Other rules
### The walk
- Every walk has the lamppost, the ladder, the van, the runaway head and the dropped carrot. The other
  shelters are drawn from a catalogue. About one walk in five loses the hat and arrives under a pigeon.
- No part of a lost hat lies within 20 mm straight above any of his spirals, at any stop, or within
  about 2 mm of that space. It's dropped elsewhere beside its leg, or else the seed takes another street.
- He's in shade when the point where he touches the ground is. There he leaves no trail, and his route
  is a dashed line that isn't counted.
- He doesn't melt on a sunny stretch that stays within 0.6 mm of a shadow, since no trail would fit.
- The van is drawn twice. Its shadow where it was parked is dashed, and stops sheltering him when it
  leaves, so the scribble may cross it.
- His own shadow is drawn where he stands in the sun. It's no shelter, so the trail may cross it too.

### The annotations
- Lettering never lies on his spirals or his trail, though a dimension line or a leader may cross them.
- No leader or dimension goes behind another's lettering, even if that takes a long leader. A
  dimension's own figure may interrupt its extension lines.
- No seed may stop drawing for want of room, so lettering never takes a dimension's last place.
- A dropped thing's arrows are parallel to the line from it to his face, the extension lines are square
  to them, and the lettering is level. HEAD LEADS BY is measured across the sheet, and HT upright.
- Dimensions are in whole millimetres of street, at 1:25. The schedule is in millimetres of ink.
- North is down the page. Its arrow in the SUN panel is at least 8 mm long, with an upright N at its
  tip. It keeps 1 mm from all else there, frame included, and looks like neither the stick nor its ray.

### `--plot`
- It takes only the extension `.svg` off `--out`, so `--out walk.v2` saves walk.v2-1.svg. It makes no
  folder.
- Cuts go by the plain sheet as it's written, to 0.001 mm. A stroke that only touches a cut stays
  whole. If a part of one lies along a cut, just that part goes to the piece left of it or above it.
- A piece has no group for a body or a trail that it has none of, even at `a2`.
- If a piece's name can't be looked at, as when access is denied, standard error says so in place of
  a leftover's warning, and the exit status is the same.
- If its lines can't be printed, it exits with 141 for a closed pipe, and otherwise 101.

### `--shortest`
- It measures a stroke by its points as they're written, and a half rounds up, so 0.495 mm stays at
  0.5. MM itself isn't rounded, so 0.50 mm goes at 0.501.
- It spares nothing but his line and the group `lettering`. Signs count as furniture, and the key's
  samples lose their dashes as the street does.

# Notes

## Open questions
None.

## Rules that must always hold
1. No line is lost or invented. At every stop, the line in his body plus the trail so far is the line
   that he left home with, both in the printed schedule and when the strokes are measured.
2. He shrinks only in sunlight, and he never grows. No meltwater lies in a shadow that sheltered him,
   or in the shadow of anything that he dropped.
3. Every shadow agrees with the same sun.
4. A plotter can draw all of it: nothing but unfilled strokes, lettering included, all on the paper.
5. Something arrives.
6. The same seed and weather give the same drawing.
7. A dropped thing's figure, the length of its arrows and its straight distance from his face agree.
8. The lettered bearing, turned clockwise from the drawn north arrow, points directly away from the
   test stick's shadow, to the nearest degree.
9. Put back together, the pieces of `--plot` are the plain sheet. Trim marks aside, every bit of every
   stroke is on exactly one piece, within 0.002 mm of its place, with its own pen, and there's no more.
10. Measured over all the pieces, his body at each stop plus the trail so far is still 2000 mm.
11. A walk's pieces together take at most 32 m of pen-up travel, at any size. Strokes are never joined
    to save travel, and they're divided only at cuts.
12. `--shortest` only takes away whole strokes. Every stroke that stays has the same points and the
    same pen, and none is added. Rules 1 to 11 hold at any setting.
13. After `--plot`, every file that has one of the four pieces' names was saved by that run, or is named
    on standard error. A leftover is never opened, changed or removed.
14. No annotation rubs out part of a sign, and no leader strikes through one.

## Other rules
- Every walk has the lamppost, the ladder, the van, the runaway head and the dropped carrot. The other
  shelters are drawn from a catalogue. About one walk in five loses the hat and arrives under a pigeon.
- No part of a lost hat lies within 20 mm straight above any of his spirals, at any stop, or within
  about 2 mm of that space. It's dropped elsewhere beside its leg, or else the seed takes another street.
- Only the three spirals are his line. His hat, coal, twigs, carrot and briefcase aren't counted.
- He's in shade when the point where he touches the ground is.
- He doesn't melt on a sunny stretch that stays within 0.6 mm of a shadow, since no trail would fit.
- His base or his middle may melt away altogether. His head always arrives.
- In shade he leaves no trail, and his route is a dashed line that isn't counted.
- The van is drawn twice. Its shadow where it was parked is dashed, and stops sheltering him when it
  leaves, so the scribble may cross it.
- His own shadow is drawn where he stands in the sun. It's no shelter, so the trail may cross it too.
- Lettering never lies on his spirals or his trail, though a dimension line or a leader may cross them.
- No leader or dimension goes behind another's lettering, even if that takes a long leader. A
  dimension's own figure may interrupt its extension lines.
- Lettering and leaders keep 0.5 mm from the smallest level box around each line of a sign's visible
  letters. He may stand in front of a sign, and lettering may rub out furniture that isn't a sign.
- A dimension's own arrows and extension lines may cross a sign. So may its line where that runs on past
  an arrowhead to the figure, as in `--seed 28 --weather mild`, since that has no head and isn't a leader.
- A dropped thing is measured from its middle, not counting any pigeon, to his face at the first stop
  without it. The arrows are parallel to that line, the extension lines are square to them, and the
  lettering is level. HEAD LEADS BY is measured across the sheet, and HT upright.
- No seed may stop drawing for want of room, so lettering never takes a dimension's last place.
- Dimensions are in whole millimetres of street, at 1:25. The schedule is in millimetres of ink.
- The blue is the SVG's CSS background and not a shape, so a plotter doesn't draw it.
- North is down the page. Its arrow in the SUN panel is at least 8 mm long, with an upright N at its
  tip. It keeps 1 mm from all else there, frame included, and looks like neither the stick nor its ray.
- `--plot` takes only the extension `.svg` off `--out`, so `--out walk.v2` saves walk.v2-1.svg. It
  makes no folder.
- Cuts go by the plain sheet as it's written, to 0.001 mm. A stroke that only touches a cut stays
  whole. If a part of one lies along a cut, just that part goes to the piece left of it or above it.
- A piece has no group for a body or a trail that it has none of, even at `a2`.
- Travel to and from the trim marks counts toward the 32 m.
- Anything with a piece's name counts as a leftover, even a folder or a broken link. If a name can't be
  looked at, as when access is denied, standard error says so instead, and the exit status is the same.
- If the lines of `--plot` can't be printed, it exits with 141 for a closed pipe, and otherwise 101.
- `--shortest` measures a stroke along its points as they're written, to the nearest 0.01 mm, and a
  half rounds up, so 0.495 mm stays at 0.5. MM itself isn't rounded, so 0.50 mm goes at 0.501.
- With `--shortest`, a plain sheet's strokes keep their order, and its groups keep their ids and
  places even if they're left empty.
- `--shortest` never takes any of his spirals or trails, or of `lettering`, and it spares nothing else.
  It counts signs as furniture, and the key's samples lose their dashes as the street does.
- A cut may leave a short end at any `--shortest`, however many there are.

# The Snowman Unravels to Work

A command that draws a plotter blueprint of one snowman's disastrous walk to the office, as an A2
sheet of SVG. He's three spirals, 2000 mm of ink in all. Whatever the sun unwinds from him is the
trail behind him, so you can measure both off the drawing and they'll add up.

    stet release -o out/snowman                    # build it
    out/snowman > walk.svg                         # a new walk each time
    out/snowman --seed 9 --out walk.svg            # this walk, every time
    out/snowman --seed 7 --weather scorching --out pigeon.svg
    out/snowman --seed 9 --plot a3 --out walk.svg  # in two pieces, for an A3 plotter
    out/snowman --shortest 0.5 --out walk.svg      # without the specks

The seed picks the street, the sun and the mishaps, and is printed in the title block. The weather is
`brisk`, `mild` or `scorching`, and about a fifth, a tenth or a fortieth of him arrives. Without
`--weather`, the seed picks that too. About one seed in seven has a different street in other weather.
It exits with 2 for a bad option, and 1 if it can't save.

Open the file in a browser to see it on blue, or plot it in white on blue paper. It asks for pens of
0.18, 0.3 and 0.5 mm. Each group of strokes has an id, such as `body-4` for his spirals at stop 4 and
`trail-4` for the meltwater on the way there.

## Leaving out the specks
Hatching leaves specks where it meets an edge, and a pen makes a blot of each. `--shortest MM` leaves
out the strokes that are shorter than MM millimetres, which is a number from 0 to 2. **Use 0.5 for a
finished plot.** Larger settings suit a quick trial, but they take out dashes and parts of signs. The
parked van and its shadow start to go at 0.9, and are gone at 1. By 2, his dashed way through the shade
is all but gone too.

A stroke is measured along its length, to the nearest 0.01 mm, and one that's exactly MM long stays.
The group `lettering` is left whole. So are his spirals and trails, even a ball that has melted to
1 mm, so that he still adds up. With `--plot`, a stroke is measured before it's cut, so a cut may
still leave a short end, and the printed ink is that of the strokes that stay.

## Plotting it in pieces
`--plot SIZE` (`-p`) saves the walk at full size, in pieces that fit your plotter. It needs `--out`.
Both `--out walk.svg` and `--out walk` save walk-1.svg, walk-2.svg and so on, and replace any files
of those names.

| Size | Pieces, from 1 | Page, wide by high |
|-|-|-|
| `a2` | whole | 594 by 420 mm |
| `a3` | left, right | 297 by 420 mm |
| `a4` | top left, top right, bottom left, bottom right | 297 by 210 mm |

When saving has ended, a line for each saved piece says how much ink each pen needs for it, not
counting trim marks:

    walk-1.svg: left, fine 11.2 m, medium 17.0 m, bold 1.6 m

If a piece can't be saved, it's named on standard error and the command stops with exit 1. The
earlier pieces stay. A closed or full standard output doesn't stop the saving.

Any of pieces 1 to 4 that's there, but that this run didn't try to save, may be of another walk. It's
left as it is, and named on standard error before the lines are printed. That doesn't change the exit
status.

    snowman: walk-3.svg is left over from an earlier plot

1. **Plot** each file at 100%, with any fitting to the page turned off. It has three Inkscape layers:
   plot `1 fine` with the 0.18 mm pen, `2 medium` with the 0.3 and `3 bold` with the 0.5, and don't
   move the paper in between. The strokes are already ordered to keep the pen's travel short. At `a4`
   the trim marks come within 2 mm of the paper's edge, so check that your plotter reaches that far.
2. **Trim** each edge that meets another piece. It has a short mark just beyond each end. Lay a ruler
   through both and cut along it. At `a4` each piece has two such edges, and the first cut takes off
   one of the other's marks, so score both lines before you cut. `a2` needs no trimming.
3. **Join** the trimmed edges with no gap or overlap, so that the border and the strokes line up, and
   tape them from behind. At `a4`, join the top pair and the bottom pair, and then the two rows.

His spirals and trails keep their ids on every piece that has some of them, so he can still be
audited. The trim marks are in the group `trim`.

## What's proved
These hold for every seed and weather that gives a drawing. The proofs stop short of the ink. That a
stroke is as long as its number, lands in the right place and reaches the file is only tested.

**His line:**
- At every stop, base, middle, head and trail add up to the 2000 mm that he left home with. So do
  the numbers worked out for each column of the schedule.
- He shrinks only in sunlight. The step that melts him moves just what each sunny stretch takes from
  his body to the trail, and nothing for a shady one. Telling which stretches are sunny is only
  tested, and so is that the finished walk keeps that step's numbers.
- He sets off with all of his line, and no ball is larger than it was at the stop before.
- Something arrives. At least 25 mm of him is left at every stop, and some of that is head.

**The sun:**
- Every shadow agrees with the same sun. What's proved is that the street's one sun is used whenever
  a shadow is cast or hatched. That each shadow falls the right way, that none is missing and that
  none is drawn by other means is only tested.

**Leaving out specks:**
- The step that leaves them out only takes away whole strokes. The rest keep their points, their pen
  and their order, and every group keeps its id and its place.
- It takes nothing from `lettering`, or from a body or a trail, and no stroke that measures MM or
  more. The measuring is only tested, and so is that every other short stroke goes.

**The command:**
- One run draws no more than one walk.
- A piece's line is printed only if that piece was saved, and only when all saving and warning is over.
- A plot either tries to save each of the four pieces' names or looks for it, and warns if it finds
  one that it looked for. That those are the right names, what the warning says, and that a piece which
  can't be saved is named too, are only tested.
- Drawing a walk from its seed and weather uses no clock, file or fresh randomness.
- It does nothing to files but save them, and look whether they exist. That it saves only the files
  named above is only tested, since the limits in package.stet let it save anywhere.

## What's only tested
Most of these are tried on finished sheets from generated seeds, by reading the lettering back from
its strokes and measuring the rest. They're full sheets, except where `--shortest` is named.
- The spirals and trails are as long as the schedule says, row by row and stop by stop.
  test/measure.py measures them again in SVG files, where they add up to within 0.2 mm at every stop.
- The stretches that count as sunny are the ones outside the shadows, by a separate model of the
  shade. The van shelters him until it leaves, and he starts to melt where he waited. No meltwater
  lies in the shadow of something that he dropped.
- All hatching lies in a shadow of the sun that the test stick shows, and the lettered altitude and
  bearing are that sun's. No shadow of the furniture, either van, him or what he drops is missing,
  going by a few places in each part that are in clear view. A part too thin for the hatching to be
  sure of crossing isn't tried.
- The bearing is true when it's turned clockwise from the north arrow, which points down the page
  and is clear of all else in the sun's panel.
- He's flattened at the lamppost, and leans into a trot under the ladder. His headgear and his carrot
  are drawn while he has them, and not afterward.
- The runaway head, the carrot, a lost hat and what arrives each have dimension arrows and a true
  figure. Each stop has a numbered callout, with its own caption and a leader to him. None of those
  lines goes behind another's lettering, and each arrowhead fits on its shaft.
- No annotation's lettering takes any part of a sign, and no leader enters the box around a line of
  one. That's also tried on streets with some 70 extra signs. A dimension's own lines may cross a sign.
- A dropped thing's figure is 25 times its straight distance from his face, and its arrows are
  parallel to that line and as long.
- No part of a lost hat lies within 20 mm straight above any of his spirals.
- The title block has the true seed, weather and attendance, and its seed and weather draw the same
  file again. About as much of him arrives as is given above for that weather.
- The route has no gaps, and neither furniture nor lettering covers the trail. The furniture, what he
  wears and drops, and his dashed way through the shade are drawn wherever they're in clear view.
- The SVG holds only unfilled strokes, inside the border.
- Put back together, the pieces are the plain sheet. test/pieces.py pairs every stroke in their files
  with one of the sheet's, or with its part between cuts, to within 0.002 mm and with the same pen.
  It checks the layers, the trim marks, the empty margins and the printed ink too.
- After a plot, whatever has a piece's name was saved by it, or is untouched and named on standard
  error. That's tried at each size on every mix of old pieces and folders in the way, and by
  test/leftovers.py with real pipes that are closed or full.
- Over all the pieces, his body and the trail add up to 2000 mm at every stop, to within 0.2 mm.
- A walk's pieces take at most 32 m of travel with the pen up. It's about 22 m at `a2` and 25 m at
  `a4`, and the most in nearly 600 walks was 27.1 m.
- With `--shortest`, the file is the full sheet's with just the short strokes crossed off, which
  test/specks.py measures in exact decimals. He still adds up, the dimension arrows, the test stick
  and the north arrow stay, and the pieces rejoin to that sheet and keep within the 32 m.
- Without `--shortest`, or with 0, one walk's sheet and `a3` pieces are byte for byte what they were
  before there was such an option.

## What's checked as it runs
It isn't proved that every seed gives a drawing. If one of these failed, the program would stop with
an error and draw nothing.
- It tries another street from the same seed if the trail doesn't fit in the open, or there's nowhere
  to drop something, and gives up after 200. About two in three fit, and a test fails if that drops
  below one in three.
- There has to be room on the sheet for each callout and dimension, clear of the others' lettering
  and the signs. Lettering is only put where it leaves a place for the arrows of each dimension that's
  still to come.
- The geometry checks what it takes for granted, such as that a length is finite and a shape has area.

slow/seeds.sh draws and measures 2,000 walks, rejoins the pieces of 400, and checks what `--shortest`
leaves of 200, in several minutes.

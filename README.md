# The Snowman Unravels to Work

This command draws a blueprint of one snowman's disastrous walk to the office, as an A2 sheet of SVG
for a pen plotter. He's drawn as three spirals, with 2000 mm of ink in all. Whatever the sun unwinds
from him becomes the trail behind him, so you can measure both off the drawing and they'll add up.

## Drawing a walk
Build the program from the project's top folder, and then draw a walk:

    stet release -o out/snowman
    out/snowman --seed 9 --weather brisk --out walk.svg

Open walk.svg in a browser to see it in white on blue. Each group of strokes has an id, such as
`body-4` for his spirals at stop 4 and `trail-4` for the meltwater on the way there.

- `--seed` picks the street, the sun and the mishaps. Without it, you get a new walk each time, and
  its seed is in the title block.
- `--weather` is `brisk`, `mild` or `scorching`, in which about a fifth, a tenth or a fortieth of him
  arrives. Without it, the seed picks the weather. About one seed in seven has a different street in
  other weather.
- `--out` names the file to save. Without it, the drawing is printed.

The command exits with 2 for a bad option, and with 1 if it can't save.

## Plotting it
You need blue paper, and white pens of 0.18, 0.3 and 0.5 mm. `--plot SIZE` saves the walk at full
size, in pieces that fit your plotter, and says how much each pen draws, not counting trim marks:

    $ out/snowman --seed 9 --weather brisk --plot a3 --out walk.svg
    walk-1.svg: left, fine 11.2 m, medium 17.0 m, bold 1.6 m
    walk-2.svg: right, fine 6.8 m, medium 18.2 m, bold 3.7 m

| Size | Pieces, from 1 | Page, wide by high |
|-|-|-|
| `a2` | whole | 594 by 420 mm |
| `a3` | left, right | 297 by 420 mm |
| `a4` | top left, top right, bottom left, bottom right | 297 by 210 mm |

1. **Plot** each file at 100%, with any fitting to the page turned off. It has three Inkscape layers:
   plot `1 fine` with the 0.18 mm pen, `2 medium` with the 0.3 and `3 bold` with the 0.5, and don't
   move the paper in between. The strokes are already ordered to keep the pen's travel short. At `a4`
   the trim marks come within 2 mm of the paper's edge, so check that your plotter reaches that far.
2. **Trim** each edge that meets another piece. It has a short mark just beyond each end. Lay a ruler
   through both and cut along it. At `a4` each piece has two such edges, and the first cut takes off
   one of the other's marks, so score both lines before you cut. `a2` needs no trimming.
3. **Join** the trimmed edges with no gap or overlap, so that the border and the strokes line up, and
   tape them from behind. At `a4`, join the top pair and the bottom pair, and then the two rows.

His spirals and trails keep their ids on the pieces, and the trim marks are in the group `trim`.

### The pieces' files
`--plot` needs `--out`. Both `--out walk.svg` and `--out walk` save walk-1.svg, walk-2.svg and so on,
and replace any files of those names. If a piece can't be saved, it's named on standard error, saving
stops and the command exits with 1. The earlier pieces stay. The lines are printed when saving has
ended, so a closed or full standard output doesn't stop it.

Any of pieces 1 to 4 that's there, but that this run didn't try to save, may be of another walk. It's
left as it is, and named on standard error before the lines are printed. That doesn't change the exit
status.

    snowman: walk-3.svg is left over from an earlier plot

### Leaving out the specks
Hatching leaves specks where it meets an edge, and a pen makes a blot of each. `--shortest MM` leaves
out the strokes that are shorter than MM millimetres, which is a number from 0 to 2. **Add
`--shortest 0.5` for a finished plot.** Larger settings suit a quick trial, but they take out dashes
and parts of signs. The parked van and its shadow start to go at 0.9, and are gone at 1. By 2, his
dashed way through the shade is all but gone too.

A stroke is measured along its length, to the nearest 0.01 mm, and one that's exactly MM long stays.
The group `lettering` is left whole, and so are his spirals and trails, so that he still adds up. With
`--plot`, a stroke is measured before it's cut, so a cut may still leave a short end, and the printed
lengths are those of the strokes that stay.

## What's proved
These hold for every seed and weather that gives a drawing. The proofs stop short of the ink: that a
stroke is as long as its number, lands in the right place and reaches the file is only tested.

- **No line is lost.** At every stop, the numbers for his three balls and the trail add up to 2000 mm,
  and so do those worked out for each column of the schedule.
- **Something arrives.** He sets off whole, no ball ever grows, and at least 25 mm of him is left at
  every stop, some of it head.
- **He shrinks only in sunlight.** The step that melts him moves just what each sunny stretch takes,
  and nothing for a shady one. Telling which stretches are sunny is only tested, and so is that the
  finished walk keeps that step's numbers.
- **There's one sun.** Whenever a shadow is cast or hatched, it's by the street's own sun. That each
  falls the right way, and that none is missing or drawn by other means, is only tested.
- **`--shortest` only takes away whole strokes.** The rest keep their points, pen and order, and every
  group keeps its id and place. It takes nothing from `lettering`, a body or a trail, and no stroke
  that measures MM or more. The measuring is only tested, and so is that the other short strokes go.
- **A plot passes over no piece's name.** It tries to save each one or looks for it, and warns if it
  finds one that it looked for. A piece's line is printed only if it was saved, and only after all
  saving and warning. The names, the wording and the report of a failed save are only tested.
- **One run draws at most one walk,** and drawing it from its seed and weather uses no clock, file or
  fresh randomness.
- **It does nothing to files but save them, and look whether they exist.** Which files it saves is
  only tested, since the limits in package.stet let it save anywhere.

## What's only tested
The other rules in NOTES.md are only tested. Most of the tests draw sheets from generated seeds, read
the lettering back from its strokes, and measure the rest. They check that:
- The schedule, the title block, the dimensions and the sun's bearing agree with what's drawn.
- The shadows and the meltwater agree with a separate model of the shade. A shadow is tried at a few
  places that are in clear view, and not where it's too thin for the hatching to be sure of crossing.
- Each stop and mishap is annotated, lettering keeps off his line, lettering and leaders keep off the
  signs, and a lost hat doesn't lie just above him.
- The SVG holds only unfilled strokes, inside the border, and he adds up in it to within 0.2 mm.
- The pieces rejoin to the plain sheet to within 0.002 mm, and take at most 32 m of pen-up travel.

It isn't proved that every seed gives a drawing. As it runs, the program checks that one of the seed's
first 200 streets can be walked, that each annotation has room, and that its geometry is sound, such as
that a length is finite. If one of those failed, it would stop with an error and draw nothing.

To run the proofs and the tests:

    stet prove --thorough
    stet test --thorough --scripts

slow/seeds.sh takes several minutes more. It draws and measures 2,000 walks, rejoins the pieces of 400,
and checks what `--shortest` leaves of 200.

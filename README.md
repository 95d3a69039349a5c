# The Snowman Unravels to Work

A command that draws a plotter blueprint of one snowman's disastrous walk to the office, as an A2
sheet of SVG. He's three spirals, 2000 mm of ink in all. Whatever the sun unwinds from him is the
trail behind him, so you can measure both off the drawing and they'll add up.

    stet release -o out/snowman                    # build it
    out/snowman > walk.svg                         # a new walk each time
    out/snowman --seed 9 --out walk.svg            # this walk, every time
    out/snowman --seed 7 --weather scorching --out pigeon.svg

The seed picks the street, the sun and the mishaps, and is printed in the title block. The weather is
`brisk`, `mild` or `scorching`, and about a fifth, a tenth or a fortieth of him arrives. Without
`--weather`, the seed picks that too. About one seed in ten has a different street in other weather.
It exits with 2 for a bad option, and 1 if it can't save.

Open the file in a browser to see it on blue, or plot it in white on blue paper. It asks for pens of
0.18, 0.3 and 0.5 mm. Each group of strokes has an id, such as `body-4` for his spirals at stop 4 and
`trail-4` for the meltwater on the way there.

## What's proved
These hold for every seed and weather that gives a drawing. They're about the numbers behind it, and
not the ink. That a stroke is as long as its number, or lands in the right place, is only tested.

**His line:**
- At every stop, base, middle, head and trail add up to the 2000 mm that he left home with. So do
  the numbers worked out for each column of the schedule.
- The trail gains exactly what the sunny stretches of his route take, and he loses nothing on a way
  that's all shade. Telling which stretches are sunny is only tested.
- He sets off with all of it, and no ball is larger than it was at the stop before.
- No walk asks for as much line as he has. At least 25 mm is left at every stop, and some of that is
  head.

**The sun:**
- Whenever a shadow is cast or hatched, for his route or anywhere on the sheet, the street's one sun
  is used. That no shadow is left out, or drawn without asking the sun, is only tested.

The compiler also checks that making a drawing from a seed and a weather uses no clock, file or fresh
randomness.

## What's only tested
Most of these are tried on finished sheets from generated seeds, by reading the lettering back from
its strokes and measuring the rest.
- The spirals and trails are as long as the schedule says, row by row and stop by stop.
  test/measure.py measures them again in SVG files, where they add up to within 0.2 mm at every stop.
- The stretches that count as sunny are the ones outside the shadows, by a separate model of the
  shade. The van shelters him until it leaves, and he starts to melt where he waited. No meltwater
  lies in the shadow of something that he dropped.
- All hatching lies in a shadow of the sun that the test stick shows, and the lettered altitude and
  bearing are that sun's. No shadow of the furniture, either van, him or what he drops is missing,
  going by a few places in each part that are in clear view. A part too thin for the hatching to be
  sure of crossing isn't tried.
- The bearing is true when it's turned clockwise from the north arrow, which points down the page
  and is clear of all else in the sun's panel.
- He's flattened at the lamppost, and leans into a trot under the ladder. His headgear and his carrot
  are drawn while he has them, and not afterward.
- The runaway head, the carrot, a lost hat and what arrives each have dimension arrows and a true
  figure. Each stop has a numbered callout, with its own caption and a leader to him. None of those
  lines goes behind another's lettering, and each arrowhead fits on its shaft.
- A dropped thing's figure is 25 times its straight distance from his face, and its arrows are
  parallel to that line and as long.
- The title block has the true seed, weather and attendance, and its seed and weather draw the same
  file again. About as much of him arrives as is given above for that weather.
- The route has no gaps, and neither furniture nor lettering covers the trail. The furniture, what he
  wears and drops, and his dashed way through the shade are drawn wherever they're in clear view.
- The SVG holds only unfilled strokes, inside the border.

## What's checked as it runs
It isn't proved that every seed gives a drawing. If one of these failed, the program would stop with
an error and draw nothing.
- It tries another street from the same seed if the trail doesn't fit in the open, and gives up after
  200. About two in three fit, and a test fails if that drops below one in three.
- There has to be room on the sheet for each callout and dimension, clear of the others' lettering.
  Lettering is only put where it leaves a place for the arrows of each dimension that's still to come.
- The geometry checks what it takes for granted, such as that a length is finite and a shape has area.

slow/seeds.sh draws and measures 2,000 walks, in a few minutes.

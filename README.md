# The Snowman Unravels to Work

A command that draws a plotter blueprint of one snowman's disastrous walk to the office, as an A2
sheet of SVG. He's three spirals, 2000 mm of ink in all. Whatever the sun unwinds from him is the
trail behind him, so you can measure both off the drawing and they'll add up.

    stet release -o out/snowman                    # build it
    out/snowman > walk.svg                         # a new walk each time
    out/snowman --seed 9 --out walk.svg            # this walk, every time
    out/snowman --seed 7 --weather scorching --out pigeon.svg

The seed picks the street, the sun and the mishaps, and is printed in the title block. The weather is
`brisk`, `mild` or `scorching`, and about a fifth, a tenth or a fortieth of him arrives. Without
`--weather`, the seed picks that too. It exits with 2 for a bad option, and 1 if it can't save.

Open the file in a browser to see it on blue, or plot it in white on blue paper. It asks for pens of
0.18, 0.3 and 0.5 mm. Each group of strokes has an id, such as `body-4` for his spirals at stop 4 and
`trail-4` for the meltwater on the way there.

## What's proved
These are about the ledger in src/ledger.stet, from which the drawing takes its lengths.
- Base, middle, head and trail always add up to the 2000 mm that he left home with, and so do the
  numbers that are handed to each column of the schedule.
- The trail gains exactly what the sunny stretches take. Shady ones change nothing, and no ball grows.
- The head always has some line left. That a walk doesn't ask for more than he has is checked on
  every call.

## What's only tested
All of the geometry is tested, on generated seeds, and none of it is proved.
- The spirals and trails are as long as the ledger says. test/measure.py measures them again in
  finished SVG files, where they add up to within 0.2 mm at every stop.
- The stretches that count as sunny are the ones outside the shadows, the route has no gaps, and
  neither furniture nor lettering covers the trail.
- A solid's shadow falls where a ray to the sun would hit it. A street has one sun, which casts them all.
- The SVG holds only unfilled strokes, inside the border, and the same options give the same file.

Each run also checks that the trail fits in the open, and tries another street from the same seed if
it doesn't. Most streets do, and the program would stop with an error after 200 that didn't.

# Reviews
The owner has answered all that these two reviews left to decide. NOTES.md and README.md have the rules.

## 2027-01-07, at cac0104
No bug found.

### Tried
- About 22,000 walks, from seeds near 10000, 20000 and 30000 in all three weathers. Every one drew.
- The tests' own checks of the schedule, route, shadows, callouts and dimensions, on 1,800 more walks
  (seeds 40000 to 40599). All held.
- A separate ruler on the files of about 1,100 walks (seeds 0 to 374). He adds up and never grows,
  nothing leaves the border, no trail crosses the shade's hatching, and nothing crosses the lettering.
- test/pieces.py on 50 new seeds and test/specks.py on 30. Six sheets by eye, with a throwaway
  rasteriser. Nothing was tried in a browser or on a plotter.
- Odd values of `--shortest` (`nan`, `-0`, `1e-1`, `0,5`, empty) and of `--seed`. Odd names for `--out`:
  a folder, `.svg`, `w.svg.svg`, a newline, bytes that aren't UTF-8, and links. A full disk, a save
  cut short, which left the old file whole, and two plots to one name at once.

### For the owner to decide
README.md or NOTES.md allows each of these, but they could spoil a plot.
1. **Pieces of two walks can end up side by side, with no warning.** After
   `--seed 1 --plot a4 --out walk.svg`, run `--seed 2 --plot a3 --out walk.svg`. It exits with 0, and
   walk-3.svg and walk-4.svg are still seed 1's. Worse, `--seed 2 --plot a4 --out walk.svg | head -1`
   left the top half of seed 2 and the bottom half of seed 1, which look like a full set. Only the last
   piece shows its seed. Should it warn of older pieces, or name the seed in each?
2. **The parked van is gone at `--shortest 1`,** though README.md only says "by 2". With
   `--seed 9 --weather brisk`, `lost-shadow` keeps 688 of its 709 strokes at 0.8, 294 at 0.9 and none at
   1. He then waits in what looks like full sun, and VAN, AS ASSUMED points at nothing. It's what the
   ticket asks for. Should the warning say 0.9?
3. **A leader may strike through a sign.** With `--seed 0 --weather mild`, stop 7's caption is 187 mm
   from him and nearest to stop 9, and its leader crosses out THAW LATEST on the newspaper. NOTES.md
   allows long leaders, and only keeps them out of other annotations' lettering. Should signs count too?

## 2027-01-07, at 2f1273b
No bug found. This review looked where the one above didn't.

### Tried
- 54,000 more walks, planned and annotated by a scratch caller: 4,500 seeds from each of 600000, 700000,
  800000 and 900000, in all three weathers. None gave up. No figure of him touches another or leaves the
  street, and his dashed way never goes behind anything. He still has three balls when he's overtaken or
  misassembled, and no lettering lies on his line.
- Chromium, on six sheets, five of them the worst cases of that search, and on a set of `a4` pieces. They
  show white on blue, and the pieces line up. Still nothing on a plotter.
- `--plot` and `--shortest` together, at mixed sizes and settings, on 830 walks from seed 550000, measured
  from the files. The printed ink was true, and he added up to within 0.02 mm. The most travel was 26.4 m,
  or 29.4 m if each pen also goes home at the end.
- README.md's `stet release` in a clean clone. It passes, and draws the same bytes as `stet build` on 60 seeds.
- Repeated, joined, shortened and upper-case options. For `--out`: `-`, `.`, `..` in a path, spaces, the
  longest name, a named pipe, and an old piece with mode 600, which it kept. A closed standard output.

### For the owner to decide
1. **At `a4`, `--shortest 0.5` still leaves about 33 specks along the joins.** With
   `--seed 550363 --weather scorching --shortest 0.5 --plot a4 --out walk.svg`, 58 strokes under 0.5 mm end
   at a cut. The ticket asks for strokes to be measured whole, and README.md mentions "a short end", but
   each may be a blot. Is that many acceptable on a finished plot?
2. **Lettering may rub out part of a sign.** With `--seed 77001 --weather scorching`, CARROT TO FACE takes
   the tops off POST's first two letters, which leaves two scraps and ST. Lettering takes some of the
   furniture on about one sheet in three. Should it keep off signs, as it keeps off his line?
3. **A lost hat may seem to be still on his head.** With `--seed 800248 --weather scorching`, it lies upside
   down about 3 mm straight above him at stop 11, labelled HAT TO HEAD 308. The figure is true. On 16 of the
   10,612 walks that lost the hat, it lay within 3 mm of his upright. Should it keep clear of that spot?
4. **Other weather changes the street for about one seed in seven,** or 15% of these 18,000, going by
   whether the sun differs among the three weathers. README.md says about one in ten. Should it say seven?

# Reviews

## 2027-01-07, at cac0104
No bug found.

### Tried
- About 22,000 walks, from seeds near 10000, 20000 and 30000 in all three weathers. Every one drew.
- The tests' own checks of the schedule, route, shadows, callouts and dimensions, on 1,800 more walks
  (seeds 40000 to 40599). All held.
- A separate ruler on the files of about 1,100 walks (seeds 0 to 374). He adds up and never grows,
  nothing leaves the border, no trail crosses the shade's hatching, and nothing crosses the lettering.
- test/pieces.py on 50 new seeds and test/specks.py on 30. Six sheets by eye, with a throwaway
  rasteriser. Nothing was tried in a browser or on a plotter.
- Odd values of `--shortest` (`nan`, `-0`, `1e-1`, `0,5`, empty) and of `--seed`. Odd names for `--out`:
  a folder, `.svg`, `w.svg.svg`, a newline, bytes that aren't UTF-8, and links. A full disk, a save
  cut short, which left the old file whole, and two plots to one name at once.

### For the owner to decide
README.md or NOTES.md allows each of these, but they could spoil a plot.
1. **Pieces of two walks can end up side by side, with no warning.** After
   `--seed 1 --plot a4 --out walk.svg`, run `--seed 2 --plot a3 --out walk.svg`. It exits with 0, and
   walk-3.svg and walk-4.svg are still seed 1's. Worse, `--seed 2 --plot a4 --out walk.svg | head -1`
   left the top half of seed 2 and the bottom half of seed 1, which look like a full set. Only the last
   piece shows its seed. Should it warn of older pieces, or name the seed in each?
2. **The parked van is gone at `--shortest 1`,** though README.md only says "by 2". With
   `--seed 9 --weather brisk`, `lost-shadow` keeps 688 of its 709 strokes at 0.8, 294 at 0.9 and none at
   1. He then waits in what looks like full sun, and VAN, AS ASSUMED points at nothing. It's what the
   ticket asks for. Should the warning say 0.9?
3. **A leader may strike through a sign.** With `--seed 0 --weather mild`, stop 7's caption is 187 mm
   from him and nearest to stop 9, and its leader crosses out THAW LATEST on the newspaper. NOTES.md
   allows long leaders, and only keeps them out of other annotations' lettering. Should signs count too?

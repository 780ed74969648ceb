# Notes

## Open questions
- **What are the lab's limits?** SPEC.md names none. They're options, and their defaults are
  plausible values, not those of any standard.
- **How does a door opening show in the log?** SPEC.md logs only power and temperatures. So a quick
  rise of any shelf counts as one, and so does a `door` column if there is one. Without that column,
  an opening too brief to warm a shelf can't be seen.
- **Should the daily figure include defrosts?** It doesn't: it's the window's mean power over 24
  hours, and the output says so. Standards such as IEC 62552 add a share for defrosting.
- **May the window hold recovery?** SPEC.md doesn't list it among what's kept out. It's kept out, as
  part of the defrost.

## Rules that must always hold
1. The measuring window is a whole number of complete cycles, from one compressor start to another.
2. The window holds no defrost, recovery, door opening or missing data.
3. A brief power spike never counts as a new cycle.
4. The window meets all of the lab's limits, and no longer run of cycles does.
5. If no window is stable enough, no energy figure is printed or drawn. If one is, it's found.
6. The daily energy is what the window used, scaled to 24 hours.

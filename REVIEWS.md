# Reviews

## 2027-01-09, at ba62477

**No bug found.** I tried the built page in Chromium, by mouse, keyboard and touch:

- 25 generated pairs of 50-shot scenes, many at the limits, with six versions in another order. Each
  pair was merged by "Add its shots", slid by "Slide all" and undone. All 37,500 lines of the CSVs
  matched a separate model in exact fractions: crops, scales, bars, stretch, flags and zoom limit.
- Adding twice, by a double click, straight from a field, from an open menu that another tab had
  changed, and past 100 shots. Undo, Redo, reloads, stills, and Back after a link or another site.
- Two tabs, with a change during a drag or a half-typed entry. Odd names, on the page and in the CSV.
- Storage that's full or blocked, and up to 2,000 earlier scenes. The slowest step took about a second.

I didn't try another browser, FFmpeg, a spreadsheet or the cameras' sizes.

### For the owner to decide

I saw each of these. None breaks the spec or README.md, but each could hurt a user. The worst is first.

1. **With full storage, the warning comes once, and making room doesn't save the scene.** With 144
   earlier scenes filling it, "Add its shots" took 10 shots to 30, and the page said that it couldn't
   save. I dismissed that, set the zoom, added a shot and pressed "Slide all", with no more warning.
   Then I removed an earlier scene to make room, and reloaded. Only the first 10 shots were there.
   Should it save as soon as there's room, and show that it's unsaved until then?
2. **Holding an arrow key uses up Undo.** Undo keeps 200 steps, which README.md doesn't say, and each
   repeat of a key is a step. I removed a shot, and then held Right on a crop for 210 repeats, which is
   some seven seconds. Undo could no longer bring the shot back. Should a held key be one step?
3. **Two renamed versions of one size can swap framings, with no warning.** The entry had Vertical and
   Story, both 1080 × 1920, with lefts of 2316 and 1316. Mine were Stories and Vertical 9:16, in that
   order. Stories got 2316 and Vertical 9:16 got 1316, and the notice said only "Added 1 shot." That's
   README.md's rule. Should the notice say which version became which?
4. **An added shot can gain flags,** though the ticket says that it has the same ones. A shot with just
   Widescreen and Square read "Nothing cut or enlarged". Added to the sample, it read "Cuts the region:
   Vertical" and "Enlarged: Vertical". This is the second question in README.md.
5. **One extra version keeps a colleague's whole half out.** An entry with the sample's versions and a
   UHD one is refused until I add UHD by hand, and so is one with another ratio. The ticket's only
   refusal is for more than 100 shots. This is the first question in README.md.
6. **A link with one character changed can open with other figures.** One such change took the zoom
   from 100% to 200%, with the usual notice. README.md names this gap.
7. **The CSV doesn't guard a name that looks like a date.** Shots named MAR1 and Sep 2 are written
   with no `'`, though 1-2 and 12E2 get one. Stet's guide says that a spreadsheet reads a name like
   MAR1 as a date.

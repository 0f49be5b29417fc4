# Reviews

## 2027-01-09, at ba62477

**No bug found.** I tried the built page in Chromium, by mouse, keyboard and touch:

- 25 generated pairs of 50-shot scenes, many at the limits, with six versions in another order. Each
  pair was merged by "Add its shots", slid by "Slide all" and undone. All 37,500 lines of the CSVs
  matched a separate model in exact fractions: crops, scales, bars, stretch, flags and zoom limit.
- Adding twice, by a double click, straight from a field, from an open menu that another tab had
  changed, and past 100 shots. Undo, Redo, reloads, stills, and Back after a link or another site.
- Two tabs, with a change during a drag or a half-typed entry. Odd names, on the page and in the CSV.
- Storage that's full or blocked, and up to 2,000 earlier scenes. The slowest step took about a second.

I didn't try another browser, FFmpeg, a spreadsheet or the cameras' sizes.

### For the owner to decide

I saw each of these. None breaks the spec or README.md, but each could hurt a user. The worst is first.

1. **With full storage, the warning comes once, and making room doesn't save the scene.** With 144
   earlier scenes filling it, "Add its shots" took 10 shots to 30, and the page said that it couldn't
   save. I dismissed that, set the zoom, added a shot and pressed "Slide all", with no more warning.
   Then I removed an earlier scene to make room, and reloaded. Only the first 10 shots were there.
   Should it save as soon as there's room, and show that it's unsaved until then?
2. **Holding an arrow key uses up Undo.** Undo keeps 200 steps, which README.md doesn't say, and each
   repeat of a key is a step. I removed a shot, and then held Right on a crop for 210 repeats, which is
   some seven seconds. Undo could no longer bring the shot back. Should a held key be one step?
3. **Two renamed versions of one size can swap framings, with no warning.** The entry had Vertical and
   Story, both 1080 × 1920, with lefts of 2316 and 1316. Mine were Stories and Vertical 9:16, in that
   order. Stories got 2316 and Vertical 9:16 got 1316, and the notice said only "Added 1 shot." That's
   README.md's rule. Should the notice say which version became which?
4. **An added shot can gain flags,** though the ticket says that it has the same ones. A shot with just
   Widescreen and Square read "Nothing cut or enlarged". Added to the sample, it read "Cuts the region:
   Vertical" and "Enlarged: Vertical". This is the second question in README.md.
5. **One extra version keeps a colleague's whole half out.** An entry with the sample's versions and a
   UHD one is refused until I add UHD by hand, and so is one with another ratio. The ticket's only
   refusal is for more than 100 shots. This is the first question in README.md.
6. **A link with one character changed can open with other figures.** One such change took the zoom
   from 100% to 200%, with the usual notice. README.md names this gap.
7. **The CSV doesn't guard a name that looks like a date.** Shots named MAR1 and Sep 2 are written
   with no `'`, though 1-2 and 12E2 get one. Stet's guide says that a spreadsheet reads a name like
   MAR1 as a date.

## 2027-01-09, at 16b506b

**One bug found,** in stills. It changes no figure. I tried the released site in Chromium, where the
review above didn't:

- 494 generated shots, about a third of them extreme, with 1,692 versions. The frame, the crop, the
  room to reframe, the cut, the last zoom with room for the region, the filter and the outline all
  matched a separate model in exact fractions. So did 432 presses of "Slide to keep it", 264 of "Zoom
  out to…", and the region after a new recorded width. Each crop followed a drag.
- Stills that are rotated, 12K, empty or cut short, and ones whose files change while they're in use.
- Some 50 odd ways to type a number or a ratio. Undo in a dialog, a drag, a slide and a reordering.
- A frozen tab, a browser that's closed or killed, another time zone and language, and high contrast.
- 2,139 random clicks, drags, entries and keys, with no error. At each check along the way, a new tab
  showed the same figures.

I didn't try another browser, FFmpeg, a spreadsheet or the cameras' sizes either.

### Bug

**A shot's still goes blank, with no message, once its file is overwritten, renamed or deleted.**

- **Input.** In the sample, open or drop a picture called still.png. Add a shot. Save a different
  picture over still.png, as an editor does who exports each frame under one name, and open that in
  Shot 2. Click Shot 1.
- **Right answer.** Shot 1 shows the first picture. README.md says that "a still stays with the shot
  that it was opened in, and comes back with it at an Undo".
- **What it did.** The picture is an empty box with a broken-image icon, and all three previews are
  black. There's no notice, the sample picture doesn't return, and "Remove the still" is still offered.
  The first picture is now neither on the page nor on the disk.
- **Other ways to see it.** Rename the file and add a version: the new card's preview is blank, and so
  are the rest once you leave the shot and come back. Or remove the shot, delete the file and press
  Undo: the shot comes back with a blank still. If the file is left alone, the still survives a
  visit to another shot.

### For the owner to decide

I saw each of these. None breaks the spec or README.md, but each could hurt a user. The worst is first.

1. **A click that slips one pixel reframes a version.** After "Slide to keep it", Vertical's left was
   1882. I clicked its ruler to select it, in a window 1500 wide, and slipped one pixel to the left.
   It went to 1876 and cut the region. At a phone's width, a tap that slipped two pixels moved it by 26.
   A move that cuts nothing brings no flag, and goes into the CSV. The list of shots already ignores
   such a slip. Should the picture?
2. **A double click on the shot's bin removes two shots, but only in a longer scene.** Scenes of 6 and
   12 shots went to 4 and 10, with no notice, though those of 2 to 5 lost just one. Undo is the only
   way back, and it ends at a reload or at any change in another tab. Should a removal have a notice?
3. **Correcting a recorded size doesn't bring the framing back.** After "Slide to keep it", I entered a
   width of 460 and then 4608 again. The region grew from 880 wide to 892, Square moved from 1756 to
   1746, and Vertical moved from 1882 to 1874 and cut the region. Going down the list of cameras by the
   arrow keys, and back up, did much the same. Each step keeps README.md's "to within a pixel", but
   the roundings add up. Should going back to a size restore what it had?
4. **A crash can lose the last changes, with no notice.** Killed one second after two changes and a
   Start over, the browser came back with none of them. After ten seconds, or a normal exit, it had
   them all. Stet's guide says that up to a minute can go, and README.md doesn't mention it.
5. **In high contrast with a light theme, the open shot's name can't be seen in the list,** and nor can
   the gauge's bars or its marks for the region. I saw this with Chromium's emulated forced colors.

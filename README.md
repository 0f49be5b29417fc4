# One Picture, Many Frames

This page is a framing calculator for a finishing editor who has to deliver the same shots in several
shapes, such as widescreen, square and vertical. It takes each shot of a scene through unsqueezing,
cropping and scaling, and gives every crop, scale factor and black bar to the pixel. It flags a version
that cuts what must stay visible, and finds how far you can zoom before one has to invent pixels. It
runs in the browser, with no server.

## Framing a shot

Start the page with this command, which needs Stet and Node 22.15 or later. Then open
http://127.0.0.1:8080.

    stet run --watch

The page opens with a sample shot. If you've used it before, **Start over** brings the sample back.

1. Look at Vertical. Its card says "Cuts the region by 248 px on the right", and the delivery sheet
   gives its crop as 1338 × 3164, with its left and top at 1634, 0.
2. Press **Slide to keep it**. The card now says "Keeps the region".
3. Under "The working", press **Copy**. You now have this filter for FFmpeg:

       crop=1338:3164:1882:0:exact=1,scale=1080:1920,setsar=1,pad=1080:1920:0:0

Take these steps for your own footage.

1. Enter the **recorded size** first, and then the **lens squeeze** and the **intended frame**. A frame
   of less than 100% leaves room to reframe. You can open or drop a still in place of the sample picture.
2. Drag the **white box** over the region that must stay visible, or type its place.
3. Set up a **card** for each version. Its pencil sets the name, the delivery size and the pixel
   multiple. The selected one can take bars, or open up to the whole recording.
4. Drag an **outline**, or its ruler under the picture, to reframe that version. Its card previews the
   result, and flags what's wrong.
5. Set the **zoom**. The gauge shows how far each version can go before it has to invent pixels.
6. Press **Add a shot** for the next one in the scene, or add an earlier scene's shots.
7. Read **the working** and copy its filter, download the CSV, or copy a link.

## What's proved, and what's only tested

**The calculations are proved,** for every shot and version that the page accepts. That covers the
crops, bars, scale factors and stretch, the zoom limit, and the flag on a version that cuts the region.
It also covers what a drag, a rescue or a change to the list of shots does to the figures. Each part of
[the rules](#the-rules) ends by saying exactly what's proved there. Any other rule is only tested.

It's also proved that working out a crop, its bars, its stretch or the zoom limit never stops with an
internal error, such as an overflow. Nor does a rescue, a drag or a new recorded size. For anything
else, such as adding shots, that's only tested, and the proved rules hold whenever it finishes.

**The limits on a scene are checked as the page runs.** A link or a save that breaks them is refused
whole. Each change is checked for the number of shots and of versions, for a color that two versions
share, and for shots' names that are untrimmed or identical.

**The page around the calculations is only tested.** No proof says that a control asks for the right
calculation, or that its answer is worded, drawn and saved correctly. These are the main tests.

- The sheet, the CSV, the filter and the working are read back from their text, on generated shots both
  usual and extreme, and have to match the proved figures. The wording of the flags and of the zoom's
  verdict is tested too.
- Eleven shots, three of them at the limits, are opened in Chromium and read back from the page. They
  also go through a link, a reload and the clipboard.
- Changes to a scene, "Slide all" and "Add its shots" are compared with plain models, on generated
  scenes. A scene of 100 shots is built, downloaded, reloaded and linked to.
- Generated drags and held keys are tried on each kind of control that takes them. Drags, double clicks
  and clicks straight from a field are tried by mouse and by finger, the last at widths from 360 to 1920.
- Undo and saving are tried with two tabs, and with storage that's damaged, full or from an older page.
  Two scripts use Chromium's real limit on storage, and stills whose real files change.

## The rules

### The figures

- A side has 16 to 20,000 pixels, and a squeeze is 0.5 to 3, with two decimals. A frame is from 1:5 to
  5:1. Its terms can have three decimals, if they reduce to whole numbers of up to 20,000.
- Crops and the region are in recorded pixels, from the top left, and delivered pixels are square. The
  footage is scaled once, so the scale across includes the squeeze.
- A version is enlarged, and invents pixels, if its picture has more of them than were recorded for it,
  in either direction. Unsqueezing counts, so with an anamorphic lens the width sets the limit.
- Each version is moved by itself, and one zoom applies to all. Zooming out stops at the edge of the
  recording, for each version, and adds no bars.
- A delivery size that isn't a multiple is refused, and the two nearest are suggested.
- "Whole frame, with bars" keeps the shape of the rounded frame, so at 100% it's just that frame, and a
  zoomed one is rounded twice. On usual cameras that adds up to 0.16% of stretch with a multiple of 2,
  and 1% with 16. Once it's opened up, it goes by the ratio itself.
- 2.39:1 doesn't quite fill DCI Scope, since 2048 × 858 is 2.387:1. The whole frame comes out 856 high,
  with a bar of 2 below it. "Fills the screen" is the way to fill it.

These are **proved**, in [plan.stet](site/src/plan.stet) and [zoom_limit.stet](site/src/zoom_limit.stet).

- Picture and bars add up exactly to the delivery size. The picture and each bar are multiples of the
  number that the version requires. If opposite bars can't be equal, the bottom or right one is larger
  by one multiple.
- A crop stays inside the recorded image, with its edges on the shot's multiple.
- The frame, each crop and each picture have the shape and size that you asked for. Each side is the
  nearest multiple that fits. Unless it's opened up, a crop is measured from the frame as rounded.
- The frame is centered, and a crop is as far from the center as you moved it, unless an edge stops
  it. Places are rounded down to the multiple.
- Zooming out never loses a pixel that a version had, and the frame's size makes no difference to a
  version that's opened up.
- Any stretch between the unsqueezed crop and the picture is stated, in the right direction, and
  rounded up to a thousandth of a percent. There's said to be none only when there's exactly none.
- A scale factor is right to four decimals, and is over 1 just when it enlarges.
- The zoom limit is exact. At any zoom from 50% to 400%, in tenths of a percent, some version is
  enlarged if and only if that zoom is past the limit. The same goes for each version's own limit.
- The room to reframe reaches each edge of the recording, to within one multiple, and no further.

### The protected region

A cut is how far the region sticks out past the crop's edge. A card words a miss differently, as
"Misses the whole region", but the sheet and the CSV say "Cuts the region" for both.

These are **proved**, in the same files and [lone_shot.stet](site/src/lone_shot.stet).

- While a region is protected, a version is flagged if and only if it loses a pixel of that region.
  The cut on each side is exact.
- A version misses the whole region if and only if it has no pixel of it, and it's then flagged too.
- The room that's given for "Keeping the region" is exactly as far as the crop can move and keep it.
- The last zoom that has room for the region is exact, as the zoom limit is.
- A rescue ("Slide to keep it" or "Zoom out to…") is found whenever some zoom and move would do. It
  clears the flag, with the least zooming out and then the smallest move. It changes nothing else,
  and never makes another version cut the region or invent pixels.

### Dragging and typing

- A press on an outline, a ruler, the white box or its corner is a click until the pointer is 4 screen
  pixels from where it went down, or 8 for a finger. A click moves nothing, and is no step of Undo.
  From there on it's a drag, which is measured from the press even if it comes back nearer.
- Escape abandons a drag. The arrow keys move by one multiple, or by twenty with Shift.
- A field takes effect at Enter or when you leave it, and not as you type. One click straight from it
  takes the entry, and then does that button's job with the new figures, unless the entry removes or
  disables the button. So what you copy or download has the figures that the page then shows.

These are **proved**, in [dragging.stet](site/src/dragging.stet) and lone_shot.stet.

- A crop, the region or its corner moves by the recorded pixels that it's dragged, as far as the edges
  and a crop's multiple allow, and nothing else changes.
- If zooming out pushes a crop against an edge, it remembers where you had moved it. Dragging or
  rescuing it sideways doesn't forget a move up or down, and the other way round.
- A new recorded size keeps the region and the moves at the same share of each side, to within a
  pixel, as if it showed the same picture. The region is rounded outward.

### The scene

- A scene has 1 to 100 shots, in order, and one to six versions. The picture, fields, gauge, cards,
  working and sheet show the open shot. The list says in words which versions cut each shot's region,
  and which are enlarged.
- Every shot shares the intended ratio and the versions, with their names, sizes, multiples and picture
  shapes. All the rest is the shot's own, including each version's move and "Open up".
- The name of a shot or a version is trimmed, and has 1 to 24 characters. Names that differ only in
  case are the same name, though a link or a save that has two such shots still opens.
- The field and buttons under the list rename, move and remove the open shot, and any shot can be
  dragged by its handle. The only shot can't be removed. A double click or tap on a bin removes one
  shot or version, and a notice names each shot that's removed.
- A click opens a shot, and so does adding it. Tab stops at the open one, and the up and down arrows,
  Home and End open the others. A reload or a link opens the first.
- Which shot is open belongs to the tab. If it goes, whether by its bin, an Undo or another tab, the
  next one opens, or the one before if it was last. A drag or a half-typed entry in it is dropped.
- "Slide all" says how many crops it slid, and how many still cut the region.
- A still stays with the shot that it was opened in, and comes back with it at an Undo. It stays as it
  was opened, whatever then happens to its file. It isn't saved, so a new shot has none, and nor has a
  scene from a link, Start over or Earlier scenes.

These are **proved**, in [scene.stet](site/src/scene.stet), [lineup.stet](site/src/lineup.stet) and
[sliding.stet](site/src/sliding.stet).

- A shot has the same figures in a scene as it would alone, and the list's flags for it are those of
  that shot alone. A version has the same picture size and bars in every shot.
- Changing a shot's own settings, or adding, renaming, moving or removing a shot, never changes another
  shot's figures. A new ratio or list of versions reaches every shot, and each keeps its own settings.
  A version that's new to a shot starts centered and not opened up.
- "Add a shot" puts a copy right after the original, named "Shot N" with the smallest N that's free. A
  shot's new name is accepted if and only if no other shot has the same name.
- A move or a removal keeps the other shots in order. The open shot stays open for as long as it's
  in the list.
- "Slide all" makes the move of "Slide to keep it" in just the crops whose cards would offer it, which
  then keep the region. It changes no other crop, and no zoom.

### What you hand on

- The CSV has a line for each version of each shot, with the shot's name first. It's for a spreadsheet,
  so it begins with a byte-order mark. A shot's or a version's name that could be taken for a formula,
  a number or a time, such as 007 or 9:16, has a `'` before it.
- A warning beside the FFmpeg filter says when it may be a line out, since `pad` may round odd sizes on
  footage with subsampled color. The warning isn't copied with the filter.
- A link from today still opens later, and one that's cut short is refused.

These are **proved**, in plan.stet and [link.stet](site/src/link.stet).

- The FFmpeg warning applies if and only if a side of the version's picture, or a bar, is odd. With a
  multiple of 2, none is.
- Any scene comes back the same from the text in its link.

### Undo and saving

- Ctrl+Z or ⌘Z undoes a change, and Undo keeps the last 200 steps. Opening a shot isn't a step, and
  undoing a move leaves the open shot open.
- A key that's held on a crop, the white box, its corner or the zoom's slider is one step, from its
  press to its release. The figures follow, and are saved, while it's held. Separate presses are
  separate steps. If another change or an Undo comes while it's held, the rest of its repeats are a new
  step.
- The scene is saved in the browser. For as long as it has changes that couldn't be saved, the page
  says **Not saved** under Undo, which can't be dismissed. Each later change tries again, and so does
  removing an earlier scene in that tab. That save is no step, and leaves Undo and Redo as they were.
- A tab that says "Not saved" keeps its own scene, whatever another tab saves. The last scene to be
  saved wins, even from such a tab.
- The sample, and any save, link or entry from before there were scenes, is a scene of one shot,
  "Shot 1". A tab that still runs that older page can't see a scene or write over one, and its later
  changes only show here until a scene has been saved.
- If the saved scene or any of the earlier scenes can't be read, a notice says which, and stays until
  you dismiss it. The sample stands in for the scene, and the rest of the list still opens. The notice
  comes back at each visit until you next change the scene or, for the list, set one aside. The damaged
  text is kept in the browser's storage, and moved to a key with "unread" in it if its own is needed.

It's **proved**, in lineup.stet, that an Undo or Redo opens a shot if it's the only one found to have
been changed or restored. Finding which shots those are is only tested.

### Earlier scenes

- A link or **Start over** replaces the whole scene in every tab, and what you had is set aside under
  **Earlier scenes**. The sample is never set aside, and the open scene is left out of the menu.
- An entry gives the local date and time at which it was set aside, to the second, unless it's from
  before the page kept times. It also gives its first shot's name and the number of shots, and then
  that shot's size, zoom and versions.
- An entry stays, in every tab, until you remove it with its bin or clear the browser's data for the
  site. A removal can't be undone.
- The list has no cap. If the browser's storage is full, which takes some thousands of shots in all,
  the page says so and keeps your scene open. If the browser saves nothing at all, the list goes with
  the page.

These are **proved**, in [earlier.stet](site/src/earlier.stet) and [app.stet](site/src/app.stet).

- Of the entries that were read from storage, the list has each scene just once, with its last time.
  The latest is first, and those with no time are last.
- Opening another scene replaces yours only after the step that sets it aside has reported success.
  That your scene really is kept, and can be read back, is only tested.
- An entry's bin removes nothing until you've confirmed. That the right entry goes, and that nothing
  else ever erases one, is only tested.

### Adding an earlier scene's shots

- **Add its shots,** on an entry under Earlier scenes, is one step of Undo, and opens the first of the
  new shots. They have no stills, nothing is set aside, and the entry stays as it is.
- If you have no version with the name of one of the entry's, that one is taken for renamed. It becomes
  the first of yours that gives the same figures and whose name the entry doesn't have.
- Nothing is added if one of the entry's versions has no place among yours, or if your ratio or version
  would change a shot's figures. Shots are never refitted to your deliveries.
- A notice gives the reason for any refusal, and says when the shots have gained a version.
- A number is added to a name as " (2)", with the end of the old name cut to fit 24 characters.

These are **proved**, in [merging.stet](site/src/merging.stet).

- All of the shots are added, at the end and in order, or else the scene stays as it was. Your own
  shots, ratio and versions never change.
- They're refused if there would be more than 100. Short of that, they're never refused when the ratio
  and the list of versions are just the same as yours.
- Each of the entry's versions becomes yours of the same name, if you have one, whatever their order
  and colors. No two become the same one.
- An added shot keeps its own settings and its frame. Each version that it had keeps its crop, scale
  factors, bars and flags. A version that only you have starts centered and not opened up, so it may
  bring a new flag.
- The shots are named in order, and none gets the same name as a shot before it. Each keeps its name if
  that's free, and otherwise gets the smallest number from 2 that's free.

## Known limits

- Stet's pages are experimental, and this one has only been tried in Chromium.
- The filter hasn't been run through FFmpeg.
- The cameras' sizes haven't been checked against their makers' documents, so compare them with your
  footage.
- Another tab's work can be replaced without warning, when a tab that said "Not saved" saves again.
- "Not saved" can stay after you undo back to the sample, if no scene was ever saved.
- A browser that crashes can lose its last saves.
- Entering another recorded size and then the old one can leave the region and the crops a little
  out. Undo is exact.
- Two renamed versions of one size are matched by their order, so "Add its shots" can swap their
  framings.
- The CSV doesn't guard names such as MAR1 or Sep 2, which a spreadsheet may take for dates.
- A link has no checksum, so about one changed character in twenty opens as another valid scene, with
  no warning. A link to 100 shots of six versions has about 75,000 characters, which some mail and chat
  programs may cut.
- Light high contrast hides the open shot's name, and the gauge's bars and marks.

## The code

The code is in site/src. Start with [scene.stet](site/src/scene.stet), whose first comment explains
the types that hold a scene. Next, [plan.stet](site/src/plan.stet) works out one version of one shot,
and [editor.stet](site/src/editor.stet) is the path that every change takes. Then
[app.stet](site/src/app.stet) leads to each panel.

The rules have no vars or views, and work out every figure in whole numbers.
[asked.stet](site/src/asked.stet) says what the claims mean by "asked for", apart from the code that
works it out.

| Part | Files |
|-|-|
| Sizes and rounding | geometry, exact, aspect |
| What's entered | scene, lone_shot, shot, version, names, earlier, entries, version_form, cameras |
| How it's changed | lineup, merging, sliding, region, dragging |
| The calculation | window, placing, bars, scaling, protection, plan, zoom_limit |
| What the claims ask of it | asked, and the lemmas in lemmas/ |
| Its wording, and links | wording, steps, sheet, link |
| State | editor, commands, store, shelf, open_shot, selection, still, sharing |
| The pointer and the keys | grabbing, held_key, click_from_field |
| Views | app, masthead, earlier_menu, shot_list, stage, footage, preview, controls, working, version_cards, version_dialog and each `_panel` |
| The tests' helpers | acting, reading, fixtures, cases, figures |

A file's tests are in it or in the .tests file of the same name. Three subjects that span files have
their own: not_saved, old_saves and add_its_shots.

    stet test --scripts  # runs the tests, and needs Chromium for those of the page
    stet prove           # proves the claims
    stet release         # writes the site to site/dist

The scripts in test/ open the built site in Chromium. `--only` doesn't find them, so run one alone like
this. It prints nothing if it passes.

    stet build
    SITE=site/tmp/site test/stills.mjs

The page uses Stet's look, data_table, sortable, code_view, undo, uploads, icons, dialog, toasts, tabs,
menus, tooltips, list_keys and shortcuts. It leaves these parts:

- **zoomable and its cropper** move a picture behind one frame, in fractions. Here several frames
  move over one picture, in whole pixels.
- **panes** would let the three columns be resized, but they have to rearrange on a small screen.
- **sortable** orders the shots but not the versions, whose order changes no figure.
- **combobox** isn't needed either. Each list of choices is short and plain, so it's a `<select>`.

# One Picture, Many Frames

A framing calculator for a finishing editor. It takes each shot of a scene through unsqueezing,
cropping and scaling to as many as six deliveries, and gives every crop, scale factor and black bar
to the pixel. It runs in the browser, with no server. It's written in Stet, whose pages are
experimental, and has only been tried in Chromium.

    stet run --watch     # serves it at http://127.0.0.1:8080, and needs Node 22.15 or later
    stet test --scripts  # runs the tests, and needs Chromium for those of the page
    stet prove           # proves the claims
    stet release         # writes the site to site/dist

## Using it

1. Enter the **recorded size**, the **lens squeeze** and the **intended frame**. A frame of less
   than 100% leaves room to reframe. You can open or drop a still in place of the sample picture.
2. Drag the **white box** over what must stay visible, or type its place.
3. Drag an **outline**, or its ruler under the picture, to reframe that version. The arrow keys move
   by one multiple, or by twenty with Shift, and Escape abandons a drag.
4. Set the **zoom**. The gauge shows how far each version can go before it has to invent pixels.
5. Each **card** previews a version and flags what's wrong. The selected one can take bars, or open
   up to the whole recording. Its pencil sets the name, the delivery size and the pixel multiple.
6. Read **the working**, copy it as an FFmpeg filter, download the CSV, or copy a link.
7. **Add a shot** for the next one in the scene, or add an earlier scene's shots.

A press on an outline, a ruler, the white box or its corner is a click until the pointer is 4 screen
pixels from where it went down, or 8 for a finger. A click moves nothing, and is no step of Undo. From
there on it's a drag, which is measured from the press even if it comes back nearer.

A field takes effect at Enter or when you leave it, and not as you type. One click straight from it
takes the entry, and then does that button's job with the new figures, unless the entry removes or
disables the button. So what you copy or download has the figures that the page then shows.

### The scene

A scene has 1 to 100 shots, in order. The picture, fields, gauge, cards, working and sheet show the
one that's open. The list says in words which versions cut each shot's region, and which are enlarged.

- **Every shot shares** the intended ratio and the versions, with their names, sizes, multiples and
  picture shapes. All the rest is the shot's own, including each version's move and "Open up". A new
  version starts centered and not opened up in every shot.
- **Add a shot** puts a copy of the open one right after it, and opens that. It's named "Shot N", with
  the smallest N that's free.
- The field and buttons under the list rename, move and remove the open shot. Any shot can also be
  dragged by its handle. A name is trimmed, has 1 to 24 characters, and differs from the others. Names
  that differ only in case are the same name. The only shot can't be removed.
- A double click or a double tap on the bin removes one shot. A notice names each one that it removes.
- A click opens a shot. Tab stops at the open one, and the up and down arrows, Home and End open the
  others.
- **Slide all** does "Slide to keep it" wherever a card would offer that, and says how many crops it
  slid and how many still cut the region. It never changes a zoom, or a crop that it can't mend.
- **The CSV** has a line for each version of each shot, with the shot's name first.
- **Which shot is open belongs to the tab,** and follows that shot as the list changes. If it goes,
  whether by its bin, an Undo or another tab, the next one opens, or the one before if it was last. A
  drag or a half-typed entry in it is dropped. A reload or a link opens the first.
- **A still** stays with the shot that it was opened in, and comes back with it at an Undo. It stays
  as it was opened, whatever then happens to its file. It isn't saved, so a new shot has none, and nor
  has a scene from a link, Start over or Earlier scenes.

### Saving

The scene is saved in the browser, and Ctrl+Z or ⌘Z undoes a change. Undo keeps the last 200 steps.
Opening a shot isn't a step, but an Undo or Redo that changes or restores just one shot opens it.
Undoing a move leaves the open shot open.

A key that's held on a crop, the white box, its corner or the zoom's slider is one step, from its press
to its release. The figures follow, and are saved, while it's held. Separate presses are separate
steps. If another change or an Undo comes while it's held, the rest of its repeats are a new step.

A link or **Start over** replaces the whole scene in every tab, and what you had is set aside under
**Earlier scenes**.

- Each entry has the local date and time at which it was set aside, to the second, with the latest
  first. One that's set aside again is listed once, with the new time. Entries from before the page
  kept times come last, with none.
- An entry gives its first shot's name and the number of shots, and then that shot's size, zoom and
  versions.
- An entry stays, in every tab, until you remove it with its bin and confirm that, or clear the
  browser's data for the site. A removal can't be undone.
- The sample is never set aside, and the scene that's open is left out of the menu.
- There's no cap. If the browser's storage is full, which takes some thousands of shots in all, the
  page says so and keeps your scene open. If the browser saves nothing at all, the list goes with the
  page.
- The sample, and any save, link or entry from before there were scenes, is a scene of one shot,
  "Shot 1". A tab that still runs that older page can't see a scene or write over one, and its later
  changes only show here until a scene has been saved.

For as long as the open scene has changes that couldn't be saved, the page says **Not saved** under
Undo. That can't be dismissed, and goes once the scene is saved. Each later change tries again, and so
does removing an earlier scene in that tab. That save is no step of Undo, and leaves Undo and Redo as
they were. Until then the tab keeps its own scene, whatever another tab saves. The last scene to be
saved wins, even from a tab that said "Not saved".

If the saved scene or any of that list can't be read, a notice says which, and stays until you dismiss
it. The sample stands in for the scene, and the rest of the list still opens. The notice comes back at
each visit until you next change the scene or, for the list, set one aside. The damaged text is
kept in the browser's storage, and moved to a key with "unread" in it if its own is needed.

### Adding an earlier scene's shots

**Add its shots,** on an entry under Earlier scenes, puts all of its shots at the end of your list, in
their order, and opens the first of them. It's one step of Undo. Nothing is set aside, and the entry
stays as it is.

- Each shot keeps its frame, crops, scale factors, bars and flags, and has no still.
- The shots are named in order. Each keeps its name if that's free, and otherwise gets " (2)" or the
  smallest higher number that's free, with the end of the old name cut to fit 24 characters.
- Your ratio, versions and shots never change. Each of the entry's versions becomes yours of the same
  name, whatever their order and colors. If you have none of that name, it's taken for renamed, and
  becomes the first of yours that gives the same figures and whose name the entry doesn't have.
- An added shot gains any version that only your scene has. That starts centered, as any new one does,
  so it may bring a flag. The notice mentions it.
- Nothing is added if there would be more than 100 shots, if one of the entry's versions has no place
  among yours, or if your ratio or version would change a shot's figures. The page says which. Shots
  are never refitted to your deliveries.

## The rules that it keeps

### Proved

These hold for every shot and version that the page accepts. They're proved of the calculations
behind the page. That a control asks for the right one, and that its answer is worded, drawn and saved
correctly, is only tested.

**The scene** ([scene.stet](site/src/scene.stet), [lineup.stet](site/src/lineup.stet) and
[sliding.stet](site/src/sliding.stet)).

- A version has the same picture size and bars in every shot of a scene.
- A shot has the same figures in a scene as it would alone, so all the rules below apply to each.
- Changing a shot's own settings, or adding, renaming, moving or removing a shot, never changes another
  shot's figures. A new ratio or list of versions reaches every shot, and each keeps its own settings.
  A version that's new to a shot is centered and not opened up.
- "Add a shot" puts a copy right after the original, with the smallest free number. A new name is
  accepted if and only if no other shot has it. A move or a removal keeps the others in order.
- The list's flags for a shot are those of that shot alone.
- "Slide all" makes the move of "Slide to keep it" in just the crops that offer it, which then keep
  the region. It changes no other crop, and no zoom. The two counts that it gives are only tested.
- Moving shots, or removing others, leaves the open shot open. Which one opens if it goes is only tested.
- An Undo or Redo opens a shot if it's the only one found to have changed. Finding which shots have
  changed is only tested.

**Adding an earlier scene's shots** ([merging.stet](site/src/merging.stet)).

- All of them are added, at the end and in order, or else the scene stays as it was. Your own shots,
  ratio and versions never change.
- An added shot keeps its own settings and its frame. Each version that it had keeps its crop, scale
  factors, bars and flags. A version that only you have starts centered and not opened up, so it may
  bring a new flag.
- Each of the entry's versions becomes yours of the same name, and no two become the same one. If you
  have none of that name, which of yours it becomes is only tested.
- The shots are refused if there would be more than 100. Short of that, they're never refused when the
  ratio and the list of versions are just the same as yours. Which other differences are let through,
  and the reason that's given for the rest, are only tested.
- No added shot has the name of a shot before it, even with different capitals. It keeps its name if
  that's free, and otherwise gets the smallest number from 2 that's free. How the name is cut and the
  number is written is only tested.

**The figures** ([plan.stet](site/src/plan.stet) and [zoom_limit.stet](site/src/zoom_limit.stet)).
[asked.stet](site/src/asked.stet) says what "asked for" means, apart from the code that works it out.

- Picture and bars add up exactly to the delivery size. The picture and each bar are multiples of
  the number that the version requires, and opposite bars differ by at most one multiple.
- The FFmpeg warning applies if and only if a side of the picture, or a bar, is odd. With a multiple
  of 2, none is.
- A crop stays inside the recorded image, with its edges on the shot's multiple.
- The frame, each crop and each picture have the shape and size that you asked for. Each side is the
  nearest multiple that fits. Unless it's opened up, a crop is measured from the frame as rounded.
- The frame is centered, and a crop is as far from the center as you moved it, unless an edge stops
  it. Places are rounded down to the multiple.
- Zooming out never loses a pixel that a version had, and the frame's size makes no difference to a
  version that's opened up.
- Any stretch between the unsqueezed crop and the picture is stated, in the right direction, and
  rounded up to a thousandth of a percent. There's said to be none only when there's exactly none.
- A scale factor is right to four decimals, and is over 1 just when it enlarges.
- The zoom limit is exact. At any zoom from 50% to 400%, in tenths of a percent, some version is
  enlarged if and only if that zoom is past the limit. The same goes for each version's own limit.
- The room to reframe reaches each edge of the recording, to within one multiple, and no further.

**The protected region** (those files, and [project.stet](site/src/project.stet)).

- While a region is protected, a version is flagged if and only if it loses a pixel of that region.
  How far the region sticks out on each side is exact.
- A version misses the whole region if and only if it has no pixel of it, and it's then flagged too.
- The room that's given for "Keeping the region" is exactly as far as the crop can move and keep it.
- The last zoom that has room for the region is exact, as the zoom limit is.
- A rescue ("Slide to keep it" or "Zoom out to…") is found whenever some zoom and move would do. It
  clears the flag, with the least zooming out and then the smallest move. It changes nothing else,
  and never makes another version cut the region or invent pixels.

**Changes and links** ([dragging.stet](site/src/dragging.stet), project.stet and
[link.stet](site/src/link.stet)).

- A crop, the region or its corner moves by the pixels that it's dragged, as far as the edges and a
  crop's multiple allow, and nothing else changes.
- If zooming out pushes a crop against an edge, it remembers where you had moved it. Dragging or
  rescuing it sideways doesn't forget a move up or down, and the other way round.
- A new recorded size keeps the region and the moves at the same share of each side, to within a
  pixel. The region is rounded outward.
- Any scene comes back the same from the text in its link.

**Earlier scenes** ([earlier.stet](site/src/earlier.stet) and [app.stet](site/src/app.stet)).

- Of the entries that were read from storage, the list has each scene just once, with its last time.
  The latest is first, and those with no time are last.
- Opening another scene replaces yours only after the step that sets it aside has reported success.
  That your scene really is kept, and can be read back, is only tested.
- An entry's bin removes nothing until you've confirmed. That the right entry goes, and that nothing
  else ever erases one, is only tested.

**Internal errors.** Working out a crop, its bars and stretch, or the zoom limit never stops with an
internal error, such as an overflow. Nor does a rescue, a drag or a new recorded size. For anything
else, such as adding shots, that's only tested, and the rules above hold whenever it finishes.

### Checked at run time

- A scene from a link or from the browser's storage is checked against the limits as it's read. One
  that breaks them is refused whole.
- That there are one to six versions, each with its own color, is checked when one is added, edited
  or removed.
- That there are 1 to 100 shots, with names that are trimmed and aren't identical, is checked at each
  change.

### Only tested

- **What you hand on.** The sheet, the CSV, the FFmpeg filter and the working are read back from
  their text, on generated projects both usual and extreme. Their figures have to add up, stay inside
  the recording and match the proved ones, with the right stretch and flags where they give those.
  The CSV is read back for whole scenes too.
- **A scene against its shots kept apart,** through generated changes, and "Slide all" against
  pressing each card's button. A scene of 100 shots is built, downloaded, reloaded and linked to.
- **"Add its shots"** against generated changes to your versions, and with 99 shots of six versions.
  That it's one step of Undo, opens the first new shot, brings no still and leaves the entry alone.
- **The wording** of the zoom's verdict and of an enlargement, on generated projects, and of a cut.
- **What the page shows.** Eleven projects, three of them at the limits, are opened in Chromium, and
  each version's outline, card, limit, row, download and filter are read back. The same projects go
  through the address bar, a reload and the clipboard.
- That a link from today still opens later, and that one that's cut short is refused. That a save, a
  link or an entry from before there were scenes opens with its figures.
- **A click straight from a field** shows, copies and downloads the same as it does after Enter. Every
  field is tried with Copy and Download CSV, and each kind of control with Squeeze, by mouse and by
  finger, at widths from 360 to 1920.
- **A click never moves a crop or the region,** on generated paths over each kind of handle, by mouse
  and by finger.
- **A still stays as it was opened,** chosen or dropped, after a real file is saved over, emptied,
  touched, renamed or deleted.
- **The open scene is saved, or else the page says so,** through generated changes, removals and
  another tab's saves as the storage fills and empties, and once with Chromium's real limit.
- **A double click or tap on a bin** removes one shot, in scenes of 2 to 12, or one version.
- **A held key is one step of Undo,** through generated presses on each kind of control, and when an
  Undo, another change or another tab interrupts it.
- How the page reads what you type, and turns the pointer's travel into pixels. Adding, editing and
  removing versions, undo, saving, Earlier scenes, two tabs at once, damaged or full storage, and
  stills.

The FFmpeg filter's text is tested, but it hasn't been run through FFmpeg. The cameras' sizes
haven't been checked against their makers' documents, so compare them with your footage.

## Where the brief was silent

- **Unsqueezing counts as enlarging.** A version invents pixels if its picture has more of them than
  were recorded for it, in either direction. So with an anamorphic lens the width sets the limit.
- **Crops and the region are in recorded pixels,** from the top left. The footage is scaled once,
  so the scale across includes the squeeze.
- **Each side is rounded to the nearest multiple,** and the stretch that results is stated.
- **"Whole frame, with bars" keeps the shape of the rounded frame,** so at 100% it's just that frame,
  and a zoomed one is rounded twice. On usual cameras that adds up to 0.16% of stretch with a multiple
  of 2, and 1% with 16, which is stated. Once it's opened up, it goes by the ratio itself.
- **2.39:1 doesn't quite fill DCI Scope.** 2048 × 858 is 2.387:1, so the whole frame comes out 856
  high, with a bar of 2 below it. "Fills the screen" is the way to fill it.
- **A cut is how far the region sticks out** past the crop's edge. If the crop has no pixel of it,
  the card says "Misses the whole region" instead. The sheet and the CSV say "Cuts the region" for both.
- **Each bar is a multiple too.** If they can't be equal, the bottom or right one is the larger.
- **A delivery size that isn't a multiple is refused,** and the two nearest are suggested.
- **The intended frame is centered.** Each version is moved by itself, and one zoom applies to all.
- **Zooming out stops at the edge of the recording,** for each version, and adds no bars.
- **A new recorded size rescales the region and the moves,** as if it showed the same picture. So
  enter it first.
- **The CSV is for a spreadsheet.** It begins with a byte-order mark, and a shot's or a version's name
  that could be taken for a formula, a number or a time, such as 007 or 9:16, has a `'` before it.
- **A link has no checksum.** One that's cut short is refused, but about one changed character in
  twenty opens as another valid scene, with no warning. A link to 100 shots of six versions has about
  75,000 characters, which some mail and chat programs may cut.
- **The FFmpeg filter may be a line out with odd sizes,** since `pad` may round them on footage with
  subsampled color. So just when a side of the selected version's picture, or any of its bars, is odd,
  a warning shows beside the filter. It isn't copied with it.
- **Limits.** A side has 16 to 20,000 pixels, a squeeze is 0.5 to 3 with two decimals, and a frame
  is from 1:5 to 5:1. Its terms can have three decimals, if they reduce to whole numbers of up to
  20,000. Delivered pixels are square.

## Known limits

- Another tab's work can be replaced without warning, when a tab that said "Not saved" saves again.
- "Not saved" can stay after you undo back to the sample, if no scene was ever saved.
- A browser that crashes can lose its last saves.
- Entering another recorded size and then the old one can leave the region and the crops a little
  out. Undo is exact.
- Two renamed versions of one size are matched by their order, so "Add its shots" can swap their
  framings.
- The CSV doesn't guard names such as MAR1 or Sep 2, which a spreadsheet may take for dates.
- Light high contrast hides the open shot's name, and the gauge's bars and marks.

## The code

It's all in site/src. The rules have no vars or views, and work out every figure in whole numbers.
A Scene keeps what's shared once, and gives each of its shots to the other rules as a Project. The
scripts in test/ open the built site in Chromium, for real files and storage that's really full.

| Part | Files |
|-|-|
| Sizes and rounding | geometry, exact, aspect |
| What's entered | shot, version, project, scene, lineup, merging, sliding, earlier, region, dragging, entries, version_form, cameras |
| The calculation | window, placing, bars, scaling, protection, plan, zoom_limit |
| What the claims ask of it | asked, and the lemmas in lemmas/ |
| Its wording, and links | wording, steps, sheet, link |
| State | editor, shelf, grabbing, pressing, still, sharing |
| Views | app, masthead, earlier_menu, shot_list, stage, footage, preview, controls, working, version_cards, version_dialog and each `_panel` |

The page uses Stet's look, data_table, sortable, code_view, undo, uploads, icons, dialog, toasts, tabs,
menus, tooltips, list_keys and shortcuts. It leaves these parts:

- **zoomable and its cropper** move a picture behind one frame, in fractions. Here several frames
  move over one picture, in whole pixels.
- **panes** would let the three columns be resized, but they have to rearrange on a small screen.
- **sortable** orders the shots but not the versions, whose order changes no figure.
- **combobox** isn't needed either. Each list of choices is short and plain, so it's a `<select>`.

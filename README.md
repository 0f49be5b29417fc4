# One Picture, Many Frames

A framing calculator for a finishing editor. It takes one shot through unsqueezing, cropping and
scaling to as many as six deliveries, and gives every crop, scale factor and black bar to the pixel.
It runs in the browser, with no server. It's written in Stet, whose pages are experimental, and has
only been tried in Chromium.

    stet run --watch    # serves it at http://127.0.0.1:8080, and needs Node 22.15 or later
    stet test           # runs the tests, and needs Chromium for those of the page
    stet prove          # proves the claims
    stet release        # writes the site to site/dist

## Using it

1. Enter the **recorded size**, the **lens squeeze** and the **intended frame**. A frame of less
   than 100% leaves room to reframe. You can open or drop a still in place of the sample scene.
2. Drag the **white box** over what must stay visible, or type its place.
3. Drag an **outline**, or its ruler under the picture, to reframe that version. The arrow keys move
   by one multiple, or by twenty with Shift, and Escape abandons a drag.
4. Set the **zoom**. The gauge shows how far each version can go before it has to invent pixels.
5. Each **card** previews a version and flags what's wrong. The selected one can take bars, or open
   up to the whole recording. Its pencil sets the name, the delivery size and the pixel multiple.
6. Read **the working**, copy it as an FFmpeg filter, download the sheet, or copy a link.

The figures are saved in the browser, and Ctrl+Z or ⌘Z undoes a change. A still isn't saved, and
isn't in a link.

## The rules that it keeps

These are **proved**, for every shot and version that the page accepts. The claims are in
[plan.stet](site/src/plan.stet) and [zoom_limit.stet](site/src/zoom_limit.stet), and in the files
that those import.

- Picture and bars add up exactly to the delivery size. The picture and each bar are multiples of
  the number that the version requires, and opposite bars differ by at most one multiple.
- A crop stays inside the recorded image, with its edges on the shot's multiple.
- Any stretch between the unsqueezed crop and the picture is stated, in the right direction, and
  rounded up to a thousandth of a percent. There's said to be none only when there's exactly none.
- While a region is protected, a version is flagged if and only if it loses a pixel of that region.
- The zoom limit is exact. At any zoom from 50% to 400%, in tenths of a percent, some version is
  enlarged if and only if that zoom is past the limit. The same goes for each version's own limit.
- The room to reframe reaches each edge of the recording, to within one multiple, and no further.
- Working out a version's crop, bars and stretch, or the zoom limit, never overflows or panics.

These are **only tested**.

- That the frame, a crop and a picture have the size and place that you asked for. The rounding of
  one length is proved. The whole is compared with answers worked out by hand, and crop sizes with
  floating point, on generated shots.
- How many pixels a cut takes, the room that keeps the region, and the last zoom that has room for it.
- That "Slide to keep it" is offered whenever a move would do, and that it clears the flag.
- All that the page draws, says, saves and downloads, and how it reads what you type. The page tests
  read the figures and outlines back in Chromium.

The FFmpeg filter's text is tested, but it hasn't been run through FFmpeg. The cameras' sizes
haven't been checked against their makers' documents, so compare them with your footage.

## Where the brief was silent

- **Unsqueezing counts as enlarging.** A version invents pixels if its picture has more of them than
  were recorded for it, in either direction. So with an anamorphic lens the width sets the limit.
- **Crops and the region are in recorded pixels,** from the top left. The footage is scaled once,
  so the scale across includes the squeeze.
- **Each side is rounded to the nearest multiple,** and the stretch that results is stated.
- **Each bar is a multiple too.** If they can't be equal, the bottom or right one is the larger.
- **A delivery size that isn't a multiple is refused,** and the two nearest are suggested.
- **The intended frame is centered.** Each version is moved by itself, and one zoom applies to all.
- **Zooming out stops at the edge of the recording,** for each version, and adds no bars.
- **A new recorded size rescales the region and the moves,** so they stay on the same things.
- **Limits.** A side has 16 to 20,000 pixels, a squeeze is 0.5 to 3 with two decimals, and a frame
  is from 1:5 to 5:1. Delivered pixels are square.

## The code

It's all in site/src. The rules have no vars or views, and work out every figure in whole numbers.

| Part | Files |
|-|-|
| Sizes and rounding | geometry, exact, aspect |
| What's entered | shot, version, project, region, dragging, entries, version_form, cameras |
| The calculation | window, placing, bars, scaling, protection, plan, zoom_limit |
| Its wording | wording, steps, sheet |
| State | editor, grabbing, still, sharing |
| Views | app, masthead, stage, footage, preview, controls, working, version_cards, version_dialog and each `_panel` |

The page uses Stet's look, data_table, code_view, undo, uploads, icons, dialog, toasts, tabs, tooltips
and shortcuts. It leaves these parts:

- **zoomable and its cropper** move a picture behind one frame, in fractions. Here several frames
  move over one picture, in whole pixels.
- **panes** would let the three columns be resized, but they have to rearrange on a small screen.
- **sortable** isn't needed, since the order of the versions changes no figure.
- **combobox and menus** aren't needed either. Each list is short and plain, so it's a `<select>`.

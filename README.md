# Lines That Make Room

This is a web page to doodle on. Your wet line shoulders every earlier line aside, so you can keep painting into a corner and never cross anything. The old lines bend away from the brush and bunch into close bands, and you can save the result as line art.

## Make a first picture

You need Stet, and Node 22.15 or later. Stet's pages are experimental, and this one has been tried only in Chromium. Start the page from the project's folder:

    stet run

1. Open http://127.0.0.1:8080. On a first visit, the page paints a pattern by itself.
2. Click **New**, and then **Bare floor**.
3. Drag down the middle of the floor, from near the top to near the bottom. That paints a red line.
4. Drag from well to the left of that line, straight at it, and on to the right. The red line bends out of the way, and wraps round the end of your yellow one.
5. Click **Save**, and then **SVG, in color**. The browser downloads `Picture 1.svg`, which has one path for each of your two lines.

Your picture is also kept in the browser, on a shelf that **Pictures** opens. Press Ctrl+C in the terminal to stop the page.

## What is proved, and what is only tested

Distances are in the floor's units. A wide floor is 12,800 across, so ten units are about a pixel on a laptop.

These rules are proved, however the hand moves:

1. **No line crosses another, or itself.** Two lines are always more than 110 apart, and the widest paint is 100.
2. **Anything inside a closed loop stays inside it.** While you paint, every loop stays closed, and every other line and every pin's middle stays on its own side of it.
3. **Pins hold.** While you paint, the pins stay put, no paint inside a pin's ring moves, and none enters it.
4. **When the brush is stopped, the old lines hold.** A step that would move a pin or break the gap is refused. Nothing moves when the brush is refused a step or a landing, or for as long as it's stopped.
5. **Painting loses no line.** None leaves the floor or changes its paint or width, and each keeps at least half of its painted length, measured along its [links](#lines).
6. **Every line is a smooth curve,** with no corner along it or at a loop's seam. No stroke or pattern leaves a new tight bend, which is one with a radius under 10.
7. **Whatever is opened has passed the floor's checks,** so these rules hold on it too.

These rules are only tested:

8. **A line that has bare floor to move into gets out of the way,** even when it's pushed on its end. A band gives way however thick it is, open or closed. The brush stops only at a pin or the edge, or where the lines are packed up to one. The search for room can miss some, and [Limits](#limits) says where.
9. **A picture comes back exactly as it was left,** from the shelf or from its file, whatever has been done to the others. It's proved that the shelf's text reads back as the same picture, but only tested that the page writes it.

Everything that the controls do is only tested too, and so is the drawing of the proved curves on the screen and in files. [The proofs](#the-proofs) and [The tests](#the-tests) give the details.

## How the page behaves

### The brush

- Drag with the main button to paint, or tap for a dot. A hand that stays within 160 of where it pressed leaves a dot.
- Each stroke takes the paint after the last line's, unless you pick one. Picking a paint or a width also picks the brush.
- A brush that comes down on a line lands just beside it, and the lines part. If those on one side are packed against a pin or the edge, the others make all the room, and the brush lands a little further from the hand. If none can, nothing is painted.
- The floor's edge is an obstruction, and the brush steers no nearer to it than 300.
- In a thick band or on a crowded floor, the brush may lag behind a fast hand, and then catch up. Strokes that are made meanwhile wait their turn.
- A pin or the eraser ends the brush's stroke where it has got to, and the waiting strokes are painted afterward. Going to another picture ends the stroke too, in the picture where it began, and the waiting ones are lost.

### Loops

- Come back to your start to close a loop. A dashed ring shows there once the line is long enough. A line pushes its own earlier parts, so it closes nowhere else.
- A loop closes wherever it starts, unless the brush has carried another line in between its ends. If it starts nearer to the edge than the brush steers, its first stretch is drawn in to meet the brush as the hand comes back. That stretch stays there if the hand then turns away.
- Closing ends the stroke and rounds off the seam, which moves the paint within about 800 of it by less than 80. A corner between straight sides stays sharp, though one that's a few hundred from the seam may be softened.

### A brush that has stopped

- The stroke keeps what it has painted and pushed so far, and a dashed thread joins the brush to the hand.
- While the button is down, the brush follows a hand that leads it sideways or back, at whatever angle it met the obstruction. It goes on as the same line, and the same step to undo. If the hand has gone on ahead, the brush takes up the rest of its trail.
- It waits until the hand is 320 from it, or lifts at least 160 from it. It ignores a hand within 80 of the way that was blocked, so trembling moves nothing.
- To turn, it may take back up to 300 of its line. It does so only if it then gets clear, which means 600 toward the hand, or up with a hand that's nearer.

### Lines

- The rules work on a line's *beads*, which are points joined by short straight *links*. The curve that's drawn runs through the middle of each link, and turns all the way from there to the middle of the next. It stays within 25 of the links, and an open line ends at its first and last beads.
- It's the same curve on the floor, in the shelf's likenesses, in both SVGs and in the PNG.
- A corner that's painted on purpose becomes a small round bend. A tight bend in a picture that was saved earlier stays until a push reaches it, and then opens out.
- A line's *painted length* is its length along its links when its stroke ended, or a pattern laid it. It lasts through undo, redo, a reload, another tab, the shelf and a file. A line that was saved without one counts as painted at the length that it has.
- Pushing may stretch a line or shorten it. From about three fifths of its painted length it resists, so its ends run on and slip aside, and its bends swell into folds. That may move all of it, as far as a pin, and push other lines. Where it has no room, the brush stops.

### The other controls

- **Pin** holds a round patch still. Click for a small one, or drag out a ring with a radius of up to 1,921. Click a pin's head to pull it out. A pin that's still being dragged out is dropped if the window loses focus.
- A line that runs out of a pin's ring is held for up to 200 more, or a link further where an old picture has a tight bend just there.
- **Eraser** fades the line that's under it, and a click removes that line. Each click is an erasing of its own, so a double click can take a neighboring line too.
- **Undo** and **Redo** change the open picture's floor, and not its name or palette. They go back 100 steps, and start afresh with each picture, after a reload, and when another tab changes the same floor. If the brush is behind, Undo takes back just the newest stroke, and Redo can't bring back one that was still waiting.
- **New** starts another picture in the present palette, from a bare floor or a pattern. The floor is wide or tall to suit the window. **Palette** recolors the open picture.
- The keyboard reaches every tool and command, and `?` lists the shortcuts. On the floor, the arrows steer and Space presses.
- The second press of a double click or a double tap on the shelf, a menu or a dialog never reaches the floor. That's a press within half a second of the first one's end, and within 10 pixels of it, or 40 for a finger or a pen.

### The shelf

- A picture is a name, a palette and a floor. On the shelf you can open, rename, duplicate or delete any picture, or open a file.
- A change to a picture moves it to the front of the shelf, but opening, duplicating or downloading it doesn't. While a stroke is under way, the open picture is listed first already, so no card moves when that stroke ends.
- A new picture is named "Picture N", where N is above both the number of pictures and any such name on the shelf. A name has 1 to 60 characters (Unicode code points), not all blank. A duplicate of "Egg" is "Egg copy", and isn't opened.
- A new floor is kept once a stroke lands on it, or a pin, the eraser, a palette or a name changes it. Until then only its own tab lists it. It outlasts a reload, and is dropped on going to another picture.
- The floor is saved as each stroke ends, and as the page is hidden, reloaded or closed. A brush that's behind then gets a few seconds to catch up, and any strokes that it can't get to are lost.
- Delete asks first. Deleting the open picture opens the most recently changed, or else a bare floor.
- Each tab keeps its own picture open, through a reload too, and a fresh tab opens the most recently changed. Two tabs on one picture share it, and the last to save wins. A picture that another tab deletes stays on the screen, and its next change keeps it again.
- If the browser can't keep a change, the page says so until it can, and asks before going to another picture. It tries again at each change, and when a picture is deleted. It never drops a picture to make room.
- A kept picture that can't be read, or breaks a rule, is listed last, as damaged, until it's deleted. If it's open in a tab, that tab's next change is kept as another picture.
- A floor that was kept by a build from before the shelf becomes a picture of its own, in its palette.

### Files

- **Save** downloads an SVG in color, an SVG of thin black lines for a plotter, or a PNG. Each is named after the picture.
- In an SVG each line is one path. The file is at most three times the size that it would be with straight links, and usually a little over twice.
- **Open a file** takes an SVG in color that the page saved, and adds it as a new picture. Its name, pins and painted lengths are in the file, where other programs don't show them.
- A file from before lines were curves opens as the same picture. One from before the shelf is named after its file, and has no pins or painted lengths.
- A file opens only if it's just what the page would write for the picture that it shows, or wrote before lines were curves, apart from its line endings and any blank space round it. So one with a line deleted or moved opens as it now looks, and one that a drawing program has saved again is refused.
- A refusal says why, and changes nothing. Nothing in a file or a name is ever run or fetched.

## Limits

The brush can stop while there's still room:

- **A band can wedge to one side.** The lines that the brush has gathered travel beside it as well as ahead. If they're packed up to a pin or the edge on its flank, it stops, though there may be bare floor straight ahead. It doesn't pull lines out lengthwise, or steer a nest of loops round a pin, to get by. On "Stripes to comb", one small pin that's 1,600 to the side of a stroke stops it halfway.
- **Folds can pile up.** A line that can't get shorter folds where it is, and doesn't look for bare floor further off. The brush stops when a pile of folds and flattened loops reaches a pin or the edge, though there may be room to either side. That stops about one stroke in a hundred on floors of 70 random doodles, nearly always once they're crowded.
- **A line can jam in a gap that only just fits it.** If its end is pushed, it may slip between the brush and a pin that's about 130 to one side.

A stopped brush can stay stopped:

- **It may have no room to turn.** Turning back takes a space about 200 wide, somewhere in the line's last 300.
- **Its way may still be blocked.** It doesn't look for a way round a pin that the hand has gone through. It may also stay stopped if it's led within about ten degrees of the face of packed lines, or of a pin that it only grazed.

There are other limits too:

- After long, fast scribbling, the brush can be a minute or more behind.
- A curve is a little shorter than its links, so a short line that's been folded can be drawn at just under half of its painted length.
- A bend with a radius near 10 looks like a corner until it's enlarged, and one with a radius under half the paint's width has a crease on its inner edge. A loop that was saved with a pointed seam still has a sharp bend there.
- The shelf is in this browser alone, and goes if the site's data is cleared. A browser that's killed can lose its last minute of saves.
- In Chromium the shelf has room for about 150 floors that are crowded with fifty long strokes. With thirty of those, the page and the shelf each take about a quarter of a second to open.
- A change that the browser couldn't keep outlasts a reload only if the tab's own storage has room. It's lost, with no question, if the tab is closed or another tab keeps a change to the same floor.
- The keyboard steers in only eight directions, at one speed. A press that's shorter than two frames moves nothing, and the cursor shows only after the first key.
- A build from before the curves can't open today's SVGs, and one from before the shelf doesn't see the shelf.

## The proofs

    stet prove --thorough

The brush follows the hand in small steps. For each step the physics proposes where the beads should go, and the floor checks that proposal as the page runs, and takes all of it or none. The checks ask that links are short and turn gently, that no bend becomes tight, that beads keep their distance and move only a little, or not at all at a pin, and that no line gets too short. The proofs show that this is enough, whatever the physics proposes.

| Rule | Where it's claimed |
|-|-|
| 1 | `Floor`, `clearance.stet` and `untangled.stet`, which cover the curves, and by `links_lie_in_corners` the links too |
| 2 | `keeps_rules` in `change.stet`, and `enclosure.stet` |
| 3 | `keeps_rules`, and `ring_keeps_its_paint` in `ring.stet`, for the curves at every width |
| 4 | `Floor.step`, `make_room`, `land`, `Escape.advance` and `Stroke.move_once` |
| 5 | `keeps_rules`, `Floor`, `check_long_enough` and `Easel.paint_frame` |
| 6 | `curve.stet`, `keeps_rules` and `radius.stet` |
| 7 | `Floor.of`, since a `Picture` holds only a `Floor` |
| Part of 9 | `pack` |

These details are proved too:

- A curve keeps to its links' course and ends, as [Lines](#lines) says. (`curve.stet`)
- A stroke adds one line if it lands, in its own paint and width, and otherwise none. It ends if that line closes, and the floor keeps its shape. Only a line's own stroke sets its painted length. The floor that a stroke hands to Undo is the one from just before it landed. (`Stroke.advance` and `Easel.paint_frame`)
- Each time the brush backs off, it takes at most 300 from the end of the newest line, moves no other line, and can't panic. (`backed_off`, and a limit in `package.stet`)
- Nothing else can change the floor under a stroke that has landed, without ending that stroke. (`Easel`)
- The floor refuses a change only if it fails a check, or would take back paint that has to stay. So a floor that was painted is never refused when it's opened again, and a line that was saved without a painted length is never refused as too short. (`Floor.of`, each change, and `check_long_enough`)
- Pinning and unpinning change just that pin, and erasing removes just that line. The search for what's under the hand finds the nearest pin, or the line with the nearest bead, if there's one within 150. (`Floor`'s methods, and `picking.stet`)
- Keeping a picture can write only that picture, and only under the key that it's given. Removing one touches only its own key. Nothing removes a picture but Delete, and moving the floor from before the shelf onto it. (`shelf.keep`, `shelf.remove`, and the claims in `app.stet`)
- The page has no code that sends a request, follows a link or has its markup load an address. (A limit in `package.stet`)

Some things are checked on every call, as the page runs. They are any floor that's read from storage or a file, or goes to or from the Wasm; a picture's name; that the strokes which wait through a change of floor haven't begun; and that a file is just what the page would write for the picture that was read from it.

The proofs stop here:

- No claim says that the brush gets anywhere, or how far a line moves or stretches. Physics that never proposed a step that fits would meet them all.
- Undo, redo, opening a picture and another tab's save replace the whole floor. The new floor is proved to pass the checks, but it's only tested that it's the right floor, with the right painted lengths.
- The drawn curve's length is only tested. A line has no least length until its stroke ends, so a stroke may shorten its own earlier parts by pushing them.
- A turn can back off twice: before it starts, and by up to two beads once it's clear. Each is proved to keep to the 300, but not the two together.
- In the frame where a line lands, staying in its loop is proved for each step, but not for the frame as a whole.
- The proofs are about the Stet source, and not the JavaScript and Wasm that it's built into.

## The tests

    stet test --thorough --scripts

The tests need Chromium too. They check these things:

- **Bands give way,** whatever their spacing and direction, and part for a brush that lands in them. A thick one bends as smoothly as a thin one, though lines that are crushed against a pin or the edge wrinkle a little. Lines that a push doesn't reach stay exactly as they are.
- **Loops close** from any edge or corner of a bare floor, and small ones give way with their contents. A circle with a radius of 300 to 2,500 is round at its seam, to within 5 degrees. A stroke that begins on bare floor ends in just the loops that it began in.
- **A line that's pushed on its end makes room** without zigzagging, though it may bend sharply where it leaves a pin. Nor does avoiding a tight bend stop the brush.
- **A stopped brush follows the hand away,** and holds still while it trembles, at pins of any size and at the edge. At bare pins, a whole turn takes back only the line's last 300, though one that goes back along the line also pushes it aside. The lack of room to turn is tested on just one example.
- **The claims mean what the rules say.** School geometry judges scribbles among nested loops and pins, and takes only the size of a pin's ring from the rules.
- **The curves are written out correctly,** for the screen and for each kind of file. Bends turn evenly, and straight lines stay straight.
- **The right picture is kept at the right times,** across visits and tabs, in the middle of a stroke, and when storage is full or damaged. Any picture comes back from its color SVG, and what older builds saved still opens.
- **The controls behave as described above,** and answer while the brush catches up. One test makes the first picture, step by step.

## The code

| In site/src | What it holds |
|-|-|
| `rules/` | The floor, its checks, its lines' bends, and their proofs |
| `paint/` | The brush and the physics, which run as Wasm, the easel that holds the floor and its strokes, and the patterns |
| `art/` | Pictures, palettes and paths, and the files to download and to open |
| `shelf/` | The pictures in the browser's storage, and their packed text |
| `studio` | The open picture, its strokes and its history |
| `keeping` | How the open picture stands with the shelf, and writing it there |
| `editing` | The doodler's changes to the open picture, and when each is saved |
| `pictures`, `browsing` | Opening, renaming, duplicating and deleting pictures, and the questions that come first |
| `hand`, `kit`, `keyboard`, `double_click` | The gesture, the tools, the keys, and the last click off the floor |
| The other `.stet` files | The views and the shortcuts |
| `page_tests/` | The tests of the page, filed by what the doodler does |

To follow one step of the brush, read `stroke`, `tip`, `room`, `push` and `crowd` in `paint/`, and then `Floor.step`. `stet run --watch` reloads the page as you edit.

The other tests lie beside the code that they check. They build lines with `rules/samples.tests` and paint with `paint/painter.tests`, and the page's use `page_tests/doodler.tests`. The spec functions, and the geometry in `painter.tests` and `art/tracing.tests`, check the code from outside, so keep them apart from it. The script in `test/` tries the mouse's other buttons, which a page test can't hold down.

The page uses Stet's look, icons, menus, dialog, shortcuts, tooltips, undo and uploads' file button. It leaves out these parts:

- It has no toasts. The brush's news changes in the middle of a stroke and has to be taken back at once, which suits a status line. A refusal shows in the shelf itself, and the warning that a change isn't kept has to last as long as that's true.
- It has no extra/data_table, since the shelf is a gallery in one order, with no columns to sort or filter.
- It has no extra/zoomable, since that pans on a drag, and here a drag paints.
- It keeps pictures as text, and not in `storage.records`, since a record that's written as the page closes may not reach the disk.

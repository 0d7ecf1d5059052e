# Lines That Make Room

A page to doodle on, where your wet line shoulders every earlier line aside. Old lines bend away from the brush and bunch into bands, and nothing ever crosses.

- **Brush.** Drag to paint, or tap for a dot. Come back to your start to close a loop.
- **Pin.** Click to hold a spot still, or drag out a larger patch. Click a pin's head to pull it out.
- **Eraser.** Click a line to remove it.
- **New** starts another picture, from a bare floor or a pattern, and **Palette** recolors the open one.
- **Pictures** is the shelf, which is kept in the browser. Open, rename, duplicate or delete any picture there, or open a file.
- **Save** downloads an SVG in color, which can be opened again, an SVG of thin black lines for a plotter, or a PNG.
- **Keys.** On the floor, the arrows steer and Space presses. `?` lists the shortcuts.

It's written in Stet, whose pages are experimental. It has been tried only in Chromium.

    stet run --watch                   # serves the page
    stet prove --thorough
    stet test --thorough --scripts     # needs Node 22.15 or later, and Chromium

## The rules

1. No two lines ever cross, however fast the hand moves.
2. Anything inside a closed loop stays inside it.
3. When pushing would move a pin or break the minimum gap, the new stroke stops and the old lines hold.
4. No pushing leaves a line or a loop with less than half its painted length.
5. A line that has bare floor to move into gets out of the way, even when it's pushed on its end.
6. A picture comes back, from the shelf or from its file, exactly as it was left, whatever has been done to the others.
7. Whatever is opened keeps to rules 1 to 4.

The page settles the details so:

- A line's painted length is its length along its links when its stroke ended, or a pattern laid it. It lasts through undo, redo, a reload, another tab, the shelf and a file. On a floor that was saved without painted lengths, each line counts as painted at the length that it has.
- Pushing may stretch a line, or shorten it. From about three fifths of its painted length, it resists: its ends run on and slip aside, and its bends swell into folds. That may move all of it, as far as a pin, and it pushes other lines as it goes. Where it has no room, the brush stops as it does at a pin.
- A band of lines gives way however thick it is, open or closed. The brush stops only where the lines ahead are packed up to a pin or the edge, or it meets one of those itself.
- A stroke that has stopped keeps what it has painted and pushed so far. While the button is down, it follows a hand that leads it sideways or back, at whatever angle it met the obstruction. It goes on as the same line, and the same step to undo. If the hand has gone on ahead, the brush takes up the rest of its trail.
- To turn, a stopped brush may take back up to 300 units of its line. (A wide floor is 12,800 across.) It does so only if it then gets clear, which is 600 units toward the hand, or up with a hand that's nearer. Until then nothing moves.
- A stopped brush waits until the hand is 320 units from it, or lifts at least 160 from it. It ignores a hand within 80 of the way that was blocked, so trembling moves nothing.
- A pin holds a round patch. No paint inside its ring moves, and none enters it. A line that runs out of the ring is held for up to 200 units more, or a link further where an old picture has a tight bend just there. The floor's edge is an obstruction too, and the brush steers no nearer to it than 300.
- A line pushes its own earlier parts, so a loop closes only at its start. Closing ends the stroke, and rounds off the seam, which moves the paint within about 800 of it by less than 80. A sharp corner between straight sides stays a tight bend, unless it lies a few hundred units from the seam, where it may be softened.
- A loop closes wherever it starts, unless the brush has carried another line in between its ends. If it starts nearer to the edge than the brush steers, then as the hand comes back, the line's first stretch is drawn in to 300 from the edge, to meet the brush. It stays there if the hand then turns away.
- A brush that comes down on a line lands just beside it, and the lines part. If those on one side are packed against a pin or the edge, the others make all the room, and the brush lands a little further from the hand. If none can, nothing is painted. A hand that stays within 160 of where it pressed leaves a dot.
- In a thick band or on a crowded floor, the brush may lag behind a fast hand, and then catch up. Strokes that are made meanwhile wait their turn. A pin or the eraser ends the brush's stroke where it has got to, and those that are waiting get painted afterward. Undo takes back just the newest stroke, though Redo can't bring back one that was still waiting. Going to another picture ends them all where they've got to, in the picture where they began.
- The floor is saved as each stroke ends, and as the page is hidden, reloaded or closed. A brush that's behind then gets a few seconds to catch up.
- The second press of a double click or a double tap on the shelf, a menu or a dialog never reaches the floor. That's a press within half a second of the first one's end, and within 10 pixels of it, or 40 for a finger or a pen.
- A new floor is wide or tall to suit the window.

### Curves

- Every line is drawn as one smooth curve, with no corner along it or at a loop's seam. A corner that's painted on purpose is a tight bend. It's the same curve on the floor, in the shelf's likenesses, in both SVGs and in the PNG, for old pictures too.
- No stroke or pattern leaves a bend with a radius under 10, in its own line or in one that it pushes. A tighter bend in a picture that was saved earlier stays until a push reaches it, and then opens out.
- The brush and the rules work on a chain of beads, joined by short straight links. The curve runs through the middle of each link, and turns all the way from there to the middle of the next. It's never more than 25 units from the links, and an open line's ends are its first and last beads.
- In an SVG each line is one path, and the file is at most three times the size that it would be with straight links. It's usually a little over twice.

### The shelf

- A picture is a name, a palette and a floor. A change to any of them moves it to the front of the shelf. Opening, duplicating or downloading it doesn't. While a stroke is under way, the open picture is listed first already, so no card moves when that stroke ends.
- A new picture takes the present palette, and is named "Picture N", where N is above both the number of pictures and any such name on the shelf. A name has 1 to 60 characters (Unicode code points), not all blank. A duplicate of "Egg" is "Egg copy", and isn't opened. Downloads are named after the picture.
- A new floor is kept once a stroke lands on it, or a pin, the eraser, a palette or a name changes it. Until then only its own tab lists it. It outlasts a reload, and is dropped on going to another.
- Undo and redo work on the open picture's floor, and start afresh with each picture. New isn't a step to undo.
- Delete asks first. Deleting the open picture opens the most recently changed, or else a bare floor.
- Each tab keeps its own picture open, through a reload too. A fresh tab opens the most recently changed. Two tabs on one picture share it, and the last to save wins. A picture that another tab deletes stays on the screen, and its next change keeps it again.
- If the browser can't keep a change, the page says so until it can, and asks before going to another picture. It tries again at each change, and when a picture is deleted. It never drops a picture to make room.
- A kept picture that can't be read, or breaks a rule, is listed last, as damaged, until it's deleted. If it's open in a tab, that tab's next change is kept as another picture.
- The one floor that the page kept before it had a shelf becomes the first picture, in its palette.

### Files

- "Open a file" takes an SVG in color that the page saved, and adds it as a new picture. Its name, pins and painted lengths are in the file, where other programs don't show them.
- One that was saved before lines were curves opens as the same picture, drawn in curves.
- One that was saved before there was a shelf is named after its file. It has no pins, and its lines count as painted at the length that they have.
- A file opens only if it's just what the page would write for the picture that it shows, or wrote before lines were curves, apart from its line endings and any blank space round it. So one with a line deleted or moved opens as it now looks, and one that a drawing program has saved again is refused.
- A refusal says why, and changes nothing. Nothing in a file or a name is ever run or fetched.

### What keeps the brush stopped

- **No room to turn.** Turning back takes a space about 200 units wide, somewhere in the line's last 300. If pins, the edge or packed lines leave less than that, the brush stays where it is.
- **A way that's still blocked.** The brush doesn't look for a way round a pin that the hand has gone through. It may also stay stopped if it's led within about ten degrees of the face of packed lines, or of a pin that it only grazed.

### What can still stop the brush early

- **A band that's wedged to one side.** The lines that the brush has gathered travel beside it as well as ahead. If they're packed up to a pin or the edge on its flank, it stops, though there may be bare floor straight ahead. The brush doesn't pull lines out lengthwise, or steer a nest of loops round a pin, to get by. On "Stripes to comb", one small pin that's 1,600 to the side of a stroke stops it halfway.
- **Folds that are packed against a pin or the edge.** A line that can't get shorter folds where it is, and doesn't look for bare floor further off. So folded lines and flattened loops pile up in front of the brush, which stops when the pile reaches a pin or the edge, though there may be room to either side of it. On floors of 70 random doodles, that stops about one more stroke in a hundred than if lines could dwindle, nearly all of them once the floor is crowded.
- **A gap that only just fits a line.** A line whose end is pushed may slip between the brush and a pin that's about 130 to one side, and jam there.

### Other limits

- After long, fast scribbling, the brush can be a minute or more behind. Strokes that are still waiting are lost on going to another picture, and on a reload if the brush can't get to them in its few seconds.
- The half of its painted length that a line keeps is measured along its links. A curve is a little shorter, so a short line that's been folded can be drawn at just under half.
- Two clicks of the eraser on the floor are two erasings, however quick, so a double click can take a neighboring line too.
- Undo goes back 100 steps. It doesn't outlast a reload, or another tab's change to the same floor. A browser that's killed can lose its last minute of saves.
- The shelf is in this browser alone, and goes if the site's data is cleared. In Chromium it has room for about 150 floors that are crowded with fifty long strokes. With thirty of those, the page and the shelf each take about a quarter of a second to open.
- A change that the browser couldn't keep outlasts a reload only if the tab's own storage has room. It's lost, with no question, if the tab is closed or another tab keeps a change to the same floor.
- The keyboard reaches every tool and command, but steers in only eight directions, at one speed. A press that's shorter than two frames moves nothing, and the cursor shows only after the first key.
- A bend with a radius near 10 looks like a corner until it's enlarged, and any bend that's tighter than half the paint's width has a crease on its inner edge.
- A ring that was saved with a pointed seam has a tight bend there. An older build of the page can't open an SVG with curves, and one from before the shelf doesn't see the shelf. A floor that it saves becomes another picture.

### What's proved

A line is a chain of beads with whole-number coordinates, joined by short straight links, and is drawn as a curve with one bend for each bead. The brush follows the hand in small steps. For each step the physics proposes where the beads should go, and the floor checks that proposal as the page runs, and takes all of it or none. The checks ask that links are short and turn gently, that no bend becomes tight, that beads keep their distance and move only a little, or not at all at a pin, and that no line gets too short. The proofs show that this is enough for what follows, whatever the physics proposes.

**Lines**

- No line crosses another, or itself. Two different lines are always more than 110 units apart, and the widest paint is 100. That's true of the curves and of the links. (`Floor`'s claims, `crossing.stet`, `clearance.stet` and `untangled.stet`)
- While you paint, every loop stays closed, and every other line and every pin's middle stays on its own side of it. No line is lost, leaves the floor, or changes its paint or width, and the floor keeps its shape. (`keeps_rules` in `change.stet`, `enclosure.stet`, and `Floor`'s claims)
- While you paint, the pins stay put, no paint inside their rings moves, and none enters them. That's true of the curves at every width: each place in a ring is covered by just the line that covered it before. (`keeps_rules`, and `ring_keeps_its_paint` in `ring.stet`)
- Every line and loop keeps at least half its painted length, measured along its links, however many strokes push it. Only a line's own stroke sets that length. A line that was saved without one is never refused as too short. (`is_long_enough`, `check_long_enough` and `Easel.paint_frame`)
- A curve never changes direction at a single point, even at a loop's seam. (`curve.stet`)
- No stroke or pattern leaves a bend with a radius under 10, anywhere on any curve, unless that very bend was already there and hasn't moved. (`keeps_rules`, and `radius.stet`)
- A curve and its links stay within 25 units of each other, and an open line's curve ends just where its links do. (`curve.stet`)

**The brush and the tools**

- The old lines hold. Nothing moves when the brush is refused a landing or a step, or while it's stopped, so a turn that fails leaves no trace. (`make_room`, `land`, `Escape.advance` and `Stroke.move_once`)
- A stroke adds one line if it lands, in its own paint and width, and otherwise none. It ends if that line closes. The floor that it hands to Undo is the one from just before it landed. (`Stroke.advance` and `Easel.paint_frame`)
- Each time the brush backs off, it takes at most 300 units from the end of the newest line, moves no other line, and can't panic. (`backed_off`, and a limit in `package.stet`)
- Nothing else can change the floor under a stroke that has landed, without ending that stroke. (`Easel`)
- The floor refuses a change only if it fails a check, or would take back paint that has to stay. So a floor that was painted is never refused when it's opened again. (`Floor.of`, and each change)
- Pinning and unpinning change just that pin, and erasing removes just that line. A click picks the nearest pin, or the line with the nearest bead, if there's one within 150. (`Floor`'s claims, and `picking.stet`)

**The shelf and files**

- The text that the shelf makes of a picture reads back as exactly that picture: its name, palette, shape and pins, and each line's beads, paint, width and painted length. (`pack`)
- Keeping a picture can write only that picture, and only under the key that it's given. Removing one touches only its own key. Nothing removes a picture but Delete, and moving the floor from before the shelf onto it. **That a picture does get written is only tested.** (`shelf.keep`, `shelf.remove`, and the claims in `app.stet`)
- Whatever is opened, from the shelf or a file, has passed the floor's checks, so all of the above holds on it. Its name has 1 to 60 characters, not all blank. (`Artwork`)
- The page has no code that sends a request, follows a link or has its markup load an address. (A limit in `package.stet`)

### Where the proofs stop

- No claim says that lines do make room (rule 5), or that the brush stops only when it has to (rule 3). Nor does one say how far a line moves or stretches.
- The proofs cover the floor and its curves, and not what the page does with them. It's only tested that a click reaches the right place and tool, and that the curves are written out correctly for the screen and for files.
- Undo, redo, opening a picture and another tab's save replace the whole floor. The new floor is proved to pass the checks. That it's the right floor, with the right painted lengths, is only tested.
- The drawn curve's length is only tested. A line has no least length until its stroke ends, so a stroke may shorten its own earlier parts by pushing them.
- A turn can back off twice: before it starts, and by up to two beads once it's clear. Each is proved to keep to the 300, but not the two together.
- In the frame where a line lands, staying in its loop is proved for each step, but not for the frame as a whole.
- The proofs are about the Stet source, and not the JavaScript and Wasm that it's built into.

Some things are checked each time, as the page runs: any floor that's read from storage or a file, or goes to or from the Wasm; that the strokes which wait through a change of floor haven't begun; and that a file is just what the page would write for the picture that was read from it.

### What's only tested

- That the brush gets anywhere. Physics that never proposed a step that fits would meet the claims above. Tests check that lines bend and bunch, and that loops close and slide. They draw bands of stripes and rings, of any spacing and direction, and check that each gives way into bare floor, and that the brush stops only where the lines are packed up to a pin or the edge. With stripes at a pin, they check that the lines then hold. They tap in such bands, loose or packed against a pin or the edge, and check that the brush lands. The physics is a search, and it can miss room that's there.
- That a loop gives way with its contents. Tests make five dots or dashes in a loop with a radius of 250 to 600, and push it from four sides.
- That keeping bends round doesn't stop the brush. Tests scribble strokes on top of each other, and push lines that were saved with a tight bend, in the open or at a pin's rim.
- That a loop closes wherever it starts. Tests draw boxes, wedges and rings, fast and slowly, from any edge or corner of either bare floor.
- That a line which can't get shorter makes room, and without zigzagging. Tests push straight lines on their ends, at any angle, through up to three stripes, with bare floor, a pin or the edge behind them, or a row of pins beside them. A line may have a tight bend where it leaves a pin.
- That a ring is round at its seam, to within 5 degrees of its usual turn. Tests draw circles with a radius of 300 to 2,500 on a bare floor, and check the patterns' rings, some ovals and some squares.
- That a stroke that begins on bare floor lands in just the loops that the hand was in, and is still in them at its end.
- That a stopped brush follows the hand away, and stays stopped while the hand trembles. Tests draw pins of any size, met at any angle up to a graze, with up to five stripes in between, and bands of up to twelve at the edge. At bare pins, they check that a whole turn takes back only the line's last 300. (One that goes back along the line also pushes it aside.) The lack of room to turn is tested only on an example.
- That lines which the push doesn't reach stay exactly as they are.
- That a thick band bends as smoothly as a thin one, and that the page draws and answers while the brush catches up. Lines that are crushed against a pin or the edge do wrinkle a little.
- That the claims mean what the rules say. Tests scribble among nested loops and pins, anywhere on either floor, and on a floor that's full from edge to edge, and measure every line through fifty doodles and eight combings. They judge the result by school geometry, which takes only the size of a pin's ring from the rules.
- That the page, the likenesses and the SVG files show the floor's lines as the same curves, and that the PNG has those curves, a loop and a dot in their places, paints and widths.
- That bends turn evenly, straight lines stay straight, and a path is at most three times as long as one of links. Tests follow the paths' text in steps of 10 units, for a painted ring, wave and corner, and for generated rings. They check the corners, course and size of generated lines.
- That any picture comes back from its color SVG, and that one from before the curves or the shelf opens.
- That the page keeps the right picture under the right key, at the right times: between visits and tabs, when it's left in the middle of a stroke, and when storage is full or damaged. So are the shelf's order and names, that no card moves as a stroke ends, and that Delete asks first.
- The controls, undo and the patterns, and that a double click on the shelf, a menu or a dialog stays off the floor.

## The code

| In site/src | |
|-|-|
| `rules/` | The floor, its checks, its lines' bends, and their proofs |
| `paint/` | The physics and the brush, which run as Wasm, the easel that holds the floor and its strokes, and the starting patterns |
| `art/` | Palettes, names, paths, and the files to download and to open |
| `shelf/` | The pictures in the browser's storage, and their packed text |
| `keeping`, `browsing` | Which picture a tab has open and when it's kept, and the shelf's commands and questions |
| `studio`, `hand`, `kit`, `double_click` | The page's state: the picture, the gesture, the tools and the last click off the floor |
| The rest | Views, keys and page tests |

The page uses Stet's look, icons, menus, dialog, shortcuts, tooltips, undo and uploads' file button. It leaves out toasts, since the brush's news changes in the middle of a stroke and has to be taken back at once, which suits a status line. A refusal shows in the shelf itself, and the warning that a change isn't kept has to last as long as that's true. It leaves out extra/data_table, since the shelf is a gallery in one order, with no columns to sort or filter. It keeps pictures as text, and not in `storage.records`, since a record that's written as the page closes may not reach the disk. It leaves out extra/zoomable, since that pans on a drag, and here a drag paints.

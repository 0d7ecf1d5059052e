# Reviews

Bugs 1 to 4 below have since been fixed. What was left for the owner to decide stays as it is, and README.md gives each as a limit.

## 2027-01-09, of 4925c6e

Two bugs, both seen in the built page in Chromium. Places are in the floor's units, on a bare wide floor with no pins. Each drag goes straight from one place to the next.

### 1. A small loop with a dash in it stops the brush in the middle of an empty floor

1. Paint a circle of radius 350 round (6400, 3600), clockwise from (6750, 3600), until it closes.
2. Inside it, drag from (6350, 3850) to (6450, 3700).
3. Drag from (7800, 3600) to (4800, 3600).

**Right:** the loop slides or squeezes aside with its dash, and the stroke reaches x = 4800. SPEC.md says that closed shapes squeeze and slide, and that the brush stops when no more room can be made. README.md says so in rule 5, and "the brush stops only where the lines ahead are packed up to a pin or the edge". Everything that it lists as stopping the brush early needs a pin or the edge, and the edge is about 3,000 away.

**Seen:** the brush stops between x = 5920 and 6040, and the page says "No more room that way." It did so for a circle of 24, 32, 38 or 60 moves, and for a last drag of one move or fifty. Without step 2, it gets through. With the physics built as a command, a stroke was stopped or refused on 77 of 8,000 such floors (a ring of radius 250 to 500, with one to three dots or dashes in it).

### 2. Pushing leaves a square corner in a line

With the fine brush, paint these four strokes, with one move of the pointer for each leg:

1. (1400, 900), (600, 1900), (1700, 400), which closes
2. (400, 2300), (1000, 500)
3. (300, 1100), (1900, 2400), (1100, 1200)
4. (2000, 800), (900, 300), (300, 300)

**Right:** every line is a smooth curve. The ticket says "A line has no corner anywhere along it, however far I enlarge it", and that a bend isn't flat sides with the corner just nicked off. Its cases allow 15 degrees in a step of 10 units, even for a corner that's painted on purpose. README.md allowed a radius of "as little as 10 units".

**Seen:** the first line has a right angle at (139, 130), between two flat sides. By the ticket's measure it turns 86 degrees in one step, and its radius is 0.06. The path there is `Q142,222 140,176.5Q138,131 139,130.5Q140,130 197.5,130`. In the thin black SVG, enlarged twenty times, it's a plain square corner. The claims in `curve.stet` allow it.

It needn't be near the edge. These four leave the second line with a hook at (1052, 1037), which turns 42 degrees in a step: (1100, 1200) to (2500, 1600); (900, 900) to (1100, 1100); (2300, 2000) to (1300, 400); and (2100, 1400) by (2000, 2000) to (900, 1900). In the command, after a pattern and twenty random doodles, 8 floors of 80 had a bend with a radius under 3.

### For the owner to decide

README.md names each of these, so they aren't counted as bugs.

- **Strokes that wait for the brush can be lost, with no warning.** On "Stripes to comb", I made twelve quick strokes across the stripes. Left alone, the brush paints all twelve, and is about ten seconds behind the last. With a reload straight after the last, five were kept. After six such strokes, New kept only three.
- **A change that storage has no room for is lost with no question** when the tab is closed, or when another tab erases a line of the same picture. In the second case, the stroke and the warning both just vanish.
- **A pin well to one side stops the brush.** On "Stripes to comb", with a small pin at (6400, 2000), a drag from (800, 3600) to (9000, 3600) stops at x = 5640.
- **A curve can be just under half its painted length,** since rule 4 is kept along the links. The least on 2,000 crowded floors, in the command, was 48.7%, for a dash of 160 units.

### What I tried, and found sound

- **The proved rules, on the curves that the page draws,** through forty random strokes on "Rock garden". No two lines came within 130, nothing left a loop, and nothing moved in a pin's ring.
- **The physics as a command,** on over 100,000 generated floors, with hatching, spirals, cursive loops, pins and the floor's corners. Nothing panicked or hung.
- **The shelf:** two tabs on one picture, a new palette in the middle of the other's stroke, a frozen tab, going Back to a page that had missed changes, a delete from another tab, storage that's really full or is cleared, and Ctrl+Z in the dialogs.
- **Files and names:** a crowded floor through its SVG and back, and files with a byte order mark, CRLF, a path deleted, the end cut off, or the picture twice. Names with markup, slashes, a change of direction, or sixty emoji.
- A hundred pins on a crowded floor, and two fingers on a phone's screen.

## 2027-01-09, of 61ed084, a second look

Two more bugs, both seen in the built page in Chromium, in a window of 1366 by 800. The code is the same as in the review above, whose bugs still stand.

### 3. Double-clicking a picture on the shelf changes it, and can erase a line

1. Choose New, "Stripes to comb", and let it finish. Pick another palette, so that it's kept as "Picture 1", with 22 lines.
2. Choose New, "Bare floor", and paint a line.
3. Pick the Eraser, open Pictures, and double-click the likeness of "Picture 1", at (582, 406) in the window.

**Right:** the picture opens with its 22 lines, and stays second on the shelf. Rule 6 says that it comes back "exactly as it was left", and README.md that opening it doesn't move it to the front. A double click is how many people open a thumbnail, and this one was aimed at the shelf.

**Seen:** it opens with 21 lines, is saved so at once, and moves to the front. The page says nothing. Undo can bring the line back, but after going to another picture it's gone for good. Whether a line goes depends on what lies under the pointer: one did at 6 of 10 places across the likeness.

With the Brush, the picture gains a dot, and with the Pin, a pin. Both are there after a reload, with clicks 120 or 300 ms apart. A double tap on a phone's screen adds a dot too. So does a double click on Help's "Keep painting". One on New's "Stripes to comb" stops the pattern after 2 of its 22 stripes, adds a dot, and keeps that on the shelf.

### 4. A loop that starts near the floor's edge doesn't close

On a bare wide floor, paint a circle of radius 1000 round (6400, 1100), clockwise from (6400, 100), and back to just that place.

**Right:** the loop closes. README.md and the page's hint both say "Come back to your start to close a loop", and the page draws its dashed ring round the start. README.md says that the brush steers no nearer to the edge than 300, but not that a line which it lets start there can't close.

**Seen:** the line stays open, from (6420, 130) to (6397, 300), and the page says nothing. Holding the hand at the very middle of the dashed ring doesn't close it, and nor does going on round. The same circle 100 lower closes. A border round the whole floor, from (100, 100) and back, stays open too. So neither is a loop that has to keep its contents.

With the physics built as a command, and circles of radius 400 to 2,500, none of 180 closed that started within 130 of the edge (about 12 pixels). At 150, 35 of 60 did, and from 170 to 300, all of 240.

### For the owner to decide

- **The brush can be minutes behind the hand.** README.md says that it may lag, but not for how long. On "Currents", I scribbled for 30 seconds, in circles of radius 1200 at one and a half a second, while drifting from (3000, 3600) to (9800, 3600). The brush finished 54 seconds after the hand in one run, and 187 in another. Later strokes wait for all of that, and the floor stood still for nine seconds at a time. Even on a bare floor, 15 seconds of it left the brush 25 behind. So the loss of waiting strokes, above, has a much longer time in which to happen.
- **Undo goes back only 100 steps,** which README.md doesn't say. After 105 dots, five can't be undone.
- **A double click with the eraser can take two lines:** the one under it, and then its neighbor. On "Currents", it did at 10 of 51 places on the paint.

### What I tried, and found sound

- **Real saves from older builds.** I built the page at 5c07f22, dab6d99, 2da0189 and a5f80fb, and painted wide and tall floors in each. Their color SVGs, and the stored floors of the last three, open with the same beads. Opening a file twice gives two pictures.
- **A tall floor,** through thirty random strokes on "Rock garden", some of them off the edge. No two curves came within 128, and nothing left a loop or the floor. The thin black SVG has the floor's paths, and the PNG looks right.
- **The hand:** letting go outside the floor, resizing the window or pressing Ctrl+Z in the middle of a stroke, a scrolled page, a touch that's canceled or takes over from a pattern, a loop painted by keyboard, and opening Help with keys held.
- **The shelf:** renaming while another tab reorders it or paints on that picture, shortcut letters typed in a name or a menu, a double click on Duplicate or Delete, Enter twice on Delete, and storage that's forbidden.
- **Files that are refused:** a thin black SVG, a PNG, an empty file and an SVG of 88 MB. Each gives a fitting reason within two seconds.
- **The physics as a command,** on about 9,000 floors. Away from the edge of a bare floor, every circle and triangle closed. No brush was stopped by its own line, by one other line, or by a ring that it started in.

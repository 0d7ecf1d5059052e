# Reviews

## 2027-01-09, of 4925c6e

Two bugs, both seen in the built page in Chromium. Places are in the floor's units, on a bare wide floor with no pins. Each drag goes straight from one place to the next.

### 1. A small loop with a dash in it stops the brush in the middle of an empty floor

1. Paint a circle of radius 350 round (6400, 3600), clockwise from (6750, 3600), until it closes.
2. Inside it, drag from (6350, 3850) to (6450, 3700).
3. Drag from (7800, 3600) to (4800, 3600).

**Right:** the loop slides or squeezes aside with its dash, and the stroke reaches x = 4800. SPEC.md says that closed shapes squeeze and slide, and that the brush stops when no more room can be made. README.md says so in rule 5, and "the brush stops only where the lines ahead are packed up to a pin or the edge". Everything that it lists as stopping the brush early needs a pin or the edge, and the edge is about 3,000 away.

**Seen:** the brush stops between x = 5920 and 6040, and the page says "No more room that way." It did so for a circle of 24, 32, 38 or 60 moves, and for a last drag of one move or fifty. Without step 2, it gets through. With the physics built as a command, a stroke was stopped or refused on 77 of 8,000 such floors (a ring of radius 250 to 500, with one to three dots or dashes in it).

### 2. Pushing leaves a square corner in a line

With the fine brush, paint these four strokes, with one move of the pointer for each leg:

1. (1400, 900), (600, 1900), (1700, 400), which closes
2. (400, 2300), (1000, 500)
3. (300, 1100), (1900, 2400), (1100, 1200)
4. (2000, 800), (900, 300), (300, 300)

**Right:** every line is a smooth curve. The ticket says "A line has no corner anywhere along it, however far I enlarge it", and that a bend isn't flat sides with the corner just nicked off. Its cases allow 15 degrees in a step of 10 units, even for a corner that's painted on purpose. README.md allowed a radius of "as little as 10 units".

**Seen:** the first line has a right angle at (139, 130), between two flat sides. By the ticket's measure it turns 86 degrees in one step, and its radius is 0.06. The path there is `Q142,222 140,176.5Q138,131 139,130.5Q140,130 197.5,130`. In the thin black SVG, enlarged twenty times, it's a plain square corner. The claims in `curve.stet` allow it.

It needn't be near the edge. These four leave the second line with a hook at (1052, 1037), which turns 42 degrees in a step: (1100, 1200) to (2500, 1600); (900, 900) to (1100, 1100); (2300, 2000) to (1300, 400); and (2100, 1400) by (2000, 2000) to (900, 1900). In the command, after a pattern and twenty random doodles, 8 floors of 80 had a bend with a radius under 3.

### For the owner to decide

README.md names each of these, so they aren't counted as bugs.

- **Strokes that wait for the brush can be lost, with no warning.** On "Stripes to comb", I made twelve quick strokes across the stripes. Left alone, the brush paints all twelve, and is about ten seconds behind the last. With a reload straight after the last, five were kept. After six such strokes, New kept only three.
- **A change that storage has no room for is lost with no question** when the tab is closed, or when another tab erases a line of the same picture. In the second case, the stroke and the warning both just vanish.
- **A pin well to one side stops the brush.** On "Stripes to comb", with a small pin at (6400, 2000), a drag from (800, 3600) to (9000, 3600) stops at x = 5640.
- **A curve can be just under half its painted length,** since rule 4 is kept along the links. The least on 2,000 crowded floors, in the command, was 48.7%, for a dash of 160 units.

### What I tried, and found sound

- **The proved rules, on the curves that the page draws,** through forty random strokes on "Rock garden". No two lines came within 130, nothing left a loop, and nothing moved in a pin's ring.
- **The physics as a command,** on over 100,000 generated floors, with hatching, spirals, cursive loops, pins and the floor's corners. Nothing panicked or hung.
- **The shelf:** two tabs on one picture, a new palette in the middle of the other's stroke, a frozen tab, going Back to a page that had missed changes, a delete from another tab, storage that's really full or is cleared, and Ctrl+Z in the dialogs.
- **Files and names:** a crowded floor through its SVG and back, and files with a byte order mark, CRLF, a path deleted, the end cut off, or the picture twice. Names with markup, slashes, a change of direction, or sixty emoji.
- A hundred pins on a crowded floor, and two fingers on a phone's screen.

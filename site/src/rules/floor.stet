// The floor owns the lines, and only the methods here can change them. Each one checks what it's
// asked to do, and refuses a change that would break a rule.
import json { Json }
import ./bend { check_bends, gains_no_tight_bend }
import ./change { keeps_painted_lengths, keeps_rules, parts_keep_contents, step_keeps_contents }
import ./line { Line, Style, check_long_enough, check_smooth, is_long_enough, is_smooth }
import ./motion { Motion, agree_under, all_follow, check_follows, pins_hold }
import ./pin { Pin, is_held }
import ./point { Point, long_side, short_side }
import ./spacing { are_spaced, check_spaced }

pub table Shape | width: Int | height: Int {
  wide          | long_side  | short_side
  tall          | short_side | long_side
}

pub type Floor {
  pub readonly shape: Shape,
  pub readonly lines: List<Line>,
  pub readonly pins: List<Pin>,
}
  // These two mean that no line crosses another (clearance.stet) or itself (untangled.stet). That's
  // true both of its links and of the curve that's drawn.
  claim are_spaced(@lines)
  claim every line in @lines { is_smooth(line) }
  // No line is pushed off the edge.
  claim every line in @lines { lies_on(@shape, line) }
  // No line is worn down to less than half of what was painted.
  claim every line in @lines { is_long_enough(line) }
  claim every method { @shape == old @shape }

pub fn Floor.new(shape: Shape = :wide) -> Floor { Floor { shape, lines: [], pins: [] } }

// Returns none if the lines break a rule.
pub fn Floor.of(shape: Shape, take lines: List<Line>, take pins: List<Pin>) -> Floor? {
  claim (result is not none) == are_legal(shape, lines)
  claim if result is some(floor) {
    floor.lines == lines and floor.pins == pins and floor.shape == shape
  }

  for line in lines {
    if not check_smooth(line) or not line.beads.all(bead => shape.has(bead)) { return none }
  }

  if not check_spaced(lines) { return none }
  if not lines.all(check_long_enough) { return none }
  Floor { shape, lines, pins }
}

// A floor's parts as plain data, to save or to send. It has to be checked to be a floor again.
pub data UncheckedFloor { shape: Shape, lines: List<Line>, pins: List<Pin> }

Shape is Json
UncheckedFloor is Json

pub fn Floor.unchecked(self) -> UncheckedFloor {
  UncheckedFloor { shape: @shape, lines: @lines, pins: @pins }
}

pub fn UncheckedFloor.checked(self) -> Floor? { Floor.of(@shape, @lines, @pins) }

pub fn read_floor(text: Str) -> UncheckedFloor? {
  claim if result is some(floor) { floor.is_legal() }

  json.try_decode<UncheckedFloor>(text)?.checked()?.unchecked()
}

// So no floor is lost on its way to the physics, or when it's opened again.
pub proof fn checking_gives_floor_back(floor: Floor) { claim floor.unchecked().checked() == floor }

pub spec fn UncheckedFloor.is_legal(self) -> Bool { are_legal(@shape, @lines) }

// Only for proofs, since it checks nothing.
pub spec fn UncheckedFloor.assumed(self) -> Floor {
  require @is_legal()

  Floor { shape: @shape, lines: @lines, pins: @pins }
}

spec fn are_legal(shape: Shape, lines: [Line]) -> Bool {
  are_spaced(lines) and every line in lines {
    is_smooth(line) and lies_on(shape, line) and is_long_enough(line)
  }
}

fn Shape.has(self, point: Point) -> Bool { point.x <= @width and point.y <= @height }

spec fn lies_on(shape: Shape, line: Line) -> Bool {
  every bead in line.beads { bead.x <= shape.width and bead.y <= shape.height }
}

// Begins a new line, as a dot. Returns false if there's no room for it.
pub fn Floor.add_dot(edit self, at: Point, style: Style) -> Bool {
  spec dot = Line { beads: [at], style }
  claim if result { @lines == old @lines + [dot] } else { identical(self, old self) }
  claim keeps_rules(old self, self)
  claim result == (not is_held(@pins, at) and are_legal(@shape, old @lines + [dot]))

  if is_held(@pins, at) { return false }
  next = Floor.of(@shape, @lines + [Line { beads: [at], style }], @pins) else return false
  proof parts_keep_contents(self, next.lines)
  self = next
  true
}

// Moves and stretches the lines by one small step, given a motion for each. This is the only way
// that a line ever grows or moves. Returns false if the step would break a rule. If the brush is
// painting, its line is the newest.
pub fn Floor.step(edit self, motions: [Motion], is_painting: Bool = false) -> Bool {
  // When a step is refused, the old lines hold.
  claim if not result { identical(self, old self) }
  claim @lines.size == old @lines.size and keeps_rules(old self, self)

  // A step is refused only if it has to be, and otherwise the lines go just where they were sent.
  spec sent = motions.map(motion => motion.line)
  spec pushed = old @lines.size - Int(is_painting)
  claim result
    == (all_follow(motions, old @lines, @pins)
      and are_legal(@shape, sent)
      and (every k in 0..sent.size { gains_no_tight_bend((old @lines)[k], sent[k]) })
      and keeps_painted_lengths(old @lines, sent, pushed)
      and (not is_painting or sent.last()?.pushed_from == (old @lines).last()?.pushed_from))
  claim if result { @lines == sent }

  if motions.size != @lines.size { return false }
  for k, motion in motions {
    if not check_follows(motion, @lines[k], @pins) { return false }
    if not check_bends(@lines[k], motion.line) { return false }
    if not motion.keeps_record(@lines[k], is_wet: is_painting and k == @lines.size - 1) {
      return false
    }
  }

  next = Floor.of(@shape, motions.map(motion => motion.line), @pins) else return false
  prove every k in 0..@lines.size { agree_under(@pins, @lines[k], next.lines[k]) } by {
    pins_hold(motions[k], @lines[k], @pins)
  }

  proof step_keeps_contents(self, motions, next)
  self = next
  true
}

// Takes the last bead off the newest line. Returns false for a loop, a dot, a line that another
// stroke has pushed, or a last link that's pinned.
pub fn Floor.shorten(edit self) -> Bool {
  require not @lines.is_empty()
  spec wet = old @lines.size - 1
  spec beads = (old @lines)[wet].beads
  claim result
    == (not (old @lines)[wet].is_closed
      and (old @lines)[wet].pushed_from is none
      and beads.size > 1
      and not is_held(@pins, beads[beads.size - 1])
      and not is_held(@pins, beads[beads.size - 2]))
  claim if not result { identical(self, old self) }
  claim @lines.size == old @lines.size and keeps_rules(old self, self)
  claim every k in 0..@lines.size { k == wet or @lines[k] == (old @lines)[k] }
  claim if result { @lines[wet].beads == beads[..beads.size - 1] }
  claim @lines[wet].is_closed == (old @lines)[wet].is_closed
  claim @lines[wet].pushed_from == (old @lines)[wet].pushed_from

  index = @lines.size - 1
  last = @lines[index].beads.size - 1
  if @lines[index].is_closed or @lines[index].is_pinned_at(last, @pins) { return false }
  if @lines[index].pushed_from is not none { return false }
  var lines = copy @lines
  lines[index].beads.truncate(last)
  next = Floor.of(@shape, lines, @pins) else return false
  proof parts_keep_contents(self, next.lines)
  self = next
  true
}

pub fn Floor.remove_line(edit self, index: Size) {
  require index < @lines.size
  claim @lines == (old @lines)[..index] + (old @lines)[index + 1..]
  claim @pins == old @pins

  _ = @lines.remove(index)
}

pub fn Floor.add_pin(edit self, pin: Pin) {
  claim @lines == old @lines and @pins == old @pins + [pin]

  @pins.push(pin)
}

pub fn Floor.remove_pin(edit self, index: Size) {
  require index < @pins.size
  claim @lines == old @lines
  claim @pins == (old @pins)[..index] + (old @pins)[index + 1..]

  _ = @pins.remove(index)
}

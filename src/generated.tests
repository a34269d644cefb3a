// Generated programs. A Draft becomes a list of plain passes, which are written out as text for the
// real program, and which the model takes as they are. So the two don't share the parser.
import ./needles { Bed, Needle }
import ./parser
import ./program { Program, Yarn }

// `count` needles of one bed, from `first` upward, as in f1-9/2.
pub data Range { bed: Bed, first: Int, count: Int = 1, stride: Int = 1 }

pub fn Range.needles(self) -> List<Needle> {
  List.filled_by(@count, i => Needle { bed: @bed, number: @first + i * @stride })
}

fn Range.written(self) -> Text {
  last = if @count > 1 { "-{@first + (@count - 1) * @stride}" } else { "" }
  stride = if @stride > 1 { "/{@stride}" } else { "" }
  "{if @bed == :back { "b" } else { "f" }}{@first}{last}{stride}"
}

pub type Work = miss | knit | tuck

pub type PlainPass =
  | row(is_leftward: Bool, Yarn, List<(Work, Range)>, marks: List<Range>)
  // Each range may have the one that it's expected to go to.
  | transfer(List<(Range, Range?)>)
  | shift(Int, List<Range>)
  | rack(Int)
  | drop(List<Range>)
  | cut(List<Yarn>)

fn PlainPass.written(self) -> Text {
  match self {
    :row(is_leftward, yarn, parts, marks) => {
      var groups = parts.map(((work, range)) => "{work.name} {range.written()}")

      // A mark may come before, between or after the stitches.
      for mark in marks {
        groups.insert(mark.first % (groups.size + 1), "eyelet {mark.written()}")
      }

      "{if is_leftward { "<" } else { ">" }} {yarn.name.upper_ascii()} {groups.join(" ")}"
    }
    :transfer(parts) => {
      words = parts.map(((from, named)) => {
        if named is some(to) { "{from.written()}>{to.written()}" } else { from.written() }
      })

      "transfer {words.join(" ")}"
    }
    :shift(distance, ranges) => "shift {distance} {ranges.map(range => range.written()).join(" ")}"
    :rack(offset) => "rack {offset}"
    :drop(ranges) => "drop {ranges.map(range => range.written()).join(" ")}"
    :cut(yarns) => "cut {yarns.map(yarn => yarn.name.upper_ascii()).join(" ")}"
  }
}

// Five needles are few enough that passes collide. A wider bed than twelve is worked only near its
// two ends, which the longest racks bring together.
pub type Width = five | narrow(Narrow) | wide(Wide)
pub type Narrow = Int where 1 <= it <= 12
pub type Wide = Int where 13 <= it <= 9999

pub type Slot = Int where 0 <= it < 12
pub type Few = Int where 1 <= it <= 4
pub type Nudge = Int where -3 <= it <= 3
pub type Needles = one(Bed, Slot) | several(Bed, Slot, count: Few, stride: Few)

// Most passes use the first two yarns, so that one often carries on from another.
pub type Carrier = first | second | other(Yarn)

// What a transfer names: nothing, a needle near the one opposite, or any needle.
pub type Target = unnamed | near_opposite(Nudge) | named(Bed, Slot)

// How far a shift goes: to a neighbor, a few needles, or to the end of the bed.
pub type Distance = next | few(Few) | furthest

// Which of a row's needles are marked as eyelets.
pub type Marks = unmarked | all | chosen([Bool; 12])

pub type Line =
  | plain_row(is_leftward: Bool, Carrier, Marks)
  | mixed_row(is_leftward: Bool, Carrier, front: [Work; 12], back: [Work; 12], Marks)
  | ranged_row(is_leftward: Bool, Carrier, List<(Work, Needles)>, Marks)
  | transfer((Needles, Target), more: List<(Needles, Target)>)
  // All of a shift's needles are put on the bed of the first.
  | shift(is_leftward: Bool, Distance, Needles, more: List<Needles>)
  | rack(Nudge)
  | long_rack(is_leftward: Bool, short_by: Slot)
  | drop(Needles, more: List<Needles>)
  | cut(Carrier, more: Carrier?)
  // Cuts the latest row's yarn, or drops the needle where that row ended and the one opposite. It
  // takes both to fasten a loop off, which lines that are drawn blindly hardly ever do.
  | cut_latest
  | drop_latest
  // Hands the latest row's last stitch across, or hands back all that the latest transfer moved.
  // Eyelets are made that way.
  | park_latest
  | hand_back

pub data Draft { size: Width, lines: List<Line> }

pub fn Draft.width(self) -> Int {
  match @size {
    :five => 5
    :narrow(width) => width
    :wide(width) => width
  }
}

// A cast-on, and then the passes of at most `most` lines.
pub fn Draft.passes(self, most: Size) -> List<PlainPass> {
  var passes = List<PlainPass>(), offset = 0, latest: RowEnd? = none
  var receivers = List<Needle>()
  for line in [Line.plain_row(false, :first, :unmarked)] + @lines.first_items(most) {
    pass = line.fitted(@width(), offset, latest, receivers) else continue
    if pass is :rack(to) { offset = to }
    if pass is :transfer(parts) {
      sources = parts.flat_map(((range, _)) => range.needles())
      receivers = sources.filter_map(needle => needle.opposite(offset, @width()))
    }

    if pass is :row(is_leftward, yarn, parts, _) {
      worked = parts.flat_map(((_, range)) => range.needles())
      ordered = worked.sorted_by(needle => (needle.position(offset), needle.bed == :back))
      latest = RowEnd { yarn, needle: ordered[if is_leftward { 0 } else { ordered.size - 1 }] }
    }

    passes.push(pass)
  }

  passes
}

type RowEnd { yarn: Yarn, needle: Needle }

pub fn Draft.program(self, most: Size) -> Program {
  parser.parse("needles {@width()}\n{@passes(most).map(pass => pass.written()).join("\n")}")
}

fn Carrier.yarn(self) -> Yarn {
  match self {
    :first => :a
    :second => :b
    :other(yarn) => yarn
  }
}

fn number_at(slot: Int, width: Int) -> Int {
  if width <= 12 or slot < 6 { slot % width + 1 } else { width - 11 + slot }
}

fn Needles.fitted(self, width: Int) -> Range {
  match self {
    :one(bed, slot) => Range { bed, first: number_at(slot, width) }
    :several(bed, slot, count, stride) => {
      first = number_at(slot, width)
      Range { bed, first, count: min(count + 1, (width - first) / stride + 1), stride }
    }
  }
}

fn Target.fitted(self, from: Range, width: Int, offset: Int) -> Range? {
  (bed, first) = match self {
    :unnamed => return none
    :near_opposite(by) if from.bed == :front => (Bed.back, from.first - offset + by)
    :near_opposite(by) => (Bed.front, from.first + offset + by)
    :named(bed, slot) => (bed, number_at(slot, width))
  }

  Range { ..from, bed, first: first.clamp(1, width - (from.count - 1) * from.stride) }
}

// A pass can't use a needle twice, so this leaves out each part that would.
fn without_repeats<T: Copy>(parts: [T], range: fn(T) -> Range) -> List<T> {
  var kept = List<T>()
  for part in parts {
    used = kept.flat_map(earlier => range(earlier).needles())
    if not range(part).needles().any(needle => used.has(needle)) { kept.push(part) }
  }

  kept
}

fn only(needle: Needle) -> Range { Range { bed: needle.bed, first: needle.number } }

fn Marks.fitted(self, worked: [Range]) -> List<Range> {
  match self {
    :unmarked => []
    :all => worked
    :chosen(flags) => worked
      .flat_map(range => range.needles())
      .filter(needle => flags[(needle.number + 6 * Int(needle.bed)) % 12])
      .map(needle => only(needle))
  }
}

fn row(is_leftward: Bool, carrier: Carrier, parts: [(Work, Range)], marks: Marks) -> PlainPass? {
  worked = without_repeats(parts.filter(((work, _)) => work != :miss), ((_, range)) => range)
  if worked.is_empty() { return none }
  :row(is_leftward, carrier.yarn(), worked, marks.fitted(worked.map(((_, range)) => range)))
}

fn one_by_one(bed: Bed, works: [Work], width: Int) -> List<(Work, Range)> {
  List.filled_by(min(width, 12), slot => (works[slot], Needles.one(bed, slot).fitted(width)))
}

fn shift(is_leftward: Bool, distance: Distance, parts: [Range], width: Int) -> PlainPass? {
  ranges = without_repeats(parts.map(range => Range { ..range, bed: parts[0].bed }), range => range)
  numbers = ranges.flat_map(range => range.needles()).map(needle => needle.number)
  room = try numbers.map(number => if is_leftward { number - 1 } else { width - number }).min()
  if room == 0 { return none }

  spaces = match distance {
    :next => 1
    :few(count) => min(count, room)
    :furthest => room
  }

  :shift(if is_leftward { -spaces } else { spaces }, ranges)
}

// Returns none for a pass that would do nothing.
fn Line.fitted(self, width: Int, offset: Int, latest: RowEnd?, receivers: [Needle]) -> PlainPass? {
  match self {
    :plain_row(is_leftward, carrier, marks) if width <= 12 =>
      row(is_leftward, carrier, [(:knit, Range { bed: :front, first: 1, count: width })], marks)
    :plain_row(is_leftward, carrier, marks) =>
      row(is_leftward, carrier, one_by_one(:front, [Work.knit; 12], width), marks)
    :mixed_row(is_leftward, carrier, front, back, marks) => row(
      is_leftward,
      carrier,
      one_by_one(:back, back, width) + one_by_one(:front, front, width),
      marks,
    )
    :ranged_row(is_leftward, carrier, parts, marks) => row(
      is_leftward,
      carrier,
      parts.first_items(4).map(((work, at)) => (work, at.fitted(width))),
      marks,
    )
    :transfer(first, more) => {
      parts = ([first] + more.first_items(2)).map(((from, target)) => {
        (from.fitted(width), target.fitted(from.fitted(width), width, offset))
      })

      :transfer(without_repeats(parts, ((from, _)) => from))
    }
    :shift(is_leftward, distance, first, more) => {
      parts = ([first] + more.first_items(2)).map(at => at.fitted(width))
      shift(is_leftward, distance, parts, width)
    }
    :rack(to) => :rack(Int(to).clamp(-width, width))
    :long_rack(is_leftward, short_by) =>
      :rack(max(width - short_by, 0) * if is_leftward { -1 } else { 1 })
    :drop(first, more) => {
      ranges = ([first] + more.first_items(1)).map(at => at.fitted(width))
      :drop(without_repeats(ranges, range => range))
    }
    :cut(one, none) => :cut([one.yarn()])
    :cut(one, some(another)) => :cut([one.yarn(), another.yarn()])
    :cut_latest => :cut([(try latest).yarn])
    :drop_latest => {
      end = (try latest).needle
      both = [some(end), end.opposite(offset, width)].filter_map(needle => needle)
      :drop(both.map(needle => only(needle)))
    }
    :park_latest => :transfer([(only((try latest).needle), none)])
    :hand_back if receivers.is_empty() => none
    :hand_back => :transfer(receivers.map(needle => (only(needle), none)))
  }
}

// Puts the definitions files together into a Fleet, or says what's wrong with them.
import ./condition { Condition }
import ./fleet { Citation, Complaint, Field, Fleet, Packet, Sending }
import ./hex { HexLine }
import ./lines { File, Line, Mistake, Place, Unusable }
import ./raws { RawSet, Span }
import ./setting { Conflict, Mode, Satellite, Scope, Setting, Source, Stated, or_all }
import ./syntax { Clause, HighestHex, Invalid, Statement, Test }
import ./units { keeps_unit }

// Each stage lists all of its mistakes. The next one doesn't run after any, since it would only
// find what follows from them.
pub fn read_fleet(files: [File]) -> Fleet {
  // No mistake is swallowed on the way.
  claim if succeeds { lines.split never failed }
  claim if succeeds { syntax.parse never failed and Reader.declare never failed }
  claim if succeeds { Reader.apply_block never failed and is_all_applied() }

  // A limit that's written in one stated unit is never applied in another.
  claim if succeeds {
    every packet in result.packets {
      every field in packet.fields { keeps_unit(result, field) }
    }
  }

  var mistakes = List<Mistake>()
  blocks = files.flat_map(file => parse_blocks(file, edit mistakes))
  if not mistakes.is_empty() { fail Unusable { mistakes } }

  // All the names are declared first, so the files can come in any order.
  var reader = Reader {}
  for block in blocks {
    invariant if reader.mistakes.is_empty() { Reader.declare never failed }

    reader.declare(block) catch invalid { reader.blame(block.line, invalid) }
  }

  if reader.mistakes.is_empty() { reader.check_complete() }
  if not reader.mistakes.is_empty() { fail Unusable { mistakes: reader.mistakes } }

  for block in blocks {
    invariant if reader.mistakes.is_empty() { Reader.apply_block never failed and is_all_applied() }

    reader.apply_block(block) catch invalid { reader.blame(block.line, invalid) }
  }

  if not reader.mistakes.is_empty() { fail Unusable { mistakes: reader.mistakes } }

  complaints = units.check(reader.fleet) + hex.check(reader.fleet, reader.hex_lines)
  if not complaints.is_empty() { fail refusal(reader.fleet, complaints) }
  take reader.fleet
}

// Gives each line's first complaint, in the order of the lines.
fn refusal(fleet: Fleet, take complaints: List<Complaint>) -> Unusable {
  complaints.sort_by(complaint => complaint.source)
  complaints.dedup_by(complaint => complaint.source)
  Unusable {
    mistakes: complaints.map(complaint => Mistake {
      place: fleet.place_of(complaint.source),
      message: complaint.message,
    }),
  }
}

spec fn is_all_applied() -> Bool { Reader.apply never failed and Setting.state never failed }

// A line below a field or an override, with what was read from it. Few have hex values, so those
// are boxed, to keep the rest small.
data ClauseLine { line: Line, clause: Clause, hex: Box<HighestHex>? }

// A line that starts something, with the packet above it and the clauses below it.
data Block { line: Line, head: Statement, packet: Str?, clauses: List<ClauseLine> = [] }

fn parse_blocks(file: File, edit mistakes: List<Mistake>) -> List<Block> {
  claim if mistakes.is_empty() {
    (old mistakes).is_empty() and lines.split never failed and syntax.parse never failed
  }

  file_lines = lines.split(file) catch unusable {
    mistakes.append(unusable.mistakes)
    return []
  }

  var blocks = List<Block>(), packet: Str? = none, is_damaged = false
  for line in take file_lines {
    var hex = HighestHex()
    statement = syntax.parse(line.words, edit hex) catch invalid {
      mistakes.push(Mistake { place: line.place, message: invalid.message })
      is_damaged = true
      continue
    }

    if statement is :packet(name) { packet = name }
    match take statement {
      :clause(clause) if blocks.last()?.head is :field(_) | :override(_) => {
        boxed: Box<HighestHex>? = if hex.is_empty() { none } else { Box.of(hex) }
        blocks[blocks.size - 1].clauses.push(ClauseLine { line, clause, hex: boxed })
      }
      // The line that couldn't be read may have been its field.
      :clause(_) if is_damaged => {}
      :clause(_) => {
        message = "'{line.words[0]}' has to come below a field or an override"
        mistakes.push(Mistake { place: line.place, message })
      }
      head => blocks.push(Block { line, head, packet })
    }
  }

  blocks
}

// The names of one kind, each with its position and where it was declared.
type Names { kind: Text, declared: Map<Text, (Size, Place)> = Map() }

fn Names.declare(edit self, name: Str, place: Place) {
  if @declared.get(name) is some((_, earlier)) {
    fail Invalid { message: "{@kind} '{name}' is already declared at {earlier}" }
  }

  @declared[name] = (@declared.size, place)
}

fn Names.find(self, name: Str) -> Size {
  (position, _) = @declared.get(name)
    else fail Invalid { message: "there's no {@kind} named '{name}'" }
  position
}

// All the names that have been declared.
type Directory {
  satellites: Names = Names { kind: "satellite" },
  modes: Names = Names { kind: "mode" },
  packets: Names = Names { kind: "packet" },
  fields: List<Names> = [],  // One for each packet.
}

type Reader {
  fleet: Fleet = Fleet {},
  mistakes: List<Mistake> = [],
  names: Directory = Directory {},
  hex_lines: List<HexLine> = [],
}
  // So the next line gets a source that no setting has yet.
  claim every packet in @fleet.packets {
    every field in packet.fields { field.is_stated_before(@fleet.citations.size) }
  }

fn Reader.blame(edit self, line: Line, invalid: Invalid) {
  @mistakes.push(Mistake { place: line.place, message: invalid.message })
}

fn Reader.declare(edit self, block: Block) {
  place = block.line.place
  match block.head {
    :satellites(names) => for name in names {
      @names.satellites.declare(name, place)
      @fleet.satellites.push(name)
    }
    :modes(names) => for name in names {
      @names.modes.declare(name, place)
      @fleet.modes.push(name)
    }
    :packet(name) => {
      @names.packets.declare(name, place)
      @fleet.packets.push(Packet { name })
      @names.fields.push(Names { kind: "field" })
    }
    :field(name) => {
      packet_at = @packet_of(block)
      @names.fields[packet_at].declare(name, place)
      @fleet.packets[packet_at].fields.push(Field { name })
      if not block.clauses.any(below => below.clause is :bits(_)) {
        fail Invalid { message: "field '{name}' has no 'bits' line" }
      }
    }
    :override(_) => if block.clauses.is_empty() {
      fail Invalid { message: "this override changes nothing" }
    }
    :clause(_) => {}
  }
}

fn Reader.packet_of(self, block: Block) -> Size {
  @names.packets.find(block.packet
    else fail Invalid { message: "a field has to come below a packet" })
}

// With nothing to check, a forgotten file would look like a clean fleet.
fn Reader.check_complete(edit self) {
  for (keyword, is_missing) in [
    ("satellites", @fleet.satellites.is_empty()),
    ("modes", @fleet.modes.is_empty()),
    ("field", @fleet.packets.all(packet => packet.fields.is_empty())),
  ] {
    if is_missing {
      @mistakes.push(Mistake { place: none, message: "no file has a '{keyword}' line" })
    }
  }
}

// The field that a block is about. A definition names no satellites.
data Target { packet_at: Size, field_at: Size, satellites: List<Satellite> }

fn Reader.apply_block(edit self, block: Block) {
  claim if @mistakes.is_empty() { (old @mistakes).is_empty() and is_all_applied() }

  (packet_at, field_name, satellite_names) = match block.head {
    :field(name) => (@packet_of(block), name, List<Str>())
    :override(target) => (@names.packets.find(target.packet), target.field, copy target.satellites)
    :satellites(_) | :modes(_) | :packet(_) | :clause(_) => return
  }

  field_at = @names.fields[packet_at].find(field_name)
  satellites = satellite_names.map(name => Satellite(@names.satellites.find(name)))
  target = Target { packet_at, field_at, satellites }
  for below in block.clauses {
    @apply(target, below) catch failure {
      match failure {
        Invalid(invalid) => @blame(below.line, invalid)
        Conflict(conflict) => {
          earlier = @fleet.place_of(conflict.earlier)
          @blame(below.line, Invalid { message: "this is already set at {earlier}" })
        }
      }
    }
  }
}

fn Reader.apply(edit self, target: Target, below: ClauseLine) {
  claim @mistakes.size == old @mistakes.size
  claim if succeeds { Setting.state never failed }

  source = Source(@fleet.citations.size)
  is_override = not target.satellites.is_empty()
  @fleet.citations.push(Citation { place: below.line.place, is_override, quote: quote(below.line) })
  edit field = @fleet.packets[target.packet_at].fields[target.field_at]
  store(edit field, target, source, below.clause, @names)
  if below.hex is some(hex) { @hex_lines.push(@names.hex_line(target, source, hex.value)) }
}

// Looks up the names in a clause, and states it in the setting that it's about.
fn store(edit field: Field, target: Target, source: Source, clause: Clause, names: Directory) {
  proved require Int(source) >= 0 and field.is_stated_before(Int(source))
  claim field.is_stated_before(Int(source) + 1)
  claim if succeeds { Setting.state never failed }

  match clause {
    :bits(layout) => state(edit field.layout, target.scopes(), source, layout)
    :sent(tests, mode_names) => {
      condition = names.condition(target, tests, mode_names)
      state(edit field.sending, target.scopes(), source, Sending.when(condition))
    }
    :sent_never => state(edit field.sending, target.scopes(), source, Sending.switched_off)
    :convert(calibration) => state(edit field.conversion, target.scopes(), source, calibration)
    :unit(unit) => state(edit field.unit, target.scopes(), source, unit)
    :limit(alarm, limit, mode_names) => {
      modes = mode_names.map(name => Mode(names.modes.find(name)))
      state(edit field.limits.get(alarm), target.scopes(modes), source, limit)
    }
  }
}

fn Target.scopes(self, modes: [Mode] = []) -> List<Scope> {
  claim every scope in result { (scope.mode is none) == modes.is_empty() }

  or_all(@satellites).flat_map(satellite => or_all(modes).map(mode => Scope { satellite, mode }))
}

fn state<T: Owned>(edit setting: Setting<T>, scopes: [Scope], source: Source, take content: T) {
  proved require Int(source) >= 0 and setting.is_stated_before(Int(source))
  proved require every scope in scopes { (scope.mode is none) == (scopes[0].mode is none) }
  claim setting.is_stated_before(Int(source) + 1)
  claim if succeeds { Setting.state never failed }

  stated = Frozen.of(Stated { content, source })
  for scope in scopes { setting.state(scope, stated) }
}

fn Directory.condition(self, target: Target, tests: [Test], mode_names: [Str]) -> Condition {
  var asked = Map<Size, List<RawSet>>()
  for test in tests {
    field_at = @fields[target.packet_at].find(test.field)
    if field_at >= target.field_at {
      fail Invalid {
        message: "a condition can only test a field that's defined above its own, and '{test.field}' isn't",
      }
    }

    asked.get_or_insert(field_at, []).push(test.allowed)
  }

  var condition = Condition.always()
  for field_at, sets in asked {
    condition.restrict(:field(field_at), RawSet.intersection_of(sets))
  }

  var modes = RawSet.empty()
  for mode in mode_names.map(name => @modes.find(name)).sorted() {
    modes.push(Span { first: mode, last: mode })
  }

  if not mode_names.is_empty() { condition.restrict(:mode, modes) }
  condition
}

fn Directory.hex_line(self, target: Target, source: Source, hex: HighestHex) -> HexLine {
  Target { packet_at, field_at, satellites } = target
  highest = hex.map((tested, value) => {
    (if tested is some(name) { @fields[packet_at].find(name) } else { field_at }, value)
  })

  HexLine { source, packet_at, field_at, satellites, highest }
}

const max_quoted_words = 12

// A table can run for pages, so a citation only quotes the start of a long line.
fn quote(line: Line) -> Text {
  start = line.words.first_items(max_quoted_words).join(" ")
  if line.words.size > max_quoted_words { "{start} ..." } else { start }
}

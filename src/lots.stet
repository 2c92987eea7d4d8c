// The lots of specimens, and which specimen is in the press. A test can only count for that one.
import shared_state { Table, Visitor }
import ./refusal { Refusal }
import ./specimen { Findings, Peak, Specimen }

const max_lots = 100
pub const max_specimens = 100

const name_chars = ascii_set_where(c => c is 'a'..='z' | 'A'..='Z' | '0'..='9' | '-' | '_')

pub type LotName = Text where 1 <= it.size <= 32 and it.bytes.all(byte => name_chars.has(byte))

// Specimens count from 1.
pub type Number = Int where 1 <= it <= max_specimens

pub data Label { lot: LotName, number: Number }

pub type Specimens = List<Specimen> where it.size <= max_specimens

// `serial` is how many lots were created before this one, including any that have been forgotten.
data Lot { serial: Size, specimens: Specimens = [] }

// What's been found of the carton in the press is kept here, unless its lot has it.
type InPress = loose(Findings) | in_lot(Label)

pub type Lots {
  // The press is copied at each change, a hundred times a second, but a table's rows aren't.
  by_name: Table<Text, Lot> = Table(),
  created: Size = 0,
  carton: InPress = :loose(Findings()),
}
  claim if @carton is :in_lot(label) { @specimen(label) is not none }

pub spec fn Lots.specimen(self, label: Label) -> Specimen? {
  (try @by_name.get(label.lot)).specimens.get(label.number - 1)
}

// What tests have found of the carton in the press, whether or not it's in a lot.
pub spec fn Lots.found(self) -> Findings? {
  match @carton {
    :loose(found) => found
    :in_lot(label) => @specimen(label)?.found
  }
}

// Whether nothing differs from `before`, apart from what's been found of the carton in the press.
pub spec fn Lots.is_otherwise_as(self, before: Lots) -> Bool {
  @in_press() == before.in_press() and every label: Label {
    if label == @in_press() {
      @specimen(label)?.is_excluded == before.specimen(label)?.is_excluded
    } else {
      @specimen(label) == before.specimen(label)
    }
  }
}

pub fn Lots.new() -> Lots { Lots {} }

pub fn Lots.visit_tables(edit self, edit visitor: Visitor) { @by_name.visit(edit visitor) }

// This is none if the carton in the press belongs to no lot.
pub fn Lots.in_press(self) -> Label? {
  if @carton is :in_lot(label) { label } else { none }
}

// Oldest first.
pub fn Lots.names(self) -> List<Text> {
  @by_name.keys().sorted_by(name => @by_name.at(name).serial)
}

pub fn Lots.specimens(self, name: Str) -> read Specimens {
  (@by_name.get(name) else fail Refusal.no_lot).specimens
}

// Whether the carton in the press is a new, included specimen of `lot`, or of no lot if that's
// none, and every other specimen is as it was before.
pub spec fn Lots.has_added(self, before: Lots, lot: LotName?) -> Bool {
  @in_press()?.lot == lot and every label: Label {
    if label == @in_press() {
      before.specimen(label) is none and @specimen(label)?.is_excluded == false
    } else {
      @specimen(label) == before.specimen(label)
    }
  }
}

// Takes note of a new carton in the press, which becomes its lot's next specimen.
pub fn Lots.put_in(edit self, lot: LotName?) {
  claim if fails { identical(self, old self) }
  claim if succeeds { @has_added(old self, lot) and @found() == Findings() }

  @carton = if lot is some(name) { :in_lot(@add(name, Findings())) } else { :loose(Findings()) }
}

pub spec fn Lots.has_room(self, name: Str) -> Bool {
  if @by_name.get(name) is some(lot) { lot.specimens.size < 100 } else { @by_name.size() < 100 }
}

// Makes the carton that's in the press the lot's next specimen, with all that's been found of it.
pub fn Lots.join(edit self, lot: LotName) {
  claim succeeds == (old @in_press() is none and (old self).has_room(lot))
  claim if fails { identical(self, old self) }
  claim if succeeds { @has_added(old self, lot) and @found() == old @found() }

  :loose(found) = @carton else fail Refusal.in_lot
  @carton = :in_lot(@add(lot, found))
}

// Gives the lot its next specimen. The first one creates the lot.
fn Lots.add(edit self, name: LotName, found: Findings) -> Label {
  number = Number.of((@by_name.get(name)?.specimens.size else 0) + 1) else fail Refusal.no_room
  if not @by_name.has(name) {
    if @by_name.size() >= max_lots { fail Refusal.no_room }
    @by_name.put(name, Lot { serial: @created })
    @created += 1
  }

  @by_name.at_to_edit(name).specimens.push(Specimen { found })
  Label { lot: name, number }
}

// Counts a test that has just ended, for the carton that's in the press.
pub fn Lots.record(edit self, peak: Peak, is_collapse: Bool) {
  claim never panics
  claim @found() == (old @found())?.after(peak, is_collapse) and @is_otherwise_as(old self)

  match edit @carton {
    :loose(found) => found.record(peak, is_collapse)
    :in_lot(label) => {
      @by_name.at_to_edit(label.lot).specimens[label.number - 1].found.record(peak, is_collapse)
    }
  }
}

pub fn Lots.set_excluded(edit self, label: Label, is_excluded: Bool) {
  // It marks that one specimen, and changes nothing that any test has found.
  claim succeeds == ((old self).specimen(label) is not none)
  claim @in_press() == old @in_press()
  claim every other: Label {
    other == label or @specimen(other) == (old self).specimen(other)
  }

  claim if (old self).specimen(label) is some(was) {
    @specimen(label) == Specimen { ..was, is_excluded }
  }

  if label.number > @specimens(label.lot).size { fail Refusal.no_specimen }
  @by_name.at_to_edit(label.lot).specimens[label.number - 1].is_excluded = is_excluded
}

pub fn Lots.forget(edit self, name: Str) {
  claim @in_press() == if old @in_press()?.lot == name { none } else { old @in_press() }
  claim every label: Label {
    @specimen(label) == if label.lot == name { none } else { (old self).specimen(label) }
  }

  specimens = @specimens(name)
  if @carton is :in_lot(label) and label.lot == name {
    @carton = :loose(specimens[label.number - 1].found)
  }

  @by_name.remove(name)
}

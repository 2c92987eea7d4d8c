// The lots of specimens, and which specimen is in the press. A test can only count for that one.
import shared_state { Table, Visitor }
import ./refusal { Refusal }
import ./specimen { Peak, Specimen }

const max_lots = 100
pub const max_specimens = 100

const name_chars = ascii_set_where(c => c is 'a'..='z' | 'A'..='Z' | '0'..='9' | '-' | '_')

pub type LotName = Text where 1 <= it.size <= 32 and it.bytes.all(byte => name_chars.has(byte))

// Specimens count from 1.
pub type Number = Int where 1 <= it <= max_specimens

pub data Label { lot: LotName, number: Number }

pub type Specimens = List<Specimen> where it.size <= max_specimens

// `serial` is how many lots were created before this one, including any that have been forgotten.
data Lot { serial: Size, specimens: Specimens = [] }

pub type Lots {
  // The press is copied at each change, a hundred times a second, but a table's rows aren't.
  by_name: Table<Text, Lot> = Table(),
  created: Size = 0,

  // This is none if the carton in the press belongs to no lot.
  pub readonly in_press: Label? = none,

  // What tests have found of the carton in the press, whether or not it's in a lot. It's never
  // excluded, since that mark belongs to a lot.
  pub readonly found: Specimen = Specimen(),
}
  claim not @found.is_excluded
  claim if @in_press is some(label) {
    @specimen(label) is some(specimen)
      and specimen.best == @found.best
      and specimen.has_collapsed == @found.has_collapsed
  }

pub spec fn Lots.specimen(self, label: Label) -> Specimen? {
  (try @by_name.get(label.lot)).specimens.get(label.number - 1)
}

pub fn Lots.new() -> Lots { Lots {} }

pub fn Lots.visit_tables(edit self, edit visitor: Visitor) { @by_name.visit(edit visitor) }

// Oldest first.
pub fn Lots.names(self) -> List<Text> {
  @by_name.keys().sorted_by(name => @by_name.at(name).serial)
}

pub fn Lots.specimens(self, name: Str) -> read Specimens {
  (@by_name.get(name) else fail Refusal.no_lot).specimens
}

// Whether the carton in the press is a new specimen of `lot`, with what's been found of it, or of
// no lot if that's none, and every other specimen is as it was before.
pub spec fn Lots.has_added(self, before: Lots, lot: LotName?) -> Bool {
  @in_press?.lot == lot and every label: Label {
    if label == @in_press {
      before.specimen(label) is none and @specimen(label) == @found
    } else {
      @specimen(label) == before.specimen(label)
    }
  }
}

// Takes note of a new carton in the press, which becomes its lot's next specimen.
pub fn Lots.put_in(edit self, lot: LotName?) {
  claim if fails { identical(self, old self) }
  claim if succeeds { @has_added(old self, lot) and @found == Specimen() }

  @in_press = if lot is some(name) { @add(name, Specimen()) } else { none }
  @found = Specimen()
}

pub spec fn Lots.has_room(self, name: Str) -> Bool {
  if @by_name.get(name) is some(lot) { lot.specimens.size < 100 } else { @by_name.size() < 100 }
}

// Makes the carton that's in the press the lot's next specimen, with all that's been found of it.
pub fn Lots.join(edit self, lot: LotName) {
  claim succeeds == (old @in_press is none and (old self).has_room(lot))
  claim if fails { identical(self, old self) }
  claim if succeeds { @has_added(old self, lot) and @found == old @found }

  if @in_press is not none { fail Refusal.in_lot }
  @in_press = @add(lot, @found)
}

// Makes this the lot's next specimen. The first one creates the lot.
fn Lots.add(edit self, name: LotName, specimen: Specimen) -> Label {
  number = Number.of((@by_name.get(name)?.specimens.size else 0) + 1) else fail Refusal.no_room
  if not @by_name.has(name) {
    if @by_name.size() >= max_lots { fail Refusal.no_room }
    @by_name.put(name, Lot { serial: @created })
    @created += 1
  }

  @by_name.at_to_edit(name).specimens.push(specimen)
  Label { lot: name, number }
}

// Counts a test that has just ended, for the carton that's in the press.
pub fn Lots.record(edit self, peak: Peak, is_collapse: Bool) {
  claim never panics
  claim @in_press == old @in_press and @found == (old @found).after(peak, is_collapse)
  claim every label: Label {
    spec was = (old self).specimen(label)
    @specimen(label) == if label == @in_press { was?.after(peak, is_collapse) } else { was }
  }

  @found.record(peak, is_collapse)
  label = @in_press else return
  @by_name.at_to_edit(label.lot).specimens[label.number - 1].record(peak, is_collapse)
}

pub fn Lots.set_excluded(edit self, label: Label, is_excluded: Bool) {
  // It marks that one specimen, and changes nothing that any test has found.
  claim succeeds == ((old self).specimen(label) is not none)
  claim @in_press == old @in_press
  claim every other: Label {
    other == label or @specimen(other) == (old self).specimen(other)
  }

  claim if (old self).specimen(label) is some(was) {
    @specimen(label) is some(now)
      and now.is_excluded == is_excluded
      and now.best == was.best
      and now.has_collapsed == was.has_collapsed
  }

  if label.number > @specimens(label.lot).size { fail Refusal.no_specimen }
  @by_name.at_to_edit(label.lot).specimens[label.number - 1].set_excluded(is_excluded)
}

pub fn Lots.forget(edit self, name: Str) {
  claim @in_press == if old @in_press?.lot == name { none } else { old @in_press }
  claim every label: Label {
    @specimen(label) == if label.lot == name { none } else { (old self).specimen(label) }
  }

  if not @by_name.has(name) { fail Refusal.no_lot }
  @by_name.remove(name)
  if @in_press?.lot == name { @in_press = none }
}

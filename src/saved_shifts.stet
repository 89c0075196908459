// The latest shift that each press is known to have saved in. A press never goes back from a shift
// that it has saved, so its work in earlier shifts is over.
import ./tally { Shift }

pub type SavedShifts { by_press: Map<Int, Shift> }

pub fn SavedShifts.new() -> SavedShifts {
  claim every press: Int { result.at(press) == 1 }

  SavedShifts { by_press: Map() }
}

// Every press begins in shift 1, so a shop that closes nothing has nothing to keep here.
pub fn SavedShifts.at(self, press: Int) -> Shift { @by_press.get(press) else 1 }

pub fn SavedShifts.note(edit self, press: Int, shift: Shift) {
  claim @at(press) == max((old self).at(press), shift)
  claim every other: Int { other == press or @at(other) == (old self).at(other) }

  if shift > @at(press) { @by_press[press] = shift }
}

pub fn SavedShifts.merge(edit self, report: SavedShifts) {
  claim every press: Int { @at(press) == max((old self).at(press), report.at(press)) }

  for press, shift in report.by_press { @note(press, shift) }
}

// Which cells are unfit for the pack, and why.
import ./cell { Cell, MicroampHours, Microohms, Tray }

pub data Bounds { least_capacity: MicroampHours? = none, most_resistance: Microohms? = none }

// `by_hand` has the serial numbers of the cells that are rejected whatever they measure.
pub data Screening { bounds: Bounds = Bounds {}, by_hand: Set<Text> = Set() }

// The first two hold the bound that the cell is beyond.
pub type Reason = under(MicroampHours) | over(Microohms) | by_hand

// Whether a cell is in the tray, is within both bounds and hasn't been rejected by hand.
pub spec fn is_accepted(tray: Tray, screening: Screening, serial: Text) -> Bool {
  tray.get(serial) is some(cell)
    and (if screening.bounds.least_capacity is some(least) { cell.capacity >= least })
    and (if screening.bounds.most_resistance is some(most) { cell.resistance <= most })
    and not screening.by_hand.has(serial)
}

pub fn Bounds.reasons(self, cell: Cell) -> List<Reason> {
  var found = List<Reason>()
  if @least_capacity is some(least) and cell.capacity < least { found.push(:under(least)) }
  if @most_resistance is some(most) and cell.resistance > most { found.push(:over(most)) }
  found
}

// Every reason to reject a cell.
pub fn Screening.reasons(self, serial: Text, cell: Cell) -> List<Reason> {
  claim every reason: Reason {
    result.has(reason) == match reason {
      :under(least) => @bounds.least_capacity == least and cell.capacity < least
      :over(most) => @bounds.most_resistance == most and cell.resistance > most
      :by_hand => @by_hand.has(serial)
    }
  }

  var found = @bounds.reasons(cell)
  if @by_hand.has(serial) { found.push(:by_hand) }
  found
}

pub fn Screening.accepts(self, tray: Tray, serial: Text) -> Bool {
  claim result == is_accepted(tray, self, serial)

  tray.get(serial) is some(cell) and @reasons(serial, cell).is_empty()
}

// The cells that may be used, in the tray's order.
pub fn Screening.accepted(self, tray: Tray) -> List<Text> {
  claim every serial: Text { result.has(serial) == is_accepted(tray, self, serial) }

  tray.keys().filter(serial => @accepts(tray, serial))
}

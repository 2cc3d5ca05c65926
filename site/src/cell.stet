// What is known about each physical cell. Measurements are whole numbers, in thousandths of the
// unit that people write them in, so nominal voltages add up and compare exactly.

pub type MicroampHours = Int where 1000 <= it <= 2_000_000_000
pub type Microohms = Int where 10 <= it <= 100_000_000
pub type Millivolts = Int where 500 <= it <= 100_000

pub data Cell { capacity: MicroampHours, resistance: Microohms, nominal: Millivolts }

// Every cell that was measured, by its serial number, whether or not it's in the pack.
pub type Tray = Map<Text, Cell>

// At this size, a change already takes the page about a second to draw.
pub const max_cells = 1000

pub fn Cell.amp_hours(self) -> F64 { F64(@capacity) / 1e6 }

pub fn Cell.ohms(self) -> F64 { F64(@resistance) / 1e6 }

pub fn Cell.volts(self) -> F64 { F64(@nominal) / 1e3 }

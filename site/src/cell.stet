// What is known about each physical cell. Measurements are whole numbers, in thousandths of the
// unit that people write them in, so nominal voltages add up and compare exactly.

pub type MicroampHours = Int where 1000 <= it <= 2_000_000_000
pub const capacity_rule = "the capacity has to be from 1 mAh to 2,000 Ah."

pub type Microohms = Int where 10 <= it <= 100_000_000
pub const resistance_rule = "the resistance has to be from 0.01 mΩ to 100 Ω."

pub type Millivolts = Int where 500 <= it <= 100_000
pub const nominal_rule = "the nominal voltage has to be from 0.5 V to 100 V."

pub data Cell { capacity: MicroampHours, resistance: Microohms, nominal: Millivolts }

// Every cell that was measured, by its serial number, whether or not it's in the pack.
pub type Tray = Map<Text, Cell>

// At this size, a change already takes the page about a second to draw.
pub const max_cells = 1000

pub fn Cell.amp_hours(self) -> F64 { F64(@capacity) / 1e6 }

pub fn Cell.ohms(self) -> F64 { F64(@resistance) / 1e6 }

pub fn Cell.volts(self) -> F64 { F64(@nominal) / 1e3 }

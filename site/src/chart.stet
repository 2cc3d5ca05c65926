// The geometry of the charts. Positions are percentages of the plot, from its top left corner.
import ./discharge { Frame }
import ./outcome { Duty }

pub data Axis { low: F64, high: F64, step: F64 }
pub data Tick { label: Text, at: F64 }

// Times along a chart are in the largest of these that the run lasts at least three of.
pub table TimeUnit | symbol: Str | per_hour: F64 {
  hours            | "h"         | 1.0
  minutes          | "min"       | 60.0
  seconds          | "s"         | 3600.0
}

pub fn TimeUnit.for_run(hours: F64) -> TimeUnit {
  TimeUnit.all.first_where(unit => hours * unit.per_hour >= 3.0) else :seconds
}

// An axis with round ends that takes in all of `low` to `high`.
pub fn Axis.around(low: F64, high: F64) -> Axis {
  // Without a least span, rounding noise between cells that are alike would fill the chart.
  margin = max(0.0, max(high.abs() * 0.05, 1e-4) - (high - low)) / 2.0
  (bottom, top) = (if low >= 0.0 { max(0.0, low - margin) } else { low - margin }, high + margin)
  step = round_step(top - bottom)
  Axis { low: (bottom / step + 1e-6).floor() * step, high: (top / step - 1e-6).ceil() * step, step }
}

// An axis that ends exactly at `high`.
pub fn Axis.up_to(high: F64) -> Axis { Axis { low: 0.0, high, step: round_step(high) } }

// The smallest of 1, 2 or 5 times a power of ten that cuts `span` into at most six parts.
fn round_step(span: F64) -> F64 {
  power = 10.0.pow((span / 6.0).log10().floor())
  power * ([1.0, 2.0, 5.0].first_where(times => times * power * 6.0 >= span) else 10.0)
}

// How far along the axis a value is.
pub fn Axis.percent(self, value: F64) -> F64 { (value - @low) / (@high - @low) * 100.0 }

pub fn Axis.ticks(self) -> List<Tick> {
  places = (-@step.log10() - 1e-6).ceil().to_int_clamped(0, 12)
  count = ((@high - @low) / @step + 1e-6).floor().to_int_clamped(0, 20)
  List.filled_by(count + 1, index => {
    value = @low + F64(index) * @step
    Tick { label: value.to_fixed(places), at: @percent(value) }
  })
}

pub fn load_axis(frames: [Frame]) -> Axis {
  var low = F64.infinity(), high = 0.0
  for frame in frames {
    for amps in frame.amps { (low, high) = (min(low, amps), max(high, amps)) }
  }

  Axis.around(low, high)
}

// An SVG path with a line for the load on each of `cells`. When there are many, it skips frames.
pub fn load_path(frames: [Frame], cells: [Size], axis: Axis) -> Text {
  last = frames.size - 1
  stride = 1 + frames.size * cells.size / 12_000
  var path = ""
  for cell in cells {
    for index, frame in frames {
      if index % stride != 0 and index != last { continue }
      x = frame.hours / frames[last].hours * 100.0
      y = 100.0 - axis.percent(frame.amps[cell])
      path.add("{if index == 0 { "M" } else { "L" }}{x.to_fixed(2)},{y.to_fixed(2)}")
    }
  }

  path
}

// The cell whose line passes nearest to a point of the load chart.
pub fn nearest_line(frames: [Frame], axis: Axis, x: F64, y: F64) -> Size? {
  hours = frames[frames.size - 1].hours * x / 100.0
  frame = try frames.min_by(each => (each.hours - hours).abs().sort_key())
  gaps = frame.amps.map(amps => (100.0 - axis.percent(amps) - y).abs().sort_key())
  gaps.find(try gaps.min())
}

// The bars for one of the pack's outermost parts, such as S2.
pub data Cluster { key name: Text, duties: List<Duty>, is_labeled: Bool }

// Only about a dozen are labeled, so that the names don't run together.
pub fn clusters(duties: [Duty]) -> List<Cluster> {
  var by_name = Map<Text, List<Duty>>()
  for duty in duties {
    by_name.get_or_insert(duty.position.cut('-').0, []).push(duty)
  }

  spacing = by_name.size.ceil_div(12)
  var found = List<Cluster>()
  for name, members in by_name {
    found.push(Cluster { name, duties: members, is_labeled: found.size % spacing == 0 })
  }

  found
}

test "an axis has round ticks, even for values that are all the same" {
  expect Axis.around(2.26, 4.1).ticks().map(tick => tick.label)
    == ["2.0", "2.5", "3.0", "3.5", "4.0", "4.5"]
  expect Axis.around(3.0, 3.0).ticks().map(tick => tick.label)
    == ["2.90", "2.95", "3.00", "3.05", "3.10"]
  expect Axis.up_to(54.0).ticks().map(tick => tick.label) == ["0", "10", "20", "30", "40", "50"]
}

test "an axis takes in its values" (from: i16, length: u16, shift: u8) {
  scale = 10.0.powi(Int(shift % 7) - 6)
  (low, high) = (F64(from) * scale, (F64(from) + F64(length)) * scale)
  axis = Axis.around(low, high)
  expect -0.001 <= axis.percent(low) <= axis.percent(high) <= 100.001
  expect 2 <= axis.ticks().size <= 9
}

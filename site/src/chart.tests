import ./discharge { Conditions, Run }
import ./helpers { long_string }
import ./numbers { indexes }

test "a crowded chart skips frames, but every line runs from the start to the end" {
  size = each(100, 150, 200)
  frames = Run.of(long_string(size), Conditions { load: 2.0 }).frames
  path = load_path(frames, indexes(size), Axis.up_to(4.0))
  lines = path.split('M').list()[1..]
  expect lines.size == size
  expect lines.all(line => line.starts_with("0.00,50.00L") and line.ends_with("L100.00,50.00"))
}

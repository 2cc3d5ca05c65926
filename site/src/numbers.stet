// Two small jobs with whole numbers, which many files have.

// It's far above any measurement or runtime, and an F64 still holds it exactly. So a number that's
// too large for an Int stays too large for its range, and is refused there.
pub const far_too_large = 1 << 50

// The nearest whole number, from 0 to `far_too_large`.
pub fn rounded(value: F64) -> Int { value.round().to_int_clamped(0, far_too_large) }

// The numbers from 0 up to `count`, without that one.
pub fn indexes(count: Size) -> List<Size> { List.filled_by(count, index => Size(index)) }

expect [2.4, 2.5, -3.0, 1e300].map(rounded) == [2, 3, 0, far_too_large]
expect indexes(3) == [0, 1, 2] and indexes(0).is_empty()

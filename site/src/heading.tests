// columns.tests has the many ways to write each of these.
test "each kind of heading has its meaning" {
  cases: List<(Meaning, List<Text>)> = [
    (:serial, ["Serial", "S/N", "Cell ID", "바코드"]),
    (:capacity, ["Capacity", "mAh", "방전용량", "Operating capacity"]),
    (:rated_capacity, ["Rated capacity", "NomCap", "Capacity rating", "명목용량"]),
    (:resistance, ["DCIR at 50%", "내부저항", "Nominal resistance"]),
    (:nominal_voltage, ["Nominal", "Rated", "Vnom", "Rated pack voltage"]),
    (:plain_voltage, ["Voltage", "V", "셀전압"]),
    (:unclear_voltage, ["Test V", "Nominal value", "Nominal charge voltage", "Voltage rating"]),
    (:other, ["Lot", "OCV", "End voltage", "Rated current", "Rated value", "Capacity (%)"]),
  ]
  for (meaning, texts) in cases {
    for text in texts { expect (text, Heading.of(text).meaning) == (text, meaning) }
  }
}

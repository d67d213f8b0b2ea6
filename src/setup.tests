fn parse_line(line: Str) -> Setup { parse("a", line.words().map(word => Text(word))) }

const required = "mass_mg=10 nominal_mah_g=200 lower_v=3 upper_v=4.3"

expect parse_line(required).group == "a"
expect parse_line("mass_mg=10 lower_v=3 upper_v=4.3") fails :missing("nominal_mah_g")
expect parse_line("{required} colour=red") fails :invalid("colour")
expect parse_line("{required} mass_mg=11") fails :invalid("mass_mg")
expect parse_line("{required} group") fails :invalid("group")
expect parse_line(required).changed_by(["lower_v=4.3"]) fails :invalid("lower_v")

test "a mass has to be a positive number" {
  word: Text = "mass_mg={each("0", "-1", "nan", "inf", "1e300", "", "ten")}"
  expect parse_line(required).changed_by([word]) fails :invalid("mass_mg")
}

test "a setup reads back from its words" (setup: Setup) {
  if setup.lower < setup.upper { expect parse("a", setup.words()) == setup }
}

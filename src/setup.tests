import ./samples { coin_cell, words_of }

fn parse_line(line: Str) -> Setup { parse("a", words_of(line)) }

expect parse_line(coin_cell).group == "a"
expect parse_line("mass_mg=10 lower_v=3 upper_v=4.3") fails :missing("nominal_mah_g")
expect parse_line("{coin_cell} colour=red") fails :invalid("colour")
expect parse_line("{coin_cell} mass_mg=11") fails :invalid("mass_mg")
expect parse_line("{coin_cell} group") fails :invalid("group")
expect parse_line(coin_cell).changed_by(["lower_v=4.3"]) fails :invalid("lower_v")

test "the first required key that's left out is the one that's named" {
  var words = words_of(coin_cell)
  first = each(0..words.size)
  key = Text(key_of(words[first]))
  words.remove_range(first, each(first + 1..=words.size))
  expect parse("a", words) fails :missing(key)
}

test "a hold or a longest silence isn't stated by its key alone" {
  blank = each("", "=")
  expect parse_line(coin_cell.replace("=-", blank)) fails :invalid("hold_c")
  expect parse_line(coin_cell.replace("=900", each(blank, "=-"))) fails :invalid("gap_s")
}

test "a mass has to be a positive number" {
  word: Text = "mass_mg={each("0", "-1", "nan", "inf", "1e300", "", "ten")}"
  expect parse_line(coin_cell).changed_by([word]) fails :invalid("mass_mg")
}

test "the rate that decides is above 0 and up to 1,000, or a dash" {
  expect parse_line("{coin_cell} eol_c=1000").end_of_life_rate == 1_000
  expect parse_line("{coin_cell} eol_c=1").changed_by(["eol_c=-"]) == parse_line(coin_cell)

  value = each("0", "1e-7", "-1", "1000.001", "nan", "")
  expect parse_line("{coin_cell} eol_c={value}") fails :invalid("eol_c")
}

test "the baseline cycle is from 1 to 1,000,000, or a dash" {
  for number in [1, 1_000_000] {
    named = parse_line("{coin_cell} baseline_cycle={number}")
    expect named.baseline_cycle == number
    expect named.changed_by(["baseline_cycle=-"]) == parse_line(coin_cell)
  }

  value = each("0", "-1", "1000001", "2.5", "1e3", "x", "", "3 baseline_cycle=3")
  expect parse_line("{coin_cell} baseline_cycle={value}") fails :invalid("baseline_cycle")
}

test "the baseline cycle has to end up after formation, whichever word comes first" {
  clash = each("formation=3 baseline_cycle=3", "baseline_cycle=2 formation=3")
  expect parse_line("{coin_cell} {clash}") fails :invalid("baseline_cycle")

  named = parse_line("{coin_cell} formation=2 baseline_cycle=3")
  expect named.changed_by(["baseline_cycle=1", "formation=0"]).baseline_cycle == 1
  expect named.changed_by(["formation=9", "baseline_cycle=-"]).formation == 9
}

test "a setup reads back from its words" (setup: Setup) {
  if setup.lower >= setup.upper { return }
  if setup.baseline_cycle is some(number) and number <= setup.formation {
    expect parse("a", setup.words()) fails :invalid("baseline_cycle")
  } else {
    expect parse("a", setup.words()) == setup
  }
}

test "every setting reads back, and only a limit takes its unit" (
  settings: Settings,
  has_comma: Bool,
) {
  for quantity in Quantity.all {
    entry = quantity.entry_in(settings)
    number = if has_comma { written(entry).replace(".", ",") } else { written(entry).with_commas() }
    expect quantity.read(number, has_comma) == entry
    for unit in ["V", "v", "A", "a", "h/day", "Wh/day"] {
      is_own =
        (quantity, unit.upper_ascii()) is (:max_volts, "V") | (:max_amps, "A") | (:charge_amps, "A")
      for gap in ["", " ", "\u{a0}"] {
        expect quantity.read("{number}{gap}{unit}", has_comma)
          == if is_own { some(entry) } else { none }
      }
    }
  }
}

test "a number that could be misread is refused" {
  for typed in ["1.000", "9,5", "9,50 A", "1,0000", ",500", "0,500", "3 0", "A 30", "30 A A"] {
    expect Quantity.max_amps.read(typed, false) is none
  }

  for typed in ["1.000", "9,500", "1.000,5"] { expect Quantity.max_amps.read(typed, true) is none }
}

test "a number may have other digits, and marks that don't show" {
  for typed in ["３０．５", "٣٠٫٥ A", "\u{200f}30.5"] {
    expect Quantity.max_amps.read(typed, false) == Entry.max_amps(30.5)
  }
}

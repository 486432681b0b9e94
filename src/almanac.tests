test "a night's matches are in the same position, in earlier holidays with a matching name" {
  almanac = Almanac {
    holidays: [
      Holiday("Fair", 10, 12),
      Holiday(" FAIR", 13, 13),
      Holiday("Fair.", 20, 22),
      Holiday("Fair", 30, 31),
      Holiday("Fair", 40, 42),
    ],
  }

  days = List.filled_by(50, day => Day(day))
  expect days.filter(past => almanac.is_match(past, 30)) == [10, 13]
  expect days.filter(past => almanac.is_match(past, 31)) == [11]
  expect not days.any(past => almanac.is_match(past, 32))
  expect days.filter(day => not almanac.is_ordinary(day))
    == [10, 11, 12, 13, 20, 21, 22, 30, 31, 40, 41, 42]
}

test "names match just if they differ only in capitals, outer white space or an accent's encoding" {
  // Each row has some ways to type one name.
  names: List<List<Text>> = [
    ["P\u{e1}scoa", "P\u{c1}SCOA", "pa\u{301}scoa", "\tPA\u{301}SCOA\n", "P\u{e1}scoa\u{a0}"],
    ["Pascoa", "pascoa\u{3000}"],
    ["P\u{e0}scoa"],
    ["P\u{e1}s coa"],
    ["P\u{e1}s  coa"],
    ["P\u{e1}scoa 2"],
    ["P\u{e1}scoa \u{b2}"],
    ["T\u{1ebf}t", "T\u{ea}\u{301}t", "TE\u{302}\u{301}T"],
    ["Πάσχας", "ΠΆΣΧΑΣ"],
  ]

  (row, other_row) = (each(0..names.size), each(0..names.size))
  for name in names[row] {
    for other in names[other_row] {
      almanac = Almanac { holidays: [Holiday(name, 1, 1), Holiday(other, 2, 2)] }
      expect almanac.is_match(1, 2) == (row == other_row)
    }
  }
}

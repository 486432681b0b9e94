fn holiday(name: Str, first: Day, last: Day) -> Holiday { Holiday { name, first, last } }

test "a night's matches are in the same position, in earlier holidays with exactly that name" {
  almanac = Almanac {
    holidays: [
      holiday("Fair", 10, 12),
      holiday("Fair", 13, 13),
      holiday("fair", 20, 22),
      holiday("Fair", 30, 31),
      holiday("Fair", 40, 42),
    ],
  }

  days = List.filled_by(50, day => Day(day))
  expect days.filter(past => almanac.is_match(past, 30)) == [10, 13]
  expect days.filter(past => almanac.is_match(past, 31)) == [11]
  expect not days.any(past => almanac.is_match(past, 32))
  expect days.filter(day => not almanac.is_ordinary(day))
    == [10, 11, 12, 13, 20, 21, 22, 30, 31, 40, 41, 42]
}

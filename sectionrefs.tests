test "compress fails, and doesn't panic, if a path has no spelling" {
  digits = Level { style: :decimal, notation: :attached }
  broken = Outline { scheme: scheme.unchecked([digits, digits]) }
  expect broken.compress([[1], [2]]) == "1 and 2"
  expect broken.compress([[1, 2]]) fails :no_clear_spelling
}

test "compress fails if its items read back alone, but not as a list" {
  broken = Outline { scheme: scheme.unchecked([Level { style: :listed(["x", "or"]) }]) }
  expect broken.compress([[2]]) == "or"
  expect broken.compress([[1], [2], [1]]) fails :no_clear_spelling
}

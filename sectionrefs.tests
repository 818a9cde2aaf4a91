test "compress fails, and doesn't panic, if its text wouldn't read back" {
  broken = Outline { scheme: scheme.run_together() }
  expect broken.compress([[1], [2]]) == "1 and 2"
  expect broken.compress([[1, 2]]) fails :no_clear_spelling
}

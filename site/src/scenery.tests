test "the credit is chalked on the slate in full, so it's in every saved poster" {
  writing =
    alphabet.write("SIFTING ACORN MEAL IS SKILLED, LIVING WORK OF NATIVE CALIFORNIAN PEOPLES.")
  margin = (2000.0 - writing.width * 2.75) / 2.0
  expect margin > 50.0
  expect slate()
    .any(mark => mark.path == chalk.path_of(writing.placed(Vector(margin, 1900.0), 2.75)))
}

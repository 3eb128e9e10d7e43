test "a file's quotes are its own just if its first line has one" {
  is_csv = each(true, false)
  expect Draft.of_file(" \n\"locality\"\nAshby", is_csv: is_csv).quotes == :file
  expect Draft.of_file("locality\n\"Ashby\"", is_csv: is_csv).quotes == :cell
  expect Draft.pasted("\"locality\"\nAshby").quotes == :cell
}

test "they stay its own through an edit, until the first line is changed" {
  opened = Draft.of_file("\"locality\"\nAshby", is_csv: true)
  expect opened.edited("\"locality\"\nNewton")
    == Draft { text: "\"locality\"\nNewton", quotes: :file, is_csv_file: false }
  expect opened.edited("\"label\"\nAshby").edited(opened.text) == Draft.pasted(opened.text)
}

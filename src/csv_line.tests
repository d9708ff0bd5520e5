import csv

test "a cell with a comma or a double quote is quoted, and its quotes are doubled" {
  expect of(["Jawa, Barat", `the "old" lan`, `"`, ","])
    == `"Jawa, Barat","the ""old"" lan","""",","`
}

test "a cell with no comma or double quote isn't quoted or changed" {
  cell = each("", "Bogor; Kota", " a ", "a|b", "it's", "=1+1", `\.`, "\u{feff}Solo", "Café")
  expect of([cell, cell]) == "{cell},{cell}"
}

test "a control character is replaced, and is no reason to quote" {
  control = each("\n", "\r", "\t", "\u{1b}", "\u{85}", "\u{2028}")
  expect of(["a{control}b", "c"]) == "a\u{fffd}b,c"
}

fn expect_to_read_back(cells: List<Text>) {
  expect csv.rows("header\n{of(cells)}\n", ',')[1..]
    == [cells.map(cell => printf.replace_control_chars(cell))]
}

test "any cells read back" (first: Text, second: Text, others: List<Text>) {
  expect_to_read_back([first, second] + others)
}

const awkward: List<Text> = ["", "a", ",", `"`, "\n"]

test "every short mix of commas, quotes and line breaks reads back" {
  cell = each(awkward) + each(awkward) + each(awkward)
  expect_to_read_back([cell, cell, "last"])
}

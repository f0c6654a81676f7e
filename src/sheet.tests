fn stock(text: Str) -> Sheet { parse("stock.csv", text, ["shop"]) }

// Returns what's wrong with a file of names and counts.
fn complaint(text: Str) -> Text {
  {
    sheet = stock(text)
    _ = sheet.index()
    for row in sheet.rows { _ = row.counts() }
  } catch e {
    return "{e}"
  }

  "nothing"
}

test "a spreadsheet's export is read, with its mark, semicolons, spaces and empty rows" {
  sheet = stock("\u{feff}Shop; S ;M\r\n Leeds ;1; 2\r\n;;\r\n\"York; North\";0;1000000\r\n")
  expect sheet.sizes == ["S", "M"]
  expect sheet.rows.map(row => row.keys.join("")) == ["Leeds", "York; North"]
  expect sheet.rows.map(row => row.counts()) == [[1, 2], [0, 1_000_000]]
}

test "a bad header is refused" {
  expect complaint("") == "stock.csv: it's empty"
  expect complaint(each("shop", "branch,S"))
    == "stock.csv, line 1: the header has to be shop and then the sizes"
  expect complaint("shop,S,s") == "stock.csv, line 1: size s is listed twice"
  expect complaint("shop,S,")
    == "stock.csv, line 1: a size's name can't be blank or have control characters"
}

test "a bad row is refused with its line" {
  expect complaint("shop,S,M\nLeeds,1") == "stock.csv, line 2: expected 3 cells, but found 2"
  expect complaint("shop,S\nLeeds,1\n\nLEEDS,2") == "stock.csv, line 4: LEEDS is listed twice"
  expect complaint(each("shop,S\n,1", "shop,S\nLe\x1beds,1"))
    == "stock.csv, line 2: a name can't be blank or have control characters"
  expect complaint("shop,S\n\"Leeds,1").starts_with("stock.csv, line 2: ")
}

test "a count is a whole number in range" {
  cell = each("", "-1", "1.5", "two", "1000001", "99999999999999999999")
  expect complaint("shop,S\nLeeds,{cell}")
    == "stock.csv, line 2: expected a whole number from 0 to 1,000,000, but found \"{cell}\""
}

test "sizes have to be in the same order in every file" {
  first = parse("delivery.csv", "pack,packs,S,M", ["pack", "packs"])
  stock("shop,s,m").check_sizes(first)
  expect stock(each("shop,M,S", "shop,S")).check_sizes(first) fails Problem {
    message: "the sizes have to be S, M, as in delivery.csv",
    ..,
  }
}

test "no text makes the reader panic" (text: Text) {
  _ = complaint("shop,S\n{text}") + complaint(text)
}

import ./samples { cut_off, listed, name, sent, under }

const headings: Str = "series,episode,channel,start,end,interrupted\n"

fn refusal(text: Str, kind: Kind = :log) -> Text {
  _ = parse(text, kind, "log") catch e { return "{e}" }
  "accepted"
}

test "each row is a transmission that knows its line" {
  text = headings
    + "Sorjonen,1,TV1,2027-01-01 00:00,2027-01-01 00:20,Yes\n\n"
    + "Sorjonen, 1, TV1, 2027-01-01 01:00, 2027-01-01T00:00Z, \n"
  expect parse(text, :log, "log") == [
    Transmission { ..cut_off("TV1", 0h, 20m), reference: "log:2" },
    Transmission { ..sent("TV1", 1h), reference: "log:4" },
  ]
}

test "a spreadsheet's file is read, with its semicolons, extra columns and empty rows" {
  text = "\u{feff}Start;End;Channel;Note;Series;Episode\r\n"
    + "2027-01-01 00:00;2027-01-01 01:00;TV1;late, again;Sorjonen;1\r\n;;;;;\r\n"
  expect parse(text, :schedule, "plan") == [Transmission { ..sent("TV1", 0h), reference: "plan:2" }]
}

test "a file without the headings isn't taken for an empty one" {
  expect parse(headings, :log, "log").is_empty()
  expect refusal(each("", "hello\n"), each(Kind.all)) == "line 1: there's no column called series"
  expect refusal("series,episode,channel,start,end,interupted\n")
    == "line 1: there's no column called interrupted"
}

test "a bad cell is refused by its line and column" {
  expect refusal(headings + "S,1, ,2027-01-01 00:00,2027-01-01 01:00,")
    == "line 2: channel can't be blank"
  expect refusal(headings + "S,1,TV1,2027-01-01 01:00,2027-01-01 01:00,")
    == "line 2: end has to be after start"
  expect refusal(headings + "S,1,TV1,2027-01-01 00:00,2027-01-01 01:00,maybe")
    == "line 2: interrupted has to be yes, no or empty"
  expect refusal(headings + "S,1,TV1,2027-03-28 03:30,2027-03-28 05:00,")
    == "line 2: start never came, as the clocks went forward"
  expect parse(headings + "S,1,TV1", :log, "log") fails csv.ParseError { line: 2, .. }
}

test "a row that lacks a cell is refused, and never skipped as an empty one" {
  cells: List<Text> = ["S", "1", "TV1", "2027-01-01 00:00", "2027-01-01 01:00", "no"]
  at = each(0..5)
  var lacking = copy cells, alone = List.filled(6, Text(""))
  lacking[at] = ""
  alone[at] = cells[at]
  expect refusal(headings + lacking.join(",")).starts_with("line 2: {Kind.log.columns[at]} ")
  expect refusal(headings + alone.join(",")).starts_with("line 2: ")
}

test "a row that says no wasn't interrupted" {
  text = headings + "S,1,TV1,2027-01-01 00:00,2027-01-01 01:00,{each("no", " No ")}"
  expect parse(text, :log, "log").map(row => row.is_interrupted) == [false]
}

test "a row may name its license, in a log or a schedule" {
  text = "series,episode,channel,start,end,interrupted, License\n"
    + "Sorjonen,1,TV1,2027-01-01 00:00,2027-01-01 01:00,, L-1 \n"
    + "Sorjonen,1,TV1,2027-01-01 01:00,2027-01-01 02:00,,{each("", " ", "\u{a0}")}\n"
  expect parse(text, each(Kind.all), "log") == [
    Transmission { ..under("L-1", sent("TV1", 0h)), reference: "log:2" },
    Transmission { ..sent("TV1", 1h), reference: "log:3" },
  ]
}

test "a listing is read as a log is, and a row may lack an end or name a license" {
  text = "\u{feff}Closes;Opens;Note;Series;Episode; License\r\n"
    + "2027-01-01T00:00Z;2027-01-01 00:00;early, again;Sorjonen;1;\r\n;;;;;\r\n"
    + "{each("", " ")};2027-01-01 01:00;;Sorjonen;1; L-1 \r\n"
  expect parse_listing(text, "web") == [
    listings.Row { ..listed(0h, 2h), reference: "web:2" },
    listings.Row { ..listed(1h, none), reference: "web:4", license: name("L-1") },
  ]
}

fn listing_refusal(text: Str) -> Text {
  _ = parse_listing(text, "web") catch e { return "{e}" }
  "accepted"
}

test "a listing needs each of its columns, so a misspelled closes isn't taken for no end" {
  all: Str = "series,episode,opens,closes\n"
  column = each("series", "episode", "opens", "closes")
  expect parse_listing(all, "web").is_empty()
  expect listing_refusal(all.replace(column, "x")) == "line 1: there's no column called {column}"
}

fn row_refusal(row: Str) -> Text { listing_refusal("series,episode,opens,closes\n{row}") }

test row_refusal {
  " ,1,2027-01-01 01:00,"                 => "line 2: series can't be blank"
  "S,,2027-01-01 01:00,"                  => "line 2: episode can't be blank"
  "S,1,,"                                 => "line 2: opens isn't a date and time such as 2027-01-31 21:00"
  "S,1,2027-01-01 01:00,2027-01-02"       => "line 2: closes isn't a date and time such as 2027-01-31 21:00"
  "S,1,2027-01-01 01:00,2027-03-28 03:30" => "line 2: closes never came, as the clocks went forward"
  "S,1,2027-01-01 01:00,2027-01-01 01:00" => "line 2: closes has to be after opens"
  "S,1,2027-01-01 01:00,2027-01-01 00:59" => "line 2: closes has to be after opens"
}

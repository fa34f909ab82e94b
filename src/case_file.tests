import ./team { date }

// Today is 1 March, and A3 is already saved on 12 February.
fn outcome(text: Str) -> Text {
  found = new_cases(text, date("2027-03-01"), key => {
    if key == "a3" { date("2027-02-12") } else { none }
  }) catch e {
    return e.message
  }

  found.map(case => "{case.folio} {case.day}").join(", ")
}

test "a file may be saved in any of the usual ways" {
  text = each(
    "Folio,Day\nA1,2027-01-31\nÑ 2,2027-03-01",
    "\u{feff}\"Folio\",\"Day\"\r\n\"A1\",\"2027-01-31\"\r\n\"Ñ 2\",\"2027-03-01\"\r\n",
    "day, FOLIO\n2027-01-31 , A1\n\n2027-03-01,Ñ 2\u{a0}\n\n",
  )

  expect outcome(text) == "A1 2027-01-31, Ñ 2 2027-03-01"
}

test "a repeat is skipped, however its folio is typed" {
  expect outcome("Folio,Day\n a\u{200b}3,2027-02-12\nB 1,2027-02-01\nb  1,2027-02-01")
    == "B 1 2027-02-01"
  expect outcome("Folio,Day\n") == ""
}

test "a folio's length is in characters" {
  expect outcome("Folio,Day\n{"ñ".repeat(40)},2027-02-01") == "{"ñ".repeat(40)} 2027-02-01"
}

test "a refusal names the first bad line" {
  bad_day = "The day has to be a date from 1970 on, written as 2027-02-12."
  (line, why) = each(
    ("a3,2027-02-13", "Folio a3 is already on 12 Feb 2027."),
    ("a6,2027-02-03", "Folio a6 is already on 2 Feb 2027."),
    ("A7,2027-03-02", "2 Mar 2027 hasn't come."),
    ("A7,2027-02-30", bad_day),
    ("A7,12/02/2027", bad_day),
    ("A7,0027-02-12", bad_day),
    ("A7,", bad_day),
    ("A7", "It needs just a folio and a day."),
    ("A7,2027-02-12,", "It needs just a folio and a day."),
    (" ,2027-02-12", "A folio has 1 to 40 characters."),
    ("\u{200b},2027-02-12", "A folio has 1 to 40 characters."),
    ("{"A".repeat(41)},2027-02-12", "A folio has 1 to 40 characters."),
    ("A\u{2066}7,2027-02-12", "The folio has an invisible character."),
    ("A6\u{202a},2027-02-02", "The folio has an invisible character."),
    ("A\u{fffd}7,2027-02-12", "Save the file as CSV in UTF-8."),
    ("\"A7,2027-02-12", "This isn't valid CSV. Look at its quotes."),
    ("A\"7,2027-02-12", "This isn't valid CSV. Look at its quotes."),
  )

  expect outcome("Folio,Day\nA6,2027-02-02\n{line}\nA8,never\n") == "Line 3: {why}"
  expect outcome("Folio,Day\r\n\r\nA6,2027-02-02\r\n{line}\r\nA8,never") == "Line 4: {why}"
}

test "a file needs just its two headings" {
  text = each("", "A1,2027-01-31", "Folio\n", "Folio,Day,Name\n", "Folio;Day\n", "Folio,Folio")
  expect outcome(text) == "Line 1: The headings have to be Folio and Day."
}

test "a file has up to 10,000 lines under its headings, including repeats" {
  full = "Folio,Day\n" + "A1,2027-01-31\n".repeat(10_000)
  expect outcome(full + "\n") == "A1 2027-01-31"
  expect outcome(full + "A1,2027-01-31")
    == "Line 10002: A file can have up to 10,000 lines of cases."
}

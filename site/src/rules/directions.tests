import ./answers { Meaning }
import ./copies { Reader }
import ./helpers { at, listing, rows_for, sample_but, settle }
import ./moves { move_to }
import ./report { Damage, Person, Report }

// Writes whatever runs from the right as «…», and each piece that's set apart as ‹…›.
fn laid_out(reader: Reader, report: Report) -> Text {
  rows_for(reader, report)
    .flat_map(row => runs_of(row.line.pieces))
    .map(run => {
      text = run.pieces.map(placed => written(placed)).join("")
      if run.direction == :rtl { "«{text}»" } else { text }
    })
    .join("")
}

fn written(placed: Placed) -> Text {
  match placed.direction {
    some(:rtl) => "‹«{placed.piece.text}»›"
    some(:ltr) => "‹{placed.piece.text}›"
    none => placed.piece.text
  }
}

fn about(cause: Text) -> Report {
  people: List<Person> = [Person { name: "דוד", role: "נהג" }, Person { name: "Moshe Levi" }]
  Report { ..listing(people), cause }
}

test "the full record sets a name apart, unless it's in a phrase of its own direction" {
  (cause, wanted) = each(
    ("Moshe דחף את דוד", "«‹Moshe› דחף את דוד»"),
    ("דוד pushed Moshe", "‹«דוד»› pushed Moshe"),
    ("דוד, Moshe", "‹«דוד»›, ‹Moshe›"),
    ("He said:\nדוד נפל", "He said:\nדוד נפל"),
  )
  expect laid_out(:record, about(cause)).contains("happened{wanted}Notices")
}

test "a label or a blank never sets the direction, and a word that isn't a person does" {
  var report = about("Moshe נפל על דוד")
  for (meaning, wanted) in [
    (Meaning.unlisted, "«‹[another person]› נפל על ‹«[נהג 1]»›»"),
    (Meaning.wording("Moshe"), "«‹[…]› נפל על ‹«[נהג 1]»›»"),
    (Meaning.wording("It"), "It נפל על ‹«[נהג 1]»›"),
  ] {
    settle(edit report, 0, meaning, source: :cause)
    expect laid_out(:board, report).contains("happened{wanted}Names")
  }

  expect laid_out(:board, about("Moshy נפל")).contains("«‹[name?]› נפל»")
}

test "a label stays in one piece in a line that's censored" {
  var report = about("Moshe דחף את Levi")
  settle(edit report, 0, :unlisted, source: :cause)
  settle(edit report, 1, :wording("Levi"), source: :cause)
  expect laid_out(:board, report).contains("«‹[another person]› דחף את ‹[…]›»")
}

test "each thing that's typed has its own direction, and the form's words keep theirs" {
  var report = Report { ..about(""), damage: [Damage { id: 1, item: "מדף 3", cost: 20 }] }
  report.people[1] = Person {
    name: "דוד",
    nicknames: ["דודי"],
    role: "נהג B",
    harm: :treated,
    injury: "Moshe פצע אותו",
  }

  move_to(
    edit report,
    sample_but(terms => {
      terms.name = "אקמה 2"
      terms.recipients[0].name = "מנהל HR"
    }),
    at("2027-01-08T09:00"),
  )
  record = laid_out(:record, report)
  for wanted in [
    "1. «מדף 3» ($20)",
    "Injury: «‹Moshe› פצע אותו»\nRole: «נהג B». Known as ‹«דודי»›. Shared copies say ‹«[נהג B 1]»›.",
    "«מנהל HR»: No deadline yet.",
    "This report is under: «אקמה 2» (saved",
    " to «אקמה 2» (saved",
    "\n«מנהל HR»: added",
  ] {
    expect record.contains(wanted)
  }
}

test "laying a line out loses no piece, and moves none" (pieces: List<Piece>) {
  expect runs_of(pieces).flat_map(run => run.pieces).map(placed => placed.piece) == pieces
}

import ./answers { answer }
import ./example { example_report }
import ./helpers { at }
import ./passages { passages_of }
import ./reasons { reason_for }

test "a report that was saved with one telling for each recipient loses nothing" {
  var report = example_report(at("2027-01-08T09:00"))
  spot = passages_of(report).flat_map(passage => passage.matches())[0].spot
  answer(edit report, spot, :unlisted)
  telling = `{"at":"2027-01-07T17:30:00.000Z","severity":"moderate","worst_harm":"time_off",`
    + `"outcomes":[{"number":1,"relation":"employee","harm":"time_off"},`
    + `{"number":2,"relation":"employee","harm":"first_aid"},`
    + `{"number":3,"relation":"contractor","harm":"unhurt"},`
    + `{"number":4,"relation":"employee","harm":"unhurt"}],`
    + `"duties":["manager_routine","human_resources","insurer_injury","insurer_damage",`
    + `"committee_routine","staff"]}`
  facts = json.encode(report).replace(`"stet_version":3,`, "").cut_text(`"tellings"`).0
  saved = facts + `"told":[["human_resources",` + telling + "]]}"
  expect not saved.contains("version") and not saved.contains("recipient")
  expect json.decode_saved<Report>(saved) == report
}

test "each row that an old telling can name is one of the sample's, and so is each recipient" {
  expect Duty.all.map(duty => "{duty.recipient.label}: {reason_for(duty.condition)}")
    == sample().terms.recipients
      .flat_map(listed => listed.duties.map(duty => "{listed.name}: {reason_for(duty.condition)}"))
}

test "an old telling covers only its own recipient's rows, though it listed everyone's" {
  telling = TellingV2 {
    recipient: :regulator,
    at: at("2027-01-08T09:00"),
    severity: :serious,
    worst_harm: :admitted,
    duties: [:manager_at_once, :manager_routine, :regulator_admission, :insurer_injury],
  }

  expect telling.upgraded().conditions == [:outcome(:admitted, none)]
}

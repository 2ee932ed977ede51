import ./answers { answer, passages_of }
import ./example { example_report }
import ./helpers { at }

test "a report that was saved with ticks loses nothing, and each tick is one telling" {
  var report = example_report(at("2027-01-08T09:00"))
  spot = passages_of(report).flat_map(passage => passage.matches())[0].spot
  answer(edit report, spot, :unlisted)
  saved = json.encode(report)
    .replace(`"stet_version":3,`, "")
    .replace(`,"policy":` + json.encode(sample), "")
    .replace(`"tellings":[{"recipient":"human_resources",`, `"told":[["human_resources",{`)
    .replace(`"staff"]}]`, `"staff"]}]]`)
  expect not saved.contains("version") and not saved.contains("recipient")
  expect json.decode_saved<Report>(saved) == report
}

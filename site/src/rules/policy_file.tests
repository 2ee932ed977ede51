import ./helpers { acme }

fn is_refused(text: Str) -> Bool {
  _ = read_policy(text.bytes) catch _ { return true }
  false
}

test "a policy reads back from its file, whatever its names" (name: Text) {
  var terms = acme().terms
  terms.name = "A{name}"
  terms.recipients[0].name = "1{name}"
  terms.damage.critical = 92_233_720_368_547_758.07
  expect read_policy(file_text(accept(terms, none)).bytes).terms == terms
}

test "a file that's cut short, or has lost a line, never reads as a policy with other terms" {
  text = file_text(acme())
  expect not is_refused(text)
  for size in 0..text.trim().size { expect is_refused(text[..size]) }
  lines = text.lines()
  for i in 0..lines.size {
    expect is_refused(
      (lines[..i].map(line => "{line}") + lines[i + 1..].map(line => "{line}")).join("\n")
    )
  }
}

test "a file that was changed by hand is held to the rules, and to the format" {
  (good, bad) = each(
    (`"hours": 6`, `"hours": 0`),
    (`"hours": 6`, `"hours": 1.5`),
    (`"hours": 6`, `"hours": 6, "hours": 60`),
    (`"hours": 6`, `"hours": 6, "only_on": "weekdays"`),
    (`"died": "critical"`, `"died": "serious"`),
    (`"Union rep"`, `" insurer"`),
    (`"employee"`, `"volunteer"`),
    (`"treated",`, `"unhurt",`),
    (`10000.00`, `10000.001`),
    ("workplace_incident_policy", "holiday_policy"),
  )
  expect is_refused(file_text(acme()).replace(good, bad))
}

// Moving a report to another policy.
import ./formats { allowance }
import ./lines { Line, plain, typed }
import ./notices { notice_to }
import ./policy { Edition, Policy, distinct_names, is_same_name }
import ./report { Report }
import ./severity { Severity, severity_of }

// The hours that a recipient had before a move and after it, which are none if they had no notice.
pub data Change { recipient: Text, before: Int?, after: Int? }

// What a move does to a report, as its facts stand at the time.
pub data Effect { severity_before: Severity, severity_after: Severity, changes: List<Change> }

pub data Move { at: Moment, from: Edition, to: Edition, effect: Effect }

fn hours_for(report: Report, name: Str) -> Int? { notice_to(report, name)?.duty.hours }

pub fn effect_of(report: Report, policy: Policy) -> Effect {
  spec after = Report { ..report, policy }
  claim result.severity_before == severity_of(report)
    and result.severity_after == severity_of(after)
  claim every change in result.changes {
    change.before == hours_for(report, change.recipient)
      and change.after == hours_for(after, change.recipient)
      and change.before != change.after
  }

  claim every name in policy.names() + report.policy.names() {
    if hours_for(report, name) != hours_for(after, name) {
      any change in result.changes { is_same_name(name, change.recipient) }
    }
  }

  moved = Report { ..report, policy }
  names = policy.names() + report.policy.names()
  changed = distinct_names(names.filter(name => hours_for(report, name) != hours_for(moved, name)))
  Effect {
    severity_before: severity_of(report),
    severity_after: severity_of(moved),
    changes: changed.map(name => Change {
      recipient: name,
      before: hours_for(report, name),
      after: hours_for(moved, name),
    }),
  }
}

pub fn move_to(edit report: Report, policy: Policy, at: Moment) {
  // No telling is lost or altered, and nor is any fact.
  claim identical(report, Report { ..old report, policy, moves: report.moves })
  claim report.moves
    == old report.moves + [
      Move {
        at,
        from: old report.policy.edition(),
        to: policy.edition(),
        effect: effect_of(old report, policy),
      },
    ]

  effect = effect_of(report, policy)
  report.moves.push(Move { at, from: report.policy.edition(), to: policy.edition(), effect })
  report.policy = policy
}

// The page shows these lines before a move, and the full record has them afterwards.
pub fn Effect.lines(self) -> List<Line> {
  var lines: List<Line> = [
    Line.plain("Severity: {@severity_before.label} before, {@severity_after.label} after."),
  ]
  for change in @changes {
    text = match (change.before, change.after) {
      (some(before), some(after)) => ": from {allowance(before)} to {allowance(after)}."
      (none, some(after)) => ": added, within {allowance(after)}."
      (_, none) => ": dropped."
    }

    lines.push(Line { pieces: typed(plain(change.recipient)) + plain(text) })
  }

  if @changes.is_empty() {
    lines.push(Line.plain("No notice is added, dropped or given other hours."))
  }

  lines
}

pub fn Effect.sentences(self) -> List<Text> { @lines().map(line => line.text()) }

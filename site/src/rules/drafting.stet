// Chooses what each reader gets, and words it. A draft for a shared copy has labels in place of the
// names that were found, but hasn't been censored, so package.stet lets only copies.stet ask for
// one.
import ./copies { Reader }
import ./copy_claims { is_for, is_label, reproduces, reproduces_from, stands_for }
import ./formats { dollars, timestamp }
import ./free_texts { Source, is_written }
import ./labels { labels_of }
import ./lateness { lateness }
import ./lines { Layout, Line, Piece, Row, plain, separated, styled, typed }
import ./mentions { segments_of }
import ./notices { notices_of }
import ./passages { Match, Passage, open_question_count, passages_of }
import ./policy { Edition }
import ./report { Person, PersonNumber, Report, untitled }
import ./roster { Roster }
import ./severity { deciding_grounds, severity_of }
import ./telling { former_recipients, history_of }
import ./telling_again { news_for }

const another_person = Piece { text: "[another person]", style: :blank }

type Draft {
  reader: Reader,
  report: read Report,
  passages: List<Passage>,
  labels: Map<PersonNumber, Text>,
}
  claim identical(@passages, passages_of(@report)) and identical(@labels, labels_of(@report))

pub fn draft(
  reader: Reader,
  report: Report,
  now: Moment,
  offset_at: fn(Moment) -> Duration,
) -> List<Row> {
  claim every source: Source {
    every text: Text {
      if is_written(report, source, text) and is_for(source, reader) {
        any row in result { reproduces(row.line, source, text, reader, report) }
      }
    }
  }

  sheet = Draft { reader, report, passages: passages_of(report), labels: labels_of(report) }
  sheet.rows(now, at => timestamp(at, offset_at(at)))
}

// `write_time` is a parameter, and no field of a Draft, because a closure can't be stored.
fn Draft.rows(self, now: Moment, write_time: fn(Moment) -> Text) -> List<Row> {
  var rows = @opening() + @facts(write_time)
  if @reader != :board { rows += section("People", @people()) }
  rows += section("What happened", @events())
  if @reader != :board { rows += section("Damage", @damage()) }
  rows += section("Why it happened", @cause())
  rows += section("Follow-up", @follow_ups())
  if @reader == :record { rows += section("Notices", @notices(now, write_time)) }
  if @reader == :record { rows += section("Policy", @policy(write_time)) }
  rows + [@footnote()]
}

// If there's a passage for this text, one of the rows gives it.
spec fn Draft.includes(self, rows: [Row], source: Source, text: Text) -> Bool {
  not @has_passage(source, text)
    or any row in rows { reproduces(row.line, source, text, @reader, @report) }
}

spec fn Draft.has_passage(self, source: Source, text: Text) -> Bool {
  any passage in @passages { passage.source == source and passage.text == text }
}

fn plain_row(layout: Layout, text: Str) -> Row { Row { layout, line: Line.plain(text) } }

fn fact(caption: Str, value: Line) -> Row { Row { layout: :fact, line: value.after("{caption}:") } }

fn recipient_row(name: Str, status: Str) -> Row {
  pieces = typed(styled(:lead, name)) + styled(:lead, ": ") + plain(status)
  Row { layout: :fact, line: Line { pieces } }
}

fn step(index: Int, line: Line) -> Row { Row { layout: :step, line: line.after("{index + 1}.") } }

fn section(heading: Str, rows: List<Row>) -> List<Row> {
  if rows.is_empty() { [] } else { [plain_row(:heading, heading)] + rows }
}

fn Draft.opening(self) -> List<Row> {
  claim @includes(result, :title, @report.title)

  title = @free_text(:title, @report.title) else Line.plain(untitled)
  var rows: List<Row> = [
    plain_row(:masthead, @reader.masthead),
    Row { layout: :title, line: title },
  ]
  open = open_question_count(@passages)
  if open > 0 {
    rows.push(plain_row(:warning, "Draft: {open.with_noun("name", "names")} still to be checked."))
  }

  rows
}

fn Draft.facts(self, write_time: fn(Moment) -> Text) -> List<Row> {
  claim @includes(result, :place, @report.place)

  var rows: List<Row> = [fact("Severity", Line.plain(severity_of(@report).label))]
  grounds = deciding_grounds(@report).join("; ")
  if @reader != :board and not grounds.is_empty() {
    rows.push(fact("Because", Line.plain(grounds)))
  }

  if @free_text(:place, @report.place) is some(place) { rows.push(fact("Where", place)) }
  prove @includes(rows, :place, @report.place)
  if @report.happened_at is some(at) { rows.push(fact("Happened", Line.plain(write_time(at)))) }

  if @reader != :board and @report.known_at is some(at) {
    rows.push(fact("Became known", Line.plain(write_time(at))))
  }

  hazards = @report.hazards.map(hazard => hazard.label).join("; ")
  if not hazards.is_empty() { rows.push(fact("Hazards", Line.plain(hazards))) }
  rows.push(fact("People hurt", Line.plain("{@report.hurt_people().size}")))
  if @reader != :board and @report.author is some(author) {
    rows.push(fact("Reported by", Line { pieces: [@person(author)] }))
  }

  rows
}

fn Draft.people(self) -> List<Row> {
  record_roster = if @reader == :record { some(Roster(@report)) } else { none }
  @report.people.map((number, person) => {
    about = " · {person.relation.label}. {person.involvement.label}. {person.harm.label}."
    var pieces: List<Piece> = [@person(number)] + plain(about)
    if record_roster is some(roster) { pieces += private_details(person, @labels[number], roster) }
    Row { layout: :paragraph, line: Line { pieces } }
  })
}

fn private_details(person: Person, label: Str, roster: Roster) -> List<Piece> {
  var details = List<Piece>()
  if person.harm != :unhurt and not person.injury.is_blank() {
    details += plain("\nInjury: ") + with_names_marked(person.injury, roster)
  }

  details += plain("\n")
  if not person.role.is_blank() {
    details += plain("Role: ") + with_names_marked(person.role, roster) + plain(". ")
  }

  if not person.nicknames.is_empty() {
    nicknames = person.nicknames.map(nickname => styled(:name, nickname))
    details += plain("Known as ") + separated(nicknames, ", ") + plain(". ")
  }

  details + plain("Shared copies say ") + styled(:name, "[{label}]") + plain(".")
}

// Nothing is asked about the names in this text. They're only found so as not to set its direction.
fn with_names_marked(written: Str, roster: Roster) -> List<Piece> {
  typed(segments_of(written.trim(), roster).flat_map(segment => match segment {
    :prose(text) => plain(text)
    :mention(mention) => styled(:name, mention.text)
  }))
}

fn Draft.events(self) -> List<Row> {
  claim every event in @report.events { @includes(result, :event(event.id), event.text) }

  var rows = List<Row>()
  for event in @report.events {
    if @free_text(:event(event.id), event.text) is some(line) { rows.push(step(rows.size, line)) }
  }

  rows
}

fn Draft.damage(self) -> List<Row> {
  claim every damage in @report.damage { @includes(result, :damage(damage.id), damage.item) }

  var rows = List<Row>()
  for i, damage in @report.damage {
    var line = @free_text(:damage(damage.id), damage.item) else Line.plain("Unnamed item")
    cost = if damage.cost is none { "no estimate yet" } else { dollars(damage.cents()) }
    line.pieces += plain(" ({cost})")
    rows.push(step(i, line))
  }

  if @report.damage_cents() > 0 {
    rows.push(fact("Estimated total", Line.plain(dollars(@report.damage_cents()))))
  }

  rows
}

fn Draft.cause(self) -> List<Row> {
  claim @includes(result, :cause, @report.cause)

  line = @free_text(:cause, @report.cause) else return []
  [Row { layout: :paragraph, line }]
}

fn Draft.follow_ups(self) -> List<Row> {
  claim every row in @report.follow_ups { @includes(result, :follow_up(row.id), row.text) }

  var rows = List<Row>()
  for follow_up in @report.follow_ups {
    var line = @free_text(:follow_up(follow_up.id), follow_up.text) else continue
    line.pieces += plain(if follow_up.is_done { "\nDone" } else { "\nTo do" })
    if follow_up.due is some(due) { line.pieces += plain(" · due {due}") }
    if follow_up.owner is some(owner) { line.pieces += plain(" · ") + [@person(owner)] }
    rows.push(step(rows.size, line))
  }

  rows
}

fn Draft.notices(self, now: Moment, write_time: fn(Moment) -> Text) -> List<Row> {
  var rows = notices_of(@report).map(notice => {
    due = if notice.due is some(at) { "Due {write_time(at)}" } else { "No deadline yet" }
    tellings = @tellings(notice.recipient.name, now, write_time)
    told = if tellings.is_empty() { " Not yet told" } else { "\n" + tellings.join(".\n") }
    remark = if notice.standing(@report, now) == :outdated {
      ", {news_for(@report, notice.recipient, now).in_record()}"
    } else {
      ""
    }

    recipient_row(notice.recipient.name, "{due}.{told}{remark}.")
  })

  if rows.is_empty() { rows.push(plain_row(:paragraph, "Nobody has to be told.")) }
  for recipient in former_recipients(@report) {
    tellings = @tellings(recipient, now, write_time).map(told => "{told}, no longer required.")
    if not tellings.is_empty() { rows.push(recipient_row(recipient, tellings.join("\n"))) }
  }

  rows
}

fn Draft.tellings(self, recipient: Str, now: Moment, write_time: fn(Moment) -> Text) -> List<Text> {
  history_of(@report, recipient, now).map(place => {
    telling = @report.tellings[place]
    covered = "{telling.severity.label}, {telling.worst_harm.label}"
    remark = if lateness(@report, place, now) is none { "" } else { ", late" }
    "Told {write_time(telling.at)} ({covered}){remark}"
  })
}

fn Draft.policy(self, write_time: fn(Moment) -> Text) -> List<Row> {
  moves = @report.moves.map(move => {
    (from, to) = (edition_pieces(move.from, write_time), edition_pieces(move.to, write_time))
    summary = plain("From ") + from + plain(" to ") + to + plain(".")
    pieces = separated([summary] + move.effect.lines().map(line => line.pieces), "\n")
    fact("Moved {write_time(move.at)}", Line { pieces })
  })

  current = edition_pieces(@report.policy.edition(), write_time)
  [fact("This report is under", Line { pieces: current })] + moves
}

fn edition_pieces(edition: Edition, write_time: fn(Moment) -> Text) -> List<Piece> {
  name = typed(plain(edition.name))
  at = edition.saved_at else return name
  name + plain(" (saved {write_time(at)})")
}

fn Draft.footnote(self) -> Row {
  if @reader == :record {
    return plain_row(:footnote, "This record names people and describes injuries. Keep it private.")
  }

  plain_row(:footnote, "Names are withheld. Each numbered label stands for one person throughout.")
}

// This goes by the text too, since an Undo can bring back a row whose id another tab has reused.
fn Draft.free_text(self, source: Source, written: Text) -> Line? {
  claim (result is not none) == @has_passage(source, written)
  claim if result is some(line) { reproduces_from(0, line, source, written, @reader, @report) }

  passage = try @passages.first_where(found => found.source == source and found.text == written)
  pieces = passage.parts.map(part => match part {
    :prose(text) => Piece { text }
    :name(found) => if @reader == :record { @as_written(found) } else { @as_shared(found) }
  })

  Line { pieces: typed(pieces) }
}

// The record keeps the supervisor's words, and adds who was meant wherever that isn't plain.
fn Draft.as_written(self, found: Match) -> Piece {
  claim stands_for(result, :name(found), :record, @report)

  written = found.spot.mention.text
  match found.meaning {
    some(:person(number)) if not found.is_routine() => Piece {
      text: "{written} [{@report.name_of(number)}]",
      style: :name,
    }
    some(:wording(_)) => Piece { text: written }
    else => Piece { text: written, style: :name }
  }
}

fn Draft.as_shared(self, found: Match) -> Piece {
  claim if @reader != :record { stands_for(result, :name(found), @reader, @report) }

  match found.meaning {
    some(:person(number)) => @person(number)
    some(:unlisted) => another_person
    some(:wording(text)) => Piece { text }
    none => Piece { text: "[name?]", style: :unsure }
  }
}

fn Draft.person(self, number: PersonNumber) -> Piece {
  claim if @reader != :record { is_label(result, number, @report) }

  if @reader == :record {
    return Piece { text: @report.name_of(number), style: :person(number) }
  }

  // An Undo can bring back an action whose owner has since been removed in another tab.
  label = @labels.get(number) else return another_person
  Piece { text: "[{label}]", style: :person(number) }
}

# Workplace Incident Report

A form for the supervisor who has to write up an incident. It rates the incident by your
company's policy or a sample, lists who must be told and by when, and prepares three copies: a full
record, and copies for the safety committee and the notice board with roles in place of names.

Choose **Try an example** or **Start a report**, and go through the steps. **Names** asks about any
match that's uncertain, **Notices** is where you tick off who has been told, and **Copies** prints,
copies or downloads each one. Reports are saved as you type, unencrypted, in this browser only. The
page has no server and contacts nobody. The sample policy is made up, and isn't legal advice.

It's written in Stet, whose pages are experimental, and it has only been tried in Chromium.

    stet run --watch                  # serves it at http://127.0.0.1:8080 (needs Node 22.15)
    stet prove --thorough
    stet test --thorough --scripts
    stet release                      # writes site/dist, to serve at the top of a site

## Rules and limits

- **An ordinary word that's also a listed name is never printed.** If Mark is listed, "Mark the
  floor" is blanked in a shared copy even after you say that it isn't a person, and you're asked for
  another word. So a wrong click can't let a listed name out. The form's own words are blanked too,
  which can hint at a name: if Al Minor is listed, a copy may say "Severity: […]".
- **Part of a name isn't blanked alone if it's spelled like a title or an initial.** These words are
  the exceptions: a single letter from A to Z, a number, Mr, Mrs, Ms, Miss, Dr, Jr, Sr, "the", "of"
  and "and", and in a nickname, "big", "little", "old" and "young". If its capitals or accents show
  that one is a name, as in Sandra O, Thế or A.J. Fox, it's hidden and you're asked about it. It's
  still printed in a role, if you say that it isn't a person, or if it's typed as plain "The", "A" or
  "I". List it as a nickname to withhold it everywhere.
- **A withheld word with an "s" added is hidden and asked about,** as in "martas cart", unless that
  makes one of the common words in english.stet, such as "does". A role that has such a word is left
  out of its label.
- **A one-word match that opens a sentence is asked about if it comes only from a nickname,** as in
  "Sparks flew". A sentence also opens after a colon, an opening quotation mark or a list's number.
- **A match with a title is asked about,** unless that person's listed name or a nickname has the same
  word. That's Mr, Mrs, Ms, Miss or Dr just before it, or Jr or Sr just after it. Capitals, a full stop,
  a line break, or a comma before Jr or Sr make no difference, so "a near miss. Garcia ran" is asked
  about too.
- **A label takes a whole name, and no letter of the word beside it.** The V of "Tom V." is an initial,
  but not that of "Tom V-belts", nor the A of "A4" or "A/C". The "'d" of a listed Sa'd is part of the
  name, and that of "Tom'd" isn't. A name that's typed with an apostrophe or a hyphen that it isn't
  listed with, such as O'Brien for OBrien, is hidden whole and asked about, unless it reads as a
  contraction, such as "she'll" for Shell.
- **Each thing that you type runs the way of its first letter that's outside a name or a label,** in all
  three copies, on the screen and in print. With no such letter, it runs from the left. A label stays in
  one piece, and lines keep to the left margin. Copied and downloaded text has no direction marks.
  One field has one direction, so if an English event quotes a Hebrew sentence, that sentence's labels
  go from the left and may seem swapped. Give it an event of its own.
- **A worse outcome starts no new clock,** so its notices may be overdue as soon as they appear. If
  it raises the severity or the worst injury, anyone who was already told is marked "Tell again". If
  not, only the notices that the news calls for are: a second admission means another family to call,
  damage may reach the insurer's threshold, and each further death also reopens anyone who's marked
  "Hears of each death". That mark gives no notice by itself. A higher cost alone reopens nothing.
  A rise in severity is measured from the severity that the telling covered, so falling below that
  and coming back to it reopens nothing, even if it's for a new reason.
- **Correcting "On site as" reopens a notice only if** one of that recipient's rows now applies to that
  person, and didn't when they were told. The page and the full record then say that it was corrected,
  and only say "worse" if something else would have reopened it anyway. If an old tick doesn't record
  who was hurt, they say that the report changed.
- **"Tell again" offers two choices.** "Told again" adds a telling, dated now. "They already knew"
  makes the latest telling that counts cover the present facts, at its old time. You can correct each
  telling's time, or remove it. Unticking only works while there's just one. A telling in the future
  doesn't count yet, and isn't in the full record.
- **A tick that an earlier version saved opens as one telling.** If it didn't record its duties, it's
  taken to have covered all that its severity and outcomes allow. If it has only the worst outcome,
  anyone who hears of each death is taken to have heard of at most one.
- **An estimate may begin with "$".** Commas divide thousands, and if the browser's language writes
  "12,50", they can mark the cents too. Anything else that isn't a number, such as "30k", is refused,
  and leaves the item with no estimate.
- **A double click on Remove takes one thing.** A click half a second later takes another, unless your
  system still counts it as part of the double click. Each press of a key counts.
- **If two tabs save one report at the same moment, the later wins.** Otherwise they follow each
  other's changes. If both are editing the policy, the later save replaces the earlier.

## A download's name

A download is named after its incident, as in "2026-11-03-ladder-slipped-committee.txt". **Copies**
shows the name under the Download button, and it isn't printed. The policy's file keeps its own name.

- **The date** is the one on the copy's "Happened" line, and is left out if that isn't filled in.
- **The title** is in lower case. Apostrophes are dropped, even those that Unicode counts as letters,
  as in "Hawaiʻi". Any other run of characters that aren't letters or digits becomes one hyphen. It
  keeps the whole words from its start that fit in 40 characters, or else cuts the first word there.
  If nothing is left, it's "incident".
- **Letters of any script stay, with their accents and vowel signs.** A sign that can't be composed
  with its letter counts as a character, and a cut never parts the two.
- **The ending** is "full-record.txt", "committee.txt" or "notice-board.txt".
- **A shared copy's name withholds what the copy does,** since it travels with the file. It's made
  from the title as that copy prints it, so "Marta fell" gives "order-picker-1-fell", or "name-fell"
  while the match is unanswered. Only the full record's name has the title as you typed it.
- **If tidying the title would spell a listed name,** with or without an "s", as when dropping an
  apostrophe makes one, a shared copy's name has "incident" for its title. It loses its date if that
  spells one, such as the nickname "11". The endings and "incident" say nothing of a report, so they
  stay even if Bill Board is listed.

## Your own policy

The button in the top bar opens the policy sheet. There you can edit the policy in force, download it
for other supervisors, load one from a file, or put the sample back. Nothing takes effect until it's
saved.

- **A policy has** a name, a severity for each injury outcome and each hazard, the damage totals that
  make an incident Moderate, Serious and Critical, how many people hurt make it Serious, and its
  recipients. Any damage is at least Minor, and the highest level counts.
- **Each of a recipient's rows has** whole hours from 1 to 8,760, and one condition: every incident, a
  severity or worse, a hazard, damage of an amount or more, or an injury outcome or worse, for anyone
  or only for employees, contractors or visitors. A row about an outcome is about each person who fits
  it. A row for damage of $0 or more applies once anything is damaged. If no row applies, the page
  says "Nobody has to be told".
- **A policy is refused** if a worse outcome has a lower severity, a death isn't Critical, an injury is
  a Near miss, the totals aren't above zero and strictly rising, the number hurt is under 2, hours or
  an amount are invalid, a name is blank, or two recipients share a name. Names are compared ignoring
  capitals and outer spaces. A file is also refused if it's damaged or isn't a policy. It has no
  checksum, so an edit by hand that keeps these rules is accepted.
- **A report keeps its policy.** A new one takes the policy in force. The example, and reports from
  earlier versions, have the sample. Inside a report, the sheet shows that report's policy, and its
  buttons still act on the one in force. The full record names the policy, and the shared copies don't.
- **A policy's time is when it was saved in this browser,** even if it came from a file. Two policies
  that differ only in that time count as the same, so no move is offered between them. If the one in
  force can't be read from storage, the page says so, and new reports take the sample.
- **"Use the current policy" moves a report,** after showing the severity before and after, and each
  notice that's added, dropped or given other hours. The full record lists every move, with its time,
  both policies, and those changes as they were shown.
- **After a move, recipients are matched by name,** so a renamed one is new, and tellings to one that's
  gone stay under the old name, as "no longer required". A telling covers a row only if it covered one
  with the same recipient and condition, so another amount is another row. Lateness goes by the new
  hours. As ever, someone is told only if one telling covers all of the present facts. "They already
  knew" keeps what a telling covered under another policy, for as long as that's still so.

## The rules, and what's proved

What's proved here holds under every policy that's accepted, and not only the sample. Finding names,
deciding which matches to ask about, saving, and everything that's drawn are only tested. The proofs
don't rule out a crash.

Below, a *shared copy* is the committee's or the notice board's. A *duty* is one of a recipient's rows
in the policy, and a *telling* is the record that they were told, and when.

**Adding a worse outcome never lowers the severity.** It's proved that adding people, damage or
hazards, worsening an injury or raising a cost never lowers it, never drops a notice and never allows
more hours for one. It's also proved that a death is always critical, and an injury is never a near
miss. That the thresholds and conditions mean what the sheet says, and that the sample gives the
answers that it always has, are only tested.

**Only a sound policy is ever used.** It's proved that a policy is accepted exactly when it has none
of the faults under "A policy is refused", whether it comes from the form, a file or storage. The
wording of a refusal, how names are compared, and reading the form's fields and a file are only tested.

**Saving, loading or putting back a policy changes no existing report.** Each report holds its own
copy. That this keeps it unchanged, and that the shared copies don't name the policy, are only tested.

**Moving a report never loses or alters a telling.** It's proved that a move changes only the report's
policy, and adds one entry to its list of moves. It's proved that the preview and that entry have the
severity before and after, and exactly those recipients whose notice is added, dropped or given other
hours. How the page and the full record word them is only tested.

**No listed name or nickname appears in a shared copy.** This is checked on every call, that is, each
time a copy is made. Each line, headings included, is searched for the names. Any that are left are
blanked, and as a last resort the line is emptied. It's proved that, whatever you answered, no line
then has a listed name or nickname, or one word of it such as a surname. "Rules and limits" lists the
few words that aren't withheld alone, such as initials, "Dr" and "the".

The proof is about whole words. A name that's joined to other letters, as in "hitTom" or after a Hebrew
prefix, may be printed. These are only tested:

- how text is cut into words where it has accents, other scripts, curly quotes, invisible marks or
  initials such as "A.J.". For plain words in the letters A to Z, that's proved too.
- that the screen, the printout, the clipboard and the download add no name to those lines

**No listed name or nickname appears in the date or the title of a shared copy's file name.** This is
checked on every call too, and proved with the same limits. The stand-in title "incident" stays even
if someone goes by it. It's only tested that the file name also hides what the copy's title does:
misspellings, unanswered matches and names with an "s" added.

**The three downloads of a report never have the same name.** That's proved, and so is that before
".txt" a name has only letters with their accents, digits and single hyphens. It's proved that tidying
a title leaves at most 40 characters. That the name has that title and the right date, and that the
page shows and uses it, are only tested.

**A copy keeps what was written.** It's proved that the full record has the title, the place, the
cause and each event, damaged item and action, word for word, with at most a name in brackets added
after a mention. It's proved that a shared copy has them too (the notice board gets no damaged
items), with whatever was taken for a name replaced. If a line still has a name after that, words of
listed names are blanked or the line is emptied, and nothing else in it changes. These are only tested:

- that ordinary words aren't taken for names, which sometimes fails (see "Good to know")
- that a label takes all of a name, and no letter of the next word
- that an ordinary line isn't emptied
- which way each line runs, the order of the lines, and the rest of a copy: the people's details, times, costs and notices

**An injury's description is for the full record only.** It's proved that both shared copies come out
exactly the same whatever is written there. That's about that one field, and not about an injury that
you describe in an event.

**Each person keeps one distinct label,** such as "Order picker 1". It's proved that everyone has a
label, that no two are the same, that it has their role unless that gives a name away (with or without
an "s"), and that adding or removing someone changes nobody else's number. If the cook is Ann Cook,
hers is "Person 1".

It's proved that a match gets the label of the person you chose. If you haven't answered, it gets a
label only if it seems certain and no earlier answer disputes it, and otherwise it's "[name?]". That
it's the right person's label is only tested, and some wrong matches seem certain (see "Good to know").

**A label that you've overruled never comes back unasked in the same field,** such as one event. It can
if you move the sentence to another field. An answer holds until its sentence changes, or the people
who could be meant do. After that, the field asks about those words, and about each match of the person
whom you overruled. It's proved that this person's label then goes only where an answer of yours puts
it in that field, and that neither answering another question nor removing someone forgets an
answer. These are only tested:

- that those words get nobody else's label either, and that a certain match that you overruled is
  still asked about once nobody on the list goes by it
- that choosing one of two Sams doesn't later hand the match to the other
- that identical sentences can't swap their answers, and that other fields are left alone

**Deadlines run from when the incident became known.** It's proved that everyone whom a duty applies
to gets a notice, due at that time plus the shortest period among their duties. The present time
plays no part, and there's no deadline until you enter that time. Hours count through nights and
weekends. It's also proved when a notice is open or overdue, and by how long. How those times are
written, and time zones, are only tested.

**Changing the facts never loses or alters a telling.** If a notice stops applying, its tellings stay,
marked "no longer required". It's proved that "Told again" only adds a telling, that "They already
knew" changes only what the latest one covers, and that adding or removing a person or a hazard
changes none. It's only tested that other edits change none, that old ticks open as tellings, and
that **Notices** and the full record list them.

**A telling is never late for a duty that it didn't cover.** It's proved that a telling is late
exactly when it's the earliest to cover a duty that still applies, and came after that duty's own
deadline. So if the regulator heard of one death in time, telling them of a second is never marked
late. It's also proved that a notice that's up to date gives the longest such delay. Which duties were
covered by a tick that an earlier version saved is inferred, and that's only tested.

**"Everyone has been told" shows only when that's so.** A recipient counts as told if they have a
telling that isn't in the future, and that covers the present facts. It's proved that the outstanding
notices are exactly the rest of those that apply, and that the first is the most urgent. It's proved
that a telling is no longer enough once:

- the severity rises above the one that it covered
- a new duty to that recipient arises. After a move, a duty is new unless the telling covered one with
  the same condition.
- anyone that the notice is about has a worse outcome
- anyone else dies, if the recipient hears of each death

It's also proved that if nothing has changed since a telling but what people are on site as, it's
still enough unless one of that recipient's rows now applies to someone that it didn't then, and
that in that case it isn't. The reason that's given for "Tell again" is only tested.

A tick that an earlier version saved holds fewer facts, so it may miss some of these. It's only tested
that the page says "Everyone has been told" when no notice is outstanding, or "Nobody has to be told"
when none applies, and that the full record agrees with it.

## Good to know

- Misspellings, initials, short forms and run-together names are found by rules of thumb for English,
  which miss some. Someone who isn't listed isn't withheld, though **Names** points out most
  capitalized words that match nobody. A role or a detail can still identify someone, so read a copy
  before you share it.
- Stories in Chinese, Japanese, Korean or Thai don't work. Each character of a listed name is replaced
  wherever it occurs, even inside another word, and often with no question.
- A word that differs from a listed name only by an accent or a letter's form is taken for that name,
  with no question, and can't be printed. Examples are "Tủ" with Tú listed, and على with علي.
- A longer name that has a listed one in it gets that person's label with no question, and the rest is
  printed. With Maria Garcia listed, "Maria Garcia-Lopez" becomes "[Picker 1]-Lopez".
- Part of a name is asked about if an initial or a capitalized word is beside it, as in "Pedro Garcia"
  or "Ask Garcia". Some wrong matches still seem certain: "PEDRO GARCIA" in capitals, "Robert de Niro"
  if another Robert is listed, "in bay B. Garcia ran" if there's a Bob Garcia, "in Lane 3" if there's
  an Ann Lane, or "Burns were treated" if there's an Al Burns. Click the name under **Names** to change it.
- A role isn't searched for short forms or misspellings, so "Mike Kowalsky's helper" is printed even if
  Michael Kowalski is listed. And once someone is removed, a role that has their name is printed, with
  no warning.
- **Names** doesn't point out an unlisted name that opens the title, as in "Pedro fell", so it goes
  into the shared copies and their file names.
- A possessive after a label leaves an "s" in a shared file's name, as in "picker-1-s-hand-cut".
- Typing another name over someone's keeps their tellings, so the wrong family may stay "Told". Remove
  the person and add the right one.
- "They already knew" can't be undone, except by removing the telling and entering it again.
- A late call about a second victim isn't marked late if the same duty was covered in time for the first.
- A telling that's dated before the incident became known still counts. **Notices** points that out,
  but the full record doesn't.
- Two people with one name are told apart by their numbers, as in "Jose Garcia (2)".
- A match that you haven't answered shows as "[name?]", and the copy is marked as a draft.
- An action with no text is in no copy, and nor is the injury of someone who's set to "Not hurt".
- A policy has no limit on its size, but typing slows down in a report with 50 or more notices that
  have all been given.
- Once this version has saved a report, an earlier one can't open it.

## The code

site/src/rules has the policy, the name finder and the copies, with their claims, and has no vars or
views. Begin with policy.stet, severity.stet, notices.stet and copies.stet. worsening.stet,
telling.stet, overruling.stet, retelling.stet and blanking.stet have only claims and the terms that
they use. vetting.stet accepts or refuses a policy, and moves.stet moves a report to another.
reopening.stet says why a notice is to be given again, joints.stet where a word such as "V-belts"
ends, and directions.stet which way a line runs. file_names.stet names a download, and slugs.stet tidies its title.
site/src/views has a file for each step. site/src/cabinet.stet saves the reports, in_force.stet saves
the policy, and rules/old_reports.stet upgrades the reports that earlier versions saved.

The page uses Stet's look, icons, tabs, dialogs, toasts, menus, MultiSelect, sortable list, data
table and file button. It leaves out tooltips, so that hints show on a phone too, and avatars, since
a person's color should follow their label and not their name. extra/undo would also take back later
typing, so a removed row is put back from a toast instead. A policy's file is read at once and sent
nowhere, so it needs no upload list, and its rows are plain fields and not a grid, since each kind
has other fields.

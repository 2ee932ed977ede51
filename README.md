# Workplace Incident Report

This page is a form for the supervisor who has to write up an incident at work. It rates the incident
by your company's policy or by a sample, and lists who must be told and by when. It then prepares a
*full record*, which names everyone, and two *shared copies*, for the safety committee and the notice
board. A shared copy has a *label* such as "Order picker 1" in place of each person's name.

The page has no server and contacts nobody. It saves reports as you type, unencrypted, in this browser
only. The sample policy is made up, and isn't legal advice. The page is written in Stet, whose pages
are experimental, and it has only been tried in Chromium.

## Write up an incident

Run this command, which needs Node 22.15, and open http://127.0.0.1:8080.

    stet run --watch

**Try an example** opens a report that's already filled in. To write your own, do this:

1. Choose **Start a report**. Type "Ladder slipped" as the short title. Enter 3 November 2026 at
   2:20 PM for when it happened, and 2:30 PM that day for when it became known.
2. Under **People**, choose **Add a person**. Type "Marta Kowalski" as the full name and "Order picker"
   as the role, and set the outcome to "Medical treatment". The severity is now **Moderate**.
3. Under **Events**, choose **Add an event**, and type "The ladder slipped, and Marta fell."
4. Open **Names**. Each place where your text seems to name a listed person is a *match*, and this
   step asks about any that are uncertain. Here it says "Every match is settled."
5. Open **Notices**. Each *recipient* who must be told has a *notice*, with a deadline. The site
   manager's is **2:30 PM on 4 November 2026**, which is 24 hours after the incident became known.
   Once you've told someone, tick **Told**. That records a *telling*, which says when they were told
   and how bad the incident was then.
6. Under **Copies**, choose **Notice board**. You can print, copy or download it, and it has this line:

       1. The ladder slipped, and [Order picker 1] fell.

## What is proved, and what is only tested

What's proved holds under every policy that the page accepts. The proofs don't rule out a crash.
Finding names, deciding which matches to ask about, saving, and everything that's drawn are only tested.

### Severity, deadlines and tellings

A policy gives each recipient some *duties*, which the page shows as rows. Each has a condition, such
as a hospital admission, and a number of hours.

**Adding a worse outcome never lowers the severity.** It's proved that adding people, damage or
hazards, worsening an injury or raising a cost never lowers it, drops a notice or allows more hours
for one. It's also proved that a death is always Critical, and that an injury is never a Near miss.
It's only tested that the thresholds and conditions mean what the page says, and that the sample gives
the answers that it always has.

**Deadlines run from when the incident became known.** It's proved that everyone whom a duty applies
to gets a notice, due at that time plus the shortest period among those duties. The present time plays
no part, and there's no deadline until you enter that time. Hours count through nights and weekends.
It's also proved when a notice is open or overdue, and by how long. Time zones, and how times are
written, are only tested.

**"Everyone has been told" shows only when that's so.** A recipient counts as told if one of their
tellings covers all of the present facts, and isn't dated in the future. It's proved that the
outstanding notices are exactly the rest of those that apply, and that the first is the most urgent.
It's proved that a telling is no longer enough once any of these happens:

- The severity, or the worst injury, rises above the one that it covered.
- A duty to that recipient applies, and the telling covered none with the same condition.
- Anyone that the notice is about has a worse outcome.
- Anyone else dies, and the recipient is marked "Hears of each death".

If nothing has changed since a telling but what people are "On site as", it's proved to be enough
unless one of that recipient's duties now applies to someone that it didn't then, and in that case
not to be. The reason that's given for "Tell again" is only tested. So is that the page says "Everyone
has been told" when no notice is outstanding, or "Nobody has to be told" when none applies, and that
the full record agrees. A telling that an earlier version saved holds fewer facts, so it may miss some
of these changes.

**A telling is never late for a duty that it didn't cover.** It's proved that a telling is late
exactly when it's the earliest to cover a duty that still applies, and came after that duty's own
deadline. It's also proved that a notice that's up to date gives the longest such delay.

**Changing the facts never loses or alters a telling.** It's proved that "Told again" only adds a
telling, that "They already knew" changes only what the latest one covers, and that adding or removing
a person or a hazard changes none. It's only tested that other edits change none, that **Notices** and
the full record list them, and that those from earlier versions open with the right duties.

### Names and copies

**No listed name or nickname appears in a shared copy.** This is checked on every call, that is, each
time a copy is made. Each line, headings included, is searched for the names. Any that are left are
blanked, and as a last resort the line is emptied. It's proved that, whatever you answered, no line
then has a listed name or nickname as whole words, or one word of it such as a surname. The few words
that aren't withheld alone are listed under [Names](#names).

How text is cut into words is proved for plain words in the letters A to Z. It's only tested for
accents, other scripts, curly quotes, invisible marks and initials such as "A.J.". It's also only
tested that the screen, the printout, the clipboard and the download add no name to those lines.

**Each person keeps one distinct label.** It's proved that everyone has a label, that no two are the
same, and that adding or removing someone changes nobody else's number. It's proved that a label has
the person's role unless that gives a name away, with or without an "s". If the cook is Ann Cook, hers
is "Person 1".

It's proved that a match gets the label of the person you chose. If you haven't answered, it gets a
label only if it seems certain and no earlier answer disputes it, and otherwise it's "[name?]". That
it's the right person's label is only tested.

**A label that you've overruled never comes back unasked in the same field,** such as one event. It's
proved that once the overruled match has changed, that person's label goes only where an answer of
yours puts it in that field. It's also proved that neither answering another question nor removing
someone forgets an answer. These things are only tested:

- Those words get nobody else's label either, and a certain match that you overruled is still asked
  about once nobody on the list goes by it.
- Choosing one of two Sams doesn't later hand the match to the other.
- Identical sentences can't swap their answers, and other fields are left alone.

**A copy keeps what was written.** It's proved that the full record has the title, the place, the
cause and each event, damaged item and action, word for word, with at most a name in brackets added
after a match. It's proved that a shared copy has them too, with whatever was taken for a name
replaced, except that the notice board gets no damaged items. If a line still has a name after that,
words of listed names are blanked or the line is emptied, and nothing else in it changes. These things
are only tested:

- Ordinary words aren't taken for names, though that sometimes fails.
- A label takes all of a name and none of the next word, and an ordinary line isn't emptied.
- The lines run the right way and come in order, and the people's details, times, costs and notices
  are right.

**An injury's description is for the full record only.** It's proved that both shared copies come out
exactly the same whatever is written in that field. An injury that you describe in an event is printed.

**No listed name or nickname appears in the date or the title of a shared copy's file name,** apart
from the stand-in title "incident". This too is checked on every call, and proved with the same limits
as for a copy. It's only tested that the file name also hides the misspellings, unanswered matches and
names with an added "s" that the copy's title hides.

**The three downloads of a report never have the same name.** That's proved, and so is that before
".txt" a name has only letters with their accents, digits and single hyphens, and that a tidied title
has at most 40 characters. It's only tested that the name has that title and the right date, and that
the page shows and uses it.

### Policies

**Only a sound policy is ever used.** It's proved that a policy is accepted exactly when it has none
of the faults listed under [Your own policy](#your-own-policy), whether it comes from the form, a file
or storage. The wording of a refusal, how names are compared, and reading the form and a file are only
tested.

**Saving, loading or putting back a policy changes no existing report,** since each report holds its
own copy. That's only tested, and so is that the full record names the policy and the shared copies
don't.

**Moving a report to another policy never loses or alters a telling.** It's proved that a move changes
only the report's policy, and adds one entry to its list of moves. It's proved that the preview and
that entry have the severity before and after, and exactly those recipients whose notice is added,
dropped or given other hours. How they're worded is only tested.

## Other rules and limits

### Telling someone again

- **A worse outcome starts no new clock,** so its notices may be overdue as soon as they appear.
- **Anyone whose telling is no longer enough is marked "Tell again".** Unless the severity or the worst
  injury rose, that's only those whom the news concerns. For example, a second admission means another
  family to call, and damage may reach the insurer's threshold, but a higher cost alone reopens
  nothing. Nor does a severity that falls and comes back to the one that the telling covered, even for
  a new reason.
- **If correcting "On site as" reopens a notice,** the page and the full record say that it was
  corrected. They only say "worse" if something else would have reopened it anyway.
- **"Tell again" offers two choices.** "Told again" adds a telling, dated now. "They already knew"
  makes the latest telling that counts cover the present facts, at its old time. You can't undo that,
  except by removing the telling and entering it again.
- **You can correct each telling's time, or remove it.** Unticking **Told** only works while there's
  just one. A telling in the future isn't in the full record yet. One that's dated before the incident
  became known still counts, and **Notices** points that out, but the full record doesn't.
- **If a notice stops applying, its tellings stay,** marked "no longer required".
- **A late call about a second victim isn't marked late** if the same duty was covered in time for the
  first, as when the regulator heard of one death in time.
- **Typing another name over someone's keeps their tellings,** so the wrong family may stay "Told".
  Remove the person and add the right one.
- **A notice that was ticked in an earlier version opens with one telling,** which may lack some facts.
  If it didn't record its duties, it's taken to have covered all that its severity and outcomes allow.
  If it has only the worst outcome, anyone who hears of each death is taken to have heard of at most
  one, and a notice that a correction reopens just says that the report changed.

### Names

These rules say what is withheld.

- **An ordinary word that's also a listed name is never printed.** If Mark is listed, "Mark the floor"
  is blanked in a shared copy even after you say that it isn't a person, and you're asked for another
  word. The form's own words are blanked too, which can hint at a name: if Al Minor is listed, a copy
  may say "Severity: […]".
- **Part of a name isn't blanked alone if it's spelled like a title or an initial.** Those words are a
  single letter from A to Z, a number, Mr, Mrs, Ms, Miss, Dr, Jr, Sr, "the", "of" and "and", and in a
  nickname, "big", "little", "old" and "young". If its capitals or accents show that one is a name, as
  in Sandra O, Thế or A.J. Fox, it's hidden and you're asked about it. It's still printed in a role, if
  you say that it isn't a person, or if it's typed as plain "The", "A" or "I". List it as a nickname to
  withhold it everywhere.
- **A label takes a whole name, and no letter of the word beside it.** The V of "Tom V." is an initial,
  but the V of "Tom V-belts", the A of "A4" or "A/C" and the B of "bay 4B Garcia" aren't. The "'d" of a
  listed Sa'd is part of the name, and that of "Tom'd" isn't.

These rules say what you're asked about. Until you answer, the shared copies hide the match, and every
copy is marked as a draft.

- **Misspellings, initials, short forms and run-together names are asked about.** They're found by
  rules of thumb for English, which miss some.
- **A name that two people go by is asked about.** If their whole names are the same, they're told
  apart by their numbers, as in "Jose Garcia (2)".
- **A withheld word with an "s" added is asked about,** as in "martas cart", unless that makes one of
  the common words in english.stet, such as "does".
- **A name that's typed with an apostrophe or a hyphen that it isn't listed with is asked about** as a
  whole, such as O'Brien for OBrien, unless it reads as a contraction, such as "she'll" for Shell.
- **A one-word match that opens a sentence is asked about if it comes only from a nickname,** as in
  "Sparks flew". A sentence also opens after a colon, an opening quotation mark or a list's number.
- **A match with a title is asked about,** unless that person's listed name or a nickname has the same
  title. That's Mr, Mrs, Ms, Miss or Dr just before it, or Jr or Sr just after it. Capitals, a full
  stop, a line break, or a comma before Jr or Sr make no difference, so "a near miss. Garcia ran" is
  asked about too.
- **Part of a name is asked about if an initial or a capitalized word is beside it,** as in "Pedro
  Garcia" or "Ask Garcia".
- **An answer holds until its sentence changes, or the people who could be meant do.** After that, the
  field asks about those words, and about each match of the person whom you overruled. An answer that
  an earlier version saved holds too, but a match that's now cut differently may be asked about again,
  chiefly if other people could be meant by it.

The name finder has these limits, so read a copy before you share it. To change a match, click it
under **Names**.

- **Some wrong matches seem certain.** Examples are "PEDRO GARCIA" in capitals, "Robert de Niro" if
  another Robert is listed, "in bay B. Garcia ran" if there's a Bob Garcia, and "in Lane 3" if there's
  an Ann Lane. So does a surname that opens a sentence, such as "Burns were treated" if there's an Al
  Burns, unless it's on a short list of everyday words.
- **A longer name that has a listed one in it gets that person's label with no question,** and the rest
  is printed. With Maria Garcia listed, "Maria Garcia-Lopez" becomes "[Picker 1]-Lopez".
- **A word that differs from a listed name only by an accent or a letter's form is taken for it,** with
  no question, and can't be printed. Examples are "Tủ" with Tú listed, and على with علي.
- **An overruled label can come back unasked if you move its sentence to another field.**
- **A name that's joined to other letters may be printed,** as in "hitTom" or after a Hebrew prefix,
  and **Names** doesn't point it out.
- **Stories in Chinese, Japanese, Korean or Thai don't work.** Each character of a listed name is
  replaced wherever it occurs, even inside another word, and often with no question. A reader who
  restores those words can work out part of the name.
- **Someone who isn't listed isn't withheld.** **Names** points out most capitalized words that match
  nobody, but not one that's all in capitals, nor one that opens the title. So "Pedro fell" goes into
  the shared copies and their file names.
- **A role or a detail can still identify someone.** A role isn't searched for short forms or
  misspellings, so "Mike Kowalsky's helper" is printed even if Michael Kowalski is listed. Once someone
  is removed, a role that has their name is printed, with no warning.

### Copies

- **An action with no text is in no copy,** and nor is the injury of someone who's set to "Not hurt".
- **Each thing that you type runs the way of its first letter that's outside a name or a label.** That's
  so in all three copies, on the screen and in print, and in the passages under **Names**. With no such
  letter, it runs from the left. A label stays in one piece, and lines keep to the left margin. Copied
  and downloaded text has no direction marks.
- **One field has one direction.** If an English event quotes a Hebrew sentence, that sentence's labels
  go from the left and may seem swapped, so give it an event of its own.
- **Text fields and a question's sentence always run from the left.**

### A download's name

A download is named after its incident, as in "2026-11-03-ladder-slipped-committee.txt". The other
endings are "full-record.txt" and "notice-board.txt". **Copies** shows the name under the Download
button, and it isn't printed. The policy's file keeps its own name.

- **The date is the one on the copy's "Happened" line,** and is left out if that isn't filled in.
- **The title is tidied and put in lower case.** Apostrophes are dropped, even those that Unicode counts
  as letters, as in "Hawaiʻi". Any other run of characters that aren't letters or digits becomes one
  hyphen. It keeps the whole words from its start that fit in 40 characters, or else cuts the first
  word there. If nothing is left, it's "incident".
- **Letters of any script stay, with their accents and vowel signs.** A sign that can't be composed
  with its letter counts as a character, and a cut never parts the two.
- **A shared copy's name is made from the title as that copy prints it.** So "Marta fell" gives
  "order-picker-1-fell", or "name-fell" while the match is unanswered, and a possessive leaves an "s",
  as in "picker-1-s-hand-cut". Only the full record's name has the title as you typed it.
- **If tidying the title would spell a listed name,** with or without an "s", a shared copy's name has
  "incident" for its title. It loses its date if that spells one, such as the nickname "11". The endings
  and "incident" say nothing of a report, so they stay even if Bill Board is listed.

### Your own policy

The button in the top bar opens the policy sheet. There you can edit the policy in force, download it
for other supervisors, load one from a file, or put the sample back. Nothing takes effect until it's
saved.

- **A policy has** a name, a severity for each injury outcome and each hazard, the damage totals that
  make an incident Moderate, Serious and Critical, how many people hurt make it Serious, and its
  recipients. Any damage is at least Minor, and the highest level counts.
- **Each duty has** whole hours from 1 to 8,760, and one condition. That's every incident, a severity or
  worse, a hazard, damage of an amount or more, or an injury outcome or worse, for anyone or only for
  employees, contractors or visitors. A duty about an outcome is about each person who fits it. One for
  damage of $0 or more applies once anything is damaged. "Hears of each death" gives no notice by itself.
- **A policy is refused** if a worse outcome has a lower severity, a death isn't Critical, an injury is
  a Near miss, the totals aren't above zero and strictly rising, the number hurt is under 2, hours or
  an amount are invalid, a name is blank, or two recipients share a name. Names are compared ignoring
  capitals and outer spaces. A file is also refused if it's damaged or isn't a policy. It has no
  checksum, so an edit by hand that keeps these rules is accepted.
- **Removing a recipient or a duty asks no question and has no Undo,** but Cancel drops all your edits.
- **A new report takes the policy in force.** The example, and reports from earlier versions, have the
  sample. If the one in force can't be read from storage, the page says so, and new reports take the
  sample. Inside a report, the sheet shows that report's policy, and its buttons still act on the one
  in force.
- **A policy's time is when it was saved in this browser,** even if it came from a file. Two policies
  that differ only in that time count as the same, so no move is offered between them.
- **"Use the current policy" moves a report,** after a preview of what that changes. The full record
  lists every move, with its time, both policies, and the changes as they were shown.
- **After a move, recipients are matched by name,** so a renamed one is new, and tellings to one that's
  gone stay under the old name. Duties are matched by recipient and condition, so another amount is
  another duty. Lateness goes by the new hours. "They already knew" keeps what a telling covered under
  another policy, for as long as that's still so.

### Typing, clicking and saving

- **An estimate may begin with "$".** Commas divide thousands, and if the browser's language writes
  "12,50", they can mark the cents too. Anything else that isn't a number, such as "30k", is refused,
  and leaves the item with no estimate.
- **A double click on Remove takes one thing.** A click half a second later takes another, unless your
  system still counts it as part of the double click. Each press of a key counts. For events, damage,
  actions and nicknames, a double click is only what the browser counts as one, so two quick clicks
  that it counts as separate take two.
- **Long lists slow typing down.** Typing under **People** gets slower the more people are listed. A
  policy has no limit on its size, but typing slows in a report with 50 or more notices that have all
  been given.
- **If two tabs save one report at the same moment, the later wins.** Otherwise they follow each
  other's changes. If both are editing the policy, the later save replaces the earlier.
- **A saved report that can't be read stays in storage,** and the first screen counts it. Once this
  version has saved a report, an earlier one can't open it.

## Where things are in the code

    stet prove --thorough             # proves the claims
    stet test --thorough --scripts    # runs the tests
    stet release                      # writes site/dist, to serve at the top of a site

site/src/views has a file for each step. In site/src, cabinet.stet saves the reports, and in_force.stet
saves the policy. The rules are in site/src/rules, which has no vars or views. Begin with report.stet,
and then with the first file in each row.

| Subject | Files |
|-|-|
| The policy | policy.stet says what one is, vetting.stet accepts or refuses it, and moves.stet moves a report to another. |
| Who must be told | notices.stet says who and by when, and severity.stet rates the incident. |
| Tellings | telling.stet records them, lateness.stet says how late one was, and telling_again.stet says when and why another is needed. |
| Finding names | mentions.stet finds them, with the forms in roster.stet. fits.stet fits those to words, and doubts.stet decides what to ask about. They use titles.stet, sentences.stet, and joints.stet for words such as "V-belts". |
| Answers | answers.stet says when one holds, passages.stet applies them to the fields in free_texts.stet, and questions.stet has what **Names** offers. |
| Copies | copies.stet makes them. drafting.stet words them, withheld.stet blanks any name that's left, and directions.stet says which way a line runs. file_names.stet names a download, and slugs.stet tidies its title. |
| Earlier versions | old_reports.stet upgrades the reports that they saved, and old_answers.stet allows for their answers. |

Most claims are beside their code, but worsening.stet, telling_claims.stet, overruling.stet,
copy_claims.stet and blanking.stet have only claims and the terms that they use. The tests share
rules/helpers.tests and browsing.tests. Some checks look like copies of the code, and have to stay
separate from it. They include `is_anonymous`, `is_epithet`, `leaves_no_news`, the diary in
telling.tests, the old rules in sample.tests and the stories in stories.tests.

The page uses Stet's look, icons, tabs, dialogs, toasts, menus, MultiSelect, sortable list, data
table and file button. It leaves out tooltips, so that hints show on a phone too, and avatars, since
a person's color should follow their label and not their name. extra/undo would also take back later
typing, so a removed row is put back from a toast instead. A policy's file is read at once and sent
nowhere, so it needs no upload list, and its rows are plain fields and not a grid, since each kind
has other fields.

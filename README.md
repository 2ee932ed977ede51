# Workplace Incident Report

A form for the supervisor who has to write up an incident. It rates the incident by a sample company
policy, lists who must be told and by when, and prepares three copies: a full record, and copies for
the safety committee and the notice board with roles in place of names.

Choose **Try an example** or **Start a report**, and go through the steps. **Names** asks about any
match that's uncertain, **Notices** is where you tick off who has been told, and **Copies** prints,
copies or downloads each one. Reports are saved as you type, unencrypted, in this browser only. The
page has no server and contacts nobody. Its policy is made up, and isn't legal advice.

It's written in Stet, whose pages are experimental, and it has only been tried in Chromium.

    stet run --watch                  # serves it at http://127.0.0.1:8080 (needs Node 22.15)
    stet prove --thorough
    stet test --thorough --scripts
    stet release                      # writes site/dist, to serve at the top of a site

## Questions that the brief leaves open

- **May an ordinary word that's also a listed name be printed?** Here it may not. If Mark is listed,
  "Mark the floor" is blanked in a shared copy even after you say that it isn't a person, and you're
  asked for another word. So a wrong click can't let a listed name out.
- **Does a worse outcome that's learned of later start a new clock?** Here it doesn't, so its notices
  may be overdue as soon as they appear. If it raises the severity or the worst injury, anyone who
  was already told is marked "Tell again".

## The rules, and what's proved

**Adding a worse outcome never lowers the severity.** It's proved that adding people, damage or
hazards, worsening an injury or raising a cost never lowers it, never drops a notice and never allows
more hours for one. It's also proved that a death is always critical, and an injury is never a near
miss. That the thresholds and recipients match the policy's wording is only tested.

**No listed name or nickname appears in a shared copy.** This is checked on every call: each line,
headings included, is searched for the names, any that are left are blanked, and a line that still
has one is emptied. It's proved that no line of either shared copy then has the words of a listed
name or nickname in a row, whatever you answered. These are only tested:

- how text is cut into words, ignoring case, accents and invisible marks, which that proof rests on
- that a first name or a surname is withheld by itself too
- that the screen, the printout, the clipboard and the download add no name to those lines
- that a copy says all that it should, and nothing else is blanked

**Each person keeps one distinct label,** such as "Order picker 1". It's proved that everyone has a
label, that no two are the same, and that adding or removing someone changes nobody else's number.
That a copy puts the right label at each mention is only tested. A label follows its role if you edit
that, and if the role has a listed name in it (the cook is Ann Cook), it's "Person 1" instead.

**Deadlines run from when the incident became known.** It's proved that everyone whom a duty applies
to gets a notice, due at that time plus the shortest period among their duties. The present time
plays no part, and there's no deadline until you enter that time. Hours count through nights and
weekends. Countdowns, lateness and time zones are only tested.

Finding names, deciding which matches to ask about, saving, and everything that's drawn are only
tested. The proofs cover calls that return, and don't rule out a panic.

## Good to know

- Misspellings, initials, short forms and run-together names are found by rules of thumb for English,
  which can miss some. Someone who isn't listed isn't withheld, though **Names** points out most
  capitalized words that match nobody. A role or a detail can still identify someone, so read a copy
  before you share it.
- A match that you haven't answered shows as "[name?]", and the copy is marked as a draft.
- An answer belongs to its sentence. If you reword that, or list another person who could be meant,
  the answer is set aside and the match is judged afresh.
- Two tabs follow each other's changes. If both save one report at the same moment, the later wins.

## The code

site/src/rules has the policy, the name finder and the copies, with their claims, and has no vars or
views. Begin with severity.stet, notices.stet and copies.stet. site/src/views has a file for each
step, and site/src/cabinet.stet saves the reports.

The page uses Stet's look, icons, tabs, dialogs, toasts, menus, MultiSelect, sortable list and data
table. It leaves out tooltips, so that hints show on a phone too, and avatars, since a person's color
should follow their label and not their name. extra/undo would also take back later typing, so a
removed row is put back from a toast instead.

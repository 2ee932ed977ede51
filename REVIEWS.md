# Reviews

## 2027-01-08, at 989375b

I read the rules and the views, put some 50 odd names and sentences through the copies, and drove the
served page in Chromium. The bugs below were all seen on the page.

These held: the ticket's titles and dates, as files on disk; 360 pixels wide; the "Overdue" gap; clock
changes and far-off years; odd estimates; nicknames typed, pasted or left unfinished; overruling a
match and editing its sentence; a telling in the future; policy files that were cut short, doubled or
unsound; moving a report and back; two windows, on one report and on two; a reload and a restart; Undo;
and printing. With 20 people and 3,000 words, a key takes about 40 ms.

### Bugs, worst first

**1. A name in Chinese, Japanese, Korean or Thai puts its owner's label inside unrelated words.**
- Input: list 김민수, role "Picker". The title is "누수 사고" (water leak accident), and an event is
  "창고에서 누수가 발생하여 수리를 요청했다" (there was a leak in the warehouse, and a repair was requested).
- Right: both are printed as written, or at least asked about. Neither mentions anyone, and SPEC.md has
  the form replace names and ask about uncertain matches.
- Seen: **Names** says "Every match is settled". The notice board's copy isn't a draft, and has
  "창고에서 누[Picker 1]가 발생하여 [Picker 1]리를 요청했다". It downloads as
  "누-picker-1-사고-notice-board.txt". A reader who restores the words can also read off part of the name.
- Likewise, マリア サントス turns "フォークリフト" (forklift) into "フォーク[Picker 1]フ[Picker 1]", and 王大明
  turns "大门附近的照明灯掉落" into "[Picker 1]门附近的照[Picker 1]灯掉落". Answering "Not a person" gives
  "[…]门". With สมชาย ใจดี, "บันไดล้มในคลังสินค้า" is "บันไ[name?]ล้[Picker 1][Picker 1]นคลังสินค้[Picker 1]".

**2. Someone else with a listed surname gets the listed person's label, with no question.**
- Input: list "Mr. Jose Garcia", role "Picker". An event is "We phoned Mrs. Garcia, who drove Jose home."
- Right: "Mrs. Garcia" is asked about. She can't be Mr. Garcia, and README.md says that part of a name
  is asked about if a capitalized word is beside it.
- Seen: "Every match is settled", and the notice board reads "We phoned [Picker 1], who drove
  [Picker 1] home."
- Likewise, with Jose Garcia listed, "PEDRO GARCIA DROVE THE TRUCK." becomes "PEDRO [Picker 1] DROVE THE
  TRUCK." Nothing is asked, and PEDRO isn't pointed out.

**3. A double click on a recipient's Remove button removes the next recipient too.**
- Input: in a window 1280 wide, edit the sample policy, double-click "Remove Managing director" (130 ms
  between the clicks), and save. Start a report in which someone died.
- Right: only the managing director goes, and the safety regulator is due within 8 hours.
- Seen: the safety regulator goes too, with no question, message or Undo, and the death gives no notice
  to them. The same double click on an event removes only that event.

**4. Correcting "On site as" reopens notices that it has no bearing on, and the record says that the
incident became worse.**
- Input: Tom Lee, an employee, is admitted to hospital. Tick Emergency contacts and Safety regulator.
  Then change him to a contractor.
- Right: the contractor's employer is added, and those two stay told. Their rows are for anyone, and the
  severity and the outcome are the same. README.md reopens only "the notices that the news calls for".
- Seen: both are marked "Tell again", with "The incident has become worse since they were told". The
  full record has "Told … (Serious, Admitted to hospital), before it became worse" for each.

### For the owner to decide

These follow from what README.md says, but could hurt someone.

- **A late call about a second victim is never marked late.** Two people died. The regulator (8 hours)
  and the emergency contacts (2 hours) heard of one after an hour, and were "Told again" after 30. Both
  show a plain "Told", and the full record has no "late".
- **A short name that's joined to other letters is printed,** and **Names** says that nobody was found:
  Tom Lee in "The ladder hitTom", or דן כהן in "הארגז נפל ופגע בדן" (the box fell and hit Dan), which is how
  Hebrew is normally written. So is the given name of Minh The, in "we helped The up".
- **Some wrong matches seem certain.** With Ann Lane listed, "crashed in Lane 3" becomes "crashed in
  [Picker 1] 3". README.md's "Robert de Niro" and "bay B. Garcia" behave as it says. An overruled label
  comes back unasked if its sentence is moved to another event.
- **Removing someone can put their name on the notice board with no warning.** Tom's role is "Marta's
  helper", so he's "[Person 2]". Remove Marta, and he's "[Marta's helper 2]". The dialog warns that a name
  will no longer be withheld only if it's in the story, and not if it's in a role.
- **A telling that's dated before the incident became known counts,** and gives "Everyone has been
  told". **Notices** points the time out, but the full record doesn't.
- **A possessive leaves a stray "s" in a shared file name.** "Marta's hand cut" gives
  "order-picker-1-s-hand-cut", though the ticket has "Driver's" give "drivers".

# Reviews

## 2027-01-08, at 989375b

I read the rules and the views, put some 50 odd names and sentences through the copies, and drove the
served page in Chromium. The bugs below were all seen on the page.

These held: the ticket's titles and dates, as files on disk; 360 pixels wide; the "Overdue" gap; clock
changes and far-off years; odd estimates; nicknames typed, pasted or left unfinished; overruling a
match and editing its sentence; a telling in the future; policy files that were cut short, doubled or
unsound; moving a report and back; two windows, on one report and on two; a reload and a restart; Undo;
and printing. With 20 people and 3,000 words, a key takes about 40 ms.

### Bugs, worst first

**1. A name in Chinese, Japanese, Korean or Thai puts its owner's label inside unrelated words.**
- Input: list 김민수, role "Picker". The title is "누수 사고" (water leak accident), and an event is
  "창고에서 누수가 발생하여 수리를 요청했다" (there was a leak in the warehouse, and a repair was requested).
- Right: both are printed as written, or at least asked about. Neither mentions anyone, and SPEC.md has
  the form replace names and ask about uncertain matches.
- Seen: **Names** says "Every match is settled". The notice board's copy isn't a draft, and has
  "창고에서 누[Picker 1]가 발생하여 [Picker 1]리를 요청했다". It downloads as
  "누-picker-1-사고-notice-board.txt". A reader who restores the words can also read off part of the name.
- Likewise, マリア サントス turns "フォークリフト" (forklift) into "フォーク[Picker 1]フ[Picker 1]", and 王大明
  turns "大门附近的照明灯掉落" into "[Picker 1]门附近的照[Picker 1]灯掉落". Answering "Not a person" gives
  "[…]门". With สมชาย ใจดี, "บันไดล้มในคลังสินค้า" is "บันไ[name?]ล้[Picker 1][Picker 1]นคลังสินค้[Picker 1]".

**2. Someone else with a listed surname gets the listed person's label, with no question.**
- Input: list "Mr. Jose Garcia", role "Picker". An event is "We phoned Mrs. Garcia, who drove Jose home."
- Right: "Mrs. Garcia" is asked about. She can't be Mr. Garcia, and README.md says that part of a name
  is asked about if a capitalized word is beside it.
- Seen: "Every match is settled", and the notice board reads "We phoned [Picker 1], who drove
  [Picker 1] home."
- Likewise, with Jose Garcia listed, "PEDRO GARCIA DROVE THE TRUCK." becomes "PEDRO [Picker 1] DROVE THE
  TRUCK." Nothing is asked, and PEDRO isn't pointed out.

**3. A double click on a recipient's Remove button removes the next recipient too.**
- Input: in a window 1280 wide, edit the sample policy, double-click "Remove Managing director" (130 ms
  between the clicks), and save. Start a report in which someone died.
- Right: only the managing director goes, and the safety regulator is due within 8 hours.
- Seen: the safety regulator goes too, with no question, message or Undo, and the death gives no notice
  to them. The same double click on an event removes only that event.

**4. Correcting "On site as" reopens notices that it has no bearing on, and the record says that the
incident became worse.**
- Input: Tom Lee, an employee, is admitted to hospital. Tick Emergency contacts and Safety regulator.
  Then change him to a contractor.
- Right: the contractor's employer is added, and those two stay told. Their rows are for anyone, and the
  severity and the outcome are the same. README.md reopens only "the notices that the news calls for".
- Seen: both are marked "Tell again", with "The incident has become worse since they were told". The
  full record has "Told … (Serious, Admitted to hospital), before it became worse" for each.

### For the owner to decide

These follow from what README.md says, but could hurt someone.

- **A late call about a second victim is never marked late.** Two people died. The regulator (8 hours)
  and the emergency contacts (2 hours) heard of one after an hour, and were "Told again" after 30. Both
  show a plain "Told", and the full record has no "late".
- **A short name that's joined to other letters is printed,** and **Names** says that nobody was found:
  Tom Lee in "The ladder hitTom", or דן כהן in "הארגז נפל ופגע בדן" (the box fell and hit Dan), which is how
  Hebrew is normally written. So is the given name of Minh The, in "we helped The up".
- **Some wrong matches seem certain.** With Ann Lane listed, "crashed in Lane 3" becomes "crashed in
  [Picker 1] 3". README.md's "Robert de Niro" and "bay B. Garcia" behave as it says. An overruled label
  comes back unasked if its sentence is moved to another event.
- **Removing someone can put their name on the notice board with no warning.** Tom's role is "Marta's
  helper", so he's "[Person 2]". Remove Marta, and he's "[Marta's helper 2]". The dialog warns that a name
  will no longer be withheld only if it's in the story, and not if it's in a role.
- **A telling that's dated before the incident became known counts,** and gives "Everyone has been
  told". **Notices** points the time out, but the full record doesn't.
- **A possessive leaves a stray "s" in a shared file name.** "Marta's hand cut" gives
  "order-picker-1-s-hand-cut", though the ticket has "Driver's" give "drivers".

## 2027-01-08, second review, at 7ab2007

The code is as it was for the review above, so those findings stand and aren't repeated. I drove the
released page in Chromium, and looked where that review didn't. The bugs below were all seen there.

These held: reports saved by the builds at c0084f8 and ff22e66 and opened in this one; writes to storage
that fail and then work; a tab that was frozen, or left and returned to, while another edited its report;
deleting a report that's open elsewhere; dates typed by keyboard, half cleared or with two-digit years;
dragging an event and undoing a removal; Escape in the policy editor; double clicks on a person, a damaged
item, an action and the "Tell again" buttons; Turkish, Polish and Russian names; and a list of 500
reports. On **People**, a key takes about 0.1 s with 50 listed, and 0.5 s with 150.

### Bugs, worst first

**1. In a right-to-left story, a shared copy swaps who did what to whom.**
- Input: list דוד כהן, role "Driver", and משה לוי, role "Picker". An event is "דוד דחף את משה" (David
  pushed Moshe). Open the notice board's copy.
- Right: read from the right, as Hebrew is, it says that Driver 1 pushed Picker 2.
- Seen: [Picker 2] is at the right end and [Driver 1] at the left, so it reads "Picker 2 pushed Driver 1",
  on the screen and in the print layout. There's no warning. The characters are in the right order, so
  this only shows in a picture.
- With the roles in Hebrew too (נהג and מלקט), "דוד פגע עם המלגזה ברגל של משה." (David hit Moshe's leg with
  the forklift) reads "hit with the forklift the leg of [picker 2] [driver 1]".

**2. A word that's spelled differently from a listed name gets its label with no question, and can't be
printed.**
- Input: list علي حسن (Ali Hassan), role "Picker". An event is "سقط الصندوق على الأرض" (the box fell on the
  floor). على, "on", ends in another letter than علي, and is among the commonest words in Arabic.
- Right: it's printed as written, or at least asked about, as SPEC.md has for uncertain matches. This
  isn't bug 1 of the first review, since it's a whole word in a script that has spaces.
- Seen: "Every match is settled", and the notice board has "سقط الصندوق [Picker 1] الأرض". In a title, it
  puts "picker-1" in the file's name. Answering "Not a person" gives "[…]".
- Likewise, with Trần Thị Tú listed, "Tủ điện bị cháy." (the electrical cabinet caught fire) becomes
  "[Picker 1] điện bị cháy.", and nothing is asked.

**3. A father gets his son's label, with no question.**
- Input: list "John Smith Jr.", role "Picker". An event is "John Smith Sr. drove the truck that hit John
  Smith Jr."
- Right: "John Smith Sr." is asked about. He can't be the listed man, and README.md says that part of a
  name is asked about if a capitalized word is beside it.
- Seen: "Every match is settled", and the notice board reads "[Picker 1] Sr. drove the truck that hit
  [Picker 1]." The only hint is "Sr" among the capitalized words that match nobody.
- Likewise, with Maria Garcia listed, "Maria Garcia Lopez drove Maria home" becomes "[Picker 1] Lopez drove
  [Picker 1] home", and "Ana Maria Garcia fell" becomes "Ana [Picker 1] fell".

**4. A label swallows the first letter of the next word, if that's the surname's initial.**
- Input: list Tom Vance, role "Driver", as the second person. An event is "We handed Tom V-belts."
- Right: "We handed [Driver 2] V-belts.", or a question. README.md says that a copy keeps what was written.
- Seen: "We handed [Driver 2]-belts.", and nothing is asked. With Sam Adams, "I told Sam A-frame ladders
  are banned" becomes "I told [Picker 1]-frame ladders are banned", and "We sent Sam A4 paper" becomes
  "We sent [Picker 1]4 paper".

**5. A double click on Remove also removes the next telling, or the next row of a policy.** This is like
bug 3 of the first review, in two more places. Both were seen at 1280 and 390 wide, with 130 ms between
the clicks.
- Input: the site manager was told, and then "Told again" after a death. Double-click "Remove Site manager
  telling 1". Or edit the sample policy, and double-click "Remove Safety regulator, row 1".
- Right: only that telling or that row goes, as with an event, a damaged item or an action.
- Seen: both tellings go and the notice is overdue, though each has an Undo until you leave the step. Both
  of the regulator's rows go, with no Undo, and the editor says "With no rows, they're never told."

### For the owner to decide

- **A wrong click on "They already knew" can't be undone.** The site manager was told of first aid. Set
  "Died" by mistake, click it, and put "First aid only" back. The full record of this Minor incident still
  says "Told … (Critical, Died)". The only cure is to remove the telling and enter it again.
- **A rise in severity reopens nothing if a telling was once given at that level.** Tell everyone of a
  fire (Serious), move the report to a policy in which a fire is Moderate, and add $30,000 of damage. It's
  Serious again for a new reason, and all three stay "Told". README.md says, and calls it proved, that a
  telling is no longer enough once the severity rises. The claim compares it with the telling's own.
- **Correcting who was hurt leaves the wrong family marked as told.** Tom Lee is admitted, and Emergency
  contacts are ticked. Type "Ann Wu" over his name, and they're still "Told".
- **A role isn't searched for misspellings or short forms.** With Michael Kowalski listed, the role "Mike
  Kowalsky's helper" is printed whole on the notice board, and **Names** says nothing of it.
- **An unlisted name that opens the title isn't pointed out.** "Pedro fell off the ladder" heads the notice
  board, and downloads as "pedro-fell-off-the-ladder-notice-board.txt", with no hint under **Names**.
- **A surname that opens a sentence seems certain, unless it's on a short list of everyday words.** With Al
  Burns listed, "Burns to both hands were treated" becomes "[Picker 3] to both hands were treated". So do
  "Power was cut" and "West door was blocked", with people of those names.

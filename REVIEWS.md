# Reviews

Bugs 1, 2, 4 and 5 below have since been fixed, and the owner has answered every question. README.md has
the answers, and gives bugs 3 and 6 as limits.

## 2027-01-09, at e40ab13

I tried the built page in Chromium, with real keys, clicks and pastes, and a clock that I could move.

- 400 random mornings, with 1,382 fields, against a separate model of the windows and the schedule.
  They had ranges of speed, calms, shifts, choices and marks. Every answer agreed, allowing for a
  small margin at the edge of the smoke.
- Ranges typed, pasted, copied by Ditto, reloaded and seen in a second tab, and odd spellings of them.
- The turn of an hour, midnight, another time zone, and dates from the year 1 to 9999.
- A file saved, opened twice and cut short. Storage that was damaged or full. Double clicks.
- 60 fields over 17 hours, which took about a quarter of a second for each key.
- A screen 390 pixels wide, and the print styles on screen. I didn't try a real phone, or paper.

### Bugs

**1. Redo or Undo can take away a lit field without asking, and windows are then offered while the
crew is at that fire.**

- *Input:* In the example, remove Creek Bottom and press Undo. In the Answer, mark Creek Bottom as
  lit. Bluestem Eighty now says "The crew is at Creek Bottom until 1 PM." Go back to Fields and plans,
  and press Redo. It's the same if you add a field, mark it as lit, and press Undo.
- *Right answer:* The mark still holds the crew, or the page warns first. README.md says "Undo leaves a
  mark alone", and that removing a lit field says so first.
- *What it did:* With no question or notice, the lit field left the schedule, and Bluestem Eighty was
  scheduled for 10 AM to 1 PM.

**2. The next morning, Undo can erase the date that a mark recorded.**

- *Input:* In your own fields, on April 6, 2027, change a field's Last burned from 2024-04-12 to that
  day. Then mark it as lit. Leave the tab open overnight, and on April 7 press Undo.
- *Right answer:* The field stays Burned, with April 6. README.md says that Undo leaves a mark alone,
  and starts afresh when a day with a mark ends.
- *What it did:* Undo could still be pressed, and put back 2024-04-12. The field that was lit the day
  before went from "Burned" to "Needs an answer", and stayed so after a reload.

**3. The schedule says that it's waiting on a field that's been left out.** This one is small.

- *Input:* In the example's Answer, press Leave out for Larkspur Hill.
- *Right answer:* No such note, or that it's left out. README.md has the schedule name a field "whose
  answer may change it", and no answer can put this one on the schedule.
- *What it did:* It still said "Larkspur Hill still needs an answer, which may change the schedule."

### For the owner to decide

These may be as intended, but each can end in a window that you wouldn't want. The first is the
likeliest to happen.

- **Should a two-digit year in Last burned block the field?** In the example, which is on April 6,
  2027, type 3/15/27 for Bluestem Eighty. It's saved as the year 27. A field that was burned 22 days ago
  is then a Candidate, and is scheduled ahead of Larkspur Hill even once that has its water. The box
  shows 03/15/0027 with a red border, which is gone after a reload. The Answer says nothing.
- **Should a half-typed or impossible date count as never burned?** Give Bluestem Eighty 03/15/2027,
  and then rub out the month, or type 11/31/2026. The old date is dropped, and the field is offered its
  windows. The editor gave a notice for 11/31, but the Answer shows nothing. README.md says that a
  half-typed date is a blank, but a slip anywhere else blocks a field.
- **Should the last hour be widened toward a next hour that's been typed?** In the example, make the
  direction at 2 PM W. Bluestem Eighty loses 11 AM to 2 PM, because of the shift. Now end the hours at
  2 PM, and that window is back, with no word of the shift. That follows your rule, but README.md also
  suggests narrowing the hours to get past a blank.
- **Should removing a road, home or school ask first, as removing a field does?** One click removes
  Prairie View School, and after a reload Undo can't bring it back. Schoolhouse Forty is then no longer
  ruled out for smoke.

## 2027-01-09, a second look, at 877f7a9

The code hasn't changed since the review above, so its bugs and questions stand. I tried the built page
in Chromium, where that review hadn't looked.

- The sketch by mouse, keys and emulated touch: dragging while zoomed and off the side, adding and
  removing corners, swiping and pinching. I didn't try a real phone.
- Smoke from 600 random fields of up to 12 corners, with notches, against a separate model. None was
  missed, and none was reported more than 20 yards outside it.
- Correcting a forecast that's already filled in, and pasting blocks with blank, short and heading rows.
- Leaving for another page and coming Back, a frozen tab, and an hour that passes while a cell is typed in.
- An answer printed to a PDF of three sheets, in dark mode. Each sheet had the warning and the date.
- A file with quotes, markup and emoji in a name, and the same file with a byte order mark and CRLF.
- 2,700 random clicks, drags and keys, with no crash. Each of the six runs had the same Answer after a reload.
- 25 fields, 120 homes and 8 roads over 17 hours, which took at most a third of a second for a key.

### Bugs

**4. Pinching to zoom the editor's sketch moves a home or school, and a window is then offered that
puts smoke on the real one.**

- *Input:* On a touch screen 390 pixels wide, with the example's sketch and morning as your own, open
  Fields and plans. Put one finger on Olson home, and another 40 pixels to its left. Spread each by 30
  pixels. It's the same whichever finger lands first.
- *Right answer:* The sketch zooms, as it does when both fingers land on grass, and nothing on it
  moves. Bluestem Eighty keeps just its two windows, since smoke may reach Olson home at 2 PM.
- *What it did:* It didn't zoom. The home moved 440 yards east, which was saved with no notice. After a
  reload, when Undo can't help, Bluestem Eighty was also offered 12 PM to 3 PM. A pinch on Prairie View
  School moved it about 410 yards, and Schoolhouse Forty was no longer ruled out for smoke.

**5. Trying an edit in the example loses the Undo for a field of your own that was removed.**

- *Input:* In your own fields, remove one. Press See the example, and drag a home in its Fields and
  plans. Press Use my own fields, and open Fields and plans.
- *Right answer:* Undo brings the field back. The question said "Undo brings both back, but not after a
  reload", and there was no reload. Nor is this among README.md's cases where the steps are forgotten.
- *What it did:* Undo was disabled, and the field, its plan and its Last burned date were gone for good.
  If the example is only looked at, Undo is still there.

**6. An edge along the side of the sketch has no letter.** This one is small.

- *Input:* In the example, drag Bluestem Eighty into the bottom left corner, and open Water and breaks.
- *Right answer:* All four letters show. That step says "The sketch shows the edges' letters", and asks
  for each firebreak by its letter.
- *What it did:* Only A and B showed. The questions for C and D still said south and west.

### For the owner to decide

The first is the likeliest to happen.

- **Should Enter select the next cell's text, as Tab does?** In the example, click the direction at
  10 AM, press Enter, and type SW. It's added to the S that was there, so 11 AM reads SSW, which isn't
  red. Bluestem Eighty stays scheduled for 10 AM. With SW it's "Not today", for smoke on Olson home. The
  down arrow does the same. So an updated forecast that's typed down a column can be judged wrongly.
- **Should the question before removing a field say more about when Undo is lost?** It names only a
  reload. Undo for your own fields also goes if you reset the example, or just press See the example in
  another tab. README.md allows for these, but the page doesn't warn of them.
- **Should names that look alike count as one?** In the example, rename Larkspur Hill "Bluestem Eighty"
  with two spaces in the middle, and give it 400 gallons. The page shows one space, and both are
  candidates. The schedule reads "Bluestem Eighty, 10 AM to 1 PM" and "Bluestem Eighty is left off for
  want of room." Likewise the crew list takes both Pat O'Neil and Pat O’Neil, with a curly apostrophe,
  so one neighbor can be counted twice.
- **Should a pasted heading row be refused?** Paste the example's humidity column, with "RH" on top, at
  9 AM. That hour goes blank, and every figure lands an hour late. The blank blocks the fields, but once
  the hours begin at 10 AM, Bluestem Eighty is scheduled on the shifted figures.

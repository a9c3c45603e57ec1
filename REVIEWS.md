# Reviews

## 2027-01-09, at e40ab13

I tried the built page in Chromium, with real keys, clicks and pastes, and a clock that I could move.

- 400 random mornings, with 1,382 fields, against a separate model of the windows and the schedule.
  They had ranges of speed, calms, shifts, choices and marks. Every answer agreed, allowing for a
  small margin at the edge of the smoke.
- Ranges typed, pasted, copied by Ditto, reloaded and seen in a second tab, and odd spellings of them.
- The turn of an hour, midnight, another time zone, and dates from the year 1 to 9999.
- A file saved, opened twice and cut short. Storage that was damaged or full. Double clicks.
- 60 fields over 17 hours, which took about a quarter of a second for each key.
- A screen 390 pixels wide, and the print styles on screen. I didn't try a real phone, or paper.

### Bugs

**1. Redo or Undo can take away a lit field without asking, and windows are then offered while the
crew is at that fire.**

- *Input:* In the example, remove Creek Bottom and press Undo. In the Answer, mark Creek Bottom as
  lit. Bluestem Eighty now says "The crew is at Creek Bottom until 1 PM." Go back to Fields and plans,
  and press Redo. It's the same if you add a field, mark it as lit, and press Undo.
- *Right answer:* The mark still holds the crew, or the page warns first. README.md says "Undo leaves a
  mark alone", and that removing a lit field says so first.
- *What it did:* With no question or notice, the lit field left the schedule, and Bluestem Eighty was
  scheduled for 10 AM to 1 PM.

**2. The next morning, Undo can erase the date that a mark recorded.**

- *Input:* In your own fields, on April 6, 2027, change a field's Last burned from 2024-04-12 to that
  day. Then mark it as lit. Leave the tab open overnight, and on April 7 press Undo.
- *Right answer:* The field stays Burned, with April 6. README.md says that Undo leaves a mark alone,
  and starts afresh when a day with a mark ends.
- *What it did:* Undo could still be pressed, and put back 2024-04-12. The field that was lit the day
  before went from "Burned" to "Needs an answer", and stayed so after a reload.

**3. The schedule says that it's waiting on a field that's been left out.** This one is small.

- *Input:* In the example's Answer, press Leave out for Larkspur Hill.
- *Right answer:* No such note, or that it's left out. README.md has the schedule name a field "whose
  answer may change it", and no answer can put this one on the schedule.
- *What it did:* It still said "Larkspur Hill still needs an answer, which may change the schedule."

### For the owner to decide

These may be as intended, but each can end in a window that you wouldn't want. The first is the
likeliest to happen.

- **Should a two-digit year in Last burned block the field?** In the example, which is on April 6,
  2027, type 3/15/27 for Bluestem Eighty. It's saved as the year 27. A field that was burned 22 days ago
  is then a Candidate, and is scheduled ahead of Larkspur Hill even once that has its water. The box
  shows 03/15/0027 with a red border, which is gone after a reload. The Answer says nothing.
- **Should a half-typed or impossible date count as never burned?** Give Bluestem Eighty 03/15/2027,
  and then rub out the month, or type 11/31/2026. The old date is dropped, and the field is offered its
  windows. The editor gave a notice for 11/31, but the Answer shows nothing. README.md says that a
  half-typed date is a blank, but a slip anywhere else blocks a field.
- **Should the last hour be widened toward a next hour that's been typed?** In the example, make the
  direction at 2 PM W. Bluestem Eighty loses 11 AM to 2 PM, because of the shift. Now end the hours at
  2 PM, and that window is back, with no word of the shift. That follows your rule, but README.md also
  suggests narrowing the hours to get past a blank.
- **Should removing a road, home or school ask first, as removing a field does?** One click removes
  Prairie View School, and after a reload Undo can't bring it back. Schoolhouse Forty is then no longer
  ruled out for smoke.

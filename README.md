# Which Field Can Burn Today

This page is a morning interview for a prairie burn association. You give it the hourly forecast, the
crew, the water and the mowed firebreaks. It tests them against each field's approved plan, and sweeps
the field's smoke across a sketch of roads and homes. The burn leader gets the windows of time in which
each field could burn, the obstacle for each field that has none, and a suggested schedule for one crew.

**It's advice, and not a permit.** The smoke is a screening sketch, and not a smoke model. The page knows
nothing of mixing height, fuel moisture, terrain, the night after the burn, burn bans, or anything that
isn't on the sketch.

## Starting it

The page has no server, and everything stays in the browser. It's written in Stet, whose pages are
experimental, and it has only been tried in Chromium.

    stet run --watch    # serves it at http://127.0.0.1:8080
    stet test           # runs its tests
    stet prove          # proves its claims
    stet release        # writes the site to site/dist

## A first morning

The page opens on a made-up example, at 7 AM on an April day. If you've changed it before, press **Reset
the example** and reload.

1. In the **Forecast**, type `8-12` as the wind at 11 AM. Press **On to the crew**.
2. Type `Ines` as the neighbor's name, press **Add to the list**, and press **No** beside her name. Press
   **On to water and breaks**.
3. Type `300` as the water on hand at Larkspur Hill. Press **See the answer**.

The Answer schedules "Larkspur Hill, 10 AM to 1 PM", and adds "Bluestem Eighty is left off for want of
room." Under "2 fields have a candidate window", each field has a card:

| Field | Standing | What the card says |
|-|-|-|
| Bluestem Eighty | Candidate | 10 AM to 1 PM, or 11 AM to 2 PM |
| Larkspur Hill | Candidate | 10 AM to 1 PM, 11 AM to 2 PM, or 12 PM to 3 PM |
| Schoolhouse Forty | Not today | Smoke may reach Prairie View School. |
| Creek Bottom | Not today | Humidity falls to 27%, and the plan needs at least 30%. |
| Hansen Ridge | Not today | Edge B (northeast) lies downwind and is mowed 15 ft wide. The plan needs 30 ft. |

Now press **Choose** beside Bluestem Eighty's second window. The schedule becomes "Bluestem Eighty, 11 AM
to 2 PM", and Larkspur Hill is left off. **Copy for the crew** and **Print** pass the answer on. To see a
field's smoke at some hour, press that hour's square in the strip under the sketch.

For a real morning, press **Use my own fields**, which opens an empty sketch of three miles by two. Under
**Fields and plans**, draw your fields, roads and homes, and copy in each field's approved plan and the
date when it was last burned. Then go through the same four steps of **This morning**.

## What is proved, and what is only tested

A rule below that begins with **Proved** holds for every input. Every other rule is only tested, unless
it says that it's checked as the page runs. The proofs are about the rules' code, so these are only
tested too:

- The page itself is tested: reading what's typed or pasted, the clock, saving, the drawings, the editor,
  that each screen shows what the rules worked out, and that nothing crashes on the way.
- The words are tested: how lists, hours, edges and figures are spelled, and that each obstacle gives the
  right limit, figure, place, hours and cause.
- Smoke and wind are proved in terms of 48 rays, 7.5° apart. A test checks that each points within 0.005°
  of its bearing, and is long enough. Others compare the smoke and the downwind edges with trigonometry,
  on generated sketches. Only they show that smoke isn't reported where it can't go.
- Inside and outside are tested: whether a spot is in a field, whether two edges touch, which side of an
  edge is the outside, and smoke that rises from within the boundary.

## The rules

### Windows and obstacles

- **Proved:** A window is offered only if every hour of it, cleanup included, meets that field's plan for
  temperature, humidity, wind, gusts, wind direction, smoke, crew, water and firebreaks. Every such window
  is offered, if it lies in the hours asked about, hasn't begun, and isn't blocked by another rule here.
- Windows begin on the hour, and cleanup takes at least one. A limit may be met exactly. Each field is
  judged by itself, so two windows may need the same crew.
- **Proved:** A missing answer blocks a field. That's a blank in any hour asked about, even one that the
  window doesn't need, or a neighbor who hasn't replied. It's also the field's water, any of its
  firebreaks, or any part of its plan. An approval that has run out blocks it too.
- **Proved:** A field has either a window or an obstacle to read, and never both. It's a "Candidate" just
  when it has a window. If it "Needs an answer", it lists every missing hour, reply, water figure and
  firebreak.
- **Proved:** A window gives the plan's hour for cleanup to begin, and lists just the edges that are
  downwind in any of its hours. The strip's "In a window" is on just the hours of the windows.
- A rejected field's obstacles are those of the hours that came closest, going by the best weather first
  and then the best crew. Each problem gets its own sentence. If a plan lacks more than three numbers,
  they're counted and not named.
- **Proved:** The interview never drops a field that filling in the blanks could give a window. It drops
  one just when the field is Burned, shares its name, has a Last burned date that can't be read, or lacks a
  whole plan that's approved for today, or when the steps so far leave too few good hours in a row.
  Changing the sketch, a plan or the crew list may bring it back.
- **Proved:** A morning's answers, choices, leaving out and marks are blank on any other date.

### The forecast and the hours

- Temperature, humidity and gusts take one number each, as do a plan's figures. What can't be read is a
  slip, and counts as a blank. To leave out a blank hour, narrow the hours.
- Enter and the up and down arrows move along a column, and select the text of the cell that they reach,
  as Tab does.
- If the two ends of the forecast's hours cross, or of a neighbor's, the one that wasn't just picked gives
  way, and leaves one hour. It springs back if the pick is corrected before you leave that step.

### Wind speed

- A speed is one figure or a range. A range is two whole numbers from 0 to 99, the lower first, with a
  hyphen, an en dash or "to" between them, in any capitals, with or without spaces. Once the cell is left,
  `8 to 12` reads 8-12, and `10-10` reads 10. A range keeps both figures when it's pasted or copied by Ditto.
- **Proved:** In an offered window, the plan allows every speed in each hour's range. A single figure is
  judged as just that speed. Gusts that are below the higher figure count as a blank.
- An obstacle gives the higher figure if the wind is too strong, and the lower if it's too light.

### Wind direction

- A single point, such as S, means just that bearing. A range such as W-S is read the short way round. One
  that's wider than 135° has to be given as VAR, which means every direction.
- **Proved:** The wind is followed as it shifts. If an hour's range shares no direction with the next
  hour's, as they were typed, it's widened the short way round, up to the nearest direction of the next. If
  both ways are equally long, or that makes it wider than 135°, it counts as VAR. There's no shift toward a
  blank, or toward an hour that isn't asked about.
- **Proved:** An hour whose speed may be 0, such as 0 or 0-5, is a calm, and counts as VAR whatever
  direction was typed. A blank direction is still a missing answer. Only a shift or a calm widens a range.
- The wider range is the hour's for smoke, approved winds, downwind edges, firebreaks, cautions and the
  wedge on the sketch. The plan has to approve every compass point in it.
- The forecast's cells stay as typed. The hour's caption says once why its range is wider. So does each
  obstacle that the typed direction wouldn't have had, which is listed apart.

### Smoke and firebreaks

- **Proved:** An offered window puts no smoke on a road, home or school on the sketch, for any wind in the
  range of any of its hours. Smoke is followed from the field's whole boundary, up to 30° to each side of
  the wind, and as far as the plan says.
- **Proved:** An edge is downwind just when some wind in the range blows out across it, however slightly.
  In an offered window, such an edge has the wider of the plan's two firebreak widths.
- Moving an edge asks about its firebreak again.
- **Proved:** A window gets a caution just when the sketch has no roads, homes or schools, or smoke is
  found to run off the sketch in one of its hours. The window is still offered. Finding that smoke is only
  tested.

### Plans and approvals

- **Proved:** An edit that changes any number or wind of a plan clears its approval date, even if the
  change is stricter. No other edit does, so renaming a field, moving it or changing Last burned keeps the
  date. Undo, Redo and opening a file don't count as edits.
- The form says so first. Afterwards a notice gives the date that was cleared, until it's dismissed, there's
  a date again, or the form is left.
- An approval date is taken on trust, whether it's typed in, saved earlier or read from a file.

### Names

- **Proved:** No field is offered a window while another has its name. Which spellings count as the same
  name is only tested.
- Capitals and spaces at either end are ignored, and two unnamed fields share a name.
- Such fields are "Not today", unless they're Burned, and a Burned one still blocks the other. The name is
  their only obstacle, and it says to rename one, as does the editor. Their answers and approvals are kept,
  and a saved sketch that has them still opens.

### Last burned

- Each field has a Last burned date. A blank means never, and isn't a missing answer. Only a typed date or
  a mark records a burn, and being scheduled doesn't.
- **Proved:** A field is "Burned" just when that date is fewer than 180 days ago, today or later, whatever
  else is wrong with it. It then has no window. That its card shows the date is only tested.
- **Proved:** No field is offered a window while its date is a slip, which is one that's half typed,
  impossible or before 1900. Telling that from the box, an earlier save or a file is only tested.
- With a slip, the box is red, and says what it wants. The field is "Not today", with "The Last burned date
  can't be read." Anything that its plan lacks is listed too. That lasts through a reload, the night and a
  saved file, until the date is corrected or the box is emptied.
- A browser doesn't give up the keys of a half-typed or impossible date, so once its form is closed, the
  red box looks blank. Backspace or Delete in it, or **Empty the box**, then makes it never.

### Marking a field as lit

- **Proved:** Marking a field as lit gives it that day's date, which is carried over when the day ends.
- Any field can be marked, and is then Burned, even if its date was a slip. The date can't be typed over
  until the field is unmarked, which puts the old one back.
- **Proved:** A mark has an hour when the crew will be done. It begins as the time now plus the plan's burn
  and cleanup, rounded up, or midnight if that's sooner or either is blank. No window begins before the
  latest such hour on the sketch, plus the time to move.
- That hour can be changed. A field that only this rules out says where the crew is, and until when. It's
  "Not today" even if it has blanks, but is still asked about, since the crew may be done sooner. A field
  with other obstacles gives just those.
- Removing a field lifts its mark until that's undone, and opening a file drops every mark. Both say so
  first.

### The schedule

- The time to move between fields is 0 to 3 whole hours, and 1 at first.
- **Proved:** Every scheduled burn is an offered window, of a field that isn't left out. No field is on the
  schedule twice, and each lighting is no sooner than the end of the last cleanup plus the time to move.
- **Proved:** Candidates are ranked by Last burned, with never first, then the oldest, and ties in the order
  of the list. One is off the schedule only if it's left out, or can't fit with the choices and the
  higher-ranked fields that are on it, whichever windows those fields were given.
- Each field, in rank order, gets its earliest window that lets the rest fit. This and the order of choices
  are compared with a slow search, on generated days.
- You can choose one offered window for a field, or leave the field out, and take either back. The later of
  the two replaces the earlier. A choice is for an hour of lighting, so it follows a change to the plan's
  length.
- **Proved:** A choice that's offered gives way only to another choice that it clashes with.
- Choices are placed newest first, and choosing one again makes it the newest. One that isn't offered just
  now, or clashes with a newer one that was placed, is set aside, and the schedule says so. Its field is
  then ranked as usual, and the choice returns when it can.
- Lit fields head the schedule. The burns follow by time, each with its hours, cleanup, downwind edges, any
  caution, and who's there. The schedule says why each other candidate is left off, and names any field
  whose answer may change it. The strip marks the scheduled hours.

### The message and the printout

- **Proved:** The message for the crew always begins "This is advice, not a permit."
- Each screen has that warning. In print it's above the first window, and at the foot of every sheet with
  the date. The tests scroll in place of paging, so after a change to the print styles, print a long answer
  and look at it.
- The message and the printout give the schedule after the warning and the date. Every field follows, with
  its windows called alternatives.

### The sketch

- One finger drags a shape. A pinch zooms, whatever it lands on, and zooming never changes the sketch. A
  second finger anywhere on the page calls off a drag, and puts back what was selected. This is tested with
  Chromium's emulated touch, and not on a real phone.
- The zoom buttons are under the sketch, and never over it.
- An outline is refused if it's inside out or touches itself, whether it's drawn or read. This is checked
  as the page runs.
- Removing a field asks first, and names it. **Reset the example** asks first if the example's sketch or
  plans have been changed.

### Undo and Redo

- They cover the sketch, the plans and a Last burned date that's typed in. They don't cover the crew list,
  the time to move or the morning's answers. One Undo brings back a removed field, or a plan's figure
  together with its approval date.
- **Proved:** They change no mark, and remove a lit field only after a yes. That the question names the
  field is only tested, and so is that they leave alone the date that a mark leaves behind.
- The example and your own fields each have their own steps. Nothing that's done to one in a tab costs the
  other its steps there.
- Both sets of steps are lost on a reload, or when another tab saves a change, and the question before
  removing a field warns of that. The example's are also lost when it's reset. Your own are also lost when
  a file replaces the sketch, or a day with a mark ends.

### Saving, tabs and files

- The sketch, the plans, the dates, the time to move and the crew list are kept overnight, and **Save to a
  file** backs them up.
- Tabs share what's saved, but each chooses for itself between the example and your own fields. A new or
  reloaded tab opens on the one that was last worked in.
- **Proved:** An hour's forecast reads back from its saved text as it was, with both figures of a range.
- **Proved:** Answers are kept by id, and no two things share one. So a new field or neighbor never inherits
  another's answers, and nor does anything from an opened file.
- An edit or an undo is refused if it would give two things the same id, or make one up. If ids clash in
  what the browser saved, the sketch is kept, and its crew, water and breaks are asked again. Both are
  checked as the page runs.
- Older saves and files open. An example that was saved before there were dates gains its two.
- A copy of the page from before there were ranges sees one as a blank, and drops it if it saves. A
  half-typed or impossible date is saved as 0000-01-01, which an older copy takes for a very old burn.

## Limits

- The last hour isn't widened, so narrowing the hours can hide a shift in the wind.
- A road, home or school is removed without a question.
- Names that differ by an inner space or a kind of apostrophe are different, for fields and for crew.
- A pasted heading row is taken as an hour, so every figure under it lands an hour late.
- A field that's left out may still be named as needing an answer.
- An edge along the side of the sketch may show no letter.

## The code

In site/src, rules/ has the rules and their claims, state/ has what the page remembers, and views/ has the
screens. The page's tests are beside them, and share the steps in visits.tests.

In rules/, promise.stet says exactly what a window means, and verdict.stet is proved against it. The
smoke's proofs are in smoke_proofs.stet, the interview's in interview_proofs.stet, those about a range of
speeds in speed_proofs.stet, those about a shift in compass.stet, and those about ids, approvals, marks and
Undo in book.stet. The schedule's claims are in schedule.stet, and its search is proved in fitting.stet.
The claim that Undo and Redo wait for a yes is in site/src/app.stet.

The page uses Stet's starter look, data_table, zoomable, undo, tabs, dialog, toasts, uploads and icons. It
leaves these parts:

- data_table's grid keeps an edit when it's confirmed. Here each cell is a plain box, which is judged as
  it's typed and takes one tap on a phone.
- The strip and the headcount are charts, with a column for each hour, so they aren't data tables.
- range_slider always has both thumbs on a track. Hours are picked from two lists, which fit in a row for
  each neighbor and name the hour exactly.
- tooltips need a pointer or the focus, so the strip has a key and a caption in their place.

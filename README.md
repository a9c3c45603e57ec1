# Which Field Can Burn Today

A morning interview for a prairie burn association. Give it the hourly forecast, and then the crew,
the water and the mowed firebreaks for the fields that are still possible. It sweeps each field's
smoke across a sketch of roads and homes, and gives the burn leader candidate windows, or the
obstacle for each field that has none. From those it suggests a schedule for one crew, and it keeps
the date when each field was last burned. **It's advice, and not a permit.**

It's a web page with no server, written in Stet, whose pages are experimental. It has only been
tried in Chromium.

    stet run --watch    # serves it at http://127.0.0.1:8080
    stet test           # runs its tests
    stet prove          # proves its claims
    stet release        # writes the site to site/dist

## Using it

It opens on a made-up example, which you can change freely. **Use my own fields** opens an empty
sketch, three miles by two. Draw your fields, roads and homes under **Fields and plans**, and copy in
each field's approved plan and the date it was last burned. Then go through the four steps of **This
morning**. A square in the strip under the sketch shows that field's smoke at that hour. The Answer
has the schedule, the time to move, and each field's buttons to choose a window, leave it out or mark
it as lit. It can be printed, or copied for the crew.

Everything stays in the browser. **Save to a file** backs up the sketch, the plans, the dates, the
time to move and the crew list. Tabs share what's saved, but each chooses for itself between the
example and your own fields. A new or reloaded tab opens on the one that was last worked in.

## The owner's rules

- **The wind's speed is one figure or a range,** such as 8-12: two whole numbers from 0 to 99, the lower
  first, with a hyphen, an en dash or "to" between them, in any capitals, with or without spaces. Once
  the cell is left it reads 8-12, and 10-10 reads 10. Anything else is a slip. A range keeps both
  figures when it's pasted, copied by Ditto or saved. Where it's too strong for a plan, the obstacle
  gives the higher one. Temperature, humidity, gusts and a plan's figures take one number each.
- A wind of 8-12 may blow at any speed from 8 to 12, so all of them have to meet the plan. Where it's
  too light, the obstacle gives the lower figure. A range that begins at 0, such as 0-5, counts as a
  calm, and so as VAR. Gusts are below the wind if they're below its higher figure.
- Enter and the up and down arrows move along a column of the forecast, and select the text of the cell
  that they reach, as Tab does.
- **The wind is followed as it shifts.** If an hour's range shares no direction with the next hour's,
  the earlier hour is widened the short way round, up to the nearest direction of the next. If both
  ways are equally long, or that makes it wider than 135°, it counts as VAR. This goes by the
  directions as typed. The last hour asked about isn't widened, nor is one whose next is blank.
- **An hour with 0 mph of wind counts as VAR,** whatever was typed, and whether or not it shifts. A
  blank direction is still a missing answer.
- That wider range is the hour's for smoke, approved winds, downwind edges, firebreaks, cautions and
  the wedge. The forecast's cells stay as typed. The hour's caption says once why it's wider. So does
  each obstacle in the Answer that the typed direction wouldn't have had, which is listed apart.
- **Changing any number or wind of a plan clears its approval date,** even if the change is stricter,
  and the field is blocked until a date is entered again. The form says so first. Afterwards a notice
  gives the date that was cleared, until it's dismissed, there's a date again, or the form is left. One
  Undo brings back the figure and the date. Renaming a field, moving its outline or opening a file
  keeps the date.
- **Fields that share a name are all "Not today",** unless they're Burned, until they differ, ignoring
  capitals and spaces at either end. Two unnamed fields share one. That's their only obstacle, and it
  says to rename one, as does the editor. Their answers and approvals are kept, and a saved sketch
  that has them still opens.
- **Removing a field asks first,** and names it. Undo still brings it back, and the question warns that a
  reload or another tab can lose that. **Reset the example** asks first if the example's sketch or plans
  have been changed.
- **The example and your own fields each have their own Undo and Redo.** Nothing that's done to the
  example in a tab, a reset included, costs your own fields their steps there.
- **Zooming never changes the sketch.** One finger drags a shape. A pinch zooms, whatever it lands on. A
  second finger anywhere on the page calls off a drag, and puts back what was selected.
- The zoom buttons are under the sketch, and never over it.
- A single point, such as S, means just that bearing.
- Smoke that runs off the sketch is a caution, and doesn't block a window.

### The schedule, and what's been burned

- **Last burned** is a date on each field. A blank means never, and isn't a missing answer. Changing it
  keeps the plan's approval. If it's fewer than 180 days ago, today or later, the field stands as
  "Burned": it shows the date, has no window, and isn't asked about.
- **A Last burned date that's half typed, impossible or before 1900 is a slip,** even one that was saved
  earlier or is in a file. The box is red, and says what it wants. The field is "Not today", with "The
  Last burned date can't be read." That lasts through a reload, the night and a saved file, until the
  date is corrected or the box is emptied. Marking the field as lit still makes it Burned.
- **Time to move** between fields is 0 to 3 whole hours, and 1 at first. It and the dates are kept
  overnight, and in saved files.
- **The suggested schedule** has at most one offered window for each field. The next lighting is no
  sooner than the end of cleanup plus the time to move. Candidates are ranked by Last burned: never
  first, then oldest, with ties in the order of the list. Going down the ranks, a field is taken if it
  can fit with all those already taken, using any of their windows. Then each, in rank order, gets its
  earliest window that lets the rest fit.
- The burns are listed by time, each with its hours, cleanup, downwind edges, any caution, and who's
  there. The schedule says why each other candidate is left off, and names any field whose answer may
  change it. The strip marks the scheduled hours.
- **You can choose one offered window for a field, or leave the field out,** and take either back.
  Choices are placed before the ranks, newest first. One that isn't offered just now, or clashes with a
  newer one that was placed, is set aside, and the schedule says so. Its field is then ranked as usual,
  and the choice returns when it can.
- **Any field can be marked as lit.** That sets Last burned to today, and unmarking puts the old date
  back. The mark has an hour when the crew will be done, which can be changed. It begins as the time
  now plus the plan's burn and cleanup, rounded up, or midnight if that's sooner or either is blank. No
  window begins before the latest such hour plus the time to move, and a field that only this rules out
  says where the crew is, and until when. Lit fields head the schedule.
- **Undo and Redo leave a mark alone, and the date that it leaves behind.** One that would remove a lit
  field asks first, as removing it does. When a day with a mark ends, the steps so far are forgotten.
- Only a mark or a typed date records a burn. Being scheduled doesn't.
- Choices, leaving out and marks are blank on any other date.
- The message and the printout give the schedule after the warning and the date. Every field follows,
  with its windows called alternatives.

## The rules that it keeps

These are proved, for every input. What the proofs leave to tests is listed after them.

- **A window is offered only if every hour of it, cleanup included, meets that field's plan,** for
  temperature, humidity, wind, gusts, wind direction, smoke, crew, water and firebreaks. Every window
  that does is offered, if it lies in the hours asked about and hasn't begun, and the next four
  rules don't block it.
- **A missing answer blocks a field.** That's a blank in the forecast, a neighbor who hasn't replied,
  the field's water, any of its firebreaks, or any part of its plan. So does an approval that has run
  out. A morning's answers, choices and marks are blank on any other date.
- **No field is offered a window while another has its name.**
- **No field is offered a window while its Last burned date is before 1900, or is held as half typed or
  impossible.** Telling that from the box or a file is only tested.
- **No window is offered for a Burned field.** A field is Burned just when its Last burned date is
  fewer than 180 days ago, today or later. Marking it as lit gives it that day's date, which is
  carried over when the day ends.
- **No window begins before the crew is done at every lit field on the sketch, and has had time to
  move.** The hour when they'll be done starts out as the owner's rules say.
- **In an offered window, the plan allows every wind speed in each hour's range,** and none of those
  speeds is above that hour's gusts. A single figure is judged as just that speed.
- An hour's forecast reads back from its saved text as it was, with both figures of a range.
- **Every scheduled burn is an offered window,** of a field that isn't left out. No field is on the
  schedule twice, and each lighting is no sooner than the end of the last cleanup plus the time to move.
- **A candidate is off the schedule only if it's left out, or can't fit** with the choices and the
  higher-ranked fields that are on it, whichever windows those fields were given. A choice that's
  offered gives way only to another choice that it clashes with.
- **An offered window puts no smoke on a road, home or school on the sketch, and has no narrow
  firebreak downwind.** That holds for every direction that's given for one of its hours, for those on
  the short way round to the next hour that's asked about, and for all directions if the speed may be
  0. Smoke is followed from the field's whole boundary, up to 30° to each side of the wind, and as far
  as the plan says.
- An hour's wind directions are widened for a shift or a calm as the owner's rules say, and no further.
- An edge is downwind just when some wind in the range blows out across it.
- A window gives the plan's hour for cleanup to begin, and lists just the edges that are downwind in
  any of its hours. The strip's "In a window" is on just the hours of the windows.
- A window gets a caution just when the sketch has no roads, homes or schools, or smoke is found to
  run off the sketch in one of its hours. Finding that smoke is only tested.
- A field has either a window or an obstacle to read, and never both. It's a "Candidate" just when it
  has a window. If it "Needs an answer", it lists every missing hour, reply, water figure and firebreak.
- The interview never drops a field that filling in the blanks could give a window. It drops one just
  when the field is Burned or shares its name, when its Last burned date can't be read, when its plan is
  incomplete or isn't approved for today, or when the steps so far leave too few good hours in a row.
  Changing the sketch, a plan or the crew list may bring it back.
- **An edit that changes a plan's numbers or winds clears its approval date,** and no other edit does.
  Undo, Redo and opening a file don't count as edits.
- **Undo and Redo change no mark, and remove a lit field only after a yes.** That the question names that
  field is only tested, and so is that they keep a mark's date overnight.
- A new field or neighbor never inherits another's answers, and nor does anything from an opened file.
  Answers are kept by id, and no two things share one.
- The message for the crew always begins "This is advice, not a permit."

These are checked as the page runs:

- An edit or an undo is refused if it would give two things the same id, or make one up. If ids clash
  in what the browser saved, the sketch is kept, and its crew, water and breaks are asked again.
- An outline is refused if it's inside out or touches itself, whether it's drawn or read.

The proofs stop at these, which are only tested:

- **Angles and distances.** Smoke and wind are proved in terms of 48 rays, 7.5° apart. A test checks
  that each points within 0.005° of its bearing, and is long enough. Others compare the smoke and the
  downwind edges with trigonometry, on generated outlines, distances, homes and roads. Only they show
  that smoke isn't reported where it can't go.
- **Inside and outside:** whether a spot is in a field, whether two edges touch, which side of an edge
  is the outside, and smoke that rises from within the boundary.
- **The schedule's preferences:** that the newer of two clashing choices wins, and that each field gets
  its earliest window. They're compared with a slow search, on generated days. Who's listed for a burn,
  the notes under the schedule, and the strip's scheduled hours are tested by example.
- **Undo and Redo:** that one step brings back a plan's figure and date together, that no step crosses
  between the example and your own fields, and that each keeps its steps while the other is used. Both
  sets are forgotten when another tab saves a change. The example's go when it's reset, and your own when
  a file is opened or a day with a mark ends.
- **A range of speeds on its way in:** that typing, pasting and Ditto keep both figures, that a reload
  and another tab show them, and that a morning saved before there were ranges opens as it was.
- **A Last burned date on its way in:** that the box tells half a date from an empty one, and that a slip
  outlasts a reload and a file.
- **Pinching:** that it zooms and changes nothing, with a finger on each kind of thing. That's with
  Chromium's emulated touch, and not on a real phone.
- **Names.** Which spellings count as the same name.
- **What an obstacle says:** that each problem gets its own sentence, with the right limit, figure,
  place and hours, and when it's put down to a shift, a calm or a lit field. If a plan lacks more than
  three numbers, they're counted and not named.
- **Words.** How lists, hours, edges and figures are spelled, and all of the message after its first
  line.
- **The page:** reading what's typed, the clock, saving, the drawings, the editor, its notice and its
  questions, that each screen shows what the rules worked out, and that nothing crashes on the way.
  Each screen has the warning. In print it's above the first window, and at the foot of every sheet with
  the date. The tests scroll in place of paging, so after a change to the print styles, print a long
  answer and look at it.

In site/src/rules, promise.stet says exactly what a window means, and verdict.stet is proved against
it. The smoke's proofs are in smoke_proofs.stet, the interview's in interview_proofs.stet, those about
a range of speeds in speed_proofs.stet, those about a shift in compass.stet, and those about ids,
approvals, marks and Undo in book.stet. The schedule's claims are in schedule.stet, and its search is
proved in fitting.stet. The claim that Undo and Redo wait for a yes is in site/src/app.stet.

## What the brief left open

- Any blank in the hours asked about blocks every field, even if some window doesn't need that hour.
  To leave an hour out, narrow the hours, though that can hide a shift. Gusts that are below the wind
  count as a blank.
- A copy of the page from before there were ranges sees one as a blank, and drops it if it saves.
- A range such as W-S is read the short way round. One that's wider than 135° has to be given as VAR,
  which means every direction.
- Every compass point in an hour's range has to be one that the plan approves.
- Smoke on any road or home rules an hour out. It's followed as far as the plan says.
- An edge is downwind if any wind in the range blows out across it, however slightly. It then needs
  the wider of the plan's two firebreak widths. Moving an edge asks about its firebreak again.
- Windows begin on the hour, and cleanup takes at least one. A limit may be met exactly.
- If the two ends of someone's hours cross, the one that wasn't just picked gives way, and leaves one
  hour. It springs back if the pick is corrected before you leave that step. So do the forecast's.
- Each field is judged by itself, so two windows may need the same crew. Only the schedule keeps them
  apart.
- A rejected field's obstacles are those of the hours that came closest: the best weather first, then
  the best crew.
- "Burned" comes before any other standing, even for a field that shares its name. The other field of
  that name is still blocked.
- A Last burned date that can't be read is listed along with anything that the plan lacks, and the field
  isn't asked about. A shared name is still a field's only obstacle.
- A browser doesn't give up the keys of a half-typed or impossible date, so once its form is closed, the
  red box looks blank. Backspace or Delete in it, or **Empty the box**, then makes it never. Such a date
  is saved as 0000-01-01, which a copy of the page from before this rule takes for a very old burn.
- A field has a choice or is left out, and the later replaces the earlier. A choice is for an hour of
  lighting, so it follows a change to the plan's length. Choosing it again makes it the newest.
- A lit field's date can't be typed over until it's unmarked. Removing the field lifts its mark until
  that's undone, and opening a file drops every mark. Both say so first.
- A field that only a lit one rules out is "Not today" even if it has blanks. It's still asked about,
  since the crew may be done sooner. A field with other obstacles gives just those.
- Undo covers a date that's typed in, but not the time to move.
- An example that was saved before there were dates gains its two when it's next opened.

## Limits

The owner has chosen to leave these as they are:

- The last hour isn't widened, so narrowing the hours can hide a shift in the wind.
- A road, home or school is removed without a question.
- Names that differ by an inner space or a kind of apostrophe are different, for fields and for crew.
- A pasted heading row is taken as an hour, so every figure under it lands an hour late.
- A field that's left out may still be named as needing an answer.
- An edge along the side of the sketch may show no letter.

The wedge is a screening sketch, and not a smoke model. The page knows nothing of mixing height, fuel
moisture, terrain, the night after the burn, burn bans, or anything that isn't on the sketch. It says
when smoke runs off the sketch, but still offers the window. It takes on trust an approval date that's
typed in, saved earlier or read from a file.

## Stet's parts

The page uses the starter's look, data_table, zoomable, undo, tabs, dialog, toasts, uploads and
icons. It leaves these:

- data_table's grid keeps an edit when it's confirmed. Here each cell is a plain field, which is
  judged as it's typed and takes one tap on a phone.
- The strip and the headcount are charts, with a column for each hour, so they aren't data tables.
- range_slider always has both thumbs on a track. Hours are picked from two lists, which fit in a row
  for each neighbor and name the hour exactly.
- tooltips need a pointer or the focus, so the strip has a key and a caption in their place.

# Which Field Can Burn Today

A morning interview for a prairie burn association. Give it the hourly forecast, and then the crew,
the water and the mowed firebreaks for the fields that are still possible. It sweeps each field's
smoke across a sketch of roads and homes, and gives the burn leader candidate windows, or the
obstacle for each field that has none. **It's advice, and not a permit.**

It's a web page with no server, written in Stet, whose pages are experimental. It has only been
tried in Chromium.

    stet run --watch    # serves it at http://127.0.0.1:8080
    stet test           # runs its tests
    stet prove          # proves its claims
    stet release        # writes the site to site/dist

## Using it

It opens on a made-up example, which you can change freely. **Use my own fields** opens an empty
sketch, three miles by two. Draw your fields, roads and homes under **Fields and plans**, and copy in
each field's approved plan. Then go through the four steps of **This morning**. A square in the strip
under the sketch shows that field's smoke at that hour. The answer can be printed, or copied for the
crew.

Everything stays in the browser. **Save to a file** backs up the sketch, the plans and the crew list.

## The rules that it keeps

These are proved, for every input:

- **A window is offered only if every hour of it, cleanup included, meets that field's plan,** for
  temperature, humidity, wind, gusts, wind direction, smoke, crew, water and firebreaks. Every window
  that does is offered, if it lies in the hours asked about and hasn't begun, and the next rule doesn't
  block its field.
- **A missing answer blocks a field.** That's a blank in the forecast, a neighbor who hasn't replied,
  the field's water, any of its firebreaks, or any part of its plan. So does an approval that has run
  out. A morning's answers are blank on any other date.
- **Smoke is checked across the whole stated range of wind directions,** and 30° to each side of it.
  The check goes by slices of 7.5°. No direction falls between them, and a slice is only called clear
  of a road or a home if no smoke in it, from anywhere on the field's boundary, can land there.
- A field with no window always has a reason.
- The message for the crew always begins "This is advice, not a permit."

These proofs rest on three things that are only tested: that each slice points the way that its
number says, whether a home is inside a field, and which edges are downwind. The page is only tested
too. That covers reading what's typed, the clock, saving, the wording of each obstacle, the drawings,
the editor, and the warning on each screen.

site/src/rules/promise.stet says exactly what a window means, and verdict.stet is proved against it.
The smoke is in smoke.stet and smoke_proofs.stet.

## What the brief left open

- Any blank in the hours asked about blocks every field, even if some window doesn't need that hour.
  To leave an hour out, narrow the hours. Gusts that are below the wind count as a blank.
- A range such as W-S is read the short way round. One that's wider than 135° has to be given as VAR,
  which means every direction. A single point, such as S, means just that bearing.
- Every compass point in an hour's range has to be one that the plan approves.
- Smoke on any road or home rules an hour out. It's followed as far as the plan says.
- An edge is downwind if any wind in the range blows out across it, however slightly. It then needs
  the wider of the plan's two firebreak widths. Moving an edge asks about its firebreak again.
- Windows begin on the hour, and cleanup takes at least one. A limit may be met exactly.
- Each field is judged by itself, so two windows may need the same crew.
- A rejected field's obstacles are those of the hours that came closest: the best weather first, then
  the best crew.

The wedge is a screening sketch, and not a smoke model. The page knows nothing of mixing height, fuel
moisture, terrain, the night after the burn, burn bans, or anything that isn't on the sketch. It says
when smoke runs off the sketch, but still offers the window. It takes an approval date on trust, even
after the plan has been edited.

## Stet's parts

The page uses the starter's look, data_table, zoomable, undo, tabs, dialog, toasts, uploads and
icons. It leaves these:

- data_table's grid keeps an edit when it's confirmed. Here each cell is a plain field, which is
  judged as it's typed and takes one tap on a phone.
- The strip and the headcount are charts, with a column for each hour, so they aren't data tables.
- range_slider always has both thumbs on a track. Hours are picked from two lists, which fit in a row
  for each neighbor and name the hour exactly.
- tooltips need a pointer or the focus, so the strip has a key and a caption in their place.

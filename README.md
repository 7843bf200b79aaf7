# signalbox

Reads a model railway's track plan, and writes every signal-to-signal route, its switch settings
and the routes that it locks out.

    stet release -o out/signalbox
    out/signalbox examples/exhibition.plan --out tmp/tables

| File | What it has |
|-|-|
| `conflicts.csv` | A row and a column for each route. A cell says `track` if the two share track, or else `overlap` if one touches the other's overlap, `switch` if they only need a switch, or two with one address, set differently, and nothing if both can be set. Cells are separated by semicolons, for German spreadsheets. |
| `control.json` | The same routes, settings and conflicts, for the control computer. |
| `cards.html` | A card for each station. Print it from a browser, and each begins a new sheet. |

The cards and the control file carry an *edition*, such as `8293abc7`, which changes when the routes
or their addresses do. Check that they match before the exhibition opens.

The exit code is 0 for success, 1 for mistakes in the plan, which are listed by line, or a plan
with no routes, 2 for a wrong command line or a plan that can't be read, and 3 if the results
couldn't be written. No old result is touched until all three new ones are written in full, so the
disk needs room for both.

## Writing a plan

A plan is a UTF-8 text file. This one has a line with a siding, and a trap switch W2 that keeps the
siding's cars off the line. [examples/exhibition.plan](examples/exhibition.plan) has three stations.

    station Alt Altstadt    # a short name, and then a title for the card
      section G1 Siding
      switch  W1 W2
      signal  A N
      buffer  West East Trap Ramp

      connect West.a      A.in
      connect A.out       W1.tip
      connect W1.straight G1.a
      connect G1.b        N.in
      connect N.out       East.a
      connect W1.branch   W2.branch
      connect W2.straight Trap.a
      connect W2.tip      Siding.a
      connect Siding.b    Ramp.a

Its one route leads from A to N, sets W1 straight, and turns W2 away by setting it straight.

| Piece | Its ends |
|-|-|
| `section` | `a` and `b` |
| `switch` | `tip`, and its two legs, `straight` and `branch` |
| `crossing` | `a1` and `a2` on one track, `b1` and `b2` on the other |
| `signal` | `in` and `out`. It governs trains that pass from `in` to `out`. |
| `buffer` | `a`. It stands for a buffer stop, or for the edge of the layout. |

- Every end has to be connected exactly once, so a forgotten line can't hide a route.
- A piece belongs to the `station` above it, so each module can have its own W1. Name another
  station's piece in full, as in `connect Alt/F.in Berg/Line.a`. If you keep those lines together,
  they're all that changes when the modules are rearranged.
- Names have letters, digits, `_` and `-`, and case matters.
- A double slip is two switches joined tip to tip, and a three-way switch is two in a row.
- A route has to end at a signal, so put one in front of the buffer of a terminal track.

### Overlaps

An overlap (Durchrutschweg) is track beyond a signal that's held clear in case a train slides past
it. Its line names the signal, and then the end by which that train leaves each piece in turn,
including any signal that it passes from behind. Names are looked up as in `connect`.

    overlap N2 W3.straight Stub.b         # into a stub, so that trains can cross
    overlap N2 W3.branch W2.tip F.in      # for running through

- Each way to that signal gives a route for each of its overlaps, in the order of the lines. Those
  routes lock each other out.
- The route sets each switch of the overlap that's met at the tip. One that's met from a leg is held
  clear, but not set. These settings count like any others, even against the route that goes on.
- A route that passes, begins at or ends at a piece of another's overlap conflicts with it, unless
  it begins at that overlap's signal. Two overlaps may share track.
- It's a mistake if an overlap skips a piece, reverses, goes from leg to leg, uses an end twice,
  passes a signal that faces it or is given twice. So is one that needs a switch one way, which a
  route to its signal sets or turns away the other way.

### Addresses

The control computer throws a switch by its decoder's address, a whole number from 1 to 2048. The
name is looked up as in `connect`.

    address W1 17
    address W2 17    # the other switch of a crossover

- A switch has at most one address, and needs none if it's thrown by hand.
- Several switches of one station may have the same one. One command then throws them all to the
  same position. It's a mistake if switches of different stations do, wherever the lines stand.
- So two routes conflict if they need such switches in different positions, and it's a mistake if
  one route does. Give those switches different addresses.

## Reading the results

| On a card | In control.json | Meaning |
|-|-|-|
| Route, From, To | `number`, `from`, `to` | The route, and its two signals |
| Over | `track` | The sections, switches and crossings that the train passes, in order |
| Set | `switches` | The switches that it runs over |
| Overlap | `overlap`, `overlap_switches` | The sections, switches, crossings and signals that are held clear beyond its last signal, in order, and then the switches that are set there |
| Turn away | `flank_switches` | Neighboring switches, set so that a stray car rolls elsewhere |
| Also moves | `also_moves` | The other switches that share an address with one that it sets or turns away, in the order of their declarations, and where they're thrown to |
| Keep at stop | `signals_at_stop` | Signals that guard a side track which has no such switch |
| No protection from | `unprotected_from` | The sections and buffers from which a car would roll in, with no such switch or signal in its way |
| Locks out | `locks_out` | The routes that can't be set at the same time |

In control.json, a setting has a `switch`, a `position` and an `address`, which is `null` if the
switch has none. A card shows it as `Au/W1 straight (17)`, or as `Au/W1 straight` without one.

Each card ends with "Other routes that these lock out", which gives the two signals of each route
that's under "Locks out" and has no row in the card's first two tables.

## Limits

- **The search for protection stops at a signal that faces the route.** That signal is kept at stop,
  and no switch beyond it is turned away, though a signal won't stop a runaway car.
- **A car that comes through a route's own first or last signal is not a stray from the side,** so
  there's no protection from it and no warning. If a side track rejoins the line just beyond the
  last signal, with no signal of its own, the switch there is even turned toward that last signal.
- **No route ends at a buffer.**
- **A route locks nothing for an overrun of its last signal unless the plan gives an overlap
  there.** An overlap has no flank protection, and two trains aren't expected to overrun at once.
- **The control file is JSON, with switches by name and decoder address.** Signals have no
  addresses, and a switch that no route throws has no setting to show its own. The file is made anew
  on each run, so the control computer must read it as `control.json`, and not through a file that
  it was once linked to, which keeps the old settings. Its permissions aren't kept either.
- **A result that's a link is replaced by a plain file,** and what it led to is left alone.
- **Switches that share an address all lie straight, or all on their branches.** A plan can't say
  that one is wired the other way round. A route lists those that it doesn't need under "Also
  moves", but nothing guards against what they let through, as when one is a trap switch.
- **A double slip with one motor can't be described.** As two switches with one address, two of
  its four ways would need them in different positions.
- **At most 256 routes may begin at one signal,** counting one for each overlap. More are a mistake
  in the plan. Their number doubles with each passing loop in a row that has no signal for that
  direction, so look for one that's missing or reversed.

The plan's total has no limit, and the table grows with its square. A layout of 100 stations and
2,400 routes takes under a second, and ways that lead to no signal cost next to nothing. The search
is only slow from a signal that has both a maze of such ways and hundreds of routes that each pass
a very long row of switches: a second for 100 in a row, and over 20 for 300.

## What's proved, and what's tested

These are proved for every plan, from the pieces, joints, overlaps and addresses that were read to
the text that's saved:
- **Routes.** A route follows the rails over connected ends, from a signal to the first one that
  faces it. It never reverses, never goes from one leg of a switch to the other, and passes no piece
  twice except a crossing. Every such way is listed once for each overlap at its last signal, or
  just once if there's none.
- **Settings.** A route sets each switch that it runs over to the leg that it uses. Its only other
  settings are the switches that it turns away and those that its overlap meets at the tip, and it
  never asks for a switch both ways.
- **Overlaps.** An overlap follows the rails on from its signal as a route does. With the route's
  settings, an overrunning train stays on it as far as it reaches, however other switches lie. Of
  two routes that can be set together, neither passes, begins at or ends at a piece of the other's
  overlap, unless it begins at that overlap's signal. In a plan without overlaps, no route has an
  overlap or a setting for one, and overlaps add no conflict.
- **Addresses.** Every setting, in the control file and on the cards, has its switch's address, and
  none if the switch has none. Switches that share an address are never needed in different
  positions: a plan in which one route needs that is refused, and two routes that need it conflict.
  Addresses add no other conflict. No two stations' switches share an address.
- **Switches that move along.** Every switch that a route's commands throw is listed for that route,
  with the position that it's thrown to, and the route is on the card of that switch's station.
  "Also moves" has just those that the route doesn't set or turn away, each once and in order.
- **Flank protection.** A car *gets in* from a place if it would roll from there into the route's
  side, however the switches lie and without meeting a signal that faces it. A switch beside the
  route is turned away just if a car gets in from one of its legs and not from the other. A signal
  is kept at stop, and a section or a buffer is listed as unprotected, just if one gets in from it.
- **Stray cars.** With those settings, a car that rolls into a route's side has passed no signal
  that faced it, and no switch that could have turned it away. If it came from a section or a
  buffer, the route lists that place.
- **Conflicts.** Two routes conflict if they run over the same section, switch or crossing, or need
  a switch or an address set differently. The only other conflicts are where one passes the other's
  first or last signal from behind, where both take the same way, and where one touches the other's
  overlap as above. The table is the same in both directions, and gives the right reason. No route
  can be set from a signal that another needs at stop.
- **The control file** has just those routes, each with its own signals, track, settings,
  protection, conflicts and overlap, including the overlap's signals. No two pieces have the same
  name in it.
- **The cards** have the control file's edition, and each row of their first two tables has all the
  fields of one of its routes, under the right headings. A route is in those tables on the card of
  the station where it begins, and on that of each other station whose switch or signal at stop it
  needs, and on no other. The third table has just the other routes that those lock out, each once
  and in order. So every route number on a card has a row there, with the control file's signals.
- **Refusals.** A plan with a loose end is refused. One that was read without mistakes is refused
  just if it has no route, if more than 256 routes begin at one signal, or if a route would need a
  switch or an address both ways. A refused plan changes no file.
- **Saving.** A run removes or replaces no old result until all three new ones were written in full.
  It then removes the old control file first, and puts the new one in place only after the cards
  and the table.

Where the proofs stop:
- They take a car to stop at a signal that's at stop, and to keep its direction. They leave out one
  that comes in through the route's own first or last signal, and no warning is given of one that
  stands on a switch or a crossing. An overlap isn't part of a route's side, and isn't protected.
- They take an overrunning train to get through a switch that it meets from a leg, however that
  lies.
- For control.json, they show that this program would read the same routes back from it. The names
  of its fields, which the control computer relies on, and `null` for no address are only tested.
- For conflicts.csv, they cover the rows that are handed to the CSV library, and not its text.
- They're about runs that finish. They don't rule out a crash, or limit time or memory.

These are only tested:
- That the pieces, joints, overlaps and addresses are the ones that the plan's text names, that a
  correct text is read without mistakes, and that mistakes in it other than a loose end are
  reported.
- The words and line numbers of each refusal, and which signals, overlaps, switches and addresses it
  names.
- That a plan without overlaps has the same routes, numbers, settings and conflicts as it had before
  there were overlaps, and likewise for addresses.
- That the search doesn't spend its time on ways that lead to no signal, and that a plan with too
  many routes is refused at once.
- The text of conflicts.csv, which is read back on random plans.
- The order of the routes and of their protection, that no piece is repeated in that protection,
  and that the edition changes with a setting or an address.
- That no two routes differ only in their numbers and in what they lock out.
- That a failed run adds no file, and that a linked result is replaced and its target left alone.
- That a crash, a failing disk or a second run never leaves a control file beside other cards.
- The command line, the files' names, the exit codes, and that the results never overwrite the plan.

Nothing checks how a browser draws or prints the cards.

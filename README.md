# signalbox

signalbox works out the route tables for a model railway. It's meant for a modular layout that's
rearranged for each exhibition. You describe the track in a text file, the *plan*, and it writes a
card for each station's operator, a file for the control computer and a table of conflicts.

- A **route** is the way that a train takes from one signal to the next one that faces it, together
  with the switch settings that it needs. Two routes *conflict*, or *lock each other out*, if they
  can't safely be set at the same time.
- **Flank protection** keeps a stray car from rolling into the side of a route. A neighboring switch
  is *turned away*, so that it leads the car elsewhere, or else a signal is kept at stop.
- An **overlap** (Durchrutschweg) is track beyond a route's last signal that's held clear in case
  the train slides past that signal.

## Running it

Build the program once, and then give it a plan and a folder for the results.

    stet release -o out/signalbox
    out/signalbox examples/exhibition.plan --out tmp/tables

The second command prints this line, and writes three files to tmp/tables.

    Wrote 14 routes, edition 8293abc7.

| File | What it has |
|-|-|
| `cards.html` | It has a card for each station. Print it from a browser, and each card begins a new sheet. |
| `control.json` | It has the same routes, settings and conflicts, for the control computer. |
| `conflicts.csv` | It has a row and a column for each route. Its cells are separated by semicolons, for German spreadsheets. |

The cards and the control file both carry the *edition*, which changes when the routes do, or the
addresses of their switches. Check that the two match before the exhibition opens.

The exit code is 0 for success, 1 for a plan with mistakes or with no routes, 2 for a wrong command
line or a plan that can't be read, and 3 if the results couldn't be written. Mistakes are listed by
line. No old result is touched until all three new ones are written in full, so the disk needs room
for both.

### One route, explained

This is the station Altstadt in [that plan](examples/exhibition.plan). W1 to W4 are switches. `A>`
is a signal for trains that run to the right, and `<F` is one for trains that run to the left.

                    Trap - W4 - Goods - Ramp
                          /
           /- <P2 - G2 - W3 - N2> -\
    A> - W1 - <P1 - G1 ------ N1> - W2 - <F

Its card has this row for route 3. Each name begins with `Alt/`, the station's short name.

| Route | From | To | Over | Set | Overlap | Turn away | Also moves | Keep at stop | No protection from | Locks out |
|-|-|-|-|-|-|-|-|-|-|-|
| 3 | Alt/A | Alt/N2 | Alt/W1, Alt/G2, Alt/W3 | Alt/W1 branch (11), Alt/W3 straight (13) | Alt/W2 | Alt/W4 straight (13) | | Alt/P1 | | 2, 4, 5, 6, 8, 9 |

The train runs from signal A into the track G2, and stops at N2. For that, W1 is set to its branch
and W3 straight. The numbers in parentheses are the addresses by which the control computer throws
those switches. W2 is held clear as the overlap. For flank protection, W4 is set straight, so that a
car from Goods rolls into the trap, and P1 stays at stop to hold anything on G1. No other switch
moves, and no side track is left unprotected. Routes 2, 5, 8 and 9 are locked out because they use
the same track, and routes 4 and 6 because they run over W2.

## Writing a plan

A plan is a UTF-8 text file. This one has a line with a siding, and a trap switch W2 that keeps the
siding's cars off the line.

    station Alt Altstadt    # a short name, and then a title for the card
      section G1 Siding
      switch  W1 W2
      signal  A N
      buffer  West East Trap Ramp

      connect West.a      A.in
      connect A.out       W1.tip
      connect W1.straight G1.a
      connect G1.b        N.in
      connect N.out       East.a
      connect W1.branch   W2.branch
      connect W2.straight Trap.a
      connect W2.tip      Siding.a
      connect Siding.b    Ramp.a

Its one route leads from A to N, sets W1 straight, and turns W2 away by setting it straight.

| Piece | Its ends |
|-|-|
| `section` | `a` and `b` |
| `switch` | `tip`, and its two legs, `straight` and `branch` |
| `crossing` | `a1` and `a2` on one track, `b1` and `b2` on the other |
| `signal` | `in` and `out`. It governs trains that pass from `in` to `out`. |
| `buffer` | `a`. It stands for a buffer stop, or for the edge of the layout. |

- Every end has to be connected exactly once, so a forgotten line can't hide a route.
- A piece belongs to the `station` above it, so each module can have its own W1. Name another
  station's piece in full, as in `connect Alt/F.in Berg/Line.a`. If you keep those lines together,
  they're all that changes when the modules are rearranged.
- Modules' files can be joined into one plan, but each must end in a line break. Otherwise a comment
  on its last line swallows the next `station` line, and that module may silently become part of the
  one before.
- Names have letters, digits, `_` and `-`, and case matters.
- A double slip is two switches joined tip to tip, and a three-way switch is two in a row.
- A route has to end at a signal, so put one in front of the buffer of a terminal track.

### Overlaps

An `overlap` line names a signal, and then the end by which an overrunning train leaves each piece
in turn, including any signal that it passes from behind. Names are looked up as in `connect`.

    overlap N2 W3.straight Stub.b         # into a stub, so that trains can cross
    overlap N2 W3.branch W2.tip F.in      # for running through

- Each way to that signal gives a route for each of its overlaps, in the order of the lines. Those
  routes lock each other out.
- The route sets each switch of the overlap that's met at the tip. One that's met from a leg is held
  clear, but not set. These settings count like any others, even against the route that goes on.
- It's a mistake if an overlap skips a piece, reverses, goes from leg to leg, uses an end twice,
  passes a signal that faces it or is given twice. So is one that needs a switch one way, which a
  route to its signal sets or turns away the other way.

### Addresses

The control computer throws a switch by its decoder's address, a whole number from 1 to 2048. The
name is looked up as in `connect`.

    address W1 17
    address W2 17    # the other switch of a crossover

- A switch has at most one address, and needs none if it's thrown by hand.
- Several switches of one station may have the same one. One command then throws them all to the
  same position. It's a mistake if switches of different stations do, wherever the lines stand.
- So two routes conflict if they need such switches in different positions, and it's a mistake if
  one route does. Give those switches different addresses.

## Reading the results

| On a card | In control.json | Meaning |
|-|-|-|
| Route, From, To | `number`, `from`, `to` | The route, and its two signals |
| Over | `track` | The sections, switches and crossings that the train passes, in order |
| Set | `switches` | The switches that it runs over |
| Overlap | `overlap`, `overlap_switches` | The sections, switches, crossings and signals that are held clear beyond its last signal, in order, and then the switches that are set there |
| Turn away | `flank_switches` | Neighboring switches, set so that a stray car rolls elsewhere |
| Also moves | `also_moves` | The other switches that share an address with one that it sets or turns away, in the order of their declarations, and where they're thrown to |
| Keep at stop | `signals_at_stop` | Signals that guard a side track which has no such switch |
| No protection from | `unprotected_from` | The sections and buffers from which a car would roll in, with no such switch or signal in its way |
| Locks out | `locks_out` | The routes that can't be set at the same time |

In control.json, a setting has a `switch`, a `position` and an `address`, which is `null` if the
switch has none. A card shows it as `Au/W1 straight (17)`, or as `Au/W1 straight` without one.

A card has three tables. The first has the routes that begin at the station's signals. The second
has the other stations' routes that set one of its switches, even for an overlap, or keep one of its
signals at stop. The third gives the two signals of each other route that those lock out.

A cell of conflicts.csv is empty if its two routes can be set together. Otherwise it has the first
of these reasons that applies.

| Cell | Reason |
|-|-|
| `track` | The two run over the same piece or take the same way, or one passes the other's first or last signal from behind. |
| `overlap` | One passes, begins at or ends at a piece of the other's overlap, and doesn't begin at that overlap's signal. Two overlaps may share track. |
| `switch` | They need one switch, or two that share an address, in different positions. |

## Limits

- **The search for protection stops at a signal that faces the route.** That signal is kept at stop,
  and no switch beyond it is turned away, though a signal won't stop a runaway car.
- **A car that comes through a route's own first or last signal is not a stray from the side,** so
  there's no protection from it and no warning. If a side track rejoins the line just beyond the
  last signal, with no signal of its own, the switch there is even turned toward that last signal.
- **Only sections and buffers are listed as unprotected,** so there's no warning of a car that
  stands on a switch or a crossing.
- **No route ends at a buffer.**
- **A route locks nothing for an overrun of its last signal unless the plan gives an overlap
  there.** An overlap has no flank protection, so a switch that's turned away may even lead a car
  onto it. Two trains aren't expected to overrun at once.
- **The control file is JSON, with switches by name and decoder address.** Signals have no
  addresses, and a switch that no route throws has no setting to show its own. The file is made anew
  on each run, so the control computer must read it as `control.json`, and not through a file that
  it was once linked to, which keeps the old settings. Its permissions aren't kept either.
- **A result that's a link is replaced by a plain file,** and what it led to is left alone.
- **Switches that share an address all lie straight, or all on their branches.** A plan can't say
  that one is wired the other way round. A route lists those that it doesn't need under "Also
  moves", but nothing guards against what they let through, as when one is a trap switch.
- **A double slip with one motor can't be described.** As two switches with one address, two of
  its four ways would need them in different positions.
- **At most 256 routes may begin at one signal,** counting one for each overlap. More are a mistake
  in the plan. Their number doubles with each passing loop in a row that has no signal for that
  direction, so look for one that's missing or reversed.

The plan's total has no limit, and the table grows with its square. A layout of 100 stations and
2,400 routes takes under a second. The time grows with the routes' length too: 2,560 routes took
about 4 seconds with 16 pieces each, and over 20 with 54.

Ways that lead to no signal cost next to nothing, unless a signal has both a maze of them and
hundreds of routes that each pass a very long row of switches. That takes a second for 100 switches
in a row, and over 20 for 300.

## What's proved, and what's tested

These are proved for every plan, from the pieces, connections, overlaps and addresses that were read
to the text that's saved:
- **Routes** follow the rails from a signal to the first one that faces them, and never reverse or
  go from one leg of a switch to the other. Every such way is listed once for each overlap at its
  last signal, or just once if there's none.
- **Settings** lead the train along its route, and keep an overrunning train on its overlap. A route
  sets no other switch but those that it turns away, and never needs a switch or an address both
  ways. It lists every switch that its commands throw. No two stations share an address.
- **Flank protection** keeps a stray car out of a route's side, unless it meets no signal that faces
  it and no switch that could turn it away. The route warns of every section and buffer from which
  such a car could come.
- **Conflicts** are just those under "Reading the results", with the right reason, and are the same
  in both directions. No route can be set from a signal that another needs at stop.
- **The control file and the cards** have one edition, and list just those routes, with identical
  settings and the addresses that the plan gives. Each route is on the right cards, and every route
  number on a card has a row there.
- **Refusals** change no file. A plan with a loose end is refused. One that was read without
  mistakes is refused just if it has no route, if more than 256 begin at one signal, or if a route
  would need a switch or an address both ways.
- **Saving** touches no old result until all three new ones are written in full. The old control
  file is then removed first, and the new one is put in place last.

The proofs assume that a car keeps its direction and stops at a signal that's at stop, and that an
overrunning train gets through a switch that it meets from a leg. They leave out a car that comes
through the route's own first or last signal. They don't rule out a crash, or limit time or memory.

These are only tested:
- The plan's text is read as it's meant, and its other mistakes are found. Each refusal has the
  right words, names and line numbers.
- control.json has the field names that the control computer relies on, and `null` for no address.
  The text of conflicts.csv has the rows that were proved.
- Routes and their protection come in the right order, no protection is listed twice, no two routes
  look the same, and the edition changes with a setting or an address.
- Ways that lead to no signal don't slow the search, and too many routes are refused at once.
- A failed run adds no file, and a linked result is replaced. A crash, a failing disk or a second
  run never leaves a control file beside another run's cards.
- The command line, the files' names and the exit codes are right, and the results never overwrite
  the plan.

Nothing checks how a browser draws or prints the cards. To run the proofs and the tests, use
`stet prove` and `stet test --scripts`.

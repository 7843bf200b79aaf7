# signalbox

Reads a model railway's track plan, and writes every signal-to-signal route, its switch settings
and the routes that it locks out.

    stet release -o out/signalbox
    out/signalbox examples/exhibition.plan --out tmp/tables

| File | What it has |
|-|-|
| `conflicts.csv` | A row and a column for each route. A cell says `track` if the two share track, `switch` if they only need a switch set differently, and nothing if both can be set. |
| `control.json` | The same routes, settings and conflicts, for the control computer. |
| `cards.html` | A card for each station. Print it from a browser, and each begins a new sheet. |

The cards and the control file carry an *edition*, such as `8f203895`, which changes when the routes
do. Check that they match before the exhibition opens.

The exit code is 0 for success, 1 for mistakes in the plan, which are listed by line, 2 for a wrong
command line or a plan that can't be read, and 3 if the results couldn't be written.

## Writing a plan

A plan is a UTF-8 text file. This one has a line with a siding, and a trap switch W2 that keeps the
siding's cars off the line. [examples/exhibition.plan](examples/exhibition.plan) has three stations.

    station Alt Altstadt    # a short name, and then a title for the card
      section G1 Siding
      switch  W1 W2
      signal  A N
      buffer  West East Trap Ramp

      connect West.a      A.in
      connect A.out       W1.tip
      connect W1.straight G1.a
      connect G1.b        N.in
      connect N.out       East.a
      connect W1.branch   W2.branch
      connect W2.straight Trap.a
      connect W2.tip      Siding.a
      connect Siding.b    Ramp.a

Its one route leads from A to N, sets W1 straight, and turns W2 away by setting it straight.

| Piece | Its ends |
|-|-|
| `section` | `a` and `b` |
| `switch` | `tip`, and its two legs, `straight` and `branch` |
| `crossing` | `a1` and `a2` on one track, `b1` and `b2` on the other |
| `signal` | `in` and `out`. It governs trains that pass from `in` to `out`. |
| `buffer` | `a`. It stands for a buffer stop, or for the edge of the layout. |

- Every end has to be connected exactly once, so a forgotten line can't hide a route.
- A piece belongs to the `station` above it, so each module can have its own W1. Name another
  station's piece in full, as in `connect Alt/F.in Berg/Line.a`. If you keep those lines together,
  they're all that changes when the modules are rearranged.
- Names have letters, digits, `_` and `-`, and case matters.
- A double slip is two switches joined tip to tip, and a three-way switch is two in a row.
- A route has to end at a signal, so put one in front of the buffer of a terminal track.

## Reading the results

| On a card | In control.json | Meaning |
|-|-|-|
| Route, From, To | `number`, `from`, `to` | The route, and its two signals |
| Over | `track` | The sections, switches and crossings that the train passes, in order |
| Set | `switches` | The switches that it runs over |
| Turn away | `flank_switches` | Neighboring switches, set so that a stray car rolls elsewhere |
| Keep at stop | `signals_at_stop` | Signals that guard a side track which has no such switch |
| No protection from | `unprotected_from` | The buffers of side tracks that have neither |
| Locks out | `locks_out` | The routes that can't be set at the same time |

A layout of 100 stations and 2,400 routes takes under a second. The table grows with the square of
the number of routes, and that number doubles with each passing loop in a row that has no signals.

## What's proved, and what's tested

These are proved for every plan, once it has been read:
- A route follows the rails over connected ends, from a signal to the first one that faces it. It
  never reverses, never goes from one leg of a switch to the other, and passes no piece twice except
  a crossing. Every such way is found.
- A route sets each switch that it runs over to the leg that it uses, and never asks for a switch
  both ways.
- Two routes that share a section, a switch or a crossing, or that need a switch set differently,
  conflict. The only other conflict is where one passes the other's first or last signal from
  behind. The table is the same in both directions.
- The text of the control file has each route's switch settings and conflicts as that table does.

These are only tested:
- Finding the switches to turn away and the signals to keep at stop, and that no route is listed
  twice. On random plans, they're compared with a model that tries every position of the switches,
  and rolls a car along the track.
- That the cards and conflicts.csv agree with the control file. They're read back and compared on
  random plans.
- That a crash, a failing disk or a second run never leaves a control file beside other cards.
- Reading the plan, spelling out its pieces' names, and the control file's other fields.

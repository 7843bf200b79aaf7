# Notes

## Rules that must always hold
1. No route reverses direction or passes from one branch of a switch to the other.
2. In a plan that's accepted, every way from a signal to the next one is listed, once for each
   overlap of its last signal, or just once if that has none.
3. A route's settings lead the train along that route, keep an overrunning train on its overlap, and
   never ask for one switch both ways.
4. A neighboring switch that could send a stray car into the side of a route is turned away from it,
   and a route sets no switch that it neither runs over nor needs for that or for its overlap. A
   route warns of every section and buffer from which a car could still roll into its side.
5. Routes that share a section or need a switch set differently always conflict, in both directions
   of the table.
6. No route can be set from a signal that another route needs at stop.
7. The cards and the control file list identical settings, even after a run that was cut short.
8. A plan with a mistake in it, such as a forgotten connection, is refused. Any other is refused
   just if it has no route, or a signal at which more than 256 begin. A refused plan changes no
   file.
9. Every route number on a card has a row on that same card, with the signals that the control file
   gives it.
10. Of two routes that can be set together, neither touches the other's overlap, unless it begins at
    that overlap's signal.
11. A plan without overlaps has the same routes, numbers, settings and conflicts as it had before
    there were any.
12. Wherever a switch's setting is listed, on a card or in the control file, it has the address that
    the plan gives that switch, and none if the plan gives none.
13. Switches that share an address are never needed in different positions, by one route or by two
    that can be set together.
14. A plan without addresses has the same routes, numbers, positions and conflicts as it had before
    there were any.
15. No two stations' switches share an address.
16. A run that can't write all three results in full leaves the old ones as they were, and adds no
    file.
17. Every switch that a route's commands throw is listed for that route, identically on the cards
    and in the control file.
18. No two routes differ only in their numbers and in what they lock out.

## Other rules that a user would notice
- A plan's lines may end in LF, CR LF, CR or any other of Unicode's line breaks. Byte-order marks
  are ignored anywhere, so modules' files can be joined into one plan.
- Routes are numbered from 1, in the order in which their first signals are declared, and straight
  before branch. A way's routes follow one another, in the order of the overlaps' lines. So the
  numbers can change whenever the plan does.
- Two ways between the same two signals are two routes, and a route may end at its own signal.
- A route can't turn around in a reversing loop. A signal in the loop splits that move into two.
- A route doesn't lock out itself. It locks out one that goes on from its last signal only for
  another reason, such as a switch that its overlap needs the other way.
- An overlap can't name a buffer, since no train leaves one. It ends with the piece before that.
- A switch that's both turned away and set for the overlap, the same way, is listed under both.
- The search for protection passes signals that face away from the route.
- A switch whose legs both lead into the same route is left alone, and protection is sought beyond
  its tip. If two different routes need it turned opposite ways, they conflict.
- A route is on the card of the station where it begins, and on that of each other station whose
  switch it sets, even for its overlap, or whose signal it keeps at stop. Each of those cards has
  all of its settings.
- A card's table that has no routes says "None."
- Only a run that's killed, or that fails while putting its three finished files in place, may leave
  the folder with no control.json. One that's killed may also leave hidden files whose names end in
  `.signalbox-draft`. Running it again mends both.
- A folder in a result's place stops the run with exit code 3, even if it's empty, and so do cards
  or a table that are write-protected. A failed run doesn't remove the output folder that it made.
- Each signal with more than 256 routes is reported once, with the line that declares it, in the
  order of the declarations. The refusal comes at once, however many ways there are.
- A plan with any other mistake reports only those, and not that it has no routes or too many. But
  the ways from a signal that has more than 256 aren't traced, so no overlap or address is checked
  against their settings.
- An overlap's names and ends are checked once every end of the plan is connected, and its switches
  once all overlaps have been read. If several would be needed both ways, its first is named.
- Wrong `address` lines are reported together with wrong connections, in the order of their lines.
  Each gets its first fault: the name, the number, the kind of piece, an earlier address, or an
  address that another station has. That names the switch on the first line that gave it. A wrong
  line gives its switch no address.
- Shared addresses are checked once no overlap needs a switch both ways. Each that's needed both
  ways is reported once, for the first such route, with the later line of the two switches named.
- A switch that an overlap meets from a leg isn't set, so it's under "Also moves" if the route sets
  another with its address.
- A run is refused, with exit code 2, if one of its files would overwrite the plan, or replace
  the link by which the command line names it. Any other link to the plan is just replaced.

# Notes

## Rules that must always hold
1. No route reverses direction or passes from one branch of a switch to the other.
2. In a plan that's accepted, every way from a signal to the next one is listed, once for each
   overlap of its last signal, or just once if that has none. No two routes differ only in their
   numbers and in what they lock out.
3. A route's settings lead the train along that route, and keep an overrunning train on its overlap.
   They never need one switch, or two that share an address, in different positions.
4. A neighboring switch that could send a stray car into the side of a route is turned away from it,
   and a route sets no switch that it neither runs over nor needs for that or for its overlap. A
   route warns of every section and buffer from which a car could still roll into its side.
5. Two routes always conflict, in both directions of the table, if:
   - they share a section,
   - they need one switch, or two that share an address, in different positions,
   - one begins at a signal that the other needs at stop, or
   - one touches the other's overlap, and doesn't begin at that overlap's signal.
6. The cards and the control file list identical settings, even after a run that was cut short. A
   route lists every switch that its commands throw, and each setting has the address that the plan
   gives its switch, or none if the plan gives none.
7. Every route number on a card has a row on that same card, with the signals that the control file
   gives it.
8. No two stations' switches share an address.
9. A plan with a mistake in it, such as a forgotten connection, is refused. Any other is refused
   just if it has no route, or a signal at which more than 256 begin.
10. A run that refuses its plan, or can't write all three results in full, leaves the old ones as
    they were, and adds no file.

## Other rules that a user would notice

### Routes
- Routes are numbered from 1, in the order in which their first signals are declared, and straight
  before branch. So the numbers can change whenever the plan does.
- Two ways between the same two signals are two routes, and a route may end at its own signal.
- A route can't turn around in a reversing loop. A signal in the loop splits that move into two.
- A route doesn't lock out itself. It locks out one that goes on from its last signal only for
  another reason, such as a switch that its overlap needs the other way.
- The search for protection passes signals that face away from the route. A switch whose legs both
  lead into the same route is left alone, and protection is sought beyond its tip.
- A switch that's both turned away and set for the overlap, the same way, is listed under both. One
  that the overlap meets from a leg is under "Also moves" if the route sets another with its
  address.
- A card's table that has no routes says "None."

### Plans and their mistakes
- A plan's lines may end in LF, CR LF, CR or any other of Unicode's line breaks, and byte-order
  marks are ignored anywhere.
- An overlap can't name a buffer, since no train leaves one. It ends with the piece before that.
- A plan is checked in these stages, and only the first that finds any mistakes reports them:
  1. The form of each line, and the declarations.
  2. The `connect` and `address` lines, together and in the order of the lines. A wrong `address`
     line gives its switch no address, and gets its first fault: the name, the number, the kind of
     piece, an earlier address, or an address that another station has. That last one names the
     switch on the first line that gave it.
  3. Loose ends.
  4. The overlaps' names and ends.
  5. Overlaps that need a switch both ways. Each names its first such switch.
  6. Addresses that are needed both ways. Each is reported once, for the first such route, with the
     later line of the two switches named.
  7. Too many routes, or none. Each signal with too many is reported once, with the line that
     declares it, in the order of the declarations.
- The search from a signal stops once it has found more than 256 ways, so the refusal comes at once.
  No overlap or address is then checked against the settings of that signal's ways.

### Saving
- A run is refused, with exit code 2, if one of its files would overwrite the plan, or replace the
  link by which the command line names it. Any other link to the plan is just replaced.
- A folder in a result's place stops the run with exit code 3, even if it's empty, and so do cards
  or a table that are write-protected. A failed run doesn't remove the output folder that it made.
- Only a run that's killed, or that fails while putting its three finished files in place, may leave
  the folder with no control.json. One that's killed may also leave hidden files whose names end in
  `.signalbox-draft`. Running it again mends both.

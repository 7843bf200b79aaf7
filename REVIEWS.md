# Reviews

## 2027-01-07, after decoder addresses
**No bug found.**

### What was tried
- 6,000 random plans with overlaps, shared addresses, odd names and shuffled lines, against a model
  written for this review. About half were accepted. The refusals, the routes, their order,
  protection, conflicts and addresses all matched, and the three files agreed.
- 30,000 random yards of up to about 330 switches with hardly any signals, to make the search slow.
  The worst was refused after 3 s.
- Addresses at and past their limits, signed, huge or in other digits, and wrong overlap lines.
- A plan that's cut short, given twice, piped in, linked to, or in UTF-16 or Latin-1, and results
  that would overwrite the plan, also through a hard link.
- Links and folders in place of the results, and three runs at once with one of them killed. No
  control file was left beside another run's cards.
- Not tried: how a browser prints the cards, and how a spreadsheet opens the table.

### For the owner to decide
These came from trying the rules and limits that README.md and NOTES.md give.

1. **A crossover with one address can get a correct plan refused.** Here the crossover W3/W4 leads
   off a loop that has no signals:

       station Au
       section G1 G2 Goods
       switch W1 W2 W3 W4
       signal A N
       buffer West East Trap Ramp
       connect West.a A.in
       connect A.out W1.tip
       connect W1.straight G1.a
       connect G1.b W2.straight
       connect W1.branch G2.a
       connect G2.b W3.tip
       connect W3.straight W2.branch
       connect W2.tip N.in
       connect N.out East.a
       connect W3.branch W4.branch
       connect W4.straight Trap.a
       connect W4.tip Goods.a
       connect Goods.b Ramp.a
       address W3 13
       address W4 13

   It exits 1 with `line 20: a route from Au/A to Au/N would need Au/W4 straight and Au/W3 branch,
   but both have the address 13`. That train runs over neither switch: both are only turned away.
   The ticket allows such a pair and doesn't list this mistake. The society gets no tables until it
   rewires the pair, adds a signal or leaves an address out. Should one of the two settings give
   way, with a warning? A double slip whose two halves have one address is refused too. This bears
   on the open question in NOTES.md.
2. **A route can open a trap switch, and nothing says so.** Take N1 and N2 and their overlaps out of
   the example, and join the track through. Route 4, Alt/F to Alt/P1, then turns away
   `Alt/W3 branch (13)`. That command also throws the trap W4, so a car on Goods can roll out onto
   G2. Neither the card nor the control file lists W4 for that route. Should they list the switches
   that move along with a route's own?
3. **An overrunning train can meet a switch that lies against it.** In the example, route 2 holds W2
   clear as its overlap but doesn't set it, so W2 may still lie on its branch from route 7. The
   ticket on overlaps asked for that, but on a model it can derail the train or cause a short.
4. **If control.json is a link to a file outside the folder, every run fails,** with exit code 3 and
   a message about package.stet, and the old results stay. README.md says that the file is made
   anew on each run, which is what happens with a link inside the folder.
5. **Many long routes make a run slow.** A ring of ten signals, with 8 passing loops and 30 more
   sections after each, has 2,560 routes and takes 26 s. No real layout is likely to get there.

## 2027-01-07, a second review of the same program
**No bug found.** This one looked where the first didn't.

### What was tried
- 600 random double-track layouts, also run through the versions from before overlaps and before
  addresses. The routes, numbers, settings, conflicts and refusals were the same. Reordering the
  `connect` lines changed nothing, and reordering stations and pieces changed only numbers and
  order. Giving each switch its own address changed only the addresses and the edition.
- A small maze that the search can't see is a dead end, which would hang it behind a row of passing
  loops. A model of its looking ahead found none among all mazes of up to 6 switches, or 1.2 million
  random ones of up to 16.
- Lines, rings and dogbones of up to 1,300 switches with signals left out or reversed (worst 3.4 s),
  and 966 random layouts of up to 30 stations (worst 11 s, for 3,339 routes). A route of 20,000
  sections and a plan of 20,000 stations each took under a second.
- Odd command lines and folder names, a write that fails partway, and each result read as a plan.
- Keywords and digits as names, markup and control characters in titles, and no-break spaces.
- README.md's own plan and commands, and its time for 2,400 routes.
- Still not tried: printing the cards, and opening the table, as there was no browser or
  spreadsheet. Look at whether long names fit the ten columns, and whether a name such as `3/12`,
  which is written as it is, turns into a date.

### For the owner to decide
None of these breaks a rule as it's written.

1. **Turning a switch away can send stray cars into the route's own overlap, with no warning.**

       station Au
       signal A N
       switch W1 W2 W3
       section G Goods
       buffer West East Ramp
       connect West.a A.in
       connect A.out W1.tip
       connect W1.straight G.a
       connect G.b N.in
       connect N.out W2.straight
       connect W2.tip East.a
       connect W1.branch W3.straight
       connect W3.branch W2.branch
       connect W3.tip Goods.a
       connect Goods.b Ramp.a
       overlap N W2.tip

   The route turns away `Au/W3 branch`, which leads a car from Goods onto W2, the overlap that it
   holds clear. "No protection from" is empty. The ticket gave overlaps no protection, but should
   the card warn of this?
2. **Two modules that use the same address by accident are accepted without a word.** In the
   example, change Bergheim's `address W1 21` to 11. Altstadt's routes 2, 3, 8 and 9 now throw
   Berg/W1 too, and Bergheim's card doesn't list them as needing its switches. The only sign is
   eight more pairs of conflicting routes. Should an address that two stations share get a warning?
3. **Joining modules' files can lose a station.** If one file ends in a comment with no line break,
   `cat` makes the next file's `station` line part of that comment. If none of its names is used
   twice or written in full, the run succeeds. Its pieces then belong to the station before, and it
   gets no card.
4. **Two routes can look the same and lock out different ones.** Add
   `overlap Alt/N1 Alt/W2.tip Alt/F.in` to the example. Routes 2 and 3 then differ only in their
   numbers and in "Locks out", since the signal F isn't listed in an overlap.
5. **A run that can't write its results costs the last good control.json,** as when the disk is
   full. NOTES.md allows that, but at an exhibition the control computer then has no file until a
   run succeeds. Should all three be written in full before any old one is removed?

# Reviews

## 2027-01-07, after decoder addresses
**No bug found.**

### What was tried
- 6,000 random plans with overlaps, shared addresses, odd names and shuffled lines, against a model
  written for this review. About half were accepted. The refusals, the routes, their order,
  protection, conflicts and addresses all matched, and the three files agreed.
- 30,000 random yards of up to about 330 switches with hardly any signals, to make the search slow.
  The worst was refused after 3 s.
- Addresses at and past their limits, signed, huge or in other digits, and wrong overlap lines.
- A plan that's cut short, given twice, piped in, linked to, or in UTF-16 or Latin-1, and results
  that would overwrite the plan, also through a hard link.
- Links and folders in place of the results, and three runs at once with one of them killed. No
  control file was left beside another run's cards.
- Not tried: how a browser prints the cards, and how a spreadsheet opens the table.

### For the owner to decide
These came from trying the rules and limits that README.md and NOTES.md give.

1. **A crossover with one address can get a correct plan refused.** Here the crossover W3/W4 leads
   off a loop that has no signals:

       station Au
       section G1 G2 Goods
       switch W1 W2 W3 W4
       signal A N
       buffer West East Trap Ramp
       connect West.a A.in
       connect A.out W1.tip
       connect W1.straight G1.a
       connect G1.b W2.straight
       connect W1.branch G2.a
       connect G2.b W3.tip
       connect W3.straight W2.branch
       connect W2.tip N.in
       connect N.out East.a
       connect W3.branch W4.branch
       connect W4.straight Trap.a
       connect W4.tip Goods.a
       connect Goods.b Ramp.a
       address W3 13
       address W4 13

   It exits 1 with `line 20: a route from Au/A to Au/N would need Au/W4 straight and Au/W3 branch,
   but both have the address 13`. That train runs over neither switch: both are only turned away.
   The ticket allows such a pair and doesn't list this mistake. The society gets no tables until it
   rewires the pair, adds a signal or leaves an address out. Should one of the two settings give
   way, with a warning? A double slip whose two halves have one address is refused too. This bears
   on the open question in NOTES.md.
2. **A route can open a trap switch, and nothing says so.** Take N1 and N2 and their overlaps out of
   the example, and join the track through. Route 4, Alt/F to Alt/P1, then turns away
   `Alt/W3 branch (13)`. That command also throws the trap W4, so a car on Goods can roll out onto
   G2. Neither the card nor the control file lists W4 for that route. Should they list the switches
   that move along with a route's own?
3. **An overrunning train can meet a switch that lies against it.** In the example, route 2 holds W2
   clear as its overlap but doesn't set it, so W2 may still lie on its branch from route 7. The
   ticket on overlaps asked for that, but on a model it can derail the train or cause a short.
4. **If control.json is a link to a file outside the folder, every run fails,** with exit code 3 and
   a message about package.stet, and the old results stay. README.md says that the file is made
   anew on each run, which is what happens with a link inside the folder.
5. **Many long routes make a run slow.** A ring of ten signals, with 8 passing loops and 30 more
   sections after each, has 2,560 routes and takes 26 s. No real layout is likely to get there.

# Three stations on a single line: Waldau - Altstadt - Bergheim.
# In the sketches, A> is a signal for trains that run to the right, and <F for the left.

# Stop - <Z - G1 - N> - Line
station Wald Waldau
  section G1 Line
  signal  N Z
  buffer  Stop

  connect Stop.a Z.out
  connect Z.in   G1.a
  connect G1.b   N.in
  connect N.out  Line.a

#                 Trap - W4 - Goods - Ramp
#                       /
#        /- <P2 - G2 - W3 - N2> -\
# A> - W1 - <P1 - G1 ------ N1> - W2 - <F
station Alt Altstadt
  section G1 G2 Goods
  switch  W1 W2 W3 W4
  signal  A F N1 N2 P1 P2
  buffer  Trap Ramp

  connect A.out       W1.tip
  connect W1.straight P1.out
  connect P1.in       G1.a
  connect G1.b        N1.in
  connect N1.out      W2.straight
  connect W1.branch   P2.out
  connect P2.in       G2.a
  connect G2.b        W3.tip
  connect W3.straight N2.in
  connect N2.out      W2.branch
  connect W2.tip      F.out
  connect W3.branch   W4.branch
  connect W4.straight Trap.a
  connect W4.tip      Goods.a
  connect Goods.b     Ramp.a

  # A train that slides past an exit signal runs onto the next switch.
  overlap N1 W2.tip
  overlap N2 W2.tip
  overlap P1 W1.tip
  overlap P2 W1.tip

  address W1 11
  address W2 12
  address W3 13
  address W4 13

# A quarry line crosses the main line: Quarry - Q> - K - R> - Dump
#
#                     /- <P2 - G2 - Z2> - Stop2
# Line - A> - K - W1 -- <P1 - G1 - Z1> - Stop1
station Berg Bergheim
  section  Line G1 G2
  switch   W1
  crossing K
  signal   A P1 P2 Z1 Z2 Q R
  buffer   Stop1 Stop2 Quarry Dump

  connect Line.b      A.in
  connect A.out       K.a1
  connect K.a2        W1.tip
  connect W1.straight P1.out
  connect P1.in       G1.a
  connect G1.b        Z1.in
  connect Z1.out      Stop1.a
  connect W1.branch   P2.out
  connect P2.in       G2.a
  connect G2.b        Z2.in
  connect Z2.out      Stop2.a
  connect Quarry.a    Q.in
  connect Q.out       K.b1
  connect K.b2        R.in
  connect R.out       Dump.a

  address W1 21

# How the modules stand at this exhibition
connect Wald/Line.b Alt/A.in
connect Alt/F.in    Berg/Line.a

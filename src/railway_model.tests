// A slow, plain model of the railway. It sets the switches and moves a car to see where it goes,
// and takes nothing from the code but the plan's pieces and joints.
import ./plan { End, PieceId, Plan, Setting, Side }

// The leg that each switch is set to.
pub type Lie = Map<PieceId, Side>

pub fn pieces_of_kind(plan: Plan, kind: Str) -> List<PieceId> {
  var ids = List<PieceId>()
  for id: PieceId, piece in plan.pieces {
    if piece.kind.name == kind { ids.push(id) }
  }

  ids
}

// Returns every way in which the plan's switches can lie.
pub fn all_lies(plan: Plan) -> List<Lie> {
  var lies: List<Lie> = [Map()]
  for switch in pieces_of_kind(plan, "switch") {
    var longer = List<Lie>()
    for lie in lies {
      for leg in [Side.straight, Side.branch] {
        var next = copy lie
        next[switch] = leg
        longer.push(next)
      }
    }

    lies = longer
  }

  lies
}

// Returns where a car comes out of the piece that it enters at `entry`, or none at a buffer.
pub fn roll_through(plan: Plan, lie: Lie, entry: End) -> End? {
  if plan.pieces[entry.piece].kind == :buffer { return none }
  side: Side = match entry.side {
    :tip => lie[entry.piece]
    :straight | :branch => :tip
    :a => :b
    :b => :a
    :a1 => :a2
    :a2 => :a1
    :b1 => :b2
    :b2 => :b1
    :signal_in => :signal_out
    :signal_out => :signal_in
  }

  End { piece: entry.piece, side }
}

// Drives a train from a signal, and returns each end that it enters, up to the next signal's.
// Returns none if the train meets a buffer, or a switch that's set against it.
pub fn drive(plan: Plan, lie: Lie, start: PieceId) -> List<End>? {
  var entered = List<End>(), leaving = End { piece: start, side: :signal_out }
  loop {
    entry = plan.joints[leaving].other
    entered.push(entry)
    if entry.side == :signal_in { return entered }
    if entry.side is :straight | :branch and lie[entry.piece] != entry.side { return none }
    leaving = try roll_through(plan, lie, entry)
  }
}

// Returns each way that a train can drive from a signal to the next, however the switches lie.
pub fn all_drives(plan: Plan) -> Set<(PieceId, List<End>)> {
  var driven = Set<(PieceId, List<End>)>()
  for lie in all_lies(plan) {
    for signal in pieces_of_kind(plan, "signal") {
      if drive(plan, lie, signal) is some(entered) { driven.add((signal, entered)) }
    }
  }

  driven
}

// A train overruns a signal. Returns the end by which it leaves each piece, until it meets a
// buffer, a signal that faces it or an end that it has used. It forces a switch that's set against
// it.
pub fn overrun(plan: Plan, lie: Lie, signal: PieceId) -> List<End> {
  var exits = List<End>(), used = Set<End>(), leaving = End { piece: signal, side: :signal_out }
  loop {
    entry = plan.joints[leaving].other
    leaving = roll_through(plan, lie, entry) else return exits
    if entry.side == :signal_in or used.has(entry) or used.has(leaving) { return exits }
    used.extend([entry, leaving])
    exits.push(leaving)
  }
}

// Returns true if a car that rolls out of `from` runs into one of the `track` pieces. It's stopped
// by a buffer, by a signal that faces it, and by either of the route's own `signals`.
pub fn strays_into(plan: Plan, lie: Lie, from: End, track: [PieceId], signals: [PieceId]) -> Bool {
  var leaving = from
  for _ in 0..plan.joints.size {  // After that many joints, it's going round in circles.
    entry = plan.joints[leaving].other
    if track.has(entry.piece) { return true }
    if entry.side == :signal_in or signals.has(entry.piece) { return false }
    leaving = roll_through(plan, lie, entry) else return false
  }

  false
}

// Returns the first switch that an overlap leaves by a leg, where a route to its signal runs over
// the other leg, or has to turn the switch away from this one.
pub fn needed_both_ways(plan: Plan, signal: PieceId, exits: [End]) -> PieceId? {
  legs = exits.filter(end => end.side is :straight | :branch)
  if legs.is_empty() { return none }

  lies = all_lies(plan)
  arrivals = all_drives(plan).filter(((_, entered)) => entered[entered.size - 1].piece == signal)
  for leg in legs {
    other = End { piece: leg.piece, side: if leg.side == :branch { :straight } else { :branch } }
    for (start, entered) in arrivals {
      if entered.has(other) or entered.has(plan.joints[other].other) { return leg.piece }

      track = entered[..entered.size - 1].map(end => end.piece)
      if not track.has(leg.piece)
          and lies.all(lie => strays_into(plan, lie, leg, track, [start, signal]))
          and not lies.all(lie => strays_into(plan, lie, other, track, [start, signal])) {
        return leg.piece
      }
    }
  }

  none
}

// Throws each switch in turn, along with all that share its address. Returns how those then lie.
pub fn throw(plan: Plan, addresses: Map<Text, Int>, settings: [Setting]) -> Lie {
  var lie: Lie = Map()
  for setting in settings {
    lie[setting.switch] = setting.position.leg
    address = addresses.get(plan.full_name(setting.switch)) else continue
    for other in pieces_of_kind(plan, "switch") {
      if addresses.get(plan.full_name(other)) == address { lie[other] = setting.position.leg }
    }
  }

  lie
}

// Returns true if every switch still lies as it was set, once they've all been thrown.
pub fn can_set(plan: Plan, addresses: Map<Text, Int>, settings: [Setting]) -> Bool {
  lie = throw(plan, addresses, settings)
  settings.all(setting => lie[setting.switch] == setting.position.leg)
}

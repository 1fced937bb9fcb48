// Proves that a change of homes changes no stay, by comparing two calls of `join`.
part of stays

// Two histories that differ only in their moves have the same stays.
pub proof fn moves_change_no_stay(one: [Event], other: [Event], as_of: Date) {
  require one.filter(event => event.kind != :move) == other.filter(event => event.kind != :move)

  claim if join(one, as_of) returns these and join(other, as_of) returns those {
    these.map(stay => stay.bare()) == those.map(stay => stay.bare())
  }

  moves_are_no_turns(one, as_of)
  moves_are_no_turns(other, as_of)
}

proof fn moves_are_no_turns(events: [Event], as_of: Date) {
  claim turns(events, as_of) == turns(events.filter(event => event.kind != :move), as_of)
}

// Leaving out a placement of an animal that was waiting at the time changes none of its stays.
pub proof fn placement_in_care_changes_no_stay(
  events: [Event],
  at: Size,
  without: [Event],
  as_of: Date,
) {
  require at < events.size and events[at].kind == :placement
  require without == events[..at] + events[at + 1..]

  claim if join(events[..at], as_of) returns so_far and so_far.any(stay => stay.outcome is none) {
    if join(events, as_of) returns these and join(without, as_of) returns those {
      these.map(stay => stay.bare()) == those.map(stay => stay.bare())
    }
  }

  same_turns_stay_same(events[..at + 1], events[..at], events[at + 1..], as_of)
}

proof fn same_turns_stay_same(one: [Event], other: [Event], later: [Event], as_of: Date) {
  claim if turns(one, as_of) == turns(other, as_of) {
    turns(one + later, as_of) == turns(other + later, as_of)
  }

  if later.size > 0 {
    same_turns_stay_same(one, other, later[..later.size - 1], as_of)
  }
}

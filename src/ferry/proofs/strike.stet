// Taking vehicles off a safe deck can break no rule but its balance.
part of strike

spec fn without(deck: [Parked], names: [Text]) -> [Parked] {
  deck.filter(parked => not names.has(parked.vehicle.id))
}

// Where each vehicle that stays was in the whole deck.
spec fn places_kept(deck: [Parked], names: [Text]) -> [Int] {
  claim result.size == without(deck, names).size
  claim every i, at in result { 0 <= at < deck.size and without(deck, names)[i] == deck[at] }
  claim every i, a in result {
    every j, b in result {
      if i < j { a < b }
    }
  }

  last = deck.last() else return []
  before = places_kept(deck[..deck.size - 1], names)
  if names.has(last.vehicle.id) { before } else { before + [deck.size - 1] }
}

proof fn the_rest_are_clear(deck: [Parked], names: [Text], gap_mm: Int) {
  require rules.bumpers_are_apart(deck, gap_mm), rules.can_be_loaded(deck)

  spec rest = without(deck, names)
  claim rules.bumpers_are_apart(rest, gap_mm) and rules.can_be_loaded(rest)

  spec kept = places_kept(deck, names)
  prove every at in 0..rest.size { rules.has_a_way_in(rest, at) } by {
    prove rules.has_a_way_in(deck, kept[at])
  }
}

spec fn is_deck_of(deck: [Parked], sailing: Sailing, aboard: [Placement]) -> Bool {
  deck.size == aboard.size and every at, parked in deck { stands_for(parked, sailing, aboard[at]) }
}

proof fn the_rest_are_parked(sailing: Sailing, aboard: [Placement], deck: [Parked], names: [Text]) {
  require is_deck_of(deck, sailing, aboard)
  claim is_deck_of(
    without(deck, names),
    sailing,
    aboard.filter(placed => not names.has(placed.vehicle)),
  )

  if deck.size > 0 {
    the_rest_are_parked(sailing, aboard[..aboard.size - 1], deck[..deck.size - 1], names)
  }
}

proof fn there_is_one_deck(sailing: Sailing, aboard: [Placement], a: [Parked], b: [Parked]) {
  require is_deck_of(a, sailing, aboard), is_deck_of(b, sailing, aboard)
  claim a == b
}

proof fn only_balance_is_at_risk(sailing: Sailing, plan: Plan, draft: Plan, names: [Text]) {
  require rules.is_safe(sailing, plan), rules.accounts_for_everyone(sailing, draft)
  require draft.aboard == plan.aboard.filter(placed => not names.has(placed.vehicle))

  spec deck = park_all(sailing, plan.aboard) else []
  claim rules.is_safe(sailing, draft) == rules.is_balanced(sailing, without(deck, names))

  the_rest_are_parked(sailing, plan.aboard, deck, names)
  prove park_all(sailing, draft.aboard) is not none
  there_is_one_deck(
    sailing,
    draft.aboard,
    park_all(sailing, draft.aboard) else [],
    without(deck, names),
  )
  the_rest_are_clear(deck, names, sailing.gap_mm)
}

// Finds the requests that have the same change as another, and a clue that they may be different.
import ./book { Policy }
import ./changes { Change }
import ./endorsements { Endorsement, Mention }
import ./requests { Request }
import ./sequels
import ./traits { Traits }

// Both kinds of clue are compared by the same rules, except in the three functions below.
pub type Kind = traits | sequel

type Clue = traits(Traits) | sequel(List<Text>)

// A resend may leave out a trait, so both have to give it. But any other words make another sequel,
// even if the first request had none.
fn Clue.differs(self, other: Clue) -> Bool {
  if (self, other) is (:traits(mine), :traits(theirs)) {
    mine.differs(theirs)
  } else {
    self != other
  }
}

// A quote may run on into an older message. So its sequel only counts against a request that has
// one, and nothing is checked against it later.
fn Kind.is_sure_in_quote(self) -> Bool { self == :traits }

// The sentence to show for the clue, if that isn't the request's own.
pub fn Kind.other_sentence(self, request: Request) -> Text? {
  if self == :sequel { request.clues.sequel?.wording } else { none }
}

fn Kind.is_in(self, request: Request) -> Bool {
  match self {
    :traits => request.clues.traits != Traits {}
    :sequel => request.clues.sequel is not none
  }
}

// It's empty if the request has no clue of this kind.
fn Kind.clue_in(self, request: Request) -> Clue {
  match self {
    :traits => :traits(request.clues.traits)
    :sequel => :sequel(sequels.words_in(request.clues.sequel))
  }
}

// A message keeps one request for each change. This returns the others that it has, if their clue
// isn't just the same as the kept one's. Here even a trait that the kept one lacks is enough.
pub fn in_message(found: [Request], kept: [Request], kind: Kind, is_quoted: Bool) -> List<Request> {
  with_clue = found.filter(request => kind.is_in(request))
  if with_clue.is_empty() { return [] }
  var clue_of = Map<(Policy, Change), Clue>()
  for request in kept {
    if not is_quoted or kind.is_sure_in_quote() or kind.is_in(request) {
      clue_of[(request.policy, request.change)] = kind.clue_in(request)
    }
  }

  with_clue.filter(
    request => clue_of.get((request.policy, request.change)) is some(other)
      and other != kind.clue_in(request)
  )
}

// Returns the numbers of the repeats whose clue differs from an earlier one. A quote only counts if
// it's the first with its clue, and follows a request that has one.
pub fn in_entry(endorsement: Endorsement, kind: Kind) -> Set<Int> {
  claim every repeat in endorsement.repeats {
    every other in [endorsement.first] + endorsement.repeats {
      if kind == :traits and has_other_traits(repeat, other) { result.has(repeat.number) }
    }
  }

  var repeats = endorsement.repeats.filter(repeat => kind.is_in(repeat.request))
  if repeats.is_empty() { return Set() }
  repeats.sort_with((a, b) => a.is_before(b))

  first = endorsement.first.request
  var earlier = Set.of([kind.clue_in(first)]), has_clue = kind.is_in(first)
  var found = Set<Int>(), unsure = Set<Clue>()
  for at, repeat in repeats {
    invariant earlier.has(kind.clue_in(first))
    invariant every done in repeats[..at] {
      if kind == :traits { earlier.has(kind.clue_in(done.request)) }
    }

    invariant every done in repeats[..at] {
      every other in [endorsement.first] + repeats {
        if kind == :traits and has_other_traits(done, other) { found.has(done.number) }
      }
    }

    clue = kind.clue_in(repeat.request)
    counts = not repeat.is_quoted or (has_clue and not earlier.has(clue) and not unsure.has(clue))
    if counts and earlier.any(other => clue.differs(other)) { found.add(repeat.number) }
    if repeat.is_quoted and not kind.is_sure_in_quote() {
      unsure.add(clue)
    } else {
      earlier.add(clue)
      has_clue = true
    }
  }

  found
}

spec fn has_other_traits(resend: Mention, other: Mention) -> Bool {
  not resend.is_quoted
    and other.is_before(resend)
    and resend.request.clues.traits.differs(other.request.clues.traits)
}

// Two requests have the same identity if they have the same change and clues, however they're
// worded.
pub type Identity { policy: Policy, change: Change, clues: List<Clue> }

pub fn Identity.of(request: Request) -> Identity {
  clues = Kind.all.map(kind => kind.clue_in(request))
  Identity { policy: request.policy, change: request.change, clues }
}

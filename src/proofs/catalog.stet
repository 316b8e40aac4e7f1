part of catalog

// Whatever is saved under a version that isn't published, a dealer who asks for any counts gets the
// same answer, or the same refusal.
pub fn counts_hide_drafts(
  edit state: State,
  asked: VersionKey,
  size: Name?,
  scheme: Name?,
  hidden: VersionKey,
  draft: Version,
) -> ProofOnly<Bool> fails nothing {
  claim result

  if state.published.has(hidden) { return proof_only(true) }
  before = outcome(() => counts_for(state, Int(Role.dealer), asked, Choice { size, scheme }))
  state.versions.put(hidden, draft)
  after = outcome(() => counts_for(state, Int(Role.dealer), asked, Choice { size, scheme }))
  proof_only(identical(before, after))
}

// The same goes for drawings.
pub fn drawings_hide_drafts(
  edit state: State,
  asked: VersionKey,
  size: Name?,
  scheme: Name?,
  hidden: VersionKey,
  draft: Version,
) -> ProofOnly<Bool> fails nothing {
  claim result

  if state.published.has(hidden) { return proof_only(true) }
  before = outcome(() => drawing_for(state, Int(Role.dealer), asked, Choice { size, scheme }))
  state.versions.put(hidden, draft)
  after = outcome(() => drawing_for(state, Int(Role.dealer), asked, Choice { size, scheme }))
  proof_only(identical(before, after))
}

// And for border lists.
pub fn borders_hide_drafts(
  edit state: State,
  asked: VersionKey,
  size: Name?,
  scheme: Name?,
  wanted: Wanted,
  hidden: VersionKey,
  draft: Version,
) -> ProofOnly<Bool> fails nothing {
  claim result

  if state.published.has(hidden) { return proof_only(true) }
  choice = Choice { size, scheme }
  before = outcome(() => borders_for(state, Int(Role.dealer), asked, choice, wanted))
  state.versions.put(hidden, draft)
  after = outcome(() => borders_for(state, Int(Role.dealer), asked, choice, wanted))
  proof_only(identical(before, after))
}

type Outcome<T, E> = replied(T) | refused(E)

fn outcome<T, E>(reply: fn() -> T fails E) -> Outcome<T, E> {
  :replied(reply() catch failure { return :refused(failure) })
}

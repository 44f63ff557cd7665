// Only tests can use `each`, so this helper isn't in cards.stet with those that scripts share.

// The test is run with the bytes one at a time, and again with them all at once.
pub fn salvaged(card: [u8], settings: Settings? = none) -> Report {
  salvage(Salvager(settings), card, each(1, 10_000))
}

// The terms that salvage.stet's claims are stated in. None of this is built or stored.

part of cavescan

// Whether every row that has been found is the one that this encoder wrote under its number. That's
// what the checksums are for, and they can only make it very likely.
spec fn Recovery.has_found_only(self, history: History) -> Bool {
  history.is_valid()
    and history.settings == @decoder.settings()
    and every row in @finder.returned_for_proofs { is_written(history, row) }
}

spec fn is_written(history: History, row: FoundRow) -> Bool {
  row.number < history.rows.size and history.rows[row.number].bytes == row.payload
}

spec fn Salvager.has_found_only(self, history: History) -> Bool {
  @source is :rows(recovery) and recovery.has_found_only(history)
}

// Whether a later row has been found, or the file's end says that the sweep has rows up to here.
spec fn Salvager.knows_of_rows_before(self, number: Int) -> Bool {
  @source is :rows(recovery)
    and number <= (recovery.finder.row_count else recovery.finder.next_number - 1)
}

// Whether the next thing that's given, if any, can only be a row.
spec fn Salvager.is_past_a_loss(self) -> Bool {
  if @ready is some((number, _)) { return number == @reported }
  @reported >= @end or @source is :rows(recovery) and recovery.finder.row_count == @reported
}

// Whether both have yet to read the header, and will read it from the same bytes.
internal spec fn Salvager.has_same_reader(self, other: Salvager) -> Bool {
  @source is :header(mine) and other.source is :header(theirs) and identical(mine.file, theirs.file)
}

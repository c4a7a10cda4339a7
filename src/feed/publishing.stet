// Makes a new version available to registers, and keeps what it would take to undo that.
part of feed

// Makes the latest set, which is of this kind, the present. Linked sets become one piece, so
// there's no version inside a promotion for a step to stop at.
fn Feed.publish(edit self, kind: SetKind) {
  @save_checksum()
  publication = if kind is :undo {
    @book.take_back(@last_publication())
  } else {
    @book.take_unpublished()
  }

  piece = building.piece_for(@book, publication, @present, @latest)
  @save_checksums_after(piece)
  @keep_for_undo(publication)
  @retain(piece)
  @present = @latest
}

fn Feed.keep_for_undo(edit self, publication: Publication) {
  @undoable.remove(@present)
  @undoable.put(@latest, Packed(publication))
}

fn Feed.last_publication(self) -> Publication {
  (@undoable.get(@present) else panic("there's a set to undo")).unpack()
}

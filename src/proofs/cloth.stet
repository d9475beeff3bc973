// The lemmas that show a Cloth follows the model, for any table that it's a picture of.
part of cloth

spec fn is_picture_of(taken: Bitmap, table: Table) -> Bool {
  (every y in 0..taken.rows, x in 0..taken.columns {
    taken.has_pixel(x, y) == table.is_taken(x, y)
  })
    and every piece in table.pieces {
      0 <= piece.x <= taken.columns - piece.picture.columns
        and 0 <= piece.y <= taken.rows - piece.picture.rows
    }
}

proof fn fit_is_models(taken: Bitmap, piece: Bitmap, at: Pixel, row: Int) {
  require not taken.overlaps(piece, at.x, at.y)
  claim every table: Table {
    if is_picture_of(taken, table) {
      Track { table, piece, y: at.y }.next(Trial { x: at.x, row }) is none
    }
  }
}

proof fn skip_is_models(
  taken: Bitmap,
  piece: Bitmap,
  at: Pixel,
  row: Int,
  overlap: Pixel,
  start: Int,
  end: Int,
) {
  spec hit = Hit { column: overlap.x, row: overlap.y }

  require taken.is_first_overlap(piece, at, row, overlap),
    slide_model.is_run_start(piece, hit, start)
  require at.x + overlap.x < end,
    taken.has_run(at.y + overlap.y, at.x + overlap.x, end),
    not taken.has_pixel(end, at.y + overlap.y)

  claim every table: Table {
    if is_picture_of(taken, table) {
      Track { table, piece, y: at.y }.next(Trial { x: at.x, row })
        == Trial { x: end - start, row: overlap.y }
    }
  } by {
    slide_model.next_is_from(
      Track { table, piece, y: at.y },
      Trial { x: at.x, row },
      hit,
      start,
      end - start,
    )
  }
}

// Whether toggling the piece laid it on the table or lifted it off, if it's clear of the others.
spec fn is_toggled(before: Bitmap, after: Bitmap, table: Table, piece: Lying) -> Bool {
  not table.adding(piece).are_apart()
    or ((is_picture_of(after, table.adding(piece)) or not is_picture_of(before, table))
      and (is_picture_of(after, table) or not is_picture_of(before, table.adding(piece))))
}

proof fn piece_is_toggled(before: Bitmap, after: Bitmap, table: Table, piece: Lying) {
  require after.rows == before.rows, after.columns >= before.columns
  require 0 <= piece.x <= after.columns - piece.picture.columns,
    0 <= piece.y <= after.rows - piece.picture.rows
  require every x: Int, y: Int {
    after.has_pixel(x, y) == (before.has_pixel(x, y) != piece.has_pixel(x, y))
  }

  claim is_toggled(before, after, table, piece)

  if table.adding(piece).are_apart() {
    slide_model.added_piece_is_on_free_cloth(table, piece)
    prove every x: Int, y: Int {
      table.adding(piece).is_taken(x, y) == (table.is_taken(x, y) != piece.has_pixel(x, y))
    }
  }
}

spec fn progress(spot: Pixel?, offset: Int, trials: Int) -> Best {
  if spot is some(at) { Best { x: at.x, offset, trials } } else { Best { x: none, offset, trials } }
}

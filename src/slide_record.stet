// What the record of a slide on a Spread says, in the model's terms. A Spread skips a run of taken
// cloth one piece at a time, so the place that it last `tried` can be partway through a model's
// skip.
import ./bitmap { Bitmap }
import ./slide_model { Lying, Table, Track, Trial, run_start }

// The trial that comes after `count` others, if none of those fits.
pub spec fn trial_after(track: Track, start: Int, count: Int) -> Trial? {
  decreases max(count, 0)
  claim if result is some(trial) { trial.x >= start }

  if count <= 0 { return track.first_trial(start) }
  track.next(try trial_after(track, start, count - 1))
}

// Whether a piece that begins before column `edge` has the pixel at x, y.
pub spec fn is_taken_before(table: Table, x: Int, y: Int, edge: Int) -> Bool {
  table.pieces.any(piece => piece.x < edge and piece.has_pixel(x, y))
}

// Whether the trial skips at least to `stop`, because of pieces that it has reached at `tried`.
pub spec fn skips_to(track: Track, trial: Trial, tried: Int, stop: Int) -> Bool {
  hit = track.first_hit(trial) else return false
  end = stop + run_start(track.piece, hit.column, hit.row)
  trial.x <= tried and trial.x + hit.column < end and every x in trial.x + hit.column..end {
    is_taken_before(track.table, x, track.y + hit.row, tried + track.piece.columns)
  }
}

// Whether the last of so many trials fit at `tried`, or else had to go at least `skip` past it.
pub spec fn is_record(track: Track, start: Int, tried: Int, skip: Int, trials: Int) -> Bool {
  opaque

  claim if result { start <= tried }

  trial = trial_after(track, start, trials - 1) else return false
  trials > 0
    and if skip == 0 {
      trial.x == tried and track.fits(tried)
    } else {
      skips_to(track, trial, tried, tried + skip)
    }
}

pub proof fn skip_is_made(track: Track, trial: Trial, tried: Int, stop: Int) {
  require skips_to(track, trial, tried, stop)
  claim track.first_hit(trial) is some(hit)
    and track.next(trial) is some(next)
    and next.row == hit.row
    and next.x >= stop
    and (next.x == stop
      or track.table.is_taken(
        stop + run_start(track.piece, hit.column, hit.row),
        track.y + hit.row,
      ))

  if track.first_hit(trial) is some(hit) {
    slide_model.next_is_from(track, trial, hit, run_start(track.piece, hit.column, hit.row), stop)
  }
}

proof fn slide_goes_on(track: Track, start: Int, count: Int, trial: Trial, last: Int) {
  require count >= 0, trial_after(track, start, count) == trial, trial.x <= last

  spec whole = track.slide(track.first_trial(start), last)
  claim whole.fit == track.slide(trial, last).fit
    and whole.trials == count + track.slide(trial, last).trials

  if count > 0 and trial_after(track, start, count - 1) is some(before) {
    slide_goes_on(track, start, count - 1, before, last)
  }
}

// One record answers for every limit that would have ended the slide at the same place.
pub proof fn record_is_slide(
  track: Track,
  start: Int,
  tried: Int,
  skip: Int,
  trials: Int,
  last: Int,
) {
  require is_record(track, start, tried, skip, trials),
    tried <= last,
    skip == 0 or tried + skip > last

  spec slid = track.slide(track.first_trial(start), last)
  claim slid.trials == trials and if skip == 0 { slid.fit == tried } else { slid.fit is none }

  if trial_after(track, start, trials - 1) is some(trial) {
    slide_goes_on(track, start, trials - 1, trial, last)
    if skip != 0 { skip_is_made(track, trial, tried, tried + skip) }
  }
}

// Whether this piece's box meets the sliding piece's, anywhere from `start` to `tried`.
pub spec fn is_in_way(other: Lying, piece: Bitmap, y: Int, start: Int, tried: Int) -> Bool {
  other.y < y + piece.rows
    and y < other.y + other.picture.rows
    and other.x < tried + piece.columns
    and start < other.x + other.picture.columns
}

// Whether the two tables have the same pieces in the way.
pub spec fn is_undisturbed(before: Track, now: Table, start: Int, tried: Int) -> Bool {
  (every other in before.table.pieces {
    now.pieces.has(other) or not is_in_way(other, before.piece, before.y, start, tried)
  })
    and every other in now.pieces {
      before.table.pieces.has(other) or not is_in_way(other, before.piece, before.y, start, tried)
    }
}

// A record still holds if nothing in its way has moved.
pub proof fn record_holds(
  before: Track,
  now: Table,
  start: Int,
  tried: Int,
  skip: Int,
  trials: Int,
) {
  require is_record(before, start, tried, skip, trials), is_undisturbed(before, now, start, tried)

  spec track = Track { ..before, table: now }
  claim is_record(track, start, tried, skip, trials)

  if trial_after(before, start, trials - 1) is some(trial) {
    trials_are_alike(before, now, start, tried, trials - 1, trial)
    hits_are_alike(before, now, start, tried, trial)
    if skip != 0 and before.first_hit(trial) is some(hit) {
      end = tried + skip + run_start(before.piece, hit.column, hit.row)
      prove every x in trial.x + hit.column..end {
        is_taken_before(now, x, before.y + hit.row, tried + before.piece.columns)
      } by {
        pixel_is_alike(before, now, start, tried, x, hit.row)
      }
    }
  }
}

proof fn pixel_is_alike(before: Track, now: Table, start: Int, tried: Int, x: Int, row: Int) {
  require is_undisturbed(before, now, start, tried), x >= start, 0 <= row < before.piece.rows

  spec y = before.y + row
  spec edge = tried + before.piece.columns
  claim is_taken_before(now, x, y, edge) == is_taken_before(before.table, x, y, edge)
  claim x >= edge or now.is_taken(x, y) == before.table.is_taken(x, y)
}

proof fn hits_are_alike(before: Track, now: Table, start: Int, tried: Int, trial: Trial) {
  require is_undisturbed(before, now, start, tried), start <= trial.x <= tried

  spec track = Track { ..before, table: now }
  claim track.first_hit(trial) == before.first_hit(trial)
    and track.fits(trial.x) == before.fits(trial.x)

  prove every row in 0..before.piece.rows, column in 0..before.piece.columns {
    track.hits(trial.x, column, row) == before.hits(trial.x, column, row)
  }

  prove every row in 0..before.piece.rows {
    track.row_hits(trial.x, row) == before.row_hits(trial.x, row)
  }
}

proof fn trials_are_alike(
  before: Track,
  now: Table,
  start: Int,
  tried: Int,
  count: Int,
  trial: Trial,
) {
  require is_undisturbed(before, now, start, tried),
    trial_after(before, start, count) == trial,
    trial.x <= tried

  spec track = Track { ..before, table: now }

  decreases max(count, 0)

  claim trial_after(track, start, count) == trial

  if count > 0 and trial_after(before, start, count - 1) is some(earlier) {
    trials_are_alike(before, now, start, tried, count - 1, earlier)
    hits_are_alike(before, now, start, tried, earlier)
    unfold before.next(earlier)
    if before.first_hit(earlier) is some(hit) {
      joint = run_start(before.piece, hit.column, hit.row)
      prove every x in earlier.x + hit.column..trial.x + joint + 1 {
        now.is_taken(x, before.y + hit.row) == before.table.is_taken(x, before.y + hit.row)
      }

      slide_model.next_is_from(track, earlier, hit, joint, trial.x)
    }
  }
}

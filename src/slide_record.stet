// What the record of a slide on a Spread says, in the model's terms. A Spread skips a run of taken
// cloth one piece at a time, so the place that it last `tried` can be partway through a model's
// skip.
import ./slide_model { Table, Track, Trial, run_start }

// The trial that comes after `count` others, if none of those fits.
pub spec fn trial_after(track: Track, start: Int, count: Int) -> Trial? {
  decreases max(count, 0)
  claim if result is some(trial) { trial.x >= start }

  if count <= 0 { return track.first_trial(start) }
  track.next(try trial_after(track, start, count - 1))
}

// Whether a piece that begins before column `edge` has the pixel at x, y.
pub spec fn is_taken_before(table: Table, x: Int, y: Int, edge: Int) -> Bool {
  table.pieces.any(piece => piece.x < edge and piece.has_pixel(x, y))
}

// Whether the trial skips at least to `stop`, because of pieces that it has reached at `tried`.
pub spec fn skips_to(track: Track, trial: Trial, tried: Int, stop: Int) -> Bool {
  hit = track.first_hit(trial) else return false
  end = stop + run_start(track.piece, hit.column, hit.row)
  trial.x <= tried and trial.x + hit.column < end and every x in trial.x + hit.column..end {
    is_taken_before(track.table, x, track.y + hit.row, tried + track.piece.columns)
  }
}

// Whether the last of so many trials fit at `tried`, or else had to go at least `skip` past it.
pub spec fn is_record(track: Track, start: Int, tried: Int, skip: Int, trials: Int) -> Bool {
  opaque

  claim if result { start <= tried }

  trial = trial_after(track, start, trials - 1) else return false
  trials > 0
    and if skip == 0 {
      trial.x == tried and track.fits(tried)
    } else {
      skips_to(track, trial, tried, tried + skip)
    }
}

pub proof fn skip_is_made(track: Track, trial: Trial, tried: Int, stop: Int) {
  require skips_to(track, trial, tried, stop)
  claim track.first_hit(trial) is some(hit)
    and track.next(trial) is some(next)
    and next.row == hit.row
    and next.x >= stop
    and (next.x == stop
      or track.table.is_taken(
        stop + run_start(track.piece, hit.column, hit.row),
        track.y + hit.row,
      ))

  if track.first_hit(trial) is some(hit) {
    slide_model.next_is_from(track, trial, hit, run_start(track.piece, hit.column, hit.row), stop)
  }
}

proof fn slide_goes_on(track: Track, start: Int, count: Int, trial: Trial, last: Int) {
  require count >= 0, trial_after(track, start, count) == trial, trial.x <= last

  spec whole = track.slide(track.first_trial(start), last)
  claim whole.fit == track.slide(trial, last).fit
    and whole.trials == count + track.slide(trial, last).trials

  if count > 0 and trial_after(track, start, count - 1) is some(before) {
    slide_goes_on(track, start, count - 1, before, last)
  }
}

// One record answers for every limit that would have ended the slide at the same place.
pub proof fn record_is_slide(
  track: Track,
  start: Int,
  tried: Int,
  skip: Int,
  trials: Int,
  last: Int,
) {
  require is_record(track, start, tried, skip, trials),
    tried <= last,
    skip == 0 or tried + skip > last

  spec slid = track.slide(track.first_trial(start), last)
  claim slid.trials == trials and if skip == 0 { slid.fit == tried } else { slid.fit is none }

  unfold is_record(track, start, tried, skip, trials)
  if trial_after(track, start, trials - 1) is some(trial) {
    slide_goes_on(track, start, trials - 1, trial, last)
    if skip == 0 {
      slide_model.fit_has_no_next(track, trial)
    } else {
      skip_is_made(track, trial, tried, tried + skip)
    }
  }
}

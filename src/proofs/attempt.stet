// The terms and lemmas that show an attempt follows the model, with any excess that it can spare.
part of attempt

import ../slide_record

// One piece's slides

// Whether no two pieces on the cloth overlap, and both hints are for this cloth and this piece.
spec fn Slider.is_true(self) -> Bool {
  @cloth.table().are_apart()
    and @first_hint.is_for(@cloth.table(), @piece.picture)
    and @second_hint.is_for(@cloth.table(), @piece.picture)
}

spec fn trials_of(slides: [Slide]) -> Int { slides.sum(slide => Int(slide.trials)) }

spec fn end_by(slides: [Slide], x: Int) -> Bool {
  every slide in slides { slide.tried <= x }
}

spec fn are_made(hunt: Hunt, slides: [Slide]) -> Bool {
  are_models(slides, hunt.table, hunt.piece) and end_by(slides, max(hunt.last, 0))
}

// Whether this limit is no looser than the hunt's, and would have allowed all of these slides.
spec fn is_limit(hunt: Hunt, slides: [Slide], limit: Int) -> Bool {
  hunt.first <= limit <= hunt.last and end_by(slides, limit)
}

spec fn best_of(hunt: Hunt, slides: [Slide], x: Int, offset: Int) -> Best {
  Best { x: if x <= hunt.last { x } else { none }, offset, trials: trials_of(slides) }
}

// Whether these slides and this spot are the model's, under any limit that allows the slides.
spec fn is_hunt(hunt: Hunt, slides: [Slide], spot: Pixel?) -> Bool {
  are_made(hunt, slides)
    and slides.size > 0
    and (if hunt.first > hunt.last {
      spot is none and trials_of(slides) == 0
    } else {
      slides[0].tried >= hunt.first
    })
    and every limit: Int {
      if is_limit(hunt, slides, limit) {
        Hunt { ..hunt, last: limit }.outcome() == found(hunt.piece, spot, trials_of(slides))
      }
    }
}

// Slide i went from `start` up to `end`, when the best spot was at x, or past the limit if none.
proof fn slide_is_added(
  hunt: Hunt,
  before: [Slide],
  after: [Slide],
  i: Int,
  x: Int,
  best_offset: Int,
  offset: Int,
  start: Int,
  end: Int,
) {
  require 0 <= i < before.size,
    after.size == before.size,
    before[i] == no_slide,
    after == before.with_item_at(i, after[i])
  require are_made(hunt, before), hunt.first >= 0, 0 <= offset <= hunt.room, end <= hunt.last
  require after[i].is_for(start, hunt.row(offset), end), after[i].is_models(hunt.table, hunt.piece)

  spec best = if after[i].skip == 0 {
    best_of(hunt, after, after[i].tried, offset)
  } else {
    best_of(hunt, after, x, best_offset)
  }

  claim are_made(hunt, after) and after[i].tried >= start
  claim every limit: Int {
    if is_limit(hunt, after, limit) {
      is_limit(hunt, before, limit)
        and Hunt { ..hunt, last: limit }.after_slide(
          best_of(hunt, before, x, best_offset),
          offset,
          start,
          if x > hunt.last { min(end, limit) } else { end },
        ) == best
    }
  } by {
    slide = after[i]
    slide_record.record_is_slide(
      hunt.track(offset),
      start,
      slide.tried,
      slide.skip,
      slide.trials,
      if x > hunt.last { min(end, limit) } else { end },
    )
  }
}

proof fn less_to_spare(spare: Int, excess: Int, rows: Int, columns: Int) {
  require rows > 0, excess >= 0, columns >= 0
  claim (spare - excess) / rows <= spare / rows
  claim if spare - excess >= columns * rows { (spare - excess) / rows >= columns }
}

proof fn limit_is_covered(hunt: Hunt, slides: [Slide], spot: Pixel?, furthest: Int, limit: Int) {
  require is_hunt(hunt, slides, spot), end_by(slides, furthest), hunt.room >= 0
  require 0 <= hunt.first <= hunt.table.length() <= max_place, hunt.last <= max_place
  require limit <= hunt.last or hunt.last == max_place, hunt.first > hunt.last or furthest <= limit
  claim Hunt { ..hunt, last: limit }.outcome() == found(hunt.piece, spot, trials_of(slides))

  if hunt.first > hunt.last {
    spot_model.lanes_stop(Hunt { ..hunt, last: limit }, 0, hunt.lanes())
  } else if limit > hunt.last {
    spot_model.far_limits_are_alike(hunt, limit)
  }
}

// One piece of an attempt

// The model's hunt for the next piece.
spec fn Attempt.next_found(self, kit: Kit, excess: Int) -> Found {
  require @trail.steps.size < @choices.size

  choice = @choices[@trail.steps.size]
  end = end_for(picture_of(kit.job, choice), @goal, @spare - excess)
  @trail.order(kit).hunt(kit.job, choice, end).outcome()
}

proof fn drop_goes_on(after: Attempt, before: Attempt, start: Attempt, kit: Kit) {
  require before.goes_on_from(start, kit),
    before.outcome is :unfinished,
    before.trail.steps.size < before.choices.size
  require after.outcome is :dropped, after.trail.is_of(kit), after.trail.steps == before.trail.steps
  require after.choices == before.choices, after.slack <= before.slack
  require every excess: Int {
    if after.can_spare(excess) {
      before.next_found(kit, excess) == Found { piece: none, trials: after.trials - before.trials }
    }
  }

  claim after.goes_on_from(start, kit)
}

proof fn step_is_free(before: Attempt, kit: Kit, step: Step) {
  spec table = before.trail.order(kit).table
  spec piece = lying(kit.job, step)

  require before.trail.is_of(kit), before.trail.steps.size < before.choices.size
  require before.next_found(kit, 0).piece == piece, piece.picture.columns <= max_columns

  claim table.adding(piece).are_apart() and table.adding(piece).is_compact(max_columns)

  choice = before.choices[before.trail.steps.size]
  hunt = before.trail.order(kit)
    .hunt(kit.job, choice, end_for(picture_of(kit.job, choice), before.goal, before.spare))
  spot_model.spot_is_free(hunt)
}

proof fn step_goes_on(after: Attempt, before: Attempt, start: Attempt, kit: Kit, step: Step) {
  spec piece = lying(kit.job, step)

  require before.goes_on_from(start, kit),
    before.outcome is :unfinished,
    before.choices.get(before.trail.steps.size) == step.choice
  require after.outcome is :unfinished, after.trail.is_of(kit), not after.trail.is_searched()
  require after.trail.steps == before.trail.steps + [step], after.choices == before.choices
  require after.goal == before.goal, after.slack <= before.slack
  require after.spare == before.spare - search_model.overhang_of(piece, before.goal)
  require every excess: Int {
    if after.can_spare(excess) {
      before.next_found(kit, excess) == Found { piece, trials: after.trials - before.trials }
    }
  }

  claim after.goes_on_from(start, kit)

  search_model.order_of_more(kit.job, before.trail.steps, step)
}

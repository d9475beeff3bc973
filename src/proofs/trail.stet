// The terms and lemmas that show a recalled slide is just what a new one would be.
part of trail

import ../slide_record

spec fn Footprint.stands_for(self, kit: Kit, piece: Lying) -> Bool {
  kit.stencils.get(@stencil) is some(each)
    and piece == Lying { picture: each.picture, x: @x, y: @y }
}

spec fn Trail.has_footprints(self, kit: Kit) -> Bool {
  @footprints.size == @steps.size
    and every i, each in @footprints { each.stands_for(kit, @order(kit).table.pieces[i]) }
}

spec fn Trail.end_of(self, count: Int) -> Int {
  if @searches.get(count) is some(search) { search.first_slide } else { @slides.size }
}

spec fn Trail.slides_of(self, k: Int) -> [Slide] {
  if @end_of(k) <= @end_of(k + 1) <= @slides.size {
    @slides[@end_of(k)..@end_of(k + 1)]
  } else {
    []
  }
}

// Whether search k's slides are the model's, on the pieces that had been laid by then.
spec fn Trail.has_search(self, kit: Kit, k: Int) -> Bool {
  opaque

  0 <= k < @searches.size
    and k <= @steps.size
    and picture_for(kit, @searches[k].kind) is some(piece)
    and are_models(@slides_of(k), @order(kit).table.first(k), piece)
}

spec fn Trail.has_searches(self, kit: Kit) -> Bool {
  @steps.size <= @searches.size <= @steps.size + 1
    and (every k in 0..@searches.size {
      @has_search(kit, k) and @searches[k].first_slide <= @slides.size
    })
    and every k in 0..@searches.size, j in 0..k {
      @searches[j].first_slide <= @searches[k].first_slide
    }
}

proof fn start_is_of(trail: Trail, other: Trail, count: Size, kit: Kit) {
  require other.is_of(kit),
    count <= min(other.steps.size, min(other.footprints.size, other.searches.size))
  require trail.steps == other.steps[..count],
    trail.footprints == other.footprints[..count],
    trail.searches == other.searches[..count]
  require other.end_of(count) <= other.slides.size,
    trail.slides == other.slides[..other.end_of(count)]
  claim trail.is_of(kit)

  search_model.start_is_apart(kit.job, other.steps, count)
  prove every k in 0..count { trail.has_search(kit, k) } by {
    prove other.has_search(kit, k)
    prove trail.slides_of(k) == other.slides_of(k)
  }
}

proof fn step_is_added(after: Trail, before: Trail, kit: Kit, step: Step) {
  spec table = before.order(kit).table.adding(lying(kit.job, step))

  require before.is_of(kit), before.is_searched(), table.are_apart(), table.is_compact(max_columns)
  require after.steps == before.steps + [step],
    after.searches == before.searches,
    after.slides == before.slides
  require after.footprints.size == before.footprints.size + 1,
    after.footprints[..before.footprints.size] == before.footprints
  require after.footprints[before.footprints.size].stands_for(kit, lying(kit.job, step))

  claim after.is_of(kit) and not after.is_searched()

  search_model.order_of_more(kit.job, before.steps, step)
  prove every k in 0..after.searches.size { after.has_search(kit, k) } by {
    prove before.has_search(kit, k)
    unfold before.has_search(kit, k)
    unfold after.has_search(kit, k)
  }
}

spec fn has_moved(kit: Kit, piece: Footprint, moved: Boxes) -> Bool {
  kit.stencils.get(piece.stencil) is some(each) and moved.has(box_of(each, piece.x, piece.y))
}

// Whether each of these pieces is among the others, or else is listed as having moved.
spec fn are_accounted_for(
  kit: Kit,
  pieces: [Footprint],
  others: [Footprint],
  moved: Boxes,
) -> Bool {
  every piece in pieces { others.has(piece) or has_moved(kit, piece, moved) }
}

spec fn is_disturbed(moved: Boxes, slide: Slide, piece: Bitmap) -> Bool {
  any i in 0..moved.count {
    moved.at(i).is_in_rows(slide.y, slide.y + piece.rows)
      and moved.at(i).is_in_columns(slide.start, slide.tried + piece.columns)
  }
}

proof fn pieces_stayed(
  kit: Kit,
  pieces: [Footprint],
  table: Table,
  others: [Footprint],
  other_table: Table,
  moved: Boxes,
  slide: Slide,
  piece: Bitmap,
) {
  require table.pieces.size == pieces.size,
    every i, each in pieces { each.stands_for(kit, table.pieces[i]) }
  require other_table.pieces.size == others.size,
    every i, each in others { each.stands_for(kit, other_table.pieces[i]) }
  require are_accounted_for(kit, pieces, others, moved), not is_disturbed(moved, slide, piece)
  claim every i, each in table.pieces {
    other_table.pieces.has(each)
      or not slide_record.is_in_way(each, piece, slide.y, slide.start, slide.tried)
  } by {
    if others.find(pieces[i]) is some(j) { prove other_table.pieces[j] == each }
  }
}

proof fn precedent_is_for(precedent: Precedent, kit: Kit, trail: Trail, next: Trail, k: Int) {
  require trail.is_of(kit),
    next.is_of(kit),
    0 <= k < trail.searches.size,
    k <= trail.footprints.size
  require precedent.slides == trail.slides_of(k)
  require are_accounted_for(kit, trail.footprints[..k], next.footprints, precedent.moved)
  require are_accounted_for(kit, next.footprints, trail.footprints[..k], precedent.moved)
  claim picture_for(kit, trail.searches[k].kind) is some(piece)
    and precedent.is_for(next.order(kit).table, piece)

  (before, now) = (trail.order(kit).table.first(k), next.order(kit).table)
  if picture_for(kit, trail.searches[k].kind) is some(piece) {
    prove every slide in precedent.slides {
      slide == no_slide
        or is_disturbed(precedent.moved, slide, piece)
        or slide.is_models(now, piece)
    } by {
      pieces_stayed(
        kit,
        trail.footprints[..k],
        before,
        next.footprints,
        now,
        precedent.moved,
        slide,
        piece,
      )
      pieces_stayed(
        kit,
        next.footprints,
        now,
        trail.footprints[..k],
        before,
        precedent.moved,
        slide,
        piece,
      )
      slide_record.record_holds(
        Track { table: before, piece, y: slide.y },
        now,
        slide.start,
        slide.tried,
        slide.skip,
        slide.trials,
      )
    }
  }
}

// The terms that square.stet's claims are written in.

part of square

// Where new pictures of a region leave it.
pub spec fn Square.stage_after_regaining(self, region: Tile) -> Stage {
  if @stage is :no_imagery and @lost.lies_in(region) { :to_trace } else { @stage }
}

// Where a recall leaves it.
pub spec fn Square.after_recall(self) -> Square {
  Square { ..self, stage: :to_review, approved_by: none }
}

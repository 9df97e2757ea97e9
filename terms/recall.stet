// The terms that recall.stet's claims are written in.

part of recall

// What becomes of a square that it reaches.
pub spec fn Recall.turns(self, was: Square, into: Square) -> Bool {
  into == Square { ..was.after_recall(), barred: into.barred }
    and into.barred
      == if self is :work(id) and was.approved_by == id { was.barred + [id] } else { was.barred }
}

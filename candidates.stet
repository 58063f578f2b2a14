// A *candidate* is a pair of a record and a shape. Candidates are numbered record by record, and
// within a record in the schema's order. No other code knows how, and the proofs have their own
// statement of it, in meaning.stet.

part of shapes

fn candidate_count(schema: Schema, records: Map<Text, Record>) -> Size {
  records.size * schema.shapes.size
}

// Returns the candidate for the record and the shape at these positions.
fn candidate_at(schema: Schema, record_at: Int, shape_at: Int) -> Size {
  record_at * schema.shapes.size + shape_at
}

// Returns the positions of a candidate's record and shape.
fn positions_of(schema: Schema, candidate: Size) -> (Size, Size) {
  (candidate / schema.shapes.size, candidate % schema.shapes.size)
}

fn Report.candidate_of(self, id: Str, shape: Str) -> Size {
  record_at = @records.position(id) else panic("the id was checked")
  shape_at = @schema.shapes.position(shape) else panic("the shape's name was checked")
  candidate_at(@schema, record_at, shape_at)
}

// Finds the fields that deserve a better place than they have.
part of sparecolumns

// Starts a field's move to a better place, or returns none if no better one is free.
pub fn Layout.improve(edit self, name: Str) -> Move? fails Problem {
  spec is_resting = (old @fields).get(name) is some(field) and field.target is none
  claim if succeeds { is_resting } else { not is_resting or old @version == last_version }
  claim if fails or result is none { identical(self, old self) }
  claim if succeeds and result is some(move) {
    @is_running(move) and move.to.definition == (old @fields)[name].definition
  }

  field = @resting_field(name)
  place = try @best_place(field.definition)
  if not @is_better(place, field) { return none }
  @start_move(name, field.definition, place)
}

// Starts a move for each field that can have a better place now. To see the plan without starting
// it, call this on a copy. The columns that these moves free may allow more.
pub fn Layout.improve_all(edit self) -> List<Move> {
  // Any move that's running afterward either was before, or is new.
  claim every move: Move {
    if @is_running(move) { (old self).is_running(move) or move.to.since > old @version }
  }

  var names = @fields.filter((_, field) => field.target is none).keys()

  // Fields in overflow gain the most from a column, so they choose first.
  names.sort_by(name => @fields[name].place is :column(_))

  var moves = List<Move>()
  for name in names {
    if @version == last_version { break }  // No move can start now.
    started = @improve(name) catch _ { panic("each name is of a field that isn't moving") }
    if started is some(move) { moves.push(move) }
  }

  moves
}

fn Layout.is_better(self, place: Place, field: Field) -> Bool {
  :column(current) = field.place else return place is :column(_)

  // A field that's no longer searchable gives up its indexed column, even for overflow.
  if not @columns[current].is_offered_to(field.definition) { return true }
  place is :column(name) and @columns[name].is_narrower_than(@columns[current])
}

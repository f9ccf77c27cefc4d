// Why the pieces of a segment are the same spots as the segment.
part of geometry

// This is `progress` for a spot, so it's also multiplied by the spot's scale.
spec fn spot_progress(line: Segment, spot: Spot) -> Int {
  (line.to.x - line.from.x) * (spot.x - spot.scale * line.from.x)
    + (line.to.y - line.from.y) * (spot.y - spot.scale * line.from.y)
}

spec fn is_in_order(line: Segment, cuts: [Point]) -> Bool {
  every j in 0..cuts.size {
    every i in 0..j { line.progress(cuts[i]) <= line.progress(cuts[j]) }
  }
}

proof fn dedup_keeps_order(line: Segment, cuts: [Point]) {
  require is_in_order(line, cuts)

  claim is_in_order(line, cuts.deduped())
  claim every cut in cuts.deduped() { cuts.has(cut) }

  if cuts.size > 0 { dedup_keeps_order(line, cuts[..cuts.size - 1]) }
}

proof fn cuts_make_pieces(line: Segment, cuts: [Point], pieces: [Segment]) {
  require line.from != line.to, cuts.has(line.from), cuts.has(line.to)
  require is_in_order(line, cuts), every cut in cuts { lies_on(spot_at(cut), line) }
  require pieces.size == cuts.size - 1
  require every i, piece in pieces {
    piece.from == cuts[i] and piece.to == cuts[i + 1] and piece.from != piece.to
  }

  claim are_pieces_of(pieces, line)

  prove every i, piece in pieces { is_part_of(piece, line) } by {
    prove line.progress(cuts[i]) <= line.progress(cuts[i + 1])
    forward_piece_is_part(line, piece)
  }

  prove every spot: Spot {
    if lies_on(spot, line) {
      any piece in pieces { lies_on(spot, piece) }
    }
  } by {
    between_the_ends(line, spot)

    prove line.progress(cuts[0]) <= 0
      and line.progress(line.to) <= line.progress(cuts[cuts.size - 1])
    prove spot.scale * line.progress(cuts[0]) <= spot_progress(line, spot)
    some_piece_holds(line, pieces, spot)
  }
}

proof fn forward_piece_is_part(line: Segment, piece: Segment) {
  require lies_on(spot_at(piece.from), line), lies_on(spot_at(piece.to), line)
  require piece.from != piece.to, line.progress(piece.from) <= line.progress(piece.to)

  claim is_part_of(piece, line)

  (dx, dy) = (line.to.x - line.from.x, line.to.y - line.from.y)
  (x, y) = (piece.to.x - piece.from.x, piece.to.y - piece.from.y)
  sign_along_line(dx, dy, x, y)
}

// (x, y) is parallel to (dx, dy), so their product tells which way it goes on each axis.
proof fn sign_along_line(dx: Int, dy: Int, x: Int, y: Int) {
  require dx != 0 or dy != 0, dx * y == dy * x, dx * x + dy * y >= 0

  claim if dx * x + dy * y == 0 {
    x == 0 and y == 0
  } else {
    x.sign() == dx.sign() and y.sign() == dy.sign()
  }
}

proof fn between_the_ends(line: Segment, spot: Spot) {
  require lies_on(spot, line)

  claim 0 <= spot_progress(line, spot) <= spot.scale * line.progress(line.to)

  (x, y) = (spot.x - spot.scale * line.from.x, spot.y - spot.scale * line.from.y)
  (dx, dy) = (line.to.x - line.from.x, line.to.y - line.from.y)
  prove dx * x >= 0 and dy * y >= 0
}

proof fn some_piece_holds(line: Segment, pieces: [Segment], spot: Spot) {
  require lies_on(spot, line), pieces.size > 0, every piece in pieces { is_part_of(piece, line) }
  require every i in 1..pieces.size { pieces[i - 1].to == pieces[i].from }
  require spot.scale * line.progress(pieces[0].from) <= spot_progress(line, spot)
  require spot_progress(line, spot) <= spot.scale * line.progress(pieces[pieces.size - 1].to)

  claim any piece in pieces { lies_on(spot, piece) }

  last = pieces[pieces.size - 1]
  if spot.scale * line.progress(last.from) <= spot_progress(line, spot) {
    piece_holds(line, last, spot)
  } else {
    some_piece_holds(line, pieces[..pieces.size - 1], spot)
  }
}

proof fn piece_holds(line: Segment, piece: Segment, spot: Spot) {
  require lies_on(spot, line), is_part_of(piece, line)
  require spot.scale * line.progress(piece.from) <= spot_progress(line, spot)
  require spot_progress(line, spot) <= spot.scale * line.progress(piece.to)

  claim lies_on(spot, piece)

  (dx, dy) = (line.to.x - line.from.x, line.to.y - line.from.y)
  (x, y) = (spot.x - spot.scale * piece.from.x, spot.y - spot.scale * piece.from.y)
  (rest_x, rest_y) = (spot.scale * piece.to.x - spot.x, spot.scale * piece.to.y - spot.y)
  sign_along_line(dx, dy, x, y)
  sign_along_line(dx, dy, rest_x, rest_y)
  both_parallel(dx, dy, piece.to.x - piece.from.x, piece.to.y - piece.from.y, x, y)
}

// Two steps that are parallel to (dx, dy) are parallel to each other.
proof fn both_parallel(dx: Int, dy: Int, x1: Int, y1: Int, x2: Int, y2: Int) {
  require dx != 0 or dy != 0, dx * y1 == dy * x1, dx * y2 == dy * x2

  claim x1 * y2 == y1 * x2
}

pub proof fn part_is_on_line(piece: Segment, line: Segment, spot: Spot) {
  require is_part_of(piece, line), lies_on(spot, piece)

  claim lies_on(spot, line)

  (dx, dy) = (piece.to.x - piece.from.x, piece.to.y - piece.from.y)
  (x, y) = (spot.x - spot.scale * piece.from.x, spot.y - spot.scale * piece.from.y)
  both_parallel(dx, dy, line.to.x - line.from.x, line.to.y - line.from.y, x, y)
  within_one_axis(line.from.x, line.to.x, piece.from.x, piece.to.x, spot.x, spot.scale)
  within_one_axis(line.from.y, line.to.y, piece.from.y, piece.to.y, spot.y, spot.scale)
}

proof fn within_one_axis(from: Int, to: Int, start: Int, end: Int, spot: Int, scale: Int) {
  require scale > 0, min(from, to) <= start <= max(from, to), min(from, to) <= end <= max(from, to)
  require min(0, scale * (end - start)) <= spot - scale * start <= max(0, scale * (end - start))

  claim min(0, scale * (to - from)) <= spot - scale * from <= max(0, scale * (to - from))
}

// If a piece of one segment is also a piece of another when it's turned around, they meet there and
// go opposite ways.
pub proof fn shared_piece(piece: Segment, line: Segment, other: Segment, spot: Spot) {
  require is_part_of(piece, line), is_part_of(piece.reversed(), other), lies_on(spot, piece)

  claim lies_on(spot, other) and runs_with(line, other.reversed())

  part_is_on_line(piece.reversed(), other, spot)
  (dx, dy) = (piece.to.x - piece.from.x, piece.to.y - piece.from.y)
  (x1, y1) = (line.to.x - line.from.x, line.to.y - line.from.y)
  (x2, y2) = (other.from.x - other.to.x, other.from.y - other.to.y)
  both_parallel(dx, dy, x1, y1, x2, y2)
  sign_along_line(dx, dy, x1, y1)
  sign_along_line(dx, dy, x2, y2)
}

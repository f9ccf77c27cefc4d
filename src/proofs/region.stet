// Why no part of a frontier is missed.
part of region

// Whether the pieces are parts of the edges, and leave none of them out.
spec fn make_up(pieces: [Segment], edges: [Segment]) -> Bool {
  (every piece in pieces {
    any edge in edges { is_part_of(piece, edge) }
  })
    and every edge in edges {
      every spot: Spot {
        if lies_on(spot, edge) {
          any piece in pieces { is_part_of(piece, edge) and lies_on(spot, piece) }
        }
      }
    }
}

proof fn unmatched_pieces_are_frontier(tracts: [Tract], pieces: [List<Segment>], i: Int) {
  require pieces.size == tracts.size, 0 <= i < tracts.size
  require every k, tract in tracts { make_up(pieces[k], tract.outline.edges) }
  require every piece in tracts[i].frontier { pieces[i].has(piece) }
  require every piece in pieces[i] {
    tracts[i].frontier.has(piece) or any theirs in pieces { theirs.has(piece.reversed()) }
  }

  claim has_whole_frontier(tracts[i], tracts)

  tract = tracts[i]
  prove every edge in tract.outline.edges {
    every spot: Spot {
      if lies_on(spot, edge) {
        (any piece in tract.frontier { lies_on(spot, piece) })
          or any other in tracts { is_across(other.outline, edge, spot) }
      }
    }
  } by {
    prove every piece in pieces[i] {
      if is_part_of(piece, edge) and lies_on(spot, piece) and not tract.frontier.has(piece) {
        any other in tracts { is_across(other.outline, edge, spot) }
      }
    } by {
      prove every k, other in tracts {
        if pieces[k].has(piece.reversed()) { is_across(other.outline, edge, spot) }
      } by {
        matched_piece_is_shared(piece, edge, spot, pieces[k], other.outline)
      }
    }
  }
}

proof fn matched_piece_is_shared(
  piece: Segment,
  edge: Segment,
  spot: Spot,
  pieces: [Segment],
  neighbor: Outline,
) {
  require is_part_of(piece, edge), lies_on(spot, piece)
  require make_up(pieces, neighbor.edges), pieces.has(piece.reversed())

  claim is_across(neighbor, edge, spot)

  prove every theirs in neighbor.edges {
    if is_part_of(piece.reversed(), theirs) {
      lies_on(spot, theirs) and runs_with(edge, theirs.reversed())
    }
  } by {
    geometry.shared_piece(piece, edge, theirs, spot)
  }
}

// Cuts a label's wording into the pieces that the page marks, without losing a character.
import ./reading/phrases { Part, PartRole }

// A piece has no role if it's only the space or punctuation between two parts.
pub data Piece { text: Text, role: PartRole? }

pub fn pieces_of(wording: Str, parts: [Part]) -> List<Piece> {
  claim result.flat_map(piece => piece.text.bytes) == wording.bytes

  var pieces = List<Piece>(), done: Size = 0
  for part in parts {
    // The parts of a rewording share one phrase, and those of the evidence come after the end.
    if part.start < done or part.end > wording.size { continue }
    pieces.push(Piece { text: wording[done..part.start], role: none })
    pieces.push(Piece { text: wording[part.start..part.end], role: part.role })
    done = part.end
  }

  pieces.push(Piece { text: wording[done..], role: none })
  pieces
}

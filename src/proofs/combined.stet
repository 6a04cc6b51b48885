part of combined

proof fn only_the_last_is_unended(pieces: [Range], source: [u8], analysis: Analysis) {
  require analysis.describes(source), are_in_turn(pieces, analysis)
  require are_records(pieces, source, analysis.settings.format)
  require every piece in pieces { piece.from < piece.to }
  claim are_whole(pieces, source, analysis.settings.format)

  if analysis.unended is some(last) {
    prove every piece in pieces { piece.from <= last.range.from }
    prove every index in 0..pieces.size - 1 { pieces[index].to < source.size } by {
      prove if pieces[index].to == source.size {
        turn(analysis, last.range.from) == turn(analysis, pieces[index].from)
      }

      prove pieces[index + 1].from <= last.range.from
    }
  }
}

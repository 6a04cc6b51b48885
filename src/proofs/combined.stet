part of combined

proof fn only_the_last_is_unended(pieces: [Range], source: [u8], analysis: Analysis) {
  require analysis.describes(source), are_in_turn(pieces, analysis)
  require are_records(pieces, source, analysis.settings.format)
  require every piece in pieces { piece.from < piece.to }
  claim are_whole(pieces, source, analysis.settings.format)

  // An unended record has the last turn, and being one record, it's all in one piece.
  if analysis.index.unended is not none {
    prove every index in 0..pieces.size - 1 { pieces[index].to < source.size }
  }
}

part of statement

// So two statements that have the same parts are the same.
pub proof fn is_its_parts(statement: Statement) {
  claim statement.bytes == spelled(predicate_of(statement), arguments_of(statement))
}

proof fn spelling_keeps_parts(predicate: [u8], arguments: [[u8]]) {
  require not predicate.has('('), arguments.size > 0
  require every argument in arguments { not argument.has(',') }
  claim predicate_of(spelled(predicate, arguments)) == predicate
  claim arguments_of(spelled(predicate, arguments)) == arguments
}

pub proof fn is_short(statement: Statement) {
  claim statement.size <= max_statement_size

  joined_words_are_short(arguments_of(statement))
}

proof fn joined_words_are_short(words: [[u8]]) {
  require every word in words { word.size <= max_word_size }
  claim words.size == 0 or words.join([',']).size < (max_word_size + 1) * words.size

  if words.size > 1 { joined_words_are_short(words[..words.size - 1]) }
}

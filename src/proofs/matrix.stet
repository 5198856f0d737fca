// Why a literal comes apart into the rows and numbers that were joined.

part of matrix

spec fn is_one_row(line: [u8]) -> Bool {
  line.size > 0
    and line[line.size - 1] != ' '
    and every byte in line { byte is not ';' | '\n' | '\r' }
}

proof fn words_come_apart(words: [Text]) {
  decreases words.size
  require words.size > 0, every word in words { is_one_row(word) and not word.has(' ') }

  spec line = words.join(" ")
  claim is_one_row(line) and line.parts(' ').size == words.size
  claim every index, word in words { line.parts(' ')[index] == word }

  front = words[..words.size - 1]
  if words.size > 1 { words_come_apart(front) }
}

proof fn rows_come_apart(lines: [Text]) {
  decreases lines.size
  require lines.size > 0, every line in lines { is_one_row(line) }

  spec text = lines.join("; ")
  claim text.size > 0 and text[text.size - 1] is not ';' | ' '
  claim every byte in text { byte is not '\n' | '\r' }
  claim text.text_parts("; ").size == lines.size
  claim every index, line in lines { text.text_parts("; ")[index] == line }

  front = lines[..lines.size - 1]
  if lines.size > 1 { rows_come_apart(front) }
}

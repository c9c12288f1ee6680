fn rewritten(file: Str) -> Text {
  (names, puzzle) = read(file) catch bad { return bad.message }
  puzzle.text(names)
}

test "comments, blank lines and the order of the lines don't matter" {
  file = each(
    "start: A-B-C\ntarget: A-C",
    "\u{feff}# A relay\r\n\r\n target :C-A # the ends\r\nstart:A-B B-C\r\n",
  )

  expect rewritten(file) == "start:  A-B B-C\ntarget: A-C\n"
}

test "a mistake is reported with its line" {
  expect rewritten("") == "there's no \"start:\" line"
  expect rewritten("start: A") == "there's no \"target:\" line"
  expect rewritten("start: A\nstart: B") == "line 2: there's already a start"
  expect rewritten("\nstart: A-A\ntarget: A") == "line 2: A can't link to itself"
  expect rewritten("start: A\ntarget: B") == "line 2: the start has no dot named \"B\""
  expect rewritten("start: A\ntarget:") == "line 2: a network needs at least one dot"
  expect rewritten(each("goal: A", "start"))
    == "line 1: expected \"start:\" or \"target:\", and then a network"
}

test "a damaged file is read or refused, without a panic" (position: u8, new_byte: u8?) {
  var file = copy "# A relay\nstart: A-B-C, D\ntarget: A-C D\n".bytes
  index = Int(position) % file.size
  if new_byte is some(byte) { file[index] = byte } else { file.truncate(index) }
  expect not rewritten(file.utf8_lossy()).is_empty()
}

// This goes a word at a time, where the code looks for a character.
test "a file with # anywhere is read from whole words, or refused at the first that has one" (
  positions: [u8; 3],
) {
  var file = "\nstart:\tAl-Bo-Cy, D # a\tline\r\n target: Al-Cy\tD \n"
  for position in positions { file.insert(Int(position) % (file.size + 1), "#") }

  var uncommented = ""
  for index, line in file.lines() {
    for word in line.replace("\t", " ").split(' ') {
      if word.starts_with("#") { break }
      if word.has('#') {
        expect rewritten(file)
          == "line {index + 1}: a name can't contain #, and a comment needs a space before it"
        return
      }

      uncommented.add("{word} ")
    }

    uncommented.add("\n")
  }

  expect rewritten(file) == rewritten(uncommented)
}

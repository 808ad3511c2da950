// Each step is written as a letter for its statement, and then one for each of its needs.
fn grounded(written: [Str]) -> Text {
  steps = written.map(letters => {
    statements = letters.char_list().map(letter => Statement("s({letter})"))
    Step { statement: statements[0], needs: copy statements[1..] }
  })

  ground(steps).map(at => written[at]).join(" ")
}

test "steps are taken after their needs, whatever order they're given in" {
  expect grounded([]) == ""
  expect grounded(["cab", "ba", "a"]) == "a ba cab"
  expect grounded(["cab", "a"]) == "a"
}

test "a circle is grounded only from outside" {
  expect grounded(["aa"]) == ""
  expect grounded(["ab", "bc", "ca"]) == ""
  expect grounded(["ab", "bc", "ca", "b"]) == "b ab ca"
}

// Has psql print a query's one value whole, and finds it in the output. Unlike a query's result, an
// \echo isn't wrapped or escaped by \pset.

import ./keyboard

// The query's one column has to be named `answer`. The printed line begins with a space, so that no
// part of it can be taken for a prompt.
pub fn request(query: Str, label: Str) -> Text {
  claim query.is_prefix_of(result)

  "{query} \\gset {label} \\echo ' {label}' :{label}answer \\unset {label}answer"
}

// If the query failed, this returns the variable's name, as psql printed it.
pub fn find(output: [Text], label: Str) -> Str? {
  claim if result is some(answer) {
    any line in output { line == " " + label + " " + answer }
  }

  // A name that has lost bytes could be another table's or column's.
  claim if result is some(answer) { not answer.contains("\u{fffd}") }

  front = " {label} "
  for line in output {
    if line.strip_prefix(front) is some(answer) and not keyboard.is_garbled(answer) {
      return answer
    }
  }

  none
}

// Returns the lines that may say why there's no answer.
pub fn complaints(output: [Text], label: Str) -> List<Text> {
  output.filter(line => not line.contains(label))
}

// Has psql print a query's one value whole, and finds it in the output. Unlike a query's result, an
// \echo isn't wrapped or escaped by \pset, or sent away by \o.

import ./keyboard

// Returns a line that prints the label, and then the value in the query's one column.
pub fn request(query: Str, column: Str, label: Str) -> Text {
  claim query.is_prefix_of(result)

  "{query} \\gset {label} \\echo '{label}' :{label}{column} \\unset {label}{column}"
}

// If the query failed, this returns the variable's name, as psql printed it.
pub fn find(output: [Text], label: Str) -> Str? {
  claim if result is some(answer) {
    any line in output { line == label + " " + answer }
  }

  // A name that has lost bytes could be another table's or column's.
  claim if result is some(answer) { not answer.contains("\u{fffd}") }

  front = "{label} "
  for line in output {
    if line.strip_prefix(front) is some(answer) and not keyboard.is_garbled(answer) {
      return answer
    }
  }

  none
}

// Returns the lines that may say why there's no answer.
pub fn complaints(output: [Text], label: Str) -> List<Text> {
  output.filter(line => not line.contains(label))
}

// Returns the lines that say why a query failed, or else any notifications that came with it.
pub fn news(output: [Text], label: Str) -> [Text] {
  end = output.find_last_where(line => line.starts_with("{label} ")) else return output
  if output[end].starts_with("{label} :{label}") { return output[..end] }
  start = output[..end].find_where(line => line.starts_with("Asynchronous notification")) else end
  output[start..end]
}

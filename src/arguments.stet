// Reads psql's command line as its getopt_long does, to see whether it has a -c or a -f.

// The options that take a value, which is the next argument unless it's joined to them.
const letters_with_value = ascii_set("cdfFhLopPRTUv")

const names_with_value: [Str] = [
  "command", "dbname", "field-separator", "file", "host", "log-file", "output", "port", "pset",
  "record-separator", "set", "table-attr", "username", "variable",
]

type Meaning = script | needs_value | other

// Whether this is psql, with statements to run that wouldn't come through the relay.
pub fn runs_script(program: Str, arguments: [Text]) -> Bool {
  if program != "psql" and not program.ends_with("/psql") { return false }
  var last = Meaning.other
  for argument in arguments {
    if last is :needs_value {
      last = :other
      continue
    }

    if argument == "--" { break }
    last = meaning_of(argument)
    if last is :script { return true }
  }

  false
}

// An option that we don't know hides nothing after it, since another version of psql may know it.
fn meaning_of(argument: Str) -> Meaning {
  if argument.strip_prefix("--") is some(option) {
    // A name may be cut short.
    (start, value) = option.cut('=')
    [name] = names_with_value.filter(known => known.starts_with(start)) else return :other
    if name is "command" | "file" { return :script }
    return if value is none { :needs_value } else { :other }
  }

  letters = argument.strip_prefix("-") else return :other
  at = letters.find_in(letters_with_value) else return :other
  if letters[at] is 'c' | 'f' { return :script }
  if at == letters.size - 1 { :needs_value } else { :other }
}

// A paste stops when its \c may not have worked.

import server/scenarios
import /src/main { in_scene }
import ./rig { Recording, User, Wire }

with Wire = Recording.new()

table Argument | text: Str {
  this         | "shop"
  other        | "staging"
  capitals     | "SHOP"
  user         | "bo"
  default      | "-"
  quoted       | "'bo'"
  quoted_name  | "\"bo\""
  joined       | "shop'_old'"
  variable     | ":host"
  settings     | "host=elsewhere"
  next_command | "\\x"
}

type Arguments = List<Argument> where it.size <= 3

// What may come before a \c on its line. The toy runs none of these, so it stays in shop.
table Lead | text: Str {
  nothing  | ""
  command  | "\\x "
  query    | "select 1 \\g "
  recall   | "\\held "
  quote    | "\\echo 'it\\'s' \"a\\\" \\\\ "
}

test "a paste stops if it fails to switch databases" with scenarios {
  in_scene(() => {
    user = User.start()
    expect user.paste("\\c stagign\nselect 1;") == ["\\c stagign"]
    expect user.paste("\\c shop\nselect 1;") == ["\\c shop", "select 1;"]
    expect user.paste("\\c staging ann\nselect 1;") == ["\\c staging ann"]
    expect user.enter("coffee") == ["password coffee"]
  })
}

test "a \\c on the same line as \\held isn't skipped" with scenarios {
  in_scene(() => {
    user = User.start()
    expect user.paste("\\held \\c staging\nselect 1;").is_empty()
    expect user.enter("no").is_empty()
    expect user.screen().contains("Holding what came after it: 1 statement.")
  })
}

test "a paste only goes on after a \\c if it's sure to be where it meant to be" (
  lead: Lead,
  arguments: Arguments,
  is_long: Bool,
) with scenarios {
  in_scene(() => {
    user = User.start()
    name = if is_long { "connect" } else { "c" }
    switch = "{lead.text}\\{name}{arguments.map(argument => " \t{argument.text}").join("")}"
    seen = user.paste("{switch}\nselect 2;") + user.confirm_all()
    is_sure = user.screen().ends_with("staging=#") or (lead is :nothing and arguments == [:this])
    expect seen == if is_sure { [switch, "select 2;"] } else { [switch] }
    expect user.screen().contains("Holding what came after it: 1 statement.") == not is_sure
  })
}

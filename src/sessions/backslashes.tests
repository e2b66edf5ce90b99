// Strings whose backslashes the server may take as escapes.

import tasks
import server/scenarios
import /src/main { in_scene }
import /src/samples { Decoy, as_string, decoy_text }
import ./rig { Recording, User, Wire, rehearse }

with Wire = Recording.new()

// A statement for each way through the gate, with a place for a string.
table Carrier     | text: Str {
  query           | "select ?;"
  sent_by_command | "select ? \\g"
  insertion       | "insert into orders (status) values (?);"
  small           | "update orders set status = ? where id = 1;"
  large           | "delete from orders where status <> ?;"
  cascade         | "delete from customers where name <> ?;"
  uncounted       | "delete from orders where nope = ?;"
  unrecognized    | "comment on table orders is ?;"
}

const backslash_refusal = "Write it as E'…'.\nNot run.\nHolding what came after it: 1 statement."

type Decoys = List<Decoy> where it.size <= 4

test "no plain string with a backslash is typed while the server would take that as an escape" (
  carrier: Carrier,
  front: Decoys,
  back: Decoys,
) with scenarios {
  string = as_string("{decoy_text(front)}\\{decoy_text(back)}", :plain)
  in_scene(() => {
    user = User.start()
    Wire.take_backslashes_as_escapes()
    seen = user.paste("{carrier.text.replace("?", string)}\nselect 1;")
    expect seen.all(line => line.starts_with("SHOW")) and user.screen().contains(backslash_refusal)
  })
}

test "nor is one typed if the server changes its mind during a question or a count" with scenarios {
  (text, phrase) = each(
    (Carrier.large.text, "delete 1200\r"),
    (Carrier.uncounted.text, "run in shop\r"),
    (Carrier.unrecognized.text, "run in shop\r"),
    ("delete from orders where status in ('slow', ?);", ""),
  )

  in_scene(() => {
    user = User.start()
    _ = user.paste("{text.replace("?", `'a\b'`)} select 1;")
    Wire.take_backslashes_as_escapes()
    _ = tasks.sleep(1m)
    expect user.press(phrase).all(line => line.starts_with("SHOW"))
    expect user.screen().contains(backslash_refusal)
  })
}

test "while a backslash is only a backslash, the screen is as it is without one" with scenarios {
  carrier = each(Carrier.all)
  in_scene(() => {
    (seen, screen) = rehearse(carrier.text.replace("?", `'a\b'`), :marked)
    (usual, usual_screen) = rehearse(carrier.text.replace("?", "'a/b'"), :marked)
    expect screen == usual_screen.replace("a/b", `a\b`)
    expect seen.filter(line => line != "SHOW") == usual.map(line => line.replace("a/b", `a\b`))
  })
}

test "a condition isn't repeated if the server changes its mind while the catalog is read"
    with scenarios {
  in_scene(() => {
    user = User.start()
    Wire.slow_down("catalog_")
    expect user.paste(`delete from customers where name = 'a\b'; select 1;`).last() == "CATALOG"
    Wire.take_backslashes_as_escapes()
    _ = tasks.sleep(1m)
    expect user.press("") == ["SHOW"] and user.screen().contains(backslash_refusal)
  })
}

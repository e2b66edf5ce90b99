// Holding the rest of a paste, and getting it back with \held.

import server/scenarios
import /src/main { in_scene }
import ./rig { Delivery, Recording, User, Wire }

with Wire = Recording.new()

// What the spec asks for each statement. None of them changes what the others count.
table Step | text: Str                                    | count: Str                        | phrase: Str {
  query    | "select 'delete from orders;' -- ;\n;"       | ""                                | ""
  small    | "update orders set total = 1\nwhere id < 4;" | "COUNT FROM orders WHERE id < 4;" | ""
  large    | "update orders /* where id = 1; */ set total = 2;" | "COUNT FROM orders;"        | "update 1200"
  unknown  | "vacuum \"a;b\";"                            | ""                                | "run in shop"
}

type Steps = List<(Step, Bool)> where it.size <= 5

test "refusing a statement holds the rest of its paste, however that arrives" with scenarios {
  in_scene(() => {
    user = User.start()
    script = "begin;\ndrop table orders; select 1;\nselect 2;\ncommit;"
    expect user.deliver(script, each(Delivery.all)) == ["begin;"]
    expect user.enter("no").is_empty()
    expect user.screen().contains("Holding what came after it: 3 statements.")

    // It stays held while the user does other things, and only Enter sends it on.
    expect user.enter("select 3;") == ["select 3;"]
    expect user.enter("\\held").is_empty()
    expect user.enter("") == ["select 1;", "select 2;", "commit;"]
    expect user.enter("\\held").is_empty() and user.screen().ends_with("Nothing is held.\nshop=#")
  })
}

test "an unfinished statement is held too, and Ctrl-C drops what's recalled" with scenarios {
  in_scene(() => {
    user = User.start()
    expect user.press("drop table orders; select\r1, 2").is_empty()
    expect user.enter("no").is_empty()
    expect user.enter("\\held").is_empty() and user.screen().ends_with("shop=# select\n       1, 2")
    expect user.press("\u{3}select 3;\r") == ["select 3;"]
  })
}

test "an Enter that came before held text was shown doesn't send it" with scenarios {
  in_scene(() => {
    user = User.start()
    _ = user.enter("drop table orders; delete from orders where id = 1;")
    _ = user.enter("no")
    expect user.press("\\held\r\r").is_empty()
  })
}

test "whatever follows a \\held, held text is neither run nor lost" with scenarios {
  in_scene(() => {
    user = User.start()
    for number in 1..=2 {
      _ = user.enter("drop table orders; select {number};")
      _ = user.enter("no")
    }

    rest = each("\\held", "select 3;")
    expect user.deliver("\\held\n{rest}", each(Delivery.marked, :keys, :trickle)).is_empty()
    for text in ["select 2;", rest, "select 1;"] {
      expect user.screen().ends_with("shop=# {text}")
      expect user.press("\u{3}\\held\r").is_empty()
    }
  })
}

test "Ctrl-C during a statement holds the rest" with scenarios {
  in_scene(() => {
    user = User.start()
    expect user.deliver("select 'slow';\nselect 2;", each(Delivery.marked, :keys))
      == ["select 'slow';"]
    expect user.press("\u{3}") == ["^C"]
    expect user.screen().contains("Holding what came after it: 1 statement.")
    expect user.enter("select 3;") == ["select 3;"]
  })
}

test "lines that come during a question are held even if it's confirmed" with scenarios {
  in_scene(() => {
    user = User.start()
    expect user.deliver("drop table orders;\nselect 1;", :line_by_line).is_empty()
    expect user.enter("run in shop") == ["drop table orders;"]
    expect user.screen().contains("Holding what came after it: 1 statement.")
  })
}

test "a \\c that comes during a question stays with the rest of its paste" with scenarios {
  in_scene(() => {
    user = User.start()
    _ = user.deliver("drop table orders;\n\\c staging\nselect 1;", :line_by_line)
    _ = user.enter("no")
    _ = user.enter("\\held")
    expect user.enter("") == ["\\c staging", "select 1;"]
  })
}

test "what's held means the same, however slowly it arrived" with scenarios {
  rest = each(
    "\\x",
    "/*\ndelete from orders where id = 1;\n*/ select 1;",
    "select 'a\nb;';",
    "select $$\n;$$;",
    "select (\n1);",
    "explain\ndelete from orders where id = 1;",
    "select id\nfrom orders\nlimit 1;",
  )

  in_scene(() => {
    seen = [Delivery.marked, :line_by_line].map(delivery => {
      user = User.start()
      _ = user.deliver("drop table orders;\n{rest}", delivery)
      _ = user.enter("no")
      _ = user.enter("\\held")
      user.enter("") + user.press("\u{4}")
    })

    expect seen[0].size > 1 and seen[1] == seen[0]
  })
}

test "a paste runs in order as far as the first refusal" (steps: Steps, is_marked: Bool)
    with scenarios {
  in_scene(() => {
    user = User.start()
    script = steps.map(((step, _)) => step.text).join("\n")
    var seen = user.deliver(script, if is_marked { :marked } else { :keys })
    var expected = List<Text>()
    for (step, approves) in steps {
      if step.count != "" { expected += [copy step.count, "CATALOG"] }
      if step.phrase != "" {
        expect seen == expected
        seen += user.enter(if approves { step.phrase } else { "no" })
        if not approves { break }
        if step.count != "" { expected += [copy step.count, "CATALOG"] }
      }

      for line in step.text.lines() { expected.push(line) }
    }

    expect seen + user.enter("") == expected
  })
}

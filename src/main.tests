// Starting the program. The tests of whole sessions are in sessions/, by subject.

import server/scenarios { run_command, start_command }
import ./sessions/rig { Recording, User, Wire, fake_console }

with Wire = Recording.new()

pub fn in_scene(scene: fn()) {
  scenarios.run(main, autostart: false, other_programs: name => fake_console(name), scene)
}

test "the toy console runs by itself" with scenarios {
  in_scene(() => {
    result = run_command("toy", input: "delete from\norders;\n\\q\nselect 1;\n")
    expect result.exit_code == 0 and result.stdout.ends_with("shop=# shop-# DELETE 1200\nshop=# ")
  })
}

test "with no terminal, no console is started" with scenarios {
  in_scene(() => {
    result = run_command("run psql", input: "delete from orders;\n")
    expect result.exit_code == 2 and result.stderr.contains("needs a terminal")
    expect Wire.take_all().is_empty()
  })
}

test "psql isn't started with a script to run" with scenarios {
  arguments = each(
    "-f fix.sql",
    "shop -c 'select 1'",
    "-Xf fix.sql",
    "-ffix.sql",
    "--file=fix.sql",
    "--comm 'select 1'",
  )
  in_scene(() => {
    process = start_command("run {each("psql", "bin/psql")} {arguments}", has_terminal: true)
    expect process.wait_for_exit(5s) == 2 and Wire.take_all().is_empty()
  })
}

test "a console starts if it only seems to have a script, or isn't psql" with scenarios {
  command = each(
    "psql -Ufred shop",
    "psql -dconfig",
    "psql --csv shop",
    "psql -F -c shop",
    "ssh -c aes128-ctr db psql",
    "my-psql -f",
  )
  in_scene(() => {
    expect User.start("run {command}").enter("select 1;") == ["select 1;"]
  })
}

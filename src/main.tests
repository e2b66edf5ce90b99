import server/scenarios { run_command }

test "the toy console runs by itself" with scenarios {
  scenarios.run(main, autostart: false, () => {
    result = run_command("toy", input: "delete from\norders;\n\\q\nselect 1;\n")
    expect result.exit_code == 0 and result.stdout.ends_with("shop=# shop-# DELETE 1200\nshop=# ")
  })
}

fn screen(drawn: Str) -> List<Text> {
  var pane = tui.Pane.new(40, 6, 0)
  _ = pane.push(drawn)
  pane.frame(0).text().trim_end().lines().map(line => copy line.trim_end())
}

test "the editor is drawn below what's printed, which can't move the cursor" {
  var display = Display.new((40, 6), :plain)
  display.print("held", :warning)
  display.print_entry("a=# ", "b\n\u{1b}[Ac")
  drawn = display.draw("shop=# ", Editor.with_text("one\ntwo", []))
  expect screen(drawn) == ["held", "a=# b", "    ?[Ac", "shop=# one", "       two"]
  expect screen(drawn + display.finish()) == ["held", "a=# b", "    ?[Ac"]
}

test "any window has room to draw in" {
  var display = Display.new((each(1, 2, 5, 9), each(1, 2)), :plain)
  expect not display.draw("a long prompt=# ", Editor.with_text("one\n世界", [])).is_empty()
}

// Reads a prompt, its process id and its query's outcome, as in "shop=> 7 ok".
fn status(text: Str) -> Status {
  [shown, process_id, outcome] = text.split(' ').list() else panic("it has three parts")
  prompt = prompts.parse("{shown} ") else panic("it's a prompt")
  Status { prompt, process_id, has_succeeded: outcome == "ok" }
}

fn lost(before: Str, after: Str, signs: Str) -> Bool {
  shows_lost_connection(
    status(before),
    status(after),
    signs.contains("switch"),
    signs.contains("report"),
  )
}

test lost {
  "shop=> 7 ok", "shop=?>  ok", ""                 => true
  "shop=?>  ok", "shop=?>  ok", ""                 => false
  "shop=?>  ok", "shop=> 7 ok", ""                 => true
  "shop=?>  ok", "shop=> 8 ok", "switch"           => false
  "shop=?>  ok", "!?>  ok", ""                     => true
  "shop=> 7 ok", "shop=> 7 error", ""              => false
  "shop=> 7 ok", "shop=> 8 ok", ""                 => true
  "shop=> 7 ok", "shop=> 8 ok", "switch"           => false
  "shop=> 7 ok", "staging=> 8 ok", ""              => false
  "shop=> 7 ok", "staging=> 8 ok", "switch report" => true
  "shop=> 7 ok", "shop=> 7 ok", "report"           => false
  "shop=> 7 ok", "shop=> 7 error", "report"        => true
  "shop=*> 7 ok", "shop=!> 7 error", "report"      => false
  "shop=>  ok", "shop=>  ok", "report"             => true
  "shop=> 7 ok", "!?>  error", ""                  => true
  "!?>  error", "!?>  error", ""                   => false
  "!?>  error", "shop=> 8 error", "switch"         => false
}

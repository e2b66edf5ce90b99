test find {
  ["Time: 1 ms", " k [1, 2]"], "k"          => "[1, 2]"
  [request("SELECT 1 AS answer", "k")], "k" => none
  [" j [1]", "k [1]"], "k"                  => none
  [" k [\"caf\u{fffd}\"]"], "k"             => none
}

expect complaints(["ERROR:  denied", " k :kanswer"], "k") == ["ERROR:  denied"]

test find {
  ["Time: 1 ms", "k [1, 2]"], "k"                     => "[1, 2]"
  [request("SELECT 1 AS answer", "answer", "k")], "k" => none
  ["j [1]", " k [1]"], "k"                            => none
  ["k [\"caf\u{fffd}\"]"], "k"                        => none
}

expect complaints(["ERROR:  denied", "k :kanswer"], "k") == ["ERROR:  denied"]

test news {
  ["Time: 1 ms", "k on"], "k"                              => []
  ["Time: 1 ms", "Asynchronous notification a", "b", "k off"], "k" => ["Asynchronous notification a", "b"]
  ["FATAL:  gone", "k :kstandard_conforming_strings"], "k" => ["FATAL:  gone"]
  ["FATAL:  gone"], "k"                                    => ["FATAL:  gone"]
}

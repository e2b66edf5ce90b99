import ./samples { statement }

fn is_found(text: Str) -> Bool { in_plain_string(statement(text)) }

test is_found {
  `select 'a', 'b\c';`                               => true
  `select N'\', date'\';`                            => true
  `select U&'\0041';`                                => true
  `select 'a', E'b\\c', $$d\e$$, "f\g" /* '\' */ \g` => false
  `\echo 'a\nb'`                                     => false
  `\COPY (select 'a\') to stdout`                    => true
  `\copy (select 'a\'') to stdout`                   => true
  `\copy t to 'f' delimiter E'\t'`                   => false
  `select 1 \; select 'a\';`                         => true
  `\x \\ select 'a\';`                               => true
}

test news {
  ["Time: 1 ms", "k on"], "k"                              => []
  ["Time: 1 ms", "Asynchronous notification a", "b", "k off"], "k" => ["Asynchronous notification a", "b"]
  ["FATAL:  gone", "k :kstandard_conforming_strings"], "k" => ["FATAL:  gone"]
  ["FATAL:  gone"], "k"                                    => ["FATAL:  gone"]
}

import ./samples { statement }

fn is_found(text: Str) -> Bool { in_plain_string(statement(text)) }

test is_found {
  `select 'a', 'b\c';`                               => true
  `select N'\', date'\';`                            => true
  `select U&'\0041';`                                => true
  `select 'a', E'b\\c', $$d\e$$, "f\g" /* '\' */ \g` => false
  `\echo 'a\nb'`                                     => false
  `\COPY (select 'a\') to stdout`                    => true
  `\copy (select 'a\'') to stdout`                   => true
  `\copy t to 'f' delimiter E'\t'`                   => false
  `select 1 \; select 'a\';`                         => true
  `\x \\ select 'a\';`                               => true
}

import ./samples { statement }

fn habit(text: Str) -> Habit { of(statement(text).kinds()) }

test habit {
  `select '\c', :'a';`              => :prints
  `select 1 \gx`                    => :prints
  `\dt+ orders`                     => :prints
  `\copy t to stdout delimiter '|'` => :unknown
  `select 1 \gexec`                 => :unknown
  `\password`                       => :asks
  `\! ssh db`                       => :asks
  `select 1 \g |gpg -c`             => :asks
  `\copy t to PROGRAM 'gpg -c'`     => :asks
  `:staging;`                       => :asks
  `\x \c staging`                   => :connects
  `\i fix.sql`                      => :connects
}

fn all_tokens(text: Str) -> List<Token> {
  var lexer = Lexer.new(), tokens = List<Token>()
  while lexer.next(text) is some(token) { tokens.push(token) }
  tokens
}

fn kinds(line: Str) -> List<Kind> { kinds_in("{line}\n") }

// The tokens' texts, with bars between them.
fn pieces(line: Str) -> Text {
  text = "{line}\n"
  all_tokens(text).map(token => copy text[token.start..token.end]).join("|")
}

test pieces {
  "select a.b, 1.5e-3;"   => "select|a|.|b|,|1.5e-3|;"
  "'it''s; ok' x"         => "'it''s; ok'|x"
  `'C:\' ;`               => `'C:\'|;`
  `E'a\'; b' ;`           => `E'a\'; b'|;`
  `e'a\\' ;`              => `e'a\\'|;`
  `date'a\' ;`            => `date|'a\'|;`
  `"a"";b" c`             => `"a"";b"|c`
  "$$ a; ' $$ b"          => "$$ a; ' $$|b"
  "$f$ $$ ; $g$ $f$ b"    => "$f$ $$ ; $g$ $f$|b"
  "a$$ ; $1$ ;"           => "a$$|;|$|1|$|;"
  "a -- b; '\nc"          => "a|c"
  "a+--b\nc"              => "a|+|c"
  "a /* b /* ; */ ' */ c" => "a|c"
  "a /*/ ; */ c"          => "a|c"
  "'--' '/*' a"           => "'--'|'/*'|a"
  "größe = 'é'"           => "größe|=|'é'"
  "1. where"              => "1.|where"
  "a 'never closed; b"    => "a"
  "\\d a; b\nc"           => "\\d a; b|c"
}

test kinds {
  `Delete "From" 'x'` => [:word("delete"), :quoted_name, :string]
  "a::b"              => [:word("a"), :cast, :word("b")]
  ":id :'id'"         => [:doubtful(:variable), :symbol(':'), :string]
  "1where"            => [:doubtful(:joined_number), :word("where")]
  `\c Shop 'a b' c`   => [:command(Command { name: "c", words: ["Shop", "'", "c"], has_arguments: true, is_plain: true })]
  `\x\g`              => [:command(Command { name: "x", words: ["\\g"], has_arguments: true, is_plain: false })]
  "\\echo `id`"       => [:command(Command { name: "echo", words: ["`"], has_arguments: true, is_plain: false })]
}

fn later_names(arguments: Str) -> List<Text> { read_command("x{arguments}").later_names() }

test later_names {
  `\g`                     => ["g"]
  ` Shop 'a b' c`          => []
  ` \C Title`              => ["C"]
  ` a\x\c b`               => ["x", "c"]
  ` '\c' "\c" 'a\' \c' \t` => ["t"]
  ` "a\" \c`               => ["c"]
  " `\\c` 'é \\c"          => []
}

test "a quote or a comment goes on when more lines come" {
  (first, second) = each(("'a;\n", "b'\n"), ("$x$a;\n", "$x$\n"), ("/* /* */\n", "*/ 'b'\n"))
  var lexer = Lexer.new()
  expect lexer.next(first) is none and lexer.opening is not none
  expect lexer.next(first + second)?.kind == :string and lexer.opening is none
}

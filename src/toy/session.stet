// A stand-in for psql: its prompts, transactions and a few of its commands.

import /src/prompts { Prompt, Transaction }
import /src/statements { Assembler, Statement }
import /src/tokens { Command }
import ./phrases { Phrase, SqlError }
import ./replies
import ./tables { Database, grid }

const help = """
  This is a toy console. Its data is made up, and is forgotten when you quit.
    SELECT … FROM … WHERE … LIMIT …   INSERT   UPDATE   DELETE   TRUNCATE   DROP TABLE
    BEGIN   COMMIT   ROLLBACK   SAVEPOINT name   ROLLBACK TO name   RELEASE name
    \\dt lists the tables, \\l the databases, \\c NAME opens another, and \\q quits.
  Deleting a customer deletes their orders too.
  """

const usual_format = "%/%R%x%# "

// The other escapes that the relay puts in a prompt's format.
const escapes: [(Str, Str)] = [
  ("%[", ""),
  ("%]", ""),
  ("%p", ""),
  ("%:ERROR:", ""),
  ("%012", "\n"),
  ("%035", "\u{1d}"),
  ("%036", "\u{1e}"),
]

// The open database as it was at a BEGIN, which has no name, or at a SAVEPOINT.
type Snapshot { name: Text?, database: Database }

pub type Session {
  databases: Map<Text, Database>,
  open: Text = "shop",
  snapshots: List<Snapshot> = [],
  has_failed: Bool = false,
  prompt_format: Text = usual_format,
  assembler: Assembler = Assembler.new(),
  pub readonly has_quit: Bool = false,
}

pub fn Session.new() -> Session {
  var databases = Map<Text, Database>()
  databases["shop"] = Database.sample(200)
  databases["staging"] = Database.sample(3)
  Session { databases }
}

pub fn Session.prompt(self) -> Text {
  transaction: Transaction = if @has_failed {
    :failed
  } else if @snapshots.is_empty() {
    :idle
  } else {
    :active
  }

  prompt = Prompt {
    database: @open,
    mark: @assembler.continuation_mark() else '=',
    transaction,
    sign: '#',
  }

  var text = copy @prompt_format
  for (escape, meaning) in escapes { text = text.replace(escape, meaning) }
  text.replace(usual_format, prompt.text())
}

// Returns what the console prints before its next prompt.
pub fn Session.enter(edit self, line: Str) -> Text {
  @assembler.add(line)
  var printed = ""
  while not @has_quit and @assembler.next() is some(statement) {
    reply = @run(statement) catch e {
      @has_failed = not @snapshots.is_empty()
      "ERROR:  {e.message}"
    }

    if not reply.is_empty() { printed.add("{reply}\n") }
  }

  printed
}

// Forgets the unfinished statement, as Ctrl-C does.
pub fn Session.interrupt(edit self) { @assembler = Assembler.new() }

fn Session.run(edit self, statement: Statement) -> Text {
  // The relay types this, then sets a variable that the format names, and then PROMPT2 to match.
  if statement.text.strip_prefix(`\set PROMPT1 '`) is some(rest) {
    (format, after) = rest.cut('\'')
    @prompt_format = match (after else "").words().list() {
      [`\set`, name, value, ..] => format.replace("%:{name}:", value)
      else => format
    }

    return ""
  }

  match statement.kinds() {
    [:command(command)] => @run_command(command)
    [:word("help")] => help
    [:word("quit" | "exit")] => @run_command(Command { name: "q" })

    // The relay types this before a string with a backslash, and expects its label back.
    [:word("show"), :word("standard_conforming_strings"), :command(command)]
      if command.name == "gset" and command.lower_words().first() is some(label) => "{label} on"
    [:word("with"), .., :command(command)]
      if command.name == "gset" and command.lower_words().first() is some(label) =>
        replies.answer(@databases[@open], Phrase.of(statement), label)
    [.., :command(command)] if command.name != "g" =>
      "the toy console can't run \\{command.name} here"
    else => @run_sql(Phrase.of(statement))
  }
}

fn Session.run_command(edit self, command: Command) -> Text {
  match command.name {
    "?" | "h" => return help
    "d" | "dt" => return @databases[@open].describe()
    "l" => return grid(["database"], @databases.map((name, _) => [name]))
    "c" | "connect" => return @connect(command.lower_words().first() else copy @open)
    "q" | "quit" => @has_quit = true
    "set" | "pset" => {}  // The relay types these as it starts.
    else => return "invalid command \\{command.name}"
  }

  ""
}

fn Session.connect(edit self, name: Str) -> Text {
  if not @databases.has(name) {
    return "database \"{name}\" does not exist\nPrevious connection kept"
  }

  _ = @end_transaction(false)
  @open = name
  "You are now connected to database \"{name}\"."
}

fn Session.run_sql(edit self, take phrase: Phrase) -> Text {
  if phrase.eat("rollback to") { return @roll_back_to(@find_savepoint(phrase)) }
  for (word, keeps) in [("commit", true), ("rollback", false)] {
    if phrase.eat(word) {
      phrase.need_end()
      return @end_transaction(keeps)
    }
  }

  if @has_failed {
    fail SqlError {
      message: "current transaction is aborted, commands ignored until end of transaction block",
    }
  }

  if phrase.eat("begin") {
    phrase.need_end()
    if not @snapshots.is_empty() {
      return "WARNING:  there is already a transaction in progress"
    }

    @snapshots.push(Snapshot { name: none, database: @databases[@open] })
    "BEGIN"
  } else if phrase.eat("savepoint") {
    if @snapshots.is_empty() {
      fail SqlError { message: "SAVEPOINT can only be used in transaction blocks" }
    }

    @snapshots.push(Snapshot { name: phrase.name(), database: @databases[@open] })
    "SAVEPOINT"
  } else if phrase.eat("release") {
    @snapshots.truncate(@find_savepoint(phrase))
    "RELEASE"
  } else {
    @databases[@open].execute(phrase)
  }
}

fn Session.find_savepoint(self, take phrase: Phrase) -> Size {
  _ = phrase.eat("savepoint")
  name = phrase.name()
  @snapshots.find_last_where(snapshot => snapshot.name == name)
    else fail SqlError { message: "savepoint \"{name}\" does not exist" }
}

fn Session.roll_back_to(edit self, at: Size) -> Text {
  @databases[@open] = @snapshots[at].database
  @snapshots.truncate(at + 1)
  @has_failed = false
  "ROLLBACK"
}

fn Session.end_transaction(edit self, keeps_changes: Bool) -> Text {
  if @snapshots.is_empty() { return "WARNING:  there is no transaction in progress" }
  reply = if keeps_changes and not @has_failed { "COMMIT" } else { @roll_back_to(0) }
  @snapshots.clear()
  reply
}

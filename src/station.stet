// The user's terminal and the console's, side by side. Whichever of them we're waiting for, this
// goes on reading both.

import tasks
import terminal { Screen }
import extra/tui { Editor }
import ./display { Display, Tone }
import ./habits { Habit }
import ./keyboard { Entry, Keyboard, Urgent }
import ./keystrokes
import ./prompts { Prompt }
import ./psql { Psql }

// The failure that ends a session, with the code to exit with.
pub data Ended { code: u8 }

// How long the console has to be silent after an interrupt, or at a request for a secret.
const doubtful_pause = 200ms

// How long the console may sit at something that isn't a prompt before we say so.
const stuck_pause = 2s

// Some terminals send a paste as plain keys. We take it to be over when none has come for so long.
const paste_pause = 300ms

// The variables in which psql keeps the outcome of the last query.
const outcome_variables: [Str] = [
  "ERROR", "LAST_ERROR_MESSAGE", "LAST_ERROR_SQLSTATE", "ROW_COUNT", "SQLSTATE",
]

pub type Station {
  pub psql: Psql,
  screen: Screen,
  display: Display,
  keyboard: Keyboard = Keyboard.new(),
  editor: Editor = Editor.new([]),
  last_key: MonotonicTime,
}

pub fn Station.new(screen: Screen, take psql: Psql) -> Station {
  display = Display.new(screen.size(), terminal.palette(:output))
  Station { psql, screen, display, last_key: Clock.monotonic() }
}

pub fn Station.say(edit self, text: Str, tone: Tone) {
  @display.print(text, tone)
  write(@display.draw(""))
}

// Whether the user has pressed Ctrl-C since the line that we're working on.
pub fn Station.is_interrupted(self) -> Bool { @keyboard.has_interrupt() }

pub fn Station.close(edit self) { write(@display.finish()) }

// Waits for the console's first prompt.
pub fn Station.connect(edit self) {
  _ = @await_prompt(:connects)

  // A pager would need the keyboard.
  @run_chore(`\pset pager off`)
}

pub fn Station.quit(edit self) { @run_chore(`\q`) }

pub fn Station.save_outcome(edit self) {
  for name in outcome_variables { @copy_variable(name, "second_thoughts_{name}") }
}

pub fn Station.restore_outcome(edit self) {
  for name in outcome_variables { @copy_variable("second_thoughts_{name}", name) }
}

// Unlike a chore, this never reaches the server.
fn Station.copy_variable(edit self, from: Str, to: Str) {
  _ = @capture("\\set {to} :{from}", can_interrupt: false)
}

// Lets the user type or paste a line, after a prompt with this mark.
pub fn Station.read_line(edit self, mark: Char?) -> Entry {
  @psql.forget_lost_connection()
  loop {
    label = Prompt { ..@psql.prompt, mark: mark else @psql.prompt.mark }.text()
    match @keyboard.continue_line(edit @editor) {
      some(:line(text)) => {
        @display.print_entry(label, text)
        return :line(text)
      }
      some(:canceled) => {
        @display.print_entry(label, "{@editor.text()}^C")
        @editor = Editor.new(@editor.history)
        return :canceled
      }
      some(:closed) => return :closed
      none => {
        write(@display.draw(label, @editor))
        _ = @exchange(forever)
      }
    }
  }
}

// Sets the text that the next line starts with.
pub fn Station.offer(edit self, text: Str) { @editor.set_text(text, "") }

pub spec fn Station.has_no_keys(self) -> Bool { @keyboard.is_empty() }

// Removes and returns all that has been typed ahead, including the rest of a paste.
pub fn Station.take_typed_ahead(edit self) -> Text {
  @await_end_of_paste()
  @keyboard.take_text()
}

// Keeps all that has been typed or pasted so far from answering the question that comes next.
pub fn Station.begin_question(edit self) {
  claim if succeeds {
    after Station.await_end_of_paste(_) returned _ { Keyboard.begin_question returned _ }
  }

  claim before Keyboard.begin_question(_) { Station.await_end_of_paste returned _ }

  @await_end_of_paste()
  @keyboard.begin_question()
}

fn Station.await_end_of_paste(edit self) {
  // It has looked for keys, and the last one came at least 300 ms ago.
  claim if succeeds {
    Station.exchange returned _ and last Clock.monotonic returned now and now - @last_key >= 300ms
  }

  loop {
    silence = Clock.monotonic() - @last_key
    _ = @exchange(max(paste_pause - silence, 1ms))

    // Bytes that may yet become a character belong with the keys before them.
    if Clock.monotonic() - @last_key >= paste_pause and @keyboard.patience() is none { return }
  }
}

pub fn Station.put_back(edit self, wrong_answer: Str) { @keyboard.put_back(wrong_answer) }
pub fn Station.has_strays(self) -> Bool { @keyboard.has_strays }

// Returns a line that the user has typed since `begin_question`, or none if they gave up. A
// secret isn't shown, and may be pasted.
pub fn Station.read_answer(edit self, label: Str, is_secret: Bool = false) -> Text? {
  // The answer is a line that starts empty, and that only keys can fill.
  claim if succeeds and result is some(answer) {
    last Keyboard.continue_answer returned some(:line(line)) and line == answer
  }

  claim before Keyboard.continue_answer(_, editor, _) {
    Keyboard.continue_answer called or (editor.text().is_empty() and editor.history.is_empty())
  }

  claim never uses Editor.handle_event except [Keyboard.press]
  claim never uses Editor.set_text except [Keyboard.press]

  var editor = Editor.new([])
  loop {
    match @keyboard.continue_answer(edit editor, takes_paste: is_secret) {
      some(:line(text)) => {
        @display.print_entry(label, if is_secret { "" } else { text })
        return text
      }
      some(:canceled | :closed) => return none
      none => {
        write(if is_secret { @display.draw(label) } else { @display.draw(label, editor) })
        _ = @exchange(forever)
      }
    }
  }
}

// Types a statement, and waits until the console is ready for another. Returns false if the user
// interrupted it, or the console didn't agree about where it ends.
pub fn Station.run(edit self, statement: Str, habit: Habit) -> Bool {
  @type_statement(statement, habit, can_interrupt: true)
}

// Runs a query of our own, and returns its output without showing it.
pub fn Station.run_unseen(edit self, query: Str) -> List<Text> {
  @capture(query, can_interrupt: true)
}

// Runs a quick statement of our own, which Ctrl-C mustn't cancel. Its output is only shown if it
// loses the connection.
pub fn Station.run_chore(edit self, chore: Str) {
  output = @capture(chore, can_interrupt: false)
  if @psql.has_lost_connection() {
    for line in output { @say(line, :plain) }
  }
}

// Like `run_chore`, for one whose output we need.
pub fn Station.inquire(edit self, inquiry: Str) -> List<Text> {
  @capture(inquiry, can_interrupt: false)
}

fn Station.capture(edit self, statement: Str, can_interrupt: Bool) -> List<Text> {
  @psql.begin_capture()
  _ = @type_statement(statement, :prints, can_interrupt)
  @psql.end_capture()
}

fn Station.type_statement(edit self, statement: Str, habit: Habit, can_interrupt: Bool) -> Bool {
  if @psql.is_due_for_seal() {
    @psql.seal_prompts()
    if @await_prompt(:prints, can_interrupt).1 { return false }
  }

  @psql.begin_statement(habit)
  lines = statement.split('\n').list()
  for at, line in lines {
    is_last = at == lines.size - 1
    @psql.type_line(line)
    (prompt, was_interrupted) = @await_prompt(habit, can_interrupt)
    if was_interrupted or prompt.is_ready() != is_last {
      if not was_interrupted {
        @say("The console didn't end the statement where we do.", :warning)
      }

      if not prompt.is_ready() { @cancel_unfinished() }
      return false
    }
  }

  true
}

// Whatever the console has been left with would otherwise join the next statement.
fn Station.cancel_unfinished(edit self) {
  loop {
    @psql.drop_unfinished()
    if @await_prompt(:unknown).0.is_ready() { return }
  }
}

// Returns the console's next prompt, and whether the user pressed Ctrl-C on the way.
fn Station.await_prompt(edit self, habit: Habit, can_interrupt: Bool = true) -> (Prompt, Bool) {
  var was_interrupted = false, has_warned = false
  loop {
    line = @psql.possible_prompt()
    silence = @psql.silence()
    var timeout: Duration = forever
    if was_interrupted and silence < doubtful_pause {
      timeout = doubtful_pause - silence
    } else if @psql.reply is some(prompt) {
      return (prompt, was_interrupted)
    } else if @psql.is_unsealed_prompt(line) {
      @psql.seal_prompts()
      continue
    } else if habit.may_ask_for_secret and prompts.asks_for_secret(line) {
      if silence >= doubtful_pause {
        if not @relay_secret(line) { was_interrupted = true }
        continue
      }

      timeout = doubtful_pause - silence
    } else if habit.may_prompt and not line.is_blank() and not has_warned {
      has_warned = silence >= stuck_pause
      if has_warned { @warn_of_strange_prompt(line) } else { timeout = stuck_pause - silence }
    }

    write(@display.draw(""))
    if @exchange(timeout) and can_interrupt {
      was_interrupted = true
      @psql.interrupt()

      // A script may have put the user's own prompt back.
      if has_warned { @psql.give_up_on_seal() }
    }
  }
}

// Asks the user for the password that the console wants. Returns false if they give none.
fn Station.relay_secret(edit self, request: Text) -> Bool {
  @begin_question()
  answer = @read_answer(request, is_secret: true)

  // If the console has moved on meanwhile, it could take the answer as a statement.
  if @psql.possible_prompt() != request { return false }
  if answer is some(secret) and keyboard.is_garbled(secret) {
    @say(keyboard.encoding_warning, :warning)
  } else if answer is some(secret) and keystrokes.can_type(secret) and not secret.has('\n') {
    @psql.type_secret(secret)
    return true
  }

  // If the console ignores this, its request is still there, and we ask again.
  @psql.interrupt()
  false
}

fn Station.warn_of_strange_prompt(edit self, line: Str) {
  @say(line, :plain)
  @say("That isn't psql's usual prompt, so nothing will be typed at it.", :warning)
  @say("Ctrl-C interrupts the console, and Ctrl-\\ quits.", :note)
}

// Waits for output, keys or a resize, and takes in what came. Returns whether Ctrl-C was pressed.
fn Station.exchange(edit self, timeout: Duration) -> Bool {
  screen = @screen
  limit = min(timeout, @keyboard.patience() else forever)
  edit console = @psql
  (_, typed, was_resized) = tasks.race(
    () => tasks.limit_waits(limit, () => console.wait()),
    () => Stdin.read(65_536),
    () => screen.wait_for_resize(),
  )

  if tasks.is_canceled() { fail Ended { code: 1 } }
  if was_resized {
    @display.resize(screen.size())
    @psql.resize(screen.size())
  }

  @receive_output()
  now = Clock.monotonic()
  match typed {
    :ok(bytes) => {
      @last_key = now
      @obey(@keyboard.receive(bytes))
    }
    :timed_out | :canceled =>
      @keyboard.patience() is some(wait) and now - @last_key >= wait and @obey(@keyboard.flush())
    :closed | :failed(_) | :malformed => fail Ended { code: 1 }
  }
}

fn Station.receive_output(edit self) {
  for news in @psql.receive() {
    match news {
      :line(line) => @display.print(line)
      :strange_prompt(line) => @warn_of_strange_prompt(line)
      :exited(code) => fail Ended { code }
    }
  }
}

// Returns whether one of the keys is Ctrl-C.
fn Station.obey(edit self, keys: List<Urgent>) -> Bool {
  if keys.has(:quit) { fail Ended { code: 131 } }
  if keys.has(:suspend) {
    write(@display.finish())
    @screen.suspend()
  }

  keys.has(:interrupt)
}

// If the terminal has gone, the next read says so.
fn write(drawing: Str) {
  Stdout.write(drawing)
  _ = Stdout.flush()
}

// The user's terminal and the console's, side by side. Whichever of them we're waiting for, this
// goes on reading both.

import tasks
import terminal { Screen }
import extra/tui { Editor }
import ./display { Display, Tone }
import ./keyboard { Entry, Keyboard, Urgent }
import ./prompts { Prompt }
import ./psql { Psql }

// The failure that ends a session, with the code to exit with.
pub data Ended { code: u8 }

// Some terminals send a paste as plain keys. We take it to be over when none has come for so long.
const paste_pause = 300ms

pub type Station {
  pub psql: Psql,
  screen: Screen,
  display: Display,
  keyboard: Keyboard = Keyboard.new(),
  editor: Editor = Editor.new([]),
  last_key: MonotonicTime,
}

pub fn Station.new(screen: Screen, take psql: Psql) -> Station {
  display = Display.new(screen.size(), terminal.palette(:output))
  Station { psql, screen, display, last_key: Clock.monotonic() }
}

pub fn Station.say(edit self, text: Str, tone: Tone) {
  @display.print(text, tone)
  write(@display.draw(""))
}

// Whether the user has pressed Ctrl-C since the line that we're working on.
pub fn Station.is_interrupted(self) -> Bool { @keyboard.has_interrupt() }

pub fn Station.close(edit self) { write(@display.finish()) }

// Lets the user type or paste a line, after a prompt with this mark.
pub fn Station.read_line(edit self, mark: Char?) -> Entry {
  @psql.forget_lost_connection()
  loop {
    label = Prompt { ..@psql.prompt, mark: mark else @psql.prompt.mark }.text()
    match @keyboard.continue_line(edit @editor) {
      some(:line(text)) => {
        @display.print_entry(label, text)
        return :line(text)
      }
      some(:canceled) => {
        @display.print_entry(label, "{@editor.text()}^C")
        @editor = Editor.new(@editor.history)
        return :canceled
      }
      some(:closed) => return :closed
      none => {
        write(@display.draw(label, @editor))
        _ = @exchange(forever)
      }
    }
  }
}

// Sets the text that the next line starts with.
pub fn Station.offer(edit self, text: Str) { @editor.set_text(text, "") }

pub spec fn Station.has_no_keys(self) -> Bool { @keyboard.is_empty() }

// Removes and returns all that has been typed ahead, including the rest of a paste.
pub fn Station.take_typed_ahead(edit self) -> Text {
  @await_end_of_paste()
  @keyboard.take_text()
}

// Keeps all that has been typed or pasted so far from answering the question that comes next.
pub fn Station.begin_question(edit self) {
  claim if succeeds {
    after Station.await_end_of_paste(_) returned _ { Keyboard.begin_question returned _ }
  }

  claim before Keyboard.begin_question(_) { Station.await_end_of_paste returned _ }

  @await_end_of_paste()
  @keyboard.begin_question()
}

fn Station.await_end_of_paste(edit self) {
  // It has looked for keys, and the last one came at least 300 ms ago.
  claim if succeeds {
    Station.exchange returned _ and last Clock.monotonic returned now and now - @last_key >= 300ms
  }

  loop {
    silence = Clock.monotonic() - @last_key
    _ = @exchange(max(paste_pause - silence, 1ms))

    // Bytes that may yet become a character belong with the keys before them.
    if Clock.monotonic() - @last_key >= paste_pause and @keyboard.patience() is none { return }
  }
}

pub fn Station.put_back(edit self, wrong_answer: Str) { @keyboard.put_back(wrong_answer) }
pub fn Station.has_strays(self) -> Bool { @keyboard.has_strays }

// Returns a line that the user has typed since `begin_question`, or none if they gave up. A
// secret isn't shown, and may be pasted.
pub fn Station.read_answer(edit self, label: Str, is_secret: Bool = false) -> Text? {
  // The answer is a line that starts empty, and that only keys can fill.
  claim if succeeds and result is some(answer) {
    last Keyboard.continue_answer returned some(:line(line)) and line == answer
  }

  claim before Keyboard.continue_answer(_, editor, _) {
    Keyboard.continue_answer called or (editor.text().is_empty() and editor.history.is_empty())
  }

  claim never uses Editor.handle_event except [Keyboard.press]
  claim never uses Editor.set_text except [Keyboard.press]

  var editor = Editor.new([])
  loop {
    match @keyboard.continue_answer(edit editor, takes_paste: is_secret) {
      some(:line(text)) => {
        @display.print_entry(label, if is_secret { "" } else { text })
        return text
      }
      some(:canceled | :closed) => return none
      none => {
        write(if is_secret { @display.draw(label) } else { @display.draw(label, editor) })
        _ = @exchange(forever)
      }
    }
  }
}

pub fn Station.warn_of_strange_prompt(edit self, line: Str) {
  @say(line, :plain)
  @say("That isn't psql's usual prompt, so nothing will be typed at it.", :warning)
  @say("Ctrl-C interrupts the console, and Ctrl-\\ quits.", :note)
}

// Shows the output so far, and waits for more. Returns whether Ctrl-C was pressed.
pub fn Station.await_output(edit self, timeout: Duration) -> Bool {
  write(@display.draw(""))
  @exchange(timeout)
}

// Waits for output, keys or a resize, and takes in what came. Returns whether Ctrl-C was pressed.
fn Station.exchange(edit self, timeout: Duration) -> Bool {
  screen = @screen
  limit = min(timeout, @keyboard.patience() else forever)
  edit console = @psql
  (_, typed, was_resized) = tasks.race(
    () => tasks.limit_waits(limit, () => console.wait()),
    () => Stdin.read(65_536),
    () => screen.wait_for_resize(),
  )

  if tasks.is_canceled() { fail Ended { code: 1 } }
  if was_resized {
    @display.resize(screen.size())
    @psql.resize(screen.size())
  }

  @receive_output()
  now = Clock.monotonic()
  match typed {
    :ok(bytes) => {
      @last_key = now
      @obey(@keyboard.receive(bytes))
    }
    :timed_out | :canceled =>
      @keyboard.patience() is some(wait) and now - @last_key >= wait and @obey(@keyboard.flush())
    :closed | :failed(_) | :malformed => fail Ended { code: 1 }
  }
}

fn Station.receive_output(edit self) {
  for news in @psql.receive() {
    match news {
      :line(line) => @display.print(line)
      :strange_prompt(line) => @warn_of_strange_prompt(line)
      :exited(code) => fail Ended { code }
    }
  }
}

// Returns whether one of the keys is Ctrl-C.
fn Station.obey(edit self, keys: List<Urgent>) -> Bool {
  if keys.has(:quit) { fail Ended { code: 131 } }
  if keys.has(:suspend) {
    write(@display.finish())
    @screen.suspend()
  }

  keys.has(:interrupt)
}

// If the terminal has gone, the next read says so.
fn write(drawing: Str) {
  Stdout.write(drawing)
  _ = Stdout.flush()
}

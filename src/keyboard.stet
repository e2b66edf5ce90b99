// The keys that the user has pressed and that nothing has used yet. They only ever go to one of our
// own line editors, and never straight to the console.

import system
import extra/tui { Editor, Event, InputParser }

// What stands for bytes that aren't UTF-8. The parser puts the same in a paste.
const replacement = '\u{fffd}'

pub const encoding_warning = "This has text that isn't UTF-8."

pub fn is_garbled(text: Str) -> Bool { text.contains("{replacement}") }

// Keys that act at once, whatever else is waiting.
pub type Urgent = interrupt | suspend | quit

pub type Keyboard {
  parser: InputParser = InputParser.new(system.no_limit),
  set_aside: Deque<Event> = Deque(),      // keys that weren't meant for the question being asked
  waiting: Deque<Event> = Deque(),        // the keys after those
  interrupts: Size = 0,                   // how many of them all are Ctrl-C
  pub readonly has_strays: Bool = false,  // whether more of a paste came during a question
  wrong_answers: Text = "",               // those that may yet turn out to be part of a paste
  follows_return: Bool = false,
  // all that came since the last one began
  since_question: ProofOnly<List<Event>> = proof_only([]),
}
  // An older key never gets back among those that can answer.
  claim @waiting.size <= @since_question.size
    and identical(@waiting.items(), @since_question[@since_question.size - @waiting.size..])

// How a line ended. `closed` is Ctrl-D on an empty line.
pub type Entry = line(Text) | canceled | closed

pub fn Keyboard.new() -> Keyboard { Keyboard {} }

// Takes bytes from the terminal, and returns the urgent keys among them.
pub fn Keyboard.receive(edit self, bytes: [u8]) -> List<Urgent> {
  @parser.push(bytes)
  @parse()
}

// How long a lone Esc should wait for the rest of a sequence before `flush` is called.
pub fn Keyboard.patience(self) -> Duration? { @parser.next_timeout() }

pub fn Keyboard.flush(edit self) -> List<Urgent> {
  @parser.flush()
  @parse()
}

fn Keyboard.parse(edit self) -> List<Urgent> {
  var urgent = List<Urgent>()
  while @parser.next() is some(event) {
    // A terminal that doesn't mark its pastes sends them as keys, whose lines may end in CR LF.
    is_line_feed = @parser.last_bytes() == "\n".bytes
    is_repeat = is_line_feed and @follows_return
    @follows_return = @parser.last_bytes() == "\r".bytes
    match event {
      :key(:char('z'), :ctrl) => urgent.push(:suspend)
      :key(:char('\\'), :ctrl) => urgent.push(:quit)
      :unknown(bytes) if bytes.utf8() is none => @add_new(:key(:char(replacement), :plain))

      // The parser has no key for U+0080 to U+009F.
      :unknown(bytes) if bytes is [0xc2, code] => @add_new(:key(:char(Char(code)), :plain))
      _ if is_repeat => {}
      _ if is_line_feed => @add_new(:key(:enter, :plain))
      else => {
        if event is :key(:char('c'), :ctrl) {
          urgent.push(:interrupt)
          @interrupts += 1
        }

        @add_new(event)
      }
    }
  }

  urgent
}

fn Keyboard.add_new(edit self, event: Event) {
  @waiting.push_back(event)
  @since_question = proof_only(@since_question + [event])
}

// Whether this is the key that was last taken out of line, and it came after `begin_question`.
pub spec fn Keyboard.has_taken_new(self, event: Event) -> Bool {
  @since_question.get(@since_question.size - @waiting.size - 1) is some(taken)
    and identical(taken, event)
}

// Gives the waiting keys to the editor until its line ends. Returns none if they run out first.
pub fn Keyboard.continue_line(edit self, edit editor: Editor) -> Entry? {
  while (@set_aside.pop_front() else @waiting.pop_front()) is some(event) {
    if @press(edit editor, event) is some(entry) { return entry }
  }

  none
}

pub spec fn Keyboard.is_empty(self) -> Bool { @set_aside.is_empty() and @waiting.is_empty() }

pub fn Keyboard.has_interrupt(self) -> Bool { @interrupts > 0 }

// Keeps the keys so far from answering a question. They stay in line for the next statement.
pub fn Keyboard.begin_question(edit self) {
  claim @waiting.is_empty() and @set_aside.size == old @set_aside.size + old @waiting.size
  claim @since_question.is_empty()

  while @waiting.pop_front() is some(event) { @set_aside.push_back(event) }
  @since_question = proof_only([])
  @wrong_answers.clear()
}

// Like `continue_line`, for the keys that were pressed since `begin_question`.
pub fn Keyboard.continue_answer(edit self, edit editor: Editor, takes_paste: Bool) -> Entry? {
  // What was set aside can't make an answer.
  claim if old @waiting.is_empty() { result is none and identical(editor, old editor) }
  claim @set_aside.size >= old @set_aside.size
  claim if result is some(entry) { last Keyboard.press returned some(entry) }

  while @waiting.pop_front() is some(event) {
    if event is :paste(_) and not takes_paste {
      @set_aside.push_back(event)
      @has_strays = true
    } else if @press(edit editor, event) is some(entry) {
      return entry
    }
  }

  none
}

// Deals with a line that didn't answer a question. It's either a typing mistake, or part of a slow
// paste that we had thought was over, which has to stay with the rest.
pub fn Keyboard.put_back(edit self, line: Str) {
  @wrong_answers.add("{line}\n")
  may_end_statement = line.has(';') or line.has('\\')
  if not may_end_statement and @set_aside.is_empty() and @waiting.is_empty() { return }
  @set_aside.push_back(:paste(replace(edit @wrong_answers, "")))
  @has_strays = true
}

// Removes all the keys, and returns the text that they would have typed.
pub fn Keyboard.take_text(edit self) -> Text {
  var text = "", editor = Editor.new([])
  while @continue_line(edit editor) is some(entry) {
    if entry is :line(line) { text.add("{line}\n") }
  }

  @has_strays = false
  text + editor.text()
}

fn Keyboard.press(edit self, edit editor: Editor, event: Event) -> Entry? {
  match event {
    :key(:enter, :plain) => return :line(editor.submit())
    :key(:char('c'), :ctrl) => {
      @interrupts -= 1
      return :canceled
    }
    :key(:char('d'), :ctrl) if editor.text().is_empty() => return :closed
    :key(:tab, :plain) => _ = editor.handle_event(:paste("\t"))
    else => _ = editor.handle_event(event)
  }

  none
}

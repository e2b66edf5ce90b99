// Keeps track of the console: what we last typed, and what its output has shown since.

import ./connection { Status, Watch }
import ./habits { Habit }
import ./prompts { Prompt }
import ./pty { Pty }
import ./seals { Seal, SealedPrompt }

const unconnected = Prompt { database: "", mark: '!', transaction: :unknown, sign: '>' }

pub type Psql {
  pty: Pty,
  seal: Seal,
  watch: Watch = Watch.new(unconnected),
  pub readonly prompt: Prompt = unconnected,  // the latest at which it was ready for a statement
  pub readonly reply: Prompt? = none,         // the prompt that has come since we last typed
  last_output: MonotonicTime,
  echo: Text? = none,            // the line that we typed, which a remote terminal may send back
  captured: List<Text>? = none,  // its lines, while they aren't being shown
}

// What the console has done that the user should hear of.
pub type News = line(Text) | strange_prompt(Text) | exited(code: u8)

pub fn Psql.new(take pty: Pty, shows_server: Bool) -> Psql {
  Psql { pty, seal: Seal.new(shows_server), last_output: Clock.monotonic() }
}

// Whether the connection has been lost since `forget_lost_connection`, even if there's a new one.
pub fn Psql.has_lost_connection(self) -> Bool { @watch.has_lost_connection }

pub fn Psql.forget_lost_connection(edit self) { @watch.forget_lost_connection() }
pub fn Psql.silence(self) -> Duration { Clock.monotonic() - @last_output }
pub fn Psql.possible_prompt(self) -> Text { @pty.possible_prompt() }

// Whether to call `seal_prompts` before the next statement. An inactive \if would ignore it.
pub fn Psql.is_due_for_seal(self) -> Bool { not @seal.is_intact() and @prompt.mark != '@' }

// Whether to call `seal_prompts` now, at this unfinished line.
pub fn Psql.is_unsealed_prompt(self, line: Str) -> Bool {
  @seal.is_missing() and prompts.parse(line) is some(own) and own.is_ready()
}

// Stops expecting a sealed prompt, unless one has come already.
pub fn Psql.give_up_on_seal(edit self) {
  if @reply is none { @seal.mark_missing() }
}

// No prompt that's already on its way counts as a reply after this. It's safe at what only looks
// like a prompt, since psql then reads it at its next real one.
pub fn Psql.seal_prompts(edit self) { @type_line(@seal.next_command()) }

pub fn Psql.begin_statement(edit self, habit: Habit) {
  @watch.begin_statement(may_switch: habit is :connects)
  if habit.may_prompt { @seal.doubt() }
}

pub fn Psql.type_line(edit self, line: Str) {
  @reply = none
  @pty.type_line(line, @seal.shows_no_editor())
  @echo = line
}

// Answers the request that's on the unfinished line.
pub fn Psql.type_secret(edit self, secret: Str) {
  @pty.forget_prompt()
  @type_line(secret)
}

pub fn Psql.interrupt(edit self) {
  @pty.interrupt()

  // The interrupt may bring a prompt of its own.
  @last_output = Clock.monotonic()
  @seal.doubt()
}

// Has it drop the statement that it's gathering, and reply with a new prompt.
pub fn Psql.drop_unfinished(edit self) {
  @reply = none
  @interrupt()
}

pub fn Psql.resize(edit self, size: (Int, Int)) {
  @pty.resize(size)
  @seal.doubt()  // libedit may draw its prompt again.
}

// Keeps its lines out of the news, until `end_capture` returns them.
pub fn Psql.begin_capture(edit self) { @captured = [] }

pub fn Psql.end_capture(edit self) -> List<Text> {
  @captured.take() else panic("a capture has begun")
}

// Waits until there's something to receive, or the task is canceled.
pub fn Psql.wait(edit self) { @pty.wait() }

// Takes in all the output that has come.
pub fn Psql.receive(edit self) -> List<News> {
  var news = List<News>()
  while @pty.next(edit @seal) is some(event) {
    @last_output = Clock.monotonic()
    match event {
      :output(pieces) => for piece in pieces {
        match piece {
          :line(line) => @receive_line(line, edit news)
          :prompt(sealed) => @receive_prompt(sealed, edit news)
        }
      }
      :exited(last_line, code) => {
        for line in @captured.take() else [] { news.push(:line(line)) }
        if not last_line.is_blank() { news.push(:line(last_line)) }
        news.push(:exited(code))
      }
    }
  }

  news
}

fn Psql.receive_prompt(edit self, sealed: SealedPrompt, edit news: List<News>) {
  prompt = prompts.parse(sealed.text) else return news.push(:strange_prompt(sealed.text))
  status = Status { prompt, process_id: sealed.process_id, has_succeeded: sealed.has_succeeded }
  @watch.see_prompt(status)
  if prompt.is_ready() { @prompt = prompt }
  if not sealed.is_current { return }
  @reply = prompt
  @seal.acknowledge()
}

fn Psql.receive_line(edit self, line: Text, edit news: List<News>) {
  // With its echo off, a line editor still ends the line.
  is_from_editor = line.is_empty() and not @seal.shows_no_editor()
  if @echo.take() is some(typed) and (line == typed or is_from_editor) { return }
  if @seal.is_clutter(line) { return }
  @watch.see_line(line)
  if edit @captured is some(lines) { lines.push(line) } else { news.push(:line(line)) }
}

// Reads the packets from one source, which is a named pipe, a file or standard input.
import cli
import io
import tasks
import ./archive { Archive }
import ./packets { Arrival, Splitter }

pub type Source {
  pub readonly name: Text,
  path: Path? = none,
  // Opening a named pipe lets in a writer that's waiting, and only that handle sees it leave.
  pipe: io.File? = none,
  reservation: io.File? = none,
}

pub data PipeTaken { name: Text }

pub PipeTaken is Shown {
  fn text(self) -> LogLine { "{@name}: another recorder is reading this pipe" }
}

// Fails if another recorder has the pipe, since each of them would get scraps of the packets.
pub fn Source.open(operand: cli.FileOrDash, archive: Archive) -> Source {
  path = operand.path() else return Source { name: "-" }
  file = io.open(path)
  if not is_named_pipe(path) { return Source { name: operand.text(), path } }
  reservation = archive.reserve_pipe(file.stat()) else fail PipeTaken { name: operand.text() }
  Source { name: operand.text(), path, pipe: file, reservation }
}

// A shell's <(command) is a pipe too, but it has no name by which another writer could come.
fn is_named_pipe(path: Path) -> Bool {
  if io.stat(path)?.kind != :pipe { return false }
  real = io.real_path(path) catch io.Error { reason: :missing, .. } { return false }
  not real.contains("pipe:[")
}

// Passes on what arrives, until the source ends, `deliver` returns false or the task is canceled.
// With `follows`, a named pipe doesn't end when its writers leave, but waits for the next.
pub fn Source.read(edit self, follows: Bool, deliver: fn(take List<Arrival>) -> Bool) {
  loop {
    var reader = @reader(), splitter = Splitter.new()
    while next_chunk(edit reader) is some(chunk) {
      if not deliver(splitter.add(chunk)) { return }
    }

    is_stopping = tasks.is_canceled()
    var last: List<Arrival> = if is_stopping { splitter.add(last_words(edit reader)) } else { [] }
    if splitter.finish() is some(arrival) { last.push(arrival) }

    // This comes before `deliver`, which may wait.
    if follows and not is_stopping { @await_next_writer() } else { @close() }
    if not deliver(last) or @pipe is none { return }
  }
}

// The old handle is closed last, so that no writer finds the pipe without a reader.
fn Source.await_next_writer(edit self) {
  if @path is some(path) and is_named_pipe(path) { @pipe = io.open(path) } else { @close() }
}

// A pipe that's open takes packets even if nobody will read them. Once it's closed, its writers
// wait for the next recorder, or get an error.
fn Source.close(edit self) {
  @pipe = none
  @reservation = none
}

fn Source.reader(self) -> io.Reader {
  if @pipe is some(pipe) { pipe.reader() } else { io.reader_or_stdin(@path) }
}

// Returns none at the end, or once the task is canceled.
fn next_chunk(edit reader: io.Reader) -> List<u8>? {
  if tasks.is_canceled() { return none }
  reader.next() catch io.Error { reason: :canceled, .. } { none }
}

// Linux lets a pipe hold this much, and a read takes at least a page of it, if there's that much.
const pipe_capacity = 1 << 20
const page_size = 4096

// Returns what's still in the pipe when the recorder is stopped, which its writer takes for sent.
// On a busy machine a time limit can run out while the pipe is still full. So this makes many short
// tries, and only counts those that found little, which also ends a writer's trickle.
fn last_words(edit reader: io.Reader) -> List<u8> {
  var quiet_tries = 0
  while quiet_tries < 10 {
    had = reader.buffered().size
    is_done = tasks.uncanceled(10ms, () => {
      _ = reader.fill(pipe_capacity) catch io.Error { reason: :busy | :canceled, .. } {
        return false
      }

      true
    })

    if is_done { break }
    if reader.buffered().size - had < page_size { quiet_tries += 1 }
  }

  copy reader.buffered()
}

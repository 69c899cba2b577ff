// Reads the packets from one source, which is a named pipe, a file or standard input.
import cli
import io
import tasks
import unix { FileInfo }
import ./archive { Archive }
import ./intake { Ending }
import ./packets { Arrival }
import ./reservations { Reservation }

pub type Source {
  pub readonly name: Text,
  pub readonly path: Path? = none,
  // Opening a named pipe lets in a writer that's waiting, and only that handle sees it leave.
  pipe: io.File? = none,
  reservation: Reservation? = none,
}

pub fn is_descriptor(name: Str) -> Bool {
  name is "-" | "/dev/stdin" or name.starts_with("/dev/fd/") or name.starts_with("/proc/self/fd/")
}

// Checks a source, and reserves it if it's a named pipe, which it doesn't open.
pub fn Source.prepare(operand: cli.FileOrDash, archive: Archive) -> Source {
  var source = Source { name: operand.text(), path: operand.path() }
  if source.path is some(path) {
    if FileInfo.check_access(path, :read) is :failed(reason) { fail io.error(path, reason) }
    found = io.stat(path) else fail io.error(path, :missing)
    if source.is_named_pipe(path, found) {
      source.reserve(found, archive)
    } else {
      _ = io.open(path)
    }
  } else if io.stat("/dev/stdin") is some(found) and source.is_named_pipe("/dev/stdin", found) {
    source.reserve(found, archive)
  }

  source
}

pub fn Source.has_named_pipe(self) -> Bool { @reservation is not none }

fn Source.reserve(edit self, pipe: io.Stat, archive: Archive, wait: Duration = 0s) {
  if @reservation is some(held) and held.is_for(pipe) { return }
  @reservation = none
  @reservation = reservations.reserve(archive, @name, pipe, wait)
}

// A shell's <(command) is a pipe too, but it has no name by which another writer could come.
fn Source.is_named_pipe(self, path: Path, found: io.Stat) -> Bool {
  if found.kind != :pipe { return false }
  real = io.real_path(path) catch e {
    if e.reason is :missing { return not is_descriptor(@name) }  // It may be about to be made anew.
    if e.reason is :denied { return true }  // It was handed over from a folder that's closed to us.
    fail e
  }

  not real.contains("pipe:[")
}

// How often a recorder that's waiting looks whether its pipe has been made anew.
const check_interval = 1s

// Passes on what arrives, until the source ends, `deliver` returns false or the task is canceled.
// With `follows`, a named pipe doesn't end when its writers leave, but waits for the next.
pub fn Source.read(
  edit self,
  archive: Archive,
  follows: Bool,
  deliver: fn(take List<Arrival>) -> Bool,
) {
  is_named = @path is not none and @reservation is not none
  if is_named and not @listen(archive) and not @await_new_pipe(archive) { return }
  loop {
    var reader = @reader()
    interval: Duration? = if @pipe is none { none } else { check_interval }
    Ending { last, is_at_end } =
      intake.read(edit reader, interval, () => @is_replaced(), deliver) else return

    // This comes before `deliver`, which may wait.
    goes_on = @pipe is not none and (follows or not is_at_end) and not tasks.is_canceled()
    if not goes_on or not @reopen() { @close() }
    if not deliver(last) or not goes_on { return }
    if @reservation is none and not @await_new_pipe(archive) { return }
  }
}

// Whether the pipe's name now leads to something else, so that no new writer can reach it.
fn Source.is_replaced(self) -> Bool {
  @pipe is some(pipe)
    and @path is some(path)
    and io.stat(path) is some(named)
    and not named.is_same_file(pipe.stat())
}

// Gets ready for the pipe's next writer, or returns false if the pipe has lost its name. The old
// handle is closed last, so that no writer finds the pipe without a reader.
fn Source.reopen(edit self) -> Bool {
  if @is_replaced() { return false }  // Opening a new pipe would let its writer in.
  again = @open_by_name() else return false

  // If it has been replaced since, the new pipe's writer is in, so that one has to be kept.
  if @pipe is some(old) and not again.stat().is_same_file(old.stat()) { @reservation = none }
  @pipe = again
  true
}

// Returns false if the task is canceled first.
fn Source.await_new_pipe(edit self, archive: Archive) -> Bool {
  Log.line("seismic: {@name}: the pipe is gone, so waiting for a new one by that name")
  loop {
    if @listen(archive) { return true }
    if tasks.sleep(check_interval) != :woke { return false }
  }
}

// Gets a pipe open and reserved, or returns false if none has the name. Reserving can fail, so it's
// done before the writer is let in, and only done again if that turns out to be another pipe.
fn Source.listen(edit self, archive: Archive) -> Bool {
  if @pipe is none and @look_up() is some(found) {
    @reserve(found, archive, wait: check_interval)
    @pipe = @open_by_name()
  }

  if @pipe is some(pipe) { @reserve(pipe.stat(), archive, wait: check_interval) } else { @close() }
  @pipe is not none
}

fn Source.look_up(self) -> io.Stat? {
  path = try @path
  found = try io.stat(path)
  if @is_named_pipe(path, found) { found } else { none }
}

fn Source.open_by_name(self) -> io.File? {
  _ = try @look_up()
  opened = io.open(try @path) catch io.Error { reason: :missing, .. } { return none }
  if opened.stat().kind == :pipe { opened } else { none }
}

// A pipe that's open takes packets even if nobody will read them. Once it's closed, its writers
// wait for the next recorder, or get an error.
fn Source.close(edit self) {
  @pipe = none
  @reservation = none
}

fn Source.reader(self) -> io.Reader {
  if @pipe is some(pipe) { pipe.reader() } else { io.reader_or_stdin(@path) }
}

// Follows a named pipe from one writer to the next, and to any new pipe that takes its name.
//
// The order of these steps keeps a station from being let in and then not heard:
//
// 1. A pipe is reserved before it's opened, since reserving can fail, and opening lets a station
//    in.
// 2. When its writers leave, it's opened again before the old handle is closed, so that the next
//    writer never finds it without a reader.
// 3. Once the recorder is done with it, it's closed before anything that may wait, since a pipe
//    that's open takes packets even if nobody will read them. Its reservation goes after that.
import io
import tasks
import ./archive { Archive }
import ./intake { Ending }
import ./packets { Arrival }
import ./reservations { Reservation }

pub type NamedPipe { name: Text, pub readonly path: Path, state: State }

// Only the handle that let a writer in sees it leave, so that's the one that's kept and read.
type State =
  | reserved(Reservation)       // Its stations are waiting.
  | open(io.File, Reservation)  // It's being read.
  | unreserved(io.File)         // It took the name just as that was opened, and its station is in.
  | closed                      // The name has lost its pipe, or the recorder is done with it.

// A shell's <(command) is a pipe too, but it has no name by which another writer could come.
pub fn is_named_pipe(name: Str, path: Path, found: io.Stat) -> Bool {
  if found.kind != :pipe { return false }
  real = io.real_path(path) catch e {
    if e.reason is :missing { return not is_descriptor(name) }  // It may be about to be made anew.
    if e.reason is :denied { return true }  // It was handed over from a folder that's closed to us.
    fail e
  }

  not real.contains("pipe:[")
}

// Whether a source's name stands for something that was open before the recorder ran.
pub fn is_descriptor(name: Str) -> Bool {
  name is "-" | "/dev/stdin" or name.starts_with("/dev/fd/") or name.starts_with("/proc/self/fd/")
}

pub fn NamedPipe.new(name: Str, path: Path, take reservation: Reservation) -> NamedPipe {
  NamedPipe { name, path, state: :reserved(reservation) }
}

// How often a recorder that's waiting looks whether its pipe has been made anew.
const check_interval = 1s

// With `follows`, it doesn't end when its writers leave, but waits for the next.
pub fn NamedPipe.read(
  edit self,
  archive: Archive,
  follows: Bool,
  deliver: fn(take List<Arrival>) -> Bool,
) {
  if not @connect(archive) { @await_new_pipe(archive) }
  while @state is :open(file, _) {
    var reader = file.reader()
    Ending { last, is_at_end } =
      intake.read(edit reader, check_interval, () => @is_replaced(), deliver) else return

    goes_on = (follows or not is_at_end) and not tasks.is_canceled()
    if goes_on { @reopen() } else { @close() }
    if not deliver(last) or not goes_on { return }
    if @state is not :open(_, _) { @await_new_pipe(archive) }
  }
}

// Gets ready for the pipe's next writer, unless the pipe has lost its name.
fn NamedPipe.reopen(edit self) {
  if @is_replaced() { return @close() }  // Opening a new pipe would let its writer in unreserved.
  @open()
}

// Whether the pipe's name now leads to something else, so that no new writer can reach it.
fn NamedPipe.is_replaced(self) -> Bool {
  @state is :open(file, _) and io.stat(@path) is some(named) and not named.is_same_file(file.stat())
}

// Leaves the pipe open, or else closed if the task is canceled first.
fn NamedPipe.await_new_pipe(edit self, archive: Archive) {
  Log.line("seismic: {@name}: the pipe is gone, so waiting for a new one by that name")
  while not @connect(archive) {
    if tasks.sleep(check_interval) != :woke { return }
  }
}

// Leaves the pipe that has the name open and reserved. If none has it, this leaves it closed, and
// returns false.
fn NamedPipe.connect(edit self, archive: Archive) -> Bool {
  if @state is :reserved(_) | :closed { @reserve_by_name(archive) }
  if @state is :reserved(_) { @open() }
  if @state is :unreserved(file) {
    held = reservations.reserve(archive, @name, file.stat(), wait: check_interval)
    if take replace(edit @state, :closed) is :unreserved(same) { @state = :open(same, held) }
  }

  @state is :open(_, _)
}

fn NamedPipe.reserve_by_name(edit self, archive: Archive) {
  found = @look_up() else return @close()
  if @state is :reserved(held) and held.is_for(found) { return }
  @close()  // Another source's new pipe may need this reservation. See `Reservation`.
  @state = :reserved(reservations.reserve(archive, @name, found, wait: check_interval))
}

// Opens the pipe that has the name. It's kept even if it isn't the one that was reserved, since its
// writer is now in.
fn NamedPipe.open(edit self) {
  file = @open_by_name() else return @close()
  @state = match take replace(edit @state, :closed) {
    :reserved(held) | :open(_, held) => State.of_opened(file, held)
    :unreserved(_) | :closed => :unreserved(file)
  }
}

fn State.of_opened(take file: io.File, take held: Reservation) -> State {
  if held.is_for(file.stat()) { :open(file, held) } else { :unreserved(file) }
}

// After this, its writers wait for the next recorder, or get an error.
fn NamedPipe.close(edit self) { @state = :closed }

fn NamedPipe.look_up(self) -> io.Stat? {
  found = try io.stat(@path)
  if is_named_pipe(@name, @path, found) { found } else { none }
}

fn NamedPipe.open_by_name(self) -> io.File? {
  _ = try @look_up()
  opened = io.open(@path) catch io.Error { reason: :missing, .. } { return none }
  if opened.stat().kind == :pipe { opened } else { none }
}

// One source of packets, which is a named pipe, a file or standard input.
import cli
import io
import unix { FileInfo }
import ./archive { Archive }
import ./intake
import ./named_pipes { NamedPipe, is_named_pipe }
import ./packets { Arrival }
import ./reservations { Reservation }

pub type Source { pub readonly name: Text, kind: Kind }

// All but a `named_pipe` are read just once, to their first end, and are then `finished`.
type Kind =
  | named_pipe(NamedPipe)
  | file(Path)  // This may also be a pipe that has no name.
  | stdin
  | stdin_pipe(Reservation)  // The shell opened a named pipe for it.
  | finished

// Checks a source, and reserves it if it's a named pipe, which it doesn't open.
pub fn Source.prepare(operand: cli.FileOrDash, archive: Archive) -> Source {
  name = operand.text()
  path = operand.path() else return Source { name, kind: prepare_stdin(name, archive) }
  Source { name, kind: prepare_path(name, path, archive) }
}

fn prepare_stdin(name: Str, archive: Archive) -> Kind {
  found = io.stat("/dev/stdin") else return :stdin
  if not is_named_pipe(name, "/dev/stdin", found) { return :stdin }
  :stdin_pipe(reservations.reserve(archive, name, found))
}

fn prepare_path(name: Str, path: Path, archive: Archive) -> Kind {
  if FileInfo.check_access(path, :read) is :failed(reason) { fail io.error(path, reason) }
  found = io.stat(path) else fail io.error(path, :missing)
  if is_named_pipe(name, path, found) {
    return :named_pipe(NamedPipe.new(name, path, reservations.reserve(archive, name, found)))
  }

  _ = io.open(path)
  :file(path)
}

pub fn Source.has_named_pipe(self) -> Bool { @kind is :named_pipe(_) | :stdin_pipe(_) }

pub fn Source.path(self) -> Path? {
  match @kind {
    :named_pipe(pipe) => pipe.path
    :file(path) => path
    :stdin | :stdin_pipe(_) | :finished => none
  }
}

// Passes on what arrives, until the source ends, `deliver` returns false or the task is canceled.
// With `follows`, a named pipe doesn't end when its writers leave, but waits for the next.
pub fn Source.read(
  edit self,
  archive: Archive,
  follows: Bool,
  deliver: fn(take List<Arrival>) -> Bool,
) {
  match edit @kind {
    :named_pipe(pipe) => pipe.read(archive, follows, deliver)
    :file(_) | :stdin | :stdin_pipe(_) => @read_once(deliver)
    :finished => {}
  }
}

fn Source.read_once(edit self, deliver: fn(take List<Arrival>) -> Bool) {
  var reader = io.reader_or_stdin(@path())
  ending = intake.read(edit reader, check_interval: none, is_gone: () => false, deliver) else return
  @kind = :finished  // This frees any reservation before `deliver`, which may wait.
  _ = deliver(ending.last)
}

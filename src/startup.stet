// Gets a recorder's sources ready, so that a start that fails costs no station its packet.
import cli
import io
import tasks
import ./archive { Archive }
import ./named_pipes { is_descriptor }
import ./recorder
import ./reservations { PipeTaken }
import ./sources { Source }

// Finds whatever would stop the recorder from starting, and reserves the named pipes. It opens none
// of them, so if it fails, their stations are still waiting. Any that the shell has let in are
// heard out first.
pub fn prepare(operands: [cli.FileOrDash], archive: Archive) -> List<Source> {
  check_and_reserve(operands, archive) catch e {
    record_inherited(operands, archive) catch cause { Log.line("seismic: {cause}") }
    fail e
  }
}

// Filing a batch has five files open at most, and looking up a pipe meanwhile takes a few more.
const working_files = 8

fn check_and_reserve(operands: [cli.FileOrDash], archive: Archive) -> List<Source> {
  // A pipe may only seem to be taken, if it was made anew just now. See `Reservation`.
  prepared = prepare_each(operands, archive) catch PipeTaken { .. } {
    prepare_each(operands, archive)
  }

  // These faults would otherwise only show once the stations had been let in.
  if prepared.any(source => source.has_named_pipe()) {
    for source in prepared {
      if source.path() is some(path) and io.stat(path)?.kind == :folder {
        fail io.error(path, :is_folder)
      }
    }

    reservations.check_can_open(archive, prepared.size + working_files)
  }

  prepared
}

fn prepare_each(operands: [cli.FileOrDash], archive: Archive) -> List<Source> {
  operands.map(operand => Source.prepare(operand, archive))
}

// How long a recorder that can't start gives the stations that its shell has let in.
const last_call = 3s

// A named pipe that the shell has opened, as in `- < pipe`, can't be left for the next recorder. So
// this files what comes from those of them that it can prepare.
fn record_inherited(operands: [cli.FileOrDash], archive: Archive) {
  var inherited = operands.filter_map(operand => {
    if not is_descriptor(operand.text()) { return none }
    source = Source.prepare(operand, archive) catch _ { return none }
    if source.has_named_pipe() { source } else { none }
  })

  _ = tasks.cancel_when(
    () => recorder.record(archive, edit inherited, follows: false),
    () => { _ = tasks.sleep(last_call) },
  )
}

// Takes in the packets from a pipe, a file or standard input that's already open.
import io
import tasks
import ./packets { Arrival, Splitter }

// `last` hasn't been delivered, since that may wait, and a pipe has to be closed or reopened first.
// `is_at_end` is false if the source may have had more to come.
pub data Ending { last: List<Arrival>, is_at_end: Bool }

// Delivers what arrives, until the source ends or the task is canceled. With a `check_interval`, it
// also asks `is_gone` after each silence of that length. Returns none if there's nothing left to
// do, because `deliver` returned false or a file was left unfinished.
pub fn read(
  edit reader: io.Reader,
  check_interval: Duration?,
  is_gone: fn() -> Bool fails io.Error,
  deliver: fn(take List<Arrival>) -> Bool,
) -> Ending? {
  var splitter = Splitter.new(), is_at_end = false
  while not is_at_end and not tasks.is_canceled() {
    match next_chunk(edit reader, check_interval) {
      :chunk(bytes) => if not deliver(splitter.add(bytes)) { return none }
      :end => is_at_end = true
      :silence => if is_gone() { break }
    }
  }

  // A file keeps what hasn't been read, along with the line that the stop fell in.
  if not is_at_end and reader.size() is not none { return none }

  var last = List<Arrival>()
  if not is_at_end or tasks.is_canceled() { last = splitter.add(last_words(edit reader)) }
  if splitter.finish() is some(arrival) { last.push(arrival) }
  Ending { last, is_at_end }
}

type Heard = chunk(bytes: List<u8>) | silence | end

// Silence is a wait that was canceled, or that reached its limit.
fn next_chunk(edit reader: io.Reader, limit: Duration?) -> Heard {
  next = tasks.limit_waits(limit else forever, () => reader.next()) catch e {
    if e.reason is :canceled or (e.reason is :busy and limit is not none) { return :silence }
    fail e
  }

  if next is some(bytes) { :chunk(bytes) } else { :end }
}

// Linux lets a pipe hold this much, and a read takes at least a page of it, if there's that much.
const pipe_capacity = 1 << 20
const page_size = 4096

// Returns what's still in the pipe when the recorder leaves it, which its writer takes for sent.
// On a busy machine a time limit can run out while the pipe is still full. So this makes many short
// tries, and only counts those that found little, which also ends a writer's trickle.
fn last_words(edit reader: io.Reader) -> List<u8> {
  var quiet_tries = 0
  while quiet_tries < 10 {
    had = reader.buffered().size
    is_done = tasks.uncanceled(10ms, () => {
      _ = reader.fill(pipe_capacity) catch io.Error { reason: :busy | :canceled, .. } {
        return false
      }

      true
    })

    if is_done { break }
    if reader.buffered().size - had < page_size { quiet_tries += 1 }
  }

  copy reader.buffered()
}

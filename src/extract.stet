// Prints a window of one channel as CSV, with a row for every tick.
import io
import ./archive { Archive }
import ./channels { Channel }
import ./grid { Rate, Span }
import ./piece_reader
import ./slots { Slot }

// Returns what a slot's value is printed as. A missing one isn't left blank, since spreadsheets and
// awk take a blank for 0.
pub fn value_text(slot: Slot) -> Text {
  claim if slot is :held(reading) { result == "{reading.value}" } else { result == "NaN" }

  match slot {
    :held(reading) => "{reading.value}"
    :missing | :damaged => "NaN"
  }
}

// Returns the columns that say where a sample came from: its revision, shift and packet.
pub fn details_text(slot: Slot) -> Text {
  reading = slot.reading() else return ",,"
  "{reading.revision},{reading.shift},{reading.packet.hex(6)}"
}

// `second_text` is kept from one row to the next, since most rows share it.
type Rows { rate: Rate, has_details: Bool, next_tick: Int, second_text: Text, text: Text = "" }

fn Rows.push(edit self, slot: Slot, add: fn([u8]) fails io.Error) {
  if @next_tick % @rate == 0 { @second_text = grid.second_text(@next_tick / @rate) }
  @text.clear()
  @text.add(@second_text)
  grid.add_fraction(edit @text, @next_tick, @rate)
  @text.add(",{value_text(slot)}")
  if @has_details { @text.add(",{details_text(slot)}") }
  @text.push('\n')
  add(@text)
  @next_tick += 1
}

// Damaged slots are printed as missing, and counted in `damaged` along with damaged records.
pub fn print(
  archive: Archive,
  channel: Channel,
  window: Span,
  has_details: Bool,
  is_raw: Bool,
  edit damaged: Int,
  add: fn([u8]) fails io.Error,
) {
  add(if has_details { "time,value,revision,shift_ns,packet\n" } else { "time,value\n" })
  second_text = grid.second_text(window.start.floor_div(channel.rate))
  var rows = Rows { rate: channel.rate, has_details, next_tick: window.start, second_text }
  piece_reader.each_piece(archive, channel, window, is_raw, piece => {
    run = piece.shown()
    while rows.next_tick < run.start { rows.push(:missing, add) }
    for tick in run.start..run.end() {
      slot = run.slot_at(tick)
      rows.push(slot, add)
      if slot is :damaged { damaged += 1 }
    }

    damaged += piece.damaged_records
  })

  while rows.next_tick < window.end { rows.push(:missing, add) }
}

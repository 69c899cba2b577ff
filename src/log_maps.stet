// Maps of where a log has the records for each part of a window, so that a query needn't read the
// whole log for every part. A log can be in any order, and on a scattered one, neither of these two
// would do for the other's job:
//
// - An `Index` is exact, so it grows with the records, and has them read one by one. It's for the
//   queries that heed a withdrawal, which need the records of each small piece in turn.
// - An `Outline` is rough, so it stays small, but has other parts' records read along with the ones
//   that are wanted. It's for listing the losers, which takes them about a million at a time.
import io
import ./batches { Outranked }
import ./grid { Span }
import ./outranked_log { each_record, record_size }

// Some of a log's records, by their offsets.
data Extent { start: Int, end: Int }

// Lengthens the last extent instead, if it ends less than `reach` bytes before this one.
fn add_extent(edit extents: List<Extent>, extent: Extent, reach: Int) {
  if edit extents.last() is some(last) and extent.start < last.end + reach {
    last.end = extent.end
  } else {
    extents.push(extent)
  }
}

// Passes on each record of these extents, and returns how many are damaged.
fn read_extents(log: io.File, extents: [Extent], visit: fn(Outranked)) -> Int {
  var damaged = 0
  for extent in extents {
    reader = log.reader(extent.start, extent.end - extent.start)
    damaged += each_record(reader, (_, one) => visit(one))
  }

  damaged
}

// A window that's cut into parts, and how much of a log has been mapped for it. Records are only
// ever added, and a recovery's copy keeps their offsets, so a map stays true from one turn at the
// lock to the next.
type Scan {
  window: Span,
  ticks_per_part: Int,
  size: Int = 0,          // in bytes, of whole records
  is_torn: Bool = false,  // whether part of a record came after them
}

fn Scan.part_of(self, tick: Int) -> Int { (tick - @window.start) / @ticks_per_part }

fn Scan.span_of(self, first: Int, last: Int) -> Span {
  end = min(@window.start + (last + 1) * @ticks_per_part, @window.end)
  Span { start: @window.start + first * @ticks_per_part, end }
}

// Goes through the records that are new since the last call. It passes on the part and the place of
// each that's in the window, and adds all that are damaged to `damaged`.
fn Scan.catch_up(edit self, log: io.File, edit damaged: Int, add: fn(Int, Extent)) {
  size = log.size()
  end = size / record_size * record_size
  if end < @size { fail log.error(:changed) }
  if end == @size and @is_torn { return }  // That one has been counted.
  damaged += each_record(log.reader(@size, size - @size), (offset, one) => {
    if @window.start <= one.tick < @window.end {
      add(@part_of(one.tick), Extent { start: offset, end: offset + record_size })
    }
  })

  @size = end
  @is_torn = size > end
}

// Its parts are a query's pieces.
pub type Index { scan: Scan, extents: Map<Int, List<Extent>> = Map() }

pub fn Index.new(window: Span, ticks_per_piece: Int) -> Index {
  Index { scan: Scan { window, ticks_per_part: ticks_per_piece } }
}

// Returns the records of the piece that begins at this tick. Adds the damaged ones that it hadn't
// met, anywhere in the log, to `damaged`.
pub fn Index.read(edit self, log: io.File, start: Int, edit damaged: Int) -> List<Outranked> {
  require (start - @scan.window.start) % @scan.ticks_per_part == 0

  @scan.catch_up(log, edit damaged, (piece, record) => {
    add_extent(edit @extents.get_or_insert(piece, []), record, reach: record_size)
  })

  extents = @extents.get(@scan.part_of(start)) else return []
  var found = List<Outranked>()
  if read_extents(log, extents, one => found.push(one)) > 0 { fail log.error(:changed) }
  found
}

// An outline's parts are *stretches* of this length.
pub const ticks_per_stretch = 1 << 20

// Part of a log, and the first and the last stretch that it has records for.
data Section { extent: Extent, first: Int, last: Int }

// A section is only ended once it has this many bytes, so that a log in no order at all has a small
// outline, and isn't read a record at a time.
const min_section_size = 64 * record_size

fn add_to_sections(edit sections: List<Section>, stretch: Int, record: Extent) {
  if edit sections.last() is some(section)
      and (record.start < section.extent.start + min_section_size
        or (record.start == section.extent.end and section.first == stretch == section.last)) {
    section.extent.end = record.end
    section.first = min(section.first, stretch)
    section.last = max(section.last, stretch)
  } else {
    sections.push(Section { extent: record, first: stretch, last: stretch })
  }
}

// `counts` are of the records in each stretch.
pub type Outline { scan: Scan, counts: List<Int>, sections: List<Section> = [] }

pub fn Outline.new(window: Span) -> Outline {
  Outline {
    scan: Scan { window, ticks_per_part: ticks_per_stretch },
    counts: List.filled(window.size().ceil_div(ticks_per_stretch), 0),
  }
}

// Returns a span that begins at `from`, and its records. That takes in as many stretches as have
// `max_records` between them, and at least one. It adds to `damaged` as an index does.
pub fn Outline.read(
  edit self,
  log: io.File,
  from: Int,
  max_records: Int,
  edit damaged: Int,
) -> (Span, List<Outranked>) {
  require @scan.window.start <= from < @scan.window.end

  @scan.catch_up(log, edit damaged, (stretch, record) => {
    @counts[stretch] += 1
    add_to_sections(edit @sections, stretch, record)
  })

  first = @scan.part_of(from)
  var last = first, count = @counts[first]
  while last + 1 < @counts.size and count + @counts[last + 1] <= max_records {
    last += 1
    count += @counts[last]
  }

  span = @scan.span_of(first, last)
  var found = List<Outranked>()
  found.reserve(count)

  // A section can have records that were damaged all along, so it's the count that shows a change.
  _ = read_extents(log, @extents_of(first, last), one => {
    if span.start <= one.tick < span.end { found.push(one) }
  })

  if found.size != count { fail log.error(:changed) }
  found.retain(one => one.tick >= from)
  (Span { start: from, end: span.end }, found)
}

// Sections that are close together are read as one.
fn Outline.extents_of(self, first: Int, last: Int) -> List<Extent> {
  var extents = List<Extent>()
  for section in @sections {
    if section.last >= first and section.first <= last {
      add_extent(edit extents, section.extent, reach: min_section_size)
    }
  }

  extents
}

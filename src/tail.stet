// Reads one open file as it grows.
import file_details
import io
import ./lines { LineBuffer }

const chunk_bytes = 64 << 10

// The file had grown to `size` by the time `at`. An entry's hold counts from then, and not from
// when it's read, or a silent file would delay every chunk of a backlog afresh.
data Sighting { size: Int, at: MonotonicTime }

// A file's device and inode, which stay the same when it's renamed.
pub type FileId = (Int, Int)

pub fn id_of(stat: io.Stat) -> FileId { (stat.device, stat.inode) }

pub data Batch { lines: List<u8>, seen: MonotonicTime }

pub type Tail {
  file: io.File,
  pub readonly id: FileId,
  pub readonly last_active: MonotonicTime,  // when it last grew, or had a name that matches
  pub readonly size: Int = 0,
  position: Int = 0,
  buffer: LineBuffer = LineBuffer(),
  sightings: Deque<Sighting> = Deque(),  // of the bytes that haven't been read
  has_failed: Bool = false,              // if so, it counts as silent until it's refreshed
}

pub fn Tail.new(take file: io.File, now: MonotonicTime) -> Tail {
  Tail { id: id_of(file.stat()), last_active: now, file }
}

pub fn Tail.mark_active(edit self, now: MonotonicTime) { @last_active = now }
pub fn Tail.is_deleted(self) -> Bool { file_details.metadata_of(@file).links == 0 }

pub fn Tail.unread_bytes(self) -> Int {
  if @has_failed { 0 } else { @size - @position }
}

pub fn Tail.unfinished_line(self) -> [u8] { @buffer.unfinished }

// Notes how far the file has grown.
pub fn Tail.refresh(edit self, now: MonotonicTime) {
  @has_failed = false
  size = @file.size()
  if size <= @size { return }
  @size = size
  @last_active = now
  @sightings.push_back(Sighting { size, at: now })
}

pub fn Tail.read(edit self) -> Batch {
  sighting = copy (@sightings.first() else panic("there are unread bytes"))
  size = min(sighting.size - @position, chunk_bytes)
  chunk = (@file.read_exact(@position, size) else fail @file.error(:changed)) catch e {
    @has_failed = true
    fail e
  }

  @position += size
  if @position == sighting.size { @sightings.pop_front() }
  Batch { lines: @buffer.feed(chunk), seen: sighting.at }
}

// Reads what a file held when it was opened, and unpacks it if it's gzip. Unlike a Tail, it never
// looks for more, and keeps next to nothing in memory, so that there can be thousands.
import crc
import file_details
import gzip
import io
import ./bookmark { recent_bytes }
import ./disk { FileId, chunk_bytes, id_of, may_pass, to_path }
import ./head { Head, head_bytes, hole_in }
import ./rotated { packing_of }

// How often to try what may have failed only because of a rotation or a passing fault.
pub const max_tries = 4

// How gzip, xz and zstd begin. Under a plain name, they would pass for an old entry's trace.
const signatures: List<List<u8>> = [
  [0x1f, 0x8b],
  [0xfd, '7', 'z', 'X', 'Z'],
  [0x28, 0xb5, 0x2f, 0xfd],
]

pub type Trouble = missing | passing | lasting | damaged | changed

pub data Unreadable { message: Text, trouble: Trouble }

pub fn unreadable(error: io.Error) -> Unreadable {
  trouble: Trouble = if error.reason is :missing {
    :missing
  } else if may_pass(error) {
    :passing
  } else {
    :lasting
  }

  Unreadable { message: error.unquoted(), trouble }
}

// Enough to know some bytes again.
pub data Sample { start: Int, size: Size, checksum: u32 }

pub fn Sample.of(bytes: [u8], start: Int = 0) -> Sample {
  Sample { start, size: bytes.size, checksum: crc.crc32(0, bytes) }
}

pub type Archive {
  pub readonly path: Text,
  pub readonly stat: io.Stat,
  pub readonly is_packed: Bool,
  file: io.File,
  pub readonly ends: List<Sample> = [],  // of its first and last bytes, as they're stored
}

// A place in an archive's contents. There may be several in one.
pub type Cursor { pub readonly position: Int, unpacking: Unpacking? = none }

type Unpacking {
  id: FileId,
  unpacker: gzip.Decompressor,
  packed_position: Int = 0,
  position: Int = 0,
}

pub fn Cursor.new(position: Int = 0) -> Cursor { Cursor { position } }

// With a size, whatever the file has after that is passed over.
pub fn Archive.open(path: Str, size: Int? = none) -> Archive {
  packing = packing_of(path)
  unknown = Unreadable { message: "{path}: its compression isn't supported", trouble: :lasting }
  if packing is :other { fail unknown }

  file = file_details.open_regular_file(to_path(path)) catch e { fail unreadable(e) }
  var stat = file.stat() catch e { fail unreadable(e) }
  stat.size = size else stat.size

  var archive = Archive { path, stat, is_packed: packing is :gzip, file }
  first = archive.read_stored(0, min(stat.size, recent_bytes))
  if packing is :plain and signatures.any(signature => first.starts_with(signature)) {
    fail unknown
  }

  last = archive.read_stored(stat.size - first.size, first.size)
  archive.ends = [Sample.of(first), Sample.of(last, stat.size - last.size)]
  archive
}

pub fn Archive.id(self) -> FileId { id_of(@stat) }

// Returns the next bytes, or none of them at the end. What comes before any damage is returned
// before it fails.
pub fn Archive.read(self, edit cursor: Cursor, most: Size = chunk_bytes) -> List<u8> {
  require most > 0
  claim never uses files except [files.read]
  claim if succeeds { result.size <= most }

  bytes = if @is_packed { @unpack(edit cursor, most) } else { @read_checked(cursor.position, most) }
  cursor.position += bytes.size
  bytes
}

// Returns this many bytes, or fewer if the contents end or are damaged first.
pub fn Archive.peek(self, start: Int, size: Size) -> List<u8> {
  var cursor = Cursor(start)
  @read_up_to(edit cursor, size)
}

fn Archive.read_up_to(self, edit cursor: Cursor, size: Size) -> List<u8> {
  var bytes = List<u8>()
  while bytes.size < size {
    more = @read(edit cursor, size - bytes.size) catch Unreadable { trouble: :damaged, .. } { [] }
    if more.is_empty() { break }
    bytes.extend(more)
  }

  bytes
}

// As much as a Bookmark keeps.
pub fn Archive.head(self) -> Head {
  var cursor = Cursor(), hole = 0
  loop {
    bytes = @read_up_to(edit cursor, head_bytes)
    nuls = hole_in(bytes)
    hole += nuls
    if bytes.size < head_bytes { return Head { hole, text: bytes[nuls..] } }
    if nuls < head_bytes {
      return Head { hole, text: bytes[nuls..] + @read_up_to(edit cursor, nuls) }
    }
  }
}

// Returns how many bytes can be read, counting the hole, and what's wrong with the rest.
pub fn Archive.measure(self) -> (Int, Text?) {
  var cursor = Cursor()
  loop {
    bytes = @read(edit cursor) catch e {
      if e.trouble is :damaged { return (cursor.position, e.message) }
      fail e
    }

    if bytes.is_empty() { return (cursor.position, none) }
  }
}

fn Archive.unpack(self, edit cursor: Cursor, most: Size) -> List<u8> {
  if cursor.unpacking?.id != @id() {
    cursor.unpacking = Unpacking {
      id: @id(),
      unpacker: gzip.Decompressor.new(:gzip, Size.largest()),
    }
  }

  edit state = cursor.unpacking else panic("it has just been set")
  loop {
    to_skip = cursor.position - state.position
    bytes = state.unpacker.read(
      if to_skip > 0 { min(to_skip, chunk_bytes) } else { most }
    ) catch e {
      fail Unreadable { message: "{@path}: {e}", trouble: :damaged }
    }

    state.position += bytes.size
    if bytes.is_empty() {
      packed = @read_checked(state.packed_position, chunk_bytes)
      if packed.is_empty() { break }
      state.unpacker.push(packed)
      state.packed_position += packed.size
    } else if to_skip == 0 {
      return bytes
    }
  }

  state.unpacker.finish() catch e {
    fail Unreadable { message: "{@path}: {e}", trouble: :damaged }
  }

  []
}

// The samples are compared afterward, so that a truncation can't slip in before the use.
fn Archive.read_checked(self, start: Int, most: Size) -> List<u8> {
  if start >= @stat.size { return [] }
  bytes = @read_stored(start, min(most, @stat.size - start))
  for sample in @ends {
    if Sample.of(@read_stored(sample.start, sample.size), sample.start) != sample {
      fail @changed()
    }
  }

  bytes
}

fn Archive.read_stored(self, start: Int, size: Int) -> List<u8> {
  found = @file.read_exact(start, size) catch e { fail unreadable(e) }
  found else fail @changed()
}

pub fn Archive.changed(self) -> Unreadable {
  Unreadable { message: "{@path}: it was overwritten before it could be read", trouble: :changed }
}

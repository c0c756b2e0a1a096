// What every module that opens, lists or reads files has to agree on.
import io
import system

// How much is read at a time.
pub const chunk_bytes = 64 << 10

// A file's device and inode, which stay the same when it's renamed.
pub type FileId = (Int, Int)

pub fn id_of(stat: io.Stat) -> FileId { (stat.device, stat.inode) }

// Links are followed wherever they lead, as a shell's patterns follow them, because folders such as
// /var/log/containers hold nothing else.
pub fn to_path(text: Str) -> Path {
  system.any_path(if text.is_empty() { "." } else { text })
}

// Whether it's the disk or the system that has failed, and not a name that could never be read.
pub fn may_pass(error: io.Error) -> Bool { error.reason is :other | :busy | :too_many }

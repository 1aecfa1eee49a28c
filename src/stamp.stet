// What a message's file looked like when it was charged, so that it can be known again. Its name
// won't do, since a move can change that and a copy can share it.
import file_details
import io
import system { FileTime }
import unix { FileInfo, Metadata }

// This stays the same when a file is renamed or linked. Once it's gone, a new file can get its ID.
pub data FileId { device: Int, inode: Int }

pub data Stamp { id: FileId, size: Size, modified: Moment, changed: Moment }

// What a move leaves as it was. Only a drift's reasons go by this, since an edit changes it.
pub data Likeness { id: FileId, size: Size, modified: Moment }

pub fn Stamp.likeness(self) -> Likeness { Likeness { id: @id, size: @size, modified: @modified } }

// Returns none if the file is too large to have a Size, as only a sparse one can be.
pub fn Stamp.of(file: Metadata) -> Stamp? {
  Stamp {
    id: FileId { device: file.device, inode: file.inode },
    size: try Size.of(file.size),
    modified: file.modified.moment(),
    changed: file.changed.moment(),
  }
}

pub fn of_file(file: io.File) -> Stamp {
  Stamp.of(file_details.metadata_of(file)) else fail file.error(:too_large)
}

// Returns none if nothing is at this path. A symbolic link there isn't followed.
pub fn id_at(folder: io.Folder, path: Str) -> FileId? {
  found = try file_details.metadata_in(folder, path)
  FileId { device: found.device, inode: found.inode }
}

// Like `id_at`, for the whole stamp.
pub fn at(folder: io.Folder, path: Str) -> Stamp? {
  Stamp.of(try file_details.metadata_in(folder, path))
}

// Returns when the file was made, or none if its disk doesn't keep that.
pub fn birth_of(file: io.File) -> Moment? {
  match FileInfo.id_of(file.handle) {
    :ok(identity) => FileTime.from_nanos(try identity.created).moment()
    :unsupported => none
    :failed(reason) => fail file.error(reason)
  }
}

// Returns true if this was taken of the file whose stamp is now `file`.
//
// Two files can't have one ID at once, so a file that already existed when the stamp was taken is
// the same one. With no birth time, it has to look untouched. If either test is fooled by a new
// file, the one that was stamped is gone, so its room really is free.
pub fn Stamp.is_of(self, file: Stamp, born: Moment?) -> Bool {
  if @id != file.id { return false }
  if born is some(birth) {
    birth <= @changed
  } else {
    @size == file.size and @modified == file.modified
  }
}

// A stamp is saved as these numbers.
pub fn Stamp.numbers(self) -> [Int; 5] {
  claim Stamp.from_numbers(result) == self

  [@id.device, @id.inode, @size, @modified.micros(), @changed.micros()]
}

pub fn Stamp.from_numbers(numbers: [Int]) -> Stamp? {
  [device, inode, size, modified, changed] = numbers else return none
  Stamp {
    id: FileId { device, inode },
    size: try Size.of(size),
    modified: try Moment.checked_from_micros(modified),
    changed: try Moment.checked_from_micros(changed),
  }
}

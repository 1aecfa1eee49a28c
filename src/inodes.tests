// Makes the simulated disk reuse inodes and keep birth times, as a real one does. The program's
// calls still reach that disk first, so they meet all of its faults.
import file_details
import io
import system { FileTime }
import unix { FileIdentity, FileInfo, Metadata }
import server/scenarios { wait }
import ./main
import ./scenes { as_other_program }

// What the program is told of a file.
pub data Inode { number: Int, born: FileTime? }

pub port Inodes {
  // A file that hasn't been seen before is taken to be new, and gets the lowest free number.
  of(file: Metadata) -> Inode

  // Takes these to be all the files. `others` get numbers that no message will want.
  update(mail: [Metadata], others: [Metadata])
}

// `in_use` is keyed by the simulated disk's own numbers, which it never reuses.
pub shared type InodeTable { pub keeps_births: Bool, in_use: Map<Int, Inode> = Map() }

pub fn InodeTable.new(keeps_births: Bool) -> InodeTable { InodeTable { keeps_births } }

const first_number = 1_000_000  // This is clear of the simulated disk's numbers.

pub InodeTable is Inodes {
  fn of(edit self, file: Metadata) -> Inode {
    if @in_use.get(file.inode) is some(inode) { return inode }
    var number = first_number
    while @in_use.any((_, inode) => inode.number == number) { number += 1 }
    inode = Inode { number, born: if @keeps_births { file.changed } else { none } }
    @in_use[file.inode] = inode
    inode
  }

  fn update(edit self, mail: [Metadata], others: [Metadata]) {
    @in_use.retain((own_number, _) => mail.any(file => file.inode == own_number))
    for file in others {
      @in_use[file.inode] = Inode { number: file.inode, born: none }
    }

    for file in mail { _ = @of(file) }
  }
}

fn renumbered(file: Metadata) -> Metadata {
  if file.kind is :file { Metadata { ..file, inode: Inodes.of(file).number } } else { file }
}

data ReusingDisk {}

ReusingDisk is FileInfo {
  fn stat(self, at: system.At, follow: Bool) -> FileInfo.stat {
    match FileInfo.stat(at, follow) {
      :ok(file) => :ok(renumbered(file))
      :failed(reason) => :failed(reason)
    }
  }

  fn stat_of(self, opened: system.OpenFile) -> FileInfo.stat_of {
    match FileInfo.stat_of(opened) {
      :ok(file) => :ok(renumbered(file))
      :failed(reason) => :failed(reason)
    }
  }

  fn id_of(self, opened: system.OpenFile) -> FileInfo.id_of {
    match FileInfo.stat_of(opened) {
      :ok(file) => :ok(FileIdentity { mount: 1, created: Inodes.of(file).born?.to_nanos() })
      :failed(reason) => :failed(reason)
    }
  }

  forward open_parent,
    read_folder,
    read_names,
    read_link_in,
    disk_space,
    get_attribute,
    read_attributes,
    check_access,
    has_writer_in,
    real_path_of,
    take_cause,
    forget_causes,
    are_new_files_private
}

fn main_on_reusing_disk() -> u8 {
  with FileInfo = ReusingDisk {} { main.main() }
}

// Like `with_mailbox`. The test provides `Inodes`, and calls `tick` after a file comes or goes.
pub fn with_reusing_disk(scene: fn()) { scenes.with_program(main_on_reusing_disk, scene) }

fn metadata_at(box: io.Folder, path: Str) -> Metadata {
  file_details.metadata_in(box, path) else panic("{path} isn't there")
}

// Frees the inodes of the files that have gone, and gives new ones theirs. A real disk reuses an
// inode only once its removal can't be undone, so this syncs the folders. No command may be
// running.
pub fn tick() {
  as_other_program(box => {
    var mail = List<Metadata>(), quota_files = List<Metadata>()
    for entry in box.walk(enter: _ => true) {
      if entry.name.starts_with("quota/") {
        quota_files.push(metadata_at(box, entry.name))
      } else if entry.stat.kind is :file {
        mail.push(metadata_at(box, entry.name))
      } else if entry.name != "quota" {
        box.sync(entry.name)
      }
    }

    Inodes.update(mail, quota_files)
  })

  wait(1ms)
}

pub fn inode_at(path: Str) -> Int {
  var number = 0
  as_other_program(box => { number = Inodes.of(metadata_at(box, path)).number })
  number
}

// Helpers for the tests that replace a draft, and then look at which versions of it are left.
import server/scenarios { read_file, run_command }
import ./maildir
import ./scenes { as_other_program, plant }
import ./stamp { FileId }

pub const old_text = "the old version"
pub const new_text = "the new and longer version"

// The new version fits only in the old one's place.
pub fn save_old_draft() {
  plant("cur/kept", 70)
  expect run_command("save box .Drafts/cur/old", input: old_text).exit_code == 0
}

pub fn replace_at(path: Str) -> Text { "save box {path} --replace .Drafts/cur/old" }

// Returns the text of each message but cur/kept, in order. Hard links are one message.
pub fn texts() -> List<Text> {
  var found = Map<FileId, Text>()
  as_other_program(box => {
    for entry in box.walk(enter: _ => true) {
      if entry.name != "cur/kept" and maildir.split_message_path(entry.name) is not none {
        found[stamp.id_at(box, entry.name) else panic("it was listed")] = box.read_text(entry.name)
      }
    }
  })

  expect read_file("box/cur/kept")?.size == 70
  found.values().sorted()
}

// A power cut can leave a file that was moving with both names, which `messages` would count twice.
pub fn drop_second_name(path: Str) {
  as_other_program(box => {
    if path != ".Drafts/cur/old"
        and stamp.id_at(box, path) is some(id)
        and stamp.id_at(box, ".Drafts/cur/old") == id {
      box.remove(path)
    }
  })
}

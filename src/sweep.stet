// How a recount clears up in tmp after commands that have died.
part of scratch

// Removes the drafts of deliveries that have died, and what dead saves had set aside.
pub fn sweep(mailbox: Mailbox) {
  // It removes or moves nothing that has a message's name, or that isn't in tmp, unless it was
  // found to be what an earlier version's save had set aside.
  claim before io.Folder.remove(_, path, _) { is_scratch(path) or was_set_aside(path) }
  claim before io.Folder.rename_new(_, from, _, _, _) { is_scratch(from) or was_set_aside(from) }
  claim never uses Fs.remove except [io.Folder.remove, io.Folder.rename_new]
  claim never uses Fs.rename except [io.Folder.rename_new]

  names = mailbox.top.list_names(folder) catch io.Error { reason: :missing, .. } { return }
  for name in names {
    if Role.seal.draft_name_of(name) is some(draft_name) {
      sweep_sealed(mailbox, draft_name)
    } else if Role.draft.draft_name_of(name) is some(draft_name) {
      sweep_draft(mailbox, draft_name)
    } else if parse_unsealed(name) is some(spot) {
      sweep_unsealed(mailbox, spot)
    }
  }
}

spec fn is_scratch(path: Str) -> Bool {
  path.strip_prefix("tmp/") is some(name) and not maildir.is_message_name(name)
}

spec fn was_set_aside(path: Str) -> Bool {
  last Aside.predates_its_save(spot, _, _) returned true and path == spot.path()
}

fn sweep_draft(mailbox: Mailbox, draft_name: Str) {
  path = draft_path(draft_name)
  file = mailbox.top.open(path) catch io.Error { reason: :missing, .. } { return }
  if try_lock(file) { mailbox.top.remove(path, durable: false) }
}

// Clears what a dead save set aside, unless its seal is a copy.
fn sweep_sealed(mailbox: Mailbox, draft_name: Str) {
  _turn = mailbox.take_turn()  // A save that's still running has finished with it by then.
  seal = mailbox.top.open(Role.seal.path(draft_name)) catch io.Error { reason: :missing, .. } {
    return
  }

  prefix = sealed_prefix(draft_name, seal)
  if mailbox.top.list_names(folder).first_where(each => each.starts_with(prefix)) is some(name) {
    Aside { name, draft_name }.recover(mailbox)
  } else {
    remove_seal(mailbox, draft_name)
  }
}

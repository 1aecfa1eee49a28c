// How a save's draft gets into its folder. Other programs can change that folder at any instant.
part of draft

// Moves the message to a vacant path, durably. Sync it first.
pub fn Draft.place_at(edit self, mailbox: Mailbox, turn: Turn, wanted: Target) {
  proved require has_room(turn, @name, Need { size: @size })

  claim if succeeds {
    io.Folder.rename_new returned _ and io.Folder.sync returned _
  }

  claim before io.Folder.sync(_, _) { io.Folder.rename_new called }

  // It counts as not placed only if the rename failed.
  claim @may_be_placed or io.Folder.rename_new never returned _

  @may_be_placed = true
  mailbox.top.rename_new(@tmp_path(), wanted.path, durable: false) catch e {
    @may_be_placed = e.reason is :other  // Only a failing disk leaves that in doubt.
    if @may_be_placed { try_or_log(() => @take_back(mailbox, wanted)) }
    target.fail_to_reach(e)
  }

  mailbox.top.sync(wanted.folder) catch e {
    try_or_log(() => @take_back(mailbox, wanted))
    fail e
  }
}

// Or else a retry would find its path taken.
fn Draft.take_back(self, mailbox: Mailbox, wanted: Target) {
  if not @is_at(mailbox, wanted.path) { return }
  spot = scratch.prepare_aside(mailbox, @own_name, [@stamp.id])
  mailbox.top.rename_new(wanted.path, spot.path(), durable: false)
  sync_move(mailbox, from: wanted.folder, to: scratch.folder)
  spot.clear(mailbox)
}

// A power cut can undo a move until its new folder is synced, and leave both names until the old
// is.
fn sync_move(mailbox: Mailbox, from: Str, to: Str) {
  mailbox.top.sync(to)
  if from != to { mailbox.top.sync(from) }
}

fn Draft.is_at(self, mailbox: Mailbox, path: Str) -> Bool {
  stamp.id_at(mailbox.top, path) == @stamp.id
}

// Puts the message in the original's place, and then moves it to the wanted path, durably. So the
// folders never have both or neither. The original is left aside, for `remove_replaced`.
pub fn Draft.replace(
  edit self,
  mailbox: Mailbox,
  turn: Turn,
  wanted: Target,
  replaced: Original,
  freed: Size?,
) {
  proved require has_room(turn, @name, Need { size: @size, freed })

  // It succeeds only if the file that it took out was the original, and a folder was synced.
  claim if succeeds {
    FileControl.swap_in returned :done
      and stamp.id_at returned some(replaced.id)
      and io.Folder.sync returned _
  }

  // The message moves on only after the swap was synced, or a power cut could leave both versions.
  claim before Draft.move_on(_, _, _, _) {
    after FileControl.swap_in(_, _, _, _) returned _ { io.Folder.sync returned _ }
      and FileControl.swap_in returned :done
  }

  // It counts on the original's room only if that still had one link once it was out.
  claim if succeeds and freed is not none { has_one_link returned true }

  spot = scratch.prepare_aside(mailbox, @own_name, [@stamp.id, replaced.id])
  mailbox.top.rename_new(@tmp_path(), spot.path(), durable: false) catch e {
    try_or_log(() => spot.abandon(mailbox))
    fail e
  }

  @may_be_placed = true
  {
    @swap_in(mailbox, replaced, spot, freed)
    if wanted.path != replaced.path { @move_on(mailbox, replaced, wanted) }
  } catch e {
    try_or_log(() => @swap_back(mailbox, replaced, spot))
    try_or_log(() => spot.abandon(mailbox))

    // A refusal would say that no message has changed.
    if @may_be_placed and e is Refusal(_) { fail Mishap.disturbed }
    fail e
  }

  @set_aside = spot
}

pub fn Draft.remove_replaced(self, mailbox: Mailbox) {
  spot = @set_aside else panic("the message has replaced another")
  spot.clear(mailbox)
}

// Only once the original is aside can we be sure which file it was, and that it has no other link.
fn Draft.swap_in(self, mailbox: Mailbox, replaced: Original, spot: Aside, freed: Size?) {
  claim before stamp.id_at(_, _) { FileControl.swap_in returned :done }
  claim before has_one_link(file) {
    FileControl.swap_in returned :done and file.name == replaced.file.name
  }

  spot.swap_with(mailbox, replaced.folder, replaced.file_name) catch e { original.fail_to_find(e) }
  if stamp.id_at(mailbox.top, spot.path()) != replaced.id { fail Refusal.no_original }
  if freed is not none and not has_one_link(replaced.file) { fail Mishap.disturbed }
  sync_move(mailbox, from: scratch.folder, to: replaced.folder)
}

fn Draft.move_on(self, mailbox: Mailbox, replaced: Original, wanted: Target) {
  if not @is_at(mailbox, replaced.path) { fail Mishap.disturbed }
  mailbox.top.rename_new(replaced.path, wanted.path, durable: false) catch e {
    target.fail_to_reach(e)
  }

  // Another program's message may have taken that name since we looked.
  if stamp.id_at(mailbox.top, wanted.path) is some(moved) and moved != @stamp.id {
    mailbox.top.rename_new(wanted.path, replaced.path)
    fail Mishap.disturbed
  }

  sync_move(mailbox, from: replaced.folder, to: wanted.folder)
}

// Undoes a replacement, unless the message has moved on or been given another link.
fn Draft.swap_back(edit self, mailbox: Mailbox, replaced: Original, spot: Aside) {
  if @is_at(mailbox, replaced.path) {
    spot.swap_with(mailbox, replaced.folder, replaced.file_name)
    sync_move(mailbox, from: scratch.folder, to: replaced.folder)
  }

  if @is_at(mailbox, spot.path()) and has_one_link(@file) {
    mailbox.top.rename_new(spot.path(), @tmp_path(), durable: false)
    @may_be_placed = false
  }
}

fn has_one_link(file: io.File) -> Bool { file_details.metadata_of(file).links == 1 }

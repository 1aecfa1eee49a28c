// Kills a replacement, fails the disk under it, and lets others act in the middle of it.
import file_details
import io
import tasks
import server/scenarios { power_loss, read_file, run_command }
import ./scenes {
  as_other_program, expect_no_drift, expect_nothing_held, expect_to_fill_and_sweep,
  expect_to_fill_exactly, interrupted_by, messages, plant, real_usage, run_save, send, stored,
  with_mailbox,
}
import ./versions { drop_second_name, new_text, old_text, replace_at, save_old_draft, texts }

const other_text = "another program's"

test "whatever fails in a replacement, one whole version is left, and the new one if it's accepted"
    with scenarios {
  set_time_limit(120s)
  with_mailbox(() => {
    save_old_draft()
    (path, options, text) = each(
      (".Drafts/cur/old", "", new_text),
      (".Drafts/cur/old:2,D", "", "shorter"),
      (".Sent/cur/a", "--size {new_text.size}", new_text),
    )
    result = simulate(() => run_command("{replace_at(path)} {options}", input: text))
    if each(false, true) { power_loss() }
    expect result.exit_code is 0 | 75 | 137 | 143  // The last two are SIGKILL and SIGTERM.
    expect texts() == [text] or (texts() == [old_text] and result.exit_code != 0)
    if result.exit_code == 0 { expect read_file("box/{path}") == text }
    if result.exit_code != 0 { drop_second_name(path) }
    expect_to_fill_exactly()
  })
}

// A later power cut can bring back what was removed from tmp, until the recount after that.
test "a recount leaves nothing in tmp of a replacement that failed or was killed" with scenarios {
  with_mailbox(() => {
    save_old_draft()
    _ = simulate(except: [:power_loss], () => run_command(replace_at("cur/a"), input: new_text))
    expect run_command("recount box").exit_code == 0
    expect_nothing_held()
  })
}

// What another program does, if it still can.
type Meddling = moves | removes | overwrites | moves_and_refills | links | takes_path

fn meddle(box: io.Folder, meddling: Meddling, path: Str) -> Bool {
  old_path = ".Drafts/cur/old"
  if box.exists(if meddling is :takes_path { path } else { old_path })
      == (meddling is :takes_path) {
    return false
  }

  // What's put there before the save has started its draft is just the message that it's to
  // replace.
  if meddling is :overwrites | :moves_and_refills
      and box.list_names("tmp").is_empty()
      and box.read_text(old_path) == old_text {
    return false
  }

  match meddling {
    :moves | :moves_and_refills => box.rename(old_path, "cur/moved")
    :removes => box.remove(old_path)
    :overwrites => box.save(old_path, other_text)
    :links => file_details.make_hard_link_in(box, old_path, "cur/link")
    :takes_path => box.save_new(path, other_text)
  }

  if meddling is :moves_and_refills { box.save_new(old_path, other_text) }
  true
}

test "whatever another program does at any point, a replacement harms no other message"
    with scenarios {
  set_time_limit(120s)
  with_mailbox(() => {
    save_old_draft()
    (path, meddling) = (each(".Drafts/cur/old", "cur/a"), each(Meddling.all))
    (result, (has_meddled, met)) = interrupted_by(replace_at(path), new_text, () => {
      var has_acted = false
      version = read_file("box/.Drafts/cur/old")
      as_other_program(box => { has_acted = meddle(box, meddling, path) })
      (has_acted, version)
    })

    code = result.exit_code
    if not has_meddled {
      expect code == 0 and texts() == [new_text]
    } else if meddling is :takes_path {
      expect code == 73 and texts() == [other_text, old_text]
      expect read_file("box/{path}") == other_text and read_file("box/.Drafts/cur/old") == old_text
    } else if met == old_text and meddling is :links {
      expect code is 75 | 77 and texts() == [old_text]
    } else {
      // It came before the swap, or else it met the new version on its way to its path.
      version = met else panic("it met a version")
      is_on_its_way = path == "cur/a" and meddling is not :links
      expect code == if version == old_text { 66 } else if is_on_its_way { 75 } else { 0 }
      expect texts() == match meddling {
        :moves | :links => [copy version]
        :removes => []
        :overwrites | :takes_path => [other_text]
        :moves_and_refills => [other_text, version]
      }

      if texts().has(other_text) { expect read_file("box/.Drafts/cur/old") == other_text }
    }

    if code != 75 { expect_nothing_held() }
  })
}

table Rival | command: Str                                         | input: Str {
  deliver   | "deliver box"                                        | "0123456789"
  delete    | "delete box .Drafts/cur/old"                         | ""
  recount   | "recount box"                                        | ""
  replace   | "save box .Drafts/cur/old --replace .Drafts/cur/old" | "short"
}

test "a command in the middle of a replacement, or around one, leaves the tally exact"
    with scenarios {
  set_time_limit(120s)
  with_mailbox(() => {
    save_old_draft()
    rival = each(Rival.all)
    (code, other) = if each(false, true) {
      interrupted_by(replace_at(".Sent/cur/a"), new_text, () => {
        run_command("--wait 1s {rival.command}", input: rival.input)
      })
    } else {
      (around, inside) = interrupted_by(rival.command, rival.input, () => {
        run_command("--wait 1s {replace_at(".Sent/cur/a")}", input: new_text)
      })

      (inside, around)
    }

    codes = (code.exit_code, other.exit_code)
    match rival {
      :deliver => expect codes is (0, 75 | 77) | (75 | 77, 0)
      :delete => expect codes is (0, 66 | 75) | (66 | 75, 0)
      :recount => expect codes is (0, 0 | 75) | (75, 0)
        and (other.exit_code == 75 or other.stdout.ends_with("drift: none\n"))

      // Both are accepted if the second began after the first had left its version at that path.
      :replace => expect codes is (0, 0 | 66 | 75) | (66 | 75, 0)
        and texts() == [if code.exit_code == 0 { new_text } else { "short" }]
    }

    expect real_usage().bytes <= 100 and stored() == "{real_usage()}"
    expect_no_drift()
  })
}

test "of replacements of one message at once, one at most is accepted" with scenarios {
  with_mailbox(() => {
    save_old_draft()
    codes = simulate(only: [], () => tasks.map_index(4, i => match i {
      0 | 1 => run_save("cur/a{i} --replace .Drafts/cur/old", Size(20 + i)).exit_code
      2 => send(10).exit_code
      else => run_command("recount box").exit_code
    }))

    versions = messages().filter(size => size != 10 and size != 70)
    expect (codes[0], codes[1], versions) is (0, 66 | 75 | 77, [20])
      | (66 | 75 | 77, 0, [21])
      | (75 | 77, 75 | 77, [15])
    expect_no_drift()
    expect_to_fill_and_sweep()
  })
}

// Runs several commands at once, and kills them or fails the disk under them.
import sim
import tasks
import server/scenarios { power_loss, run_command }
import ./scenes {
  as_other_program, expect_no_drift, expect_to_fill_and_sweep, interrupted_by, messages, plant,
  real_usage, send, stored, with_mailbox,
}

fn count_40_bytes() {
  plant(".Old/cur/a", 30)
  plant("new/b", 10)
  expect run_command("recount box").exit_code == 0
}

table Job | command: Str            | input: Str {
  deliver | "deliver box"           | "0123456789012345678901234567890123456789"
  sized   | "deliver box --size 25" | "0123456789012345678901234"
  save    | "save box .Sent/cur/c"  | "012345678901234"
  delete  | "delete box new/b"      | ""
  recount | "recount box"           | ""
}

test "a command that runs in the middle of another leaves the tally exact" with scenarios {
  set_time_limit(120s)
  with_mailbox(() => {
    count_40_bytes()
    (first, second) = (each(Job.all), each(Job.all))
    (result, other) = interrupted_by(first.command, first.input, () => {
      run_command("--wait 1s {second.command}", input: second.input)
    })

    // Only the second can be made to wait in vain, unless they want the same room or message.
    codes = (result.exit_code, other.exit_code)
    is_rivalry = first.input.size + second.input.size > 60
    if is_rivalry {
      expect codes is (0, 75 | 77) | (75 | 77, 0)
    } else if first is :delete and second is :delete {
      expect codes is (0, 66 | 75) | (66, 0)
    } else if first is :save and second is :save {
      expect codes is (0, 0 | 75) and messages() == [10, 15, 30]
    } else {
      expect codes is (0, 0 | 75)
    }

    expect real_usage().bytes <= 100 and stored() == "{real_usage()}"
    expect_no_drift()
  })
}

test "a copy that's deleted beside a recount is credited just if that recount counted it"
    with scenarios {
  with_mailbox(() => {
    count_40_bytes()
    plant(".Old/cur/b", 10)
    (first, second) =
      each(("recount box", "delete box .Old/cur/b"), ("delete box .Old/cur/b", "recount box"))
    (result, other) = interrupted_by(first, "", () => run_command("--wait 1s {second}"))
    expect (result.exit_code, other.exit_code) is (0, 0 | 75)
    expect stored() == "{real_usage()}"
    expect_no_drift()
  })
}

test "deliveries at once never jointly exceed a limit, and none is bounced that fits"
    with scenarios {
  with_mailbox(() => {
    count_40_bytes()
    sizes: [Size; 3] = each([35, 29, 32], [1, 2, 3])
    codes = simulate(only: [], () => tasks.map_index(4, i => {
      if i < 3 { send(sizes[i]).exit_code } else { run_command("recount box").exit_code }
    }))

    used = real_usage()
    for i, size in sizes {
      expect codes[i] is 0 | 75 | 77
        and messages().count(each => each == size) == (if codes[i] == 0 { 1 } else { 0 })
      if codes[i] == 77 { expect used.bytes + size > 100 or used.messages == 4 }
    }

    expect_no_drift()
    expect_to_fill_and_sweep()
  })
}

test "a delivery, a deletion, a move and a recount at once leave no drift" with scenarios {
  with_mailbox(() => {
    count_40_bytes()
    simulate(only: [], () => sim.each_index(4, i => match i {
      0 => expect send(20).exit_code is 0 | 75
      1 => expect run_command("delete box new/b").exit_code is 0 | 75
      2 => as_other_program(box => box.rename(".Old/cur/a", "cur/a:2,S"))
      else => {
        result = run_command("recount box")
        expect result.exit_code == 75 or result.stdout.ends_with("drift: none\n")
      }
    }))

    expect_no_drift()
  })
}

test "whatever fails in a delivery or a save, it's never bounced, and what's accepted stays"
    with scenarios {
  set_time_limit(120s)
  with_mailbox(() => {
    if each(false, true) { count_40_bytes() }
    job = each(Job.deliver, Job.sized, Job.save)
    result = simulate(() => run_command(job.command, input: job.input))
    if each(false, true) { power_loss() }
    expect result.exit_code is 0 | 75 | 137 | 143  // The last two are SIGKILL and SIGTERM.
    delivered = messages().filter(size => size != 10 and size != 30)
    expect delivered == [job.input.size] or (delivered.is_empty() and result.exit_code != 0)
    expect_to_fill_and_sweep()
  })
}

test "whatever fails in a deletion and the recount after it, no room is lost or gained"
    with scenarios {
  with_mailbox(() => {
    count_40_bytes()
    result = simulate(() => {
      deleted = run_command("delete box new/b")
      _ = run_command("recount box")
      deleted
    })

    if each(false, true) { power_loss() }
    if result.exit_code == 0 { expect messages() == [30] }
    expect_to_fill_and_sweep()
  })
}

// Who gets into a search's folder, by the real main on a simulated machine. journal.tests has the
// modes of the journals that the program makes.
import exec { Script }
import server/scenarios { main_host, read_file, run_command, start_command, wait }
import ./scenes { audit_lines, init, refusal, remove, with_machine }

with scenarios

fn set_folder_mode(mode: Int) {
  main_host()
    .run_function(() => file_details.set_metadata(io.Folder.open_to_edit("hunt"), mode: mode))
}

fn set_journal_mode(mode: Int) {
  main_host().run_function(() => {
    file_details.set_metadata(io.Folder.open_to_edit("hunt"), "journal", mode: mode)
  })
}

fn expect_no_command_gets_in(reason: Str) {
  command = each("run hunt", "start hunt", "revise hunt worker", "revoke hunt 1", "until hunt 20")
  expect refusal(command) == "nogaps: {reason}\n"
  expect read_file("hunt/lock") is none and read_file("hunt/log") is none
}

test "nothing is run or written in another user's folder" {
  with_machine(() => {
    main_host().edit_disk((edit disk) => disk.user = 1000)
    expect run_command("init hunt 1 9 worker").exit_code == 0
    main_host().edit_disk((edit disk) => disk.user = 0)

    expect_no_command_gets_in(`"hunt" is another user's`)
    expect run_command("audit hunt").exit_code == 3
  })
}

test "nothing is run or written in a folder that any user can write in" {
  with_machine(() => {
    _ = run_command("init hunt 1 9 worker")
    set_folder_mode(0o707)
    expect_no_command_gets_in(`"hunt" can be changed by any user, so run chmod 700 on it`)
  })
}

test "a journal that any user can write isn't run, but is still audited" {
  with_machine(() => {
    Exec.register("worker", Script { steps: [:stdout("done 1\n")] })
    _ = run_command("init hunt 1 1 worker")
    set_folder_mode(0o755)
    set_journal_mode(0o666)
    expect_no_command_gets_in(`"hunt/journal" can be changed by any user, so run chmod 600 on it`)
    expect run_command("audit hunt").exit_code == 3
  })
}

test "whatever the modes, a worker runs just if neither folder nor journal is open to all" {
  with_machine(() => {
    Exec.register("worker", Script { steps: [:stdout("done 1\n")] })
    _ = run_command("init hunt 1 1 worker")
    (folder_mode, is_folder_open) = each((0o700, false), (0o775, false), (0o703, true))
    (group, others) = (each(0, 6), each(0..8))
    set_folder_mode(folder_mode)
    set_journal_mode(0o600 + 8 * group + others)

    is_refused = is_folder_open or others is 2 | 3 | 6 | 7
    expect run_command("run hunt").exit_code == if is_refused { 1 } else { 0 }
    expect Exec.calls.is_empty() == is_refused
    expect run_command("audit hunt").exit_code == if is_refused { 3 } else { 0 }
  })
}

test "a folder that her group shares can still be used" {
  with_machine(() => {
    Exec.register("worker", Script { steps: [:stdout("done 1\n")] })
    _ = run_command("init hunt 1 1 worker")
    set_folder_mode(0o775)
    expect run_command("run hunt").exit_code == 0
  })
}

test "another user's link in /tmp can't choose which of her searches runs" {
  with_machine(() => {
    _ = run_command("init hunt 1 9 worker")
    main_host().edit_disk((edit disk) => disk.user = 1000)
    main_host().run_function(() => file_details.make_symlink("/here/hunt", "/tmp/hunt"))
    main_host().edit_disk((edit disk) => disk.user = 0)

    result = run_command("run /tmp/hunt")
    expect result.exit_code == 1 and result.stderr.contains("access is denied")
    expect read_file("hunt/lock") is none
  })
}

test "only one coordinator works in a folder" {
  with_machine(() => {
    init("1 1000", :steady)
    _ = start_command("run hunt")
    wait(1s)
    second = run_command("run hunt")
    expect second.exit_code == 1 and second.stderr.contains("another coordinator")
  })
}

test "a second run doesn't end the first, if she took its lock for a stale one" {
  with_machine(() => {
    init("1 100", :steady)
    first = start_command("run hunt --workers 1")
    wait(1s)
    remove("hunt/lock")
    expect run_command("run hunt").exit_code == 1
    expect first.wait_for_exit(1m) == 0
  })
}

test "whichever of a coordinator's files are removed, no other gets into its folder" {
  with_machine(() => {
    init("1 30", :steady)
    first = start_command("run hunt --workers 1")
    wait(1s)
    for name in main_host().run_function(() => io.list_names("hunt")) {
      if name != "journal" and each(false, true) { remove("hunt/{name}") }
    }

    second = run_command("run hunt")
    expect second.exit_code == 1 and second.stderr.contains("another coordinator")
    expect first.wait_for_exit(1m) == 0
    expect audit_lines("searched: ") == ["1 to 30"]
  })
}

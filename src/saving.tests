// The folder that `--out` names appears whole or not at all, and replaces nothing.
import file_details
import io
import server/scenarios {
  CommandResult, check_all_or_nothing, check_concurrent, read_file, run_command, write_file,
}
import ./networks { journal_of }
import ./runs { example_routes, friday, with_tool }

test "whatever fails, the reports are all there or none is" with scenarios {
  with_tool(() => check_all_or_nothing("{friday} --out reports"))
}

test "whatever fails, the new entries and their journal appear together" with scenarios {
  with_tool(() => {
    write_file("posted.csv", journal_of([]))
    check_all_or_nothing("{friday} --posted posted.csv --out reports")
  })
}

test "two runs at once never mix their reports" with scenarios {
  with_tool(
    () => check_concurrent("{friday} --out reports", "{friday} --grace 96h --out reports", busy: [
      "busy", "in progress",
    ])
  )
}

// Folders that are there already

test "the reports never replace other files" with scenarios {
  with_tool(() => {
    expect run_command("{friday} --out in") == CommandResult {
      exit_code: 3,
      stderr: "transfers: can't write the reports: in: it already exists (name a new folder "
        + "inside it)\n",
    }

    expect read_file("in/routes.csv") == example_routes.utf8()
      and read_file("in/entries.csv") is none
  })
}

test "a folder that holds someone's notes is refused too" with scenarios {
  with_tool(() => {
    write_file("reports/notes.txt", "For the accountants.\n")
    result = run_command("{friday} --out reports")
    expect result.exit_code == 3 and result.stdout == "" and result.stderr.contains("inside")
    expect io.list_names("reports") == ["notes.txt"]
  })
}

fn set_up_folder(path: Path, mode: Int, group: Int) {
  io.make_folders(path)
  file_details.chown(path, none, group)
  file_details.chmod(path, mode)
}

fn mode_and_group(path: Path) -> (Int, Int) {
  details = file_details.metadata(path, false) else panic("it's there")
  (details.mode, details.group)
}

test "the accountants' empty folder is refused, but not a new one inside it" with scenarios {
  with_tool(() => {
    set_up_folder("reports", 0o2770, 1234)
    result = run_command("{friday} --out reports")
    expect mode_and_group("reports") == (0o2770, 1234) and io.list_names("reports").is_empty()
    expect result == CommandResult {
      exit_code: 3,
      stderr: "transfers: can't write the reports: reports: it already exists (name a new folder "
        + "inside it)\n",
    }

    expect run_command("{friday} --out reports/friday").exit_code == 0
    expect mode_and_group("reports") == (0o2770, 1234)
  })
}

type Mode = Int where 0 <= it <= 0o7777

test "no run changes who may use a folder that was there" (mode: Mode, group: u16) with scenarios {
  out = each("shared", "shared/", "shared/.", "link", "link/", "shared/new", "link/new")
  with_tool(() => {
    set_up_folder("shared", mode, group)
    file_details.make_symlink("shared", "link")
    inode = io.stat("shared")?.inode
    _ = run_command("{friday} --out {out}")

    // A copy of the folder would lose its access list, so it has to be the same one.
    expect mode_and_group("shared") == (mode, group) and io.stat("shared")?.inode == inode
  })
}

// Two runs that would save in one folder.
import file_details
import server/scenarios { HostProcess, run_command, start_command, write_file }
import ../main { with_tool }
import ./commands { one_plus, printed, refusal }
import ./pictures { saved_file, saved_files }

const in_use = "the folder is in use by another run"

// Starts a run of two frames, and stops it between its saves.
fn start_held_run() -> HostProcess {
  run = start_command("in -o out --zoom 1")
  while saved_file(1) is none { scenarios.wait(1ms) }
  run.signal(:stop)
  expect saved_file(2) is none
  run
}

test "a run is refused while another is saving in its folder" with scenarios {
  with_tool(() => {
    expect run_command("in -o alone --zoom 1").exit_code == 0
    first = start_held_run()
    expect run_command("-o out --zoom 1 --peak 999", input: "40,0") == refusal(3, in_use)

    first.signal(:cont)
    expect first.wait_for_exit(10s) == 0
    expect saved_files("out", 2) == saved_files("alone", 2)
  })
}

test "wherever one run is paused, another by any path leaves the folder on one scale"
    with scenarios {
  path = each("out", "/here/out/", "out/.", "link")
  with_tool(() => {
    if path == "link" {
      write_file("out/a", "")
      scenarios.main_host().edit_disk(disk => {
        with Fs, Disk, FileInfo, FileControl = edit disk {
          file_details.make_symlink("out", "link")
        }
      })
    }

    scenarios.check_concurrent("in -o out --zoom 1", "in -o {path} --zoom 1 --peak 999", busy: [
      in_use,
    ])
  })
}

test "a folder that can't be locked is saved in as usual" with scenarios {
  obstacle = each("no locks", "unreadable")
  with_tool(() => {
    usual = run_command("in -o usual --zoom 1")
    write_file("out/frame-0001.png", "old")
    scenarios.main_host().edit_disk(disk => {
      if obstacle == "no locks" {
        disk.has_flock = false
      } else {
        with Fs, Disk, FileInfo, FileControl = edit disk { file_details.chmod("out", 0o300) }
      }
    })

    ran = run_command("in -o out --zoom 1")
    expect ran.exit_code == 0 and ran.stdout == usual.stdout
    expect ran.stderr
      == if obstacle == "no locks" {
        ""
      } else {
        "wavecolor: warning: can't look for an earlier run's pictures: \"out\": access is denied\n"
      }

    expect saved_files("out", 2) == saved_files("usual", 2)
  })
}

test "a run whose folder is replaced stops, and leaves the new one to the run that's there"
    with scenarios {
  with_tool(() => {
    first = start_held_run()
    expect run_command("out moved", program: "mv").exit_code == 0
    expect run_command("in -o out --zoom 1 --peak 999").exit_code == 0
    second = saved_files("out", 2)
    first.signal(:cont)
    expect first.wait_for_exit(10s) == 3
    expect first.stderr() == "wavecolor: the folder was replaced while this run was saving\n"
    expect first.stdout() == printed([one_plus])
    expect saved_files("out", 2) == second
  })
}

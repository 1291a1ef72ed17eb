import system { FakeDisk }
import server/scenarios { CommandResult, check_all_or_nothing, run_command, write_file }

test "the counts last from one run to the next" with scenarios {
  scenarios.run(main, autostart: false, () => {
    expect run_command("soup snow").stdout == "2 left\n1 left\n"
    expect run_command("soup vote bridge") == CommandResult {
      stdout: "1 left\n0 left\nsubscribe\n",
      stderr: "kept 1 records, and left out 0\n",
    }
  })
}

test "it begins empty if the save can't be restored" with scenarios {
  scenarios.run(main, autostart: false, () => {
    _ = run_command("soup snow")
    write_file("private/meter.save", "METERSAV")
    expect run_command("vote")
      == CommandResult { stdout: "2 left\n", stderr: "beginning empty: the save is cut short\n" }
  })
}

// After a read error the program rightly begins empty, so the next test has the disk's errors.
test "a crash or a power loss leaves the last save or the new one" with scenarios {
  scenarios.run(main, autostart: false, () => {
    _ = run_command("soup")
    check_all_or_nothing("snow", except: [:error])
  })
}

test "a full disk leaves the last save" with Fs, Disk, FileInfo, FileControl = FakeDisk.new() {
  january = YearMonth { year: 2027, month: 1 }
  var free = Meter<3>.new(8, 0)
  _ = free.open(Reader(1), Article(1), january)
  save_to("save", free, january)
  _ = free.open(Reader(1), Article(2), january)
  Fs.free_bytes = each(0, 20, 54)
  expect save_to("save", free, january) fails io.Error { reason: :full, .. }
  expect restore_from("save").remaining(Reader(1), january) == 2
}

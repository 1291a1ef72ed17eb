// Tries README.md's restart program. What needs a secret to be given is in test/restart_program.sh.
import system { FakeDisk, FakeEnv, FakeStdout, FsError }
import server/scenarios { CommandResult, check_all_or_nothing, check_concurrent, move_clock }
import server/scenarios { read_file_bytes, remove_file, run_command, set_disk_fault }
import server/scenarios { start_command, write_file }
import ../tests/helpers { Kind, ann_and_bob, saved }

// This spells the path out again, since a program that moved it would lose the saves it has.
const save_name = "private/meter.save"

fn last_save() -> List<u8> { read_file_bytes(save_name) else panic("a run has saved") }

fn expect_stop(arguments: Str, reason: Str) {
  before = last_save()
  expect run_command(arguments) == CommandResult { exit_code: 1, stderr: "error: {reason}\n" }
  expect last_save() == before
}

test "the counts last from one run to the next" with scenarios {
  scenarios.run(main, autostart: false, () => {
    expect run_command("soup snow").stdout == "2 left\n1 left\n"
    expect run_command("soup vote bridge") == CommandResult {
      stdout: "1 left\n0 left\nsubscribe\n",
      stderr: "kept 1 records, and left out 0\n",
    }
  })
}

test "a new month brings a whole allowance, and its save drops the last month's record"
    with scenarios {
  scenarios.run(main, autostart: false, () => {
    move_clock((time.parse("2026-12-15T12:00:00Z") else panic("it's a real time")) - Clock.now())
    expect run_command("a b c").stdout == "2 left\n1 left\n0 left\n"
    expect last_save().load_le32(26) == 2026 * 12 + 12

    move_clock(31 * 24h)
    expect run_command("a")
      == CommandResult { stdout: "2 left\n", stderr: "kept 1 records, and left out 0\n" }
    expect last_save().size == 53
    expect run_command("d").stdout == "1 left\n"
  })
}

// A scenario can't choose what a read returns, so this calls `main` on a fake disk.
test "it stops after any read error, and the next run carries on"
    with Fs, Disk, FileInfo, FileControl = FakeDisk.new(),
      Env = FakeEnv.new(),
      Console = FakeStdout.new() {
  Env.arguments = ["a", "b", "c"]
  expect main() == 0
  before = io.read(save_name)

  Env.arguments = ["d"]
  Console.out.clear()
  Disk.read_at_yielding.answer_next(:failed(each(FsError.all)))
  expect main() == 1
  expect Console.out.is_empty() and io.read(save_name) == before

  expect main() == 0
  expect Console.out == "subscribe\n".bytes
}

test "it stops at an unknown version, until the save is removed" with scenarios {
  scenarios.run(main, autostart: false, () => {
    _ = run_command("a b c")
    var save = last_save()
    save.store_le16(8, 3)
    write_file(save_name, save)
    expect_stop("d", "the save is of version 3, which this release can't read")
    remove_file(save_name)
    expect run_command("d") == CommandResult {
      stdout: "2 left\n",
      stderr: "beginning empty: \"private/meter.save\": no such file or folder\n",
    }
  })
}

test "a save that's whole is kept, unless it was restored" (
  version: u16,
  secret: u64,
  later_format: List<u8>,
) with scenarios {
  scenarios.run(main, autostart: false, () => {
    write_file(save_name, saved(ann_and_bob(secret), kind: :without_secret))
    expect_stop("d", "the secret is needed, since the save leaves it out")

    // A later release may put anything after its version.
    if version is not 1 | 2 {
      write_file(save_name, concat(["METERSAV", version.le_bytes(), later_format]))
      expect_stop("d", "the save is of version {version}, which this release can't read")
    }
  })
}

test "it begins empty if the save is cut short" with scenarios {
  scenarios.run(main, autostart: false, () => {
    _ = run_command("soup snow")
    write_file(save_name, "METERSAV")
    expect run_command("a")
      == CommandResult { stdout: "2 left\n", stderr: "beginning empty: the save is cut short\n" }
    expect run_command("b").stdout == "1 left\n"
  })
}

// What can leave a save beyond repair. A change to its version is tested above.
type Offset = Int where 0 <= it < 76
type OutsideVersion = Offset where it is not 8 | 9
type Bit = Int where 0 <= it < 8
type Damage = cut(Offset) | added(u8) | flipped(OutsideVersion, Bit)

test "a save that nothing could restore keeps nobody from reading" (kind: Kind, damage: Damage)
    with scenarios {
  var save = saved(ann_and_bob(), kind: kind)
  match damage {
    :cut(size) => save.truncate(size)
    :added(byte) => save.push(byte)
    :flipped(at, bit) => save[at] ^= u8(1) << bit
  }

  scenarios.run(main, autostart: false, () => {
    write_file(save_name, save)
    run = run_command("a")
    expect run.exit_code == 0 and run.stdout == "2 left\n"
    expect run.stderr.starts_with("beginning empty: ")
    expect run_command("b").stdout == "1 left\n"
  })
}

test "eight runs at once share one allowance, and one that's killed keeps nobody waiting"
    with scenarios {
  scenarios.run(main, autostart: false, () => {
    expect run_command("a").stdout == "2 left\n"
    runs = List.filled_by(8, at => start_command("article{at}"))
    for run in runs { expect run.wait_for_exit(1m) == 0 }
    expect runs.map(run => run.stdout()).sorted()
      == ["0 left\n", "1 left\n"] + List.filled(6, Text("subscribe\n"))

    set_disk_fault(:stalled(save_name))
    stuck = start_command("y")
    expect stuck.wait_for_exit(1s) is none
    stuck.signal(:kill)
    set_disk_fault(:ok)
    next = start_command("z")
    expect next.wait_for_exit(1s) == 0 and next.stdout() == "subscribe\n"
  })
}

test "however two runs overlap, they answer and save as one after the other would" with scenarios {
  scenarios.run(main, autostart: false, () => {
    match each("no save", "a good save", "a save that's cut short") {
      "no save" => {}
      "a good save" => _ = run_command("a")
      else => {
        _ = run_command("a")
        write_file(save_name, "METERSAV")
      }
    }

    check_concurrent("b", "c", reads: ["b c d e"])
  })
}

test "a run waits however long the one before it takes" with scenarios {
  scenarios.run(main, autostart: false, () => {
    _ = run_command("a b")
    set_disk_fault(:slow(1h))
    first = start_command("c")
    second = start_command("d")
    expect first.wait_for_exit(24h) == 0 and second.wait_for_exit(24h) == 0
    expect [first.stdout(), second.stdout()].sorted() == ["0 left\n", "subscribe\n"]
  })
}

test "a crash, a power loss or a disk error leaves the last save or the new one" with scenarios {
  scenarios.run(main, autostart: false, () => {
    _ = run_command("soup")
    check_all_or_nothing("snow")
  })
}

test "a full disk leaves the last save" with Fs, Disk, FileInfo, FileControl = FakeDisk.new() {
  january = YearMonth { year: 2027, month: 1 }
  var free = Meter<3>.new(8, 0)
  _ = free.open(Reader(1), Article(1), january)
  save_to("save", free, january)
  _ = free.open(Reader(1), Article(2), january)
  Fs.free_bytes = each(0, 20, 54)
  expect save_to("save", free, january) fails io.Error { reason: :full, .. }
  expect restore_from("save").remaining(Reader(1), january) == 2
}

// These tests run the real main on a simulated machine.
import server/scenarios { run_command }

fn with_tool(scene: fn()) {
  scenarios.run(main, autostart: false, files: [("diary", "Dear diary\n"), ("empty", "")], scene)
}

test "each file gets a report" with scenarios {
  with_tool(() => {
    run = run_command("diary empty --nodes 4 --readers 1")
    expect run.exit_code == 0
    expect run.stdout.contains("upload       diary, 11 bytes, honest\n")
    expect run.stdout.contains("upload       empty, 0 bytes, honest\n")
    expect run.stdout.count("the file, byte for byte") == 2
  })
}

test "the liars take the named lies in turn" with scenarios {
  with_tool(() => {
    run = run_command("--nodes 10 --lie forger --lie corrupt")
    expect run.stdout.count(" forger") == 2 and run.stdout.count(" corrupt") == 1
    expect run.stdout.count("the file, byte for byte") == 3
  })
}

test "a file is uploaded once in each way that's named" with scenarios {
  with_tool(() => {
    run = run_command("diary --uploader honest --uploader inconsistent")
    (first, some(second)) =
      run.stdout.cut_text("diary, 11 bytes, inconsistent") else panic("no second report")
    expect first.count("the file, byte for byte") == 3
    expect second.count("invalid, from pieces") == 3
  })
}

test "an upload that never arrives has no certificate" with scenarios {
  with_tool(() => {
    run = run_command("--loss 100 --rounds 3")
    expect run.exit_code == 3 and run.stdout.contains("audit        UNFINISHED")
    expect run.stdout.contains("certificate  none\n")
    expect run.stdout.count("unfinished, with no certificate") == 3
  })
}

test "too many liars break a rule, which exits with 1" with scenarios {
  with_tool(() => {
    run = run_command("--nodes 4 --liars 2 --lie hollow --uploader stingy --uploader honest")
    expect run.exit_code == 1
    expect run.stdout.count("BROKEN: a certificate has too few honest holders") == 1
    expect run.stdout.contains("unfinished, with 1 of 2 pieces")
  })
}

test "a bad option or a missing file exits with 2" with scenarios {
  with_tool(() => {
    for arguments in ["--nodes 0", "--nodes 257", "--loss 101", "--readers -1", "--liars 8"] {
      run = run_command(arguments)
      expect run.exit_code == 2 and run.stdout == ""
    }

    missing = run_command("nowhere")
    expect missing.exit_code == 2
    expect missing.stderr == "backup-sim: \"nowhere\": no such file or folder\n"
  })
}

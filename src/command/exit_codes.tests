// The exit code of a command with several uploads, or with a file that's missing.
import server/scenarios { run_command }
import ../main { expect_report, with_tool }
import ./reports { fickle_pair, four_nodes, missing_file_error }

const monday_report = four_nodes("0 fickle, 3 fickle") + """
  upload       monday, 13 bytes, twofold
  certificate  fd966603b9f260d6, signed by nodes 0 1 3
  stored       declared by 2 of 2 honest nodes, held by 1
  uploader     has a certificate
  reader 0     a different file (SHA-256 a21e1d3ff616464a), from pieces 0 1
  network      9 rounds, 191 messages, 33 lost, 0 forged
  audit        BROKEN: a certificate has too few honest holders

  """

const tuesday_report = """
  upload       tuesday, 14 bytes, twofold
  certificate  42aa4ff3320893bb, signed by nodes 0 1 2
  stored       declared by 2 of 2 honest nodes, held by 2
  uploader     has a certificate
  reader 0     the file, byte for byte, from pieces 0 1
  network      7 rounds, 182 messages, 36 lost, 0 forged
  audit        every rule held

  """

test "a rule that's broken sets the exit code, though a later file's upload holds" with scenarios {
  expect_report("monday tuesday {fickle_pair}", 1, "{monday_report}\n{tuesday_report}")
}

test "an upload that's unfinished sets the exit code, though a later one holds" with scenarios {
  with_tool(() => {
    expect run_command(
      "diary empty --loss 100 --rounds 2 --uploader honest --uploader short"
    ).exit_code == 3
    expect run_command("diary --rounds 20 --uploader short").exit_code == 0
  })
}

test "any one upload can set the exit code, whichever file and way it is" with scenarios {
  (options, word, code) = each(
    ("--liars 2 --lie fickle --uploader twofold --uploader twofold", "BROKEN", 1),
    ("--liars 0 --uploader honest --uploader honest --rounds 8", "UNFINISHED", 3),
  )

  with_tool(() => {
    // The uploads that were the only one with this verdict, in some run.
    var deciders = Set<Int>()
    for seed in 0..150 {
      run = run_command("monday tuesday diary --nodes 4 --readers 1 --seed {seed} {options}")
      reports = run.stdout.split_text("\nupload  ").map(report => report.contains(word))
      expect run.exit_code == if reports.has(true) { code } else { 0 }
      if reports.count(has_word => has_word) == 1 { deciders.extend([reports.find(true) else 0]) }
    }

    expect deciders == Set.of([1, 2, 3, 4, 5, 6])
  })
}

test "a missing file exits with 2" with scenarios {
  with_tool(() => {
    run = run_command("nowhere")
    expect run.exit_code == 2 and run.stderr == missing_file_error
  })
}

test "a missing file ends the command, after the reports of the files before it" with scenarios {
  with_tool(() => {
    run = run_command("diary nowhere empty --nodes 3")
    expect run.exit_code == 2 and run.stdout.contains("liars        none\n")
    expect run.stdout.count("upload       ") == 1 and run.stdout.ends_with("every rule held\n")
  })
}

test "a missing file exits with 2 after an upload that's only unfinished" with scenarios {
  with_tool(() => {
    run = run_command("diary nowhere --rounds 1")
    expect run.exit_code == 2 and run.stdout.contains("audit        UNFINISHED")
  })
}

test "a missing file doesn't hide a rule that an earlier upload broke" with scenarios {
  files = each("monday nowhere", "monday nowhere diary")
  expect_report("{files} {fickle_pair}", 1, monday_report, missing_file_error)
}

test "exit codes outrank each other in the order 1, 4, 2, 3" with scenarios {
  with_tool(() => {
    broken = run_command("monday tuesday {each("", "nowhere")} {fickle_pair} --wipe 1")
    expect broken.stdout.contains("BROKEN") and broken.stdout.contains("LOST")
    expect broken.exit_code == 1

    options = "--rounds 9 --readers 2 --uploader honest --uploader honest --wipe 1,2,3"
    lost = run_command("diary {each("", "nowhere")} {options}")
    expect lost.stdout.contains("UNFINISHED") and lost.stdout.contains("LOST")
    expect lost.exit_code == 4
  })
}

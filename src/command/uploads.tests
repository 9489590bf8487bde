// Uploading files, in the ways and with the liars that the options name.
import server/scenarios { run_command }
import ../main { expect_report, with_tool }
import ./reports { default_upload, four_nodes }

const readme_report = default_upload + """
  audit        every rule held

  upload       (sample), 64 bytes, inconsistent
  certificate  d9ff4b8de0242189, signed by nodes 1 2 3 5 6
  stored       declared by 5 of 5 honest nodes, held by 5
  uploader     has a certificate
  reader 0     invalid, from pieces 1 3 4
  reader 1     invalid, from pieces 2 3 4
  reader 2     invalid, from pieces 1 4 6
  network      8 rounds, 535 messages, 105 lost, 0 forged
  audit        every rule held

  """

test "the README's example" with scenarios {
  expect_report("--uploader honest --uploader inconsistent", 0, readme_report)
}

test "each file gets a report" with scenarios {
  with_tool(() => {
    run = run_command("diary empty --nodes 4 --readers 1")
    expect run.exit_code == 0
    expect run.stdout.contains("upload       diary, 11 bytes, honest\n")
    expect run.stdout.contains("upload       empty, 0 bytes, honest\n")
    expect run.stdout.count("the file, byte for byte") == 2
  })
}

test "a file is uploaded once in each way that's named" with scenarios {
  with_tool(() => {
    run = run_command("diary --uploader honest --uploader inconsistent")
    (first, some(second)) =
      run.stdout.cut_text("diary, 11 bytes, inconsistent") else panic("no second report")
    expect first.count("the file, byte for byte") == 3
    expect second.count("invalid, from pieces") == 3
  })
}

test "the liars take the named lies in turn" with scenarios {
  with_tool(() => {
    run = run_command("--nodes 10 --lie forger --lie corrupt")
    expect run.stdout.count(" forger") == 2 and run.stdout.count(" corrupt") == 1
    expect run.stdout.count("the file, byte for byte") == 3
  })
}

test "too many liars break a rule, which exits with 1" with scenarios {
  with_tool(() => {
    run = run_command("--nodes 4 --liars 2 --lie hollow --uploader stingy --uploader honest")
    expect run.exit_code == 1
    expect run.stdout.count("BROKEN: a certificate has too few honest holders") == 1
    expect run.stdout.contains("unfinished, with 1 of 2 pieces")
  })
}

const rivals_report = four_nodes("1 fickle, 3 fickle") + """
  upload       (sample), 64 bytes, twofold
  certificate  452f85cb3fda15d0, signed by nodes 1 2 3
  stored       declared by 1 of 2 honest nodes, held by 1
  certificate  caf938dc18e02927, signed by nodes 0 1 3
  stored       declared by 1 of 2 honest nodes, held by 1
  uploader     has a certificate
  reader 0     a different file (SHA-256 e59469c68e81e243), from pieces 1 2
  reader 1     a different file (SHA-256 e59469c68e81e243), from pieces 2 3
  reader 2     a different file (SHA-256 e59469c68e81e243), from pieces 1 3
  network      11 rounds, 334 messages, 72 lost, 0 forged
  audit        BROKEN: a certificate has too few honest holders
  audit        BROKEN: two different uploads were certified

  """

test "the README's broken run shows both certificates, and that the file isn't the one sent"
    with scenarios {
  expect_report("--nodes 4 --liars 2 --lie fickle --uploader twofold --seed 4", 1, rivals_report)
}

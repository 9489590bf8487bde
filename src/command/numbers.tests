// The options that take a number.
import server/scenarios { run_command }
import ../main { expect_bad_option, expect_report, with_tool }
import ./reports { four_nodes }

test "of a number that's given twice, only the last is read" with scenarios {
  report = four_nodes("0 hollow, 2 hollow") + """
    upload       (sample), 64 bytes, stingy
    certificate  caf938dc18e02927, signed by nodes 0 2 3
    stored       declared by 2 of 2 honest nodes, held by 1
    uploader     has a certificate
    reader 0     unfinished, with 1 of 2 pieces
    network      20 rounds, 228 messages, 52 lost, 0 forged
    audit        BROKEN: a certificate has too few honest holders

    """
  expect_report(
    "--nodes 9 --nodes 4 --liars 2 --lie hollow --uploader stingy --readers 1 --rounds 20",
    1,
    report,
  )
}

test "a number that's out of range is a bad option" with scenarios {
  (option, value) =
    each(("--nodes", 0), ("--nodes", 257), ("--loss", 101), ("--readers", -1), ("--liars", 8))
  expect_bad_option(option, "{option} {value}")
}

test "more than 100,000 readers is a bad option" with scenarios {
  // With no rounds, the test fails quickly if the readers are made.
  expect_bad_option("--readers", "--readers 100001 --rounds 0")
}

type HugeNumber = Int where 100_000 < it <= 1 << 56

test "a huge number is refused by every option that counts things, and crashes none" (
  number: HugeNumber,
) with scenarios {
  for option in ["--nodes", "--liars", "--readers", "--loss", "--wipe", "--near"] {
    expect_bad_option(option, "{option} {number}")
  }

  with_tool(() => {
    expect run_command("--rounds {number} --seed {number}").exit_code == 0
  })
}

// The options that take a number.
import server/scenarios { run_command }
import ../main { expect_bad_option, with_tool }

test "a number that's out of range is a bad option" with scenarios {
  (option, value) =
    each(("--nodes", 0), ("--nodes", 257), ("--loss", 101), ("--readers", -1), ("--liars", 8))
  expect_bad_option(option, "{option} {value}")
}

test "more than 100,000 readers is a bad option" with scenarios {
  // With no rounds, the test fails quickly if the readers are made.
  expect_bad_option("--readers", "--readers 100001 --rounds 0")
}

type HugeNumber = Int where 100_000 < it <= 1 << 56

test "a huge number is refused by every option that counts things, and crashes none" (
  number: HugeNumber,
) with scenarios {
  for option in ["--nodes", "--liars", "--readers", "--loss", "--wipe", "--near"] {
    expect_bad_option(option, "{option} {number}")
  }

  with_tool(() => {
    expect run_command("--rounds {number} --seed {number}").exit_code == 0
  })
}

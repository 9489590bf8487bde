// When an upload ends, and how it's judged if --rounds or --loss cuts it short.
import server/scenarios { run_command }
import ../main { expect_report, with_tool }
import ./reports { default_heading, four_nodes, seven_nodes }

test "an upload that never arrives has no certificate" with scenarios {
  with_tool(() => {
    run = run_command("--loss 100 --rounds 3")
    expect run.exit_code == 3 and run.stdout.contains("audit        UNFINISHED")
    expect run.stdout.contains("certificate  none\nuploader     has no certificate\n")
    expect run.stdout.count("unfinished, with no certificate") == 3
  })
}

test "an upload goes on until a lost piece arrives, so five honest nodes bear losing two"
    with scenarios {
  report = seven_nodes("1 fickle, 5 forger") + """
    upload       (sample), 64 bytes, honest
    certificate  b84b8bd791f5d5e2, signed by nodes 0 1 2 3 6
    stored       declared by 5 of 5 honest nodes, held by 5
    uploader     has a certificate
    reader 0     the file, byte for byte, from pieces 0 3 6
    reader 1     the file, byte for byte, from pieces 0 2 3
    reader 2     the file, byte for byte, from pieces 1 3 6
    network      13 rounds, 768 messages, 394 lost, 13 forged
    wipe         nodes 2 3, held by 3
    restore 0    the file, byte for byte
    restore 1    the file, byte for byte
    restore 2    the file, byte for byte
    audit        every rule held

    """
  expect_report("--loss 50 --seed 484 --wipe 2,3", 0, report)
}

test "a certified upload is unfinished if its rounds run out while a piece is on its way"
    with scenarios {
  report = seven_nodes("1 fickle, 5 forger") + """
    upload       (sample), 64 bytes, honest
    certificate  b84b8bd791f5d5e2, signed by nodes 0 1 2 3 6
    stored       declared by 5 of 5 honest nodes, held by 4
    uploader     has a certificate
    reader 0     the file, byte for byte, from pieces 0 3 6
    reader 1     the file, byte for byte, from pieces 0 2 3
    reader 2     the file, byte for byte, from pieces 1 3 6
    network      11 rounds, 707 messages, 359 lost, 10 forged
    audit        UNFINISHED: the rounds ran out, though no rule was broken

    """
  expect_report("--loss 50 --seed 484 --wipe 2,3 --rounds 11", 3, report)
}

test "a cheat's upload that's cut short before any reader could catch it is unfinished"
    with scenarios {
  report = default_heading + """
    upload       (sample), 64 bytes, inconsistent
    certificate  none
    uploader     has no certificate
    reader 0     unfinished, with no certificate
    reader 1     unfinished, with no certificate
    reader 2     unfinished, with no certificate
    network      2 rounds, 92 messages, 24 lost, 0 forged
    audit        UNFINISHED: the rounds ran out, though no rule was broken

    """
  expect_report("--uploader inconsistent --rounds 2", 3, report)
}

test "a cheat's upload whose certificate is only held up by lost messages is unfinished"
    with scenarios {
  report = seven_nodes("0 hollow, 4 hollow") + """
    upload       (sample), 64 bytes, stingy
    certificate  none
    uploader     has no certificate
    reader 0     unfinished, with no certificate
    network      500 rounds, 17,945 messages, 17,415 lost, 0 forged
    audit        UNFINISHED: the rounds ran out, though no rule was broken

    """
  expect_report("--uploader stingy --lie hollow --loss 97 --readers 1 --seed 1", 3, report)
}

test "an upload that a sly liar could still certify to a reader is unfinished" with scenarios {
  report = seven_nodes("0 silent, 4 sly") + """
    upload       (sample), 64 bytes, stingy
    certificate  none
    uploader     has no certificate
    reader 0     unfinished, with no certificate
    network      1 round, 20 messages, 9 lost, 0 forged
    audit        UNFINISHED: the rounds ran out, though no rule was broken

    """
  expect_report("--uploader stingy --lie sly --lie silent --readers 1 --rounds 1", 3, report)
}

test "an upload that could never be certified passes, however soon it's cut short" with scenarios {
  report = seven_nodes("0 hollow, 4 sly") + """
    upload       (sample), 64 bytes, stingy
    certificate  none
    uploader     has no certificate
    network      1 round, 14 messages, 6 lost, 0 forged
    audit        every rule held

    upload       (sample), 64 bytes, short
    certificate  none
    uploader     has no certificate
    network      1 round, 12 messages, 1 lost, 0 forged
    audit        every rule held

    upload       (sample), 64 bytes, mislabeled
    certificate  none
    uploader     has no certificate
    network      1 round, 14 messages, 3 lost, 0 forged
    audit        every rule held

    """
  expect_report(
    "--uploader stingy --uploader short --uploader mislabeled --lie sly --lie hollow --readers 0 --rounds 1",
    0,
    report,
  )
}

test "either of two files sent as one upload could be certified, before any piece arrives"
    with scenarios {
  report = four_nodes("none") + """
    upload       (sample), 64 bytes, twofold
    certificate  none
    uploader     has no certificate
    reader 0     unfinished, with no certificate
    network      0 rounds, 0 messages, 0 lost, 0 forged
    audit        UNFINISHED: the rounds ran out, though no rule was broken

    """
  expect_report("--uploader twofold --nodes 4 --liars 0 --readers 1 --seed 1 --rounds 0", 3, report)
}

test "two files sent as one upload pass once they've split the nodes so that neither has enough"
    with scenarios {
  report = four_nodes("none") + """
    upload       (sample), 64 bytes, twofold
    certificate  none
    uploader     has no certificate
    reader 0     unfinished, with no certificate
    network      50 rounds, 1,386 messages, 273 lost, 0 forged
    audit        every rule held

    """
  expect_report(
    "--uploader twofold --nodes 4 --liars 0 --readers 1 --seed 1 --rounds 50",
    0,
    report,
  )
}

// A node counts only each signer's first acknowledgment, and here the forger's got there first.
test "an upload that the liars block for ever may be called unfinished" with scenarios {
  with_tool(() => {
    run = run_command(
      "--uploader twofold --lie forger --lie hollow --readers 1 --loss 40 --seed 15043"
    )

    expect run.exit_code == 3 and run.stdout.contains("certificate  none\n")
  })
}

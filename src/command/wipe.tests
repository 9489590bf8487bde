// Lost disks, and the restore that follows them, with --wipe.
import server/scenarios { run_command }
import ../main { expect_bad_option, expect_report, with_tool }
import ./reports { fickle_pair, four_nodes, missing_file_error, seven_nodes, two_readers_upload }

test "a backup is restored from just enough honest holders, and a wiped liar changes nothing"
    with scenarios {
  report = two_readers_upload + """
    wipe         nodes 0 5, held by 4
    wipe         nodes 5 6, held by 3
    restore 0    the file, byte for byte
    restore 1    the file, byte for byte
    audit        every rule held

    """
  expect_report("--readers 2 --wipe 0,5 --wipe 6,5", 0, report)
}

test "a wipe that leaves too few honest holders loses the backup, whatever a liar would serve"
    with scenarios {
  report = two_readers_upload + """
    wipe         nodes 1 2, held by 3
    wipe         nodes 3 4, held by 2
    audit        LOST: too few honest nodes hold a piece

    """
  expect_report("--readers 2 --wipe 2,1,1 --wipe 3,4 --wipe 5,6", 4, report)
}

test "a stingy upload is one dead disk from being lost, which a missing file doesn't hide"
    with scenarios {
  report = seven_nodes("0 fickle, 4 fickle") + """
    upload       monday, 13 bytes, stingy
    certificate  61f65cb2313afdd3, signed by nodes 0 2 4 5 6
    stored       declared by 5 of 5 honest nodes, held by 3
    uploader     has a certificate
    reader 0     the file, byte for byte, from pieces 2 5 6
    network      9 rounds, 388 messages, 75 lost, 0 forged
    wipe         nodes 5, held by 2
    audit        LOST: too few honest nodes hold a piece

    upload       monday, 13 bytes, honest
    certificate  61f65cb2313afdd3, signed by nodes 1 2 4 5 6
    stored       declared by 5 of 5 honest nodes, held by 5
    uploader     has a certificate
    reader 0     the file, byte for byte, from pieces 1 2 4
    network      8 rounds, 385 messages, 60 lost, 0 forged
    wipe         nodes 5, held by 4
    restore 0    the file, byte for byte
    audit        every rule held

    """
  options = "--uploader stingy --uploader honest --lie fickle --readers 1 --wipe 5"
  expect_report("monday nowhere {options}", 4, report, missing_file_error)
}

test "an upload that's unfinished, broken or uncertified goes no further" with scenarios {
  options = each("--rounds 9 --readers 2", "monday {fickle_pair}", "--uploader short --rounds 20")
  with_tool(() => {
    expect run_command("{options} --wipe 0,1,2,3") == run_command(options)
  })
}

test "an upload whose readers disagree is neither wiped nor repaired" with scenarios {
  report = four_nodes("0 fickle, 2 fickle") + """
    upload       (sample), 64 bytes, twofold
    certificate  caf938dc18e02927, signed by nodes 0 2 3
    stored       declared by 1 of 2 honest nodes, held by 1
    certificate  452f85cb3fda15d0, signed by nodes 0 1 2
    stored       declared by 1 of 2 honest nodes, held by 1
    uploader     has a certificate
    reader 0     a different file (SHA-256 e59469c68e81e243), from pieces 0 2
    reader 1     the file, byte for byte, from pieces 0 2
    network      9 rounds, 240 messages, 55 lost, 0 forged
    audit        BROKEN: a certificate has too few honest holders
    audit        BROKEN: two different uploads were certified
    audit        BROKEN: the readers got different answers

    """
  expect_report(
    "--nodes 4 --liars 2 --lie fickle --uploader twofold --readers 2 --wipe 0 --repair --seed 1",
    1,
    report,
  )
}

test "a restore whose rounds run out is unfinished, though one of its readers finished"
    with scenarios {
  later = """
    wipe         nodes 1 2, held by 3
    restore 0    unfinished
    restore 1    the file, byte for byte
    audit        UNFINISHED: the rounds ran out, though no rule was broken

    """
  with_tool(() => {
    run = run_command("--readers 2 --lie hollow --wipe 1,2 --rounds 10 --seed 209")
    expect run.exit_code == 3 and run.stdout.ends_with(later)
  })
}

test "a wipe that's empty, malformed or out of range exits with 2 before any report"
    with scenarios {
  list = each("2,7", "256", "99999999999999999999", "", ",", "1,", ",1", "1,,2", "-1", "+1", "1-2")
  expect_bad_option("--wipe", "--wipe 1 --wipe={list}")
}

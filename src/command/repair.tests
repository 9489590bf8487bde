// The nodes' rebuilding of their missing pieces, with --repair.
import server/scenarios
import ../main { expect_report }
import ./reports { default_heading, inconsistent_upload, seven_nodes, two_readers_upload }

test "repairs carry a backup through the wipes that would have lost it" with scenarios {
  report = two_readers_upload + """
    repair       0 rebuilt, held by 5
    wipe         nodes 1 2, held by 3
    repair       2 rebuilt, held by 5
    wipe         nodes 3 4, held by 4
    repair       1 rebuilt, held by 5
    wipe         nodes 5 6, held by 3
    repair       2 rebuilt, held by 5
    restore 0    the file, byte for byte
    restore 1    the file, byte for byte
    audit        every rule held

    """
  expect_report("--readers 2 --wipe 2,1,1 --wipe 3,4 --wipe 5,6 --repair", 0, report)
}

test "a repair gives pieces to the nodes that a stingy upload missed" with scenarios {
  report = seven_nodes("0 corrupt, 4 corrupt") + """
    upload       (sample), 64 bytes, stingy
    certificate  b84b8bd791f5d5e2, signed by nodes 0 2 4 5 6
    stored       declared by 5 of 5 honest nodes, held by 3
    uploader     has a certificate
    reader 0     the file, byte for byte, from pieces 2 5 6
    network      9 rounds, 388 messages, 75 lost, 0 forged
    repair       2 rebuilt, held by 5
    wipe         nodes 2 5, held by 3
    repair       2 rebuilt, held by 5
    restore 0    the file, byte for byte
    audit        every rule held

    upload       (sample), 64 bytes, short
    certificate  none
    uploader     has no certificate
    reader 0     unfinished, with no certificate
    network      500 rounds, 14,641 messages, 3,003 lost, 0 forged
    audit        every rule held

    """
  expect_report(
    "--uploader stingy --uploader short --lie corrupt --readers 1 --wipe 2,5 --repair",
    0,
    report,
  )
}

test "a repair replaces a rival upload's piece, and is followed by a restore" with scenarios {
  report = seven_nodes("0 forger, 4 fickle") + """
    upload       (sample), 64 bytes, twofold
    certificate  6bfd9903bc3c4fb5, signed by nodes 1 3 4 5 6
    stored       declared by 5 of 5 honest nodes, held by 4
    uploader     has a certificate
    reader 0     a different file (SHA-256 e59469c68e81e243), from pieces 1 5 6
    network      10 rounds, 678 messages, 137 lost, 15 forged
    repair       1 rebuilt, held by 5
    restore 0    a different file (SHA-256 e59469c68e81e243)
    audit        every rule held

    """
  expect_report("--uploader twofold --lie fickle --lie forger --readers 1 --repair", 0, report)
}

test "a repair that finds the upload invalid keeps nothing" with scenarios {
  report = inconsistent_upload + """
    repair       0 rebuilt, held by 5
    wipe         nodes 1, held by 4
    repair       invalid, held by 4
    restore 0    invalid
    audit        every rule held

    """
  expect_report("--uploader inconsistent --readers 1 --wipe 1 --repair", 0, report)
}

test "with no reader and nothing to rebuild, no line says that an upload is invalid"
    with scenarios {
  report = default_heading + """
    upload       (sample), 64 bytes, inconsistent
    certificate  c076c7f5f2381968, signed by nodes 1 2 3 5 6
    stored       declared by 5 of 5 honest nodes, held by 5
    uploader     has a certificate
    network      5 rounds, 206 messages, 35 lost, 0 forged
    repair       0 rebuilt, held by 5
    audit        every rule held

    """
  expect_report("--uploader inconsistent --readers 0 --repair --near 1,2,3", 0, report)
}

test "a repair whose rounds run out is the last step" with scenarios {
  report = seven_nodes("0 hollow, 2 hollow") + """
    upload       (sample), 64 bytes, honest
    certificate  b84b8bd791f5d5e2, signed by nodes 0 1 3 4 5
    stored       declared by 5 of 5 honest nodes, held by 5
    uploader     has a certificate
    network      4 rounds, 182 messages, 39 lost, 0 forged
    repair       0 rebuilt, held by 5
    wipe         nodes 1 2, held by 4
    repair       1 rebuilt, held by 5
    wipe         nodes 0 1 2 4, held by 3
    repair       unfinished, held by 4
    audit        UNFINISHED: the rounds ran out, though no rule was broken

    """
  expect_report(
    "--readers 0 --lie hollow --wipe 1,2 --wipe 0,1,2,4 --wipe 3,5,6 --repair --rounds 9 --seed 387",
    3,
    report,
  )
}

// The restore from the nodes nearby, with --near.
import random
import server/scenarios { run_command }
import ../committee { Committee, NodeId }
import ../conduct { Conduct }
import ../liars { Lie }
import ../main {
  Trial, any_trial, comma_list, expect_bad_option, expect_report, passed_with_certificate,
  reported_answer, with_tool,
}
import ../samples { UpTo10Nodes }
import ./reports {
  default_heading, default_upload, four_nodes, inconsistent_upload, one_reader_upload, seven_nodes,
  two_readers_upload,
}

test "--near alone restores from the nodes nearby, and names their pieces" with scenarios {
  report = default_upload + """
    restore 0    the file, byte for byte, from pieces 1 2 3
    restore 1    the file, byte for byte, from pieces 1 2 3
    restore 2    the file, byte for byte, from pieces 1 2 3
    audit        every rule held

    """
  expect_report("--near 1,2,3", 0, report)
}

test "the nodes nearby may be in any order, repeated, and more than enough" with scenarios {
  report = one_reader_upload + """
    wipe         nodes 1 2, held by 3
    restore 0    the file, byte for byte, from pieces 3 5 6
    audit        every rule held

    """
  expect_report("--readers 1 --wipe 1,2 --near 6,3,1,5,3", 0, report)
}

test "two of four nodes are enough to have nearby" with scenarios {
  report = four_nodes("none") + """
    upload       ledger.txt, 35 bytes, honest
    certificate  0823e069ffebf3fc, signed by nodes 0 1 3
    stored       declared by 4 of 4 honest nodes, held by 4
    uploader     has a certificate
    reader 0     the file, byte for byte, from pieces 0 1
    reader 1     the file, byte for byte, from pieces 0 3
    network      6 rounds, 188 messages, 0 lost, 0 forged
    restore 0    the file, byte for byte, from pieces 2 3
    restore 1    the file, byte for byte, from pieces 2 3
    audit        every rule held

    """
  expect_report("ledger.txt --nodes 4 --liars 0 --loss 0 --readers 2 --near 3,2", 0, report)
}

test "one node is enough to store, repair and restore an empty file" with scenarios {
  report = """
    nodes        1, of which 0 may lie
    thresholds   1 to certify, 1 to rebuild
    liars        none

    upload       empty, 0 bytes, honest
    certificate  3a37d7c7b7e06216, signed by nodes 0
    stored       declared by 1 of 1 honest nodes, held by 1
    uploader     has a certificate
    reader 0     the file, byte for byte, from pieces 0
    network      10 rounds, 24 messages, 6 lost, 0 forged
    repair       0 rebuilt, held by 1
    restore 0    the file, byte for byte, from pieces 0
    audit        every rule held

    """
  expect_report("empty --nodes 1 --readers 1 --repair --near 0", 0, report)
}

test "two lists of nodes nearby add up, though each is too short" with scenarios {
  report = """
    nodes        19, of which 6 may lie
    thresholds   13 to certify, 7 to rebuild
    liars        7 corrupt, 9 corrupt, 10 corrupt, 11 corrupt, 13 corrupt, 14 corrupt

    upload       (sample), 64 bytes, honest
    certificate  0464c89e0ec4e9b6, signed by nodes 0 1 2 4 5 6 7 8 13 15 16 17 18
    stored       declared by 13 of 13 honest nodes, held by 13
    uploader     has a certificate
    reader 0     the file, byte for byte, from pieces 0 2 5 6 8 15 18
    reader 1     the file, byte for byte, from pieces 1 5 6 8 12 17 18
    network      12 rounds, 3,445 messages, 1,678 lost, 0 forged
    wipe         nodes 1 2 8, held by 10
    restore 0    the file, byte for byte, from pieces 0 3 4 5 6 12 15
    restore 1    the file, byte for byte, from pieces 0 3 4 5 6 12 15
    audit        every rule held

    """
  expect_report(
    "--nodes 19 --readers 2 --lie corrupt --loss 50 --wipe 1,2,8 --near 0,1,2,3 --near 3,4,5,6",
    0,
    report,
  )
}

test "a restore takes rebuilt pieces from the nodes nearby" with scenarios {
  report = two_readers_upload + """
    repair       0 rebuilt, held by 5
    wipe         nodes 1 2, held by 3
    repair       2 rebuilt, held by 5
    restore 0    the file, byte for byte, from pieces 1 2 6
    restore 1    the file, byte for byte, from pieces 1 2 6
    audit        every rule held

    """
  expect_report("--readers 2 --wipe 1,2 --repair --near 1,2,6", 0, report)
}

test "an invalid upload is restored from nearby too, and one with no certificate isn't"
    with scenarios {
  report = inconsistent_upload + """
    restore 0    invalid, from pieces 2 5 6
    audit        every rule held

    upload       (sample), 64 bytes, short
    certificate  none
    uploader     has no certificate
    reader 0     unfinished, with no certificate
    network      500 rounds, 14,673 messages, 2,977 lost, 0 forged
    audit        every rule held

    """
  expect_report("--uploader inconsistent --uploader short --readers 1 --near 2,5,6", 0, report)
}

test "a twofold upload's other file may be the one that's restored, though every rule held"
    with scenarios {
  report = seven_nodes("0 fickle, 4 hollow") + """
    upload       (sample), 64 bytes, twofold
    certificate  6bfd9903bc3c4fb5, signed by nodes 0 2 3 5 6
    stored       declared by 5 of 5 honest nodes, held by 4
    uploader     has a certificate
    reader 0     a different file (SHA-256 e59469c68e81e243), from pieces 2 5 6
    network      9 rounds, 545 messages, 103 lost, 0 forged
    restore 0    a different file (SHA-256 e59469c68e81e243), from pieces 0 2 3
    audit        every rule held

    """
  expect_report("--uploader twofold --seed 3 --readers 1 --near 1,2,3", 0, report)
}

test "a piece that's lost on its way to a node nearby isn't paid for from afar" with scenarios {
  report = seven_nodes("none") + """
    upload       (sample), 64 bytes, honest
    certificate  b84b8bd791f5d5e2, signed by nodes 0 1 3 4 5
    stored       declared by 7 of 7 honest nodes, held by 7
    uploader     has a certificate
    reader 0     the file, byte for byte, from pieces 1 5 6
    reader 1     the file, byte for byte, from pieces 0 1 3
    reader 2     the file, byte for byte, from pieces 1 3 6
    network      11 rounds, 748 messages, 373 lost, 0 forged
    restore 0    the file, byte for byte, from pieces 1 2 3
    restore 1    the file, byte for byte, from pieces 1 2 3
    restore 2    the file, byte for byte, from pieces 1 2 3
    audit        every rule held

    """
  expect_report("--liars 0 --loss 50 --seed 246 --near 1,2,3", 0, report)
}

test "a restore gets from afar just the pieces that the nodes nearby can't give it" with scenarios {
  // Node 0 is corrupt, and the wipe leaves three honest holders.
  near = each("0,1,2", "0,3,5", "1,2,6", "1,3,5,0")
  with_tool(() => {
    run = run_command("--readers 2 --lie corrupt --wipe 1,2 --near {near}")
    expect run.exit_code == 0
    expect run.stdout.count("the file, byte for byte, from pieces 3 5 6\nrestore 1") == 1
    expect run.stdout.ends_with("from pieces 3 5 6\naudit        every rule held\n")
  })
}

test "every reader takes the piece that it lacks from the lowest far node that has one"
    with scenarios {
  report = seven_nodes("0 hollow, 4 hollow") + """
    upload       (sample), 64 bytes, honest
    certificate  b84b8bd791f5d5e2, signed by nodes 1 2 3 4 5
    stored       declared by 5 of 5 honest nodes, held by 5
    uploader     has a certificate
    reader 0     the file, byte for byte, from pieces 2 3 5
    reader 1     the file, byte for byte, from pieces 1 2 6
    reader 2     the file, byte for byte, from pieces 1 3 5
    reader 3     the file, byte for byte, from pieces 1 2 6
    reader 4     the file, byte for byte, from pieces 3 5 6
    network      8 rounds, 685 messages, 130 lost, 0 forged
    restore 0    the file, byte for byte, from pieces 1 2 3
    restore 1    the file, byte for byte, from pieces 1 2 3
    restore 2    the file, byte for byte, from pieces 1 2 3
    restore 3    the file, byte for byte, from pieces 1 2 3
    restore 4    the file, byte for byte, from pieces 1 2 3
    audit        every rule held

    """
  expect_report("--readers 5 --lie hollow --near 0,1,2", 0, report)
}

test "a forger nearby serves its piece, if the forgers' own file is what was uploaded"
    with scenarios {
  report = seven_nodes("0 forger, 4 forger") + """
    upload       note.txt, 37 bytes, honest
    certificate  b3ea9c114c3a2809, signed by nodes 2 3 4 5 6
    stored       declared by 5 of 5 honest nodes, held by 5
    uploader     has a certificate
    reader 0     the file, byte for byte, from pieces 1 2 6
    reader 1     the file, byte for byte, from pieces 0 3 6
    network      7 rounds, 488 messages, 107 lost, 4 forged
    wipe         nodes 1, held by 4
    restore 0    the file, byte for byte, from pieces 0 2 3
    restore 1    the file, byte for byte, from pieces 0 2 3
    audit        every rule held

    """
  expect_report("note.txt --lie forger --readers 2 --wipe 1 --near 0,1,2", 0, report)
}

test "a restore fetches from afar though a third of the nodes lie" with scenarios {
  report = seven_nodes("0 hollow, 1 hollow, 4 hollow") + """
    upload       (sample), 64 bytes, honest
    certificate  b84b8bd791f5d5e2, signed by nodes 0 1 2 5 6
    stored       declared by 4 of 4 honest nodes, held by 4
    uploader     has a certificate
    reader 0     the file, byte for byte, from pieces 2 3 6
    reader 1     the file, byte for byte, from pieces 3 5 6
    reader 2     the file, byte for byte, from pieces 2 5 6
    network      9 rounds, 503 messages, 87 lost, 0 forged
    restore 0    the file, byte for byte, from pieces 2 3 5
    restore 1    the file, byte for byte, from pieces 2 3 5
    restore 2    the file, byte for byte, from pieces 2 3 5
    audit        every rule held

    """
  expect_report("--liars 3 --lie hollow --near 0,1,2", 0, report)
}

test "a backup that's lost isn't restored from nearby" with scenarios {
  report = one_reader_upload + """
    wipe         nodes 3 5 6, held by 2
    audit        LOST: too few honest nodes hold a piece

    """
  expect_report("--readers 1 --wipe 3,5,6 --near 1,2,3", 4, report)
}

test "a restore from nearby whose rounds run out names no pieces" with scenarios {
  report = seven_nodes("none") + """
    upload       (sample), 64 bytes, honest
    certificate  b84b8bd791f5d5e2, signed by nodes 0 3 4 5 6
    stored       declared by 7 of 7 honest nodes, held by 7
    uploader     has a certificate
    reader 0     the file, byte for byte, from pieces 1 3 4
    reader 1     the file, byte for byte, from pieces 1 2 4
    network      6 rounds, 444 messages, 87 lost, 0 forged
    restore 0    unfinished
    restore 1    the file, byte for byte, from pieces 1 2 3
    audit        UNFINISHED: the rounds ran out, though no rule was broken

    """
  expect_report("--readers 2 --liars 0 --near 1,2,3 --rounds 10 --seed 15", 3, report)
}

test "a --near that's empty, malformed, out of range or too short exits with 2 before any report"
    with scenarios {
  list =
    each("1,2,2", "1,2,7", "1,2,256", "", "1,2,3,", "1,,2,3", "1,2,-3", "1-3", "1,2,3 --nodes 6")
  expect_bad_option("--near", "--near={list}")
}

test "a second --near doesn't hide a bad first one" with scenarios {
  expect_bad_option("--near", "--near {each("1,2,9", "x")} --near 1,2,3")
}

fn any_nodes(committee: Committee, least: Int, most: Int, edit dice: random.Rng) -> List<NodeId> {
  dice.sample(committee.ids(), dice.between(least, most))
}

test "several lists nearby mean what they would as one, and a bad one is refused wherever it is" (
  size: UpTo10Nodes,
  seed: u64,
) with scenarios {
  var dice = random.new(seed)
  lists = List.filled_by(
    dice.between(2, 4),
    _ => comma_list(any_nodes(Committee { size }, 1, size / 2 + 1, edit dice)),
  )
  options = "--nodes {size} --seed {seed}"
  with_tool(() => {
    expect run_command("{options} --near={lists.join(" --near=")}")
      == run_command("{options} --near={lists.join(",")}")
  })

  for option in ["--near", "--wipe"] {
    for bad in ["", "x", "0,", "{size}", "0,256"] {
      var given = copy lists
      given.insert(dice.below(lists.size + 1), bad)
      expect_bad_option(option, "{options} {option}={given.join(" {option}=")}")
    }
  }
}

// The nodes that give a good piece when they're asked for one, after the wipes and the repairs.
fn suppliers(trial: Trial) -> Set<NodeId> {
  (setup, run) = trial.replay()
  certificate = run.certificates()[0]
  var gang = copy run.gang
  Set.of(setup.committee.ids().filter(id => {
    reply = if run.cluster.nodes[id] is some(node) {
      var asked = copy node
      asked.receive(:reader(0), :fetch(certificate))
    } else {
      gang.receive(id, :reader(0), :fetch(certificate))
    }

    reply is some(:piece(piece)) and piece.is_labeled_for(setup.committee, certificate.fingerprint)
  }))
}

// Compares the command with and without --near, for any number of liars.
pub fn expect_nearby_restore(trial: Trial, near: List<NodeId>) {
  plain = trial.run()
  nearby = Trial { ..trial, near }.run()
  if not passed_with_certificate(plain) {
    expect nearby == plain
    return
  }

  above = plain.stdout.cut_text("restore 0").0.cut_text("audit   ").0
  lines = (nearby.stdout.strip_prefix(above) else panic("an earlier line has changed")).lines()
  expect lines.size == trial.readers + 1

  committee = Committee { size: trial.nodes }
  needed = committee.pieces_needed()
  serving = suppliers(trial)
  at_hand = serving.count(id => near.has(id))
  answer = reported_answer(plain)
  far = committee.ids().filter(id => serving.has(id) and not near.has(id))
  for id in 0..trial.readers {
    list =
      lines[id].strip_prefix("restore {id}    {answer}, from pieces ") else panic("wrong answer")
    used = committee.ids().filter(index => list.words().has("{index}"))
    expect list == used.map(index => "{index}").join(" ") and used.size == needed
    expect used.count(index => near.has(index)) == min(at_hand, needed)
    expect used.filter(index => not near.has(index)) == far.first_items(max(needed - at_hand, 0))
  }

  expect lines.last() == "audit        every rule held" and nearby.exit_code == 0
}

test "--near changes only the restore's lines, which use the nodes nearby and then the lowest" (
  size: UpTo10Nodes,
  seed: u64,
) with scenarios {
  with_tool(() => {
    var dice = random.new(seed)
    committee = Committee { size }
    for conduct in Conduct.all {
      trial = Trial {
        ..any_trial(conduct, size, edit dice),
        wipes: List.filled_by(dice.below(2), _ => any_nodes(committee, 1, 1, edit dice)),
        repair: dice.below(3) == 0,
      }

      // The shortest lists are the likeliest to make a reader time out.
      for most in [size, committee.pieces_needed()] {
        near = any_nodes(committee, committee.pieces_needed(), most, edit dice)
        expect_nearby_restore(trial, near)
      }
    }
  })
}

test "--near restores whatever would be restored without it, with any liars that a backup can bear" (
  size: UpTo10Nodes,
  seed: u64,
) with scenarios {
  with_tool(() => {
    var dice = random.new(seed)
    committee = Committee { size }
    needed = committee.pieces_needed()
    for liars in 0..=size - needed {
      // These liars all sign, so the upload gets its certificate however many there are.
      lies = dice.sample([Lie.hollow, :corrupt, :fickle], 2)
      trial = Trial { ..any_trial(:honest, size, edit dice), liars, lies }
      expect_nearby_restore(trial, any_nodes(committee, needed, needed, edit dice))
    }
  })
}

// These tests run the real main on a simulated machine.
import server/scenarios { CommandResult, run_command }
import ./command/reports {
  default_heading, default_upload, fickle_pair, four_nodes, missing_file_error, seven_nodes,
}
import ./committee { NodeId }
import ./samples { UpTo10Nodes, node_list }

pub fn with_tool(scene: fn()) {
  scenarios.run(
    main,
    autostart: false,
    files: [
      ("diary", "Dear diary\n"),
      ("empty", ""),
      ("ledger.txt", "January: 1,250.00\nFebruary: 980.50\n"),
      ("monday", "first backup\n"),
      ("tuesday", "second backup\n"),
    ],
    scene,
  )
}

// Checks all that the command prints, and its exit code.
pub fn expect_report(arguments: Str, exit_code: u8, report: Str, stderr: Str = "") {
  with_tool(() => {
    expect run_command(arguments) == CommandResult { exit_code, stdout: report, stderr }
  })
}

// Checks that the command exits with 2 before any report, and names the option that's at fault.
pub fn expect_bad_option(option: Str, arguments: Str) {
  with_tool(() => {
    run = run_command(arguments)
    expect run.exit_code == 2 and run.stdout == "" and run.stderr.contains(option)
  })
}

const readme_report = default_upload + """
  audit        every rule held

  upload       (sample), 64 bytes, inconsistent
  certificate  d9ff4b8de0242189, signed by nodes 1 2 3 5 6
  stored       declared by 5 of 5 honest nodes, held by 5
  uploader     has a certificate
  reader 0     invalid, from pieces 1 3 4
  reader 1     invalid, from pieces 2 3 4
  reader 2     invalid, from pieces 1 4 6
  network      8 rounds, 535 messages, 105 lost, 0 forged
  audit        every rule held

  """

test "the README's example" with scenarios {
  expect_report("--uploader honest --uploader inconsistent", 0, readme_report)
}

test "each file gets a report" with scenarios {
  with_tool(() => {
    run = run_command("diary empty --nodes 4 --readers 1")
    expect run.exit_code == 0
    expect run.stdout.contains("upload       diary, 11 bytes, honest\n")
    expect run.stdout.contains("upload       empty, 0 bytes, honest\n")
    expect run.stdout.count("the file, byte for byte") == 2
  })
}

test "the liars take the named lies in turn" with scenarios {
  with_tool(() => {
    run = run_command("--nodes 10 --lie forger --lie corrupt")
    expect run.stdout.count(" forger") == 2 and run.stdout.count(" corrupt") == 1
    expect run.stdout.count("the file, byte for byte") == 3
  })
}

test "a file is uploaded once in each way that's named" with scenarios {
  with_tool(() => {
    run = run_command("diary --uploader honest --uploader inconsistent")
    (first, some(second)) =
      run.stdout.cut_text("diary, 11 bytes, inconsistent") else panic("no second report")
    expect first.count("the file, byte for byte") == 3
    expect second.count("invalid, from pieces") == 3
  })
}

test "an upload that never arrives has no certificate" with scenarios {
  with_tool(() => {
    run = run_command("--loss 100 --rounds 3")
    expect run.exit_code == 3 and run.stdout.contains("audit        UNFINISHED")
    expect run.stdout.contains("certificate  none\nuploader     has no certificate\n")
    expect run.stdout.count("unfinished, with no certificate") == 3
  })
}

test "too many liars break a rule, which exits with 1" with scenarios {
  with_tool(() => {
    run = run_command("--nodes 4 --liars 2 --lie hollow --uploader stingy --uploader honest")
    expect run.exit_code == 1
    expect run.stdout.count("BROKEN: a certificate has too few honest holders") == 1
    expect run.stdout.contains("unfinished, with 1 of 2 pieces")
  })
}

test "a number that's out of range is a bad option" with scenarios {
  (option, value) =
    each(("--nodes", 0), ("--nodes", 257), ("--loss", 101), ("--readers", -1), ("--liars", 8))
  expect_bad_option(option, "{option} {value}")
}

test "a missing file exits with 2" with scenarios {
  with_tool(() => {
    run = run_command("nowhere")
    expect run.exit_code == 2 and run.stderr == missing_file_error
  })
}

const rivals_report = four_nodes("1 fickle, 3 fickle") + """
  upload       (sample), 64 bytes, twofold
  certificate  452f85cb3fda15d0, signed by nodes 1 2 3
  stored       declared by 1 of 2 honest nodes, held by 1
  certificate  caf938dc18e02927, signed by nodes 0 1 3
  stored       declared by 1 of 2 honest nodes, held by 1
  uploader     has a certificate
  reader 0     a different file (SHA-256 e59469c68e81e243), from pieces 1 2
  reader 1     a different file (SHA-256 e59469c68e81e243), from pieces 2 3
  reader 2     a different file (SHA-256 e59469c68e81e243), from pieces 1 3
  network      11 rounds, 334 messages, 72 lost, 0 forged
  audit        BROKEN: a certificate has too few honest holders
  audit        BROKEN: two different uploads were certified

  """

test "the README's broken run shows both certificates, and that the file isn't the one sent"
    with scenarios {
  expect_report("--nodes 4 --liars 2 --lie fickle --uploader twofold --seed 4", 1, rivals_report)
}

test "an upload that's unfinished sets the exit code, though a later one holds" with scenarios {
  with_tool(() => {
    expect run_command(
      "diary empty --loss 100 --rounds 2 --uploader honest --uploader short"
    ).exit_code == 3
    expect run_command("diary --rounds 20 --uploader short").exit_code == 0
  })
}

test "a missing file ends the command, after the reports of the files before it" with scenarios {
  with_tool(() => {
    run = run_command("diary nowhere empty --nodes 3")
    expect run.exit_code == 2 and run.stdout.contains("liars        none\n")
    expect run.stdout.count("upload       ") == 1 and run.stdout.ends_with("every rule held\n")
  })
}

const monday_report = four_nodes("0 fickle, 3 fickle") + """
  upload       monday, 13 bytes, twofold
  certificate  fd966603b9f260d6, signed by nodes 0 1 3
  stored       declared by 2 of 2 honest nodes, held by 1
  uploader     has a certificate
  reader 0     a different file (SHA-256 a21e1d3ff616464a), from pieces 0 1
  network      9 rounds, 191 messages, 33 lost, 0 forged
  audit        BROKEN: a certificate has too few honest holders

  """

test "a missing file doesn't hide a rule that an earlier upload broke" with scenarios {
  files = each("monday nowhere", "monday nowhere diary")
  expect_report("{files} {fickle_pair}", 1, monday_report, missing_file_error)
}

test "a missing file exits with 2 after an upload that's only unfinished" with scenarios {
  with_tool(() => {
    run = run_command("diary nowhere --rounds 1")
    expect run.exit_code == 2 and run.stdout.contains("audit        UNFINISHED")
  })
}

const tuesday_report = """
  upload       tuesday, 14 bytes, twofold
  certificate  42aa4ff3320893bb, signed by nodes 0 1 2
  stored       declared by 2 of 2 honest nodes, held by 2
  uploader     has a certificate
  reader 0     the file, byte for byte, from pieces 0 1
  network      7 rounds, 182 messages, 36 lost, 0 forged
  audit        every rule held

  """

test "a rule that's broken sets the exit code, though a later file's upload holds" with scenarios {
  expect_report("monday tuesday {fickle_pair}", 1, "{monday_report}\n{tuesday_report}")
}

test "any one upload can set the exit code, whichever file and way it is" with scenarios {
  (options, word, code) = each(
    ("--liars 2 --lie fickle --uploader twofold --uploader twofold", "BROKEN", 1),
    ("--liars 0 --uploader honest --uploader honest --rounds 8", "UNFINISHED", 3),
  )

  with_tool(() => {
    // The uploads that were the only one with this verdict, in some run.
    var deciders = Set<Int>()
    for seed in 0..150 {
      run = run_command("monday tuesday diary --nodes 4 --readers 1 --seed {seed} {options}")
      reports = run.stdout.split_text("\nupload  ").map(report => report.contains(word))
      expect run.exit_code == if reports.has(true) { code } else { 0 }
      if reports.count(has_word => has_word) == 1 { deciders.extend([reports.find(true) else 0]) }
    }

    expect deciders == Set.of([1, 2, 3, 4, 5, 6])
  })
}

test "a cheat's upload that's cut short before any reader could catch it is unfinished"
    with scenarios {
  report = default_heading + """
    upload       (sample), 64 bytes, inconsistent
    certificate  none
    uploader     has no certificate
    reader 0     unfinished, with no certificate
    reader 1     unfinished, with no certificate
    reader 2     unfinished, with no certificate
    network      2 rounds, 92 messages, 24 lost, 0 forged
    audit        UNFINISHED: the rounds ran out, though no rule was broken

    """
  expect_report("--uploader inconsistent --rounds 2", 3, report)
}

test "a cheat's upload whose certificate is only held up by lost messages is unfinished"
    with scenarios {
  report = seven_nodes("0 hollow, 4 hollow") + """
    upload       (sample), 64 bytes, stingy
    certificate  none
    uploader     has no certificate
    reader 0     unfinished, with no certificate
    network      500 rounds, 17,945 messages, 17,415 lost, 0 forged
    audit        UNFINISHED: the rounds ran out, though no rule was broken

    """
  expect_report("--uploader stingy --lie hollow --loss 97 --readers 1 --seed 1", 3, report)
}

test "an upload that a sly liar could still certify to a reader is unfinished" with scenarios {
  report = seven_nodes("0 silent, 4 sly") + """
    upload       (sample), 64 bytes, stingy
    certificate  none
    uploader     has no certificate
    reader 0     unfinished, with no certificate
    network      1 round, 20 messages, 9 lost, 0 forged
    audit        UNFINISHED: the rounds ran out, though no rule was broken

    """
  expect_report("--uploader stingy --lie sly --lie silent --readers 1 --rounds 1", 3, report)
}

test "an upload that could never be certified passes, however soon it's cut short" with scenarios {
  report = seven_nodes("0 hollow, 4 sly") + """
    upload       (sample), 64 bytes, stingy
    certificate  none
    uploader     has no certificate
    network      1 round, 14 messages, 6 lost, 0 forged
    audit        every rule held

    upload       (sample), 64 bytes, short
    certificate  none
    uploader     has no certificate
    network      1 round, 12 messages, 1 lost, 0 forged
    audit        every rule held

    upload       (sample), 64 bytes, mislabeled
    certificate  none
    uploader     has no certificate
    network      1 round, 14 messages, 3 lost, 0 forged
    audit        every rule held

    """
  expect_report(
    "--uploader stingy --uploader short --uploader mislabeled --lie sly --lie hollow --readers 0 --rounds 1",
    0,
    report,
  )
}

test "either of two files sent as one upload could be certified, before any piece arrives"
    with scenarios {
  report = four_nodes("none") + """
    upload       (sample), 64 bytes, twofold
    certificate  none
    uploader     has no certificate
    reader 0     unfinished, with no certificate
    network      0 rounds, 0 messages, 0 lost, 0 forged
    audit        UNFINISHED: the rounds ran out, though no rule was broken

    """
  expect_report("--uploader twofold --nodes 4 --liars 0 --readers 1 --seed 1 --rounds 0", 3, report)
}

test "two files sent as one upload pass once they've split the nodes so that neither has enough"
    with scenarios {
  report = four_nodes("none") + """
    upload       (sample), 64 bytes, twofold
    certificate  none
    uploader     has no certificate
    reader 0     unfinished, with no certificate
    network      50 rounds, 1,386 messages, 273 lost, 0 forged
    audit        every rule held

    """
  expect_report(
    "--uploader twofold --nodes 4 --liars 0 --readers 1 --seed 1 --rounds 50",
    0,
    report,
  )
}

// A node counts only each signer's first acknowledgment, and here the forger's got there first.
test "an upload that the liars block for ever may be called unfinished" with scenarios {
  with_tool(() => {
    run = run_command(
      "--uploader twofold --lie forger --lie hollow --readers 1 --loss 40 --seed 15043"
    )

    expect run.exit_code == 3 and run.stdout.contains("certificate  none\n")
  })
}

test "exit codes outrank each other in the order 1, 4, 2, 3" with scenarios {
  with_tool(() => {
    broken = run_command("monday tuesday {each("", "nowhere")} {fickle_pair} --wipe 1")
    expect broken.stdout.contains("BROKEN") and broken.stdout.contains("LOST")
    expect broken.exit_code == 1

    options = "--rounds 9 --readers 2 --uploader honest --uploader honest --wipe 1,2,3"
    lost = run_command("diary {each("", "nowhere")} {options}")
    expect lost.stdout.contains("UNFINISHED") and lost.stdout.contains("LOST")
    expect lost.exit_code == 4
  })
}

test "an upload goes on until a lost piece arrives, so five honest nodes bear losing two"
    with scenarios {
  report = seven_nodes("1 fickle, 5 forger") + """
    upload       (sample), 64 bytes, honest
    certificate  b84b8bd791f5d5e2, signed by nodes 0 1 2 3 6
    stored       declared by 5 of 5 honest nodes, held by 5
    uploader     has a certificate
    reader 0     the file, byte for byte, from pieces 0 3 6
    reader 1     the file, byte for byte, from pieces 0 2 3
    reader 2     the file, byte for byte, from pieces 1 3 6
    network      13 rounds, 768 messages, 394 lost, 13 forged
    wipe         nodes 2 3, held by 3
    restore 0    the file, byte for byte
    restore 1    the file, byte for byte
    restore 2    the file, byte for byte
    audit        every rule held

    """
  expect_report("--loss 50 --seed 484 --wipe 2,3", 0, report)
}

test "a certified upload is unfinished if its rounds run out while a piece is on its way"
    with scenarios {
  report = seven_nodes("1 fickle, 5 forger") + """
    upload       (sample), 64 bytes, honest
    certificate  b84b8bd791f5d5e2, signed by nodes 0 1 2 3 6
    stored       declared by 5 of 5 honest nodes, held by 4
    uploader     has a certificate
    reader 0     the file, byte for byte, from pieces 0 3 6
    reader 1     the file, byte for byte, from pieces 0 2 3
    reader 2     the file, byte for byte, from pieces 1 3 6
    network      11 rounds, 707 messages, 359 lost, 10 forged
    audit        UNFINISHED: the rounds ran out, though no rule was broken

    """
  expect_report("--loss 50 --seed 484 --wipe 2,3 --rounds 11", 3, report)
}

test "more than 100,000 readers is a bad option" with scenarios {
  // With no rounds, the test fails quickly if the readers are made.
  expect_bad_option("--readers", "--readers 100001 --rounds 0")
}

type HugeNumber = Int where 100_000 < it <= 1 << 56

test "a huge number is refused by every option that counts things, and crashes none" (
  number: HugeNumber,
) with scenarios {
  for option in ["--nodes", "--liars", "--readers", "--loss", "--wipe", "--near"] {
    expect_bad_option(option, "{option} {number}")
  }

  with_tool(() => {
    expect run_command("--rounds {number} --seed {number}").exit_code == 0
  })
}

// A generated command, which uploads the sample once. Its lists are as a user would type them, so
// they may be in any order and name a node twice.
pub data Trial {
  conduct: Conduct,
  nodes: UpTo10Nodes,
  liars: Size,
  lies: List<Lie> = [],
  readers: ReaderCount,
  wipes: List<List<NodeId>> = [],
  repair: Bool = false,
  near: List<NodeId>? = none,
  rounds: Size = 100,
  seed: u64,
}

pub fn any_trial(conduct: Conduct, size: UpTo10Nodes, edit dice: random.Rng) -> Trial {
  Trial {
    conduct,
    nodes: size,
    liars: dice.below((size - 1) / 3 + 2),  // That may be one too many.
    readers: dice.between(1, 2),
    seed: dice.next(),
  }
}

pub fn Trial.run(self) -> CommandResult { run_command(@command_line()) }

fn Trial.command_line(self) -> Text {
  "--uploader {@conduct.name} --nodes {@nodes} --liars {@liars} --readers {@readers}"
    + " --rounds {@rounds} --seed {@seed}"
    + @lies.map(lie => " --lie {lie.name}").join("")
    + @wipes.map(ids => " --wipe {comma_list(ids)}").join("")
    + (if @repair { " --repair" } else { "" })
    + (if @near is some(ids) { " --near {comma_list(ids)}" } else { "" })
}

// Plays the same upload and all of its steps without the command, so that a test can look inside.
pub fn Trial.replay(self) -> (Setup, Simulation) {
  options = Options {
    files: [],
    conducts: [@conduct],
    nodes: @nodes,
    liars: @liars,
    lies: @lies,
    readers: @readers,
    wipes: @wipes.map(node_list),
    repair: @repair,
    near: if @near is some(ids) { [node_list(ids)] } else { [] },
    rounds: @rounds,
    seed: @seed,
  }

  var rng = random.new(@seed)
  setup = make_setup(options, edit rng)
  var run = simulation.run(setup, @conduct, sample_file, rng.next())
  for step in setup.steps { _ = run.play_step(step, setup.max_rounds) }
  (setup, run)
}

pub fn comma_list(ids: [NodeId]) -> Text { ids.map(id => "{id}").join(",") }

// Whether the upload could go on to another step.
pub fn passed_with_certificate(run: CommandResult) -> Bool {
  run.exit_code == 0 and not run.stdout.contains("certificate  none")
}

// What the upload's first reader answered, in the report's words.
pub fn reported_answer(run: CommandResult) -> Text {
  (_, some(reading)) = run.stdout.cut_text("reader 0     ") else panic("there's a reader")
  reading.cut_text(", from pieces").0
}

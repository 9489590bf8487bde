// The helpers that run the real main on a simulated machine. The tests that use them are in
// src/command/, by option.
import server/scenarios { CommandResult, run_command }
import ./committee { NodeId }
import ./samples { UpTo10Nodes, forgers_file, node_list }

pub fn with_tool(scene: fn()) {
  scenarios.run(
    main,
    autostart: false,
    files: [
      ("diary", "Dear diary\n"),
      ("empty", ""),
      ("ledger.txt", "January: 1,250.00\nFebruary: 980.50\n"),
      ("monday", "first backup\n"),
      ("note.txt", forgers_file),
      ("tuesday", "second backup\n"),
    ],
    scene,
  )
}

// Checks all that the command prints, and its exit code.
pub fn expect_report(arguments: Str, exit_code: u8, report: Str, stderr: Str = "") {
  with_tool(() => {
    expect run_command(arguments) == CommandResult { exit_code, stdout: report, stderr }
  })
}

// Checks that the command exits with 2 before any report, and names the option that's at fault.
pub fn expect_bad_option(option: Str, arguments: Str) {
  with_tool(() => {
    run = run_command(arguments)
    expect run.exit_code == 2 and run.stdout == "" and run.stderr.contains(option)
  })
}

// A generated command, which uploads the sample once. Its lists are as a user would type them, so
// they may be in any order and name a node twice.
pub data Trial {
  conduct: Conduct,
  nodes: UpTo10Nodes,
  liars: Size,
  lies: List<Lie> = [],
  readers: ReaderCount,
  wipes: List<List<NodeId>> = [],
  repair: Bool = false,
  near: List<NodeId>? = none,
  rounds: Size = 100,
  seed: u64,
}

pub fn any_trial(conduct: Conduct, size: UpTo10Nodes, edit dice: random.Rng) -> Trial {
  Trial {
    conduct,
    nodes: size,
    liars: dice.below((size - 1) / 3 + 2),  // That may be one too many.
    readers: dice.between(1, 2),
    seed: dice.next(),
  }
}

pub fn Trial.run(self) -> CommandResult { run_command(@command_line()) }

fn Trial.command_line(self) -> Text {
  "--uploader {@conduct.name} --nodes {@nodes} --liars {@liars} --readers {@readers}"
    + " --rounds {@rounds} --seed {@seed}"
    + @lies.map(lie => " --lie {lie.name}").join("")
    + @wipes.map(ids => " --wipe {comma_list(ids)}").join("")
    + (if @repair { " --repair" } else { "" })
    + (if @near is some(ids) { " --near {comma_list(ids)}" } else { "" })
}

// Plays the same upload and all of its steps without the command, so that a test can look inside.
pub fn Trial.replay(self) -> (Setup, Simulation) {
  options = Options {
    files: [],
    conducts: [@conduct],
    nodes: @nodes,
    liars: @liars,
    lies: @lies,
    readers: @readers,
    wipes: @wipes.map(node_list),
    repair: @repair,
    near: if @near is some(ids) { [node_list(ids)] } else { [] },
    rounds: @rounds,
    seed: @seed,
  }

  var rng = random.new(@seed)
  setup = make_setup(options, edit rng)
  var run = simulation.run(setup, @conduct, sample_file, rng.next())
  for step in setup.steps { _ = run.play_step(step, setup.max_rounds) }
  (setup, run)
}

pub fn comma_list(ids: [NodeId]) -> Text { ids.map(id => "{id}").join(",") }

// Whether the upload could go on to another step.
pub fn passed_with_certificate(run: CommandResult) -> Bool {
  run.exit_code == 0 and not run.stdout.contains("certificate  none")
}

// What the upload's first reader answered, in the report's words.
pub fn reported_answer(run: CommandResult) -> Text {
  (_, some(reading)) = run.stdout.cut_text("reader 0     ") else panic("there's a reader")
  reading.cut_text(", from pieces").0
}

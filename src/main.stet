// The command: reads the options and the files, simulates each upload and prints its report.
import cli
import io
import printf
import random
import ./audit { Verdict }
import ./committee { Committee, NodeCount }
import ./conduct { Conduct }
import ./liars { Liar, Lie }
import ./network { Percent }
import ./reader { ReaderCount }
import ./report
import ./simulation { Setup, Simulation }
import ./steps { NodeList }

const sample_name = "(sample)"
const sample_file = "A backup is only as good as the last time that you restored it.\n"

// Uploads each FILE, or a sample, to simulated storage nodes, and reads it back.
data Options {
  files: List<cli.File>,
  conducts: List<Conduct>,   // upload each file once in each of these ways (default: honest)
  nodes: NodeCount = 7,      // how many storage nodes there are
  liars: Size?,              // how many of them lie (default: the most that's under a third)
  lies: List<Lie>,           // how they lie, taken in turn (default: a mix)
  readers: ReaderCount = 3,  // how many readers fetch each upload
  loss: Percent = 20,        // the percentage of messages that are lost
  wipes: List<NodeList>,     // later, lose these nodes' disks together, as in 1,2
  repair: Bool,              // have the nodes rebuild missing pieces, before and after each wipe
  near: List<NodeList>,      // restore from these nodes' pieces where they're enough, as in 1,2,3
  rounds: Size = 500,        // give up on an upload or a later step after this many rounds
  seed: u64 = 1,             // the same seed repeats a run
}
  where liars is not some(count) or count <= nodes, "--liars is more than --nodes",
    wipes.all(wipe => wipe.nodes.all(id => id < nodes)), "--wipe names a node that isn't there",
    near.all(list => list.nodes.all(id => id < nodes)), "--near names a node that isn't there",
    steps.sources_of(near) is not :near(ids)
      or ids.size >= Committee { size: nodes }.pieces_needed(),
    "--near names fewer nodes than it takes to rebuild"

Options is cli.Cli {
  files as "FILE",
  conducts as "--uploader",
  lies as "--lie",
  wipes as "--wipe LIST",
  near as "--near LIST"
}

fn choose_liars(committee: Committee, options: Options, edit rng: random.Rng) -> List<Liar> {
  ids = rng.sample(committee.ids(), options.liars else committee.max_liars())
  lies = if options.lies.is_empty() { rng.sample(Lie.all, Lie.all.size) } else { options.lies }
  List.filled_by(ids.size, at => Liar { id: ids[at], lie: lies[at % lies.size] })
}

fn make_setup(options: Options, edit rng: random.Rng) -> Setup {
  committee = Committee { size: options.nodes }
  Setup {
    committee,
    liars: choose_liars(committee, options, edit rng),
    reader_count: options.readers,
    loss: options.loss,
    max_rounds: options.rounds,
    steps: steps.plan(
      options.wipes,
      options.repair,
      options.readers,
      steps.sources_of(options.near),
    ),
  }
}

// Uploads the file once in each way, and prints the reports.
fn upload(
  setup: Setup,
  conducts: [Conduct],
  name: Str,
  file: [u8],
  edit rng: random.Rng,
) -> List<Verdict> {
  // It returns just the verdicts that it reports, and reports every one that the audit gives,
  // except that a `held` gives way to the next step's.
  claim result.size == conducts.size
  claim every report.verdict_lines(reported) returned _ { result.has(reported) }
  claim every verdict in result {
    any report.verdict_lines(reported) returned _ { reported == verdict }
  }

  claim every audit.verdict(_, _, _) returned verdict { verdict is :held or result.has(verdict) }
  claim every_step_left_enough() or any verdict in result { verdict is :broken(_) | :lost }

  conducts.map(conduct => {
    var run = simulation.run(setup, conduct, file, rng.next())
    Console.print("")
    print_lines(report.upload_lines(name, file, conduct, run))
    verdict = follow_up(edit run, setup, conduct, file)
    print_lines(report.verdict_lines(verdict))
    verdict
  })
}

// Takes a certified upload through the later steps while every rule holds, and prints their lines.
// Returns the audit's last verdict.
fn follow_up(edit run: Simulation, setup: Setup, conduct: Conduct, file: [u8]) -> Verdict {
  claim run.cluster.continues(old run.cluster)
  claim every_step_left_enough() or result is :broken(_) | :lost

  var verdict = audit.verdict(run, conduct, file)
  for step in setup.steps {
    if verdict is not :held or run.cluster.uploader.certificate is none { break }
    holders = run.play_step(step, setup.max_rounds)
    print_lines(report.step_lines(step, holders, file, run))
    verdict = audit.verdict(run, conduct, file)
  }

  verdict
}

// After each step so far, enough honest nodes held a piece to rebuild the file.
spec fn every_step_left_enough() -> Bool {
  every Simulation.play_step(run, _, _) returned holders {
    holders.at_end >= run.cluster.committee.pieces_needed()
  }
}

fn print_lines(lines: [Text]) {
  for line in lines { Console.print(line) }
}

fn exit_code(verdicts: [Verdict]) -> u8 {
  // A breach in any upload outweighs the rest, and then a loss does. 0 means that every one held.
  claim (result == 1) == any verdict in verdicts { verdict is :broken(_) }
  claim (result == 0) == every verdict in verdicts { verdict is :held }
  claim (result is 1 | 4) == any verdict in verdicts { verdict is :broken(_) | :lost }
  claim result is 0 | 1 | 3 | 4

  if verdicts.any(verdict => verdict is :broken(_)) { return 1 }
  if verdicts.has(:lost) { return 4 }
  if verdicts.has(:unfinished) { 3 } else { 0 }
}

fn main() -> u8 {
  // Every verdict that's reported counts. A breach outweighs the rest, even an unreadable file,
  // and then a loss does.
  claim (result == 1) == any report.verdict_lines(verdict) returned _ { verdict is :broken(_) }
  claim (result is 1 | 4)
    == any report.verdict_lines(verdict) returned _ { verdict is :broken(_) | :lost }
  claim if result == 0 {
    every report.verdict_lines(verdict) returned _ { verdict is :held }
  }

  claim if result == 3 {
    any report.verdict_lines(verdict) returned _ { verdict is :unfinished }
  }

  claim result <= 4

  // Nor can a wipe that leaves too few honest holders go unreported.
  claim every_step_left_enough() or result is 1 | 4

  options = cli.read<Options>("backup-sim") catch e { return cli.report(e) }
  conducts: List<Conduct> = if options.conducts.is_empty() {
    [:honest]
  } else {
    copy options.conducts
  }

  var rng = random.new(options.seed)
  setup = make_setup(options, edit rng)
  print_lines(report.setup_lines(setup))
  if options.files.is_empty() {
    return exit_code(upload(setup, conducts, sample_name, sample_file, edit rng))
  }

  var verdicts = List<Verdict>()
  for named in options.files {
    invariant every_step_left_enough() or any verdict in verdicts { verdict is :broken(_) | :lost }
    invariant every report.verdict_lines(reported) returned _ { verdicts.has(reported) }
    invariant every verdict in verdicts {
      any report.verdict_lines(reported) returned _ { reported == verdict }
    }

    file = io.read(named.path()) catch e {
      // A breach or a loss outweighs this too, or it would pass for a typing mistake.
      code = exit_code(verdicts)
      return io.report(if code is 1 | 4 { code } else { 2 }, "backup-sim: {e}")
    }

    verdicts += upload(setup, conducts, printf.replace_control_chars(named.text()), file, edit rng)
  }

  exit_code(verdicts)
}

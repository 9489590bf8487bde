import random
import ./committee { Committee, NodeCount, NodeId }
import ./liars { Liar, Lie }
import ./pieces
import ./samples { UpTo13Nodes, forgers_file, wipe_of }
import ./simulation { Setup }
import ./steps { Step }

fn setup_of(size: NodeCount, lies: [Lie], seed: u64) -> Setup {
  committee = Committee { size }
  var rng = random.new(seed)
  ids = rng.sample(committee.ids(), lies.size)
  liars = List.filled_by(ids.size, at => Liar { id: ids[at], lie: lies[at] })
  Setup { committee, liars, reader_count: 3, loss: 20, max_rounds: 100 }
}

fn judged(setup: Setup, conduct: Conduct, file: [u8], seed: u64) -> Verdict {
  verdict(simulation.run(setup, conduct, file, seed), conduct, file)
}

// The README's rule for a cheat's upload with no certificate, worked out from the setup.
fn uncertified_verdict(setup: Setup, run: Simulation) -> Verdict {
  lies = setup.liars.map(liar => liar.lie)
  made_up = pieces.manifest_of(setup.committee, forgers_file).fingerprint
  deliveries = run.cluster.uploader.deliveries
  for fingerprint in deliveries.map(sent => sent.piece.manifest.fingerprint) {
    holding = run.cluster.nodes.count(place => place?.piece?.manifest.fingerprint == fingerprint)
    waiting = deliveries.count(
      sent => sent.piece.manifest.fingerprint == fingerprint
        and sent.piece.matches_label(setup.committee)
        and run.cluster.nodes[sent.to] is some(node)
        and node.piece is none
    )

    all_sign = (lies.has(:sly) and setup.reader_count > 0)
      or (lies.has(:forger) and fingerprint == made_up and 3 * lies.size < setup.committee.size)
    helpers = lies.count(lie => all_sign or lie is :hollow | :corrupt | :fickle)
    if holding + waiting + helpers >= setup.committee.quorum() { return :unfinished }
  }

  :held
}

type BearableLoss = Int where 0 <= it <= 40

test "with under a third lying, every rule holds" (
  size: UpTo13Nodes,
  lies: [Lie; 4],
  conduct: Conduct,
  loss: BearableLoss,
  file: List<u8>,
  seed: u64,
) {
  setup = Setup { ..setup_of(size, lies[..(size - 1) / 3], seed), loss }
  run = simulation.run(setup, conduct, file, seed)

  // Only a forger can block an upload that has enough signers, and only if it's split in two.
  is_blocked = conduct is :twofold
    and setup.liars.any(liar => liar.lie is :forger)
    and run.certificates().is_empty()
  expect verdict(run, conduct, file)
    == if is_blocked { uncertified_verdict(setup, run) } else { :held }
}

test "every rule holds for each lie with each kind of uploader" {
  lie = each(Lie.all)
  expect judged(setup_of(7, [lie, lie], 1), each(Conduct.all), "deeds", 1) == :held
}

test "a forger doesn't complete a stingy upload's quorum by chance, just as the rounds run out" {
  setup = Setup { ..setup_of(11, [:corrupt, :forger, :fickle], 19), loss: 24 }
  run = simulation.run(setup, :stingy, "", 19)
  expect run.certificates() == [] and verdict(run, :stingy, "") == :held
}

test "running out of rounds is a fault only if there could be a certificate, whatever is lost" {
  setup = Setup { ..setup_of(4, [], 1), loss: 100 }
  expect judged(setup, :honest, "deeds", 1) == :unfinished
  expect judged(setup, each(:inconsistent, :twofold, :stingy), "deeds", 1) == :unfinished
  expect judged(setup, each(:mislabeled, :short), "deeds", 1) == :held
}

// A stingy upload needs the signature of every liar.
fn stingy_verdict(lies: [Lie], reader_count: Size) -> Verdict {
  judged(Setup { ..setup_of(7, lies, 1), reader_count, max_rounds: 1 }, :stingy, "deeds", 1)
}

test stingy_verdict {
  [:hollow, :corrupt], 0 => :unfinished
  [:fickle, :fickle], 1  => :unfinished
  [:hollow, :silent], 1  => :held
  [:hollow, :forger], 1  => :held
  [:sly, :silent], 1     => :unfinished
  [:forger, :sly], 1     => :unfinished
  [:sly, :hollow], 0     => :held
}

type FewReaders = Int where 0 <= it <= 2
type FewRounds = Int where 0 <= it <= 6

test "a cheat's upload that's cut short is judged by the count, however many lie" (
  size: UpTo13Nodes,
  lies: List<Lie>,
  reader_count: FewReaders,
  max_rounds: FewRounds,
  seed: u64,
) {
  setup = Setup { ..setup_of(size, lies.first_items(size), seed), reader_count, max_rounds }
  file = each("deeds", forgers_file)
  for conduct in Conduct.all.filter(conduct => conduct is not :honest) {
    run = simulation.run(setup, conduct, file, seed)
    if run.certificates().is_empty() {
      expect verdict(run, conduct, file) == uncertified_verdict(setup, run)
    }
  }
}

test "more rounds never certify an upload that passed without a certificate" {
  file = each("deeds", forgers_file)
  setup = Setup { ..setup_of(7, [each(Lie.all), each(Lie.all)], 1), reader_count: each(0, 1) }
  for conduct in Conduct.all {
    for seed in [u64(1), 2, 3] {
      if simulation.run(setup, conduct, file, seed).certificates().is_empty() { continue }
      for max_rounds in 0..6 {
        cut = simulation.run(Setup { ..setup, max_rounds }, conduct, file, seed)
        expect not cut.certificates().is_empty() or verdict(cut, conduct, file) == :unfinished
      }
    }
  }
}

test "the liars count for the forgers' own file only where rule 7 needs them to" {
  setup = Setup { ..setup_of(7, [:forger, :silent], 1), max_rounds: 1 }
  expect judged(setup, :stingy, forgers_file, 1) == :unfinished
  expect judged(setup, each(:short, :mislabeled), forgers_file, 1) == :held

  lies: List<Lie> = each([:silent, :silent], [:forger, :forger, :forger])
  expect judged(Setup { ..setup_of(7, lies, 1), max_rounds: 0 }, :stingy, forgers_file, 1) == :held
}

// The breaches that the audit finds in 30 runs with these liars.
fn breaches(lies: [Lie], conduct: Conduct, size: NodeCount = 4) -> Set<Breach> {
  var found = Set<Breach>()
  for seed in 0..30 {
    setup = setup_of(size, lies, u64(seed))
    if judged(setup, conduct, "deeds", u64(seed)) is :broken(list) { found.extend(list) }
  }

  found
}

test "with too many liars, the audit catches each kind of breach" {
  expect breaches([:hollow, :hollow], :stingy) == Set.of([Breach.too_few_holders])
  expect breaches([:fickle, :fickle], :twofold)
    == Set.of([Breach.too_few_holders, :rival_certificates, :readers_disagree])
  expect breaches([:forger, :forger, :forger], :honest).has(:honest_file_lost)
  expect breaches([:forger, :forger, :forger], :inconsistent).has(:inconsistency_missed)
}

test "one honest holder too few is a breach, and just enough isn't, for any number of nodes" {
  size: NodeCount = each(2, 3, 4, 5, 6, 7, 8, 9, 10, 13, 31)
  bearable = (size - 1) / 3
  for extra in [0, 1] {
    setup = Setup { ..setup_of(size, List.filled(bearable + extra, Lie.hollow), 1), max_rounds: 30 }
    run = simulation.run(setup, :stingy, "deeds", 1)
    expect run.cluster.nodes.count(place => place?.piece is not none) == size - 2 * bearable - extra
    expect verdict(run, :stingy, "deeds")
      == if extra == 0 { Verdict.held } else { :broken([:too_few_holders]) }
  }
}

test "the audit catches the other breaches among seven nodes too" {
  expect breaches(List.filled(4, Lie.fickle), :twofold, 7)
    == Set.of([Breach.too_few_holders, :rival_certificates, :readers_disagree])
  expect breaches(List.filled(5, Lie.forger), :honest, 7).has(:honest_file_lost)
  expect breaches(List.filled(5, Lie.forger), :inconsistent, 7).has(:inconsistency_missed)
}

test "a run that's cut off once a cheat has been certified is unfinished" {
  setup = setup_of(7, [], 1)
  rounds = simulation.run(setup, :inconsistent, "deeds", 1).rounds
  expect judged(Setup { ..setup, max_rounds: rounds - 1 }, :inconsistent, "deeds", 1) == :unfinished
}

// The breaches that first show after a wipe and this step, in runs where the liars are a quorum by
// themselves. The command would have stopped at the upload, which is already broken.
fn later_breaches(forgers: Size, conduct: Conduct, reader_count: Size, step: Step) -> Set<Breach> {
  lies = List.filled(forgers, Lie.forger) + List.filled(5 - forgers, Lie.fickle)
  var found = Set<Breach>()
  for seed in 0..60 {
    setup = Setup { ..setup_of(7, lies, u64(seed)), reader_count, max_rounds: 30 }
    var run = simulation.run(setup, conduct, "deeds", u64(seed))
    if run.cluster.uploader.certificate is none { continue }
    :broken(earlier) = verdict(run, conduct, "deeds") else panic("two honest nodes are too few")

    _ = run.play_step(wipe_of(setup.committee.ids()), 30)
    _ = run.play_step(step, 30)
    :broken(later) = verdict(run, conduct, "deeds") else panic("they're still too few")
    found.extend(later.filter(breach => not earlier.has(breach)))
  }

  found
}

test "the audit checks the certificates and answers of a repair and of a restore" {
  step: Step = each(:repair, :restore(1, :anywhere))
  expect later_breaches(2, :honest, 1, step) == Set.of([Breach.rival_certificates])

  // It takes three forgers to serve their made-up file.
  expect later_breaches(3, :honest, 1, step)
    .has_all(Set.of([Breach.honest_file_lost, :readers_disagree]))
  expect later_breaches(3, :inconsistent, 0, step).has(:inconsistency_missed)
}

test "a wipe breaks no rule, and loses the backup just when it leaves too few honest holders" {
  size: NodeCount = each(1, 2, 3, 4, 5, 6, 7, 10, 13)
  var run = simulation.run(setup_of(size, [], 1), :honest, "deeds", 1)
  for id in 0..size {
    _ = run.play_step(wipe_of([id]), 0)
    expect verdict(run, :honest, "deeds")
      == if id < (size - 1) / 3 * 2 { Verdict.held } else { :lost }
  }
}

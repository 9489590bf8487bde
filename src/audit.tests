import random
import ./committee { Committee, NodeCount }
import ./liars { Liar, Lie }
import ./simulation { Setup }

fn setup_of(size: NodeCount, lies: [Lie], seed: u64) -> Setup {
  committee = Committee { size }
  var rng = random.new(seed)
  ids = rng.sample(committee.ids(), lies.size)
  liars = List.filled_by(ids.size, at => Liar { id: ids[at], lie: lies[at] })
  Setup { committee, liars, reader_count: 3, loss: 20, max_rounds: 100 }
}

fn judged(setup: Setup, conduct: Conduct, file: [u8], seed: u64) -> Verdict {
  verdict(simulation.run(setup, conduct, file, seed), conduct, file)
}

type SmallCount = Int where 1 <= it <= 13
type BearableLoss = Int where 0 <= it <= 40

test "with under a third lying, every rule holds" (
  size: SmallCount,
  lies: [Lie; 4],
  conduct: Conduct,
  loss: BearableLoss,
  file: List<u8>,
  seed: u64,
) {
  setup = Setup { ..setup_of(size, lies[..(size - 1) / 3], seed), loss }
  expect judged(setup, conduct, file, seed) == :held
}

test "every rule holds for each lie with each kind of uploader" {
  lie = each(Lie.all)
  expect judged(setup_of(7, [lie, lie], 1), each(Conduct.all), "deeds", 1) == :held
}

test "a forger doesn't complete a stingy upload's quorum by chance, just as the rounds run out" {
  setup = Setup { ..setup_of(11, [:corrupt, :forger, :fickle], 19), loss: 24 }
  run = simulation.run(setup, :stingy, "", 19)
  expect run.certificates() == [] and verdict(run, :stingy, "") == :held
}

test "running out of rounds is a fault only if something is owed" {
  setup = Setup { ..setup_of(4, [], 1), loss: 100 }
  expect judged(setup, :honest, "deeds", 1) == :unfinished
  expect judged(setup, :inconsistent, "deeds", 1) == :held
}

// The breaches that the audit finds in 30 runs with these liars.
fn breaches(lies: [Lie], conduct: Conduct, size: NodeCount = 4) -> Set<Breach> {
  var found = Set<Breach>()
  for seed in 0..30 {
    setup = setup_of(size, lies, u64(seed))
    if judged(setup, conduct, "deeds", u64(seed)) is :broken(list) { found.extend(list) }
  }

  found
}

test "with too many liars, the audit catches each kind of breach" {
  expect breaches([:hollow, :hollow], :stingy) == Set.of([Breach.too_few_holders])
  expect breaches([:fickle, :fickle], :twofold)
    == Set.of([Breach.too_few_holders, :rival_certificates, :readers_disagree])
  expect breaches([:forger, :forger, :forger], :honest).has(:honest_file_lost)
  expect breaches([:forger, :forger, :forger], :inconsistent).has(:inconsistency_missed)
}

test "one honest holder too few is a breach, and just enough isn't, for any number of nodes" {
  size: NodeCount = each(2, 3, 4, 5, 6, 7, 8, 9, 10, 13, 31)
  bearable = (size - 1) / 3
  for extra in [0, 1] {
    setup = Setup { ..setup_of(size, List.filled(bearable + extra, Lie.hollow), 1), max_rounds: 30 }
    run = simulation.run(setup, :stingy, "deeds", 1)
    expect run.cluster.nodes.count(place => place?.piece is not none) == size - 2 * bearable - extra
    expect verdict(run, :stingy, "deeds")
      == if extra == 0 { Verdict.held } else { :broken([:too_few_holders]) }
  }
}

test "the audit catches the other breaches among seven nodes too" {
  expect breaches(List.filled(4, Lie.fickle), :twofold, 7)
    == Set.of([Breach.too_few_holders, :rival_certificates, :readers_disagree])
  expect breaches(List.filled(5, Lie.forger), :honest, 7).has(:honest_file_lost)
  expect breaches(List.filled(5, Lie.forger), :inconsistent, 7).has(:inconsistency_missed)
}

test "a run that's cut off once a cheat has been certified is unfinished" {
  setup = setup_of(7, [], 1)
  rounds = simulation.run(setup, :inconsistent, "deeds", 1).rounds
  expect judged(Setup { ..setup, max_rounds: rounds - 1 }, :inconsistent, "deeds", 1) == :unfinished
}

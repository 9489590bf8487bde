// Generated commands with --wipe and --repair, compared with a model of their lines.
import random
import server/scenarios { CommandResult }
import ../committee { NodeId }
import ../conduct { Conduct }
import ../main { Trial, any_trial, passed_with_certificate, reported_answer, with_tool }
import ../samples { UpTo10Nodes }

// A model of the lines that follow a certified upload's, given which nodes are honest, which hold a
// piece of it and what its readers answer. It follows README.md, and shares no code with the steps.
fn later_lines(trial: Trial, honest: Set<Int>, take holders: Set<Int>, answer: Str) -> Text {
  size = trial.nodes
  var lines = ""
  for done in 0..=trial.wipes.size {
    if done > 0 {
      named = List.filled_by(size, id => id).filter(id => trial.wipes[done - 1].has(id))
      holders.retain(id => not named.has(id))
      lines += "wipe         nodes {named.map(id => "{id}").join(" ")}, held by {holders.size}\n"
      if holders.size < size - (size - 1) / 3 * 2 {
        return lines + "audit        LOST: too few honest nodes hold a piece\n"
      }
    }

    if not trial.repair { continue }
    lacking = honest.size - holders.size
    if lacking > 0 and answer == "invalid" {
      lines += "repair       invalid, held by {holders.size}\n"
    } else {
      holders = copy honest
      lines += "repair       {lacking} rebuilt, held by {holders.size}\n"
    }
  }

  if trial.repair or not trial.wipes.is_empty() {
    for id in 0..trial.readers { lines += "restore {id}    {answer}\n" }
  }

  lines + "audit        every rule held\n"
}

// What the command gives without the later steps, with the model's lines in place of the audit's.
fn expected_result(trial: Trial) -> CommandResult {
  upload_only = Trial { ..trial, wipes: [], repair: false }
  plain = upload_only.run()
  if not passed_with_certificate(plain) { return plain }

  (setup, run) = upload_only.replay()
  certified = run.certificates()[0].fingerprint
  ids = List.filled_by(trial.nodes, id => id)
  honest = ids.filter(id => setup.liars.all(liar => liar.id != id))
  holders = ids.filter(id => run.cluster.nodes[id]?.piece?.manifest.fingerprint == certified)
  later = later_lines(trial, Set.of(honest), Set.of(holders), reported_answer(plain))
  CommandResult {
    exit_code: if later.contains("LOST") { 4 } else { 0 },
    stdout: plain.stdout.trim_suffix("audit        every rule held\n") + later,
  }
}

test "the later steps agree with a model, and leave the upload's lines alone" (
  size: UpTo10Nodes,
  seed: u64,
) with scenarios {
  with_tool(() => {
    var dice = random.new(seed)
    for conduct in Conduct.all {
      trial = Trial {
        ..any_trial(conduct, size, edit dice),
        wipes: List.filled_by(
          dice.below(4),
          _ => List.filled_by(dice.between(1, 3), _ => NodeId(dice.below(size))),
        ),
        repair: dice.below(3) > 0,
      }

      expect trial.run() == expected_result(trial)
    }
  })
}

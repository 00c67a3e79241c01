// Decides which runs, and which of their inputs, may have gone into one version.
import ./history { History, RunId, Version }
import ./inputs { Confidence, Input }

// A run whose first `count` inputs may have gone into a version. Those are the ones that it had
// read by the version's last write.
pub data Contribution { run: RunId, count: Size, confidence: Confidence, is_piped: Bool }

pub spec fn is_within(part: Contribution, inputs: [List<Input>]) -> Bool {
  Int(part.run) < inputs.size and part.count <= inputs[Int(part.run)].size
}

// The runs that could have made a version, and then the runs that were piped to those.
pub fn contributions_to(
  history: History,
  inputs: [List<Input>],
  version: Version,
) -> List<Contribution> {
  claim every part in result { is_within(part, inputs) }

  var runs = version.authorship.candidates()
  maker_count = runs.size
  confidence: Confidence = if maker_count > 1 {
    :possible
  } else if version.authorship.is_witnessed() {
    :seen
  } else {
    :probable
  }

  var position = 0
  while position < runs.size {
    for feeder in history.feeders(runs[position]) { runs.push_unique(feeder) }
    position += 1
  }

  horizon = version.horizon()
  var parts = List<Contribution>()
  for at, run in runs {
    count = inputs[Int(run)].partition_point(input => input.read.first <= horizon)
    parts.push(Contribution { run, count, confidence, is_piped: at >= maker_count })
  }

  parts
}

// Decides which runs, and which of their inputs, may have gone into one version.
import ./history { History, RunId, Version }
import ./inputs { Confidence, Input }

// A run whose first `count` inputs may have gone into a version. Those are the ones that it had
// read by the version's last write, and all that were declared.
pub data Contribution { run: RunId, count: Size, confidence: Confidence, is_piped: Bool }

pub spec fn is_within(part: Contribution, inputs: [List<Input>]) -> Bool {
  Int(part.run) < inputs.size and part.count <= inputs[Int(part.run)].size
}

pub spec fn are_in_order(inputs: [Input]) -> Bool {
  every later, input in inputs {
    every earlier in 0..later { inputs[earlier].read.first <= input.read.first }
  }
}

// Whether each candidate brings all that it had read by the version's last write, or declared.
pub spec fn has_makers_inputs(
  history: History,
  parts: [Contribution],
  inputs: [List<Input>],
  version: Version,
) -> Bool {
  every run in version.authorship.candidates() {
    any part in parts {
      part.run == run and is_within(part, inputs) and every position, input in inputs[Int(run)] {
        position < part.count
          or (input.read.first > version.last_write
            and history.runs.get(Int(run)) is some(reader)
            and input.read.first > reader.declared_at)
      }
    }
  }
}

// The runs that could have made a version, and then the runs that were piped to those.
pub fn contributions_to(
  history: History,
  inputs: [List<Input>],
  version: Version,
) -> List<Contribution> {
  proved require every found in inputs { are_in_order(found) }
  claim every part in result { is_within(part, inputs) }

  // The runs that are named as makers are the candidates, and a pipe is traced all the way back.
  claim every run in version.authorship.candidates() {
    any part in result { part.run == run and not part.is_piped }
  }

  claim every part in result {
    if part.is_piped {
      any other in result { history.feeders(other.run).has(part.run) }
    } else {
      version.authorship.candidates().has(part.run)
    }
  }

  claim every part in result {
    every feeder in history.feeders(part.run) {
      any other in result { other.run == feeder }
    }
  }

  // Each brings just what it had read by the horizon, or by the time of its declarations.
  claim every part in result {
    every position, input in inputs[Int(part.run)] {
      (position < part.count)
        == (input.read.first <= max(version.last_write + 1, version.mapped_until)
          or input.read.first <= history.runs[part.run].declared_at)
    }
  }

  claim has_makers_inputs(history, result, inputs, version)

  // A link is only sure if there's one candidate, and it was seen or declared the file.
  claim every part in result {
    (part.confidence is :possible) == (version.authorship.candidates().size > 1)
      and (part.confidence != :seen or version.authorship.is_attested())
  }

  makers = version.authorship.candidates()
  confidence: Confidence = if makers.size > 1 {
    :possible
  } else if version.authorship.is_attested() {
    :seen
  } else {
    :probable
  }

  runs = with_feeders(history, makers)
  List.filled_by(runs.size, at => {
    // If a run prints nothing, the last write to its redirected output came before it began.
    horizon = max(version.horizon(), history.runs[runs[at]].declared_at)
    count = inputs[Int(runs[at])].partition_point(input => input.read.first <= horizon)
    Contribution { run: runs[at], count, confidence, is_piped: at >= makers.size }
  })
}

pub fn with_feeders(history: History, makers: [RunId]) -> List<RunId> {
  claim makers.is_prefix_of(result) and result.is_empty() == makers.is_empty()
  claim every run in result {
    every feeder in history.feeders(run) { result.has(feeder) }
  }

  claim every at in makers.size..result.size {
    any run in result { history.feeders(run).has(result[at]) }
  }

  var runs = copy makers, position = 0
  while position < runs.size {
    runs.append(history.feeders(runs[position]).filter(feeder => not runs.has(feeder)))
    position += 1
  }

  runs
}

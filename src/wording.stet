// How files, runs, times, gaps and doubts are named in every report.
import printf
import shlex
import zone { Zone }
import ./changes { Change, Difference }
import ./doubts { Doubt }
import ./history { GapId, History, RunId, VersionId }
import ./inputs { Confidence }
import ./paths
import ./staleness { Finding }

// `here` is the working folder, which paths are shown relative to.
pub data Wording { history: read History, here: Text, zone: Zone }

// People count from 1.
pub fn number(index: Int) -> Int { index + 1 }

// Keeps a name or a command to one line, and from controlling the terminal.
pub fn printable(text: Str) -> Text { printf.replace_control_chars(text.replace("\n", `\n`)) }

pub fn Wording.path(self, path: Str) -> Text {
  relative = if path == @here { "." } else { paths.below(path, @here) else path }
  printable(if @here == "/" { path } else { relative })
}

pub fn Wording.version(self, id: VersionId) -> Text {
  "{@path(@history.versions[id].path)} #{number(Int(id))}"
}

pub fn Wording.run(self, id: RunId) -> Text {
  "run {number(Int(id))}: {command_line(@history.runs[id].launch.command)}"
}

fn command_line(command: [Text]) -> Text {
  printable(command.map(word => shlex.quote(word)).join(" "))
}

pub fn Wording.runs(self, ids: [RunId]) -> Text {
  "{if ids.size == 1 { "run" } else { "runs" }} {ids.map(id => "{number(Int(id))}").join(", ")}"
}

pub fn Wording.time(self, moment: Moment) -> Text {
  local = @zone.to_local(Moment.from_seconds(moment.seconds()))
  "{local.date} {local.time} {@zone.offset_at(moment).name}"
}

pub fn Wording.gap(self, id: GapId) -> Text {
  gap = @history.gaps[id]
  cause = match gap.cause {
    :crashed => "the recorder crashed"
    :stopped => "the recorder was stopped"
    :events_lost => "watch events were lost"
    :not_watched(folder) => "{@path(folder)} wasn't watched"
    :unreachable(folder) => "{@path(folder)} couldn't be watched"
    :unreported => "a file changed with no watch event"
    :run_missed(command, _) => "a command went ahead unrecorded ({command_line(command)})"
  }

  span = if gap.began is some(began) { "between {@time(began)} and" } else { "up to" }
  going = if gap.running.is_empty() { "" } else { ", with {@runs(gap.running)} going" }
  "gap {number(Int(id))}: {cause}, {span} {@time(gap.ended)}{going}"
}

pub fn Wording.doubt(self, doubt: Doubt) -> Text {
  match doubt {
    :several_makers(id) =>
      "{@version(id)} could have been made by any of {@runs(@history.makers(id))}"
    :unseen_write(id) =>
      "{@version(id)} is put down to {@runs(@history.makers(id))} by timing alone"
    :other_writer(id) => "{@version(id)} may also have been written by an unrecorded program"
    :changed_in_gap(id, gap) => "{@version(id)} has no explanation, because of {@gap(gap)}"
    :changed_outside_runs(id) => "{@version(id)} was written outside any recorded run"
    :missed_rival(id, gap) => "{@version(id)} may have another maker, because of {@gap(gap)}"
    :may_keep_contents(id, earlier) =>
      "{@version(id)} may still hold some of #{number(Int(earlier))}, but that isn't traced"
    :may_hold(id, earlier) => "{@version(id)} may still hold some of #{number(Int(earlier))}, as nothing shows that it's gone"
    :interrupted(run, gap) => "{@runs([run])} may have had other inputs, because of {@gap(gap)}"
    :recorded_late(run) => "{@runs([run])} may have had other inputs, as its start was missed"
    :hidden_process(run) =>
      "{@runs([run])} may have had other inputs, as one of its processes was hidden"
    :unrecorded_pipe(run) => "{@runs([run])} may have had other inputs, from an unrecorded pipe"
    :unseen_read(run, id) => "{@runs([run])} named {@version(id)}, but wasn't seen reading it"
    :taken_for_output(run, id) =>
      "{@runs([run])} may have read {@version(id)} before replacing it, but that isn't traced"
    :covers_nothing(run, given) => "{@declared(run, given)}, which covered no file"
    :unreadable_input(run, given) => "{@declared(run, given)}, which couldn't be read in full"
    :unwatched_input(run, given) =>
      "{@declared(run, given)}, which leads outside the watched folders"
  }
}

fn Wording.declared(self, run: RunId, given: Str) -> Text {
  "{@runs([run])} declared the input '{printable(given)}'"
}

pub fn Wording.change(self, change: Change) -> Text {
  name = @path(change.name)
  match change.kind {
    :written_again => "{name} was written to again"
    :replaced(id) | :corrected_later(id, _) => "{name} was replaced by #{number(Int(id))}"
    :repointed(path, _) if path == change.name => "{name} is now another file"
    :repointed(path, _) => "{name} now leads to {@path(path)}"
    :drifted(difference) => "{name} {difference_label(difference)}"
  }
}

table difference_label(difference: Difference) -> Str {
  :added   => "was added"
  :removed => "was removed"
  :changed => "has changed"
}

table staleness_label(confidence: Confidence) -> Str {
  :seen     => "stale"
  :probable => "probably stale"
  :possible => "possibly stale"
}

pub fn Wording.finding(self, finding: Finding) -> Text {
  match finding {
    :stale(confidence, change) => "{staleness_label(confidence)}, as {@change(change)}"
    :unknown(id) => "can't tell if it's stale, as {@version(id)} changed in a gap"
    :unreachable(run, position) => {
      given = @history.runs[run].launch.declared.inputs[position].given
      "can't tell if it's stale, as {printable(given)} can't be reached"
    }
  }
}

// The answers to the user's questions, as text.
import ./ancestry { Ancestry }
import ./contributions { Contribution }
import ./declarations { DeclaredInput }
import ./doubts { lineage_of }
import ./history { GapId, RunId, Version, VersionId }
import ./inputs { Confidence, Input }
import ./listings { Covered, Standing }
import ./lookups { Lookups }
import ./paths
import ./staleness
import ./wording { Wording, number, printable }

// `why` shows this many doubts, and `trace` shows them all.
const brief_doubts = 10

pub type Depth = one_step | every_step

pub fn explain(words: Wording, lookups: Lookups, id: VersionId, depth: Depth) -> Text {
  ancestry = Ancestry.of(words.history, lookups)
  lineage = lineage_of(ancestry, id)
  var page = Page { words, ancestry, depth }
  for version in if depth is :every_step { lineage.versions[..] } else { lineage.versions[..1] } {
    page.add_version(version)
    page.add(0, "")
  }

  if staleness.findings(ancestry).get(id) is some(finding) {
    page.add(0, "{words.version(id)}: {words.finding(finding)}")
  }

  doubts = lineage.doubts.keys()
  shown = if depth is :every_step { doubts.size } else { min(doubts.size, brief_doubts) }
  page.add(0, if doubts.is_empty() { "No doubts are on record." } else { "Doubts:" })
  for doubt in doubts[..shown] { page.add(1, words.doubt(doubt)) }
  if shown < doubts.size {
    page.add(1, "and {doubts.size - shown} more, which wmtf trace lists")
  }

  if not ancestry.contributions[Int(id)].is_empty() {
    page.add(0, "Inputs are found by sampling, which can miss a quick read.")
  }

  take page.text
}

type Page {
  words: read Wording,
  ancestry: read Ancestry,
  depth: Depth,
  text: Text = "",
  listed_inputs: Map<RunId, Size> = Map(),  // A run with many outputs has its inputs listed once.
}

fn Page.add(edit self, indent: Size, line: Str) { @text.add("{"  ".repeat(indent)}{line}\n") }

fn Page.add_version(edit self, id: VersionId) {
  words = @words
  version = words.history.versions[id]
  @add(0, "{words.version(id)} ({details(words, id)})")
  for rename in version.renames {
    @add(1, "renamed from {words.path(rename.from)} at {words.time(rename.at)}")
  }

  if version.before_gap_rename is some(earlier) {
    @add(1, "probably renamed in a gap from {words.version(earlier)}, which may hide a change")
  }

  if version.overwrote is some(earlier) {
    how = match (version.is_appended, version.is_surely_appended()) {
      (_, true) => "appended to"
      (true, _) => "appended to, or written in place over,"
      else => "written in place over"
    }

    @add(1, "{how} #{number(Int(earlier))}")
  }

  if gap_warning(words, id) is some(warning) { @add(1, warning) }
  for (made, part) in @ancestry.layers[Int(id)] { @add_layer(made, part) }
  makers = words.history.makers(id)
  if makers.is_empty() { @add(1, origin(words, id)) }
  if makers.size > 1 {
    @add(1, "made by one or more of {makers.size} overlapping runs")
  }

  for part in @ancestry.contributions[Int(id)] { @add_contribution(id, part) }
  for run in version.authorship.running {
    if makers.has(run) { continue }
    @add(1, "also going, but not seen with it: {words.run(run)}")
    if version.authorship.declarers.has(run) { @add(2, "evidence: {write_evidence(version, run)}") }
  }
}

// A layer's version isn't an ancestor, so this is where its changed inputs are shown.
fn Page.add_layer(edit self, made: VersionId, part: Contribution) {
  words = @words
  @add(1, "may still hold what {words.runs([part.run])} put in #{number(Int(made))}")
  for input in @ancestry.inputs[Int(part.run)][..part.count] {
    if input.read.version == made { continue }
    for change in input.changes {
      if not input.is_outdated_by(change, :possible) { continue }
      if staleness.is_update_of(words.history, input.read, change, Int(made)) { continue }
      if change.successor() != made { @add(2, "since then, {words.change(change)}") }
    }
  }

  for (_, change) in @ancestry.drifts[Int(part.run)].changes {
    @add(2, "since then, {words.change(change)}")
  }
}

fn Page.add_contribution(edit self, id: VersionId, part: Contribution) {
  words = @words
  run = words.history.runs[part.run]
  role = if part.is_piped { "piped from" } else { maker_label(part.confidence) }
  @add(1, "{role} {words.run(part.run)}")
  folder = if run.launch.folder.is_empty() {
    "an unknown folder"
  } else {
    words.path(run.launch.folder)
  }

  @add(2, "began {words.time(run.began)} in {folder}")
  evidence = if part.is_piped {
    "its output was the input of a run above"
  } else {
    write_evidence(words.history.versions[id], part.run)
  }

  @add(2, "evidence: {evidence}")
  listed = min(@listed_inputs.get(part.run) else 0, part.count)
  if listed > 0 {
    @add(2, "read the first {listed} of its inputs, which are listed above")
  }

  if not @listed_inputs.has(part.run) { @add_declarations(id, part.run) }
  for input in @ancestry.inputs[Int(part.run)][listed..part.count] {
    if input.read.evidence != :declared {
      @add_input(2, input, is_itself: input.read.version == id)
    }
  }

  edit count = @listed_inputs.get_or_insert(part.run, 0)
  count = max(count, part.count)
}

fn Page.add_declarations(edit self, id: VersionId, run: RunId) {
  declared = @words.history.runs[run].launch.declared.inputs[..]
  if declared.is_empty() { return }
  inputs = @ancestry.inputs[Int(run)][..]
  var positions = Map<Text, Size>()
  for position, input in inputs {
    if input.read.evidence is :declared { positions[input.read.path] = position }
  }

  drift = @ancestry.drifts[Int(run)]
  changes = drift.changes.group_by(((position, _)) => position)
  for position, DeclaredInput { given, listing } in declared {
    is_group = not listing.is_own_name()
    if is_group { @add(2, group_heading(given, listing.files)) }
    (indent, is_brief) = (if is_group { 3 } else { 2 }, is_group and @depth is :one_step)
    for file in listing.files {
      if file.standing is :recorded {
        input = inputs[positions[file.path()]]
        if is_brief and input.changes.is_empty() { continue }
        @add_input(indent, input, is_itself: input.read.version == id)
      } else if not is_brief {
        @add(indent, "read {@words.path(file.path())}: {declared_label(file.standing)}")
      }
    }

    for (_, change) in changes.get(position) else [] {
      @add(3, "since then, {@words.change(change)}")
    }

    if drift.unreachable.has(position) { @add(3, "it can't be reached now") }
  }
}

fn group_heading(given: Str, files: [Covered]) -> Text {
  is_outside = not files.is_empty() and files.all(file => file.standing is :outside)
  label = declared_label(if is_outside { :outside } else { :recorded })
  "read {printable(given)} ({files.size.with_noun("file", "files")}): {label}"
}

table declared_label(standing: Standing) -> Str {
  :recorded => "declared input"
  :outside  => "declared input, outside the watched folders"
  :missed   => "declared input, in a version that wasn't recorded"
}

table maker_label(confidence: Confidence) -> Str {
  :seen     => "made by"
  :probable => "probably made by"
  :possible => "candidate"
}

fn write_evidence(version: Version, run: RunId) -> Text {
  match (version.authorship.declarers.has(run), sighting(version, run)) {
    (true, some(seen)) => "declared output, and {seen}"
    (true, none) => "declared output"
    (false, some(seen)) => seen
    (false, none) => "it was going when the file was written, but wasn't seen with it"
  }
}

fn sighting(version: Version, run: RunId) -> Text? {
  witness = try version.authorship.witnesses.first_where(holder => holder.run == run)
  if witness.is_inherited { return "it began with the file open for writing" }
  "{printable(witness.process)} had the file open for writing"
}

fn Page.add_input(edit self, indent: Size, input: Input, is_itself: Bool) {
  words = @words
  process = printable(input.read.process)
  file = "{words.path(input.read.path)} #{number(Int(input.read.version))}"
  @add(indent, match (input.read.evidence, is_itself) {
    (_, true) => "also opened or named this file itself"
    (:open, _) => "read {file}: {process} had it open"
    (:declared, _) => "read {file}: {declared_label(:recorded)}"
    (:named, _) if input.role is :output =>
      "probably replaced {file} unread: {process} had it on its command line, as a rerun"
    (:named, _) => "may have read {file}: {process} had it on its command line"
  })

  if is_itself { return }
  for change in input.changes { @add(indent + 1, "since then, {words.change(change)}") }
}

fn details(words: Wording, id: VersionId) -> Text {
  version = words.history.versions[id]
  var parts = List<Text>()
  if version.stamp is some(stamp) { parts.push(stamp.size.with_noun("byte", "bytes")) }
  parts.push(
    "{if version.origin is :written { "written" } else { "found" }} {words.time(version.began)}"
  )
  if words.history.is_unclosed(id) { parts.push("may still be open") }
  if not words.history.is_current(id) { parts.push("no longer there") }
  parts.join(", ")
}

// What's known of where a version came from, in one line.
fn origin(words: Wording, id: VersionId) -> Text {
  match (words.history.versions[id].origin, words.history.makers(id)[..]) {
    (:already_there, _) => "already there when the watch began"
    (:gap(gap), _) => "unexplained, because of {words.gap(gap)}"
    (:written, []) => "written outside any recorded run"
    (:written, [run]) => {
      is_sure = words.history.versions[id].authorship.is_attested()
      "{maker_label(if is_sure { :seen } else { :probable })} {words.run(run)}"
    }
    (:written, runs) => "made by one or more of {words.runs(runs)}"
  }
}

fn gap_warning(words: Wording, id: VersionId) -> Text? {
  base = try words.history.unexplained_base(words.history.versions[id])
  "partly unexplained, as it may still hold #{number(Int(base))}, which changed in a gap"
}

// The versions that a path has had, oldest first.
pub fn versions(words: Wording, path: Str) -> Text {
  var text = ""
  for id in words.history.names[path].versions {
    text.add("{words.version(id)} ({details(words, id)})\n  {origin(words, id)}\n")
    if gap_warning(words, id) is some(warning) { text.add("  {warning}\n") }
  }

  text
}

// The results that are stale or may be, at a path or below it.
pub fn stale(words: Wording, lookups: Lookups, within: Str) -> Text {
  lines = staleness.findings(Ancestry.of(words.history, lookups)).filter_map((id, finding) => {
    path = words.history.versions[id].path
    if not words.history.is_current(id) or not paths.is_within(path, within) { return none }
    "{words.path(path)}: {words.finding(finding)}\n"
  })

  if lines.is_empty() { "No result is known to be stale.\n" } else { lines.sorted().join("") }
}

// `daemon` is its pid, or none if it isn't running.
pub fn status(words: Wording, daemon: Int?, unreachable: [Text]) -> Text {
  history = words.history
  var text = match daemon {
    some(pid) => "The recorder is running, as process {pid}.\n"
    none => "The recorder isn't running, so this time will be a gap.\n"
  }

  text.add("It has {history.versions.size.with_noun("version", "versions")} and ")
  text.add("{history.runs.size.with_noun("run", "runs")} on record.\n")
  var gaps = List<Text>()
  for id: GapId, _ in history.gaps { gaps.push(words.gap(id)) }
  text
    + section("Watched folders", history.folders.map(folder => words.path(folder)))
    + section("Folders that can't be watched", unreachable.map(folder => words.path(folder)))
    + section("Runs that haven't been seen to end", history.active.map(run => words.run(run)))
    + section("Gaps", gaps)
}

fn section(title: Str, lines: [Text]) -> Text {
  if lines.is_empty() { "" } else { "{title}:\n" + lines.map(line => "  {line}\n").join("") }
}

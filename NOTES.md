# Notes

## Rules that must always hold
1. My command's output, signals and exit status are what they'd be without the recorder, even when
   recording fails. Unless its standard error is a terminal, `wmtf run` adds nothing to either stream
   of a command that it starts, whatever the state of the recorder's folder.
2. When overlapping runs could each have made a file, I'm told of all of them.
3. A doubt about a file shows on everything that was derived from it.
4. A file that changed during a gap never keeps its old explanation, and every gap is on record.
5. When I correct an input, every result that's known to come from it is listed as stale, however
   many steps away it is, unless that's only by way of the version that took the input's place.
   So it is when a name that I gave as an input leads to another file.
   Touching, adding to or renaming a stale result never takes it off the list.
6. A file keeps its explanation when it's renamed, and loses it when it's overwritten.
7. No run is named as a file's maker or reader without the evidence for that.
8. When a declared input is corrected, or a declared folder or pattern of inputs gains or loses a file,
   every result that comes from it is listed, however quick the run was, with rule 5's one exception.
9. Declaring an output never explains or freshens a file that wasn't written during that run. That
   holds from when the run's end is noticed.
10. Moving a project and watching it again loses none of its history.
11. The move itself neither makes a result stale nor takes one off the list. But rule 8 wins when a move
    really takes files from a declared folder or pattern, by breaking a link that the PATH went through
    or by taking the project out of a folder that was declared.

## Other rules
README.md explains the terms. What it or SPEC.md says isn't repeated here.

### Launching
- The launcher says that recording failed only when standard error is a terminal. Unlike the other
  commands, it never warns that others can read the recorder's folder.
- A command waits up to 5 s for the recorder, and then starts anyway. If the recorder hears of it too late,
  or can't see it, the time since its launch is a gap, and each version that began in that time has a doubt
  that names the command.
- A command is never recorded if no recorder could be started for it, or if the hard limit on open files is
  below 20.
- The launcher turns into the command, so its exit status isn't recorded. One that can't be started exits
  with 127 or 126, as in a shell. wmtf's other commands exit with 1 on a failure, and 2 for bad arguments.
  `stale` exits with 0 whatever it finds.
- A command gets one more variable, `WMTF_RUN`. Stet's runtime also reopens a closed standard stream
  on /dev/null, and stops ignoring SIGCHLD and SIGXFSZ if the caller did. It warns on standard error if the
  launcher inherits nearly all the descriptors that it may have. Under a very low limit, such as
  `ulimit -d 50000`, the launcher exits with 102 and the command isn't started.

### Runs and pipes
- A run lasts until its last descendant exits, so one that leaves a server behind stays a candidate, and a
  run inside another overlaps it.
- A run's end is noticed at the next sample, or at once if it has `--out`, which usually takes under 1 ms.
  A write in that time counts as during the run.
- If a sample can't see into one of a run's processes, what the run writes from then on has a doubt.
  With the mount option hidepid, a child that's hidden before its first sample goes unnoticed.
- A run that's seen writing a file rules out the others that were going, though they're still named beside
  it. But it rules out none if there's a sign of a second writer.
- A run's output has a doubt if it was written to before or after the run, or opened for writing again
  during it, even by the run itself.
- A pipe is fed by each run that had it as standard output, since the recorder started and before its
  reader ended. It then counts as recorded, even if other programs write to it too. A named pipe that
  the reader opens for itself isn't fed by a run that had ended by its launch.
- A pipe on the launch's command line is taken to be for reading, unless it's only open for writing or
  follows a `>`. So a run that names one to write to, as `tee p` does, doesn't feed it, and has a doubt.

### Files and versions
- Only regular files are recorded, outside `.git` and the recorder's own folder. A symbolic link stands
  for its target. One that's removed within a few ms of being made may be taken for a file.
- Contents aren't read. Saving the same bytes again, or `touch`, makes a new version. A rename or a
  change of mode doesn't, unless it's in a gap.
- Writes are one version until the file is closed. If no close is reported, or the writer is hidden,
  the version ends when a run next begins or ends.
- A file whose folder is renamed within a few ms of a write gets a new version, put down to timing.
- A file that's kept open adds under 20 KB a minute to the journal, however steadily it's written
  and read. One that's opened and closed for each line adds more.
- If the journal is damaged under a running recorder, questions may be refused until that's stopped.

### Gaps
- A file that was written in the last 30 ms before a crash, lost events or a move counts as changed in the
  gap. That's up to 2 s if it's still open, or is on a disk that keeps whole seconds.
- A folder that can't be read is a gap. Its files are left out, with a warning, until a run or a question
  finds it readable again. The same goes for a watched folder that's moved, or whose parent is, until
  it's back or is watched in its new place. What a run reads there meanwhile leaves no trace.
- A change that causes no event, as from another machine, becomes a gap when a question finds it. What
  was made from the file then has a doubt, as the change may have come before it was read.
- Swapping two files in one step is a gap for both.
- A file that's renamed in a gap, within the watched folders, is known by its inode. Unless only its folder
  was renamed, it gets a new, unexplained version. For an input that's no correction, but a later change is.
  If its size or time of modification has changed too, it's only known on a disk that keeps times of
  creation, and it then counts as renamed and replaced. One that was written just before the gap isn't known.
- A file is partly unexplained even if the change in the gap was the run's own, or the run declared it.
- Changes in place don't clear a result's "can't tell", apart from a rerun of the command that first made it.

### Inputs, unless they're declared
- A result's inputs are all that its run had read by the result's last write, and all that the runs
  piped to it had. One that it had only named by then counts as seen if it's seen reading it later.
  A result that its run also had open for reading may be mapped, so its inputs count until it's closed.
- An input can be replaced under any name that it has had since it was read, unless it went back from that
  name to an earlier one. A change in place replaces it too, even if it's only an append.
- An input that's kept open and written to outdates the results that were finished before that write.
- The names that command lines gave are followed at each question, so it doesn't matter when a link
  changed, or who changed it. A name that leads to the same file again, wherever that has moved on its
  disk, or to no regular file, is no correction. If it leads to a file that the run may have made, the
  run's other results are only possibly stale. An input with no such name on record goes by its real path.
- An input that's replaced during its run makes the results possibly stale. That's excused if the run was
  seen replacing it, or it's a rerun's output, or it's scratch. Holding it open for writing while another
  program opens and closes it doesn't count as being seen. A file is scratch if it's put down to the run,
  which then removes it, reads its last version or was never seen reading it.
- If that's excused and the file changes again, under any name, the run's other results are possibly stale
  in two cases. The run was seen reading contents that it hadn't written, and the change isn't a rerun's.
  Or it named the file, which was there at launch, and no recorded run was going at the change. That's so
  even if the file was taken for an output, or `--out` named it. Renaming a file over it by hand is such a
  change, unless that file was made by an excused run that read it.
- A version that descends from the one that it replaced, as after `gzip` and `gunzip`, isn't stale for that
  replacement, and nor is what only comes from the old one by way of it. If its run was seen with it or
  declared it, and then wrote it again, the last version counts as the replacement.

### Changes in place, and reruns
- A source that's changed in place descends from its earlier version only if a run was seen appending
  to it, reading it or naming it. Otherwise a doubt says so, unless a shell's `>` opened it for the run.
  An append is only a possible link if the file was opened more than once, as it may have been emptied.
- A result that may still hold its earlier version has that as a possible ancestor, with a doubt. It may
  also if a run reads or names the file, and then saves a new one under its name, as `zip` does.
- Two runs are of the same tool if their commands have the same first two words, options aside, and the same
  script. The script is the first word that begins with `./` or ends like `.py` or `.R`.
- A rerun replaces just its own earlier work, so what other commands added stays. It has to be given every
  input that the earlier run was, apart from the file itself, so `tar -rf all.tar b.csv` leaves a stale
  archive listed. Those inputs are the files that it named, declared or began with, even one that it only
  wrote, unless `--out` named that. Any name that an input has had will do, and so will the same `--in` PATH.
- A rerun that doesn't name the file replaces nothing if a run that's new to the file is also a candidate,
  or if the earlier run had the file by `>` and the rerun wasn't seen with it.
- No rerun in place replaces what was seen being appended, or does so when it's seen appending or its
  own command has `>> FILE`.
- A file that a run names and then replaces is a possible input, unless the run is a rerun of one that made
  the file, or something that it may still hold. It's then taken for an output, and a doubt says so. But a
  command that has once reworked another run's result, as `fix.py db` does, is taken to read that file at
  each rerun too.

### What a declaration covers
- A name that exists is taken literally, and not as a pattern.
- A folder covers regular files, and links to files if it's an input. It doesn't enter `.git`, the
  recorder's own folder or a link to a folder.
- A pattern covers files, and not the folders that it matches. As in a shell, a wildcard doesn't match a
  leading dot, and `**` is `*`. Each part of it also matches the name that's spelled the same.
- A PATH that covers nothing or can't be read prints nothing. For `--in`, it's a doubt.
- The files are listed before the 5 s wait begins, however long that takes. If one has only just changed,
  the launch also waits until a further change would show: 20 ms, or 2 s on a disk that keeps whole seconds.

### Declared inputs
- Each is a sure input of all that the run may have made, in the version that it had at launch.
- A folder or pattern only keeps the results stale while it covers other names than at launch. Removing a
  watched file that was declared by its own name is no correction.
- A watched file that's taken away and put back, with its inode, size and time of modification, is no
  correction either. It counts as replaced if it both leaves and comes back in one gap.
- A change during the run makes the results at least possibly stale, even if the run made it. The changed
  file isn't itself listed for having replaced its earlier version.
- A file is being updated if `--in` names it and `--out` covers it. The results aren't stale for that, or
  for a later run's update. Any other change to it outdates the run's other results.
- Outside the watched folders, any change to a file's inode, size or times counts, even by `chmod` or a
  rename and back. One that was declared by its own name and is gone "can't be reached", as that looks just
  like an unplugged disk. So it is for any PATH that can't be reached, which makes the results "can't tell".

### Declared outputs
- A write during the run to a file that `--out` covers is evidence, but rules out no other candidate.
  So is renaming a file there that was written during the run. Renaming or linking an older file there isn't.
- `--out` doesn't make a file afresh if a run that was seen writing it rules this one out. A file that it
  does make afresh is no ancestor for being on the command line, but is one if the run was seen reading it.

### Moving a watched folder
- It's known by its inode and its time of creation, and not by its disk's number, which a reboot can change.
  So a snapshot or a clone of a whole disk passes for it. If the disk doesn't keep that time, one of its
  files has to be untouched too. If only an older build has watched it, that has to be a file at its top.
- The old path has stayed vacant if nothing is there now, not even a link, and the recorder hasn't found
  another folder there since.
- If the new path was watched before, `history` lists the versions from then first. They don't bear on the
  moved files, which replace them for whatever was made from them.
- Reports show old commands and declared PATHs as they'd be typed after the move. A relative name for
  something outside the folder is respelled to reach it still.
- An unwatched input that moved along with a parent stays at its old path, so it "can't be reached".
- A link that the move broke is taken to lead where it did, except in a declared folder or pattern (rule 11).
  But by rule 5, a link that leads to a new file at the old path is a correction.

# Reviews
Fixed since: bugs 1, 2, 3, 5 and 6 of 2027-01-07, the hard link in its bug 7, and bug 3 of 2027-01-06. So is
bug 8 for a pipe that's named on the command line, but not for one on standard input.

## 2027-01-07: a second look at the same code (0a05731), away from moves
I ran the built program on ext4, with everyday tools and shell habits. These were right: a command's arguments,
variables, limits and ignored signals; no lock or pipe is kept by a recorder that a run starts; nested runs
under `make`; a loop of runs with one `>`; a crash during a run; corrections that keep the size and time
(`cp -p`, `tar x`); 100 runs at once; a run with 100,000 outputs; 3,000 runs into one pipe; and 5,000 appends
to one file. There was no panic in 742 random stories of runs, renames, links and restarts, whose answers I
didn't compare with a model. I didn't try a reboot, a network disk or a user other than root. The seven bugs
of 2027-01-06 are still open, and aren't repeated here.

### Bugs, worst first
Each starts afresh in bash, in the watched folder work/rain, with a pause of 0.3 s between lines. It has raw.csv
(the lines 3, 1, 2), b.csv, st/a.csv, st/b.csv, an empty folder out, and ./agg, which runs
`cat st/*.csv > out/total`. work/archive has normals.csv, and isn't watched. NOTHING is the answer
"No result is known to be stale.", with no warning.

**1. Once an input has been written during a run, later corrections to it can be missed for good.** This script
sorts its input in place, and prints the sum:

    cat > tidy.py <<'END'
    import sys, time
    with open(sys.argv[1]) as f: rows = sorted(f); time.sleep(.2)
    with open(sys.argv[1], "w") as f: f.writelines(rows); time.sleep(.2)
    print(sum(map(int, rows)))
    END
    wmtf run python3 tidy.py raw.csv > sum
    echo 6 >> raw.csv
    wmtf stale

- Right: sum is listed, by rule 5. The run was seen reading raw.csv. Its own change is excused, but the
  correction came after it had ended, and `history raw.csv` has that as "written outside any recorded run".
- Seen: NOTHING. `why sum` says "read raw.csv #3", and nothing of any change since.

It also happens to a script that never writes its input, if the user corrects that during two runs in a row:

    echo 'read x < "$1"; sleep 1; echo $x' > model
    wmtf run sh model raw.csv > s & sleep .4; echo 6 > raw.csv; wait
    wmtf run sh model raw.csv > s & sleep .4; echo 7 > raw.csv; wait
    echo 8 > raw.csv
    wmtf stale

- Right: s is listed. It holds 6, and raw.csv has been corrected twice since, once with no run going.
- Seen: NOTHING, both before and after the last correction. `why s` says "probably replaced raw.csv #8 unread".

**2. What comes through `<(…)` or a named pipe on the command line is lost, with no doubt.**

    wmtf run paste <(wmtf run --in raw.csv sort raw.csv) <(wmtf run sort b.csv) > both
    echo 6 >> raw.csv
    wmtf stale

- Right: both is listed, as every command was recorded and raw.csv was declared (rule 8). At the least it has
  a doubt, as it would for an unrecorded `|`. README.md says that a run that "read a pipe that no recorded
  run fed" has one.
- Seen: NOTHING. `why both` gives no input, and says "No doubts are on record." It's the same if the pipe is
  open for 0.5 s, and with `mkfifo p; wmtf run sort raw.csv > p & wmtf run cat p > both`.

**3. Adding to a stale archive or database takes it off the list.**

    wmtf run --in raw.csv --out all.zip zip -q all.zip raw.csv
    echo 6 >> raw.csv
    wmtf stale    # all.zip: stale
    wmtf run --in b.csv zip -q all.zip b.csv
    wmtf stale

- Right: all.zip is still listed, by rule 5. It still holds the old raw.csv. The second command has another
  input and never read raw.csv, so no owner would call it a rerun, though it meets NOTES.md's two-word test.
- Seen: NOTHING. With nothing declared, these pairs lose raw.csv too, and `why` says "as a rerun":
  - `sqlite3 db 'create table t(x)' '.import raw.csv t'`, and then `sqlite3 db 'create index i on t(x)'`
  - `tar -cf all.tar raw.csv`, and then `tar -rf all.tar b.csv`
  - `nice -n 10 sort -o t raw.csv`, and then `nice -n 10 sed -i s/1/one/ t`

**4. An empty result in a folder that has just been made often has no maker, and is never listed.**

    for i in $(seq 100); do mkdir d$i; wmtf run --in raw.csv --out d$i/x grep 99 raw.csv > d$i/x; done
    echo 99 >> raw.csv
    wmtf stale

- Right: all 100 are listed, by rule 8. Each says that there's no bad reading, and now there is one. They're
  all listed if they go in a folder that was already there.
- Seen: it's a race, and only 29 to 34 were listed in five tries. The rest are "written outside any recorded
  run". Without `--out`, 6 of 100 were missed.

**5. Renaming a stale result, and then repeating a touch-up, takes it off the list.**

    wmtf run sort raw.csv > s
    wmtf run sed -i s/1/one/ s
    echo 6 >> raw.csv
    mv s final
    wmtf stale    # final: possibly stale
    wmtf run sed -i s/1/one/ final
    wmtf stale

- Right: final is still listed (rules 5 and 6), as s is if there's no rename. sort was never rerun.
- Seen: NOTHING. `why final` says "probably replaced final #7 unread".

**6. A source that's compressed and unpacked is stale against itself, and so is all that's made from it later.**

    wmtf run gzip raw.csv
    wmtf run gunzip raw.csv.gz
    wmtf run sort raw.csv > s
    wmtf stale

- Right: nothing is listed. Nothing was corrected, and s has just been made from the current raw.csv.
- Seen: "raw.csv: probably stale, as raw.csv was replaced by #7", where #7 is that very file, and the same for s.
  Removing s and making it again doesn't clear it. With `--in` and `--out` it's plain "stale". Any update in two
  steps does it, such as `wmtf run sort raw.csv > t; wmtf run uniq t > raw.csv`.

**7. A stale result loses its history and leaves the list in two kinds of rename, with the recorder running.**

    wmtf run sort raw.csv > out/s
    ln out/s out/final
    echo 6 >> raw.csv
    mv out results
    wmtf stale

    wmtf run --in st --out out ./agg
    echo 6 >> st/a.csv
    mv out ../archive/
    mv ../archive/out .
    wmtf stale

- Right: results/s, and out/total, are listed and keep their makers, by rule 6. Each is the same untouched file.
- Seen: NOTHING. Each is a new version, "written outside any recorded run", though nothing wrote it.

**8. A result is "piped from" a run that had nothing to do with it, if an earlier named pipe was used.**

    mkfifo p; wmtf run sort raw.csv > p & wmtf run cat < p > A; wait; rm p
    mkfifo q; wmtf run sort b.csv > q & wmtf run cat < q > B; wait; rm q
    echo 6 >> raw.csv
    wmtf stale

- Right: only A is listed. B came through another pipe, made after the first was removed (rule 7).
- Seen: B is listed too, and `why B` says "piped from run 2: sort raw.csv". That takes q's getting p's inode
  number, as it did here. If one pipe is kept and used again, A is also "piped from" a run that began after it
  was finished, and stays listed after it's made afresh from the corrected raw.csv.

**9. An input with a space in its name is missed when it's an option's value.**

    cp raw.csv 'station 1.csv'
    wmtf run dd if='station 1.csv' status=none > s
    echo 6 >> 'station 1.csv'
    wmtf stale

- Right: s is listed, as it is with `if=raw.csv`. README.md says to pass inputs as arguments to have them recorded.
- Seen: NOTHING, and `why s` says "No doubts are on record." `grep --file='station 1.csv' raw.csv` and
  `sh -c 'sort "station 1.csv" > s'` miss it too.

### Limits that could hurt, for the owner to decide
Most follow from README.md or NOTES.md, and I saw each happen. `stale` says NOTHING of a result that is stale:
- after a header is added to it by hand with `sed -i`, or it goes through `git stash` and `git stash pop`, or
  it's moved to a watched folder on another disk. Each gives it a new file.
- if `wmtf run ./check > bad` printed nothing, though it had raw.csv open for 0.5 s. `why` shows no doubts.
- if its input's folder was unwatched before the correction. `why` still gives that input, and shows no doubts.
- if its input is outside the watched folders and undeclared, even when it's named by a link in the project,
  and that link is repointed. `why` shows no doubts.
- if the run had `--in st --out .`, which leaves out every input. Only `why` says that st covered no file.
- if its input is a declared update, and is corrected by `wmtf run --in raw.csv --out raw.csv sed -i …`.
- after one byte of the journal is damaged while the recorder is stopped. All the later runs are forgotten,
  `status` says only that the recorder crashed, and the damage is told of in the log alone.

And these:
- One run for each of 2,000 stations, each with `--in st`, made a journal of 561 MB. The recorder then held
  1.8 GB, and every question took 7 s, with other work on the machine. The journal is never trimmed.
- Of 200 commands launched at once, 20 waited out the 5 s and were noted as gaps. Of 300, 115 were.
- A bash script with no `#!` line that works when bash runs it is given to /bin/sh by `wmtf run`, so `[[` fails.

## 2027-01-06: after "Keep a project's history when I rename its folder" (0a05731)
I ran the built program on ext4. These were right: close variants of the ticket's seven cases; two watched
folders that move with one parent, watched again in either order; moves up and down a level; new names with
brackets, `*`, a line break or bytes that aren't UTF-8; four `watch` commands at once; a journal cut short
just after a move; signals and exit codes; and wmtf piped into itself. Nothing took minutes. With 100,000
declared files, the move took 0.9 s and a question 1.5 s. The slowest was `mv s/* done/` on their 5,000
folders, which held the recorder up for about 10 s, so the next command fell in a gap. I didn't try a move
to another disk, or an older build's journal.

### Bugs, worst first
Each starts afresh in the ticket's watched folder work/rain, with a pause of 0.3 s between steps. It has
raw.csv, b.csv, st/a.csv, st/b.csv, an empty folder out, and ./agg, which runs `cat st/*.csv > out/total`.
work/archive has normals.csv, and isn't watched.

- AGG is `wmtf run --in 'st/*.csv' --out out ./agg`, and CHART is `wmtf run sort out/total > chart`.
- MOVE is `cd ..; mv rain rain-2026; cd rain-2026; wmtf watch .`.
- PARENT is `cd ../..; mv work old; cd old/rain; wmtf watch .`.

**1. Moving a parent takes a stale result off the list, if its input was named by a link beside the project.**

    ln -s rain/raw.csv ../current
    wmtf run --in ../current sort ../current > sorted
    ln -sfn rain/b.csv ../current
    wmtf stale    # sorted: stale, as …/work/current now leads to b.csv
    PARENT
    wmtf stale

- Right: sorted is still listed, by rule 11. Even if the name stays at its old path, NOTES.md says that a
  declared PATH that can't be reached gives "can't tell".
- Seen: "No result is known to be stale.", and `why sorted` says "No doubts are on record." It also leaves
  the list without `--in`, and isn't listed if the link is repointed after the move.

**2. A space in the folder's name takes a stale result off the list.**

    echo 'echo end >> "$1"' > note
    wmtf run --in st sh "$PWD/agg"
    echo 6 >> st/a.csv
    wmtf run sh "$PWD/note" out/total
    wmtf stale    # out/total: possibly stale, as st/a.csv was replaced by #8
    cd ..; mv rain 'rain 2026'; cd 'rain 2026'; wmtf watch .
    wmtf stale

- Right: out/total is still listed, by rule 11, as it is if the new name is rain-2026. It still holds the
  old total, and agg was never rerun.
- Seen: "No result is known to be stale." That's also the answer if the folder already has that name when
  the two scripts run, which breaks rule 5: adding to a stale result never takes it off the list.

**3. A stale result leaves the list if it, or its subfolder, is renamed while the recorder is stopped.**

    AGG
    echo 6 >> st/a.csv
    wmtf stale    # out/total: stale, as st/a.csv was replaced by #7
    wmtf stop
    mv out results
    wmtf stale

- Right: results/total is listed. Either it keeps its explanation (rule 6), or the rename counts as a change,
  and NOTES.md says that a result that changed in a gap is listed as "can't tell".
- Seen: "No result is known to be stale.", with no warning. Only `why results/total` shows the gap.

**4. A move loses an untouched file's history, if a hard link was made to it beforehand.**

    AGG
    CHART
    ln chart final
    wmtf stale    # No result is known to be stale.
    MOVE
    wmtf trace chart

- Right: chart is made by run 2, from out/total, and nothing is listed, by rules 10 and 11. The link was made
  while the folder was watched, and nothing changed in the gap.
- Seen: chart is a new version, "unexplained", with no maker or inputs, and is listed as "can't tell". A wait
  of 3 s before the move doesn't help. With `ln st/a.csv keep.csv` instead, out/total and chart are listed
  "as st/a.csv was replaced", and `wmtf stop` in place of MOVE does that too. A backup by `cp -al . ../snap`
  also leaves results unexplained after either.

**5. A rerun in the new place isn't always taken for one, so a fresh result stays listed.** There are two ways:

    wmtf run --in 'st/*.csv' --in ../archive/normals.csv --out out ./agg
    echo 6 >> st/a.csv
    PARENT
    wmtf run --in 'st/*.csv' --in ../archive/normals.csv --out out ./agg

    wmtf run --in st --out out env PYTHONPATH=$PWD/lib:$PWD/src ./agg
    echo 6 >> st/a.csv
    MOVE
    wmtf run --in st --out out env PYTHONPATH=$PWD/lib:$PWD/src ./agg

- Right: nothing is listed, as when there's no move. The ticket says "a rerun in the new place is still a rerun".
- Seen: "out/total: possibly stale, as st/a.csv was replaced by #7", even after another rerun. In the second
  case, `history` shows the old command half moved: `PYTHONPATH=…/rain-2026/lib:…/rain/src`.

**6. A move rewrites a word that's no path, so `why` gives a command that was never run.**

    wmtf run grep .. raw.csv > g
    mkdir ../2026; mv ../rain ../2026; cd -P .; wmtf watch .
    wmtf why g

- Right: "made by run 1: grep .. raw.csv". NOTES.md shows old commands "as they'd be typed after the move",
  and this one would be typed the same.
- Seen: "made by run 1: grep ../.. raw.csv", which picks other lines. Nothing shows that it was reworded.
  Likewise `sh -c 'echo Rain 1990 .. 2020'` becomes `sh -c 'echo Rain 1990 ../.. 2020'`.

**7. A file's other hard link is given as an input, with evidence that isn't true.**

    ln raw.csv r2.csv
    wmtf run sort raw.csv > s
    rm r2.csv
    echo 5 > r2.csv
    wmtf stale

- Right: nothing is listed. raw.csv hasn't changed, and the run never named r2.csv (rule 7).
- Seen: "s: probably stale, as r2.csv was replaced by #8". `why s` says of r2.csv that sort "had it on its
  command line".

### Known limits that could hurt, for the owner to decide
README.md or NOTES.md names each of these, and I saw each happen.

After a move:
- Quieting the warning with `wmtf unwatch rain`, and then watching the new place, starts again with no
  history and no word about it. That's the ticket's complaint, and the warning doesn't say what to do instead.
- So does leaving a link at the old path, though the warning stays. Removing the link, and then unwatching and
  watching the new place, brought the history back. README.md doesn't give that way out.
- A run that's going during the move loses what it reads before the new `watch`. A result that it creates
  afterward has no doubt about the gap, and isn't listed when that input is corrected.
- The move itself lists a fresh result if a declared pattern covers a link by full path, as after
  `ln -s $PWD/raw.csv st/c.csv`. That's NOTES.md's open question.
- After PARENT, a result in work/paper that declared `--in '../*/chart'` is "can't tell", though both folders
  are watched again and that pattern still finds the same file.
- After `ln -sfn $PWD/raw.csv latest` and MOVE, a new raw.csv at the old path makes what was made from latest
  probably stale. The ticket says that what's put there has nothing to do with the history.

At any time, `stale` says "No result is known to be stale." of a result that is, after:
- `wmtf run sort < latest > s`, and repointing the link latest. `why s` says "No doubts are on record."
- a correction, and a rerun of a quick script that appends. The result still holds the old lines.
- a correction, and `wmtf run --out out/total touch out/total`.
- `wmtf run ./agg` with nothing declared, and a correction.
- a declared input is moved out, corrected with its size and time of modification kept, and moved back.

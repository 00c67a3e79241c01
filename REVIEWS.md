# Reviews

## 2027-01-06: after "Keep a project's history when I rename its folder" (0a05731)
I ran the built program on ext4. These were right: close variants of the ticket's seven cases; two watched
folders that move with one parent, watched again in either order; moves up and down a level; new names with
brackets, `*`, a line break or bytes that aren't UTF-8; four `watch` commands at once; a journal cut short
just after a move; signals and exit codes; and wmtf piped into itself. Nothing took minutes. With 100,000
declared files, the move took 0.9 s and a question 1.5 s. The slowest was `mv s/* done/` on their 5,000
folders, which held the recorder up for about 10 s, so the next command fell in a gap. I didn't try a move
to another disk, or an older build's journal.

### Bugs, worst first
Each starts afresh in the ticket's watched folder work/rain, with a pause of 0.3 s between steps. It has
raw.csv, b.csv, st/a.csv, st/b.csv, an empty folder out, and ./agg, which runs `cat st/*.csv > out/total`.
work/archive has normals.csv, and isn't watched.

- AGG is `wmtf run --in 'st/*.csv' --out out ./agg`, and CHART is `wmtf run sort out/total > chart`.
- MOVE is `cd ..; mv rain rain-2026; cd rain-2026; wmtf watch .`.
- PARENT is `cd ../..; mv work old; cd old/rain; wmtf watch .`.

**1. Moving a parent takes a stale result off the list, if its input was named by a link beside the project.**

    ln -s rain/raw.csv ../current
    wmtf run --in ../current sort ../current > sorted
    ln -sfn rain/b.csv ../current
    wmtf stale    # sorted: stale, as …/work/current now leads to b.csv
    PARENT
    wmtf stale

- Right: sorted is still listed, by rule 11. Even if the name stays at its old path, NOTES.md says that a
  declared PATH that can't be reached gives "can't tell".
- Seen: "No result is known to be stale.", and `why sorted` says "No doubts are on record." It also leaves
  the list without `--in`, and isn't listed if the link is repointed after the move.

**2. A space in the folder's name takes a stale result off the list.**

    echo 'echo end >> "$1"' > note
    wmtf run --in st sh "$PWD/agg"
    echo 6 >> st/a.csv
    wmtf run sh "$PWD/note" out/total
    wmtf stale    # out/total: possibly stale, as st/a.csv was replaced by #8
    cd ..; mv rain 'rain 2026'; cd 'rain 2026'; wmtf watch .
    wmtf stale

- Right: out/total is still listed, by rule 11, as it is if the new name is rain-2026. It still holds the
  old total, and agg was never rerun.
- Seen: "No result is known to be stale." That's also the answer if the folder already has that name when
  the two scripts run, which breaks rule 5: adding to a stale result never takes it off the list.

**3. A stale result leaves the list if it, or its subfolder, is renamed while the recorder is stopped.**

    AGG
    echo 6 >> st/a.csv
    wmtf stale    # out/total: stale, as st/a.csv was replaced by #7
    wmtf stop
    mv out results
    wmtf stale

- Right: results/total is listed. Either it keeps its explanation (rule 6), or the rename counts as a change,
  and NOTES.md says that a result that changed in a gap is listed as "can't tell".
- Seen: "No result is known to be stale.", with no warning. Only `why results/total` shows the gap.

**4. A move loses an untouched file's history, if a hard link was made to it beforehand.**

    AGG
    CHART
    ln chart final
    wmtf stale    # No result is known to be stale.
    MOVE
    wmtf trace chart

- Right: chart is made by run 2, from out/total, and nothing is listed, by rules 10 and 11. The link was made
  while the folder was watched, and nothing changed in the gap.
- Seen: chart is a new version, "unexplained", with no maker or inputs, and is listed as "can't tell". A wait
  of 3 s before the move doesn't help. With `ln st/a.csv keep.csv` instead, out/total and chart are listed
  "as st/a.csv was replaced", and `wmtf stop` in place of MOVE does that too. A backup by `cp -al . ../snap`
  also leaves results unexplained after either.

**5. A rerun in the new place isn't always taken for one, so a fresh result stays listed.** There are two ways:

    wmtf run --in 'st/*.csv' --in ../archive/normals.csv --out out ./agg
    echo 6 >> st/a.csv
    PARENT
    wmtf run --in 'st/*.csv' --in ../archive/normals.csv --out out ./agg

    wmtf run --in st --out out env PYTHONPATH=$PWD/lib:$PWD/src ./agg
    echo 6 >> st/a.csv
    MOVE
    wmtf run --in st --out out env PYTHONPATH=$PWD/lib:$PWD/src ./agg

- Right: nothing is listed, as when there's no move. The ticket says "a rerun in the new place is still a rerun".
- Seen: "out/total: possibly stale, as st/a.csv was replaced by #7", even after another rerun. In the second
  case, `history` shows the old command half moved: `PYTHONPATH=…/rain-2026/lib:…/rain/src`.

**6. A move rewrites a word that's no path, so `why` gives a command that was never run.**

    wmtf run grep .. raw.csv > g
    mkdir ../2026; mv ../rain ../2026; cd -P .; wmtf watch .
    wmtf why g

- Right: "made by run 1: grep .. raw.csv". NOTES.md shows old commands "as they'd be typed after the move",
  and this one would be typed the same.
- Seen: "made by run 1: grep ../.. raw.csv", which picks other lines. Nothing shows that it was reworded.
  Likewise `sh -c 'echo Rain 1990 .. 2020'` becomes `sh -c 'echo Rain 1990 ../.. 2020'`.

**7. A file's other hard link is given as an input, with evidence that isn't true.**

    ln raw.csv r2.csv
    wmtf run sort raw.csv > s
    rm r2.csv
    echo 5 > r2.csv
    wmtf stale

- Right: nothing is listed. raw.csv hasn't changed, and the run never named r2.csv (rule 7).
- Seen: "s: probably stale, as r2.csv was replaced by #8". `why s` says of r2.csv that sort "had it on its
  command line".

### Known limits that could hurt, for the owner to decide
README.md or NOTES.md names each of these, and I saw each happen.

After a move:
- Quieting the warning with `wmtf unwatch rain`, and then watching the new place, starts again with no
  history and no word about it. That's the ticket's complaint, and the warning doesn't say what to do instead.
- So does leaving a link at the old path, though the warning stays. Removing the link, and then unwatching and
  watching the new place, brought the history back. README.md doesn't give that way out.
- A run that's going during the move loses what it reads before the new `watch`. A result that it creates
  afterward has no doubt about the gap, and isn't listed when that input is corrected.
- The move itself lists a fresh result if a declared pattern covers a link by full path, as after
  `ln -s $PWD/raw.csv st/c.csv`. That's NOTES.md's open question.
- After PARENT, a result in work/paper that declared `--in '../*/chart'` is "can't tell", though both folders
  are watched again and that pattern still finds the same file.
- After `ln -sfn $PWD/raw.csv latest` and MOVE, a new raw.csv at the old path makes what was made from latest
  probably stale. The ticket says that what's put there has nothing to do with the history.

At any time, `stale` says "No result is known to be stale." of a result that is, after:
- `wmtf run sort < latest > s`, and repointing the link latest. `why s` says "No doubts are on record."
- a correction, and a rerun of a quick script that appends. The result still holds the old lines.
- a correction, and `wmtf run --out out/total touch out/total`.
- `wmtf run ./agg` with nothing declared, and a correction.
- a declared input is moved out, corrected with its size and time of modification kept, and moved back.

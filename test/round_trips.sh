#!/bin/sh
# A file isn't stale for having replaced the version that it descends from.
set -eu
. "$(dirname "$0")/helpers.sh"

for is_declared in "" yes; do
  new_project "unpacked$is_declared"
  run sort raw.csv > old
  run ${is_declared:+--in raw.csv --out raw.csv.gz} gzip raw.csv
  run ${is_declared:+--in raw.csv.gz --out raw.csv} gunzip raw.csv.gz
  run sort raw.csv > s
  lists old
  run cat old raw.csv > m
  lists m old
  correct
  lists m old s
done

new_project two_steps
run sort b.csv > t
run uniq t > b.csv
lists t

new_project corrected_between
run sort b.csv > t
correct b.csv
run uniq t > b.csv
lists b.csv t

# Some unpackers close the file, and only then set its time.
new_project dated
run gzip raw.csv
run sh -c 'exec 3> raw.csv; "$PROGRAM" status; zcat raw.csv.gz >&3; exec 3>&-
  "$PROGRAM" status; touch -d 2020-01-01 raw.csv' > /dev/null
same "$(wmtf history raw.csv | grep -c '^raw')" 3
lists raw.csv.gz

# Nothing shows which of the files that one run handles went into which, so none is spared.
pack() {
  run gzip "$@"
  run gunzip $(printf '%s.gz ' "$@")
}

rewrite() { run sed -i s/1/one/ "$@"; }

for handle in pack rewrite; do
  new_project "${handle}_together"
  "$handle" raw.csv b.csv
  run sort raw.csv > s
  lists b.csv raw.csv s

  # A copy by hand clears that, and has no ancestry.
  for file in raw.csv b.csv; do
    cp "$file" new
    mv new "$file"
  done
  lists s
  lacks "$(wmtf trace raw.csv)" b.csv
  run sort raw.csv > s
  lists

  new_project "${handle}_apart"
  for file in raw.csv b.csv; do "$handle" "$file"; done
  run sort raw.csv > s
  lists
done

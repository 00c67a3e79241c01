#!/bin/sh
# Whatever state the recorder's folder is in, a command's streams and exit status are its own, and
# the folder is used just when it's safe.
set -eu
. "$(dirname "$0")/helpers.sh"

base=$WMTF_HOME
command='echo out; echo err >&2; exit 3'
failures=

outcome() {
  code=0
  "$@" > out 2> err || code=$?
  echo "$code, $(cat out), $(cat err)"
}

# check RECORDED SETUP: runs the shell line SETUP in an empty folder, where $WMTF_HOME is to be. Of
# the three launches that follow, RECORDED are on record. The first and last find no recorder.
check() {
  place=$(mktemp -d "$base/XXX")
  seen=$(
    export WMTF_HOME="$place/home" XDG_STATE_HOME="$place/state" HOME="$place/user"
    cd "$place"
    eval "$2"
    cd "$top"
    outcome wmtf run sh -c "$command"
    outcome wmtf run --in . --out out sh -c "$command"
    code_of wmtf stop > /dev/null
    outcome wmtf run sh -c "$command"
    wmtf status 2> /dev/null | grep -o '[0-9]* runs\? on record' || echo "0 runs on record"
    code_of wmtf stop > /dev/null
  )
  bare=$(outcome sh -c "$command")
  [ "$seen" = "$(printf '%s\n' "$bare" "$bare" "$bare" "$1 runs on record")" ] ||
    failures="$failures
after $2: $seen"
}

# Any rights for the group and for others, however the folder is named.
for group in 0 1 2 3 4 5 6 7; do
  for others in 0 1 2 3 4 5 6 7; do
    check $(((group | others) & 2 ? 0 : 3)) "mkdir -m 7$group$others home"
  done
done

for state in 700:3 755:3 2750:3 775:0 1777:0; do
  make="mkdir -m ${state%:*}"
  recorded=${state#*:}
  check "$recorded" "$make home; WMTF_HOME=\$WMTF_HOME/"
  check "$recorded" "$make real; ln -s real home"
  check "$recorded" "mkdir real; ln -s real way; $make way/home; WMTF_HOME=\$PWD/way/home"
  check "$recorded" "unset WMTF_HOME; $make -p state/wmtf"
  check "$recorded" "unset WMTF_HOME XDG_STATE_HOME; $make -p user/.local/state/wmtf"
done

# One that's missing is made, and is private.
check 3 'umask 0'
same "$(stat -c %a "$place/home")" 700
check 3 'unset WMTF_HOME'
same "$(stat -c %a "$place/state/wmtf")" 700

# Something else is in its place.
check 0 'touch home'
check 0 'ln -s home home'
check 0 'ln -s nowhere/home home'

# A link mayn't lead out of another of the places that the recorder's folder can be in.
way_out='mkdir -p state/wmtf; mkdir -m 700 real; ln -s ../../real state/wmtf/way'
check 0 "$way_out; WMTF_HOME=\$PWD/state/wmtf/way"
check 0 "$way_out; WMTF_HOME=\$PWD/state/wmtf/way/new"

# Something else is in the place of one of its files. A folder will do for a lock.
for name in socket lock marker journal log; do
  check "$([ $name = lock ] && echo 3 || echo 0)" "mkdir -m 700 home home/$name"
  for target in ../elsewhere "$name"; do check 0 "mkdir -m 700 home; ln -s $target home/$name"; done
done

# A link in a public folder has to be the user's own, like the recorder's folder. Only root can give
# them away.
public_link='mkdir -m 700 real; mkdir -m 1777 public; ln -s ../real public/way
  WMTF_HOME=$PWD/public/way'
check 3 "$public_link"
mkdir given
if chown 54321 given 2> /dev/null; then
  check 0 'mkdir -m 700 home; chown 54321 home'
  check 0 "$public_link; chown -h 54321 public/way"
fi

[ -z "$failures" ] || fail "$failures"

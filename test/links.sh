#!/bin/sh
# An input counts as replaced when the name that a command line gave it leads to another file.
set -eu
. "$(dirname "$0")/helpers.sh"

new_project repointed
ln -s raw.csv latest
wmtf run sort latest > res
wmtf run sort res > res2
wmtf run sort raw.csv > direct
ln -sfn b.csv latest
same "$(listed_however_sure)" "res2: stale, as latest now leads to b.csv
res: stale, as latest now leads to b.csv"
for question in why trace; do contains "$(wmtf $question res2)" "stale, as latest now leads to"; done
ln -sfn raw.csv latest
same "$(listed_however_sure)" "$nothing"

new_project folder
mkdir v1 v2
echo 1 > v1/s
echo 2 > v2/s
ln -s v1 cur
wmtf run sort cur/s > res
wmtf stop
ln -sfn v2 cur
same "$(listed_however_sure)" "res: stale, as cur/s now leads to v2/s"
wmtf run sort cur/s > res
same "$(listed_however_sure)" "$nothing"

new_project replaced
wmtf run sort raw.csv > res
mkdir store
mv raw.csv store/
ln -s store/raw.csv raw.csv
same "$(listed_however_sure)" "$nothing"
rm raw.csv
same "$(listed_however_sure)" "$nothing"
ln -s b.csv raw.csv
same "$(listed_however_sure)" "res: stale, as raw.csv now leads to b.csv"

# Each way to name an input, each thing that the name may come to lead to, and each state of the
# recorder meanwhile. The result is listed just if the name now gives other contents.
new_project kinds
mkdir "$top/outside"

# Makes the name lead to a file. A link is replaced in one step, by way of a temporary one.
point_at() {
  if [ "$way" = folder ]; then
    mkdir -p v2
    ln -sfn "$1" v2/data
    ln -sfn v2 folder
  else
    ln -sfn "$1" "$link"
  fi
}

count=0
for way in plain link chain unwatched folder; do
  for fate in other file outside back moved moved_out hard_link nothing loop; do
    for recorder in running paused stopped; do
      count=$((count + 1))
      mkdir -p "$count/v1"
      cd "$count"
      echo old > v1/data
      echo new > other
      elsewhere=$top/outside/$count
      case $way in
        plain) name=v1/data link=v1/data ;;
        link) name=latest link=latest ;;
        chain) name=./v1/../chain link=latest && ln -s latest chain ;;
        unwatched) name=$elsewhere.link link=$elsewhere.link ;;
        folder) name=folder/data link=folder && ln -s v1 folder ;;
      esac

      case $way in link | chain | unwatched) point_at "$PWD/v1/data" ;; esac

      # Every other one is named only by a child in another folder, which waits to be sampled.
      if [ $((count % 2)) = 0 ]; then
        wmtf run cat "$name" > res
      else
        (cd v1 && NAME=$name WAIT='"$PROGRAM" status > /dev/null; cat "$1"' \
          "$PROGRAM" run sh -c 'cd ..; sh -c "$WAIT" sh "$NAME"' > ../res)
      fi

      catch_up
      pid=$(daemon_pid)
      case $recorder in paused) kill -STOP "$pid" ;; stopped) wmtf stop ;; esac
      case $fate in
        other) point_at "$PWD/other" ;;
        file) rm "$link" && if [ $way = folder ]; then mkdir folder && cp other "$name"; else
          cp other "$link"
        fi ;;
        outside) cp other "$elsewhere" && point_at "$elsewhere" ;;
        back) mv v1/data kept && point_at "$PWD/other" && point_at "$PWD/kept" ;;
        moved) mv v1/data kept && point_at "$PWD/kept" ;;
        moved_out) mv v1/data "$elsewhere" && point_at "$elsewhere" ;;
        hard_link) ln v1/data "$elsewhere" && rm v1/data && point_at "$elsewhere" ;;
        nothing) point_at missing ;;
        loop) ln -s loop loop && point_at "$PWD/loop" ;;
      esac

      [ $recorder != paused ] || kill -CONT "$pid"
      case $(cat "$name" 2> /dev/null || true) in
        new) expected="res: stale" ;;
        *) expected=$nothing ;;
      esac

      said=$(listed_however_sure | cut -d, -f1)
      same "$way $fate $recorder: $said" "$way $fate $recorder: $expected"
      cd ..
    done
  done
done

# A run's own change isn't a correction, whether it writes through the link or puts a file over it.
new_project own
ln -s raw.csv through
ln -s b.csv over
echo 'rows=$(cat "$1"); echo "$rows, fixed" > "$1"' > "$top/fix.sh"
for _ in 1 2; do
  wmtf run sh "$top/fix.sh" through
  wmtf run sed -i s/3/5/ over
done
mv raw.csv kept
ln -sfn kept through
same "$(listed_however_sure)" "$nothing"

# A link that takes an input's own path is noticed even if no command line named that.
new_project redirected
wmtf run sort < raw.csv > res
ln -sf b.csv raw.csv
same "$(listed_however_sure)" "res: stale, as raw.csv now leads to b.csv"

# A name may lead above the working folder, by itself or through a link.
mkdir below
echo 1 > above.csv
ln -s ../above.csv below/up
cd below
for name in ../above.csv up; do
  "$PROGRAM" run true "$name" > result
  contains "$(wmtf why result)" "/above.csv #"
done

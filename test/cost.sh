#!/bin/sh
# Checks the time and the peak memory of the built program, $PROGRAM, on inputs that once cost too much.
set -eu

if ! /usr/bin/time -f %M true 2> /dev/null; then
  echo "GNU time is needed to measure memory" > "$SKIP_FILE"
  exit 0
fi

# Runs the program, which has to exit with this code within this many seconds, and stay under 200 MB.
# What it prints goes to the file `out`.
run() {
  expected=$1
  seconds=$2
  shift 2
  status=0
  /usr/bin/time -q -f %M -o peak timeout "$seconds" "$PROGRAM" "$@" > out || status=$?
  if [ "$status" != "$expected" ] || [ "$(cat peak)" -ge 195000 ]; then
    echo "$*: exited with $status, and took $(cat peak) KiB"
    exit 1
  fi
}

# Writes a scheme with this many parts and kinds, and these drawers. Each kind has its own menu of
# finishes, and one has the legs -E and -E2.
catalog() {
  awk -v parts="$1" -v kinds="$2" -v drawers="$3" 'BEGIN {
    for (p = 0; p < parts; p++) {
      print "segment part" p
      for (k = 0; k < kinds; k++) printf "%c kind%d\n", 65 + k, k
    }
    print "segment legs when part0=kind0\n-E electric\n-E2 electric2\nsegment legs\n-F fixed"
    print "segment drawers when " drawers
    for (p = 0; p < parts; p++) for (k = 0; k < kinds; k++)
      print "segment finish" p " when part" p "=kind" k "\n/WH white\n/BK black"
  }' > catalog
}

catalog 9 5 'part0=kind1\n2 two\n3 three'
run 0 5 check catalog
catalog 7 10 'part0=kind1\n2 two\n3 three'
run 0 5 check catalog
catalog 7 10 'part6=kind9\n2 two\n"" none'
run 1 5 check catalog
grep -q '^AAAAAAJ-E2/WH/WH/WH/WH/WH/WH/WH can be read two ways' out

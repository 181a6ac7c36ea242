# What the scripts in this folder share. Each of them starts in an empty folder, with the built
# program's path in $PROGRAM. This file has no #! line, so it isn't run as a test itself.

# Usage: run EXIT_CODE SECONDS ARGUMENT...
#
# Runs the program, which has to exit with this code within this time. If the script has called
# limit_memory, it has to stay under that limit too. Its output goes to the files `out` and `err`.
run() {
  expected=$1
  seconds=$2
  shift 2
  set -- timeout "$seconds" "$PROGRAM" "$@"
  if [ -n "$max_kib" ]; then set -- /usr/bin/time -q -f %M -o peak "$@"; fi

  status=0
  "$@" > out 2> err || status=$?
  [ "$status" = "$expected" ] || fail "$*: exited with $status, and not $expected: $(cat err)"
  [ -z "$max_kib" ] || [ "$(cat peak)" -lt "$max_kib" ] || fail "$*: took $(cat peak) KiB"
}

max_kib=

# Usage: limit_memory KIB
#
# Skips the rest of the script if there's no way to measure memory.
limit_memory() {
  if ! /usr/bin/time -f %M true 2> /dev/null; then
    echo "GNU time is needed to measure memory" > "$SKIP_FILE"
    exit 0
  fi

  max_kib=$1
}

# Usage: has_text FILE TEXT
has_text() {
  grep -qF -- "$2" "$1" || fail "expected '$2' in $1, which begins: $(head -c 1000 "$1")"
}

fail() {
  echo "$1"
  exit 1
}

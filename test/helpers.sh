# What the scripts in this folder share. Each of them starts in an empty folder, with the built
# program's path in $PROGRAM. This file has no #! line, so it isn't run as a test itself.
set -eu

ring=A-B-C-D-E-F-G-H-I-J-K-L-M-N-O-P-A
grid='A-B-C-D E-F-G-H I-J-K-L M-N-O-P A-E-I-M B-F-J-N C-G-K-O D-H-L-P'

# Taps can make 16,818,516 networks from this start.
huge_start="$ring A-D-G-J-M-P-C-F-I-L-O-B-E-H-K-N-A A-F B-K C-M E-O"

# A failure is still seen when a check's own output goes to a file.
exec 3>&2

fail() {
  printf '%s\n' "$1" >&3
  exit 1
}

# run CODE ARGUMENT...: runs the program, and checks its exit code.
run() {
  expected_code=$1
  shift
  code=0
  "$PROGRAM" "$@" || code=$?
  [ "$code" = "$expected_code" ] || fail "$*: expected exit code $expected_code, but got $code"
}

# expect_same ACTUAL EXPECTED
expect_same() {
  [ "$1" = "$2" ] || fail "expected '$2', but got '$1'"
}

# expect_text FILE TEXT: checks that the text is somewhere in the file.
expect_text() {
  grep -qF -- "$2" "$1" || fail "expected '$2' in $1, but got: $(cat "$1")"
}

# expect_checksum 'SUM SIZE' FILE...: checks what cksum prints for the files, end to end.
expect_checksum() {
  expected_sum=$1
  shift
  sum=$(cat "$@" | cksum)
  [ "$sum" = "$expected_sum" ] || fail "$1: expected the checksum $expected_sum, but got $sum"
}

# README.md allows a pack 12 s on four cores. Processor time on one isn't upset by what else is
# running. From here on, a run that takes longer is killed, so its exit code is wrong.
limit_each_run_to_a_packs_time() {
  export STET_CORES=1
  ulimit -t 48
}

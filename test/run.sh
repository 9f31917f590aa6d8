#!/bin/sh
# Tests the output and exit codes of the built program, $PROGRAM. It runs in an empty folder.
set -eu

# Runs a command, saves what it prints in the files out and err, and checks its exit code.
expect_exit() {
  expected_code=$1
  shift
  code=0
  "$@" > out 2> err || code=$?
  if [ "$code" != "$expected_code" ]; then
    echo "$*: expected exit code $expected_code, but got $code: $(cat err)"
    exit 1
  fi
}

expect_text() {
  grep -qF -- "$2" "$1" || { echo "expected '$2' in $1, but got: $(cat "$1")"; exit 1; }
}

expect_exit 0 "$PROGRAM" -n 50 sh -c 'echo noise; echo ran >> count'
[ "$(wc -l < count)" = 50 ]
expect_text out '50 runs of: sh -c'
[ "$(grep -cx noise out)" = 0 ]

# All three of the command's streams are /dev/null, whatever the program's own are.
echo unread | expect_exit 0 "$PROGRAM" -n 1 sh -c \
  'for fd in 0 1 2; do [ /proc/$$/fd/$fd -ef /dev/null ] || exit 1; done'

expect_exit 1 "$PROGRAM" -n 3 sh -c 'kill -9 $$'
expect_text out '3 runs failed, starting with run 1 (signal 9)'

expect_exit 2 "$PROGRAM" ./missing
expect_text err "run 1 didn't start: no such file or folder"

expect_exit 0 "$PROGRAM" --help
expect_text out usage

# Every counter that belongs to the command itself is read from the real kernel.
expect_exit 0 "$PROGRAM" -n 3 --csv runs.csv dd if=/dev/zero of=/dev/null bs=1M count=1
[ "$(awk -F, 'NR > 1 && $9 != "" && $10 != "" && $12 > 256 && $13 != ""' runs.csv | wc -l)" = 3 ]

"$PROGRAM" -n 3 --csv kept.csv true > /dev/full 2> err && exit 1
[ "$(wc -l < kept.csv)" = 4 ]

# A signal stops the command along with what it started, and the finished runs are still reported.
"$PROGRAM" sh -c '[ -e once ] && { sleep 60 & echo $! > sleeper; wait; }; touch once' > out 2> err &
session=$!
for _ in $(seq 300); do [ -s sleeper ] || sleep 0.1; done
kill -TERM "$session"
code=0
wait "$session" || code=$?
[ "$code" = 143 ]
expect_text out '1 run of: sh -c'
expect_text err 'run 2 was interrupted after'
is_sleeping() { grep -qs '(sleep) [RS]' "/proc/$(cat sleeper)/stat"; }
for _ in $(seq 100); do if is_sleeping; then sleep 0.1; fi; done
if is_sleeping; then echo 'the command was left running'; exit 1; fi

# A shell ends as soon as it's signaled, but what it was running still gets its time to clean up.
cat > worker.py <<'END'
import pathlib, signal, sys, time
def clean_up(*_):
    time.sleep(0.2)
    pathlib.Path("lock").unlink()
    sys.exit()
signal.signal(signal.SIGTERM, clean_up)
pathlib.Path("lock").touch()
time.sleep(60)
END
"$PROGRAM" sh -c 'python3 worker.py; true' > out 2> err &
session=$!
for _ in $(seq 300); do [ -e lock ] || sleep 0.1; done
[ -e lock ]
kill -TERM "$session"
wait "$session" || true
if [ -e lock ]; then echo 'the command was killed as it cleaned up'; exit 1; fi

# A command that stops for the terminal would otherwise hang the session.
expect_exit 2 "$PROGRAM" python3 -c 'import os, signal
signal.signal(signal.SIGTTIN, signal.SIG_DFL)
os.kill(os.getpid(), signal.SIGTTIN)'
expect_text err 'stopped to use the terminal'

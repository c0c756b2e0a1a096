#!/bin/sh
# Tests the output and exit codes of the built program, $PROGRAM. It runs in an empty folder.
set -eu

# Runs a command, saves what it prints in the files out and err, and checks its exit code.
expect_exit() {
  expected_code=$1
  shift
  code=0
  "$@" > out 2> err || code=$?
  if [ "$code" != "$expected_code" ]; then
    echo "$*: expected exit code $expected_code, but got $code: $(cat err)"
    exit 1
  fi
}

expect_text() {
  grep -qF -- "$2" "$1" || { echo "expected '$2' in $1, but got: $(cat "$1")"; exit 1; }
}

export TZ=UTC
echo '2020-01-06 10:00:02 second' > a.log
echo '2020-01-06 10:00:01 first' > b.log
cat > expected <<'END'
2020-01-06 10:00:01.000      b.log | 2020-01-06 10:00:01 first
2020-01-06 10:00:02.000      a.log | 2020-01-06 10:00:02 second
END
expect_exit 0 "$PROGRAM" --once '*.log'
diff expected out

# It doesn't follow its own output, and it ends by the signal that it's sent.
code=0
timeout --preserve-status 2 "$PROGRAM" --hold 10ms '*.log' > all.log || code=$?
[ "$code" = 143 ]
diff expected all.log

# Nor does it follow its output through tee.
rm all.log
timeout 2 "$PROGRAM" --hold 100ms '*.log' 2> err | tee all.log > /dev/null
tr -s ' ' < all.log > squeezed
tr -s ' ' < expected | diff - squeezed
expect_text err 'own output'

expect_exit 1 "$PROGRAM" --once missing
expect_text err 'no file matches'

# A text needn't be UTF-8.
printf 'caf\351 closed\ncaf\350 open\n' > latin.out
expect_exit 0 "$PROGRAM" --once --grep "$(printf 'caf\351')" latin.out
no_time=$(printf '2020-01-06 10:00:00.000 LATE ' | tr -c ' ' ' ')
printf '%slatin.out | caf\351 closed\n' "$no_time" | cmp - out

expect_exit 0 "$PROGRAM" --help
expect_text out usage

# Each restart of a crash loop is shown, however fast it writes, and touching the log is no restart.
echo '2020-01-06 10:00:00 started' > crash.out
timeout 30 "$PROGRAM" --hold 10ms crash.out > out &
await_lines() {
  until [ "$(wc -l < out)" -ge "$1" ]; do kill -0 $!; sleep 0.05; done
  sleep 0.3
}
for printed in 1 2 3; do
  await_lines $printed
  echo 'panic: no db' > crash.out
done
await_lines 4
touch crash.out
sleep 0.5
kill $!
wait $! || true
[ "$(grep -c panic out)" = 3 ]

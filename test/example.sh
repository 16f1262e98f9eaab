#!/bin/sh
# Runs the students' example controller against the built server, over a slow and lossy link.
set -e
example="$(dirname "$0")/../examples/balance.py"
token=0123456789abcdef0123456789abcdef
echo "ann 0 $token" > roster

"$PROGRAM" --listen "127.0.0.1:$PORT" --roster roster > log &
server=$!
trap 'kill $server' EXIT
until grep -q listening log; do
  kill -0 $server
  sleep 0.1
done

python3 "$example" "127.0.0.1:$PORT" $token 3 delay=20 loss=5 > trace
head -n 1 trace

# Left alone, the pole would fall within a second.
grep -q '^summary why=stopped ms=\([0-9]\{4\}\) balance_ms=\1 guardian_ms=0 .* delay=20 loss=5$' trace

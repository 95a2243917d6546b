#!/bin/sh
# A plan that couldn't be written mustn't look like a success.
example=$(dirname "$0")/../example
message=$("$PROGRAM" "$example/catalog.json" "$example/degree.json" "$example/student.json" 2>&1 >/dev/full)
code=$?
echo "exit code $code: $message"
[ "$code" = 3 ] && echo "$message" | grep -q '^gradpath: the output is incomplete: '

#!/bin/sh
# Checks what the built program, PROGRAM, sends to each stream for --for, on a voyage of 200 years.
set -eu

# Returns the exit code as text, and leaves the streams in out.txt and err.txt.
send() {
  "$PROGRAM" --for Maria "$@" > out.txt 2> err.txt && echo 0 || echo $?
}

same() {
  [ "$1" = "$2" ] || { echo "expected '$2', but got '$1'" >&2; exit 1; }
}

same "$(send)" 2
same "$(cat out.txt)" ""
same "$(cat err.txt)" "callhome: --for needs a plan (see --help)"

"$PROGRAM" --sample | sed 's/2027-06-04 12:00 "MV/2227-06-04 12:00 "MV/' > centuries.txt
echo 'promise 2227-06-01 13:00 UTC to 2227-06-01 13:30 UTC "Maria"' >> centuries.txt
same "$(send centuries.txt)" 0
same "$(tail -n 1 out.txt)" "Call: Fri 1 Jun 21:00 to 21:30"
same "$(cat err.txt)" ""

echo 'busy 2026-06-01 20:00 to 2026-06-01 22:00' >> centuries.txt
same "$(send centuries.txt)" 0
same "$(tail -n 1 out.txt)" "Call: Fri 1 Jun 21:00 to 21:30"
same "$(cat err.txt)" "callhome: Not during the voyage: line 95"

#!/bin/sh
# Runs the built program, $PROGRAM, with real files and converters. It starts in an empty folder.
set -eu

letgo() { "$PROGRAM" job "$@"; }

# refuses TEXT ARGUMENT...: the command exits with 1, and complains of TEXT.
refuses() {
  text=$1
  shift
  code=0
  letgo "$@" > out 2> err || code=$?
  if [ $code != 1 ] || ! grep -qF -- "$text" err; then
    echo "$*: exited with $code: $(cat err)"
    exit 1
  fi
}

# program NAME LINE
program() { printf '#!/bin/sh\n%s\n' "$2" > "$1"; chmod +x "$1"; }

program upper 'tr a-z A-Z < "$1" > "$2"'
program linker 'ln -s "$1" "$2"'
program lingerer 'cp "$1" "$2"; (sleep 30; echo late >> "$2") & exit 3'
program starter 'cp "$1" "$2"; (sleep 30; echo late >> "$2") & exit 0'
program crasher 'echo half > "$2"; kill -9 $$'
program amender 'cp "$1" "$2"; for file in archive/2009/*; do echo more >> "$file"; done'

umask 002

# The folders are links, as they are when the files are on other disks.
mkdir -p job archive/2009 converted
ln -s ../archive job/originals
ln -s ../converted job/outputs
latin1=$(printf '2009/m\374ller')
for name in '2009/-a b' "$latin1" 2009/private; do echo statement > "archive/$name"; done
chmod 600 archive/2009/private

letgo init --suffix .up --sample 3 --tightened-sample 4 --wait 0s
letgo add old '2009/*'
refuses "the output can't be read" convert old --version link --run ./linker
refuses 'exited with 3' convert old --version linger --run ./lingerer
refuses 'left a process running' convert old --version start --run ./starter
refuses 'converter was killed by signal 9' convert old --version crash --run ./crasher
refuses 'verifier was killed by signal 9' convert old --version crash2 --run ./upper --verify ./crasher
refuses 'the original changed' convert old --version amend --run ./amender --verify /bin/true --jobs 1
test "$(letgo lots | wc -l)" = 1

for name in archive/2009/*; do echo statement > "$name"; done
letgo convert old --version v1 --run ./upper
test "$(cat "converted/$latin1.up")" = STATEMENT
test "$(stat -c %a converted/2009/private.up)" = 600
test ! -e converted/.letgo/work

# Inspectors who share a group can all take turns at the ledger.
test "$(stat -c %a job/ledger/* | sort -u)" = 664

# A name that isn't UTF-8 is printed in a form that can be passed back.
tab=$(printf '\t')
letgo sample 1 | tail -n +2 | while IFS=$tab read -r sample file _; do
  letgo pass "$sample" "$file" --by ann
done

# An output that's been swapped for a link to its original is no replacement.
mv converted/2009/private.up aside
ln -s "$PWD/archive/2009/private" converted/2009/private.up
refuses 'its output is gone' retire
test -f "archive/$latin1"
letgo sample 1 | tail -n +2 | while IFS=$tab read -r sample file _; do
  letgo pass "$sample" "$file" --by ann
done

# An original that's open for writing stays until it's closed.
exec 3>> 'archive/2009/-a b'
refuses 'a program is writing to it' retire
exec 3>&-
letgo retire
test "$(ls -A archive/2009)" = private

# The head's digest can be checked without this program.
grep -q "$(sha256sum < job/ledger/events.jsonl | cut -d ' ' -f 1)" job/ledger/head.json

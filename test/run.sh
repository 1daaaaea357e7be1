#!/bin/sh
# Runs the built program, $PROGRAM, on the example. It starts in an empty folder.
set -eu
here=$(dirname "$0")
. "$here/helpers.sh"

run_on_example() { run "$@" "$here"/../example/*.xml; }

run_on_example 1 --out lists
diff -r "$here/expected" lists
diff "$here/expected/report.txt" printed

# A folder may be used if it's empty, but not if it has files.
mkdir empty
run_on_example 1 --out empty/
diff -r "$here/expected" empty
run_on_example 3 --out lists
diff -r "$here/expected" lists

printf '<invoice id="X">\n<line>\n</invoice>\n' > broken.xml
run_on_example 2 --out none broken.xml
[ "$(cat errors)" = 'loadmatch: broken.xml:3: element <line> closed by </invoice>' ]
[ ! -e none ]

# The folder can't be a link, and its parent has to exist.
mkdir target
ln -s target link
run_on_example 3 --out link
rmdir target
run_on_example 3 --out absent/lists
[ ! -e absent ]

# A report that can't be printed is an error, though the lists are saved.
if [ -c /dev/full ]; then
  ln -sf /dev/full printed
  run_on_example 3 --out unprinted
  rm printed
  diff -r "$here/expected" unprinted
fi

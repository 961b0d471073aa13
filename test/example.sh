#!/bin/sh
# Runs README.md's example through the built program.
set -eu
cp -R "$(dirname "$0")/../example" example

code=0
"$PROGRAM" example/master.xml example/orders.csv manuals > report || code=$?
test "$code" = 1
diff - report <<'END'
E-1001: written
E-1002: written
E-1003: WITHHELD
  example/master.xml:12: step "brake" is kept, but warning "drift" on line 6 is cut

Passages that no order uses:
  example/master.xml:21: phrase for door=swing
END

test "$(ls -A manuals | tr '\n' ' ')" = "E-1001.xml E-1002.xml "
grep -qF 'during <link linkend="brake">Step 3</link>' manuals/E-1001.xml
grep -qF '<link linkend="open">step 4</link>' manuals/E-1001.xml
grep -qF '<link linkend="open">step 3</link>' manuals/E-1002.xml

# With the catalog, the same orders get the same report and manuals.
code=0
"$PROGRAM" --catalog example/catalog.csv example/master.xml example/orders.csv cataloged > second || code=$?
test "$code" = 1
diff report second
diff -r manuals cataloged

code=0
"$PROGRAM" --check --catalog example/catalog.csv example/master.xml > check || code=$?
test "$code" = 1
diff - check <<'END'
Elevators: 10, withheld: 4

Reasons to withhold:
  example/master.xml:12: step "brake" is kept, but warning "drift" on line 6 is cut
    for drive=gearless
END

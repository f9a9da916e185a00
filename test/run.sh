#!/bin/sh
# Tries the built program, $PROGRAM, on real files and the real clock. It runs in an empty folder.
set -eu

cat > agreements.txt <<END
firm Northwind
currency EUR
customer acme Acme Ltd
  agreement web monthly
    2020-01-31 start Basic at 31
    2020-04-30 cancel
END

"$PROGRAM" preview > preview
grep -q 'web, 2020-03-31 to 2020-04-29' preview
grep -q 'Would issue 1 invoice for EUR 93.00' preview

#!/bin/sh
# README.md's example has to print what's shown beneath it.
block() { sed -n "/^\`\`\`$1\$/,/^\`\`\`\$/p" README.md | grep -v '^```'; }

mkdir -p tmp
trap 'rm -f tmp/readme.stet tmp/readme.txt' EXIT
block stet | sed 's|ui/datagrid|datagrid|' > tmp/readme.stet
stet run tmp/readme.stet > tmp/readme.txt && block text | diff - tmp/readme.txt

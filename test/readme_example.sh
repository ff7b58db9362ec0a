#!/bin/sh
# Runs README.md's example, and checks that it prints what README.md says.
set -eu

fenced() { sed -n "/^\`\`\`$1\$/,/^\`\`\`\$/p" README.md | sed '/^```/d'; }

mkdir -p tmp
trap 'rm -f tmp/readme_example.*' EXIT

# Inside its own folder, the package has no scope in front of its name.
fenced stet | sed 's|^import meter/slips|import slips|' > tmp/readme_example.stet
stet run tmp/readme_example.stet > tmp/readme_example.txt
fenced text | diff - tmp/readme_example.txt

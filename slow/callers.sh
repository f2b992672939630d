#!/usr/bin/env bash
# Proves and releases callers of the package, on a machine that has never seen it. It takes a few
# minutes. Run it from the project's top.
. tests/callers/helpers.sh
export STET_CACHE=$work/cache

# One program grows. Stet only searches briefly after an edit, so that's harder than a new one.
new_caller
for source in one_opening every_request own_claims constants; do
  expect_release "$package/tests/callers/$source.stet"
done

awk -v folder="$work" '
  /^```$/ { file = "" }
  file { print > file }
  /^```stet$/ { file = folder "/example_" ++count ".stet" }
' "$package/README.md"
for example in "$work"/example_*.stet; do
  new_caller
  expect_release "$example"
done

cd "$package"
demo_output=$(stet run demo/main.stet)
new_caller
expect_release "$package/demo/main.stet" "$demo_output"

echo "All were released."

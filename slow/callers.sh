#!/usr/bin/env bash
# Proves and releases programs that have added the package, as if on a machine that has never seen
# it. Stet proves a package again for each caller, and not in the same way as it does here.
# It takes a few minutes. Run it from the project's top, and if it fails, read RELEASABLE.md.
set -eu

package=$PWD
work=$(mktemp -d)
trap 'rm -rf "$work"' EXIT
export STET_CACHE=$work/cache

# Runs a command, and only shows what it printed if it fails.
quietly() {
  "$@" > "$work/log" 2>&1 || { cat "$work/log"; exit 1; }
}

# Starts an empty program that has added the package, and goes to its folder.
new_caller() {
  cd "$(mktemp -d "$work/caller.XXXXXX")"
  quietly stet new . tool
  rm -r src/* test/*
  quietly stet add "$package" store/hiring
}

# Prints what a source says that it prints: the comments beside and just below each print.
output_shown_in() {
  awk '
    /Console\.print/ { is_below = 1 }
    !/Console\.print/ && !/^ *\/\/ / { is_below = 0 }
    is_below && sub(/.*\/\/ /, "") { print }
  ' "$1"
}

# Makes a file the caller's only source, proves and releases it, and checks what the release prints.
expect_release() {
  local source=$1 expected=${2-$(output_shown_in "$1")}
  echo "releasing $(basename "$source")"
  sed 's|^import hiring|import store/hiring|' "$source" > src/main.stet
  quietly stet prove
  quietly stet release
  out/main > "$work/printed"
  diff <(echo "$expected") "$work/printed"
}

# People copy the examples, so theirs have to build cleanly.
expect_no_warnings() {
  quietly stet check
  if grep -i warning "$work/log"; then exit 1; fi
}

# Expects every_request.stet to use each of a type's methods, on the variable with this name.
expect_calls() {
  local type=$1 variable=$2 file=$3
  for method in $(sed -n "s/^pub fn $type\.\([a-z_]*\)(self.*/\1/p" "$file"); do
    grep -q "$variable\.$method(" tests/callers/every_request.stet \
      || { echo "nothing calls $type.$method"; exit 1; }
  done
}

expect_calls StablePlans plans single.stet
expect_calls Plan plan core/plan.stet
expect_calls SeatedPlans seated seated.stet
expect_calls SeatedPlan teams core/seats/plan.stet

# One program grows. Stet only searches briefly after an edit, so that's harder than a new one.
new_caller
for source in one_opening every_request own_claims constants; do
  expect_release "$package/tests/callers/$source.stet"
done

new_caller
expect_release "$package/tests/callers/every_request.stet"

awk -v folder="$work" '
  /^```$/ { file = "" }
  file { print > file }
  /^```stet$/ { file = folder "/example_" ++count ".stet" }
' "$package/README.md"
for example in "$work"/example_*.stet; do
  new_caller
  expect_release "$example"
  expect_no_warnings
done

cd "$package"
demo_output=$(stet run demo/main.stet)
new_caller
expect_release "$package/demo/main.stet" "$demo_output"

echo "All were released."

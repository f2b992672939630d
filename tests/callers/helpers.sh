# For scripts that use the package as a caller does, from a program outside this project. Stet
# proves a package again for each caller, and not in the same way as it does here.
set -eu

package=$PWD
work=$(mktemp -d)
trap 'rm -rf "$work"' EXIT

# Runs a command, and only shows what it printed if it fails.
quietly() {
  "$@" > "$work/log" 2>&1 || { cat "$work/log"; exit 1; }
}

# Starts an empty program that has added the package, and goes to its folder.
new_caller() {
  cd "$(mktemp -d "$work/caller.XXXXXX")"
  quietly stet new . tool
  rm -r src/* test/*
  quietly stet add "$package" store/hiring
}

# Prints what a source says that it prints: the comments beside and just below each print.
output_shown_in() {
  awk '
    /Console\.print/ { is_below = 1 }
    !/Console\.print/ && !/^ *\/\/ / { is_below = 0 }
    is_below && sub(/.*\/\/ /, "") { print }
  ' "$1"
}

# Makes a file the caller's only source, proves and releases it, and checks what the release prints.
expect_release() {
  local source=$1 expected=${2-$(output_shown_in "$1")}
  echo "releasing $(basename "$source")"
  sed 's|^import hiring|import store/hiring|' "$source" > src/main.stet
  quietly stet prove
  quietly stet release
  out/main > "$work/printed"
  diff <(echo "$expected") "$work/printed"
}

# For scripts that use this package from a project of their own. They start in the package's folder.
set -eu

package=$PWD
scratch=$(mktemp -d)
trap 'rm -rf "$scratch"' EXIT

# A user's machine has never proved this package, and a cache can keep a proof that it wouldn't find.
export STET_CACHE="$scratch/cache"

# Makes a project, and goes into it.
new_project() {
  stet new "$scratch/$1" tool > /dev/null
  cd "$scratch/$1"
}

# Adds the package in a folder as README.md says, and stops the script unless that passes.
expect_add_passes() {
  code=0
  stet add "$1" splicing/breakout > "$scratch/said" 2>&1 || code=$?
  if [ "$code" != 0 ] ||
    [ "$(tail -n 1 "$scratch/said")" != "add: passed." ] ||
    grep -qiE 'not proved|not ready' "$scratch/said"; then
    cat "$scratch/said"
    echo "expected the add to pass, with every proof found, but it said this and exited with $code"
    exit 1
  fi
}

# Prints a block of README.md, given its language and its number among the blocks in that language.
readme_block() {
  awk -v opener="\`\`\`$1" -v wanted="$2" '
    /^```/ { inside = ($0 == opener && ++seen == wanted); next }
    inside
  ' "$package/README.md"
}

# Builds the project, and expects it to print the sheet that has this number in README.md.
expect_sheet() {
  stet build
  tmp/main > "$scratch/sheet"
  readme_block text "$1" | diff - "$scratch/sheet"
}

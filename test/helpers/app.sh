# Adds the package to a new app, as a user would, and moves into that app. Source this from the
# package's folder.

package=$PWD
scratch=$(mktemp -d)
trap 'rm -rf "$scratch"' EXIT

cd "$scratch"
stet new app tool empty
cd app
stet add "$package" rescue/gridref

# Releases src/main.stet, and compares what it prints with the arguments, one for each line.
expect_release_to_print() {
  cat src/main.stet
  stet release
  out/main > ../printed
  printf '%s\n' "$@" | diff - ../printed
}

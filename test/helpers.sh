# What the scripts share. This has no #! line, so stet doesn't run it as one of them. They run in the
# package's folder.

package=$PWD
work=$(mktemp -d)
trap 'rm -rf "$work"' EXIT

# start_program NAME
# Makes a new program that adds the package as README.md says, and goes to its folder.
start_program() {
  mkdir "$work/$1"
  cd "$work/$1"
  stet new . tool empty > /dev/null
  stet add "$package" games/boardless > /dev/null
}

# readme_block LANGUAGE NUMBER
# Prints one of README.md's blocks in this language, counting from 1.
readme_block() {
  awk -v opening="\`\`\`$1" -v wanted="$2" '
    /^```/ { is_wanted = $0 == opening && ++seen == wanted; next }
    is_wanted
  ' "$package/README.md"
}

# expect_release NAME EXPECTED < CODE
# Releases a new program at the first try. The release has to print what's expected.
expect_release() (
  name=$1 expected=$2
  start_program "$name"
  sed 's|^import boardless |import games/boardless |' > src/main.stet
  stet release
  out/main > printed
  echo "$expected" | diff - printed
)

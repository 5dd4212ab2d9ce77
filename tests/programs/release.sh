# Defines `release`, for scripts that run in the package's folder.

package=$PWD
work=$(mktemp -d)
trap 'rm -rf "$work"' EXIT

# release NAME EXPECTED < CODE
# Makes a new program that adds the package as README.md says, and releases it at the first try.
# The release has to print what's expected.
release() (
  stet new "$work/$1" tool empty > /dev/null
  cd "$work/$1"
  stet add "$package" games/boardless > /dev/null
  sed 's|^import boardless |import games/boardless |' > src/main.stet
  stet release
  out/main > printed
  echo "$2" | diff - printed
)

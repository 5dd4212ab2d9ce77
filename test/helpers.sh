# What the scripts share. This has no #! line, so stet doesn't run it as one of them. They run in the
# package's folder.

package=$PWD
work=$(mktemp -d)
trap 'rm -rf "$work"' EXIT

# expect_release NAME EXPECTED < CODE
# Makes a new program that adds the package as README.md says, and releases it at the first try.
# The release has to print what's expected.
expect_release() (
  name=$1 expected=$2
  stet new "$work/$name" tool empty > /dev/null
  cd "$work/$name"
  stet add "$package" games/boardless > /dev/null
  sed 's|^import boardless |import games/boardless |' > src/main.stet
  stet release
  out/main > printed
  echo "$expected" | diff - printed
)

# The scripts that watch addresses source this. It builds their program in a new folder, $work, and
# writes three inputs of one size there: padding, ties and mixed.

work=$(mktemp -d)
trap 'rm -rf "$work"' EXIT
stet build tests/programs/addresses.stet -o "$work/program"

size=601
head -c $size /dev/zero > "$work/padding"
tr '\0' '\377' < "$work/padding" > "$work/ties"
seq 1000 | tr '\n' g | head -c $size > "$work/mixed"

# The scripts share this helper. It has no #! line, so it isn't run as a test.

# open_map WIDTH HEIGHT SIDE SERVERS
# Prints the terrain, cell and owners lines of a map that's all ground. Its cells are SIDE tiles
# wide and high, and each letter of SERVERS owns an equal strip of them, from left to right.
open_map() {
  awk -v width="$1" -v height="$2" -v side="$3" -v servers="$4" 'BEGIN {
    for (x = 0; x < width; x++) row = row "."
    for (x = 0; x < width; x += side) {
      owners = owners substr(servers, 1 + int(x * length(servers) / width), 1)
    }
    for (y = 0; y < height; y++) print "terrain " row
    print "cell " side " by " side
    for (y = 0; y < height; y += side) print "owners " owners
  }'
}

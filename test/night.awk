# Makes up a night's records, in the folder `folder`, for an asteroid of 52 by 34 km whose long axis
# is 115 degrees east of north. At 03:14:20 its center is 4 km east and 3 km south of the origin.
#
# Each line of input is an observer: NAME EAST_KM NORTH_KM FRAMES_PER_SECOND SECONDS NOISE [GAP_AT].

# This generator gives the same numbers in every awk.
function uniform() { seed = (seed * 16807) % 2147483647; return seed / 2147483647 }
function normal() { return sqrt(-2 * log(uniform())) * cos(2 * pi * uniform()) }
function larger(a, b) { return a > b ? a : b }
function smaller(a, b) { return a < b ? a : b }

function clock(since,  t) {
  t = int((3 * 3600 + 14 * 60 + 20 + since) * 1e4 + 0.5)
  return sprintf("%02d:%02d:%07.4f", int(t / 3600e4), int(t / 60e4) % 60, t % 60e4 / 1e4)
}

# Returns the time at which a place enters the shadow (side -1) or leaves it (side 1). Each end of a
# chord is on a bump of its own. If it passes outside, this sets is_miss.
function crossing(east, north, side,  bump, p, q, vp, vq, a, b, c) {
  bump = 0.5 * normal()
  p = ((east - 4) * sine + (north + 3) * cosine) / (26 + bump)
  q = ((east - 4) * cosine - (north + 3) * sine) / (17 + bump)
  vp = (v_east * sine + v_north * cosine) / (26 + bump)
  vq = (v_east * cosine - v_north * sine) / (17 + bump)
  a = vp * vp + vq * vq; b = p * vp + q * vq; c = p * p + q * q - 1
  if (b * b <= a * c) is_miss = 1
  return is_miss ? 0 : (b + side * sqrt(b * b - a * c)) / a
}

BEGIN {
  pi = atan2(0, -1); seed = 20270107
  sine = sin(115 * pi / 180); cosine = cos(115 * pi / 180)
  v_east = 12; v_north = 5
  event = folder "/event.json"
  print "{" > event
  print "  \"velocity_km_s\": { \"east\": " v_east ", \"north\": " v_north " }," > event
  printf "  \"prediction\": { \"time\": \"03:14:20\", \"uncertainty_s\": 1.5, " > event
  print "\"duration_s\": 4, \"magnitude_drop\": 2.5 }," > event
  printf "  \"observers\": [" > event
}

{
  name = tolower($1) ".csv"; record = folder "/" name
  printf "%s\n    { \"name\": \"%s\", \"east_km\": %s, \"north_km\": %s, \"record\": \"%s\" }",
    (NR > 1 ? "," : ""), $1, $2, $3, name > event

  is_miss = 0; from = crossing($2, $3, -1); to = crossing($2, $3, 1)
  if (is_miss) to = from
  start = ($2 * v_east + $3 * v_north) / (v_east ^ 2 + v_north ^ 2) - $5 / 2
  print "time,brightness" > record
  for (i = 0; i <= $4 * $5; i++) {
    t = start + i / $4
    if (NF > 6 && t > $7 && t < $7 + 1) continue
    hidden = larger(smaller(to, t + 0.5 / $4) - larger(from, t - 0.5 / $4), 0) * $4
    printf "%s,%.0f\n", clock(t), 1000 * (1 - 0.9 * hidden + $6 * normal()) > record
  }
  close(record)
}

END { print "\n  ]\n}" > event }

// The last valley opens well, so the search for one always ends.
test good_valley_from {
  1     => 1
  23291 => 23291
  23292 => 23293
  99999 => 99999
}

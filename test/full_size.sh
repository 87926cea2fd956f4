#!/bin/sh
# Runs the built program on 200 varieties, as the spec describes, and then on five times as many,
# with and without zones and lost plots. The helpers come first, and then the checks, which each run
# in a folder of their own.
set -eu

fail() { echo "$1"; exit 1; }

# Writes the files for this many varieties. Four are references, and the rest have from 10 to 209
# seeds. The field has a watered half above a dry half, and scattered rocks.
make_trial() {
  awk -v count="$1" 'BEGIN {
    print "variety,seeds,reference"
    for (n = 1; n <= count; n++) print "line-" n "," (n <= 4 ? count * 10 ",yes" : 10 + n * 37 % 200 ",")
  }' > varieties.csv
  awk -v rows="$(($1 / 5))" 'BEGIN {
    for (row = 1; row <= rows; row++) {
      for (column = 1; column <= 25; column++) {
        mark = row <= rows / 2 ? "W" : "D"
        printf "%s", ((row * 31 + column * 17) % 41 == 0 ? tolower(mark) : mark)
      }
      print ""
    }
  }' > field.txt
}

# Writes zones.txt, with the first row of letters over the watered half and the second over the dry.
draw_zones() {
  awk -v half="$(($(wc -l < field.txt) / 2))" -v watered="$1" -v dry="$2" \
    '{ print NR <= half ? watered : dry }' field.txt > zones.txt
}

lay_out() { "$PROGRAM" field.txt varieties.csv --seeds-per-plot 20 --random-seed 2027 "$@" 2> warnings; }

# Checks the packets against the two input files, with none of the program's code.
check_packets() {
  awk -F, -v middle="$(($1 / 10))" '
    function root(node) { while (node in parent) node = parent[node]; return node }
    function complain(problem) { print problem; is_bad = 1 }
    FILENAME == "field.txt" { marks[FNR] = $0; next }
    FNR == 1 { next }
    FILENAME == "varieties.csv" { seeds[$1] = $2; next }
    {
      if (substr(marks[$2], $3, 1) != ($4 == "dry" ? "D" : "W")) complain("wrong ground: " $0)
      if ($2 == middle || $2 == middle + 1) complain("in the buffer: " $0)
      if (taken[$2, $3]++) complain("sown twice: " $0)
      sown[$7] += $9
      plots[$7, $4]++
      references[$5] += ($8 == "yes")
      count = split(members[$5], others, " ")
      for (n = 1; n <= count; n++) {
        if (met[$4, others[n], $7]++ + met[$4, $7, others[n]]++) complain("met before: " $0)
      }
      members[$5] = members[$5] " " $7
      if (root($5) != root($4 $7)) { joined = root($4 $7); parent[joined] = root($5) }
    }
    END {
      for (name in seeds) {
        if (sown[name] > seeds[name]) complain("too much seed: " name)
        is_in_both = plots[name, "watered"] > 0 && plots[name, "dry"] > 0
        if (seeds[name] >= 40 ? !is_in_both : sown[name] > 0) complain("wrong treatments: " name)
      }
      for (block in members) {
        if (references[block] != 1) complain("not one reference: " block)
        if (root(block) != root(substr(block, 1, 1) 1)) complain("not linked: " block)
      }
      exit is_bad
    }' field.txt varieties.csv packets.csv
}

# Reads the map, the labels and the report's seed table, and checks them against the packets.
check_printout() {
  awk '
    function complain(problem) { print problem; is_bad = 1 }
    function word_at(line, start) { line = substr(line, start); sub(/ .*/, "", line); return line }
    FILENAME == "packets.csv" {
      if (FNR == 1) next
      split($0, cell, ",")
      packets++
      number = cell[6] (cell[8] == "yes" ? "*" : "")
      plot[cell[2], cell[3]] = cell[5] " " number
      label[cell[1]] = cell[7] "/variety " number ", 20 seeds/row " cell[2] ", column " cell[3] \
        "/" toupper(cell[4]) ", block " cell[5] "/layout " cell[10] "/"
      plots[number " " cell[7], cell[4]]++
      next
    }
    /^row / { for (n = 1; n < NF; n++) starts[n] = index($0 " ", " " n " ") + 1; part = "map"; next }
    /^Each plot/ { part = "" }
    /^no\. / { part = "seed"; next }
    part == "map" && $1 !~ /^[0-9]/ { above = $0; next }
    part == "map" {
      for (n = 1; n in starts; n++) {
        over = word_at(above, starts[n])
        if (over !~ /^-/) { block = over; sub(/-+$/, "", block) }
        mark = word_at($0, starts[n])
        if (mark ~ /^[~xo.]$/) continue
        mapped++
        if (plot[$1, n] != block " " mark) complain("wrong on the map: row " $1 ", column " n)
      }
    }
    /^\|/ { across = split($0, cell, / *\| */); for (n = 2; n < across; n++) cut[n] = cut[n] cell[n] "/" }
    /^\+/ {
      for (n = 2; n < across; n++) {
        labeled++
        if (cut[n] != "Packet " labeled " of " packets "/" label[labeled]) complain("wrong label: " cut[n])
        cut[n] = ""
      }
    }
    part == "seed" {
      reported += $3 + $4
      if ($3 != plots[$1 " " $2, "watered"] + 0 || $4 != plots[$1 " " $2, "dry"] + 0) complain("wrong plots: " $0)
      if ($6 != 20 * ($3 + $4) || $7 != $5 - $6) complain("wrong seed: " $0)
    }
    END {
      if (mapped != packets || labeled != packets || reported != packets) {
        complain(packets " packets, but " mapped " mapped, " labeled " labeled and " reported " reported")
      }
      exit is_bad
    }' packets.csv printout
}

# Lays out this many varieties without zones, and reads every printout back.
read_back() {
  make_trial "$1"
  lay_out --print csv > packets.csv
  check_packets "$1"
  lay_out > printout
  check_printout
}

# Lays out 1,000 varieties with three zones in each half of the field, and writes zoned.csv.
lay_out_in_six_zones() {
  make_trial 1000
  draw_zones AAAAAAAABBBBBBBBCCCCCCCCC XXXXXXXXYYYYYYYYZZZZZZZZZ
  lay_out --zones zones.txt --print csv > zoned.csv
}

printouts_agree_with_200_varieties() { read_back 200; }

printouts_agree_with_1000_varieties() { read_back 1000; }

# A student may need last year's map again. If this code changes, old random seeds give new maps.
old_printouts_are_repeated() {
  make_trial 200
  lay_out > first
  lay_out > second
  cmp first second
  [ "$(head -n 1 first)" = "FIELD MAP, layout L5561fe04" ] || fail "the map has changed: $(head -n 1 first)"

  # These are the printouts from before there was a --zones.
  lay_out --print csv > packets.csv
  [ "$(cat first packets.csv | cksum)" = "291492642 174156" ] || fail "a printout has changed"
}

# These are the printouts with zones from before there was a --lost.
old_zoned_printouts_are_repeated() {
  make_trial 200
  draw_zones AAAAAAAAAAAABBBBBBBBBBBBB XXXXXXXXXXXXYYYYYYYYYYYYY
  for part in everything csv zones; do lay_out --zones zones.txt --print "$part"; done > zoned
  [ "$(cksum < zoned)" = "3551402681 201636" ] || fail "a printout with zones has changed"
}

packets_keep_to_their_zones() {
  lay_out_in_six_zones
  cut -d, -f1-4,6- zoned.csv > packets.csv
  check_packets 1000
  awk -F, '
    function complain(problem) { print problem; is_bad = 1 }
    FILENAME == "zones.txt" { letters[FNR] = $0; next }
    FNR == 1 { next }
    {
      if (substr(letters[$2], $3, 1) != $5) complain("wrong zone: " $0)
      if ($6 in zone_of && zone_of[$6] != $5) complain("block in two zones: " $0)
      zone_of[$6] = $5
      if ($9 == "no" && sown[$5, $8]++) complain("twice in a zone: " $0)
    }
    END { exit is_bad }' zones.txt zoned.csv
}

# Gives up every plot that repeats a variety under a treatment, except for the first 100 varieties,
# which keep the blocks linked.
lost_plots_move_no_other_packet() {
  lay_out_in_six_zones
  awk -F, 'NR > 1 && $7 > 100 && seen[$4, $8]++' zoned.csv > lost.csv
  [ "$(wc -l < lost.csv)" -gt 1000 ] || fail "too few plots are lost"
  set -- --zones zones.txt $(awk -F, '{ print "--lost", $2 "," $3 }' lost.csv | sort)
  lay_out "$@" --print csv > left.csv || fail "$(tail -n 1 warnings)"
  grep -vxFf lost.csv zoned.csv | cmp - left.csv
  lay_out "$@" > left
  withdrawn=$(cut -d, -f1 lost.csv | paste -sd, - | sed 's/,/, /g')
  grep -qxF "Packets withdrawn: $withdrawn" left || fail "the wrong packets are withdrawn"
}

# Unequal zones, with too little ground for three references in every block. They come before
# replicates and even zones, so each block has two or three, and no other variety is repeated.
references_come_first_in_tight_zones() {
  make_trial 1000
  awk 'NR <= 56 || NR > 144' field.txt > tight.txt
  mv tight.txt field.txt
  draw_zones AAAAAABBBBBBBBBBBBBBBBBBB XXXXXXYYYYYYYYYYYYYYYYYYY
  lay_out --zones zones.txt --references-per-block 3 --print csv | awk -F, '
    function complain(problem) { print problem; is_bad = 1 }
    NR == 1 { next }
    { references[$6] += ($9 == "yes") }
    $9 == "no" && sown[$4, $8]++ { complain("a replicate came first: " $0) }
    END {
      for (block in references) if (references[block] < 2 || references[block] > 3) complain("uneven: " block)
      exit is_bad || NR < 2
    }'
}

lost_output_exits_with_3() {
  [ -c /dev/full ] || return 0
  make_trial 200
  code=0
  lay_out > /dev/full || code=$?
  [ "$code" = 3 ] || fail "expected exit code 3 for lost output, but got $code"
}

# The check isn't run as a condition, since that would turn off `set -e` inside it.
run() {
  echo "$1"
  mkdir "$1"
  (cd "$1"; "$1")
}

run printouts_agree_with_200_varieties
run printouts_agree_with_1000_varieties
run old_printouts_are_repeated
run old_zoned_printouts_are_repeated
run packets_keep_to_their_zones
run lost_plots_move_no_other_packet
run references_come_first_in_tight_zones
run lost_output_exits_with_3

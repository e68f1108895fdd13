import ../rules/player

expect wobble_word(15) == "Smooth"
expect wobble_word(16) == "A light rattle" and wobble_word(30) == "A light rattle"
expect wobble_word(31) == "Unbalanced load"
expect early_or_late(-0.4) == "dead on"
expect group_name(:pulse, [4, 12]) == "beats 2 and 4"
expect group_name(:tresillo, [3, 11]) == "the “a” of 1 and 3"

expect group_name(:telecoteco, [7, 11]) == "the “a”"
  and group_name(:telecoteco, [11]) == "the “a” of 3"

expect group_name(:eighths, [0, 4, 12]) == "beats 1, 2 and 4"
  and group_name(:eighths, [8]) == "beat 3"

expect rhythm(player.own(".x....x.x......x"))
  == "Socks on the e of 1, the & of 2, beat 3, the a of 4"

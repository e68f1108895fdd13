expect wobble_word(15) == "Smooth"
expect wobble_word(16) == "A light rattle" and wobble_word(30) == "A light rattle"
expect wobble_word(31) == "Unbalanced load"
expect early_or_late(-0.4) == "dead on"
expect place_name(:pulse, 4) == "beats 2 and 4"
expect place_name(:tresillo, 3) == "the “a” of 1 and 3"

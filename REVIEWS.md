# Reviews

## 2027-01-08, at 0cd34b3

Two bugs, both in how a change of tempo is reported. I found none in Again.

**What I tried.** On the page: Again in a sorted, paged and full log, and during a round; five window sizes from a phone to a desktop, with thirteen programs and odd names; an older build's saved format; and full storage, which warns. On the rules: some 100,000 simulated rounds of the five programs and of other rhythms, with drift, changes of tempo, leans, wobble, misses, bounces and late starts. Random taps made no report or replay panic. Nobody listened to the sound.

Below, the speed is 100 BPM, the delay is 50 ms, and playing is exact, except as stated. Each bug's first input was played on the page in Chromium.

### Bug 1. A fumble turns a round that drifted too far into a steady one, and the soak grows

- **Input.** Cottons, with a soak of 8 bars (`{"rungs":[["pulse",4]]}` saved under `ladder`). From beat 2 of the soak's last bar, each beat lasts 504 ms, so its beats 3 and 4 are 96 and 192 ms early. Beat 1 of the soak's second bar is fumbled, 100 ms late.
- **Right answer.** "Not steady yet", and the soak stays at 8 bars. The pulse is 192 ms ahead at the last tap and still gaining, and README.md allows a sixteenth, 150 ms. SPEC.md lengthens a silence only after a steady round. Without the fumble, the page agrees: "Not steady yet", "Drifted up to 194 ms". A fumble six bars earlier is wobble, and can't make that drift smaller.
- **What it did.** "A steady spin!", "Drifted up to 137 ms within the limit of 150 ms", and "The soak grows to 12 bars." The log has "137 ms early" and "Steady".
- **Ordinary wobble does the same.** With 15 ms of it in place of the fumble, 75 rounds of 100 were steady. A milder rush, with 540 ms beats through the last bar, isn't steady when it's exact. With 15 ms of wobble it was steady in 58 rounds of 200, and in 95 of 200 in a soak of 16 bars.

### Bug 2. A change of tempo is reported as lilt

- **Input.** Heavy duty, with a soak of 4 bars (`{"rungs":[["telecoteco",2]]}`). Each sixteenth of the soak's last bar lasts 165 ms. No stroke leans, and there's no wobble.
- **Right answer.** Dragging, and "Straight". SPEC.md reports rushing and consistent lilt separately, and README.md's lilt is a lean that comes back. Here the first three bars are dead on.
- **What it did.** "Laid back", and "Compared with the beat, you kept playing the “e” about 15 ms late." The log's Lilt is "15 ms late".
- **It's larger in a long soak.** In 16 bars, with 165 ms sixteenths from the ninth on, it says "Pushed", with the “e” 29 ms early, the “&” 19 ms early and the “a” 29 ms early. With 159 ms sixteenths and 10 ms of wobble, 100 rounds of 100 showed a lilt, against 1 of 100 at a steady tempo. Mixed colors and `x..x..x...x..x..` do it too.

### Gaps for the owner to decide

README.md names or allows each of these, but they could hurt a player.

- **A fast round of Cottons can replace a good delay with a wrong one, with no warning.** With a delay of 360 ms, Cottons at 100 BPM saves 360 ms. At 130 BPM it says "A steady spin!" and saves −102 ms. Delicates, played exactly at 100 BPM, is then "Off the socks?" and isn't logged.
- **Someone who plays every stroke can get no report.** With `....x....x....xx`, a soak of 2 bars and 160 ms sixteenths in it, the band is back before the last two strokes. The page says "Too few taps to measure" and "keep tapping the whole part". With `..x.....xx.....x`, one miss and a drag of about 6% do the same.
- **Dense rhythms lose track at the top speed.** With sixteen socks at 130 BPM, 25 ms of wobble and a tempo that's 2 to 8% out, three or more taps got the wrong strokes in 29 rounds of 100 at 2 bars, and in 48 at 8 bars. Two of the 2-bar rounds were called steady, though they ended more than an eighth note from the band.
- **Wobble passes for lilt more often in a short soak.** README.md gives 2 rounds in 100 at 4 bars. At 2 bars, where every program starts, 20 ms of wobble showed a lilt in 14 of 100 for `x..x..x...x..x..`.
- **The landing understates a late rush.** Bug 1's player, without the fumble, is heading for 288 ms early. The report and the log say 194 ms, since the drift carries on at the average tempo.

# Reviews

Bugs 1 to 4 below have been fixed, and their inputs are in the tests. The gaps are still open.

## 2027-01-08, at 0cd34b3

Two bugs, both in how a change of tempo is reported. I found none in Again.

**What I tried.** On the page: Again in a sorted, paged and full log, and during a round; five window sizes from a phone to a desktop, with thirteen programs and odd names; an older build's saved format; and full storage, which warns. On the rules: some 100,000 simulated rounds of the five programs and of other rhythms, with drift, changes of tempo, leans, wobble, misses, bounces and late starts. Random taps made no report or replay panic. Nobody listened to the sound.

Below, the speed is 100 BPM, the delay is 50 ms, and playing is exact, except as stated. Each bug's first input was played on the page in Chromium.

### Bug 1. A fumble turns a round that drifted too far into a steady one, and the soak grows

- **Input.** Cottons, with a soak of 8 bars (`{"rungs":[["pulse",4]]}` saved under `ladder`). From beat 2 of the soak's last bar, each beat lasts 504 ms, so its beats 3 and 4 are 96 and 192 ms early. Beat 1 of the soak's second bar is fumbled, 100 ms late.
- **Right answer.** "Not steady yet", and the soak stays at 8 bars. The pulse is 192 ms ahead at the last tap and still gaining, and README.md allows a sixteenth, 150 ms. SPEC.md lengthens a silence only after a steady round. Without the fumble, the page agrees: "Not steady yet", "Drifted up to 194 ms". A fumble six bars earlier is wobble, and can't make that drift smaller.
- **What it did.** "A steady spin!", "Drifted up to 137 ms within the limit of 150 ms", and "The soak grows to 12 bars." The log has "137 ms early" and "Steady".
- **Ordinary wobble does the same.** With 15 ms of it in place of the fumble, 75 rounds of 100 were steady. A milder rush, with 540 ms beats through the last bar, isn't steady when it's exact. With 15 ms of wobble it was steady in 58 rounds of 200, and in 95 of 200 in a soak of 16 bars.

### Bug 2. A change of tempo is reported as lilt

- **Input.** Heavy duty, with a soak of 4 bars (`{"rungs":[["telecoteco",2]]}`). Each sixteenth of the soak's last bar lasts 165 ms. No stroke leans, and there's no wobble.
- **Right answer.** Dragging, and "Straight". SPEC.md reports rushing and consistent lilt separately, and README.md's lilt is a lean that comes back. Here the first three bars are dead on.
- **What it did.** "Laid back", and "Compared with the beat, you kept playing the “e” about 15 ms late." The log's Lilt is "15 ms late".
- **It's larger in a long soak.** In 16 bars, with 165 ms sixteenths from the ninth on, it says "Pushed", with the “e” 29 ms early, the “&” 19 ms early and the “a” 29 ms early. With 159 ms sixteenths and 10 ms of wobble, 100 rounds of 100 showed a lilt, against 1 of 100 at a steady tempo. Mixed colors and `x..x..x...x..x..` do it too.

### Gaps for the owner to decide

README.md names or allows each of these, but they could hurt a player.

- **A fast round of Cottons can replace a good delay with a wrong one, with no warning.** With a delay of 360 ms, Cottons at 100 BPM saves 360 ms. At 130 BPM it says "A steady spin!" and saves −102 ms. Delicates, played exactly at 100 BPM, is then "Off the socks?" and isn't logged.
- **Someone who plays every stroke can get no report.** With `....x....x....xx`, a soak of 2 bars and 160 ms sixteenths in it, the band is back before the last two strokes. The page says "Too few taps to measure" and "keep tapping the whole part". With `..x.....xx.....x`, one miss and a drag of about 6% do the same.
- **Dense rhythms lose track at the top speed.** With sixteen socks at 130 BPM, 25 ms of wobble and a tempo that's 2 to 8% out, three or more taps got the wrong strokes in 29 rounds of 100 at 2 bars, and in 48 at 8 bars. Two of the 2-bar rounds were called steady, though they ended more than an eighth note from the band.
- **Wobble passes for lilt more often in a short soak.** README.md gives 2 rounds in 100 at 4 bars. At 2 bars, where every program starts, 20 ms of wobble showed a lilt in 14 of 100 for `x..x..x...x..x..`.
- **The landing understates a late rush.** Bug 1's player, without the fumble, is heading for 288 ms early. The report and the log say 194 ms, since the drift carries on at the average tempo.

## 2027-01-08, at 04654b0

Two more bugs, both in the report. The code is the same as in the review above, so its two still stand.

**What I tried.** On the built page in Chromium, in real time and with its real Web Audio: the timing of the replays' notes; two overlapping thumbs on a phone held sideways; the dialogs by keyboard and by double click; two windows changing and playing one program; blocked storage, which warns; a page that freezes for two seconds; and 1,452 random taps in the longest round, which held the page for a quarter of a second at most. On the rules: exact playing of 21,000 rhythms of one's own, joining the wash late, playing the wrong part, swung sixteenths, a swing that changes, and a sudden slip at places all through the soak. Nobody listened to the sound.

Below, the speed is 100 BPM, the delay is about 50 ms, and playing is exact, except as stated. Every input was played on the page. The counts out of 100 are from the rules alone.

### Bug 3. Someone who slips an eighth from the band is "dead on" and steady, and the soak grows

- **Input.** Heavy duty, with a soak of 8 bars (`{"rungs":[["telecoteco",4]]}` saved under `ladder`). Hesitate before the soak's seventh bar, and play the whole part 300 ms late from there on. Nothing is left out or added.
- **Right answer.** About 300 ms late, "Not steady yet", and the soak stays at 8 bars. README.md allows the pulse 150 ms, and SPEC.md lengthens a silence only after a steady round. The taps show it, since the telecoteco doesn't sound the same an eighth later, and here it's played that way for two bars. If only the seventh bar's first tap is changed, to 150 ms late, the page agrees: "Not steady yet", "308 ms late".
- **What it did.** "A steady spin!", "Drifted up to 0 ms", "dead on when it came back" and "The soak grows to 12 bars", with 5 missed and 3 stray. The log has "dead on" and "Steady". "Hear the band in your head" plays in strict time.
- **It needn't be exact, or sudden.** With 15 ms of wobble, 85 rounds of 100 were steady, and 29 of 100 with the slip spread over a beat. In a soak of 16 bars, the last four can be 300 ms late and still be "dead on" and steady.
- **Rushing does it too.** Play the “&” of 1 in the seventh bar 150 ms early, and all that follows 300 ms early. That's "dead on", and the soak grows.
- **So does Mixed colors.** At 4 bars, with the whole soak 450 ms late, it's "150 ms late" and "Pushed" by 150 ms, and the soak grows to 6 bars.

### Bug 4. A swing that changes during the soak is reported as a change of tempo

- **Input.** Quick wash, with a soak of 4 bars (`{"rungs":[["eighths",2]]}`). Swing every “&” by 100 ms through the wash and the soak's first two bars, and then play straight. Every beat is dead on, from first to last.
- **Right answer.** "Holding tempo", 100.0 BPM and dead on. SPEC.md separates drift from swing, and README.md's drift is where the pulse went. The soak's last sixteen taps are all exactly in time, so the player can't have landed early.
- **What it did.** "Rushing", and "You played at 100.9 BPM against the band's 100, and were 67 ms early when it came back." The log has "67 ms early". The round was still steady.
- **Other changes do it too.** A swing that grows evenly from nothing to 100 ms through that soak is "Dragging" and "58 ms late". At 2 bars, a swing of 100 ms that starts with the second bar is "73 ms late", "Straight" and "Not steady yet", for 39 ms of wobble. Started with the first bar, it's dead on and steady.

### More gaps for the owner to decide

- **Coming in early on the band's return isn't seen.** In Cottons at 2 bars, tap the return's first beat 190 ms early, while it's still silent. The report says "dead on when it came back", with no stray, and the soak grows. README.md says that such a tap isn't analyzed.
- **A hesitation in the eighths is called rushing.** In Quick wash at 4 bars, play the last two bars 200 ms late. That's "Rushing", "105 ms early" and steady, with one miss. The taps can't settle it, but "What it can't know" only warns of a long pause.
- **"Shorten it" neither asks nor undoes.** A double click took a soak of 16 bars to 8. The button keeps the focus, so three presses of Space then took it to 3.
- **A stall in the sound counts as the player's drift.** I suspended the page's audio for 192 ms before the wash's last bar, and kept exactly with the band. The report was "192 ms late" and "Not steady yet", with no warning. I forced that stall, and don't know how often a real device has one.

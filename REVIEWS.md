# Reviews

## 2027-01-09, at e56b2a3

**Tried.** In Chromium, by `stet eval` and in real time on the built page: whole journeys, lashed and unlashed, with restarts, the pause and the chart; repeated Escapes, double taps and two fingers; full storage and mangled records; dark mode; and windows from 320 by 568 and 640 by 280 up to 1280 by 800. In the rules alone: 800 journeys under random orders, with the map, the boxes and the best ways checked against separate code, and the mahout's warning with Up held, on all of Amtola's rivers and 1,500 of each other village's. No proved rule failed, and I found nothing wrong in the lashing. I had no real phone or other browser, and didn't listen to the sound.

### Bugs, worst first

1. **On a sideways phone, the corner map hides the elephant.**
   - Input: a 640 by 360 touch screen, at `/?village=meghpara&river=12`. Set off, and hold Right for 0.9 s, Up for 5 s and Left for 1.4 s. She's 29 m below the bridge, facing mostly upstream.
   - Right answer: she's in view. The player steers by her heading and leads her by finger, and the game tells them to angle her upstream. Fords and shortcuts run as far as 28.5 m below the bridge.
   - What it did: only an ear, her brow and her trunk show above the map. Her body, the boxes and the square that she stands in are under it, and stay there. At 22 m, angled upstream, half of the load is already hidden.

2. **The mahout sometimes never warns that there's no way back.**
   - Input: `/?village=amtola&river=921`. Set off, and hold Up until the report opens. Rivers 1116, 2451 and 2848 do the same.
   - Right answer: "We've no known way back over this channel." README.md says that he says so on the bank beyond any channel with no known way, and that after news of a ducking the warning "is given while she's on that bank".
   - What it did: he says "Water over the load! Box 1 is wet." from 12.0 s until she arrives at 15.9 s, and never gives the warning. The report then says "Channel 1: no known way." In the rules alone, at 60 ticks a second, 13 of Amtola's 9,999 rivers lose the warning with Up held.

3. **The pause and speaker buttons ignore a tap while a finger is leading her.**
   - Input: a 360 by 640 touch screen. Set off, hold one finger on the river, and tap the pause button with another. Then tap the speaker.
   - Right answer: the game pauses, and the sound is muted, as README.md's table of controls says. The trunk's button does take a second finger.
   - What it did: nothing. She walks on and the daylight runs. The pause button works once the first finger is lifted.

4. **At Meghpara on a 568 by 320 screen, two buttons run off the edge.**
   - Input: a 568 by 320 touch screen, at `/?village=meghpara`. Set off.
   - Right answer: the controls are on the screen, as they are at Amtola and Bogoli. It's one of the phone sizes that the tests use for the menu and the reports.
   - What it did: the pause button and the trunk's button both end at x = 592. So 24 of the pause button's 44 pixels are cut off, and the other reads "Sweep her trun".

### For the owner to decide

- **Does "a 360 by 640 phone" include the browser's bars?** The ticket's report fits a window of 640 by 360, or 640 by 304. A browser's bars can leave less than that. At 640 by 299 or 640 by 280, Amtola 106's report opens scrolled to its foot, with the title, the verdict and all six boxes out of view.
- **Should the rapids cost the channels that she has already crossed?** Hold Up on Meghpara 2. She's washed out of the third channel, 84 m across, and put back at the home landing, 10 m across. The mahout says that it cost 15 seconds, but she has two channels to wade again too. README.md said "the bank that she left", and elsewhere calls a sandbar a bank. It now says what the game does.
- **Should a sideways phone have the side view?** At 640 by 360 it's left out, so the ticket's higher boxes and red line are never seen there. README.md doesn't say so.
- **Should the village's report say how much daylight is left?** On a 360 by 640 phone it covers the clock, and so does the chart. So the player spends 30 seconds on lashing without seeing whether that will cost "Home before dark".

# Reviews

## 2027-01-09, at e56b2a3

**Tried.** In Chromium, by `stet eval` and in real time on the built page: whole journeys, lashed and unlashed, with restarts, the pause and the chart; repeated Escapes, double taps and two fingers; full storage and mangled records; dark mode; and windows from 320 by 568 and 640 by 280 up to 1280 by 800. In the rules alone: 800 journeys under random orders, with the map, the boxes and the best ways checked against separate code, and the mahout's warning with Up held, on all of Amtola's rivers and 1,500 of each other village's. No proved rule failed, and I found nothing wrong in the lashing. I had no real phone or other browser, and didn't listen to the sound.

### Bugs, worst first

1. **On a sideways phone, the corner map hides the elephant.**
   - Input: a 640 by 360 touch screen, at `/?village=meghpara&river=12`. Set off, and hold Right for 0.9 s, Up for 5 s and Left for 1.4 s. She's 29 m below the bridge, facing mostly upstream.
   - Right answer: she's in view. The player steers by her heading and leads her by finger, and the game tells them to angle her upstream. Fords and shortcuts run as far as 28.5 m below the bridge.
   - What it did: only an ear, her brow and her trunk show above the map. Her body, the boxes and the square that she stands in are under it, and stay there. At 22 m, angled upstream, half of the load is already hidden.

2. **The mahout sometimes never warns that there's no way back.**
   - Input: `/?village=amtola&river=921`. Set off, and hold Up until the report opens. Rivers 1116, 2451 and 2848 do the same.
   - Right answer: "We've no known way back over this channel." README.md says that he says so on the bank beyond any channel with no known way, and that after news of a ducking the warning "is given while she's on that bank".
   - What it did: he says "Water over the load! Box 1 is wet." from 12.0 s until she arrives at 15.9 s, and never gives the warning. The report then says "Channel 1: no known way." In the rules alone, at 60 ticks a second, 13 of Amtola's 9,999 rivers lose the warning with Up held.

3. **The pause and speaker buttons ignore a tap while a finger is leading her.**
   - Input: a 360 by 640 touch screen. Set off, hold one finger on the river, and tap the pause button with another. Then tap the speaker.
   - Right answer: the game pauses, and the sound is muted, as README.md's table of controls says. The trunk's button does take a second finger.
   - What it did: nothing. She walks on and the daylight runs. The pause button works once the first finger is lifted.

4. **At Meghpara on a 568 by 320 screen, two buttons run off the edge.**
   - Input: a 568 by 320 touch screen, at `/?village=meghpara`. Set off.
   - Right answer: the controls are on the screen, as they are at Amtola and Bogoli. It's one of the phone sizes that the tests use for the menu and the reports.
   - What it did: the pause button and the trunk's button both end at x = 592. So 24 of the pause button's 44 pixels are cut off, and the other reads "Sweep her trun".

### For the owner to decide

- **Does "a 360 by 640 phone" include the browser's bars?** The ticket's report fits a window of 640 by 360, or 640 by 304. A browser's bars can leave less than that. At 640 by 299 or 640 by 280, Amtola 106's report opens scrolled to its foot, with the title, the verdict and all six boxes out of view.
- **Should the rapids cost the channels that she has already crossed?** Hold Up on Meghpara 2. She's washed out of the third channel, 84 m across, and put back at the home landing, 10 m across. The mahout says that it cost 15 seconds, but she has two channels to wade again too. README.md said "the bank that she left", and elsewhere calls a sandbar a bank. It now says what the game does.
- **Should a sideways phone have the side view?** At 640 by 360 it's left out, so the ticket's higher boxes and red line are never seen there. README.md doesn't say so.
- **Should the village's report say how much daylight is left?** On a 360 by 640 phone it covers the clock, and so does the chart. So the player spends 30 seconds on lashing without seeing whether that will cost "Home before dark".

## 2027-01-09, second review, at 841f456

**Tried.** The built page in headless Chromium, where the review above hadn't looked: letting go after a refusal; pinches; Back and Forward; memory over many looks at the chart; other keyboard layouts and high contrast; a mouse let go over a button or outside the window; odd river numbers and links; two tabs, and blocked storage; the ticket's three rivers, unlashed, at 24 to 240 frames a second; the controls in 40 window sizes, up to 3440 by 1440; and Kadamguri's and Meghpara's reports on phones. I found no wrong depth, box or star. Touches and layouts were simulated, and I had no GPU, real phone or other browser. The code hasn't changed, so the four bugs above still stand.

### Bugs, worst first

1. **Each look at the chart by C holds on to about 150 MB.**
   - Input: `/?village=meghpara` at 1280 by 800. Set off, and press C, Escape and Escape, 20 times, with or without walking in between.
   - Right answer: a closed chart's memory is given back. It is when the chart is opened by the pause button and "Open the chart".
   - What it did: Chromium's processes grew from 0.4 GB to 2.0 GB after 10 looks, and 3.5 GB after 20 (the sum of their PSS, after forced garbage collections). That's a few minutes of play by the keys, and more than a small laptop has to spare. At Amtola it's about 70 MB a look. Restarting the crossing frees none of it, but a click on the pause button frees it all. The sizes may differ with a GPU.

2. **She goes on refusing for about nine seconds after the player lets go, which silences the warning that she's sliding.**
   - Input: `/`, which is Amtola 12. Set off, press Space, and hold Up until the mahout says "It's 2.1 m there", after 12 seconds. Then let go, and touch nothing.
   - Right answer: nobody is asking her to step, so the refusal ends after its two seconds. As she starts to slide faster he says "She's sliding! Angle her upstream, toward the bridge." He does just that, three seconds before the ducking, if Up is let go at 11.6 s, just short of the refusal.
   - What it did: she grumbled four more times. At 7.3 s after letting go, sliding at 0.5 m/s, he announced a new refusal: "It's 2.3 m there, and she won't step in. Find another way." At 10.3 s boxes 1, 2 and 3 were wet, and he had never said that she was sliding. On Amtola 2 and Bogoli 12 the refusal stays up for nearly 11 seconds too.

3. **After a pinch on the report or the menu, the crossing is stuck zoomed in, and can't be paused.**
   - Input: a 360 by 640 touch screen, at `/?village=amtola&river=106`. Walk straight over to the village. Spread two fingers on the report's small map, to about 1.5 times, and tap "Start for home", which is still partly in view. A pinch at the foot of the menu, and then "Set off", does the same.
   - Right answer: the controls are on the screen during a crossing, or the player can pinch back out to them.
   - What it did: the clock, the mahout, Mute and Pause were all off the screen, with half of her readings. Pinching, dragging and double taps at five heights on the screen didn't bring them back, and nor did turning the phone. The daylight ran on. A pinch does work in the pause, but its button is out of reach.

4. **After Back and Forward, she walks on with no key down.**
   - Input: follow a link to Amtola 12 from another page. Set off, and hold Up. After two seconds go Back, as by a mouse's side button, let go of Up, and go Forward.
   - Right answer: the game is paused and the key is let go, as after a visit to another tab.
   - What it did: the journey came back still running, and she walked by herself into the hole. Five boxes were wet within seven seconds. With no key held she stands still, but the daylight runs.

### For the owner to decide

- **Should C and M work on a keyboard that isn't set to Latin letters?** With the keys of a Russian or a Bengali layout they do nothing. W still walked her in the Russian one, so the player has no reason to suspect the layout. The buttons still work.
- **Should the legend have its colors in high contrast?** With forced colors on, the chart keeps its colors, but all six of the legend's swatches vanish. So nothing says which color is "Too deep", or what the yellow corner means.
- **How narrow a phone should it fit?** At 280 by 653, at Amtola, Kadamguri and Meghpara alike, 38 of the pause button's 44 pixels are off the screen. Upright, 320 wide is fine.

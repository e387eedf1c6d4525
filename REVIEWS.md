# Reviews

Of the bugs below, only the first review's fourth is still open. The notice that covered the big button
is gone too, and a damaged profile now costs only the endings that earlier versions saved. The other
findings stay, as known limits.

## 2027-01-08, at a7cd111

I played the built page in Chromium, by key, mouse and touch, in windows from 320 by 568 to 1920 by
1000. I tried each dialog, double presses, reloads, two tabs, a hidden tab, full and refused storage,
a slow processor, high contrast, 5,000 shrugs in one story, and sound checks at the edges of their
range. On a faked clock I also ran 1,800 random moves through stories, lessons and own bars, at each
pace and at delays of -150, 599 and 2,500 ms, against a separate model of the rules. No verdict, slap,
cluck, run or rosette differed from it. I had no real phone, speaker, screen reader or other browser.

### Bugs, worst first

1. **An ending that's found while storage is full is lost, even once there's room again.**
   - Input: at 4 of 5 replies, fill local storage and play the fifth. Dismiss the notice, free the
     storage, wait eight seconds, press on to the ending and then Next story, and reload.
   - Right: the ending is kept. README.md says that the browser keeps your endings, the owner's rule
     is that a reload never costs one, and the story and a rosette are both kept once there's room.
   - Seen: before the reload, the page shows "1 of 18 endings" and no warning. After it, there are
     "0 of 18 endings", and the finished story has been replaced. Changing a setting in that tab
     first does save the ending.
2. **On a small screen, the warning that the story wasn't saved is out of sight.**
   - Input: at 360 by 640, with a delay saved and storage full, play two replies, and reload.
   - Right: the player sees the warning that README.md promises, at a size that the page supports.
   - Seen: the screen looks just as it does when all is well, since the line is at 646 to 692 px, and
     playing never scrolls to it. The reload goes from 2 of 5 replies to 0 of 5. The line is also
     wholly off the screen at 390 by 664, and at 1366 by 650.
3. **On a slow phone, the first bar of a visit is missing its first slap.**
   - Input: with a delay and Gallop saved, slow Chromium's processor six times, open the page and tap.
   - Right: Mabel plays all four slaps, since you're judged against four. README.md excuses a stall,
     but this one comes with the first press of the visit, every time.
   - Seen: the page freezes for 600 to 800 ms, and three slaps sound, in four runs of four. At ten
     times slower, Gallop had one or two, and Trot three. The second turn always had four, and so did
     the first at four times slower.
4. **The next level can open with the bar that was just passed.** This one is slight.
   - Input: finish Agree, level 4, on `..xxx..x`, and press Next level. It takes luck, and came at the
     eighth change of level that I tried.
   - Right: another bar, since README.md says "After a pass comes a different bar".
   - Seen: level 5 began with `..xxx..x`.

### For the owner to decide

These limits are already in README.md. I saw each, and each could hurt a player.

- **Your own bar refuses 208 of the 256 patterns,** such as `x.x.x.x.` and anything without four
  slaps. So most rhythms in a player's head still can't be tried. Is that what the ticket meant?
- **One sound check can save a wrong delay and call it corrected.** Tapping through the rests 700 ms
  late saves 50 ms early, and doing so at 590 to 605 ms saves 145 ms early. Six taps in one burst saved
  436 ms. A clean check at 3,040 ms saves 40 ms.
- **A second tab can drop a half-told story without asking.** One tab is at 2 of 5, and an older one
  still shows 0 of 5. Start in the older one doesn't ask, and a reload of the first loses its story.

These aren't in README.md, and no rule settles them.

- At 360 by 640 with storage refused, "Your changes couldn't be saved on this device" covers nearly
  all of the big button after the sound check. Taps on it do nothing until it's dismissed.
- At 640 by 360, which is the smallest supported phone on its side, the button starts off the screen.
  Once you scroll to it, neither Mabel nor the subtitles can be seen. 667 by 375 fits.
- In high contrast (forced colors), Mabel's dots are drawn, but the replies' dots and the grid aren't.
- At 1366 by 650, a double click on the shrugged bar's Ask why leaves the focus on Back to the story,
  so the next Space ends the rehearsal.
- After a check measures 40 ms and you set 300 ms by hand, the page still says "Your taps arrive 40 ms
  late. That's now corrected." The delay that's saved is 300 ms.

## 2027-01-08, a second look, at bd8a6fb

I looked where the review above didn't, and didn't retry its bugs, since no code has changed. In
Chromium I recorded the sound on the browser's own audio clock, and tried swipes, long holds, two
thumbs, a pen, a held Enter, double taps on Start, large text and dark mode. I tried the Back button,
plain HTTP, a closed and a killed browser, a damaged profile, an older build's saves, a 3.5 s stall
across the end of a reply, and 400 tries in one visit. I also played 72 stories at each of four window
sizes, and all 256 answers to a rehearsed bar at two, and the button stayed on the screen. Only what's
below went wrong. I had no real phone, speaker, screen reader or other browser, and touch was emulated.

### Bugs, worst first

1. **Scrolling Settings with a finger can replace the measured delay.**
   - Input: at 667 by 375, a phone on its side, with 40 ms saved, open Settings. Its buttons are out of
     sight, so swipe straight up from the middle of its bottom edge, at (334, 345), where the delay's
     slider lies. Press Back to the yard, and play Agree in time.
   - Right: the swipe only scrolls, and Mabel hears Agree, as she did before it. The player never meant
     to set a delay, and SPEC.md says that a steady one is corrected.
   - Seen: Settings scrolls, and 1,179 ms is saved. Only the slider and its label show it, and there's
     no way back to the measured value but another check or memory. Of 12 exact replies to the first
     bar after that, 7 got a shrug and 4 were taken for another reply. None suggested a sound check.
     At 844 by 390 the same swipe saves 1,175 ms.
2. **Mabel's rhythm is uneven when the audio device has a large buffer.**
   - Input: at Gallop, rehearse `xxx..x..`, and record what comes out of Web Audio. To stand in for
     such a device, I forced the page's `AudioContext` to a `latencyHint` of 0.04, 0.09 and 0.17,
     which gave buffers of 41, 93 and 171 ms.
   - Right: gaps of 250, 250 and 750 ms, however late they all come. README.md has each slap within a
     millisecond of its time, though it says that no test covers a real clock.
   - Seen: 244, 285 and 731 ms at the first size, 278, 186 and 743 at the second, and 171, 342 and 686
     at the third, where one even step is twice as long as the other. The tractor's beat and the sound
     check limp too. With Chromium's own 10 ms buffer, slaps were mostly within 3 ms, and 12 at worst.
     A script that echoed each slap exactly still passed all 14 tries at 93 ms, and all 14 at 171 ms.
3. **Holding the first touch of a visit silences the start of Mabel's bar.** This one is slight.
   - Input: at 360 by 640, with a delay saved, open the page and keep a finger on the button for 1.2 s.
     Chromium ran with `--autoplay-policy=document-user-activation-required`.
   - Right: all four slaps sound, since the sound is on and you're judged against four.
   - Seen: three sound at Gallop, in three runs of three, and three at Trot. A hold of 1.7 s left two
     at Trot, and one of 0.7 s left all four at Gallop. Unlike bug 3 above, this needs no slow processor.

### For the owner to decide

README.md names these two limits. I saw each, and each could hurt a player.

- **A change of headphones can spend a reply on the wrong answer.** At Gallop with 40 ms saved, I
  played Agree 240 ms late. Of the 16 bars that can open the first story, 8 were taken for another
  reply, which can't be undone. For `xx...xx.` she heard "Ask why, loud and clear", with no advice.
- **A killed browser loses endings too,** though README.md names only the story and the rosettes.
  Killed 8 s after a fifth reply, it reopened at 2 of 5, with no ending. A normal close kept both.

No rule settles these.

- Touching the slider with the sound on turns a delay that was set by eye into one set by ear. With
  360 ms by eye, as README.md advises for a television, Right and then Left leaves the number as it was.
  But someone who follows the lit step is now a step late, and got three shrugs in three at Trot.
- A damaged profile drops every ending and setting, without a word. One that's cut short, or has a pace
  that isn't known, goes from 18 endings to 0. The next save moves its text to `profile.unread`, which
  the page never offers back. I had to damage it by hand.
- In a short laptop window, such as 1280 by 551, the count, your own row and the Ask why row start
  below the screen, and playing by Space doesn't scroll to them.
- With the browser's text at 24 px, at 360 by 640, the button starts off the screen, and the grid's rows
  no longer line up: step 4 of one is over step 5 of another. At 20 px they're out by up to 5 px.

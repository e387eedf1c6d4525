# Reviews

## 2027-01-08, at a7cd111

I played the built page in Chromium, by key, mouse and touch, in windows from 320 by 568 to 1920 by
1000. I tried each dialog, double presses, reloads, two tabs, a hidden tab, full and refused storage,
a slow processor, high contrast, 5,000 shrugs in one story, and sound checks at the edges of their
range. On a faked clock I also ran 1,800 random moves through stories, lessons and own bars, at each
pace and at delays of -150, 599 and 2,500 ms, against a separate model of the rules. No verdict, slap,
cluck, run or rosette differed from it. I had no real phone, speaker, screen reader or other browser.

### Bugs, worst first

1. **An ending that's found while storage is full is lost, even once there's room again.**
   - Input: at 4 of 5 replies, fill local storage and play the fifth. Dismiss the notice, free the
     storage, wait eight seconds, press on to the ending and then Next story, and reload.
   - Right: the ending is kept. README.md says that the browser keeps your endings, the owner's rule
     is that a reload never costs one, and the story and a rosette are both kept once there's room.
   - Seen: before the reload, the page shows "1 of 18 endings" and no warning. After it, there are
     "0 of 18 endings", and the finished story has been replaced. Changing a setting in that tab
     first does save the ending.
2. **On a small screen, the warning that the story wasn't saved is out of sight.**
   - Input: at 360 by 640, with a delay saved and storage full, play two replies, and reload.
   - Right: the player sees the warning that README.md promises, at a size that the page supports.
   - Seen: the screen looks just as it does when all is well, since the line is at 646 to 692 px, and
     playing never scrolls to it. The reload goes from 2 of 5 replies to 0 of 5. The line is also
     wholly off the screen at 390 by 664, and at 1366 by 650.
3. **On a slow phone, the first bar of a visit is missing its first slap.**
   - Input: with a delay and Gallop saved, slow Chromium's processor six times, open the page and tap.
   - Right: Mabel plays all four slaps, since you're judged against four. README.md excuses a stall,
     but this one comes with the first press of the visit, every time.
   - Seen: the page freezes for 600 to 800 ms, and three slaps sound, in four runs of four. At ten
     times slower, Gallop had one or two, and Trot three. The second turn always had four, and so did
     the first at four times slower.
4. **The next level can open with the bar that was just passed.** This one is slight.
   - Input: finish Agree, level 4, on `..xxx..x`, and press Next level. It takes luck, and came at the
     eighth change of level that I tried.
   - Right: another bar, since README.md says "After a pass comes a different bar".
   - Seen: level 5 began with `..xxx..x`.

### For the owner to decide

These limits are already in README.md. I saw each, and each could hurt a player.

- **Your own bar refuses 208 of the 256 patterns,** such as `x.x.x.x.` and anything without four
  slaps. So most rhythms in a player's head still can't be tried. Is that what the ticket meant?
- **One sound check can save a wrong delay and call it corrected.** Tapping through the rests 700 ms
  late saves 50 ms early, and doing so at 590 to 605 ms saves 145 ms early. Six taps in one burst saved
  436 ms. A clean check at 3,040 ms saves 40 ms.
- **A second tab can drop a half-told story without asking.** One tab is at 2 of 5, and an older one
  still shows 0 of 5. Start in the older one doesn't ask, and a reload of the first loses its story.

These aren't in README.md, and no rule settles them.

- At 360 by 640 with storage refused, "Your changes couldn't be saved on this device" covers nearly
  all of the big button after the sound check. Taps on it do nothing until it's dismissed.
- At 640 by 360, which is the smallest supported phone on its side, the button starts off the screen.
  Once you scroll to it, neither Mabel nor the subtitles can be seen. 667 by 375 fits.
- In high contrast (forced colors), Mabel's dots are drawn, but the replies' dots and the grid aren't.
- At 1366 by 650, a double click on the shrugged bar's Ask why leaves the focus on Back to the story,
  so the next Space ends the rehearsal.
- After a check measures 40 ms and you set 300 ms by hand, the page still says "Your taps arrive 40 ms
  late. That's now corrected." The delay that's saved is 300 ms.

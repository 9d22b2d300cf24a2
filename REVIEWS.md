# Reviews

## 8 January 2027, at 194cba3

I found one small bug, and none in the rides, the parties or the saved diary.

### What I tried

I drove the served page in Chromium, with real clicks, touches, keys and time, in windows from 320 to 1920 pixels wide.

- Go there, for all 358 bookable dates of year 1 and for 36 in later years up to 9999. Each time, the moment and the count of strokes matched a tide table worked out separately, and the party then settled once, as the notebook's rides said it should.
- A year at a gallop with three parties, the end of year 9999, and about 1,600 random presses and reloads while the calendar ran. Time never went back, and no flag changed once its ride had begun.
- Pressing buttons twice, G with Caps Lock, and G during a peek, the almanac and Start over.
- Two flags round her as she sinks, runs aground and gets home, in 11 pictures. The outcry and both labels could be read in each.
- Two tabs, a diary cut short, and storage that's full or forbidden.

I didn't try another browser, a real phone or a browser that crashes.

### Bugs

**1. On a narrow phone, a double tap on Go there can plant a flag, which then counts against you.**

- **Input:** On a first visit, paused, on a touch screen of 320 by 568, book 2 March and close the almanac. Scroll down just until Go there is at the bottom of the screen. Tap its middle twice, about 150 ms apart. Then press Next tide.
- **Right answer:** There's no flag and no score, as after one tap. Only Go there was aimed at, and README.md says that a flag is planted by clicking the river or with the slider.
- **What it did:** After the second tap, the slip said "Your flag is at 17.9 km." A flag can be moved but not taken away. After Next tide, it said "She rode 19.6 km, 1.7 km past your flag. Within 0.5 km: 0 of 1 flag."
- **How far it goes:** It happened all three times that I tried it. It didn't with 17 March or 27 September, with the button higher on the screen, or at 360 pixels and wider.

### For the owner to decide

I saw each of these. They look deliberate, and README.md gives all but the last two.

1. **A forgotten tab can wipe out a year.** Leave one tab on 1 January. In another, flag a ride and Go there to 27 September. Press N once in the first, and reload the second. Its 520 strokes, its score and its party are gone, and neither tab gave a warning. Should a tab warn before it replaces another's diary?
2. **With storage full, a reload lets you guess again.** Book 17 March, fill the storage, flag 5.0 km and Go there. The page says that your place isn't being kept. A reload gives 1 January, with the miss forgotten and that ride open to a new flag.
3. **A diary that can't be read is gone after one press.** With the kept text cut short, the page opens year 1 and says so. Next tide then replaces the old text, and no copy is kept.
4. **Go there is still offered once you're there.** Book 9 January, Go there, and press Next tide, so that she waits for the day's second bore. The button still offers to skip to the first, and only pauses. Should it be hidden?
5. **On a phone, Go there leaves the map out of sight.** At 320 by 568, only the map's bottom edge shows after the tap, so you have to scroll up to see her and the guests.
6. **A good guess can still hide her.** Flag 11.0 km for 4 June, 02:34, when she runs aground at 11.5 km. It's a hit, and "this ride" covers her head. A lifted flag can also cover a bend's name, as it does Heron Hook's in the ticket's case 7.

## 8 January 2027, second review, at 01d4db7

I found five bugs, and the first loses a diary. None is in the tides, the rides or the scoring. I didn't try the first review's bug again, and the code hasn't changed since.

### What I tried

I looked at what the browser does round the page, which the first review mostly left. It was all in Chromium, with emulated touch. Bugs 1 to 4 were seen in the release build, and 2 to 5 in the page that `stet run` serves.

- Back and Forward, a hidden tab that's still playing, and a restart of the browser's graphics process.
- The browser's larger fonts, dark mode, high contrast, tablets, and a phone on its side.
- Scrolling with a finger from the river and the slider, dragging the slider as she sets off, held keys, and keys with Ctrl, Alt or Meta.
- Double presses on Turn the page, Start over, Yes, No, Plan a party, Close and Call off.
- A flag on every bore of years 1 and 9999, with 2,840 summer peeks. Each ride agreed with its forecast and its peeks, the score and the year's distance added up, and pointing at each of the 1,410 strokes gave its own entry.
- Three years on end at a gallop. Each took 61 seconds, and the page's scripts held about 4 MB after each.

I didn't try another browser, a real phone or a screen reader.

### Bugs

**1. The Back button can replace your diary with an older one, in a single tab.**

- **Input:** On a first visit, leave the calendar playing, and go to another site in the same tab. Open the page's address again. Flag 10.0 km, book 27 September, and press Go there, which gives 520 strokes. Press the browser's Back twice, and then reload.
- **Right answer:** It's 27 September, 11:31, paused, with the strokes, the score and the party. README.md says that the page keeps your place and "comes back paused", and that "nothing but Start over goes back in time". Its one exception is for two tabs.
- **What it did:** Back showed 1 January, already playing, and that replaced the kept diary with no warning and no press on the page. The reload gave 1 January, with no strokes, flag or party. Forward still showed 27 September, but a reload there gave 1 January too.
- **How far it goes:** It happened all three times. If the first visit was left paused, Back still shows 1 January, and the diary is lost at the next change, such as N.

**2. With the browser's font set to Large, Plan a party and Start over can stop taking clicks.**

- **Input:** Set Chromium's font size to Large (20 pixels), with 1366 by 650 for the page, as on a small laptop. On a first visit, paused, flag 10.0 km, book 17 March and 27 September, and press Go there. Click the middle of Plan a party, and of Start over.
- **Right answer:** Each opens its dialog, as it does at the usual font size. README.md says that both work by mouse.
- **What it did:** Neither opened. They still didn't after Next tide and Go there, when the margin's counts were printed across both buttons and the notebook showed only its heading.
- **How far it goes:** It's the same at 1280 by 600. Tab and Enter still open the almanac. At 1366 by 768 and 1536 by 730 the buttons work, but the notebook is at most 35 pixels tall.

**3. Scrolling with a finger that lands on the slider plants a flag, or moves yours.**

- **Input:** On a first visit, paused, on a touch screen of 390 by 844, scroll down to the slip. Put a finger on the middle of the slider, and swipe 120 pixels straight down to get back to the map. Press Next tide.
- **Right answer:** The page scrolls, and there's no flag and no score. A scroll that starts on the river plants nothing, and one that starts on the margin picks nothing.
- **What it did:** The page scrolled, and the slip said "Your flag is at 10.0 km." That can't be taken away, and was scored as "0 of 1 flag". Another such swipe moved a flag from 14.7 km, which was exactly right, to 5.8 km.
- **How far it goes:** It happened every time, up or down, on screens from 320 to 844 pixels wide. A bare slider in Chromium moves in the same way, but this one spans the screen, and counts against you.

**4. On a tablet, a double tap on Turn the page plants a flag in the new year.**

- **Input:** On a touch screen of 768 by 1024, at the end of year 1 and paused, tap the middle of Turn the page twice, about 150 ms apart. Press Next tide.
- **Right answer:** Year 2 has no flag and no score, as after one tap. README.md says that the score starts afresh.
- **What it did:** The slip said "Your flag is at 10.0 km.", and then "She rode 6.0 km, 4.0 km short of your flag. Within 0.5 km: 0 of 1 flag."
- **How far it goes:** It's the same at 820 by 1180 and 1024 by 768. It didn't happen on a phone's screen, or with a mouse. It's like the first review's bug, with another button.

**5. After the browser's graphics restart, the map and the margin stay blank.**

- **Input:** Pause on 5 June, in a Chromium that draws canvases in its graphics process. Restart that process, as a driver's reset would. I used DevTools' `Browser.crashGpuProcess`, with `--use-gl=angle --use-angle=swiftshader --enable-unsafe-swiftshader --enable-gpu-rasterization --ignore-gpu-blocklist`.
- **Right answer:** The picture comes back, since the browser gives all five canvases back to the page within seconds.
- **What it did:** All five were still blank eight seconds later. Play brought back her, the cows and the weather, on bare paper with no river. Ten tides later the river and the margin were back, but the hills, the villages and her garden weren't.
- **How far it goes:** It happened all three times. A reload mends it, and nothing is lost.

### For the owner to decide

1. **A forgotten tab needs no press to wipe out a year.** This adds to the first review's first gap. A first visit plays by itself, so leave one open, and Go there to 27 September in a second tab. Close the second. The first comes to the front, plays on, and replaces the kept diary with 1 January. README.md's rule for two tabs allows it.
2. **Closing a peek can move your flag.** Flag 14.7 km, peek at The Teapot, and click the river by the slipway to close the peek. It closes, and the flag moves to 0.4 km. Should that click only close it?
3. **One slide can plant two flags.** Drag the slider at a stroll as she sets off. The flag stays where the drag had got to, at 6.7 km for me, and the rest of the drag flags the following bore, at 13.9 km.
4. **A stray flag can't be taken away.** That's what makes bugs 3 and 4, and the first review's bug, cost a point. Should a flag be removable until she sets off?
5. **In high contrast, the almanac's new and full moons look alike.** Both are empty rings, in the squares and in the key. The margin's still differ.

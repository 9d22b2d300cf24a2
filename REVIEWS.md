# Reviews

## 8 January 2027, at 194cba3

I found one small bug, and none in the rides, the parties or the saved diary.

### What I tried

I drove the served page in Chromium, with real clicks, touches, keys and time, in windows from 320 to 1920 pixels wide.

- Go there, for all 358 bookable dates of year 1 and for 36 in later years up to 9999. Each time, the moment and the count of strokes matched a tide table worked out separately, and the party then settled once, as the notebook's rides said it should.
- A year at a gallop with three parties, the end of year 9999, and about 1,600 random presses and reloads while the calendar ran. Time never went back, and no flag changed once its ride had begun.
- Pressing buttons twice, G with Caps Lock, and G during a peek, the almanac and Start over.
- Two flags round her as she sinks, runs aground and gets home, in 11 pictures. The outcry and both labels could be read in each.
- Two tabs, a diary cut short, and storage that's full or forbidden.

I didn't try another browser, a real phone or a browser that crashes.

### Bugs

**1. On a narrow phone, a double tap on Go there can plant a flag, which then counts against you.**

- **Input:** On a first visit, paused, on a touch screen of 320 by 568, book 2 March and close the almanac. Scroll down just until Go there is at the bottom of the screen. Tap its middle twice, about 150 ms apart. Then press Next tide.
- **Right answer:** There's no flag and no score, as after one tap. Only Go there was aimed at, and README.md says that a flag is planted by clicking the river or with the slider.
- **What it did:** After the second tap, the slip said "Your flag is at 17.9 km." A flag can be moved but not taken away. After Next tide, it said "She rode 19.6 km, 1.7 km past your flag. Within 0.5 km: 0 of 1 flag."
- **How far it goes:** It happened all three times that I tried it. It didn't with 17 March or 27 September, with the button higher on the screen, or at 360 pixels and wider.

### For the owner to decide

I saw each of these. They look deliberate, and README.md gives all but the last two.

1. **A forgotten tab can wipe out a year.** Leave one tab on 1 January. In another, flag a ride and Go there to 27 September. Press N once in the first, and reload the second. Its 520 strokes, its score and its party are gone, and neither tab gave a warning. Should a tab warn before it replaces another's diary?
2. **With storage full, a reload lets you guess again.** Book 17 March, fill the storage, flag 5.0 km and Go there. The page says that your place isn't being kept. A reload gives 1 January, with the miss forgotten and that ride open to a new flag.
3. **A diary that can't be read is gone after one press.** With the kept text cut short, the page opens year 1 and says so. Next tide then replaces the old text, and no copy is kept.
4. **Go there is still offered once you're there.** Book 9 January, Go there, and press Next tide, so that she waits for the day's second bore. The button still offers to skip to the first, and only pauses. Should it be hidden?
5. **On a phone, Go there leaves the map out of sight.** At 320 by 568, only the map's bottom edge shows after the tap, so you have to scroll up to see her and the guests.
6. **A good guess can still hide her.** Flag 11.0 km for 4 June, 02:34, when she runs aground at 11.5 km. It's a hit, and "this ride" covers her head. A lifted flag can also cover a bend's name, as it does Heron Hook's in the ticket's case 7.

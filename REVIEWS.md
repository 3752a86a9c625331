# Reviews

## 2027-01-09, at 6d64a6c

Two bugs, both with the layout of a narrow screen. I found no wrong reading, stamp or link, and no lost work.

### What I tried

I drove the built site in Chromium with real keys, clicks and touches. The phone was Chromium's mobile emulation, and no real one was tried.

- **Random play in two tabs, against a separate model of the rules:** 875 sheets, with words added and removed along the way. I compared the readings, who's stuck and the stamps. On 251 sheets with one to three blank days, I compared "Still possible" with trying every letter. All 56 months that were finished by ideas earned their aim, 112 links read the same in a browser that had other words, and no kept message or stamp was lost.
- **My words:** the ticket's refusals, look-alike letters, no-break spaces, keys and pastes in the box, double presses on Remove, and 20 words of 12 letters on screens 390 and 320 wide.
- **Saves and links:** killing the browser, serving from a folder, and links that were damaged or cut short.
- **Time:** with 20 words of my own, most of them of two letters, the slowest of 398 searches took about 0.1 s.

### Bugs

**1. On a phone, a sheet that earns Her eyes only makes the page scroll sideways, and pushes Space and Backspace off the screen.**

- Input: a touch screen of 390 by 800, in mobile emulation, with nothing saved. In February, tap out SEND THE BREAD MY HEART DEAR SPOON, wait five seconds, and swipe left.
- Right answer: the page stays 390 wide, with all three rows of keys in view, as it was before the last letter. The ticket says that it fits a phone and doesn't scroll sideways.
- What it did: the page became 413 wide and stayed so, and the swipe moved it 23 pixels sideways. The keys ended 46 pixels below the screen's edge.
- Opening another month mends it. Coming back, or reloading, makes the page 421 wide with the keys 64 pixels too low, which hides their whole bottom row and half of the middle one until you scroll down. The ticket's case 4 does the same, and `?answer=february` is 421 wide too.
- It didn't happen without that stamp, or with reduced motion. In a desktop window 390 wide it lasts only a moment, so a test that just resizes the window may miss it.

**2. After adding a word, a tap on a day or a kept message near the bottom of the screen is lost.**

- Input: the same phone. In February, write 28 As, press Clear, and add ZELDA. The focus stays in the box, so the keys are hidden and the page shows in their place. Scroll until the kept message is about 65 pixels from the bottom, and tap it.
- Right answer: the message goes on the calendar, as README.md says, and as it does when it's higher on the screen.
- What it did: the calendar stayed blank, and the keys came back over the message. Tapping the same spot again wrote G on the 1st.
- A click in a window 700 wide is lost too. So is a tap on May 28th on a screen of 390 by 500, where the pen stayed on the 1st.

### For the owner to decide

Each of these follows README.md, and I tried it.

- **Should a kept message take up a name that's added later?** In February, write AAAA IAN and 21 As, and then add IAN. The calendar reads IAN, but the kept message still reads I AN. "Keep this one" isn't offered, since the letters and spaces are the same.
- **Should a kept message be sendable once its word is removed?** After the ticket's case 4, remove BLAKE. The message and its stamps are still shown, but picking it gives a stuck sheet with no "Copy link", until BLAKE is added again.
- **Should a link that was cut short say so?** `?month=february&message=SEND-THE-BREAD-MY-HE` shows as a message that someone left, and so does case 5's link ending in `&words=BLA`, with the writer stuck. Only a delivered month can be copied, so the page could tell.

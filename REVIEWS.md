# Reviews

## 2027-01-09, at 6d64a6c

Two bugs, both with the layout of a narrow screen. I found no wrong reading, stamp or link, and no lost work.

### What I tried

I drove the built site in Chromium with real keys, clicks and touches. The phone was Chromium's mobile emulation, and no real one was tried.

- **Random play in two tabs, against a separate model of the rules:** 875 sheets, with words added and removed along the way. I compared the readings, who's stuck and the stamps. On 251 sheets with one to three blank days, I compared "Still possible" with trying every letter. All 56 months that were finished by ideas earned their aim, 112 links read the same in a browser that had other words, and no kept message or stamp was lost.
- **My words:** the ticket's refusals, look-alike letters, no-break spaces, keys and pastes in the box, double presses on Remove, and 20 words of 12 letters on screens 390 and 320 wide.
- **Saves and links:** killing the browser, serving from a folder, and links that were damaged or cut short.
- **Time:** with 20 words of my own, most of them of two letters, the slowest of 398 searches took about 0.1 s.

### Bugs

**1. On a phone, a sheet that earns Her eyes only makes the page scroll sideways, and pushes Space and Backspace off the screen.**

- Input: a touch screen of 390 by 800, in mobile emulation, with nothing saved. In February, tap out SEND THE BREAD MY HEART DEAR SPOON, wait five seconds, and swipe left.
- Right answer: the page stays 390 wide, with all three rows of keys in view, as it was before the last letter. The ticket says that it fits a phone and doesn't scroll sideways.
- What it did: the page became 413 wide and stayed so, and the swipe moved it 23 pixels sideways. The keys ended 46 pixels below the screen's edge.
- Opening another month mends it. Coming back, or reloading, makes the page 421 wide with the keys 64 pixels too low, which hides their whole bottom row and half of the middle one until you scroll down. The ticket's case 4 does the same, and `?answer=february` is 421 wide too.
- It didn't happen without that stamp, or with reduced motion. In a desktop window 390 wide it lasts only a moment, so a test that just resizes the window may miss it.

**2. After adding a word, a tap on a day or a kept message near the bottom of the screen is lost.**

- Input: the same phone. In February, write 28 As, press Clear, and add ZELDA. The focus stays in the box, so the keys are hidden and the page shows in their place. Scroll until the kept message is about 65 pixels from the bottom, and tap it.
- Right answer: the message goes on the calendar, as README.md says, and as it does when it's higher on the screen.
- What it did: the calendar stayed blank, and the keys came back over the message. Tapping the same spot again wrote G on the 1st.
- A click in a window 700 wide is lost too. So is a tap on May 28th on a screen of 390 by 500, where the pen stayed on the 1st.

### For the owner to decide

Each of these follows README.md, and I tried it.

- **Should a kept message take up a name that's added later?** In February, write AAAA IAN and 21 As, and then add IAN. The calendar reads IAN, but the kept message still reads I AN. "Keep this one" isn't offered, since the letters and spaces are the same.
- **Should a kept message be sendable once its word is removed?** After the ticket's case 4, remove BLAKE. The message and its stamps are still shown, but picking it gives a stuck sheet with no "Copy link", until BLAKE is added again.
- **Should a link that was cut short say so?** `?month=february&message=SEND-THE-BREAD-MY-HE` shows as a message that someone left, and so does case 5's link ending in `&words=BLA`, with the writer stuck. Only a delivered month can be copied, so the page could tell.

## 2027-01-09, a second review, at 3497cb8

Two more bugs. One loses work, but only in a very short moment after a crash, and the other is a nuisance on a short screen. I found no wrong idea or stamp, and no panic.

### What I tried

I drove the released site in Chromium, where the first review hadn't looked. Phones were again emulated.

- **Help, with letters planned ahead:** about 8,400 sheets of random play, with the switches set at random, taking 2,421 ideas and 258 Monday words. None changed a written letter or lost its aim, all 354 finished months earned their aim, and the line told of all 174 losses. The slowest wait was 0.5 s.
- **Saves:** storage that's full or blocked, a frozen tab, a tab brought back by Back, two crashes in a row, and two tabs opening after a crash. Only bug 1 lost anything without a warning.
- **Upgrades:** saves made by real builds of b226d56, ae67e68 and 330d350, with the old tab left open and still writing. No stamp or kept message was lost.
- **The page:** a worker that loads six seconds late, a paste of a million characters, leaving for an answer and coming back, an address that ends in index.html, dark mode, forced colors, and short or sideways screens.

### Bugs

**1. After a crash, a letter that's typed just as the page opens loses the last minute's work for good, with no warning.**

- Input: nothing saved. Open February, wait 8 seconds, and type SEND THE BREAD MY HEART DEAR HEART, which makes the tally 3 of 36. In May, type DEAR FRIEND. Wait 10 seconds, and kill the browser with SIGKILL. Open the page again, and press S the moment that the calendar shows.
- Right answer: the tally is 3 of 36, February keeps its message, and May has DEAR FRIEND. README.md says that they're saved "even through a crash", and that nothing you do takes a stamp away. They do all come back if no key is pressed.
- What it did: the tally stayed at 0 of 36, February held only S, and May was blank. A reload brought nothing back. It did so in 4 tries of 4.
- The key has to come while the page still shows the older save. That lasted about 0.05 s on an idle desktop, 0.1 to 0.2 s with the processor slowed 4 to 6 times, and 0.4 to 0.65 s while the machine was busy. So few players will meet it.
- Where an earlier visit had already saved something, the stamps came back, but the newer letters were still lost, in other months too.

**2. On a short screen, taking an idea scrolls the other ideas out of sight.**

- Input: a touch screen of 375 by 553, as a small phone has with its browser's bars. In March, press Ideas, scroll until the eight ideas are just above the keys, and tap one.
- Right answer: the word is written, and the next ideas are where the last ones were, as on a screen of 390 by 800. README.md says that the tray "fits a phone and moves nothing", and ideas are meant to be taken again and again.
- What it did: the page jumped 92 pixels, which put all eight ideas behind the keys. You have to scroll back for every word.
- On a phone held sideways, 844 by 390, May jumped 288 pixels, and a second tap on the same spot moved the pen to the 25th. On 390 by 664, it jumps if you've scrolled far enough to see "She reads" under the tray.

### For the owner to decide

I tried each of these, and README.md rules none out.

- **Should Space work after a click on a month?** In June, type MAY, click Jul and then Jun, and type a space and BE. The letters are written but the space is dropped, so you read MAYBE. It's dropped after a click on the page's text too.
- **Should a pasted letter with an accent be dropped?** Pasting "a naïve café" writes A NAVE CAF, and nothing says that letters were left out. With the accents as separate marks, the same text writes A NAIVE CAFE.
- **Should the note say "Now finish the month" when that's ruled out?** In February, write HEART from the 1st and GROUCHES from the 13th. "She can read HEAT. Now finish the month." stands above three stamps that say "Ruled out".
- **Should the postmark take clicks as it lands?** For a moment after a delivery, it covers Mar, Apr and May in a window 1280 wide, and a click on one of them is lost.

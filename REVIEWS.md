# Reviews

## 2027-01-08, of 11fe62d

Two bugs were found. Everything was tried on the built page in headless Chromium 156, with a mouse, keys and emulated touch. No real phone and no other browser was tried.

### Bugs, worst first

**1. Scrolling with a finger that starts on the poster can count as a shake.**

- Input: on a touch screen of 390 by 700, put a finger on the poster, and swipe 200 pixels up or down and 80 sideways, as a thumb does. That's 22° off the vertical, and in a quicker swipe 17° is enough. The poster fills the screen's width between the fields and the buttons, so it's what a thumb lands on.
- Right answer: the page scrolls, and nothing else happens, as with a straight swipe. Nobody tapped the basket or dragged it from side to side. SPEC.md says that your own shaking becomes the timing, and README.md that the clock starts at your first shake, and that "Shake it for me" always finishes the poster.
- What it did: the page scrolls, and a shake is recorded too.
  - Load the page, swipe up, wait 20 s, and tap nine times. The clock has run since the swipe, so the summary says "A loop of 33.7 s", where a straight swipe gives 12.9 s. The loop has 20 s of dead time before its first tap.
  - Scroll to the bottom, press "Shake it for me", and 1.5 s later swipe down to bring the whole poster into view. The shaking stops for good, and 16 s later the page still says "Keep going". After a straight swipe it finishes.

**2. Typing over a message that has a ß loses the first key, and pasting over it loses the whole paste.**

- Input: in either field, type "Viel Spaß", which the page accepts. Select it all, with Ctrl+A, and type "Kein Problem".
- Right answer: the field holds "Kein Problem", and the poster spells it. That's what happens after "Viel Spass damit".
- What it did: the field holds "ein Problem", and the poster reads EIN PROBLEM, with no complaint. Pasting "Nein danke" over it leaves the field empty, with "Type a few words here." "Große Grüße" loses the first key too.

### For the owner to decide

- **Some messages with bars are refused, though the ticket gives no limit.** "I would love to help you move|no", which is the ninth sample's first message and one more word, gets "Those lines would be too small to read", and so do twelve lines of one letter. README.md names this, under Bars, and still asks you to confirm it. The ticket says that the page keeps your lines. At the limit, as in "Thank you for your feedback|Søren", the GIF's opening is thick but can be read, and an ending of about that size is crisp. So the second field could perhaps take smaller lines than the first.
- **The file's name drops a letter such as Ø.** That message is saved as thank-you-for-your-feedback-sren.gif. No rule covers it.

### Tried, and found right

- The lines and pauses of the ticket's cases 1, 2 and 5, the endings of 3, and the complaints of 6. About 50 odd messages: bars beside and inside brackets, other kinds of space, accents, each kind of punctuation, one dot, 50 wide letters, eleven lines and a 200 KB paste.
- The proved rules, on the page. The opening was the same for ten second messages. In four minutes of random tapping, dragging, typing, looping and reloading, no grain was lost or jumped in any of 9,900 frames, and each reload kept both fields and the ways back.
- The pause after quick taps and after rocking. Without brackets, quick taps leave a few crumbs on the letters beside the last word, which could still be read.
- A minute of rocking and then a reload, and a page that's refused its storage.
- Two GIFs, read back by Chromium's own decoder. One had three beats, and was saved while another poster was made. The other had a pause of 12 minutes. Both were as long as their loops.

# Reviews

## 2027-01-08, of e010298

A second look at the same code, where the review below didn't go. Two more bugs were found, and both lose the maker's work. That review's two still stand, since the code hasn't changed. Everything was tried on the built page in headless Chromium 156. No real phone and no other browser was tried.

### Bugs, worst first

**1. Ctrl+Z after "Try another joke" throws away your own words.**

- Input: select all of the first field and type "Lovely to see you", and then do the same in the second with "Please go home". Press "Try another joke", and then Ctrl+Z, as anyone might whose words have just been replaced.
- Right answer: your words come back, or else nothing happens and "Back to my words" still gives them. README.md says that it returns to what you last typed, and nothing has been typed since.
- What it did: the fields stay on the sample, and "Back to my words" disappears. Both messages are lost, with no warning. More undoing, redoing and a reload don't bring them back. If the words were put in all at once, as by a paste, the same Ctrl+Z also makes the second field "This took three daysThis took three days".

**2. A tab that the browser unloads to save memory comes back on the sample.**

- Input: type the same two messages, tap nine times, and go to another tab. Have the browser discard the poster's tab, and then return to it. This was done with an extension's `chrome.tabs.discard`. Desktop Chromium wouldn't discard this tab from chrome://discards, giving its typed text as one reason. So it's likelier with an extension that suspends tabs, or on a phone that's short of memory, which wasn't tried.
- Right answer: the page comes back with both messages and "Use my last timing". It's the same tab, loaded again, and README.md says that a reload keeps your poster for that tab. The owner's exceptions are a new, duplicated or reopened tab, the Back button, and storage that wasn't kept or can't be used. This is none of those: a copy that was put in the tab's storage beforehand was still there.
- What it did: the fields hold the sample, with no "Back to my words" and no "Use my last timing". A reload then gives the sample too, so the words and the timing are gone for good.

### For the owner to decide

- **On a slow device, the rhythm that's kept isn't the one that was tapped.** README.md says that turning real time into ticks is only tested. Eight taps were made 0.4 s apart, and the last 5 s later. At full speed, each was kept to within a tick. With the processor slowed four times, the first gap became 0.6 to 0.8 s. Slowed six times, taps fell together in each of three tries, as in 0, 1.12, 1.12, 1.12, 2.12, 2.12, 2.64 and 2.88 s. The long pause stayed within half a second. This machine has no GPU, so a phone may do better.

### Tried, and found right

- The ticket's case 4, and the GIF of case 1, which Go's decoder read back with the right lines and length.
- Saving the same poster three ways: with a double click, from a paused loop in a hidden tab, and after a reload and "Use my last timing". Each gave one file, and they were the same, byte for byte.
- Two minutes of rocking, which saved as 160 MB in three and a half minutes. A take that's made during a save keeps its pause, and one that's hidden for 8 s doesn't count them. Fourteen turns of a loop kept their length, and the page's memory didn't grow.
- A reload after the tab crashed, and the Back button while the browser still had the page.
- Finishing by keys alone, Caps Lock, Enter held down on "Tap", keys with Shift, Alt or Ctrl, and the mouse's other buttons. Dead keys, an input method, plain undo and redo, half an emoji and a pasted line break.
- The opening, the pause and the ending of eleven more posters, by eye. Among them were three parts and nothing else, a part that's one dot, accents on lines that meet, and a word of 49 letters.
- Ten widths from 280 to 1,280 pixels, none of which scrolls sideways.

## 2027-01-08, of 11fe62d

Two bugs were found. Everything was tried on the built page in headless Chromium 156, with a mouse, keys and emulated touch. No real phone and no other browser was tried.

### Bugs, worst first

**1. Scrolling with a finger that starts on the poster can count as a shake.**

- Input: on a touch screen of 390 by 700, put a finger on the poster, and swipe 200 pixels up or down and 80 sideways, as a thumb does. That's 22° off the vertical, and in a quicker swipe 17° is enough. The poster fills the screen's width between the fields and the buttons, so it's what a thumb lands on.
- Right answer: the page scrolls, and nothing else happens, as with a straight swipe. Nobody tapped the basket or dragged it from side to side. SPEC.md says that your own shaking becomes the timing, and README.md that the clock starts at your first shake, and that "Shake it for me" always finishes the poster.
- What it did: the page scrolls, and a shake is recorded too.
  - Load the page, swipe up, wait 20 s, and tap nine times. The clock has run since the swipe, so the summary says "A loop of 33.7 s", where a straight swipe gives 12.9 s. The loop has 20 s of dead time before its first tap.
  - Scroll to the bottom, press "Shake it for me", and 1.5 s later swipe down to bring the whole poster into view. The shaking stops for good, and 16 s later the page still says "Keep going". After a straight swipe it finishes.

**2. Typing over a message that has a ß loses the first key, and pasting over it loses the whole paste.**

- Input: in either field, type "Viel Spaß", which the page accepts. Select it all, with Ctrl+A, and type "Kein Problem".
- Right answer: the field holds "Kein Problem", and the poster spells it. That's what happens after "Viel Spass damit".
- What it did: the field holds "ein Problem", and the poster reads EIN PROBLEM, with no complaint. Pasting "Nein danke" over it leaves the field empty, with "Type a few words here." "Große Grüße" loses the first key too.

### For the owner to decide

- **Some messages with bars are refused, though the ticket gives no limit.** "I would love to help you move|no", which is the ninth sample's first message and one more word, gets "Those lines would be too small to read", and so do twelve lines of one letter. README.md names this, under Bars, and still asks you to confirm it. The ticket says that the page keeps your lines. At the limit, as in "Thank you for your feedback|Søren", the GIF's opening is thick but can be read, and an ending of about that size is crisp. So the second field could perhaps take smaller lines than the first.
- **The file's name drops a letter such as Ø.** That message is saved as thank-you-for-your-feedback-sren.gif. No rule covers it.

### Tried, and found right

- The lines and pauses of the ticket's cases 1, 2 and 5, the endings of 3, and the complaints of 6. About 50 odd messages: bars beside and inside brackets, other kinds of space, accents, each kind of punctuation, one dot, 50 wide letters, eleven lines and a 200 KB paste.
- The proved rules, on the page. The opening was the same for ten second messages. In four minutes of random tapping, dragging, typing, looping and reloading, no grain was lost or jumped in any of 9,900 frames, and each reload kept both fields and the ways back.
- The pause after quick taps and after rocking. Without brackets, quick taps leave a few crumbs on the letters beside the last word, which could still be read.
- A minute of rocking and then a reload, and a page that's refused its storage.
- Two GIFs, read back by Chromium's own decoder. One had three beats, and was saved while another poster was made. The other had a pause of 12 minutes. Both were as long as their loops.

# What Stays in the Basket

This page makes an animated poster that sifts a polite announcement until only the finer truth is left. NO TROUBLE AT ALL is spelled in coarse acorn meal. Shake the basket, and the crumbs roll over the rim, while the flour that stays reads THIS TOOK THREE DAYS. Your own shaking is the poster's timing, and you can save it as a looping GIF.

Sifting acorn meal is skilled, living work of Native Californian peoples. Every poster says so, and its basket is plain coiling that borrows no tribe's design.

## Making a poster

You need Stet, and Node 22.15 or later. Stet's pages are experimental, and this one has only been tried in Chromium.

1. In this folder, run `stet run --watch`, and open http://127.0.0.1:8080.
2. Replace "What you would say" with `Lovely to see you`, and "What you mean" with `Please go home`.
3. Click the basket eight times. The flour reads PLEASE GO, and the last word waits under a patch of crumbs.
4. Pause for as long as you dare, and click once more. The flour reads PLEASE GO HOME.
5. Press "Save as a looping GIF". Some seconds later, the browser saves lovely-to-see-you.gif.

You can also rock the basket by dragging it from side to side, or press "Shake it for me". To choose the lines and what waits, use bars and brackets, as in `We are out|of cake.|[I ate it.]`.

These commands check the page and build it:

    stet prove             # proves the claims
    stet test              # runs the tests, some of them in Chromium
    stet test --scripts    # also runs the scripts in test/, which use the built page in Chromium
    stet release           # writes the site to site/dist

## What is proved, and what is only tested

A *shake* is a tap or a move of the basket, and a *take* is one run of shakes, up to the last tap. A *part* is a piece of the second message that waits for a tap of its own. A *tick* is a twenty-fifth of a second.

### Proved

**The second message can't be read until the shaking starts.** The opening is the same, grain for grain, whatever you mean, and so is the grains' way back to it. A basket that nobody shakes stays on its opening. Every time round, a loop holds the opening for the 2.2 seconds up to its first shake.

**The last tap always brings the ending.** Three seconds after the last tap, however you shook, every speck of flour is exactly on its final place, and every crumb is below the basket. Every loop gets there too, and holds that for 2.2 seconds.

**Every grain travels, and none fades.** There are always 1,200 crumbs and 7,200 specks, and their marks are fully opaque. In a tick, or from one of the GIF's pictures to the next, none moves more than a twentieth of the poster across or down, even when the words change or the loop comes round. For flour, that's on top of the basket's own move, which has the same limit, and its tilt. The screen keeps to that speed, apart from rounding, and catches up if it's behind.

**Your shaking is the poster's timing.** From the first shake to the last tap, the clock counts every tick. Each shake is kept at the tick when it was made, apart from a move to where the basket is already held. In a take or a loop, the basket gets each kept shake once, on its own tick, and gets no other. Playing a loop leaves the timing as it was. The GIF's pictures last as long as the loop, and lead back to the first one.

**Each part takes one tap.** Once the basket has been shaken enough, each tap counts for one more part, however soon it comes. No earlier tap counts for one, and rocking never does.

**A ready-made timing finishes any poster.** A timing that's been fitted to a message's number of parts ends with the last tap. Fitting only cuts it short, or adds evenly spaced copies of its last tap.

**What's stored reads back as exactly the same words and timing.** That holds for any finished take whose taps are on the poster, and that leans the basket no further than it can go. The check for a finished take passes every one that is, and nothing else. Stet's storage calls write only to the tab's own storage.

The proofs have these limits:

- They don't say that a part stays hidden once the shaking has begun. They would all hold if it formed at the first shake.
- They assume that the code comes to an end, without a panic. For fitting a timing, that's only tested.
- They begin once something has been taken for a shake. Turning the pointer, keys and buttons into shakes, and real time into ticks and frames, is only tested.
- They end at the grains' places in each frame. Drawing those as SVG, tilting the basket, and painting and writing the GIF are only tested.
- They say nothing about which lines are drawn. The layout is proved to list the pieces between the bars as its lines, but only tests read that list.
- That a saved poster is finished is checked on every save, and isn't proved.

### Only tested

Nothing else in this file is proved. The tests cover these things:

- **The secret.** The covered field is painted as dots, and its complaint, the poster's label and the file's name give nothing away.
- **The letters.** The final places spell the message, on the right lines and inside the rim, down to the smallest size. A reader with a font of its own reads many messages back from the grains, and a few from the page, the loop and the GIF. It knows A to Z, the digits and `.,'!?-`.
- **The parts.** They're found in what you typed, and eight taps, or as much rocking, are enough. In each pause, the waiting parts are a haze under a patch of crumbs that doesn't show their shape. All other flour is on its final place, and no crumb touches it. That's tried for many messages, after quick taps, slow taps and rocking, and for a few on the page and in the GIF. The haze is watched at every tick for only a few messages.
- **The grains.** Each gets a mark in full color, and none jumps on the page during a retake, a change of joke, a pause or the last tap. Crumbs hop, leave a few at a time, and come to rest in the heap by themselves.
- **The timing.** A shake moves the basket, and the same shaking gives the same grains. A loop repeats what you saw, tick for tick, apart from grains that were still coming back. The saved file keeps your pauses, and loops forever. Both ready-made timings are fitted, and keep your last pause.
- **The fields.** Generated edits give what they would in a plain string, even over a letter such as ß. No generated run of typing, undoing and samples loses your words.
- **The tab.** The page stores each change, checks what it reads back, and then gives the same poster, grain for grain. Nothing gets into the browser's lasting storage. Each pair of reloading, discarding, duplicating and reopening is tried, and so is storage that's full, damaged or from an older page.
- **Touch.** Swipes that set off in 16 directions and then bend either scroll or shake, and never do both.
- **The look.** The credit is in every frame of the GIF. Its ending has "pound again" and the arrow, and its opening doesn't. The slate stays dark in a high-contrast theme, and in print.

### Not tested

- Touch was only tried as Chromium emulates it, and not on a real phone.
- That the page works when storage is refused was only tried by hand.
- The test for a haze measures how thickly specks cluster. It still sees a word that's blurred by a quarter of a letter's height, or drawn by a quarter of its specks. That nothing fainter shows was only judged by eye.
- That crumbs keep off the other letters while the basket is held tilted was only tried once, outside the tests. For a word that's broken with a hyphen, just one message is tested.
- The shapes of accents and of the characters that the reader doesn't know, and the plainness of the weave, were only judged by eye.

## The rules

### Messages

- A message has up to 50 characters: Latin letters, each with at most one of the common accents, digits and common punctuation. Invisible characters, such as a soft hyphen, are passed over.
- The page won't sift a message that it has a complaint about. It complains first of an empty message or a character that it can't spell, which it names, then of length, and then of lines that are too small. Those are judged without the second message's brackets.
- Next it complains of a bracket without a partner, a pair inside another or a pair with nothing to spell, and last of more than three pairs. The first field refuses all brackets.

### Lines

- In either field, a bar, "|", starts a new line. The message then keeps just those lines, and none of its words is broken. They're centered, evenly spaced and all of one size, as large as the basket allows, in the loop and the GIF too.
- A bar is never spelled, and otherwise counts as a space, even in the poster's label and the file's name. A run of bars and spaces is one break, and one of the 50 characters. A bar before the first character that's spelled, or after the last, is ignored.
- Without bars, the page picks the lines. It breaks a word that's wider than about 22 letters, at the word's own punctuation or else with a hyphen. Bars where it would have broken the lines anyway move no grain.
- Lines are refused if their letters would be less than 21.6 pixels tall in the GIF, which the page's own lines never are. That's a line of more than about 27 characters, or more than 11 lines, and less where there's much of both. Below that size, a part's crumbs touch the letters beside it, then the opening runs into blobs, and then the tests' reader misreads the GIF.

### Parts that wait

- In "What you mean", square brackets mark up to three parts, as in "You will [not] be missed". A part may be anywhere, and may be several words, a piece of a word or the whole message. It may have a bar in it.
- Brackets are never spelled, take no room, and don't count toward the 50 characters. They change neither the opening nor the ending.
- Without brackets, the one part is the last word, which sifts just as if it had them. It waits whole, with any punctuation after it, as in "I quit :)". Words are what spaces separate, and a smiley with a letter in it, such as ":D", counts as one. A message of one word, or of punctuation alone, is all one part.
- An accent waits with its letter, and the hyphen of a broken word waits with the letter before it.
- Eight taps, or as much rocking, uncover all but the parts. Each further tap uncovers one part, in reading order, and each part forms as quickly as any other. The last part's tap is the last tap.
- Until its tap, a part is a haze under a plain patch of 170 crumbs, which keeps off the letters around it. On a narrow part they make a small solid spot.

### Shaking

- The "Tap" and "Rock" buttons shake the basket, as do T, ← and →, so the keyboard can finish and save any poster. Only a pointer can aim a tap, or hold the basket tilted.
- A mouse shakes only with its main button, and not while Ctrl is held. It rocks once it has moved more than 6 pixels in any direction.
- A finger or a pen on the poster does whichever of these comes first, wherever it goes next:
  - It rocks once it's more than 6 pixels to one side, and further sideways than up or down. The page then doesn't scroll.
  - It scrolls once it's more than 15 pixels away, or sooner if the browser starts to scroll. No take is started, changed or stopped.
  - It taps if it lifts.
- A second finger taps as it lands, unless the first is scrolling.
- The clock starts at your first shake. A pause has no limit, but a spell in which the tab is hidden or frozen counts for at most 0.4 seconds. A device that's too slow to keep up may record quick taps unevenly, or together.
- The clock skips ahead by a tick or so when a take begins or a paused loop goes on. A fast grain doesn't skip with it, and is drawn that much late until it has caught up.
- After "Pound again", another joke or typing, the meal travels back, and the old ending may be read for a moment. A shake counts at once, even then. The loop and the GIF still open on the whole first message, so they may differ from what you saw while the grains were coming back, and only then.

### Ready-made timings

- "Shake it for me" plays the page's own timing, and "Use my last timing" plays that of the last take that you finished. Neither changes your last timing, unless you take over by hand and finish.
- Both wait for the first message to form. If you shake before it has, the take is all yours. If you shake later, you take over from there.
- A timing that was made for more parts ends at the tap that uncovers the last. One that was made for fewer repeats its last tap, in the same place and after the same pause. If the basket was held tilted, it stays so until the new last tap.

### The fields

- A field holds exactly what you typed or pasted, and shows it in the same case. Only the poster puts it in capitals.
- The second field shows dots until the last tap unless you're in it, whatever is wrong with either message. Shaking the basket takes you out of it. A screen reader is given its words even then, since it's the maker's own field.
- While the second field shows dots, its complaint names no character. The first field's complaint always names its own, even if the second has them too.
- "Back to my words" returns from the samples to what you last typed. If you edit a sample, that becomes your words. If you then put it back just as it was, by an undo or by hand, the button gives your earlier words again.
- Undo and redo go back only to when the page last filled the fields, which it does for "Try another joke", "Back to my words" and a reload. Straight after one of those, they do nothing.

### The loop and the GIF

- A loop adds 9 seconds to your shaking: it holds the opening, lets the ending settle, holds that, and tosses the crumbs back into the basket.
- The summary gives the pause before each part's tap, which is the time since the shake before it, of any kind.
- The GIF is 720 pixels square. Its slate is clean, since the page's wipe marks are too faint for its few colors.
- The file is named for the first message, and its name may drop a letter such as Ø.
- The file's size has no limit. More shaking makes it larger, but a longer pause doesn't. The sample's is about 9 MB, and took 15 seconds to make on a machine with no GPU. Half a minute of rocking makes about 43 MB.
- Saving goes on while you're in another tab. A second click while it's going saves no second file.

### What a tab keeps

- A reload keeps both fields as they were typed, even with a complaint, and whatever "Back to my words" and "Use my last timing" would have given. The page asks nothing, and comes back unshaken, with the second field covered. A take that hadn't reached its last tap is lost, and so is a GIF that was being made.
- That's kept for the one tab. Nothing goes into the address, and nothing is sent anywhere.
- A new tab starts on the sample, even if it's opened from this one, or is a duplicate or a closed one that's reopened. The page can't tell those from coming back by the Back button, so if that loads it afresh, it starts on the sample too.
- A tab that the browser has discarded to save memory comes back as after a reload. Only `document.wasDiscarded` tells it from a copy. Chromium has that, and a browser without it starts on the sample, unless it calls the return a reload. A copy that's discarded before its page has ever loaded looks like the same tab, and keeps the words that it was copied with.
- If the browser won't keep the latest words and timing, or what it kept can't be used, a reload starts on the sample, and no error shows. Damage that leaves other words, or another whole take, isn't noticed.

## The code

It's all in site/src, apart from the scripts in test/. saved/ records the form of what a tab keeps.

| Subject | Files |
|-|-|
| The rules and their claims | point, frame, joke, sifting, reel, timing, screen |
| Letters, in the order to read them | alphabet, ink, layout, message, part, lettering |
| The physics, which only proposes each frame | vector, basket, shake, crumbs, flour, heap, gathering, patch |
| Chalk marks | chalk, scenery, picture |
| The GIF | film, camera, shades, gif, lzw, saving |
| The page's state | memory, last_take, studio, draft, clock, hand, samples |
| The page's views | app, poster, drawing, words, controls, timeline, keeping |

Most tests are beside the file that they test. The rule about parts that wait is checked in waiting.tests, and on the page in beats.tests. Shared helpers are in fixtures.tests, helpers.tests and pause.tests. The three readers and passage.tests check the code from outside, so keep them apart from it.

The page is HTML and SVG, and a canvas is used only off the screen, to make the GIF. It uses Stet's look, icons, shortcuts and toasts. It has no table, menu, dialog or list that another part would fit. The GIF writer is our own, since this copy of Stet has none. The fields use the browser's own undo, and not extra/undo, since that already knows the caret and the selection.

Stet has no typed way to read `document.wasDiscarded`, so memory.stet reads that one property through the opt-out AnyScript. package.stet keeps every other file from using it.

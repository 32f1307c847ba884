# What Stays in the Basket

A poster maker that sifts a polite announcement until only the finer truth is left. NO TROUBLE AT ALL is spelled in coarse acorn meal. Shake the basket, and the crumbs roll over the rim, while the flour that stays reads THIS TOOK THREE DAYS.

Sifting acorn meal is skilled, living work of Native Californian peoples. Every poster says so, and its basket is plain coiling that borrows no tribe's design.

1. **Write it.** Type what you would say and what you mean, or try a sample. A bar, "|", starts a new line. "Back to my words" returns to what you last typed. The second field shows dots until the last tap unless you're in it, whatever is wrong with either message. Shaking the basket takes you out of it.
2. **Sift it.** Tap the basket, or drag it from side to side. The buttons do the same, as do T, ← and →. Eight taps, or as much rocking, uncover all but the last word. That waits for one more tap, for as long as you dare. To choose what waits, put brackets round up to three parts, and each gets a tap of its own.
3. **Keep it.** Play the loop, or save it as a GIF. If you then mend a word, "Use my last timing" shakes the new words as in the last take that you finished. Your words and that timing survive a reload, and so they do if the browser unloads the tab to save memory.

It's written in Stet, whose pages are experimental, and it has only been tried in Chromium.

    stet run --watch       # serves the page, and needs Node 22.15 or later
    stet prove             # proves the claims
    stet test              # runs the tests, some of them in Chromium
    stet test --scripts    # also looks at the built page's pixels, edits its fields, and copies and discards its tab
    stet release           # writes the site to site/dist

## The rules that it keeps

Most of the proofs are about where the grains are at each tick, and in each frame on the screen. There are 25 ticks a second. A *shake* is a tap or a move of the basket, and a *take* is one run of shakes, up to the last tap. A *part* is what waits for a tap of its own: whatever is in a pair of brackets, or else the last word.

| Rule | Proved | Only tested |
|-|-|-|
| The second message can't be read until the shaking starts. | The opening is the same, grain for grain, whatever you mean, and so is the grains' way back to it. A basket that nobody shakes stays on its opening. Every time round, a loop holds the opening for the 2.2 seconds up to its first shake. | The covered field is painted as dots, and its complaint then shows none of its characters. The poster's label for screen readers and the file's name don't give it away. |
| It's perfectly clear at the end. | Three seconds after the last tap, however you shook, every speck of flour is exactly on its final place, and every crumb is below the basket. Every loop gets there too, and holds that for 2.2 seconds. | Those places spell the message, inside the rim: a reader with a font of its own reads them back, also from the page and from the GIF's pixels. It knows A to Z, the digits and `.,'!?-`. Tapping and rocking both get you to the last tap. The slate stays dark in a high-contrast theme, and in print. |
| Every grain travels, and none fades. | There are always 1,200 crumbs and 7,200 specks, and their marks are fully opaque. In a tick, or from one of the GIF's pictures to the next, none moves more than a twentieth of the poster across or down, even when the words change or the loop comes round. The screen keeps to the same speed, apart from rounding, and catches up if it's behind. For flour, that's on top of the basket's own move, which has the same limit, and its tilt. | Every grain gets a mark, which the page paints in full color. Followed one by one on the page, no grain jumps during a retake, a change of joke, a pause or the last tap. Crumbs hop, leave a few at a time, and come to rest in the heap by themselves. |
| Your shaking is the poster's timing. | From the first shake to the last tap, the clock counts every tick, and each shake is kept at the tick when it was made, apart from a move to where the basket is already held. In a take or a loop, the basket gets each kept shake once, on its own tick, and gets no other. Playing a loop leaves the timing as it was. The GIF's pictures last as long as the loop, and lead back to the first one. | A shake moves the basket. The same shaking gives the same grains, however soon after starting over you begin. A loop repeats what you saw, tick for tick, apart from grains that were still coming back. The saved file keeps your pauses, and loops forever. Your last timing and your own words can be had back. |
| Without brackets, no part of the last word can be read before the last tap. | Only how taps are counted, as in the next row. | After eight taps, the flour that has caught spells just the words before it. The last word's flour is a haze, with no stroke of any shape within a letter's height of its place, on the page and in the GIF too. That's looked at from the first shake for one joke, during half a minute of rocking for another, and in the pause for many. The crumbs that wait lie over it in a plain patch, which is the same if the word's inner letters are reversed. They touch no other letter, which is tried for many messages, after quick taps, slow taps and rocking. |
| Nothing in a part can be read before its own tap. | Once the basket has been shaken enough, each tap counts for one more part, however soon it comes. No earlier tap counts for one, and rocking never does. | That enough is eight taps, or as much rocking. Finding the parts in what you typed. In each pause, the waiting parts are a haze under their crumbs, all other flour is on its final place, and no crumb touches it. That's tried for many messages, after quick taps, slow taps and rocking. For one message it's a haze at every tick, and the sample's beats are read back from the page, the loop and the GIF. A part forms as quickly as a last word. |
| Brackets change neither the opening nor the ending. | The opening is the same, as in the first row. | The ending is the same, grain for grain. Four messages without brackets open and end just as they did before there were any, and sift as if their last word had them. |
| Letters on opposite sides of a bar never share a line. | Nothing about what's drawn. One claim says that the layout lists the pieces between the bars as its lines, but only tests read that list. | The lines are read back from the grains of many messages, and from the page, the loop and the GIF for a few. Apart from the lines, a bar does just what a space does. Lines are refused just when they'd be too small, and at the smallest size the ending still reads back and the parts are still a haze. |
| Bars leave a message that has none as it was. | Nothing. | Two messages with brackets sift just as they did before there were bars, grain for grain. Bars at the ends, or where the page would break the lines anyway, leave the lettering exactly the same. |
| A ready-made timing finishes any poster. | A timing that's been fitted to a message's number of parts ends with the last tap. Fitting only cuts it short, or adds evenly spaced copies of its last tap. | That spacing is its last pause. "Shake it for me" and "Use my last timing" both fit their timing, and leave your kept one alone unless you take over and finish. |
| A reload or a discard keeps your poster, for that tab alone. | What's stored reads back as exactly the same words and timing. That's for any finished take whose taps are on the poster, and that leans the basket no further than it can go. The check for a finished take passes every one that is, and nothing else. Stet's storage calls write only to the tab's own storage. | Nothing gets into the browser's lasting storage by another way. The page stores each change, checks what it reads back, and comes back unshaken and covered. The timing then gives the same poster, grain for grain. What a tab kept before there were brackets comes back too. A new tab starts on the sample, even if it's opened from this one. So does a reload when the storage is full or damaged. After any two of reloading, discarding, duplicating and reopening, the words are kept just if it's still the same tab. |
| Trying a sample never loses your words, whatever you then undo. | Nothing. | In drawn runs of typing, pasting, undoing, redoing and samples, an undo gives a field only something that it has held, and the words that you left for a sample can be had back. |
| A field holds what you put in it. | Nothing. | Drawn edits, by keys and by pasting, give what they would in a plain string. They include letters whose capital is two or three letters, such as ß. |
| A swipe that only scrolls never starts, changes or stops a take. | Nothing. | On a phone's screen in Chromium, swipes that set off in 16 directions and then bend either scroll or shake, as they set off, and never both. |
| The poster has its credit and its note. | Nothing. | The credit is in every frame of the GIF. Its ending has "pound again" and the arrow, and its opening doesn't. |

Where the proofs stop:

- They don't say that a part stays hidden once the shaking has begun. They would all hold if it formed at the first shake.
- They assume that the code comes to an end, without a panic. For fitting a timing, that's only tested.
- They begin once something has been taken for a shake. Turning the pointer, keys and buttons into shakes, and real time into ticks and frames, is only tested.
- They end at the grains' places in each frame. Drawing those as SVG, tilting the basket, and painting and writing the GIF are only tested.
- Damage that leaves other words, or another whole take, isn't noticed.
- That the page works when storage is refused was only tried by hand.
- Touch was only tried as Chromium emulates it, and not on a real phone.
- Each save checks that the poster is finished. That isn't proved.
- The test for a haze measures how thickly specks cluster. It still sees a word that's blurred by a quarter of a letter's height, or drawn by a quarter of its specks. That nothing fainter shows was only judged by eye.
- That crumbs keep off the other letters when a word is broken with a hyphen, or while the basket is held tilted, was only tried once, outside the tests.
- The shapes of accents and of the characters that the reader doesn't know, and the plainness of the weave, were only judged by eye.

## Brackets

- In "What you mean", square brackets mark up to three parts that wait, as in "You will [not] be missed". A part may be anywhere, and may be several words, a piece of a word or the whole message. A message without brackets has one part, its last word, and sifts just as if that had them.
- Brackets are never spelled, take no room, and don't count toward the 50 characters. The opening and the ending are the same as without them. The first field refuses them.
- Eight taps, or as much rocking, uncover all that's outside the brackets. Each further tap uncovers one part, in reading order, however soon it comes, and rocking never does. The last part's tap is the last tap.
- Until its tap, a part is a haze under a plain patch of crumbs, which keeps off the letters around it. Each part has 170 crumbs, so on a narrow one they make a small solid spot.
- An accent waits with its letter, and the hyphen of a broken word waits with the letter before it.
- The other complaints come first, and judge the message without its brackets. Next comes a bracket without a partner, a pair inside another or a pair with nothing to spell, and then more than three pairs.
- The summary gives the pause before each part's tap, which is the time since the shake before it, of any kind.
- "Use my last timing" and "Shake it for me" always finish the poster. A timing that was made for more parts ends at the tap that uncovers the last. One that was made for fewer repeats its last tap, in the same place and after the same pause, and if the basket was held tilted, it stays so until the new last tap. Neither button changes your kept timing, unless you take over by hand and finish.

## Bars

- In either field, a bar starts a new line, as in "We are out|of cake.|[I ate it.]". Letters on opposite sides of a bar never share a line.
- A message that's broken with bars keeps just those lines, and none of its words is broken. They're centered, evenly spaced and all of one size, as large as the basket allows. The loop and the GIF have the same lines.
- A bar is never spelled. Otherwise it counts as a space: it separates words, it's one of the 50 characters, and the poster's label and the file's name treat it as one. A run of bars and spaces is one break, and one character.
- A bar before the first character that's spelled, or after the last, is ignored. A message with no other bars is wrapped by the page, and looks and sifts as it would without them.
- A bar may be inside or outside brackets, and a part with a bar in it is still one part. The fields show bars as they were typed, and a reload keeps them.
- Lines are too small if they'd make the letters less than 21.6 pixels tall in the GIF, which the page's own lines never are. That's a line of more than about 27 characters, or more than 11 lines, and less where there's much of both. The page says "Those lines would be too small to read. Try shorter lines, or fewer." Below that size, a part's crumbs touch the letters beside it, then the opening runs into blobs, and then the tests' reader misreads the GIF. The complaint comes after the one for length, and before those for brackets.

## The fields

- A field holds exactly what you typed or pasted, and shows it in the same case. Only the poster puts it in capitals.
- Undo and redo work on what you've typed or pasted since the page last filled the fields, which it does for "Try another joke", "Back to my words" and a reload. They go back no further, so straight after one of those they do nothing.
- If you edit a sample, that becomes your words. If you then put it back just as it was, by an undo or by hand, "Back to my words" gives your earlier words again.

## Scrolling or shaking

The page goes by how a finger sets off, measured from where it came down on the poster. The first of these to happen decides, wherever the finger goes next.

- **It rocks** once it's more than 6 pixels to one side, and further sideways than up or down. The page then doesn't scroll.
- **It scrolls** once it's more than 15 pixels away without that, or sooner if the browser starts to scroll. No take is started, changed or stopped.
- **It taps** if it lifts before either.

A pen counts as a finger, since it scrolls too. A mouse rocks once it has moved more than 6 pixels in any direction. A second finger taps as it lands, unless the first is scrolling.

## What the owner has settled

- Without brackets, the whole last word waits, however much of the message it is, and so does any punctuation after it, as in "I quit :)". Words are what spaces separate, and a smiley with a letter in it, such as ":D", counts as one. A message of one word, or of punctuation alone, is all haze until the last tap.
- While the second field shows dots, its complaint names no character. Click the field to see which it means. The first field's complaint always names its own, even if the second has them too.
- A screen reader is given the second field's words even while it shows dots, since it's the maker's own field.
- A reload keeps both fields, even with a complaint, and whatever "Back to my words" and "Use my last timing" would have given. The page asks nothing, and comes back unshaken, with the second field covered. A take that hadn't reached its last tap is lost, and so is a GIF that was being made.
- That's kept for the one tab, and nothing goes into the address. A new tab starts on the sample, even if it's a duplicate or a closed one that's reopened. The page can't tell those from coming back to it by the Back button, so if that loads it afresh, it starts on the sample too.
- A tab that the browser has discarded to save memory comes back just as after a reload. Where the browser gives no way to tell that from a copy, it starts on the sample.
- If the browser won't keep the latest words and timing, or what it kept can't be used, a reload starts on the sample, and no error shows.
- The old ending may be read for a moment after you start over, as its flour travels away.
- The keyboard can finish and save any poster. Only a pointer can aim a tap, or hold the basket tilted.
- The GIF's size has no limit. Half a minute of rocking makes about 43 MB.
- Lines that would be too small to read are refused, in both fields.
- A word on a line of your own is never hyphenated, and a run of bars and spaces is one character.
- The file's name may drop a letter such as Ø.
- A device that's too slow to keep up may record quick taps unevenly, or together.

## What the brief left open

- A message has up to 50 characters: Latin letters, each with at most one of the common accents, digits and common punctuation. Invisible characters, such as a soft hyphen, are passed over. The page names anything else, and won't sift until it's gone.
- Where the page picks the lines, a word that's wider than about 22 letters is broken, at its own punctuation or else with a hyphen.
- The clock starts at your first shake. A pause has no limit, but a spell in which the tab is hidden or frozen counts for at most 0.4 seconds.
- A shake counts at once, even while the meal is on its way back after "Pound again", another joke or typing. The loop and the GIF still open on the whole first message. So in such a take they may differ from what you saw while the grains were still coming back, and only then.
- The clock skips ahead by a tick or so when a take begins or a paused loop goes on. A fast grain doesn't skip with it, and is drawn that much late until it has caught up.
- "Shake it for me" and "Use my last timing" wait for the first message to form. If you shake before it has, the take is all yours. If you shake later, you take over from there.
- A loop adds 9 seconds to your shaking: it holds the opening, lets the ending settle, holds that, and tosses the crumbs back into the basket.
- The GIF is 720 pixels square. The sample's is about 9 MB, and took 15 seconds to make on a machine with no GPU. More shaking makes it larger, but a longer pause doesn't. Saving goes on while you're in another tab.
- The GIF's slate is clean. The page's wipe marks are too faint for its few colors.
- Only `document.wasDiscarded` tells a discarded tab from a copy. Chromium has it, and a browser without it starts on the sample, unless it calls the return a reload. A copy that's discarded before its page has ever loaded looks just like the same tab, and keeps the words that it was copied with.
- Nothing is sent anywhere.

## The code

It's all in site/src, apart from the scripts in test/. saved/ records the form of what a tab keeps.

| Part | Files |
|-|-|
| The rules and their claims | point, frame, joke, sifting, reel, timing, screen |
| Letters | alphabet, message, lettering |
| The physics, which only proposes each frame | vector, basket, shake, crumbs, flour, heap, gathering, patch |
| Chalk marks | chalk, scenery, picture |
| The GIF | film, camera, shades, gif, lzw, saving |
| The page | app, studio, memory, hand, poster, drawing, words, controls, timeline, keeping, samples |

The page is HTML and SVG, and a canvas is used only off the screen, to make the GIF. It uses Stet's look, icons, shortcuts and toasts. It has no table, menu, dialog or list that another part would fit. The GIF writer is our own, since this copy of Stet has none. The fields use the browser's own undo, and not extra/undo, since that already knows the caret and the selection.

Stet has no typed way to read `document.wasDiscarded`, so memory.stet reads that one property through the opt-out AnyScript. package.stet keeps every other file from using it.

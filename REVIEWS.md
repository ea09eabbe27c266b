# Reviews

## 2027-01-09, at 7d9bda4

One bug was found. It needs a class that was begun on an early release.

### Bug: two look-alike names count work twice after a file goes out and back

**Input.** On an early release (2e24265), "Ana María" joins and solves one problem. "Ana  María", with two
spaces, joins too and solves two, with a subtraction slip in each. Open that class in today's page. Save it,
and bring the file in on a device with no children. Save there, bring that file in on the first device, and
say yes. Nobody does any work in between.

**The right answer** is 3 solved and 2 slips in all, whether the two stay apart or become one. README.md says
that "however files are passed around, each solved problem and each slip counts once", and that two children
with one name become one.

**What it did.** The first device keeps both tiles, with 3 solved and 2 solved, which makes 5. The short list
has both under Subtraction, each with the same 2 slips, though the first never made one. The question only
says "The record of Ana María would change."

### For the owner to decide

Each of these was seen on the built site. README.md allows them, but they could hurt someone.

1. **Namesakes become one for good.** One Juan has 5 solved on the tablet, and another has none on the phone.
   A carry gives the second the first's count and problem. The question reads as it does for any child.
2. **Putting back doesn't reach a device that heard of the explanation.** The tablet says "The record of Sisa
   would change", and leaves her off its list. So does a new device that starts from the tablet's next file,
   and the phone's file is then "Nothing new" there. Two backups, from before and after *Put back*, only list
   her if the newer is brought in first.
3. **A device that isn't updated undoes *Put back*.** Explain on the phone, carry to the last release
   (060c497), put her back, and carry back. She's off the phone's list, and there's no note.
4. **One key in an old tab doubles the counts.** Sisa solves one, and a file is saved. A figure is typed in a
   tab of the release before files (bbda664). That same file then gives her 2 solved. A tab of the last release
   didn't do this.
5. **A wrong tap can still be final.** Two taps on *I've explained it*, 0.6 s apart on a phone, explain two
   cards, and the first card's children can't be put back. At 0.45 s the second tap is ignored. At 360 × 640,
   the note is below the screen's edge, even when the list is empty.
6. **One problem can end her chance to be put back,** if she had done two clean ones before the explanation.
7. **A full device can't be backed up.** *Save to a file* refuses, just when new work isn't being stored.
   *Bring in a file* says "The file was brought in." beside the warning about storage, and a reload loses it.
8. **A class that can't be read has no way back,** except from a file. Its text is kept, but no screen offers it.

### What else was tried, with nothing wrong

- **6,000 generated weeks** of 120 turns, with two children on three devices. They joined from files, and were
  explained to, put back, assigned and, in half the weeks, removed. Every saved file could be read back, no old
  file was news, and the devices settled. In the weeks with no removals, solved problems and slips added up.
- **The built site in Chromium,** served from a folder, with real keys, clicks and touches: fast typing and
  tapping, three ways of correcting a trial digit, zeros, the three layouts and both writing directions.
- **Two tabs,** with a child working during an explanation, a removal and a file's question. Also Back and
  Escape at that question, a killed browser, and both languages without a network.
- **Files** that were empty, cut in half, doubled, reformatted or nested in another, and **names** with accents,
  apostrophes, markup, invisible characters and 30 letters.
- **Sixty children,** where a key took about 20 ms and an assignment for 59 a quarter of a second. Also removing
  the only child on the roster's last page, and printing a worksheet.

## 2027-01-09, at b1d21c8

This looked where the review above didn't: at updates, short screens, levels and the page's own sentences.
Two bugs were found, both on the built site in Chromium.

### Bug: after an update, the page goes back to the earlier release by itself, and work counts twice

**Input.** Serve the release before files (bbda664) from a plain host: Python's `http.server`, with files that
are a day old. Sisa joins, solves one problem, and hands in three wrong remainders. Press *Español*, and then
*English*. Put today's release on the host, and reload, so that the desk has *Devices*. Press *I've explained
it*, and save a file. Press *Español*, and have Sisa type one figure. Press *English*, reload, and bring that
file in. There's only ever one tab, and the host never goes back.

**The right answer** is "Nothing new", 1 solved, and a note that still has Sisa. README.md says that a file
which this device saved changes nothing, and that the note lasts. It warns that a device "mustn't go back to
an earlier release", but here nobody took it back, and nothing says that it went.

**What it did.** *Español* opened the earlier release. Afterward the note was gone, so Sisa couldn't be put
back. The file said "The record of Sisa would change", and gave her 2 solved.

- Updating from the last release (060c497) loses the note too, though she stays at 1 solved.
- A host that sends `max-age=600` also gave her 2 solved.
- A weak network does the same with no change of language, even on a host that sends `no-cache`. Let the
  first visit after the update get all but assets/language-es-….js, and then lose the network. Today's page
  opens and works. The next visit, offline, opens the earlier release, and one figure there has the same results.

### Bug: on a phone that's held sideways, a tap scrolls the keys off the screen

**Input.** On a touch screen of 640 × 360, a child joins. She scrolls down to the keypad, which starts below
the screen's edge, and taps a figure.

**The right answer** is that the key is still under her finger. README.md says: "The keys stay put while she
works a problem. On a short phone, the sheet shrinks to leave room for them".

**What it did.** The page jumped 280 px, back to its top, and no key was left in sight. She has to scroll down
again for nearly every figure. In one Summit problem, the keys moved at 26 of 30 taps. They moved at 10 of 32
at 800 × 360, 7 of 29 at 844 × 390 and 3 of 32 at 915 × 412, and upright at 10 of 29 at 320 × 454. They stayed
put on six screens that were 500 px high or more.

### For the owner to decide

Each of these was seen. README.md allows them or says nothing, but they could hurt someone.

1. **One figure ties a child to a problem that's too hard.** She joins at Summit, gets 155855 ÷ 78, writes a
   digit and rubs it out. The teacher sets her to Valley and gives her Valley problems, and she still has that
   one. Only finishing it, or removing her, gets rid of it.
2. **A child can leave the list by picking an easier level.** Sisa is listed for guessing too high in
   254413 ÷ 51. She picks Valley, and solves three with the divisors 3, 9 and 4. The desk then says "Nobody
   needs you just now" and calls her steady at trial guesses, which she hasn't tried again with two digits.
3. **Two devices can disagree about a level, and both say "Nothing new".** The tablet sets Hillside, and the
   phone later sets Summit. Each saves a file, and then brings in the other's. The levels swap, and further
   files don't settle them. README.md only says this of assignments.
4. **A name that's typed two ways is two children for good.** "José" and "Jose" don't merge, and nor do
   "Ch’aska" and "Ch'aska", which differ only in the apostrophe. No screen renames a child or joins two.
5. **Two copies of the site on one host share one class.** A child who joins in /a/ is there in /b/, so a
   folder for each class doesn't keep them apart.

### What else was tried, with nothing wrong

- **128 problems with 86 wrong tries,** played by real keys in both languages, with random levels and layouts,
  and reloads after wrong tries. A separate plain record agreed with the numbers in the llama's questions and
  advice, the quotient and brought-down figures on the sheet, the final check, each problem's difficulty, the
  short list's counts, and the roster's solved problems and own fixes.
- **An update whose files all arrive,** from a host that sends `no-cache`, and then both languages offline.
- **Worksheets** printed from a phone, at Summit in each layout and language. The answers were right, and each
  took one page of A4 or letter paper. One in dark mode was still dark on white.
- **The desk:** changing a level by arrow keys while the roster is sorted by level, picking children by keys,
  mouse and touch, and the width of each tab at 360 px.
- **Getting around:** Tab and Shift+Tab among the boxes, a double tap on *Next problem*, Back across a change
  of language, and addresses that name no child.

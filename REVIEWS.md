# Reviews

## 2027-01-09, at 7d9bda4

One bug was found. It needs a class that was begun on an early release.

### Bug: two look-alike names count work twice after a file goes out and back

**Input.** On an early release (2e24265), "Ana María" joins and solves one problem. "Ana  María", with two
spaces, joins too and solves two, with a subtraction slip in each. Open that class in today's page. Save it,
and bring the file in on a device with no children. Save there, bring that file in on the first device, and
say yes. Nobody does any work in between.

**The right answer** is 3 solved and 2 slips in all, whether the two stay apart or become one. README.md says
that "however files are passed around, each solved problem and each slip counts once", and that two children
with one name become one.

**What it did.** The first device keeps both tiles, with 3 solved and 2 solved, which makes 5. The short list
has both under Subtraction, each with the same 2 slips, though the first never made one. The question only
says "The record of Ana María would change."

### For the owner to decide

Each of these was seen on the built site. README.md allows them, but they could hurt someone.

1. **Namesakes become one for good.** One Juan has 5 solved on the tablet, and another has none on the phone.
   A carry gives the second the first's count and problem. The question reads as it does for any child.
2. **Putting back doesn't reach a device that heard of the explanation.** The tablet says "The record of Sisa
   would change", and leaves her off its list. So does a new device that starts from the tablet's next file,
   and the phone's file is then "Nothing new" there. Two backups, from before and after *Put back*, only list
   her if the newer is brought in first.
3. **A device that isn't updated undoes *Put back*.** Explain on the phone, carry to the last release
   (060c497), put her back, and carry back. She's off the phone's list, and there's no note.
4. **One key in an old tab doubles the counts.** Sisa solves one, and a file is saved. A figure is typed in a
   tab of the release before files (bbda664). That same file then gives her 2 solved. A tab of the last release
   didn't do this.
5. **A wrong tap can still be final.** Two taps on *I've explained it*, 0.6 s apart on a phone, explain two
   cards, and the first card's children can't be put back. At 0.45 s the second tap is ignored. At 360 × 640,
   the note is below the screen's edge, even when the list is empty.
6. **One problem can end her chance to be put back,** if she had done two clean ones before the explanation.
7. **A full device can't be backed up.** *Save to a file* refuses, just when new work isn't being stored.
   *Bring in a file* says "The file was brought in." beside the warning about storage, and a reload loses it.
8. **A class that can't be read has no way back,** except from a file. Its text is kept, but no screen offers it.

### What else was tried, with nothing wrong

- **6,000 generated weeks** of 120 turns, with two children on three devices. They joined from files, and were
  explained to, put back, assigned and, in half the weeks, removed. Every saved file could be read back, no old
  file was news, and the devices settled. In the weeks with no removals, solved problems and slips added up.
- **The built site in Chromium,** served from a folder, with real keys, clicks and touches: fast typing and
  tapping, three ways of correcting a trial digit, zeros, the three layouts and both writing directions.
- **Two tabs,** with a child working during an explanation, a removal and a file's question. Also Back and
  Escape at that question, a killed browser, and both languages without a network.
- **Files** that were empty, cut in half, doubled, reformatted or nested in another, and **names** with accents,
  apostrophes, markup, invisible characters and 30 letters.
- **Sixty children,** where a key took about 20 ms and an assignment for 59 a quarter of a second. Also removing
  the only child on the roster's last page, and printing a worksheet.

# Long Division Step Coach

This is a long division drill for a one-room school, in English and Spanish. The older children practice on it
while the teacher works with the little ones. It marks each step that a child writes, builds her next problem
around whatever she stumbled on, and gives the teacher a short list of who needs which explanation.

At her desk, the teacher can also build problems around a difficulty, give them out or print them, set each
child's level, pick the class's layout, and carry the class between devices in a file.

## Running it

The page runs in a browser, with no server. It's written in Stet, whose pages are experimental, and it has only
been tried in Chromium. To try it, run this command in the project's folder, and open http://127.0.0.1:8080.

    stet run --watch

To put it on the web, run `stet release`, and copy site/dist to any folder of a static host. If that host uses
HTTPS, the page opens without a network after the first visit.

## What is proved, and what is only tested

A rule that's *proved* has been checked for every possible case, and one that's *tested* has been tried on many.
The page's three main promises are proved.

- **Every finished problem checks out.** The divisor, times the quotient that the child wrote, plus her last
  remainder, is the dividend, and that remainder is smaller than the divisor.
- **A trial digit that she corrects herself is never an error, or even a try.** Only what stands in the boxes is
  marked, so two children who hand in the same are judged the same, whatever they've rubbed out.
- **Each targeted problem contains its difficulty,** at the chosen step and at its level's size. There's such a
  problem for every difficulty, step and level that can be chosen.

So is most of how a step is blamed, how slips are counted, which problem comes next, and what one file does to a
child's counts. In the rules below, **a sentence that ends in ✓ is proved, and the rest are only tested.**

No proof covers what the screens show, or that a button acts on the right child. That's only tested, as are
saving, work in two tabs, and files that pass through several devices. Opening without a network, and keeping
the class when the browser is killed, were only tried by hand.

## An example

A device with no children offers a sample class, which is the same every time.

1. Press *Teacher*, and then *Look around with a sample class*. Sisa is listed with 3 slips.
2. Press *Pupils*, and then *Sisa*. She has 7856 ÷ 13.
3. Type 6, 78 and 0, with Enter after each. The step is right, and the 5 comes down.
4. Wait a second, and press *Bring down the 6* with nothing written. The llama says, "13 doesn’t fit in 5. Write 0
   in the quotient before you go on."
5. Type 0, and press Enter twice. Then type 4, 52 and 4, with Enter after each. The page shows
   "13 × 604 + 4 = 7856".
6. Press *Teacher*. Sisa is under "Zeros in the quotient", now with 4 slips and "Wrote no 0 when 13 didn’t fit
   in 5."

## The rules

### Writing a step

1. For each step, a child writes a quotient digit, a product and a remainder, with the keypad or the keyboard.
   Changing a digit or a product clears what followed from it. A 0 can be written alone, or with its working. A step
   where she corrects her own trial digit is an *own fix*, which counts once she has solved the problem.
2. She hands the step in by bringing down the next digit, and a half-written step isn't marked. Until then, the
   llama's words don't depend on whether it's right. At the remainder's box, the llama has her compare the two
   numbers, and subtract only if the product isn't the bigger.
3. A step isn't ready for Enter straight after its quotient digit, and a 0 that's alone is only ready after one
   Enter. ✓ So the first Enter goes to the product's box, and a second hands in a 0 that's still alone, as the llama
   says. *Bring down* and *Finish* hand it in at once.
4. No tap on the keypad moves a key. On a short phone, the sheet shrinks to leave room for the keys, and a box's
   edge stays clear of its figures. On a sideways screen of 640 × 360 or more, every key, her box and the llama's
   words are in sight together. On a screen that's too small, she scrolls between them, and only typing on a
   keyboard brings her box into sight.

### Marking a step

5. A step is accepted exactly when it's right. ✓ Any other is blamed for the first row of this table that fits, and
   for nothing if none does. ✓ She's never blamed for a part that she got right, and a missed 0 is blamed on nothing
   else. ✓

| Difficulty | The slip | A step contains it when |
|-|-|-|
| Zeros | Where a 0 belongs, she brings down with no digit, or hands in any other digit, even 1 for 22 ÷ 23 | The divisor doesn't fit |
| Products | The product isn't her digit times the divisor | The digit and the divisor's units are both 6 or more |
| Trial guesses | Her product is too big, and she subtracts anyway | The digit isn't 0, and dividing the leading digits overshoots it, though nobody guesses above 9. With a one-digit divisor, the next multiple is just 1 too big |
| Subtraction | The remainder isn't the difference | It needs borrowing |
| Remainders | The remainder is as big as the divisor, or bigger | The digit is 2 or more, and leaves at most a fifth of the divisor |

Products have a row so that a wrong one isn't taken for another slip. For 55 ÷ 23, a child who hands in 2, 47
and 12 is blamed for the product, and not for the subtraction. A 0 that's alone where the divisor fits leaves
the whole number over, so it's a slip in Remainders.

### Slips and the teacher's list

6. At one step, her first wrong try of a kind is a slip, her second of that kind is free, and each later one is
   another slip, which becomes her latest. ✓ The same numbers as her last wrong try there aren't a new try. ✓
   Neither a reload nor an explanation restarts the count of tries.
7. A slip is *open* until it's cleared. A child is on the list for a difficulty exactly when she has two or more
   open slips of that kind, and she's under it once. ✓ So three different wrong tries of one kind at a step list
   her, whatever wrong tries come between them. ✓ The largest group comes first. ✓ Her latest slip is shown.
8. A *clean problem* contains a difficulty, and is finished with no slip of that kind. Each slip has her
   *practice* that difficulty afresh, until her third clean problem, which clears her slips. ✓ Easier problems count
   too. A 0 that the llama had to lead her to earns nothing for Zeros. ✓
9. *I've explained it* clears that group's slips of that kind, and their practice goes on. ✓
10. A step that's right never sets her back, and a new problem, level or assignment leaves her slips and her
    practice as they are. ✓

### Problems, levels and assignments

11. Her next problem is the teacher's exactly when the desk shows one to do. ✓ Otherwise, if she's practicing any
    difficulty, it has one of those, at the step of her latest slip or the nearest that her level has. ✓ She first
    practices the one with the most open slips, and then the one that needs the most clean problems. A child with
    nothing to mend meets the five difficulties in turn.
12. An assignment is three problems, of the size that the teacher picks, whatever the child's level. ✓ It replaces
    any earlier one, even of the same kind. ✓ The desk shows what's left, and finishing a problem of it takes one
    off. ✓ A new level changes nothing in it. ✓
13. A problem is *begun* once she has written a digit or had a step marked. It's never taken away by an assignment,
    by a level that she picks herself, or by a level that comes in a file. ✓ Nor is it one of a new assignment's
    three. ✓
14. When the teacher sets a level on the desk, a problem from a higher level gives way at once, unless a step of it
    has been accepted or the teacher gave it. ✓ It doesn't count as solved. ✓ No other problem that's begun is taken
    away. ✓ Whenever a new level replaces a problem, rule 11 gives the next.
15. A worksheet's problems all have the chosen difficulty, and are all different. ✓ There's at least one, and fewer
    than six only if thirty tries found no more. ✓ In every test it has six, and fits one page of A4 or letter
    paper.

### Putting a child back

16. After *I've explained it*, a note under the list names the explanation and its children, in the card's order,
    even when the list is empty. It's saved with the class, and lasts until the next explanation on this device. The
    page scrolls as far as it takes to show its heading, and for two seconds a tap where the button was does
    nothing.
17. *Put back* gives a child the slips that this explanation cleared, once, on top of any that she has made since. ✓
    It changes nothing else of hers, no other child, and nobody who isn't in the note. ✓ So straight after an
    explanation, it leaves her as she was before, except that an earlier one can no longer be undone. ✓
18. The note has just those of its children who are still here and have slips to get back, and it goes when there
    are none. ✓ Her own work leaves her those slips until the third clean problem since her last slip, which may be
    her first since the explanation. ✓
19. *Put back* doesn't ask first, and its spot isn't guarded as in rule 16. **On a phone, a second tap 0.6 s after
    the first can put back the next child.** That's known, and has been left as it is.

### The class

20. Two names are the same if they differ only in case, in the size of their gaps, or in invisible characters. An
    accent or another apostrophe makes another name, so "José" and "Jose" are two children, and so are "Ch’aska" and
    "Ch'aska". No screen renames a child or joins two.
21. The sample class's children are marked as made up, and a real child can't take their names.
22. No child is removed without a yes. ✓ After any other change, including a file or a new child, she's still there,
    with her name and no fewer problems solved, and isn't marked as made up if she was real. ✓
23. The class is saved in this browser, with a spare copy. Clearing the browser's data erases both, so a file is its
    only backup. **A class that can't be read comes back from the spare with no warning.** That's known, and has
    been left as it is. If neither can be read, the page says so and keeps the text, but no screen brings it back.

### Files

The class only travels by file, under *Devices*, so the list covers this device and the files brought in to it.

24. *Save to a file* downloads each real child, and no other. ✓ The clock only names the file. No file is saved
    while the device can't store the class, since its work could then count twice.
25. *Bring in a file* names who would join and whose record would change, or says "Nothing new". A child may be
    named with no difference to see, if her record only learns of something that changes nothing here. A file only
    comes in after a yes, and never beside the sample class. ✓ One that isn't a class, is cut short or holds work
    that breaks a rule is refused whole.
26. A file changes no layout or writing direction where there are children. ✓ A device with none takes the file's,
    though only once from a file that has no children either.
27. Children are matched by name, and keep this device's spelling, so two children with one name on two devices
    become one. One who's only here is untouched. One who's only in the file joins as she's there, even if she was
    removed here.
28. Two who are apart in a file are never matched with one child here. ✓ The first release let in look-alikes, such
    as "Ana María" with one space and with two. A spelling that the file and this device each have just once is one
    child, and the rest pair off in the order that they joined. If that's wrong, or a device lacks one of them, one
    child can be given the other's work, which may then count for both.

The rest are about a child who's in both.

29. **Her work adds up.** Each solved problem, own fix and slip in the two records counts once, and a difficulty
    that's met in either is met. ✓ That holds however files are passed around, and for work that an earlier release
    saved. A file that this device has saved or brought in changes nothing, unless a child was removed since, or
    rule 41 applies.
30. **A slip that's cleared here stays cleared.** ✓ An open one is cleared exactly when the file has it cleared for
    good, or by an explanation that this device hasn't heard of. ✓ Clearing covers only the slips that its device
    then knew of.
31. **Putting her back** gives her the same slips, so each still counts once. That explanation then clears nothing
    on a device that knows so, whichever file tells of it, but she stays off the list of a device that had already
    heard of it. Files leave the note where it is, and never bring one. She doesn't get back a slip that a file
    shows was also cleared elsewhere, so she may be left with too few to be listed.
32. **Her practice** of a difficulty, and its latest slip, follow the copy that has slips of that kind which the
    other lacks. ✓ If both have, she needs the larger number of clean problems, and the file's slip is her latest. ✓
    If neither has, she needs the smaller number. ✓
33. **She goes on from the file's** problem, level and assignment if it carried on from her last marked step here,
    or has marked steps where she has none. A *marked step* is one that she handed in, right or wrong, unless it
    repeats her last wrong try. Otherwise she goes on from this device's. So once she has worked on two devices
    between files, she keeps a problem on each, and one that she finishes on both counts as two, toward its
    assignment too.
34. **Assignments and changes of level travel,** including her own changes, but not the level that she joined at.
    The other copy's latest is due exactly when it's unfinished, new to the copy that she goes on from, and not
    known to be replaced. ✓ It's then applied as if it were made now, and never again. Of two that were made on
    devices that didn't know of each other's, the one that's carried first stands on both. If the two files cross,
    each device takes the other's, and neither assignment is over. Setting the level again settles it.
35. **Each problem of an assignment counts toward its three,** once, on whichever device she solves it. After a file
    with news, she has the smaller of what's left by both records and what the copy that she goes on from had, which
    is three for a new assignment. ✓
36. **An assignment is over** only once three are done, or once the teacher has given her another on a device that
    knew of it. A device that hears so neither shows nor gives any more of it. The problem of it that she's on gives
    way, unless it's begun. ✓ One that stays counts as solved when she finishes it.

### Earlier releases

An earlier release can still open after an update, from the browser's cache or in an old tab. That's called a
*visit*.

37. Whatever it saves, each child in the spare copy is still there afterward, with her name and no fewer problems
    solved. ✓ Today's page loses nothing that it had, and nothing counts twice. It gains the children who joined
    there and the problems that were solved there. Each child goes on from her problem there, with her slips,
    practice, own fixes, level and assignment, and the layout is kept too.
38. A removal in a release from before the spare copy is lost. The child comes back as she was before the visit,
    with any work that she did after joining again. A sample class comes back too, and one that was opened there
    isn't kept.
39. The first release has a class of its own, which lacks today's work, so only its new children and solved problems
    are kept. A problem that she finishes there gives way here, but one that she had already finished here counts as
    two.
40. Work can still be lost or count twice in three other cases. One is that a release from before files and one that
    has them open in a row, without today's page in between, and a file is saved or brought in in the one that has
    them. Another is that the device was too full to keep its spare up to date. The third is that an earlier release
    had dropped the device's records before the spare was first made.
41. A release from before *Put back* saves no note, and its explanations are for good. Today's note outlasts a visit
    to it, but a child leaves the note if that difficulty is explained to her again there. Its files pass every
    explanation on as final, so one of them, even from this device, takes her out of the note or off the list again.
    A file that it brought in can be news once more after the update. So update every device before you rely on *Put
    back* with files.
42. Some releases saved less than today's. A step that was left unfinished before tries were counted starts from her
    first try of each kind, and her last. A change of level that was saved before there were files doesn't travel,
    unless it was made during a visit. Where only the number of problems left was saved, and two copies' counts may
    be of the same problems, the larger stands, so the assignment neither gets longer nor ends early. Work that was
    wrongly left to do then goes with the next file from the device where she did it.

## Limits

- The desk has no lock, so anyone can press *I've explained it* or *Put back*.
- Two copies of the site on one host share a class, even in different folders.
- A full device says that a file came in and that it couldn't save, and a reload then loses the file's work.
- Every layout writes the product down, so none suits a class that subtracts in its head.
- On a plain host, a first visit is in English unless it opens index.es.html. The choice is then remembered. No
  native speaker has read the Spanish, and there's no Quechua or Aymara.

## For the programmer

    stet prove --thorough              # proves the claims
    stet test --thorough --scripts     # runs the tests, and test/carry_sixty.py on the built site
    slow/going_back.py                 # builds each earlier release from git, and goes back to it

The first two are the gate. The scripts need Python and Chromium, and the slow one takes about six minutes.

| Under site/ | What's there |
|-|-|
| src/rules/ | The rules, with no vars or views. pupil/, skill/ and classroom/ have the parts of those modules |
| src/rules/releases/ | Catching up after an earlier release. release.stet names each one, with its commit and what it saved |
| src/school.stet | Saving the class, and every change to it |
| src/practice/, teacher/, parts/ | The screens, and what they share |
| src/testing/ | The tests' helpers |
| fit.css | The sizes and queries that fit a child's screen to its window |
| catalogs/es.json | The Spanish |

### Where the claims are

| Rules | Claims | Only tested there |
|-|-|-|
| The promises | `Work.answer`, `Draft.attempt`, `Pupil.write`, `correcting_herself_is_free`, `rubbing_out_is_never_judged`, `build`, `Difficulty.is_in_step`, the claims on `Pupil` | Which figures land in the product's and the remainder's boxes, and the count of her own fixes |
| 3 | `Draft.apply` | That the Enter key goes by it |
| 5 | `Work.hand_in`, `mark` | |
| 6 to 10 | `Pupil.hand_in`, `a_stuck_child_is_heard`, `it_takes_three_clean_problems`, `Classroom.groups`, `Classroom.note_explanation` | |
| 11 to 15 | `Pupil.go_on`, `start`, `assign`, `change_level` and `set_level_as_teacher`, and `build_several` | Which assignment the problem in front of her is from |
| 17, 18 | `Classroom.put_back`, `Classroom.note`, `putting_back_undoes_it`, `Skill.after_slip`, `Skill.after_clean_problem` | |
| 22 | app.stet, `Classroom.enroll`, `gathering.bring_in` | That the child who's removed is the one who was asked about, and the two functions that write storage, `school.change` and `school.remove_from_first_release` |
| 24 to 28 | `class_file.save`, `gathering.bring_in`, `Classroom.namesakes`, app.stet | That a good file is accepted |
| 29 to 36 | `Pupil.merge`, `Skill.merged`, `Choices.merge`, `Ledger.merge`, `Pupil.shorten_assignment` | Working out what's left by both records |
| 37 | `caught_up` | That the spare is kept up to date, and that an earlier release's saving is noticed |

- The claims in app.stet rely on Stet's experimental model of a page. They judge a change from the class as
  `caught_up` leaves it, and don't cover the rest of a child's record, such as her slips.
- The claims about files are about one merge of two records, after which the same copy again changes nothing.
  `Pupil.sign` changes none of her counts, but it's only tested that it enters the right things, and keeps them
  apart from every other device's. school_week.tests compares three devices with a plain record, and
  going_back.tests does so for one device and its releases, which it stands in for by dropping fields.
- The table in rule 5 is written out as the spec functions `shows`, `is_blamed` and `contains`, and only a reader can
  check those against its words. As a second reading, a test tries the last column on all 49,490 steps that there
  are, and school_day.tests compares the counts with a plain diary.
- Apart from building problems, nothing is proved free of panics, and a proof says nothing about a call that ends in
  one.
- A saved class or a file is checked against its types' claims each time that it's read, so the promises hold for its
  children too. A file is also refused if its counts don't add up, if a slip isn't one, if its explanations don't
  agree with what's cleared, if an assignment or a practice is longer than three problems, or if a count is over 2³¹.

### How the class is saved and merged

The class is in Stet's `:unsent` area, and so is the spare, under a key that no release before it reads. Those
releases drop the fields that they don't know, including `is_whole`, and `caught_up` then adds what they did to the
spare. saved_form.tests holds classes and files to the bytes that 6223e22 wrote.

The first release's class, in `:local`, is carried over at the first change, and stays there for that release. The
page starts again from it if neither newer copy can be read, and its work then counts twice with any file's.

Each count that travels is a `Tally`, with a share for each copy of the child that added to it. When a file is saved
or brought in, the device *signs* what has happened since the last one, which adds it to its own copy's shares. A
merge keeps the larger of each share. An earlier release's work is just work that hasn't been signed yet. Signing
also enters each problem of an assignment in her `Ledger`, and each explanation in her `Clearings`.
skill/signing.stet says how a skill's counts and tallies agree.

### Stet's parts

The page uses Stet's look, data table, dialogs, tabs, MultiSelect, file button, avatars and icons. It leaves out the
rest of uploads, since nothing is sent and files come one at a time; widgets/shortcuts, since its keys write figures
in a box and need no palette or help sheet; widgets/toasts, since each result shows in place and stays there, as the
note has to through a reload; and extra/undo, which takes back a whole value, where *Put back* takes back one child's
part and keeps her later work.

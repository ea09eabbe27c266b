# Long Division Step Coach

A long division drill for a one-room school, in English and Spanish. It marks each written step,
builds the next problem backward around whatever the child stumbled on, and tells the teacher who
needs which explanation. It runs in the browser, with no server. It's written in Stet, whose pages
are experimental, and has only been tried in Chromium.

**A child** taps or adds her name. For each step she writes a quotient digit, a product and a
remainder, with the keypad or the keyboard, and changes them as often as she likes. The step is
marked when she brings down the next digit.

**The teacher** opens *Teacher*. It lists the children under each explanation that they need, with
each one's latest slip. After *I've explained it*, she can put back a child who missed it. There she can
also build problems with a difficulty at a chosen step, give them out or print them, set levels, and pick
the class's layout. An empty desk offers a sample class. Under *Devices*, she saves the class to a file,
and brings in the files of other devices.

    stet run --watch    # serves it at http://127.0.0.1:8080
    stet prove          # proves the claims
    stet test           # runs the tests
    stet release        # writes the site to site/dist, for any folder of a static host

## Limits

- **The class only travels by file.** It's saved in the browser, so the teacher's list covers this device
  and the files that she has brought in. Clearing the browser's data erases it, and a file is its only
  backup. If neither the class nor its spare copy can be read, its text is kept, but no screen brings it back.
- **A file can't tell namesakes apart.** Two children with one name, on two devices, become one.
- **Look-alike names can be paired wrongly.** An early release let in names such as "Ana María" with one space and
  with two. Where their spelling doesn't say who is who, they pair off in the order that they joined. If that's
  wrong, or a device lacks one of them, one child can be given the other's work, which may then count for both.
- **A file can't remove anyone.** A child who was removed here joins again from a file that has her.
- **An accent or another apostrophe makes another name.** "José" and "Jose" stay two children, and so do
  "Ch’aska" and "Ch'aska". No screen renames a child or joins two.
- **Crossed files can swap two levels.** If two devices set different levels for a child, and each brings in
  a file that the other had already saved, each takes the other's. Setting it again settles it.
- **Two copies of the site on one host share a class,** even in different folders.
- **A full device loses a file that's brought in.** It says that the file came in and that it couldn't save, and
  a reload loses it. Nor can it save a file.
- **An earlier release can still open after an update,** from the browser's cache or in an old tab. "Going back
  to an earlier release", below, says what's lost then.
- **The desk has no lock.** It only asks before it removes a child. Anyone can press *I've explained it*
  or *Put back*.
- **A child who's put back stays off the list of a device that has already heard of the explanation,**
  since a file never reopens a slip that's cleared there.
- **Every device should be updated before *Put back* is relied on with files.** An earlier release passes an
  explanation on as final, so its file, even one that it saved on this device, takes her out of the note, or off the
  list again. It also drops what a file says about explanations, so that file can be news once more after the update.
- **Every layout writes the product down,** so none suits a class that subtracts in its head.
- **A school that wants Spanish first opens the Spanish page,** index.es.html. On a plain host, any other
  first visit is in English. The choice is then remembered. No native speaker has read the Spanish, and
  there's no Quechua or Aymara.

## The rules, and what's proved

Each rule is proved, apart from what it calls only tested. The names in brackets say where its claims are.
"Where the proofs stop", below, has the gaps that they share. A *clean problem* contains a difficulty, and is
finished with no slip of that kind.

1. **Every finished problem checks out.** The divisor, times the quotient that the child wrote, plus
   her last remainder, is the dividend, and that remainder is smaller than the divisor
   (`Work.answer`). A step is accepted exactly when it's right (`Work.hand_in`).
2. **A trial digit that she corrects herself is never an error, or a try.** Only what stands in the boxes
   is marked (`Draft.attempt`), and writing changes no skill and no count of tries (`Pupil.write`). A step
   that ends up right adds no slip (`correcting_herself_is_free`) and never sets her back
   (`Pupil.hand_in`). Two children who hand in the same get the same tries, slips, standings and credit,
   whatever they've rubbed out (`rubbing_out_is_never_judged`). Which figures land in the product's and
   the remainder's boxes as she types, and the count of her own fixes, are only tested.
3. **Each targeted problem contains its difficulty,** at the chosen step and at its level's size
   (`build`, and the claims on `Pupil`). "Contains" is the last column of the table below
   (`Difficulty.is_in_step`). `build` always ends with a problem, for every target. A worksheet's
   problems all meet their target and are all different (`build_several`). There's at least one, and
   fewer than six only if thirty tries found no more. That they do find six is only tested.
4. **A step is blamed for the first row of the table that fits,** and for nothing if none does
   (`mark`). She's never blamed for a part that she got right, and a missed 0 is blamed on nothing else.
5. **The teacher's counts are exact.** Each new wrong try adds one slip, except her second of that kind at
   that step (`Pupil.hand_in`). Three different wrong tries of one kind at a step put her on the list,
   whatever wrong tries come between them (`a_stuck_child_is_heard`). That a reload keeps her tries is
   only tested. Slips are cleared by the third clean problem after the last slip, and no sooner
   (`it_takes_three_clean_problems`), or by an explanation of that kind to her group
   (`Classroom.note_explanation`), until she's put back (rule 12). A 0 that the coach had to lead her to
   earns nothing for Zeros. A new problem, level or assignment changes no count. A child is on the short
   list for a difficulty exactly when she has two or more open slips of that kind. She's under it once,
   nobody else is, and the largest group comes first (`Classroom.groups`).
6. **Her next problem** is the teacher's if one is waiting. Otherwise, while she's practicing any
   difficulty, it's built around her latest slip at one of those (`Pupil.go_on`). Practice that a
   new level replaces is built around her slip too (`Pupil.start`). An assignment is three problems
   (`Pupil.assign`). Neither it, nor a level that she picks or a file brings, takes away a problem that's begun.
   A level that's set on the desk leaves her on no problem from a higher level, unless a step of it was accepted
   or the teacher gave it. It takes away no other that's begun, and changes none of her counts
   (`Pupil.place_at`). Only tested: which of several difficulties comes first, and the turns of a child with
   nothing to mend.
7. **No child is removed without a yes** in a dialog. After any other change from any screen, she's still
   there, with her name and no fewer problems solved, and isn't marked as made up if she was real (the claims
   in app.stet). A new child takes nobody's place (`Classroom.enroll`). This rule doesn't cover the rest of her
   record, such as her slips, and it judges a change from the class as rule 13 leaves it. Only tested: that the
   child who's removed is the one who was asked about, and the only two functions that can write storage,
   `school.change` and `school.remove_from_earlier`.
8. **A step isn't ready for Enter to hand in straight after its quotient digit,** and a 0 that's alone is
   only ready after one Enter (`Draft.apply`). That the Enter key goes by this, and what the llama says, are
   only tested.
9. **A file removes and renames no child,** lowers no count of solved problems, changes no layout where there
   are children, and never comes in beside the sample class (`gathering.bring_in`). It only comes in after a
   yes (app.stet). A saved file has each real child, and no other (`save`). Rules 1 and 3 hold for a file's
   children too, and no two of them are matched with one child here (`Classroom.namesakes`). Only tested: that a
   good file is accepted, that each of its children joins or is merged with the right child, and who the
   question names.
10. **When two copies of a child are merged, each solved problem, own fix and slip in their records counts
    once** (`Pupil.merge`, `Skill.merged`). No slip that's cleared here is reopened. An open one is cleared
    exactly when the file has it cleared for good, or by an explanation that this device hasn't heard of. Her
    practice and latest slip go as "Several devices" says. The copy that she goes on from keeps a problem that's
    begun, and merging the same copy again at once changes nothing. An assignment or a level is due to be
    applied exactly when it's unfinished, new to that copy and not known to be replaced (`Choices.merge`).
    Only tested: which copy she goes on from, that what's due is applied, and that an old file still changes
    nothing after further work.
11. **The desk shows what's left of her assignment, and she's given just that.** A new one shows three
    (`Pupil.assign`), finishing a problem of it takes one off (`Pupil.hand_in`), and a new level changes
    nothing. Her next problem is the teacher's exactly when the desk shows one to do (`Pupil.go_on`). A merge
    keeps each problem of it once (`Ledger.merge`). If the merge brings news, she has the smaller of what's left
    by both records and what the copy that she goes on from had, which is three for a new assignment
    (`Pupil.merge`). If that ends it, its problem only stays if it's begun (`Pupil.shorten_assignment`). Only
    tested: working out what's left by both records, and which assignment the problem in front of her is from.
12. **Putting a child back straight after an explanation leaves her as she was before it,** except that an
    earlier explanation can no longer be undone (`putting_back_undoes_it`). At any time, it adds what she has
    to get back to her open slips, once, and leaves her latest slip, her practice and her problem. It changes
    no other child and none of her other difficulties, and nothing at all for a child who isn't in the note
    (`Classroom.put_back`). The note has just those on the latest card who are still here and have slips to get
    back (`Classroom.note`). Her own work leaves her those to get back until the third clean problem since her
    last slip, which may be her first since the explanation (`Skill.after_slip`, `Skill.after_clean_problem`).
    Only tested: the note's order, that it lasts until the next explanation, what a file leaves her to get back,
    and how putting her back travels to other devices.
13. **Whatever an earlier release saves, each child in the spare copy is still there,** with her name and no fewer
    problems solved (`caught_up`). Only tested: that the spare is kept up to date, that an earlier release's
    saving is noticed, that nothing counts twice, that the note stays, and that the children and the work from that
    visit are added. going_back.tests compares a device with a plain record, over generated terms. It stands in for
    an earlier release by dropping fields.

**Where the proofs stop.**

- **Screens.** Nothing proves that a screen passes the rules the right child or target, or shows their answers
  truly. That's only tested, as are the layouts, names, saving and work in two tabs. The claims in app.stet
  rely on Stet's experimental model of a page.
- **Files.** Rules 10 and 11 are about one merge of two records. Entering a device's work in those records
  changes none of her counts (`Pupil.sign`), but it's only tested that the right things are entered, and kept
  apart from every other device's. So "however files are passed around", under "Several devices", is only
  tested. school_week.tests compares one child on three devices with a plain record, over generated weeks.
- **The table.** It's written out as the spec functions `shows`, `is_blamed` and `contains`, and only a reader
  can check those against its words. As a second reading, a test tries the last column on all 49,490 steps
  that there are, and school_day.tests compares the counts with a plain diary over generated days.
- **Panics.** Apart from building problems, nothing is proved free of panics, and a proof says nothing about a
  call that ends in one.

**Checked at run time.** A saved class is checked against its types' claims when it's read, and the page
reports one that breaks them. So is a file. It's also refused if its counts don't add up, if a slip isn't
one, if its explanations don't agree with what's cleared, if an assignment or a practice is longer than three
problems, or if a count is over 2³¹, which leaves room to go on counting.

Opening without a network (which needs HTTPS and an earlier visit) and keeping the class when the browser
is killed were only tried by hand. A test measures each worksheet against A4 and letter paper, and others
that the keys stay put, on upright and sideways screens. test/carry_sixty.py carries sixty children on the built
site and puts one back, and needs Python. slow/going_back.py, which the gate doesn't run, builds six earlier
releases from git, and has the browser's cache go back to each.

## How it decides

A step is blamed for the first of these that fits. The brief names four, and wrong products are a
fifth, so that they aren't taken for one of the others.

| Difficulty | The slip | A step contains it when |
|-|-|-|
| Zeros | Where a 0 belongs, she brings down with no digit, or hands in any other digit, even 1 for 22 ÷ 23 | The divisor doesn't fit |
| Products | The product isn't her digit times the divisor | The digit and the divisor's units are both 6 or more |
| Trial guesses | Her product is too big, and she subtracts anyway | The digit isn't 0, and dividing the leading digits overshoots it, though nobody guesses above 9. With a one-digit divisor, the next multiple is just 1 too big |
| Subtraction | The remainder isn't the difference | It needs borrowing |
| Remainders | The remainder is as big as the divisor, or bigger | The digit is 2 or more, and leaves at most a fifth of the divisor |

- A step with two slips counts only for the first. For 55 ÷ 23, a child who hands in 2, 47 and 12 is blamed
  for the product, and not for the subtraction.
- A half-written step isn't marked. Changing a digit or a product clears what followed from it.
- At the remainder's box, the llama has the child compare the two numbers, and subtract only if the product
  isn't the bigger. Until a step is handed in, her words don't depend on whether it's right.
- A 0 can be written alone, or with its product and remainder.
- An Enter straight after a quotient digit goes to the product's box, and never hands in. A second Enter
  hands in a 0 that's still alone, and the llama says so. *Bring down* and *Finish* hand it in at once.
- A 0 that's alone where the divisor fits leaves the whole number over, so it's a slip in Remainders.
- No tap on the keypad moves a key. On a short phone, the sheet shrinks to leave room for them, and a box's
  edge stays clear of its figures. On a sideways screen of 640 × 360 or more, every key, her box and the llama's
  words are in sight together. On a screen that's too small, she scrolls between them, and only typing on a
  keyboard brings her box into sight.
- At one step, her first wrong try of a kind is a slip, her second of that kind is free, and each one from
  the third on is another slip, which becomes her latest. The same numbers as her last wrong try at that
  step aren't a new try. An explanation doesn't restart the count of tries.
- After a slip, her problems have that difficulty at that step, or at the nearest that her level has. Her
  slips are cleared once she has done three problems that contain it without another.
- Of several difficulties, she first practices the one with the most open slips, and then the one that
  needs the most clean problems.
- *I've explained it* clears the group's slips, and their practice goes on.
- The teacher's three problems come before the coach's own, and replace any that she gave earlier, even of
  the same kind. They don't take away a problem that's begun, which isn't one of the three.
- When the teacher sets a child's level on the desk, a problem from a higher level gives way at once to her next
  problem, unless a step of it has been accepted or the teacher gave it. It doesn't count as solved, and her slips
  in it still count. On a device that only hears of that level by file, a problem that's begun stays.
- The teacher's problems are the size that she picks, whatever a child's level. A child may change her own
  level, and easier problems clear her slips too.
- A child with nothing to mend meets the five difficulties in turn.
- Two names are the same if they differ only in case, in the size of their gaps, or in invisible
  characters. The sample class's children are marked as made up, and a real child can't take their names.

## Putting a child back

After *I've explained it*, a note under the list names the explanation and its children, in the card's
order, even when the list is empty. It's for the latest explanation on this device. It's saved with the
class, and the next explanation replaces it. A class that an earlier release saved opens with no note.

- The page scrolls to the note, as far as it takes to show its heading. For two seconds, a tap where the button
  was does nothing, whatever has come there.
- *Put back* doesn't ask first. It gives a child the slips that this explanation cleared, on top of any that
  she has made since. Her latest slip, her practice and her problem stay as they are.
- Straight after an explanation, that leaves her as she was before it. It changes no other child, and none
  of her other difficulties.
- She leaves the note once she has nothing to get back, and the note goes when nobody is left in it. That's
  when she's put back or removed, or has done the three clean problems that would have cleared those slips
  anyway.
- Saving a file or bringing one in keeps the note, and no file brings a note. But she doesn't get back a
  slip that a file shows was also cleared on another device, by an explanation or by practice there. If that
  leaves her just one open slip, putting her back doesn't list her.
- The slips that she gets back are the same slips, so each still counts once. An explanation that she was
  put back from clears nothing on a device that knows so, whichever file tells of it. Where a file has
  already cleared them, they stay cleared.

## Several devices

*Save to a file* downloads the class, without the sample class's children. *Bring in a file* names who
would join and whose record would change, and waits for a yes, or says "Nothing new". The clock only names
the file. Nothing can be brought in while the sample class is there. A file that isn't a class, is cut
short or holds work that breaks a rule is refused whole.

Children are matched by the rule for names, and keep this device's spelling. Two who are apart in a file
stay apart. Among look-alikes, a spelling that the file and this device each have just once is one child, and
the rest pair off in the order that they joined. One who's only in the file joins as she's there, and one
who's only here is untouched. The layout and the writing direction are the file's only if this device has no
children. For a child who's in both:

- **Her work adds up.** Solved problems, own fixes and slips from both count, and what the two share counts
  once. So does work that an earlier release saved. A difficulty that's met in either is met.
- **A slip that's cleared here stays cleared,** and one that's cleared in the file is cleared here, unless
  she was put back from that explanation. Clearing covers only the slips that the device then knew of.
- **Her practice** of a difficulty, and its latest slip, follow the copy that has slips of that kind which
  the other lacks. If both have, she needs the larger number of clean problems, and the file's slip is her
  latest. If neither has, she needs the smaller number.
- **She goes on from the file's problem,** level and assignment if it carried on from her last marked step
  here, or has marked steps where she has none. Otherwise she keeps this device's, so working on two
  devices between files leaves her a problem on each.
- **The teacher's choices travel.** If the other copy has an unfinished assignment or a change of level that
  hers has never had, it's applied as if made now, though an assignment comes with just what's left of it.
  No device applies one twice, or one that it knows was replaced.
- **Each problem of an assignment counts toward its three,** on whichever device she solves it. Every device
  that hears of it shows what's left, and gives her only that many, whichever problem she goes on from.
- **An assignment is over** once three are done, or once the teacher has given her another on a device that
  knew of it. A device that hears so shows none of it to do. A problem of it that's begun stays, and counts
  as solved when she finishes it. One that isn't begun gives way to her next problem. Giving the same kind
  again is a new assignment, of three.

However files are passed around, each solved problem and each slip counts once, and a file that this device
has saved or brought in changes nothing, unless a child was removed since, or an earlier release saved it after
an explanation. A file never removes a child,
loses a solved problem, reopens a slip that's cleared here, or clears one that nobody cleared. Each problem
counts toward its assignment once, and no assignment ends early unless it was replaced. Once every device has
heard from all the others, none shows or gives a problem of an assignment that's over, except one that's begun.

- A marked step is one that she handed in, right or wrong, unless it repeats her last wrong try. A file that
  has only further writing, or a next problem that she hasn't had marked, hasn't carried on.
- Once she has a problem on each of two devices, she keeps one on each, and her counts still add up. A
  problem that was carried half done and then finished on both counts as two, toward its assignment too.
- If two assignments were given on devices that didn't know of each other's, the one that's applied replaces
  the other on that copy, and the other doesn't come back afterward. So the one that's carried first stands on
  both. If the two files cross, each device has the other's, and neither assignment is over.
- An earlier release only saved how many problems were left. Where two copies' counts may be of the same
  problems, the larger stands, so such an assignment neither gets longer nor ends early. What that release
  wrongly left to do goes with the next file that's saved on the device where she did the work.
- A child's own change of level travels as the teacher's does. The level that she joined at doesn't, and nor
  does a change that an earlier release saved.
- A record also changes when it only learns of a choice that's over, of work on an assignment that it doesn't
  have, or of an explanation or a putting back that changes no count here. So a child may be named with no
  difference to see.
- A file with no children carries the layout to a device with none, once.
- No file is saved while the device can't store the class, since its work could then count twice.

## Going back to an earlier release

When today's page is back after an earlier release, it has lost nothing that it had, and nothing counts twice. It
also has the children who joined there and the problems that were solved there. Each child goes on from her problem
there, with her slips, practice, own fixes, level and assignment, and the layout is kept too. These are lost:

- **A removal.** A child who was removed there comes back as she was before the visit, and so does the sample
  class. If she joined again, that work is added. A sample class that was opened there isn't kept.
- **The note of an explanation there,** in a release before *Put back*. Its slips stay cleared, for good. Today's
  note stays, but a child leaves it if that difficulty was explained to her again, or if she has done her three
  clean problems.
- **All but new children and solved problems, in a release from before the class was saved in `:unsent`**
  (2e24265 and older). That has a class of its own, which lacks today's work. A problem that she finishes there
  gives way here, but one that she had already finished here counts as two.

There are three exceptions, where work can still count twice or be lost:

- A release from before files and one that has them open in a row, without today's page in between, and a file is
  saved or brought in on the one that has them.
- The device was too full to keep its spare copy up to date.
- An earlier release had already dropped the device's records before today's page first opened there.

## The code

In site/src, rules/ has no vars or views, school.stet saves the class, practice/ and teacher/ are the
screens, and parts/ is what they share. site/catalogs/es.json has the Spanish.

The class is saved in Stet's `:unsent` area, where earlier releases look too, and again as a spare copy, where
they don't. They drop the fields that they don't know, including `is_whole`, and rules/going_back.stet then adds
what they did to the spare. A release that adds a saved field needs a mark and a spare of its own, since this one
keeps `is_whole`. The spare also stands in for a class that can't be read.

A class that the first release left in `:local` is carried over at the first change, and stays there for that
release. The page starts again from it if neither newer copy can be read, and its work then counts twice with any
file's. Earlier releases didn't count tries, so
a step that they left unfinished starts from those that they kept: her first of each kind, and her last.

Each count that travels is a `Tally`, with a share for each copy of the child that added to it. When a file
is saved or brought in, the device *signs* what has happened since the last one, which adds it to its own
copy's shares. A merge keeps the larger of each share. An earlier release's work is just work that hasn't
been signed yet.

Signing also enters each problem of an assignment in her `Ledger`, which a merge adds to. What an earlier
release had already signed has no entries, and is kept as a `Floor`. An assignment leaves the ledger once it's
replaced.

An explanation keeps the count that it cleared, so putting her back before it's signed leaves nothing to
sign. Signing enters it in her `Clearings`, apart from the slips that are cleared for good. Putting her back
then replaces that entry with an empty one of a higher number, and a merge keeps the higher.

The page uses Stet's look, data table, dialogs, tabs, MultiSelect, file button, avatars and icons. It leaves
out the rest of uploads, since nothing is sent and files come one at a time; widgets/shortcuts, since its
keys write figures in a box and need no palette or help sheet; widgets/toasts, since each result shows in
place and stays there, as the note has to through a reload; and extra/undo, which takes back a whole value,
where *Put back* takes back one child's part and keeps her later work.

# Reviews

## 2027-01-09, of ecded42

Two bugs, both in opening a link with marks. Squares are (row, column), from 1. "The link" is the one from the ticket's first case:

    ?box=tissues&number=1&marks=40000000000000000c000000000000007b321962

### Bugs

**1. The page promises that Undo can bring your marks back, and a move in another tab loses them for good.**

- Input: in tab A, open Tissue box No. 1 and paint Mango at (2, 4), (3, 4) and (4, 4). Open the link in a new tab B, as a click in a chat would, and press "Use the link's". Go back to A, which now shows the link's marks, and tap (1, 3). Reload neither tab, and keep both on this box.
- Right answer: Undo can still bring the three Mango squares back. The question that the player agreed to said "Undo can bring yours back, until you reload or leave it", and README.md says that taking a link's marks is one step to undo. Neither warns of any other way to lose that step.
- What it did: Undo in A was disabled as soon as the link was accepted, and after the tap it took back only the tap. Undo in B was then disabled too. The three squares were gone from both tabs and from the save, and the page said nothing.

**2. On a small phone that's on its side, what the page says of a link is off the screen, and the first move removes it.**

- Input: in a new browser with a 667×375 window, which is README.md's phone turned sideways, open the link without its last character. Then tap (2, 4). Do the same with the whole link.
- Right answer: the player sees "The link's marks couldn't be read.", or "These marks came from a link.", as rule 25 and the ticket require. They do at 375×667, 740×360 and 844×390.
- What it did: the words were 375 to 395 pixels down, wholly below the window, and the page didn't scroll. The damaged link looked just like a plain, blank box. After the tap, the words were gone from the page. It was the same at 640×360 and 568×320. At 667×375, "They fit!" is out of view in the same place.

### For the owner to decide

These are gaps that README.md or a test names, or close kin of one. Each was seen.

- **One changed letter can cost every old tick.** With `"solved"` changed to `"solvxd"` in a first-release save, all three ticks went, though each entry was whole. The page did warn. A test allows this, but rules 6 and 7 don't mention it.
- **Damage to a field's name in a game's record loses marks without a word.** README.md says so of `"trial"`. It's also so of `"cat"` and `"crossed"`: that square opened bare, with no warning.
- **A tab with the release from before trials drops an open trial** when it plays that box. Neither tab says so.
- **A link that's cut before the end of "marks" gives no warning.** One that's cut inside its number opens another box, such as No. 12 for No. 123.
- **An old save with 60,000 ticks leaves no room for new moves,** and the page says so. One with 50,000 opened in 4 seconds, and saved.

### What was tried, and held

All of this was in the built site, in Chromium.

- Some 1,200 random moves in eight boxes, covering all four sizes, against a model written for this review. It compared the save, each cell of the table, the win, each dead end's words, whether a hint reported a mistake, and each copied link. A separate search found just one solution to each box.
- All 695 hints of Crates 1 to 20 at 375×667. They solved each crate, and the squares, the lit entries and the note were always in view together.
- Links with trailing punctuation, bad escapes, extra parameters, a fragment, 20,000 extra characters, and the same link pasted twice. A link in capital hex digits is read, with the right marks.
- Links over the opener's own work, with shortcut keys or Forward pressed during the question, after a crash, and with storage refused.
- Back to a cached page after later play, a killed browser with two tabs, a release outside the box, a finger held while the box changes, and a double click on "Let me try it". The named loss of a move just before a tab closes and the browser dies didn't show in two tries.

No real phone, screen reader or other browser was tried.

### What's called proved

README.md said that if there's a dead end, one is found. Two slips, each made in a scratch copy, left all 145 claims proved: never reporting a cat that's cut off in the first four squares, and ignoring the player's crosses. So that part is only tested, and README.md now says so. The committed code agreed with the model on every dead end.

## 2027-01-09, second review, of ecd3136

One new bug. This review looked where the one above didn't, and that one's two bugs are still open.

### Bug

**On a small screen, or with large text, one tap with Suppose can wipe the whole box.**

- Input: on a touch screen with a 320×454 window, open Crate No. 7 and take nine hints by "Do it for me", which leaves marks in 19 squares. Choose Tofu and Suppose, scroll to the top, and tap the middle of (5, 1) once.
- Right answer: a trial that supposes Tofu at (5, 1), with all the earlier marks still there, and Paint as the tool. That's rules 14 and 15.
- What it did: the page jumped 308 pixels, and the same tap also pressed Start over. The box and its save were blank, no trial was open, and the note gave a newcomer's instructions. Undo brings the marks back, but nothing says that it's needed, and after a reload they were gone for good. It happened all 15 times, with taps of 30 to 400 ms.
- It also wiped the box at 320×480, by (6, 1). With the browser's font size raised from 16, it did so at 375×553 with 20, by (5, 2), and at 375×667 with 24, by (3, 4).
- Other squares press other buttons. At 320×454, (4, 2) started the trial but left Rule out as the tool. On a 768×1024 tablet, a tap near the left of (6, 1) supposed Tofu and then chose Mango. At 375×667 with the usual font, no square's middle pressed anything.

### For the owner to decide

Each of these was seen.

- **After a crash, a slow database can cost the moves that rule 5 protects.** With its first answer held back five seconds by a script, the box opened without its last two moves, and with no warning. Waiting brought them back, but one tap first lost them for good. README.md says only that rule 5 needs the database.
- **Away from 375×667, a hint or a trial can be partly out of view.** At 844×390, a hint's words, a trial's words and buttons, and the reason that Suppose was refused are all below the window, and the page doesn't scroll. At 360×560, the tenth hint of Crate No. 7 scrolls its own marked square off the top.
- **A plain link with a full stop or a bracket after it opens another box, without a word.** `?box=crate&number=7.` gave a new browser Tissue box No. 1.
- **Undo keeps only 1,000 steps,** which nothing mentions. So 1,000 taps after "Use the link's", it could no longer bring the player's own marks back.

### What was tried, and held

- Some 104,000 hints in Crates 40000 to 40499, from a blank box and with right marks added at random between hints, in a scratch test. All passed the tests' checks of words and remarks, and led to the answer. No what-if ringed a cross in a painted square or its own. The longest, at seven lines, fitted 375×667.
- The rest was in the built site, in Chromium. Some 25,000 random mouse events, keys and buttons, which overlapped strokes, hints, trials and changes of box, caused no error and never stopped the drawing.
- Three killed browsers in a row, going offline after the page had loaded, and 60 quick presses of "Next number" among crates. Memory stayed level for 45 seconds in a solved crate.
- Two fingers at once, and turning the phone or opening How to play with a finger down.
- Shortcuts behind How to play, with Caps Lock, and after the button with the focus had gone. Dark mode and forced colors.

Touch was emulated, and the sizes depend on this machine's fonts. No real phone, screen reader or other browser was tried. As the issue asked, what README.md calls proved wasn't checked again.

# Reviews

## 2027-01-09: after rooms upstairs (8d29168)

One bug was found. The cases below were seen in the built page, in Chromium. The counts over
thousands of halls come from calling the rules directly.

### Bug: automatic painting sends a student with access needs upstairs, when all fit without that

**Input.** An unlocked exam with the usual neighbors.

- Three blank rooms, each of 6 rows of 3 two-seat benches, with doors at the front left. Rooms 2 and
  3 are upstairs.
- Class 9 (9A01–9A36), Class 10 (10A01–10A18) and Class 11 (11A01–11A18), which is 72 students for
  108 seats. Only 10A04 has access needs.
- At one sitting Classes 9 and 10 share a paper, and at another Classes 9 and 11 do.
- Choose **Repaint all rooms for me**, or **Paint the missing seats**.

**Right answer.** All 72 are seated, with 10A04 in Room 1. The ticket says "Automatic painting sets
their seats aside downstairs". README.md excuses it only where that would unseat someone, or (as it
read at this commit) in a nearly full hall with many shared papers. Here a third of the seats are
empty, and nobody need be unseated: checker Room 1 with Classes 10 and 11, and Rooms 2 and 3 with
Class 9 alone, and the page seats all 72 with no clash, and 10A04 in Room 1's A1.

**What it did.** It gave Room 1 to Class 9, put 10A04 upstairs in Room 3's A1, and said "Everyone
has a seat." The panel does point 10A04 out. Repaint gives that same result when it starts from the
good painting above, so it undoes the teacher's own fix.

It's rare. With the usual neighbors and one room downstairs, 39 of 30,000 made-up halls had everyone
seated and someone with access needs upstairs. In each, one class shared papers with two others.
Not all of those were checked for a better painting.

### For the owner to decide

1. **A tab that still has the previous page open erases Upstairs.** Tick it for Room 1 in the
   ticket's exam, and then change anything in the old tab. In the new tab the box is off, 9A03 is
   back in Room 1, and nothing is said. README.md names this.
2. **A class list can lose someone's access needs.** `7 Asha Y`, `7, हाँ` and `9B01, wheelchair` are
   accepted as names. The only sign is the form's "Nobody on this list has access needs", and the
   student is then never seated downstairs on purpose, or pointed out.
3. **A class list can enroll students who don't exist.** A heading line of `9B` or `10th Standard`
   becomes the student 9B or 10TH, and `1, 901` becomes two. The form shows them before enrolling.
4. **The lock outranks "downstairs first".** Enroll a student with access needs in a locked seating
   whose only free seat is upstairs, and they get it, while classmates stay downstairs. They're
   pointed out. The ticket's first must-hold has no such exception, though README.md does.
5. **Print doesn't warn that someone with access needs is upstairs,** as it does of the unseated. So
   the lists can be printed, and the seating locked, with the only warning on another screen.
6. **In a hall that's too small, Repaint can leave out a student with access needs.** With classes
   of 36, 36 and 12 in two downstairs rooms of 36, and such needs for 10A01–10A03 of the small
   class, 10A03 is unseated while 70 without them have seats. The panel says so.
7. **The export changes some roll numbers.** 10E01, 001 and 9/12 are written as `'10E01`, `'001` and
   `'9/12`, while 10D01 and 901 are left alone. That stops a spreadsheet from reading them as
   numbers or dates, but they no longer match the school's own lists.

### Tried, and found right

- 200 untidy exams with floors, clashes, broken seats and shared papers. Every seat, and both of the
  panel's lists about access needs, matched a separate model.
- Repaint on 64 exactly full halls with shared papers, each built from a known answer, seated
  everyone. In 4,000 made-up halls, ticking Upstairs never made it seat fewer.
- Upstairs with Move, Duplicate room, a new exam in these rooms and a saved copy. Replacing the exam
  and undoing that, opening a copy twice, a copy that's cut short, and Ctrl+Z in an open dialog.
- Impossible dates and spares, a student listed twice, a repeated paper name, and a phone's width.
- 4,995 students in five of the largest rooms, and 40 classes with shared papers in 48 rooms. No
  step that was timed took over 2 seconds.

## 2027-01-09: a second look, where the first didn't (6892754)

Three small bugs were found, and none loses saved work. The cases below were seen in the built
page, in Chromium. The counts over thousands of exams or moves come from calling the rules directly.
The program hasn't changed since the review above, so its bug and its questions still stand.

### Bug 1: Paint the missing seats can leave fewer students seated

**Input.** An unlocked exam with the usual neighbors, and doors at the front left.

- Classes 9A (9A01) and 10A (10A01–10A05) share a paper. Only 10A01 has access needs.
- Room 1 has one blank seat. Room 2 has 2 rows of 1 three-seat bench. Its row A is painted 10A, 9A,
  10A, and its row B has only B2 painted, with 10A. So it has clashes, and 3 of the 6 are seated.
- Choose **Paint the missing seats**.

**Right answer.** At least 3 are still seated, since the button is there to seat more. Repaint
refuses to leave fewer, and says so. There's room for 4: paint the blank seat with 9A.

**What it did.** It seated 2. 10A02 and 10A03 lost their seats, and 9A01 gained one. It said "No
place was found for 4 students", and not that it had unseated anyone. Undo puts them back.

It's rare. Of 20,000 small, untidy, unlocked exams, 3 ended with fewer seated. In 35 someone who had
a seat lost it, and in one of those they had access needs.

### Bug 2: an enrolled roll number is taken for a range if a name is beside it

**Input.** Enroll `1-20` with the section prefix `9-`. Add a paper, and type `9-13, Asha Rao` under
Named roll numbers. A tab or a space before the name does the same.

**Right answer.** 9-13 is named for the paper. README.md says that "any names beside them are
ignored", and that "One that's enrolled, such as `9-12`, is never taken for a range".

**What it did.** It refused the paper: "Among the roll numbers, put a range on a line with no name."
That doesn't say which line. `9-12` alone and `9-2, Tanvi` are both accepted.

### Bug 3: with Move, a click on the edge of a seat's mark goes to the seat on its left

**Input.** One row of 2 two-seat benches, with 8A01, 9A01 and 10A01, of three classes, in A1 to A3.
9A01 has access needs. Choose Move, and click the leftmost 2 pixels of the door mark or the access
mark on A2, without moving the mouse.

**Right answer.** 9A01 is picked up and nobody moves, as with a click anywhere else on that mark.

**What it did.** That one click swapped 9A01 with 8A01, and locked the seating. Likewise, with 10A01
in hand, a click there put them in A1 and not A2. In the example school such a click gives a refusal
about a move that wasn't asked for.

### For the owner to decide

1. **Repaint wastes three-seat benches, even with no shared paper.** Take two classes of 98, and
   four rooms of 6 rows of 3 three-seat benches (216 seats). Count only side by side, and not across
   an aisle. Repaint seats 192 of 196, and says "Add a room". The checkered brush on each whole room
   seats them all with no clash. With two classes of 108 it's 198 against 216. With the usual
   neighbors, two classes of 45 in two rooms of 5 such rows get 89 against 90. README.md allows a
   miss, but says that it's "mostly when nearly every class shares a paper".
2. **Print doesn't warn of a student who has no paper at any sitting.** Give a class its paper by
   named roll numbers, and leave one out. Seats says "All seated", and no copy is counted for them.
   Only Date sheet shows it, as a count that looks like a day off.
3. **Correcting one student's class can unseat many.** In the example school, change 9A02 to
   Class 10. They stay named for Sanskrit, so Classes 9 and 10 are kept apart, and 14 lose their
   seats. The form doesn't mention the paper, and while the seating is unlocked nothing is said.
4. **The message about several moves doesn't say who has no seat now.** With the seating locked,
   that change gives "Seats have changed for 9A02, 10A01–10A12, 10A21". All 14 are unseated, and
   10A21 has access needs. Only the panel on Seats says so.
5. **Exporting doesn't lock the seating,** as printing does. Export the example and remove 8A01, and
   44 of the file's lines are out of date, with no word that anyone moved.
6. **Two sittings with the same date and time count as separate.** Give English to Class 9 at one
   and to Class 10 at the other, and they sit side by side with no clash.
7. **A spreadsheet with roll numbers 9-01 to 9-40 and names can't be enrolled.** Its first 8 lines
   are read, and the other 32 are refused as ranges. The message doesn't suggest the section prefix.
8. **Escape closes a paper's form without asking,** and its typed roll numbers are lost. The form
   that enrolls students does ask.

### Tried, and found right

- Every move of every student in 300 untidy exams. In each of the 77,043 that were allowed, the
  student got the chosen seat, a swap was exact, and nobody else lost or changed a seat.
- 48 drags with a real mouse, at three window widths and in the widest room, covered just the right
  seats. A double click on Save saved once, and a click that closed a menu painted nothing.
- A tab that was frozen, or was left and returned to by Back, showed another tab's later work. A
  save that can't be read is reported, and is set aside before a change replaces it.
- Each of the example's sheets takes one page of a PDF. The door lists print whole with a dialog or
  a menu open, and are black on white in dark mode.
- Dates in three time zones, and years of 2 and 5 digits. Class lists with Hindi and Tamil names,
  quoted commas and blank rows, and files that aren't UTF-8. A name such as `=1+1` in the export.
- The table of students: paging, selecting, and removing the class that it's filtered by.
- Repaint on 33 schools of 12 to 42 sections that share papers, many in halls that are too small.
  The slowest took 3 seconds.

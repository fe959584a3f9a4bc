# Reviews

## 2027-01-09: after rooms upstairs (8d29168)

One bug was found. The cases below were seen in the built page, in Chromium. The counts over
thousands of halls come from calling the rules directly.

### Bug: automatic painting sends a student with access needs upstairs, when all fit without that

**Input.** An unlocked exam with the usual neighbors.

- Three blank rooms, each of 6 rows of 3 two-seat benches, with doors at the front left. Rooms 2 and
  3 are upstairs.
- Class 9 (9A01–9A36), Class 10 (10A01–10A18) and Class 11 (11A01–11A18), which is 72 students for
  108 seats. Only 10A04 has access needs.
- At one sitting Classes 9 and 10 share a paper, and at another Classes 9 and 11 do.
- Choose **Repaint all rooms for me**, or **Paint the missing seats**.

**Right answer.** All 72 are seated, with 10A04 in Room 1. The ticket says "Automatic painting sets
their seats aside downstairs". README.md excuses it only where that would unseat someone, or (as it
read at this commit) in a nearly full hall with many shared papers. Here a third of the seats are
empty, and nobody need be unseated: checker Room 1 with Classes 10 and 11, and Rooms 2 and 3 with
Class 9 alone, and the page seats all 72 with no clash, and 10A04 in Room 1's A1.

**What it did.** It gave Room 1 to Class 9, put 10A04 upstairs in Room 3's A1, and said "Everyone
has a seat." The panel does point 10A04 out. Repaint gives that same result when it starts from the
good painting above, so it undoes the teacher's own fix.

It's rare. With the usual neighbors and one room downstairs, 39 of 30,000 made-up halls had everyone
seated and someone with access needs upstairs. In each, one class shared papers with two others.
Not all of those were checked for a better painting.

### For the owner to decide

1. **A tab that still has the previous page open erases Upstairs.** Tick it for Room 1 in the
   ticket's exam, and then change anything in the old tab. In the new tab the box is off, 9A03 is
   back in Room 1, and nothing is said. README.md names this.
2. **A class list can lose someone's access needs.** `7 Asha Y`, `7, हाँ` and `9B01, wheelchair` are
   accepted as names. The only sign is the form's "Nobody on this list has access needs", and the
   student is then never seated downstairs on purpose, or pointed out.
3. **A class list can enroll students who don't exist.** A heading line of `9B` or `10th Standard`
   becomes the student 9B or 10TH, and `1, 901` becomes two. The form shows them before enrolling.
4. **The lock outranks "downstairs first".** Enroll a student with access needs in a locked seating
   whose only free seat is upstairs, and they get it, while classmates stay downstairs. They're
   pointed out. The ticket's first must-hold has no such exception, though README.md does.
5. **Print doesn't warn that someone with access needs is upstairs,** as it does of the unseated. So
   the lists can be printed, and the seating locked, with the only warning on another screen.
6. **In a hall that's too small, Repaint can leave out a student with access needs.** With classes
   of 36, 36 and 12 in two downstairs rooms of 36, and such needs for 10A01–10A03 of the small
   class, 10A03 is unseated while 70 without them have seats. The panel says so.
7. **The export changes some roll numbers.** 10E01, 001 and 9/12 are written as `'10E01`, `'001` and
   `'9/12`, while 10D01 and 901 are left alone. That stops a spreadsheet from reading them as
   numbers or dates, but they no longer match the school's own lists.

### Tried, and found right

- 200 untidy exams with floors, clashes, broken seats and shared papers. Every seat, and both of the
  panel's lists about access needs, matched a separate model.
- Repaint on 64 exactly full halls with shared papers, each built from a known answer, seated
  everyone. In 4,000 made-up halls, ticking Upstairs never made it seat fewer.
- Upstairs with Move, Duplicate room, a new exam in these rooms and a saved copy. Replacing the exam
  and undoing that, opening a copy twice, a copy that's cut short, and Ctrl+Z in an open dialog.
- Impossible dates and spares, a student listed twice, a repeated paper name, and a phone's width.
- 4,995 students in five of the largest rooms, and 40 classes with shared papers in 48 rooms. No
  step that was timed took over 2 seconds.

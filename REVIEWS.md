# Reviews

## January 8, 2027, at 3fd12aa

One bug was found, and it isn't fixed. The dates below are for a start on May 3, 2027, with the usual three checks.

### Bug: "Record passes" picks someone else when a whole name is typed

- **Input.** Ana Ruiz and Adriana Ruiz are on the list. Each needs a retake of a fitness test from November 3, 2026, and has passed the other checks. In "Record passes", choose Fitness test and January 5, 2027. Under "Who passed", type `Ana Ruiz`, press Enter, and then Record.
- **Right answer.** Ana gets the pass, since what was typed is her whole name and nobody else's. NOTES.md says that a test day finds a name by its spelling, and that no two candidates share one.
- **What it did.** Enter picked Adriana, and the page said "Recorded 1 pass." Adriana became Ready, and the chief could then appoint her. Ana still needed a retake. The highlighted option and the chip do say Adriana, but there's no warning, so someone who is typing from a results sheet can miss it.
- **Also seen.** `Eric Lee` picks Deric Lee, and `José Vega` picks Jose Vega. All three were in Chromium, on the built server.

### For the owner to decide

README.md or NOTES.md allows each of these. Each was tried, and could hurt someone.

1. **Someone who was withdrawn during a correction can be appointed on the wrong date.** Ben has a fitness pass from November 4, 2026, and withdraws. That day is corrected to November 2, which is too early to last. He's put back on the list, and his appointment is accepted. The correction's form says that it leaves him out, but nothing in his history tells the chief. The ticket says "everyone who has one". This is NOTES.md's open question.
2. **Importing the old file again undoes a correction.** After that same correction, the uncorrected file gives everyone on the list their November 4 pass back. They're ready again, and one was appointed. The preview lists it as an ordinary new pass. A department that keeps adding rows to one spreadsheet would meet this.
3. **A correction can take a call or a booking off Call-backs.** Correcting October 1, 2026 to October 2 cleared "Left a message", though the retake was still due. Correcting it to the day on which a booking was made cleared the booking, for a later start that the pass still didn't reach. The ticket asks for the effect of striking out and recording, but the form mentions neither.
4. **A correction onto another test day can't be undone in one step.** After October 1 was corrected to October 2, correcting it back also moved someone who really passed on October 2. The form does name them.
5. **A recruiter can take a seat away,** by withdrawing a recruit and putting them back. They're then waiting, and only the chief can give the seat again.
6. **"Edit date and seats" can send back more people than the chief read.** It named two. A correction then made that four, and Save went through at the first press. The names do follow the change, but only "Move the start" stops for it.

### Tried, with nothing found

- **The pages, in Chromium, by real keys and clicks:** correcting, calling, booking, canceling, appointing and enrolling on the start date, with passes that end that day and the day before. Also double clicks, reloads with a form half filled in, odd dates and page numbers in the address, and browsers in other time zones. In a scene, a page and a correction's form were left open overnight.
- **The built server:** a stranger and an observer asking for a correction or a preview, three corrections of one day at once, inviting an address that's in use, and a recruiter's address as ADMIN_EMAIL. It was killed and restarted with an import waiting to be saved, and with a correction's form open.
- **Files:** one cut short, one with its headings repeated, stray quotes and commas, old Mac line ends, invisible and accented names, and malformed dates. A few odd ones get as far as the preview, which shows how they were read: `1/2/20` cut from `1/2/2027` is in 2020, and a repeated `Name,Phone` row is a candidate called Name.
- **Size:** 2,000 people with 5, 12 and 20 checks. The slowest screen was Call-backs with 40,000 retakes, at 2.5 seconds on one machine. That reply is 72 MB before compression.

Backups, real mail and other browsers weren't tried.

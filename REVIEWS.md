# Reviews

Each says what was so at its commit. Both bugs below have since been fixed, as have the two points about importing an old file. The other points stay as they are, by the owner's decision.

## January 8, 2027, at 3fd12aa

One bug was found, and it isn't fixed. The dates below are for a start on May 3, 2027, with the usual three checks.

### Bug: "Record passes" picks someone else when a whole name is typed

- **Input.** Ana Ruiz and Adriana Ruiz are on the list. Each needs a retake of a fitness test from November 3, 2026, and has passed the other checks. In "Record passes", choose Fitness test and January 5, 2027. Under "Who passed", type `Ana Ruiz`, press Enter, and then Record.
- **Right answer.** Ana gets the pass, since what was typed is her whole name and nobody else's. NOTES.md says that a test day finds a name by its spelling, and that no two candidates share one.
- **What it did.** Enter picked Adriana, and the page said "Recorded 1 pass." Adriana became Ready, and the chief could then appoint her. Ana still needed a retake. The highlighted option and the chip do say Adriana, but there's no warning, so someone who is typing from a results sheet can miss it.
- **Also seen.** `Eric Lee` picks Deric Lee, and `José Vega` picks Jose Vega. All three were in Chromium, on the built server.

### For the owner to decide

README.md or NOTES.md allows each of these. Each was tried, and could hurt someone.

1. **Someone who was withdrawn during a correction can be appointed on the wrong date.** Ben has a fitness pass from November 4, 2026, and withdraws. That day is corrected to November 2, which is too early to last. He's put back on the list, and his appointment is accepted. The correction's form says that it leaves him out, but nothing in his history tells the chief. The ticket says "everyone who has one". This is NOTES.md's open question.
2. **Importing the old file again undoes a correction.** After that same correction, the uncorrected file gives everyone on the list their November 4 pass back. They're ready again, and one was appointed. The preview lists it as an ordinary new pass. A department that keeps adding rows to one spreadsheet would meet this.
3. **A correction can take a call or a booking off Call-backs.** Correcting October 1, 2026 to October 2 cleared "Left a message", though the retake was still due. Correcting it to the day on which a booking was made cleared the booking, for a later start that the pass still didn't reach. The ticket asks for the effect of striking out and recording, but the form mentions neither.
4. **A correction onto another test day can't be undone in one step.** After October 1 was corrected to October 2, correcting it back also moved someone who really passed on October 2. The form does name them.
5. **A recruiter can take a seat away,** by withdrawing a recruit and putting them back. They're then waiting, and only the chief can give the seat again.
6. **"Edit date and seats" can send back more people than the chief read.** It named two. A correction then made that four, and Save went through at the first press. The names do follow the change, but only "Move the start" stops for it.

### Tried, with nothing found

- **The pages, in Chromium, by real keys and clicks:** correcting, calling, booking, canceling, appointing and enrolling on the start date, with passes that end that day and the day before. Also double clicks, reloads with a form half filled in, odd dates and page numbers in the address, and browsers in other time zones. In a scene, a page and a correction's form were left open overnight.
- **The built server:** a stranger and an observer asking for a correction or a preview, three corrections of one day at once, inviting an address that's in use, and a recruiter's address as ADMIN_EMAIL. It was killed and restarted with an import waiting to be saved, and with a correction's form open.
- **Files:** one cut short, one with its headings repeated, stray quotes and commas, old Mac line ends, invisible and accented names, and malformed dates. A few odd ones get as far as the preview, which shows how they were read: `1/2/20` cut from `1/2/2027` is in 2020, and a repeated `Name,Phone` row is a candidate called Name.
- **Size:** 2,000 people with 5, 12 and 20 checks. The slowest screen was Call-backs with 40,000 retakes, at 2.5 seconds on one machine. That reply is 72 MB before compression.

Backups, real mail and other browsers weren't tried.

## January 8, 2027, again, at 7b401bc

This review looked where the one above didn't, at the same code. It found one more bug, which isn't fixed either. The pages were tried in Chromium, on the built server.

### Bug: a form on Call-backs closes, unsaved, when someone else works on another candidate

- **Input.** The start is May 3, 2027, with the usual three checks. Person 01 to Person 30 each need a retake of a fitness test from November 3, 2026, so Call-backs has two pages. Rita goes to page 2, presses "Log call" for Person 26, and chooses "Left a message". Before she saves, Sam records a fitness pass for Person 01.
- **Right answer.** Rita's form stays open, and she can save it. Nothing about Person 26 has changed, and his retake is still due. That's what happens if she's on the page's second row.
- **What it did.** Her form closed by itself, with no message, and the call wasn't logged. Person 26 had moved to page 1, and Person 27 was in his place. It looks like a finished job, and if she carries on down the page she never comes back to him.
- **Also seen.** "Record pass" closes in the same way, with no message if its date was left as today. So does a form on the last row of page 1, when an import adds a retake above it. If a booking's date had been typed, the form still closes, but a notice quotes the date, without saying whose it was.

### For the owner to decide

README.md or NOTES.md allows each of these. Each was tried, and could hurt someone.

1. **After a name is corrected, the old file adds that person a second time.** Jon Reyes and Kat Wu were imported, and then renamed John Reyes and Katherine Wu. John was appointed, and Katherine withdrew. Importing the same file again added Jon and Kat as new candidates, with their passes, and both were appointed. So one man had two seats, and was then enrolled twice, which is final. Someone who had withdrawn had the third. The preview lists them as new, and doesn't point out that their phones and emails are on record. README.md says that any other name is a new candidate, but NOTES.md says that importing the same file again changes nothing.
2. **A pass that's too early to last clears the booking for the one that would.** With a 30-day check and a start on September 1, Cy was booked on January 8 for August 10. Recording a pass from January 8 changed his row from "Booked for Aug 10" to "Not called yet", though he still needs that retake. Only the history has the booking.

### Tried, with nothing found

- **Two people with forms open:** editing one candidate, editing one check, booking one retake, and a withdrawal while the chief was enrolling. Each was stopped, with the reason. Also the browser's Back with a question or a form open.
- **Accounts:** demoting or disabling someone whose page was open, signing out in another tab, Back after signing out, and an observer signing in after a recruiter in the same browser. No contact details were left showing.
- **Mail, through a local relay:** invitations, one sent while the relay was down and the server was then killed, one that was withdrawn meanwhile, and a link used after its account was disabled. Also an invited address as ADMIN_EMAIL.
- **An upgrade** from the build at 5379983, with a seat, a booking, and candidates and accounts whose names now count as one. All were kept, through a second restart too.
- **Tables and fields:** searching for names with odd spaces, dashes and accents, filtering by checks with commas and bars in their names, sorting, and changing the tab or the search from a later page. Also dates typed a key at a time, odd numbers for a period, and an enrolled recruit's page after a check was changed.
- **Other screens:** a phone's width, and four other browser languages. With 2,000 people, the slider on "Try a date" takes about a tenth of a second a step.

Backups still haven't been tried, since `stet deploy backup` couldn't make out/backup with this toolchain. Nor have mail over TLS or other browsers.

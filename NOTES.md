# Notes

## Open questions

None.

## Rules that always hold

### Who may do what

| | Observer | Recruiter | Chief |
|-|-|-|-|
| See the list, the passes, the call-backs and the history, and try other dates | yes | yes | yes |
| See a candidate's phone number and email address | | yes | yes |
| Add candidates, and record passes, withdrawals and calls | | yes | yes |
| Preview and import a spreadsheet, once an academy is planned | | yes | yes |
| Preview and save the correction of a test day | | yes | yes |
| Set the checks, their periods, the start date and the seats | | | yes |
| Appoint a recruit, take that back, and enroll a class | | | yes |
| Change the name of someone who has a seat, or has been enrolled | | | yes |
| Invite people, give roles and disable accounts | | | yes |

Someone who isn't signed in sees nothing and changes nothing. Candidates don't sign in. Only the department's own people do, by the chief's invitation.

### Readiness

- A candidate is ready only if every required check has a pass that's valid on the start date itself.
- The day of a pass counts as its first. A 30-day pass from March 1 is good through March 30, and a 12-month pass from March 10 through March 9. If the last month has no such day, the pass lasts to that month's end.
- Nobody is ready while no check is required, and someone who has withdrawn is never ready.
- Trying another date names exactly those who are ready for the start date and wouldn't be for that one. It saves nothing.
- A delay of someone's days to spare keeps them ready, and one day more sends them back. Once the start has gone by, that counts a retake since then, though "Good to" doesn't.
- Nobody is called back after they've withdrawn, for an optional check, or twice for one check. A recruit with a seat is called back for every required check that they lack.
- A retake on any of the days that the call-backs suggest is valid on the start date.

### Appointments

- Only the chief can appoint someone.
- Only the chief changes whose name is on a seat, or on a past class's roll. A recruiter's attempt saves nothing, and says to ask the chief. They can still edit that person's phone and email.
- Nobody is appointed unless they're ready, by the start date, the checks and the passes as they're saved at that moment, whatever the chief's screen showed.
- Nobody is appointed once the start date has gone by, so an appointment is checked against both today and the start date as it now stands.
- A delay doesn't undo an appointment. A recruit who stops being ready keeps their seat, is flagged, and goes to the top of the call-backs. They can't be enrolled until they're ready again.
- A class never has more recruits than seats.
- Nobody is enrolled unless they were appointed, the start date has come, and they were ready on it. Their results never change after that.
- Enrollment is final. An enrolled recruit can't drop out or apply again on that record, and a new one needs another name.
- A past class is never changed or removed, so an enrolled recruit's record keeps the periods that they were enrolled under.

### Records

- No pass is recorded for a day that hasn't come, or for one before 1900. In a file, either is a problem of its row.
- No candidate is given a name that has an @, or no letter of any alphabet. In a file, that's a problem of its row.
- No pass or call is recorded for someone who has withdrawn.
- Typing a waiting, appointed or withdrawn candidate's whole name never picks anybody else.
- A record remembers every pass that's taken off it, and every name that it has had.
- A check with passes on record is never removed.
- The start date is never moved into the past, and no retake is booked for a day that has gone by.
- A call that reaches nobody never ends a booking whose day hasn't gone by.
- Every change to the academy, to its checks, or to a candidate's name, passes or status is in the history, under the name of whoever made it. The history is never edited, and no candidate is ever deleted.

### Imports

- An import saves exactly what its preview showed, or nothing, and importing the same file again changes nothing. If what the file would save has changed since the preview, nothing is saved, and a fresh preview says so. No other change stops it.
- An import only adds. It never removes a pass, or changes a saved name, status, phone number or email address.
- An import never brings back a pass that was taken off that person's record, by a strike or a correction, going by its check and date. The preview lists those apart, and they aren't problems.
- An import never adds a candidate under a record's former name. A row is a problem if its name is nobody's now, but a record used to have it, whatever that record's status. The problem gives the current name of each such record. A name that somebody has now means that person.
- A preview saves nothing, and nothing is imported while the file has a problem.
- A row for someone who has withdrawn or been enrolled is skipped whole, whatever else it holds.
- Nothing from an ignored column is saved.
- The history has each new candidate, pass and filled-in detail under whoever imported it, marked as imported, and one more line with the counts. No line holds a phone number, an email address or the file's name. A file with nothing new adds no line.

### Correcting a test day

- A correction is saved for exactly the people whom its form named, or for nobody. If they're no longer the same, the form says so and names them afresh. No other change to the list stops it.
- It changes no pass of another check or another date, and nobody's name or status.
- Everyone on the list who has that check's pass of the date on record gets the right date instead, and has that pass once. It counts just as striking out the one and recording the other would.
- Each of them gets one line in the history, under whoever corrected it.
- It leaves alone those who have withdrawn or been enrolled, and its form names them.

### Accounts

- No account is given another's name, compared as candidates' names are. Invited and disabled accounts count. Two that already share a name may keep it, but any change has to be to a free one.
- Every change that a chief makes to an account is in the history, under that chief: an invitation, its withdrawal, a change of role (from what, to what), and disabling or enabling it. The line names the person, and never gives their email address. A request that changes nothing adds no line.

## Other rules

- Today is the date in the academy's time zone, which the chief sets.
- One class is recruited for at a time. Enrolling it and planning the next are one step, and everyone who wasn't enrolled stays on the list.
- A new period applies to the passes that are already recorded.
- Only "Move the start" is stopped if the list of those whom it sends back has changed. Editing the academy or a check names them first, but still saves.
- An optional check is shown, and holds nobody back. There can be at most 20 checks.
- A failed attempt isn't recorded, so it doesn't cancel an earlier pass. To cancel one, strike it out.
- The same pass entered twice is kept once. A test day is recorded for all of its candidates, or for none, and not while a name is typed but not picked.
- In "Record passes", someone whose whole name is typed is offered first, and Enter picks them. If they've withdrawn or are already picked, nobody is offered, and the form says why. Of two who were saved alike, it means the one who is spelled as typed. Anything else, even an enrolled recruit's name, offers those on the list whose names contain it, with or without accents.
- No candidate is given another's name, even that of someone who has withdrawn or been enrolled. Capitals, invisible characters, and the kind and number of spaces between words make no difference. The marks ' ‘ ’ ʼ are one character, and hyphens, en dashes and em dashes another. Whether there's a space does count, so "De La Cruz" and "DeLaCruz" differ.
- The names of checks and of accounts are compared in the same way, and a test day finds a name by any of those spellings. Names are shown as typed.
- Two candidates or checks that were already saved alike keep working, and can be edited. Any change to the name itself has to be to a free one.
- A candidate whose saved name has an @ or no letter keeps working, in a file too. When they're renamed, the history doesn't give that name.
- A saved pass from before 1900 stays until it's struck out or corrected. A file that repeats it still has a problem.
- Recruiters record both kinds of withdrawal: a candidate withdraws, and a pass is struck out.
- A withdrawal frees a recruit's seat, even if a recruiter records it. Putting them back on the list restores their passes, but not the seat.
- Someone who has never passed a check is "still testing", and isn't called back for it unless they have a seat.
- Where a check has no pass that's valid on the start date, but has one dated after it, Readiness, Call-backs and the candidate's page say "Passed after the start", with the newest such date. That pass doesn't count for that start. Its call-back stays, and says the same in place of "Not called yet". Where it would be under "To call", even after a cancellation, it's under "Passed after the start".
- A retake can be booked for a day that wouldn't count, with a warning.
- Until its day has gone by, a booking stays through "No answer" and "Left a message". The row shows the booking and the latest call, each with who and when, and counts as it did before that call. A new booking replaces it, and so does any call once its day has gone by.
- "Canceled the retake" ends a booking, even one whose day has gone by, and puts the row under "To call". It's refused if the row shows no booking.
- A newer pass clears the last call about that check, for as long as it's on record. To clear a booking and its reminder, it also has to be from the day on which the booking was made, or later. Striking out a pass clears no call.
- A correction is refused if its two dates are the same, if "Record passes" would refuse the right date, or if nobody on the list has the pass. Its form gives the reason as soon as it's filled in.
- That form says who would become ready for the start date, and who would stop being ready, and lists them first. A change to that alone, or to someone's name, doesn't stop the correction.
- A pass that was taken off a record can be recorded again by hand, or by correcting a day back to it. While it's on record, a preview doesn't list it as left out.
- A form on Call-backs stays open, with all that was entered, wherever its row goes. If that retake is no longer due, "Record pass" can still be saved. "Log call" can't, and says whose retake it was.
- A form for a pass suggests the day on which it was opened.
- The history shows each line under its author's current name, and says when someone has changed their own. A line about an account keeps the name that the account had then.
- Inviting someone again replaces their link, so it adds a line. If it changes their name or their role, each of those adds one too.
- A chief whom the server's settings add is named "Chief", or the first that's free of "Chief 2", "Chief 3" and so on.
- A file to import has up to 2,000 people, counting those who are skipped, and up to 2 MB, which is 2,097,152 bytes. Its cells are separated by commas.
- Its headings are in the first row that isn't blank. A row is blank if it has nothing in the columns that are used. A column with no heading is ignored, and is listed by its letter if it holds anything.
- A file is refused if one of its headings could mean two things: two checks that were saved alike, or a check that's called Name, Phone or Email. The chief has to rename the check.
- A line break in a cell is read as a space. An email address has to fit HTML's rule for an email field, so it can't have accents.
- Rows that share a name are each a problem, unless that person has withdrawn or been enrolled. A name that matches two saved records is a problem whatever their status.
- A row with a problem is left out of the preview's other lists and counts. "Ready" there means ready for the start date.
- A new candidate's phone and email come with them, and aren't counted as details that are filled in. A phone is pointed out as different if it's written differently, spaces aside.

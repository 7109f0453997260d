# Notes

README.md says how the app is used, and what "on the list" and "waiting" mean.

## Rules that always hold

### Who may do what

| | Observer | Recruiter | Chief |
|-|-|-|-|
| See the list, the passes, the call-backs and the history, and try other dates | yes | yes | yes |
| See a candidate's phone number and email address | | yes | yes |
| Add and edit candidates, record and strike out passes, and record withdrawals and calls | | yes | yes |
| Preview and save an import or a correction, once an academy is planned | | yes | yes |
| Set the checks, their periods, the start date and the seats | | | yes |
| Appoint a recruit, take that back, and enroll a class | | | yes |
| Change the name of someone who has a seat, or has been enrolled | | | yes |
| Invite people, give roles and disable accounts | | | yes |

Someone who isn't signed in sees nothing and changes nothing. Only the department's own people sign in, by the chief's invitation.

### Readiness and seats

- Someone is ready only if they're on the list, some check is required, and every required check has a pass that's valid on the start date itself.
- The day of a pass counts as its first. A 30-day pass from March 1 is good through March 30, and a 12-month pass from March 10 through March 9. If the last month has no such day, the pass lasts to that month's end.
- Trying another date saves nothing, and names exactly those who are ready for the start date and wouldn't be for that one. A delay of someone's days to spare keeps them ready, and one day more sends them back.
- Nobody is appointed once the start has gone by, or unless they're ready by what's saved at that moment, whatever the chief's screen showed. A class never has more recruits than seats.
- A delay doesn't undo an appointment. A recruit who stops being ready keeps their seat, is flagged, and goes to the top of the call-backs.
- Nobody is enrolled unless they were appointed, the start has come, and they were ready on it. That's final: their passes and status never change, and their class is never changed or removed, so it keeps the periods that they were enrolled under, though it shows their current names.

### Call-backs

- Someone who is waiting is called back for each required check that has run out by the start date, and a recruit with a seat for each that they lack. Nobody else is, and nobody twice for one check. A retake on any of the suggested days is valid on the start date.
- A call that reaches nobody never ends a booking whose day hasn't gone by.

### Records

- No pass is recorded for a day that hasn't come, or for one before 1900. Neither the start nor a booking is set to a day that has gone by.
- No pass or call is recorded for someone who has withdrawn.
- A record remembers every pass that's taken off it, and every name that it has had. No candidate is ever deleted, nor a check that has passes on record.
- Every change to the academy, to its checks, or to a candidate's name, passes or status is in the history, under whoever made it. So is each invitation, its withdrawal, a change of role (from what, to what), and disabling or enabling an account. The history is never edited, and never gives a phone number, an email address or a file's name.

### Names

- No candidate, check or account is given the name of another, even one that's withdrawn, enrolled, only invited or disabled.
- No candidate is given a name that has an @, or no letter of any alphabet.
- Typing a waiting, appointed or withdrawn candidate's whole name never picks anybody else.

### Imports and corrections

- A preview saves nothing. An import or a correction saves exactly what its preview listed, or nothing. If that list has changed, the page says so and shows it afresh, and no other change stops it.
- Both leave alone anyone who has withdrawn or been enrolled, and name them. Their row in a file is skipped whole, whatever else it holds.
- An import only adds. It never removes a pass, changes a saved name, status, phone number or email address, or saves anything from an ignored column. Nothing is imported while the file has a problem, and importing the same file again changes nothing, not even the history.
- An import never brings back a pass that was taken off that person's record, going by its check and date, and never adds a candidate under any record's former name.
- A correction counts as striking out the one pass and recording the other, for everyone on the list who has it, with one line in each one's history. It changes no other pass, and no name, status or saved call.

## Other rules

### The academy and its checks

- Today is the date in the academy's time zone, which the chief sets.
- One class is recruited for at a time. Enrolling it and planning the next are one step, and everyone who wasn't enrolled stays on the list.
- A new period applies to the passes that are already recorded. An optional check is shown, and holds nobody back. There can be at most 20 checks.
- An edit or a decision is stopped if what it's about has changed since it was shown. For an appointment, that's the start date and the candidate's record, and for an enrollment, the class's name, date and recruits. Recording or striking out a pass, and changing someone's account, aren't stopped for that.
- Only "Move the start" is stopped if the list of those whom it sends back has changed. Editing the academy or a check names them first, but still saves.

### Passes and withdrawals

- Someone on the list who isn't ready "Needs a retake" if a required pass has run out by the start date, and is otherwise "Still testing".
- A failed attempt isn't recorded, so it doesn't cancel an earlier pass. To cancel one, strike it out.
- A form for a pass suggests the day on which it was opened. The same pass entered twice is kept once. A test day is recorded for all of its candidates or for none, and not while a name is typed but not picked.
- Where a check has no pass that's valid on the start date, but has one dated after it, every screen says "Passed after the start", with the newest such date. Its call-back stays, and says that in place of "Not called yet" and "To call", even after a cancellation. Days to spare count a retake from after the start, though "Good to" doesn't.
- A withdrawal frees a recruit's seat, even if a recruiter records it. Putting them back on the list restores their passes, but not the seat.

### Names

- Wherever names are compared, capitals, invisible characters, and the kind and number of spaces between words make no difference. The marks ' ‘ ’ ʼ are one character, and hyphens, en dashes and em dashes another. Whether there's a space does count, so "De La Cruz" and "DeLaCruz" differ. Names are shown as typed.
- In "Record passes", someone whose whole name is typed is offered first, and Enter picks them. If they've withdrawn or are already picked, nobody is offered, and the form says why. Anything else, even an enrolled recruit's name, offers those on the list whose names contain it, with or without accents.
- A recruiter's edit that renames a recruit saves nothing, and says to ask the chief.

### Bookings and calls

- A retake can be booked for a day that wouldn't count, with a warning. Until that day has gone by, the booking stays through "No answer" and "Left a message": the row shows both, each with who and when, and counts as it did before. A new booking replaces it, and so does any call once its day has gone by.
- "Canceled the retake" ends a booking, even one whose day has gone by, and puts the row under "To call". It's refused if the row shows no booking.
- A newer pass clears the last call about that check, for as long as it's on record, even if it comes from a correction. To clear a booking and its reminder, it also has to be from the day on which the booking was made, or later. Striking out a pass clears no call.
- A form on Call-backs stays open, with all that was entered, wherever its row goes. If that retake is no longer due, "Record pass" can still be saved. "Log call" can't, and says whose retake it was.

### Files

- A file's 2,000 people include those who are skipped, and its 2 MB are 2,097,152 bytes. Its cells are separated by commas, and a line break in a cell is read as a space.
- Its headings are in the first row that isn't blank. A row is blank if it has nothing in the columns that are used. A column with no heading is ignored, and is listed by its letter if it holds anything. A file is refused if a heading could mean two things, such as a check that's called Phone, until the chief renames the check.
- A name, a day or an email address that a form would refuse is a problem of its row, so an address can't have accents. Rows that share a name are each a problem, and a former name's problem gives the current name of each record that had it. A row with a problem is in none of the preview's other lists or counts.
- A new candidate's phone and email come with them, and aren't counted as details that are filled in. A phone is pointed out as different if it's written differently, spaces aside. A preview's "ready" means ready for the start date.
- A pass that's left out isn't a problem. It can be put back by hand, or by correcting a day back to it, and isn't listed as left out while it's on record.
- The history has each new candidate, pass and filled-in detail, marked as imported, and one more line with the counts.

### Corrections

- A correction is refused if its two dates are the same, if "Record passes" would refuse the right date, or if nobody on the list has the pass. Its form gives the reason as soon as it's filled in, and otherwise lists first those whose readiness would change.

### Accounts

- The history shows each line under its author's current name, and says when someone has changed their own. A line about an account keeps the name that the account had then.
- A request that changes nothing about an account adds no line. Inviting someone again replaces their link, so it adds one, and so does a new name or role that comes with it.
- A chief whom the server's settings add is named "Chief", or the first that's free of "Chief 2", "Chief 3" and so on.

### What an earlier release saved

- Two candidates, checks or accounts that were saved alike keep working, and can be edited, but any change to the name has to be to a free one. In "Record passes", their name means the one who is spelled as typed. In a file, it's a problem whatever the candidates' status, and two such checks' heading could mean two things.
- A candidate whose saved name has an @ or no letter keeps working, in a file too. When they're renamed, the history doesn't give that name.
- A saved pass from before 1900 stays until it's struck out or corrected. A file that repeats it still has a problem.

# Ready on Academy Day

A fire department's recruiting list. It shows whose results will expire before the academy starts, and whom to call back to retake them.

- **Readiness** has every candidate's passes, judged by the start date. Recruiters record them one at a time, a whole test day at once, or from a spreadsheet, and can correct a whole test day's date.
- **Call-backs** has each retake, the days on which it would count, any booking, and the last call about it.
- **Try a date** names whom another start date would send back, and charts the weeks around it.
- **Academy** is where the chief appoints recruits, and on the day enrolls them and plans the next class.
- **Checks**, **History** and **People** have the periods, who did what, and the accounts.

NOTES.md has the rules.

## Starting it

    ADMIN_EMAIL=chief@example.com ADMIN_PASSWORD=choose-a-password stet run

Open http://127.0.0.1:8080 and sign in as that chief. Plan the academy, add the checks, and invite recruiters under People. `stet run` prints each invitation's link instead of mailing it.

## Importing a spreadsheet

Choose **Import** on Readiness, which also has a blank sheet to download. Save the file in Excel as "CSV UTF-8", with up to 2,000 people and 2 MB.

- The first row has the headings, in any order: Name, and if you like Phone, Email and any of the checks. Other columns are ignored.
- Each row is one person. A name that's on record is that person. One that a record used to have is a problem, so put the current name in the file or, if it's someone else, add them by hand first. Any other is a new candidate.
- A check's cell is blank, or the day of a pass: `2027-02-10`, `2/10/2027` or `2/10/27`. The month comes first, and a two-digit year is 20-something.

Choosing the file shows its problems and all that it would add. Nothing is saved until you confirm that.

A pass that was struck out or corrected on that person's record is left out, and listed apart. If it was right after all, record it by hand.

An import doesn't know of strikes, corrections and renamings from before the release that added "Passes left out". Correct those in the spreadsheet too, or it would add the wrong pass or the old name again.

## Correcting a test day

Choose **Correct a test day** on Readiness, and then the check, the date that's on record and the right date. The form names whose passes would change, and who would become ready or stop being ready. Nothing changes until you save that. It leaves out anyone who has withdrawn or been enrolled, and says so. Someone who is put back on the list keeps the wrong date until the day is corrected again.

## What's proved, and what's tested

    stet prove --thorough
    stet test --thorough --scripts    # needs Node 22.15 or later, Chromium and Python 3

Someone is "on the list" unless they've withdrawn or been enrolled. They're "waiting" if they're on it and have no seat.

**Proved of every request that saves something,** and checked again on each write (`State.rules` in src/state.stet):

- Only the chief sets the academy and the checks, appoints someone or enrolls them. Anyone else can free a seat only by recording a withdrawal, and an observer changes no candidate.
- Only the chief changes the name of someone who has a seat or has been enrolled.
- Nobody is appointed unless they're on the list, the start hasn't gone by, and every required pass, as saved, is valid on the saved start date.
- A class never comes to have more recruits than seats.
- Only a recruit who is ready for a start date that has come is enrolled, and their passes and status never change after that.
- A class is saved as it's enrolled, with its recruits, its date and its periods. It's never changed or removed, though it shows its recruits' current names.
- No pass is recorded for a day that hasn't come, or for one before 1900. Neither the start nor a booking is moved into the past.
- A call that reaches nobody never ends or alters a saved booking whose day hasn't gone by.
- No pass or call is recorded for someone who has withdrawn, and they come back with the passes that they had.
- A pass is only recorded for a check that exists, and a check that has passes is never removed.
- No check comes to be listed twice, going by its id. That a new id is unused is checked on every call, and that two checks can't share a name is only tested.
- No account is given a name that another has. Which spellings count as one name is only tested, and accounts that already shared a name still do.
- No candidate is given a name that fails `could_be_name`. That this refuses just those with an @ or no letter is only tested.
- A record remembers each pass that's taken off it, and each name that's replaced, and never forgets one.
- Each change to the academy, to its checks, or to a candidate's name, passes or status adds a line to the history. So does inviting someone new, withdrawing that, or renaming an account. That a second invitation, a change of role, and disabling or enabling an account each add one is only tested.
- A line is saved under the account that made the change. No line and no candidate is ever removed. What a line says is only tested.

These are about changes, so they say nothing of rows from a backup or an earlier release. That only the chief sets someone else's name, and that no candidate is given another's, are checked on each write, and aren't proved.

**Proved of appointing and enrolling** (the mutations `appoint` and `enroll`):

- An appointment is accepted exactly when the chief makes it from an up-to-date screen, for someone who is waiting and ready, while there's a seat and the start hasn't gone by. That candidate gets the seat, and no other is changed.
- An enrollment is accepted exactly when the chief makes it from an up-to-date screen, the start has come, every recruit was ready on it, and the next class has a real time zone and a date that hasn't gone by. Every recruit is enrolled, and no other candidate is changed.

A screen is up to date for an appointment if it has the saved start date and that candidate's latest record, and for an enrollment if it has the class's name, date and recruits. It may show old checks or periods, since the saved ones decide.

**Proved of importing** (the mutation `confirm`, in src/imports.stet):

- An import is only saved if a preview that's made at that moment has no problem, and lists the same changes as the one that was confirmed.
- It only adds. Every record keeps its name, its status and its passes, and any phone number or email address that wasn't blank.
- It saves the listed changes and no others. Each new candidate gets one waiting record, with the listed name, passes and details. A saved record gains just the passes that are listed for it, and a listed phone or email if there is one.
- Nobody gets back a pass that their record remembers losing, and nobody is added under a name that a record remembers having. Which spellings count as one name is only tested.
- If no change is listed, nothing is saved, not even a line in the history.
- A preview lists as new no pass that's on record or was taken off it, no detail that's already filled in, and no change to someone who has withdrawn or been enrolled.

These would hold even if the file were misread, or every import refused. So reading the file, matching its names, finding its problems, the preview's counts, its list of the passes that are left out, and accepting a good file are only tested. So is that no two changes are for one person, and that the same file then has nothing new.

**Proved of correcting a test day** (src/corrections.stet):

- A preview names exactly those on the list who have that pass. It's right about whether each is ready for the start date, and whether they would be.
- A correction is accepted exactly when a recruiter or the chief makes it, the check exists, the dates are allowed, and it names just those whom a fresh preview would. It has to name someone. The two dates have to differ, and the right one has to be from 1900 to today.
- Each of them loses the pass of the date on record, gains one of the right date unless they had it, and gets one line in their history. Nobody else's passes or history are changed.
- No pass of another check or date changes, and no name or status does.
- No saved call or booking changes. But a pass that's corrected to a later date is a newer pass, so Call-backs may stop showing one, as described below.

That a preview is answered is only tested. So are its counts, its list of those who are left out, and that a screen from before a correction counts as out of date.

**Proved of what people read,** for all inputs (share/, `access.roster` and src/call_backs.stet):

- The page is given the saved start date and checks, and everyone who hasn't been enrolled, as they're saved.
- Someone is "Ready" exactly when they're on the list, some check is required, and each required check has a pass whose period covers the day. Anyone else on the list "Needs a retake" if a required pass has run out by then, and is otherwise "Still testing".
- The date after "Good to", "Ends" or "Ended" is the very last that's covered by a pass that they had by the start date.
- A pass is found to be "after the start" exactly when that check has one that's dated after the start date, and none that's valid on it. The date is their newest.
- A delay of up to someone's days to spare keeps them ready, and one day more doesn't.
- Trying a date sends back exactly those who are ready for the start date and wouldn't be for that one. Those for whom it's the other way round are "Ready only if it moves", and those two lists account for the whole change in how many are ready. Anyone else on the list who would lose a required pass is under "Not ready yet, and would lose another pass".
- The call-backs are exactly the required checks that have run out by the start date for someone who is waiting, and those that a recruit with a seat lacks for any reason. One person's retakes never have a check twice. That the whole list repeats no row is only tested.
- The days suggested for a retake are exactly those from today on whose pass would be valid on the start date, and a booking gets a warning exactly when it's for any other.
- A call-back shows its booking as long as every pass of that check is from before the day on which the booking was made.
- A pass clears a booking, or the last call, only if it's newer than every pass that they had when that was logged. The last call also stays while a booking shows. This is proved for one call-back at a time. That the whole list follows it, and who made each call and when, are only tested.

**Proved of contact details** (src/privacy.stet): only `access.contact` can read a saved phone number or email address. Changing a saved one makes no difference to any reply or refusal that an observer gets from the seven queries that show them saved data, or from trying to edit a candidate, preview a file, import one or preview a correction. A new query needs a proof of its own. That adding, editing or importing a candidate copies them nowhere else, such as the history, is only tested, and nothing checks how long a reply takes.

**Where the proofs stop.** They're about calls that end without a panic, and take Stet's store, sign-in and time zones on trust. They end at a function's answer, before it's sent or drawn.

**Only tested:**

- What the pages show and send. That includes whom a typed name picks, that a form on Call-backs stays open, and that an import or a correction sends just what its preview showed.
- Signing in, refusing strangers, and that only a chief gives roles or disables accounts.
- What day it is in the academy's time zone.
- That Call-backs loads, which start date and periods a candidate's own page goes by, and the wording of refusals and warnings.
- That any other valid request, such as recording a pass or a call, is accepted and saves what was asked.
- That any other edit or decision is stopped if its screen is out of date. Recording or striking out a pass, and changing someone's account, aren't stopped for that.

**How it's tested.** src/model.tests compares the server with a plain model, over generated passes, corrections, withdrawals, appointments, delays, periods, enrollments and crashes. src/booking_model.tests does that for calls, cancellations, corrected passes and bookings that have gone by, and src/people_history.tests compares the history with what generated requests did to the accounts. src/import_model.tests compares imports with a plain model, over generated files, and strikes, corrections, renamings and other changes made after their previews. src/pass_forms.tests draws names that contain one another, and src/call_back_forms.tests draws changes to the list under an open form. The scenes also cover people acting at once, lost replies, and a crash or a failing disk during an appointment, an import or a correction. test/largest_inputs.py gives the built server the largest files, corrects test days of 2,000 and 4,000 people, previews those files again, and allows 10 seconds for each call.

## Finding your way

Start with share/period.stet and share/readiness.stet, which both the server and the page use. src/ is the server: state.stet has the saved data, rules.stet the tests behind its rules, and access.stet who may do what. An import goes through sheet.stet, sheet_cells.stet, import_preview.stet and imports.stet, in that order. site/ is the page, and the scenes that drive it are in src/, beside the server's.

The page uses Stet's look, data table, dialogs, toasts, tabs, menus, combobox, file button and drop zone. The chart and the timeline are drawn by hand, since Stet has no part for them. Import leaves out the upload queue, which is for mutations, since a preview has to be a query to save nothing. It also leaves out Stet's `email`, which refuses addresses that the form takes.

The page loads the whole list, so that trying a date needs no request. With 2,000 candidates and five checks, that's 1 MB before compression, and it's fetched again after a change. Call-backs loads its rows too, which come to 5 MB for 5,000 retakes.

## Putting it online

For a hosting service, run `stet release --verify --target x86_64-linux-gnu` and then `stet deploy docker`, which adds a Dockerfile and out/backup. Ship everything in out/, and give it these settings. `stet doc DEPLOY BACKUPS` has the rest.
- HOST=0.0.0.0 serves other machines, and PORT is 8080 by default. HOSTS lists the names that people call it by, separated by commas, such as academy.example.com or a router's nas.lan or nas.fritz.box. The server refuses any other, apart from an address or a local name such as localhost.
- STET_BEHIND_PROXY=https says that a proxy in front of it handles TLS. With no proxy, as on a local network, set it to `none`. Passwords and cookies then travel unencrypted. A proxy has to allow requests of up to 10 MB, for imports.
- DATA is the folder that it saves in, which has to be on a disk that lasts. After the first start, set DATA_THERE=1, so that it won't start empty if that disk is missing. Back it up with `out/backup --from FOLDER --to NEW_FOLDER`, and never with cp.
- ADMIN_EMAIL and ADMIN_PASSWORD add a chief. Use an address that's yours, since its mail can reset the password. If no chief can sign in, a new address adds another. Any chief can demote or disable the others.
- SMTP is the mail relay's HOST:PORT, and SMTP_LOGIN is user:password@HOST if it needs a login. MAIL_FROM is the sender's address, and SITE_URL is where a mail's links lead.

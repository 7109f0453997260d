# Ready on Academy Day

This is a fire department's recruiting list. Each candidate has to pass several checks, such as a written exam and a fitness test, and each pass lasts only so long. The app shows who will still hold every pass on the day the academy starts, whom to call back for a retake, and whom a later start would send back.

The hiring chief sets the checks and the date, and appoints recruits. Recruiters record passes, calls and withdrawals, and observers can only look. A candidate is "on the list" until they withdraw or are enrolled, and is "waiting" if they're on it with no seat. NOTES.md has the rules.

## A first visit

Start the app from this folder. Candidates can't be deleted, so this keeps the example's data in a folder of its own.

    DATA=tmp/example ADMIN_EMAIL=chief@example.com ADMIN_PASSWORD=choose-a-password stet run

Open http://127.0.0.1:8080, and sign in with that address and password. The dates below count from today, and a few days either way make no difference.

1. **Plan the academy.** Call it Class 1, choose a start date two months from today, give it 2 seats, and press "Plan the academy".
2. **Add the checks.** Under Checks, press "Start with the usual three". You get a written exam that lasts 24 months, a fitness test that lasts 6, and an interview that lasts 12.
3. **Add the candidates.** Under Readiness, press "Add a candidate", and add Ana Ruiz. That opens her page, so go back to Readiness. Do the same for Ben Cho, Cy Dunn and Dee Okafor.
4. **Record their passes.** Under Readiness, press "Record passes" once for each row below. Press Enter after each name, and then press "Record".

   | Check | Passed on | Who passed |
   |-|-|-|
   | Written exam | today | Ana Ruiz, Ben Cho, Cy Dunn, Dee Okafor |
   | Interview | today | Ana Ruiz, Ben Cho, Cy Dunn |
   | Fitness test | today | Ana Ruiz |
   | Fitness test | three months ago | Ben Cho |
   | Fitness test | five months ago | Cy Dunn |

5. **See who is ready.** Readiness now marks Ana and Ben "Ready". Cy "Needs a retake", since his fitness test is good today but runs out a month before the start. Dee is "Still testing", since she has two checks yet to pass.
6. **See whom to call back.** Call-backs has one row, for Cy's fitness test. It says that he can retake it from now to the start date, and that he's "Not called yet". This is where a recruiter logs a call or a booking.
7. **Try a later date.** Under Try a date, enter the day four months from today. The number who are ready falls from 2 to 1, and Ben is under "Sent back for retesting", since his fitness test would have run out by then. Trying a date saves nothing.
8. **Appoint a recruit.** Academy offers Ana and Ben. Appoint Ana, and it says "1 of 2 seats taken". On the start date, this is also where you enroll the class and plan the next.

History shows all that you did. For your own department, stop the app and start it again without `DATA=tmp/example`, so that it saves in data/. Invite your recruiters under People. `stet run` prints each invitation's link instead of mailing it.

## Importing a spreadsheet

Choose **Import** on Readiness, which also has a blank sheet to download. Save the file in Excel as "CSV UTF-8", with up to 2,000 people and 2 MB.

- The first row has the headings, in any order: Name, and if you like Phone, Email and any of the checks. Other columns are ignored.
- Each row is one person. A name that's on record is that person. One that a record used to have is a problem, so put the current name in the file or, if it's someone else, add them by hand first. Any other is a new candidate.
- A check's cell is blank, or the day of a pass: `2027-02-10`, `2/10/2027` or `2/10/27`. The month comes first, and a two-digit year is 20-something.

Choosing the file shows its problems and all that it would add. Nothing is saved until you confirm that.

A pass that was struck out or corrected on that person's record is left out, and listed apart. If it was right after all, record it by hand.

An import doesn't know of strikes, corrections and renamings from before the release that added "Passes left out". Correct those in the spreadsheet too, or it would add the wrong pass or the old name again.

## Correcting a test day

Choose **Correct a test day** on Readiness, and then the check, the date that's on record and the right date. The form names whose passes would change, and who would become ready or stop being ready. Nothing changes until you save that. It leaves out anyone who has withdrawn or been enrolled, and says so. Someone who is put back on the list keeps the wrong date until the day is corrected again.

## What's proved, and what's only tested

A proof covers every input, and a test covers only those that it tries. These commands run both:

    stet prove --thorough
    stet test --thorough --scripts    # needs Node 22.15 or later, Chromium and Python 3

**A chief can rely on these, which are proved:**

- Someone is "Ready" exactly when they're on the list, some check is required, and each required check has a pass that's valid on the start date.
- Only the chief appoints someone, and only if they're ready by the date and the passes that are saved at that moment, whatever the screen showed. A class never comes to have more recruits than seats.
- Only a recruit who was ready on the start date is enrolled, and their passes and status never change after that.
- Trying a date sends back exactly those who are ready for the start date and wouldn't be for that one.
- The call-backs are exactly the required checks that will have run out for someone who is waiting, and those that a recruit with a seat lacks. A retake on any of the suggested days is valid on the start date.
- Each change to the academy, to its checks, or to a candidate's name, passes or status adds a line to the history, under the account that made it. No line and no candidate is ever removed.

**These are proved too:**

- Every request keeps all but two of the rules in src/state.stet. They say who may change what, which days a new pass or booking may have, and that a record remembers the passes and names that it loses. All are checked on each write too, including the two that aren't proved: that only the chief sets the name of someone else's account, and that no candidate is given another's name.
- An import only adds, and saves just the changes that were confirmed. It brings back no pass that a record remembers losing, and adds nobody under a name that a record remembers having.
- A correction moves that one pass for exactly those on the list who have it, and changes no other pass. Its preview names them, and is right about who would be ready.
- The last day that's given for a pass is right, and so are a candidate's days to spare.
- A call-back keeps its booking as long as every pass of that check is from before the day on which the booking was made.
- No saved phone number or email address affects the answers that an observer gets from the queries in src/privacy.stet, which are all those that show them saved data.

The proofs are about calls that end without a panic, and take Stet's store, sign-in and time zones on trust. They end at a function's answer, before it's sent or drawn. Those about changes say nothing of rows from a backup or an earlier release.

**The rest is only tested,** including:

- What the pages show and send, such as whom a typed name picks, and what the history's lines and the refusals say.
- Signing in, giving roles and disabling accounts, and what day it is in the academy's time zone.
- Which spellings count as one name, and which texts can't be a name.
- Reading a file, matching its names, finding its problems, and accepting a good one.
- That an ordinary request, such as recording a pass or a call, is accepted and saves what was asked, and that an edit from an old screen is stopped.
- That no phone number or email address is copied to where an observer could read it, such as the history.

The tests compare the server with plain models over generated steps, and drive the real pages. They also cover people acting at once, lost replies, crashes and a failing disk. src/first_visit.tests follows the example above, and test/largest_inputs.py gives the built server the largest imports and corrections.

## Finding your way

Start with share/period.stet and share/readiness.stet, which both the server and the page use. src/ is the server: state.stet has the saved data, rules.stet the tests behind its rules, and access.stet who may do what. An import goes through sheet.stet, sheet_names.stet, sheet_cells.stet, import_preview.stet and imports.stet, in that order. site/ is the page, and the scenes that drive it are in src/, beside the server's. AGENTS.md says what to keep to when you change it.

The page uses Stet's look, data table, dialogs, toasts, tabs, menus, combobox, file button and drop zone. The chart and the timeline are drawn by hand, since Stet has no part for them. Import leaves out the upload queue, which is for mutations, since a preview has to be a query to save nothing. It also leaves out Stet's `email`, which refuses addresses that the form takes.

The page loads the whole list, so that trying a date needs no request. With 2,000 candidates and five checks, that's 1 MB before compression, and it's fetched again after a change. Call-backs loads its rows too, which come to 5 MB for 5,000 retakes.

## Putting it online

For a hosting service, run `stet release --verify --target x86_64-linux-gnu` and then `stet deploy docker`, which adds a Dockerfile and out/backup. Ship everything in out/, and give it these settings. `stet doc DEPLOY BACKUPS` has the rest.
- HOST=0.0.0.0 serves other machines, and PORT is 8080 by default. HOSTS lists the names that people call it by, separated by commas, such as academy.example.com or a router's nas.lan or nas.fritz.box. The server refuses any other, apart from an address or a local name such as localhost.
- STET_BEHIND_PROXY=https says that a proxy in front of it handles TLS. With no proxy, as on a local network, set it to `none`. Passwords and cookies then travel unencrypted. A proxy has to allow requests of up to 10 MB, for imports.
- DATA is the folder that it saves in, which has to be on a disk that lasts. After the first start, set DATA_THERE=1, so that it won't start empty if that disk is missing. Back it up with `out/backup --from FOLDER --to NEW_FOLDER`, and never with cp.
- ADMIN_EMAIL and ADMIN_PASSWORD add a chief. Use an address that's yours, since its mail can reset the password. If no chief can sign in, a new address adds another. Any chief can demote or disable the others.
- SMTP is the mail relay's HOST:PORT, and SMTP_LOGIN is user:password@HOST if it needs a login. MAIL_FROM is the sender's address, and SITE_URL is where a mail's links lead.

# Ready on Academy Day

A fire department's recruiting list. It shows whose results will expire before the academy starts, and whom to call back to retake them.

- **Readiness** has every candidate's passes, judged by the start date. Recruiters record them one at a time, or a whole test day at once.
- **Call-backs** has each retake, the days on which it would count, and the last call about it.
- **Try a date** names whom another start date would send back, and charts the weeks around it.
- **Academy** is where the chief appoints recruits, and on the day enrolls them and plans the next class.
- **Checks**, **History** and **People** have the periods, who did what, and the accounts.

NOTES.md has the rules, and the questions that the brief left open.

## Starting it

    ADMIN_EMAIL=chief@example.com ADMIN_PASSWORD=choose-a-password stet run

Open http://127.0.0.1:8080 and sign in as that chief. Plan the academy, add the checks, and invite recruiters under People. `stet run` prints each invitation's link instead of mailing it.

## What's proved, and what's tested

    stet prove --thorough
    stet test --thorough --scripts    # needs Node 22.15 or later, and Chromium

**Proved for every mutation,** and checked again on each write (`State.rules` in src/state.stet):

- Only the chief sets the academy and the checks, appoints someone or enrolls them. Anyone else can free a seat only by recording a withdrawal, and an observer changes no candidate.
- Nobody is appointed unless they're on the list, the start hasn't gone by, and every required pass, as saved, is valid on the saved start date.
- A class never comes to have more recruits than seats.
- Only a recruit who is ready for a start date that has come is enrolled, and their passes and status never change after that.
- No pass is recorded for a day that hasn't come, and the start isn't moved into the past.
- Each change to a candidate's name, passes or status adds a line to their history, under the account that made it. No line and no candidate is ever removed. What a line says is only tested.

**Proved of the functions that decide,** for all inputs (share/, and `check_appointment`):

- Someone is called ready exactly when they're on the list, some check is required, and each required check has a pass whose period covers the day.
- Trying a date sends back exactly those who are ready for the start date and wouldn't be for that one.
- The call-backs have every required pass, of anyone on the list, that has run out by the start date, and none that's still valid. The days suggested for a retake are exactly those from today on whose pass would be valid on the start date.
- The test for an appointment accepts anyone who is waiting and ready, while there's a seat and the start hasn't gone by.
- Only `access.contact` can read a saved phone number or email address, and it gives an observer none.

**Only tested:** what the pages show, that the queries hand those functions the right rows, what day it is in the academy's time zone, days to spare, warnings about bookings, signing in, refusing strangers, and stopping a press from a screen that's out of date. The scenes also cover people acting at once, lost replies, and a crash or a failing disk during an appointment.

## Finding your way

Start with share/period.stet and share/readiness.stet, which both the server and the page use. src/ is the server: state.stet has the saved data, rules.stet the tests behind its rules, and access.stet who may do what. site/ is the page, and the scenes that drive it are in src/, beside the server's.

The page uses Stet's look, data table, dialogs, toasts, tabs, menus and combobox. The chart and the timeline are drawn by hand, since Stet has no part for them.

The page loads the whole list, so that trying a date needs no request. With 2,000 candidates and five checks, that's 1 MB before compression, and it's fetched again after a change.

## Putting it online

For a hosting service, run `stet release --verify --target x86_64-linux-gnu` and then `stet deploy docker`, which adds a Dockerfile and out/backup. Ship everything in out/, and give it these settings. `stet doc DEPLOY BACKUPS` has the rest.
- HOST=0.0.0.0 serves other machines, and PORT is 8080 by default. HOSTS lists the names that people call it by, separated by commas, such as academy.example.com or a router's nas.lan or nas.fritz.box. The server refuses any other, apart from an address or a local name such as localhost.
- STET_BEHIND_PROXY=https says that a proxy in front of it handles TLS. With no proxy, as on a local network, set it to `none`. Passwords and cookies then travel unencrypted.
- DATA is the folder that it saves in, which has to be on a disk that lasts. After the first start, set DATA_THERE=1, so that it won't start empty if that disk is missing. Back it up with `out/backup --from FOLDER --to NEW_FOLDER`, and never with cp.
- ADMIN_EMAIL and ADMIN_PASSWORD add a chief. Use an address that's yours, since its mail can reset the password. If no chief can sign in, a new address adds another. Any chief can demote or disable the others.
- SMTP is the mail relay's HOST:PORT, and SMTP_LOGIN is user:password@HOST if it needs a login. MAIL_FROM is the sender's address, and SITE_URL is where a mail's links lead.

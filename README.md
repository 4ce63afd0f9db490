# Questions for the Candidates

A web app for an association's board elections, in Portuguese and English. The election secretary writes statements, and the candidates answer and explain them under seal. Once the replies are published, each member answers in private, and sees who comes closest and where they disagree most with each candidate. NOTES.md says who may do what, and has the open questions.

    ADMIN_EMAIL=you@example.com ADMIN_PASSWORD=… stet run --watch    # http://127.0.0.1:8081
    stet test      # needs Node 22.15 or later, and Chromium
    stet prove

Sign in as that admin, and either run an election yourself or invite a secretary under People. Anyone can join as a member. `stet run` prints the mail, with its codes and links, and so does a built server if SMTP is `log`. The server also starts with no settings, but then has no admin and sends no mail. Admins can demote or disable each other.

## What's proved
- **No mutation can break these,** even one that's added later (src/state.stet).
  - Only a secretary or an admin who isn't standing in an election changes it.
  - An election only moves forward, and a published one is never deleted.
  - Its statements are fixed once it's open. Its candidates and their replies are fixed once it's published.
  - Only a candidate writes their replies, and only while they're being collected.
  - Only a member changes their answers, and they can only answer a published election.
- **None of today's queries about elections shows anyone another member's answers, or a reply before it's published** (src/secrecy.stet). For replies, that leaves out the secretary's desk, which counts them.
- **The arithmetic of a match** (share/closeness.stet and src/ranking.stet). A skip is the whole scale away, and a double statement counts twice. Leaving out replies never shortens a candidate's distance or raises their percentage. Every candidate is listed once, closest first, and no statement is farther apart than the biggest disagreement.

The proofs take Stet's store and sign-in on trust.

## What's only tested
- That a call which should work does, saves what was sent, and is otherwise refused in plain words.
- That the desk shows no more than a count, that no mutation's result leaks a secret, and that drafts and email addresses are only for secretaries. The test for leaks doesn't reach four mutations, which `stet test --thorough` names.
- That the ranking is given the right member's answers and each candidate's own replies. So are the percentage's formula, the numbers of the places, and how ties are settled.
- Everything on the page, the mail, and what happens after a race, a lost reply or a power cut.

Nothing is encrypted. Whoever can read the server's files or backups can read sealed replies and members' answers, even erased ones until the log is compacted, and its log shows who has been answering. So it shouldn't be hosted by a candidate.

## Where things are
- share/ has the scale and the arithmetic, which the server and the page both use.
- src/ is the server. Start at state.stet for the data and its rules, and access.stet for who may see what. The .tests files are the tests, and board.tests has the election that they share.
- site/ is the page, which starts in site/src/app.stet. Its Portuguese is in site/catalogs/pt.json, and `stet build` lists any sentence that's missing there. No native speaker has reviewed it.

The page uses Stet's look, data table, sortable list, combobox, dialogs, menus, toasts and shortcuts. It leaves out the tabs widget, since each of an election's sections has an address and so is a link. It leaves out MultiSelect too, since removing a candidate deletes their replies and has to be confirmed, and each has a progress bar that wouldn't fit in a chip.

## Putting it online
For a hosting service, run `stet release --verify --target x86_64-linux-gnu` and then `stet deploy docker`, which adds a Dockerfile and out/backup. Ship everything in out/, and give it these settings. `stet doc DEPLOY BACKUPS` has the rest.
- HOST=0.0.0.0 serves other machines, and PORT is 8080 by default. HOSTS lists the names that people call it by, separated by commas, such as notes.example.com or a router's nas.lan or nas.fritz.box. The server refuses any other, apart from an address or a local name such as localhost.
- STET_BEHIND_PROXY=https says that a proxy in front of it handles TLS. With no proxy, as on a local network, set it to `none`. Passwords and cookies then travel unencrypted.
- DATA is the folder that it saves in, which has to be on a disk that lasts. After the first start, set DATA_THERE=1, so that it won't start empty if that disk is missing. Back it up with `out/backup --from FOLDER --to NEW_FOLDER`, and never with cp.
- ADMIN_EMAIL and ADMIN_PASSWORD add an admin. Use an address that's yours, since its mail can reset the password. If no admin can sign in, a new address adds another.
- SMTP is the mail relay's HOST:PORT, and SMTP_LOGIN is user:password@HOST if it needs a login. MAIL_FROM is the sender's address, and SITE_URL is where a mail's links lead.

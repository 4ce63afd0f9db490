# Reviews

## 2027-01-09, at ab8f7e8
Four bugs, all on the page. I found no wrong match, no leak of a reply or an answer, and no loss of saved data.

### What I tried
- **The built server:** 240 random lists of matches against a model of my own, with each member's answers sent at once. Sealed replies as a visitor, a member, a rival and an admin. A repeated call, two admins demoting each other at once, a kill and a restart, and a store that's cut short, which it refuses to open. Mail that's refused or deferred among good mail, across a restart. 300 longest statements with 1,500 longest replies, where matches took 6 ms.
- **The page, in scenes and in Chromium:** answering on a slow, lossy or dead line, and erasing meanwhile. Unsent typing through a reload, a second device, a restart, a change of language and a change of account. Back after signing out, a desk that changes behind a question, odd addresses, dates and names, Portuguese, and a phone's width.

### Bugs, worst first
1. **Typing someone's whole address in "Add a candidate" can add someone else.**
   - Input: mariana@example.com gets an account, and then iana@example.com does. On the desk of an open election with no offices, the secretary types `iana@example.com` and presses Enter.
   - Right: Iana is added. The field asks for a name or an email, and that address is exactly hers.
   - Seen: Mariana is the highlighted suggestion, and is added with no question. Members see her as a candidate, and she's mailed that she is one. Iana isn't added.
   - With eight earlier accounts like that (Mariana, Juliana, Luciana, Fabiana, Tatiana, Adriana, Diana and Eliana), Iana isn't offered at all for her whole name or her whole address, and nothing says that the list is cut short. Typing both, as `Iana iana@example.com`, finds her.
2. **The keyboard shortcuts do nothing after the link "Your answers".**
   - Input: on a published election's overview, a member clicks "Your answers", and presses 4, d, n and 2.
   - Right: statement 1 is Agree and counts double, and statement 2 is Disagree, as that screen's "Keyboard shortcuts" says. The keys do work after "Start answering".
   - Seen: nothing is saved, and the screen stays on statement 1.
3. **An unsent new election forgets which election it copies.**
   - Input: under "New election", type a title, and choose an election of four statements under "Copy the statements of". Press Escape, open "New election" again, and press "Create draft".
   - Right: a draft with the four statements. NOTES.md says that an election's unsent details are kept unless the secretary presses Cancel.
   - Seen: the title is back, with "You typed this earlier", but the choice has gone back to "No other election", and the draft has no statements. A reload loses the choice too.
4. **A long name with no spaces widens a phone's page.**
   - Input: a candidate's name is `joao.pedro.albuquerque.vasconcellos@softwarelivre.example.org.br`, and a member reads the published election at a width of 360.
   - Right: the name wraps, as it does in the heading of its card.
   - Seen: it runs out of the card and off the screen, and "Your matches", "All replies" and that candidate's comparison all scroll sideways. A name of 74 characters with spaces fits on its comparison.

### For the owner to decide
README.md or NOTES.md allows each of these. I tried each, and it could hurt someone.
- **Removing a candidate erases their replies, and they aren't told.** If they're added again, they only get the usual "Your questionnaire is open". One who had finished may ignore that, and be published as having skipped everything. The secretary is warned at both steps.
- **A second account gets round the rule against running one's own election.** A secretary can invite another address of theirs under any name, even a rival's, and add it as a candidate, with no admin's help. Members then see two candidates of one name. Likewise, a candidate whose other account is a secretary can remove a rival and publish.
- **A highlight goes only by place.** In an office with as many seats as candidates, one who replied to nothing has a place within the seats, at 0%. A candidate whose account is disabled after publication is still shown as the closest, with no mark.
- **A skip can count as "against you".** That's the open question in NOTES.md, and departs from the ticket. A candidate who said nothing gets the same count as one who strongly disagreed.
- **Whoever hosts the server can read the sealed replies,** which are plain text in its files. Its log also names each member who answers.

## 2027-01-09, at 79e37c2
A second look at the same code, where the review above didn't go. One small bug, in the Portuguese. Again I found no leak and no lost data. I didn't retry the four bugs above.

### What I tried
- **Upgrades:** data from a build of c517a84, which was killed and replaced by `stet release`'s server. Replies, distances, sessions, an unused invitation and an open tab's typing all survived. Going back works until there's an office, and is then refused. Restarts with ADMIN_EMAIL naming a candidate or a demoted admin, and with no mail settings. `stet deploy docker` and out/backup are still untried, since this machine lacks the tool that writes them.
- **Accounts:** invitations that are repeated, expired, disabled, withdrawn or overtaken by joining, a dozen odd addresses, a link used twice, and a role or a session lost with a screen open.
- **Leaks:** replying to a draft or answering one is refused as for no election, and a rival's open page isn't woken by a sealed reply.
- **The page, in Chromium:** Back and Forward between an election and its copy, double clicks, one reply edited on two devices, reordering on a slow line, and typing kept through a new password and for 28 days. The due date west of UTC, browsers in four languages, dark mode, widths from 320, and 30 candidates in 20 offices on a phone.
- **Size:** 3,000 accounts, and 300 connections following an election of 40 statements and 15 candidates while five members answered. The slowest answer took 14 ms.

### Bugs
1. **Some refusals are in English on the Portuguese page.**
   - Input: a member who reads in Portuguese opens a link to an election's desk, `/elections/ID/desk`, as a secretary might paste it after publishing. `/people` does the same.
   - Right: a refusal in Portuguese, as `/elections/ID/reply` gives. README.md says that the app is in both languages, and NOTES.md excepts only what people write.
   - Seen: the heading is "You don't have permission to do that.", over the button "Ir para as eleições".
   - A secretary gets the same English sentence under "Convidar alguém", on inviting again someone whom an admin has invited as a secretary. And "Cancelar convite", pressed just after the person has accepted, gives "That account may be in use, so it can't be withdrawn." `stet build` lists neither sentence as missing.

### For the owner to decide
README.md or NOTES.md allows each of these, or doesn't rule it out. I tried each.
- **Opening doesn't mention a correction that's typed but not saved.** The secretary edits a statement to add "NÃO", leaves its form open, and presses "Open to candidates". The question is the usual one, and the candidates get the old wording, which can't be changed any more. The typing is then shown as unsaved. The only remedy is a copy, which every candidate has to answer afresh, and its mail doesn't say that it replaces the first.
- **In older data, a candidate who is still an admin can take the election over.** README.md says to have another admin demote them, and warns only that they can give roles. In test/old_data that candidate also disabled the other admin and the secretary. They then invited a secretary of their own, who published before any rival had replied.
- **A candidate whose invitation has expired is mailed a questionnaire that they can't open.** Invite and add someone, and open the election eight days later. They get the usual mail, but their invitation's link is dead and "Forgot your password?" sends nothing. The desk marks them as it does any invitee, so the secretary can't tell that they need a new invitation.
- **Inviting someone again can take their role away.** An admin invites Rui as a secretary, and later sends a new invitation without touching "Their role", which starts at Member. Rui is now a member, and no message says so.
- **"Start answering" under an office may open another office's statement.** With three statements for President and then one for Council, the button under Council opens the first, and answering that leaves Council's list empty.

# Reviews

## 2027-01-09, at ab8f7e8
Four bugs, all on the page. I found no wrong match, no leak of a reply or an answer, and no loss of saved data.

### What I tried
- **The built server:** 240 random lists of matches against a model of my own, with each member's answers sent at once. Sealed replies as a visitor, a member, a rival and an admin. A repeated call, two admins demoting each other at once, a kill and a restart, and a store that's cut short, which it refuses to open. Mail that's refused or deferred among good mail, across a restart. 300 longest statements with 1,500 longest replies, where matches took 6 ms.
- **The page, in scenes and in Chromium:** answering on a slow, lossy or dead line, and erasing meanwhile. Unsent typing through a reload, a second device, a restart, a change of language and a change of account. Back after signing out, a desk that changes behind a question, odd addresses, dates and names, Portuguese, and a phone's width.

### Bugs, worst first
1. **Typing someone's whole address in "Add a candidate" can add someone else.**
   - Input: mariana@example.com gets an account, and then iana@example.com does. On the desk of an open election with no offices, the secretary types `iana@example.com` and presses Enter.
   - Right: Iana is added. The field asks for a name or an email, and that address is exactly hers.
   - Seen: Mariana is the highlighted suggestion, and is added with no question. Members see her as a candidate, and she's mailed that she is one. Iana isn't added.
   - With eight earlier accounts like that (Mariana, Juliana, Luciana, Fabiana, Tatiana, Adriana, Diana and Eliana), Iana isn't offered at all for her whole name or her whole address, and nothing says that the list is cut short. Typing both, as `Iana iana@example.com`, finds her.
2. **The keyboard shortcuts do nothing after the link "Your answers".**
   - Input: on a published election's overview, a member clicks "Your answers", and presses 4, d, n and 2.
   - Right: statement 1 is Agree and counts double, and statement 2 is Disagree, as that screen's "Keyboard shortcuts" says. The keys do work after "Start answering".
   - Seen: nothing is saved, and the screen stays on statement 1.
3. **An unsent new election forgets which election it copies.**
   - Input: under "New election", type a title, and choose an election of four statements under "Copy the statements of". Press Escape, open "New election" again, and press "Create draft".
   - Right: a draft with the four statements. NOTES.md says that an election's unsent details are kept unless the secretary presses Cancel.
   - Seen: the title is back, with "You typed this earlier", but the choice has gone back to "No other election", and the draft has no statements. A reload loses the choice too.
4. **A long name with no spaces widens a phone's page.**
   - Input: a candidate's name is `joao.pedro.albuquerque.vasconcellos@softwarelivre.example.org.br`, and a member reads the published election at a width of 360.
   - Right: the name wraps, as it does in the heading of its card.
   - Seen: it runs out of the card and off the screen, and "Your matches", "All replies" and that candidate's comparison all scroll sideways. A name of 74 characters with spaces fits on its comparison.

### For the owner to decide
README.md or NOTES.md allows each of these. I tried each, and it could hurt someone.
- **Removing a candidate erases their replies, and they aren't told.** If they're added again, they only get the usual "Your questionnaire is open". One who had finished may ignore that, and be published as having skipped everything. The secretary is warned at both steps.
- **A second account gets round the rule against running one's own election.** A secretary can invite another address of theirs under any name, even a rival's, and add it as a candidate, with no admin's help. Members then see two candidates of one name. Likewise, a candidate whose other account is a secretary can remove a rival and publish.
- **A highlight goes only by place.** In an office with as many seats as candidates, one who replied to nothing has a place within the seats, at 0%. A candidate whose account is disabled after publication is still shown as the closest, with no mark.
- **A skip can count as "against you".** That's the open question in NOTES.md, and departs from the ticket. A candidate who said nothing gets the same count as one who strongly disagreed.
- **Whoever hosts the server can read the sealed replies,** which are plain text in its files. Its log also names each member who answers.

# Reviews

## 2027-01-08, at 26ed7e2

Three bugs, none of them in undoing or in the digest's promise. I found no way to leave out an owed thread, mention a change twice or alter an issue.

### Bugs, worst first

**1. A stranger can hold up everyone's code to join for five minutes.**
- Input: the relay never answers RCPT for addresses that begin with "hang", as in test/relay.py. A visitor asks to join as hang0@example.com to hang7@example.com. A second later, someone asks to join as good@example.com.
- Right answer: their code is sent at once. Rule 26 says that a bad address doesn't hold up account mail. README.md's only exceptions are for issues and confirmations, and are 30 seconds.
- What happened: the built server sent it after 299 s, and its log had no warning. With four such addresses it took under 0.1 s. Likewise, an invitation took 300 s after nine invitations to such addresses.

**2. A member can take another account's name.**
- Input: one account is "Ann Lee". Another renames itself "Ann Lee" followed by U+FFFC, and posts.
- Right answer: "Someone else already has that name." Rule 17 says that invisible characters and capitals make no difference.
- What happened: it was accepted, and Chromium draws the two names exactly alike. "Admin" followed by U+FFFC was accepted too, from the form at /account.
- Two other spellings get through:
  - `Ann\u{2800}Le\u{1160}e`, though NOTES.md says that each of those characters counts both as a space and as nothing, and each alone is refused. How it looks depends on the fonts.
  - "IŞIK", when another account is "Işık". That's the same Turkish name in capitals.

**3. A name or a thread's title can be invisible.**
- Input: a member renames themselves to U+FFFC alone, and starts a thread with that as its title.
- Right answer: both are refused. NOTES.md says that each needs a character that can be seen.
- What happened: both were accepted. In Chromium their posts show no author, and the forum has a row with no title to read or click on.

### For the owner to decide
README.md or NOTES.md admits each of these. I tried them, and each could hurt someone.
- **A slip can't be undone once an issue has reported it,** even seconds after it was recorded, though the ticket allows the whole hour. This is the open question in NOTES.md.
- **A relay that's set up wrongly can lose a whole mailing.** Mail failed at once when RCPT got "550 SMTP AUTH is required", "554 5.7.1 Relay access denied" or "553 5.7.1 Sender address rejected: not logged in", and nothing can send it again. NOTES.md says both that any 5xx for a recipient is final, and that a relay that wants a login or refuses the sender is tried again. At RCPT, only 530 was.
- **One visitor closed the form for mail in four seconds,** and 1,000 addresses each got a mail.
- **Many accounts can fill the server.** One client joined 30 times and wrote 3,000 of the longest posts in nine seconds, which took the server from 37 MB to 104 MB.
- **"Admin" with a Cyrillic А is accepted,** and looks the same. Only the "Editor" badge tells them apart, and an ordinary member has no such protection.
- **A first story sends visitors verdicts that its editor wasn't shown in the preview.** A thread that fell through and was then resolved reads "Resolved", but the reply has both verdicts and their times.
- **A starter can keep an issue from coming out.** By recording and undoing on one thread, one had Publish refused 18 times in a row before the daily limit stopped them.
- **Readers at whom the relay hangs delay an issue for the rest.** Seven delayed 100 others by 32 s, though README.md says that it takes more than eight. Thirty-two delayed them by up to 155 s.

One more isn't written down: what's typed in a post after pressing Save, while a slow save is on its way, is dropped without a word. The reply form and the desk keep such typing.

### What else I tried
- **Undo, in the built server:** as a visitor, another member, an editor and an admin; sixteen at once; across a kill; and 40 races with Publish, each of which had exactly one winner.
- **Mail, through a scripted relay:** 4xx and 5xx at each stage; control characters, lone dots and encoded words in subjects and lines; and odd addresses. No reader's address reached the log, even when the relay quoted it.
- **Accounts and limits:** an editor inviting over an admin or a member, joining with an invited address, a changed ADMIN_EMAIL, 130 replies from 16 callers at once, and huge ids and page numbers.
- **Size:** 153 issues, the last two with 900 follow-ups and every story at its limit. The desk loaded in under 0.4 s.
- **The page, in scenes:** typing during a slow save, and through a rename, a take-down, an undo, a sign-out and full storage; an undo that's offline past its hour; odd URLs; and the longest note on a phone.

I didn't try restoring a backup, a lost acceptance, an issue over 2 MB or data from an earlier release.

# Reviews

## 2027-01-08, at 26ed7e2

Three bugs, none of them in undoing or in the digest's promise. I found no way to leave out an owed thread, mention a change twice or alter an issue.

### Bugs, worst first

**1. A stranger can hold up everyone's code to join for five minutes.**
- Input: the relay never answers RCPT for addresses that begin with "hang", as in test/relay.py. A visitor asks to join as hang0@example.com to hang7@example.com. A second later, someone asks to join as good@example.com.
- Right answer: their code is sent at once. Rule 26 says that a bad address doesn't hold up account mail. README.md's only exceptions are for issues and confirmations, and are 30 seconds.
- What happened: the built server sent it after 299 s, and its log had no warning. With four such addresses it took under 0.1 s. Likewise, an invitation took 300 s after nine invitations to such addresses.

**2. A member can take another account's name.**
- Input: one account is "Ann Lee". Another renames itself "Ann Lee" followed by U+FFFC, and posts.
- Right answer: "Someone else already has that name." Rule 17 says that invisible characters and capitals make no difference.
- What happened: it was accepted, and Chromium draws the two names exactly alike. "Admin" followed by U+FFFC was accepted too, from the form at /account.
- Two other spellings get through:
  - `Ann\u{2800}Le\u{1160}e`, though NOTES.md says that each of those characters counts both as a space and as nothing, and each alone is refused. How it looks depends on the fonts.
  - "IŞIK", when another account is "Işık". That's the same Turkish name in capitals.

**3. A name or a thread's title can be invisible.**
- Input: a member renames themselves to U+FFFC alone, and starts a thread with that as its title.
- Right answer: both are refused. NOTES.md says that each needs a character that can be seen.
- What happened: both were accepted. In Chromium their posts show no author, and the forum has a row with no title to read or click on.

### For the owner to decide
README.md or NOTES.md admits each of these. I tried them, and each could hurt someone.
- **A slip can't be undone once an issue has reported it,** even seconds after it was recorded, though the ticket allows the whole hour. This is the open question in NOTES.md.
- **A relay that's set up wrongly can lose a whole mailing.** Mail failed at once when RCPT got "550 SMTP AUTH is required", "554 5.7.1 Relay access denied" or "553 5.7.1 Sender address rejected: not logged in", and nothing can send it again. NOTES.md says both that any 5xx for a recipient is final, and that a relay that wants a login or refuses the sender is tried again. At RCPT, only 530 was.
- **One visitor closed the form for mail in four seconds,** and 1,000 addresses each got a mail.
- **Many accounts can fill the server.** One client joined 30 times and wrote 3,000 of the longest posts in nine seconds, which took the server from 37 MB to 104 MB.
- **"Admin" with a Cyrillic А is accepted,** and looks the same. Only the "Editor" badge tells them apart, and an ordinary member has no such protection.
- **A first story sends visitors verdicts that its editor wasn't shown in the preview.** A thread that fell through and was then resolved reads "Resolved", but the reply has both verdicts and their times.
- **A starter can keep an issue from coming out.** By recording and undoing on one thread, one had Publish refused 18 times in a row before the daily limit stopped them.
- **Readers at whom the relay hangs delay an issue for the rest.** Seven delayed 100 others by 32 s, though README.md says that it takes more than eight. Thirty-two delayed them by up to 155 s.

One more isn't written down: what's typed in a post after pressing Save, while a slow save is on its way, is dropped without a word. The reply form and the desk keep such typing.

### What else I tried
- **Undo, in the built server:** as a visitor, another member, an editor and an admin; sixteen at once; across a kill; and 40 races with Publish, each of which had exactly one winner.
- **Mail, through a scripted relay:** 4xx and 5xx at each stage; control characters, lone dots and encoded words in subjects and lines; and odd addresses. No reader's address reached the log, even when the relay quoted it.
- **Accounts and limits:** an editor inviting over an admin or a member, joining with an invited address, a changed ADMIN_EMAIL, 130 replies from 16 callers at once, and huge ids and page numbers.
- **Size:** 153 issues, the last two with 900 follow-ups and every story at its limit. The desk loaded in under 0.4 s.
- **The page, in scenes:** typing during a slow save, and through a rename, a take-down, an undo, a sign-out and full storage; an undo that's offline past its hour; odd URLs; and the longest note on a phone.

I didn't try restoring a backup, a lost acceptance, an issue over 2 MB or data from an earlier release.

## 2027-01-08, a second look, at 4507094

Three more bugs, none of which loses data. I too found no way to leave out an owed thread, mention a change twice or alter an issue. The code hasn't changed since the review above, so its bugs stand.

### Bugs, worst first

**1. An editor can't pick a thread if eight newer ones have its title's words.**
- Input: a member starts "Parking", and No. 1 comes out without it. Eight more threads follow, from "Parking on Elm Street" to "Parking on Quay Street". The editor types "Parking" in "Add any other thread".
- Right answer: they can add "Parking". NOTES.md says that an editor can pick any other thread.
- What happened: the list had just the eight others, with no sign that there were more. That's the whole title, so there's nothing to add to narrow it. The thread isn't suggested, and its own page has no way to pick it, so the editor can't get at it until there's new activity in it.

**2. Publishing can fail because of mail, when memory is nearly full.**
- Input: a server with STET_MEMORY=256M has 5,000 readers of every issue, and a ready issue of one story. About 80 members write the longest posts until one is refused. The editor then publishes.
- Right answer: the issue comes out, as it does with no readers. Rule 24 says that publishing never fails because of mail.
- What happened: it was refused four times in 75 s, with 507 "This site has no room to save that", though a member's reply had just been accepted. Once the readers had all stopped, the same call was accepted, on a server that by then refused replies. A server that was filled likewise but had no readers published at once. So README.md is also wrong that a full server refuses "with or without readers".

**3. A Hebrew name scrambles its threads' rows in the forum.** This one is only cosmetic.
- Input: a member named "דנה לוי" starts a thread, which gets one reply.
- Right answer: the row has the name, and then "2 posts".
- What happened: Chromium draws the count on the far side of the name, so the row reads "2 · NAME posts · now".

### For the owner to decide
README.md admits the first three, but makes the first two sound milder than they are.
- **A reader can get many copies, and not just two.** A relay that took one reader's mail and hung up before confirming it, every time, delivered nine copies in five minutes, and the mail was still waiting. A link to confirm came seven times in about a minute. Each mail's copies had one Message-ID.
- **A stranger can hold up everyone's link to confirm.** After requests for 320 addresses at which the relay hangs, a good address waited 460 s, where README.md's figures give 300. After 64 it waited 59 s, and after 31 not at all. Rule 26 makes no such exception.
- **An issue over 2 MB is previewed as ready, and then refused with just "the request is too large".** It took 1,200 follow-ups of the greatest length. Shorter lines got it published.
- **One member can take half of the server's memory by editing one post.** Edits have no daily limit, and 6,000 of them took a 256 MB server from 30 MB to 136 MB in five seconds. It was as high after a restart. Another 94,000 only took it to 156 MB, and others could still post and publish. But since a visitor had also asked for one address 10,000 times, the form for mail then answered 507.

### What else I tried
- **Earlier releases:** data from ac99bd9, 18d7177 and c15fb71, with a ready draft, shared names, a day's posts and waiting mail. The issues and the preview were unchanged, the limit and Undo applied, and the mail went once.
- **Mail, in the built server:** a tenth of the readers getting 421, 450, 451, 452 or a dropped connection, which held up nobody else; SIGTERM during a mailing; a mailing that waited while memory filled; a link for stopping followed from another site in Chromium; and SITE_URL with a port, a path or a last slash.
- **Size:** 30,000 readers each got one copy, within about ten seconds. Searching 20,000 threads, and deleting one with 20,000 posts, each took under 0.2 s.
- **The page, in scenes:** asking, confirming and stopping with lost or late replies; stopping from a disabled member's browser; different typing for one story in two tabs; typing or confirming while another editor publishes; a rename just before a line is saved; and a post that moves to another page while it's being edited.
- **Also:** markup in names and titles on the screens that the server draws, a clock that's set back across a restart, and forgetting an address while the relay is down.

I couldn't try restoring a backup, since `stet deploy backup` doesn't make out/backup with this copy of Stet.

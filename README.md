# The Follow-Up

A forum with a hand-edited digest that remembers which threads it mentioned. Members discuss things, and whoever started a thread records how it turned out, with an hour to undo a slip. An editor writes a short issue for visitors. Earlier stories whose outcome has changed take its first places, and it can't be published without them. Anyone can get every issue by mail, or just one story's follow-ups, without an account.

    ADMIN_EMAIL=you@example.com ADMIN_PASSWORD=… stet run --watch

That serves it at http://127.0.0.1:8081, and needs Node 22.15 or later. Sign in as the admin to use the editor's desk, or to make someone an editor under People. Admins can demote or disable each other. Anyone can join, with a code that's mailed to them, unless share/joining.stet says otherwise. `stet run` prints the mail.

NOTES.md has the rules, and the choices that the brief left open. In the code, start at src/state.stet, which has the data and lists its rules. src/lineup.stet and src/publishing.stet make an issue, src/mailing.stet, src/delivery.stet and src/handover.stet mail it, src/access.stet says who may do what, and site/ is the page.

## What's proved
`stet prove` shows all of this. The proofs take Stet's store and sign-in on trust, and say nothing of a call that panics, which saves nothing. "An editor" includes an admin.

**No change to the saved data can break these.** They're also checked as each change is saved (src/state.stet).

The digest:
- No issue leaves out a featured thread whose outcome has changed, and those threads come first.
- A story holds just those changes of its thread that no earlier story did. Only a published story settles what's owed.
- A story is about a thread that exists. It names the last issue that had that thread, and the verdict there.
- An issue's title, introduction, headlines and lines are the ones in the draft. Each headline and line was saved after its thread's latest outcome or undo.
- An issue has its publisher's name and the time that it came out.
- Issues come out one at a time, are numbered from 1, and have at least one story.
- A published issue never changes, and a featured thread is never deleted.
- Only an editor changes the draft or publishes.

The forum:
- Only a thread's starter records its outcome. No outcome is rewritten, except that an editor can make its note "Note removed".
- An outcome is only removed by an undo, or with its thread. Only the starter undoes one, only the latest, only within its hour, and never once an issue has reported it. Its time is kept, for the daily limit.
- Nobody posts under another's account, or changes another's post or title. Only an editor removes another's post, deletes a thread, or makes another's title "Title removed".
- No member writes more than 100 posts in 24 hours, counting those that were removed.
- Each change to a thread's title, posts or outcomes raises its revision, which is a count that tells a changed thread from the one that an editor saw.
- Nobody gets a name that counts as the same as another account's. The exceptions are "Name removed", a name that they already shared, and an admin who's added as the server starts. Which spellings count as the same is only tested.

Mail to readers:
- An address is only subscribed, to every issue or to a story, by using up a live link that was made for that address and that choice. It starts with the next issue. A link lasts 24 hours, and works once.
- An issue comes out with every address in its backlog, which is the list of those whose mail has yet to be queued. An address leaves that once. It's queued one mail then if it's subscribed to some of the issue, and otherwise none. Mail is never queued in any other way.
- A queued mail is dropped once its address is subscribed to none of it.

The rest of a mail's way is only tested: that a link goes only to its address and can't be used without its code, that Confirm subscribes and Stop unsubscribes, that a subscription lasts until it's stopped, that a backlog empties once there's room, and that queued mail is sent, with just the parts that its reader still wants.

**Read in order, the issues give each change of a featured thread exactly once,** apart from those that are still owed (src/back_issues.stet). That includes the changes before its first story, of which the page shows only the last verdict. A story is marked as a follow-up if it was owed, and not otherwise. This proof begins with an empty store.

**A thread's count of outcomes never goes back,** since it counts undos too, and it rises whenever a verdict or its date changes (`steps_never_repeat` in src/outcomes.stet). A line, an outcome and an undo each come with the count that their sender saw, so one that's out of date can't pass for a current one.

**These hold for today's queries and mutations,** from a function's arguments to its result. They don't cover the network or the page, so it's only tested that a thread's page gets the right count and revision, and that any screen sends back what it showed. The server can also refuse a call that these rules accept, as when its memory is full or an issue is over 2 MB.

The digest:
- A visitor who asks for an issue, or for the latest, gets all of its stories and changes, in order and as they were published. The archive lists every issue, and a story so far has every mention of its thread. Each of the front page's open stories is as it was published.
- The desk's follow-ups are just the threads that are owed. For each story, the desk is sent every outcome that readers haven't been told.
- A line is saved as its editor sent it, and only if its count of outcomes is current. No other change to the draft rewords a line or marks it as current.
- An issue can be previewed if it has a title, a story, at most six picks and a current line for each story, and not otherwise. Publishing saves what the editor previewed. It's refused if that preview is out of date, and not otherwise.
- Publishing queues no mail, and changes no reader's row. That it works on a full server is only tested.

The forum:
- An outcome is saved as its starter sent it, with the time that they did, and only if its count is current. It's never its thread's eleventh in 24 hours, counting those that were undone.
- An undo is accepted if it's from the starter, its count is current, and the latest outcome is unreported and less than an hour old, and not otherwise. It removes that outcome and its note, and no other, and keeps the time that the forum's list is sorted by. The query behind the Undo button follows the same rule.
- A thread is only deleted at the revision that its editor sent.
- A title, note or name is only taken down if it's the one that its editor sent. Every verdict and date, what's owed, the draft and the published issues stay as they were.

Privacy:
- The digest's six queries depend on nothing but the published issues. The forum's five don't depend on the draft or on who gets mail. That includes their refusals (src/privacy.stet).
- The subject and text of each mail to a reader don't depend on the forum or the draft. Nor do the queries behind the pages for confirming and stopping.
- Whether a request for mail is accepted doesn't depend on which valid address it has. Once mail is set up, it's refused if its story was never published or 1,000 requests are waiting, and not otherwise. Counting those is only tested.

**No index, sum or limit in the page's own code can make it panic,** whatever is in its address, its fields or a reply (site/src/app.stet). That doesn't cover Stet's parts.

## What's only checked
- As each change is saved: that only an editor or an admin sets someone else's name, that they can only change it to "Name removed" unless its owner has yet to accept an invitation, that a new name or thread title has a character that can be seen, and that a new name has no blank or direction mark.
- As each change is saved, and as a new release starts: that an issue's sent, waiting, failed and dropped mails add up to the number that were owed. While it has a backlog, the mail in that is taken to be the rest.
- As a new release starts: that the issues which were saved before it agree with the forum's outcomes and with what's owed. If they don't, it refuses to start (`stet doc STORE-RULES.invariants`).
- By the compiler: that only the functions listed in src/main.stet open or make a saved post or draft, and that no change skips its proof.

## What's only tested
Run `stet test --scripts` for these. The two scripts in slow/ are run by hand, and each says how.

- That an issue has its editor's picks, in their order. Also the order among the follow-ups, that a seventh pick is refused, the suggestions, which picks the desk lists, and which open stories the front page has. Generated steps by two editors and two members, on ten threads, are compared with a plain model, and a test makes sure that they reach each of its refusals.
- That the desk's search offers each thread that isn't in the issue once, shows what tells it from others with its title, and adds the one that was chosen.
- That the desk loads, and that a valid line, outcome or deletion isn't refused.
- That a post within the limit is accepted, the wait that a refusal gives, and that posts from before there was a limit are counted too.
- Which spellings count as one name, which characters can't be seen, and that a free name in any of several scripts is accepted.
- Whose name an editor may take down, and that words which were taken down are on no screen and in none of the forum's rows. The draft and the issues keep their own copies, as do backups, and the store's files do for a day or two.
- That the forum's filters and the reminder follow an undo, what each refusal says, and undoing from two tabs, through crashes and while an issue is being published.
- That publishing works in races, through crashes, with 624 follow-ups, and while readers come and go. slow/full_memory.py tries it on a full server with 5,000 readers, and src/backlog.tests has readers confirm and stop while mail waits for room.
- That an earlier release's names, titles and waiting mail still work (slow/upgrade.py).
- What each reader's mail says, and the editors' numbers. Generated steps in which readers confirm and stop while the relay comes and goes are compared with a plain model.
- That only an unknown address loses a mail of any kind, at each stage of handing it over, and that refused mail holds up no other.
- That mail outlasts crashes and outages, when it fails, that other mail doesn't wait behind 5,000 readers, and how long each kind waits behind addresses at which the relay hangs.
- The limit of three links a day, the link for stopping, one-click Unsubscribe, that an address is forgotten, and that no screen has a reader's address.
- That no other route tells a visitor what's in the forum, or a member what's in the draft.
- That the draft's title and introduction are the ones that an editor typed, that the limit on changes of outcome ends after 24 hours, and the rest of the forum and the accounts.
- All that the page shows and sends, including that it sends back the count of outcomes or the revision that its editor or starter was looking at, asks before an undo, warns about typing that's older than an outcome or an undo, holds Publish back while typing is unsaved, and gives editors their badge.

## Parts
The page uses Stet's look, dialog, menus, tabs, toasts, combobox, sortable, data_table and pagination. The lists of threads and issues aren't data tables, since each is read as headlines in one fixed order. The desk doesn't use panes, since it scrolls as one page and stacks on a phone. Outcomes aren't shown in diff_view, since each is a new statement and not an edit of the last. A thread's posts don't use relative_time, which gives the exact time only to a mouse.

## Putting it online
A member may write 100 posts in 24 hours. That doesn't stop someone with many accounts, who can still fill the server's memory. To admit people by invitation only, set `anyone_may_join` to false in share/joining.stet, and release again. Editors then invite each person under People.

Nobody can take a name that's in use, but lookalike letters aren't guessed at. "Admin" with a Cyrillic А is another name. A name that an earlier release saved backward, behind a direction mark, stays until it's changed or taken down. Only an editor's or an admin's posts have the "Editor" badge.

### Mail
**One visitor can close the form for mail for a day,** by entering 1,000 addresses, since there's no limit for each visitor. Readers who have confirmed aren't affected.

**A reader can get an issue twice,** if the relay took the mail and its acceptance was lost. That happens if the connection breaks just then, or the server is killed before it has saved the acceptance, which can affect up to eight readers each time. The same goes for a link to confirm. Both copies have one Message-ID, so many mailboxes hide the second. Restoring a backup sends again whatever was waiting in it, and brings back addresses that have stopped since.

**Only a refusal with the status 5.1.1 or 5.1.2 is for good.** Those mean that there's no such mailbox or domain. After any other, the log has the relay's codes and the mail is tried again, without holding up other mail. That goes on for three days for an issue, an invitation or a link to reset a password, for as long as a link to confirm works, and for an hour for a code to join.

**Addresses at which the relay hangs hold up other mail of the same kind.** Each try at one takes 30 seconds, and Stet sends fewer mails at a time while they fail.

| Kind | The wait behind such addresses | For example |
|-|-|-|
| Codes to join | None behind 7, and under a minute behind 11. Then about 8 seconds for each | 25 minutes behind 200 |
| Invitations and links to reset a password, which share a queue | The same | 10 minutes behind 80 |
| Links to confirm | None behind 31. Then about 2 seconds for each | 8 minutes behind 320, and 28 behind 990 |
| Issues | Up to 30 seconds for each of their mails that's waiting, from any issue | 32 seconds behind 7 readers, and 136 by their third issue |

A code isn't sent once its request is an hour old, so a stranger who asks for some 500 can still keep others from joining for a while. If the relay hangs only once it has the whole message, a try takes 50 seconds for account mail and 10 minutes for readers' mail, and the waits grow to match.

Mail programs offer one-click Unsubscribe only if SITE_URL is https and the relay signs mail with DKIM.

Publishing only counts an issue's readers, and its mail is then queued 200 addresses at a time. So it needs no more room for having readers: on a 256 MB server that had begun to refuse posts, an issue of 120 stories for 5,000 readers came out in under 0.1 s. The mail waits for room if it has to, and the editors see it as waiting. A server that's fuller still can refuse an editor too.

### Releasing
Stet's pages are experimental, and `stet doc KNOWN.pages` lists their known bugs.

An earlier release won't start on data that this one has saved, so back up before you deploy.

After changing a saved type, run `stet accept`. For a hosting service, run `stet release --verify --target x86_64-linux-gnu` and then `stet deploy docker`, which adds a Dockerfile and out/backup. Ship everything in out/, and give it these settings. `stet doc DEPLOY BACKUPS` has the rest.
- HOST=0.0.0.0 serves other machines, and PORT is 8080 by default. HOSTS lists the names that people call it by, separated by commas, such as notes.example.com or a router's nas.lan or nas.fritz.box. The server refuses any other, apart from an address or a local name such as localhost.
- STET_BEHIND_PROXY=https says that a proxy in front of it handles TLS. With no proxy, as on a local network, set it to `none`. Passwords and cookies then travel unencrypted.
- DATA is the folder that it saves in, which has to be on a disk that lasts. After the first start, set DATA_THERE=1, so that it won't start empty if that disk is missing. Back it up with `out/backup --from FOLDER --to NEW_FOLDER`, and never with cp.
- ADMIN_EMAIL and ADMIN_PASSWORD add an admin. Use an address that's yours, since its mail can reset the password. If no admin can sign in, a new address adds another.
- SMTP is the mail relay's HOST:PORT, and SMTP_LOGIN is user:password@HOST if it needs a login. MAIL_FROM is the sender's address, and SITE_URL is where a mail's links lead.

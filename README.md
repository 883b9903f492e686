# The Follow-Up

The Follow-Up is a forum with a hand-edited digest that reports how its stories turned out. Members discuss things, and whoever started a thread records its outcome, with an hour to undo a slip. An editor picks a few threads and writes a line about each, for visitors who don't follow the forum. If an earlier story's outcome has changed, it takes a first place in the next issue, which can't be published without it. Anyone can get every issue by mail, or just one story's follow-ups, without an account.

## Try it
You need Stet, and Node 22.15 or later. Run this in the project's folder:

    ADMIN_EMAIL=admin@example.com ADMIN_PASSWORD=a-long-password stet run --watch

That starts an empty site with one admin, who is also an editor. It saves in the folder data/, and prints any mail instead of sending it. Open http://127.0.0.1:8081, and follow these steps.

1. Press **Sign in or join**, and sign in as `admin@example.com` with `a-long-password`.
2. Press **Start a thread**. Give it the title `Bridge` and the first post `When will it reopen?`, and press **Start the thread**.
3. Open the **Editor's desk**, and press **Add** beside Bridge. Give the issue the title `High water`, and press **Save title**. Write the line `The bridge is shut.`, and press **Save story**.
4. Press **Preview and publish**, **Publish No. 1** and **Publish it**. Visitors can now read No. 1.
5. Open Bridge in the **Forum**, and press **Record the outcome**. Choose **Resolved**, write `It reopened today.`, and press **Record it**.
6. Go back to the **Editor's desk**, where Bridge is now under "Follow-ups you owe". Save the title `Dry again` and the line `The bridge is open.`, and publish No. 2 in the same way.

No. 2 has Bridge under "How it turned out", marked "Was open in No. 1" and then "Resolved". A test, src/readme.tests, follows the same steps.

Other people join with a code that's mailed to them. An admin can make them editors under **People**, in the account menu. NOTES.md says who may do what, and gives the rules in full.

## What's proved
`stet prove` shows all of this for every input. The proofs take Stet's store and sign-in on trust, and say nothing of a call that panics, which saves nothing. "An editor" includes an admin.

### No change to the saved data can break these
The digest:
- No issue leaves out a featured thread whose outcome has changed, and those threads come first.
- Read in order, the issues give each change of a featured thread exactly once, apart from those that are still owed. A story is marked as a follow-up if it was owed, and not otherwise. This proof begins with an empty store.
- A story is about a thread that exists. It names the last issue that had that thread, and the verdict there.
- An issue has the words that are in the draft, its publisher's name and the time that it came out. Each headline and line was saved after its thread's latest outcome or undo.
- Issues come out one at a time, are numbered from 1, and have at least one story. Only an editor changes the draft or publishes.
- A published issue never changes, and a featured thread is never deleted.

The forum:
- Only a thread's starter records its outcome. No outcome is rewritten, except that an editor can make its note "Note removed".
- An outcome is only removed with its thread, or by an undo. Only the starter undoes one, only the latest, only within its hour, and never once an issue has reported it.
- A thread's *outcome steps*, which count each outcome that's recorded and each undo, never go back. They rise whenever a verdict or its date changes. Its *revision* rises with any change to its title, posts or outcomes.
- Nobody posts under another's account, or changes another's post or title. Only an editor removes another's post, deletes a thread, or makes another's title "Title removed".
- No member writes more than 100 posts in 24 hours, counting those that were removed.
- Nobody gets a name that counts as the same as another account's. The exceptions are "Name removed", a name that they already shared, and an admin who's added as the server starts.

Mail to readers:
- An address is only subscribed by using up a live link that was made for that address and that choice. It starts with the next issue. A link lasts 24 hours, and works once.
- An issue comes out with every address in its *backlog*, and each leaves that once. It's then queued one mail if it's subscribed to some of the issue, and otherwise none. Mail is never queued in any other way.
- A queued mail is dropped once its address is subscribed to none of it.

### Today's queries and mutations keep to these
These go from a function's arguments to its result, so they don't cover the network or the page. The server can also refuse a call that they accept, as Limits explains.

The digest:
- A visitor who asks for an issue gets all of its stories and changes, in order and as they were published. The archive lists every issue, a story so far has every mention of its thread, and each of the front page's open stories is as it was published.
- The desk's follow-ups are just the threads that are owed. For each story, the desk is sent every outcome that readers haven't been told.
- A line is saved as its editor sent it, and only if the outcome steps that came with it are current. No other change to the draft rewords a line or marks it as current.
- An issue can be previewed if it has a title, a story, at most six picks and a current line for each story, and not otherwise. Publishing saves what the editor previewed. It's refused if that preview is out of date, and not otherwise.
- Publishing queues no mail, and changes no reader's row.

The forum:
- An outcome is saved as its starter sent it, with the time that they did, and only if the outcome steps that came with it are current. It's never its thread's eleventh in 24 hours, counting those that were undone.
- An undo is accepted if it's from the starter, its outcome steps are current, and the latest outcome is unreported and less than an hour old, and not otherwise. It removes that outcome and no other, and doesn't move its thread in the forum. The query behind the Undo button follows the same rule.
- A thread is only deleted at the revision that its editor sent.
- A title, note or name is only taken down if it's the one that its editor sent. Every verdict and date, what's owed, the draft and the published issues stay as they were.

Privacy:
- The digest's six queries depend on nothing but the published issues. The forum's five don't depend on the draft or on who gets mail. That includes their refusals.
- The subject and text of a mail to a reader don't depend on the forum or the draft. Nor do the queries behind the pages for confirming and stopping.
- Whether a request for mail is accepted doesn't depend on which valid address it has. Once mail is set up, it's refused if its story was never published or 1,000 requests are counted as waiting, and not otherwise.

It's also proved that no index, sum or limit in the page's own code can make it panic. That doesn't cover Stet's parts.

## What's only checked or tested
Some rules aren't proved, but are checked as each change is saved. Only an editor sets someone else's name, and only to "Name removed" unless they're still just invited. A new name or title can be seen, and a new name has no hidden characters. An issue's mail numbers add up, where the mail in its backlog is taken to be the rest. A new release checks those numbers as it starts, and that the saved issues agree with the forum, and refuses to start otherwise.

Everything else is only tested. `stet test --scripts` runs the tests, apart from the scripts in slow/, each of which says how to run it.

- **The desk.** Tests cover the order of picks and of follow-ups, the refusal of a seventh pick, the suggestions, the search, and which open stories the front page has. Most of those are compared with a plain model, over generated steps. That the desk loads, and that a valid post, line, outcome or deletion isn't refused, is only tested too.
- **Names and takedowns.** Tests cover which spellings count as one name, which characters can't be seen, whose name an editor may take down, and that words which were taken down are gone.
- **Subscribing.** Tests cover that a link goes only to its address and needs its code, that Confirm subscribes and Stop unsubscribes, that a subscription lasts, how requests are counted, and that an address is forgotten and is on no screen.
- **Sending.** Tests cover that a backlog empties, that each reader is sent just the parts that they still want, and what refusals, hangs, outages and crashes do to each kind of mail.
- **Hard conditions.** Tests publish and undo in races and through crashes. Scripts publish 624 follow-ups, mail 5,000 readers, do that on a full server, and start on an earlier release's data.
- **Access.** Tests cover the accounts, and that no other route tells a visitor what's in the forum, or a member what's in the draft.
- **The page.** All that it shows and sends is only tested. That includes sending back the outcome steps or the revision that it showed, and holding Publish back while typing is unsaved.

## Limits
### Memory and size
All of the data is kept in memory, and a full server refuses new posts.
- **Many accounts can fill the server,** since the limit of 100 posts a day is for each member. You can admit people by invitation only, as Putting it online explains.
- **Edits have no daily limit.** Six thousand of them took a 256 MB server from 31 MB to 140 MB.
- **A full server may refuse to delete a long thread.** On a full 256 MB server, deleting one with 8,000 of the longest posts was refused, though threads of 1,000 could be deleted.
- **Mail waits while the server is full,** and goes once there's room. The issue itself still comes out, though a server that's fuller still can refuse an editor too.
- **An issue over 2 MB previews as ready, and is then refused as "too large".** That takes over 1,000 stories of the greatest length, and its editor has to shorten them.

### The forum
- **A starter can hold up an issue** ten times a day for each of their featured threads, by changing its outcome, and as often again by undoing. An editor can disable them.
- **Lookalike letters aren't guessed at,** so "Admin" with a Cyrillic А is another name. Only the "Editor" badge tells their posts apart. A name that an earlier release saved backward, behind a direction mark, stays until it's changed or taken down.
- **A right-to-left name scrambles its row in the forum,** where the number of posts is drawn on the wrong side of it.
- **A takedown doesn't reach copies.** The draft, the issues and backups keep their own, and the store's files do for a day or two.
- **Stet's pages are experimental,** and `stet doc KNOWN.pages` lists their known bugs.

### Mail
- **No mail gets through a relay that takes over 30 seconds to answer a command.** Once it has the whole message, it gets 10 minutes to accept a reader's mail, and 50 seconds for any other. After that the mail is sent again.
- **A reader can get many copies of a mail.** Each time that the relay takes one and its acceptance is lost, it's sent again. A relay that kept losing its acceptance sent one reader nine copies in five minutes. Killing the server can repeat up to eight readers' issues. The copies have one Message-ID, so many mailboxes show just one.
- **Restoring a backup** sends again whatever was waiting in it, and brings back addresses that have stopped since.
- **Only a refusal with the status 5.1.1 or 5.1.2 is for good,** since those mean that there's no such mailbox or domain. After any other, the log has the relay's codes, and the mail is tried again. That goes on for an hour for a code to join, 24 hours for a link to confirm, and three days for the rest.
- **One visitor can close the form for mail for a day,** by entering 1,000 addresses, each of which gets a mail. Readers who have confirmed aren't affected.
- **Addresses at which the relay hangs hold up other mail of the same kind,** as the table shows. A stranger who asks for some 500 codes can keep others from joining for a while. The waits are longer still if the relay hangs only once it has the whole message.

| Kind | The wait behind such addresses | For example |
|-|-|-|
| Codes to join | None behind 7, and under a minute behind 11. Then about 8 seconds for each | 25 minutes behind 200 |
| Invitations and links to reset a password, which share a queue | The same | 10 minutes behind 80 |
| Links to confirm | None behind 31. Then about 2 seconds for each | 8 minutes behind 320, and 28 behind 990 |
| Issues | Up to 30 seconds for each of their mails that's waiting, from any issue | 32 seconds behind 7 readers, and 136 by their third issue |

## Putting it online
Anyone may join unless you set `anyone_may_join` to false in share/joining.stet. Editors then invite each person under People. Any admin can demote or disable any other.

For a hosting service, run `stet release --verify --target x86_64-linux-gnu` and then `stet deploy docker`, which adds a Dockerfile and out/backup. Ship everything in out/, and give it these settings. `stet doc DEPLOY BACKUPS` has the rest.
- HOST=0.0.0.0 serves other machines, and PORT is 8080 by default. HOSTS lists the names that people call it by, separated by commas. The server refuses any other, apart from an address or a local name such as localhost.
- STET_BEHIND_PROXY=https says that a proxy in front of it handles TLS. With no proxy, as on a local network, set it to `none`. Passwords and cookies then travel unencrypted.
- DATA is the folder that it saves in, which has to be on a disk that lasts. After the first start, set DATA_THERE=1, so that it won't start empty if that disk is missing.
- ADMIN_EMAIL and ADMIN_PASSWORD add an admin. Use an address that's yours, since its mail can reset the password. If no admin can sign in, a new address adds another.
- SMTP is the mail relay's HOST:PORT, and SMTP_LOGIN is user:password@HOST if it needs a login. MAIL_FROM is the sender's address, and SITE_URL is where a mail's links lead. Mail programs offer one-click Unsubscribe only if that's https and the relay signs mail with DKIM.

Back the data up with `out/backup --from FOLDER --to NEW_FOLDER`, and never with cp. Do that before each deploy too, since an earlier release may not start on a later one's data. After changing a saved type, run `stet accept`.

## The code
Start at src/state.stet, which has the data. Its rules are in src/forum_rules.stet, src/digest_rules.stet and src/reader_rules.stet. src/lineup.stet and src/publishing.stet make an issue, src/mailing.stet follows its mail, and src/access.stet says who may do what. The page is in site/, and AGENTS.md has advice on making a change.

The page uses Stet's look, dialog, menus, tabs, toasts, combobox, sortable, data_table and pagination. The lists of threads and issues aren't data tables, since each is read as headlines in one fixed order. The desk doesn't use panes, since it scrolls as one page and stacks on a phone. Outcomes aren't shown in diff_view, since each is a new statement and not an edit of the last. A thread's posts don't use relative_time, which gives the exact time only to a mouse.

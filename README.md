# Am I in Your Memoir

A portal for a memoir's writer, their client and the client's relatives. The writer types or pastes passages, tags the relatives in each, and can move, split and join them. The client reads everything and releases passages for checking, one at a time or the rest of a chapter with one press. Each relative reads only those about them, and agrees or asks for a change. The app assembles the book that could be printed today, and shows whose reply would free the most. NOTES.md has the rules.

It's written in Stet, and starts with no settings. Create an account and start a memoir: `stet run` prints the codes and invitations that it would mail. The tests and `--watch` need Node 22.15 or later.

    stet run --watch    # serves it at http://127.0.0.1:8081, and shows each change that you save
    stet test           # checks the code and runs its tests
    stet accept         # records the stored types, before the first release and after they change
    stet release        # writes a release of the server, with the page in it, to out/

## How names are found
The app looks for each relative's first name as a word of the passage. A paste's preview tags whomever it finds. If one of them isn't tagged, the writer and the client get a warning, which stops nothing.

The first name is the first word of their name that's neither an initial nor a title, or else its first word. The Family page shows it. An initial is one letter, unless that's a wide one such as 李. Hyphens and apostrophes divide words, and the titles are aunt, auntie, uncle, cousin, grandma, grandpa, grandmother, grandfather, granny, great, tía, tío, dr, mr, mrs, ms, prof and rev.

A word that ends in n't is never a name, and one that begins with a small letter doesn't match a name that was entered with a capital. Accents and other capitals don't matter. The writer still has to check the tags:
- **It misses** a nickname, a surname alone, "my sister", a name with an ending or a prefix joined to it, one in text with no spaces such as `李明哭了。`, and one that's typed in small letters, as in `my grandma wept`.
- **It looks for the wrong word** after a title that isn't listed, so Commodore Ana Reis is looked for as Commodore, and if a first name is also a title, so Tia Reis is looked for as Reis. For the first, correct the name on the Family page.
- **It mistakes** a name that's also a word at a sentence's start, as in `Will you come?`, and anyone else who has the same first name.

## Limits
- **Whoever reads an address is taken to be that person.** A stranger who accepts at the client's address reads everything until the writer deletes the memoir. The client can move a relative's invitation to an address of their own, which the Family page then shows.
- **An untagged or retyped passage escapes an objection.** The client is shown the objection after an untagging, a split or a join, but not after a retyping. The relative is told of none of these.
- **A paste has to fit in a request of 2 MB with its tags.** The longest text leaves room for about 80 tags on each of 500 pieces.
- **"Agree and release the rest" has to fit in such a request too,** which leaves room for about 25,000 passages in a chapter. It can't know of a request that's being typed on another device.
- **Several accounts can fill the server.** Anyone may join, the limits on storage and mail are for each account, and replies aren't limited.
- **Deleting a memoir doesn't reach copies.** It can stay in the store's files for a day, and it stays in backups and downloads. Unsaved writing stays on its author's device until they sign out.

## What's proved, and what's tested
These are proved of the server. Each says where its proof stops, and three gaps apply to them all:
- **They go by the tags.** Nothing proves that a passage's tags are the people whom it mentions. The search for names, which tags a paste and warns of a missing tag, is only tested, and it can miss a relative or pick the wrong one (see above). It's also only tested that a name left in a tag field stops the save, and that a paste's tags stay with their pieces as it's edited.
- **They go by what the browser sends.** It's only tested that the page shows what the server gave it, and sends what was really shown or chosen. That includes the direction of each paragraph, the printout and the download.
- **Most don't promise that a change is taken.** That's only tested, unless the rule says "always" or "just when". Even then, a full server or a failed check at run time can stop it.

**The book and the overview**
- The book has every cleared passage, in order, and no other. A cleared passage has a yes to just those words from the client and everyone tagged. The client said yes after the last change of words or tags. If anyone is tagged, the passage is still released.
- A chapter is called ready just when it has passages and the book prints them all. For a passage that isn't cleared, which stage it's said to be at is only tested.
- The ranking lists everyone who is awaited, in order, with the right counts of the saved passages. A yes from someone who is awaited clears a passage just when the ranking counted it as one that they would free.
- For as long as a memoir exists, its writer and client get the book and the overview, and nobody else does. The cover, and the names in the ranking, are only tested.
- The overview marks someone as free to remind just when a reminder to them would be taken. What holds a reminder back, such as a mail in the last day, is only tested.

**What a relative is sent**
- Their screen has just the released passages that they're tagged in, in order, each with their own reply. None of those is cleared without their yes.
- Their screen, and whether and why a reply of theirs is refused, are the same whatever is in any other passage, anyone else's reply, the carried requests, the chapters or another relative's details. Their lists of memoirs and invitations are the same whatever the saved passages and replies are.
- The memoir's other 27 routes each give them a fixed refusal. src/privacy.stet lists those by hand, so a new route is only tested until it's added there.
- Someone else's reply, a new passage, a paste, a release to others (singly or with the rest of a chapter), or revising, moving, splitting, joining or deleting passages that are hidden from them changes nothing on their screen. That isn't proved of any other change, such as taking back a passage, moving a chapter or editing the family. It's only tested that the routes for accounts, starting a memoir and answering an invitation give nothing away, and that one memoir gives away nothing of another.

**Replies and changes**
- A reply is saved as its author's own, with their verdict, and only if the words that their browser says it showed are the passage's. A release also needs the tags and addresses to be the ones that the browser says it had. One passage's reply or release from a screen that's up to date is always taken, however much mail has been sent.
- A passage is saved with just the words and tags that the writer sent, less any space at its ends. Deleting one changes no other passage or its replies.
- Rewording or retagging a passage changes no reply and no other passage, and leaves that one uncleared and unreleased.
- No mutation lets someone reply for another, or to a passage that isn't open to them. Only the writer changes the manuscript, and only the client releases.
- Nobody enters another's memoir without an invitation to their account's address. Only its writer and its client can invite, and only the client can redirect or remove an invited relative. Nobody who has joined is replaced by another account, though the client can remove a relative who isn't tagged anywhere and add them afresh. That the address is really theirs, and that a release invites everyone who is tagged, are only tested.
- No change erases where someone was first invited, or that they declined there, while they're in the memoir. An address that's changed before the first invitation leaves no record.
- Each saved passage is in just one place in the chapters, and only the memoir's relatives are tagged. Each person has at most one account, and each account at most one part in a memoir.

The other proofs rely on that last point, and on every saved reply being to a present or earlier version of its passage. Both are proved of a new server and of every change. They aren't checked at run time, so data that an upgrade had converted wrongly could break them unnoticed.

**Agreeing to the rest of a chapter**
- The press is only taken from the client, for passages in that chapter, and only if their words, tags, releases and tagged addresses haven't changed from the version that the browser says it had.
- Each of those passages gets the client's yes to its present words, and is released if it has tags. Nothing else about it changes, and nor does any other passage, reply or carried request. The count that comes back is of the passages that were sent.
- Whatever is sent, it leaves alone a passage that the client has answered as it now stands, and one with anyone's request for a change beside it.
- It's only tested that a refused press saves nothing, and whom a press mails. So is the page's part: choosing the passages, leaving one for which a request is being typed, the counts and names, and stopping the press after a change.

**Reshaping a draft**
- A new passage or a paste is saved unreleased, at the place and with just the tags that the browser sent, and changes no other passage or reply. That a paste keeps all its words, how it's divided and its limits are only tested.
- Moving a passage or a chapter loses and doubles no passage, and changes no words, tags, release, reply or carried request. Renaming the memoir changes no passage, reply or chapter. Where a moved thing lands is only tested.
- A split or a join is only taken for the words and tags that the writer's browser says it showed. What it makes has all those words, less any space at the split, and just those tags. It's unreleased and has no replies, and no other passage or reply changes. Where it lands, that a split leaves words on both sides and that only neighbors are joined are only tested.
- Every request for a change beside the old passages is saved beside each new one. While that passage and the request's author are there, only the author can remove it, and only once they've replied to the passage. That their reply does remove it is only tested.

**Deleting, and mail**
- Only the writer can delete a memoir, and they always can with its title. How titles are compared is only tested. Afterward none of its chapters, passages, replies, carried requests or people is left, nobody has a part in it, and no other memoir, account or count of mail has changed. That its room is freed is checked on every change, and that its unsent mail is dropped is only tested.
- Each of those 27 routes gives someone who has no part in a memoir one fixed refusal, whether it's another's, deleted or made up.
- An account's count of invitations, notices and reminders for a day never falls or passes 100, and none is queued without adding to it. Codes to join and password links aren't counted. It's only tested that each mail is queued once and goes on the day that it was counted, and that waiting mail goes in order, or is dropped if its sender is disabled.

The proofs trust Stet's store, and its sign-in to say who is calling. They say nothing of how long a call takes, or of one that panics.

**Checked at run time, on every change:** only staff can change someone else's account, and whatever is added to the passages, chapters, people or carried requests counts toward its author's limit. The proved rules about who may enter, write, release, reply and delete, first invitations, carried requests and the count of mail are checked then too.

**Only tested:** the page, the rest of the mail, accounts, and the writer's and the client's view of a chapter. Besides scenes of each screen:
- src/access.tests tries every route from another memoir, and as each role that may not use it, apart from a release and the rest of a chapter, which src/privacy.tests and src/rest.tests try as each role. It also searches for a request that panics.
- src/privacy.tests plays scenes with and without a hidden passage, reply, carried request, reshaping, refusal or waiting mail, and compares what each route sends a relative, apart from the one that sets a password. It also has people act at once, as src/rest.tests does.
- src/writing.tests leaves each form for long text in each way, and checks that the writing comes back. src/pasting.tests does that for a paste.
- src/tagging.tests takes generated steps in each form's tag field, site/src/preview.tests makes generated edits to a paste with identical pieces, and site/src/mentions.tests tries generated names and texts.
- src/direction.tests has Chromium say which word is drawn at each end of a line, wherever a passage is typed, shown or printed. Where one is only quoted, as in a menu, it checks the marks that set the direction.
- src/facts.tests compares the server with a plain model of the rules, over generated steps and restarts. src/letters.tests does that for waiting mail, src/family.tests for moved invitations, and share/pasting.tests for dividing a paste.
- test/largest.py, which needs Python 3.8, fills an account on the built server, makes the largest paste, split and join, releases to 1,000 relatives, agrees to the rest of two long chapters and deletes the memoir.

The page uses Stet's data table, diff view, dialogs, menus, toasts, drafts and MultiSelect, and extra/sortable for the chapters. It leaves out tabs, since each screen has an address. Passages move by a dialog and not by extra/sortable, which doesn't suit a list of hundreds, and can't reach a chapter that's on another screen.

## Where things are
- src/ is the server. Start with src/saved/ for the data, rules.stet for how it may change, access.stet for who may see it, and clearance.stet for what may be printed. facts.stet, soundness.stet, hiding.stet and privacy.stet are only for the proofs.
- site/ is the page, which starts in site/src/app.stet. share/ has the rules that both use, such as how a paste is divided.
- Anyone can join, with a code that's mailed to their address. An admin is optional. Admins and staff can disable accounts, and admins can demote or disable each other, but neither role opens any memoir.

## Putting it online
Stet's pages are experimental, and `stet doc KNOWN.pages` lists their known bugs.

For a hosting service, run `stet release --verify --target x86_64-linux-gnu` and then `stet deploy docker`, which adds a Dockerfile and out/backup. Ship everything in out/, and give it these settings. `stet doc DEPLOY BACKUPS` has the rest.
- HOST=0.0.0.0 serves other machines, and PORT is 8080 by default. HOSTS lists the names that people call it by, separated by commas, such as notes.example.com or a router's nas.lan or nas.fritz.box. The server refuses any other, apart from an address or a local name such as localhost.
- STET_BEHIND_PROXY=https says that a proxy in front of it handles TLS. With no proxy, as on a local network, set it to `none`. Passwords and cookies then travel unencrypted.
- STET_MEMORY is the memory that it may use, and the saved rows have to fit in half of it. Each account can store 30 MB (src/storage.stet), besides its replies.
- DATA is the folder that it saves in, which has to be on a disk that lasts. After the first start, set DATA_THERE=1, so that it won't start empty if that disk is missing. Back it up with `out/backup --from FOLDER --to NEW_FOLDER`, and never with cp.
- ADMIN_EMAIL and ADMIN_PASSWORD add an admin. Use an address that's yours, since its mail can reset the password. If no admin can sign in, a new address adds another.
- SMTP is the mail relay's HOST:PORT, and SMTP_LOGIN is user:password@HOST if it needs a login. MAIL_FROM is the sender's address, and SITE_URL is where a mail's links lead.

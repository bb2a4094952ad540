# Notes

## Open questions
- **Does a release cover later rewordings?** We say no. A reworded passage goes back to the client, so that no relative reads words that the client hasn't chosen to show them.
- **Is a passage still printable once the client takes its release back?** We say no, since its relatives can no longer read it or change their minds.
- **What about a relative who has died, or never answers?** Nobody can answer for them. Their passages stay out until the tag is removed.
- **Do titles need agreement?** We say no. The writer chooses the memoir's and the chapters', and they're printed as they are.
- **Who vouches for an address?** Whoever can read its mail is taken to be that person. The client sees every address, and should check them before releasing anything. So the client can also move the invitation of a relative who has declined to a second address of their own, and agree in that relative's name. The alternative is to need the writer's consent too.
- **What if the wrong person accepts as the client?** After a mistyped address, they can read the whole memoir for good, since a client can't be replaced and a memoir can't be deleted. The writer can only delete its passages. Letting the writer replace a client would let them take over the client's say.
- **Should the limit on mail stop a release?** Today it does. A client with 25 tagged relatives can be refused in the fifth hour of releasing, and a passage with over 100 tags may never be released. The alternative is to release it, and send the mail the next day.
- **Should anyone be able to join?** We say yes. But the limits on mail and storage are for each account, and replies aren't limited, so someone with several accounts can still fill the server. The alternative is for staff to invite everyone, relatives included.

## Rules that always hold
Each memoir has one writer, one client and any number of relatives. One account can have a different part in each memoir, but only one part in any of them.

| | Sees | Does |
|-|-|-|
| The writer | Everything in the memoir | Writes, tags, arranges and deletes passages and chapters. Adds relatives and reminds people |
| The client | Everything in the memoir | Agrees or asks for a change. Releases passages and takes them back. Adds relatives and reminds them |
| A relative | The memoir's title, the writer's and the client's names, the released passages that they're tagged in, and their own replies | Agrees or asks for a change |
| Anyone else, even the site's admin | Nothing | Can start a memoir of their own, as its writer |

1. A passage is printed only when the client and everyone tagged in it have agreed to its current wording.
2. A relative sees only the released passages that they're tagged in.
3. A relative never learns what anyone else has replied.
4. Rewording one passage leaves agreement on the others untouched.
5. Nobody replies for someone else, or to words that they haven't been shown.
6. Only the client releases a passage, and one that's reworded or retagged goes back to the client.
7. Only the writer changes the manuscript.
8. Nobody gets into someone else's memoir without an invitation to their own address, from its writer or its client.

## Other rules
- Releasing and agreeing are separate, though the client can do both with one press. A passage with no tags needs only the client's agreement.
- Anyone can change their reply for as long as they can see the passage. Only their latest counts.
- An objection doesn't outlast its tag, since a wrong tag must be removable. The client is still shown it, unless the passage was deleted and typed again. Every relative is told, in the same words, that a passage needs their agreement for as long as it's on their page, that the writer and the client choose what's there, and that one which leaves may be printed without them.
- A relative's reply is to the words, so it still counts after a change of tags, or if the same words are put back. The client is asked again after every change.
- Saving a passage with the same words and tags changes nothing. Space at either end of it is ignored.
- A chapter is ready when it has passages and all of them are cleared. The book has every cleared passage, and leaves out a chapter that has none. A printout doesn't show that anything was left out.
- Someone's reply would free a passage if they can see it, haven't answered it, and theirs is the only yes that's missing. The client's yes includes a release. In the ranking, a tie goes to whoever has more waiting.
- The client is invited when the memoir is started. A relative hears nothing until the first passage about them is released. An invitation doesn't expire.
- A release mails each tagged relative, unless they've declined or were mailed in the last hour. A reminder needs a day since the last mail, and reopens a declined invitation. No mail quotes the memoir.
- One account can store 30 MB of passages, chapters and people, which is over thirty books of 80,000 words. Whatever would add more is refused. Replies and releases don't count.
- One account can have at most 100 of those mails sent in a day (UTC). Whatever would send more is refused.
- If a passage's words, tags or tagged addresses change while the client has it on their screen, their next answer or release is refused. They can look, and press again.
- Each person in a memoir needs their own address, which can be corrected until they join.
- If two people in a memoir have the same name, the writer and the client see each one's address after it.
- The writer can edit or remove a relative until they're invited, and edit the client until they join. After that only the client can. Nobody is removed while they're tagged.
- A passage or a request that's been typed but not saved is kept on that device, until it's saved or canceled, or its author signs out or their session ends.
- A chapter can only be deleted once it's empty. Deleting a passage deletes its replies.
- The writer and the client are warned when a passage has, as a word of its own, the first name of a relative who isn't tagged. That stops nothing.

# Notes

## Rules that always hold
Each memoir has one writer, one client and any number of relatives. One account can have a different part in each memoir, but only one part in any of them.

| | Sees | Does |
|-|-|-|
| The writer | Everything in the memoir | Writes, pastes, tags, moves, splits, joins and deletes passages, and arranges chapters. Adds relatives and reminds people. Renames and deletes the memoir |
| The client | Everything in the memoir | Agrees or asks for a change. Releases passages and takes them back. Agrees to and releases the rest of a chapter with one press. Adds relatives and reminds them |
| A relative | The memoir's title, the writer's and the client's names, the released passages that they're tagged in, and their own replies | Agrees or asks for a change |
| Anyone else, even the site's admin | Nothing | Can start a memoir of their own, as its writer |

1. A passage is printed only when the client and everyone tagged in it have agreed to its current wording.
2. A relative sees only the released passages that they're tagged in.
3. A relative never learns what anyone else has replied.
4. Rewording one passage leaves agreement on the others untouched.
5. Nobody replies for someone else, or to words that they haven't been shown.
6. Only the client releases a passage, and one that's reworded or retagged goes back to the client.
7. Only the writer changes the manuscript.
8. Nobody gets into someone else's memoir without an invitation to their own address, from its writer or its client. A client who has joined is never replaced.
9. Only the writer deletes a memoir. That leaves nothing of it for anyone, and changes no other memoir.
10. No account has more than 100 invitations, notices and reminders sent in a day (UTC), and a release is never refused because of mail.
11. While a relative is in a memoir, nobody can erase the address where they were first invited, or that they declined there. Relatives never see either.
12. Moving never loses or doubles a passage, or changes its words, tags, release or replies.
13. Splitting and joining lose no words, tag or request for a change, and nothing that they make is printed without fresh agreement.
14. Inserting, pasting, moving, splitting and joining tell a relative nothing of a hidden passage, the chapters or anyone else's reply.
15. "Agree and release the rest" leaves each passage that it covers just as that passage's own button would have, and changes no other.
16. That press never replaces an answer that the client has given, or agrees to a passage with a request for a change beside it.
17. A name that the writer has put in a tag field is never dropped without her being told.
18. A tag that the writer gave one piece of a paste never passes to another.
19. A passage reads in the order that it was written.

## Other rules
### Agreement
- Releasing and agreeing are separate, though the client can do both with one press. A passage with no tags needs only the client's agreement, and one that's taken back isn't printable. Titles and the order of everything need nobody's agreement.
- Anyone can change their reply for as long as they can see the passage, and only their latest counts. A relative's reply is to the words, so it still counts after a change of tags, or if the same words are put back. The client is asked again after every change. Saving the same words and tags isn't one, and space at either end is ignored.
- Nobody can answer for a relative who has died or never replies, so their passages stay out until they're untagged. An objection doesn't outlast its tag, since a wrong tag must be removable. Every relative is told, in the same words, that a passage needs their agreement for as long as it's on their page, that the writer and the client choose what's there, and that one which leaves may be printed without them.
- On a relative's screen, one press from the top reaches their first unanswered passage, and one from any passage reaches the next, going round to the start.
- "Agree and release the rest" is at the foot of a chapter whenever it would cover a passage. It covers those that the client hasn't answered as they now stand, and releases any that has tags and isn't released, even one that was released to decide later and taken back. It leaves a passage with anyone's request for a change beside it, even about earlier words or from someone who is no longer tagged. It also leaves one whose form for a request is open, or whose unsent request is kept on that device.
- Beside that button are how many passages it covers, how many unanswered ones it leaves, and the name and address of anyone whom it would invite for the first time. It takes all that it was said to cover or nothing, and then says how many.
- If a passage's words, tags or tagged addresses change while the client has it on their screen, their next answer or release is refused, and they can look and press again. The press for the rest has a stop of its own, and is refused once for such a change or for a passage that has come to be covered, apart from the first to arrive in an empty chapter. It's refused too if a covered passage has been changed, answered, released, taken back, moved or given a request, and the screen doesn't show that yet. Its refusal names the passages to read and the new addresses. A passage's own refusal names the new addresses if nothing else has changed.

### The book and the overview
- A chapter is ready when it has passages and all of them are cleared. The book leaves out a chapter that has no cleared passage, and a printout doesn't show that anything was left out.
- Wherever a passage is typed, shown, quoted or printed, each of its lines is a paragraph that runs in the direction of its first letter, which adds no mark to the download. A chapter has no drop cap if its first paragraph runs from the right.
- Someone's reply would free a passage if they can see it, haven't answered it, and theirs is the only yes that's missing. The client's yes includes a release. In the ranking, a tie goes to whoever has more waiting.

### People and mail
- Each person in a memoir needs their own address, which can be corrected until they join. The writer can edit or remove a relative until they're invited, and edit the client until they join. After that only the client can. Nobody is removed while they're tagged.
- Whenever a relative's address isn't the one first invited, the Family page shows that one too, and whether the invitation was declined there, even if a reminder has reopened it since. For someone who was invited before this was recorded, the address and the answer that they had then count as the first.
- If two people in a memoir have the same name, the writer and the client see each one's address after it.
- The client is invited when the memoir is started, and a relative when the first passage about them is released. An invitation doesn't expire. Each release mails the tagged relatives, unless they've declined or were mailed in the last hour. Changing the manuscript mails nobody, and no mail quotes it.
- The overview offers Remind for anyone who is awaited, and for a client who hasn't joined, even with no passages. A reminder reopens a declined invitation. It's refused within a day of their last mail, while their mail is waiting or when the account is at its limit, and the overview says so in place of the button. It says once when they were mailed, and if that's too recent, when they can be reminded.
- Beyond the account's 100, a release's mail waits and other mail is refused. Mail that hasn't gone by the end of its day, as when the relay is down, waits too. Waiting mail goes by itself on the following days, oldest first and ahead of any other, and counts on the day that it goes.
- A person has at most one mail waiting in a memoir, which keeps its place through later releases. Meanwhile they can accept and reply, and their address can be corrected even at the limit, so that it goes to the new one. It's dropped for good if they decline or are removed, or if its sender is disabled. Otherwise it goes, even if it's no longer needed.

### Writing
- A new, pasted or moved passage goes at a chapter's start, at its end, or just after one of its passages. That's refused if the passage is no longer in that chapter, and a paste can then be given another place. A chapter moves to just before another, or to the end. A title can't be blank.
- A passage, a paste or a request that's been typed but not saved is kept on that device, until it's saved or canceled, or its author signs out or their session ends. If its passage, or the one that it was to follow, has left the chapter, it's listed there to copy. A name that's typed in a tag field and not picked isn't kept, and a form that comes back says so.
- While a tag field holds anything but spaces, saving is refused and all that was typed stays. The refusal quotes that text, names the piece in a paste, and says to pick a relative or clear the field. In a paste the text stays with its piece, even a reworded one, and is quoted if an edit takes the piece away.
- A paste has up to 200,000 characters, counting any line ending as one, and becomes up to 500 passages. It's divided at blank lines, or at each line break if it has no blank line between words. A line of spaces is blank. All of it is saved or none, and a refusal names each piece that's too long.
- The writer's changes to a piece's tags last until its words are changed. They come back if that edit is undone at once, or if a piece with no twin is cut and then pasted or typed again. After the box is emptied, any other piece is tagged for the family as it is then. So is one from which she only removed tags, if she has reloaded or left the screen since. Twins, which are identical pieces, are told apart by what's around them and not by the cursor. If an edit leaves it unclear which is which, as when one is added or deleted right beside another, and their tags differed, their tags are found afresh. The preview says so until she retags or rewords them.
- A split has to leave a letter or a digit on each side, and both halves keep all the tags. On the page, a point inside a word goes back to that word's start. A join takes a passage and the next in its chapter, puts a blank line between them, and has the tags of both. Either is refused if the words or tags have changed since the writer saw them. She's told first that what it makes is new and unreleased, and a relative gets that as unanswered, with no earlier words or notes.
- A split or a join carries every request for a change, the client's too, to each new passage. The writer and the client see it there, marked as about earlier words, until its author replies to that passage or leaves the memoir. It doesn't stop the passage from being printed. If both halves have one request and are joined again, it's shown once.

### Room and deleting
- One account can store 30 MB of passages, chapters, people and carried requests, which is over thirty books of 80,000 words. Whatever would add more is refused. Replies and releases don't count. A carried request counts toward the writer's room, beside each passage, until it goes. A relative's room goes back to the account that added them, or if that wasn't recorded, to whoever removes them.
- A chapter can only be deleted once it's empty. Deleting a passage deletes its replies.
- To delete a memoir, the writer types its title, and is told that this can't be undone. Case matters, and extra spaces don't. Its invitations and unsent mail go with it, its room is free again, and everyone gets what they would for a memoir that never existed. Accounts stay, with their count of the day's mail, and nobody is mailed.
